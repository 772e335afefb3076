import geometry { Degrees, Point }
import ./samples { at, pass, spot }

// Returns where the last of these passes settles the alert.
fn position_after(pairs: [(Candidate, Candidate)]) -> Candidate? {
  passes = List.filled_by(pairs.size, i => pass("P{i}", pairs[i].0, pairs[i].1))
  last = passes.size - 1
  settle(passes[..last], passes[last]).map(settlement => settlement.position())
}

test "one pass settles nothing, even if its own candidates agree" {
  expect position_after([(spot(0), spot(10))]) is none
  expect position_after([(spot(0), spot(0))]) is none
}

test "a second pass settles on the side that it agrees with, in any order" {
  first = each((spot(0), spot(10)), (spot(10), spot(0)))
  second = each((spot(0.05), spot(20)), (spot(20), spot(0.05)))
  expect position_after([first, second]) == spot(0.05)
}

test "the position is the candidate with the smallest radius" {
  expect position_after([(spot(0, 2), spot(10)), (spot(0.05), spot(20))]) == spot(0, 2)
  drifting = [(spot(0), spot(10)), (spot(0.1, 4), spot(20)), (spot(0.05, 6), spot(30))]
  expect position_after(drifting[..2]) is none
  expect position_after(drifting) == spot(0.1, 4)
}

test "a pass can agree with any earlier one" {
  expect position_after([(spot(0), spot(10)), (spot(20), spot(30))]) is none
  expect position_after([(spot(0), spot(10)), (spot(20), spot(30)), (spot(40), spot(10))])
    == spot(10)
}

test "passes on the same ground track wait for one that tells the sides apart" {
  track = (spot(0), spot(10))
  expect position_after([track, track]) is none
  expect position_after([track, track, (spot(20), spot(0))]) == spot(0)
}

test "a candidate so wide that it covers both sides settles nothing" {
  narrow = (spot(0), spot(2))
  wide = (spot(1, 200), spot(30, 200))
  expect position_after([narrow, wide]) is none
  expect position_after([wide, narrow]) is none
}

test "one very coarse pass doesn't keep the precise ones after it from settling" {
  coarse = (at(57, -9, 3000), at(57, -1, 3000))
  second = (at(57, -9), at(58, 3))
  third = (at(57, -9), at(55, -20))
  expect position_after([coarse, second]) is none
  expect position_after([coarse, second, third]) == at(57, -9)
}

test "a pass that agrees with two others in different places settles nothing" {
  expect position_after([(spot(0), spot(10)), (spot(20), spot(30)), (spot(0), spot(20))]) is none
}

test "a pass right over the beacon has one side" {
  overhead = (spot(0.01), spot(-0.01, 4))
  expect position_after([overhead, (spot(0), spot(10))]) == spot(-0.01, 4)
  expect position_after([(spot(0), spot(10)), overhead]) == spot(-0.01, 4)
}

fn either_way(a: Candidate, b: Candidate) -> (Candidate, Candidate) { each((a, b), (b, a)) }

test "of two pairs with the same smallest radius, the closer one wins" {
  first = either_way(at(57, -9, 20), at(57, -8.5, 20))
  second = either_way(at(57, -8.5, 30), at(50, -30, 30))
  expect position_after([first, second]) == at(57, -8.5, 20)
}

test "a smaller radius beats a closer pair" {
  first = either_way(at(57, -9, 19), at(57, -8.5, 20))
  second = either_way(at(57, -8.5, 30), at(50, -30, 30))
  expect position_after([first, second]) == at(57, -9, 19)
}

test "of two pairs that are as close too, the southern position wins, and then the western" {
  wide = either_way(at(57, -9, 30), at(50, -30, 30))
  south = at(56.9, -9, 20)
  west = at(57, -9.1, 20)
  (winner, loser) = each((south, at(57.1, -9, 20)), (west, at(57, -8.9, 20)))
  tied = either_way(winner, loser)
  expect position_after([tied, wide]) == winner
  expect position_after([wide, tied]) == winner
}

test "of two earlier passes that are as precise, the one fed first wins, even if it's further" {
  far = either_way(at(57.11, -9), at(57, 3))
  near = either_way(at(56.99, -9), at(57, -20))
  latest = either_way(at(57, -9, 10), at(50, -30, 10))
  expect position_after([far, near]) is none
  expect position_after([far, near, latest]) == at(57.11, -9)
}

// These candidates are 11 km apart or more, on a small grid, so that they often agree and tie.
type Cell = Int where -1 <= it <= 1
data Crowded { north: Cell, east: Cell, is_wide: Bool }
data CrowdedPass { a: Crowded, b: Crowded, is_swapped: Bool }

fn Crowded.candidate(self) -> Candidate {
  latitude = Degrees.units(57_000_000 + @north * 100_000)
  at(latitude, Degrees.units(@east * 200_000), if @is_wide { 12 } else { 4 })
}

test "the order of a pass's candidates means nothing" (
  first: CrowdedPass,
  second: CrowdedPass,
  third: CrowdedPass,
) {
  var given = List<Pass>(), swapped = List<Pass>()
  for index, crowded in [first, second, third] {
    fed = pass("P{index}", crowded.a.candidate(), crowded.b.candidate())
    other = if crowded.is_swapped { Pass { ..fed, a: fed.b, b: fed.a } } else { fed }
    expect settle(given, fed) == settle(swapped, other)
    given.push(fed)
    swapped.push(other)
  }
}

fn CrowdedPass.named(self, name: Name) -> Pass { pass(name, @a.candidate(), @b.candidate()) }

test "a pass that fits both sides of the latest neither settles nor holds up the alert" (
  first: CrowdedPass,
  second: CrowdedPass,
  third: CrowdedPass,
  middle: Crowded,
) {
  latest = third.named("P3")
  if agree(latest.a, latest.b) { return }  // It has only one side.
  earlier = [first.named("P1"), second.named("P2")]
  over_the_grid = Candidate { ..middle.candidate(), radius: 100_000 }
  (a, b) = either_way(over_the_grid, each(over_the_grid, at(50, -30)))
  var with_coarse: List<Pass> = copy earlier[..]
  with_coarse.insert(each(0..=2), pass("COARSE", a, b))
  expect settle(with_coarse, latest) == settle(earlier, latest)
}

test "candidates that differ only in latitude are different places" {
  first = (at(57, -9), at(-57, -9))
  expect position_after([first, (at(58, -9), at(-58, -9))]) is none
  expect position_after([first, (at(58, -9), at(-57.05, -9))]) == at(-57.05, -9)
}

// Half a degree of longitude is 9.7 km at 80 degrees, and 10.6 km at 79.
test "longitudes that are too far apart elsewhere agree near a pole" {
  latitude: Degrees = each(80, -80, 79, -79, 0)
  passes = [(at(latitude, 10), at(latitude, 40)), (at(latitude, 10.5), at(latitude, -40))]
  expect position_after(passes) == if latitude.abs() == 80 { at(latitude, 10.5) } else { none }
}

test "passes agree across the date line, and across a pole" {
  expect position_after([(at(-17, 179.98), at(-15, 170)), (at(-19, -170), at(-17, -179.98))])
    == at(-17, -179.98)
  expect position_after([(at(89.97, 10), at(80, 10)), (at(89.97, -170), at(80, -170))])
    == at(89.97, -170)
}

// Returns the candidate that's this far along a great circle. It works with vectors, and so shares
// nothing with the distance that the rule uses.
fn travel(start: Point, bearing: Int, meters: Int) -> Candidate {
  latitude = F64(start.latitude).to_radians()
  heading = F64(bearing).to_radians()
  angle = F64(meters) / 6_371_008.8
  north = angle.sin() * heading.cos()
  x = angle.cos() * latitude.cos() - north * latitude.sin()
  y = angle.sin() * heading.sin()
  z = angle.cos() * latitude.sin() + north * latitude.cos()
  longitude = (F64(start.longitude) + y.atan2(x).to_degrees() + 540.0) % 360.0 - 180.0
  at(rounded(z.atan2(x.hypot(y)).to_degrees()), rounded(longitude))
}

fn rounded(angle: F64) -> Degrees {
  Degrees.from_float(angle, :half_even) else panic("an angle is at most 180 degrees")
}

type Bearing = Int where 0 <= it < 360

test "anywhere on Earth, passes settle just inside the sum of their radii, and not outside" (
  beacon: Point,
  bearing: Bearing,
) {
  first = (travel(beacon, bearing, 0), travel(beacon, bearing + 90, 900_000))
  mirror = travel(beacon, bearing - 90, 900_000)
  inside = travel(beacon, bearing, 9_999)
  expect position_after([first, (mirror, inside)]) == inside
  expect position_after([first, (mirror, travel(beacon, bearing, 10_001))]) is none
}

// This is where rule 2 of NOTES.md stops. The beacon has moved 18 km west from (57, -9), so only
// the mirrors agree. A beacon that stayed near (57, -1) gives the very same passes, and has to
// settle.
test "if only the mirrors agree, they can't be told from the truth" {
  first = either_way(at(57, -9), at(57, -1))
  moved = either_way(at(57, -9.3), at(57, -1.05))
  expect position_after([first, moved]) == at(57, -1.05)
}

test "if the beacon has moved less than the radii allow, mirrors that agree settle nothing" {
  first = either_way(at(57, -9), at(57, -1))
  moved = either_way(at(57, -9.16), at(57, -1.05))
  expect position_after([first, moved]) is none
}

// The last pass agrees with the first only about the mirror. So the second has to count against
// settling, although it agrees with the last on both sides.
test "a beacon that drifts under one ground track isn't settled at its mirror" {
  mirror = at(57, -1)
  drifting = [(at(57, -9), mirror), (at(57, -9.13), mirror), (at(57, -9.26), mirror)]
  expect position_after(drifting[..each(2, 3)]) is none
}

// The beacon is at longitude 0, within each true candidate's radius. The mirrors are in few places,
// so they often agree with each other.
type Miss = Int where -4 <= it <= 4
type MirrorLongitude = Int where 1 <= it <= 3
data Sighting { miss: Miss, mirror: MirrorLongitude, is_mirror_first: Bool }

test "an alert never settles at a mirror" (first: Sighting, rest: List<Sighting>) {
  var pairs = List<(Candidate, Candidate)>()
  for sighting in [first] + rest {
    real = spot(Degrees.units(sighting.miss * 10_000))
    mirror = spot(Degrees(sighting.mirror))
    pairs.push(if sighting.is_mirror_first { (mirror, real) } else { (real, mirror) })

    position = position_after(pairs)
    expect (position is none) == (sighting.mirror == first.mirror)
    if position is some(settled) {
      expect agree(settled, spot(0, 0))
      return
    }
  }
}

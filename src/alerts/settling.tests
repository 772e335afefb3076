import ./samples { pass, spot }

// Returns where the last of these passes settles the alert.
fn position_after(pairs: [(Candidate, Candidate)]) -> Candidate? {
  passes = List.filled_by(pairs.size, i => pass("P{i}", pairs[i].0, pairs[i].1))
  last = passes.size - 1
  settle(passes[..last], passes[last]).map(settlement => settlement.position())
}

test "one pass settles nothing, even if its own candidates agree" {
  expect position_after([(spot(0), spot(10))]) is none
  expect position_after([(spot(0), spot(0))]) is none
}

test "a second pass settles on the side that it agrees with, in any order" {
  first = each((spot(0), spot(10)), (spot(10), spot(0)))
  second = each((spot(0.05), spot(20)), (spot(20), spot(0.05)))
  expect position_after([first, second]) == spot(0.05)
}

test "the position is the candidate with the smallest radius" {
  expect position_after([(spot(0, 2), spot(10)), (spot(0.05), spot(20))]) == spot(0, 2)
  drifting = [(spot(0), spot(10)), (spot(0.1, 4), spot(20)), (spot(0.05, 6), spot(30))]
  expect position_after(drifting[..2]) is none
  expect position_after(drifting) == spot(0.1, 4)
}

test "a pass can agree with any earlier one" {
  expect position_after([(spot(0), spot(10)), (spot(20), spot(30))]) is none
  expect position_after([(spot(0), spot(10)), (spot(20), spot(30)), (spot(40), spot(10))])
    == spot(10)
}

test "passes on the same ground track wait for one that tells the sides apart" {
  track = (spot(0), spot(10))
  expect position_after([track, track]) is none
  expect position_after([track, track, (spot(20), spot(0))]) == spot(0)
}

test "a candidate so wide that it covers both sides settles nothing" {
  narrow = (spot(0), spot(2))
  wide = (spot(1, 200), spot(30, 200))
  expect position_after([narrow, wide]) is none
  expect position_after([wide, narrow]) is none
}

test "a pass that agrees with two others in different places settles nothing" {
  expect position_after([(spot(0), spot(10)), (spot(20), spot(30)), (spot(0), spot(20))]) is none
}

test "a pass right over the beacon has one side" {
  overhead = (spot(0.01), spot(-0.01, 4))
  expect position_after([overhead, (spot(0), spot(10))]) == spot(-0.01, 4)
  expect position_after([(spot(0), spot(10)), overhead]) == spot(-0.01, 4)
}

// The beacon is at longitude 0, within each true candidate's radius. The mirrors are in few places,
// so they often agree with each other.
type Miss = Int where -4 <= it <= 4
type MirrorLongitude = Int where 1 <= it <= 3
data Sighting { miss: Miss, mirror: MirrorLongitude, is_mirror_first: Bool }

test "an alert never settles at a mirror" (first: Sighting, rest: List<Sighting>) {
  var pairs = List<(Candidate, Candidate)>()
  for sighting in [first] + rest {
    real = spot(geometry.Degrees.units(sighting.miss * 10_000))
    mirror = spot(geometry.Degrees(sighting.mirror))
    pairs.push(if sighting.is_mirror_first { (mirror, real) } else { (real, mirror) })

    position = position_after(pairs)
    expect (position is none) == (sighting.mirror == first.mirror)
    if position is some(settled) {
      expect agree(settled, spot(0, 0))
      return
    }
  }
}

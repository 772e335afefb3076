import geometry { Degrees, Meters }
import ./samples { at, pass_after, spot }

fn start() -> Sighting {
  Sighting { pass: "P0", time: Moment.epoch(), candidate: spot(0) }
}

fn verdict_after(elapsed: Duration, top_speed: Knots, a: Candidate, b: Candidate) -> Verdict {
  judge(start(), pass_after(elapsed, "P1", a, b), top_speed)
}

fn with_radius(candidate: Candidate, radius: Meters) -> Candidate {
  Candidate { ..candidate, radius }
}

// In an hour at 10 knots, a candidate within 5 km is in reach up to 28,520 m, or 0.256486 degrees.
test verdict_after {
  1h, 10, spot(0.256486), spot(10)  => :point(spot(0.256486))
  1h, 10, spot(10), spot(-0.256486) => :point(spot(-0.256486))
  1h, 10, spot(0.256487), spot(10)  => :out_of_reach
  2h, 5, spot(0.256486), spot(10)   => :point(spot(0.256486))
  2h, 5, spot(0.256487), spot(10)   => :out_of_reach
  1h, 10, spot(0.2), spot(-0.2)     => :unclear
  1h, 10, spot(0.2), spot(0.2)      => :unclear
  1h, 10, spot(0, 99), spot(0.2)    => :unclear
  1h, 10, spot(0, 24), spot(10)     => :too_coarse
  1h, 10, spot(0), spot(10, 99)     => :point(spot(0))
  99h, 0, spot(0.089), spot(10)     => :point(spot(0.089))
  99h, 0, spot(0.091), spot(10)     => :out_of_reach
}

test "a radius may grow by the allowance, and not a meter more" {
  (elapsed, top_speed, allowance) =
    each((1h, 10, 18_520), (5m, 3, 463), (69m, 20, 42_596), (1h, 0, 0))
  widest = with_radius(spot(0), 5000 + allowance)
  expect verdict_after(elapsed, top_speed, widest, spot(10)) == :point(widest)
  expect verdict_after(elapsed, top_speed, with_radius(widest, widest.radius + 1), spot(10))
    == :too_coarse
}

test "the widest radius and the longest gap get a verdict" {
  expect verdict_after(1h, 999, with_radius(spot(0), Int.max_value()), spot(90)) == :too_coarse
  expect verdict_after(8000 * 365 * 24h, 999, spot(0), spot(180)) == :unclear
}

test "passes are taken by time and then by name, from just after the first point" {
  fed = [(2h, "P9"), (0s, "P1"), (2h, "P_"), (2h, "PA"), (-1h, "P2"), (2h, "P10"), (1us, "Q")].map(
    ((elapsed, name)) => pass_after(elapsed, name, spot(0), spot(10))
  )
  expect follow(start(), fed, 10).steps.map(step => step.pass.id.name)
    == ["Q", "P10", "P9", "PA", "P_"]
}

test "an allowance runs from the last point, and not from the last pass" {
  track = follow(
    start(),
    [
      pass_after(1h, "P1", spot(0.4), spot(10)),
      pass_after(2h, "P2", spot(0.4), spot(10)),
      pass_after(3h, "P3", spot(0.1), spot(10)),
    ],
    10,
  )
  expect track.steps.map(step => step.verdict) == [:out_of_reach, :point(spot(0.4)), :out_of_reach]
  expect track.last == Sighting { pass: "P2", time: Moment.epoch() + 2h, candidate: spot(0.4) }
}

test "drift is from the first point to the last, unless they agree" {
  away = pass_after(2h, "P1", spot(0.3), spot(10))
  back = pass_after(4h, "P2", spot(0.08), spot(10))
  stray = pass_after(3h, "P3", spot(5), spot(10))
  expect follow(start(), [], 10).drift() is none
  expect follow(start(), [away, back], 10).drift() is none

  drift = follow(start(), [away, stray], 10).drift() else panic("the beacon has drifted")
  expect drift.knots.to_fixed(3) == "9.006" and drift.bearing == 90
}

test "a track crosses the date line and the pole" {
  (from, to) = each((at(-40, 179.9), at(-40, -179.9)), (at(89.9, 0), at(89.9, 180)))
  first = Sighting { ..start(), candidate: from }
  expect follow(first, [pass_after(1h, "P1", spot(0), to)], 10).last.candidate == to
}

// Each hour a raft moves up to 0.1 degrees each way, which is under 10 knots. A pass puts it up to
// 0.03 degrees out, which is within its radius. Its mirror may fall anywhere nearby.
type Hundredths = Int where -10 <= it <= 10
type Error = Int where -3 <= it <= 3
type Offset = Int where -60 <= it <= 60
type Kilometers = u16 where 4 <= it <= 40
data Leg { north: Hundredths, east: Hundredths, error: Error, mirror: Offset, radius: Kilometers }
type Voyage = List<Leg> where it.size <= 20

fn near(north: Int, east: Int, kilometers: u16) -> Candidate {
  at(Degrees(0.01) * north, Degrees(0.01) * east, kilometers)
}

test "a raft within its top speed is never out of reach, and never put at a mirror" (legs: Voyage) {
  var north = 0, east = 0, fed = List<Pass>(), real = List<Candidate>()
  for hour, leg in legs {
    north += leg.north
    east += leg.east
    real.push(near(north + leg.error, east, leg.radius))
    mirror = near(north, east + leg.mirror, leg.radius)
    (a, b) = if hour % 2 == 0 { (real[hour], mirror) } else { (mirror, real[hour]) }
    fed.push(pass_after((hour + 1) * 1h, "P{hour + 1}", a, b))
  }

  track = follow(start(), fed.reversed(), 10)
  expect track.steps.size == legs.size
  for hour, step in track.steps {
    expect step.verdict is :unclear | :too_coarse or step.verdict == :point(real[hour])
  }
}

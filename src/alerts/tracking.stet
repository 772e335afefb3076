// The rule that follows a beacon from its settled position, one pass at a time.
pub module

import geometry { Bearing, Candidate }
import ./passes { Name, Pass }

pub type Knots = Int where 0 <= it <= 999

pub const default_top_speed: Knots = 10

const meters_per_nautical_mile = 1852

// A point of a track: where one pass saw the beacon, and when.
pub data Sighting { pass: Name, time: Moment, candidate: Candidate }

// What a pass is to a track.
pub type Verdict = out_of_reach | unclear | too_coarse | point(Candidate)

pub data Step { pass: Pass, verdict: Verdict }

pub type Track {
  pub readonly top_speed: Knots,
  pub readonly first: Sighting,
  pub readonly steps: List<Step> = [],
  pub readonly last: Sighting,  // the same as `first` until there's a second point
}

// Takes each pass that was observed after the first point, whenever it was fed.
pub fn follow(first: Sighting, passes: [Pass], top_speed: Knots) -> Track {
  var taken = passes.filter(pass => pass.time > first.time)
  taken.sort_by(pass => (pass.time, pass.id.name[..]))

  var track = Track { top_speed, first, last: first }
  for pass in take taken { track.add(pass) }

  track
}

pub fn Track.has_second_point(self) -> Bool { @steps.any(step => step.verdict is :point(_)) }

// Returns whether each of these passes that's wanted gave a point after the first.
pub fn Track.follows_all(self, passes: [Pass], is_wanted: fn(Pass) -> Bool) -> Bool {
  var followed = Set<Name>()
  for step in @steps {
    if step.verdict is :point(_) { _ = followed.add(step.pass.id.name) }
  }

  passes.all(pass => not is_wanted(pass) or followed.has(pass.id.name))
}

pub data Drift { knots: F64, bearing: Bearing }

// Returns none if the last point agrees with the first, as it does when they're the same.
pub fn Track.drift(self) -> Drift? {
  if geometry.agree(@first.candidate, @last.candidate) { return none }
  (from, to) = (@first.candidate.center, @last.candidate.center)
  knots = geometry.distance(from, to) / meters_covered(1, @last.time - @first.time)
  Drift { knots, bearing: geometry.bearing(from, to) }
}

fn Track.add(edit self, take pass: Pass) {
  verdict = judge(@last, pass, @top_speed)
  if verdict is :point(candidate) {
    @last = Sighting { pass: pass.id.name, time: pass.time, candidate }
  }

  @steps.push(Step { pass, verdict })
}

fn judge(last: Sighting, pass: Pass, top_speed: Knots) -> Verdict {
  allowance = meters_covered(top_speed, pass.time - last.time)
  reaches_a = geometry.are_within(last.candidate, pass.a, allowance)
  reaches_b = geometry.are_within(last.candidate, pass.b, allowance)
  if reaches_a and reaches_b { return :unclear }
  if not reaches_a and not reaches_b { return :out_of_reach }

  reached = if reaches_a { pass.a } else { pass.b }
  if F64(reached.radius - last.candidate.radius) > allowance {
    :too_coarse
  } else {
    :point(reached)
  }
}

// It divides last, so that a whole number of meters comes out exactly.
fn meters_covered(speed: Knots, elapsed: Duration) -> F64 {
  F64(speed * meters_per_nautical_mile) * F64(elapsed.micros()) / F64(1h.micros())
}

// The rule that follows a beacon from its settled position, one pass at a time.
pub module

import geometry { Bearing, Candidate }
import ./passes { Name, Pass }

pub type Knots = Int where 0 <= it <= 999

pub const default_top_speed: Knots = 10

const meters_per_nautical_mile = 1852

// A point of a track: where one pass saw the beacon, and when.
pub data Sighting { pass: Name, time: Moment, candidate: Candidate }

// What a pass is to a track.
pub type Verdict = out_of_reach | unclear | too_coarse | point(Candidate)

pub data Step { pass: Pass, verdict: Verdict }

pub type Track {
  pub readonly top_speed: Knots,
  pub readonly first: Sighting,
  pub readonly steps: List<Step> = [],
  pub readonly last: Sighting,  // the same as `first` until there's a second point
}
  // Each pass was judged from the last point before it.
  claim @last == last_point(@first, @steps)
  claim every index, step in @steps {
    step.verdict == judge(last_point(@first, @steps[..index]), step.pass, @top_speed)
  }

pub spec fn last_point(first: Sighting, steps: [Step]) -> Sighting {
  step = steps.last() else return first
  :point(candidate) = step.verdict else return last_point(first, steps[..steps.size - 1])
  Sighting { pass: step.pass.id.name, time: step.pass.time, candidate }
}

// The pass of this name gave a point after the first.
pub spec fn Track.has_point_from(self, name: Name) -> Bool {
  any step in @steps { step.pass.id.name == name and step.verdict is :point(_) }
}

// The steps are those of the passes that were observed after the first point, by time and then
// name.
pub spec fn Track.is_made_from(self, passes: [Pass]) -> Bool {
  is_permutation(@steps.map(step => step.pass), passes.filter(pass => pass.time > @first.time))
    and every index in 1..@steps.size { is_in_order(@steps[index - 1].pass, @steps[index].pass) }
}

spec fn is_in_order(pass: Pass, next: Pass) -> Bool {
  pass.time < next.time or (pass.time == next.time and pass.id.name <= next.id.name)
}

// Takes each pass that was observed after the first point, whenever it was fed.
pub fn follow(first: Sighting, passes: [Pass], top_speed: Knots) -> Track {
  claim result.first == first and result.top_speed == top_speed and result.is_made_from(passes)

  var taken = passes.filter(pass => pass.time > first.time)
  taken.sort_by(pass => (pass.time, pass.id.name[..]))

  var track = Track { top_speed, first, last: first }
  spec ordered = taken
  for index, pass in take taken {
    invariant track.first == first and track.top_speed == top_speed
    invariant track.steps.map(step => step.pass) == ordered[..index]

    track.add(pass)
  }

  track
}

pub fn Track.has_second_point(self) -> Bool { @steps.any(step => step.verdict is :point(_)) }

// Returns the names of the passes that gave a point after the first.
pub fn Track.followed_passes(self) -> Set<Name> {
  claim every name: Name { result.has(name) == @has_point_from(name) }

  var followed = Set<Name>()
  for index, step in @steps {
    invariant every name in followed { @has_point_from(name) }
    invariant every done in @steps[..index] {
      if done.verdict is :point(_) { followed.has(done.pass.id.name) }
    }

    if step.verdict is :point(_) { _ = followed.add(step.pass.id.name) }
  }

  followed
}

pub data Drift { knots: F64, bearing: Bearing }

// Returns none if the last point agrees with the first, as it does when they're the same.
pub fn Track.drift(self) -> Drift? {
  if geometry.agree(@first.candidate, @last.candidate) { return none }
  (from, to) = (@first.candidate.center, @last.candidate.center)
  knots = geometry.distance(from, to) / meters_covered(1, @last.time - @first.time)
  Drift { knots, bearing: geometry.bearing(from, to) }
}

fn Track.add(edit self, take pass: Pass) {
  verdict = judge(@last, pass, @top_speed)
  if verdict is :point(candidate) {
    @last = Sighting { pass: pass.id.name, time: pass.time, candidate }
  }

  @steps.push(Step { pass, verdict })
}

fn judge(last: Sighting, pass: Pass, top_speed: Knots) -> Verdict {
  spec a_is_near = is_in_reach(last, pass.time, pass.a, top_speed)
  spec b_is_near = is_in_reach(last, pass.time, pass.b, top_speed)
  claim (result is :out_of_reach) == (not a_is_near and not b_is_near)
  claim (result is :unclear) == (a_is_near and b_is_near)
  claim if a_is_near != b_is_near {
    near = if a_is_near { pass.a } else { pass.b }
    growth = near.radius - last.candidate.radius
    result
      == if F64(growth) > allowance_at(last, pass.time, top_speed) {
        :too_coarse
      } else {
        :point(near)
      }
  }

  allowance = meters_covered(top_speed, pass.time - last.time)
  reaches_a = geometry.are_within(last.candidate, pass.a, allowance)
  reaches_b = geometry.are_within(last.candidate, pass.b, allowance)
  if reaches_a and reaches_b { return :unclear }
  if not reaches_a and not reaches_b { return :out_of_reach }

  reached = if reaches_a { pass.a } else { pass.b }
  if F64(reached.radius - last.candidate.radius) > allowance {
    :too_coarse
  } else {
    :point(reached)
  }
}

// It divides last, so that a whole number of meters comes out exactly.
fn meters_covered(speed: Knots, elapsed: Duration) -> F64 {
  F64(speed * meters_per_nautical_mile) * F64(elapsed.micros()) / F64(1h.micros())
}

// These two don't use the rule's own helpers or constants, so a slip in those can't hide here.
pub spec fn is_in_reach(last: Sighting, time: Moment, candidate: Candidate, speed: Knots) -> Bool {
  geometry.distance(last.candidate.center, candidate.center)
    <= F64(last.candidate.radius) + F64(candidate.radius) + allowance_at(last, time, speed)
}

spec fn allowance_at(last: Sighting, time: Moment, speed: Knots) -> F64 {
  F64(speed * 1852) * F64((time - last.time).micros()) / 3_600_000_000.0
}

// Each point after the first is in reach of the one before, while its mirror isn't.
pub proof fn never_guesses(track: Track, index: Size, point: Candidate) {
  require index < track.steps.size and track.steps[index].verdict == :point(point)

  spec pass = track.steps[index].pass
  spec before = last_point(track.first, track.steps[..index])
  spec mirror = if point == pass.a { pass.b } else { pass.a }
  claim point == pass.a or point == pass.b
  claim is_in_reach(before, pass.time, point, track.top_speed)
  claim not is_in_reach(before, pass.time, mirror, track.top_speed)
}

// While the beacon stays in reach, a rescue team is never told that it was last seen at a mirror,
// wherever the mirrors fall.
pub proof fn never_follows_a_mirror(track: Track, real: [Candidate]) {
  require real.size == track.steps.size
  require every index, step in track.steps {
    (real[index] == step.pass.a or real[index] == step.pass.b)
      and is_in_reach(
        last_point(track.first, track.steps[..index]),
        step.pass.time,
        real[index],
        track.top_speed,
      )
  }

  claim every index, step in track.steps {
    if step.verdict is :point(point) { point == real[index] }
  }

  claim track.last == track.first or real.has(track.last.candidate)

  last_point_is_on_the_track(track.first, track.steps)
}

proof fn last_point_is_on_the_track(first: Sighting, steps: [Step]) {
  spec last = last_point(first, steps)
  claim last == first or any step in steps { step.verdict == :point(last.candidate) }

  if not steps.is_empty() { last_point_is_on_the_track(first, steps[..steps.size - 1]) }
}

pub proof fn order_of_candidates_is_ignored(last: Sighting, pass: Pass, top_speed: Knots) {
  claim judge(last, pass, top_speed)
    == judge(last, Pass { ..pass, a: pass.b, b: pass.a }, top_speed)
}

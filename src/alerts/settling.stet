// The rule that decides which candidate is the beacon's true position.
pub module

import bytes { Bytes }
import geometry { Candidate, Meters, agree }
import ./passes { Name, Pass }

// A candidate, and the name of the pass that gave it.
pub data Fix { pass: Name, candidate: Candidate }

pub fn Fix.is_from(self, pass: Pass) -> Bool { @pass == pass.id.name and pass.has(@candidate) }

// Two fixes that agree, from a pass that was fed earlier and from the one that settled the alert.
pub data Settlement { earlier: Fix, settling: Fix }

// Existing logs have that field under its first name.
pub Settlement is Bytes { settling as "later" }

// Returns the more precise of the two candidates, or the settling pass's in a tie.
pub fn Settlement.position(self) -> Candidate {
  claim result == @earlier.candidate or result == @settling.candidate
  claim result.radius == min(@earlier.candidate.radius, @settling.candidate.radius)

  @chosen().candidate
}

// Returns the fix that gives the position.
pub fn Settlement.chosen(self) -> read Fix {
  if @earlier.candidate.radius < @settling.candidate.radius { @earlier } else { @settling }
}

// Returns whether neither of the pass's candidates agrees with the position.
pub fn Settlement.conflicts_with(self, pass: Pass) -> Bool { not is_supported(@position(), pass) }

// Returns whether the two fixes agree, and really come from these passes.
pub fn Settlement.is_borne_out(self, earlier: [Pass], latest: Pass) -> Bool {
  agree(@earlier.candidate, @settling.candidate)
    and earlier.any(pass => @earlier.is_from(pass))
    and @settling.is_from(latest)
}

// Returns how the latest pass settles an alert that the earlier ones left ambiguous, or none if it
// doesn't. If several pairs would do, it takes the one with the most precise position. A tie goes
// to the pass that was fed first, and within that pass to the lowest `rank`.
pub fn settle(earlier: [Pass], latest: Pass) -> Settlement? {
  claim if result is some(settlement) { settlement.is_borne_out(earlier, latest) }
  claim if result is some(settlement) {
    any pass in earlier {
      settlement.earlier.is_from(pass) and is_decisive(pass, latest)
    }
  }

  claim (result is none)
    == (is_disputed(latest, earlier) or every pass in earlier { not is_decisive(pass, latest) })

  claim if result is some(settlement) { is_first_most_precise(settlement, earlier, latest) }

  if is_disputed(latest, earlier) { return none }

  var best: Settlement? = none
  for index, pass in earlier {
    invariant (best is none) == every done in earlier[..index] { not is_decisive(done, latest) }
    invariant if best is some(settlement) {
      agree(settlement.earlier.candidate, settlement.settling.candidate)
        and settlement.settling.is_from(latest)
        and any done in earlier {
          settlement.earlier.is_from(done) and is_decisive(done, latest)
        }
    }

    invariant if best is some(settlement) {
      is_first_most_precise(settlement, earlier[..index], latest)
    }

    best = more_precise(best, settle_pair(pass, latest))
  }

  best
}

// The latest pass agrees with this earlier one, and on one side only.
spec fn is_decisive(pass: Pass, latest: Pass) -> Bool {
  (is_supported(pass.a, latest) or is_supported(pass.b, latest))
    and not is_torn(pass, latest)
    and not is_torn(latest, pass)
}

// No earlier pass offers a smaller radius, and none that was fed before the winner offers the same.
spec fn is_first_most_precise(settlement: Settlement, earlier: [Pass], latest: Pass) -> Bool {
  any winner, pass in earlier {
    settle_pair(pass, latest) == settlement and every index, other in earlier {
      if settle_pair(other, latest) is some(rival) {
        settlement.position().radius < rival.position().radius
          or (settlement.position().radius == rival.position().radius and winner <= index)
      }
    }
  }
}

fn settle_pair(earlier: Pass, latest: Pass) -> Settlement? {
  claim (result is not none) == is_decisive(earlier, latest)
  claim if result is some(settlement) {
    agree(settlement.earlier.candidate, settlement.settling.candidate)
      and settlement.earlier.is_from(earlier)
      and settlement.settling.is_from(latest)
  }

  // No pair of their candidates that agree ranks lower.
  claim if result is some(settlement) {
    every first in [earlier.a, earlier.b] {
      every second in [latest.a, latest.b] {
        if agreement(earlier, first, latest, second) is some(rival) {
          settlement.rank() <= rival.rank()
        }
      }
    }
  }

  best = try lower_ranked(
    lower_ranked(
      agreement(earlier, earlier.a, latest, latest.a),
      agreement(earlier, earlier.a, latest, latest.b),
    ),
    lower_ranked(
      agreement(earlier, earlier.b, latest, latest.a),
      agreement(earlier, earlier.b, latest, latest.b),
    ),
  )

  if is_torn(earlier, latest) or is_torn(latest, earlier) { none } else { best }
}

// Returns whether the other pass supports both sides of this one, and so can't tell which is real.
// Candidates that agree with each other, as they do near the ground track, count as one side.
fn is_torn(pass: Pass, other: Pass) -> Bool {
  not agree(pass.a, pass.b) and is_supported(pass.a, other) and is_supported(pass.b, other)
}

fn is_supported(candidate: Candidate, other: Pass) -> Bool {
  agree(candidate, other.a) or agree(candidate, other.b)
}

// Returns whether each side of the latest pass has an earlier candidate that speaks for it alone.
// One that's wide enough to fit both sides speaks for neither.
fn is_disputed(latest: Pass, earlier: [Pass]) -> Bool {
  not agree(latest.a, latest.b)
    and is_favored(latest.a, latest.b, earlier)
    and is_favored(latest.b, latest.a, earlier)
}

fn is_favored(side: Candidate, rival: Candidate, earlier: [Pass]) -> Bool {
  earlier.any(pass => favors(pass.a, side, rival) or favors(pass.b, side, rival))
}

fn favors(candidate: Candidate, side: Candidate, rival: Candidate) -> Bool {
  agree(side, candidate) and not agree(rival, candidate)
}

fn agreement(earlier: Pass, first: Candidate, latest: Pass, second: Candidate) -> Settlement? {
  if not agree(first, second) { return none }
  Settlement {
    earlier: Fix { pass: earlier.id.name, candidate: first },
    settling: Fix { pass: latest.id.name, candidate: second },
  }
}

fn more_precise(first: Settlement?, second: Settlement?) -> Settlement? {
  kept = first else return second
  offered = second else return first
  if offered.position().radius < kept.position().radius { second } else { first }
}

fn lower_ranked(first: Settlement?, second: Settlement?) -> Settlement? {
  kept = first else return second
  offered = second else return first
  if offered.rank() < kept.rank() { second } else { first }
}

// Orders the ways in which two passes agree: the most precise first, then the closest, and then by
// place. No two of them rank the same, so it can't matter which candidate a pass gave first.
fn Settlement.rank(self) -> (Meters, Int, Candidate, Candidate, Candidate) {
  gap = geometry.distance(@earlier.candidate.center, @settling.candidate.center).round()
  (@position().radius, gap.to_int_clamped(), @position(), @earlier.candidate, @settling.candidate)
}

// Say that each pass has a real candidate, clear of its mirror, and that the real ones agree. Then
// wherever the mirrors fall, the alert doesn't settle at one of them.
pub proof fn never_settles_at_a_mirror(
  earlier: [Pass],
  real: [Candidate],
  latest: Pass,
  real_latest: Candidate,
) {
  require real.size == earlier.size
  require latest.has(real_latest) and not agree(latest.a, latest.b)
  require every i, pass in earlier { pass.has(real[i]) and not agree(pass.a, pass.b) }
  require every candidate in real { agree(candidate, real_latest) }
  claim if settle(earlier, latest) is some(settlement) {
    settlement.position() == real_latest or real.has(settlement.position())
  }

  only_two_ways_to_a_mirror(earlier, real, latest, real_latest)
}

// This is where that promise stops. A settlement only uses a mirror if the real candidates of its
// two passes disagree, or if that mirror agrees with its own pass's real candidate.
pub proof fn only_two_ways_to_a_mirror(
  earlier: [Pass],
  real: [Candidate],
  latest: Pass,
  real_latest: Candidate,
) {
  require real.size == earlier.size and latest.has(real_latest)
  require every i, pass in earlier { pass.has(real[i]) }
  claim if settle(earlier, latest) is some(settlement) {
    any i, pass in earlier {
      settlement.earlier.is_from(pass)
        and if agree(real[i], real_latest) {
          is_same_side(settlement.earlier.candidate, real[i])
            and is_same_side(settlement.settling.candidate, real_latest)
        }
    }
  }

  settlement = settle(earlier, latest) else return
  first = settlement.earlier.candidate
  second = settlement.settling.candidate
  index = earlier.find_where(pass => settlement.earlier.is_from(pass) and is_decisive(pass, latest))
    else return
  pass = earlier[index]
  if not agree(real[index], real_latest) { return }
  geometry.agreement_is_mutual(first, second)
  geometry.agreement_is_mutual(real[index], real_latest)
  geometry.agreement_is_mutual(pass.a, pass.b)
  geometry.agreement_is_mutual(latest.a, latest.b)
  prove is_supported(real[index], latest) and is_supported(first, latest)
  prove is_same_side(first, real[index])
  prove is_supported(real_latest, pass) and is_supported(second, pass)
  prove is_same_side(second, real_latest)
}

spec fn is_same_side(chosen: Candidate, real: Candidate) -> Bool {
  chosen == real or (agree(chosen, real) and agree(real, chosen))
}

// A rescue isn't held up: if two passes agree in one place and not about either mirror, the alert
// is settled, unless an earlier candidate agrees with the latest mirror and not with that pass's
// other side. This doesn't use the rule's own helpers, so a slip in those can't hide here.
pub proof fn settles_when_only_one_side_agrees(
  earlier: [Pass],
  pass: Pass,
  mirror: Candidate,
  latest: Pass,
  latest_mirror: Candidate,
) {
  require earlier.has(pass) and pass.has(mirror) and latest.has(latest_mirror)
  require agree(pass.a, latest.a)
    or agree(pass.a, latest.b)
    or agree(pass.b, latest.a)
    or agree(pass.b, latest.b)
  require not agree(mirror, latest.a) and not agree(mirror, latest.b)
  require not agree(latest_mirror, pass.a) and not agree(latest_mirror, pass.b)
  require every other in earlier {
    every candidate in [other.a, other.b] {
      if agree(latest_mirror, candidate) {
        agree(latest.a, candidate) and agree(latest.b, candidate)
      }
    }
  }

  claim settle(earlier, latest) is not none
}

// The position is as precise as any candidate that could have settled the alert.
pub proof fn settles_at_the_smallest_radius(
  earlier: [Pass],
  pass: Pass,
  first: Candidate,
  latest: Pass,
  second: Candidate,
) {
  require earlier.has(pass) and is_decisive(pass, latest)
  require pass.has(first) and latest.has(second) and agree(first, second)
  claim if settle(earlier, latest) is some(settlement) {
    settlement.position().radius <= min(first.radius, second.radius)
  }

  pair_has_the_smallest_radius(pass, first, latest, second)
}

proof fn pair_has_the_smallest_radius(
  earlier: Pass,
  first: Candidate,
  latest: Pass,
  second: Candidate,
) {
  require earlier.has(first) and latest.has(second) and agree(first, second)
  claim if settle_pair(earlier, latest) is some(settlement) {
    settlement.position().radius <= min(first.radius, second.radius)
  }

  settlement = settle_pair(earlier, latest) else return
  rival = agreement(earlier, first, latest, second) else return
  prove settlement.rank() <= rival.rank()
}

// Swapping the candidates of any of the passes changes nothing about the settlement.
pub proof fn order_of_candidates_is_ignored(
  earlier: [Pass],
  latest: Pass,
  swapped: [Pass],
  swapped_latest: Pass,
) {
  require swapped.size == earlier.size and latest.is_same_report(swapped_latest)
  require every i, pass in earlier { pass.is_same_report(swapped[i]) }
  claim settle(earlier, latest) == settle(swapped, swapped_latest)

  prove every i, pass in earlier {
    settle_pair(pass, latest) == settle_pair(swapped[i], swapped_latest)
  } by {
    pair_ignores_order(pass, latest, swapped[i], swapped_latest)
  }

  geometry.agreement_is_mutual(latest.a, latest.b)
  prove is_favored(latest.a, latest.b, earlier) == is_favored(latest.a, latest.b, swapped)
  prove is_favored(latest.b, latest.a, earlier) == is_favored(latest.b, latest.a, swapped)
  prove is_disputed(latest, earlier) == is_disputed(swapped_latest, swapped)
}

proof fn pair_ignores_order(earlier: Pass, latest: Pass, swapped: Pass, swapped_latest: Pass) {
  require earlier.is_same_report(swapped) and latest.is_same_report(swapped_latest)
  claim settle_pair(earlier, latest) == settle_pair(swapped, swapped_latest)

  geometry.agreement_is_mutual(earlier.a, earlier.b)
  geometry.agreement_is_mutual(latest.a, latest.b)
  prove is_decisive(earlier, latest) == is_decisive(swapped, swapped_latest)
  one = settle_pair(earlier, latest) else return
  other = settle_pair(swapped, swapped_latest) else return
  prove agreement(earlier, other.earlier.candidate, latest, other.settling.candidate) == other
  prove agreement(swapped, one.earlier.candidate, swapped_latest, one.settling.candidate) == one
  prove one.rank() <= other.rank()
  prove other.rank() <= one.rank()
  prove one.rank() == other.rank()
}

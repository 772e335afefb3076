// The rule that decides which candidate is the beacon's true position.
pub module

import geometry { Candidate, agree }
import ./passes { Name, Pass }

// A candidate, and the name of the pass that gave it.
pub data Fix { pass: Name, candidate: Candidate }

pub fn Fix.is_from(self, pass: Pass) -> Bool { @pass == pass.id.name and pass.has(@candidate) }

// Two fixes that agree, from an earlier pass and from the one that settled the alert.
pub data Settlement { earlier: Fix, later: Fix }

// Returns the more precise of the two candidates, or the later one in a tie.
pub fn Settlement.position(self) -> Candidate {
  claim result == @earlier.candidate or result == @later.candidate
  claim result.radius == min(@earlier.candidate.radius, @later.candidate.radius)

  if @earlier.candidate.radius < @later.candidate.radius {
    @earlier.candidate
  } else {
    @later.candidate
  }
}

// Returns whether the two fixes agree, and really come from these passes.
pub fn Settlement.is_borne_out(self, earlier: [Pass], latest: Pass) -> Bool {
  agree(@earlier.candidate, @later.candidate)
    and earlier.any(pass => @earlier.is_from(pass))
    and @later.is_from(latest)
}

// Returns how the latest pass settles an alert that the earlier ones left ambiguous, or none if it
// doesn't. If several pairs would do, it takes the one with the most precise position.
pub fn settle(earlier: [Pass], latest: Pass) -> Settlement? {
  if is_torn(latest, earlier) { return none }

  var best: Settlement? = none
  for pass in earlier {
    if is_torn(pass, [latest]) { continue }
    keep_better(edit best, agreement(pass, pass.a, latest, latest.a))
    keep_better(edit best, agreement(pass, pass.a, latest, latest.b))
    keep_better(edit best, agreement(pass, pass.b, latest, latest.a))
    keep_better(edit best, agreement(pass, pass.b, latest, latest.b))
  }

  best
}

// Returns whether the other passes support both sides of this one, and so can't tell which is real.
// Candidates that agree with each other, as they do near the ground track, count as one side.
fn is_torn(pass: Pass, others: [Pass]) -> Bool {
  not agree(pass.a, pass.b) and is_supported(pass.a, others) and is_supported(pass.b, others)
}

fn is_supported(candidate: Candidate, others: [Pass]) -> Bool {
  others.any(other => agree(candidate, other.a) or agree(candidate, other.b))
}

fn agreement(earlier: Pass, first: Candidate, later: Pass, second: Candidate) -> Settlement? {
  if not agree(first, second) { return none }
  Settlement {
    earlier: Fix { pass: earlier.id.name, candidate: first },
    later: Fix { pass: later.id.name, candidate: second },
  }
}

fn keep_better(edit best: Settlement?, take offered: Settlement?) {
  settlement = offered else return
  if best is some(kept) and kept.position().radius <= settlement.position().radius { return }
  best = settlement
}

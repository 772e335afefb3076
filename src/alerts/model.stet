// What a list of changes means, said as plainly as possible and for proofs only. The alert set is
// proved to follow it, so nothing here may use that set's indexes or its helpers.
pub module

import geometry
import ./changes { Change }
import ./passes { Name, Pass }
import ./settling { Fix, Settlement }
import ./tracking { Knots }

pub spec data PlainClosure { closed_at: Moment, reopened_at: Moment, pass_count: Int }

// An alert's number is its place in the list, counting from 1.
pub spec data PlainAlert {
  beacon: Name,
  passes: List<Pass>,
  settlement: Settlement?,
  closed_at: Moment?,
  past_closures: List<PlainClosure>,
  top_speed: Knots,
}

// The alerts that these changes lead to, starting from none.
pub spec fn outcome(changes: [Change]) -> [PlainAlert] {
  last = changes.last() else return []
  changed(outcome(changes[..changes.size - 1]), last)
}

pub spec fn changed(all: [PlainAlert], change: Change) -> [PlainAlert] {
  match change {
    :add_pass(pass, settlement) => {
      index = find_open(all, pass.id.beacon)
        else return all + [
          PlainAlert {
            beacon: pass.id.beacon,
            passes: [pass],
            settlement,
            closed_at: none,
            past_closures: [],
            top_speed: 10,
          },
        ]

      was = all[index]
      all.with_item_at(index, PlainAlert {
        ..was,
        passes: was.passes + [pass],
        settlement: settlement else was.settlement,
      })
    }
    :close(id, at) => if id <= all.size {
      all.with_item_at(id - 1, PlainAlert { ..all[id - 1], closed_at: at })
    } else {
      all
    }
    :set_speed(id, top_speed) => if id <= all.size {
      all.with_item_at(id - 1, PlainAlert { ..all[id - 1], top_speed })
    } else {
      all
    }
    :reopen(id, at) => if all.get(id - 1) is some(was) and was.closed_at is some(closed_at) {
      ended = PlainClosure { closed_at, reopened_at: at, pass_count: was.passes.size }
      all.with_item_at(id - 1, PlainAlert {
        ..was,
        closed_at: none,
        past_closures: was.past_closures + [ended],
      })
    } else {
      all
    }
  }
}

pub spec fn find_open(all: [PlainAlert], beacon: Name) -> Int? {
  all.find_where(alert => alert.beacon == beacon and alert.closed_at is none)
}

// Each change was allowed when it was made.
pub spec fn are_allowed(changes: [Change]) -> Bool {
  last = changes.last() else return true
  earlier = changes[..changes.size - 1]
  are_allowed(earlier) and is_allowed(outcome(earlier), last)
}

pub spec fn is_allowed(all: [PlainAlert], change: Change) -> Bool {
  match change {
    :add_pass(pass, none) => is_new(all, pass)
    :add_pass(pass, some(settlement)) => is_new(all, pass) and can_settle(all, pass, settlement)
    :close(id, _) | :set_speed(id, _) => id <= all.size and all[id - 1].closed_at is none
    :reopen(id, _) => id <= all.size
      and all[id - 1].closed_at is not none
      and find_open(all, all[id - 1].beacon) is none
  }
}

pub spec fn is_new(all: [PlainAlert], pass: Pass) -> Bool {
  every alert in all {
    every known in alert.passes { known.id != pass.id }
  }
}

pub spec fn can_settle(all: [PlainAlert], pass: Pass, settlement: Settlement) -> Bool {
  index = find_open(all, pass.id.beacon) else return false
  all[index].settlement is none
    and geometry.agree(settlement.earlier.candidate, settlement.settling.candidate)
    and (any known in all[index].passes { gave(known, settlement.earlier) })
    and gave(pass, settlement.settling)
}

pub spec fn gave(pass: Pass, fix: Fix) -> Bool {
  fix.pass == pass.id.name and (fix.candidate == pass.a or fix.candidate == pass.b)
}

// The changes, and then one for each of these passes that's new, in order.
pub spec fn after_feeding(changes: [Change], passes: [Pass]) -> [Change] {
  pass = passes.last() else return changes
  before = after_feeding(changes, passes[..passes.size - 1])
  all = outcome(before)
  if is_new(all, pass) { before + [:add_pass(pass, settlement_by(all, pass))] } else { before }
}

// A pass is put to the rule for settling if its beacon has an open alert that's ambiguous. The test
// of the size is true of any list that code can hold, and is only there so that a proof may call
// it.
pub spec fn settlement_by(all: [PlainAlert], pass: Pass) -> Settlement? {
  index = find_open(all, pass.id.beacon) else return none
  earlier = all[index].passes
  if all[index].settlement is none and earlier.size <= Size.max_items() {
    settling.settle(earlier, pass)
  } else {
    none
  }
}

// No later change makes up for one that wasn't allowed.
pub proof fn stays_refused(changes: [Change], later: [Change]) {
  claim if are_allowed(changes + later) { are_allowed(changes) }

  if not later.is_empty() { stays_refused(changes, later[..later.size - 1]) }
}

// No pass or closure is lost, and a settlement never changes. Nothing about a closed alert does
// either, unless its closure is on record as ended by a reopening.
pub spec fn keeps(before: [PlainAlert], now: [PlainAlert]) -> Bool {
  before.size <= now.size and every index, was in before {
    now[index].beacon == was.beacon
      and was.passes.is_prefix_of(now[index].passes)
      and (was.settlement is none or now[index].settlement == was.settlement)
      and was.past_closures.is_prefix_of(now[index].past_closures)
      and (was.closed_at is none
        or now[index] == was
        or (now[index].past_closures.get(was.past_closures.size) is some(ended)
          and ended.closed_at == was.closed_at
          and ended.pass_count == was.passes.size))
  }
}

pub proof fn later_changes_keep(changes: [Change], later: [Change]) {
  require are_allowed(changes + later)
  claim keeps(outcome(changes), outcome(changes + later))

  last = later.last() else return
  rest = later[..later.size - 1]
  prove (changes + later)[..changes.size + rest.size] == changes + rest
  later_changes_keep(changes, rest)
  prove keeps(outcome(changes + rest), changed(outcome(changes + rest), last))
}

pub spec fn reopens(changes: [Change], id: Int) -> Bool {
  any change in changes { change is :reopen(reopened, _) and reopened == id }
}

pub proof fn stays_closed(changes: [Change], later: [Change], index: Size) {
  require are_allowed(changes + later) and not reopens(later, index + 1)
  require index < outcome(changes).size and outcome(changes)[index].closed_at is not none
  claim outcome(changes + later).get(index) == outcome(changes)[index]

  if later.is_empty() { return }
  rest = later[..later.size - 1]
  prove (changes + later)[..changes.size + rest.size] == changes + rest
  stays_closed(changes, rest, index)
}

pub proof fn feeding_records_every_pass(changes: [Change], passes: [Pass]) {
  claim every pass in passes { not is_new(outcome(after_feeding(changes, passes)), pass) }

  last = passes.last() else return
  rest = passes[..passes.size - 1]
  feeding_records_every_pass(changes, rest)
  all = outcome(after_feeding(changes, rest))
  if not is_new(all, last) { return }
  settlement = settlement_by(all, last)
  prove outcome(after_feeding(changes, passes)) == changed(all, :add_pass(last, settlement))
  prove every pass in passes { not is_new(changed(all, :add_pass(last, settlement)), pass) } by {
    adding_forgets_nothing(all, last, settlement, pass)
  }
}

proof fn adding_forgets_nothing(
  all: [PlainAlert],
  added: Pass,
  settlement: Settlement?,
  pass: Pass,
) {
  claim if pass == added or not is_new(all, pass) {
    not is_new(changed(all, :add_pass(added, settlement)), pass)
  }

  now = changed(all, :add_pass(added, settlement))
  index = find_open(all, added.id.beacon) else all.size
  prove now[index].passes.last() == added
  prove every i, was in all {
    every at, known in was.passes { now[i].passes[at] == known }
  }
}

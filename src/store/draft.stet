// What a command is about to record.
import alerts { Alerts }
import alerts/changes { Change, Plan, Refusal }
import alerts/model
import alerts/passes { Pass }
import ./replay { Record }

// The alerts, with the changes to them that haven't been logged yet.
pub type Draft {
  pub readonly alerts: Alerts,
  pub readonly logged: ProofOnly<List<Change>>,
  pub readonly unlogged: Record = Record {},
}
  claim @alerts.changes == @logged + @unlogged.changes

pub fn Draft.new(take replayed: Alerts) -> Draft {
  Draft { logged: replayed.changes, alerts: replayed }
}

// Returns whether each pass was new.
pub fn Draft.feed(edit self, passes: [Pass]) -> List<Bool> {
  claim @logged == old @logged and is_fed(old @alerts.changes, passes, @alerts, result)
  claim every pass in passes { @alerts.has_pass(pass.id) }
  claim if every pass in passes { (old @alerts).has_pass(pass.id) } {
    @alerts.changes == old @alerts.changes
  }

  var are_new = List<Bool>()
  for pass in passes { are_new.push(@make(@alerts.plan_pass(pass))) }

  proof model.feeding_records_every_pass(old @alerts.changes, passes)
  are_new
}

// The alerts are those that `before` led to, after these passes. `are_new` says which were
// recorded.
pub spec fn is_fed(before: [Change], passes: [Pass], stored: Alerts, are_new: [Bool]) -> Bool {
  stored.changes == model.after_feeding(before, passes)
    and are_new.size == passes.size
    and every index, pass in passes {
      are_new[index]
        == model.is_new(model.outcome(model.after_feeding(before, passes[..index])), pass)
    }
}

// Makes the plan's change if it has one, and returns its refusal if it has one.
pub fn Draft.follow(edit self, plan: Plan) -> Refusal? {
  proved require if plan is :make(change) { @alerts.allows(change) }
  claim @logged == old @logged and (result is none) == (plan is not :refuse(_))
  claim @alerts.changes == old @alerts.changes + if plan is :make(change) { [change] } else { [] }

  match plan {
    :make(change) => _ = @make(change)
    :already_done => {}
    :refuse(refusal) => return refusal
  }

  none
}

// Makes the change if there is one, and returns whether there was.
fn Draft.make(edit self, planned: Change?) -> Bool {
  proved require if planned is some(change) { @alerts.allows(change) }
  claim @logged == old @logged and result == (planned is not none)
  claim @alerts.changes == old @alerts.changes + if planned is some(change) { [change] } else { [] }

  change = planned else return false
  @alerts.apply(change)
  @unlogged.changes.push(change)
  true
}

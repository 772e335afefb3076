// The rule that says which passes put a settled position in doubt.
pub module

import geometry
import ./alert { Alert }
import ./passes { Name, Pass }
import ./tracking { Track }

// What a pass says of its alert's settled position. Only a later pass agrees or conflicts.
pub type Finding = not_later | agrees | conflicts

pub data CheckedPass { pass: read Pass, finding: Finding }

// Returns each of the alert's passes with its finding, in the order that they were fed.
pub fn check_passes(alert: Alert) -> List<CheckedPass> {
  claim result.size == alert.passes.size
  claim every index, pass in alert.passes {
    result[index].pass == pass
      and (result[index].finding is not :not_later) == is_later(alert, index)
      and (result[index].finding is :conflicts) == is_conflict(alert, index)
  }

  settlement =
    alert.settlement else return alert.passes.map(pass => CheckedPass { pass, finding: :not_later })
  settling_index = alert.index_of(settlement.settling)
  earlier_index = alert.index_of(settlement.earlier)
  agreed_by = max(alert.passes[earlier_index].time, alert.passes[settling_index].time)

  var checked = List<CheckedPass>()
  checked.reserve(alert.passes.size)
  for index, pass in alert.passes {
    finding: Finding = if index <= settling_index and pass.time <= agreed_by {
      :not_later
    } else if settlement.conflicts_with(pass) {
      :conflicts
    } else {
      :agrees
    }

    checked.push(CheckedPass { pass, finding })
  }

  checked
}

// The pass at this index was recorded after the one that settled the alert, or was observed after
// both of those that agree.
pub spec fn is_later(alert: Alert, index: Int) -> Bool {
  settlement = alert.settlement else return false
  pass = alert.passes.get(index) else return false
  is_fed_later(alert, index)
    or (is_observed_before(alert, settlement.earlier.pass, pass.time)
      and is_observed_before(alert, settlement.settling.pass, pass.time))
}

pub spec fn is_fed_later(alert: Alert, index: Int) -> Bool {
  settlement = alert.settlement else return false
  any at, pass in alert.passes { at < index and pass.id.name == settlement.settling.pass }
}

spec fn is_observed_before(alert: Alert, name: Name, time: Moment) -> Bool {
  alert.passes.find_where(pass => pass.id.name == name) is some(at) and alert.passes[at].time < time
}

// The pass at this index is a later one, and has no candidate that agrees with the settled
// position.
pub spec fn is_conflict(alert: Alert, index: Int) -> Bool {
  settlement = alert.settlement else return false
  pass = alert.passes.get(index) else return false
  is_later(alert, index)
    and not geometry.agree(settlement.position(), pass.a)
    and not geometry.agree(settlement.position(), pass.b)
}

pub spec fn has_conflict(alert: Alert) -> Bool {
  any index, _ in alert.passes { is_conflict(alert, index) }
}

// Every later pass that conflicts gave a point of the track.
pub spec fn are_conflicts_followed(alert: Alert, track: Track) -> Bool {
  every index, pass in alert.passes {
    if is_conflict(alert, index) { track.has_point_from(pass.id.name) }
  }
}

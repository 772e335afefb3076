// The rule that says which passes put a settled position in doubt.
pub module

import geometry
import ./alert { Alert }
import ./passes { Name }
import ./tracking { Track }

// Returns whether each pass is a later one, which can put the settled position in doubt.
pub fn which_are_later(alert: Alert) -> List<Bool> {
  claim result.size == alert.passes.size
  claim every index, _ in alert.passes { result[index] == is_later(alert, index) }

  settlement = alert.settlement else return List.filled(alert.passes.size, false)
  settling_index = alert.index_of(settlement.settling)
  agreed_by =
    max(alert.passes[alert.index_of(settlement.earlier)].time, alert.passes[settling_index].time)
  List.filled_by(
    alert.passes.size,
    index => index > settling_index or alert.passes[index].time > agreed_by,
  )
}

// The pass at this index was recorded after the one that settled the alert, or was observed after
// both of those that agree.
pub spec fn is_later(alert: Alert, index: Int) -> Bool {
  settlement = alert.settlement else return false
  pass = alert.passes.get(index) else return false
  is_fed_later(alert, index)
    or (is_observed_before(alert, settlement.earlier.pass, pass.time)
      and is_observed_before(alert, settlement.settling.pass, pass.time))
}

pub spec fn is_fed_later(alert: Alert, index: Int) -> Bool {
  settlement = alert.settlement else return false
  any at, pass in alert.passes { at < index and pass.id.name == settlement.settling.pass }
}

spec fn is_observed_before(alert: Alert, name: Name, time: Moment) -> Bool {
  alert.passes.find_where(pass => pass.id.name == name) is some(at) and alert.passes[at].time < time
}

// Returns the indexes of the later passes that conflict with the settled position, in order.
pub fn find(alert: Alert) -> List<Size> {
  claim every index in result { index < alert.passes.size and is_conflict(alert, index) }
  claim every index, _ in alert.passes {
    if is_conflict(alert, index) { result.has(index) }
  }

  settlement = alert.settlement else return []
  are_later = which_are_later(alert)
  var found = List<Size>()
  for index, pass in alert.passes {
    if are_later[index] and settlement.conflicts_with(pass) { found.push(index) }
  }

  found
}

// The pass at this index is a later one, and has no candidate that agrees with the settled
// position.
pub spec fn is_conflict(alert: Alert, index: Int) -> Bool {
  settlement = alert.settlement else return false
  pass = alert.passes.get(index) else return false
  is_later(alert, index)
    and not geometry.agree(settlement.position(), pass.a)
    and not geometry.agree(settlement.position(), pass.b)
}

pub spec fn has_conflict(alert: Alert) -> Bool {
  any index, _ in alert.passes { is_conflict(alert, index) }
}

// Every later pass that conflicts gave a point of the track.
pub spec fn are_conflicts_followed(alert: Alert, track: Track) -> Bool {
  every index, pass in alert.passes {
    if is_conflict(alert, index) { track.has_point_from(pass.id.name) }
  }
}

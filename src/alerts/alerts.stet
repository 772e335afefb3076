// The set of alerts, and the changes that it allows.
pub module

import ./passes { Name, Pass, PassId }
import ./settling { Settlement }

// Alerts are numbered from 1, in the order that they were opened.
pub type AlertId = Int where it >= 1

pub data Alert {
  id: AlertId,
  beacon: Name,
  passes: List<Pass> = [],  // in the order that they were fed
  settlement: Settlement? = none,
  closed_at: Moment? = none,
}

pub fn Alert.is_open(self) -> Bool { @closed_at is none }

pub fn Alert.is_ambiguous(self) -> Bool { @settlement is none }

// Where a pass is kept: the indexes of its alert, and of the pass in that alert.
data Place { alert: Size, pass: Size }

pub type Alerts {
  pub readonly all: List<Alert> = [],
  open_by_beacon: Map<Name, Size> = Map(),
  places: Map<PassId, Place> = Map(),
}

pub fn Alerts.new() -> Alerts { Alerts {} }

pub fn Alerts.get(self, id: AlertId) -> read Alert? { @all.get(id - 1) }

// A change holds what was decided, and not only what was asked. So applying it again gives the same
// alerts, even in a later version whose rule for settling is different.
pub type Change = add_pass(pass: Pass, settlement: Settlement?) | close(id: AlertId, at: Moment)

// Returns the alert that has this pass, and the pass as it was first reported.
pub fn Alerts.find_pass(self, id: PassId) -> (AlertId, Pass)? {
  place = try @places.get(id)
  (place.alert + 1, @all[place.alert].passes[place.pass])
}

// Returns the change that records this pass, or none if it's been recorded already.
pub fn Alerts.plan_pass(self, pass: Pass) -> Change? {
  if @places.has(pass.id) { return none }
  index = @open_by_beacon.get(pass.id.beacon) else return :add_pass(pass, none)
  alert = @all[index]
  :add_pass(pass, if alert.is_ambiguous() { settling.settle(alert.passes, pass) } else { none })
}

// Returns the change that closes this alert, or none if there's no such open alert.
pub fn Alerts.plan_closure(self, id: AlertId, now: Moment) -> Change? {
  if @is_open(id) { :close(id, now) } else { none }
}

// Returns whether the change keeps the rules. A planned one does, but one from a log is checked.
pub fn Alerts.allows(self, change: Change) -> Bool {
  match change {
    :add_pass(pass, none) => not @places.has(pass.id)
    :add_pass(pass, some(settlement)) => not @places.has(pass.id) and @may_settle(pass, settlement)
    :close(id, _) => @is_open(id)
  }
}

fn Alerts.is_open(self, id: AlertId) -> Bool { @get(id) is some(alert) and alert.is_open() }

fn Alerts.may_settle(self, pass: Pass, settlement: Settlement) -> Bool {
  index = @open_by_beacon.get(pass.id.beacon) else return false
  @all[index].is_ambiguous() and settlement.is_borne_out(@all[index].passes, pass)
}

pub fn Alerts.apply(edit self, change: Change) {
  require @allows(change)

  match change {
    :add_pass(pass, settlement) => {
      beacon = pass.id.beacon
      index = @open_by_beacon.get(beacon) else @all.size
      if index == @all.size {
        @all.push(Alert { id: index + 1, beacon })
        @open_by_beacon[beacon] = index
      }

      edit alert = @all[index]
      @places[pass.id] = Place { alert: index, pass: alert.passes.size }
      alert.passes.push(pass)
      if settlement is not none { alert.settlement = settlement }
    }
    :close(id, at) => {
      edit alert = @all[id - 1]
      alert.closed_at = at
      _ = @open_by_beacon.swap_remove(alert.beacon)
    }
  }
}

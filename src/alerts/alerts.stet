// The set of alerts with its indexes, and how it plans, checks and applies a change.
pub module

import ./alert { Alert, AlertId, PastClosure, is_kept, is_sound }
import ./changes { Change, Plan }
import ./model { PlainAlert, PlainClosure }
import ./passes { Name, Pass, PassId }
import ./settling { Settlement }
import ./tracking { Knots }

// Where a pass is kept: the indexes of its alert, and of the pass in that alert.
data Place { alert: Size, pass: Size }

pub type Alerts {
  pub readonly all: List<Alert> = [],
  open_by_beacon: Map<Name, Size> = Map(),
  closed_by_beacon: Map<Name, Set<AlertId>> = Map(),
  places: Map<PassId, Place> = Map(),
  pub readonly changes: ProofOnly<List<Change>> = proof_only([]),  // all that have been applied
}
  // The alerts depend on nothing but those changes, so a log of them is enough to rebuild the set.
  claim are_modeled_by(@all, model.outcome(@changes))
  claim model.are_allowed(@changes)

  claim every index, alert in @all { alert.id == index + 1 and is_sound(alert) }

  // The indexes list exactly the open alerts, the closed ones and the passes.
  claim every index, alert in @all {
    if alert.is_open() { @open_by_beacon.get(alert.beacon) == index }
  }
  claim every beacon, index in @open_by_beacon {
    index < @all.size and @all[index].beacon == beacon and @all[index].is_open()
  }
  claim every index, alert in @all {
    if not alert.is_open() {
      @closed_by_beacon.get(alert.beacon) is some(ids) and ids.has(index + 1)
    }
  }
  claim every beacon, ids in @closed_by_beacon {
    every id in ids {
      id <= @all.size and @all[id - 1].beacon == beacon and not @all[id - 1].is_open()
    }
  }
  claim every index, alert in @all {
    every at, pass in alert.passes {
      @places.get(pass.id) is some(place) and place.alert == index and place.pass == at
    }
  }
  claim every id, place in @places {
    place.alert < @all.size
      and place.pass < @all[place.alert].passes.size
      and @all[place.alert].passes[place.pass].id == id
  }

  claim every method { are_kept(old @all, @all) }

pub spec fn are_modeled_by(all: [Alert], plain: [PlainAlert]) -> Bool {
  all.size == plain.size and every index, alert in all {
    alert.beacon == plain[index].beacon
      and alert.passes == plain[index].passes
      and alert.settlement == plain[index].settlement
      and alert.closed_at == plain[index].closed_at
      and are_closures_modeled_by(alert.past_closures, plain[index].past_closures)
      and alert.top_speed == plain[index].top_speed
  }
}

spec fn are_closures_modeled_by(all: [PastClosure], plain: [PlainClosure]) -> Bool {
  all.size == plain.size and every index, past in all {
    past.closed_at == plain[index].closed_at
      and past.reopened_at == plain[index].reopened_at
      and past.pass_count == plain[index].pass_count
  }
}

pub spec fn are_kept(before: [Alert], now: [Alert]) -> Bool {
  before.size <= now.size and every index, was in before { is_kept(was, now[index]) }
}

pub spec fn Alerts.has_pass(self, id: PassId) -> Bool {
  any alert in @all {
    any pass in alert.passes { pass.id == id }
  }
}

pub spec fn Alerts.has_open_alert(self, beacon: Name) -> Bool {
  any alert in @all { alert.beacon == beacon and alert.closed_at is none }
}

pub fn Alerts.new() -> Alerts {
  claim result.changes.is_empty() and result.all.is_empty()

  Alerts {}
}

pub fn Alerts.get(self, id: AlertId) -> read Alert? {
  claim if result is some(alert) {
    alert.id == id
  } else {
    every alert in @all { alert.id != id }
  }

  @all.get(id - 1)
}

pub fn Alerts.open_alert_of(self, beacon: Name) -> AlertId? {
  claim (result is not none) == @has_open_alert(beacon)
  claim if result is some(id) {
    id <= @all.size and @all[id - 1].beacon == beacon and @all[id - 1].is_open()
  }

  index = try @open_by_beacon.get(beacon)
  index + 1
}

// Returns the numbers of the beacon's closed alerts, in order.
pub fn Alerts.closed_alerts_of(self, beacon: Name) -> List<AlertId> {
  claim result.is_sorted()
  claim every alert in @all {
    result.has(alert.id) == (alert.beacon == beacon and not alert.is_open())
  }

  claim every id in result { id <= @all.size }

  ids = @closed_by_beacon.get(beacon) else return []
  ids.keys().sorted()
}

// Returns the alert that has this pass, and the pass as it was first reported.
pub fn Alerts.find_pass(self, id: PassId) -> (AlertId, Pass)? {
  claim (result is not none) == @has_pass(id)
  claim if result is some((alert, pass)) {
    pass.id == id and alert <= @all.size and @all[alert - 1].passes.has(pass)
  }

  place = try @places.get(id)
  (place.alert + 1, @all[place.alert].passes[place.pass])
}

// Returns the change that records this pass, or none if it's been recorded already.
pub fn Alerts.plan_pass(self, pass: Pass) -> Change? {
  claim (result is none) == @has_pass(pass.id)
  claim if result is some(change) {
    @allows(change) and change is :add_pass(added, _) and added == pass
  }

  // A new pass settles its beacon's ambiguous alert whenever the rule for settling says so.
  claim if result is some(:add_pass(_, settlement)) {
    every alert in @all {
      if alert.is_open() and alert.is_ambiguous() and alert.beacon == pass.id.beacon {
        settlement == settling.settle(alert.passes, pass)
      }
    }
  }

  spec plain = model.outcome(@changes)
  claim (result is not none) == model.is_new(plain, pass)
  claim if result is some(change) { change == :add_pass(pass, model.settlement_by(plain, pass)) }

  if @places.has(pass.id) { return none }
  index = @open_by_beacon.get(pass.id.beacon) else return :add_pass(pass, none)
  alert = @all[index]
  :add_pass(pass, if alert.is_ambiguous() { settling.settle(alert.passes, pass) } else { none })
}

pub fn Alerts.plan_closure(self, id: AlertId, now: Moment) -> Plan {
  claim (result is :make(_)) == (id <= @all.size and @all[id - 1].is_open())
  claim if result is :make(change) { @allows(change) and change == :close(id, now) }

  alert = @get(id) else return :refuse(:no_such_alert)
  if alert.is_open() { :make(:close(id, now)) } else { :already_done }
}

pub fn Alerts.plan_speed(self, id: AlertId, top_speed: Knots) -> Plan {
  claim (result is :make(_)) == (id <= @all.size and @all[id - 1].is_open())
  claim if result is :make(change) { @allows(change) and change == :set_speed(id, top_speed) }

  alert = @get(id) else return :refuse(:no_such_alert)
  if alert.is_open() { :make(:set_speed(id, top_speed)) } else { :refuse(:closed) }
}

pub fn Alerts.plan_reopening(self, id: AlertId, now: Moment) -> Plan {
  claim (result is :make(_)) == (id <= @all.size and not @has_open_alert(@all[id - 1].beacon))
  claim if result is :make(change) { @allows(change) and change == :reopen(id, now) }

  alert = @get(id) else return :refuse(:no_such_alert)
  if alert.is_open() { return :already_done }
  other = @open_alert_of(alert.beacon) else return :make(:reopen(id, now))
  :refuse(:other_is_open(alert.beacon, other))
}

// Returns whether the change keeps the rules. A planned one does, but one from a log is checked.
pub fn Alerts.allows(self, change: Change) -> Bool {
  claim result == model.is_allowed(model.outcome(@changes), change)

  match change {
    :add_pass(pass, none) => not @places.has(pass.id)
    :add_pass(pass, some(settlement)) => not @places.has(pass.id) and @may_settle(pass, settlement)
    :close(id, _) | :set_speed(id, _) => @is_open(id)
    :reopen(id, _) => @may_reopen(id)
  }
}

fn Alerts.is_open(self, id: AlertId) -> Bool { @get(id) is some(alert) and alert.is_open() }

fn Alerts.may_reopen(self, id: AlertId) -> Bool {
  @get(id) is some(alert) and not @open_by_beacon.has(alert.beacon)
}

fn Alerts.may_settle(self, pass: Pass, settlement: Settlement) -> Bool {
  index = @open_by_beacon.get(pass.id.beacon) else return false
  @all[index].is_ambiguous() and settlement.is_borne_out(@all[index].passes, pass)
}

pub fn Alerts.apply(edit self, change: Change) {
  proved require @allows(change)
  claim @changes == old @changes + [change]
  claim if change is :add_pass(pass, settlement) {
    any alert in @all {
      alert.is_open()
        and alert.beacon == pass.id.beacon
        and alert.passes.last() == pass
        and (settlement is none or alert.settlement == settlement)
    }
  }

  claim if change is :close(id, at) { @all[id - 1].closed_at == at }

  // A speed changes nothing else, so it can't settle an alert or take away a conflict.
  claim if change is :set_speed(id, top_speed) {
    @all == (old @all).with_item_at(id - 1, Alert { ..(old @all)[id - 1], top_speed })
  }

  // A reopening changes nothing else either, and leaves its time and the closure's on record.
  claim if change is :reopen(id, at) {
    (old @all)[id - 1].closed_at is some(closed_at)
      and @all == (old @all).with_item_at(id - 1, Alert {
        ..(old @all)[id - 1],
        closed_at: none,
        past_closures: (old @all)[id - 1].past_closures + [
          PastClosure { closed_at, reopened_at: at, pass_count: (old @all)[id - 1].passes.size },
        ],
      })
  }

  // No other alert changes.
  claim every was in old @all {
    @all[was.id - 1] == was or match change {
      :add_pass(pass, _) => was.beacon == pass.id.beacon
      :close(id, _) | :set_speed(id, _) | :reopen(id, _) => was.id == id
    }
  }

  @changes = proof_only(@changes + [change])
  match change {
    :add_pass(pass, settlement) => {
      beacon = pass.id.beacon
      index = @open_by_beacon.get(beacon) else @all.size
      if index == @all.size {
        @all.push(Alert { id: index + 1, beacon })
        @open_by_beacon[beacon] = index
      }

      edit alert = @all[index]
      @places[pass.id] = Place { alert: index, pass: alert.passes.size }
      alert.passes.push(pass)
      if settlement is not none { alert.settlement = settlement }
    }
    :close(id, at) => {
      edit alert = @all[id - 1]
      alert.closed_at = at
      _ = @open_by_beacon.swap_remove(alert.beacon)
      _ = @closed_by_beacon.get_or_insert(alert.beacon, Set()).add(id)
    }
    :set_speed(id, top_speed) => @all[id - 1].top_speed = top_speed
    :reopen(id, at) => {
      edit alert = @all[id - 1]
      closed_at = alert.closed_at.take() else panic("only a closed alert is reopened")
      ended = PastClosure { closed_at, reopened_at: at, pass_count: alert.passes.size }
      alert.past_closures.push(ended)
      @open_by_beacon[alert.beacon] = id - 1
      _ = @closed_by_beacon[alert.beacon].swap_remove(id)
    }
  }
}

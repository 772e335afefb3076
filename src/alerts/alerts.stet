// The set of alerts, and the changes that it allows.
pub module

import geometry
import ./model { PlainAlert, PlainClosure }
import ./passes { Name, Pass, PassId }
import ./settling { Fix, Settlement }
import ./tracking { Knots, Sighting, Track }

// Alerts are numbered from 1, in the order that they were opened.
pub type AlertId = Int where it >= 1

// A closure that a reopening ended. The alert took no pass in between.
pub data PastClosure {
  closed_at: Moment,
  reopened_at: Moment,
  pass_count: Int,  // how many passes the alert had then
}

pub data Alert {
  id: AlertId,
  beacon: Name,
  passes: List<Pass> = [],  // in the order that they were fed
  settlement: Settlement? = none,
  closed_at: Moment? = none,              // none while it's open
  past_closures: List<PastClosure> = [],  // in the order that they were recorded
  top_speed: Knots = tracking.default_top_speed,
}

pub fn Alert.is_open(self) -> Bool { @closed_at is none }

pub fn Alert.is_ambiguous(self) -> Bool { @settlement is none }

// Returns whether each pass is a later one, which can put the settled position in doubt.
pub fn Alert.which_are_later(self) -> List<Bool> {
  claim result.size == @passes.size
  claim every index, _ in @passes { result[index] == is_later(self, index) }

  settlement = @settlement else return List.filled(@passes.size, false)
  settling_index = @index_of(settlement.later)
  agreed_by = max(@passes[@index_of(settlement.earlier)].time, @passes[settling_index].time)
  List.filled_by(@passes.size, index => index > settling_index or @passes[index].time > agreed_by)
}

// Returns the indexes of the later passes that conflict with the settled position, in order.
pub fn Alert.conflicts(self) -> List<Size> {
  claim every index in result { index < @passes.size and is_conflict(self, index) }
  claim every index, _ in @passes {
    if is_conflict(self, index) { result.has(index) }
  }

  settlement = @settlement else return []
  are_later = @which_are_later()
  var found = List<Size>()
  for index, pass in @passes {
    if are_later[index] and settlement.conflicts_with(pass) { found.push(index) }
  }

  found
}

fn Alert.index_of(self, fix: Fix) -> Size {
  @passes.find_where(pass => pass.id.name == fix.pass)
    else panic("an alert has the passes that settled it")
}

// Returns none if the alert is ambiguous. A track is never stored, since any pass may change it.
pub fn Alert.track(self) -> Track? {
  claim (result is none) == (@settlement is none)
  claim if result is some(track) and @settlement is some(settlement) {
    track.top_speed == @top_speed
      and track.is_made_from(@passes)
      and track.first.candidate == settlement.position()
      and track.first.pass
        == if settlement.position() == settlement.later.candidate {
          settlement.later.pass
        } else {
          settlement.earlier.pass
        }
      and any pass in @passes {
        pass.id.name == track.first.pass and pass.time == track.first.time
      }
  }

  settlement = try @settlement
  fix = settlement.chosen()
  source = @passes[@index_of(fix)]
  first = Sighting { pass: fix.pass, time: source.time, candidate: fix.candidate }
  tracking.follow(first, @passes, @top_speed)
}

// Where a pass is kept: the indexes of its alert, and of the pass in that alert.
data Place { alert: Size, pass: Size }

pub type Alerts {
  pub readonly all: List<Alert> = [],
  open_by_beacon: Map<Name, Size> = Map(),
  closed_by_beacon: Map<Name, Set<AlertId>> = Map(),
  places: Map<PassId, Place> = Map(),
  pub readonly changes: ProofOnly<List<Change>> = proof_only([]),  // all that have been applied
}
  // The alerts depend on nothing but those changes, so a log of them is enough to rebuild the set.
  claim are_modeled_by(@all, model.outcome(@changes))
  claim model.are_allowed(@changes)

  claim every index, alert in @all { alert.id == index + 1 and is_sound(alert) }

  // The indexes list exactly the open alerts, the closed ones and the passes.
  claim every index, alert in @all {
    if alert.is_open() { @open_by_beacon.get(alert.beacon) == index }
  }
  claim every beacon, index in @open_by_beacon {
    index < @all.size and @all[index].beacon == beacon and @all[index].is_open()
  }
  claim every index, alert in @all {
    if not alert.is_open() {
      @closed_by_beacon.get(alert.beacon) is some(ids) and ids.has(index + 1)
    }
  }
  claim every beacon, ids in @closed_by_beacon {
    every id in ids {
      id <= @all.size and @all[id - 1].beacon == beacon and not @all[id - 1].is_open()
    }
  }
  claim every index, alert in @all {
    every at, pass in alert.passes {
      @places.get(pass.id) is some(place) and place.alert == index and place.pass == at
    }
  }
  claim every id, place in @places {
    place.alert < @all.size
      and place.pass < @all[place.alert].passes.size
      and @all[place.alert].passes[place.pass].id == id
  }

  claim every method { are_kept(old @all, @all) }

pub spec fn are_modeled_by(all: [Alert], plain: [PlainAlert]) -> Bool {
  all.size == plain.size and every index, alert in all {
    alert.beacon == plain[index].beacon
      and alert.passes == plain[index].passes
      and alert.settlement == plain[index].settlement
      and alert.closed_at == plain[index].closed_at
      and are_closures_modeled_by(alert.past_closures, plain[index].past_closures)
      and alert.top_speed == plain[index].top_speed
  }
}

spec fn are_closures_modeled_by(all: [PastClosure], plain: [PlainClosure]) -> Bool {
  all.size == plain.size and every index, past in all {
    past.closed_at == plain[index].closed_at
      and past.reopened_at == plain[index].reopened_at
      and past.pass_count == plain[index].pass_count
  }
}

// An alert has only its own beacon's passes, and each past closure has a place among them. If it's
// settled, two different ones of them agree.
pub spec fn is_sound(alert: Alert) -> Bool {
  (every pass in alert.passes { pass.id.beacon == alert.beacon })
    and not alert.passes.is_empty()
    and (every past in alert.past_closures { 1 <= past.pass_count <= alert.passes.size })
    and if alert.settlement is some(settlement) {
      settlement.earlier.pass != settlement.later.pass
        and geometry.agree(settlement.earlier.candidate, settlement.later.candidate)
        and (any pass in alert.passes { model.gave(pass, settlement.earlier) })
        and (any pass in alert.passes { model.gave(pass, settlement.later) })
    }
}

pub spec fn are_kept(before: [Alert], now: [Alert]) -> Bool {
  before.size <= now.size and every index, was in before { is_kept(was, now[index]) }
}

// No pass or closure is lost, and a settlement never changes. Nothing about a closed alert does
// either, unless its closure is on record as ended by a reopening.
pub spec fn is_kept(was: Alert, now: Alert) -> Bool {
  now.beacon == was.beacon
    and was.passes.size <= now.passes.size
    and now.passes[..was.passes.size] == was.passes
    and (was.is_ambiguous() or now.settlement == was.settlement)
    and was.past_closures.is_prefix_of(now.past_closures)
    and (was.is_open()
      or now == was
      or (now.past_closures.get(was.past_closures.size) is some(ended)
        and ended.closed_at == was.closed_at
        and ended.pass_count == was.passes.size))
}

// The pass at this index was recorded after the one that settled the alert, or was observed after
// both of those that agree.
pub spec fn is_later(alert: Alert, index: Int) -> Bool {
  settlement = alert.settlement else return false
  pass = alert.passes.get(index) else return false
  is_fed_later(alert, index)
    or (is_observed_before(alert, settlement.earlier.pass, pass.time)
      and is_observed_before(alert, settlement.later.pass, pass.time))
}

spec fn is_fed_later(alert: Alert, index: Int) -> Bool {
  settlement = alert.settlement else return false
  any at, pass in alert.passes { at < index and pass.id.name == settlement.later.pass }
}

spec fn is_observed_before(alert: Alert, name: Name, time: Moment) -> Bool {
  alert.passes.find_where(pass => pass.id.name == name) is some(at) and alert.passes[at].time < time
}

// The pass at this index is a later one, and has no candidate that agrees with the settled
// position.
pub spec fn is_conflict(alert: Alert, index: Int) -> Bool {
  settlement = alert.settlement else return false
  pass = alert.passes.get(index) else return false
  is_later(alert, index)
    and not geometry.agree(settlement.position(), pass.a)
    and not geometry.agree(settlement.position(), pass.b)
}

pub spec fn has_conflict(alert: Alert) -> Bool {
  any index, _ in alert.passes { is_conflict(alert, index) }
}

// Every later pass that conflicts gave a point of the track.
pub spec fn are_conflicts_followed(alert: Alert, track: Track) -> Bool {
  every index, pass in alert.passes {
    if is_conflict(alert, index) { track.has_point_from(pass.id.name) }
  }
}

pub spec fn Alerts.has_pass(self, id: PassId) -> Bool {
  any alert in @all {
    any pass in alert.passes { pass.id == id }
  }
}

pub spec fn Alerts.has_open_alert(self, beacon: Name) -> Bool {
  any alert in @all { alert.beacon == beacon and alert.closed_at is none }
}

pub fn Alerts.new() -> Alerts {
  claim result.changes.is_empty() and result.all.is_empty()

  Alerts {}
}

pub fn Alerts.get(self, id: AlertId) -> read Alert? {
  claim if result is some(alert) {
    alert.id == id
  } else {
    every alert in @all { alert.id != id }
  }

  @all.get(id - 1)
}

pub fn Alerts.open_alert_of(self, beacon: Name) -> AlertId? {
  claim (result is not none) == @has_open_alert(beacon)
  claim if result is some(id) {
    id <= @all.size and @all[id - 1].beacon == beacon and @all[id - 1].is_open()
  }

  index = try @open_by_beacon.get(beacon)
  index + 1
}

// Returns the numbers of the beacon's closed alerts, in order.
pub fn Alerts.closed_alerts_of(self, beacon: Name) -> List<AlertId> {
  claim result.is_sorted()
  claim every alert in @all {
    result.has(alert.id) == (alert.beacon == beacon and not alert.is_open())
  }

  claim every id in result { id <= @all.size }

  ids = @closed_by_beacon.get(beacon) else return []
  ids.keys().sorted()
}

// A change holds what was decided, and not only what was asked. So applying it again gives the same
// alerts, even in a later version whose rule for settling is different.
pub type Change =
  | add_pass(pass: Pass, settlement: Settlement?)
  | close(id: AlertId, at: Moment)
  | set_speed(id: AlertId, top_speed: Knots)
  | reopen(id: AlertId, at: Moment)

// Returns the alert that has this pass, and the pass as it was first reported.
pub fn Alerts.find_pass(self, id: PassId) -> (AlertId, Pass)? {
  claim (result is not none) == @has_pass(id)
  claim if result is some((alert, pass)) {
    pass.id == id and alert <= @all.size and @all[alert - 1].passes.has(pass)
  }

  place = try @places.get(id)
  (place.alert + 1, @all[place.alert].passes[place.pass])
}

// Returns the change that records this pass, or none if it's been recorded already.
pub fn Alerts.plan_pass(self, pass: Pass) -> Change? {
  claim (result is none) == @has_pass(pass.id)
  claim if result is some(change) {
    @allows(change) and change is :add_pass(added, _) and added == pass
  }

  // A new pass settles its beacon's ambiguous alert whenever the rule for settling says so.
  claim if result is some(:add_pass(_, settlement)) {
    every alert in @all {
      if alert.is_open() and alert.is_ambiguous() and alert.beacon == pass.id.beacon {
        settlement == settling.settle(alert.passes, pass)
      }
    }
  }

  spec plain = model.outcome(@changes)
  claim (result is not none) == model.is_new(plain, pass)
  claim if result is some(change) { change == :add_pass(pass, model.settlement_by(plain, pass)) }

  if @places.has(pass.id) { return none }
  index = @open_by_beacon.get(pass.id.beacon) else return :add_pass(pass, none)
  alert = @all[index]
  :add_pass(pass, if alert.is_ambiguous() { settling.settle(alert.passes, pass) } else { none })
}

// Returns the change that closes this alert, or none if there's no such open alert.
pub fn Alerts.plan_closure(self, id: AlertId, now: Moment) -> Change? {
  claim (result is none) == not (id <= @all.size and @all[id - 1].is_open())
  claim if result is some(change) { @allows(change) and change == :close(id, now) }

  if @is_open(id) { :close(id, now) } else { none }
}

// Returns the change that sets this alert's top speed, or none if there's no such open alert.
pub fn Alerts.plan_speed(self, id: AlertId, top_speed: Knots) -> Change? {
  claim (result is none) == not (id <= @all.size and @all[id - 1].is_open())
  claim if result is some(change) { @allows(change) and change == :set_speed(id, top_speed) }

  if @is_open(id) { :set_speed(id, top_speed) } else { none }
}

// Returns the change that reopens this alert, or none if there's no such alert or its beacon
// already has an open one, which may be this one.
pub fn Alerts.plan_reopening(self, id: AlertId, now: Moment) -> Change? {
  claim (result is none) == (id > @all.size or @has_open_alert(@all[id - 1].beacon))
  claim if result is some(change) { @allows(change) and change == :reopen(id, now) }

  if @may_reopen(id) { :reopen(id, now) } else { none }
}

// Returns whether the change keeps the rules. A planned one does, but one from a log is checked.
pub fn Alerts.allows(self, change: Change) -> Bool {
  claim result == model.is_allowed(model.outcome(@changes), change)

  match change {
    :add_pass(pass, none) => not @places.has(pass.id)
    :add_pass(pass, some(settlement)) => not @places.has(pass.id) and @may_settle(pass, settlement)
    :close(id, _) | :set_speed(id, _) => @is_open(id)
    :reopen(id, _) => @may_reopen(id)
  }
}

fn Alerts.is_open(self, id: AlertId) -> Bool { @get(id) is some(alert) and alert.is_open() }

fn Alerts.may_reopen(self, id: AlertId) -> Bool {
  @get(id) is some(alert) and not @open_by_beacon.has(alert.beacon)
}

fn Alerts.may_settle(self, pass: Pass, settlement: Settlement) -> Bool {
  index = @open_by_beacon.get(pass.id.beacon) else return false
  @all[index].is_ambiguous() and settlement.is_borne_out(@all[index].passes, pass)
}

pub fn Alerts.apply(edit self, change: Change) {
  proved require @allows(change)
  claim @changes == old @changes + [change]
  claim if change is :add_pass(pass, settlement) {
    any alert in @all {
      alert.is_open()
        and alert.beacon == pass.id.beacon
        and alert.passes.last() == pass
        and (settlement is none or alert.settlement == settlement)
    }
  }

  claim if change is :close(id, at) { @all[id - 1].closed_at == at }

  // A speed changes nothing else, so it can't settle an alert or take away a conflict.
  claim if change is :set_speed(id, top_speed) {
    @all == (old @all).with_item_at(id - 1, Alert { ..(old @all)[id - 1], top_speed })
  }

  // A reopening changes nothing else either, and leaves its time and the closure's on record.
  claim if change is :reopen(id, at) {
    (old @all)[id - 1].closed_at is some(closed_at)
      and @all == (old @all).with_item_at(id - 1, Alert {
        ..(old @all)[id - 1],
        closed_at: none,
        past_closures: (old @all)[id - 1].past_closures + [
          PastClosure { closed_at, reopened_at: at, pass_count: (old @all)[id - 1].passes.size },
        ],
      })
  }

  // No other alert changes.
  claim every was in old @all {
    @all[was.id - 1] == was or match change {
      :add_pass(pass, _) => was.beacon == pass.id.beacon
      :close(id, _) | :set_speed(id, _) | :reopen(id, _) => was.id == id
    }
  }

  @changes = proof_only(@changes + [change])
  match change {
    :add_pass(pass, settlement) => {
      beacon = pass.id.beacon
      index = @open_by_beacon.get(beacon) else @all.size
      if index == @all.size {
        @all.push(Alert { id: index + 1, beacon })
        @open_by_beacon[beacon] = index
      }

      edit alert = @all[index]
      @places[pass.id] = Place { alert: index, pass: alert.passes.size }
      alert.passes.push(pass)
      if settlement is not none { alert.settlement = settlement }
    }
    :close(id, at) => {
      edit alert = @all[id - 1]
      alert.closed_at = at
      _ = @open_by_beacon.swap_remove(alert.beacon)
      _ = @closed_by_beacon.get_or_insert(alert.beacon, Set()).add(id)
    }
    :set_speed(id, top_speed) => @all[id - 1].top_speed = top_speed
    :reopen(id, at) => {
      edit alert = @all[id - 1]
      closed_at = alert.closed_at.take() else panic("only a closed alert is reopened")
      ended = PastClosure { closed_at, reopened_at: at, pass_count: alert.passes.size }
      alert.past_closures.push(ended)
      @open_by_beacon[alert.beacon] = id - 1
      _ = @closed_by_beacon[alert.beacon].swap_remove(id)
    }
  }
}

pub proof fn one_open_alert_per_beacon(alerts: Alerts) {
  claim every i, a in alerts.all {
    every j, b in alerts.all {
      if a.beacon == b.beacon and a.is_open() and b.is_open() { i == j }
    }
  }
}

// So an open alert that names its beacon's closed ones has named all the others.
pub proof fn other_alerts_are_closed(alerts: Alerts, index: Size) {
  require index < alerts.all.size and alerts.all[index].is_open()

  spec alert = alerts.all[index]
  claim every other in alerts.all {
    alerts.closed_alerts_of(alert.beacon).has(other.id)
      == (other.beacon == alert.beacon and other.id != alert.id)
  }
}

pub proof fn no_pass_is_recorded_twice(alerts: Alerts, i: Size, p: Size, j: Size, q: Size) {
  require i < alerts.all.size and p < alerts.all[i].passes.size
  require j < alerts.all.size and q < alerts.all[j].passes.size
  claim if alerts.all[i].passes[p].id == alerts.all[j].passes[q].id { i == j and p == q }
}

// So replaying the changes that were logged brings back every alert exactly as it was.
pub proof fn same_changes_give_the_same_alerts(before: Alerts, restarted: Alerts) {
  require before.changes == restarted.changes
  claim before.all == restarted.all
}

pub proof fn later_changes_keep_the_alerts(before: Alerts, later: [Change], now: Alerts) {
  require now.changes == before.changes + later
  claim are_kept(before.all, now.all)

  model.later_changes_keep(before.changes, later)
}

pub proof fn only_reopening_alters_a_closed_alert(
  before: Alerts,
  later: [Change],
  now: Alerts,
  index: Size,
) {
  require now.changes == before.changes + later
  require index < before.all.size and not before.all[index].is_open()
  require not model.reopens(later, index + 1)
  claim index < now.all.size and now.all[index] == before.all[index]

  model.stays_closed(before.changes, later, index)
}

// A track depends on nothing else, so it comes back too.
pub proof fn same_changes_give_the_same_tracks(before: Alerts, restarted: Alerts, index: Size) {
  require before.changes == restarted.changes and index < before.all.size
  claim before.all[index].track() == restarted.all[index].track()

  same_changes_give_the_same_alerts(before, restarted)
}

// `is_fed_later` goes by names, but it comes to this: the alert was already settled when it got the
// pass.
pub proof fn fed_later_means_fed_once_settled(
  before: Alerts,
  change: Change,
  now: Alerts,
  index: Size,
) {
  require now.changes == before.changes + [change] and index < before.all.size

  spec was = before.all[index]
  claim every at, _ in now.all[index].passes {
    is_fed_later(now.all[index], at)
      == if at < was.passes.size { is_fed_later(was, at) } else { was.settlement is not none }
  }
}

// So no pass, closure, reopening or speed takes a warning away.
pub proof fn a_conflict_lasts(was: Alert, now: Alert) {
  require is_kept(was, now) and has_conflict(was)
  claim has_conflict(now)
}

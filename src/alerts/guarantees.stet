// What's proved of any set of alerts, and of how later changes leave it.
pub module

import ./alert { Alert, is_kept }
import ./alerts { Alerts, are_kept }
import ./changes { Change }
import ./conflicts { has_conflict, is_fed_later }
import ./model

pub proof fn one_open_alert_per_beacon(alerts: Alerts) {
  claim every i, a in alerts.all {
    every j, b in alerts.all {
      if a.beacon == b.beacon and a.is_open() and b.is_open() { i == j }
    }
  }
}

// So an open alert that names its beacon's closed ones has named all the others.
pub proof fn other_alerts_are_closed(alerts: Alerts, index: Size) {
  require index < alerts.all.size and alerts.all[index].is_open()

  spec alert = alerts.all[index]
  claim every other in alerts.all {
    alerts.closed_alerts_of(alert.beacon).has(other.id)
      == (other.beacon == alert.beacon and other.id != alert.id)
  }
}

pub proof fn no_pass_is_recorded_twice(alerts: Alerts, i: Size, p: Size, j: Size, q: Size) {
  require i < alerts.all.size and p < alerts.all[i].passes.size
  require j < alerts.all.size and q < alerts.all[j].passes.size
  claim if alerts.all[i].passes[p].id == alerts.all[j].passes[q].id { i == j and p == q }
}

// So replaying the changes that were logged brings back every alert exactly as it was.
pub proof fn same_changes_give_the_same_alerts(before: Alerts, restarted: Alerts) {
  require before.changes == restarted.changes
  claim before.all == restarted.all
}

pub proof fn later_changes_keep_the_alerts(before: Alerts, later: [Change], now: Alerts) {
  require now.changes == before.changes + later
  claim are_kept(before.all, now.all)

  model.later_changes_keep(before.changes, later)
}

pub proof fn only_reopening_alters_a_closed_alert(
  before: Alerts,
  later: [Change],
  now: Alerts,
  index: Size,
) {
  require now.changes == before.changes + later
  require index < before.all.size and not before.all[index].is_open()
  require not model.reopens(later, index + 1)
  claim index < now.all.size and now.all[index] == before.all[index]

  model.stays_closed(before.changes, later, index)
}

// A track depends on nothing else, so it comes back too.
pub proof fn same_changes_give_the_same_tracks(before: Alerts, restarted: Alerts, index: Size) {
  require before.changes == restarted.changes and index < before.all.size
  claim before.all[index].track() == restarted.all[index].track()

  same_changes_give_the_same_alerts(before, restarted)
}

// `is_fed_later` goes by names, but it comes to this: the alert was already settled when it got the
// pass.
pub proof fn fed_later_means_fed_once_settled(
  before: Alerts,
  change: Change,
  now: Alerts,
  index: Size,
) {
  require now.changes == before.changes + [change] and index < before.all.size

  spec was = before.all[index]
  claim every at, _ in now.all[index].passes {
    is_fed_later(now.all[index], at)
      == if at < was.passes.size { is_fed_later(was, at) } else { was.settlement is not none }
  }
}

// So no pass, closure, reopening or speed takes a warning away.
pub proof fn a_conflict_lasts(was: Alert, now: Alert) {
  require is_kept(was, now) and has_conflict(was)
  claim has_conflict(now)
}

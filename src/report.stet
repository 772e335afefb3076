// The text that the officer reads: each command's answer, with its refusals, and then the lines
// that those are made of. A failure of the store, or a mistake in a pass file, brings its own
// reason.
import alerts { Alerts }
import geometry { Candidate }
import store { Outcome }
import alerts/alert { Alert, AlertId, PastClosure, is_sound }
import alerts/changes { Refusal }
import alerts/conflicts { CheckedPass, are_conflicts_followed, has_conflict }
import alerts/passes { Pass }
import alerts/settling { Settlement }
import alerts/tracking { Track, Verdict }
import ./pass_file { BadLine }

// What a command has to say: `output` for standard output, and a line for each thing it refused.
pub data Answer { output: Text = "", refusals: List<Text> = [] }

// Acknowledges each pass, and then shows the alerts that they belong to.
pub fn acknowledge(fed: [Pass], stored: Alerts, are_new: [Bool]) -> Answer {
  proved require are_new.size == fed.size and every pass in fed { stored.has_pass(pass.id) }

  var answer = Answer {}, touched = Set<AlertId>()
  for index, pass in fed {
    (id, first_report) = stored.find_pass(pass.id) else panic("an ingested pass is in an alert")
    _ = touched.add(id)
    subject = "pass {pass.id.name} of beacon {pass.id.beacon}"
    if are_new[index] {
      answer.output.add("{subject}: recorded in alert {id}\n")
    } else if pass.is_same_report(first_report) {
      answer.output.add("{subject}: already in alert {id}\n")
    } else {
      answer.refusals.push("{subject}: alert {id} has it with other data, which stands")
    }
  }

  for id in touched { answer.output.add(summary(stored.all[id - 1], stored)) }

  answer
}

pub fn bad_line(file: Str, line: BadLine) -> Text { "{file}:{line.number}: {line.reason}" }

pub fn answer_history(stored: Alerts, id: AlertId) -> Answer {
  alert = stored.get(id) else return refuse(id, :no_such_alert)
  Answer { output: history(alert, stored) }
}

pub fn answer_track(stored: Alerts, id: AlertId) -> Answer {
  alert = stored.get(id) else return refuse(id, :no_such_alert)
  track = alert.track()
    else return Answer { refusals: ["alert {id} is ambiguous, so it has no track"] }
  Answer { output: track_listing(alert, track, stored) }
}

// Answers `speed`, `close` or `reopen`.
pub fn answer_change(outcome: Outcome, id: AlertId) -> Answer {
  proved require outcome.refusal is not none or id <= outcome.stored.all.size

  if outcome.refusal is some(refusal) { return refuse(id, refusal) }
  Answer { output: summary(outcome.stored.all[id - 1], outcome.stored) }
}

fn refuse(id: AlertId, refusal: Refusal) -> Answer {
  message = match refusal {
    :no_such_alert => "there's no alert {id}"
    :closed => "alert {id} is closed"
    :other_is_open(beacon, other) =>
      "alert {id} can't be reopened, since beacon {beacon} already has alert {other} open"
  }

  Answer { refusals: [message] }
}

pub fn open_alerts(stored: Alerts) -> Text {
  // Nobody in distress is left off the list.
  claim every alert in stored.all {
    if alert.closed_at is none { result.contains(summary(alert, stored)) }
  }

  summaries(stored, alert => alert.is_open()) else "no open alerts\n"
}

pub fn ambiguous_alerts(stored: Alerts) -> Text {
  claim every alert in stored.all {
    if alert.closed_at is none and alert.settlement is none {
      result.contains(summary(alert, stored))
    }
  }

  summaries(stored, alert => alert.is_open() and alert.is_ambiguous()) else "no ambiguous alerts\n"
}

// Returns none if no alert is wanted.
fn summaries(stored: Alerts, is_wanted: fn(Alert) -> Bool) -> Text? {
  claim every alert in stored.all {
    if is_wanted(alert) {
      result is some(text) and text.contains(summary(alert, stored))
    }
  }

  var text = ""
  for index, alert in stored.all {
    invariant every done in stored.all[..index] {
      if is_wanted(done) { not text.is_empty() and text.contains(summary(done, stored)) }
    }

    if is_wanted(alert) { text.add(summary(alert, stored)) }
  }

  if text.is_empty() { none } else { text }
}

// Says where the beacon is, or else every place where it may be.
pub fn summary(alert: Alert, stored: Alerts) -> Text {
  claim not result.is_empty() and result.starts_with(heading(alert, stored))
  claim if alert.settlement is some(settlement) { result.contains(place(settlement.position())) }

  // A position that's in doubt never looks sound, and a sound one is never put in doubt.
  claim if alert.settlement is some(settlement) and alert.track() is some(track) {
    if has_conflict(alert) {
      result.starts_with("{heading(alert, stored)}{settled_line(settlement)}  warning: ")
    } else {
      result == heading(alert, stored) + settled_line(settlement) + last_seen_line(track)
    }
  }

  // A conflict is only put down to a move if the track accounts for every one of them.
  claim if alert.settlement is some(settlement)
      and alert.track() is some(track)
      and has_conflict(alert) {
    if are_conflicts_followed(alert, track) {
      result
        == "{heading(alert, stored)}{settled_line(settlement)}  warning: the beacon seems to have moved\n{last_seen_line(track)}"
    } else {
      result.starts_with(
        "{heading(alert, stored)}{settled_line(settlement)}  warning: this position conflicts with "
      )
    }
  }

  claim if alert.track() is some(track) { result.ends_with(last_seen_line(track)) }

  var text = heading(alert, stored)
  if alert.settlement is some(settlement) and alert.track() is some(track) {
    text.add(settled_line(settlement))
    return text + warning(alert, track) + last_seen_line(track)
  }

  for pass in alert.passes { text.add(candidate_lines(pass)) }

  text
}

// Returns no text if none of the later passes conflicts with the position.
fn warning(alert: Alert, track: Track) -> Text {
  claim if not has_conflict(alert) {
    result.is_empty()
  } else if are_conflicts_followed(alert, track) {
    result == "  warning: the beacon seems to have moved\n"
  } else {
    result.starts_with("  warning: this position conflicts with ")
  }

  checked = conflicts.check_passes(alert)
  latest = checked.last_where(one => one.finding is :conflicts) else return ""
  followed = track.followed_passes()
  if checked.all(one => one.finding is not :conflicts or followed.has(one.pass.id.name)) {
    return "  warning: the beacon seems to have moved\n"
  }

  conflict_count = checked.count(one => one.finding is :conflicts)
  later_count = checked.count(one => one.finding is not :not_later)
  total = later_count.with_noun("later pass", "later passes")
  "  warning: this position conflicts with {conflict_count.with_commas()} of {total}\n"
    + candidate_lines(latest.pass)
}

// Returns no text if the track has only its first point.
fn last_seen_line(track: Track) -> Text {
  claim if any step in track.steps { step.verdict is :point(_) } {
    result.starts_with("  last seen at {place(track.last.candidate)} (pass ")
  } else {
    result.is_empty()
  }

  if not track.has_second_point() { return "" }
  "  last seen at {place(track.last.candidate)} (pass {track.last.pass} at {track.last.time})\n"
}

fn candidate_lines(pass: Pass) -> Text {
  source = "(pass {pass.id.name})"
  "  candidate {place(pass.a)} {source}\n  candidate {place(pass.b)} {source}\n"
}

// Lists all that has happened to the alert, in the order that it was recorded.
pub fn history(alert: Alert, stored: Alerts) -> Text {
  claim result.starts_with(heading(alert, stored))
  claim if has_conflict(alert) { result.contains("conflicts with the settled position") }

  // No time when nobody was watching is left out.
  claim if alert.closed_at is some(time) { result.ends_with("  closed at {time}\n") }
  claim if is_sound(alert) {
    every past in alert.past_closures { result.contains(past_closure_lines(past)) }
  }

  checked = conflicts.check_passes(alert)
  var text = heading(alert, stored), closures_shown = 0
  for index, CheckedPass { pass, finding } in checked {
    invariant every at in 0..index {
      if checked[at].finding is :conflicts { text.contains("conflicts with the settled position") }
    }

    invariant every at in 0..closures_shown {
      text.contains(past_closure_lines(alert.past_closures[at]))
    }

    invariant if index > 0 and alert.past_closures.get(closures_shown) is some(past) {
      past.pass_count > index
    }

    text.add("  pass {pass.id.name} at {pass.time}\n")
    for candidate in [pass.a, pass.b] { text.add("    candidate {place(candidate)}\n") }
    if alert.settlement is some(settlement) and settlement.settling.pass == pass.id.name {
      text.add(settled_line(settlement))
    }

    if finding is :conflicts { text.add("    conflicts with the settled position\n") }

    while alert.past_closures.get(closures_shown) is some(past) and past.pass_count <= index + 1 {
      text.add(past_closure_lines(past))
      closures_shown += 1
    }
  }

  if alert.closed_at is some(time) { text.add("  closed at {time}\n") }
  text
}

fn past_closure_lines(past: PastClosure) -> Text {
  "  closed at {past.closed_at}\n  reopened at {past.reopened_at}\n"
}

// Shows the summary, and then what each pass is to the track.
pub fn track_listing(alert: Alert, track: Track, stored: Alerts) -> Text {
  // So a track is never shown without the alert's warning.
  claim result.starts_with(summary(alert, stored))

  var text = summary(alert, stored) + "track at up to {track.top_speed} kn\n"
  text.add(track_line(track.first.pass, track.first.time, :point(track.first.candidate)))
  for step in track.steps {
    text.add(track_line(step.pass.id.name, step.pass.time, step.verdict))
  }

  drift = track.drift() else return text + "  no drift shown\n"
  text + "  drift {drift.knots.to_fixed(1)} kn toward {drift.bearing} degrees\n"
}

fn track_line(pass: Str, time: Moment, verdict: Verdict) -> Text {
  finding = match verdict {
    :out_of_reach => "out of reach"
    :unclear => "unclear"
    :too_coarse => "too coarse"
    :point(candidate) => place(candidate)
  }

  "  pass {pass} at {time}: {finding}\n"
}

// An open alert is never shown without its beacon's other alerts, which are all closed.
fn heading(alert: Alert, stored: Alerts) -> Text {
  claim if alert.closed_at is none
      and any other in stored.all { other.beacon == alert.beacon and other.closed_at is not none } {
    result.starts_with("{status_line(alert)}  see also closed alert")
  } else {
    result == status_line(alert)
  }

  if not alert.is_open() { return status_line(alert) }
  status_line(alert) + see_also_line(stored.closed_alerts_of(alert.beacon))
}

// Returns no text if there are no such alerts.
fn see_also_line(closed: [AlertId]) -> Text {
  if closed.is_empty() { return "" }
  noun = if closed.size == 1 { "alert" } else { "alerts" }
  "  see also closed {noun} {closed.map(id => "{id}").join(", ")} of this beacon\n"
}

fn status_line(alert: Alert) -> Text {
  status = if alert.is_open() { "open" } else { "closed" }
  certainty = if alert.is_ambiguous() { "ambiguous" } else { "settled" }
  passes = alert.passes.size.with_noun("pass", "passes")
  "alert {alert.id}, beacon {alert.beacon}: {status}, {certainty}, {passes}\n"
}

fn settled_line(settlement: Settlement) -> Text {
  reason = "passes {settlement.earlier.pass} and {settlement.settling.pass} agree"
  "  settled at {place(settlement.position())} ({reason})\n"
}

fn place(candidate: Candidate) -> Text {
  "{candidate.center.latitude}, {candidate.center.longitude} within {candidate.radius} m"
}

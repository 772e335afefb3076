// The text that the officer reads.
import alerts { Alert }
import geometry { Candidate }
import alerts/settling { Settlement }

// Says where the beacon is, or else every place where it may be.
pub fn summary(alert: Alert) -> Text {
  var text = heading(alert)
  if alert.settlement is some(settlement) { return text + settled_line(settlement) }
  for pass in alert.passes {
    for candidate in [pass.a, pass.b] {
      text.add("  candidate {place(candidate)} (pass {pass.id.name})\n")
    }
  }

  text
}

fn heading(alert: Alert) -> Text {
  status = if alert.is_open() { "open" } else { "closed" }
  certainty = if alert.is_ambiguous() { "ambiguous" } else { "settled" }
  passes = alert.passes.size.with_noun("pass", "passes")
  "alert {alert.id}, beacon {alert.beacon}: {status}, {certainty}, {passes}\n"
}

fn settled_line(settlement: Settlement) -> Text {
  reason = "passes {settlement.earlier.pass} and {settlement.later.pass} agree"
  "  settled at {place(settlement.position())} ({reason})\n"
}

fn place(candidate: Candidate) -> Text {
  "{candidate.center.latitude}, {candidate.center.longitude} within {candidate.radius} m"
}

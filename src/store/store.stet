// The commands on a folder of alerts, which keeps a log of every change that has been made to them.
//
// Each function here takes a turn at the folder, replays the log, and returns only alerts that are
// safely on disk. So a caller may print whatever it gets, and a slow reader of that holds nobody
// up.
pub module

import alerts { Alerts }
import io
import alerts/alert { AlertId }
import alerts/changes { Plan, Refusal }
import alerts/passes { Pass }
import alerts/tracking { Knots }
import server/wal
import ./draft { is_fed }
import ./log { is_logged, is_tallied }
import ./tally

pub type Problem = log.Problem

// Records each of these passes that's new, and creates the store if there's none. Returns the
// alerts, and whether each pass was new.
pub fn ingest(folder: Path, passes: [Pass]) -> (Alerts, List<Bool>) {
  claim if succeeds { is_logged(result.0, folder) and is_tallied(folder) }
  claim if succeeds {
    last log.read_checked(_, replayed) returned _
      and is_fed(replayed.alerts.changes, passes, result.0, result.1)
  }

  // No pass is left out, and repeats neither change an alert nor grow the log.
  claim if succeeds {
    every pass in passes { result.0.has_pass(pass.id) }
  }

  claim if succeeds {
    last log.read_checked(_, replayed) returned _
      and if every pass in passes { replayed.alerts.has_pass(pass.id) } {
        result.0.all == replayed.alerts.all and wal.BlockingLog.append never called
      }
  }

  io.make_folders(folder)
  var are_new = List<Bool>()
  updated = log.update(folder, (edit draft) => are_new = draft.feed(passes))
  (updated, are_new)
}

// The alerts after a command on one of them, and why the command was refused, if it was.
pub data Outcome { stored: Alerts, refusal: Refusal? }

// Closes the alert, if there's such an open one. Here and in `reopen`, the clock is read during the
// turn, so that a command that had to wait can't record too early a time.
pub fn close(folder: Path, id: AlertId) -> Outcome {
  claim if succeeds { is_logged(result.stored, folder) and is_tallied(folder) }
  claim if succeeds { not result.stored.all.is_empty() }
  claim if succeeds { (result.refusal is none) == (id <= result.stored.all.size) }
  claim if succeeds {
    last log.read_checked(_, replayed) returned _
      and if replayed.alerts.get(id) is some(alert) and alert.is_open() {
        last Clock.now returned now
          and result.stored.changes == replayed.alerts.changes + [:close(id, now)]
      } else {
        result.stored.changes == replayed.alerts.changes
      }
  }

  carry_out(folder, stored => stored.plan_closure(id, Clock.now()))
}

// Reopens the alert, if there's such a one and its beacon has none open.
pub fn reopen(folder: Path, id: AlertId) -> Outcome {
  claim if succeeds { is_logged(result.stored, folder) and is_tallied(folder) }
  claim if succeeds { not result.stored.all.is_empty() }
  claim if succeeds {
    (result.refusal is none) == (result.stored.get(id) is some(alert) and alert.is_open())
  }

  // So a reopening is never recorded twice, and one that's refused leaves the log alone.
  claim if succeeds {
    last log.read_checked(_, replayed) returned _
      and if replayed.alerts.get(id) is some(alert)
          and not replayed.alerts.has_open_alert(alert.beacon) {
            last Clock.now returned now
              and result.stored.changes == replayed.alerts.changes + [:reopen(id, now)]
          } else {
            result.stored.changes == replayed.alerts.changes and wal.BlockingLog.append never called
          }
  }

  carry_out(folder, stored => stored.plan_reopening(id, Clock.now()))
}

// Sets the alert's top speed, if there's such an open one.
pub fn set_speed(folder: Path, id: AlertId, top_speed: Knots) -> Outcome {
  claim if succeeds { is_logged(result.stored, folder) and is_tallied(folder) }
  claim if succeeds { not result.stored.all.is_empty() }
  claim if succeeds {
    (result.refusal is none) == (result.stored.get(id) is some(alert) and alert.is_open())
  }

  claim if succeeds {
    last log.read_checked(_, replayed) returned _
      and if replayed.alerts.get(id) is some(alert) and alert.is_open() {
        result.stored.changes == replayed.alerts.changes + [:set_speed(id, top_speed)]
      } else {
        result.stored.changes == replayed.alerts.changes
      }
  }

  carry_out(folder, stored => stored.plan_speed(id, top_speed))
}

// This writes nothing if the last change finished, so it works on a full disk.
pub fn load(folder: Path) -> Alerts {
  claim if succeeds { is_logged(result, folder) }
  claim wal.BlockingLog.append never called
  claim if log.read_checked returned :all_tallied {
    log.open_writer never called and tally.save never called
  }

  // A folder that has never had an alert can't pass for one where all of them are closed.
  claim if succeeds { not result.all.is_empty() }

  unless_empty(folder, () => log.load(folder))
}

inline fn carry_out(folder: Path, plan: fn(Alerts) -> Plan) -> Outcome {
  var refusal: Refusal? = none
  stored = unless_empty(folder, () => {
    log.update(folder, (edit draft) => refusal = draft.follow(plan(draft.alerts)))
  })

  Outcome { stored, refusal }
}

// A mistyped folder mustn't look like a store in which nobody is in distress, even if an ingest
// that recorded nothing has left an empty log there.
inline fn unless_empty<E>(folder: Path, command: fn() -> Alerts fails E) -> Alerts {
  if not log.exists(folder) { fail Problem.no_store }
  stored = command()
  if stored.all.is_empty() { fail Problem.no_store }
  stored
}

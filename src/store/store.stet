// Keeps the alerts in a folder, as a log of every change that has been made to them.
//
// Each function here takes a turn at the folder, replays the log, and returns only alerts that are
// safely on disk. So a caller may print whatever it gets, and a slow reader of that holds nobody
// up.
pub module

import alerts { AlertId, Alerts, Change }
import bytes { Bytes }
import io
import alerts/passes { Pass }
import server/wal

const log_name = "alerts"

// All that one command changed. It's one record, so a power cut keeps all of it or none. The log is
// never checkpointed, since the alerts' histories hold as much as it does.
data Record { changes: List<Change> = [] }

Record is Bytes { is_saved = true }

// So no pass, however odd, can leave the log unreadable.
claim every record: Record { bytes.try_decode<Record>(bytes.encode(record)) == record }

pub table Problem | message: Str {
  no_store        | "no passes have been ingested into this folder"
  not_safe        | "the log can't be made safe from a power cut until the disk has room"
}

// Records each of these passes that's new, and creates the store if there's none. Returns the
// alerts, and whether each pass was new.
pub fn ingest(folder: Path, passes: [Pass]) -> (Alerts, List<Bool>) {
  io.make_folders(folder)
  var are_new = List<Bool>()
  updated = update(
    folder,
    (edit draft) => for pass in passes { are_new.push(draft.make(draft.alerts.plan_pass(pass))) },
  )

  (updated, are_new)
}

// Closes the alert, if there's such an open one, and returns the alerts.
pub fn close(folder: Path, id: AlertId, now: Moment) -> Alerts {
  check_exists(folder)
  update(folder, (edit draft) => _ = draft.make(draft.alerts.plan_closure(id, now)))
}

// This opens the log as a writer does. `wal.read` could return a record that a killed ingest never
// synced, and then a power cut could unsettle an alert that had been printed as settled.
pub fn load(folder: Path) -> Alerts {
  check_exists(folder)
  update(folder, (edit _) => {})
}

// A mistyped folder mustn't look like a store in which nobody is in distress.
fn check_exists(folder: Path) {
  has_log = io.exists("{folder}/{log_name}.0") or io.exists("{folder}/{log_name}.1")
  if not has_log { fail Problem.no_store }
}

// The alerts, with the changes to them that haven't been logged yet.
type Draft { alerts: Alerts, unlogged: Record = Record {} }

// Makes the change if there is one, and returns whether there was.
fn Draft.make(edit self, planned: Change?) -> Bool {
  proved require if planned is some(change) { @alerts.allows(change) }

  change = planned else return false
  @alerts.apply(change)
  @unlogged.changes.push(change)
  true
}

fn update(folder: Path, work: fn(edit Draft)) -> Alerts {
  // The log has a lock too, but that one turns a second command away, where this makes it wait.
  _turn = io.lock("{folder}/")
  var replayed = Alerts.new()
  var log = wal.open_blocking(folder, log_name, record => replay(edit replayed, record))
  if not log.is_ok() { fail Problem.not_safe }

  var draft = Draft { alerts: replayed }
  work(edit draft)
  if not draft.unlogged.changes.is_empty() { log.append(bytes.encode(draft.unlogged)) }
  draft.alerts
}

// Returns false if the record can't be read or would break a rule.
fn replay(edit replayed: Alerts, saved: [u8]) -> Bool {
  record = bytes.try_decode<Record>(saved) else return false
  for change in record.changes {
    if not replayed.allows(change) { return false }
    replayed.apply(change)
  }

  true
}

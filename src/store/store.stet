// Keeps the alerts in a folder, as a log of every change that has been made to them.
//
// Each function here takes a turn at the folder, replays the log, and returns only alerts that are
// safely on disk. So a caller may print whatever it gets, and a slow reader of that holds nobody
// up.
pub module

import alerts { AlertId, Alerts, Change }
import bytes
import error
import io
import alerts/model
import alerts/passes { Pass }
import alerts/tracking { Knots }
import server/wal
import ./replay { Record, Replay, can_replay, is_replay_of }
import ./tally

const log_name = "alerts"

pub table Problem | message: Str {
  no_store        | "no passes have been ingested into this folder"
  not_safe        | "the log can't be made safe from a power cut until the disk has room"
  changed         | "the log changed while it was being read"
}

// Records each of these passes that's new, and creates the store if there's none. Returns the
// alerts, and whether each pass was new.
pub fn ingest(folder: Path, passes: [Pass]) -> (Alerts, List<Bool>) {
  claim if succeeds { is_logged(result.0, folder) and is_tallied(folder) }
  claim if succeeds {
    last read_log(_, replayed) returned _
      and is_fed(replayed.alerts.changes, passes, result.0, result.1)
  }

  // No pass is left out, and repeats neither change an alert nor grow the log.
  claim if succeeds {
    every pass in passes { result.0.has_pass(pass.id) }
  }

  claim if succeeds {
    last read_log(_, replayed) returned _
      and if every pass in passes { replayed.alerts.has_pass(pass.id) } {
        result.0.all == replayed.alerts.all and wal.BlockingLog.append never called
      }
  }

  io.make_folders(folder)
  var are_new = List<Bool>()
  updated = update(folder, (edit draft) => are_new = draft.feed(passes))
  (updated, are_new)
}

// The alerts are those that `before` led to, after these passes. `are_new` says which were
// recorded.
spec fn is_fed(before: [Change], passes: [Pass], stored: Alerts, are_new: [Bool]) -> Bool {
  stored.changes == model.after_feeding(before, passes)
    and are_new.size == passes.size
    and every index, pass in passes {
      are_new[index]
        == model.is_new(model.outcome(model.after_feeding(before, passes[..index])), pass)
    }
}

// Closes the alert, if there's such an open one, and returns the alerts. Here and in `reopen`, the
// clock is read during the turn, so that a command that had to wait can't record too early a time.
pub fn close(folder: Path, id: AlertId) -> Alerts {
  claim if succeeds { is_logged(result, folder) and is_tallied(folder) }
  claim if succeeds { not result.all.is_empty() }
  claim if succeeds {
    last read_log(_, replayed) returned _
      and if replayed.alerts.get(id) is some(alert) and alert.is_open() {
        last Clock.now returned now
          and result.changes == replayed.alerts.changes + [:close(id, now)]
      } else {
        result.changes == replayed.alerts.changes
      }
  }

  update_existing(
    folder,
    (edit draft) => _ = draft.make(draft.alerts.plan_closure(id, Clock.now())),
  )
}

// Reopens the alert, if there's such a one and its beacon has none open, and returns the alerts.
pub fn reopen(folder: Path, id: AlertId) -> Alerts {
  claim if succeeds { is_logged(result, folder) and is_tallied(folder) }
  claim if succeeds { not result.all.is_empty() }

  // So a reopening is never recorded twice, and one that's refused leaves the log alone.
  claim if succeeds {
    last read_log(_, replayed) returned _
      and if replayed.alerts.get(id) is some(alert)
          and not replayed.alerts.has_open_alert(alert.beacon) {
            last Clock.now returned now
              and result.changes == replayed.alerts.changes + [:reopen(id, now)]
          } else {
            result.changes == replayed.alerts.changes and wal.BlockingLog.append never called
          }
  }

  update_existing(
    folder,
    (edit draft) => _ = draft.make(draft.alerts.plan_reopening(id, Clock.now())),
  )
}

// Sets the alert's top speed, if there's such an open one, and returns the alerts.
pub fn set_speed(folder: Path, id: AlertId, top_speed: Knots) -> Alerts {
  claim if succeeds { is_logged(result, folder) and is_tallied(folder) }
  claim if succeeds { not result.all.is_empty() }
  claim if succeeds {
    last read_log(_, replayed) returned _
      and if replayed.alerts.get(id) is some(alert) and alert.is_open() {
        result.changes == replayed.alerts.changes + [:set_speed(id, top_speed)]
      } else {
        result.changes == replayed.alerts.changes
      }
  }

  update_existing(folder, (edit draft) => _ = draft.make(draft.alerts.plan_speed(id, top_speed)))
}

// This writes nothing if the last change finished, so it works on a full disk.
pub fn load(folder: Path) -> Alerts {
  claim if succeeds { is_logged(result, folder) }
  claim wal.BlockingLog.append never called
  claim if read_log returned true { open_log never called and tally.save never called }

  // A folder that has never had an alert can't pass for one where all of them are closed.
  claim if succeeds { not result.all.is_empty() }

  unless_empty(folder, () => {
    _turn = take_turn(folder)
    var replayed = Replay.new()
    is_all_tallied = read_log(folder, edit replayed)
    if not is_all_tallied {
      // A killed ingest may not have synced its record, and then a power cut could unsettle an
      // alert that had been printed as settled.
      _ = open_log(folder, replayed.count)

      // The records are safe now and this acknowledges none, so the tally can wait for room.
      tally.save(folder, replayed.count) catch _ {}
    }

    replayed.alerts
  })
}

inline fn update_existing(folder: Path, work: fn(edit Draft)) -> Alerts {
  unless_empty(folder, () => update(folder, work))
}

// A mistyped folder mustn't look like a store in which nobody is in distress, even if an ingest
// that recorded nothing has left an empty log there.
inline fn unless_empty<E>(folder: Path, command: fn() -> Alerts fails E) -> Alerts {
  has_log = io.exists("{folder}/{log_name}.0") or io.exists("{folder}/{log_name}.1")
  if not has_log { fail Problem.no_store }
  stored = command()
  if stored.all.is_empty() { fail Problem.no_store }
  stored
}

// The log has a lock too, but that one turns a second command away, where this makes it wait.
fn take_turn(folder: Path) -> io.Lock { io.lock("{folder}/") }

// The alerts, with the changes to them that haven't been logged yet.
type Draft { alerts: Alerts, logged: ProofOnly<List<Change>>, unlogged: Record = Record {} }
  claim @alerts.changes == @logged + @unlogged.changes

// Returns whether each pass was new.
fn Draft.feed(edit self, passes: [Pass]) -> List<Bool> {
  claim @logged == old @logged and is_fed(old @alerts.changes, passes, @alerts, result)
  claim every pass in passes { @alerts.has_pass(pass.id) }
  claim if every pass in passes { (old @alerts).has_pass(pass.id) } {
    @alerts.changes == old @alerts.changes
  }

  var are_new = List<Bool>()
  for pass in passes { are_new.push(@make(@alerts.plan_pass(pass))) }

  proof model.feeding_records_every_pass(old @alerts.changes, passes)
  are_new
}

// Makes the change if there is one, and returns whether there was.
fn Draft.make(edit self, planned: Change?) -> Bool {
  proved require if planned is some(change) { @alerts.allows(change) }
  claim @logged == old @logged and result == (planned is not none)
  claim @alerts.changes == old @alerts.changes + if planned is some(change) { [change] } else { [] }

  change = planned else return false
  @alerts.apply(change)
  @unlogged.changes.push(change)
  true
}

// It's inline so that each caller's proof sees what its own `work` does to the draft.
inline fn update(folder: Path, work: fn(edit Draft)) -> Alerts {
  _turn = take_turn(folder)
  var replayed = Replay.new()
  _ = read_log(folder, edit replayed)
  var log = open_log(folder, replayed.count)

  // Saving it now as well means that a full disk can't take a record and then refuse its tally.
  tally.save(folder, replayed.count)

  var draft = Draft { logged: replayed.alerts.changes, alerts: replayed.alerts }
  work(edit draft)
  if not draft.unlogged.changes.is_empty() {
    log.append(bytes.encode(draft.unlogged))
    tally.save(folder, replayed.count + 1)
  }

  draft.alerts
}

// Replays the log as a reader, since a writer would cut off a damaged last record. Returns whether
// the tally counts every record.
//
// The proofs take it from here that `replayed.records` are the log's. Only tests show that.
fn read_log(folder: Path, edit replayed: Replay) -> Bool {
  proved require replayed.records.is_empty()
  claim if succeeds { replayed.is_intact }

  // A log that lacks a record in the tally is never accepted.
  claim if succeeds {
    last tally.load(folder) returned tallied
      and result == (tallied == replayed.records.size)
      and if tallied is some(count) { count <= replayed.records.size }
  }

  wal.read(folder, log_name, record => replayed.add(record)) catch e {
    if e.cause is not :missing { fail e }

    // The log is new or lacks one of its two files, and only a writer can tell if that matters.
    _ = wal.open_blocking(folder, log_name, record => replayed.add(record))
  }

  if not replayed.is_intact {
    panic("a log can't be read if one of its records is refused")
  }

  tallied = tally.load(folder) else return false
  if replayed.count < tallied {
    fail error.failed(
      "the log is damaged, and lacks an acknowledged change. Keep the folder as it is, and restore a backup",
      :damaged,
      :store,
    )
  }

  replayed.count == tallied
}

// Opens the log as a writer, which clears up after a crash and makes its `count` records safe.
fn open_log(folder: Path, count: Int) -> wal.BlockingLog {
  claim if succeeds { last wal.BlockingLog.is_ok returned true }

  var found = 0
  log = wal.open_blocking(folder, log_name, _ => {
    found += 1
    true
  })

  if found != count { fail Problem.changed }
  if not log.is_ok() { fail Problem.not_safe }
  log
}

// These alerts are what the folder's log holds: the records that were read and are safe, and then
// the one that was appended and synced, if there was one.
pub spec fn is_logged(stored: Alerts, folder: Path) -> Bool {
  read_log.calls.size == 1
    and (read_log returned true or open_log returned _)
    and wal.BlockingLog.append.calls.size <= 1
    and wal.BlockingLog.append never failed
    and any read_log(opened, replayed) returned _ {
      opened == folder
        and (wal.BlockingLog.append called or is_replay_of(stored, replayed.records))
        and every wal.BlockingLog.append(_, record) returned _ {
          is_replay_of(stored, replayed.records + [record])
        }
    }
}

// The log has just this many records, and they're all safely on disk.
pub spec fn is_safe_count(count: Int) -> Bool {
  last read_log(_, replayed) returned _
    and open_log returned _
    and wal.BlockingLog.append never failed
    and count == replayed.records.size + wal.BlockingLog.append.calls.size
}

// The folder's tally has been saved, and counts every record.
spec fn is_tallied(folder: Path) -> Bool {
  last tally.save(saved_in, count) returned _ and saved_in == folder and is_safe_count(count)
}

// The log could still be replayed with this record at its end.
pub spec fn is_fit_to_append(record: [u8]) -> Bool {
  last read_log(_, replayed) returned _ and can_replay(replayed.records + [record])
}

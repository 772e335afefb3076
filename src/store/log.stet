// A folder's log and its tally. `take_turn` has the order of steps that keeps them safe.
import alerts { Alerts }
import bytes
import error
import io
import server/wal
import ./draft { Draft }
import ./replay { Replay, can_replay, is_replay_of }
import ./tally

// These name all of a folder's files. The tally's name is written out because a path would treat
// `log_name` as data, and then refuse a tally that's a link by way of "..".
const log_name = "alerts"

fn tally_path(folder: Path) -> Path { "{folder}/alerts.tally" }

pub table Problem | message: Str {
  no_store        | "no passes have been ingested into this folder"
  not_safe        | "the log can't be made safe from a power cut until the disk has room"
  changed         | "the log changed while it was being read"
}

internal fn exists(folder: Path) -> Bool {
  io.exists("{folder}/{log_name}.0") or io.exists("{folder}/{log_name}.1")
}

// Returns the alerts that the log holds.
internal inline fn load(folder: Path) -> Alerts {
  take_turn(folder, :read, (edit _) => {})
}

// Returns the alerts once the changes that `work` makes to them are safely on disk.
internal inline fn update(folder: Path, work: fn(edit Draft)) -> Alerts {
  take_turn(folder, :change, work)
}

type Purpose = read | change

// Every command goes through these steps. It's inline so that each caller's proof sees what its own
// `work` does to the draft.
inline fn take_turn(folder: Path, purpose: Purpose, work: fn(edit Draft)) -> Alerts {
  // The log has a lock too, but that one turns a second command away, where this makes it wait.
  _turn = io.lock("{folder}/")

  // 1. Look for damage first, since a writer would cut off a damaged last record.
  var replayed = Replay.new()
  coverage = read_checked(folder, edit replayed)
  if purpose is :read and coverage is :all_tallied { return replayed.alerts }

  // 2. Make the records safe. A killed command may not have synced its own, and then a power cut
  // could unsettle an alert that had been printed as settled.
  count = replayed.count
  var writer = open_writer(folder, count)

  // 3. Tally them. A read acknowledges none, so it can do without. A change stops here if it can't,
  // so that a full disk doesn't take its record and then refuse its tally.
  tally.save(tally_path(folder), count) catch e {
    if purpose is :change { fail e }
  }

  // 4. Append the command's record, and tally it only once it's synced.
  spec records = replayed.records
  var draft = Draft.new(replayed.alerts)
  work(edit draft)
  if not draft.unlogged.changes.is_empty() {
    record = bytes.encode(draft.unlogged)
    proof replay.a_record_adds_its_changes(records, record, draft.unlogged)
    writer.append(record)
    tally.save(tally_path(folder), count + 1)
  }

  draft.alerts
}

// Some records are untallied after a crash, or if the tally is missing or damaged.
type Coverage = all_tallied | some_untallied

// Replays the log, and refuses it if it's damaged or lacks a record that the tally counts.
fn read_checked(folder: Path, edit replayed: Replay) -> Coverage {
  proved require replayed.records.is_empty()
  claim if succeeds { replayed.is_intact }
  claim if succeeds {
    last tally.load(path) returned tallied
      and path == tally_path(folder)
      and (result is :all_tallied) == (tallied == replayed.records.size)
      and if tallied is some(count) { count <= replayed.records.size }
  }

  read_records(folder, edit replayed)
  if not replayed.is_intact {
    panic("a log can't be read if one of its records is refused")
  }

  tallied = tally.load(tally_path(folder)) else return :some_untallied
  if replayed.count < tallied {
    fail error.failed(
      "the log is damaged, and lacks an acknowledged change. Keep the folder as it is, and restore a backup",
      :damaged,
      :store,
    )
  }

  if replayed.count == tallied { :all_tallied } else { :some_untallied }
}

// This writes nothing, unless the log is new or lacks one of its two files. Only a writer can tell
// if that matters, so then it opens one, which may create the file.
//
// The proofs take it from here that `replayed.records` are the log's. Only tests show that.
fn read_records(folder: Path, edit replayed: Replay) {
  wal.read(folder, log_name, record => replayed.add(record)) catch e {
    if e.cause is not :missing { fail e }
    _ = wal.open_blocking(folder, log_name, record => replayed.add(record))
  }
}

// Opening a writer clears up after a crash, and makes the log's `count` records safe.
fn open_writer(folder: Path, count: Int) -> wal.BlockingLog {
  claim if succeeds { last wal.BlockingLog.is_ok returned true }

  var found = 0
  writer = wal.open_blocking(folder, log_name, _ => {
    found += 1
    true
  })

  if found != count { fail Problem.changed }
  if not writer.is_ok() { fail Problem.not_safe }
  writer
}

// These alerts are what the folder's log holds: the records that were read and are safe, and then
// the one that was appended and synced, if there was one.
pub spec fn is_logged(stored: Alerts, folder: Path) -> Bool {
  read_checked.calls.size == 1
    and (read_checked returned :all_tallied or open_writer returned _)
    and wal.BlockingLog.append.calls.size <= 1
    and wal.BlockingLog.append never failed
    and any read_checked(opened, replayed) returned _ {
      opened == folder
        and (wal.BlockingLog.append called or is_replay_of(stored, replayed.records))
        and every wal.BlockingLog.append(_, record) returned _ {
          is_replay_of(stored, replayed.records + [record])
        }
    }
}

// The log has just this many records, and they're all safely on disk.
pub spec fn is_safe_count(count: Int) -> Bool {
  last read_checked(_, replayed) returned _
    and open_writer returned _
    and wal.BlockingLog.append never failed
    and count == replayed.records.size + wal.BlockingLog.append.calls.size
}

// The folder's tally has been saved, and counts every record.
pub spec fn is_tallied(folder: Path) -> Bool {
  last tally.save(saved_in, count) returned _
    and saved_in == tally_path(folder)
    and is_safe_count(count)
}

// The log could still be replayed with this record at its end.
pub spec fn is_fit_to_append(record: [u8]) -> Bool {
  last read_checked(_, replayed) returned _ and can_replay(replayed.records + [record])
}

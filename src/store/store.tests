import bytes
import error
import geometry { Degrees }
import sim
import system { FakeDisk }
import alerts/samples { pass, spot }
import ./replay { Record }

with Fs, Disk, FileInfo, FileControl = FakeDisk.new()

type Several = Int where 1 <= it <= 4

// Passes with the same `place` agree there, and their mirrors agree with no other pass's.
data Sample { beacon: Bool, name: Several, place: Bool }

fn Sample.pass(self) -> Pass {
  beacon = if @beacon { "B1" } else { "B2" }
  pass("P{@name}", spot(if @place { 0 } else { -1 }), spot(Degrees(@name)), beacon)
}

fn sample(name: Several) -> Pass { Sample { beacon: true, name, place: true }.pass() }

type Step = ingest(List<Sample>) | close(Several) | set_speed(Several, Knots) | reopen(Several)
type Steps = List<Step> where it.size <= 12

fn Step.run(self) -> Alerts {
  match self {
    :ingest(samples) => ingest("data", samples.map(sample => sample.pass())).0
    :close(id) => close("data", id).stored
    :reopen(id) => reopen("data", id).stored
    :set_speed(id, knots) => set_speed("data", id, knots).stored
  }
}

// Returns a file of the log without the zeros that pad it.
pub fn without_padding(file: [u8]) -> [u8] {
  last = file.find_last_where(byte => byte != 0) else return []
  file[..last + 1]
}

test "after a power cut, the alerts are as they were last returned" (steps: Steps, loss: u8) {
  var expected = ingest("data", []).0
  for step in steps {
    if expected.all.is_empty() and step is not :ingest(_) {
      expect step.run() fails Problem.no_store
    } else {
      expected = step.run()
    }

    Disk.restart(Int(loss))
    if expected.all.is_empty() {
      expect load("data") fails Problem.no_store
    } else {
      expect load("data").all == expected.all
    }
  }
}

test "a pass is new only once, within an ingest or across them" {
  expect ingest("data", [sample(1), sample(1)]).1 == [true, false]
  expect ingest("data", [sample(2), sample(1)]).1 == [true, false]
  expect load("data").all[0].passes == [sample(1), sample(2)]
}

test "a power cut at any point of an ingest keeps all of its passes or none" {
  _ = ingest("data", [sample(1)])
  Disk.power_loss_after = each(0..12)
  is_acknowledged = {
    _ = ingest("data", [sample(2), sample(3)])
    true
  } catch _ {
    false
  }

  Disk.restart(each(0..10))

  kept = load("data").all[0].passes.size
  expect kept == 3 or (kept == 1 and not is_acknowledged)

  _ = ingest("data", [sample(2), sample(3)])
  expect load("data").all[0].passes == [sample(1), sample(2), sample(3)]
}

test "only an ingest creates a store" {
  io.make_folders("empty")
  folder: Path = if each(true, false) { "empty" } else { "missing" }
  expect load(folder) fails Problem.no_store
  expect close(folder, 1) fails Problem.no_store
  expect reopen(folder, 1) fails Problem.no_store
  expect set_speed(folder, 1, 20) fails Problem.no_store
}

test "a store that has lost its log file is damaged, and not missing" {
  _ = ingest("data", [sample(1)])
  io.remove("data/alerts.0")
  expect load("data") fails error.Error { cause: :damaged, .. }
}

test "a store that has lost only the log's spare file still opens" {
  expected = ingest("data", [sample(1)]).0
  io.remove("data/alerts.1")
  expect load("data").all == expected.all
}

fn append_to_log(record: [u8]) {
  var writer = wal.open_blocking("data", "alerts", _ => true)
  writer.append(record)
}

test "a record that's unreadable or breaks a rule is reported, and not skipped" {
  _ = ingest("data", [sample(1)])
  repeat = bytes.encode(Record { changes: [:add_pass(sample(1), none)] })
  append_to_log(each(repeat, copy "nonsense".bytes))
  expect load("data") fails error.Error { cause: :damaged, .. }
}

// A name of this many letters moves the log's end to any place in a disk sector.
type Padding = Int where 1 <= it <= 512

fn padded(padding: Padding) -> Pass { pass("P".repeat(padding), spot(0), spot(1), beacon: "B0") }

// Returns none if the store is refused as damaged.
fn unless_damaged(command: fn() -> Alerts fails Problem | error.Error | io.Error) -> Alerts? {
  command() catch error.Error { cause: :damaged, .. } { none }
}

// With the byte changed, commands either have every alert or are refused and leave the files alone.
fn expect_no_loss(expected: Alerts, file: Str, at: Int, byte: u8) {
  Fs.files[file][at] = byte
  damaged = copy Fs.files
  for attempt in 0..3 {
    found = unless_damaged(() => if attempt == 1 { ingest("data", []).0 } else { load("data") })
    if found is some(stored) {
      expect stored.all == expected.all
    } else {
      expect Fs.files == damaged
    }
  }
}

test "damage to the newest change never drops it, wherever the log ends" {
  _ = ingest("data", [padded(each(1..=512))])
  expected = each(Step.close(1), Step.ingest([Sample { beacon: true, name: 1, place: true }])).run()
  if each(true, false) { Disk.restart(0) }

  // The log is the longer file, and its last 31 bytes reach back into the newest record.
  file = ["data/alerts.0", "data/alerts.1"].max_by(name => Fs.files[name].size) else panic("two")
  at = without_padding(Fs.files[file]).size - 31
  expect_no_loss(expected, file, at, ~Fs.files[file][at])
}

test "no damaged byte in any file drops an acknowledged change" (
  padding: Padding,
  steps: Steps,
  loss: u8?,
  byte: u8,
) {
  var expected = ingest("data", [padded(padding)]).0
  for step in steps { expected = step.run() }
  if loss is some(seed) { Disk.restart(Int(seed)) }

  files = Fs.files.keys().filter(file => not Fs.files[file].is_empty())
  file = sim.one_of(files)
  size = max(without_padding(Fs.files[file]).size, 1)
  expect_no_loss(expected, file, size - 1 - Sim.below(min(size, sim.one_of([100, 10_000]))), byte)
}

test "a log that's cut short is refused, wherever the cut is" {
  for name in [1, 2] { _ = ingest("data", [sample(name)]) }
  newest = Fs.files["data/alerts.0"].find_bytes("P2") else panic("the log names each pass")
  size = each(0..=newest)
  Fs.files["data/alerts.0"].truncate(size)
  expect load("data") fails error.Error { cause: :damaged, .. }
}

test "a store with no tally, as an earlier version left it, gets one from any command" {
  expected = ingest("data", [sample(1)]).0
  io.remove("data/alerts.tally")
  expect load("data").all == expected.all

  Disk.restart(0)
  at = Fs.files["data/alerts.0"].find_bytes("P1") else panic("the log names each pass")
  expect_no_loss(expected, "data/alerts.0", at, 'Q')
}

test "once a change has finished, reading the alerts changes nothing on the disk" (
  padding: Padding,
  steps: Steps,
  loss: u8?,
) {
  var expected = ingest("data", [padded(padding)]).0
  for step in steps { expected = step.run() }
  if loss is some(seed) { Disk.restart(Int(seed)) }

  changes = Fs.changes_tried
  expect load("data").all == expected.all
  expect Fs.changes_tried == changes
}

// The second pass is too long for the room that the log keeps at its end.
test "the alerts can be read after a full disk refuses a change, wherever the log ends" {
  expected = ingest("data", [padded(each(1..=512))]).0
  if each(true, false) { Fs.free_bytes = 0 } else { Fs.fullness = :full }
  long = pass("P".repeat(5000), spot(0), spot(1), beacon: "B9")
  expect ingest("data", [long]) fails _
  for _ in 0..2 { expect load("data").all == expected.all }
}

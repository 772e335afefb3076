import error
import geometry { Candidate, Degrees, Point }
import system { FakeDisk }
import alerts/passes { PassId }

with Fs, Disk, FileInfo, FileControl = FakeDisk.new()

type Several = Int where 1 <= it <= 4

// Passes with the same `place` agree there, and their mirrors agree with no other pass's.
data Sample { beacon: Bool, name: Several, place: Bool }

fn spot(longitude: Int) -> Candidate {
  Candidate { center: Point { latitude: 0, longitude: Degrees(longitude) }, radius: 5000 }
}

fn Sample.pass(self) -> Pass {
  id = PassId { beacon: if @beacon { "B1" } else { "B2" }, name: "P{@name}" }
  Pass { id, time: Moment.epoch(), a: spot(if @place { 0 } else { -1 }), b: spot(@name) }
}

fn sample(name: Several) -> Pass { Sample { beacon: true, name, place: true }.pass() }

type Step = ingest(List<Sample>) | close(Several) | set_speed(Several, Knots) | reopen(Several)
type Steps = List<Step> where it.size <= 12

test "after a power cut, the alerts are as they were last returned" (steps: Steps, loss: u8) {
  var expected = ingest("data", []).0
  for step in steps {
    match step {
      :ingest(samples) => expected = ingest("data", samples.map(sample => sample.pass())).0
      :close(id) => if expected.all.is_empty() {
        expect close("data", id) fails Problem.no_store
      } else {
        expected = close("data", id)
      }
      :reopen(id) => if expected.all.is_empty() {
        expect reopen("data", id) fails Problem.no_store
      } else {
        expected = reopen("data", id)
      }
      :set_speed(id, knots) => if expected.all.is_empty() {
        expect set_speed("data", id, knots) fails Problem.no_store
      } else {
        expected = set_speed("data", id, knots)
      }
    }

    Disk.restart(Int(loss))
    if expected.all.is_empty() {
      expect load("data") fails Problem.no_store
    } else {
      expect load("data").all == expected.all
    }
  }
}

test "a pass is new only once, within an ingest or across them" {
  expect ingest("data", [sample(1), sample(1)]).1 == [true, false]
  expect ingest("data", [sample(2), sample(1)]).1 == [true, false]
  expect load("data").all[0].passes == [sample(1), sample(2)]
}

test "a power cut at any point of an ingest keeps all of its passes or none" {
  _ = ingest("data", [sample(1)])
  Disk.power_loss_after = each(0..12)
  is_acknowledged = {
    _ = ingest("data", [sample(2), sample(3)])
    true
  } catch _ {
    false
  }

  Disk.restart(each(0..10))

  kept = load("data").all[0].passes.size
  expect kept == 3 or (kept == 1 and not is_acknowledged)

  _ = ingest("data", [sample(2), sample(3)])
  expect load("data").all[0].passes == [sample(1), sample(2), sample(3)]
}

test "only an ingest creates a store" {
  io.make_folders("empty")
  folder: Path = if each(true, false) { "empty" } else { "missing" }
  expect load(folder) fails Problem.no_store
  expect close(folder, 1) fails Problem.no_store
  expect reopen(folder, 1) fails Problem.no_store
  expect set_speed(folder, 1, 20) fails Problem.no_store
}

test "a store that has lost its log file is damaged, and not missing" {
  _ = ingest("data", [sample(1)])
  io.remove("data/alerts.0")
  expect load("data") fails error.Error { cause: :damaged, .. }
}

fn append_to_log(record: [u8]) {
  var log = wal.open_blocking("data", log_name, _ => true)
  log.append(record)
}

test "a record that's unreadable or breaks a rule is reported, and not skipped" {
  _ = ingest("data", [sample(1)])
  repeat = bytes.encode(Record { changes: [:add_pass(sample(1), none)] })
  append_to_log(each(repeat, copy "nonsense".bytes))
  expect load("data") fails error.Error { cause: :damaged, .. }
}

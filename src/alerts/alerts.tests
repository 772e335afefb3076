import geometry { Candidate, Degrees }
import ./samples { pass, pass_after, spot }
import ./settling { Fix }
import ./tracking { Sighting }

// Each of these plans a change as a command would, and applies it if there is one.
pub fn feed(edit alerts: Alerts, fed: Pass) {
  if alerts.plan_pass(fed) is some(change) { alerts.apply(change) }
}

pub fn close(edit alerts: Alerts, id: AlertId, now: Moment = Moment.epoch()) {
  if alerts.plan_closure(id, now) is :make(change) { alerts.apply(change) }
}

pub fn reopen(edit alerts: Alerts, id: AlertId, now: Moment = Moment.epoch()) {
  if alerts.plan_reopening(id, now) is :make(change) { alerts.apply(change) }
}

pub fn set_speed(edit alerts: Alerts, id: AlertId, top_speed: Knots) {
  if alerts.plan_speed(id, top_speed) is :make(change) { alerts.apply(change) }
}

fn Alert.position(self) -> Candidate? { @settlement.map(settlement => settlement.position()) }

test "passes are grouped by beacon" {
  var alerts = Alerts.new()
  feed(edit alerts, pass("P1", spot(0), spot(10)))
  feed(edit alerts, pass("P1", spot(0), spot(20), beacon: "B2"))
  feed(edit alerts, pass("P2", spot(0), spot(30)))
  expect alerts.all.map(alert => (alert.id, alert.passes.size, alert.position()))
    == [(1, 2, spot(0)), (2, 1, none)]
}

test "a pass can't settle an alert against itself, even with other data" {
  var alerts = Alerts.new()
  first = pass("P1", spot(0), spot(10))
  feed(edit alerts, first)
  expect alerts.plan_pass(first) is none
  expect alerts.plan_pass(pass("P1", spot(0), spot(20))) is none
  expect alerts.find_pass(first.id) == (1, first)
}

test "a settled position doesn't move" {
  var alerts = Alerts.new()
  feed(edit alerts, pass("P1", spot(0), spot(10)))
  feed(edit alerts, pass("P2", spot(0), spot(20)))
  feed(edit alerts, pass("P3", spot(10, 1), spot(30)))
  expect alerts.all[0].passes.size == 3 and alerts.all[0].position() == spot(0)
}

test "a track starts when the pass that gave the position was observed" {
  (earlier_kilometers, source, elapsed) = each((u16(4), "P1", 1h), (u16(5), "P2", 2h))
  var alerts = Alerts.new()
  feed(edit alerts, pass_after(1h, "P1", spot(0, earlier_kilometers), spot(10)))
  expect alerts.all[0].track() is none

  feed(edit alerts, pass_after(2h, "P2", spot(0), spot(20)))
  expect alerts.all[0].track()?.first == Sighting {
    pass: source,
    time: Moment.epoch() + elapsed,
    candidate: spot(0, earlier_kilometers),
  }
}

test "after a closure, an old pass is still a repeat and a new one starts afresh" {
  var alerts = Alerts.new()
  feed(edit alerts, pass("P1", spot(0), spot(10)))
  close(edit alerts, 1)
  expect alerts.plan_closure(1, Moment.epoch()) == :already_done
  expect alerts.plan_closure(2, Moment.epoch()) == :refuse(:no_such_alert)
  expect alerts.plan_speed(1, 20) == :refuse(:closed)
  expect alerts.plan_pass(pass("P1", spot(0), spot(10))) is none

  feed(edit alerts, pass("P2", spot(0), spot(20)))
  expect alerts.all.map(alert => (alert.is_open(), alert.is_ambiguous()))
    == [(false, true), (true, true)]
}

test "a reopened alert keeps its closure, and settles against the passes from before it" {
  (closed_at, reopened_at) = (Moment.epoch() + 1h, Moment.epoch() + 2h)
  var alerts = Alerts.new()
  feed(edit alerts, pass("P1", spot(0), spot(10)))
  close(edit alerts, 1, closed_at)
  reopen(edit alerts, 1, reopened_at)
  expect alerts.plan_reopening(1, reopened_at) == :already_done
  expect alerts.plan_reopening(2, reopened_at) == :refuse(:no_such_alert)

  feed(edit alerts, pass("P2", spot(0), spot(20)))
  expect alerts.all.map(alert => (alert.is_open(), alert.position())) == [(true, spot(0))]
  expect alerts.all[0].past_closures == [PastClosure { closed_at, reopened_at, pass_count: 1 }]
}

test "an alert is reopened only while its beacon has no other that's open" {
  var alerts = Alerts.new()
  feed(edit alerts, pass("P1", spot(0), spot(10)))
  close(edit alerts, 1)
  feed(edit alerts, pass("P2", spot(0), spot(20)))
  expect not alerts.allows(:reopen(1, Moment.epoch())) and alerts.open_alert_of("B1") == 2
  expect alerts.plan_reopening(1, Moment.epoch()) == :refuse(:other_is_open("B1", 2))

  close(edit alerts, 2)
  expect alerts.open_alert_of("B1") is none

  reopen(edit alerts, 1)
  expect not alerts.allows(:reopen(2, Moment.epoch())) and alerts.open_alert_of("B1") == 1

  feed(edit alerts, pass("P3", spot(0), spot(30)))
  expect alerts.all.map(alert => alert.passes.size) == [2, 1]
}

test "a change that would break a rule isn't allowed" {
  var alerts = Alerts.new()
  first = pass("P1", spot(0), spot(10))
  second = pass("P2", spot(0), spot(20))
  fair = Settlement {
    earlier: Fix { pass: "P1", candidate: spot(0) },
    settling: Fix { pass: "P2", candidate: spot(0) },
  }

  expect not alerts.allows(:add_pass(second, fair))

  feed(edit alerts, first)
  expect alerts.allows(:add_pass(second, fair))
  expect not alerts.allows(:add_pass(first, none))
  expect not alerts.allows(:close(2, Moment.epoch()))
  expect not alerts.allows(:set_speed(2, 20))
  expect not alerts.allows(:reopen(each(1, 2), Moment.epoch()))

  too_far = Settlement { ..fair, settling: Fix { pass: "P2", candidate: spot(20) } }
  made_up = Settlement { ..fair, earlier: Fix { pass: "P1", candidate: spot(0.01) } }
  one_pass = Settlement { ..fair, earlier: fair.settling }
  expect not alerts.allows(:add_pass(second, each(too_far, made_up, one_pass)))
}

// The model has few beacons, names and places, so that steps often meet. Its places are far apart,
// so two candidates agree only if they're in the same one.
type Few = Int where 0 <= it <= 1
type Several = Int where 1 <= it <= 5
data ModelPass { beacon: Few, name: Several, a: Several, b: Several }

data ModelAlert {
  passes: List<ModelPass>,
  place: Int? = none,
  is_open: Bool = true,
  top_speed: Int = 10,
  times: List<Moment> = [],  // of each closure and reopening
}

type Step = feed(ModelPass) | close(Several) | set_speed(Several, Knots) | reopen(Several)

fn ModelPass.real(self) -> Pass {
  pass("P{@name}", spot(Degrees(@a)), spot(Degrees(@b)), beacon: "B{@beacon}")
}

fn feed_model(edit model: List<ModelAlert>, fed: ModelPass) {
  known = model.flat_map(alert => copy alert.passes)
  if known.any(other => other.beacon == fed.beacon and other.name == fed.name) { return }
  edit alert = model.first_where(alert => alert.is_open and alert.passes[0].beacon == fed.beacon)
    else return model.push(ModelAlert { passes: [fed] })

  seen = Set.of(alert.passes.flat_map(other => [Int(other.a), Int(other.b)]))
  seen_again = Set.of([Int(fed.a), Int(fed.b)]).intersection(seen).keys()
  if alert.place is none and seen_again is [place] { alert.place = place }
  alert.passes.push(fed)
}

fn reopen_model(edit model: List<ModelAlert>, id: Several, now: Moment) {
  if id > model.size { return }
  beacon = model[id - 1].passes[0].beacon
  if model.any(alert => alert.is_open and alert.passes[0].beacon == beacon) { return }
  model[id - 1].is_open = true
  model[id - 1].times.push(now)
}

fn Alert.times(self) -> List<Moment> {
  var times = List<Moment>()
  for past in @past_closures { times.extend([past.closed_at, past.reopened_at]) }
  if @closed_at is some(time) { times.push(time) }
  times
}

test "the alerts match a simple model" (steps: List<Step>) {
  var alerts = Alerts.new(), model = List<ModelAlert>()
  for number, step in steps {
    now = Moment.epoch() + number * 1s
    match step {
      :feed(fed) => {
        feed(edit alerts, fed.real())
        feed_model(edit model, fed)
      }
      :close(id) => {
        close(edit alerts, id, now)
        if id <= model.size and model[id - 1].is_open {
          model[id - 1].is_open = false
          model[id - 1].times.push(now)
        }
      }
      :reopen(id) => {
        reopen(edit alerts, id, now)
        reopen_model(edit model, id, now)
      }
      :set_speed(id, knots) => {
        set_speed(edit alerts, id, knots)
        if id <= model.size and model[id - 1].is_open { model[id - 1].top_speed = knots }
      }
    }

    expect alerts.all.size == model.size
    for index, expected in model {
      alert = alerts.all[index]
      expect alert.id == index + 1 and alert.is_open() == expected.is_open
      expect alert.top_speed == expected.top_speed
      expect alert.times() == expected.times
      expect alert.passes == expected.passes.map(fed => fed.real())
      expect alert.position() == expected.place.map(place => spot(Degrees(place)))
    }
  }
}

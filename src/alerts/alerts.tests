import geometry { Candidate, Degrees }
import ./samples { pass, pass_after, spot }
import ./settling { Fix }

fn Alerts.feed(edit self, fed: Pass) {
  if @plan_pass(fed) is some(change) { @apply(change) }
}

fn Alerts.close(edit self, id: AlertId) {
  if @plan_closure(id, Moment.epoch()) is some(change) { @apply(change) }
}

fn Alert.position(self) -> Candidate? { @settlement.map(settlement => settlement.position()) }

test "passes are grouped by beacon" {
  var alerts = Alerts.new()
  alerts.feed(pass("P1", spot(0), spot(10)))
  alerts.feed(pass("P1", spot(0), spot(20), beacon: "B2"))
  alerts.feed(pass("P2", spot(0), spot(30)))
  expect alerts.all.map(alert => (alert.id, alert.passes.size, alert.position()))
    == [(1, 2, spot(0)), (2, 1, none)]
}

test "a pass can't settle an alert against itself, even with other data" {
  var alerts = Alerts.new()
  first = pass("P1", spot(0), spot(10))
  alerts.feed(first)
  expect alerts.plan_pass(first) is none
  expect alerts.plan_pass(pass("P1", spot(0), spot(20))) is none
  expect alerts.find_pass(first.id) == (1, first)
}

test "a settled position doesn't move" {
  var alerts = Alerts.new()
  alerts.feed(pass("P1", spot(0), spot(10)))
  alerts.feed(pass("P2", spot(0), spot(20)))
  alerts.feed(pass("P3", spot(10, 1), spot(30)))
  expect alerts.all[0].passes.size == 3 and alerts.all[0].position() == spot(0)
}

test "a track starts when the pass that gave the position was observed" {
  (earlier_kilometers, source, elapsed) = each((u16(4), "P1", 1h), (u16(5), "P2", 2h))
  var alerts = Alerts.new()
  alerts.feed(pass_after(1h, "P1", spot(0, earlier_kilometers), spot(10)))
  expect alerts.all[0].track() is none

  alerts.feed(pass_after(2h, "P2", spot(0), spot(20)))
  expect alerts.all[0].track()?.first == Sighting {
    pass: source,
    time: Moment.epoch() + elapsed,
    candidate: spot(0, earlier_kilometers),
  }
}

test "after a closure, an old pass is still a repeat and a new one starts afresh" {
  var alerts = Alerts.new()
  alerts.feed(pass("P1", spot(0), spot(10)))
  alerts.close(1)
  expect alerts.plan_closure(each(1, 2), Moment.epoch()) is none
  expect alerts.plan_pass(pass("P1", spot(0), spot(10))) is none

  alerts.feed(pass("P2", spot(0), spot(20)))
  expect alerts.all.map(alert => (alert.is_open(), alert.is_ambiguous()))
    == [(false, true), (true, true)]
}

test "a change that would break a rule isn't allowed" {
  var alerts = Alerts.new()
  first = pass("P1", spot(0), spot(10))
  second = pass("P2", spot(0), spot(20))
  fair = Settlement {
    earlier: Fix { pass: "P1", candidate: spot(0) },
    later: Fix { pass: "P2", candidate: spot(0) },
  }

  expect not alerts.allows(:add_pass(second, fair))

  alerts.feed(first)
  expect alerts.allows(:add_pass(second, fair))
  expect not alerts.allows(:add_pass(first, none))
  expect not alerts.allows(:close(2, Moment.epoch()))
  expect not alerts.allows(:set_speed(2, 20))

  too_far = Settlement { ..fair, later: Fix { pass: "P2", candidate: spot(20) } }
  made_up = Settlement { ..fair, earlier: Fix { pass: "P1", candidate: spot(0.01) } }
  one_pass = Settlement { ..fair, earlier: fair.later }
  expect not alerts.allows(:add_pass(second, each(too_far, made_up, one_pass)))
}

// The model has few beacons, names and places, so that steps often meet. Its places are far apart,
// so two candidates agree only if they're in the same one.
type Few = Int where 0 <= it <= 1
type Several = Int where 1 <= it <= 5
data ModelPass { beacon: Few, name: Several, a: Several, b: Several }

data ModelAlert {
  passes: List<ModelPass>,
  place: Int? = none,
  is_open: Bool = true,
  top_speed: Int = 10,
}

type Step = feed(ModelPass) | close(Several) | set_speed(Several, Knots)

fn ModelPass.real(self) -> Pass {
  pass("P{@name}", spot(Degrees(@a)), spot(Degrees(@b)), beacon: "B{@beacon}")
}

fn feed_model(edit model: List<ModelAlert>, fed: ModelPass) {
  known = model.flat_map(alert => copy alert.passes)
  if known.any(other => other.beacon == fed.beacon and other.name == fed.name) { return }
  edit alert = model.first_where(alert => alert.is_open and alert.passes[0].beacon == fed.beacon)
    else return model.push(ModelAlert { passes: [fed] })

  seen = Set.of(alert.passes.flat_map(other => [Int(other.a), Int(other.b)]))
  seen_again = Set.of([Int(fed.a), Int(fed.b)]).intersection(seen).keys()
  if alert.place is none and seen_again is [place] { alert.place = place }
  alert.passes.push(fed)
}

test "the alerts match a simple model" (steps: List<Step>) {
  var alerts = Alerts.new(), model = List<ModelAlert>()
  for step in steps {
    match step {
      :feed(fed) => {
        alerts.feed(fed.real())
        feed_model(edit model, fed)
      }
      :close(id) => {
        alerts.close(id)
        if id <= model.size { model[id - 1].is_open = false }
      }
      :set_speed(id, knots) => {
        if alerts.plan_speed(id, knots) is some(change) { alerts.apply(change) }
        if id <= model.size and model[id - 1].is_open { model[id - 1].top_speed = knots }
      }
    }

    expect alerts.all.size == model.size
    for index, expected in model {
      alert = alerts.all[index]
      expect alert.id == index + 1 and alert.is_open() == expected.is_open
      expect alert.top_speed == expected.top_speed
      expect alert.passes == expected.passes.map(fed => fed.real())
      expect alert.position() == expected.place.map(place => spot(Degrees(place)))
    }
  }
}

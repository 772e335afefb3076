// Compares summaries and tracks with a plain model, which shares no code with them.
import alerts { Alerts, close, feed, reopen, set_speed }
import geometry { Degrees, Point }
import random
import alerts/passes { PassId }

// A candidate on the equator. Places are a tenth of a degree apart, which is 11,119.508 m, so no
// distance here is within a centimeter of a whole number of meters.
type Place = Int where -4 <= it <= 4
type Width = Int where 1 <= it <= 3
data PlainCandidate { place: Int, radius: Int }

fn PlainCandidate.real(self) -> Candidate {
  center = Point { latitude: 0, longitude: Degrees(0.1) * @place }
  Candidate { center, radius: @radius }
}

fn PlainCandidate.shown(self) -> Text { "0.000000, {@real().center.longitude} within {@radius} m" }

fn PlainCandidate.millimeters_to(self, other: PlainCandidate) -> Int {
  (@place - other.place).abs() * 11_119_508
}

fn PlainCandidate.reaches(self, other: PlainCandidate, allowance: Int = 0) -> Bool {
  @millimeters_to(other) <= (@radius + other.radius + allowance) * 1000
}

data PlainPass { name: Text, hour: Int, a: PlainCandidate, b: PlainCandidate }

fn PlainPass.time(self) -> Moment { Moment.epoch() + @hour * 1h }

fn PlainPass.real(self) -> Pass {
  id = PassId { beacon: "B1", name: @name }
  Pass { id, time: @time(), a: @a.real(), b: @b.real() }
}

// The listing's lines, and each point as its pass and the candidate that was chosen.
data PlainTrack { lines: Text, points: List<(PlainPass, PlainCandidate)> }

fn plain_track(
  first: PlainPass,
  position: PlainCandidate,
  all: [PlainPass],
  knots: Int,
) -> PlainTrack {
  var lines = "  pass {first.name} at {first.time()}: {position.shown()}\n"
  var points: List<(PlainPass, PlainCandidate)> = [(first, position)]
  for hour in first.hour + 1..10 {
    for pass in all.filter(pass => pass.hour == hour).sorted_by(pass => copy pass.name) {
      (last_pass, last) = points[points.size - 1]
      allowance = knots * 1852 * (hour - last_pass.hour)
      finding = match [pass.a, pass.b].filter(candidate => last.reaches(candidate, allowance)) {
        [] => "out of reach"
        [only] if only.radius > last.radius + allowance => "too coarse"
        [only] => {
          points.push((pass, only))
          only.shown()
        }
        else => "unclear"
      }

      lines.add("  pass {pass.name} at {pass.time()}: {finding}\n")
    }
  }

  PlainTrack { lines, points }
}

fn plain_warning(position: PlainCandidate, later: [PlainPass], track: PlainTrack) -> Text {
  conflicts = later.filter(pass => not position.reaches(pass.a) and not position.reaches(pass.b))
  last = conflicts.last() else return ""
  if conflicts.all(pass => track.points.any(point => point.0 == pass)) {
    return "  warning: the beacon seems to have moved\n"
  }

  noun = if later.size == 1 { "pass" } else { "passes" }
  "  warning: this position conflicts with {conflicts.size} of {later.size} later {noun}\n"
    + "  candidate {last.a.shown()} (pass {last.name})\n"
    + "  candidate {last.b.shown()} (pass {last.name})\n"
}

fn plain_last_seen(track: PlainTrack) -> Text {
  [_, .., (pass, candidate)] = track.points else return ""
  "  last seen at {candidate.shown()} (pass {pass.name} at {pass.time()})\n"
}

fn plain_drift(track: PlainTrack) -> Text {
  [(start, from), .., (end, to)] = track.points else return "  no drift shown\n"
  if from.reaches(to) { return "  no drift shown\n" }
  hundredths = from.millimeters_to(to) / (18_520 * (end.hour - start.hour))
  tenths = (hundredths + 5) / 10
  bearing = if to.place > from.place { 90 } else { 270 }
  "  drift {tenths / 10}.{tenths % 10} kn toward {bearing} degrees\n"
}

// Names go past 9, so that their order as text isn't their order as numbers. A mirror is often far
// away, or few passes would be points.
type Hour = Int where 0 <= it <= 9
type Number = Int where 4 <= it <= 15

data Drawn {
  number: Number,
  hour: Hour,
  place: Place,
  width: Width,
  mirror: Place?,
  is_first: Bool,
}

type DrawnPasses = List<Drawn> where it.size <= 8
type Slow = Int where 0 <= it <= 20

fn Drawn.pass(self) -> PlainPass {
  one = PlainCandidate { place: @place, radius: @width * @width * 3000 }
  other = PlainCandidate { place: @mirror else 900, radius: 4000 }
  (a, b) = if @is_first { (one, other) } else { (other, one) }
  PlainPass { name: "P{@number}", hour: @hour, a, b }
}

type Event = pass | close | reopen

test "a history has just what was recorded, in order" (events: List<(Event, Hour)>) {
  var stored = Alerts.new(), expected = List<Text>(), is_open = true
  for number, (event, hour) in [(Event.pass, Hour(0))] + events {
    candidate = PlainCandidate { place: 0, radius: 5000 }
    pass = PlainPass { name: "P{number}", hour, a: candidate, b: candidate }
    match event {
      :pass if is_open => feed(edit stored, pass.real())
      :pass => continue  // It would open another alert.
      :close => close(edit stored, 1, pass.time())
      :reopen => reopen(edit stored, 1, pass.time())
    }

    entry = match event {
      :pass => "pass {pass.name}"
      :close => "closed"
      :reopen => "reopened"
    }

    if is_open != (event is :reopen) { expected.push("  {entry} at {pass.time()}") }
    is_open = event is not :close
  }

  shown = history(stored.all[0], stored)
  expect shown.lines().filter(line => line.ends_with("Z")).join("\n") == expected.join("\n")
}

test "a summary and a track match a plain model" (
  hours: [Hour; 3],
  is_earlier_finer: Bool,
  drawn: DrawnPasses,
  knots: Slow,
) {
  // P1 and P3 settle the alert, at either one's candidate. P2 agrees with neither.
  earlier = PlainCandidate { place: 0, radius: if is_earlier_finer { 2000 } else { 5000 } }
  settling = PlainCandidate { place: 0, radius: 5000 }
  far = [300, 400, 500].map(place => PlainCandidate { place, radius: 5000 })
  var fed: List<PlainPass> = [
    PlainPass { name: "P1", hour: hours[0], a: earlier, b: far[0] },
    PlainPass {
      name: "P2",
      hour: hours[1],
      a: PlainCandidate { place: 2, radius: 5000 },
      b: far[1],
    },
    PlainPass { name: "P3", hour: hours[2], a: far[2], b: settling },
  ]

  for pass in drawn.map(one => one.pass()) {
    if fed.all(known => known.name != pass.name) { fed.push(pass) }
  }

  var stored = Alerts.new()
  for pass in fed { feed(edit stored, pass.real()) }
  set_speed(edit stored, 1, knots)

  (first, position) = if is_earlier_finer { (fed[0], earlier) } else { (fed[2], settling) }
  plain = plain_track(first, position, fed, knots)
  later = fed[..3].filter(pass => pass.hour > hours[0] and pass.hour > hours[2]) + fed[3..]
  expected = "alert 1, beacon B1: open, settled, {fed.size} passes\n"
    + "  settled at {position.shown()} (passes P1 and P3 agree)\n"
    + plain_warning(position, later, plain)
    + plain_last_seen(plain)

  alert = stored.all[0]
  expect summary(alert, stored) == expected
  expect alert.track().map(track => track_listing(alert, track, stored))
    == "{expected}track at up to {knots} kn\n{plain.lines}{plain_drift(plain)}"
}

// P1 and P2 agree, and were observed first. The rest agree with nothing, so they can't settle it.
test "the order of feeding never hides a conflict" (
  hours: [Hour; 2],
  strays: [Hour; 3],
  seed: u64,
) {
  here = PlainCandidate { place: 0, radius: 5000 }
  far = [100, 200, 300, 400, 500, 600, 700, 800].map(place => PlainCandidate {
    place,
    radius: 5000,
  })

  var fed = List<PlainPass>()
  for index, hour in hours {
    fed.push(PlainPass { name: "P{index + 1}", hour, a: here, b: far[index] })
  }

  for index, hour in strays {
    fed.push(PlainPass { name: "S{index}", hour: 10 + hour, a: far[2 + index], b: far[5 + index] })
  }

  var order = random.new(seed), stored = Alerts.new()
  order.shuffle(edit fed)
  for pass in fed { feed(edit stored, pass.real()) }

  last = fed.last_where(pass => pass.hour >= 10) else panic("there are strays")
  expect summary(stored.all[0], stored).contains(
    "  warning: this position conflicts with 3 of 3 later passes\n"
      + "  candidate {last.a.shown()} (pass {last.name})\n"
      + "  candidate {last.b.shown()} (pass {last.name})\n"
  )
  expect history(stored.all[0], stored).count("conflicts with the settled position") == 3
}

test see_also_line {
  []           => ""
  [4]          => "  see also closed alert 4 of this beacon\n"
  [1, 2, 1007] => "  see also closed alerts 1, 2, 1007 of this beacon\n"
}

// What the commands say when later passes conflict with a settled position.
import geometry { Degrees }
import server/scenarios { CommandResult, power_loss, run_command, write_file }
import /src/main { with_tool }
import ./helpers { as_closed, at, line, line_of, output_of, recorded }
import ./samples {
  early_conflict_summary, early_file, early_moved_summary, early_unwarned_summary, mirror_history,
  mirror_summary,
}

test "an alert that settled at a mirror warns of the passes that say so" with scenarios {
  with_tool(() => {
    write_file(
      "mirror",
      line_of("X1", "P1", at(57, -9), at(57, -1), "09:00")
        + line_of("X1", "P2", at(57, -9.3), at(57, -1.05), "10:00")
        + line_of("X1", "P3", at(57, -9.32), at(55, -20), "11:00")
        + line_of("X1", "P4", at(59, 4), at(57, -9.34), "12:00"),
    )
    expect output_of("ingest mirror") == recorded("X1", ["P1", "P2", "P3", "P4"]) + mirror_summary
    expect run_command("open") == CommandResult { stdout: mirror_summary }
    expect run_command("history 1") == CommandResult { stdout: mirror_history }
    expect run_command("ambiguous") == CommandResult { stdout: "no ambiguous alerts\n" }
    expect run_command("close 1") == CommandResult { stdout: as_closed(mirror_summary) }
    expect output_of("history 1").starts_with(as_closed(mirror_history))
  })
}

// P2 is far away, but came before the settlement. P4 is just within the sum of the radii, and P5
// just beyond it. P6 has the earliest time of all, P7 agrees, and P5 comes twice.
test "a warning counts the passes fed after the settlement, and shows the last" with scenarios {
  with_tool(() => {
    write_file(
      "first",
      line_of("Y2", "P1", at(0, 0), at(0, 10), "09:00")
        + line_of("Y2", "P2", at(20, 20), at(20, 30), "09:30")
        + line_of("Y2", "P3", at(0, 0.02, 6000), at(5, -10), "10:00")
        + line_of("Y2", "P4", at(8, 8), at(0, 0.089), "11:00"),
    )
    expect output_of("ingest first") == recorded("Y2", ["P1", "P2", "P3", "P4"]) + """
      alert 1, beacon Y2: open, settled, 4 passes
        settled at 0.000000, 0.000000 within 5000 m (passes P1 and P3 agree)
        last seen at 0.000000, 0.089000 within 5000 m (pass P4 at 2027-01-07T11:00:00.000Z)

      """

    repeated = line_of("Y2", "P5", at(0, 0.091), at(-7, 9), "13:00")
    write_file(
      "second",
      repeated
        + line_of("Y2", "P6", at(3, -12), at(0, -0.1), "08:00")
        + line_of("Y2", "P7", at(0, 0.01), at(9, -4), "14:00")
        + repeated,
    )
    expect output_of("ingest second") == recorded("Y2", ["P5", "P6", "P7"]) + """
      pass P5 of beacon Y2: already in alert 1
      alert 1, beacon Y2: open, settled, 7 passes
        settled at 0.000000, 0.000000 within 5000 m (passes P1 and P3 agree)
        warning: this position conflicts with 2 of 4 later passes
        candidate 3.000000, -12.000000 within 5000 m (pass P6)
        candidate 0.000000, -0.100000 within 5000 m (pass P6)
        last seen at 0.000000, 0.010000 within 5000 m (pass P7 at 2027-01-07T14:00:00.000Z)

      """
  })
}

test "a precise pass far outside what two coarse ones settled gives a warning" with scenarios {
  with_tool(() => {
    write_file(
      "coarse",
      line_of("Z3", "P1", at(57, -9, 300_000), at(57, -1, 250_000), "09:00")
        + line_of("Z3", "P2", at(57, -9, 300_000), at(57, -2, 300_000), "10:00")
        + line_of("Z3", "P3", at(57, -9), at(55, -20), "11:00"),
    )
    expect output_of("ingest coarse") == recorded("Z3", ["P1", "P2", "P3"]) + """
      alert 1, beacon Z3: open, settled, 3 passes
        settled at 57.000000, -1.000000 within 250000 m (passes P1 and P2 agree)
        warning: this position conflicts with 1 of 1 later pass
        candidate 57.000000, -9.000000 within 5000 m (pass P3)
        candidate 55.000000, -20.000000 within 5000 m (pass P3)

      """
  })
}

test "a pass that's fed early warns if it was observed after both that agree" with scenarios {
  with_tool(() => {
    write_file("early", early_file())
    expect output_of("ingest early")
      == recorded("E1", ["P1", "P3", "P2"])
        + recorded("E2", ["P1", "P3", "P4", "P2"], 2)
        + recorded("E3", ["P3", "P1", "P2"], 3)
        + early_conflict_summary
        + early_unwarned_summary
        + early_moved_summary
    expect output_of("history 1") == """
      alert 1, beacon E1: open, settled, 3 passes
        pass P1 at 2027-01-07T09:00:00.000Z
          candidate 57.000000, -9.000000 within 5000 m
          candidate 57.000000, -1.000000 within 5000 m
        pass P3 at 2027-01-07T11:00:00.000Z
          candidate 57.000000, -12.000000 within 5000 m
          candidate 59.000000, 4.000000 within 5000 m
          conflicts with the settled position
        pass P2 at 2027-01-07T10:00:00.000Z
          candidate 57.000000, -9.000000 within 5000 m
          candidate 50.000000, -1.000000 within 5000 m
        settled at 57.000000, -9.000000 within 5000 m (passes P1 and P2 agree)

      """
    expect output_of("close 1") == as_closed(early_conflict_summary)
  })
}

// A candidate on the equator, where a degree is 111,195 m. The radii are multiples of 50 km, so no
// sum of two is close to a distance.
type Place = Int where -3 <= it <= 3
type Width = Int where 1 <= it <= 3
data DrawnCandidate { place: Place, width: Width }

fn DrawnCandidate.radius(self) -> Int { @width * 50_000 }

fn DrawnCandidate.as_json(self) -> Text { at(0, Degrees(@place), @radius()) }

fn DrawnCandidate.as_shown(self) -> Text { "0.000000, {@place}.000000 within {@radius()} m" }

fn DrawnCandidate.misses(self, other: DrawnCandidate) -> Bool {
  (@place - other.place).abs() * 111_195 > @radius() + other.radius()
}

// There are few names, so some of these passes are repeats or are refused.
type Digit = Int where 1 <= it <= 9
data DrawnPass { name: Digit, hour: Digit, a: DrawnCandidate, b: DrawnCandidate }
type DrawnPasses = List<DrawnPass> where it.size <= 8

fn DrawnPass.conflicts_with(self, position: DrawnCandidate) -> Bool {
  @a.misses(position) and @b.misses(position)
}

// The warning, given the passes that an alert recorded once it was settled.
fn expected_warning(position: DrawnCandidate, later: [DrawnPass]) -> Text {
  conflicting = later.filter(pass => pass.conflicts_with(position))
  last = conflicting.last() else return ""
  noun = if later.size == 1 { "pass" } else { "passes" }
  "  warning: this position conflicts with {conflicting.size} of {later.size} later {noun}\n"
    + "  candidate {last.a.as_shown()} (pass P{last.name})\n"
    + "  candidate {last.b.as_shown()} (pass P{last.name})\n"
}

test "every command warns of just the later passes that conflict" (
  first: Width,
  third: Width,
  fed: DrawnPasses,
) with scenarios {
  with_tool(() => {
    // P1 and P3 settle the alert, at either one's candidate. P2 agrees with neither.
    earlier = DrawnCandidate { place: 0, width: first }
    settling = DrawnCandidate { place: if first + third > 2 { 1 } else { 0 }, width: third }
    position = if first < third { earlier } else { settling }
    write_file(
      "start",
      line_of("B1", "P1", earlier.as_json(), at(0, 30))
        + line("B1", "P2", 60, 70)
        + line_of("B1", "P3", at(0, -30), settling.as_json()),
    )
    settled = "  settled at {position.as_shown()} (passes P1 and P3 agree)\n"
    expect output_of("ingest start").ends_with(settled)

    var later = List<DrawnPass>(), history = copy settled
    for pass in fed {
      time = "0{pass.hour}:00"
      if pass.name > 3 and later.all(known => known.name != pass.name) {
        later.push(pass)
        history.add("  pass P{pass.name} at 2027-01-07T{time}:00.000Z\n")
        for drawn in [pass.a, pass.b] { history.add("    candidate {drawn.as_shown()}\n") }
        if pass.conflicts_with(position) {
          history.add("    conflicts with the settled position\n")
        }
      }

      write_file("next", line_of("B1", "P{pass.name}", pass.a.as_json(), pass.b.as_json(), time))
      expect run_command("ingest next").stdout
        .ends_with(settled + expected_warning(position, later))
    }

    power_loss()
    shown = "settled, {3 + later.size} passes\n" + settled + expected_warning(position, later)
    expect output_of("open") == "alert 1, beacon B1: open, {shown}"
    expect output_of("ambiguous") == "no ambiguous alerts\n"
    expect output_of("close 1") == "alert 1, beacon B1: closed, {shown}"

    (up_to_settling, some(rest)) = output_of("history 1").cut_text(history + "  closed at ")
      else panic("the history marks just the passes that conflict")
    expect not up_to_settling.contains("conflict") and rest.lines().size == 1
  })
}

// Reopening an alert, and what the commands say about its closures and its beacon's other alerts.
import store { without_padding }
import server/scenarios {
  CommandResult, move_clock, power_loss, read_file_bytes, run_command, wait, write_file,
}
import /src/main { with_tool }
import ./helpers {
  as_closed, at, history_by_hour, line, line_of, output_of, recorded, set_up, with_see_also,
}
import ./samples {
  b1_ambiguous, early_conflict_summary, early_file, early_moved_summary, early_unwarned_summary,
  followed_vessel_summary, lost_vessel_summary, with_moving_beacons, with_two_alerts,
}

const moved_summary = """
  alert 1, beacon A1: open, settled, 3 passes
    settled at 57.000000, -9.050000 within 4000 m (passes P1 and P2 agree)
    warning: the beacon seems to have moved
    last seen at 57.000000, -9.250000 within 4000 m (pass P3 at 2027-01-07T12:00:00.000Z)

  """

const unsettled_summary = """
  alert 2, beacon B2: open, ambiguous, 1 pass
    candidate -33.000000, 151.000000 within 5000 m (pass P1)
    candidate -35.000000, 160.000000 within 5000 m (pass P1)

  """

test "a reopened alert is as it was, is listed again and takes new passes" with scenarios {
  with_tool(() => {
    repeated = line_of("B2", "P1", at(-33, 151), at(-35, 160), "09:05")
    write_file(
      "watch",
      line_of("A1", "P1", at(57, -9), at(58.9, 3.8), "09:00")
        + line_of("A1", "P2", at(52, -20), at(57, -9.05, 4000), "10:00")
        + line_of("A1", "P3", at(57, -9.25, 4000), at(55, -2), "12:00")
        + repeated,
    )
    expect output_of("ingest watch")
      == recorded("A1", ["P1", "P2", "P3"])
        + recorded("B2", ["P1"], 2)
        + moved_summary
        + unsettled_summary
    expect output_of("close 1") == as_closed(moved_summary)
    expect output_of("close 2") == as_closed(unsettled_summary)
    expect run_command("reopen 2") == CommandResult { stdout: unsettled_summary }
    expect run_command("reopen 1") == CommandResult { stdout: moved_summary }
    expect output_of("open") == moved_summary + unsettled_summary
    expect output_of("ambiguous") == unsettled_summary

    write_file(
      "next",
      repeated
        + line_of("B2", "P2", at(-30, 140), at(-33.02, 151, 3000), "10:45")
        + line_of("A1", "P4", at(57, -9.33, 4000), at(60, -15), "13:00"),
    )
    expect output_of("ingest next") == """
      pass P1 of beacon B2: already in alert 2
      pass P2 of beacon B2: recorded in alert 2
      pass P4 of beacon A1: recorded in alert 1
      alert 2, beacon B2: open, settled, 2 passes
        settled at -33.020000, 151.000000 within 3000 m (passes P1 and P2 agree)
      alert 1, beacon A1: open, settled, 4 passes
        settled at 57.000000, -9.050000 within 4000 m (passes P1 and P2 agree)
        warning: the beacon seems to have moved
        last seen at 57.000000, -9.330000 within 4000 m (pass P4 at 2027-01-07T13:00:00.000Z)

      """
    expect run_command("reopen 3")
      == CommandResult { exit_code: 1, stderr: "beacons: there's no alert 3\n" }
  })
}

test "a reopened alert keeps its speed and track, and can be given another" with scenarios {
  with_moving_beacons(() => {
    set_up("speed 2 20")
    track = output_of("track 2")
    set_up("close 2")
    expect output_of("reopen 2") == followed_vessel_summary
    expect output_of("track 2") == track
    expect output_of("speed 2 10") == lost_vessel_summary
  })
}

// Leaves out the zeros that pad the log, since even a listing may cut those short.
fn written_log() -> List<u8> {
  log = read_file_bytes("data/alerts.0") else panic("the log is there")
  written = without_padding(log)
  expect not written.is_empty()
  copy written
}

test "reopening an open alert succeeds, and records nothing" with scenarios {
  with_two_alerts(() => {
    if each(true, false) {
      for command in ["close 1", "reopen 1"] { set_up(command) }
    }

    log = written_log()
    expect run_command("reopen 1") == CommandResult { stdout: b1_ambiguous }
    expect written_log() == log
  })
}

test "an alert isn't reopened until its beacon's other alert is closed" with scenarios {
  with_two_alerts(() => {
    set_up("close 1")
    set_up("ingest second")
    log = written_log()
    expect run_command("reopen 1") == CommandResult {
      exit_code: 1,
      stderr: "beacons: alert 1 can't be reopened, since beacon B1 already has alert 3 open\n",
    }

    expect written_log() == log

    set_up("close 3")
    expect output_of("reopen 1") == with_see_also(b1_ambiguous, 3)
    expect run_command("reopen 3") == CommandResult {
      exit_code: 1,
      stderr: "beacons: alert 3 can't be reopened, since beacon B1 already has alert 1 open\n",
    }

    write_file("third", line("B1", "P2", 20, 1) + line("B1", "P3", 10, 30))
    expect output_of("ingest third")
      .starts_with("pass P2 of beacon B1: already in alert 3\n" + recorded("B1", ["P3"]))
  })
}

test "an open alert names its beacon's other alerts, and a closed one doesn't" with scenarios {
  with_tool(() => {
    write_file("early", early_file())
    write_file("late", line_of("E1", "P0", at(57, -9), at(59, 4), "08:00"))
    for command in ["ingest early", "close 1"] { set_up(command) }
    candidates = """
        candidate 57.000000, -9.000000 within 5000 m (pass P0)
        candidate 59.000000, 4.000000 within 5000 m (pass P0)

      """

    expect output_of("ingest late")
      == recorded("E1", ["P0"], 4)
        + "alert 4, beacon E1: open, ambiguous, 1 pass\n"
        + "  see also closed alert 1 of this beacon\n"
        + candidates
    expect output_of("close 4") == "alert 4, beacon E1: closed, ambiguous, 1 pass\n{candidates}"

    reopened = with_see_also(early_conflict_summary, 4)
    expect output_of("reopen 1") == reopened
    expect output_of("open") == reopened + early_unwarned_summary + early_moved_summary
  })
}

// With a `feed`, that beacon gets a pass, and a second one settles its alert.
type Turn = feed(Bool) | close(AlertNumber) | reopen(AlertNumber) | close_and_feed(Bool)
type AlertNumber = Int where 1 <= it <= 9
type Turns = List<Turn> where it.size <= 8

// `beacons` has each alert's beacon, in order of number.
fn expect_others_named(output: Str, beacons: [Text]) {
  lines = output.lines()
  var named = 0
  for index, shown in lines {
    ["alert", number, "beacon", _, "open,", ..] = shown.words().list() else continue
    id = number.trim_suffix(",").to_int() else panic("a heading has a number")
    others = List
      .filled_by(beacons.size, at => at + 1)
      .filter(other => other != id and beacons[other - 1] == beacons[id - 1])
    if others.is_empty() { continue }
    noun = if others.size == 1 { "alert" } else { "alerts" }
    numbers = others.map(other => "{other}").join(", ")
    expect lines[index + 1] == "  see also closed {noun} {numbers} of this beacon"
    named += 1
  }

  expect output.count("see also") == named
}

test "no command shows an open alert without its beacon's other alerts" (turns: Turns)
    with scenarios {
  with_two_alerts(() => {
    var beacons: List<Text> = ["B1", "B2"]
    for number, turn in turns {
      var commands = List<Text>()
      match turn {
        :close(id) => commands.push("close {id}")
        :reopen(id) => commands.push("reopen {id}")
        :feed(is_first) | :close_and_feed(is_first) => {
          beacon = if is_first { "B1" } else { "B2" }
          for index, owner in beacons {
            if owner == beacon and turn is :close_and_feed(_) { commands.push("close {index + 1}") }
          }

          write_file("next", line(beacon, "Q{number}", 1, 50 + number))
          commands.push("ingest next")
        }
      }

      for command in commands {
        output = run_command(command).stdout
        if output.contains("recorded in alert {beacons.size + 1}\n") {
          beacons.push(if output.contains("B1") { "B1" } else { "B2" })
        }

        expect_others_named(output, beacons)
      }
    }

    for command in ["open", "ambiguous"] { expect_others_named(output_of(command), beacons) }
    for id in 1..=beacons.size {
      for command in ["history {id}", "track {id}", "speed {id} 20"] {
        expect_others_named(run_command(command).stdout, beacons)
      }
    }
  })
}

test "a history has every closure and reopening among the passes, as recorded" with scenarios {
  with_two_alerts(() => {
    write_file("third", line("B1", "P3", 5, -30))
    for command in ["close 1", "close 1", "reopen 1", "reopen 1", "ingest second", "close 1"] {
      set_up(command)
      wait(1h)
    }

    move_clock(-10h)
    for command in ["reopen 1", "close 1", "reopen 1", "ingest third", "close 1"] {
      set_up(command)
      wait(1h)
    }

    power_loss()
    expect history_by_hour(1) == """
      alert 1, beacon B1: closed, settled, 3 passes
        pass P1 at 2027-01-07T09:15:00.000Z
          candidate 0.000000, 1.000000 within 5000 m
          candidate 0.000000, 10.000000 within 5000 m
        closed at 2027-03-01T09
        reopened at 2027-03-01T11
        pass P2 at 2027-01-07T09:15:00.000Z
          candidate 0.000000, 20.000000 within 5000 m
          candidate 0.000000, 1.000000 within 5000 m
        settled at 0.000000, 1.000000 within 5000 m (passes P1 and P2 agree)
        closed at 2027-03-01T14
        reopened at 2027-03-01T05
        closed at 2027-03-01T06
        reopened at 2027-03-01T07
        pass P3 at 2027-01-07T09:15:00.000Z
          candidate 0.000000, 5.000000 within 5000 m
          candidate 0.000000, -30.000000 within 5000 m
          conflicts with the settled position
        closed at 2027-03-01T09

      """
    expect not output_of("history 2").contains("closed")
  })
}

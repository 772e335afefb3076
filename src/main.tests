// These tests run the real main on a simulated machine. They cover the everyday commands and the
// exit codes, and test/ has a file for each other topic.
import system { FakeDisk, FakeEnv, FakeStdout }
import server/scenarios { CommandResult, run_command, start_command, wait, write_file }
import /test/helpers { as_closed, at, line, line_of, output_of, recorded, set_up }
import /test/samples { b1_ambiguous, b1_settled, b2_ambiguous, b3_ambiguous, with_two_alerts }

const readme: [u8] = embed "../README.md"
const examples = embed "../examples/"

// The file `first` opens alerts for B1 and B2, and `second` settles B1's and opens one for B3.
pub fn with_tool(scene: fn()) {
  scenarios.run(main, autostart: false, () => {
    write_file("first", line("B1", "P1", 1, 10) + line("B2", "P1", 30, 40))
    write_file("second", line("B1", "P2", 20, 1) + line("B3", "P2", 50, 60))
    scene()
  })
}

test "an ingest acknowledges each pass, and shows its alert" with scenarios {
  with_tool(() => {
    expect output_of("ingest first")
      == "pass P1 of beacon B1: recorded in alert 1\npass P1 of beacon B2: recorded in alert 2\n"
        + b1_ambiguous
        + b2_ambiguous
    expect run_command("ingest second") == CommandResult {
      stdout: "pass P2 of beacon B1: recorded in alert 1\npass P2 of beacon B3: recorded in alert 3\n"
        + b1_settled
        + b3_ambiguous,
    }
  })
}

test "the README's example prints what it says" with scenarios {
  with_tool(() => {
    for (name, contents) in examples { write_file("examples/{name}", contents) }
    var transcript = ""
    commands = ["ingest examples/first.jsonl", "ambiguous", "ingest examples/second.jsonl", "open"]
    for command in commands {
      transcript.add("\n    $ tmp/beacons {command}\n")
      for printed in output_of(command).lines() { transcript.add("    {printed}\n") }
    }

    expect readme.contains("\n{transcript}\n")
  })
}

// The earlier pass is the more precise, and every number differs, so none can stand in for another.
test "positions south and west keep their signs, even within a degree of zero" with scenarios {
  with_tool(() => {
    write_file(
      "south",
      line_of("B1", "P1", at(-7.25, 12, 6000), at(-0.5, -0.000001, 3000))
        + line_of("B1", "P2", at(-0.52, 0.01, 4000), at(-89.999999, -180, 7000)),
    )
    summary = """
      alert 1, beacon B1: open, settled, 2 passes
        settled at -0.500000, -0.000001 within 3000 m (passes P1 and P2 agree)

      """

    expect output_of("ingest south").ends_with(summary)
    expect output_of("open") == summary
    expect output_of("history 1") == """
      alert 1, beacon B1: open, settled, 2 passes
        pass P1 at 2027-01-07T09:15:00.000Z
          candidate -7.250000, 12.000000 within 6000 m
          candidate -0.500000, -0.000001 within 3000 m
        pass P2 at 2027-01-07T09:15:00.000Z
          candidate -0.520000, 0.010000 within 4000 m
          candidate -89.999999, -180.000000 within 7000 m
        settled at -0.500000, -0.000001 within 3000 m (passes P1 and P2 agree)

      """

    expect output_of("close 1") == as_closed(summary)
  })
}

test "a place that's written two ways settles an alert, even with no error" with scenarios {
  with_tool(() => {
    write_file(
      "zero",
      line_of("Z1", "P1", at(0, 180, 0), at(10, 0, 0), "09:00")
        + line_of("Z1", "P2", at(0, -180, 0), at(20, 0, 0), "10:00")
        + line_of("Z2", "P1", at(90, 0, 0), at(10, 0, 0), "09:00")
        + line_of("Z2", "P2", at(90, 50, 0), at(20, 0, 0), "10:00"),
    )
    expect output_of("ingest zero")
      == recorded("Z1", ["P1", "P2"]) + recorded("Z2", ["P1", "P2"], 2) + """
        alert 1, beacon Z1: open, settled, 2 passes
          settled at 0.000000, -180.000000 within 0 m (passes P1 and P2 agree)
        alert 2, beacon Z2: open, settled, 2 passes
          settled at 90.000000, 50.000000 within 0 m (passes P1 and P2 agree)

        """
  })
}

test "a repeat changes nothing, whatever its case or the order of its candidates" with scenarios {
  with_two_alerts(() => {
    write_file("again", each(line("B1", "P1", 1, 10), line("b1", "p1", 10, 1)))
    expect run_command("ingest again")
      == CommandResult { stdout: "pass P1 of beacon B1: already in alert 1\n{b1_ambiguous}" }
  })
}

test "a pass that comes again with other data is refused" with scenarios {
  with_two_alerts(() => {
    write_file("again", line("B1", "P1", 1, 20))
    expect run_command("ingest again") == CommandResult {
      exit_code: 1,
      stdout: b1_ambiguous,
      stderr: "beacons: pass P1 of beacon B1: alert 1 has it with other data, which stands\n",
    }
  })
}

test "a bad line or a missing file doesn't hold up the other passes" with scenarios {
  with_two_alerts(() => {
    write_file("mixed", line("B4", "P2", 181, 0) + line("B1", "P2", 20, 1))
    expect run_command("ingest missing mixed") == CommandResult {
      exit_code: 1,
      stdout: "pass P2 of beacon B1: recorded in alert 1\n{b1_settled}",
      stderr: "beacons: missing: no such file or folder\n"
        + "beacons: mixed:1: \"a.lon\": must be -180.0 to 180.0\n",
    }
  })
}

test "the open alerts and the ambiguous ones are listed" with scenarios {
  with_two_alerts(() => {
    set_up("ingest second")
    expect run_command("open") == CommandResult { stdout: b1_settled + b2_ambiguous + b3_ambiguous }
    expect run_command("ambiguous") == CommandResult { stdout: b2_ambiguous + b3_ambiguous }
  })
}

test "a closed alert leaves the lists, and only a new pass opens another" with scenarios {
  with_two_alerts(() => {
    expect run_command("close 1") == CommandResult { stdout: as_closed(b1_ambiguous) }
    expect output_of("open") == b2_ambiguous
    expect output_of("ambiguous") == b2_ambiguous

    set_up("close 2")
    expect output_of("ingest first").contains("B1: already in alert 1")
    expect run_command("open") == CommandResult { stdout: "no open alerts\n" }
    expect run_command("ambiguous") == CommandResult { stdout: "no ambiguous alerts\n" }
    expect output_of("ingest second").contains("alert 3, beacon B1: open, ambiguous")
  })
}

test "a history has each pass, the settlement and the first closure" with scenarios {
  with_two_alerts(() => {
    write_file("third", line("B1", "P3", 1, -30))
    set_up("ingest second third")
    closed = output_of("close 1")
    history = output_of("history 1")
    expect history.starts_with("""
      alert 1, beacon B1: closed, settled, 3 passes
        pass P1 at 2027-01-07T09:15:00.000Z
          candidate 0.000000, 1.000000 within 5000 m
          candidate 0.000000, 10.000000 within 5000 m
        pass P2 at 2027-01-07T09:15:00.000Z
          candidate 0.000000, 20.000000 within 5000 m
          candidate 0.000000, 1.000000 within 5000 m
        settled at 0.000000, 1.000000 within 5000 m (passes P1 and P2 agree)
        pass P3 at 2027-01-07T09:15:00.000Z
          candidate 0.000000, 1.000000 within 5000 m
          candidate 0.000000, -30.000000 within 5000 m
        closed at 2027-03-01T09:00:
      """)

    wait(1h)
    expect run_command("close 1") == CommandResult { stdout: closed }
    expect output_of("history 1") == history
  })
}

test "an alert that doesn't exist is refused" with scenarios {
  with_two_alerts(() => {
    expect run_command(each("history 3", "track 3", "speed 3 20", "close 3", "reopen 3"))
      == CommandResult { exit_code: 1, stderr: "beacons: there's no alert 3\n" }
  })
}

test "a folder with no store isn't taken for one with no alerts" with scenarios {
  with_tool(() => {
    expect run_command(
      each("open", "ambiguous", "history 1", "track 1", "speed 1 20", "close 1", "reopen 1")
    )
      == CommandResult {
        exit_code: 3,
        stderr: "beacons: data: no passes have been ingested into this folder\n",
      }
  })
}

test "an ingest in the wrong folder doesn't leave what looks like a quiet day" with scenarios {
  with_tool(() => {
    expect run_command("ingest missing").exit_code == 1
    expect run_command(
      each("open", "ambiguous", "history 1", "track 1", "speed 1 20", "close 1", "reopen 1")
    )
      == CommandResult {
        exit_code: 3,
        stderr: "beacons: data: no passes have been ingested into this folder\n",
      }
  })
}

test "--data chooses the folder" with scenarios {
  with_two_alerts(() => {
    expect output_of("--data north/alerts ingest second").contains("B1: open, ambiguous")
    expect output_of("ingest second").contains("B1: open, settled")
  })
}

test "a wrong command line exits with 2" with scenarios {
  with_tool(() => {
    expect run_command(each("", "ingest", "settle 1", "close 0", "history B1")).exit_code == 2
    expect run_command(each("reopen", "reopen 0", "reopen B1", "reopen 1 2")).exit_code == 2
    expect output_of("--help").contains("usage")
  })
}

test "a pass is synced to the log before its alert is printed"
    with Fs, Disk, FileInfo, FileControl = FakeDisk.new(),
      Stdout, Console = FakeStdout.new(),
      Env = FakeEnv { arguments: ["ingest", "in"] } {
  Fs.files["in"] = line("B1", "PASS-1", 1, 10).into_bytes()
  expect main() == 0
  expect Stdout.out.contains("alert 1, beacon B1")

  expect before Stdout.write_unbuffered(_, _) {
    any Disk.write_at(_, _, written) returned :done { written.contains("PASS-1") }
  }

  expect before Stdout.write_unbuffered(_, _) {
    after Disk.write_at(_, _, written) returned _ {
      not written.contains("PASS-1") or Disk.sync returned :done
    }
  }
}

test "a pass stays recorded if nobody reads its acknowledgment" with scenarios {
  with_two_alerts(() => {
    process = start_command("ingest second")
    process.close_output()
    expect process.wait_for_exit(1m) == 3
    expect output_of("open").starts_with(b1_settled)
  })
}

const tied_candidates = """
    candidate 57.000000, -9.000000 within 5000 m (pass P1)
    candidate 57.000000, -1.000000 within 5000 m (pass P1)
    candidate 57.010000, -9.000000 within 5000 m (pass P2)
    candidate 57.010000, -1.000000 within 5000 m (pass P2)

  """

// T1's two passes agree on both sides. The file also has a bad line, a blank one, a repeat, a pass
// with other data, a time zone and an unknown field.
test "a shift with an untidy file, a closure and two refusals" with scenarios {
  with_tool(() => {
    expect run_command("open") == CommandResult {
      exit_code: 3,
      stderr: "beacons: data: no passes have been ingested into this folder\n",
    }

    second_pass = line_of("T1", "P2", at(57.01, -9), at(57.01, -1), "10:40")
    write_file(
      "mixed",
      line_of("t1", "p1", at(57, -9), at(57, -1), "09:00")
        + line_of("V3", "P1", at(91, 0), at(0, 0), "09:00")
        + "\n"
        + second_pass
        + line_of("T1", "P1", at(57, -1), at(57, -9), "09:00")
        + line_of("T1", "P2", at(57.01, -9), at(50, -20), "10:40")
        + line_of("U2", "P1", at(-33.9, 151.2, 3000), at(-35, 160), "20:00")
          .replace(`Z",`, `+11:00","source":"ignored",`)
        + line_of("U2", "P2", at(-30, 140), at(-33.92, 151.2), "10:00"),
    )
    tied = "alert 1, beacon T1: open, ambiguous, 2 passes\n{tied_candidates}"
    expect run_command("ingest mixed") == CommandResult {
      exit_code: 1,
      stdout: recorded("T1", ["P1", "P2"])
        + "pass P1 of beacon T1: already in alert 1\n"
        + recorded("U2", ["P1", "P2"], 2)
        + tied
        + """
          alert 2, beacon U2: open, settled, 2 passes
            settled at -33.900000, 151.200000 within 3000 m (passes P1 and P2 agree)
            last seen at -33.920000, 151.200000 within 5000 m (pass P2 at 2027-01-07T10:00:00.000Z)

          """,
      stderr: "beacons: mixed:2: \"a.lat\": must be -90.0 to 90.0\n"
        + "beacons: pass P2 of beacon T1: alert 1 has it with other data, which stands\n",
    }

    expect output_of("ambiguous") == tied
    expect output_of("history 2") == """
      alert 2, beacon U2: open, settled, 2 passes
        pass P1 at 2027-01-07T09:00:00.000Z
          candidate -33.900000, 151.200000 within 3000 m
          candidate -35.000000, 160.000000 within 5000 m
        pass P2 at 2027-01-07T10:00:00.000Z
          candidate -30.000000, 140.000000 within 5000 m
          candidate -33.920000, 151.200000 within 5000 m
        settled at -33.900000, 151.200000 within 3000 m (passes P1 and P2 agree)

      """

    expect output_of("close 1") == as_closed(tied)
    expect run_command("speed 1 20")
      == CommandResult { exit_code: 1, stderr: "beacons: alert 1 is closed\n" }

    write_file("after", second_pass + line_of("T1", "P3", at(57, -9), at(55, -20), "12:00"))
    expect output_of("ingest after")
      == "pass P2 of beacon T1: already in alert 1\n"
        + recorded("T1", ["P3"], 3)
        + as_closed(tied)
        + """
          alert 3, beacon T1: open, ambiguous, 1 pass
            see also closed alert 1 of this beacon
            candidate 57.000000, -9.000000 within 5000 m (pass P3)
            candidate 55.000000, -20.000000 within 5000 m (pass P3)

          """
    expect run_command("reopen 1") == CommandResult {
      exit_code: 1,
      stderr: "beacons: alert 1 can't be reopened, since beacon T1 already has alert 3 open\n",
    }
  })
}

// Kills, power cuts, full disks and damaged files.
import server/scenarios {
  CommandResult, check_all_or_nothing, main_host, power_loss, read_file_bytes, run_command,
  set_disk_fault, write_file,
}
import /src/main { with_tool }
import ./helpers { at, line, line_of, output_of, set_up }
import ./samples {
  b1_ambiguous, b1_settled, b2_ambiguous, b3_ambiguous, fleet_file, followed_vessel_summary,
  with_moving_beacons, with_two_alerts,
}

test "whatever fails, an ingest records all of its passes once, or none" with scenarios {
  with_two_alerts(() => check_all_or_nothing("ingest second", reads: ["open", "history 1"]))
}

test "whatever fails, an alert is closed or left as it was" with scenarios {
  with_two_alerts(() => check_all_or_nothing("close 1", reads: ["open"]))
}

test "whatever fails, an alert is reopened or left as it was" with scenarios {
  with_two_alerts(() => {
    set_up("close 1")
    check_all_or_nothing("reopen 1", reads: ["open"])
  })
}

test "whatever fails, a speed is set or left as it was" with scenarios {
  with_tool(() => {
    write_file("fleet", fleet_file())
    set_up("ingest fleet")
    check_all_or_nothing("speed 1 20", reads: ["track 1", "open"])
  })
}

// Ingests one pass for each of the beacons B1, B2 and so on, with a command for each. The
// fifth record ends just short of a disk sector's end, where the log doesn't mark its own. The next
// change then starts by copying the log to its other file.
fn ingest_one_by_one(count: Int) {
  for number in 1..=count {
    write_file("next", line_of("B{number}", "P1", at(57, -9), at(57, -1), "09:00"))
    set_up("ingest next")
  }
}

// After a crash the log is copied back, which leaves the same records in different bytes.
test "whatever fails, a change that has to copy the log is made or left out" with scenarios {
  with_tool(() => {
    ingest_one_by_one(5)
    check_all_or_nothing("close 1", reads: ["open"], ignored_files: [
      "data/alerts.0", "data/alerts.1",
    ])
  })
}

test "a speed that any command has shown survives a power cut" with scenarios {
  with_moving_beacons(() => {
    first_answer = simulate(() => run_command("speed 2 20"))
    next_answer = if each(true, false) { run_command("track 2").stdout } else { "" }
    power_loss()
    if (first_answer.stdout + next_answer).contains("last seen") {
      expect output_of("track 2").starts_with("{followed_vessel_summary}track at up to 20 kn\n")
    }
  })
}

test "an acknowledged reopening survives a power cut, and is recorded once" with scenarios {
  with_two_alerts(() => {
    set_up("close 1")
    first_answer = simulate(() => run_command("reopen 1"))
    next_answer = if each(true, false) { run_command("reopen 1").stdout } else { "" }
    power_loss()
    if (first_answer.stdout + next_answer).contains("alert 1") {
      expect output_of("open") == b1_ambiguous + b2_ambiguous
    }

    expect output_of("reopen 1") == b1_ambiguous
    history = output_of("history 1")
    expect history.count("  closed at ") == 1 and history.count("  reopened at ") == 1
  })
}

test "whatever fails in the very first ingest, running it again finishes it" with scenarios {
  with_tool(() => {
    printed = simulate(() => run_command("ingest first")).stdout
    power_loss()
    if not printed.is_empty() { expect output_of("open") == b1_ambiguous + b2_ambiguous }

    set_up("ingest first")
    power_loss()
    expect output_of("open") == b1_ambiguous + b2_ambiguous
  })
}

// A killed ingest can leave a pass in the log that isn't synced, for the next command to find.
test "an alert that any command printed as settled comes back settled" with scenarios {
  with_two_alerts(() => {
    first_answer = simulate(() => run_command("ingest second"))
    next_answer = run_command(each("open", "history 1", "ingest first"))
    power_loss()
    was_settled = (first_answer.stdout + next_answer.stdout).contains("settled at")
    expect output_of("open")
      == if was_settled {
        b1_settled + b2_ambiguous + b3_ambiguous
      } else {
        b1_ambiguous + b2_ambiguous
      }
  })
}

test "with no space left, a pass isn't acknowledged and the alerts can be read" with scenarios {
  with_two_alerts(() => {
    write_file("many", List.filled_by(100, i => line("X{i}", "P1", 1, 10)).join(""))
    main_host().edit_disk((edit disk) => disk.free_bytes = 0)
    refused = run_command("ingest many")
    expect refused.exit_code == 3 and refused.stdout.is_empty()
    expect output_of("open") == b1_ambiguous + b2_ambiguous
  })
}

test "while the disk refuses every write, nothing is acknowledged" with scenarios {
  with_two_alerts(() => {
    set_disk_fault(:full)
    for command in ["ingest second", "ingest first"] {
      refused = run_command(command)
      expect refused.exit_code == 3 and refused.stdout.is_empty()
      expect run_command("open") == CommandResult { stdout: b1_ambiguous + b2_ambiguous }
    }

    set_disk_fault(:ok)
    expect output_of("open") == b1_ambiguous + b2_ambiguous
  })
}

test "on a full disk after a crash, nothing is printed that might not last" with scenarios {
  with_two_alerts(() => {
    _ = simulate(() => run_command("ingest second"))
    set_disk_fault(:full, optional: true)
    shown = run_command("open")
    set_disk_fault(:ok)
    power_loss()
    restarted = output_of("open")
    if shown.stdout.contains("settled at") { expect restarted == shown.stdout }
  })
}

test "damage after a crash drops no pass that was then acknowledged" with scenarios {
  with_two_alerts(() => {
    if simulate(() => run_command("ingest second")).exit_code != 0 { set_up("ingest second") }

    power_loss()
    for file in ["data/alerts.0", "data/alerts.1"] {
      log = read_file_bytes(file) else panic("the log is there")
      write_file(file, log.replace("B3", "C3"))
    }

    expect run_command("open").stderr.contains("damaged")
  })
}

test "damage to an acknowledged pass is reported" with scenarios {
  with_two_alerts(() => {
    set_up("ingest second")
    var log = read_file_bytes("data/alerts.0") else panic("the log is there")
    index = log.find_bytes(each("B2", "B3")) else panic("the log names each beacon")
    log[index] = 'C'
    write_file("data/alerts.0", log)

    answer = run_command("open")
    expect answer.exit_code == 3 and answer.stdout.is_empty() and answer.stderr.contains("damaged")
  })
}

test "damage to the newest record is refused by every command, until it's undone" with scenarios {
  with_tool(() => {
    count = each(4, 5, 6)
    ingest_one_by_one(count)
    file = if count == 6 { "data/alerts.1" } else { "data/alerts.0" }
    sound = read_file_bytes(file) else panic("the log is there")
    write_file(file, sound.replace("B{count}", "C{count}"))
    for command in ["open", "ingest first", "history 1", "close 1", "open"] {
      answer = run_command(command)
      expect answer.exit_code == 3 and answer.stdout.is_empty()
      expect answer.stderr.contains("damaged")
    }

    write_file(file, sound)
    expect output_of("open").count(": open, ") == count
  })
}

// The 47th record ends as the fifth does.
test "on a full disk, the alerts can be read after any number of ingests" with scenarios {
  with_tool(() => {
    count = each(46, 47, 48)
    ingest_one_by_one(count)
    set_disk_fault(:full, optional: true)
    expect output_of("open").count(": open, ") == count
    expect output_of("ambiguous").count(": open, ") == count
    expect output_of("history {count}").starts_with("alert {count}, beacon B{count}: open, ")
    expect run_command("track 1").stderr == "beacons: alert 1 is ambiguous, so it has no track\n"
  })
}

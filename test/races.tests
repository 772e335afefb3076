// Commands that run at the same time.
import io
import server/scenarios { check_concurrent, main_host, start_command, wait, write_file }
import /src/main { with_tool }
import ./helpers { at, history_by_hour, line, line_of, set_up }
import ./samples { with_moving_beacons, with_two_alerts }

table Concurrent | arguments: Str {
  ingest         | "ingest second"
  close          | "close 1"
  open           | "open"
}

test "two commands at once act as if one ran after the other" (
  first: Concurrent,
  second: Concurrent,
) with scenarios {
  with_two_alerts(() => check_concurrent(first.arguments, second.arguments, reads: ["open"]))
}

test "a speed and another command at once act as if one ran after the other" with scenarios {
  with_moving_beacons(() => {
    write_file("next", line_of("V2", "P5", at(1.04, 0), at(9, 9), "13:10"))
    other = each("speed 2 30", "close 2", "ingest next", "track 2")
    check_concurrent("speed 2 20", other, reads: ["track 2"])
  })
}

// Alerts 1 and 3 are both B1's, and the pass in `third` would open another.
test "a reopening and another command at once act as if one ran after the other" with scenarios {
  with_two_alerts(() => {
    for command in ["close 1", "ingest second", "close 3"] { set_up(command) }
    write_file("third", line("B1", "P3", 1, 30))
    other = each("reopen 1", "reopen 3", "close 1", "ingest third")
    check_concurrent("reopen 1", other, reads: ["open"])
  })
}

// Otherwise an alert could seem to have been reopened before it was closed, or watched while it
// wasn't.
test "a command that waits for its turn records the time when it gets it" with scenarios {
  with_two_alerts(() => {
    for command in ["close 1", "reopen 1"] {
      process = main_host().run_function(() => {
        _turn = io.lock("data/")
        waiting = start_command(command)
        wait(1h)
        waiting
      })

      expect process.wait_for_exit(1m) == 0
    }

    expect history_by_hour(1).ends_with("  closed at 2027-03-01T10\n  reopened at 2027-03-01T11\n")
  })
}

test "two ingests at once create one store" with scenarios {
  with_tool(() => check_concurrent("ingest first", "ingest second", reads: ["open"]))
}

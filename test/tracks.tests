// What the commands say about a beacon that moves, and how its top speed changes that.
import server/scenarios { CommandResult, power_loss, run_command, write_file }
import ./helpers { as_closed, at, line, line_of, output_of, set_up }
import ./samples {
  b1_ambiguous, b1_settled, date_line_summary, followed_vessel_summary, lone_pass_summary,
  lost_vessel_summary, raft_summary, raft_track, with_moving_beacons, with_two_alerts,
}

test "a summary says where the beacon was last seen, and if it seems to have moved" with scenarios {
  with_moving_beacons(() => {
    expect output_of("open")
      == raft_summary + lost_vessel_summary + date_line_summary + lone_pass_summary
    expect output_of("ambiguous") == lone_pass_summary
    expect output_of("close 1") == as_closed(raft_summary)
  })
}

// P8 is unclear, is too coarse, is out of reach, or is from before the first point.
test "one conflict that isn't a point of the track brings back the full warning" with scenarios {
  with_moving_beacons(() => {
    write_file(
      "stray",
      each(
        line_of("R1", "P8", at(57, -9.6), at(57.1, -9.5), "16:00"),
        line_of("R1", "P8", at(57, -9.7, 22_000), at(50, 0), "16:00"),
        line_of("R1", "P8", at(57, -12), at(50, 0), "16:00"),
        line_of("R1", "P8", at(57, -8.8), at(50, 0), "08:00"),
      ),
    )
    [_, _, _, warning, _, _, last_seen] =
      output_of("ingest stray").lines() else panic("the warning has three lines")
    expect warning == "  warning: this position conflicts with 3 of 6 later passes"
    expect raft_summary.ends_with("{last_seen}\n")
  })
}

test "a track lists each pass that was taken and the drift, even once it's closed" with scenarios {
  with_moving_beacons(() => {
    expect run_command("track 1") == CommandResult { stdout: raft_summary + raft_track }
    set_up("close 1")
    expect output_of("track 1") == as_closed(raft_summary) + raft_track
  })
}

test "a track whose ends agree shows no drift" with scenarios {
  with_moving_beacons(() => {
    expect output_of("track 3") == date_line_summary + """
      track at up to 10 kn
        pass P1 at 2027-01-07T09:00:00.000Z: -40.000000, 179.990000 within 2000 m
        pass P10 at 2027-01-07T11:00:00.000Z: -40.010000, 179.980000 within 5000 m
        pass P9 at 2027-01-07T11:00:00.000Z: -40.000000, -179.970000 within 5000 m
        pass P11 at 2027-01-07T12:00:00.000Z: out of reach
        no drift shown

      """
  })
}

test "a track with one point shows no drift" with scenarios {
  with_two_alerts(() => {
    set_up("ingest second")
    expect output_of("track 1") == b1_settled + """
      track at up to 10 kn
        pass P2 at 2027-01-07T09:15:00.000Z: 0.000000, 1.000000 within 5000 m
        no drift shown

      """
  })
}

test "an ambiguous alert has no track" with scenarios {
  with_moving_beacons(() => {
    expect run_command("track 4") == CommandResult {
      exit_code: 1,
      stderr: "beacons: alert 4 is ambiguous, so it has no track\n",
    }
  })
}

test "the whole track follows a new top speed, and no other alert's does" with scenarios {
  with_moving_beacons(() => {
    expect run_command("speed 2 20") == CommandResult { stdout: followed_vessel_summary }
    power_loss()
    expect output_of("track 2") == followed_vessel_summary + """
      track at up to 20 kn
        pass P2 at 2027-01-07T09:10:00.000Z: 0.040000, 0.000000 within 5000 m
        pass P3 at 2027-01-07T11:10:00.000Z: 0.540000, 0.000000 within 5000 m
        pass P4 at 2027-01-07T12:10:00.000Z: 0.790000, -0.004000 within 5000 m
        drift 15.0 kn toward 0 degrees

      """

    expect output_of("track 1") == raft_summary + raft_track

    // At 0 knots both later passes are out of reach, and at 999 they're unclear.
    expect output_of(each("speed 2 0", "speed 2 999")) == lost_vessel_summary
  })
}

test "a speed is a whole number from 0 to 999" with scenarios {
  with_moving_beacons(() => {
    refused =
      run_command("speed 2 {each("1000", "-1", "20.5", "20.0", "2e1", "fast", "", "20 20")}")
    expect refused.exit_code == 2 and refused.stdout.is_empty()
    expect output_of("track 2").contains("track at up to 10 kn\n")
  })
}

test "an ambiguous alert keeps its speed for when it settles" with scenarios {
  with_two_alerts(() => {
    expect run_command("speed 1 35") == CommandResult { stdout: b1_ambiguous }
    set_up("ingest second")
    expect output_of("track 1").starts_with("{b1_settled}track at up to 35 kn\n")
  })
}

test "a closed alert keeps its speed, and the beacon's next alert starts at 10 knots"
    with scenarios {
  with_moving_beacons(() => {
    set_up("speed 2 20")
    set_up("close 2")
    expect run_command("speed 2 30")
      == CommandResult { exit_code: 1, stderr: "beacons: alert 2 is closed\n" }
    expect output_of("track 2").contains("track at up to 20 kn\n")

    write_file("again", line("V2", "P5", 1, 10) + line("V2", "P6", 1, 20))
    set_up("ingest again")
    expect output_of("track 5").contains("track at up to 10 kn\n")
  })
}

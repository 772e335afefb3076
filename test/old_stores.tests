// Folders that earlier versions wrote, which are in old_stores/. Never make one of them again.
import server/scenarios { CommandResult, main_host, run_command, write_file }
import /src/main { with_tool }
import ./helpers { output_of, set_up, with_see_also }
import ./samples {
  early_conflict_summary, early_moved_summary, early_unwarned_summary, mirror_history,
  mirror_summary, raft_summary, raft_track,
}

// Runs the scene with these files in the folder `data`.
fn with_old_store(files: [(Str, [u8])], scene: fn()) {
  with_tool(() => {
    for (name, contents) in files { write_file("data/{name}", contents) }
    scene()
  })
}

// Today's rule would break alert 1's tie the other way. Alert 2's candidates agree by 3 cm, so a
// distance that grew would refuse the log.
const first_version = embed "old_stores/first_version/"

test "a store that an earlier version wrote comes back as it was" with scenarios {
  with_old_store(first_version, () => {
    expect run_command("open") == CommandResult {
      stdout: """
        alert 1, beacon B1: open, settled, 2 passes
          settled at 57.000000, -9.000000 within 20000 m (passes P1 and P2 agree)
        alert 2, beacon B2: open, settled, 2 passes
          settled at 60.000000, 0.010000 within 256 m (passes P1 and P2 agree)

        """,
    }

    expect output_of("history 3") == """
      alert 3, beacon B3: closed, ambiguous, 1 pass
        pass P1 at 2027-01-07T09:15:00.000Z
          candidate -33.900000, 151.200000 within 5000 m
          candidate -35.000000, 160.000000 within 5000 m
        closed at 2027-01-07T11:37:06.461246Z

      """
  })
}

test "a store that an earlier version wrote can be read with no room for a tally" with scenarios {
  with_old_store(first_version, () => {
    main_host().edit_disk((edit disk) => disk.free_bytes = 0)
    expect output_of("open").count(": open, settled") == 2
  })
}

test "an alert that an earlier version closed can be reopened" with scenarios {
  with_old_store(first_version, () => {
    closed = output_of("history 3")
    expect output_of("reopen 3") == output_of("ambiguous")
    expect output_of("history 3")
      .starts_with(closed.replace(": closed", ": open") + "  reopened at 2027-03-01T09:00:")
  })
}

const before_warnings = embed "old_stores/before_warnings/"

test "an alert that an earlier version recorded gets its warning" with scenarios {
  with_old_store(before_warnings, () => {
    expect run_command("open") == CommandResult { stdout: mirror_summary }
    expect run_command("history 1") == CommandResult { stdout: mirror_history }
  })
}

const before_tracks = embed "old_stores/before_tracks/"

test "an alert that an earlier version recorded gets its track" with scenarios {
  with_old_store(before_tracks, () => {
    expect run_command("open") == CommandResult { stdout: raft_summary }
    expect run_command("track 1") == CommandResult { stdout: raft_summary + raft_track }
    set_up("speed 1 3")
    expect output_of("track 1").contains("track at up to 3 kn\n")
  })
}

// This version also had no "see also", and no warning for a pass that's fed early.
const before_tally = embed "old_stores/before_tally/"

test "alerts that an earlier version recorded get the newer warnings and lines" with scenarios {
  with_old_store(before_tally, () => {
    expect run_command("open") == CommandResult {
      stdout: with_see_also(early_conflict_summary, 4)
        + early_unwarned_summary
        + early_moved_summary,
    }
  })
}

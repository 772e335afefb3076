// The beacons that several files of tests use, and what the commands print about them.
import server/scenarios { write_file }
import /src/main { with_tool }
import ./helpers { at, line_of, output_of, recorded, set_up }

// Runs the scene after `first` has been ingested.
pub fn with_two_alerts(scene: fn()) {
  with_tool(() => {
    set_up("ingest first")
    scene()
  })
}

pub const b1_ambiguous = """
  alert 1, beacon B1: open, ambiguous, 1 pass
    candidate 0.000000, 1.000000 within 5000 m (pass P1)
    candidate 0.000000, 10.000000 within 5000 m (pass P1)

  """

pub const b1_settled = """
  alert 1, beacon B1: open, settled, 2 passes
    settled at 0.000000, 1.000000 within 5000 m (passes P1 and P2 agree)

  """

pub const b2_ambiguous = """
  alert 2, beacon B2: open, ambiguous, 1 pass
    candidate 0.000000, 30.000000 within 5000 m (pass P1)
    candidate 0.000000, 40.000000 within 5000 m (pass P1)

  """

pub const b3_ambiguous = """
  alert 3, beacon B3: open, ambiguous, 1 pass
    candidate 0.000000, 50.000000 within 5000 m (pass P2)
    candidate 0.000000, 60.000000 within 5000 m (pass P2)

  """

// The first two passes agree only at their mirrors, and the others put the beacon 500 km west.
pub const mirror_summary = """
  alert 1, beacon X1: open, settled, 4 passes
    settled at 57.000000, -1.050000 within 5000 m (passes P1 and P2 agree)
    warning: this position conflicts with 2 of 2 later passes
    candidate 59.000000, 4.000000 within 5000 m (pass P4)
    candidate 57.000000, -9.340000 within 5000 m (pass P4)

  """

pub const mirror_history = """
  alert 1, beacon X1: open, settled, 4 passes
    pass P1 at 2027-01-07T09:00:00.000Z
      candidate 57.000000, -9.000000 within 5000 m
      candidate 57.000000, -1.000000 within 5000 m
    pass P2 at 2027-01-07T10:00:00.000Z
      candidate 57.000000, -9.300000 within 5000 m
      candidate 57.000000, -1.050000 within 5000 m
    settled at 57.000000, -1.050000 within 5000 m (passes P1 and P2 agree)
    pass P3 at 2027-01-07T11:00:00.000Z
      candidate 57.000000, -9.320000 within 5000 m
      candidate 55.000000, -20.000000 within 5000 m
      conflicts with the settled position
    pass P4 at 2027-01-07T12:00:00.000Z
      candidate 59.000000, 4.000000 within 5000 m
      candidate 57.000000, -9.340000 within 5000 m
      conflicts with the settled position

  """

// Each beacon's P2 is fed last, and agrees with its P1. E2's other passes are no later than P2, and
// E3 has drifted by the time of its P3.
pub fn early_file() -> Text {
  line_of("E1", "P1", at(57, -9), at(57, -1), "09:00")
    + line_of("E1", "P3", at(57, -12), at(59, 4), "11:00")
    + line_of("E1", "P2", at(57, -9), at(50, -1), "10:00")
    + line_of("E2", "P1", at(57, -9), at(57, -1), "09:00")
    + line_of("E2", "P3", at(57, -12), at(59, 4), "10:00")
    + line_of("E2", "P4", at(54, -12), at(52, 4), "09:30")
    + line_of("E2", "P2", at(57, -9), at(50, -1), "10:00")
    + line_of("E3", "P3", at(57, -9.4), at(59, 4), "15:00")
    + line_of("E3", "P1", at(57, -9), at(57, -1), "09:00")
    + line_of("E3", "P2", at(57, -9), at(50, -1), "10:00")
}

pub const early_conflict_summary = """
  alert 1, beacon E1: open, settled, 3 passes
    settled at 57.000000, -9.000000 within 5000 m (passes P1 and P2 agree)
    warning: this position conflicts with 1 of 1 later pass
    candidate 57.000000, -12.000000 within 5000 m (pass P3)
    candidate 59.000000, 4.000000 within 5000 m (pass P3)

  """

pub const early_unwarned_summary = """
  alert 2, beacon E2: open, settled, 4 passes
    settled at 57.000000, -9.000000 within 5000 m (passes P1 and P2 agree)

  """

pub const early_moved_summary = """
  alert 3, beacon E3: open, settled, 3 passes
    settled at 57.000000, -9.000000 within 5000 m (passes P1 and P2 agree)
    warning: the beacon seems to have moved
    last seen at 57.000000, -9.400000 within 5000 m (pass P3 at 2027-01-07T15:00:00.000Z)

  """

// A raft drifts west at 2 knots. P7 is fed out of turn.
pub fn raft_file() -> Text {
  line_of("R1", "P1", at(57, -9, 4000), at(58, 3, 4000), "09:00")
    + line_of("R1", "P2", at(55, -20, 4000), at(57, -9.06, 4000), "10:00")
    + line_of("R1", "P3", at(57, -9.12, 4000), at(57.1, -9.3, 4000), "11:00")
    + line_of("R1", "P7", at(57.02, -9.36, 3000), at(60, -2, 3000), "15:00")
    + line_of("R1", "P4", at(57.01, -9.18, 4000), at(54, 1, 4000), "12:00")
    + line_of("R1", "P5", at(57, -9.25, 30_000), at(59, -18, 30_000), "13:00")
    + line_of("R1", "P6", at(56, -15, 4000), at(57.01, -9.3, 4000), "14:00")
}

pub const raft_summary = """
  alert 1, beacon R1: open, settled, 7 passes
    settled at 57.000000, -9.060000 within 4000 m (passes P1 and P2 agree)
    warning: the beacon seems to have moved
    last seen at 57.020000, -9.360000 within 3000 m (pass P7 at 2027-01-07T15:00:00.000Z)

  """

pub const raft_track = """
  track at up to 10 kn
    pass P2 at 2027-01-07T10:00:00.000Z: 57.000000, -9.060000 within 4000 m
    pass P3 at 2027-01-07T11:00:00.000Z: unclear
    pass P4 at 2027-01-07T12:00:00.000Z: 57.010000, -9.180000 within 4000 m
    pass P5 at 2027-01-07T13:00:00.000Z: too coarse
    pass P6 at 2027-01-07T14:00:00.000Z: 57.010000, -9.300000 within 4000 m
    pass P7 at 2027-01-07T15:00:00.000Z: 57.020000, -9.360000 within 3000 m
    drift 2.0 kn toward 277 degrees

  """

// V2 is a vessel going north at 15 knots. S3 lies by the date line, and has two passes at one time,
// one from before its first point and one far away. A4 is ambiguous.
pub fn fleet_file() -> Text {
  line_of("V2", "P1", at(0, 0), at(0, 10), "09:00")
    + line_of("V2", "P2", at(0.04, 0), at(5, -8), "09:10")
    + line_of("V2", "P3", at(0.54, 0), at(-6, 7), "11:10")
    + line_of("V2", "P4", at(3, 9), at(0.79, -0.004), "12:10")
    + line_of("S3", "P1", at(-40, 179.99, 2000), at(-42, 170, 2000), "09:00")
    + line_of("S3", "P9", at(-40, -179.97), at(-35, -170), "11:00")
    + line_of("S3", "P10", at(-45, 172), at(-40.01, 179.98), "11:00")
    + line_of("S3", "P0", at(-40, 179.5), at(-30, 160), "08:00")
    + line_of("S3", "P11", at(-41, 179.99), at(-38, -172), "12:00")
    + line_of("A4", "P1", at(10, 10), at(10, 20), "09:00")
}

pub const lost_vessel_summary = """
  alert 2, beacon V2: open, settled, 4 passes
    settled at 0.040000, 0.000000 within 5000 m (passes P1 and P2 agree)
    warning: this position conflicts with 2 of 2 later passes
    candidate 3.000000, 9.000000 within 5000 m (pass P4)
    candidate 0.790000, -0.004000 within 5000 m (pass P4)

  """

pub const followed_vessel_summary = """
  alert 2, beacon V2: open, settled, 4 passes
    settled at 0.040000, 0.000000 within 5000 m (passes P1 and P2 agree)
    warning: the beacon seems to have moved
    last seen at 0.790000, -0.004000 within 5000 m (pass P4 at 2027-01-07T12:10:00.000Z)

  """

pub const date_line_summary = """
  alert 3, beacon S3: open, settled, 5 passes
    settled at -40.000000, 179.990000 within 2000 m (passes P1 and P9 agree)
    warning: this position conflicts with 2 of 3 later passes
    candidate -41.000000, 179.990000 within 5000 m (pass P11)
    candidate -38.000000, -172.000000 within 5000 m (pass P11)
    last seen at -40.000000, -179.970000 within 5000 m (pass P9 at 2027-01-07T11:00:00.000Z)

  """

pub const lone_pass_summary = """
  alert 4, beacon A4: open, ambiguous, 1 pass
    candidate 10.000000, 10.000000 within 5000 m (pass P1)
    candidate 10.000000, 20.000000 within 5000 m (pass P1)

  """

// Runs the scene after the raft and the fleet have been ingested.
pub fn with_moving_beacons(scene: fn()) {
  with_tool(() => {
    write_file("raft", raft_file())
    write_file("fleet", fleet_file())
    expect output_of("ingest raft")
      == recorded("R1", ["P1", "P2", "P3", "P7", "P4", "P5", "P6"]) + raft_summary
    expect output_of("ingest fleet")
      == recorded("V2", ["P1", "P2", "P3", "P4"], 2)
        + recorded("S3", ["P1", "P9", "P10", "P0", "P11"], 3)
        + recorded("A4", ["P1"], 4)
        + lost_vessel_summary
        + date_line_summary
        + lone_pass_summary
    scene()
  })
}

# Beacon Alert Merger

Each satellite pass gives two candidate positions for a distress beacon: the true one and its mirror.
`beacons` groups passes into an alert for each beacon, and keeps every candidate until a later pass
shows which is real. The alerts are kept in a folder, and survive a power cut.

## Running it

    stet build -o tmp/beacons

    tmp/beacons ingest examples/first.jsonl    # opens alert 1, with two candidates
    tmp/beacons ambiguous                      # lists the open alerts that aren't settled
    tmp/beacons ingest examples/second.jsonl   # settles it
    tmp/beacons open                           # lists the open alerts
    tmp/beacons history 1                      # shows each pass of alert 1
    tmp/beacons close 1                        # once a rescue team has it

There, `open` prints:

    alert 1, beacon ADCD0228C500401: open, settled, 2 passes
      settled at 57.538000, -9.161000 within 4000 m (passes S11-48213 and S13-30977 agree)

The alerts are in ./data, or in the folder that `--data FOLDER` names. Commands that run at once
take turns. A pass is acknowledged once `ingest` prints it. If an ingest is cut short, run it again.

The exit code is 1 if a line, a file, a pass or an alert number was refused, 2 for a wrong command
line, and 3 if the store or the output failed.

## Pass files

A file has one JSON object on each line, for one pass over one beacon. Spread out, that's:

    {"beacon": "ADCD0228C500401", "pass": "S11-48213", "time": "2027-01-07T09:15:00Z",
     "a": {"lat": 57.512, "lon": -9.204, "radius_m": 5000},
     "b": {"lat": 58.93, "lon": 3.871, "radius_m": 5000}}

`pass` names the pass, as its satellite and orbit do. It and `beacon` are printable ASCII with no
spaces, in either case. Angles are in degrees, and radii in whole meters. A bad line or an unreadable
file is reported, and the other passes are still recorded.

## When an alert is settled

Two candidates *agree* if they lie within the sum of their radii. A new pass settles an alert when
one of its candidates agrees with one from an earlier pass, and the position is the one with the
smaller radius. But the alert stays ambiguous if both sides of the new pass agree with earlier
candidates, and an earlier pass doesn't count if the new one agrees with both of its sides. A pass
whose own candidates agree, as they do near the ground track, has just one side.

## What's proved, and what's tested

Proved, of the alerts that the program holds:
- A settled alert has two different passes with candidates that agree, and its position is one of
  those two.
- A new pass does settle an ambiguous alert if it agrees with an earlier pass in one place, its mirror
  agrees with no earlier candidate, and it doesn't agree with that pass's mirror.
- If each pass has a true candidate that's clear of its mirror, and the true ones agree, the position
  is never a mirror, wherever the mirrors fall.
- One beacon never has two open alerts, and no pass is recorded twice.
- No change drops a pass, moves a settled position, alters a closed alert or touches another
  beacon's alert.
- Every record that's written to the log decodes to what was written.

Those take the test of whether two candidates agree as given. It, and the distance that it uses, are
only tested. So are:
- that a pass is synced before it's printed, that an ingest is kept whole or not at all through a
  kill, a power cut or a failing disk, and that every alert comes back as it was;
- that feeding a pass again leaves the output unchanged, and that commands take turns;
- reading pass files, passes near the ground track, choosing among several pairs that agree, and all
  that's printed.

At each start, every change in the log is checked against the rules, and a damaged log is refused.

## Layout

src/geometry has distances, src/alerts the rules, and src/store the log. The files directly in src/
are the command.

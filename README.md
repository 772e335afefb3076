# Beacon Alert Merger

`beacons` is a command for the duty officer at a rescue coordination center. Each time a satellite
passes over a distress beacon, it reports two candidate positions: the true one, and its mirror across
the satellite's ground track. The program gathers each beacon's passes into an *alert*, and keeps every
candidate until two passes agree on where the beacon is. The alerts are kept in a folder, and survive a
power cut.

## Running it

Build the program with `stet build -o tmp/beacons`, from the top of this project. Then feed it a pass,
which opens an alert with two candidates. A second pass agrees with just one of them, and so settles it.

    $ tmp/beacons ingest examples/first.jsonl
    pass S11-48213 of beacon ADCD0228C500401: recorded in alert 1
    alert 1, beacon ADCD0228C500401: open, ambiguous, 1 pass
      candidate 57.512000, -9.204000 within 5000 m (pass S11-48213)
      candidate 58.930000, 3.871000 within 5000 m (pass S11-48213)

    $ tmp/beacons ambiguous
    alert 1, beacon ADCD0228C500401: open, ambiguous, 1 pass
      candidate 57.512000, -9.204000 within 5000 m (pass S11-48213)
      candidate 58.930000, 3.871000 within 5000 m (pass S11-48213)

    $ tmp/beacons ingest examples/second.jsonl
    pass S13-30977 of beacon ADCD0228C500401: recorded in alert 1
    alert 1, beacon ADCD0228C500401: open, settled, 2 passes
      settled at 57.538000, -9.161000 within 4000 m (passes S11-48213 and S13-30977 agree)

    $ tmp/beacons open
    alert 1, beacon ADCD0228C500401: open, settled, 2 passes
      settled at 57.538000, -9.161000 within 4000 m (passes S11-48213 and S13-30977 agree)

| Command | What it does |
|-|-|
| `ingest FILE...` | It records the passes in these files, and shows their alerts. |
| `open` | It lists the open alerts. |
| `ambiguous` | It lists the open alerts that aren't settled. |
| `history ALERT` | It shows each of an alert's passes, closures and reopenings, in the order recorded. |
| `track ALERT` | It follows a settled alert's beacon from pass to pass, and gives its drift. |
| `speed ALERT KNOTS` | It sets the top speed for an open alert's track, from 0 to 999. The default is 10. |
| `close ALERT` | It closes an alert, once a rescue team has taken it over. |
| `reopen ALERT` | It makes a closed alert open again, unless its beacon has another that's open. |

The alerts are in ./data, or in the folder that `--data FOLDER` names. Commands that run at once take
turns. A change is *acknowledged*, and safely on disk, once its command prints it.

The exit code is 1 if a line, a file, a pass or an alert was refused, 2 for a wrong command line, and 3
if the folder or the output failed. A command that exits with 3 or is cut short may still have recorded
its change, and it's safe to run it again. If an acknowledged change is damaged or missing, every command
exits with 3 and leaves the folder as it is. Restore the whole folder from a backup then.

## Pass files

A file has one JSON object on each line, for one pass over one beacon. Here is one, spread out:

    {"beacon": "ADCD0228C500401", "pass": "S11-48213", "time": "2027-01-07T09:15:00Z",
     "a": {"lat": 57.512, "lon": -9.204, "radius_m": 5000},
     "b": {"lat": 58.93, "lon": 3.871, "radius_m": 5000}}

The names of the beacon and the pass are printable ASCII with no spaces, in either case. Angles are in
degrees, and error radii in whole meters. A bad line or an unreadable file is reported, and the other
passes are still recorded.

## Reading an alert

Two candidates *agree* if they lie within the sum of their radii. An alert is **ambiguous** until
candidates from two passes agree in a way that tells the true side from the mirror. It's then
**settled** at the more precise of the two, and that position never moves. These lines say more:

- **`warning: this position conflicts with …`** counts the *later passes* that have no candidate that
  agrees with the position, and gives the candidates of the last of those to be fed. A pass is a later
  one if it was fed after the alert settled, or was observed after both of the passes that agree.
- **`warning: the beacon seems to have moved`** takes its place if every such pass is on the alert's
  *track*. A track starts at the settled position, and gains a point from a pass if the beacon could
  have reached just one of its candidates at the top speed. `track` calls the other passes `out of
  reach`, `unclear` if both candidates are in reach, or `too coarse` if the radius is too wide.
- **`last seen at …`** gives the track's last point, once it has more than one.
- **`see also closed alert …`** names the beacon's other alerts, so that you can read their `history`.

NOTES.md has the exact rules.

## Limits

- No warning isn't a confirmation, since a coarse pass or a mirror alone can agree.
- A warning can't say for certain whether the position was wrong or the beacon has moved. A drifting
  beacon can get "conflicts with", even when `last seen` is right.
- A coarse position can hide precise later passes, which its track calls `unclear`.
- A track trusts the passes' times and the top speed, so a wrong position can look like a move. After a
  long gap, `last seen` can be a mirror, and only `history` shows the other candidate.
- Passes never expire, so a very old one can settle an alert at a mirror.
- A beacon that's too fast ever to settle has no track.
- A beacon's alerts are never merged. If a new pass has opened another since a closure, you can keep that
  one, or close it and reopen the older. Its passes then don't settle the older alert, warn of its
  position or join its track.
- Each pass of a beacon needs one name, which is never used again for that beacon. A new pass under an
  old name is refused and opens no alert, and one pass under two names counts as two.
- An ingest into a mistyped folder starts a new store there, with no message.
- A folder's path can't end in `/.`.
- Officers who share a folder must share an account, since only the one that created a store may read
  or write its files.
- An unfinished copy of the folder can lose alerts with no warning.
- On a full disk the alerts can still be read, unless a crash or a disk error cut the last change short.
- A folder that an earlier version wrote has no *tally*, the file that counts its changes, so run `open`
  once when you upgrade. Until a command finds room to make one, the folder may be unreadable on a full
  disk. Damage to its newest change, or a file that was cut short, can also lose alerts until then,
  sometimes with no message.

## What's proved, and what's only tested

These are proved:
- A settled position is one of two candidates that agree, from different passes, and it never moves.
- A new pass does settle an ambiguous alert if just one of its candidates agrees with just one of an
  earlier pass's, unless some earlier candidate agrees only with its other one.
- If the true candidates of the two passes that settle an alert agree, the position is one of them, or
  else a mirror that agrees with its own pass's true candidate. With wide radii, such a mirror can be
  hundreds of kilometers away. **If the true candidates don't agree, as when the beacon has moved, an
  alert can settle at any mirror that happens to agree.**
- An ingest that succeeds has recorded each new pass that it read, and a repeat changes nothing.
- A beacon never has two open alerts. No command drops a pass or the record of a closure, and only
  `reopen` alters a closed alert.
- `open` and `ambiguous` leave out no alert that belongs on their lists. A settled alert is listed with
  its position, and with a warning just when a later pass conflicts.
- While the beacon stays in reach, no point of its track after the first is a mirror. **If it outruns
  its top speed, or the alert settled at a mirror, a track can follow mirrors.**
- If the disk keeps what it says it has saved, a change is saved before it's printed, and a restart
  brings back every alert exactly as it was.

These are only tested:
- Distances and drift are right all over the globe. Whether candidates agree or are in reach rests on
  that.
- An alert waits when different earlier passes speak for different sides of a new one.
- The folder comes through kills, power cuts, full disks and commands that run at once. Damage is
  reported, and folders from earlier versions still open.
- Pass files and the command line are read correctly, and a command succeeds when the disk works, with
  the right exit code.
- The rest of the output is right, including how positions are written, an ambiguous alert's candidates,
  the numbers in a warning, and what `ingest`, `history` and `track` list.

Every command also checks the folder as it starts, and refuses it if a saved change can't be read or
breaks a rule, or if there are fewer than the tally counts.

## Layout

src/geometry has distances, and src/alerts has the rules, with a plain model of them for the proofs.
src/store keeps the alerts on disk. The files directly in src/ are the command, and report.stet has its
text. Each module's tests are beside it. test/ has tests of the whole command by topic, and folders that
earlier versions wrote. Before you commit, run `stet prove` and `stet test --scripts`.

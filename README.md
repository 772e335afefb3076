# Beacon Alert Merger

Each satellite pass gives two candidate positions for a distress beacon: the true one and its mirror.
`beacons` groups passes into an alert for each beacon, and keeps every candidate until a later pass
shows which is real. The alerts are kept in a folder, and survive a power cut.

## Running it

    stet build -o tmp/beacons

    tmp/beacons ingest examples/first.jsonl    # opens alert 1, with two candidates
    tmp/beacons ambiguous                      # lists the open alerts that aren't settled
    tmp/beacons ingest examples/second.jsonl   # settles it
    tmp/beacons open                           # lists the open alerts
    tmp/beacons history 1                      # shows each pass of alert 1
    tmp/beacons track 1                        # follows its beacon from the settled position
    tmp/beacons speed 1 20                     # lets that track move at up to 20 knots
    tmp/beacons close 1                        # once a rescue team has it
    tmp/beacons reopen 1                       # if that was a mistake, or they hand it back

There, `open` prints:

    alert 1, beacon ADCD0228C500401: open, settled, 2 passes
      settled at 57.538000, -9.161000 within 4000 m (passes S11-48213 and S13-30977 agree)

The alerts are in ./data, or in the folder that `--data FOLDER` names. Commands that run at once
take turns. A pass is acknowledged once `ingest` prints it. If an ingest is cut short, run it again.

The exit code is 1 if a line, a file, a pass or an alert number was refused, 2 for a wrong command
line, and 3 if the store or the output failed.

## Pass files

A file has one JSON object on each line, for one pass over one beacon. Spread out, that's:

    {"beacon": "ADCD0228C500401", "pass": "S11-48213", "time": "2027-01-07T09:15:00Z",
     "a": {"lat": 57.512, "lon": -9.204, "radius_m": 5000},
     "b": {"lat": 58.93, "lon": 3.871, "radius_m": 5000}}

`pass` names the pass, as its satellite and orbit do. It and `beacon` are printable ASCII with no
spaces, in either case. Angles are in degrees, and radii in whole meters. A bad line or an unreadable
file is reported, and the other passes are still recorded.

## When an alert is settled

Two candidates *agree* if they lie within the sum of their radii. A new pass settles an alert when
one of its candidates agrees with one from an earlier pass, and the position is the one with the
smaller radius. There are two exceptions:
- Two passes don't settle an alert between them if one agrees with both sides of the other.
- The alert stays ambiguous if each side of the new pass has an earlier candidate that agrees with
  that side alone. A candidate so wide that it fits both sides counts for neither.

A pass whose own candidates agree, as they do near the ground track, has just one side. NOTES.md says
which pair wins if several agree.

## When later passes conflict

A settled position never moves, so the alert warns you if the passes go on to say otherwise. Its
*later passes* are those that were fed after the one that settled it, and any fed earlier whose time is
later than those of both passes that agree. An equal time isn't later. One *conflicts* if neither of its
candidates agrees with the position. Then the alert's summary shows how many conflict, and the
candidates of the last of those to be fed:

    alert 1, beacon X1: open, settled, 4 passes
      settled at 57.000000, -1.050000 within 5000 m (passes P1 and P2 agree)
      warning: this position conflicts with 2 of 2 later passes
      candidate 59.000000, 4.000000 within 5000 m (pass P4)
      candidate 57.000000, -9.340000 within 5000 m (pass P4)

`history` marks each pass that conflicts. The alert is still settled, so it stays off `ambiguous`, and
the exit code doesn't change. A pass that agrees afterwards doesn't remove the warning.

## When a beacon moves

A settled alert has a *track*. Its first point is the settled position, at the time of the pass that
gave that candidate. It takes every pass with a later time, whenever it was fed, in order of time and
then of name.

A pass's *allowance* is the alert's top speed times the time since the track's last point so far. A
candidate is *in reach* if it's no further from that point than their two radii plus the allowance.
The pass is:
- `out of reach` if neither candidate is in reach,
- `unclear` if both are, even if they agree,
- `too coarse` if just one is, but its radius is more than that point's radius plus the allowance,
- otherwise the next point, at the candidate in reach.

Once a track has a second point, the alert's summary ends with its last. If some passes conflict, and
all of those are points of the track, the warning is one line. `track` prints the summary of an open
or closed alert, and then the track:

    alert 1, beacon R1: open, settled, 7 passes
      settled at 57.000000, -9.060000 within 4000 m (passes P1 and P2 agree)
      warning: the beacon seems to have moved
      last seen at 57.020000, -9.360000 within 3000 m (pass P7 at 2027-01-07T15:00:00.000Z)
    track at up to 10 kn
      pass P2 at 2027-01-07T10:00:00.000Z: 57.000000, -9.060000 within 4000 m
      pass P3 at 2027-01-07T11:00:00.000Z: unclear
      pass P4 at 2027-01-07T12:00:00.000Z: 57.010000, -9.180000 within 4000 m
      pass P5 at 2027-01-07T13:00:00.000Z: too coarse
      pass P6 at 2027-01-07T14:00:00.000Z: 57.010000, -9.300000 within 4000 m
      pass P7 at 2027-01-07T15:00:00.000Z: 57.020000, -9.360000 within 3000 m
      drift 2.0 kn toward 277 degrees

Drift is from the first point to the last, with the great circle's starting bearing. If those points
agree, or there's only one, the line is `no drift shown`. `track` refuses an ambiguous alert.

An alert's top speed starts at 10 knots. `speed` sets another, a whole number from 0 to 999, and the
whole track follows it. It's acknowledged once the summary is printed. An ambiguous alert can be given
one, but a closed alert can't.

## Reopening an alert

`reopen` makes a closed alert open again, with its number, passes, settled position, warning, top
speed and track. It's acknowledged once the summary is printed. From then on the alert is like any
other open one, and its beacon's new passes can settle it against those from before the closure.
Reopening an open alert prints its summary, and records nothing.

A beacon never has two open alerts. So if a new pass has opened another since the closure, `reopen`
is refused and names that one. You can simply keep the newer alert. To go back to the older, close the
newer and then reopen the older. That takes the newer passes off `open`, since alerts are never merged.

Wherever an open alert is shown, its second line names its beacon's other alerts, if it has any, so that
you can look at their `history`. A closed alert has no such line.

    alert 1, beacon E1: open, settled, 3 passes
      see also closed alert 4 of this beacon

`history` shows when nobody was watching. It has every closure and reopening among the passes, in the
order that they were recorded:

      closed at 2027-01-07T14:22:10.277673Z
      reopened at 2027-01-07T14:25:41.031552Z

## When the disk goes wrong

The folder holds a *log*, with a *record* of what each command changed, and a *tally* of those records,
in alerts.tally. A change is acknowledged once both are on disk. A command that exits with 3 may still
have recorded its change, and it's safe to run again.

If an acknowledged record is damaged or cut off, every command exits with 3 and leaves the folder as it
is. Restore the whole folder from a backup, since a newer tally refuses an older log.

On a full disk, `open`, `ambiguous`, `history` and `track` still work, unless a crash or a disk error
cut the last change short.

## Limits

- Each pass of a beacon needs one name, never used again for that beacon. A new pass under an old name
  is refused and opens no alert, and one pass under two names counts as two.
- A folder that an earlier version wrote gets its tally from the next command that finds room for it,
  so run `open` once when you upgrade. Until then a full disk can stop it being read, and damage to its
  newest record or a log that was cut short can lose alerts, sometimes with no message.
- An unfinished copy of the folder can lose alerts with no warning.
- Officers who share a folder must share an account, since only the one that created a store may read
  or write its files.
- An ingest into a mistyped folder starts a new store there, with no message.
- A folder's path can't end in `/.`.
- No warning isn't a confirmation, since a coarse pass or a mirror alone can agree.
- A warning can't say for certain whether the position was wrong or the beacon has moved. A drifting
  beacon can get "conflicts with", even when `last seen` is right.
- A coarse position can hide precise later passes, which its track calls `unclear`.
- After a long gap, `last seen` can be a mirror, and only `history` shows the other candidate.
- Passes never expire, so a very old one can settle an alert at a mirror.
- A track trusts the passes' times and the top speed, so after a long gap a wrong position can look
  like a move.
- A beacon too fast ever to settle has no track.
- A beacon's alerts are never merged. Passes that went to another while one was closed don't settle
  the reopened one, warn of its position or join its track.

## What's proved, and what's tested

Proved, of settling:
- A settled alert has two different passes with candidates that agree, and its position is one of
  those two candidates.
- A new pass does settle an ambiguous alert if just one of its candidates agrees with just one of an
  earlier pass's. The exception is when some earlier candidate agrees with the new pass's other
  candidate alone.
- If the true candidates of the two passes that settle an alert agree, the position is one of them, or
  else a mirror that agrees with its own pass's true candidate. With wide radii, such a mirror can be
  hundreds of kilometers away. **If the true candidates don't agree, as when the beacon has moved, an
  alert can settle at any mirror that happens to agree.** Those two passes can't show that.
- No pair that could settle the alert has a smaller radius, and a tie goes to the pass that was fed
  first. Swapping `a` and `b` in any pass doesn't change the settlement.

Proved, of the alerts:
- One beacon never has two open alerts, and never has two passes of the same name.
- No change drops a pass or the record of a closure, moves a settled position or touches another
  beacon's alert. Nothing but `reopen` alters a closed alert.
- An ingest that succeeds has recorded each new pass that it read, and settled what the rule says.
  If they were all repeats, it changes no alert and adds no record. A closure closes just the
  alert that was named.
- `speed` sets the top speed of just the open alert that was named, and changes nothing else. No top
  speed affects whether or where an alert settles.
- `reopen` opens just the alert that was named, keeps the times of the closure and the reopening, and
  changes nothing else. It records nothing if the alert is unknown, or its beacon has an open alert.

Every command starts by *replaying* the log's records. Proved, of the log and the output:
- A command adds at most one record, and never one that a replay would refuse.
- A command works out its answer from exactly the alerts that the log's records lead to. Apart from
  help, nothing goes to standard output until the log has accepted the command's record.
- `ingest`, `speed`, `close` and `reopen` succeed only once the tally counts every record, and it's never
  given one that the log hasn't accepted. No command succeeds with fewer records than the tally gave.
- If the tally counts every record, `open`, `ambiguous`, `history` and `track` neither add to the log nor
  save the tally. That they write nothing at all is only tested.
- A restart that gets the same records has every alert exactly as it was, with its top speed and its
  track. Records that were added since can't take away a pass, a settlement, or a closure or reopening
  from an alert's past.
- `open` and `ambiguous` leave out no alert that belongs on their lists, and a settled alert is listed
  with its position. Neither succeeds in a folder that has never had an alert.
- `history` skips none of the times that an alert was closed. That it prints both the closure and the
  reopening for each, with the right times and in the right place among the passes, is only tested.

Proved, of warnings:
- The summary of a settled alert, which `open`, `track`, `speed`, `close` and `reopen` print, has a
  warning under its position if a later pass conflicts, whatever the track and the top speed. If none
  does, nothing follows the position but where the beacon was last seen.
- That warning says the beacon seems to have moved just when every conflicting pass is a point of the
  track.
- `history` has at least one mark if a later pass conflicts.
- No pass, closure, reopening, speed or restart takes a conflict away.

Proved, of a beacon's other alerts:
- An open alert's summary and its history have a `see also` line under the first line if its beacon has
  other alerts. Otherwise, or if the alert is closed, the heading has just its first line. That the line
  gives the right numbers is only tested.

Proved, of tracks:
- A track starts at the settled position, at its pass's time. It takes just the passes with later
  times, in order, and judges each by the rule above, whichever candidate is `a`.
- Each point after the first is in reach of the one before, while its mirror isn't.
- If each pass's true candidate is in reach, no point after the first is a mirror. **If the beacon
  outruns its top speed, or the alert settled at a mirror, a track can follow mirrors.**
- A summary gives the last point's position as last seen just when the track has a second point.

The proofs stop at these, which are only tested:
- **Distances,** and so whether two candidates agree or one is in reach. The tests cover the whole
  globe, with the poles and the date line. Which pair wins a tie within the same two passes is only
  tested too.
- **Drift,** and that a beacon within its top speed and its radii stays in reach.
- **That an alert waits** when different earlier passes speak for different sides of the new one.
- **The disk.** The proofs take it that the log syncs a record before accepting it, and hands each one
  to the next replay once, in order, and that a tally reads back as it was saved. Tests try that with
  kills, power cuts, full and failing disks, damaged bytes, commands that run at once, and stores that
  earlier versions wrote.
- **That a command succeeds** when the disk works, prints its answer and has the right exit code.
- **Reading** the command line and pass files, and keeping their passes in order.
- **The rest of the text:**
  - a summary's first line, with the alert's number, its beacon, and whether it's open or settled
  - how a position is written, an ambiguous alert's candidates, a warning's numbers and candidates,
    and the pass and time of a last sighting
  - which passes `history` marks and all else in it, and all that `track` prints after the summary
  - refusals, all that `ingest` prints, and that a list has nothing extra

Checked at run time: each replay refuses the log if a record can't be read or breaks a rule, or if it
has fewer records than the tally. It's proved that it accepts all other records.

## Layout

src/geometry has distances, src/alerts the rules, and src/store the log and its tally. The files
directly in src/ are the command. src/alerts/model.stet says what each change means, for the proofs.
test/ has tests of the whole command, with stores that earlier versions wrote in test/old_stores.

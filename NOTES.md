# Notes

## Open questions
- Should a folder that an earlier version wrote be read on a full disk, even if its log can't be shown to
  be safe? Until it has a tally, a log that ended normally can look just like one whose last sync failed.
  Rule 6 wins for now, so the command fails until the disk has room.

## Rules that must always hold
1. An alert is settled only when candidates from two different passes lie within the sum of their
   error radii, and its position is one of those two.
2. If the true candidates of the two passes that settle an alert agree, a rescue team is never sent
   to the mirror, even if the mirrors agree too. This is about the settled position, and not a `last
   seen` line, which can give a mirror if a beacon outruns its top speed. It stops in two places:
   - If the true candidates disagree, as when the beacon has moved or a radius is too small, a mirror
     that happens to agree can settle the alert. Only a later pass can show that.
   - Near the ground track, where a pass's own two candidates agree, the position may be either one.
3. Feeding the same pass twice changes no alert, even after its alert has been closed.
4. One beacon never has two open alerts at once.
5. A power cut never loses an acknowledged pass, closure, reopening or speed, and never records one
   twice.
6. After a restart every alert is exactly as it was, and so is its track. One that was printed as
   settled comes back settled, at the same position.
7. Which of a pass's candidates is `a` and which is `b` never decides whether or where an alert
   settles, or where its track goes. They're only listed in that order.
8. A settled position is never shown without a warning when a later pass conflicts, and never has one
   when none does. In `history`, the warning is the mark on each such pass.
9. A warning never moves or unsettles a position, and is the same after a restart.
10. A track never guesses between a pass's candidates: each point after the first is in reach of the
    one before, while its mirror isn't.
11. No track or speed changes whether or where an alert settles, or leaves a conflict without a
    warning.
12. Reopening loses no pass and no record of a closure, and never moves a settled position.
13. Nothing but `reopen` alters a closed alert.
14. A damaged byte never silently drops an acknowledged change, and a crash never needs repair by hand.
15. An open alert is never shown without naming its beacon's other alerts.

## Other rules
- For settling, "later" means fed later. Tracks and warnings also go by the passes' times, to the
  microsecond. Passes never expire.
- Distances are great circles on a sphere of the Earth's mean radius, within about 0.5% of the true
  ones. Angles are rounded to six places. Candidates exactly the sum of their radii apart agree.
- A place at a pole or on the date line is no distance from itself, however it's written. It's shown as
  its pass wrote it, and a pass that comes again with another spelling has other data.
- A coarse pass may delay precise ones. Take one at (57, -9) and (57, -1) within 200 km, and two
  within 5 km that agree only at (57, -9), with mirrors at (58, -1) and (56, -1). The alert waits for
  a pass whose mirror is clear of the coarse one's.
- Two passes with one side each do settle an alert, however far apart each one's candidates are.
- Of several pairs that could settle an alert, the one with the smallest radius wins. If a pair's
  radii are equal, the position is the later pass's candidate.
- If pairs tie for the smallest radius, the earlier pass that was fed first wins. Among its pairs the
  closest wins, to the meter, then the one whose position is furthest south, and then furthest west.
- A settled position stays even if a later pass is a hundred times as precise.
- A beacon's passes are the same if their names are, whatever their times. If one comes again with
  other data, the first report stands and the officer is told, even years after the alert was closed.
  One that comes again with its candidates swapped is a plain repeat.
- A new pass that's fed while all of its beacon's alerts are closed opens a new alert, even if it was
  observed before the closure.
- Any of a beacon's alerts can be reopened while the rest are closed, and not only its latest. New
  passes then go to the reopened one, and a repeat stays in the alert that has it.
- A repeat or a refused pass isn't a later pass, so it never counts toward a warning. A warning's
  numbers have commas from 1,000 up, as the count of passes above it does.
- A track can take passes that were fed before the alert settled, and the one that settled it. It
  takes none that has exactly the time of its first point.
- A track is worked out afresh each time, so a pass that arrives late, or a new speed, can take points
  off it. Either warning can then turn into the other.
- A beacon that went away and came back seems to have moved, and has no drift shown.
- At a pole, a bearing is taken as if from just short of it, on the longitude that the pass gave.
- A top speed belongs to one alert. A closed alert keeps its own, and the beacon's next alert starts
  at 10 knots.
- A speed may have a sign or leading zeros, as `+5` and `007` do, but no decimal point.
- Once a speed has been set or an alert reopened in a folder, a version that lacks that command refuses
  to open it.
- Names are shown in upper case. Blank lines and unknown fields in a pass file are ignored.
- Alerts are numbered from 1 as they open, and listed in that order. A number is never reused, and is
  written with no commas. A `see also` line has all of its numbers, however many there are.
- An ambiguous alert can be closed. Closing a closed alert or reopening an open one succeeds, and
  records nothing.
- `history` has every closure and reopening among the passes, in the order that they were recorded,
  even if the clock was set back in between. Each has the time when its command got its turn at the
  folder.
- Every command but `ingest` fails until a pass has been recorded in the folder, so that a mistyped
  folder doesn't look like a quiet day.
- `open`, `ambiguous`, `history` and `track` write to the folder only if the tally doesn't count every
  record, as after a crash. They then fail if the log can't be made safe, until the disk has room or
  the folder is copied to another. The other commands always write, even if they record nothing.
- A record that a crash tore is dropped with one message, and its part is kept in alerts.torn.
- A tally that's missing or damaged is made again from the log, with no message.
- Nothing is ever erased, and each command replays the whole log. For a million passes that takes
  about a second and 700 MB of memory, and a second or two more if they're all on one track.

# Notes

## Rules that must always hold
1. An alert is settled only when candidates from two different passes lie within the sum of their
   error radii, and its position is one of those two.
2. If the true candidates of the two passes that settle an alert agree, a rescue team is never sent
   to the mirror, even if the mirrors agree too. This is about the settled position, and not a `last
   seen` line, which can give a mirror if a beacon outruns its top speed. It stops in two places:
   - If the true candidates disagree, as when the beacon has moved or a radius is too small, a mirror
     that happens to agree can settle the alert. Only a later pass can show that.
   - Near the ground track, where a pass's own two candidates agree, the position may be either one.
3. Feeding the same pass twice changes no alert, even after its alert has been closed.
4. One beacon never has two open alerts at once, and an open alert is never shown without naming its
   beacon's other alerts.
5. After a restart, a crash or a power cut, every alert is exactly as it was acknowledged, with its
   warning and its track, and needs no repair by hand. No change is lost or recorded twice, and an alert
   that any command printed as settled comes back settled there. A damaged byte never silently drops an
   acknowledged change.
6. Which of a pass's candidates is `a` and which is `b` never decides whether or where an alert
   settles, or where its track goes. They're only listed in that order.
7. A settled position is shown with a warning just when a later pass conflicts, whatever the track and
   the top speed. In `history`, the warning is the mark on each such pass. No warning, track or speed
   changes whether or where an alert is settled.
8. A track never guesses between a pass's candidates: each point after the first is in reach of the
   one before, while its mirror isn't.
9. Nothing but `reopen` alters a closed alert, and that loses no pass and no record of a closure, and
   never moves a settled position.

## Other rules

### Passes
- Names are shown in upper case. Blank lines and unknown fields in a pass file are ignored. Angles are
  rounded to six places, and times count to the microsecond.
- A beacon's passes are the same if their names are, whatever their times. If one comes again with
  other data, the first report stands and the officer is told, even years after the alert was closed.
  One that comes again with its candidates swapped is a plain repeat. Neither is a later pass.
- Distances are great circles on a sphere of the Earth's mean radius, within about 0.5% of the true
  ones. Candidates exactly the sum of their radii apart agree.
- A place at a pole or on the date line is no distance from itself, however it's written. It's shown as
  its pass wrote it, and a pass that comes again with another spelling has other data.

### Settling
- A new pass settles an alert when one of its candidates agrees with one from a pass that was fed
  earlier, whatever their times. There are two exceptions:
  - Two passes don't settle an alert between them if one agrees with both sides of the other.
  - The alert stays ambiguous if each side of the new pass has an earlier candidate that agrees with
    that side alone. A candidate so wide that it fits both sides counts for neither.
- A pass whose own candidates agree, as they do near the ground track, has just one side, however far
  apart they are.
- A coarse pass may delay precise ones. Take one at (57, -9) and (57, -1) within 200 km, and two
  within 5 km that agree only at (57, -9), with mirrors at (58, -1) and (56, -1). The alert waits for
  a pass whose mirror is clear of the coarse one's.
- Of several pairs that could settle an alert, the one with the smallest radius wins. If a pair's
  radii are equal, the position is the settling pass's candidate.
- If pairs tie for the smallest radius, the earlier pass that was fed first wins. Among its pairs the
  closest wins, to the meter, then the one whose position is furthest south, and then furthest west.

### Warnings and tracks
- A pass that was fed before the alert settled isn't a later one if its time only equals that of the
  newer of the two that agree.
- An alert with a warning is still settled, so it stays off `ambiguous`, and the exit code doesn't
  change. A pass that agrees afterwards doesn't remove the warning.
- A track's first point has the time of the pass that gave that candidate. It takes every pass that was
  observed after that, whenever it was fed, in order of time and then of name.
- A pass's *allowance* is the top speed times the time since the track's last point so far. A candidate
  is *in reach* if it's no further from that point than their two radii plus the allowance. A pass is
  `unclear` if both are in reach, even if they agree. It's `too coarse` if just one is, but its radius is
  more than that point's radius plus the allowance.
- A track is worked out afresh each time, so a pass that arrives late, or a new speed, can take points
  off it. Either warning can then turn into the other.
- `track` prints the summary of an open or closed alert and then its track, and refuses an ambiguous one.
- Drift is from the first point to the last, with the great circle's starting bearing. If those points
  agree, or there's only one, the line is `no drift shown`. At a pole, a bearing is taken as if from just
  short of it, on the longitude that the pass gave.
- A speed may have a sign or leading zeros, as `+5` and `007` do, but no decimal point. It belongs to
  one alert, even an ambiguous one, so the beacon's next alert starts at 10 knots.

### Opening and closing
- Alerts are numbered from 1 as they open, and listed in that order. A number is never reused, and is
  written with no commas, while a count of passes has them from 1,000 up.
- The `see also` line is an open alert's second, and has all of the numbers, however many there are. A
  closed alert has no such line.
- A new pass that's fed while all of its beacon's alerts are closed opens a new alert, even if it was
  observed before the closure.
- An ambiguous alert can be closed. Closing a closed alert or reopening an open one prints its summary,
  and records nothing.
- Any of a beacon's alerts can be reopened while the rest are closed, and not only its latest. A
  refusal names the one that's open. A reopened alert is as it was, with its top speed. New passes go to
  it and can settle it against those from before, while a repeat stays in the alert that has it.
- A closure or a reopening has the time when its command got its turn at the folder. `history` keeps
  them in the order that they were recorded, even if the clock was set back in between.

### The folder
- The folder holds a *log*, with a *record* of what each command changed, and a tally of those records in
  alerts.tally. A change is acknowledged once both are on disk, so a newer tally refuses an older log.
- Every command but `ingest` fails until a pass has been recorded in the folder, so that a mistyped
  folder doesn't look like a quiet day.
- `open`, `ambiguous`, `history` and `track` write to the folder only if the tally doesn't count every
  record, as after a crash. They then fail if the log can't be made safe, until the disk has room or
  the folder is copied to another. The other commands always write, even if they record nothing.
- A record that a crash tore is dropped with one message, and its part is kept in alerts.torn.
- A tally that's missing or damaged is made again from the log, with no message.
- Once a speed has been set or an alert reopened in a folder, a version that lacks that command refuses
  to open it.
- Nothing is ever erased, and each command replays the whole log. For a million passes that takes
  about a second and 700 MB of memory, and a second or two more if they're all on one track.

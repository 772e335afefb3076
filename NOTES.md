# Notes

## Open questions
- **What if the mirrors agree too?** SPEC.md settles an alert "only when" two candidates agree, but
  two passes on nearly the same ground track agree about both sides. Settling then would send a team
  to the mirror half of the time, so the alert stays ambiguous until a pass tells the sides apart.
- **May precise passes overrule a coarse one?** Take a pass at (57, -9) and (57, -1) within 200 km,
  and two within 5 km that agree only at (57, -9), with mirrors at (58, -1) and (56, -1). The alert
  waits for a pass whose mirror is clear of the coarse one's. Ignoring a pass that agrees on both
  sides would settle it sooner, but would also settle a drifting beacon at its mirror.
- **Should two passes with one side each settle an alert?** Take a pass at (57, -9) within 300 km and
  (57, -1) within 250 km, and one at (57, -9) and (57, -2) within 300 km. Each pass's own candidates
  agree, so the alert settles at (57, -1), which is 480 km from the other side. It could wait instead
  when the sides are further apart than some limit.
- **What makes two passes the same?** SPEC.md gives no file format. Here each pass has a name, such
  as its satellite and orbit, and a beacon's passes are the same if their names are. If one comes
  again with other data, the first report stands and the officer is told. That holds even years after
  the alert was closed, so a name that's used again opens no alert. Should the time count too? And one
  pass under two names counts as two, so near the ground track it can settle an alert by itself.
- **May a settled position move?** Here it never does. Later passes join the alert's history, even
  if the beacon has drifted away, or they're a hundred times as precise.
- **What of a pass that arrives after its alert was closed?** It opens a new alert, even if it was
  observed before the closure, since a spare alert is safer than a missed one.
- **Should alerts be shown when the log can't be made safe?** That happens on a disk that refuses
  every write, or that's full just after a crash. SPEC.md says that what was printed as settled comes
  back settled, so even a listing fails then, until the disk works or the folder is copied to another.
- **Should a log that was cut short be refused?** After an unfinished copy it looks like one after a
  power cut, so every record past the cut is lost, and a settled alert can come back ambiguous. There's
  one warning if the cut is inside a record, whose part is kept in alerts.torn, and none if it's
  between two. Refusing it would take a count that's kept outside the log, and a second sync.

## Rules that must always hold
1. An alert is settled only when candidates from two different passes lie within the sum of their
   error radii, and its position is one of those two.
2. If the true candidates of the two passes that settle an alert agree, a rescue team is never sent
   to the mirror, even if the mirrors agree too. This stops in two places:
   - If the true candidates disagree, as when the beacon has moved or a radius is too small, a mirror
     that happens to agree can settle the alert. Only a later pass can show that.
   - Near the ground track, where a pass's own two candidates agree, the position may be either one.
3. Feeding the same pass twice changes no alert, even after its alert has been closed.
4. One beacon never has two open alerts at once.
5. A power cut never loses an acknowledged pass or closure, and never records one twice.
6. After a restart every alert is exactly as it was. One that was printed as settled comes back
   settled, at the same position.
7. Which of a pass's candidates is `a` and which is `b` never decides whether or where an alert
   settles. They're only listed in that order.
8. A settled position is never shown without a sign of it when a later pass conflicts, and never
   carries a warning when none does.
9. A warning never moves or unsettles a position, and is the same after a restart.

## Other rules
- "Later" means fed later. A pass's time is only shown, and passes never expire.
- Distances are great circles on a sphere of the Earth's mean radius, within about 0.5% of the true
  ones. Angles are rounded to six places. Candidates exactly the sum of their radii apart agree.
- Of several pairs that could settle an alert, the one with the smallest radius wins. If a pair's
  radii are equal, the position is the later pass's candidate.
- If pairs tie for the smallest radius, the earlier pass that was fed first wins. Among its pairs the
  closest wins, to the meter, then the one whose position is furthest south, and then furthest west.
- A pass that comes again with its candidates swapped is a plain repeat.
- A repeat or a refused pass isn't a later pass, so it never counts toward a warning. A warning's
  numbers have commas from 1,000 up, as the count of passes above it does.
- Names are shown in upper case. Blank lines and unknown fields in a pass file are ignored.
- Alerts are numbered from 1 as they open, and listed in that order. A number is never reused.
- An ambiguous alert can be closed. Closing an alert again succeeds, and keeps the first time.
- Every command but `ingest` fails until a pass has been recorded in the folder, so that a mistyped
  folder doesn't look like a quiet day. Every command needs to be able to write to the folder.
- Nothing is ever erased, and each command replays the whole log. For a million passes that takes
  about a second and 700 MB of memory.
- Only the account that created a store may read or write its files.

# Notes

## Open questions
- **What if the mirrors agree too?** SPEC.md settles an alert "only when" two candidates agree, but
  two passes on nearly the same ground track agree about both sides. Settling then would send a team
  to the mirror half of the time, so the alert stays ambiguous until a pass tells the sides apart.
- **What makes two passes the same?** SPEC.md gives no file format. Here each pass has a name, such
  as its satellite and orbit, and a beacon's passes are the same if their names are. If one comes
  again with other data, the first report stands and the officer is told.
- **May a settled position move?** Here it never does. Later passes join the alert's history, even
  if the beacon has drifted away.
- **What of a pass that arrives after its alert was closed?** It opens a new alert, even if it was
  observed before the closure, since a spare alert is safer than a missed one.
- **Should alerts be shown when the log can't be made safe?** That happens on a disk that refuses
  every write, or that's full just after a crash. SPEC.md says that what was printed as settled comes
  back settled, so even a listing fails then, until the disk works or the folder is copied to another.

## Rules that must always hold
1. An alert is settled only when candidates from two different passes lie within the sum of their
   error radii, and its position is one of those two.
2. A rescue team is never sent to the mirror because the mirrors of two passes happen to agree.
3. Feeding the same pass twice changes no alert, even after its alert has been closed.
4. One beacon never has two open alerts at once.
5. A power cut never loses an acknowledged pass or closure, and never records one twice.
6. After a restart every alert is exactly as it was. One that was printed as settled comes back
   settled, at the same position.

# Reviews

## 2027-01-07, at 99259f4 (after `reopen`)

I found no bug that a real pass would cause, and one harmless one. Positions below are (lat, lon), and
radii are 5000 m unless given.

### Tried
- 1,500 random sessions of 80 commands, of every kind, against a separate model of README.md and
  NOTES.md, with ties, repeats, the poles and the date line. Every output and exit code matched.
- Odd JSON, names, numbers, times and command lines, and the program's own log and output as input.
- Eight callers at once, with kills. No acknowledged pass was lost or doubled, and each history's
  closures and reopenings alternate, in order of time. I couldn't cut the power.
- A flip of each byte of a log and a cut at each, a missing log file, links, a folder replaced during a
  command, a limit on file size, full or closed output, and the previous version on a reopened folder.
- A million passes (`ingest` 3 s, the others 1 s), and 20,000 files at once. 10,000 passes of one beacon
  that never agree take 19 s to ingest, four times as long as 5,000. No real beacon would give those.

### Bugs
1. **One place, written two ways, doesn't agree with itself if both radii are 0.** Feed P1 at (0, 180)
   and (10, 0), then P2 at (0, -180) and (20, 0), with every radius 0. The alert should settle, since
   NOTES.md says that candidates exactly the sum of their radii apart agree. It stays ambiguous. So it
   does with (90, 0) and (90, 50), at the pole. It settles if both say 180, or if one radius is 1 m.

### For the owner to decide
README.md or NOTES.md names each of these gaps, and the program does as they say. Each could hurt.

1. **README.md's way back to a reopened alert hides newer passes.** Alert 1 settles at (57, -9), and is
   closed by mistake. Two new passes open alert 2, and settle it at (57, -10.05), 64 km away. `reopen 1`
   is refused, so the officer runs `close 2` and `reopen 1`. Now `open` shows only (57, -9), with no
   warning, and neither it nor `history 1` mentions alert 2. Feeding those passes again says "already in
   alert 2". Likewise, an ambiguous alert stays so when the pass that would settle it went to alert 2.
   This is NOTES.md's open question. Should the passes merge, or the summary at least name alert 2?
2. **"Seems to have moved" can hide the only true candidate.** P1 at 09:00 is (57, -9) and (57, -1). P2 at
   10:00 is (57, -9.3) and (57, -1.05), so a drifting beacon settles at its mirror. P3, a day later, is
   (57, -9.5) and (59, 4). The summary says that the beacon seems to have moved, and was last seen at
   (59, 4), another mirror. Only `history` shows (57, -9.5). A beacon that outruns its top speed can get
   the same false lead. Should that warning show the pass's other candidate too?
3. **A pass that contradicts the position gives no warning if it's fed early.** P1 at 09:00 is (57, -9)
   and (57, -1), P2 at 10:00 is (57, -9) and (50, -1), and P3 at 11:00 is (57, -12) and (59, 4). Fed in
   that order, they give a warning. Fed as P1, P3, P2, the summary looks sound, though the newest pass is
   at least 180 km away. Should a pass that was observed later count as a later pass?
4. **Passes never expire.** A lone pass at (57, -9) and (57, -1) is left open. A year later the beacon is
   at (40, -30), with its mirror at (57, -1.05). The alert settles at that mirror, with no warning, and
   the summary has no times to show that the two passes are a year apart.

These were decided in earlier tickets, and are still so:
- A log cut just before a reopening's record makes `open` say "no open alerts", with exit code 0 and no
  message.
- A pass whose own candidates agree has one side, however wide. P1 at (57, -9) within 500 km and (57, -1)
  within 2 km, and P2 at both within 250 km, settle at (57, -1) "within 2000 m", 484 km from (57, -9).
- A new distress under a pass name that the beacon has used is refused, and `open` doesn't list it.
- One pass under two names can settle an alert by itself, and a coarse pass can delay precise ones.
- After a crash, `open` fails for as long as the disk takes no writes.

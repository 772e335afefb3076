# Reviews

## 2027-01-07, at 64649f0 (a second look, at the same code)

I found two bugs that need a failing or full disk, and one small one. Positions are (lat, lon), and radii
are 5000 m unless given. The bug and the questions in the review below are still open.

### Tried
- A kill, an I/O error, a full disk or an interruption at each file call of `ingest`, `close`, `reopen`
  and `speed`, and of a restart after a crash: about 4,500 runs, by `strace`. Each change was kept whole
  or not at all, and always if it was acknowledged.
- Power cuts, by rebuilding the folder from traced writes with each subset of those not yet synced, and a
  second cut during the restart. All 463 folders came back right. No real power was cut.
- 1,000 ingests in a row, with a damaged byte and a full disk tried after each. That found bugs 1 and 2.
  Also blanked disk blocks, hard links, and copies with one file stale or empty.
- 30,000 beacons under four polar orbits for a day, at 0, 2 and 8 knots. Every still one settled within
  its radius of the truth, with no warning. Of the moving ones, 13 stayed ambiguous, and 22 settled
  elsewhere, each with a warning.
- Pipes and FIFOs as pass files, other line ends and encodings, odd paths, leap seconds, time zones, and a
  closed or full standard error. Five million passes in one ingest take 27 s, and then `open` takes 14 s.

### Bugs
For 1 and 2, "feed N" means N ingests into a new folder, each of this one line, for B1, B2 and so on to BN.
Nothing crashes, and every ingest exits with 0.

    {"beacon":"B1","pass":"P1","time":"2027-01-07T09:00:00Z","a":{"lat":57,"lon":-9,"radius_m":5000},"b":{"lat":57,"lon":-1,"radius_m":5000}}

Both happen for 37 values of N up to 1,000, starting with 5, 15, 36, 47 and 68, and for none of the others.

1. **One damaged byte in the newest record can erase an acknowledged alert, with exit code 0.** Feed 5, run
   `LC_ALL=C sed -i s/B5/C5/ data/alerts.0`, and then `open`.
   - It should refuse the log with exit code 3, as it does after feeding 4 or 6 and damaging B4 or B6.
     README.md says that a replay "refuses the log if a record can't be read", and this log has its end.
   - It lists alerts 1 to 4, exits with 0, and moves B5's record to alerts.torn. One message on standard
     error says that 97 bytes "weren't complete lines". The next `open` says nothing, and the next beacon
     gets number 5, though NOTES.md says that a number is never reused. A reopening can be lost in the
     same way, and then `open` says "no open alerts".
2. **On a full disk the alerts sometimes can't be read, though nothing has crashed.** Feed 47, let the disk
   fill, and run `open` or `history 1`. I stood in for a full disk by failing only the writes to the
   64-byte file: `strace -P "$PWD/data/alerts.0" -e inject=pwrite64:error=ENOSPC tmp/main open`.
   - It should list the alerts, as it does after feeding 46 or 48. NOTES.md only names a disk that refuses
     every write or is full just after a crash, and a test says that with no space left "the alerts can be
     read".
   - It prints no alerts and exits with 3, each time: "the log can't be made safe from a power cut until
     the disk has room".
3. **A folder whose path ends in `/.` is refused.** `--data data/. open` should list the alerts, as `data/./`
   and `data//` do. It exits with 3 and calls the path invalid, without naming it. So does `ingest`.

### For the owner to decide
README.md or NOTES.md gives each of these rules, and the program follows it. Each could hurt.

1. **A coarse position can hide a precise one.** P1 is (57, -9) and (57, 10), and P2 is (57, -9) and
   (45, -9), all within 200 km. P3 is (58, -9) and (58, -7), and P4 is (58, -9) and (58, -11), all within
   2 km. They're an hour apart. Alone, P3 and P4 settle at (58, -9) within 2 km. After P1 and P2, `open`
   shows only (57, -9) within 200 km, and `track` calls both `unclear`. Should the summary say that later
   passes agree on a better position?
2. **A pass that arrives late raises a second alarm.** P1 at 09:00 and P2 at 10:00 settle alert 1, which is
   closed. A pass from 08:00 then opens alert 2, whose summary has a mirror, no time and no mention of
   alert 1. A second team could be sent, and `reopen 1` is refused. Should the summary name alert 1?
3. **Most drifting beacons get the warning that doubts the position.** After a day at 2 knots in the orbits
   above, 7,554 of 10,000 said "conflicts with", and 2,446 "seems to have moved", though every `last seen`
   was right. One conflicting pass that isn't a point of the track is enough. Officers may learn to ignore
   that warning. Should an `unclear` or `too coarse` pass count against a move?

## 2027-01-07, at 99259f4 (after `reopen`)

I found no bug that a real pass would cause, and one harmless one. Positions below are (lat, lon), and
radii are 5000 m unless given.

### Tried
- 1,500 random sessions of 80 commands, of every kind, against a separate model of README.md and
  NOTES.md, with ties, repeats, the poles and the date line. Every output and exit code matched.
- Odd JSON, names, numbers, times and command lines, and the program's own log and output as input.
- Eight callers at once, with kills. No acknowledged pass was lost or doubled, and each history's
  closures and reopenings alternate, in order of time. I couldn't cut the power.
- A flip of each byte of a log and a cut at each, a missing log file, links, a folder replaced during a
  command, a limit on file size, full or closed output, and the previous version on a reopened folder.
- A million passes (`ingest` 3 s, the others 1 s), and 20,000 files at once. 10,000 passes of one beacon
  that never agree take 19 s to ingest, four times as long as 5,000. No real beacon would give those.

### Bugs
1. **One place, written two ways, doesn't agree with itself if both radii are 0.** Feed P1 at (0, 180)
   and (10, 0), then P2 at (0, -180) and (20, 0), with every radius 0. The alert should settle, since
   NOTES.md says that candidates exactly the sum of their radii apart agree. It stays ambiguous. So it
   does with (90, 0) and (90, 50), at the pole. It settles if both say 180, or if one radius is 1 m.

### For the owner to decide
README.md or NOTES.md names each of these gaps, and the program does as they say. Each could hurt.

1. **README.md's way back to a reopened alert hides newer passes.** Alert 1 settles at (57, -9), and is
   closed by mistake. Two new passes open alert 2, and settle it at (57, -10.05), 64 km away. `reopen 1`
   is refused, so the officer runs `close 2` and `reopen 1`. Now `open` shows only (57, -9), with no
   warning, and neither it nor `history 1` mentions alert 2. Feeding those passes again says "already in
   alert 2". Likewise, an ambiguous alert stays so when the pass that would settle it went to alert 2.
   This is NOTES.md's open question. Should the passes merge, or the summary at least name alert 2?
2. **"Seems to have moved" can hide the only true candidate.** P1 at 09:00 is (57, -9) and (57, -1). P2 at
   10:00 is (57, -9.3) and (57, -1.05), so a drifting beacon settles at its mirror. P3, a day later, is
   (57, -9.5) and (59, 4). The summary says that the beacon seems to have moved, and was last seen at
   (59, 4), another mirror. Only `history` shows (57, -9.5). A beacon that outruns its top speed can get
   the same false lead. Should that warning show the pass's other candidate too?
3. **A pass that contradicts the position gives no warning if it's fed early.** P1 at 09:00 is (57, -9)
   and (57, -1), P2 at 10:00 is (57, -9) and (50, -1), and P3 at 11:00 is (57, -12) and (59, 4). Fed in
   that order, they give a warning. Fed as P1, P3, P2, the summary looks sound, though the newest pass is
   at least 180 km away. Should a pass that was observed later count as a later pass?
4. **Passes never expire.** A lone pass at (57, -9) and (57, -1) is left open. A year later the beacon is
   at (40, -30), with its mirror at (57, -1.05). The alert settles at that mirror, with no warning, and
   the summary has no times to show that the two passes are a year apart.

These were decided in earlier tickets, and are still so:
- A log cut just before a reopening's record makes `open` say "no open alerts", with exit code 0 and no
  message.
- A pass whose own candidates agree has one side, however wide. P1 at (57, -9) within 500 km and (57, -1)
  within 2 km, and P2 at both within 250 km, settle at (57, -1) "within 2000 m", 484 km from (57, -9).
- A new distress under a pass name that the beacon has used is refused, and `open` doesn't list it.
- One pass under two names can settle an alert by itself, and a coarse pass can delay precise ones.
- After a crash, `open` fails for as long as the disk takes no writes.

#!/bin/sh
# Tries the built program, $PROGRAM, on a real disk: a large file, many writers at once, and kills.
set -eu

# Prints pass number $1 of the beacons numbered $2 to $3, which are at longitude $4, or else 0. Each
# pass has its mirror somewhere else.
passes() {
  awk -v pass="$1" -v first="$2" -v last="$3" -v lon="${4:-0}" 'BEGIN {
    for (beacon = first; beacon <= last; beacon++) {
      printf "{\"beacon\":\"B%d\",\"pass\":\"P%d\",\"time\":\"2027-01-07T09:15:00Z\",", beacon, pass
      printf "\"a\":{\"lat\":%d,\"lon\":%d,\"radius_m\":5000},", beacon % 80, lon
      printf "\"b\":{\"lat\":%d,\"lon\":%d,\"radius_m\":5000}}\n", beacon % 80, pass * 5
    }
  }'
}

# Checks that $1 lines of the open alerts in the folder $2 contain $3.
expect_open() {
  "$PROGRAM" --data "$2" open > listing
  found=$(awk -v text="$3" 'index($0, text) { count++ } END { print count + 0 }' listing)
  [ "$found" = "$1" ] || { echo "expected $1 of '$3' in $2, but found $found"; exit 1; }
}

# 100,000 beacons are settled by their second pass, and feeding both again changes nothing.
passes 1 1 100000 > first
passes 2 1 100000 > second
"$PROGRAM" --data large ingest first > out
expect_open 100000 large "ambiguous, 1 pass"
"$PROGRAM" --data large ingest second > out
expect_open 100000 large "settled, 2 passes"
"$PROGRAM" --data large ingest first second > out
"$PROGRAM" --data large open | cmp - listing

# Then half of them are seen far away, and just those get a warning.
passes 3 1 50000 -30 > third
passes 3 50001 100000 >> third
"$PROGRAM" --data large ingest third > out
expect_open 100000 large "settled, 3 passes"
expect_open 50000 large "warning: this position conflicts with 1 of 1 later pass"

# One of them is closed and reopened, and then the list is as it was.
cp listing before
"$PROGRAM" --data large close 50000 > out
"$PROGRAM" --data large reopen 50000 > out
"$PROGRAM" --data large open | cmp - before

# One alert gets 100,000 passes after it has settled, and every one of them conflicts.
{ passes 1 1 1; passes 2 1 1; } > long
passes 3 1 100000 -30 | sed 's/"B\([0-9]*\)","pass":"P3"/"B1","pass":"Q\1"/' >> long
"$PROGRAM" --data one ingest long > out
expect_open 1 one "conflicts with 100,000 of 100,000 later passes"
"$PROGRAM" --data one history 1 > out
[ "$(grep -c "conflicts with the settled position" out)" = 100000 ]

# Those are all from the same time as its first point. Here instead, a beacon on the equator goes
# east by a thousandth of a degree each minute, and its 100,000 passes are fed from last to first.
{ passes 1 80 80; passes 2 80 80; } > voyage
awk 'BEGIN {
  for (n = 100000; n >= 1; n--) {
    minute = n + 6 * 1440 + 555
    day = int(minute / 1440)
    month = day < 31 ? 1 : day < 59 ? 2 : 3
    day -= month == 1 ? 0 : month == 2 ? 31 : 59
    printf "{\"beacon\":\"B80\",\"pass\":\"Q%d\",", n
    printf "\"time\":\"2027-%02d-%02dT%02d:%02d:00Z\",", month, day + 1, minute % 1440 / 60, minute % 60
    printf "\"a\":{\"lat\":0,\"lon\":%.3f,\"radius_m\":50},", n / 1000
    printf "\"b\":{\"lat\":40,\"lon\":0,\"radius_m\":50}}\n"
  }
}' >> voyage
"$PROGRAM" --data moving ingest voyage > out
expect_open 1 moving "warning: the beacon seems to have moved"
expect_open 1 moving "last seen at 0.000000, 100.000000 within 50 m (pass Q100000 at"
"$PROGRAM" --data moving track 1 > out
[ "$(grep -c "^  pass Q.* within 50 m$" out)" = 100000 ]
[ "$(tail -n 1 out)" = "  drift 3.6 kn toward 90 degrees" ]

# At 0 knots, only its first pass is a point.
"$PROGRAM" --data moving speed 1 0 > out
"$PROGRAM" --data moving track 1 > out
[ "$(grep -c "out of reach$" out)" = 99999 ]

# Eight ingests at once each add a pass to the same alerts.
writers=
for pass in 1 2 3 4 5 6 7 8; do
  passes "$pass" 1 100 > "pass$pass"
  "$PROGRAM" --data shared ingest "pass$pass" > "out$pass" &
  writers="$writers $!"
done
for writer in $writers; do wait "$writer"; done
expect_open 100 shared "settled, 8 passes"

# Eight officers at once each close and reopen one alert ten times. Its history has a closure and a
# reopening in turn, and ends with a reopening.
writers=
for officer in 1 2 3 4 5 6 7 8; do
  for _ in 1 2 3 4 5 6 7 8 9 10; do
    "$PROGRAM" --data shared close 1
    "$PROGRAM" --data shared reopen 1
  done > "out$officer" &
  writers="$writers $!"
done
for writer in $writers; do wait "$writer"; done
"$PROGRAM" --data shared history 1 > out
awk '/^  (closed|reopened) at / { printf "%s", substr($1, 1, 1) }' out | grep -Eqx '(cr){10,80}'
expect_open 100 shared "settled, 8 passes"

# An ingest that's killed again and again, and then finishes, records each pass once.
passes 2 1 20000 > retried
passes 1 1 20000 > earlier
"$PROGRAM" --data killed ingest earlier > out
for delay in 0.01 0.02 0.04 0.06 0.08 0.1 0.15; do
  timeout -s KILL "$delay" "$PROGRAM" --data killed ingest retried > out || [ $? = 137 ]
done
"$PROGRAM" --data killed ingest retried > out
expect_open 20000 killed "settled, 2 passes"

# One beacon has 200 closed alerts, and its open one names them all.
for alert in $(seq 200); do
  passes "$alert" 1 1 | sed 's/"lon":[0-9]*/"lon":0/g' > next
  "$PROGRAM" --data repeated ingest next > out
  "$PROGRAM" --data repeated close "$alert" > out
done
"$PROGRAM" --data repeated reopen 7 > out
expect_open 1 repeated "see also closed alerts $(seq -s ', ' 6), $(seq -s ', ' 8 200) of this beacon"

# A damaged byte in a newest record of 100,000 passes is refused, and the folder is left as it is.
"$PROGRAM" --data damaged ingest first > out
LC_ALL=C sed -i 's/B99999/C99999/' damaged/alerts.0
cksum damaged/* > before
for command in open "ingest second" open; do
  status=0
  "$PROGRAM" --data damaged $command > out 2> complaint || status=$?
  [ "$status" = 3 ]
  grep -q "is damaged" complaint
done
cksum damaged/* | cmp - before

# A tally may be a link to another file in its folder, even by way of "..".
"$PROGRAM" --data linked ingest pass1 > out
mv linked/alerts.tally linked/moved
ln -s ../linked/moved linked/alerts.tally
"$PROGRAM" --data linked close 1 > out
expect_open 99 linked "ambiguous, 1 pass"

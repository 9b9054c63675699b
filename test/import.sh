#!/bin/sh
# Imports ten years of monthly rounds in a scrambled order, and moves them to another ledger by an
# export. Each row has a minute of its own, as a tester's do. slow/largest.sh does it with more jars.
set -eu
export TZ=UTC
jars=${JARS:-1000}

# Every jar is swapped once, in the minute of its reading for January 2021.
echo 'string,position,time,event,milliohms' > rows.csv
awk -v jars="$jars" 'BEGIN {
  for (row = 0; row < 120 * jars; row++) {
    scrambled = row * 7919 % (120 * jars)
    month = scrambled % 120
    jar = int(scrambled / 120)
    time = sprintf("%d-%02d-%02d %02d:%02d:30", 2016 + int(month / 12), month % 12 + 1,
      1 + int(jar / 1440), int(jar / 60) % 24, jar % 60)
    place = sprintf("%s,%d,%s", jar % 2 ? "B" : "A", int(jar / 2) + 1, time)
    printf "%s,,3.%03d\n", place, month % 60 * 12
    if (month == 60) printf "%s,swap,\n", place
  }
}' >> rows.csv

for folder in room twin; do
  for string in A B; do
    "$PROGRAM" "$folder" add-string "$string" $((jars / 2)) --at 2015-12-01T08:00 2> /dev/null
  done
done

counts="new readings: $((120 * jars)), new swaps: $jars, repeats: 0, skipped: 0"
"$PROGRAM" room import --dry-run rows.csv > dry_run
[ "$(sed -n 2p dry_run)" = "$counts" ]
[ "$(tail -n 1 dry_run)" = "$jars jars: 0 failure, $jars warning, 0 ok, 0 not measured" ]
[ "$("$PROGRAM" room import rows.csv | tail -n 1)" = "$counts" ]

"$PROGRAM" room export > all.csv
[ "$(wc -l < all.csv)" -eq $((121 * jars + 1)) ]
[ "$("$PROGRAM" twin import all.csv | tail -n 1)" = "$counts" ]
"$PROGRAM" twin export | cmp - all.csv

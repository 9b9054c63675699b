#!/bin/sh
# Runs each command on a long string. slow/largest.sh does the same on the longest that's allowed.
set -eu
export TZ=UTC
jars=${JARS:-8000}

"$PROGRAM" room add-string A "$jars" --at 2026-01-01T08:00
for month in 2 3 4; do
  "$PROGRAM" room round A --at "2026-0$month-01T09:00" $(yes 3000 | head -n "$jars")
done
"$PROGRAM" room round A --at 2026-05-01T09:00 $(yes 4500 | head -n "$jars")
"$PROGRAM" room swap A "$jars" --at 2026-06-01T10:00
"$PROGRAM" room strike A 1 --at 2026-05-01T09:00
"$PROGRAM" room set-levels A --warning 300 --failure 600

summary="$jars jars: 0 failure, $((jars - 2)) warning, 1 ok, 1 not measured"
[ "$("$PROGRAM" room flags | tail -n 1)" = "$summary" ]
[ "$("$PROGRAM" room show | wc -l)" -eq $((jars + 3)) ]
[ "$("$PROGRAM" room history A "$jars" | grep -c '^jar ')" = 2 ]

"$PROGRAM" room strike-swap A "$jars" --at 2026-06-01T10:00
summary="$jars jars: 0 failure, $((jars - 1)) warning, 1 ok, 0 not measured"
[ "$("$PROGRAM" room flags | tail -n 1)" = "$summary" ]

# The high round becomes the first, and so there's nothing left to flag.
"$PROGRAM" room move-round A --from 2026-05-01T09:00 --to 2026-01-05T09:00 > moved
[ "$(cat moved)" = "$(printf 'recorded\nmoved: %d' $((jars - 1)))" ]
summary="$jars jars: 0 failure, 0 warning, $jars ok, 0 not measured"
[ "$("$PROGRAM" room flags | tail -n 1)" = "$summary" ]

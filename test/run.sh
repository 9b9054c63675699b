#!/bin/sh
# Runs the built program, $PROGRAM, on real files. It starts in an empty folder.
set -eu
export TZ=UTC

# Runs the program on the ledger, and checks its exit code.
expect_exit() {
  expected_code=$1
  shift
  code=0
  "$PROGRAM" room "$@" > out 2> err || code=$?
  if [ "$code" != "$expected_code" ]; then
    echo "$*: expected exit code $expected_code, but got $code: $(cat err)"
    exit 1
  fi
}

expect_exit 3 swap A 2 --at 2026-09-01T10:00
expect_exit 0 add-string A 4 --at 2026-01-05T08:00
expect_exit 0 swap A 2 --at 2026-09-01T10:00
expect_exit 1 swap A 2 --at 2026-08-01T10:00
expect_exit 2 swap A 2 --at yesterday

# Eight runs at once each enter a reading, and none is lost.
for month in 1 2 3 4 5 6 7 8; do
  "$PROGRAM" room round A --at "2026-0$month-10T09:00" "1=300$month" > "out$month" &
done
wait
expect_exit 0 history A 1
[ "$(grep -c ' ok$' out)" = 8 ]

# Times are read and shown in the computer's own zone.
TZ=JST-9 "$PROGRAM" room history A 2 | grep -qF 'retired 2026-09-01T19:00+09:00'
TZ=JST-9 "$PROGRAM" room swap A 2 --at 2026-09-01T19:00 | grep -qx 'already recorded'

#!/bin/sh
# Runs the built program, $PROGRAM, on real files. It starts in an empty folder.
set -eu
export TZ=UTC

# Runs the program on the ledger, and checks its exit code.
expect_exit() {
  expected_code=$1
  shift
  code=0
  "$PROGRAM" room "$@" > out 2> err || code=$?
  if [ "$code" != "$expected_code" ]; then
    echo "$*: expected exit code $expected_code, but got $code: $(cat err)"
    exit 1
  fi
}

expect_exit 3 swap A 2 --at 2026-09-01T10:00
expect_exit 0 add-string A 4 --at 2026-01-05T08:00
expect_exit 0 swap A 2 --at 2026-09-01T10:00
expect_exit 1 swap A 2 --at 2026-08-01T10:00
expect_exit 2 swap A 2 --at yesterday

#!/bin/sh
# Tests the output and exit codes of the built program, $PROGRAM. It runs in an empty folder.
set -eu

# Runs a command, saves what it prints in the files out and err, and checks its exit code.
expect_exit() {
  expected_code=$1
  shift
  code=0
  "$@" > out 2> err || code=$?
  if [ "$code" != "$expected_code" ]; then
    echo "$*: expected exit code $expected_code, but got $code: $(cat err)"
    exit 1
  fi
}

expect_text() {
  grep -qF -- "$2" "$1" || { echo "expected '$2' in $1, but got: $(cat "$1")"; exit 1; }
}

expect_exit 0 "$PROGRAM" ranges
cp out ranges.csv
expect_exit 0 "$PROGRAM" ranges --ranges ranges.csv
diff ranges.csv out

cat > barn.csv <<'CSV'
date,sow,event,piglets
2020-04-25,7,birth,12
2020-05-20,7,weaning,11
2020-01-01,7,mating,
CSV
expect_exit 0 "$PROGRAM" history barn.csv --ranges ranges.csv
expect_text out '115 days after the mating of 2020-01-01'
expect_text out '1 piglet unaccounted for'

# With no --on, the report is as of today in the user's time zone.
before=$(TZ=UTC-14 date +%F)
expect_exit 0 env TZ=UTC-14 "$PROGRAM" overdue barn.csv
grep -qe "as of $before" -e "as of $(TZ=UTC-14 date +%F)" out

expect_exit 2 "$PROGRAM" ranges --ranges missing
expect_text err 'no such file or folder'

expect_exit 0 "$PROGRAM" --help
expect_text out usage

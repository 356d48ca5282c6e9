#!/bin/sh
# Tests the output and exit codes of the built program, $PROGRAM. It runs in an empty folder.
set -eu

# Runs a command, saves what it prints in the files out and err, and checks its exit code.
expect_exit() {
  expected_code=$1
  shift
  code=0
  "$@" > out 2> err || code=$?
  if [ "$code" != "$expected_code" ]; then
    echo "$*: expected exit code $expected_code, but got $code: $(cat err)"
    exit 1
  fi
}

expect_text() {
  grep -qF -- "$2" "$1" || { echo "expected '$2' in $1, but got: $(cat "$1")"; exit 1; }
}

cp "$(dirname "$0")"/../example/* .
expect_exit 0 "$PROGRAM" vessel.csv table.csv survey.csv
diff report.txt out

expect_exit 0 "$PROGRAM" raked_vessel.csv mtc_table.csv survey.csv
diff raked_report.txt out

head -n 5 table.csv > short.csv
expect_exit 1 "$PROGRAM" vessel.csv short.csv survey.csv
expect_text err 'The mean draft is 2.870 m, but the table only covers 0.500 to 2.000 m.'
diff /dev/null out

expect_exit 2 "$PROGRAM" vessel.csv table.csv missing.csv
expect_text err 'no such file or folder'

# A report that couldn't be written mustn't pass for a success.
if [ -w /dev/full ]; then
  expect_exit 3 sh -c '"$PROGRAM" vessel.csv table.csv survey.csv > /dev/full'
  expect_text err 'the report is incomplete'
fi

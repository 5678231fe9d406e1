#!/bin/sh
# Tests the output and exit codes of the built program, $PROGRAM. It runs in an empty folder.
set -e
set -u

# Runs a command, saves what it prints in the files out and err, and checks its exit code.
expect_exit() {
  expected_code=$1
  shift
  code=0
  "$@" > out 2> err || code=$?
  if [ "$code" != "$expected_code" ]; then
    echo "$*: expected exit code $expected_code, but got $code: $(cat err)"
    exit 1
  fi
}

expect_text() {
  grep -qF -- "$2" "$1" || { echo "expected '$2' in $1, but got: $(cat "$1")"; exit 1; }
}

printf 'site,temp\nA,4\nB,\nC,2\n' > day.csv
expect_exit 0 "$PROGRAM" summary day.csv
expect_text out 'temp         2        1     0    2    4    4    2     3       1  0.00'

expect_exit 2 "$PROGRAM" summary missing.csv
expect_text err 'no such file or folder'

expect_exit 0 "$PROGRAM" --help
expect_text out usage

expect_exit 0 "$PROGRAM" check day.csv --history kept
printf 'site,temp\nA,4\nB,9999\nC,2\n' > next.csv
expect_exit 1 "$PROGRAM" check next.csv --history kept
expect_text out 'row 3 has "9999": B,9999'

# A name is matched as it was typed, even if it isn't UTF-8 or the file has gone.
odd=$(printf './caf\351 1.csv')
mv day.csv "$odd"
expect_exit 0 "$PROGRAM" check "$odd" --history odd
mv "$odd" day.csv
expect_exit 2 "$PROGRAM" check day.csv --history odd --replaces "$(printf './caf\350 1.csv')"
expect_exit 0 "$PROGRAM" check day.csv --history odd --replaces "$odd"
expect_text out 'with no history to compare it with'

#!/bin/sh
# Tests the exit codes of the built program, $PROGRAM. It runs in an empty folder.
set -eu

# Runs a command, saves what it prints in the files out and err, and checks its exit code.
expect_exit() {
  expected_code=$1
  shift
  code=0
  "$@" > out 2> err || code=$?
  if [ "$code" != "$expected_code" ]; then
    echo "$*: expected exit code $expected_code, but got $code: $(cat err)"
    exit 1
  fi
}

expect_text() {
  grep -qF -- "$2" "$1" || { echo "expected '$2' in $1, but got: $(cat "$1")"; exit 1; }
}

printf 'ab\nba\n' > checks
printf 'baba\nabab\n' > expected
expect_exit 0 "$PROGRAM" checks --width 4 --height 2 --seed 1
diff expected out

# With the default retries, a full-size search that goes nowhere still ends soon.
printf 'acdc\ndbca\ncfeb\n' > hopeless
expect_exit 1 timeout 60 "$PROGRAM" hopeless --width 100 --height 100 --seed 1
expect_text err 'gave up at a dead end'
test ! -s out

expect_exit 2 "$PROGRAM" missing
expect_text err 'no such file or folder'

expect_exit 3 sh -c '"$PROGRAM" checks --seed 1 > /dev/full'

# The quilt is larger than a pipe holds, so its reader is gone before it's all written.
{ code=0; "$PROGRAM" checks -W 2000 -H 2000 -s 1 2> err || code=$?; echo $code > code; } | true
expect_text code 141
test ! -s err

expect_exit 0 "$PROGRAM" --help
expect_text out usage

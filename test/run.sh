#!/bin/sh
# Tests the output and exit codes of the built program, $PROGRAM. It runs in an empty folder.
set -eu

# Runs a command, saves what it prints in the files out and err, and checks its exit code.
expect_exit() {
  expected_code=$1
  shift
  code=0
  "$@" > out 2> err || code=$?
  if [ "$code" != "$expected_code" ]; then
    echo "$*: expected exit code $expected_code, but got $code: $(cat err)"
    exit 1
  fi
}

expect_text() {
  grep -qF -- "$2" "$1" || { echo "expected '$2' in $1, but got: $(cat "$1")"; exit 1; }
}

cp "$(dirname "$0")/../examples/junction.txt" design.txt
expect_exit 0 "$PROGRAM" design.txt
expect_text out 'N1     12C-1.5  LOC2  LOC3   300 m'

# Once the additions are in the design, there's no work left.
expect_exit 0 "$PROGRAM" --additions design.txt
cat out >> design.txt
expect_exit 0 "$PROGRAM" design.txt
expect_text out 'Nothing to order.'
if grep -E 'terminate|connect' out; then exit 1; fi

if [ -e /dev/full ]; then
  expect_exit 3 sh -c '"$PROGRAM" design.txt > /dev/full'
  expect_text err 'the output is incomplete'
fi

echo 'circuit P8-FEED power LOC2 LOC3 2 wires 15 ohm' >> design.txt
expect_exit 1 "$PROGRAM" design.txt
expect_text err 'P8-FEED: LOC2 has too few free terminals'

expect_exit 2 "$PROGRAM" missing
expect_text err 'no such file or folder'

expect_exit 0 "$PROGRAM" --help
expect_text out usage

#!/bin/sh
# Tests the output and exit codes of the built program, $PROGRAM. It runs in an empty folder.
set -eu

# Runs a command, saves what it prints in the files out and err, and checks its exit code.
expect_exit() {
  expected_code=$1
  shift
  code=0
  "$@" > out 2> err || code=$?
  if [ "$code" != "$expected_code" ]; then
    echo "$*: expected exit code $expected_code, but got $code: $(cat err)"
    exit 1
  fi
}

expect_text() {
  grep -qF -- "$2" "$1" || { echo "expected '$2' in $1, but got: $(cat "$1")"; exit 1; }
}

printf 'table core 1 a\ntable core 2 b c\n' > in
expect_exit 0 "$PROGRAM" map in
expect_text out '1 switch, 3 hosts and 1 hub, with 4 certain cables and 0 guesses.'

echo 'table core 3 a' >> in
expect_exit 1 "$PROGRAM" map in
expect_text out 'table core 3 a'

# A file that ends inside a line gets a warning, and the same exit code even if that's lost.
printf 'table core 1 a' > in
expect_exit 0 "$PROGRAM" map in
expect_text err 'the file may be cut off'
"$PROGRAM" map in 2> /dev/full | cmp - out
"$PROGRAM" map in > /dev/null 2> /dev/full

expect_exit 2 "$PROGRAM" map missing
expect_text err 'no such file or folder'

expect_exit 0 "$PROGRAM" --help
expect_text out usage

#!/bin/sh
# Tests the output and exit codes of the built program, $PROGRAM. It runs in an empty folder.
set -eu

# Runs a command, saves what it prints in the files out and err, and checks its exit code.
expect_exit() {
  expected_code=$1
  shift
  code=0
  "$@" > out 2> err || code=$?
  if [ "$code" != "$expected_code" ]; then
    echo "$*: expected exit code $expected_code, but got $code: $(cat err)"
    exit 1
  fi
}

expect_text() {
  grep -qF -- "$2" "$1" || { echo "expected '$2' in $1, but got: $(cat "$1")"; exit 1; }
}

printf 'buffer b 4\nfunc main\nstore4 [b], 1\nstore4 [b], 2\nret\n' > twice.asm
expect_exit 0 "$PROGRAM" twice.asm
expect_text out '4  50.0%  overwritten before being read'

printf 'func main\ncall main\nret\n' > endless.asm
expect_exit 1 "$PROGRAM" endless.asm
expect_text err 'fault at main:2 > main:2: more than 65,536 nested calls'

if [ -c /dev/full ]; then
  expect_exit 3 sh -c '"$PROGRAM" twice.asm > /dev/full'
  expect_text err 'the output is incomplete'
fi

expect_exit 2 "$PROGRAM" missing
expect_text err 'no such file or folder'

expect_exit 0 "$PROGRAM" --help
expect_text out usage

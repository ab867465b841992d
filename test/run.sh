#!/bin/sh
# Tests the output and exit codes of the built program, $PROGRAM. It runs in an empty folder.
set -eu
. "$(dirname "$0")/helpers.sh"

printf 'buffer b 4\nfunc main\nstore4 [b], 1\nstore4 [b], 2\nret\n' > twice.asm
expect_exit 0 "$PROGRAM" twice.asm
expect_text out '4  50.0%  overwritten before being read'

printf 'func main\ncall main\nret\n' > endless.asm
expect_exit 1 "$PROGRAM" endless.asm
expect_text err 'fault at main:2 > main:2: more than 65,536 nested calls'

# A long run is made in slices of 2^20 steps. This prints in two of them, and stops in another.
cat > long.asm <<'END'
device console 1
buffer b 1
func main
    store1 [console], 'a'
top:
    store1 [b], 1
    add r1, r1, 1
    blt r1, 500_000, top
    store1 [console], 'b'
idle:
    jmp idle
END
expect_exit 0 "$PROGRAM" long.asm --max-steps 3500001
[ "$(head -n 3 out)" = "$(printf 'ab\n\nStopped after 3,500,001 instructions.')" ] ||
  { echo "a long run began with: $(head -n 3 out)"; exit 1; }
expect_text out '#1  499,999 dead bytes'

if [ -c /dev/full ]; then
  expect_exit 3 sh -c '"$PROGRAM" twice.asm > /dev/full'
  expect_text err 'the output is incomplete'
fi

expect_exit 2 "$PROGRAM" missing
expect_text err 'no such file or folder'

expect_exit 0 "$PROGRAM" --help
expect_text out usage

#!/bin/sh
# Takes the built program, $PROGRAM, to the machine's limits. It runs in an empty folder.
set -eu
. "$(dirname "$0")/helpers.sh"

# All of memory is filled twice, and only its last byte is read in between.
cat > whole.asm <<'END'
buffer all 256 * 1024 * 1024
func main
    mov r2, 1
    call fill
    load1 r3, [all.end - 1]
    mov r2, 2
    call fill
    ret
func fill
    mov r1, all
again:
    store8 [r1], r2
    add r1, r1, 8
    blt r1, all.end, again
    ret
END
expect_exit 0 "$PROGRAM" whole.asm
expect_text out '#1  268,435,455 dead bytes'
expect_text out '[###############################+]'
expect_text out 'at 0-268435454'

# Prints a loop that's unrolled into stores of $1 bytes, each of which has bytes in every page. It leaves
# all of memory unread.
unrolled() {
  awk -v width="$1" 'BEGIN {
    print "buffer all 256 * 1024 * 1024\nfunc main\nmov r1, all\nagain:"
    for (i = 0; i < 512; i += width) print "store" width " [r1 + " i "], 1"
    print "add r1, r1, 512\nblt r1, all.end, again\nret"
  }'
}

# Its 64 stores would make 33,554,432 records, if unread bytes made any.
unrolled 8 > unrolled.asm
expect_exit 0 "$PROGRAM" unrolled.asm --unread --max-records 64
expect_text out 'at 72-79 (524,288 times, 512 apart)'
expect_text out 'Not shown: 54 pairs with 226,492,416 bytes.'
expect_text out '[################################] 268,435,456 bytes'
expect_exit 0 "$PROGRAM" unrolled.asm --unread --by calls
expect_text out '#1  268,435,456 dead bytes, 100.0% of the waste, from 64 pairs'
expect_text out 'written by       main:5-68'
unrolled 1 > bytes.asm
expect_exit 0 "$PROGRAM" bytes.asm --unread --top 512
expect_text out '#512  524,288 dead bytes'
expect_text out 'at 511 (524,288 times, 512 apart)'

# The last of the most buffers that there can be is at 2^62, and a bad access far past it names it.
awk 'BEGIN {
  for (i = 1; i <= 524288; i++) print "buffer b" i " 512"
  print "func main\nmov r1, 0x4000_0000_0000_0000\nstore1 [r1], 1\nstore1 [b524288], 2"
  print "store1 [r1 + 0x3ff_ffff_ffff], 3\nret"
}' > buffers.asm
expect_exit 1 "$PROGRAM" buffers.asm
expect_text out 'Buffer b524288, 512 bytes'
expect_text err "offset 4398046511103 doesn't fit in b524288,"

# Prints a program that has a buffer of $1 bytes, and reaches its last function by 2^$2 call paths.
# That function's instructions come from standard input, apart from its last ret.
call_tree() {
  awk -v size="$1" -v depth="$2" 'BEGIN {
    print "buffer b " size "\nfunc main\ncall f0\nret"
    for (i = 0; i < depth; i++) print "func f" i "\ncall f" i + 1 "\ncall f" i + 1 "\nret"
    print "func f" depth
  }'
  cat
  echo ret
}

# Each of 2^20 paths overwrites the one before it.
echo 'store8 [b], 1' | call_tree 8 20 > paths.asm
expect_exit 0 "$PROGRAM" paths.asm
expect_text out 'Not shown: 1,048,565 pairs with 8,388,520 bytes.'

# Each of 2^14 paths to 2^12 stores leaves a byte of its own unread, which would add 2^26 pairs.
awk 'BEGIN {
  for (i = 0; i < 4096; i++) print "store1 [b + r1 + " i "], 1"
  print "add r1, r1, 4096"
}' | call_tree $((64 * 1024 * 1024)) 14 > own.asm
expect_exit 0 "$PROGRAM" own.asm --unread --max-records 40000
expect_text out 'Nothing was wasted.'
expect_text out "Unread bytes weren't counted, since they'd add more pairs than --max-records."

# 2^16 paths to 2^15 stores need one more writer than a shadow cell can hold.
awk 'BEGIN {
  print "ret"
  for (i = 0; i < 32768; i++) print "store8 [b], 1"
}' | call_tree 8 16 > writers.asm
expect_exit 1 "$PROGRAM" writers.asm
expect_text err 'too many call paths'

# Forty functions that each call the next twice are stopped by the default limit on records. The
# limit on steps is only there to keep a broken profiler from using up the computer's memory.
echo 'store8 [b], 1' | call_tree 8 39 > forty.asm
expect_exit 4 "$PROGRAM" forty.asm --max-steps 20000000
expect_text out 'Stopped after 16,666,639 instructions.'
expect_text err '10,000,000 records'

# Its 3,333,324 pairs go from one call in f38 to the other, each way in turn.
expect_exit 4 "$PROGRAM" forty.asm --max-steps 20000000 --by calls --depth 2
expect_text out 'Stopped after 16,666,639 instructions.'
expect_text out '#1  13,333,296 dead bytes, 50.0% of the waste, from 1,666,662 pairs'
expect_text out '#2  13,333,296 dead bytes, 50.0% of the waste, from 1,666,662 pairs'

# In a chain of 60,000 functions that each overwrite one cell, no two paths shorten alike.
awk 'BEGIN {
  print "buffer cell 8\nfunc main\ncall f1\nret"
  for (i = 1; i < 60000; i++) print "func f" i "\nstore8 [cell], 1\ncall f" i + 1 "\nret"
  print "func f60000\nstore8 [cell], 1\nret"
}' > chain.asm
expect_exit 0 "$PROGRAM" chain.asm --by functions --depth 32767
expect_text out 'written by       main > f1 > f2:10'
expect_text out 'Not shown: 59,989 groups with 479,912 bytes.'

#!/bin/sh
# Takes the built program, $PROGRAM, to the machine's limits. It runs in an empty folder.
set -eu

expect_text() {
  grep -qF -- "$2" "$1" || { echo "expected '$2' in $1, but got: $(head -c 2000 "$1")"; exit 1; }
}

# All of memory is filled twice, and only its last byte is read in between.
cat > whole.asm <<'END'
buffer all 256 * 1024 * 1024
func main
    mov r2, 1
    call fill
    load1 r3, [all.end - 1]
    mov r2, 2
    call fill
    ret
func fill
    mov r1, all
again:
    store8 [r1], r2
    add r1, r1, 8
    blt r1, all.end, again
    ret
END
"$PROGRAM" whole.asm > out
expect_text out '#1  268,435,455 dead bytes'
expect_text out '[###############################+]'
expect_text out 'at 0-268435454'

# Prints a loop that's unrolled into stores of $1 bytes, each of which has bytes in every page. It leaves
# all of memory unread.
unrolled() {
  awk -v width="$1" 'BEGIN {
    print "buffer all 256 * 1024 * 1024\nfunc main\nmov r1, all\nagain:"
    for (i = 0; i < 512; i += width) print "store" width " [r1 + " i "], 1"
    print "add r1, r1, 512\nblt r1, all.end, again\nret"
  }'
}

# Its 64 stores would make 33,554,432 records, if unread bytes made any.
unrolled 8 > unrolled.asm
"$PROGRAM" unrolled.asm --unread --max-records 64 > out
expect_text out 'at 72-79 (524,288 times, 512 apart)'
expect_text out 'Not shown: 54 pairs with 226,492,416 bytes.'
expect_text out '[################################] 268,435,456 bytes'
"$PROGRAM" unrolled.asm --unread --by calls > out
expect_text out '#1  268,435,456 dead bytes, 100.0% of the waste, from 64 pairs'
expect_text out 'written by       main:5-68'
unrolled 1 > bytes.asm
"$PROGRAM" bytes.asm --unread --top 512 > out
expect_text out '#512  524,288 dead bytes'
expect_text out 'at 511 (524,288 times, 512 apart)'

# The last of the most buffers that there can be is at 2^62, and a bad access far past it names it.
awk 'BEGIN {
  for (i = 1; i <= 524288; i++) print "buffer b" i " 512"
  print "func main\nmov r1, 0x4000_0000_0000_0000\nstore1 [r1], 1\nstore1 [b524288], 2"
  print "store1 [r1 + 0x3ff_ffff_ffff], 3\nret"
}' > buffers.asm
code=0
"$PROGRAM" buffers.asm > out 2> err || code=$?
[ "$code" = 1 ] || { echo "expected exit code 1, but got $code"; exit 1; }
expect_text out 'Buffer b524288, 512 bytes'
expect_text err "offset 4398046511103 doesn't fit in b524288,"

# Prints a program that reaches its last function by 2^$1 call paths. That has the line $3, and then
# $2 stores.
call_tree() {
  awk -v depth="$1" -v stores="$2" -v first="$3" 'BEGIN {
    print "buffer b 8\nfunc main\ncall f0\nret"
    for (i = 0; i < depth; i++) print "func f" i "\ncall f" i + 1 "\ncall f" i + 1 "\nret"
    print "func f" depth "\n" first
    for (i = 0; i < stores; i++) print "store8 [b], 1"
    print "ret"
  }'
}

# Each of 2^20 paths overwrites the one before it.
call_tree 20 1 '' > paths.asm
"$PROGRAM" paths.asm > out
expect_text out 'Not shown: 1,048,565 pairs with 8,388,520 bytes.'

# Each of 2^14 paths to 2^12 stores leaves a byte of its own unread, which would add 2^26 pairs.
awk 'BEGIN {
  print "buffer b 64 * 1024 * 1024\nfunc main\ncall f0\nret"
  for (i = 0; i < 14; i++) print "func f" i "\ncall f" i + 1 "\ncall f" i + 1 "\nret"
  print "func f14"
  for (i = 0; i < 4096; i++) print "store1 [b + r1 + " i "], 1"
  print "add r1, r1, 4096\nret"
}' > own.asm
"$PROGRAM" own.asm --unread --max-records 40000 > out
expect_text out 'Nothing was wasted.'
expect_text out "Unread bytes weren't counted, since they'd add more pairs than --max-records."

# 2^16 paths to 2^15 stores need one more writer than a shadow cell can hold.
call_tree 16 32768 ret > writers.asm
code=0
"$PROGRAM" writers.asm > out 2> err || code=$?
[ "$code" = 1 ] || { echo "expected exit code 1, but got $code"; exit 1; }
expect_text err 'too many call paths'

# Forty functions that each call the next twice are stopped by the default limit on records. The
# limit on steps is only there to keep a broken profiler from using up the computer's memory.
call_tree 39 1 '' > forty.asm
code=0
"$PROGRAM" forty.asm --max-steps 20000000 > out 2> err || code=$?
[ "$code" = 4 ] || { echo "expected exit code 4, but got $code"; exit 1; }
expect_text out 'Stopped after 16,666,639 instructions.'
expect_text err '10,000,000 records'

# Its 3,333,324 pairs go from one call in f38 to the other, each way in turn.
code=0
"$PROGRAM" forty.asm --max-steps 20000000 --by calls --depth 2 > out 2> err || code=$?
[ "$code" = 4 ] || { echo "expected exit code 4, but got $code"; exit 1; }
expect_text out 'Stopped after 16,666,639 instructions.'
expect_text out '#1  13,333,296 dead bytes, 50.0% of the waste, from 1,666,662 pairs'
expect_text out '#2  13,333,296 dead bytes, 50.0% of the waste, from 1,666,662 pairs'

# In a chain of 60,000 functions that each overwrite one cell, no two paths shorten alike.
awk 'BEGIN {
  print "buffer cell 8\nfunc main\ncall f1\nret"
  for (i = 1; i < 60000; i++) print "func f" i "\nstore8 [cell], 1\ncall f" i + 1 "\nret"
  print "func f60000\nstore8 [cell], 1\nret"
}' > chain.asm
"$PROGRAM" chain.asm --by functions --depth 32767 > out
expect_text out 'written by       main > f1 > f2:10'
expect_text out 'Not shown: 59,989 groups with 479,912 bytes.'

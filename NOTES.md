# Notes

## Rules that must always hold

1. A byte that was read before it was overwritten is never called dead.
2. Each written byte is counted in at most one kind of waste, and only once.
3. A write to a device register is never called wasteful.
4. A byte that's overwritten unread is always counted, and a store that changes memory is never
   called silent.
5. If I leave out every byte that's called wasted, my program still reads the same values.
6. Waste is charged to the two call paths that wrote and overwrote it, or to its writer and
   `(end of run)`, at the bytes where it happened. Every pair is in exactly one group, and both the pairs
   and the groups add up to the dead total and to the silent total.
7. After its last `...`, or throughout if it has none, a path shows the innermost calls that were
   really open.
8. No program, however broken, crashes the profiler or reaches memory that it didn't declare.
9. However long a program runs, the memory that its run takes is bounded by its text, its buffers and
   `--max-records`. It's never stopped for that limit unless it has really made more records.
10. When the limit on records or a signal stops a run after K instructions, standard output is byte
    for byte what the same options give with `--max-steps K`.
11. Neither grouping nor `--unread` makes a record, or changes where a run stops or its exit code.
    Grouping changes only the ranked entries and their "Not shown" line.
12. `--unread` counts every unread byte, or counts none and says so. It only adds pairs, so every pair
    that a run has without it has the same bytes with it.

## Other rules

### What counts as waste

- If a value is stored twice with no read between, the first store is dead, and the second isn't
  charged. Whoever removed both would lose the value.
- A silent store that's then overwritten unread stays silent, and isn't also called dead.
- A store that changes any of its bytes, as when a counter goes up by one, has no silent bytes. One that
  changes nothing is silent only in the bytes that were read or preset. Dead bytes are counted one by one.
- Storing zeros in a buffer that nothing has written or read isn't silent, although such a buffer
  reads as zeros. So clearing a new buffer and then filling it shows as dead.

### The report

- A pair is one kind of waste, so two paths that cause both kinds are ranked twice.
- A silent store over a value that no store wrote is paired with `(initial value)`. Grouping doesn't
  shorten that or `(end of run)`, and each matches only itself.
- Of two pairs or groups that tie, the one that wasted a byte earlier is ranked first. Unread bytes are
  wasted after all others, buffer by buffer as declared, and lowest offset first.
- A pair's or a group's buffers are listed worst first, and those that tie in the order that they were
  declared.
- A buffer's own section covers all the pairs, including those below `--top`. Buffers are in the
  order that they were declared, and one with no waste is left out.
- `--by functions` folds a pair's paths, which were already folded by line, and not the calls that were
  really open. It also looks in those paths for the functions to mark, so one that's open twice may
  have no mark.
- A path that `--depth` cut and a whole one that reads the same are shortened alike.
- If a run didn't finish, that's the reason that `--unread` gives, however many pairs it would add.

### Assembly and faults

- A hexadecimal number gives all 64 bits, so `0xffff_ffff_ffff_ffff` is -1. A decimal one has to be
  below 2^63, even after a minus sign, and a sum or product that doesn't fit in 64 signed bits is
  refused. So the lowest number is written `0x8000_0000_0000_0000`.
- Assembly stops at the first mistake that it finds.
- An instruction that faults has no effect, and isn't counted. So a call that faults marks no path.
- A bad access that's exactly 2^42 bytes from the nearest start is said to be in no buffer or device.

### Signals

- A signal that comes after the run has ended leaves its report whole and unchanged. The command still
  ends by that signal, in place of any exit code, after any message about a fault, the limit on
  records or lost output.
- Assembling counts as reading the program's text, so a signal then gives no report. One that comes
  while the buffers are being set up does give one.
- A signal that was ignored when the command started, as SIGINT is after a script's `&`, stays ignored.

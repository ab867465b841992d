# Notes

## Rules that must always hold

1. A byte that was read before it was overwritten is never called dead.
2. Each written byte is counted in at most one kind of waste, and only once.
3. A write to a device register is never called wasteful.
4. A byte that's overwritten unread is always counted, and a store that changes memory is never
   called silent.
5. If I leave out every byte that's called wasted, my program still reads the same values.
6. Waste is charged to the two call paths that wrote and overwrote it, at the bytes where it
   happened, and the pairs add up to the totals. For a byte that `--unread` counts, the later path is
   `(end of run)`.
7. No program, however broken, crashes the profiler or reaches memory that it didn't declare.
8. When the limit on records or a signal stops a run after K instructions, standard output is byte
   for byte what the same options give with `--max-steps K`.
9. However long a program runs, the memory that its run takes is bounded by its text, its buffers and
   `--max-records`.
10. A run is never stopped for the limit unless it has really made more than that many records.
11. Every pair is in exactly one group, so the groups add up to the dead total and to the silent total.
12. Grouping changes only the ranked entries and their "Not shown" line. The rest of the output, where
    the run stops, and the exit code are the same.
13. `--unread` only adds pairs. Every pair that a run has without it has the same bytes with it. It makes
    no records, and changes neither where a run stops nor its exit code.
14. After its last `...`, or throughout if it has none, a path shows the innermost calls that were
    really open.
15. `--unread` counts every unread byte, or counts none and says so.

## Other rules

- If a value is stored twice with no read between, the first store is dead, and the second isn't
  charged. Whoever removed both would lose the value.
- A silent store that's then overwritten unread stays silent, and isn't also called dead.
- A store that changes only some of its bytes, as when a counter goes up by one, has no silent bytes.
  Dead bytes are counted one by one.
- Storing zeros in a buffer that nothing has written or read isn't silent, although such a buffer
  reads as zeros. So clearing a new buffer and then filling it shows as dead.
- A store that's still unread when the run ends is dead only with `--unread`, and only if the program
  finished. So a program that loops forever never shows its unread bytes.
- If a run didn't finish, that's the reason that `--unread` gives, however many pairs it would add.
- `--unread` doesn't count a byte whose last store was silent (rule 2), or a device's register (rule 3).
- A store that never runs still reserves a writer, on each path to its function. So 65,536 paths to a
  function with 32,768 stores fault with "too many call paths", even if nothing is stored.
- Recursion is folded. A call from a line that's already on the path goes back to that point of the
  path. So with one recursive call, waste at every depth below the first is charged together. With
  several, each order in which they can be nested without a repeat is a path of its own, and one dead
  store in a function with five makes 326 pairs. `--by functions` puts those in one group. The path in
  a fault's message is folded by line too, and is never shortened.
- `--by functions` folds a pair's paths, which were already folded by line, and not the calls that were
  really open. It also looks in those paths for the functions to mark, so one that's open twice may
  have no mark.
- A call that faults doesn't fold back, and marks nothing.
- A path that `--depth` cut and a whole one that reads the same are shortened alike.
- Any `--depth` ranks groups, even one that cuts no path.
- A pair is one kind of waste, so two paths that cause both kinds are ranked twice.
- Of two pairs or groups that tie, the one that wasted a byte earlier is ranked first. Unread bytes are
  wasted after all others, buffer by buffer as declared, and lowest offset first.
- A pair's or a group's buffers are listed worst first, and those that tie in the order that they were
  declared.
- A silent store over a value that no store wrote is paired with `(initial value)`. Grouping leaves
  that as it is, and it matches only itself. So too for `(end of run)`.
- A buffer's own section covers all the pairs, including those below `--top`. Buffers are in the
  order that they were declared, and one with no waste is left out.
- A store that's partly over read bytes and partly over unread ones, and changes nothing, is silent
  only in the read ones.
- An instruction that faults has no effect, and isn't counted.
- A bad access that's exactly 2^42 bytes from the nearest start is said to be in no buffer or device.
- A hexadecimal number gives all 64 bits, so `0xffff_ffff_ffff_ffff` is -1. A decimal one has to be
  below 2^63, even after a minus sign, and a sum or product that doesn't fit in 64 signed bits is
  refused. So the lowest number is written `0x8000_0000_0000_0000`.
- Assembly stops at the first mistake that it finds.
- A signal that comes after the run has ended leaves its report whole and unchanged. The command still
  ends by that signal, in place of any exit code, after any message about a fault, the limit on
  records or lost output.
- Assembling counts as reading the program's text, so a signal then gives no report. One that comes
  while the buffers are being set up does give one.
- A signal that was ignored when the command started, as SIGINT is after a script's `&`, stays ignored.

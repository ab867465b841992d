# Reviews

Gaps 1, 2, 3, 5 and 6 below have since been mended, and README.md now gives the cost in 8. Gaps 4 and 7
are open.

## 2027-01-07, at 246075b: no bug found

**Tried,** on the built command:

- 20,000 generated programs against a profiler written afresh in Python, with random mixes of `--unread`,
  `--by`, `--depth`, `--top`, `--ranges`, `--max-steps` and `--max-records`. They had recursion, devices,
  faults, ties and stores across pages. The reports' words and numbers, the printed bytes and the exit
  codes all matched. A damaged or shortened copy of each never crashed it.
- Odd assembly (quoted `;`, keywords as labels, CRLF, numbers and addresses at the 64-bit edges), options
  at their limits, links, pipes, odd file names, closed input and output, and a report fed back in.
- SIGINT and SIGTERM at random times, each compared with `--max-steps`. Also non-blocking pipes, and a
  reader and a writer that stalled for over a minute.
- 524,288 buffers, 500,000 functions, a million labels, a 40 MB `data` line, 200 MB of printing, and
  `--unread` on all 256 MiB. The slowest, 100 million scattered stores, took 28 seconds.

**For the owner to decide.** README.md or NOTES.md names each of these gaps, and each could hurt a user.

1. **A stopped run with `--unread` can say "Nothing was wasted."**
   `--unread --max-steps 1563 examples/table.asm` does, and exits with 0. One more instruction gives 4,032
   dead bytes. The report begins with "Stopped", but doesn't say that unread bytes weren't looked for.
   Should it say so, if the open question in NOTES.md stays as it's decided?
2. **After a fault, `--unread` calls bytes dead that the program was about to read.** Take
   `store8 [b], 5`, `div r1, r1, 0`, `load8 r1, [b]`. The store is dead, and whoever removes it and mends
   the fault loses the 5. It's so even for "too many call paths", which is the profiler's own limit, as
   `--max-records` is. There it strains rule 5. I had `main` store a byte, call a tree with 65,536 paths
   to a function of 32,767 stores that never run, and then print the byte. With 65,534 more such stores
   in `main`, it faulted and called the byte dead. Without that one store, it finished and printed 0.
   Should a fault, or at least that one, count as a stop?
3. **Nothing that a user can set bounds the memory of `--unread`.** With 64 MiB and a different writer for
   each byte (16,384 paths to 4,096 stores), `--max-records 40000` takes 0.3 GB, and 3.4 GB with `--unread`.
   The ticket's own loop of 64 stores takes 4.0 GB with `--top 64`. Should there be a limit?
4. **Every new call searches its whole path, so depth and breadth multiply.** Nineteen functions that each
   call the next twice take 0.4 seconds. At the end of a chain of 60,000 they take 161, for 2.7 million
   instructions and well within the limit on records. README.md gives only the chain's own 4 seconds. Only
   a generated program would be that deep.

## 2027-01-07, at 06144c2: no bug found

This second review looked where the first didn't. **Tried,** on the built command:

- 3,000 large generated programs whose accesses were known, with paths of up to 55 steps, up to 13,506
  pairs or groups, and `--depth` up to 64. Every entry's rank, paths, bytes, picture and offsets matched.
  Replaying each without its wasted bytes, including those of `--unread`, read the same values.
- A terminal: typing the program in, and Ctrl-C while typing, running, or held by Ctrl-S. Two signals
  during a slow report, also on one processor. A signal to a suspended run, and a limit on file size.
- A flood fill, searches of permutations, and trees with up to 16 recursive calls.
- Six billion instructions, in no more memory than ten million. Counts past 2^32, a `data` line of all
  256 MiB, and a 4.5 GB source. About 80 more odd lines, encodings and spellings of options.
- Builds from before each of the last three tickets, on four programs. Output and speed are unchanged.

**For the owner to decide,** besides the four above. The first three follow from rules in README.md or
NOTES.md.

5. **Folding recursion can blame the wrong function, and nothing marks a folded path.** Say that `eval`
   calls `sum` or `product`. Both call `operands`, which calls `operand`, which may call `eval`. I had
   `operand` make a dead store only under a `product` that was inside a `sum`. The report charged it to
   `main:3 > eval:7 > sum:12 > operands:19 > operand:26`, and never named `product`. Nor did
   `--by functions`, or the message for a fault there. Many parsers and interpreters have this shape.
   Should a folded path be marked?
6. **An index that's 2^32 too large lands in the next buffer, with no fault.** That's easy to get, since
   `load4` extends with zeros. With `buffer a 8` and then `buffer b 8`, run `store4 [a], -1`,
   `load4 r1, [a]`, `store1 [b], 5`, `store1 [a + r1 + 1], 7`, `load1 r2, [b]`. It exits with 0, and calls
   the sound store of 5 dead. With `[a + r1]` it faults, but says "offset -1 doesn't fit in b".
   README.md doesn't say that buffers are 2^32 apart. Should it, or should they be farther apart?
7. **A small recursive program can pass the default limit on records, even when grouped.** A 23-line
   program whose function pushes, calls itself from 12 lines and pops, seven deep, stops with exit code 4.
   With the limit raised it finishes in 2 seconds and 0.8 GB, and `--by functions` shows one group, from
   1,128,870 pairs. Should README.md's Cost say that recursion from many lines does this?
8. **The default options can take more than README.md's 3.3 GB.** With 524,288 buffers of 512 bytes, and a
   loop that stores to each from 20 lines, they took 4.2 GB and printed 523 MB. An entry lists every buffer
   that it touched, and no option limits that. Only a generated program would have so many.

# Reviews

## 2027-01-07, at 246075b: no bug found

**Tried,** on the built command:

- 20,000 generated programs against a profiler written afresh in Python, with random mixes of `--unread`,
  `--by`, `--depth`, `--top`, `--ranges`, `--max-steps` and `--max-records`. They had recursion, devices,
  faults, ties and stores across pages. The reports' words and numbers, the printed bytes and the exit
  codes all matched. A damaged or shortened copy of each never crashed it.
- Odd assembly (quoted `;`, keywords as labels, CRLF, numbers and addresses at the 64-bit edges), options
  at their limits, links, pipes, odd file names, closed input and output, and a report fed back in.
- SIGINT and SIGTERM at random times, each compared with `--max-steps`. Also non-blocking pipes, and a
  reader and a writer that stalled for over a minute.
- 524,288 buffers, 500,000 functions, a million labels, a 40 MB `data` line, 200 MB of printing, and
  `--unread` on all 256 MiB. The slowest, 100 million scattered stores, took 28 seconds.

**For the owner to decide.** README.md or NOTES.md names each of these gaps, and each could hurt a user.

1. **A stopped run with `--unread` can say "Nothing was wasted."**
   `--unread --max-steps 1563 examples/table.asm` does, and exits with 0. One more instruction gives 4,032
   dead bytes. The report begins with "Stopped", but doesn't say that unread bytes weren't looked for.
   Should it say so, if the open question in NOTES.md stays as it's decided?
2. **After a fault, `--unread` calls bytes dead that the program was about to read.** Take
   `store8 [b], 5`, `div r1, r1, 0`, `load8 r1, [b]`. The store is dead, and whoever removes it and mends
   the fault loses the 5. It's so even for "too many call paths", which is the profiler's own limit, as
   `--max-records` is. There it strains rule 5. I had `main` store a byte, call a tree with 65,536 paths
   to a function of 32,767 stores that never run, and then print the byte. With 65,534 more such stores
   in `main`, it faulted and called the byte dead. Without that one store, it finished and printed 0.
   Should a fault, or at least that one, count as a stop?
3. **Nothing that a user can set bounds the memory of `--unread`.** With 64 MiB and a different writer for
   each byte (16,384 paths to 4,096 stores), `--max-records 40000` takes 0.3 GB, and 3.4 GB with `--unread`.
   The ticket's own loop of 64 stores takes 4.0 GB with `--top 64`. Should there be a limit?
4. **Every new call searches its whole path, so depth and breadth multiply.** Nineteen functions that each
   call the next twice take 0.4 seconds. At the end of a chain of 60,000 they take 161, for 2.7 million
   instructions and well within the limit on records. README.md gives only the chain's own 4 seconds. Only
   a generated program would be that deep.

# Wasted Write Profiler

Programs often clear a buffer just before filling it, or save values that are already there. `wasted`
finds those stores. It runs an assembly program on a small invented machine, and ranks the call paths
that caused two kinds of waste:

- **Dead bytes** were stored, and then overwritten before anything read them.
- **Silent bytes** belong to a store that changed nothing, over a value that had been read or preset.

## Profiling a program

This program is examples/score.asm. Its language is described in [The machine](#the-machine).

    buffer score 8

    func main
        call clear
        store4 [score], 7       ; Overwrites four zeros that nothing read.
        load4 r1, [score]
        store2 [score], r1      ; Stores two bytes that are already there.
        ret

    func clear
        store8 [score], 0
        ret

Build the command and run it, from the top of this project:

    stet build -o tmp/wasted
    tmp/wasted examples/score.asm

It prints this report:

    Finished after 7 instructions.

    Bytes
      stored in buffers  14
        dead              4  28.6%  overwritten before being read
        silent            2  14.3%  the value was already there
      sent to devices     0         never waste

    #1  4 dead bytes, 66.7% of the waste
      written by       main:4 > clear:11
      overwritten by   main:5
      in score         [####....] 4 bytes
                       at 0-3

    #2  2 silent bytes, 33.3% of the waste
      already set by   main:5
      stored again by  main:7
      in score         [##......] 2 bytes
                       at 0-1

    Buffer score, 8 bytes
      dead             [####....] 4 bytes
                       at 0-3
      silent           [##......] 2 bytes
                       at 0-1

    A picture spans its buffer: # all these bytes had waste, + some did, . none did.

Each numbered entry is a **pair** of call paths, one that wrote the bytes and one that stored over them.
A path gives the function and line of each call, and then of the store. So #1 says that line 4 called
`clear`, whose line 11 wrote four bytes that line 5 overwrote. The picture and the offsets show where
they are in the buffer. Offsets include both ends, and one field of many records shows as
`8-11 (100 times, 16 apart)`.

There are larger programs in examples/. NOTES.md says how the close cases are decided.

## Options and exit codes

| Option | Meaning |
|-|-|
| `PROGRAM` | The assembly file, or `-` for standard input |
| `-n N`, `--top N` | Show the N most wasteful pairs, or groups (10) |
| `--ranges N` | List up to N ranges of offsets for a buffer (4), and count the bytes in the rest. It also limits a group's lines |
| `--by stores`, `--by calls`, `--by functions` | Group pairs by this much of their paths (`stores`, which is all of it). See [Groups](#groups) |
| `--depth N` | Group pairs by the last N steps of their paths, where N is at least 1 |
| `--unread` | Also count as dead the bytes that are still unread when the program finishes. See [Unread bytes](#unread-bytes) |
| `--max-steps N` | Stop after N instructions, and report on those. Without it a run may go on until Ctrl-C |
| `--max-records N` | Stop once the run has made more than N records (10,000,000), and report on it so far. This bounds its memory (see [Cost](#cost)). It also limits the pairs that `--unread` adds |
| `-q`, `--quiet` | Leave out what the program prints, which otherwise comes before the report |

It exits with 0 after a report, with 1 if the program faulted (the run so far is still reported), with
2 for a wrong option or a program that can't be read or assembled, with 3 if output was lost, and with
4 if the run passed `--max-records`, even at the last instruction that `--max-steps` allows. If its
reader goes away, as after `| head`, it exits quietly with 141.

**Ctrl-C or SIGTERM** stops the run between two instructions, within about a second. What it printed
and its report are written in full, just as `--max-steps` would give them, and the command then ends by
that signal, so a shell shows 130 or 143. A second Ctrl-C ends it at once, though two within 0.2
seconds count as one. A signal while the program's text is still being read ends it with no report.

## What's proved, and what's only tested

`stet prove --thorough` checks the proofs, and `stet test --thorough --scripts` runs the tests, some of
which need Python 3. `stet prove --list-claims` lists exactly what's proved.

**These are proved of each load and store:**

- A byte that has been read since its last store isn't called dead by the next.
- A byte that's stored in a buffer and overwritten unread is counted as dead or silent, and not both.
- A store that changes memory is never called silent, and a write to a device is never called waste.
- Each wasted byte is charged to the pair of its last store and the new one. Nothing else is charged.
- An access succeeds exactly if it's wholly inside a buffer or a device, and touches only its own bytes.
  If it's less than 2^42 bytes from the start of one, it's inside that one or it fails.

**These are proved of each instruction,** in any program that the assembler accepts:

- A store or a push makes one store, for its own line and call path. A load or a pop makes one load, and
  nothing else touches memory. Only a jump, a branch, a call, a return or a halt changes what runs next.
- A call adds its line to the path, or folds back and marks that line, and its return restores the path.
  From its last mark on, a path still shows the innermost calls that are really open.
- It faults only for a bad access, division by zero, too many nested calls or too many call paths, and
  then it changes nothing. It makes at most 8 records.

**These are proved of every run:**

- Leaving out the stores to any one byte that are called dead or silent changes nothing that's read from it.
  For all of memory at once, and for the bytes that `--unread` adds, that's only tested.
- Dead, silent and unread bytes together are at most the bytes stored in buffers.
- The ranking has each pair once, with all its bytes and the worst first, and adds up to the totals. The
  path and line that are looked up for a store are its own.
- Each pair is in exactly one group, with the pairs of its kind that match it on both sides. The groups are
  ranked and add up as pairs do. Shortening the paths, which decides what matches, is only tested.
- `--unread` counts nothing exactly if the run is reported as stopped or faulted, or it would add more
  pairs than its limit. Otherwise it counts a buffer's byte, once, exactly if a store that wasn't silent
  wrote it last and nothing has read it since. It only adds pairs, which end with `(end of run)`.
- The machine runs no instruction once it's past its limit on records, and stops early only if it says
  that the program finished or faulted. Under `--max-records N`, it holds at most 2N + 65,553 items for
  paths, pairs and returns, and its buffers never grow.
- Running instructions can't crash the profiler, unless a count passes 2^63 or the computer runs out of
  memory.

**The rest is only tested:**

- Tests check that the assembler reads each instruction and declaration as it's written. That includes
  telling a buffer from a device, which all that's proved about devices depends on.
- They check preset data, arithmetic, which way a branch goes, the stack, the console and the loop that
  runs one instruction after another. They check that the machine faults when it should, and says
  rightly how a run ended.
- They check all that's printed, including counts, paths and their marks, a group's lines, offsets,
  pictures, the order of ties and the messages for faults.
- They check the options, exit codes and signals, and that neither grouping nor `--unread` changes where
  a run stops.
- They check that damaged programs don't crash the assembler, the machine's setup or the report.

Many tests compare the command's reports on generated programs with those of a plain profiler that shares
no code with it (src/model.tests and src/model_report.tests). The figures in [Cost](#cost) are only measured.

## The machine

The registers `r0` to `r15` and `sp` have 64 bits and start at 0. Memory is little-endian, and needs
no alignment. A run starts at `main`, and ends when that returns or at `halt`.

| Declaration | Meaning |
|-|-|
| `const NAME N` | A constant |
| `buffer NAME N` | N bytes of memory, which read as 0 until they're written |
| `data NAME 1, 2, "text"` | A buffer that's preset to these bytes |
| `device NAME N` | N bytes of device registers, which keep what's written. A store at the start of a device named `console` prints its low byte |
| `func NAME` | Starts a function, whose last instruction has to be `ret`, `jmp` or `halt` |
| `NAME:` | A label, which only its own function can jump to |

| Instruction | Meaning |
|-|-|
| `mov R, V` | Sets a register |
| `add R, R, V` | Also `sub`, `mul`, `div`, `rem`, `and`, `or`, `xor`, `shl`, `shr` and `sar`. Results wrap, division is signed and rounds toward 0, and a shift uses the low 6 bits of V |
| `load4 R, [A]` | Also `load1`, `load2` and `load8`. Extends the number with zeros |
| `store4 [A], V` | Also `store1`, `store2` and `store8` |
| `push V`, `pop R` | Move 8 bytes to or from the stack at `sp`, which grows down. Set one up with `buffer stack 256` and `mov sp, stack.end` |
| `beq R, V, LABEL` | Also `bne`, `blt`, `ble`, `bgt` and `bge`, which are signed |
| `jmp LABEL`, `call NAME`, `ret`, `halt` | Return addresses are kept outside memory |

N is made of numbers (`1_000`, `0xff`, `'a'`) and names declared above, joined by `+`, `-` and `*`. A
buffer's or device's name is its address, and it also has `NAME.size` and `NAME.end`. A value V may add
one register to that, and an address A two, as in `[grid + r1 + r2 + 4]`. Quotes can hold `\n`, `\t`,
`\0`, `\\`, `\'` and `\"`. A comment starts with `;`.

The machine has 256 MiB, given out in pages of 512 bytes, and nests up to 65,536 calls. It faults on
an access that isn't wholly inside one buffer or device, and on division by zero.

The Nth buffer or device that's declared has the address N × 2^43. A bad access less than 2^42 bytes from
one's start, on either side, faults with that one's name and the true offset. **A wilder address can
still land in another buffer,** with no fault.

## Groups

One cause is often split over many pairs, as by an unrolled loop or by recursion. Two options shorten
each path, and pairs form one **group** if they're the same kind of waste, their earlier paths shorten
alike, and their later paths do too.

| Option | What's left of `main:4 > draw:9 > fill:20` |
|-|-|
| `--by stores` | All of it |
| `--by calls` | `main:4 > draw:9 > fill` |
| `--by functions` | `main > draw > fill` |
| `--depth 2` | `draw:9 > fill:20` |
| `--by functions --depth 1` | `fill` |

A path that's shorter than `--depth` stays whole, and nothing marks one that was cut.

With `--by calls`, `--by functions` or any `--depth`, the report ranks groups in place of pairs.
examples/packet.asm has four pairs of 16.7%, which `tmp/wasted --by calls examples/packet.asm` shows as:

    #1  3,200 dead bytes, 66.9% of the waste, from 4 pairs
      written by       main:9 > clear:17-20
      overwritten by   main:10 > copy:27, 29, 31, 33
      in packet        [#####################...........] 3,200 bytes
                       at 0-31

The last step lists the lines of the group's stores on that side, and "and N more" counts the lines
past `--ranges`. A group's bytes are the sum of its pairs', and its picture and offsets show every byte
that any of them affected. All pairs are grouped before `--top` applies. The rest of the output and the
exit code stay the same, and records are still counted by pair.

## Recursion

Recursion is folded: a call from a line that's already on the path goes back to that point. With one
recursive call, waste at every depth below the first is charged together. With several, each order in
which they can nest without a repeat is a path of its own, so one dead store under five makes 326 pairs.

**`...` marks where calls may be left out.** If a line's call folded back anywhere in the run, its step
is marked in every path, unless it's the last:

    main:3 > eval:7 > sum:12 > ... > operands:18 > operand:26

After its last `...`, or throughout if it has none, a path shows the innermost calls that were really
open. **The callers before a mark may be an outer call's.** Here `operands` may have been called by some
other function, deep inside `sum`. The mark replaces the ` > ` before a step, so the first step shown has
none. It changes no pair, group or rank. A fault's path is marked too, always by line, and is
never shortened.

`--by functions` also folds recursion by name, which puts those 326 pairs in one group. Reading from
`main`, a name that's already there cuts the path back to it, so `main > a > b > a > c` becomes
`main > ... > a > c`. Steps are then marked by name and not by line: a function's step is marked, even as
the last, if it's twice on any path that the run took. `--depth` applies after that, and doesn't count
`...` as a step.

## Unread bytes

Some programs leave their results in memory, so a store that nothing reads or overwrites isn't usually
called waste. With `--unread`, each byte that the program stored, and hasn't read since, is dead once
the program has finished. It's charged to the path of its last store, with `(end of run)` as the later
path. `tmp/wasted --unread examples/table.asm` shows:

    #1  4,032 dead bytes, 100.0% of the waste
      written by       main:5 > clear:15
      overwritten by   (end of run)
      in table         [+###############################] 4,032 bytes
                       at 64-4095

These are dead bytes like any others, in the totals, the ranking, the groups and their buffer's section.
The option only adds pairs. They make no records, so it changes neither where a run stops nor its exit
code. It doesn't count a byte that no store wrote, one whose last store was already called silent, or
a device's register.

**A run that doesn't finish counts no unread bytes,** whether it faults or is stopped by `--max-steps`,
`--max-records` or a signal. Its program may have been about to read them, so it wouldn't be safe to
leave those stores out. It gets the report that it has without the option, and then:

    Unread bytes weren't counted, since the program didn't finish.

**Nor are any counted if they'd add more pairs than `--max-records`,** which bounds their memory. Only
their own pairs count for this, before any grouping. The exit code stays, and the last line is then:

    Unread bytes weren't counted, since they'd add more pairs than --max-records.

## Cost

Buffers take five times their size, since each byte has a 32-bit shadow. The shadow says whether the
byte has been read, and names its last **writer**, which is one store on one call path. A path reserves a
writer for every store in its function, whether or not that store runs. A run that would reserve 2^31 of
them, or take more than 2^32 paths, faults with "too many call paths".

The rest of a run's memory grows with its **records**, at about 60 to 200 bytes each. It makes one:

- the first time that a `call` line is run on a call path, even if the call folds back as recursion;
- the first time that a pair wastes a byte in a page, counting 512-byte pages from a buffer's start.

The run stops just after the instruction that takes it past `--max-records`. That instruction is
counted and has its whole effect, which can be up to 8 records. **For the default limit, allow about 2 GB
besides the buffers.** Grouping can add 0.4 GB to that, and `--unread` 0.7 GB. A large `--top` takes more,
for the entries that it shows.

These whole runs, with their reports, were measured on one server. It runs about 300 million instructions
a second, or 30 million if they store at random all over memory.

| The run | Time | Memory |
|-|-|-|
| All 256 MiB are filled twice | 1 s | 1.5 GB |
| A loop that's unrolled into 64 stores does the same, with `--max-records 34000000` | 6 s | 6.1 GB |
| All 256 MiB are filled a byte at a time, with `--unread` | 6 s | 1.3 GB |
| Forty functions that each call the next twice reach the default limit | 2 s | 1.0 GB |
| The same run is grouped with `--by functions` | 4 s | 1.1 GB |
| Ten million different pairs reach the default limit, with 256 MiB of buffers | 4 s | 3.2 GB |

Three kinds of program cost more than you might expect:

- **Depth and breadth multiply.** The first time that a path makes a call, the whole path is searched for
  recursion. Nineteen functions that each call the next twice take 0.2 seconds or less alone, and about
  108 at the end of a chain of 60,000, although that's well within the limit on records.
- **Recursion from many lines makes many records, even when grouped,** since grouping is done after the
  run. A function that pushes, calls itself from 12 lines and pops, seven deep, passes the default limit.
  With `--max-records 100000000` it finishes in 2 seconds and 0.7 GB.
- **Very many buffers take more memory, and make a very long report.** An entry lists every buffer that it
  touched, and no option limits that. Storing to each of 524,288 buffers from 20 lines takes 4.3 GB, and
  prints 523 MB.

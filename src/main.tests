// What the tests in command/ share. They run the real main on a simulated computer, and there's a
// file of them for each feature.
import server/scenarios { CommandResult, run_command }
import ./model
import ./model_report { Grouping, squeezed }
import ./samples { Sample }

pub const greeter = """
  device console 1
  buffer letter 1
  func main
      store1 [letter], 'h'
      store1 [letter], 'i'
      load1 r1, [letter]
      store1 [letter], r1
      store1 [console], r1
      ret
  """

pub const greeter_report = """
  Finished after 6 instructions.

  Bytes
    stored in buffers  3
      dead             1  33.3%  overwritten before being read
      silent           1  33.3%  the value was already there
    sent to devices    1         never waste

  #1  1 dead byte, 50.0% of the waste
    written by       main:4
    overwritten by   main:5
    in letter        [#] 1 byte
                     at 0

  #2  1 silent byte, 50.0% of the waste
    already set by   main:5
    stored again by  main:7
    in letter        [#] 1 byte
                     at 0

  Buffer letter, 1 byte
    dead             [#] 1 byte
                     at 0
    silent           [#] 1 byte
                     at 0

  A picture spans its buffer: # all these bytes had waste, + some did, . none did.

  """

pub fn with_tool(scene: fn()) {
  scenarios.run(main, autostart: false, files: [("greeter.asm", greeter)], scene)
}

pub type Top = Int where 0 <= it <= 12
pub type Ranges = Int where 1 <= it <= 4

pub fn stopped_for_records(limit: Str, stdout: Str) -> CommandResult {
  stderr = "wasted: the run passed its limit of {limit}; --max-records raises it\n"
  CommandResult { exit_code: 4, stdout, stderr }
}

pub fn forty() -> Text {
  var source = "buffer cell 8\nfunc main\n call f1\n ret\n"
  for i in 1..40 {
    source.add("func f{i}\n call f{i + 1}\n call f{i + 1}\n ret\n")
  }

  source + "func f40\n store8 [cell], 1\n ret\n"
}

const cleared_table = """
  buffer table 4096
  func main
      call clear
  next:
      load8 r2, [table + r3]
      add r3, r3, 8
      blt r3, 64, next
      ret
  func clear
      mov r1, 0
  more:
      store8 [table + r1], 0
      add r1, r1, 8
      blt r1, table.size, more
      ret
  """

test "a table's unread bytes are dead only with --unread" with scenarios {
  expected = """
    Finished after 1,564 instructions.

    Bytes
      stored in buffers  4,096
        dead             4,032  98.4%  overwritten before being read
        silent               0   0.0%  the value was already there
      sent to devices        0         never waste

    #1  4,032 dead bytes, 100.0% of the waste
      written by       main:3 > clear:12
      overwritten by   (end of run)
      in table         [+###############################] 4,032 bytes
                       at 64-4095

    Buffer table, 4,096 bytes
      dead             [+###############################] 4,032 bytes
                       at 64-4095

    A picture spans its buffer: # all these bytes had waste, + some did, . none did.

    """
  without = """
    Finished after 1,564 instructions.

    Bytes
      stored in buffers  4,096
        dead                 0  0.0%  overwritten before being read
        silent               0  0.0%  the value was already there
      sent to devices        0        never waste

    Nothing was wasted.

    """
  with_tool(() => {
    expect run_command("--unread -", input: cleared_table) == CommandResult { stdout: expected }
    expect run_command("-", input: cleared_table) == CommandResult { stdout: without }
  })
}

test "unread bytes are counted one by one, and only if a store wrote them" with scenarios {
  source = """
    data name "abcdefgh"
    buffer word 16
    func main
        store8 [word], 1
        store8 [word], 2
        load2 r1, [word + 2]
        store1 [name + 1], 'B'
        load1 r1, [name + 4]
        halt
    """
  expected = """
    Finished after 6 instructions.

    Bytes
      stored in buffers  17
        dead             15  88.2%  overwritten before being read
        silent            0   0.0%  the value was already there
      sent to devices     0         never waste

    #1  8 dead bytes, 53.3% of the waste
      written by       main:4
      overwritten by   main:5
      in word          [########........] 8 bytes
                       at 0-7

    #2  6 dead bytes, 40.0% of the waste
      written by       main:5
      overwritten by   (end of run)
      in word          [##..####........] 6 bytes
                       at 0-1, 4-7

    #3  1 dead byte, 6.7% of the waste
      written by       main:7
      overwritten by   (end of run)
      in name          [.#......] 1 byte
                       at 1

    Buffer name, 8 bytes
      dead             [.#......] 1 byte
                       at 1

    Buffer word, 16 bytes
      dead             [########........] 14 bytes
                       at 0-7

    A picture spans its buffer: # all these bytes had waste, + some did, . none did.

    """
  with_tool(() => {
    expect run_command("--unread -", input: source) == CommandResult { stdout: expected }
  })
}

test "in a tie, unread bytes come last, by buffer and then by offset" with scenarios {
  source = """
    buffer first 12
    buffer second 4
    func main
        store4 [second], 1
        store4 [first + 8], 2
        store4 [first], 3
        store4 [first + 4], 4
        store4 [first + 4], 5
        load4 r1, [first + 4]
        ret
    """
  expected = """
    Finished after 7 instructions.

    Bytes
      stored in buffers  20
        dead             16  80.0%  overwritten before being read
        silent            0   0.0%  the value was already there
      sent to devices     0         never waste

    #1  4 dead bytes, 25.0% of the waste
      written by       main:7
      overwritten by   main:8
      in first         [....####....] 4 bytes
                       at 4-7

    #2  4 dead bytes, 25.0% of the waste
      written by       main:6
      overwritten by   (end of run)
      in first         [####........] 4 bytes
                       at 0-3

    #3  4 dead bytes, 25.0% of the waste
      written by       main:5
      overwritten by   (end of run)
      in first         [........####] 4 bytes
                       at 8-11

    #4  4 dead bytes, 25.0% of the waste
      written by       main:4
      overwritten by   (end of run)
      in second        [####] 4 bytes
                       at 0-3

    Buffer first, 12 bytes
      dead             [############] 12 bytes
                       at 0-11

    Buffer second, 4 bytes
      dead             [####] 4 bytes
                       at 0-3

    A picture spans its buffer: # all these bytes had waste, + some did, . none did.

    """
  with_tool(() => {
    expect run_command("--unread -", input: source) == CommandResult { stdout: expected }
  })
}

test "grouping leaves the end of the run as it is" with scenarios {
  source = """
    buffer left 24
    buffer right 24
    func main
        mov r1, left
        call fill
        mov r1, right
        call fill
        store8 [left], 9
        load8 r2, [left]
        ret
    func fill
        store8 [r1], 1
        store8 [r1 + 8], 1
        store8 [r1 + 16], 1
        ret
    """
  by_calls = """
    Finished after 15 instructions.

    Bytes
      stored in buffers  56
        dead             48  85.7%  overwritten before being read
        silent            0   0.0%  the value was already there
      sent to devices     0         never waste

    #1  24 dead bytes, 50.0% of the waste, from 3 pairs
      written by       main:7 > fill:12-14
      overwritten by   (end of run)
      in right         [########################] 24 bytes
                       at 0-23

    #2  16 dead bytes, 33.3% of the waste, from 2 pairs
      written by       main:5 > fill:13-14
      overwritten by   (end of run)
      in left          [........################] 16 bytes
                       at 8-23

    #3  8 dead bytes, 16.7% of the waste, from 1 pair
      written by       main:5 > fill:12
      overwritten by   main:8
      in left          [########................] 8 bytes
                       at 0-7

    Buffer left, 24 bytes
      dead             [########################] 24 bytes
                       at 0-23

    Buffer right, 24 bytes
      dead             [########################] 24 bytes
                       at 0-23

    A picture spans its buffer: # all these bytes had waste, + some did, . none did.

    """
  by_functions = """
    Finished after 15 instructions.

    Bytes
      stored in buffers  56
        dead             48  85.7%  overwritten before being read
        silent            0   0.0%  the value was already there
      sent to devices     0         never waste

    #1  40 dead bytes, 83.3% of the waste, from 5 pairs
      written by       main > fill:12-14
      overwritten by   (end of run)
      in right         [########################] 24 bytes
                       at 0-23
      in left          [........################] 16 bytes
                       at 8-23

    Not shown: 1 group with 8 bytes.

    Buffer left, 24 bytes
      dead             [########################] 24 bytes
                       at 0-23

    Buffer right, 24 bytes
      dead             [########################] 24 bytes
                       at 0-23

    A picture spans its buffer: # all these bytes had waste, + some did, . none did.

    """
  with_tool(() => {
    expect run_command("--unread --by calls -", input: source) == CommandResult { stdout: by_calls }
    expect run_command("--unread --by functions --top 1 -", input: source)
      == CommandResult { stdout: by_functions }
  })
}

test "unread bytes make no records" with scenarios {
  source = """
    buffer stack 32
    func main
        mov sp, stack.end
        push 1
        push 2
        push 3
        pop r1
        ret
    """
  expected = """
    Finished after 6 instructions.

    Bytes
      stored in buffers  24
        dead             16  66.7%  overwritten before being read
        silent            0   0.0%  the value was already there
      sent to devices     0         never waste

    #1  8 dead bytes, 50.0% of the waste
      written by       main:5
      overwritten by   (end of run)
      in stack         [................########........] 8 bytes
                       at 16-23

    #2  8 dead bytes, 50.0% of the waste
      written by       main:4
      overwritten by   (end of run)
      in stack         [........................########] 8 bytes
                       at 24-31

    Buffer stack, 32 bytes
      dead             [................################] 16 bytes
                       at 16-31

    A picture spans its buffer: # all these bytes had waste, + some did, . none did.

    """
  uncounted = """
    Finished after 6 instructions.

    Bytes
      stored in buffers  24
        dead              0  0.0%  overwritten before being read
        silent            0  0.0%  the value was already there
      sent to devices     0        never waste

    Nothing was wasted.
    Unread bytes weren't counted, since they'd add more pairs than --max-records.

    """
  with_tool(() => {
    expect run_command("--unread --max-records 2 -", input: source)
      == CommandResult { stdout: expected }
    expect run_command("--unread --max-records 0 -", input: source)
      == CommandResult { stdout: uncounted }
  })
}

test "a program that reads all that it stores leaves nothing unread" with scenarios {
  source = """
    data seed 1, 2, 3, 4
    buffer cell 8
    func main
        store4 [cell], 7
        load4 r1, [cell]
        ret
    """
  expected = """
    Finished after 3 instructions.

    Bytes
      stored in buffers  4
        dead             0  0.0%  overwritten before being read
        silent           0  0.0%  the value was already there
      sent to devices    0        never waste

    Nothing was wasted.

    """
  with_tool(() => {
    expect run_command("--unread -", input: source) == CommandResult { stdout: expected }
  })
}

test "a silent store and a write to a device aren't dead for being unread" with scenarios {
  with_tool(() => {
    expect run_command("--unread -q greeter.asm") == CommandResult { stdout: greeter_report }
  })
}

test "a run that faults in a store counts no unread bytes" with scenarios {
  source = "buffer b 4\nfunc main\nstore2 [b], 1\nstore4 [b + 1], 2\nret"
  with_tool(() => {
    faulted = run_command("--unread -", input: source)
    expect faulted.exit_code == 1
    expect faulted == with_last_line(run_command("-", input: source), unfinished)
  })
}

const unfinished = "Unread bytes weren't counted, since the program didn't finish.\n"

fn with_last_line(ran: CommandResult, line: Str) -> CommandResult {
  CommandResult { ..ran, stdout: ran.stdout + line }
}

// After 1,539 instructions the table is clear, and the program is about to read its first 64 bytes.
test "a run that's stopped doesn't call dead what its program may yet read" with scenarios {
  limit = each("--max-records 0", "--max-steps 100", "--max-steps 1539", "--max-steps 1563")
  with_tool(() => {
    stopped = run_command("--unread {limit} -", input: cleared_table)
    expect stopped.stdout.starts_with("Stopped after ")
    expect stopped == with_last_line(run_command("{limit} -", input: cleared_table), unfinished)
  })
}

test "a run that's stopped just short says that unread bytes weren't counted" with scenarios {
  stdout = """
    Stopped after 1,563 instructions.

    Bytes
      stored in buffers  4,096
        dead                 0  0.0%  overwritten before being read
        silent               0  0.0%  the value was already there
      sent to devices        0        never waste

    Nothing was wasted.
    Unread bytes weren't counted, since the program didn't finish.

    """
  with_tool(() => {
    expect run_command("--unread --max-steps 1563 -", input: cleared_table)
      == CommandResult { stdout }
  })
}

test "a program that ends at the last step that's allowed counts its unread bytes" with scenarios {
  with_tool(() => {
    expect run_command("--unread --max-steps 1564 -", input: cleared_table)
      == run_command("--unread -", input: cleared_table)
  })
}

test "a generated program gets the plain profiler's unread bytes" (
  sample: Sample,
  top: Top,
  ranges: Ranges,
  grouping: Grouping,
) with scenarios {
  outcome = model.profile(sample.lines(), 400, with_unread: true)
  with_tool(() => {
    command = "- -q --unread --max-steps 400 --top {top} --ranges {ranges}"
    pairs = run_command(command, input: sample.source())
    expect squeezed(pairs.stdout) == squeezed(model_report.text(outcome, top, ranges))
    groups = run_command("{command} {grouping.options()}", input: sample.source())
    expect squeezed(groups.stdout) == squeezed(model_report.text(outcome, top, ranges, grouping))
  })
}

// Lists the ranked entries without their ranks and percentages.
fn entries(report: Str) -> List<Text> {
  report.split_text("\n\n").filter_map(section => {
    (heading, rest) = section.cut_text("% of the waste")
    rows = try rest
    some("{try heading.cut_last(',').0.cut(' ').1}{rows}")
  })
}

test "--unread only adds pairs, however the run ends" (sample: Sample, limit: u8) with scenarios {
  with_tool(() => {
    command = "- --top 9999 --max-steps 400 --max-records {limit}"
    without = run_command(command, input: sample.source())
    ran = run_command("{command} --unread", input: sample.source())
    expect entries(ran.stdout).filter(entry => not entry.contains("(end of run)"))
      == entries(without.stdout)

    // This is what the program printed, and how many instructions it ran.
    expect ran.stdout.cut_text("\nBytes\n").0 == without.stdout.cut_text("\nBytes\n").0
    expect ran.exit_code == without.exit_code and ran.stderr == without.stderr
  })
}

fn dead_total(report: Str) -> Int? {
  row = try squeezed(report).first_where(line => line.starts_with("dead "))
  (try row.words().get(1)).replace(",", "").to_int()
}

test "--unread counts every unread byte, or counts none and says so" (sample: Sample, limit: u8)
    with scenarios {
  outcome = model.profile(sample.lines(), 400, limit, with_unread: true)
  with_tool(() => {
    command = "- -q --max-steps 400 --max-records {limit}"
    without = run_command(command, input: sample.source()).stdout
    ran = run_command("{command} --unread", input: sample.source()).stdout
    if ran.strip_prefix(without) is some(rest) and rest != "" {
      expect rest.starts_with("Unread bytes weren't counted, since ") and rest.count("\n") == 1
    } else {
      expect dead_total(without) is some(dead) and dead_total(ran) == dead + outcome.unread.size
    }

    expect squeezed(ran) == squeezed(model_report.text(outcome, 10, 4))
  })
}

const divide = "buffer b 8\nfunc main\nstore8 [b], 5\ndiv r1, r1, 0\nload8 r1, [b]\nret"

test "a run that faults doesn't call dead what its program was about to read" with scenarios {
  expected = """
    Faulted after 1 instruction.

    Bytes
      stored in buffers  8
        dead             0  0.0%  overwritten before being read
        silent           0  0.0%  the value was already there
      sent to devices    0        never waste

    Nothing was wasted.

    """
  with_tool(() => {
    faulted = run_command("--unread -", input: divide)
    expect faulted.stdout == expected + unfinished
    expect faulted.exit_code == 1
      and faulted.stderr == "wasted: fault at main:4: division by zero\n"
  })
}

const too_many_pairs =
  "Unread bytes weren't counted, since they'd add more pairs than --max-records.\n"

const two_stores = "buffer b 8\nfunc main\nstore4 [b], 1\nstore4 [b + 4], 2\nret"

test "unread bytes aren't counted if they'd add too many pairs, even to one group" with scenarios {
  expected = """
    Finished after 3 instructions.

    Bytes
      stored in buffers  8
        dead             0  0.0%  overwritten before being read
        silent           0  0.0%  the value was already there
      sent to devices    0        never waste

    Nothing was wasted.

    """
  with_tool(() => {
    expect run_command("--unread --by calls --max-records 1 -", input: two_stores)
      == CommandResult { stdout: expected + too_many_pairs }
  })
}

test "unread bytes may add just as many pairs as --max-records" with scenarios {
  stdout = """
    Finished after 3 instructions.

    Bytes
      stored in buffers  8
        dead             8  100.0%  overwritten before being read
        silent           0    0.0%  the value was already there
      sent to devices    0          never waste

    #1  4 dead bytes, 50.0% of the waste
      written by       main:3
      overwritten by   (end of run)
      in b             [####....] 4 bytes
                       at 0-3

    #2  4 dead bytes, 50.0% of the waste
      written by       main:4
      overwritten by   (end of run)
      in b             [....####] 4 bytes
                       at 4-7

    Buffer b, 8 bytes
      dead             [########] 8 bytes
                       at 0-7

    A picture spans its buffer: # all these bytes had waste, + some did, . none did.

    """
  with_tool(() => {
    expect run_command("--unread --max-records 2 -", input: two_stores) == CommandResult { stdout }
  })
}

type Slot = Int where 0 <= it <= 7
type Touch = store(Slot) | load(Slot)

// The samples make far more records than unread pairs, so a limit seldom falls between the two.
test "--max-records bounds the pairs that --unread adds, and only its own count" (
  touches: List<Touch>,
  grouping: Grouping,
) with scenarios {
  var source = "buffer b 1024\nfunc main\n", unread = Set<Slot>(), records = 0
  for i, touch in touches.first_items(16) {
    match touch {
      :store(slot) => {
        source.add("store2 [b + {slot * 73}], {i + 1}\n")  // The last slot is in two pages.
        if not unread.add(slot) {
          records += if slot == 7 { 2 } else { 1 }
        }
      }
      :load(slot) => {
        source.add("load2 r1, [b + {slot * 73}]\n")
        _ = unread.swap_remove(slot)
      }
    }
  }

  source.add("ret")
  with_tool(() => {
    command = "- {grouping.options()}"
    counted = run_command("{command} --unread", input: source)
    uncounted = with_last_line(run_command(command, input: source), too_many_pairs)
    for limit in records..=max(records, unread.size) {
      expect run_command("{command} --unread --max-records {limit}", input: source)
        == if unread.size <= limit { counted } else { uncounted }
    }
  })
}

// What the tests in command/ share. They run the real main on a simulated computer, and there's a
// file of them for each feature.
import server/scenarios { CommandResult, run_command }
import ./model
import ./model_report { Grouping, squeezed }
import ./samples { Sample }

pub const greeter = """
  device console 1
  buffer letter 1
  func main
      store1 [letter], 'h'
      store1 [letter], 'i'
      load1 r1, [letter]
      store1 [letter], r1
      store1 [console], r1
      ret
  """

pub const greeter_report = """
  Finished after 6 instructions.

  Bytes
    stored in buffers  3
      dead             1  33.3%  overwritten before being read
      silent           1  33.3%  the value was already there
    sent to devices    1         never waste

  #1  1 dead byte, 50.0% of the waste
    written by       main:4
    overwritten by   main:5
    in letter        [#] 1 byte
                     at 0

  #2  1 silent byte, 50.0% of the waste
    already set by   main:5
    stored again by  main:7
    in letter        [#] 1 byte
                     at 0

  Buffer letter, 1 byte
    dead             [#] 1 byte
                     at 0
    silent           [#] 1 byte
                     at 0

  A picture spans its buffer: # all these bytes had waste, + some did, . none did.

  """

pub fn with_tool(scene: fn()) {
  scenarios.run(main, autostart: false, files: [("greeter.asm", greeter)], scene)
}

pub type Top = Int where 0 <= it <= 12
pub type Ranges = Int where 1 <= it <= 4

fn stopped_for_records(limit: Str, stdout: Str) -> CommandResult {
  stderr = "wasted: the run passed its limit of {limit}; --max-records raises it\n"
  CommandResult { exit_code: 4, stdout, stderr }
}

fn forty() -> Text {
  var source = "buffer cell 8\nfunc main\n call f1\n ret\n"
  for i in 1..40 {
    source.add("func f{i}\n call f{i + 1}\n call f{i + 1}\n ret\n")
  }

  source + "func f40\n store8 [cell], 1\n ret\n"
}

test "forty functions that each call the next twice are stopped, and reported on" with scenarios {
  expected = """
    Stopped after 1,643 instructions.

    Bytes
      stored in buffers  2,576
        dead             2,568  99.7%  overwritten before being read
        silent               0   0.0%  the value was already there
      sent to devices        0         never waste

    Not shown: 321 pairs with 2,568 bytes.

    Buffer cell, 8 bytes
      dead             [########] 2,568 bytes
                       at 0-7

    A picture spans its buffer: # all these bytes had waste, + some did, . none did.

    """
  with_tool(() => {
    expect run_command("--max-records 1000 --top 0 -", input: forty())
      == stopped_for_records("1,000 records", expected)
  })
}

test "a pair makes a record in each page that it wastes bytes in" with scenarios {
  three_pages = """
    buffer table 1032
    func main
        mov r1, 0
    next:
        store8 [table + r1], 1
        store8 [table + r1], 2
        add r1, r1, 8
        blt r1, table.size, next
        ret
    """
  sections = """
    Bytes
      stored in buffers  2,064
        dead             1,032  50.0%  overwritten before being read
        silent               0   0.0%  the value was already there
      sent to devices        0         never waste

    #1  1,032 dead bytes, 100.0% of the waste
      written by       main:5
      overwritten by   main:6
      in table         [################################] 1,032 bytes
                       at 0-1031

    Buffer table, 1,032 bytes
      dead             [################################] 1,032 bytes
                       at 0-1031

    A picture spans its buffer: # all these bytes had waste, + some did, . none did.

    """
  with_tool(() => {
    expect run_command("--max-records 2 -", input: three_pages)
      == stopped_for_records("2 records", "Stopped after 515 instructions.\n\n{sections}")
    expect run_command("--max-records 3 -", input: three_pages)
      == CommandResult { stdout: "Finished after 518 instructions.\n\n{sections}" }
  })
}

test "the instruction that passes the limit on records has its whole effect" with scenarios {
  word = """
    buffer word 8
    device console 1
    func main
        store1 [console], 'a'
        store2 [word], 1
        store2 [word + 2], 2
        store4 [word + 4], 3
        store8 [word], 9
        store1 [console], 'b'
        ret
    """
  expected = """
    a

    Stopped after 5 instructions.

    Bytes
      stored in buffers  16
        dead              8  50.0%  overwritten before being read
        silent            0   0.0%  the value was already there
      sent to devices     1         never waste

    #1  4 dead bytes, 50.0% of the waste
      written by       main:7
      overwritten by   main:8
      in word          [....####] 4 bytes
                       at 4-7

    #2  2 dead bytes, 25.0% of the waste
      written by       main:5
      overwritten by   main:8
      in word          [##......] 2 bytes
                       at 0-1

    #3  2 dead bytes, 25.0% of the waste
      written by       main:6
      overwritten by   main:8
      in word          [..##....] 2 bytes
                       at 2-3

    Buffer word, 8 bytes
      dead             [########] 8 bytes
                       at 0-7

    A picture spans its buffer: # all these bytes had waste, + some did, . none did.

    """
  with_tool(() => {
    expect run_command("--max-records 1 -", input: word)
      == stopped_for_records("1 record", expected)
  })
}

test "a call that folds back makes a record, even as the last step that's allowed" with scenarios {
  down = """
    buffer cell 4
    func main
        mov r1, 5
        call down
        store4 [cell], 1
        store4 [cell], 2
        ret
    func down
        beq r1, 0, done
        sub r1, r1, 1
        call down
    done:
        ret
    """
  stopped = """
    Stopped after 8 instructions.

    Bytes
      stored in buffers  0
        dead             0  0.0%  overwritten before being read
        silent           0  0.0%  the value was already there
      sent to devices    0        never waste

    Nothing was wasted.

    """
  finished = """
    Finished after 27 instructions.

    Bytes
      stored in buffers  8
        dead             4  50.0%  overwritten before being read
        silent           0   0.0%  the value was already there
      sent to devices    0         never waste

    #1  4 dead bytes, 100.0% of the waste
      written by       main:5
      overwritten by   main:6
      in cell          [####] 4 bytes
                       at 0-3

    Buffer cell, 4 bytes
      dead             [####] 4 bytes
                       at 0-3

    A picture spans its buffer: # all these bytes had waste, + some did, . none did.

    """
  with_tool(() => {
    expect run_command("--max-records 2 --max-steps 8 -", input: down)
      == stopped_for_records("2 records", stopped)
    expect run_command("--max-records 4 -", input: down) == CommandResult { stdout: finished }
  })
}

test "the limit on records can be 0, but no less" with scenarios {
  clean = """
    device console 1
    buffer cell 1
    func main
        store1 [console], 'k'
        store1 [console], 'k'
        store1 [cell], 1
        load1 r1, [cell]
        store1 [cell], 2
        ret
    """
  expected = """
    kk

    Finished after 6 instructions.

    Bytes
      stored in buffers  2
        dead             0  0.0%  overwritten before being read
        silent           0  0.0%  the value was already there
      sent to devices    2        never waste

    Nothing was wasted.

    """
  with_tool(() => {
    expect run_command("--max-records 0 -", input: clean) == CommandResult { stdout: expected }
    refused = run_command("--max-records -1 -", input: clean)
    expect refused.exit_code == 2
      and refused.stdout == ""
      and refused.stderr.contains("--max-records")
  })
}

test "a generated program stops at the record that the plain profiler does" (
  sample: Sample,
  choice: u8,
) with scenarios {
  limit = Int(choice) % (model.profile(sample.lines(), 400).records.size + 1)
  outcome = model.profile(sample.lines(), 400, limit)
  with_tool(() => {
    limited = run_command("- --max-steps 400 --max-records {limit}", input: sample.source())
    if outcome.ending is :too_many_records {
      by_steps = run_command("- --max-steps {outcome.steps}", input: sample.source())
      expect limited == stopped_for_records(model.counted(limit, "record"), by_steps.stdout)
    } else {
      expect limited == run_command("- --max-steps 400", input: sample.source())
    }
  })
}

const packet = """
  buffer packet 48
  buffer log 8
  func main
      call clear
      call copy
      store8 [log], 1
      store8 [log], 2
      call clear
      ret
  func clear
      store8 [packet], 0
      store8 [packet + 8], 0
      store8 [packet + 16], 0
      mov r1, 0
      store8 [packet + 24], 0
      store8 [packet + 32], 0
      store8 [packet + 40], 0
      ret
  func copy
      store8 [packet], 1
      load8 r1, [packet]
      store8 [packet + 8], 2
      load8 r1, [packet + 8]
      store8 [packet + 16], 3
      load8 r1, [packet + 16]
      store8 [packet + 24], 4
      load8 r1, [packet + 24]
      ret
  """

test "--by calls groups the stores of one call, and lists their lines" with scenarios {
  expected = """
    Finished after 31 instructions.

    Bytes
      stored in buffers  144
        dead              56  38.9%  overwritten before being read
        silent             0   0.0%  the value was already there
      sent to devices      0         never waste

    #1  32 dead bytes, 57.1% of the waste, from 4 pairs
      written by       main:4 > clear:11-13, 15
      overwritten by   main:5 > copy:20, 22, 24, 26
      in packet        [#####################...........] 32 bytes
                       at 0-31

    #2  16 dead bytes, 28.6% of the waste, from 2 pairs
      written by       main:4 > clear:16-17
      overwritten by   main:8 > clear:16-17
      in packet        [.....................###########] 16 bytes
                       at 32-47

    #3  8 dead bytes, 14.3% of the waste, from 1 pair
      written by       main:6
      overwritten by   main:7
      in log           [########] 8 bytes
                       at 0-7

    Buffer packet, 48 bytes
      dead             [################################] 48 bytes
                       at 0-47

    Buffer log, 8 bytes
      dead             [########] 8 bytes
                       at 0-7

    A picture spans its buffer: # all these bytes had waste, + some did, . none did.

    """
  with_tool(() => {
    expect run_command("--by calls -", input: packet) == CommandResult { stdout: expected }
    expect run_command("--by stores -", input: packet) == run_command("-", input: packet)
  })
}

test "--top counts groups, and --ranges limits their lines" with scenarios {
  expected = """
    Finished after 31 instructions.

    Bytes
      stored in buffers  144
        dead              56  38.9%  overwritten before being read
        silent             0   0.0%  the value was already there
      sent to devices      0         never waste

    #1  32 dead bytes, 57.1% of the waste, from 4 pairs
      written by       main > clear:11-13 and 1 more
      overwritten by   main > copy:20 and 3 more
      in packet        [#####################...........] 32 bytes
                       at 0-31

    Not shown: 2 groups with 24 bytes.

    Buffer packet, 48 bytes
      dead             [################################] 48 bytes
                       at 0-47

    Buffer log, 8 bytes
      dead             [########] 8 bytes
                       at 0-7

    A picture spans its buffer: # all these bytes had waste, + some did, . none did.

    """
  with_tool(() => {
    expect run_command("--by functions --top 1 --ranges 1 -", input: packet)
      == CommandResult { stdout: expected }
  })
}

test "--by functions folds recursion by name, before --depth cuts the path" with scenarios {
  walk = """
    buffer tmp 4
    func main
        call walk
        ret
    func walk
        call note
        bge r1, 2, out
        add r1, r1, 1
        call walk
        call side
        sub r1, r1, 1
    out:
        ret
    func side
        call walk
        ret
    func note
        store4 [tmp], 0
        store4 [tmp], 1
        load4 r2, [tmp]
        ret
    """
  expected = """
    Finished after 69 instructions.

    Bytes
      stored in buffers  56
        dead             28  50.0%  overwritten before being read
        silent            0   0.0%  the value was already there
      sent to devices     0         never waste

    #1  28 dead bytes, 100.0% of the waste, from 5 pairs
      written by       main > ... > walk > note:18
      overwritten by   main > ... > walk > note:19
      in tmp           [####] 28 bytes
                       at 0-3

    Buffer tmp, 4 bytes
      dead             [####] 28 bytes
                       at 0-3

    A picture spans its buffer: # all these bytes had waste, + some did, . none did.

    """
  with_tool(() => {
    expect run_command("--by functions --depth 3 -", input: walk)
      == CommandResult { stdout: expected }
  })
}

test "a store under five recursive calls makes 326 pairs, and one group" with scenarios {
  source = "buffer cell 1\nfunc main\ncall walk\nret\n"
    + "func walk\nstore1 [cell], 1\nstore1 [cell], 2\nload1 r2, [cell]\n"
    + "bge r1, 5, done\nadd r1, r1, 1\n{"call walk\n".repeat(5)}sub r1, r1, 1\ndone: ret\n"
  with_tool(() => {
    expect run_command("--top 0 -", input: source).stdout.contains("Not shown: 326 pairs ")
    expect run_command("--by functions -", input: source).stdout
      .contains("100.0% of the waste, from 326 pairs\n  written by       main > ... > walk:6\n")
  })
}

test "a run that faults gets the grouped report, and the fault's whole path" with scenarios {
  fault = """
    buffer cell 2
    device console 1
    func main
        store1 [console], 'x'
        mov r1, 1
        call work
        mov r1, 0
        call work
        ret
    func work
        store2 [cell], 1
        store2 [cell], 2
        div r2, r1, r1
        ret
    """
  stdout = """
    x

    Faulted after 11 instructions.

    Bytes
      stored in buffers  8
        dead             6  75.0%  overwritten before being read
        silent           0   0.0%  the value was already there
      sent to devices    1         never waste

    #1  6 dead bytes, 100.0% of the waste, from 3 pairs
      written by       main > work:11-12
      overwritten by   main > work:11-12
      in cell          [##] 6 bytes
                       at 0-1

    Buffer cell, 2 bytes
      dead             [##] 6 bytes
                       at 0-1

    A picture spans its buffer: # all these bytes had waste, + some did, . none did.

    """
  stderr = "wasted: fault at main:8 > work:13: division by zero\n"
  with_tool(() => {
    expect run_command("--by functions -", input: fault)
      == CommandResult { exit_code: 1, stdout, stderr }
  })
}

test "--depth 1 groups by the two stores, and keeps kinds and initial values apart" with scenarios {
  kinds = """
    data mode 7, 7
    buffer one 2
    buffer two 4
    device port 2
    func main
        mov r1, mode
        call set
        call set
        load2 r2, [mode]
        call set
        mov r1, one
        call set
        call set
        mov r1, two + 2
        call set
        call set
        call set
        mov r1, port
        call set
        call set
        ret
    func set
        store2 [r1], 0x0707
        ret
    """
  expected = """
    Finished after 36 instructions.

    Bytes
      stored in buffers  16
        dead              6  37.5%  overwritten before being read
        silent            6  37.5%  the value was already there
      sent to devices     4         never waste

    #1  6 dead bytes, 50.0% of the waste, from 3 pairs
      written by       set:23
      overwritten by   set:23
      in two           [..##] 4 bytes
                       at 2-3
      in one           [##] 2 bytes
                       at 0-1

    #2  4 silent bytes, 33.3% of the waste, from 2 pairs
      already set by   set:23
      stored again by  set:23
      in mode          [##] 4 bytes
                       at 0-1

    #3  2 silent bytes, 16.7% of the waste, from 1 pair
      already set by   (initial value)
      stored again by  set:23
      in mode          [##] 2 bytes
                       at 0-1

    Buffer mode, 2 bytes
      silent           [##] 6 bytes
                       at 0-1

    Buffer one, 2 bytes
      dead             [##] 2 bytes
                       at 0-1

    Buffer two, 4 bytes
      dead             [..##] 4 bytes
                       at 2-3

    A picture spans its buffer: # all these bytes had waste, + some did, . none did.

    """
  with_tool(() => {
    expect run_command("--depth 1 -", input: kinds) == CommandResult { stdout: expected }
  })
}

test "of two groups that tie, the one that wasted a byte earlier is first" with scenarios {
  tie = """
    buffer a 4
    buffer b 8
    func main
        call left
        call right
        call left
        ret
    func left
        call small
        ret
    func right
        store8 [b], 1
        store8 [b], 2
        ret
    func small
        call twice
        ret
    func twice
        store4 [a], 1
        store4 [a], 2
        load4 r1, [a]
        ret
    """
  expected = """
    Finished after 23 instructions.

    Bytes
      stored in buffers  32
        dead             16  50.0%  overwritten before being read
        silent            0   0.0%  the value was already there
      sent to devices     0         never waste

    #1  8 dead bytes, 50.0% of the waste, from 2 pairs
      written by       small:16 > twice:19
      overwritten by   small:16 > twice:20
      in a             [####] 8 bytes
                       at 0-3

    #2  8 dead bytes, 50.0% of the waste, from 1 pair
      written by       main:5 > right:12
      overwritten by   main:5 > right:13
      in b             [########] 8 bytes
                       at 0-7

    Buffer a, 4 bytes
      dead             [####] 8 bytes
                       at 0-3

    Buffer b, 8 bytes
      dead             [########] 8 bytes
                       at 0-7

    A picture spans its buffer: # all these bytes had waste, + some did, . none did.

    """
  with_tool(() => {
    expect run_command("--by calls --depth 2 -", input: tie) == CommandResult { stdout: expected }
  })
}

test "a run that passes the limit on records gets the grouped report" with scenarios {
  expected = """
    Stopped after 1,643 instructions.

    Bytes
      stored in buffers  2,576
        dead             2,568  99.7%  overwritten before being read
        silent               0   0.0%  the value was already there
      sent to devices        0         never waste

    #1  1,288 dead bytes, 50.2% of the waste, from 161 pairs
      written by       f39:158 > f40:162
      overwritten by   f39:159 > f40:162
      in cell          [########] 1,288 bytes
                       at 0-7

    #2  1,280 dead bytes, 49.8% of the waste, from 160 pairs
      written by       f39:159 > f40:162
      overwritten by   f39:158 > f40:162
      in cell          [########] 1,280 bytes
                       at 0-7

    Buffer cell, 8 bytes
      dead             [########] 2,568 bytes
                       at 0-7

    A picture spans its buffer: # all these bytes had waste, + some did, . none did.

    """
  with_tool(() => {
    expect run_command("--by calls --depth 2 --max-records 1000 -", input: forty())
      == stopped_for_records("1,000 records", expected)
  })
}

test "a path that's cut is grouped with a whole one that reads the same" with scenarios {
  again = """
    buffer cell 1
    func main
        call twice
        add r1, r1, 1
        bge r1, 2, done
        call main
    done: ret
    func twice
        store1 [cell], 1
        store1 [cell], 2
        load1 r2, [cell]
        ret
    """
  with_tool(() => {
    expect run_command("--depth 2 -", input: again).stdout
      .contains("100.0% of the waste, from 2 pairs\n  written by       main:3 > twice:9\n")
    expect run_command("--depth 3 -", input: again).stdout.count(", from 1 pair\n") == 2
  })
}

test "a bad way to group is refused, by the option's name" with scenarios {
  (option, value) = each(
    ("--by", "lines"),
    ("--by", "Calls"),
    ("--depth", "0"),
    ("--depth", "-1"),
    ("--depth", "x"),
  )
  with_tool(() => {
    refused = run_command("{option} {value} greeter.asm")
    expect refused.exit_code == 2 and refused.stdout == "" and refused.stderr.contains(option)
  })
}

test "a generated program gets the plain profiler's groups" (
  sample: Sample,
  top: Top,
  ranges: Ranges,
  grouping: Grouping,
) with scenarios {
  expected = model_report.text(model.profile(sample.lines(), 400), top, ranges, grouping)
  with_tool(() => {
    options = "--top {top} --ranges {ranges} {grouping.options()}"
    ran = run_command("- -q --max-steps 400 {options}", input: sample.source())
    expect squeezed(ran.stdout) == squeezed(expected)
  })
}

fn without_entries(ran: CommandResult) -> CommandResult {
  kept = ran.stdout.split_text("\n\n").filter(section => {
    not (section.contains("% of the waste") or section.starts_with("Not shown: "))
  })

  CommandResult { ..ran, stdout: kept.join("\n\n") }
}

test "grouping changes only the ranked entries, however the run ends" (
  sample: Sample,
  limit: u8,
  grouping: Grouping,
) with scenarios {
  with_tool(() => {
    command = "- --max-steps 400 --max-records {limit}"
    grouped = run_command("{command} {grouping.options()}", input: sample.source())
    expect without_entries(grouped) == without_entries(run_command(command, input: sample.source()))
  })
}

const cleared_table = """
  buffer table 4096
  func main
      call clear
  next:
      load8 r2, [table + r3]
      add r3, r3, 8
      blt r3, 64, next
      ret
  func clear
      mov r1, 0
  more:
      store8 [table + r1], 0
      add r1, r1, 8
      blt r1, table.size, more
      ret
  """

test "a table's unread bytes are dead only with --unread" with scenarios {
  expected = """
    Finished after 1,564 instructions.

    Bytes
      stored in buffers  4,096
        dead             4,032  98.4%  overwritten before being read
        silent               0   0.0%  the value was already there
      sent to devices        0         never waste

    #1  4,032 dead bytes, 100.0% of the waste
      written by       main:3 > clear:12
      overwritten by   (end of run)
      in table         [+###############################] 4,032 bytes
                       at 64-4095

    Buffer table, 4,096 bytes
      dead             [+###############################] 4,032 bytes
                       at 64-4095

    A picture spans its buffer: # all these bytes had waste, + some did, . none did.

    """
  without = """
    Finished after 1,564 instructions.

    Bytes
      stored in buffers  4,096
        dead                 0  0.0%  overwritten before being read
        silent               0  0.0%  the value was already there
      sent to devices        0        never waste

    Nothing was wasted.

    """
  with_tool(() => {
    expect run_command("--unread -", input: cleared_table) == CommandResult { stdout: expected }
    expect run_command("-", input: cleared_table) == CommandResult { stdout: without }
  })
}

test "unread bytes are counted one by one, and only if a store wrote them" with scenarios {
  source = """
    data name "abcdefgh"
    buffer word 16
    func main
        store8 [word], 1
        store8 [word], 2
        load2 r1, [word + 2]
        store1 [name + 1], 'B'
        load1 r1, [name + 4]
        halt
    """
  expected = """
    Finished after 6 instructions.

    Bytes
      stored in buffers  17
        dead             15  88.2%  overwritten before being read
        silent            0   0.0%  the value was already there
      sent to devices     0         never waste

    #1  8 dead bytes, 53.3% of the waste
      written by       main:4
      overwritten by   main:5
      in word          [########........] 8 bytes
                       at 0-7

    #2  6 dead bytes, 40.0% of the waste
      written by       main:5
      overwritten by   (end of run)
      in word          [##..####........] 6 bytes
                       at 0-1, 4-7

    #3  1 dead byte, 6.7% of the waste
      written by       main:7
      overwritten by   (end of run)
      in name          [.#......] 1 byte
                       at 1

    Buffer name, 8 bytes
      dead             [.#......] 1 byte
                       at 1

    Buffer word, 16 bytes
      dead             [########........] 14 bytes
                       at 0-7

    A picture spans its buffer: # all these bytes had waste, + some did, . none did.

    """
  with_tool(() => {
    expect run_command("--unread -", input: source) == CommandResult { stdout: expected }
  })
}

test "in a tie, unread bytes come last, by buffer and then by offset" with scenarios {
  source = """
    buffer first 12
    buffer second 4
    func main
        store4 [second], 1
        store4 [first + 8], 2
        store4 [first], 3
        store4 [first + 4], 4
        store4 [first + 4], 5
        load4 r1, [first + 4]
        ret
    """
  expected = """
    Finished after 7 instructions.

    Bytes
      stored in buffers  20
        dead             16  80.0%  overwritten before being read
        silent            0   0.0%  the value was already there
      sent to devices     0         never waste

    #1  4 dead bytes, 25.0% of the waste
      written by       main:7
      overwritten by   main:8
      in first         [....####....] 4 bytes
                       at 4-7

    #2  4 dead bytes, 25.0% of the waste
      written by       main:6
      overwritten by   (end of run)
      in first         [####........] 4 bytes
                       at 0-3

    #3  4 dead bytes, 25.0% of the waste
      written by       main:5
      overwritten by   (end of run)
      in first         [........####] 4 bytes
                       at 8-11

    #4  4 dead bytes, 25.0% of the waste
      written by       main:4
      overwritten by   (end of run)
      in second        [####] 4 bytes
                       at 0-3

    Buffer first, 12 bytes
      dead             [############] 12 bytes
                       at 0-11

    Buffer second, 4 bytes
      dead             [####] 4 bytes
                       at 0-3

    A picture spans its buffer: # all these bytes had waste, + some did, . none did.

    """
  with_tool(() => {
    expect run_command("--unread -", input: source) == CommandResult { stdout: expected }
  })
}

test "grouping leaves the end of the run as it is" with scenarios {
  source = """
    buffer left 24
    buffer right 24
    func main
        mov r1, left
        call fill
        mov r1, right
        call fill
        store8 [left], 9
        load8 r2, [left]
        ret
    func fill
        store8 [r1], 1
        store8 [r1 + 8], 1
        store8 [r1 + 16], 1
        ret
    """
  by_calls = """
    Finished after 15 instructions.

    Bytes
      stored in buffers  56
        dead             48  85.7%  overwritten before being read
        silent            0   0.0%  the value was already there
      sent to devices     0         never waste

    #1  24 dead bytes, 50.0% of the waste, from 3 pairs
      written by       main:7 > fill:12-14
      overwritten by   (end of run)
      in right         [########################] 24 bytes
                       at 0-23

    #2  16 dead bytes, 33.3% of the waste, from 2 pairs
      written by       main:5 > fill:13-14
      overwritten by   (end of run)
      in left          [........################] 16 bytes
                       at 8-23

    #3  8 dead bytes, 16.7% of the waste, from 1 pair
      written by       main:5 > fill:12
      overwritten by   main:8
      in left          [########................] 8 bytes
                       at 0-7

    Buffer left, 24 bytes
      dead             [########################] 24 bytes
                       at 0-23

    Buffer right, 24 bytes
      dead             [########################] 24 bytes
                       at 0-23

    A picture spans its buffer: # all these bytes had waste, + some did, . none did.

    """
  by_functions = """
    Finished after 15 instructions.

    Bytes
      stored in buffers  56
        dead             48  85.7%  overwritten before being read
        silent            0   0.0%  the value was already there
      sent to devices     0         never waste

    #1  40 dead bytes, 83.3% of the waste, from 5 pairs
      written by       main > fill:12-14
      overwritten by   (end of run)
      in right         [########################] 24 bytes
                       at 0-23
      in left          [........################] 16 bytes
                       at 8-23

    Not shown: 1 group with 8 bytes.

    Buffer left, 24 bytes
      dead             [########################] 24 bytes
                       at 0-23

    Buffer right, 24 bytes
      dead             [########################] 24 bytes
                       at 0-23

    A picture spans its buffer: # all these bytes had waste, + some did, . none did.

    """
  with_tool(() => {
    expect run_command("--unread --by calls -", input: source) == CommandResult { stdout: by_calls }
    expect run_command("--unread --by functions --top 1 -", input: source)
      == CommandResult { stdout: by_functions }
  })
}

test "unread bytes make no records" with scenarios {
  source = """
    buffer stack 32
    func main
        mov sp, stack.end
        push 1
        push 2
        push 3
        pop r1
        ret
    """
  expected = """
    Finished after 6 instructions.

    Bytes
      stored in buffers  24
        dead             16  66.7%  overwritten before being read
        silent            0   0.0%  the value was already there
      sent to devices     0         never waste

    #1  8 dead bytes, 50.0% of the waste
      written by       main:5
      overwritten by   (end of run)
      in stack         [................########........] 8 bytes
                       at 16-23

    #2  8 dead bytes, 50.0% of the waste
      written by       main:4
      overwritten by   (end of run)
      in stack         [........................########] 8 bytes
                       at 24-31

    Buffer stack, 32 bytes
      dead             [................################] 16 bytes
                       at 16-31

    A picture spans its buffer: # all these bytes had waste, + some did, . none did.

    """
  uncounted = """
    Finished after 6 instructions.

    Bytes
      stored in buffers  24
        dead              0  0.0%  overwritten before being read
        silent            0  0.0%  the value was already there
      sent to devices     0        never waste

    Nothing was wasted.
    Unread bytes weren't counted, since they'd add more pairs than --max-records.

    """
  with_tool(() => {
    expect run_command("--unread --max-records 2 -", input: source)
      == CommandResult { stdout: expected }
    expect run_command("--unread --max-records 0 -", input: source)
      == CommandResult { stdout: uncounted }
  })
}

test "a program that reads all that it stores leaves nothing unread" with scenarios {
  source = """
    data seed 1, 2, 3, 4
    buffer cell 8
    func main
        store4 [cell], 7
        load4 r1, [cell]
        ret
    """
  expected = """
    Finished after 3 instructions.

    Bytes
      stored in buffers  4
        dead             0  0.0%  overwritten before being read
        silent           0  0.0%  the value was already there
      sent to devices    0        never waste

    Nothing was wasted.

    """
  with_tool(() => {
    expect run_command("--unread -", input: source) == CommandResult { stdout: expected }
  })
}

test "a silent store and a write to a device aren't dead for being unread" with scenarios {
  with_tool(() => {
    expect run_command("--unread -q greeter.asm") == CommandResult { stdout: greeter_report }
  })
}

test "a run that faults in a store counts no unread bytes" with scenarios {
  source = "buffer b 4\nfunc main\nstore2 [b], 1\nstore4 [b + 1], 2\nret"
  with_tool(() => {
    faulted = run_command("--unread -", input: source)
    expect faulted.exit_code == 1
    expect faulted == with_last_line(run_command("-", input: source), unfinished)
  })
}

const unfinished = "Unread bytes weren't counted, since the program didn't finish.\n"

fn with_last_line(ran: CommandResult, line: Str) -> CommandResult {
  CommandResult { ..ran, stdout: ran.stdout + line }
}

// After 1,539 instructions the table is clear, and the program is about to read its first 64 bytes.
test "a run that's stopped doesn't call dead what its program may yet read" with scenarios {
  limit = each("--max-records 0", "--max-steps 100", "--max-steps 1539", "--max-steps 1563")
  with_tool(() => {
    stopped = run_command("--unread {limit} -", input: cleared_table)
    expect stopped.stdout.starts_with("Stopped after ")
    expect stopped == with_last_line(run_command("{limit} -", input: cleared_table), unfinished)
  })
}

test "a run that's stopped just short says that unread bytes weren't counted" with scenarios {
  stdout = """
    Stopped after 1,563 instructions.

    Bytes
      stored in buffers  4,096
        dead                 0  0.0%  overwritten before being read
        silent               0  0.0%  the value was already there
      sent to devices        0        never waste

    Nothing was wasted.
    Unread bytes weren't counted, since the program didn't finish.

    """
  with_tool(() => {
    expect run_command("--unread --max-steps 1563 -", input: cleared_table)
      == CommandResult { stdout }
  })
}

test "a program that ends at the last step that's allowed counts its unread bytes" with scenarios {
  with_tool(() => {
    expect run_command("--unread --max-steps 1564 -", input: cleared_table)
      == run_command("--unread -", input: cleared_table)
  })
}

test "a generated program gets the plain profiler's unread bytes" (
  sample: Sample,
  top: Top,
  ranges: Ranges,
  grouping: Grouping,
) with scenarios {
  outcome = model.profile(sample.lines(), 400, with_unread: true)
  with_tool(() => {
    command = "- -q --unread --max-steps 400 --top {top} --ranges {ranges}"
    pairs = run_command(command, input: sample.source())
    expect squeezed(pairs.stdout) == squeezed(model_report.text(outcome, top, ranges))
    groups = run_command("{command} {grouping.options()}", input: sample.source())
    expect squeezed(groups.stdout) == squeezed(model_report.text(outcome, top, ranges, grouping))
  })
}

// Lists the ranked entries without their ranks and percentages.
fn entries(report: Str) -> List<Text> {
  report.split_text("\n\n").filter_map(section => {
    (heading, rest) = section.cut_text("% of the waste")
    rows = try rest
    some("{try heading.cut_last(',').0.cut(' ').1}{rows}")
  })
}

test "--unread only adds pairs, however the run ends" (sample: Sample, limit: u8) with scenarios {
  with_tool(() => {
    command = "- --top 9999 --max-steps 400 --max-records {limit}"
    without = run_command(command, input: sample.source())
    ran = run_command("{command} --unread", input: sample.source())
    expect entries(ran.stdout).filter(entry => not entry.contains("(end of run)"))
      == entries(without.stdout)

    // This is what the program printed, and how many instructions it ran.
    expect ran.stdout.cut_text("\nBytes\n").0 == without.stdout.cut_text("\nBytes\n").0
    expect ran.exit_code == without.exit_code and ran.stderr == without.stderr
  })
}

fn dead_total(report: Str) -> Int? {
  row = try squeezed(report).first_where(line => line.starts_with("dead "))
  (try row.words().get(1)).replace(",", "").to_int()
}

test "--unread counts every unread byte, or counts none and says so" (sample: Sample, limit: u8)
    with scenarios {
  outcome = model.profile(sample.lines(), 400, limit, with_unread: true)
  with_tool(() => {
    command = "- -q --max-steps 400 --max-records {limit}"
    without = run_command(command, input: sample.source()).stdout
    ran = run_command("{command} --unread", input: sample.source()).stdout
    if ran.strip_prefix(without) is some(rest) and rest != "" {
      expect rest.starts_with("Unread bytes weren't counted, since ") and rest.count("\n") == 1
    } else {
      expect dead_total(without) is some(dead) and dead_total(ran) == dead + outcome.unread.size
    }

    expect squeezed(ran) == squeezed(model_report.text(outcome, 10, 4))
  })
}

// Only `product` leads to the dead store. Its call of `operands` folds back to the one under `sum`.
const evaluator = """
  buffer cell 8
  func main
      call eval
      ret
  func eval
      bne r1, 0, p
      call sum
      ret
  p:  call product
      ret
  func sum
      call operands
      ret
  func product
      call operands
      ret
  func operands
      call operand
      ret
  func operand
      bne r1, 0, leaf
      mov r1, 1
      call eval
      ret
  leaf:
      store8 [cell], 1
      store8 [cell], 2
      ret
  """

test "a recursive path shows where calls may be left out" with scenarios {
  (options, pairs, path) = each(
    ("", "", "main:3 > eval:7 > sum:12 > ... > operands:18 > operand"),
    ("--by functions", ", from 1 pair", "main > ... > eval > sum > ... > operands > operand"),
    ("--by calls", ", from 1 pair", "main:3 > eval:7 > sum:12 > ... > operands:18 > operand"),
    ("--depth 3", ", from 1 pair", "sum:12 > ... > operands:18 > operand"),
    ("--depth 2", ", from 1 pair", "operands:18 > operand"),
  )
  expected = """
    Finished after 24 instructions.

    Bytes
      stored in buffers  16
        dead              8  50.0%  overwritten before being read
        silent            0   0.0%  the value was already there
      sent to devices     0         never waste

    #1  8 dead bytes, 100.0% of the waste{pairs}
      written by       {path}:26
      overwritten by   {path}:27
      in cell          [########] 8 bytes
                       at 0-7

    Buffer cell, 8 bytes
      dead             [########] 8 bytes
                       at 0-7

    A picture spans its buffer: # all these bytes had waste, + some did, . none did.

    """
  with_tool(() => {
    expect run_command("- {options}", input: evaluator) == CommandResult { stdout: expected }
  })
}

test "a fault's path is marked by line, apart from its last step" with scenarios {
  endless = """
    buffer b 1
    func main
        call down
        ret
    func down
        store1 [b], 1
        call down
        ret
    """
  stdout = """
    Faulted after 131,072 instructions.

    Bytes
      stored in buffers  65,536
        dead             65,535  >99.9%  overwritten before being read
        silent                0    0.0%  the value was already there
      sent to devices         0          never waste

    #1  65,534 dead bytes, >99.9% of the waste, from 1 pair
      written by       down:7 > down:6
      overwritten by   down:7 > down:6
      in b             [#] 65,534 bytes
                       at 0

    Not shown: 1 group with 1 byte.

    Buffer b, 1 byte
      dead             [#] 65,535 bytes
                       at 0

    A picture spans its buffer: # all these bytes had waste, + some did, . none did.

    """
  stderr = "wasted: fault at main:3 > ... > down:7 > down:7: more than 65,536 nested calls\n"
  with_tool(() => {
    expect run_command("--depth 2 --top 1 -", input: endless)
      == CommandResult { exit_code: 1, stdout, stderr }
    expect run_command("--by functions -", input: endless).stderr == stderr
  })
}

const divide = "buffer b 8\nfunc main\nstore8 [b], 5\ndiv r1, r1, 0\nload8 r1, [b]\nret"

test "a run that faults doesn't call dead what its program was about to read" with scenarios {
  expected = """
    Faulted after 1 instruction.

    Bytes
      stored in buffers  8
        dead             0  0.0%  overwritten before being read
        silent           0  0.0%  the value was already there
      sent to devices    0        never waste

    Nothing was wasted.

    """
  with_tool(() => {
    faulted = run_command("--unread -", input: divide)
    expect faulted.stdout == expected + unfinished
    expect faulted.exit_code == 1
      and faulted.stderr == "wasted: fault at main:4: division by zero\n"
  })
}

const too_many_pairs =
  "Unread bytes weren't counted, since they'd add more pairs than --max-records.\n"

const two_stores = "buffer b 8\nfunc main\nstore4 [b], 1\nstore4 [b + 4], 2\nret"

test "unread bytes aren't counted if they'd add too many pairs, even to one group" with scenarios {
  expected = """
    Finished after 3 instructions.

    Bytes
      stored in buffers  8
        dead             0  0.0%  overwritten before being read
        silent           0  0.0%  the value was already there
      sent to devices    0        never waste

    Nothing was wasted.

    """
  with_tool(() => {
    expect run_command("--unread --by calls --max-records 1 -", input: two_stores)
      == CommandResult { stdout: expected + too_many_pairs }
  })
}

test "unread bytes may add just as many pairs as --max-records" with scenarios {
  stdout = """
    Finished after 3 instructions.

    Bytes
      stored in buffers  8
        dead             8  100.0%  overwritten before being read
        silent           0    0.0%  the value was already there
      sent to devices    0          never waste

    #1  4 dead bytes, 50.0% of the waste
      written by       main:3
      overwritten by   (end of run)
      in b             [####....] 4 bytes
                       at 0-3

    #2  4 dead bytes, 50.0% of the waste
      written by       main:4
      overwritten by   (end of run)
      in b             [....####] 4 bytes
                       at 4-7

    Buffer b, 8 bytes
      dead             [########] 8 bytes
                       at 0-7

    A picture spans its buffer: # all these bytes had waste, + some did, . none did.

    """
  with_tool(() => {
    expect run_command("--unread --max-records 2 -", input: two_stores) == CommandResult { stdout }
  })
}

type Slot = Int where 0 <= it <= 7
type Touch = store(Slot) | load(Slot)

// The samples make far more records than unread pairs, so a limit seldom falls between the two.
test "--max-records bounds the pairs that --unread adds, and only its own count" (
  touches: List<Touch>,
  grouping: Grouping,
) with scenarios {
  var source = "buffer b 1024\nfunc main\n", unread = Set<Slot>(), records = 0
  for i, touch in touches.first_items(16) {
    match touch {
      :store(slot) => {
        source.add("store2 [b + {slot * 73}], {i + 1}\n")  // The last slot is in two pages.
        if not unread.add(slot) {
          records += if slot == 7 { 2 } else { 1 }
        }
      }
      :load(slot) => {
        source.add("load2 r1, [b + {slot * 73}]\n")
        _ = unread.swap_remove(slot)
      }
    }
  }

  source.add("ret")
  with_tool(() => {
    command = "- {grouping.options()}"
    counted = run_command("{command} --unread", input: source)
    uncounted = with_last_line(run_command(command, input: source), too_many_pairs)
    for limit in records..=max(records, unread.size) {
      expect run_command("{command} --unread --max-records {limit}", input: source)
        == if unread.size <= limit { counted } else { uncounted }
    }
  })
}

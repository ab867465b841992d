// Which bytes --unread counts, and how they're ranked and grouped.
import server/scenarios { CommandResult, run_command }
import ../main { Ranges, Top, cleared_table, greeter_report, with_tool }
import ../model
import ../model_report { Grouping, squeezed }
import ../samples { Sample, step_limit }

// Lists the ranked entries without their ranks and percentages.
fn entries(report: Str) -> List<Text> {
  report.split_text("\n\n").filter_map(section => {
    (heading, rest) = section.cut_text("% of the waste")
    rows = try rest
    some("{try heading.cut_last(',').0.cut(' ').1}{rows}")
  })
}

test "a table's unread bytes are dead only with --unread" with scenarios {
  expected = """
    Finished after 1,564 instructions.

    Bytes
      stored in buffers  4,096
        dead             4,032  98.4%  overwritten before being read
        silent               0   0.0%  the value was already there
      sent to devices        0         never waste

    #1  4,032 dead bytes, 100.0% of the waste
      written by       main:3 > clear:12
      overwritten by   (end of run)
      in table         [+###############################] 4,032 bytes
                       at 64-4095

    Buffer table, 4,096 bytes
      dead             [+###############################] 4,032 bytes
                       at 64-4095

    A picture spans its buffer: # all these bytes had waste, + some did, . none did.

    """
  without = """
    Finished after 1,564 instructions.

    Bytes
      stored in buffers  4,096
        dead                 0  0.0%  overwritten before being read
        silent               0  0.0%  the value was already there
      sent to devices        0        never waste

    Nothing was wasted.

    """
  with_tool(() => {
    expect run_command("--unread -", input: cleared_table) == CommandResult { stdout: expected }
    expect run_command("-", input: cleared_table) == CommandResult { stdout: without }
  })
}

test "unread bytes are counted one by one, and only if a store wrote them" with scenarios {
  source = """
    data name "abcdefgh"
    buffer word 16
    func main
        store8 [word], 1
        store8 [word], 2
        load2 r1, [word + 2]
        store1 [name + 1], 'B'
        load1 r1, [name + 4]
        halt
    """
  expected = """
    Finished after 6 instructions.

    Bytes
      stored in buffers  17
        dead             15  88.2%  overwritten before being read
        silent            0   0.0%  the value was already there
      sent to devices     0         never waste

    #1  8 dead bytes, 53.3% of the waste
      written by       main:4
      overwritten by   main:5
      in word          [########........] 8 bytes
                       at 0-7

    #2  6 dead bytes, 40.0% of the waste
      written by       main:5
      overwritten by   (end of run)
      in word          [##..####........] 6 bytes
                       at 0-1, 4-7

    #3  1 dead byte, 6.7% of the waste
      written by       main:7
      overwritten by   (end of run)
      in name          [.#......] 1 byte
                       at 1

    Buffer name, 8 bytes
      dead             [.#......] 1 byte
                       at 1

    Buffer word, 16 bytes
      dead             [########........] 14 bytes
                       at 0-7

    A picture spans its buffer: # all these bytes had waste, + some did, . none did.

    """
  with_tool(() => {
    expect run_command("--unread -", input: source) == CommandResult { stdout: expected }
  })
}

test "a program that reads all that it stores leaves nothing unread" with scenarios {
  source = """
    data seed 1, 2, 3, 4
    buffer cell 8
    func main
        store4 [cell], 7
        load4 r1, [cell]
        ret
    """
  expected = """
    Finished after 3 instructions.

    Bytes
      stored in buffers  4
        dead             0  0.0%  overwritten before being read
        silent           0  0.0%  the value was already there
      sent to devices    0        never waste

    Nothing was wasted.

    """
  with_tool(() => {
    expect run_command("--unread -", input: source) == CommandResult { stdout: expected }
  })
}

test "a silent store and a write to a device aren't dead for being unread" with scenarios {
  with_tool(() => {
    expect run_command("--unread -q greeter.asm") == CommandResult { stdout: greeter_report }
  })
}

test "in a tie, unread bytes come last, by buffer and then by offset" with scenarios {
  source = """
    buffer first 12
    buffer second 4
    func main
        store4 [second], 1
        store4 [first + 8], 2
        store4 [first], 3
        store4 [first + 4], 4
        store4 [first + 4], 5
        load4 r1, [first + 4]
        ret
    """
  expected = """
    Finished after 7 instructions.

    Bytes
      stored in buffers  20
        dead             16  80.0%  overwritten before being read
        silent            0   0.0%  the value was already there
      sent to devices     0         never waste

    #1  4 dead bytes, 25.0% of the waste
      written by       main:7
      overwritten by   main:8
      in first         [....####....] 4 bytes
                       at 4-7

    #2  4 dead bytes, 25.0% of the waste
      written by       main:6
      overwritten by   (end of run)
      in first         [####........] 4 bytes
                       at 0-3

    #3  4 dead bytes, 25.0% of the waste
      written by       main:5
      overwritten by   (end of run)
      in first         [........####] 4 bytes
                       at 8-11

    #4  4 dead bytes, 25.0% of the waste
      written by       main:4
      overwritten by   (end of run)
      in second        [####] 4 bytes
                       at 0-3

    Buffer first, 12 bytes
      dead             [############] 12 bytes
                       at 0-11

    Buffer second, 4 bytes
      dead             [####] 4 bytes
                       at 0-3

    A picture spans its buffer: # all these bytes had waste, + some did, . none did.

    """
  with_tool(() => {
    expect run_command("--unread -", input: source) == CommandResult { stdout: expected }
  })
}

test "one store can be paired with the initial value and with the end of the run" with scenarios {
  (options, pairs, silent_path, dead_path) = each(
    ("", "", "main:6 > set:13", "main:8 > set:13"),
    ("--by functions --depth 1", ", from 1 pair", "set:13", "set:13"),
  )
  source = """
    data mode 7, 7
    buffer out 2
    device port 2
    func main
        mov r1, mode
        call set
        mov r1, out
        call set
        mov r1, port
        call set
        ret
    func set
        store2 [r1], 0x0707
        ret
    """
  stdout = """
    Finished after 13 instructions.

    Bytes
      stored in buffers  4
        dead             2  50.0%  overwritten before being read
        silent           2  50.0%  the value was already there
      sent to devices    2         never waste

    #1  2 silent bytes, 50.0% of the waste{pairs}
      already set by   (initial value)
      stored again by  {silent_path}
      in mode          [##] 2 bytes
                       at 0-1

    #2  2 dead bytes, 50.0% of the waste{pairs}
      written by       {dead_path}
      overwritten by   (end of run)
      in out           [##] 2 bytes
                       at 0-1

    Buffer mode, 2 bytes
      silent           [##] 2 bytes
                       at 0-1

    Buffer out, 2 bytes
      dead             [##] 2 bytes
                       at 0-1

    A picture spans its buffer: # all these bytes had waste, + some did, . none did.

    """
  with_tool(() => {
    expect run_command("--unread {options} -", input: source) == CommandResult { stdout }
  })
}

test "grouping leaves the end of the run as it is" with scenarios {
  source = """
    buffer left 24
    buffer right 24
    func main
        mov r1, left
        call fill
        mov r1, right
        call fill
        store8 [left], 9
        load8 r2, [left]
        ret
    func fill
        store8 [r1], 1
        store8 [r1 + 8], 1
        store8 [r1 + 16], 1
        ret
    """
  by_calls = """
    Finished after 15 instructions.

    Bytes
      stored in buffers  56
        dead             48  85.7%  overwritten before being read
        silent            0   0.0%  the value was already there
      sent to devices     0         never waste

    #1  24 dead bytes, 50.0% of the waste, from 3 pairs
      written by       main:7 > fill:12-14
      overwritten by   (end of run)
      in right         [########################] 24 bytes
                       at 0-23

    #2  16 dead bytes, 33.3% of the waste, from 2 pairs
      written by       main:5 > fill:13-14
      overwritten by   (end of run)
      in left          [........################] 16 bytes
                       at 8-23

    #3  8 dead bytes, 16.7% of the waste, from 1 pair
      written by       main:5 > fill:12
      overwritten by   main:8
      in left          [########................] 8 bytes
                       at 0-7

    Buffer left, 24 bytes
      dead             [########################] 24 bytes
                       at 0-23

    Buffer right, 24 bytes
      dead             [########################] 24 bytes
                       at 0-23

    A picture spans its buffer: # all these bytes had waste, + some did, . none did.

    """
  by_functions = """
    Finished after 15 instructions.

    Bytes
      stored in buffers  56
        dead             48  85.7%  overwritten before being read
        silent            0   0.0%  the value was already there
      sent to devices     0         never waste

    #1  40 dead bytes, 83.3% of the waste, from 5 pairs
      written by       main > fill:12-14
      overwritten by   (end of run)
      in right         [########################] 24 bytes
                       at 0-23
      in left          [........################] 16 bytes
                       at 8-23

    Not shown: 1 group with 8 bytes.

    Buffer left, 24 bytes
      dead             [########################] 24 bytes
                       at 0-23

    Buffer right, 24 bytes
      dead             [########################] 24 bytes
                       at 0-23

    A picture spans its buffer: # all these bytes had waste, + some did, . none did.

    """
  with_tool(() => {
    expect run_command("--unread --by calls -", input: source) == CommandResult { stdout: by_calls }
    expect run_command("--unread --by functions --top 1 -", input: source)
      == CommandResult { stdout: by_functions }
  })
}

test "a generated program gets the plain profiler's unread bytes" (
  sample: Sample,
  top: Top,
  ranges: Ranges,
  grouping: Grouping,
) with scenarios {
  outcome = model.profile(sample.lines(), step_limit, with_unread: true)
  with_tool(() => {
    command = "- -q --unread --max-steps {step_limit} --top {top} --ranges {ranges}"
    pairs = run_command(command, input: sample.source())
    expect squeezed(pairs.stdout) == squeezed(model_report.text(outcome, top, ranges))
    groups = run_command("{command} {grouping.options()}", input: sample.source())
    expect squeezed(groups.stdout) == squeezed(model_report.text(outcome, top, ranges, grouping))
  })
}

test "--unread only adds pairs, however the run ends" (sample: Sample, limit: u8) with scenarios {
  with_tool(() => {
    command = "- --top 9999 --max-steps {step_limit} --max-records {limit}"
    without = run_command(command, input: sample.source())
    ran = run_command("{command} --unread", input: sample.source())
    expect entries(ran.stdout).filter(entry => not entry.contains("(end of run)"))
      == entries(without.stdout)

    // This is what the program printed, and how many instructions it ran.
    expect ran.stdout.cut_text("\nBytes\n").0 == without.stdout.cut_text("\nBytes\n").0
    expect ran.exit_code == without.exit_code and ran.stderr == without.stderr
  })
}

// How --by and --depth group pairs.
import server/scenarios { CommandResult, run_command }
import ../main { Ranges, Top, forty, stopped_for_records, with_tool }
import ../model
import ../model_report { Grouping, squeezed }
import ../samples { Sample, step_limit }

const packet = """
  buffer packet 48
  buffer log 8
  func main
      call clear
      call copy
      store8 [log], 1
      store8 [log], 2
      call clear
      ret
  func clear
      store8 [packet], 0
      store8 [packet + 8], 0
      store8 [packet + 16], 0
      mov r1, 0
      store8 [packet + 24], 0
      store8 [packet + 32], 0
      store8 [packet + 40], 0
      ret
  func copy
      store8 [packet], 1
      load8 r1, [packet]
      store8 [packet + 8], 2
      load8 r1, [packet + 8]
      store8 [packet + 16], 3
      load8 r1, [packet + 16]
      store8 [packet + 24], 4
      load8 r1, [packet + 24]
      ret
  """

// Leaves out the ranked entries and their "Not shown" line.
fn without_entries(ran: CommandResult) -> CommandResult {
  kept = ran.stdout.split_text("\n\n").filter(section => {
    not (section.contains("% of the waste") or section.starts_with("Not shown: "))
  })

  CommandResult { ..ran, stdout: kept.join("\n\n") }
}

test "--by calls groups the stores of one call, and lists their lines" with scenarios {
  expected = """
    Finished after 31 instructions.

    Bytes
      stored in buffers  144
        dead              56  38.9%  overwritten before being read
        silent             0   0.0%  the value was already there
      sent to devices      0         never waste

    #1  32 dead bytes, 57.1% of the waste, from 4 pairs
      written by       main:4 > clear:11-13, 15
      overwritten by   main:5 > copy:20, 22, 24, 26
      in packet        [#####################...........] 32 bytes
                       at 0-31

    #2  16 dead bytes, 28.6% of the waste, from 2 pairs
      written by       main:4 > clear:16-17
      overwritten by   main:8 > clear:16-17
      in packet        [.....................###########] 16 bytes
                       at 32-47

    #3  8 dead bytes, 14.3% of the waste, from 1 pair
      written by       main:6
      overwritten by   main:7
      in log           [########] 8 bytes
                       at 0-7

    Buffer packet, 48 bytes
      dead             [################################] 48 bytes
                       at 0-47

    Buffer log, 8 bytes
      dead             [########] 8 bytes
                       at 0-7

    A picture spans its buffer: # all these bytes had waste, + some did, . none did.

    """
  with_tool(() => {
    expect run_command("--by calls -", input: packet) == CommandResult { stdout: expected }
    expect run_command("--by stores -", input: packet) == run_command("-", input: packet)
  })
}

test "--top counts groups, and --ranges limits their lines" with scenarios {
  expected = """
    Finished after 31 instructions.

    Bytes
      stored in buffers  144
        dead              56  38.9%  overwritten before being read
        silent             0   0.0%  the value was already there
      sent to devices      0         never waste

    #1  32 dead bytes, 57.1% of the waste, from 4 pairs
      written by       main > clear:11-13 and 1 more
      overwritten by   main > copy:20 and 3 more
      in packet        [#####################...........] 32 bytes
                       at 0-31

    Not shown: 2 groups with 24 bytes.

    Buffer packet, 48 bytes
      dead             [################################] 48 bytes
                       at 0-47

    Buffer log, 8 bytes
      dead             [########] 8 bytes
                       at 0-7

    A picture spans its buffer: # all these bytes had waste, + some did, . none did.

    """
  with_tool(() => {
    expect run_command("--by functions --top 1 --ranges 1 -", input: packet)
      == CommandResult { stdout: expected }
  })
}

test "--depth 1 groups by the two stores, and keeps kinds and initial values apart" with scenarios {
  kinds = """
    data mode 7, 7
    buffer one 2
    buffer two 4
    device port 2
    func main
        mov r1, mode
        call set
        call set
        load2 r2, [mode]
        call set
        mov r1, one
        call set
        call set
        mov r1, two + 2
        call set
        call set
        call set
        mov r1, port
        call set
        call set
        ret
    func set
        store2 [r1], 0x0707
        ret
    """
  expected = """
    Finished after 36 instructions.

    Bytes
      stored in buffers  16
        dead              6  37.5%  overwritten before being read
        silent            6  37.5%  the value was already there
      sent to devices     4         never waste

    #1  6 dead bytes, 50.0% of the waste, from 3 pairs
      written by       set:23
      overwritten by   set:23
      in two           [..##] 4 bytes
                       at 2-3
      in one           [##] 2 bytes
                       at 0-1

    #2  4 silent bytes, 33.3% of the waste, from 2 pairs
      already set by   set:23
      stored again by  set:23
      in mode          [##] 4 bytes
                       at 0-1

    #3  2 silent bytes, 16.7% of the waste, from 1 pair
      already set by   (initial value)
      stored again by  set:23
      in mode          [##] 2 bytes
                       at 0-1

    Buffer mode, 2 bytes
      silent           [##] 6 bytes
                       at 0-1

    Buffer one, 2 bytes
      dead             [##] 2 bytes
                       at 0-1

    Buffer two, 4 bytes
      dead             [..##] 4 bytes
                       at 2-3

    A picture spans its buffer: # all these bytes had waste, + some did, . none did.

    """
  with_tool(() => {
    expect run_command("--depth 1 -", input: kinds) == CommandResult { stdout: expected }
  })
}

test "--depth 1 groups a store in main with itself in a nested main" with scenarios {
  source = """
    buffer cell 2
    func main
        store1 [cell], 1
        store1 [cell], 2
        call twice
        load2 r2, [cell]
        add r1, r1, 1
        bge r1, 3, done
        call main
    done:
        ret
    func twice
        store1 [cell + 1], 1
        store1 [cell + 1], 2
        ret
    """
  one_step = """
    Finished after 32 instructions.

    Bytes
      stored in buffers  12
        dead              6  50.0%  overwritten before being read
        silent            0   0.0%  the value was already there
      sent to devices     0         never waste

    #1  3 dead bytes, 50.0% of the waste, from 2 pairs
      written by       main:3
      overwritten by   main:4
      in cell          [#.] 3 bytes
                       at 0

    #2  3 dead bytes, 50.0% of the waste, from 2 pairs
      written by       twice:13
      overwritten by   twice:14
      in cell          [.#] 3 bytes
                       at 1

    Buffer cell, 2 bytes
      dead             [##] 6 bytes
                       at 0-1

    A picture spans its buffer: # all these bytes had waste, + some did, . none did.

    """
  two_steps = """
    Finished after 32 instructions.

    Bytes
      stored in buffers  12
        dead              6  50.0%  overwritten before being read
        silent            0   0.0%  the value was already there
      sent to devices     0         never waste

    #1  3 dead bytes, 50.0% of the waste, from 2 pairs
      written by       main:5 > twice:13
      overwritten by   main:5 > twice:14
      in cell          [.#] 3 bytes
                       at 1

    #2  2 dead bytes, 33.3% of the waste, from 1 pair
      written by       main:9 > main:3
      overwritten by   main:9 > main:4
      in cell          [#.] 2 bytes
                       at 0

    #3  1 dead byte, 16.7% of the waste, from 1 pair
      written by       main:3
      overwritten by   main:4
      in cell          [#.] 1 byte
                       at 0

    Buffer cell, 2 bytes
      dead             [##] 6 bytes
                       at 0-1

    A picture spans its buffer: # all these bytes had waste, + some did, . none did.

    """
  with_tool(() => {
    expect run_command("--depth 1 -", input: source) == CommandResult { stdout: one_step }
    expect run_command("--depth 2 -", input: source) == CommandResult { stdout: two_steps }
  })
}

test "of two groups that tie, the one that wasted a byte earlier is first" with scenarios {
  tie = """
    buffer a 4
    buffer b 8
    func main
        call left
        call right
        call left
        ret
    func left
        call small
        ret
    func right
        store8 [b], 1
        store8 [b], 2
        ret
    func small
        call twice
        ret
    func twice
        store4 [a], 1
        store4 [a], 2
        load4 r1, [a]
        ret
    """
  expected = """
    Finished after 23 instructions.

    Bytes
      stored in buffers  32
        dead             16  50.0%  overwritten before being read
        silent            0   0.0%  the value was already there
      sent to devices     0         never waste

    #1  8 dead bytes, 50.0% of the waste, from 2 pairs
      written by       small:16 > twice:19
      overwritten by   small:16 > twice:20
      in a             [####] 8 bytes
                       at 0-3

    #2  8 dead bytes, 50.0% of the waste, from 1 pair
      written by       main:5 > right:12
      overwritten by   main:5 > right:13
      in b             [########] 8 bytes
                       at 0-7

    Buffer a, 4 bytes
      dead             [####] 8 bytes
                       at 0-3

    Buffer b, 8 bytes
      dead             [########] 8 bytes
                       at 0-7

    A picture spans its buffer: # all these bytes had waste, + some did, . none did.

    """
  with_tool(() => {
    expect run_command("--by calls --depth 2 -", input: tie) == CommandResult { stdout: expected }
  })
}

test "a path that's cut is grouped with a whole one that reads the same" with scenarios {
  again = """
    buffer cell 1
    func main
        call twice
        add r1, r1, 1
        bge r1, 2, done
        call main
    done: ret
    func twice
        store1 [cell], 1
        store1 [cell], 2
        load1 r2, [cell]
        ret
    """
  with_tool(() => {
    expect run_command("--depth 2 -", input: again).stdout
      .contains("100.0% of the waste, from 2 pairs\n  written by       main:3 > twice:9\n")
    expect run_command("--depth 3 -", input: again).stdout.count(", from 1 pair\n") == 2
  })
}

test "a bad way to group is refused, by the option's name" with scenarios {
  (option, value) = each(
    ("--by", "lines"),
    ("--by", "Calls"),
    ("--depth", "0"),
    ("--depth", "-1"),
    ("--depth", "x"),
  )
  with_tool(() => {
    refused = run_command("{option} {value} greeter.asm")
    expect refused.exit_code == 2 and refused.stdout == "" and refused.stderr.contains(option)
  })
}

test "a run that faults gets the grouped report, and the fault's whole path" with scenarios {
  fault = """
    buffer cell 2
    device console 1
    func main
        store1 [console], 'x'
        mov r1, 1
        call work
        mov r1, 0
        call work
        ret
    func work
        store2 [cell], 1
        store2 [cell], 2
        div r2, r1, r1
        ret
    """
  stdout = """
    x

    Faulted after 11 instructions.

    Bytes
      stored in buffers  8
        dead             6  75.0%  overwritten before being read
        silent           0   0.0%  the value was already there
      sent to devices    1         never waste

    #1  6 dead bytes, 100.0% of the waste, from 3 pairs
      written by       main > work:11-12
      overwritten by   main > work:11-12
      in cell          [##] 6 bytes
                       at 0-1

    Buffer cell, 2 bytes
      dead             [##] 6 bytes
                       at 0-1

    A picture spans its buffer: # all these bytes had waste, + some did, . none did.

    """
  stderr = "wasted: fault at main:8 > work:13: division by zero\n"
  with_tool(() => {
    expect run_command("--by functions -", input: fault)
      == CommandResult { exit_code: 1, stdout, stderr }
  })
}

test "a run that passes the limit on records gets the grouped report" with scenarios {
  expected = """
    Stopped after 1,643 instructions.

    Bytes
      stored in buffers  2,576
        dead             2,568  99.7%  overwritten before being read
        silent               0   0.0%  the value was already there
      sent to devices        0         never waste

    #1  1,288 dead bytes, 50.2% of the waste, from 161 pairs
      written by       f39:158 > f40:162
      overwritten by   f39:159 > f40:162
      in cell          [########] 1,288 bytes
                       at 0-7

    #2  1,280 dead bytes, 49.8% of the waste, from 160 pairs
      written by       f39:159 > f40:162
      overwritten by   f39:158 > f40:162
      in cell          [########] 1,280 bytes
                       at 0-7

    Buffer cell, 8 bytes
      dead             [########] 2,568 bytes
                       at 0-7

    A picture spans its buffer: # all these bytes had waste, + some did, . none did.

    """
  with_tool(() => {
    expect run_command("--by calls --depth 2 --max-records 1000 -", input: forty())
      == stopped_for_records("1,000 records", expected)
  })
}

test "a generated program gets the plain profiler's groups" (
  sample: Sample,
  top: Top,
  ranges: Ranges,
  grouping: Grouping,
) with scenarios {
  expected = model_report.text(model.profile(sample.lines(), step_limit), top, ranges, grouping)
  with_tool(() => {
    options = "--top {top} --ranges {ranges} {grouping.options()}"
    ran = run_command("- -q --max-steps {step_limit} {options}", input: sample.source())
    expect squeezed(ran.stdout) == squeezed(expected)
  })
}

test "grouping changes only the ranked entries, however the run ends" (
  sample: Sample,
  limit: u8,
  grouping: Grouping,
) with scenarios {
  with_tool(() => {
    command = "- --max-steps {step_limit} --max-records {limit}"
    grouped = run_command("{command} {grouping.options()}", input: sample.source())
    expect without_entries(grouped) == without_entries(run_command(command, input: sample.source()))
  })
}

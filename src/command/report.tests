// What the report shows of pairs and buffers, and how --top and --ranges limit it.
import server/scenarios { CommandResult, run_command }
import ../main { Ranges, Top, greeter, greeter_report, with_tool }
import ../model
import ../model_report { squeezed }
import ../samples { Sample, step_limit }

test "the report follows what the program prints" with scenarios {
  with_tool(() => {
    expect run_command("greeter.asm") == CommandResult { stdout: "i\n\n{greeter_report}" }
    expect run_command("-q -", input: greeter) == CommandResult { stdout: greeter_report }
  })
}

test "the pairs below the top are added up" with scenarios {
  with_tool(() => {
    top_one = run_command("greeter.asm --top 1").stdout
    expect top_one.contains("#1") and not top_one.contains("#2")
    expect top_one.contains("\nNot shown: 1 pair with 1 byte.\n")
    expect run_command("greeter.asm -n 0").stdout.contains("\nNot shown: 2 pairs with 2 bytes.\n")
    expect run_command("-", input: "func main\nret").stdout.ends_with("\nNothing was wasted.\n")
  })
}

test "a pair's buffers are listed worst first, with the ranges that were asked for" with scenarios {
  two_buffers = """
    buffer small 2
    buffer large 6
    buffer unused 1
    func main
    top: mov r1, small + 1
        beq r2, 0, write
        mov r1, large - 2 + r2
    write: store1 [r1], 1
        store1 [r1], 2
        add r2, r2, 2
        ble r2, 4, top
        ret
    """
  expected = """
    #1  3 dead bytes, 100.0% of the waste
      written by       main:8
      overwritten by   main:9
      in large         [#.#...] 2 bytes
                       at 0 and 1 more
      in small         [.#] 1 byte
                       at 1
    """
  with_tool(() => {
    shown = run_command("- --ranges 1", input: two_buffers).stdout
    expect shown.contains(expected) and not shown.contains("unused")
    expect run_command("- --top 0", input: two_buffers).stdout.contains("at 0, 2\n")
    expect run_command("- --ranges 0", input: two_buffers).exit_code == 2
  })
}

test "a pair's buffers that tie are listed as they were declared" with scenarios {
  tied = """
    buffer early 1
    buffer late 1
    func main
        mov r1, late
    top: store1 [r1], 1
        store1 [r1], 2
        sub r1, r1, late - early
        bge r1, early, top
        ret
    """
  with_tool(() => {
    rows = squeezed(run_command("- --max-steps 99", input: tied).stdout)
    expect rows.filter(row => row.starts_with("in "))
      == ["in early [#] 1 byte", "in late [#] 1 byte"]
  })
}

test "one field of many records counts as one range" with scenarios {
  source = """
    buffer items 64
    device console 1
    func main
        store1 [console], 'x'
    next:
        store4 [items + r1 + 8], 0
        store4 [items + r1 + 8], 1
        add r1, r1, 16
        blt r1, 48, next
        store2 [items + 62], 0
        store2 [items + 62], 1
        ret
    """
  stdout = """
    Finished after 16 instructions.

    Bytes
      stored in buffers  28
        dead             14  50.0%  overwritten before being read
        silent            0   0.0%  the value was already there
      sent to devices     1         never waste

    #1  12 dead bytes, 85.7% of the waste
      written by       main:6
      overwritten by   main:7
      in items         [....##......##......##..........] 12 bytes
                       at 8-11 (3 times, 16 apart)

    #2  2 dead bytes, 14.3% of the waste
      written by       main:10
      overwritten by   main:11
      in items         [...............................#] 2 bytes
                       at 62-63

    Buffer items, 64 bytes
      dead             [....##......##......##.........#] 14 bytes
                       at 8-11 (3 times, 16 apart) and 2 more

    A picture spans its buffer: # all these bytes had waste, + some did, . none did.

    """
  with_tool(() => {
    expect run_command("-q --ranges 1 -", input: source) == CommandResult { stdout }
  })
}

test "two paths that cause both kinds of waste are ranked twice" with scenarios {
  source = """
    buffer word 4
    func main
        store4 [word], 5
        load2 r1, [word]
        store4 [word], 5
        ret
    """
  stdout = """
    Finished after 4 instructions.

    Bytes
      stored in buffers  8
        dead             2  25.0%  overwritten before being read
        silent           2  25.0%  the value was already there
      sent to devices    0         never waste

    #1  2 silent bytes, 50.0% of the waste
      already set by   main:3
      stored again by  main:5
      in word          [##..] 2 bytes
                       at 0-1

    #2  2 dead bytes, 50.0% of the waste
      written by       main:3
      overwritten by   main:5
      in word          [..##] 2 bytes
                       at 2-3

    Buffer word, 4 bytes
      dead             [..##] 2 bytes
                       at 2-3
      silent           [##..] 2 bytes
                       at 0-1

    A picture spans its buffer: # all these bytes had waste, + some did, . none did.

    """
  with_tool(() => {
    expect run_command("-", input: source) == CommandResult { stdout }
  })
}

test "a generated program gets the plain profiler's report" (
  sample: Sample,
  top: Top,
  ranges: Ranges,
) with scenarios {
  outcome = model.profile(sample.lines(), step_limit)
  with_tool(() => {
    command = "- -q --top {top} --ranges {ranges} --max-steps {step_limit}"
    ran = run_command(command, input: sample.source())
    expect squeezed(ran.stdout) == squeezed(model_report.text(outcome, top, ranges))
    if outcome.ending is :faulted(fault) {
      expect ran.exit_code == 1 and ran.stderr == "wasted: {fault}\n"
    } else {
      expect ran.exit_code == 0 and ran.stderr == ""
    }
  })
}

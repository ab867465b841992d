// What makes a record, and how --max-records stops a run.
import server/scenarios { CommandResult, run_command }
import ../main { forty, stopped_for_records, with_tool }
import ../model
import ../samples { Sample, step_limit }

test "forty functions that each call the next twice are stopped, and reported on" with scenarios {
  expected = """
    Stopped after 1,643 instructions.

    Bytes
      stored in buffers  2,576
        dead             2,568  99.7%  overwritten before being read
        silent               0   0.0%  the value was already there
      sent to devices        0         never waste

    Not shown: 321 pairs with 2,568 bytes.

    Buffer cell, 8 bytes
      dead             [########] 2,568 bytes
                       at 0-7

    A picture spans its buffer: # all these bytes had waste, + some did, . none did.

    """
  with_tool(() => {
    expect run_command("--max-records 1000 --top 0 -", input: forty())
      == stopped_for_records("1,000 records", expected)
  })
}

test "a pair makes a record in each page that it wastes bytes in" with scenarios {
  three_pages = """
    buffer table 1032
    func main
        mov r1, 0
    next:
        store8 [table + r1], 1
        store8 [table + r1], 2
        add r1, r1, 8
        blt r1, table.size, next
        ret
    """
  sections = """
    Bytes
      stored in buffers  2,064
        dead             1,032  50.0%  overwritten before being read
        silent               0   0.0%  the value was already there
      sent to devices        0         never waste

    #1  1,032 dead bytes, 100.0% of the waste
      written by       main:5
      overwritten by   main:6
      in table         [################################] 1,032 bytes
                       at 0-1031

    Buffer table, 1,032 bytes
      dead             [################################] 1,032 bytes
                       at 0-1031

    A picture spans its buffer: # all these bytes had waste, + some did, . none did.

    """
  with_tool(() => {
    expect run_command("--max-records 2 -", input: three_pages)
      == stopped_for_records("2 records", "Stopped after 515 instructions.\n\n{sections}")
    expect run_command("--max-records 3 -", input: three_pages)
      == CommandResult { stdout: "Finished after 518 instructions.\n\n{sections}" }
  })
}

test "the instruction that passes the limit on records has its whole effect" with scenarios {
  word = """
    buffer word 8
    device console 1
    func main
        store1 [console], 'a'
        store2 [word], 1
        store2 [word + 2], 2
        store4 [word + 4], 3
        store8 [word], 9
        store1 [console], 'b'
        ret
    """
  expected = """
    a

    Stopped after 5 instructions.

    Bytes
      stored in buffers  16
        dead              8  50.0%  overwritten before being read
        silent            0   0.0%  the value was already there
      sent to devices     1         never waste

    #1  4 dead bytes, 50.0% of the waste
      written by       main:7
      overwritten by   main:8
      in word          [....####] 4 bytes
                       at 4-7

    #2  2 dead bytes, 25.0% of the waste
      written by       main:5
      overwritten by   main:8
      in word          [##......] 2 bytes
                       at 0-1

    #3  2 dead bytes, 25.0% of the waste
      written by       main:6
      overwritten by   main:8
      in word          [..##....] 2 bytes
                       at 2-3

    Buffer word, 8 bytes
      dead             [########] 8 bytes
                       at 0-7

    A picture spans its buffer: # all these bytes had waste, + some did, . none did.

    """
  with_tool(() => {
    expect run_command("--max-records 1 -", input: word)
      == stopped_for_records("1 record", expected)
  })
}

test "a call that folds back makes a record, even as the last step that's allowed" with scenarios {
  down = """
    buffer cell 4
    func main
        mov r1, 5
        call down
        store4 [cell], 1
        store4 [cell], 2
        ret
    func down
        beq r1, 0, done
        sub r1, r1, 1
        call down
    done:
        ret
    """
  stopped = """
    Stopped after 8 instructions.

    Bytes
      stored in buffers  0
        dead             0  0.0%  overwritten before being read
        silent           0  0.0%  the value was already there
      sent to devices    0        never waste

    Nothing was wasted.

    """
  finished = """
    Finished after 27 instructions.

    Bytes
      stored in buffers  8
        dead             4  50.0%  overwritten before being read
        silent           0   0.0%  the value was already there
      sent to devices    0         never waste

    #1  4 dead bytes, 100.0% of the waste
      written by       main:5
      overwritten by   main:6
      in cell          [####] 4 bytes
                       at 0-3

    Buffer cell, 4 bytes
      dead             [####] 4 bytes
                       at 0-3

    A picture spans its buffer: # all these bytes had waste, + some did, . none did.

    """
  with_tool(() => {
    expect run_command("--max-records 2 --max-steps 8 -", input: down)
      == stopped_for_records("2 records", stopped)
    expect run_command("--max-records 4 -", input: down) == CommandResult { stdout: finished }
  })
}

test "the limit on records can be 0, but no less" with scenarios {
  clean = """
    device console 1
    buffer cell 1
    func main
        store1 [console], 'k'
        store1 [console], 'k'
        store1 [cell], 1
        load1 r1, [cell]
        store1 [cell], 2
        ret
    """
  expected = """
    kk

    Finished after 6 instructions.

    Bytes
      stored in buffers  2
        dead             0  0.0%  overwritten before being read
        silent           0  0.0%  the value was already there
      sent to devices    2        never waste

    Nothing was wasted.

    """
  with_tool(() => {
    expect run_command("--max-records 0 -", input: clean) == CommandResult { stdout: expected }
    refused = run_command("--max-records -1 -", input: clean)
    expect refused.exit_code == 2
      and refused.stdout == ""
      and refused.stderr.contains("--max-records")
  })
}

test "a generated program stops at the record that the plain profiler does" (
  sample: Sample,
  choice: u8,
) with scenarios {
  limit = Int(choice) % (model.profile(sample.lines(), step_limit).records.size + 1)
  outcome = model.profile(sample.lines(), step_limit, limit)
  with_tool(() => {
    limited =
      run_command("- --max-steps {step_limit} --max-records {limit}", input: sample.source())
    if outcome.ending is :too_many_records {
      by_steps = run_command("- --max-steps {outcome.steps}", input: sample.source())
      expect limited == stopped_for_records(model.counted(limit, "record"), by_steps.stdout)
    } else {
      expect limited == run_command("- --max-steps {step_limit}", input: sample.source())
    }
  })
}

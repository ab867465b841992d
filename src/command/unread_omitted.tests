// When --unread counts nothing: the run didn't finish, or it would add too many pairs.
import server/scenarios { CommandResult, run_command }
import ../main { cleared_table, with_tool }
import ../model
import ../model_report { Grouping, squeezed }
import ../samples { Sample, step_limit }

const unfinished = "Unread bytes weren't counted, since the program didn't finish.\n"

const too_many_pairs =
  "Unread bytes weren't counted, since they'd add more pairs than --max-records.\n"

const two_stores = "buffer b 8\nfunc main\nstore4 [b], 1\nstore4 [b + 4], 2\nret"

fn with_last_line(ran: CommandResult, line: Str) -> CommandResult {
  CommandResult { ..ran, stdout: ran.stdout + line }
}

fn dead_total(report: Str) -> Int? {
  row = try squeezed(report).first_where(line => line.starts_with("dead "))
  (try row.words().get(1)).replace(",", "").to_int()
}

// After 1,539 instructions the table is clear, and the program is about to read its first 64 bytes.
test "a run that's stopped doesn't call dead what its program may yet read" with scenarios {
  limit = each("--max-records 0", "--max-steps 100", "--max-steps 1539", "--max-steps 1563")
  with_tool(() => {
    stopped = run_command("--unread {limit} -", input: cleared_table)
    expect stopped.stdout.starts_with("Stopped after ")
    expect stopped == with_last_line(run_command("{limit} -", input: cleared_table), unfinished)
  })
}

test "a run that's stopped just short says that unread bytes weren't counted" with scenarios {
  stdout = """
    Stopped after 1,563 instructions.

    Bytes
      stored in buffers  4,096
        dead                 0  0.0%  overwritten before being read
        silent               0  0.0%  the value was already there
      sent to devices        0        never waste

    Nothing was wasted.
    Unread bytes weren't counted, since the program didn't finish.

    """
  with_tool(() => {
    expect run_command("--unread --max-steps 1563 -", input: cleared_table)
      == CommandResult { stdout }
  })
}

test "a program that ends at the last step that's allowed counts its unread bytes" with scenarios {
  with_tool(() => {
    expect run_command("--unread --max-steps 1564 -", input: cleared_table)
      == run_command("--unread -", input: cleared_table)
  })
}

test "a run that faults doesn't call dead what its program was about to read" with scenarios {
  divide = "buffer b 8\nfunc main\nstore8 [b], 5\ndiv r1, r1, 0\nload8 r1, [b]\nret"
  expected = """
    Faulted after 1 instruction.

    Bytes
      stored in buffers  8
        dead             0  0.0%  overwritten before being read
        silent           0  0.0%  the value was already there
      sent to devices    0        never waste

    Nothing was wasted.

    """
  with_tool(() => {
    faulted = run_command("--unread -", input: divide)
    expect faulted.stdout == expected + unfinished
    expect faulted.exit_code == 1
      and faulted.stderr == "wasted: fault at main:4: division by zero\n"
  })
}

test "a run that faults in a store counts no unread bytes" with scenarios {
  source = "buffer b 4\nfunc main\nstore2 [b], 1\nstore4 [b + 1], 2\nret"
  with_tool(() => {
    faulted = run_command("--unread -", input: source)
    expect faulted.exit_code == 1
    expect faulted == with_last_line(run_command("-", input: source), unfinished)
  })
}

test "unread bytes make no records" with scenarios {
  source = """
    buffer stack 32
    func main
        mov sp, stack.end
        push 1
        push 2
        push 3
        pop r1
        ret
    """
  expected = """
    Finished after 6 instructions.

    Bytes
      stored in buffers  24
        dead             16  66.7%  overwritten before being read
        silent            0   0.0%  the value was already there
      sent to devices     0         never waste

    #1  8 dead bytes, 50.0% of the waste
      written by       main:5
      overwritten by   (end of run)
      in stack         [................########........] 8 bytes
                       at 16-23

    #2  8 dead bytes, 50.0% of the waste
      written by       main:4
      overwritten by   (end of run)
      in stack         [........................########] 8 bytes
                       at 24-31

    Buffer stack, 32 bytes
      dead             [................################] 16 bytes
                       at 16-31

    A picture spans its buffer: # all these bytes had waste, + some did, . none did.

    """
  uncounted = """
    Finished after 6 instructions.

    Bytes
      stored in buffers  24
        dead              0  0.0%  overwritten before being read
        silent            0  0.0%  the value was already there
      sent to devices     0        never waste

    Nothing was wasted.
    Unread bytes weren't counted, since they'd add more pairs than --max-records.

    """
  with_tool(() => {
    expect run_command("--unread --max-records 2 -", input: source)
      == CommandResult { stdout: expected }
    expect run_command("--unread --max-records 0 -", input: source)
      == CommandResult { stdout: uncounted }
  })
}

test "unread bytes aren't counted if they'd add too many pairs, even to one group" with scenarios {
  expected = """
    Finished after 3 instructions.

    Bytes
      stored in buffers  8
        dead             0  0.0%  overwritten before being read
        silent           0  0.0%  the value was already there
      sent to devices    0        never waste

    Nothing was wasted.

    """
  with_tool(() => {
    expect run_command("--unread --by calls --max-records 1 -", input: two_stores)
      == CommandResult { stdout: expected + too_many_pairs }
  })
}

test "unread bytes may add just as many pairs as --max-records" with scenarios {
  stdout = """
    Finished after 3 instructions.

    Bytes
      stored in buffers  8
        dead             8  100.0%  overwritten before being read
        silent           0    0.0%  the value was already there
      sent to devices    0          never waste

    #1  4 dead bytes, 50.0% of the waste
      written by       main:3
      overwritten by   (end of run)
      in b             [####....] 4 bytes
                       at 0-3

    #2  4 dead bytes, 50.0% of the waste
      written by       main:4
      overwritten by   (end of run)
      in b             [....####] 4 bytes
                       at 4-7

    Buffer b, 8 bytes
      dead             [########] 8 bytes
                       at 0-7

    A picture spans its buffer: # all these bytes had waste, + some did, . none did.

    """
  with_tool(() => {
    expect run_command("--unread --max-records 2 -", input: two_stores) == CommandResult { stdout }
  })
}

test "a fault is the reason that's given, even with too many unread pairs" with scenarios {
  source = """
    buffer a 8
    buffer b 8
    func main
        store4 [b], 1
        store4 [b + 4], 2
        load2 r1, [b - 1]
        ret
    """
  stdout = """
    Faulted after 2 instructions.

    Bytes
      stored in buffers  8
        dead             0  0.0%  overwritten before being read
        silent           0  0.0%  the value was already there
      sent to devices    0        never waste

    Nothing was wasted.
    Unread bytes weren't counted, since the program didn't finish.

    """
  reason = "an access of 2 bytes at offset -1 doesn't fit in b, which has 8 bytes"
  with_tool(() => {
    expect run_command("--unread --max-records 1 -", input: source)
      == CommandResult { exit_code: 1, stdout, stderr: "wasted: fault at main:6: {reason}\n" }
  })
}

type Slot = Int where 0 <= it <= 7
type Touch = store(Slot) | load(Slot)

// The samples make far more records than unread pairs, so a limit seldom falls between the two.
test "--max-records bounds the pairs that --unread adds, and only its own count" (
  touches: List<Touch>,
  grouping: Grouping,
) with scenarios {
  var source = "buffer b 1024\nfunc main\n", unread = Set<Slot>(), records = 0
  for i, touch in touches.first_items(16) {
    match touch {
      :store(slot) => {
        source.add("store2 [b + {slot * 73}], {i + 1}\n")  // The last slot is in two pages.
        if not unread.add(slot) {
          records += if slot == 7 { 2 } else { 1 }
        }
      }
      :load(slot) => {
        source.add("load2 r1, [b + {slot * 73}]\n")
        _ = unread.swap_remove(slot)
      }
    }
  }

  source.add("ret")
  with_tool(() => {
    command = "- {grouping.options()}"
    counted = run_command("{command} --unread", input: source)
    uncounted = with_last_line(run_command(command, input: source), too_many_pairs)
    for limit in records..=max(records, unread.size) {
      expect run_command("{command} --unread --max-records {limit}", input: source)
        == if unread.size <= limit { counted } else { uncounted }
    }
  })
}

test "--unread counts every unread byte, or counts none and says so" (sample: Sample, limit: u8)
    with scenarios {
  outcome = model.profile(sample.lines(), step_limit, limit, with_unread: true)
  with_tool(() => {
    command = "- -q --max-steps {step_limit} --max-records {limit}"
    without = run_command(command, input: sample.source()).stdout
    ran = run_command("{command} --unread", input: sample.source()).stdout
    if ran.strip_prefix(without) is some(rest) and rest != "" {
      expect rest.starts_with("Unread bytes weren't counted, since ") and rest.count("\n") == 1
    } else {
      expect dead_total(without) is some(dead) and dead_total(ran) == dead + outcome.unread.size
    }

    expect squeezed(ran) == squeezed(model_report.text(outcome, 10, 4))
  })
}

// How the command ends after --max-steps, a fault, bad input, a closed pipe or a signal.
import unix
import server/scenarios { CommandResult, run_command, start_command, write_file }
import ../main { greeter, greeter_report, with_tool }

// Prints the number of b's region, and then stores at this address, with 2^32 - 1 in r1.
fn stray(address: Str) -> Text {
  """
    buffer a 8
    buffer b 8
    device console 1
    func main
        mov r3, b
        shr r3, r3, 43
        store1 [console], r3 + '0'
        store4 [a], -1
        load4 r1, [a]
        store1 [b], 5
        store1 [{address}], 7
        load1 r2, [b]
        ret
    """
}

test "an endless program can be stopped, and is reported on" with scenarios {
  with_tool(() => {
    stopped = run_command("- --max-steps 1001", input: "func main\ntop: jmp top")
    expect stopped.exit_code == 0
      and stopped.stdout.starts_with("Stopped after 1,001 instructions.")
    expect run_command("greeter.asm --max-steps 0").stdout.starts_with("Stopped after 0 ")
    expect run_command("greeter.asm --max-steps 6 -q").stdout == greeter_report
  })
}

test "a fault exits with 1, after a report on the run so far" with scenarios {
  with_tool(() => {
    faulted = run_command("-", input: "func main\nmov r1, 1\ndiv r1, r1, 0\nret")
    expect faulted.exit_code == 1
      and faulted.stderr == "wasted: fault at main:3: division by zero\n"
    expect faulted.stdout.starts_with("Faulted after 1 instruction.")
  })
}

test "an index of about 2^32 faults, and names its own buffer" with scenarios {
  (address, offset) = each(("a + r1 + 1", 4_294_967_296), ("a + r1", 4_294_967_295))
  stdout = """
    2

    Faulted after 6 instructions.

    Bytes
      stored in buffers  5
        dead             0  0.0%  overwritten before being read
        silent           0  0.0%  the value was already there
      sent to devices    1        never waste

    Nothing was wasted.

    """
  reason = "an access of 1 byte at offset {offset} doesn't fit in a, which has 8 bytes"
  with_tool(() => {
    expect run_command("-", input: stray(address))
      == CommandResult { exit_code: 1, stdout, stderr: "wasted: fault at main:11: {reason}\n" }
  })
}

test "a program that can't be read or assembled exits with 2" with scenarios {
  with_tool(() => {
    expect run_command("x")
      == CommandResult { exit_code: 2, stderr: "wasted: \"x\": no such file or folder\n" }
    expect run_command("-", input: [0xff])
      == CommandResult { exit_code: 2, stderr: "wasted: -: the text isn't UTF-8\n" }
    expect run_command("-", input: "func main\n  nop")
      == CommandResult { exit_code: 2, stderr: "wasted: -:2:3: nop isn't an instruction\n" }
    expect run_command("greeter.asm --max-steps -1").exit_code == 2
  })
}

test "only the first mistake is reported, with its file's name" with scenarios {
  stderr = "wasted: typo.asm:3:13: cel isn't declared above\n"
  with_tool(() => {
    write_file("typo.asm", "buffer cell 4\nfunc main\n    store4 [cel], 1\n    nop\n    ret\n")
    expect run_command("--unread typo.asm") == CommandResult { exit_code: 2, stderr }
  })
}

test "a reader that goes away ends the tool with 141" with scenarios {
  with_tool(() => {
    process = start_command("greeter.asm")
    process.close_output()
    expect process.wait_for_exit(1m) == 141
  })
}

test "a signal while the program is being read ends the tool with no report" with scenarios {
  (signal, exit_code) = each((unix.SignalKind.int, 130), (unix.SignalKind.term, 143))
  with_tool(() => {
    process = start_command("-")
    process.type_text(greeter)
    expect process.wait_for_exit(1s) is none
    process.signal(signal)
    expect process.wait_for_exit(1s) == exit_code and process.stdout() == ""
  })
}

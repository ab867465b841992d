// These tests run the real main on a simulated computer.
import server/scenarios { CommandResult, run_command, start_command }

const greeter = """
  device console 1
  buffer letter 1
  func main
      store1 [letter], 'h'
      store1 [letter], 'i'
      load1 r1, [letter]
      store1 [letter], r1
      store1 [console], r1
      ret
  """

const greeter_report = """
  Finished after 6 instructions.

  Bytes
    stored in buffers  3
      dead             1  33.3%  overwritten before being read
      silent           1  33.3%  the value was already there
    sent to devices    1         never waste

  """

fn with_tool(scene: fn()) {
  scenarios.run(main, autostart: false, files: [("greeter.asm", greeter)], scene)
}

test "the report follows what the program prints" with scenarios {
  with_tool(() => {
    expect run_command("greeter.asm") == CommandResult { stdout: "i\n\n{greeter_report}" }
    expect run_command("-q -", input: greeter) == CommandResult { stdout: greeter_report }
  })
}

test "an endless program can be stopped, and is reported on" with scenarios {
  with_tool(() => {
    stopped = run_command("- --max-steps 1001", input: "func main\ntop: jmp top")
    expect stopped.exit_code == 0
      and stopped.stdout.starts_with("Stopped after 1,001 instructions.")
    expect run_command("greeter.asm --max-steps 0").stdout.starts_with("Stopped after 0 ")
    expect run_command("greeter.asm --max-steps 6 -q").stdout == greeter_report
  })
}

test "a fault exits with 1, after a report on the run so far" with scenarios {
  with_tool(() => {
    faulted = run_command("-", input: "func main\nmov r1, 1\ndiv r1, r1, 0\nret")
    expect faulted.exit_code == 1
      and faulted.stderr == "wasted: fault at main:3: division by zero\n"
    expect faulted.stdout.starts_with("Faulted after 1 instruction.")
  })
}

test "a program that can't be read or assembled exits with 2" with scenarios {
  with_tool(() => {
    expect run_command("x")
      == CommandResult { exit_code: 2, stderr: "wasted: \"x\": no such file or folder\n" }
    expect run_command("-", input: [0xff])
      == CommandResult { exit_code: 2, stderr: "wasted: -: the text isn't UTF-8\n" }
    expect run_command("-", input: "func main\n  nop")
      == CommandResult { exit_code: 2, stderr: "wasted: -:2:3: nop isn't an instruction\n" }
    expect run_command("greeter.asm --max-steps -1").exit_code == 2
  })
}

test "a reader that goes away ends the tool with 141" with scenarios {
  with_tool(() => {
    process = start_command("greeter.asm")
    process.close_output()
    expect process.wait_for_exit(1m) == 141
  })
}

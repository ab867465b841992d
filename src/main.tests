// What the tests in command/ share. They run the real main on a simulated computer, and there's a
// file of them for each feature.
import server/scenarios { CommandResult }

pub fn with_tool(scene: fn()) {
  scenarios.run(main, autostart: false, files: [("greeter.asm", greeter)], scene)
}

// Generated values for --top and --ranges.
pub type Top = Int where 0 <= it <= 12
pub type Ranges = Int where 1 <= it <= 4

pub fn stopped_for_records(limit: Str, stdout: Str) -> CommandResult {
  stderr = "wasted: the run passed its limit of {limit}; --max-records raises it\n"
  CommandResult { exit_code: 4, stdout, stderr }
}

// Prints "i", and wastes one byte of each kind.
pub const greeter = """
  device console 1
  buffer letter 1
  func main
      store1 [letter], 'h'
      store1 [letter], 'i'
      load1 r1, [letter]
      store1 [letter], r1
      store1 [console], r1
      ret
  """

pub const greeter_report = """
  Finished after 6 instructions.

  Bytes
    stored in buffers  3
      dead             1  33.3%  overwritten before being read
      silent           1  33.3%  the value was already there
    sent to devices    1         never waste

  #1  1 dead byte, 50.0% of the waste
    written by       main:4
    overwritten by   main:5
    in letter        [#] 1 byte
                     at 0

  #2  1 silent byte, 50.0% of the waste
    already set by   main:5
    stored again by  main:7
    in letter        [#] 1 byte
                     at 0

  Buffer letter, 1 byte
    dead             [#] 1 byte
                     at 0
    silent           [#] 1 byte
                     at 0

  A picture spans its buffer: # all these bytes had waste, + some did, . none did.

  """

// Forty functions that each call the next twice, and so pass any limit on records.
pub fn forty() -> Text {
  var source = "buffer cell 8\nfunc main\n call f1\n ret\n"
  for i in 1..40 {
    source.add("func f{i}\n call f{i + 1}\n call f{i + 1}\n ret\n")
  }

  source + "func f40\n store8 [cell], 1\n ret\n"
}

// Clears 4,096 bytes, and reads only the first 64.
pub const cleared_table = """
  buffer table 4096
  func main
      call clear
  next:
      load8 r2, [table + r3]
      add r3, r3, 8
      blt r3, 64, next
      ret
  func clear
      mov r1, 0
  more:
      store8 [table + r1], 0
      add r1, r1, 8
      blt r1, table.size, more
      ret
  """

// How recursion is folded, and where a path is marked with "...".
import server/scenarios { CommandResult, run_command }
import ../main { with_tool }

// Only `product` leads to the dead store. Its call of `operands` folds back to the one under `sum`.
const evaluator = """
  buffer cell 8
  func main
      call eval
      ret
  func eval
      bne r1, 0, p
      call sum
      ret
  p:  call product
      ret
  func sum
      call operands
      ret
  func product
      call operands
      ret
  func operands
      call operand
      ret
  func operand
      bne r1, 0, leaf
      mov r1, 1
      call eval
      ret
  leaf:
      store8 [cell], 1
      store8 [cell], 2
      ret
  """

test "a recursive path shows where calls may be left out" with scenarios {
  (options, pairs, path) = each(
    ("", "", "main:3 > eval:7 > sum:12 > ... > operands:18 > operand"),
    ("--by functions", ", from 1 pair", "main > ... > eval > sum > ... > operands > operand"),
    ("--by calls", ", from 1 pair", "main:3 > eval:7 > sum:12 > ... > operands:18 > operand"),
    ("--depth 3", ", from 1 pair", "sum:12 > ... > operands:18 > operand"),
    ("--depth 2", ", from 1 pair", "operands:18 > operand"),
  )
  expected = """
    Finished after 24 instructions.

    Bytes
      stored in buffers  16
        dead              8  50.0%  overwritten before being read
        silent            0   0.0%  the value was already there
      sent to devices     0         never waste

    #1  8 dead bytes, 100.0% of the waste{pairs}
      written by       {path}:26
      overwritten by   {path}:27
      in cell          [########] 8 bytes
                       at 0-7

    Buffer cell, 8 bytes
      dead             [########] 8 bytes
                       at 0-7

    A picture spans its buffer: # all these bytes had waste, + some did, . none did.

    """
  with_tool(() => {
    expect run_command("- {options}", input: evaluator) == CommandResult { stdout: expected }
  })
}

test "a fault's path is marked by line, apart from its last step" with scenarios {
  endless = """
    buffer b 1
    func main
        call down
        ret
    func down
        store1 [b], 1
        call down
        ret
    """
  stdout = """
    Faulted after 131,072 instructions.

    Bytes
      stored in buffers  65,536
        dead             65,535  >99.9%  overwritten before being read
        silent                0    0.0%  the value was already there
      sent to devices         0          never waste

    #1  65,534 dead bytes, >99.9% of the waste, from 1 pair
      written by       down:7 > down:6
      overwritten by   down:7 > down:6
      in b             [#] 65,534 bytes
                       at 0

    Not shown: 1 group with 1 byte.

    Buffer b, 1 byte
      dead             [#] 65,535 bytes
                       at 0

    A picture spans its buffer: # all these bytes had waste, + some did, . none did.

    """
  stderr = "wasted: fault at main:3 > ... > down:7 > down:7: more than 65,536 nested calls\n"
  with_tool(() => {
    expect run_command("--depth 2 --top 1 -", input: endless)
      == CommandResult { exit_code: 1, stdout, stderr }
    expect run_command("--by functions -", input: endless).stderr == stderr
  })
}

test "--by functions folds recursion by name, before --depth cuts the path" with scenarios {
  walk = """
    buffer tmp 4
    func main
        call walk
        ret
    func walk
        call note
        bge r1, 2, out
        add r1, r1, 1
        call walk
        call side
        sub r1, r1, 1
    out:
        ret
    func side
        call walk
        ret
    func note
        store4 [tmp], 0
        store4 [tmp], 1
        load4 r2, [tmp]
        ret
    """
  expected = """
    Finished after 69 instructions.

    Bytes
      stored in buffers  56
        dead             28  50.0%  overwritten before being read
        silent            0   0.0%  the value was already there
      sent to devices     0         never waste

    #1  28 dead bytes, 100.0% of the waste, from 5 pairs
      written by       main > ... > walk > note:18
      overwritten by   main > ... > walk > note:19
      in tmp           [####] 28 bytes
                       at 0-3

    Buffer tmp, 4 bytes
      dead             [####] 28 bytes
                       at 0-3

    A picture spans its buffer: # all these bytes had waste, + some did, . none did.

    """
  with_tool(() => {
    expect run_command("--by functions --depth 3 -", input: walk)
      == CommandResult { stdout: expected }
  })
}

test "a store under five recursive calls makes 326 pairs, and one group" with scenarios {
  source = "buffer cell 1\nfunc main\ncall walk\nret\n"
    + "func walk\nstore1 [cell], 1\nstore1 [cell], 2\nload1 r2, [cell]\n"
    + "bge r1, 5, done\nadd r1, r1, 1\n{"call walk\n".repeat(5)}sub r1, r1, 1\ndone: ret\n"
  with_tool(() => {
    expect run_command("--top 0 -", input: source).stdout.contains("Not shown: 326 pairs ")
    expect run_command("--by functions -", input: source).stdout
      .contains("100.0% of the waste, from 326 pairs\n  written by       main > ... > walk:6\n")
  })
}

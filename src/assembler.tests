const sample = """
  const count 2 * 4  ; Comments run to the end of the line.
  buffer cells count
  data greeting "hi", 0
  device timer 4

  func helper
  again: store2 [cells + r1 + r2 + 2], r3 - 1
      push greeting.size
      bne r1, cells.end, again
      ret

  func main
      call helper
      halt
  """

test "a program's declarations, operands and sites" {
  assembled = assemble(sample)
  cells = memory.region_address(0)
  expect assembled.regions == [
    Region { name: "cells", kind: :buffer, size: 8 },
    Region { name: "greeting", kind: :buffer, size: 3, contents: ['h', 'i', 0] },
    Region { name: "timer", kind: :device, size: 4 },
  ]
  expect assembled.code == [
    Instruction { op: :store2, left: 1, index: 2, offset: cells + 2, source: 3, constant: -1 },
    Instruction { op: :push, constant: 3, site: 1 },
    Instruction { op: :if_unequal, left: 1, constant: cells + 8, target: 0 },
    Instruction { op: :leave },
    Instruction { op: :call, target: 0 },
    Instruction { op: :halt },
  ]
  expect assembled.functions == [
    Function { name: "helper", entry: 0, store_lines: [7, 8] },
    Function { name: "main", entry: 4, call_lines: [13] },
  ]
  expect assembled.main == 1 and assembled.lines == [7, 8, 9, 10, 13, 14]
}

// A slash stands for a line break.
fn mistake(lines: Str) -> Text {
  _ = assemble(lines.replace("/", "\n")) catch e { return "{e.line}:{e.column}: {e.message}" }
  "none"
}

test mistake {
  ""                                   => "1:1: there's no function named main"
  "\u{feff}func main\r/ret\r/"         => "none"
  "ret"                                => "1:1: code has to be in a func"
  "top:"                               => "1:1: a label has to be in a func"
  "func main"                          => "1:1: main has to end with ret, jmp or halt"
  "func f/ret/func main/call f"        => "3:1: main has to end with ret, jmp or halt"
  "func main/jmp out/out:"             => "1:1: main has to end with ret, jmp or halt"
  "func main/ret/func main"            => "3:6: main is already a function"
  "func main/a:/a: ret"                => "3:1: a is already a label here"
  "func f/a: ret/func main/jmp a"      => "4:5: a isn't a label in this function"
  "func main/call f/ret"               => "2:6: f isn't a function"
  "func main/nop"                      => "2:1: nop isn't an instruction"
  "func main/ret r1"                   => "2:5: expected the end of the line"
  "func main/add r1, 2, r3"            => "2:9: expected a register"
  "func main/mov r1, r2 + r3"          => "2:14: too many registers"
  "const sp 1"                         => "1:7: sp is a register"
  "const a 1/buffer a 1"               => "2:8: a is already declared"
  "buffer a 0"                         => "1:10: a needs at least one byte"
  "data a \"\""                        => "1:8: a needs at least one byte"
  "buffer a 0x1000_0000/func main/ret" => "none"
  "buffer a 0x0fff_ffff/device b 1"    => "2:10: b doesn't fit in the machine's 256 MiB"
}

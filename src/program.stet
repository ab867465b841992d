// The machine's instruction set, and a program that has been assembled for it.
import ./memory { Region }
import ./operands { Register, zero_register }

// How an instruction's operands are written.
pub type Form =
  | bare        // ret
  | move        // mov r1, VALUE
  | arithmetic  // add r1, r2, VALUE
  | load        // load4 r1, [ADDRESS]
  | store       // store4 [ADDRESS], VALUE
  | push        // push VALUE
  | pop         // pop r1
  | jump        // jmp LABEL
  | branch      // beq r1, VALUE, LABEL
  | call        // call FUNCTION

pub table Op   | mnemonic: Str | form: Form {
  move         | "mov"         | :move
  add          | "add"         | :arithmetic
  subtract     | "sub"         | :arithmetic
  multiply     | "mul"         | :arithmetic
  divide       | "div"         | :arithmetic
  remainder    | "rem"         | :arithmetic
  bit_and      | "and"         | :arithmetic
  bit_or       | "or"          | :arithmetic
  bit_xor      | "xor"         | :arithmetic
  shift_left   | "shl"         | :arithmetic
  shift_right  | "shr"         | :arithmetic
  shift_signed | "sar"         | :arithmetic
  load1        | "load1"       | :load
  load2        | "load2"       | :load
  load4        | "load4"       | :load
  load8        | "load8"       | :load
  store1       | "store1"      | :store
  store2       | "store2"      | :store
  store4       | "store4"      | :store
  store8       | "store8"      | :store
  push         | "push"        | :push
  pop          | "pop"         | :pop
  jump         | "jmp"         | :jump
  if_equal     | "beq"         | :branch
  if_unequal   | "bne"         | :branch
  if_less      | "blt"         | :branch
  if_at_most   | "ble"         | :branch
  if_greater   | "bgt"         | :branch
  if_at_least  | "bge"         | :branch
  call         | "call"        | :call
  leave        | "ret"         | :bare
  halt         | "halt"        | :bare
}

// A value is `source + constant`, and an address is `left + index + offset`. A register that isn't
// written is the zero register, so the machine never has to ask which form an operand took.
pub data Instruction {
  op: Op,
  destination: Register = zero_register,
  left: Register = zero_register,
  index: Register = zero_register,
  source: Register = zero_register,
  constant: Int = 0,
  offset: Int = 0,
  target: u32 = 0,  // The instruction to jump to, or the function to call.
  site: u32 = 0,    // Numbers a function's stores from 0, and its calls separately.
}

// `store_lines` and `call_lines` give the line of each site.
pub data Function {
  name: Text,
  entry: Size,
  store_lines: List<Int> = [],
  call_lines: List<Int> = [],
}

// `lines` gives the line of each instruction, and `main` is an index of `functions`.
pub data Program {
  code: List<Instruction> = [],
  lines: List<Int> = [],
  functions: List<Function> = [],
  main: Size = 0,
  regions: List<Region> = [],
}

// A function's instructions run up to the next one's.
pub spec fn Program.end_of(self, function: Int) -> Int {
  if @functions.get(function + 1) is some(next) { next.entry } else { @code.size }
}

pub spec fn rises(lines: [Int]) -> Bool {
  every j in 0..lines.size {
    every i in 0..j { lines[i] < lines[j] }
  }
}

// A store's or a call's site leads back to its own line.
pub spec fn Function.has_site(self, instruction: Instruction, line: Int) -> Bool {
  match instruction.op.form {
    :store | :push => @store_lines.get(instruction.site) == line
    :call => @call_lines.get(instruction.site) == line
    else => true
  }
}

// No line has two instructions, so no two stores or calls of a function share a site.
pub spec fn Program.has_sites(self) -> Bool {
  @lines.size == @code.size and rises(@lines) and every f, function in @functions {
    function.entry <= @end_of(f) <= @code.size
      and rises(function.call_lines)
      and every at in function.entry..@end_of(f) { function.has_site(@code[at], @lines[at]) }
  }
}

// Control can't run off the end of these instructions, or jump out of them.
pub spec fn is_closed(code: [Instruction], entry: Int, end: Int) -> Bool {
  0 <= entry < end <= code.size
    and code[end - 1].op is :leave | :jump | :halt
    and every at in entry..end {
      code[at].op.form is not :jump | :branch or entry <= code[at].target < end
    }
}

// What the machine relies on to know which function it's in, and which store it's making.
pub spec fn Program.is_well_formed(self) -> Bool {
  @main < @functions.size
    and @has_sites()
    and every f, function in @functions { is_closed(@code, function.entry, @end_of(f)) }
    and every instruction in @code {
      instruction.op is not :call or instruction.target < @functions.size
    }
}

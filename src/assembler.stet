// Turns assembly text into a Program, or finds a mistake in it. README.md describes the language.
part assembler_rules

import scan { Scanner }
import ./ledger { ram_size }
import ./memory { Kind, Region, RegionSize }
import ./operands { Symbols }
import ./program { Function, Instruction, Op, Program }

pub data Mistake { line: Int, column: Int, message: Text }

// A use of a label or a function, which may be declared further down.
data Reference { name: Text, instruction: Size, line: Int, column: Int }

type Assembler {
  output: Program = Program {},
  line_number: Int = 0,
  symbols: Symbols = Map(),
  memory_used: Int = 0,
  function_indexes: Map<Text, Size> = Map(),
  calls: List<Reference> = [],
  // These three are about the function that's being read.
  function_line: Int = 0,
  labels: Map<Text, Size> = Map(),
  jumps: List<Reference> = [],
}

const ops = Map.of(Op.all, op => (Text(op.mnemonic), op))

pub fn assemble(source: Str) -> Program {
  claim if succeeds { result.is_well_formed() }

  var assembler = Assembler {}
  for text in source.trim_prefix("\u{feff}").lines() {
    // Between lines, all that's missing is the end of the last function and the pending targets.
    invariant assembler.is_sound() and has_no_line_after(assembler.output, assembler.line_number)

    assembler.line_number += 1
    assembler.read_line(text) catch scan.ParseError(e) {
      fail Mistake { line: assembler.line_number, column: e.column, message: e.message }
    }
  }

  assembler.finish_function()
  resolve(edit assembler.output.code, assembler.calls, assembler.function_indexes, "function")
  assembler.output.main = assembler.function_indexes.get("main")
    else fail Mistake { line: 1, column: 1, message: "there's no function named main" }
  take assembler.output
}

fn Assembler.read_line(edit self, text: Str) {
  proved require @is_sound() and has_no_line_after(@output, @line_number - 1)
  claim if succeeds { @is_sound() and has_no_line_after(@output, @line_number) }

  var line = operands.scanner(text)
  while line.skip_to_token() is not none {
    start = line.offset()
    word = operands.name(edit line)
    if line.eat(":") {
      if @output.functions.is_empty() { fail line.error_at(start, "a label has to be in a func") }
      if @labels.has(word) { fail line.error_at(start, "{word} is already a label here") }
      @labels[word] = @output.code.size
      continue
    }

    match word {
      "const" => {
        name = @new_symbol(edit line)
        @symbols[name] = operands.constant(edit line, @symbols)
      }
      "buffer" => @read_region(edit line, :buffer, has_contents: false)
      "data" => @read_region(edit line, :buffer, has_contents: true)
      "device" => @read_region(edit line, :device, has_contents: false)
      "func" => @read_function(edit line)
      else => {
        op = ops.get(word) else fail line.error_at(start, "{word} isn't an instruction")
        if @output.functions.is_empty() { fail line.error_at(start, "code has to be in a func") }
        @read_instruction(edit line, op)
      }
    }

    if line.skip_to_token() is not none { fail line.error("expected the end of the line") }
    return
  }
}

fn Assembler.new_symbol(self, edit line: Scanner) -> Text {
  start = operands.token_start(edit line)
  name = operands.name(edit line)
  if @symbols.has(name) { fail line.error_at(start, "{name} is already declared") }
  name
}

fn Assembler.read_region(edit self, edit line: Scanner, kind: Kind, has_contents: Bool) {
  claim identical(self, Assembler {
    ..old self,
    output: Program { ..old @output, regions: @output.regions },
    symbols: @symbols,
    memory_used: @memory_used,
  })

  name = @new_symbol(edit line)
  start = operands.token_start(edit line)
  contents = if has_contents { operands.bytes(edit line, @symbols) } else { List<u8>() }
  wanted = if has_contents { contents.size } else { operands.constant(edit line, @symbols) }
  if wanted < 1 { fail line.error_at(start, "{name} needs at least one byte") }

  // What's left is whole pages, so a region that fits still does when it's rounded up.
  if wanted > ram_size - @memory_used {
    fail line.error_at(start, "{name} doesn't fit in the machine's {ram_size >> 20} MiB")
  }

  region = Region { name, kind, size: wanted, contents }
  address = memory.region_address(@output.regions.size)
  @symbols[name] = address
  @symbols["{name}.size"] = region.size
  @symbols["{name}.end"] = address + region.size
  @memory_used += region.paged_size()
  @output.regions.push(region)
}

fn Assembler.read_function(edit self, edit line: Scanner) {
  proved require @is_sound() and has_no_line_after(@output, @line_number)
  claim if succeeds { @is_sound() and has_no_line_after(@output, @line_number) }

  @finish_function()
  start = operands.token_start(edit line)
  name = operands.name(edit line)
  if @function_indexes.has(name) { fail line.error_at(start, "{name} is already a function") }
  @function_indexes[name] = @output.functions.size
  @function_line = @line_number
  @output.functions.push(Function { name, entry: @output.code.size })
}

// The machine relies on these checks. Control can only leave a function by a call or a return, so
// it always knows which function it's in.
fn Assembler.finish_function(edit self) {
  proved require @is_sound()
  claim @output.functions == old @output.functions and @output.lines == old @output.lines
  claim @line_number == old @line_number
  claim if succeeds {
    @output.has_sites() and @has_calls() and @has_closed(@output.functions.size)
  }

  claim if succeeds { @jumps.is_empty() and @labels.is_empty() }

  function = @output.functions.last() else return
  body = @output.code[function.entry..]
  is_closed = body.last() is some(last) and last.op is :leave | :jump | :halt
  if not is_closed or @labels.any((_, at) => at == @output.code.size) {
    message = "{function.name} has to end with ret, jmp or halt"
    fail Mistake { line: @function_line, column: 1, message }
  }

  resolve(edit @output.code, @jumps, @labels, "label in this function")
  @jumps = []
  @labels = Map()
}

fn resolve(edit code: [Instruction], references: [Reference], known: Map<Text, Size>, noun: Str) {
  claim if succeeds { is_resolved(old code, code, references, known) }

  for reference in references {
    message = "{reference.name} isn't a {noun}"
    target = known.get(reference.name)
      else fail Mistake { line: reference.line, column: reference.column, message }
    code[reference.instruction].target = u32(target)
  }
}

fn Assembler.read_instruction(edit self, edit line: Scanner, op: Op) {
  proved require @is_sound() and has_no_line_after(@output, @line_number - 1)
  proved require not @output.functions.is_empty()
  claim if succeeds { @is_sound() and has_no_line_after(@output, @line_number) }

  var instruction = @read_operands(edit line, op)
  edit function = @output.functions[@output.functions.size - 1]
  if op.form is :store | :push {
    instruction.site = u32(function.store_lines.size)
    function.store_lines.push(@line_number)
  } else if op.form is :call {
    instruction.site = u32(function.call_lines.size)
    function.call_lines.push(@line_number)
  }

  @output.code.push(instruction)
  @output.lines.push(@line_number)
}

fn Assembler.read_operands(edit self, edit line: Scanner, op: Op) -> Instruction {
  claim identical(self, Assembler { ..old self, jumps: @jumps, calls: @calls })
  claim if succeeds {
    result.op == op
      and is_noted(old @jumps, @jumps, op.form is :jump | :branch, @output.code.size)
      and is_noted(old @calls, @calls, op.form is :call, @output.code.size)
  }

  var instruction = Instruction { op }
  for i, operand in operands_of(op) {
    invariant is_noted(old @jumps, @jumps, operands_of(op)[..i].has(:label), @output.code.size)
    invariant is_noted(old @calls, @calls, operands_of(op)[..i].has(:function), @output.code.size)

    if i > 0 { line.expect_token(",") }
    match operand {
      :destination => instruction.destination = operands.register(edit line)
      :left => instruction.left = operands.register(edit line)
      :value => {
        sum = operands.value(edit line, @symbols)
        (instruction.source, instruction.constant) = (sum.first, sum.constant)
      }
      :address => {
        sum = operands.address(edit line, @symbols)
        (instruction.left, instruction.index) = (sum.first, sum.second)
        instruction.offset = sum.constant
      }
      :label => @jumps.push(@read_reference(edit line))
      :function => @calls.push(@read_reference(edit line))
    }
  }

  instruction
}

fn Assembler.read_reference(self, edit line: Scanner) -> Reference {
  column = scan.position(line.text, operands.token_start(edit line)).column
  name = operands.name(edit line)
  Reference { name, instruction: @output.code.size, line: @line_number, column }
}

type Operand = destination | left | value | address | label | function

fn operands_of(op: Op) -> List<Operand> {
  match op.form {
    :bare => []
    :move => [:destination, :value]
    :arithmetic => [:destination, :left, :value]
    :load => [:destination, :address]
    :store => [:address, :value]
    :push => [:value]
    :pop => [:destination]
    :jump => [:label]
    :branch => [:left, :value, :label]
    :call => [:function]
  }
}

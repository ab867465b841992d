// What holds of a program that's partly assembled, from which the whole is proved well formed.
part of assembler

spec fn has_no_line_after(output: Program, last: Int) -> Bool {
  every line in output.lines { line <= last } and every function in output.functions {
    every line in function.call_lines { line <= last }
  }
}

spec fn refers_to(references: [Reference], at: Int) -> Bool {
  any reference in references { reference.instruction == at }
}

// One reference was added if the instruction needs one, and otherwise none was.
spec fn is_noted(before: [Reference], after: [Reference], is_needed: Bool, at: Int) -> Bool {
  if not is_needed { return after == before }
  after.size == before.size + 1
    and before.is_prefix_of(after)
    and after[before.size].instruction == at
}

// Each instruction that's referred to has a known target, and nothing else has changed.
spec fn is_resolved(
  before: [Instruction],
  after: [Instruction],
  references: [Reference],
  known: Map<Text, Size>,
) -> Bool {
  after.size == before.size and every at, instruction in after {
    instruction.op == before[at].op
      and instruction.site == before[at].site
      and if refers_to(references, at) {
        any _, target in known { target == instruction.target }
      } else {
        instruction.target == before[at].target
      }
  }
}

spec fn Assembler.has_closed(self, count: Int) -> Bool {
  every f, function in @output.functions {
    f >= count or program.is_closed(@output.code, function.entry, @output.end_of(f))
  }
}

// Just the calls are waiting for a function.
spec fn Assembler.has_calls(self) -> Bool {
  every _, index in @function_indexes { index < @output.functions.size }
    and every reference in @calls {
      @output.code.get(reference.instruction) is some(instruction) and instruction.op is :call
    }
    and every at, instruction in @output.code {
      instruction.op is not :call or refers_to(@calls, at)
    }
}

// Every jump of the function that's being read is waiting for one of that function's labels.
spec fn Assembler.has_jumps(self) -> Bool {
  function = @output.functions.last() else return @jumps.is_empty() and @labels.is_empty()
  every _, at in @labels { function.entry <= at <= @output.code.size }
    and every reference in @jumps { function.entry <= reference.instruction < @output.code.size }
    and every at in function.entry..@output.code.size {
      @output.code[at].op.form is not :jump | :branch or refers_to(@jumps, at)
    }
}

spec fn Assembler.is_sound(self) -> Bool {
  @output.has_sites() and @has_calls() and @has_jumps() and @has_closed(@output.functions.size - 1)
}

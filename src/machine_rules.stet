// What the machine is proved to do with memory and call paths. Its arithmetic is only tested.
part of machine

// The point's instruction belongs to the function that its path ends in.
spec fn is_on_path(point: Point, paths: CallPaths, assembled: Program) -> Bool {
  paths.nodes.get(point.path) is some(node)
    and assembled.functions.get(node.function) is some(function)
    and function.entry <= point.at < assembled.end_of(node.function)
}

// Each path ends in the function that's named by its last call.
spec fn follows_calls(paths: CallPaths, assembled: Program) -> Bool {
  every id in 1..paths.nodes.size {
    every at, instruction in assembled.code {
      assembled.lines.get(at) != paths.nodes[id].call_line
        or instruction.target == paths.nodes[id].function
    }
  }
}

spec fn has_regions(extents: [Extent], regions: [Region]) -> Bool {
  extents.size == regions.size and every i, region in regions {
    extents[i].kind == region.kind and extents[i].size == region.size
  }
}

spec fn width_of(op: Op) -> Width {
  match op {
    :load1 | :store1 => 1
    :load2 | :store2 => 2
    :load4 | :store4 => 4
    else => 8
  }
}

spec fn Machine.value_of(self, instruction: Instruction) -> Int {
  @registers[instruction.source] +% instruction.constant
}

spec fn Machine.address_of(self, instruction: Instruction) -> Int {
  match instruction.op {
    :push => @registers[stack_pointer] -% 8
    :pop => @registers[stack_pointer]
    else => @registers[instruction.left] +% @registers[instruction.index] +% instruction.offset
  }
}

spec fn has_cause_to_fault(machine: Machine, here: Point) -> Bool {
  instruction = machine.program.code.get(here.at) else return false
  match instruction.op.form {
    :load | :store | :push | :pop =>
      not machine.memory.allows(machine.address_of(instruction), width_of(instruction.op))
    :call =>
      machine.returns.size == max_call_depth or machine.paths.has_no_room_for(instruction.target)
    else => instruction.op is :divide | :remainder and machine.value_of(instruction) == 0
  }
}

// A store or a push is one store, by the writer for its own line and path. A load or a pop is one
// load, and nothing else touches memory or its shadow.
spec fn makes_its_own_access(before: Machine, after: Machine, here: Point) -> Bool {
  instruction = before.program.code.get(here.at) else return false
  address = before.address_of(instruction)
  width = width_of(instruction.op)
  match instruction.op.form {
    :store | :push => {
      value = u64.wrap(before.value_of(instruction))
      any writer: Writer {
        after.paths.stands_for(writer, here.path, before.program.lines[here.at])
          and memory.is_store(before.memory, after.memory, address, width, value, writer)
      }
    }
    :load | :pop => {
      number = u64.wrap(after.registers[instruction.destination])
      memory.is_load(before.memory, after.memory, address, width, number)
    }
    else => identical(after.memory, before.memory)
  }
}

// A call leads on by its own line, and its return comes back to the path that it left. Nothing else
// changes the path.
spec fn follows_its_path(before: Machine, after: Machine, here: Point, next: Point?) -> Bool {
  instruction = before.program.code.get(here.at) else return false
  match instruction.op {
    :call => {
      entered = next else return false
      calls = after.paths.calls.get(entered.path) else return false
      before.paths.calls.get(here.path) is some(so_far)
        and call_paths.leads_to(so_far, before.program.lines[here.at], calls)
        and before.program.functions.get(instruction.target)?.entry == entered.at
        and after.returns.size == before.returns.size + 1
        and before.returns.is_prefix_of(after.returns)
        and after.returns.last() is some(back)
        and back.at == here.at + 1
        and back.path == here.path
    }
    :leave => next == before.returns.last()
      and after.returns == before.returns[..max(before.returns.size - 1, 0)]
    :halt => next is none
    else => next is some(point)
      and point.path == here.path
      and may_follow(instruction, here.at, point.at)
      and after.returns == before.returns
  }
}

// Only a call can add to the records of calls, and it adds just its own.
spec fn records_its_own_call(before: Machine, after: Machine, here: Point, next: Point?) -> Bool {
  instruction = before.program.code.get(here.at) else return false
  if instruction.op is not :call { return identical(after.paths, before.paths) }
  entered = next else return false
  Instruction { site, target, .. } = instruction
  call_paths.is_entry(before.paths, after.paths, here.path, site, target, entered.path)
}

// Within a function, no instruction is skipped or repeated except by a jump or a branch.
spec fn may_follow(instruction: Instruction, at: Int, next: Int) -> Bool {
  match instruction.op.form {
    :jump => next == instruction.target
    :branch => next == instruction.target or next == at + 1
    else => next == at + 1
  }
}

// Counts the items in the lists and maps that grow as a run goes on. Each has a fixed size.
pub spec fn Machine.items_held(self) -> Int {
  @paths.items_held() + @memory.shadow.ledger.items_held() + @returns.size
}

// A record is at most an item of a list and its entry in a map. The last instruction may make one
// for each of 8 bytes. Then there's the path of main, and the returns.
pub spec fn max_items(max_records: Int) -> Int { 2 * (max_records + 8) + 1 + max_call_depth }

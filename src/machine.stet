// Runs a program, and tells memory which store on which call path makes each write.
part machine_rules

import ./call_paths { CallPaths, PathId, TooManyPaths }
import ./cell { Writer }
import ./ledger
import ./memory { BadAccess, Extent, Memory, Region, Width }
import ./operands { stack_pointer, zero_register }
import ./program { Instruction, Op, Program }

pub const max_call_depth = 65_536
pub const default_max_records = 10_000_000

pub type Fault = bad_access(BadAccess) | division_by_zero | calls_too_deep | too_many_paths
pub type State = running | finished | faulted(Fault)

// An instruction, and the call path that it's reached by.
data Point { at: Size, path: PathId }

pub type Machine {
  pub readonly program: Program,
  pub readonly memory: Memory,
  pub readonly paths: CallPaths,
  pub readonly state: State = :running,
  pub readonly steps: Int = 0,
  registers: [Int; zero_register + 1] = [0; zero_register + 1],
  next: Point,                // After a fault, this is the instruction that caused it.
  returns: List<Point> = [],  // These are kept outside memory, where no store can reach them.
  console_address: Int?,
  printed: List<u8> = [],
}
  claim @program.is_well_formed() and @paths.functions == @program.functions
  claim follows_calls(@paths, @program)
  // Memory's rules about a device apply to just the regions that the program has as devices.
  claim has_regions(@memory.extents, @program.regions)
  // The machine is always in the function that its call path ends in, and returns to such a point.
  claim is_on_path(@next, @paths, @program)
  claim every back in @returns { is_on_path(back, @paths, @program) }
  claim @returns.size <= max_call_depth

pub fn Machine.new(take program: Program) -> Machine {
  proved require program.is_well_formed()
  claim result.next == Point { at: program.functions[program.main].entry, path: call_paths.root }
  claim result.returns.is_empty() and result.records() == 0

  console =
    program.regions.find_where(region => region.kind is :device and region.name == "console")
  paths = CallPaths(program.functions, program.main) catch _ {
    panic("a source text can't hold 2^31 stores in main")
  }

  Machine {
    memory: Memory(program.regions),
    paths,
    next: Point { at: program.functions[program.main].entry, path: call_paths.root },
    console_address: console.map(index => memory.region_address(index)),
    program,
  }
}

// Returns what the program has written to its console since the last call.
pub fn Machine.take_printed(edit self) -> List<u8> { @printed.take() }

// Describes the next instruction by its call path.
pub fn Machine.place(self) -> Text { @paths.describe(@next.path, @program.lines[@next.at]) }

// Counts what the run has had to remember, which is what its memory grows with.
pub inline fn Machine.records(self) -> Int { @paths.records() + @memory.shadow.ledger.records() }

// Runs until the program ends, or has made more than `max_records` records in all, or for
// `max_steps` more instructions.
pub fn Machine.run(edit self, max_steps: Size, max_records: Size = default_max_records) {
  // No program can crash the machine, short of overflowing one of its 64-bit counts.
  claim never panics except [ledger.count_is_full]
  claim terminates

  // It runs no instruction once it's past the limit, and nothing else stops a program early.
  claim before Machine.execute(machine, _, _) { machine.records() <= max_records }
  claim if @state is :running and @records() <= max_records { @steps == old @steps + max_steps }

  // However many steps it's given, the machine only grows so far, apart from what it prints.
  claim @items_held() <= max(old @items_held(), max_items(max_records))
  claim @printed.size <= old @printed.size + max_steps
  claim @program == old @program and @memory.shadow.cells.size == old @memory.shadow.cells.size

  if @state is not :running or @records() > max_records { return }
  var here = @next, left = max_steps
  {
    while left > 0 {
      // `here` stands in for `@next` until the loop ends, and keeps the same rule.
      invariant is_on_path(here, @paths, @program)
      invariant @records() <= max_records
      decreases left

      var can_record = false
      next = @execute(here, edit can_record)
      left -= 1  // An instruction that faults has no effect, and isn't counted.
      here = next else {
        @state = :finished
        break
      }

      if can_record and @records() > max_records { break }
    }
  } catch e {
    @state = :faulted(match e {
      BadAccess(access) => :bad_access(access)
      TooManyPaths(_) => :too_many_paths
      Fault(fault) => fault
    })
  }

  @next = here
  @steps = ledger.add_to_count(@steps, max_steps - left)
}

// Returns the instruction to run next, or none if the program has ended. It sets `can_record` if
// this one could have made a record, since counting them after every instruction is 40% slower.
inline fn Machine.execute(edit self, here: Point, edit can_record: Bool) -> Point? {
  proved require is_on_path(here, @paths, @program)
  claim @program == old @program and @paths.extends(old @paths)
  claim if fails { identical(self, old self) and has_cause_to_fault(self, here) }
  claim if succeeds { makes_its_own_access(old self, self, here) }
  claim if succeeds { follows_its_path(old self, self, here, result) }
  claim if succeeds { records_its_own_call(old self, self, here, result) }
  claim if succeeds and result is some(next) { is_on_path(next, @paths, @program) }
  claim @records() <= old @records() + if can_record { 8 } else { 0 }
  claim @printed.size <= old @printed.size + 1

  Point { at, path } = here
  instruction = @program.code[at]
  left = @registers[instruction.left]
  value = @registers[instruction.source] +% instruction.constant
  to = instruction.destination
  target = instruction.target
  match instruction.op {
    :move => @registers[to] = value
    :add => @registers[to] = left +% value
    :subtract => @registers[to] = left -% value
    :multiply => @registers[to] = left *% value
    :divide => @registers[to] = quotient(left, value)
    :remainder => @registers[to] = left -% quotient(left, value) *% value
    :bit_and => @registers[to] = left & value
    :bit_or => @registers[to] = left | value
    :bit_xor => @registers[to] = left ^ value
    :shift_left => @registers[to] = left <<% (value & 63)
    :shift_right => @registers[to] = Int.wrap(u64.wrap(left) >> (value & 63))
    :shift_signed => @registers[to] = left >> (value & 63)
    :load1 => @registers[to] = @load(@address(instruction), 1)
    :load2 => @registers[to] = @load(@address(instruction), 2)
    :load4 => @registers[to] = @load(@address(instruction), 4)
    :load8 => @registers[to] = @load(@address(instruction), 8)
    :store1 => @store(@address(instruction), 1, value, path, instruction.site, edit can_record)
    :store2 => @store(@address(instruction), 2, value, path, instruction.site, edit can_record)
    :store4 => @store(@address(instruction), 4, value, path, instruction.site, edit can_record)
    :store8 => @store(@address(instruction), 8, value, path, instruction.site, edit can_record)
    :push => {
      top = @registers[stack_pointer] -% 8
      @store(top, 8, value, path, instruction.site, edit can_record)
      @registers[stack_pointer] = top
    }
    :pop => {
      top = @registers[stack_pointer]
      popped = @load(top, 8)
      @registers[stack_pointer] = top +% 8
      @registers[to] = popped
    }
    :jump => return Point { at: target, path }
    :if_equal => if left == value { return Point { at: target, path } }
    :if_unequal => if left != value { return Point { at: target, path } }
    :if_less => if left < value { return Point { at: target, path } }
    :if_at_most => if left <= value { return Point { at: target, path } }
    :if_greater => if left > value { return Point { at: target, path } }
    :if_at_least => if left >= value { return Point { at: target, path } }
    :call => {
      if @returns.size == max_call_depth { fail Fault.calls_too_deep }
      callee = @paths.enter(path, instruction.site, target)
      can_record = true
      @returns.push(Point { at: at + 1, path })
      return Point { at: @program.functions[target].entry, path: callee }
    }
    :leave => return @returns.pop()
    :halt => return none
  }

  Point { at: at + 1, path }
}

// Rounds toward zero. The one quotient that doesn't fit wraps, like the machine's other arithmetic.
inline fn quotient(dividend: Int, divisor: Int) -> Int {
  if divisor == 0 { fail Fault.division_by_zero }
  if divisor == -1 { 0 -% dividend } else { dividend / divisor }
}

inline fn Machine.address(self, instruction: Instruction) -> Int {
  @registers[instruction.left] +% @registers[instruction.index] +% instruction.offset
}

inline fn Machine.load(edit self, address: Int, width: Width) -> Int {
  Int.wrap(@memory.load(address, width))
}

inline fn Machine.store(
  edit self,
  address: Int,
  width: Width,
  value: Int,
  path: PathId,
  site: u32,
  edit can_record: Bool,
) {
  proved require @paths.store_line(path, site) is not none

  @memory.store(address, width, u64.wrap(value), @paths.writer(path, site))
  can_record = true
  if address == @console_address { @printed.push(u8.wrap(value)) }
}

// Runs a program, and tells memory which store on which call path makes each write.
import ./call_paths { CallPaths, PathId, TooManyPaths }
import ./memory { BadAccess, Memory, Width }
import ./operands { stack_pointer, zero_register }
import ./program { Instruction, Program }

pub const max_call_depth = 65_536

pub type Fault = bad_access(BadAccess) | division_by_zero | calls_too_deep | too_many_paths
pub type State = running | finished | faulted(Fault)

// Where to go back to after a call. These are kept outside memory, where no store can reach them.
data Return { at: Size, path: PathId }

pub type Machine {
  pub readonly program: Program,
  pub readonly memory: Memory,
  pub readonly paths: CallPaths,
  pub readonly state: State = :running,
  pub readonly steps: Int = 0,
  registers: [Int; zero_register + 1] = [0; zero_register + 1],
  next: Size,  // After a fault, this is the instruction that caused it.
  path: PathId = call_paths.root,
  returns: List<Return> = [],
  console_address: Int?,
  printed: List<u8> = [],
}

pub fn Machine.new(take program: Program) -> Machine {
  console =
    program.regions.find_where(region => region.kind is :device and region.name == "console")
  paths = CallPaths(program.functions, program.main) catch _ {
    panic("a source text can't hold 2^31 stores in main")
  }

  Machine {
    memory: Memory(program.regions),
    paths,
    next: program.functions[program.main].entry,
    console_address: console.map(index => memory.region_address(index)),
    program,
  }
}

// Returns what the program has written to its console since the last call.
pub fn Machine.take_printed(edit self) -> List<u8> { @printed.take() }

// Describes the next instruction by its call path.
pub fn Machine.place(self) -> Text { @paths.describe(@path, @program.lines[@next]) }

// Runs until the program ends, or for `max_steps` more instructions.
pub fn Machine.run(edit self, max_steps: Size) {
  if @state is not :running { return }
  var at = @next, left = max_steps
  {
    while left > 0 {
      instruction = @program.code[at]
      left -= 1
      at = @execute(instruction, at) else {
        @state = :finished
        break
      }
    }
  } catch e {
    left += 1  // An instruction that faults has no effect, and isn't counted.
    @state = :faulted(match e {
      BadAccess(access) => :bad_access(access)
      TooManyPaths(_) => :too_many_paths
      Fault(fault) => fault
    })
  }

  @next = at
  @steps += max_steps - left
}

// Returns the instruction to run next, or none if the program has ended.
inline fn Machine.execute(edit self, instruction: Instruction, at: Size) -> Size? {
  left = @registers[instruction.left]
  value = @registers[instruction.source] +% instruction.constant
  to = instruction.destination
  target = instruction.target
  match instruction.op {
    :move => @registers[to] = value
    :add => @registers[to] = left +% value
    :subtract => @registers[to] = left -% value
    :multiply => @registers[to] = left *% value
    :divide => @registers[to] = quotient(left, value)
    :remainder => @registers[to] = left -% quotient(left, value) *% value
    :bit_and => @registers[to] = left & value
    :bit_or => @registers[to] = left | value
    :bit_xor => @registers[to] = left ^ value
    :shift_left => @registers[to] = left <<% (value & 63)
    :shift_right => @registers[to] = Int.wrap(u64.wrap(left) >> (value & 63))
    :shift_signed => @registers[to] = left >> (value & 63)
    :load1 => @registers[to] = @load(@address(instruction), 1)
    :load2 => @registers[to] = @load(@address(instruction), 2)
    :load4 => @registers[to] = @load(@address(instruction), 4)
    :load8 => @registers[to] = @load(@address(instruction), 8)
    :store1 => @store(@address(instruction), 1, value, instruction.site)
    :store2 => @store(@address(instruction), 2, value, instruction.site)
    :store4 => @store(@address(instruction), 4, value, instruction.site)
    :store8 => @store(@address(instruction), 8, value, instruction.site)
    :push => {
      top = @registers[stack_pointer] -% 8
      @store(top, 8, value, instruction.site)
      @registers[stack_pointer] = top
    }
    :pop => {
      top = @registers[stack_pointer]
      popped = @load(top, 8)
      @registers[stack_pointer] = top +% 8
      @registers[to] = popped
    }
    :jump => return target
    :if_equal => if left == value { return target }
    :if_unequal => if left != value { return target }
    :if_less => if left < value { return target }
    :if_at_most => if left <= value { return target }
    :if_greater => if left > value { return target }
    :if_at_least => if left >= value { return target }
    :call => {
      if @returns.size == max_call_depth { fail Fault.calls_too_deep }
      callee = @paths.enter(@path, instruction.site, target)
      @returns.push(Return { at: at + 1, path: @path })
      @path = callee
      return @program.functions[target].entry
    }
    :leave => {
      back = try @returns.pop()
      @path = back.path
      return back.at
    }
    :halt => return none
  }

  at + 1
}

// Rounds toward zero. The one quotient that doesn't fit wraps, like the machine's other arithmetic.
inline fn quotient(dividend: Int, divisor: Int) -> Int {
  if divisor == 0 { fail Fault.division_by_zero }
  if divisor == -1 { 0 -% dividend } else { dividend / divisor }
}

inline fn Machine.address(self, instruction: Instruction) -> Int {
  @registers[instruction.left] +% @registers[instruction.index] +% instruction.offset
}

inline fn Machine.load(edit self, address: Int, width: Width) -> Int {
  Int.wrap(@memory.load(address, width))
}

inline fn Machine.store(edit self, address: Int, width: Width, value: Int, site: u32) {
  @memory.store(address, width, u64.wrap(value), @paths.writer(@path, site))
  if address == @console_address { @printed.push(u8.wrap(value)) }
}

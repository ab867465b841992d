// Generated programs, with loops, recursion, a stack, preset data, a device and faults.

// A generated program may never end, so tests stop it after this many instructions.
pub const step_limit = 400

// Accesses stay within `span` bytes of `first`, so that they often overlap. Those to `wide` are
// around the end of its first page.
pub table Area | size: Int | first: Int | span: Int {
  small        | 10        | 0          | 10
  console      | 8         | 0          | 8
  settings     | 9         | 0          | 9
  wide         | 530       | 502        | 22
  stack        | 96        | 40         | 16
}

pub const settings_bytes: List<u8> = [1, 0, 0, 0, 0, 0, 0, 0, 1]
pub const stack_start = 56

pub table Routine | title: Str {
  entry           | "main"
  first           | "first"
  second          | "second"
}

pub table Width | bytes: Int {
  one           | 1
  two           | 2
  four          | 4
  eight         | 8
}

// r1 has the last value that was loaded, r2 counts calls and loops, and r3 is the depth of calls.
// r4 is 0, 1 or 2, and changes each time around a loop.
pub const loaded = 1
const ticks = 2
const depth = 3
const phase = 4

pub type Value = constant(Int) | register(Int)

// The offset is `offset`, plus register `index`.
pub data Spot { area: Area, offset: Int, index: Int, width: Int }

// One line of a program.
pub type Code =
  | declaration(Text)
  | function(Routine)
  | label(Text)
  | set_stack
  | store(Spot, Value)
  | load(Spot)
  | push(Value)
  | pop
  | add(Int, Int)             // Adds a number to a register.
  | remainder(Int, Int, Int)  // Sets a register to another's remainder by a number.
  | branch_below(Int, Int, Text)
  | branch_at_least(Int, Int, Text)
  | call(Routine)
  | leave
  | halt

table Operand | value: Value {
  zero        | :constant(0)
  one         | :constant(1)
  all_ones    | :constant(0x0101_0101_0101_0101)
  last_loaded | :register(loaded)
  tick_count  | :register(ticks)
}

type Offset = Int where 0 <= it <= 21
data Access { area: Area, offset: Offset, width: Width, moves: Bool }

const step_count = 7
type StepIndex = Int where 0 <= it < step_count
type Mishap = overrun(Area, Width) | underrun(Area, Width) | division_by_zero | halt

type Step =
  | store(Access, Operand)
  | store_twice(Access, Operand, Access, Operand)
  | load(Access)
  | save_again(Access)
  | push(Operand)
  | pop
  | call(Routine)
  | call_and_save(Routine, Operand)
  | jump(StepIndex)  // This is taken two times in three.
  | risk(Mishap)

type Patience = Int where 0 <= it <= 40

// A mishap waits for `patience` ticks, so that most programs do some work first.
pub data Sample { bodies: [[Step; step_count]; 3], patience: Patience }

fn Access.spot(self) -> Spot {
  room = @area.span - @width.bytes
  moves = @moves and room >= 2
  offset = @area.first + @offset % (if moves { room - 1 } else { room + 1 })
  Spot { area: @area, offset, index: if moves { phase } else { 0 }, width: @width.bytes }
}

fn Mishap.code(self) -> Code {
  match self {
    :overrun(area, width) => {
      offset = area.size - width.bytes + 1
      :store(Spot { area, offset, index: 0, width: width.bytes }, :constant(1))
    }
    :underrun(area, width) => :load(Spot { area, offset: -1, index: 0, width: width.bytes })
    :division_by_zero => :remainder(loaded, loaded, 0)
    :halt => :halt
  }
}

// Any function may call any other, or itself, to a depth of five.
fn limited_call(callee: Routine, skip: Str) -> List<Code> {
  [
    :branch_at_least(depth, 5, skip),
    :add(ticks, 1),
    :add(depth, 1),
    :call(callee),
    :add(depth, -1),
    :label(skip),
  ]
}

fn Step.code(self, skip: Str, patience: Int) -> List<Code> {
  match self {
    :store(access, operand) => [:store(access.spot(), operand.value)]
    :store_twice(access, operand, other, other_operand) => [
      :store(access.spot(), operand.value),
      :store(Access { ..other, area: access.area }.spot(), other_operand.value),
    ]
    :load(access) => [:load(access.spot())]
    :save_again(access) => [:load(access.spot()), :store(access.spot(), :register(loaded))]
    :push(operand) => [:push(operand.value)]
    :pop => [:pop]
    :call(callee) => limited_call(callee, skip)
    :call_and_save(callee, operand) =>
      [Code.push(operand.value)] + limited_call(callee, skip) + [Code.pop]
    :jump(step) => [
      :add(ticks, 1),
      :remainder(phase, ticks, 3),
      :branch_at_least(phase, 1, "step{step}"),
    ]
    :risk(mishap) => [:branch_below(ticks, patience, skip), mishap.code(), :label(skip)]
  }
}

// Item i is line i + 1. main comes last, so that it isn't always the first function.
pub fn Sample.lines(self) -> List<Code> {
  var lines = Area.all.map(area => Code.declaration(match area {
    :console => "device console {area.size}"
    :settings => "data settings {settings_bytes.map(byte => "{byte}").join(", ")}"
    else => "buffer {area.name} {area.size}"
  }))

  for routine in Routine.all.reversed() {
    lines.push(:function(routine))
    if routine is :entry { lines.push(:set_stack) }
    for i, step in @bodies[Int(routine)] {
      lines.push(:label("step{i}"))
      lines.append(step.code("skip{i}", @patience))
    }

    lines.push(:leave)
  }

  lines
}

fn Value.text(self) -> Text {
  match self {
    :constant(number) => "{number}"
    :register(register) => "r{register}"
  }
}

fn Spot.text(self) -> Text {
  "[{@area.name} + r{@index} {if @offset < 0 { "-" } else { "+" }} {@offset.abs()}]"
}

fn Code.text(self) -> Text {
  match self {
    :declaration(text) => text
    :function(routine) => "func {routine.title}"
    :label(name) => "{name}:"
    :set_stack => "mov sp, stack + {stack_start}"
    :store(spot, value) => "store{spot.width} {spot.text()}, {value.text()}"
    :load(spot) => "load{spot.width} r{loaded}, {spot.text()}"
    :push(value) => "push {value.text()}"
    :pop => "pop r{loaded}"
    :add(register, number) => "add r{register}, r{register}, {number}"
    :remainder(to, from, divisor) => "rem r{to}, r{from}, {divisor}"
    :branch_below(register, limit, label) => "blt r{register}, {limit}, {label}"
    :branch_at_least(register, limit, label) => "bge r{register}, {limit}, {label}"
    :call(routine) => "call {routine.title}"
    :leave => "ret"
    :halt => "halt"
  }
}

pub fn Sample.source(self) -> Text { @lines().map(line => line.text()).join("\n") }

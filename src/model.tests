// A plain profiler for the programs in samples.tests, written from README.md and NOTES.md. It
// shares no code with the real one: it keeps call paths as text, and lists every wasted byte.
import ./samples { Area, Code, Routine, Spot, Value }

// One byte that was wasted, once.
pub data Finding { kind: Text, earlier: Text, later: Text, area: Area, offset: Int }

pub type Ending = finished | stopped | too_many_records | faulted(Text)

data Byte {
  value: u8 = 0,
  writer: Text = "(initial value)",
  is_known: Bool = false,  // The program has read this value here, or was given it.
  is_owed_a_read: Bool = false,
}

pub type Record =
  | call(Text)  // The path, as far as the line of the call.
  | waste(kind: Text, earlier: Text, later: Text, area: Area, page: Int)

// The calls that folded back, by their steps, and the functions that a path had twice.
pub data Marks { calls: Set<Text> = Set(), functions: Set<Text> = Set() }

// Notes a call, given the path as far as its line.
pub fn Marks.add_call(edit self, path: Str, callee: Str) {
  steps = path.split_text(" > ").map(step => Text(step))
  call = steps[steps.size - 1]
  if steps.count(step => step == call) > 1 {
    @calls.add(call)
  } else if steps.any(step => step.cut(':').0 == callee) {
    @functions.add(callee)
  }
}

pub fn Marks.marked(self, path: Str, by_function: Bool = false) -> Text {
  steps = path.split_text(" > ")
  var out = Text(steps[0])
  for i in 1..steps.size {
    is_marked = if by_function {
      @functions.has(steps[i].cut(':').0)
    } else {
      i < steps.size - 1 and @calls.has(steps[i])
    }

    out.add("{if is_marked { " > ... > " } else { " > " }}{steps[i]}")
  }

  out
}

pub data Outcome {
  ending: Ending = :stopped,
  steps: Int = 0,
  printed: List<u8> = [],
  stored: Int = 0,
  sent: Int = 0,
  findings: List<Finding> = [],  // In the order that they were found.
  records: Set<Record> = Set(),
  marks: Marks = Marks {},
  last_line: Text = "",
  // What was unread at the end, whether or not it's among the findings.
  unread: List<Finding> = [],
}

type Model {
  lines: List<Code>,
  at: Int = 0,
  calls: List<Int> = [],  // The calls that haven't returned, with no folding.
  registers: List<Int> = [0, 0, 0, 0, 0],
  stack_offset: Int = 0,
  bytes: Map<(Area, Int), Byte> = Map(),
  outcome: Outcome = Outcome {},
}

data Fault { reason: Text }

pub fn counted(count: Int, noun: Str) -> Text {
  if count == 1 { "1 {noun}" } else { "{count.with_commas()} {noun}s" }
}

pub fn profile(
  lines: [Code],
  max_steps: Int,
  max_records: Int = 10_000_000,
  with_unread: Bool = false,
) -> Outcome {
  var model = Model { lines: copy lines }
  for i, value in samples.settings_bytes {
    model.bytes[(:settings, i)] = Byte { value, is_known: true }
  }

  model.at = model.find(:function(:entry), 0)
  while model.outcome.ending is :stopped and model.outcome.steps < max_steps {
    while model.lines[model.at] is :function(_) | :label(_) { model.at += 1 }
    model.step() catch fault {
      place = model.outcome.marks.marked(model.path())
      model.outcome.ending = :faulted("fault at {place}: {fault.reason}")
      break
    }

    model.outcome.steps += 1
    if model.outcome.records.size > max_records { model.outcome.ending = :too_many_records }
  }

  model.find_unread()
  if with_unread { model.outcome.count_unread(max_records) }
  model.outcome
}

fn Outcome.count_unread(edit self, max_records: Int) {
  if @ending is not :finished {
    @last_line = "Unread bytes weren't counted, since the program didn't finish.\n"
  } else if Set.of(@unread.map(found => copy found.earlier)).size > max_records {
    @last_line = "Unread bytes weren't counted, since they'd add more pairs than --max-records.\n"
  } else {
    @findings.extend(@unread)
  }
}

fn Model.find_unread(edit self) {
  for area in Area.all {
    for offset in 0..area.size {
      byte = @bytes.get((area, offset)) else continue
      if area is :console or not byte.is_owed_a_read { continue }
      @outcome.unread.push(Finding {
        kind: "dead",
        earlier: byte.writer,
        later: "(end of run)",
        area,
        offset,
      })
    }
  }
}

fn Model.find(self, line: Code, from: Int) -> Int {
  from + (@lines[from..].find(line) else panic("a sample has every label that it uses"))
}

fn Model.function_start(self, at: Int) -> Int {
  @lines[..at].find_last_where(line => line is :function(_)) else panic("code is in a function")
}

// The path is folded afresh each time, from the whole stack of calls.
fn Model.path(self) -> Text {
  var folded = List<Int>()
  for call in @calls {
    if folded.find(call) is some(i) { folded.truncate(i) }
    folded.push(call)
  }

  folded.push(@at)
  folded
    .map(at => {
      :function(routine) = @lines[@function_start(at)] else panic("that was the search")
      "{routine.title}:{at + 1}"
    })
    .join(" > ")
}

fn Model.step(edit self) {
  var next = @at + 1
  line = copy @lines[@at]
  match line {
    :declaration(_) | :function(_) | :label(_) => panic("this isn't an instruction")
    :set_stack => @stack_offset = samples.stack_start
    :store(spot, value) => @store(spot, value)
    :load(spot) => @load(spot)
    :push(value) => {
      @store(Spot { area: :stack, offset: @stack_offset - 8, index: 0, width: 8 }, value)
      @stack_offset -= 8
    }
    :pop => {
      @load(Spot { area: :stack, offset: @stack_offset, index: 0, width: 8 })
      @stack_offset += 8
    }
    :add(register, number) => @registers[register] += number
    :remainder(to, from, divisor) => {
      if divisor == 0 { fail Fault { reason: "division by zero" } }
      @registers[to] = @registers[from] % divisor
    }
    :branch_below(register, limit, label) => if @registers[register] < limit {
      next = @find(:label(label), @function_start(@at))
    }
    :branch_at_least(register, limit, label) => if @registers[register] >= limit {
      next = @find(:label(label), @function_start(@at))
    }
    :call(routine) => {
      @outcome.records.add(:call(@path()))
      @outcome.marks.add_call(@path(), routine.title)
      @calls.push(@at)
      next = @find(:function(routine), 0)
    }
    :leave => if @calls.pop() is some(call) { next = call + 1 } else { @outcome.ending = :finished }
    :halt => @outcome.ending = :finished
  }

  @at = next
}

fn Model.offsets(self, spot: Spot) -> List<Int> {
  start = spot.offset + @registers[spot.index]
  if start < 0 or start + spot.width > spot.area.size {
    what = "an access of {counted(spot.width, "byte")} at offset {start}"
    fail Fault {
      reason: "{what} doesn't fit in {spot.area.name}, which has {spot.area.size} bytes",
    }
  }

  List.filled_by(spot.width, i => start + i)
}

fn Model.load(edit self, spot: Spot) {
  var number = u64(0)
  for i, offset in @offsets(spot) {
    edit byte = @bytes.get_or_insert((spot.area, offset), Byte {})
    number += u64(byte.value) << (8 * i)
    byte.is_known = true
    byte.is_owed_a_read = false
  }

  @registers[samples.loaded] = Int.wrap(number)
}

fn Model.store(edit self, spot: Spot, value: Value) {
  offsets = @offsets(spot)
  number = match value {
    :constant(constant) => constant
    :register(register) => @registers[register]
  }

  values = u64.wrap(number).le_bytes()
  old_bytes = offsets.map(offset => @bytes.get((spot.area, offset)) else Byte {})
  is_same = old_bytes.map(byte => byte.value) == values[..spot.width]
  writer = @path()
  for i, was in old_bytes {
    is_silent = is_same and was.is_known
    @bytes[(spot.area, offsets[i])] = Byte {
      value: values[i],
      writer,
      is_known: is_silent,
      is_owed_a_read: not is_silent,
    }

    if spot.area is :console or not (is_silent or was.is_owed_a_read) { continue }
    kind = if is_silent { "silent" } else { "dead" }
    @outcome.records.add(:waste(kind, was.writer, writer, spot.area, offsets[i] / 512))
    @outcome.findings.push(Finding {
      kind,
      earlier: was.writer,
      later: writer,
      area: spot.area,
      offset: offsets[i],
    })
  }

  if spot.area is :console { @outcome.sent += spot.width } else { @outcome.stored += spot.width }
  if spot.area is :console and offsets[0] == 0 { @outcome.printed.push(values[0]) }
}

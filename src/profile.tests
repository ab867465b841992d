// Runs generated programs through the assembler, the machine and the ranking, and compares the
// result with a model that keeps each byte's last call path as text.
import ./assembler
import ./cell { Waste }
import ./machine { Machine }
import ./model as plain
import ./ranking
import ./report
import ./samples { Sample, step_limit }
import ./sides { Side }

fn side_text(run: Machine, side: Side) -> Text {
  sides.describe(side, writer => run.paths.describe_writer(writer))
}

type Offset = Int where 0 <= it <= 2
type Bit = Int where 0 <= it <= 1
type Step = store(Offset, Bit) | load(Offset) | signal(Bit) | call(Bit)
type Body = List<Step> where it.size <= 6

// Function f begins on line 10 * f + 3. It only calls the one or two after it, so every run ends.
const names = ["main", "first", "second", "third"]

fn line_of(function: Int, step: Int) -> Int { 10 * function + 4 + step }

fn callee(function: Int, skip: Bit) -> Int? {
  if function + 1 + skip < names.size { function + 1 + skip } else { none }
}

fn source(bodies: [Body; 4]) -> Text {
  var text = "buffer b 4\ndevice d 1\n"
  for function, body in bodies {
    text.add("func {names[function]}\n")
    for step in body {
      text.add(match step {
        :store(offset, bit) => "store2 [b + {offset}], {bit}\n"
        :load(offset) => "load2 r1, [b + {offset}]\n"
        :signal(bit) => "store1 [d], {bit}\n"
        :call(skip) => callee(function, skip).map(called => "call {names[called]}\n") else "\n"
      })
    }

    text.add("ret" + "\n".repeat(9 - body.size))
  }

  text
}

data ModelByte {
  value: Int = 0,
  writer: Text = "(initial value)",
  is_known: Bool = false,  // The program has read this value here.
  is_owed_a_read: Bool = false,
}

type Charges = Map<(Waste, Text, Text), Int>
data Model { bytes: List<ModelByte>, charges: Charges = Map() }

fn Model.run(edit self, bodies: [Body; 4], function: Int, callers: Str) {
  for i, step in bodies[function] {
    here = "{callers}{names[function]}:{line_of(function, i)}"
    match step {
      :store(offset, bit) => {
        is_same = @bytes[offset].value == bit and @bytes[offset + 1].value == 0
        @store(offset, bit, here, is_same)
        @store(offset + 1, 0, here, is_same)
      }
      :load(offset) => for at in offset..offset + 2 {
        @bytes[at].is_known = true
        @bytes[at].is_owed_a_read = false
      }
      :signal(_) => {}
      :call(skip) => if callee(function, skip) is some(called) { @run(bodies, called, "{here} > ") }
    }
  }
}

fn Model.store(edit self, at: Int, value: Int, writer: Str, is_same: Bool) {
  was = @bytes[at]
  is_silent = is_same and was.is_known
  if was.is_owed_a_read { @charges.increment((:dead, was.writer, writer)) }
  if is_silent { @charges.increment((:silent, was.writer, writer)) }
  @bytes[at] = ModelByte { value, writer, is_known: is_silent, is_owed_a_read: not is_silent }
}

test "waste is charged to the call paths that a plain model names" (bodies: [Body; 4]) {
  var model = Model { bytes: List.filled(4, ModelByte {}) }
  model.run(bodies, 0, "")

  var run = Machine(assembler.assemble(source(bodies)))
  run.run(100_000)
  expect run.state is :finished
  ledger = run.memory.shadow.ledger
  ranked = ranking.rank(ledger.patches, Map())
  found: Charges = Map.of(ranked, entry => {
    earlier = side_text(run, entry.pair.earlier)
    ((entry.pair.waste, earlier, side_text(run, entry.pair.later)), entry.bytes)
  })

  expect found == model.charges and found.size == ranked.size
  expect ledger.total(:dead) + ledger.total(:silent) == model.charges.values().sum()
}

test "a program with loops, recursion and faults runs as the plain profiler says" (sample: Sample) {
  expected = plain.profile(sample.lines(), step_limit)
  var run = Machine(assembler.assemble(sample.source()))
  run.run(step_limit)
  expect run.steps == expected.steps and run.take_printed() == expected.printed
  expect run.records() == expected.records.size
  expect run.memory.buffer_bytes_stored == expected.stored
  expect run.memory.device_bytes_stored == expected.sent
  expect (run.state is :finished) == (expected.ending is :finished)
  expect report.fault_text(run) == if expected.ending is :faulted(text) { text } else { none }

  var counts = Map<(Text, Text, Text), Int>()
  for found in expected.findings {
    earlier = expected.marks.marked(found.earlier)
    counts.increment((found.kind, earlier, expected.marks.marked(found.later)))
  }

  ranked = ranking.rank(run.memory.shadow.ledger.patches, Map()).map(entry => {
    earlier = side_text(run, entry.pair.earlier)
    later = side_text(run, entry.pair.later)
    ((Text(entry.pair.waste.name), earlier, later), Int(entry.bytes))
  })

  expect ranked == counts.map((pair, bytes) => (pair, bytes)).sorted_by(entry => -entry.1)
}

const particles: [u8] = embed "../examples/particles.asm"

// Damage from these bytes usually leaves a program that still assembles, and then misbehaves.
const likely_bytes = "0189-+*;:, \nr[]'\""

test "a damaged program is refused, or runs and is reported on" (damage: List<(u16, u8)>) {
  var text = copy particles
  for (position, choice) in damage.first_items(3) {
    text[Int(position) % text.size] = likely_bytes[Int(choice) % likely_bytes.size]
  }

  assembled = assembler.assemble(text.utf8_lossy()) catch mistake {
    expect 1 <= mistake.line <= text.lines().size
    return
  }

  var run = Machine(assembled)
  run.run(500)
  expect report.text(run, report.Limits { entries: 10, ranges: 4 }).contains(" after ")
  expect (report.fault_text(run) is not none) == (run.state is :faulted(_))
}

type Place = Int where 0 <= it <= 4
type Access = store(Place) | load(Place)

// `mended` is the same line with the trouble taken out.
table Trouble | line: Str           | mended: Str {
  division    | "div r1, r1, 0"     | "div r1, r1, 1"
  bad_access  | "load1 r1, [d + 1]" | "load1 r1, [d]"
  no_stack    | "pop r1"            | "mov r1, 0"
  too_deep    | "call endless"      | "mov r1, 0"
  never_ends  | "idle: jmp idle"    | "mov r1, 0"
}

fn access_lines(accesses: [Access]) -> Text {
  accesses
    .map(access => match access {
      :store(place) => "store2 [b + {place}], 1\n"
      :load(place) => "load2 r1, [b + {place}]\n"
    })
    .join("")
}

// Reads from the report how many bytes of each store are called dead.
fn dead_by_store(before: [Access], line: Str, after: [Access]) -> Map<Text, Int> {
  body = "{access_lines(before)}{line}\n{access_lines(after)}ret"
  source = "buffer b 6\ndevice d 1\nfunc endless\ncall endless\nret\nfunc main\n{body}"
  var run = Machine(assembler.assemble(source)), dead = Map<Text, Int>()
  run.run(70_000)
  limits = report.Limits { entries: 9999, ranges: 1 }
  for section in report.text(run, limits, with_unread: true).split_text("\n\n") {
    [_, bytes, "dead", ..] = section.words().list() else continue
    dead.get_or_insert(section.lines()[1], 0) += bytes.to_int() else panic("an entry has a count")
  }

  dead
}

test "what's called dead in a run that's cut short is still dead once it's mended" (
  before: List<Access>,
  trouble: Trouble,
  after: List<Access>,
) {
  mended = dead_by_store(before, trouble.mended, after)
  for store, bytes in dead_by_store(before, trouble.line, after) {
    expect bytes <= (mended.get(store) else 0)
  }
}

type Nudge = Int where 1 <= it <= 9
type Target = Int where 0 <= it <= 2

// Offsets are tried around each power of two, where one region's addresses might meet another's.
test "a bad access less than 2^42 from a region names it, and the true offset" (
  target: Target,
  nudge: Nudge,
) {
  name = ["a", "b", "c"][target]
  for power in 4..=42 {
    distances = [(1 << power) - nudge, 1 << power, (1 << power) + nudge].filter(n => n < 1 << 42)
    for offset in distances + distances.map(n => -n) {
      code = "func main\nmov r1, {offset}\nload1 r2, [{name} + r1]\nret"
      var run = Machine(assembler.assemble("buffer a 4\ndevice b 4\nbuffer c 4\n{code}"))
      run.run(10)
      reason = "an access of 1 byte at offset {offset} doesn't fit in {name}, which has 4 bytes"
      expect report.fault_text(run) == "fault at main:6: {reason}"
    }
  }
}

// The report that README.md describes, worked out from the plain profiler's list of wasted bytes.
// Columns aren't lined up here, so compare it after `squeezed`. The examples test the alignment.
import ./model { Finding, Marks, Outcome, counted }
import ./samples { Area }

pub fn squeezed(text: Str) -> List<Text> { text.lines().map(line => line.words().list().join(" ")) }

fn percent(part: Int, whole: Int) -> Text {
  if part == 0 { return "0.0%" }
  var tenths = part * 1000 / whole
  twice_the_rest = part * 1000 % whole * 2
  if twice_the_rest > whole or (twice_the_rest == whole and tenths % 2 == 1) { tenths += 1 }
  if tenths == 0 { return "<0.1%" }
  if tenths == 1000 and part < whole { ">99.9%" } else { "{tenths / 10}.{tenths % 10}%" }
}

fn picture(offsets: Set<Int>, size: Int) -> Text {
  columns = min(size, 32)
  var some_are = List.filled(columns, false), all_are = List.filled(columns, true)
  for offset in 0..size {
    column = offset * columns / size
    if offsets.has(offset) { some_are[column] = true } else { all_are[column] = false }
  }

  List
    .filled_by(columns, i => if all_are[i] { "#" } else if some_are[i] { "+" } else { "." })
    .join("")
}

data Run { start: Int, length: Int }

fn ranges(offsets: Set<Int>, max_ranges: Int) -> Text {
  var runs = List<Run>()
  for offset in offsets.keys().sorted() {
    if not offsets.has(offset - 1) { runs.push(Run { start: offset, length: 0 }) }
    runs[runs.size - 1].length += 1
  }

  var listed = List<Text>(), done = 0
  while done < runs.size and listed.size < max_ranges {
    Run { start, length } = runs[done]
    stride = (runs.get(done + 1)?.start else start) - start
    var count = 1
    while runs.get(done + count) == Run { start: start + count * stride, length } { count += 1 }
    range = if length == 1 { "{start}" } else { "{start}-{start + length - 1}" }
    listed.push(if count < 3 { range } else { "{range} ({count} times, {stride} apart)" })
    done += if count < 3 { 1 } else { count }
  }

  rest = runs[done..].sum(run => run.length)
  listed.join(", ") + if rest == 0 { "" } else { " and {rest} more" }
}

fn area_rows(label: Str, findings: [Finding], area: Area, max_ranges: Int) -> Text {
  inside = findings.filter(found => found.area == area)
  if inside.is_empty() { return "" }
  offsets = Set.of(inside.map(found => found.offset))
  "{label} [{picture(offsets, area.size)}] {counted(inside.size, "byte")}\n"
    + "at {ranges(offsets, max_ranges)}\n"
}

fn summary(outcome: Outcome) -> Text {
  ending = match outcome.ending {
    :finished => "Finished"
    :stopped | :too_many_records => "Stopped"
    :faulted(_) => "Faulted"
  }

  dead = outcome.findings.count(found => found.kind == "dead")
  silent = outcome.findings.size - dead
  """
    {ending} after {counted(outcome.steps, "instruction")}.

    Bytes
    stored in buffers {outcome.stored.with_commas()}
    dead {dead.with_commas()} {percent(dead, outcome.stored)} overwritten before being read
    silent {silent.with_commas()} {percent(silent, outcome.stored)} the value was already there
    sent to devices {outcome.sent.with_commas()} never waste


    """
}

pub type By = stores | calls | functions
pub type Depth = Int where 1 <= it <= 7
pub data Grouping { by: By = :stores, depth: Depth? = none }

pub fn Grouping.options(self) -> Text {
  "--by {@by.name}" + (@depth.map(depth => " --depth {depth}") else "")
}

pub fn Grouping.shorten(self, path: Str) -> Text {
  if path is "(initial value)" | "(end of run)" { return path }
  kept = if @by is :stores { path } else { path.cut_last(':').0 }
  var steps = List<Text>()
  for step in kept.split_text(" > ") {
    name = step.cut(':').0
    if @by is :functions and steps.find(name) is some(i) { steps.truncate(i) }
    steps.push(if @by is :functions { name } else { step })
  }

  steps.last_items(@depth else steps.size).join(" > ")
}

// One side of a group, given the whole path on that side for each of its wasted bytes.
pub fn Grouping.side(self, paths: [Text], marks: Marks, max_ranges: Int) -> Text {
  short = marks.marked(@shorten(paths[0]), by_function: @by is :functions)
  if short is "(initial value)" | "(end of run)" or @by is :stores { return short }
  var lines = paths.filter_map(path => path.split(':').last()?.to_int()).sorted()
  lines.dedup()
  var runs = List<List<Int>>()
  for line in lines {
    if not lines.has(line - 1) { runs.push([]) }
    runs[runs.size - 1].push(line)
  }

  listed = runs.first_items(max_ranges)
  rest = lines.size - listed.sum(run => run.size)
  texts = listed.map(run => if run.size == 1 { "{run[0]}" } else { "{run[0]}-{run[run.size - 1]}" })
  "{short}:{texts.join(", ")}" + if rest == 0 { "" } else { " and {rest} more" }
}

fn ranked_sections(outcome: Outcome, top: Int, max_ranges: Int, grouping: Grouping) -> Text {
  Outcome { findings, marks, .. } = outcome
  is_grouped = grouping != Grouping {}
  entries = findings
    .group_by(
      found => (copy found.kind, grouping.shorten(found.earlier), grouping.shorten(found.later))
    )
    .values()
    .sorted_by(entry => -entry.size)
  var out = ""
  for i, entry in entries.first_items(top) {
    kind = entry[0].kind
    earlier = grouping.side(entry.map(found => copy found.earlier), marks, max_ranges)
    later = grouping.side(entry.map(found => copy found.later), marks, max_ranges)
    pairs = Set.of(entry.map(found => "{found.earlier}, {found.later}"))
    out.add("#{i + 1} {counted(entry.size, "{kind} byte")}, ")
    out.add("{percent(entry.size, findings.size)} of the waste")
    out.add(if is_grouped { ", from {counted(pairs.size, "pair")}\n" } else { "\n" })
    out.add(
      if kind == "dead" {
        "written by {earlier}\noverwritten by {later}\n"
      } else {
        "already set by {earlier}\nstored again by {later}\n"
      }
    )

    for area in Area.all.sorted_by(area => -entry.count(found => found.area == area)) {
      out.add(area_rows("in {area.name}", entry, area, max_ranges))
    }

    out.add("\n")
  }

  if entries.size <= top { return out }
  rest = entries[top..].sum(entry => entry.size)
  noun = if is_grouped { "group" } else { "pair" }
  out + "Not shown: {counted(entries.size - top, noun)} with {counted(rest, "byte")}.\n\n"
}

pub fn text(outcome: Outcome, top: Int, max_ranges: Int, grouping: Grouping = Grouping {}) -> Text {
  findings = outcome.findings
  if findings.is_empty() {
    return summary(outcome) + "Nothing was wasted.\n{outcome.last_line}"
  }

  var out = summary(outcome) + ranked_sections(outcome, top, max_ranges, grouping)
  for area in Area.all {
    rows = ["dead", "silent"]
      .map(kind => {
        area_rows(kind, findings.filter(found => found.kind == kind), area, max_ranges)
      })
      .join("")
    if rows != "" { out.add("Buffer {area.name}, {area.size} bytes\n{rows}\n") }
  }

  out.add("A picture spans its buffer: # all these bytes had waste, + some did, . none did.\n")
  out + outcome.last_line
}

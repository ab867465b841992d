// The report that README.md describes, worked out from the plain profiler's list of wasted bytes.
// Columns aren't lined up here, so compare it after `squeezed`. The examples test the alignment.
import ./model { Finding, Outcome, counted }
import ./samples { Area }

pub fn squeezed(text: Str) -> List<Text> { text.lines().map(line => line.words().list().join(" ")) }

fn percent(part: Int, whole: Int) -> Text {
  if part == 0 { return "0.0%" }
  var tenths = part * 1000 / whole
  twice_the_rest = part * 1000 % whole * 2
  if twice_the_rest > whole or (twice_the_rest == whole and tenths % 2 == 1) { tenths += 1 }
  if tenths == 0 { return "<0.1%" }
  if tenths == 1000 and part < whole { ">99.9%" } else { "{tenths / 10}.{tenths % 10}%" }
}

fn picture(offsets: Set<Int>, size: Int) -> Text {
  columns = min(size, 32)
  var some_are = List.filled(columns, false), all_are = List.filled(columns, true)
  for offset in 0..size {
    column = offset * columns / size
    if offsets.has(offset) { some_are[column] = true } else { all_are[column] = false }
  }

  List
    .filled_by(columns, i => if all_are[i] { "#" } else if some_are[i] { "+" } else { "." })
    .join("")
}

data Run { start: Int, length: Int }

fn ranges(offsets: Set<Int>, max_ranges: Int) -> Text {
  var runs = List<Run>()
  for offset in offsets.keys().sorted() {
    if not offsets.has(offset - 1) { runs.push(Run { start: offset, length: 0 }) }
    runs[runs.size - 1].length += 1
  }

  var listed = List<Text>(), done = 0
  while done < runs.size and listed.size < max_ranges {
    Run { start, length } = runs[done]
    stride = (runs.get(done + 1)?.start else start) - start
    var count = 1
    while runs.get(done + count) == Run { start: start + count * stride, length } { count += 1 }
    range = if length == 1 { "{start}" } else { "{start}-{start + length - 1}" }
    listed.push(if count < 3 { range } else { "{range} ({count} times, {stride} apart)" })
    done += if count < 3 { 1 } else { count }
  }

  rest = runs[done..].sum(run => run.length)
  listed.join(", ") + if rest == 0 { "" } else { " and {rest} more" }
}

fn area_rows(label: Str, findings: [Finding], area: Area, max_ranges: Int) -> Text {
  inside = findings.filter(found => found.area == area)
  if inside.is_empty() { return "" }
  offsets = Set.of(inside.map(found => found.offset))
  "{label} [{picture(offsets, area.size)}] {counted(inside.size, "byte")}\n"
    + "at {ranges(offsets, max_ranges)}\n"
}

fn summary(outcome: Outcome) -> Text {
  ending = match outcome.ending {
    :finished => "Finished"
    :stopped | :too_many_records => "Stopped"
    :faulted(_) => "Faulted"
  }

  dead = outcome.findings.count(found => found.kind == "dead")
  silent = outcome.findings.size - dead
  """
    {ending} after {counted(outcome.steps, "instruction")}.

    Bytes
    stored in buffers {outcome.stored.with_commas()}
    dead {dead.with_commas()} {percent(dead, outcome.stored)} overwritten before being read
    silent {silent.with_commas()} {percent(silent, outcome.stored)} the value was already there
    sent to devices {outcome.sent.with_commas()} never waste


    """
}

fn pair_sections(findings: [Finding], top: Int, max_ranges: Int) -> Text {
  pairs = findings
    .group_by(found => (copy found.kind, copy found.earlier, copy found.later))
    .values()
    .sorted_by(pair => -pair.size)
  var out = ""
  for i, pair in pairs.first_items(top) {
    Finding { kind, earlier, later, .. } = pair[0]
    out.add("#{i + 1} {counted(pair.size, "{kind} byte")}, ")
    out.add("{percent(pair.size, findings.size)} of the waste\n")
    out.add(
      if kind == "dead" {
        "written by {earlier}\noverwritten by {later}\n"
      } else {
        "already set by {earlier}\nstored again by {later}\n"
      }
    )

    for area in Area.all.sorted_by(area => -pair.count(found => found.area == area)) {
      out.add(area_rows("in {area.name}", pair, area, max_ranges))
    }

    out.add("\n")
  }

  if pairs.size <= top { return out }
  rest = pairs[top..].sum(pair => pair.size)
  out + "Not shown: {counted(pairs.size - top, "pair")} with {counted(rest, "byte")}.\n\n"
}

pub fn text(outcome: Outcome, top: Int, max_ranges: Int) -> Text {
  findings = outcome.findings
  if findings.is_empty() { return summary(outcome) + "Nothing was wasted.\n" }
  var out = summary(outcome) + pair_sections(findings, top, max_ranges)
  for area in Area.all {
    rows = ["dead", "silent"]
      .map(kind => {
        area_rows(kind, findings.filter(found => found.kind == kind), area, max_ranges)
      })
      .join("")
    if rows != "" { out.add("Buffer {area.name}, {area.size} bytes\n{rows}\n") }
  }

  out + "A picture spans its buffer: # all these bytes had waste, + some did, . none did.\n"
}

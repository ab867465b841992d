// Words the results of a run.
import unicode
import ./cell { Cell, Waste }
import ./entries { Entry, EntryKind, Groups, Pairs }
import ./footprint { Footprint, Footprints, RangeCount }
import ./machine { Machine }
import ./memory { BadAccess, Region }
import ./short_paths { ShortPaths, Shortening }
import ./sides
import ./unread { Counts }

// How many pairs or groups to show, how many ranges of offsets or lines to put in each list, and
// how many pairs unread bytes may add.
pub data Limits {
  entries: Size,
  ranges: RangeCount,
  unread_pairs: Size = machine.default_max_records,
}

const label_width = 16

// Why unread bytes weren't counted, although they were asked for.
table Omission   | reason: Str {
  unfinished     | "the program didn't finish"
  too_many_pairs | "they'd add more pairs than --max-records"
}

// The cells whose unread bytes are reported as dead, if any are, and the counts of those bytes.
data Unread { cells: [Cell]? = none, counts: Counts = Counts(), omission: Omission? = none }

// A program that didn't finish may have been about to read its bytes, so they aren't called dead.
fn find_unread(run: Machine, is_asked_for: Bool, max_pairs: Size) -> Unread {
  claim (result.omission == :unfinished) == (is_asked_for and run.state is not :finished)
  claim (result.omission == :too_many_pairs)
    == (is_asked_for
      and run.state is :finished
      and unread.pair_count(run.memory.shadow.cells) > max_pairs)
  claim if is_asked_for and result.omission is none {
    result.cells is some(searched)
      and searched == run.memory.shadow.cells
      and unread.count(searched, max_pairs) == result.counts
  } else {
    result.cells is none and result.counts.is_empty()
  }

  if not is_asked_for { return Unread {} }
  if run.state is not :finished { return Unread { omission: :unfinished } }
  cells = run.memory.shadow.cells
  counts = unread.count(cells, max_pairs) else return Unread { omission: :too_many_pairs }
  Unread { cells, counts }
}

pub fn text(
  run: Machine,
  limits: Limits,
  shortening: Shortening = Shortening {},
  with_unread: Bool = false,
) -> Text {
  left = find_unread(run, with_unread, limits.unread_pairs)
  note = left.omission.map(why => "Unread bytes weren't counted, since {why.reason}.\n") else ""
  if run.memory.shadow.ledger.patches.is_empty() and left.counts.is_empty() {
    return "{summary(run, left)}\nNothing was wasted.\n{note}"
  }

  ranked = if shortening.is_asked_for() {
    groups = Groups { paths: ShortPaths(run.paths, shortening), max_ranges: limits.ranges }
    entry_sections(run, left, limits, groups)
  } else {
    entry_sections(run, left, limits, Pairs { paths: run.paths })
  }

  "{summary(run, left)}\n{ranked}{buffer_sections(run, left, limits)}{note}"
}

fn summary(run: Machine, left: Unread) -> Text {
  ending = match run.state {
    :finished => "Finished"
    :running => "Stopped"
    :faulted(_) => "Faulted"
  }

  stored = run.memory.buffer_bytes_stored
  dead = run.memory.shadow.ledger.total(:dead) + left.counts.values().sum()
  silent = run.memory.shadow.ledger.total(:silent)
  rows: List<List<Text>> = [
    ["stored in buffers", stored.with_commas()],
    ["  dead", dead.with_commas(), percent(dead, stored), "overwritten before being read"],
    ["  silent", silent.with_commas(), percent(silent, stored), "the value was already there"],
    ["sent to devices", run.memory.device_bytes_stored.with_commas(), "", "never waste"],
  ]
  "{ending} after {counted(run.steps, "instruction")}.\n\nBytes\n"
    + indented(unicode.format_table(rows, [:left, :right, :right]), 2)
}

// Shows the most wasteful pairs or groups, and adds up the rest. Each section ends with a blank
// line.
fn entry_sections(run: Machine, left: Unread, limits: Limits, kind: any EntryKind) -> Text {
  patches = run.memory.shadow.ledger.patches
  top = kind.top(patches, left.counts, limits.entries)

  // Finding a pair's group is slow, so one pass collects both the stores and the footprints.
  var stores = Map.of(top.shown, entry => (entry.key, StoreLines {}))
  footprints = footprint.gather(run.memory.extents, patches, left.cells, limits.ranges, pair => {
    key = kind.key_of(pair)
    edit lines = stores.get(key) else return none
    if kind.line_to_list(pair.earlier) is some(line) { lines.earlier.add(line) }
    if kind.line_to_list(pair.later) is some(line) { lines.later.add(line) }
    some(key)
  })

  all_waste = top.all_bytes()
  var out = ""
  for i, entry in top.shown {
    lines = stores[entry.key]
    earlier = sides.describe(entry.key.earlier, writer => kind.describe(writer, lines.earlier))
    later = sides.describe(entry.key.later, writer => kind.describe(writer, lines.later))
    out.add(heading(i + 1, entry, all_waste))
    out.add(path_rows(entry.key.waste, earlier, later))
    out.add("{buffer_rows(run, footprints[entry.key])}\n")
  }

  out + not_shown(top.rest_count, kind.noun(), top.rest_bytes)
}

// The lines of the stores on each side of an entry's pairs.
data StoreLines { earlier: Set<Int> = Set(), later: Set<Int> = Set() }

fn heading(rank: Int, entry: Entry, all_waste: Int) -> Text {
  amount = counted(entry.bytes, "{entry.key.waste.name} byte")
  origin = entry.pair_count.map(count => ", from {counted(count, "pair")}") else ""
  "#{rank}  {amount}, {percent(entry.bytes, all_waste)} of the waste{origin}\n"
}

fn path_rows(waste: Waste, earlier: Str, later: Str) -> Text {
  (earlier_role, later_role) = match waste {
    :dead => ("written by", "overwritten by")
    :silent => ("already set by", "stored again by")
  }

  row(earlier_role, earlier) + row(later_role, later)
}

fn buffer_rows(run: Machine, by_region: Footprints) -> Text {
  var out = ""
  for region in by_region.keys().sorted_by(region => (-by_region[region].wasted, region)) {
    out.add(footprint_rows("in {run.program.regions[region].name}", by_region[region]))
  }

  out
}

fn not_shown(count: Int, noun: Str, bytes: Int) -> Text {
  if count == 0 { return "" }
  "Not shown: {counted(count, noun)} with {counted(bytes, "byte")}.\n\n"
}

// Shows the waste of all the pairs, including those below the top, in each buffer that has some.
fn buffer_sections(run: Machine, left: Unread, limits: Limits) -> Text {
  patches = run.memory.shadow.ledger.patches
  footprints = footprint.gather(
    run.memory.extents,
    patches,
    left.cells,
    limits.ranges,
    pair => some(pair.waste),
  )
  var out = ""
  for index, region in run.program.regions {
    var rows = ""
    for waste in Waste.all {
      found = footprints.get(waste)?.get(index) else continue
      rows.add(footprint_rows(waste.name, found))
    }

    if rows != "" {
      out.add("Buffer {region.name}, {counted(region.size, "byte")}\n{rows}\n")
    }
  }

  out + "A picture spans its buffer: # all these bytes had waste, + some did, . none did.\n"
}

fn footprint_rows(label: Str, found: Footprint) -> Text {
  row(label, "[{found.picture}] {counted(found.wasted, "byte")}") + row("", "at {found.ranges()}")
}

fn row(label: Str, content: Str) -> Text { "  {label.pad_end(label_width)} {content}\n" }

pub fn limit_text(max_records: Size) -> Text {
  "the run passed its limit of {counted(max_records, "record")}; --max-records raises it"
}

// Says where and why the machine faulted, if it did.
pub fn fault_text(run: Machine) -> Text? {
  :faulted(fault) = run.state else return none
  reason = match fault {
    :bad_access(access) => bad_access_text(access, run.program.regions)
    :division_by_zero => "division by zero"
    :calls_too_deep => "more than {machine.max_call_depth.with_commas()} nested calls"
    :too_many_paths => "too many call paths for the shadow to tell their stores apart"
  }

  "fault at {run.place()}: {reason}"
}

fn bad_access_text(access: BadAccess, regions: [Region]) -> Text {
  what = "an access of {counted(access.width, "byte")}"
  if memory.nearest_region(access.address) is some((index, offset))
      and regions.get(index) is some(region) {
    size = counted(region.size, "byte")
    return "{what} at offset {offset} doesn't fit in {region.name}, which has {size}"
  }

  "{what} at 0x{u64.wrap(access.address).hex(1)} is in no buffer or device"
}

fn counted(count: Int, noun: Str) -> Text {
  "{count.with_commas()} {noun}{if count == 1 { "" } else { "s" }}"
}

// Rounds to a tenth, but keeps 0% for none and 100% for all.
fn percent(part: Int, whole: Int) -> Text {
  if part == 0 { return "0.0%" }
  tenths = part.mul_div(1000, whole, :half_even) else panic("a part is no more than its whole")
  if tenths == 0 { return "<0.1%" }
  if tenths == 1000 and part < whole { return ">99.9%" }
  "{tenths / 10}.{tenths % 10}%"
}

fn indented(lines: Str, width: Size) -> Text {
  lines.lines().map(line => "{" ".repeat(width)}{line}\n").join("")
}

// Words the results of a run.
import unicode
import ./machine { Machine }
import ./memory { BadAccess, Region }
import ./ranking { Ranked }

// Shows the `max_pairs` most wasteful pairs, and adds up the rest.
pub fn text(run: Machine, max_pairs: Size) -> Text {
  ranked = ranking.rank(run.memory.shadow.ledger.patches)
  if ranked.is_empty() { return "{summary(run)}\nNothing was wasted.\n" }

  shown = ranked.first_items(max_pairs)
  all_waste = ranked.sum(entry => entry.bytes)
  var sections = List<Text>()
  sections.push(summary(run))
  for i, entry in shown { sections.push(pair_section(run, i + 1, entry, all_waste)) }
  if shown.size < ranked.size {
    rest = ranked[shown.size..]
    rest_bytes = rest.sum(entry => entry.bytes)
    sections.push("Not shown: {counted(rest.size, "pair")} with {counted(rest_bytes, "byte")}.\n")
  }

  sections.join("\n")
}

fn summary(run: Machine) -> Text {
  ending = match run.state {
    :finished => "Finished"
    :running => "Stopped"
    :faulted(_) => "Faulted"
  }

  stored = run.memory.buffer_bytes_stored
  dead = run.memory.shadow.ledger.total(:dead)
  silent = run.memory.shadow.ledger.total(:silent)
  rows: List<List<Text>> = [
    ["stored in buffers", stored.with_commas()],
    ["  dead", dead.with_commas(), percent(dead, stored), "overwritten before being read"],
    ["  silent", silent.with_commas(), percent(silent, stored), "the value was already there"],
    ["sent to devices", run.memory.device_bytes_stored.with_commas(), "", "never waste"],
  ]
  "{ending} after {counted(run.steps, "instruction")}.\n\nBytes\n"
    + indented(unicode.format_table(rows, [:left, :right, :right]), 2)
}

fn pair_section(run: Machine, place: Int, entry: Ranked, all_waste: Int) -> Text {
  (earlier_role, later_role) = match entry.pair.waste {
    :dead => ("written by", "overwritten by")
    :silent => ("already set by", "stored again by")
  }

  amount = counted(entry.bytes, "{entry.pair.waste.name} byte")
  "#{place}  {amount}, {percent(entry.bytes, all_waste)} of the waste\n"
    + "  {earlier_role.pad_end(16)} {run.paths.describe_writer(entry.pair.earlier)}\n"
    + "  {later_role.pad_end(16)} {run.paths.describe_writer(entry.pair.later)}\n"
}

// Says where and why the machine faulted, if it did.
pub fn fault_text(run: Machine) -> Text? {
  :faulted(fault) = run.state else return none
  reason = match fault {
    :bad_access(access) => bad_access_text(access, run.program.regions)
    :division_by_zero => "division by zero"
    :calls_too_deep => "more than {machine.max_call_depth.with_commas()} nested calls"
    :too_many_paths => "too many call paths for the shadow to tell their stores apart"
  }

  "fault at {run.place()}: {reason}"
}

fn bad_access_text(access: BadAccess, regions: [Region]) -> Text {
  what = "an access of {counted(access.width, "byte")}"

  // An address just below a region is in the window before it, but is surely meant for this one.
  (index, _) = memory.split_address(access.address +% (1 << 31))
  region = regions.get(index)
    else return "{what} at 0x{u64.wrap(access.address).hex(1)} is in no buffer or device"
  offset = access.address - memory.region_address(index)
  "{what} at offset {offset} doesn't fit in {region.name}, which has {counted(region.size, "byte")}"
}

fn counted(count: Int, noun: Str) -> Text {
  "{count.with_commas()} {noun}{if count == 1 { "" } else { "s" }}"
}

// Rounds to a tenth, but keeps 0% for none and 100% for all.
fn percent(part: Int, whole: Int) -> Text {
  if part == 0 { return "0.0%" }
  tenths = part.mul_div(1000, whole, :half_even) else panic("a part is no more than its whole")
  if tenths == 0 { return "<0.1%" }
  if tenths == 1000 and part < whole { return ">99.9%" }
  "{tenths / 10}.{tenths % 10}%"
}

fn indented(lines: Str, width: Size) -> Text {
  lines.lines().map(line => "{" ".repeat(width)}{line}\n").join("")
}

// Words the results of a run.
import unicode
import ./machine { Machine }
import ./memory { BadAccess, Region }

pub fn text(run: Machine) -> Text { summary(run) }

fn summary(run: Machine) -> Text {
  ending = match run.state {
    :finished => "Finished"
    :running => "Stopped"
    :faulted(_) => "Faulted"
  }

  stored = run.memory.buffer_bytes_stored
  dead = run.memory.shadow.ledger.total(:dead)
  silent = run.memory.shadow.ledger.total(:silent)
  rows: List<List<Text>> = [
    ["stored in buffers", stored.with_commas()],
    ["  dead", dead.with_commas(), percent(dead, stored), "overwritten before being read"],
    ["  silent", silent.with_commas(), percent(silent, stored), "the value was already there"],
    ["sent to devices", run.memory.device_bytes_stored.with_commas(), "", "never waste"],
  ]
  "{ending} after {counted(run.steps, "instruction")}.\n\nBytes\n"
    + indented(unicode.format_table(rows, [:left, :right, :right]), 2)
}

// Says where and why the machine faulted, if it did.
pub fn fault_text(run: Machine) -> Text? {
  :faulted(fault) = run.state else return none
  reason = match fault {
    :bad_access(access) => bad_access_text(access, run.program.regions)
    :division_by_zero => "division by zero"
    :calls_too_deep => "more than {machine.max_call_depth.with_commas()} nested calls"
    :too_many_paths => "too many call paths for the shadow to tell their stores apart"
  }

  "fault at {run.place()}: {reason}"
}

fn bad_access_text(access: BadAccess, regions: [Region]) -> Text {
  what = "an access of {counted(access.width, "byte")}"

  // An address just below a region is in the window before it, but is surely meant for this one.
  (index, _) = memory.split_address(access.address +% (1 << 31))
  region = regions.get(index)
    else return "{what} at 0x{u64.wrap(access.address).hex(1)} is in no buffer or device"
  offset = access.address - memory.region_address(index)
  "{what} at offset {offset} doesn't fit in {region.name}, which has {counted(region.size, "byte")}"
}

fn counted(count: Int, noun: Str) -> Text {
  "{count.with_commas()} {noun}{if count == 1 { "" } else { "s" }}"
}

// Rounds to a tenth, but keeps 0% for none and 100% for all.
fn percent(part: Int, whole: Int) -> Text {
  if part == 0 { return "0.0%" }
  tenths = part.mul_div(1000, whole, :half_even) else panic("a part is no more than its whole")
  if tenths == 0 { return "<0.1%" }
  if tenths == 1000 and part < whole { return ">99.9%" }
  "{tenths / 10}.{tenths % 10}%"
}

fn indented(lines: Str, width: Size) -> Text {
  lines.lines().map(line => "{" ".repeat(width)}{line}\n").join("")
}

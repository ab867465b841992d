// The command: assembles a program, runs it, and prints what it printed and then the report.
import cli
import io
import sockets
import system
import tasks
import ./assembler
import ./footprint { RangeCount }
import ./machine { Machine, default_max_records }
import ./program { Program }
import ./report
import ./short_paths { Depth, Detail, Shortening }

// Runs an assembly program, and reports the stores that it wasted.
data Options {
  program: cli.FileOrDash,
  top: Size = 10,                           // show the N most wasteful pairs, or groups
  ranges: RangeCount = 4,                   // list up to N ranges of offsets, or of lines
  detail: Detail = :stores,                 // group pairs by this much of their paths
  depth: Depth?,                            // group pairs by the last N steps of their paths
  unread: Bool,                             // count unread bytes as dead, if the program finishes
  max_steps: Size?,                         // stop after N instructions, and report on those
  max_records: Size = default_max_records,  // stop once the run needs over N records
  quiet: Bool,                              // leave out what the program prints
}

Options is cli.Cli {
  program as "PROGRAM", top as "-n --top", detail as "--by", quiet as "-q --quiet"
}

const exit_faulted = 1
const exit_bad_input = 2
const exit_output_lost = 3
const exit_too_many_records = 4
const exit_pipe_closed = 141  // What a shell shows for a program that SIGPIPE ended.

// After each slice of the run, the program's output is passed on and a signal is noticed. A slice
// is limited in records too, since a call that makes one may search a path of 65,536 others.
const slice_steps = 1 << 20
const slice_records = 256

fn can_go_on(run: Machine, options: Options) -> Bool {
  run.state is :running and run.steps != options.max_steps and run.records() <= options.max_records
}

// A signal cancels the task at its next wait. That may have been a slow write, and yielding long
// after a cancel would log a warning.
fn is_interrupted() -> Bool { tasks.is_canceled() or not tasks.yield_now() }

// A signal doesn't cut this short, however slow the reader is.
fn write_in_full(bytes: [u8]) { tasks.uncanceled(forever, () => io.write_stdout(bytes)) }

fn run_and_print(edit run: Machine, options: Options) {
  claim run.items_held() <= max((old run).items_held(), machine.max_items(options.max_records))

  var last_printed: u8? = none
  while can_go_on(run, options) and not is_interrupted() {
    steps = options.max_steps.map(limit => min(limit - run.steps, slice_steps)) else slice_steps
    run.run(steps, min(options.max_records, run.records() + slice_records))
    printed = run.take_printed()
    if options.quiet or printed.is_empty() { continue }
    write_in_full(printed)
    last_printed = printed.last()
  }

  // A blank line parts the report from the program's output.
  if last_printed is some(last) {
    write_in_full(if last == '\n' { "\n" } else { "\n\n" })
  }

  limits = report.Limits {
    entries: options.top,
    ranges: options.ranges,
    unread_pairs: options.max_records,
  }

  shortening = Shortening { detail: options.detail, depth: options.depth }
  write_in_full(report.text(run, limits, shortening, with_unread: options.unread))
}

fn complain(exit_code: u8, message: Str) -> u8 {
  io.report(exit_code, "wasted: {system.unquoted_line(message)}")
}

// Returns the exit code.
fn profile(take assembled: Program, options: Options) -> u8 {
  proved require assembled.is_well_formed()

  var run = Machine(assembled)
  run_and_print(edit run, options) catch e {
    if e.reason is :closed { return exit_pipe_closed }
    return complain(exit_output_lost, "the output is incomplete: {e}")
  }

  if report.fault_text(run) is some(fault) { return complain(exit_faulted, fault) }
  if run.records() <= options.max_records { return 0 }
  complain(exit_too_many_records, report.limit_text(options.max_records))
}

fn main() -> u8 {
  options = cli.read<Options>("wasted") catch e { return cli.report(e) }
  name = options.program.text()
  bytes = io.reader_or_stdin(options.program.path()).read_all() catch e {
    return complain(exit_bad_input, "{e}")
  }

  source = bytes.utf8() else return complain(exit_bad_input, "{name}: the text isn't UTF-8")
  assembled = assembler.assemble(source) catch mistake {
    return complain(exit_bad_input, "{name}:{mistake.line}:{mistake.column}: {mistake.message}")
  }

  (exit_code, received) =
    sockets.until_signal([:int, :term], forever, () => profile(assembled, options))
  if received is some(signal) { Signals.exit_with_signal(signal) }
  exit_code
}

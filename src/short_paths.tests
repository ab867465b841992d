import ./model { Marks }
import ./model_report { Grouping }
import ./program { Function }

fn first_two_ranges(lines: [Int]) -> Text { lines_text(Set.of(lines), 2) }

test first_two_ranges {
  [7]                   => "7"
  [8, 7, 8]             => "7-8"
  [12, 9, 10, 11, 1000] => "9-12, 1000"
  [1, 3, 5, 7]          => "1, 3 and 2 more"
  [9, 8, 7, 4, 3, 1]    => "1, 3-4 and 3 more"
}

test "the lines that are left out are counted with commas" {
  expect first_two_ranges(List.filled_by(1002, i => 2 * i + 1)) == "1, 3 and 1,000 more"
}

const names = ["main", "a", "b", "c", "d", "e"]

type Callee = u32 where it < 6

// Each function has two stores, and two lines that call each function.
fn all_calling_all() -> CallPaths {
  functions = List.filled_by(names.size, f => Function {
    name: names[f],
    entry: 0,
    store_lines: [100 * f + 1, 100 * f + 2],
    call_lines: List.filled_by(2 * names.size, site => 100 * f + 10 + site),
  })

  CallPaths(functions, 0)
}

fn shortened(paths: CallPaths, grouping: Grouping) -> ShortPaths {
  detail = Detail.from_name(grouping.by.name) else panic("the model has the same words")
  ShortPaths(paths, Shortening { detail, depth: grouping.depth.map(depth => Depth(depth)) })
}

test "a name that's already there cuts the path back to it" {
  var paths = all_calling_all(), path = root
  for callee in [u32(1), 2, 1, 3] { path = paths.enter(path, 2 * callee, callee) }
  short = ShortPaths(paths, Shortening { detail: :functions })
  expect short.describe(short.leader(paths.writer(path, 0)), Set.of([301]), 1)
    == "main > ... > a > c:301"
}

test "a function is marked even if its first step was cut out before its second" {
  var paths = all_calling_all(), path = root
  for site in [u32(2), 4, 2, 5] { path = paths.enter(path, site, site / 2) }
  short = ShortPaths(paths, Shortening { detail: :functions })
  expect short.describe(short.leader(paths.writer(path, 0)), Set.of([201]), 1)
    == "main > ... > a > ... > b:201"
}

fn unmarked(path: Str) -> Text { path.replace(" > ... > ", " > ") }

// The programs in samples.tests have only three functions, so their folded paths are short.
test "writers share a leader just if the plain report shortens their paths alike" (
  calls: List<(Callee, Bool, u8)>,
  grouping: Grouping,
) {
  var paths = all_calling_all(), path = root, writers = List<Writer>(), marks = Marks {}
  for (callee, is_second_line, choice) in calls {
    if choice % 4 == 3 { path = u32(Int(choice) / 4 % paths.nodes.size) }
    site = 2 * callee + u32(is_second_line)
    line = paths.functions[paths.nodes[path].function].call_lines[site]
    marks.add_call(unmarked(paths.describe(path, line)), names[callee])
    path = paths.enter(path, site, callee)
    writers.extend([paths.writer(path, 0), paths.writer(path, 1)])
  }

  short = shortened(paths, grouping)
  groups = writers.group_by(writer => short.leader(writer))
  expect groups.values()
    == writers
      .group_by(writer => grouping.shorten(unmarked(paths.describe_writer(writer))))
      .values()
  for leader, members in groups {
    lines = Set.of(members.map(writer => short.line(writer)))
    expect short.describe(leader, lines, 1)
      == grouping.side(members.map(writer => unmarked(paths.describe_writer(writer))), marks, 1)
  }
}

// With only four functions to call, a line is often called from twice.
type NearCallee = u32 where it < 4
type Move = call(NearCallee) | call_from_second_line(NearCallee) | leave

// A call that hasn't returned, and the path that made it.
data OpenCall { name: Text, line: Int, path: PathId }

// A store that was reached, with the steps that really led to it.
data Reached { writer: Writer, line: Int, by_line: List<Text>, by_name: List<Text> }

// This knows nothing of how paths are folded or marked.
test "after its last mark, a path shows the innermost calls that were really open" (
  moves: List<Move>,
  grouping: Grouping,
) {
  var paths = all_calling_all(), path = root, function = u32(0), open = List<OpenCall>()
  var stores = List<Reached>()
  for move in moves {
    match move {
      :call(callee) | :call_from_second_line(callee) => {
        site = 2 * callee + u32(move is :call_from_second_line(_))
        open.push(OpenCall { name: names[function], line: 100 * Int(function) + 10 + site, path })
        (path, function) = (paths.enter(path, site, callee), callee)
      }
      :leave => if open.pop() is some(call) { (path, function) = (call.path, u32(call.line / 100)) }
    }

    line = 100 * Int(function) + 1
    last: List<Text> = ["{names[function]}:{line}"]
    stores.push(Reached {
      writer: paths.writer(path, 0),
      line,
      by_line: open.map(call => "{call.name}:{call.line}") + last,
      by_name: open.map(call => copy call.name) + last,
    })
  }

  short = shortened(paths, grouping)
  for store in stores {
    Reached { writer, line, by_line, by_name } = store
    expect ends_with_open_calls(paths.describe_writer(writer), by_line)
    shown = short.describe(short.leader(writer), Set.of([line]), 1)
    expect ends_with_open_calls(shown, if grouping.by is :functions { by_name } else { by_line })
  }
}

fn ends_with_open_calls(shown: Str, open: [Text]) -> Bool {
  steps = shown.split_text(" > ").map(step => Text(step))
  innermost = steps[(steps.find_last_where(step => step == "...") else -1) + 1..]
  not innermost.is_empty() and innermost == open.last_items(innermost.size)
}

import ./model_report { Grouping }
import ./program { Function }

fn first_two_ranges(lines: [Int]) -> Text { lines_text(Set.of(lines), 2) }

test first_two_ranges {
  [7]                   => "7"
  [8, 7, 8]             => "7-8"
  [12, 9, 10, 11, 1000] => "9-12, 1000"
  [1, 3, 5, 7]          => "1, 3 and 2 more"
  [9, 8, 7, 4, 3, 1]    => "1, 3-4 and 3 more"
}

test "the lines that are left out are counted with commas" {
  expect first_two_ranges(List.filled_by(1002, i => 2 * i + 1)) == "1, 3 and 1,000 more"
}

const names = ["main", "a", "b", "c", "d", "e"]

type Callee = u32 where it < 6

// Each function has two stores, and two lines that call each function.
fn all_calling_all() -> CallPaths {
  functions = List.filled_by(names.size, f => Function {
    name: names[f],
    entry: 0,
    store_lines: [100 * f + 1, 100 * f + 2],
    call_lines: List.filled_by(2 * names.size, site => 100 * f + 10 + site),
  })

  CallPaths(functions, 0)
}

test "a name that's already there cuts the path back to it" {
  var paths = all_calling_all(), path = root
  for callee in [u32(1), 2, 1, 3] { path = paths.enter(path, 2 * callee, callee) }
  short = ShortPaths(paths, Shortening { detail: :functions })
  expect short.describe(short.leader(paths.writer(path, 0)), Set.of([301]), 1) == "main > a > c:301"
}

// The programs in samples.tests have only three functions, so their folded paths are short.
test "writers share a leader just if the plain report shortens their paths alike" (
  calls: List<(Callee, Bool, u8)>,
  grouping: Grouping,
) {
  var paths = all_calling_all(), path = root, writers = List<Writer>()
  for (callee, is_second_line, choice) in calls {
    if choice % 4 == 3 { path = u32(Int(choice) / 4 % paths.nodes.size) }
    path = paths.enter(path, 2 * callee + u32(is_second_line), callee)
    writers.extend([paths.writer(path, 0), paths.writer(path, 1)])
  }

  detail = Detail.from_name(grouping.by.name) else panic("the model has the same words")
  short = ShortPaths(paths, Shortening { detail, depth: grouping.depth.map(depth => Depth(depth)) })
  groups = writers.group_by(writer => short.leader(writer))
  expect groups.values()
    == writers.group_by(writer => grouping.shorten(paths.describe_writer(writer))).values()
  for leader, members in groups {
    lines = Set.of(members.filter_map(writer => short.line(writer)))
    expect short.describe(leader, lines, 1)
      == grouping.side(members.map(writer => paths.describe_writer(writer)), 1)
  }
}

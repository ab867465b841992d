// Shortens call paths as --by asks, and finds the writers whose paths shorten alike.
import ./call_paths { CallPaths }
import ./cell { Writer, no_writer }

// What a shortened path still tells apart.
pub type Detail = stores | calls

pub data Shortening { detail: Detail = :stores }

pub fn Shortening.is_asked_for(self) -> Bool { @detail is not :stores }

pub type ShortPaths { paths: read CallPaths, shortening: Shortening }

pub fn ShortPaths.new(paths: CallPaths, shortening: Shortening) -> ShortPaths {
  ShortPaths { paths, shortening }
}

// Returns the first writer whose path shortens as this one's does.
pub fn ShortPaths.leader(self, writer: Writer) -> Writer {
  if writer == no_writer or @shortening.detail is :stores { return writer }
  (path, _) = @paths.store_of(writer)
  u32(@paths.nodes[path].first_writer)
}

// Returns the line of a writer's store. The initial value has none.
pub fn ShortPaths.line(self, writer: Writer) -> Int? {
  if writer == no_writer { none } else { @paths.store_of(writer).1 }
}

// Describes the stores on these lines that a leader leads, as in "main:12 > clear:41-44, 46".
pub fn ShortPaths.describe(self, leader: Writer, lines: Set<Int>, max_ranges: Int) -> Text {
  if leader == no_writer { return @paths.describe_writer(leader) }
  (path, _) = @paths.store_of(leader)
  var node = @paths.nodes[path], at = path
  var steps: List<Text> = ["{@paths.functions[node.function].name}:{lines_text(lines, max_ranges)}"]
  while at != call_paths.root {
    line = node.call_line
    at = node.parent
    node = @paths.nodes[at]
    steps.push("{@paths.functions[node.function].name}:{line}")
  }

  steps.reversed().join(" > ")
}

// Lists the first `max_ranges` runs of consecutive lines, and counts the lines in the rest.
fn lines_text(lines: Set<Int>, max_ranges: Int) -> Text {
  firsts = lines.keys().filter(line => not lines.has(line - 1)).sorted()
  var listed = List<Text>(), unlisted = lines.size
  for first in firsts.first_items(max_ranges) {
    var last = first
    while lines.has(last + 1) { last += 1 }
    listed.push(if first == last { "{first}" } else { "{first}-{last}" })
    unlisted -= last - first + 1
  }

  listed.join(", ") + if unlisted == 0 { "" } else { " and {unlisted.with_commas()} more" }
}

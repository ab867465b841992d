// Shortens call paths as --by and --depth ask, and finds the writers whose paths shorten alike.
import ./call_paths { CallPaths, PathId, root }
import ./cell { Writer, no_writer }
import ./tails { Step }

// What a shortened path still tells apart.
pub type Detail = stores | calls

// How many steps to keep at the end of a path, counting the store's.
pub type Depth = Int where it > 0

pub data Shortening { detail: Detail = :stores, depth: Depth? = none }

pub fn Shortening.is_asked_for(self) -> Bool { @detail is not :stores or @depth is not none }

pub type ShortPaths {
  paths: read CallPaths,
  shortening: Shortening,
  // For each path, the first that shortens alike, leaving aside the line of any store. The two end
  // in the same function.
  first_alike: List<PathId>,
}

pub fn ShortPaths.new(paths: CallPaths, shortening: Shortening) -> ShortPaths {
  first_alike = match shortening.depth {
    none => List.filled_by(paths.nodes.size, id => u32(id))
    some(1) => tails.first_alike(steps_of(paths, node => node.function), 1)
    // The last call's line also says which function the store's step is in.
    some(depth) => tails.first_alike(steps_of(paths, node => node.call_line), depth - 1)
  }

  ShortPaths { paths, shortening, first_alike }
}

fn steps_of(paths: CallPaths, label: fn(call_paths.Node) -> Int) -> List<Step> {
  List.filled_by(paths.nodes.size, id => Step {
    label: label(paths.nodes[id]),
    before: if id == root { none } else { paths.nodes[id].parent },
  })
}

// Returns the first writer whose path shortens as this one's does.
pub fn ShortPaths.leader(self, writer: Writer) -> Writer {
  if writer == no_writer { return writer }
  (path, _) = @paths.store_of(writer)
  site = if @shortening.detail is :stores { writer - @paths.nodes[path].first_writer } else { 0 }
  u32(@paths.nodes[@first_alike[path]].first_writer + site)
}

// Returns the line of a writer's store. The initial value has none.
pub fn ShortPaths.line(self, writer: Writer) -> Int? {
  if writer == no_writer { none } else { @paths.store_of(writer).1 }
}

// Describes the stores on these lines that a leader leads, as in "main:12 > clear:41-44, 46".
pub fn ShortPaths.describe(self, leader: Writer, lines: Set<Int>, max_ranges: Int) -> Text {
  if leader == no_writer { return @paths.describe_writer(leader) }
  var at = @paths.store_of(leader).0
  var steps: List<Text> = ["{@name(at)}:{lines_text(lines, max_ranges)}"]
  while at != root and steps.size != @shortening.depth {
    node = @paths.nodes[at]
    steps.push("{@name(node.parent)}:{node.call_line}")
    at = node.parent
  }

  steps.reversed().join(" > ")
}

fn ShortPaths.name(self, path: PathId) -> Str { @paths.functions[@paths.nodes[path].function].name }

// Lists the first `max_ranges` runs of consecutive lines, and counts the lines in the rest.
fn lines_text(lines: Set<Int>, max_ranges: Int) -> Text {
  firsts = lines.keys().filter(line => not lines.has(line - 1)).sorted()
  var listed = List<Text>(), unlisted = lines.size
  for first in firsts.first_items(max_ranges) {
    var last = first
    while lines.has(last + 1) { last += 1 }
    listed.push(if first == last { "{first}" } else { "{first}-{last}" })
    unlisted -= last - first + 1
  }

  listed.join(", ") + if unlisted == 0 { "" } else { " and {unlisted.with_commas()} more" }
}

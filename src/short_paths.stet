// Shortens call paths as --by and --depth ask, and finds the writers whose paths shorten alike.
import ./call_paths { CallPaths, PathId, ShownStep, root }
import ./cell { Writer }
import ./tails { Step }

// What a shortened path still tells apart.
pub type Detail = stores | calls | functions

// How many steps to keep at the end of a path, counting the store's.
pub type Depth = Int where it > 0

pub data Shortening { detail: Detail = :stores, depth: Depth? = none }

pub fn Shortening.is_asked_for(self) -> Bool { @detail is not :stores or @depth is not none }

pub type ShortPaths {
  paths: read CallPaths,
  shortening: Shortening,
  steps: List<Step>,  // For each path, its last step after any folding.
  // For each path, the first that shortens alike, leaving aside the line of any store. The two end
  // in the same function.
  first_alike: List<PathId>,
  repeated: Set<u32>,  // The functions whose steps are marked, if paths are folded by name.
}

pub fn ShortPaths.new(paths: CallPaths, shortening: Shortening) -> ShortPaths {
  Shortening { detail, depth } = shortening
  repeated = if detail is :functions { repeated_functions(paths) } else { Set<u32>() }
  steps = if detail is :functions {
    folded_by_name(paths)
  } else if depth == 1 {
    steps_of(paths, node => node.function)
  } else {
    steps_of(paths, node => node.call_line)
  }

  first_alike = match (detail, depth) {
    (:functions, _) | (_, some(1)) => tails.first_alike(steps, depth else steps.size)
    // The last call's line also says which function the store's step is in.
    (_, some(length)) => tails.first_alike(steps, length - 1)
    (_, none) => List.filled_by(steps.size, id => u32(id))
  }

  ShortPaths { paths, shortening, steps, first_alike, repeated }
}

fn steps_of(paths: CallPaths, label: fn(call_paths.Node) -> Int) -> List<Step> {
  List.filled_by(paths.nodes.size, id => Step {
    label: label(paths.nodes[id]),
    before: if id == root { none } else { paths.nodes[id].parent },
  })
}

// Labels each path with its function. If its caller's folded path has that already, it takes the
// place of that step.
fn folded_by_name(paths: CallPaths) -> List<Step> {
  var steps = List<Step>(), is_seen = List.filled(paths.functions.size, false)
  for step in steps_of(paths, node => node.function) {
    // A function's first path needs no search, which keeps a long chain of them quick.
    found = if is_seen[step.label] { find_on_path(steps, step.before, step.label) } else { none }
    steps.push(found else step)
    is_seen[step.label] = true
  }

  steps
}

fn find_on_path(steps: [Step], path: PathId?, label: Int) -> Step? {
  var at = path
  while at is some(id) {
    if steps[id].label == label { return steps[id] }
    at = steps[id].before
  }

  none
}

// Finds the functions that some path has twice. Folding by name can't tell, since it may have cut
// the first one out already. Searching each path would be slow, so this walks the tree once.
fn repeated_functions(paths: CallPaths) -> Set<u32> {
  // Each node's children are a linked list. It ends with `root`, which is no node's child.
  nodes = paths.nodes
  var next_child = List.filled(nodes.size, root), next_sibling = List.filled(nodes.size, root)
  for id in 1..nodes.size {
    next_sibling[id] = replace(edit next_child[nodes[id].parent], u32(id))
  }

  var repeated = Set<u32>(), times_on_path = List.filled(paths.functions.size, 0), at = root
  times_on_path[nodes[root].function] = 1
  while at != root or next_child[at] != root {
    child = next_child[at]
    if child == root {
      times_on_path[nodes[at].function] -= 1
      at = nodes[at].parent
    } else {
      function = nodes[child].function
      if times_on_path[function] > 0 { repeated.add(function) }
      times_on_path[function] += 1
      next_child[at] = next_sibling[child]
      at = child
    }
  }

  repeated
}

// Returns the first writer whose path shortens as this one's does.
pub fn ShortPaths.leader(self, writer: Writer) -> Writer {
  (path, _) = @paths.store_of(writer)
  site = if @shortening.detail is :stores { writer - @paths.nodes[path].first_writer } else { 0 }
  u32(@paths.nodes[@first_alike[path]].first_writer + site)
}

// Returns the line of a writer's store.
pub fn ShortPaths.line(self, writer: Writer) -> Int { @paths.store_of(writer).1 }

// Describes the stores on these lines that a leader leads, as in "main:12 > clear:41-44, 46".
pub fn ShortPaths.describe(self, leader: Writer, lines: Set<Int>, max_ranges: Int) -> Text {
  var at = @paths.store_of(leader).0
  var shown: List<ShownStep> = [@function_step(at)]
  shown[0].text.add(":{lines_text(lines, max_ranges)}")
  while @steps[at].before is some(caller) and shown.size != @shortening.depth {
    shown.push(
      if @shortening.detail is :functions { @function_step(caller) } else { @paths.call_step(at) }
    )

    at = caller
  }

  call_paths.join_steps(shown)
}

fn ShortPaths.function_step(self, path: PathId) -> ShownStep {
  ShownStep { text: @paths.name(path), is_marked: @repeated.has(@paths.nodes[path].function) }
}

// Lists the first `max_ranges` runs of consecutive lines, and counts the lines in the rest.
fn lines_text(lines: Set<Int>, max_ranges: Int) -> Text {
  firsts = lines.keys().filter(line => not lines.has(line - 1)).sorted()
  var listed = List<Text>(), unlisted = lines.size
  for first in firsts.first_items(max_ranges) {
    var last = first
    while lines.has(last + 1) { last += 1 }
    listed.push(if first == last { "{first}" } else { "{first}-{last}" })
    unlisted -= last - first + 1
  }

  listed.join(", ") + if unlisted == 0 { "" } else { " and {unlisted.with_commas()} more" }
}

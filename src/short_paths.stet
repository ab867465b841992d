// Shortens call paths as --by and --depth ask, and finds the writers whose paths shorten alike.
import ./call_paths { CallPaths, PathId, ShownStep, root }
import ./cell { Writer }
import ./tails { Step }

// What a shortened path still tells apart.
pub type Detail = stores | calls | functions

// How many steps to keep at the end of a path, counting the store's.
pub type Depth = Int where it > 0

pub data Shortening { detail: Detail = :stores, depth: Depth? = none }

pub fn Shortening.is_asked_for(self) -> Bool { @detail is not :stores or @depth is not none }

// What the steps of a shortened path are.
type Folding = by_line | by_name(NameFolding)

data NameFolding {
  steps: List<Step>,   // For each path, its last step after folding.
  repeated: Set<u32>,  // The functions whose steps are marked.
}

pub type ShortPaths {
  paths: read CallPaths,
  shortening: Shortening,
  folding: Folding,
  // For each path, the first that shortens alike, leaving aside the line of any store. The two end
  // in the same function.
  first_alike: List<PathId>,
}

pub fn ShortPaths.new(paths: CallPaths, shortening: Shortening) -> ShortPaths {
  (folding, first_alike) = match shortening.detail {
    :stores | :calls => (Folding.by_line, first_alike_by_line(paths, shortening.depth))
    :functions => {
      names = NameFolding { repeated: repeated_functions(paths), steps: folded_by_name(paths) }
      alike = tails.first_alike(names.steps, shortening.depth else names.steps.size)
      (Folding.by_name(names), alike)
    }
  }

  ShortPaths { paths, shortening, folding, first_alike }
}

// The run has folded its paths by line already, so only `depth` can make two alike.
fn first_alike_by_line(paths: CallPaths, depth: Depth?) -> List<PathId> {
  match depth {
    none => List.filled_by(paths.nodes.size, id => u32(id))
    // Only the store's step is left. It names its function, whichever line called that.
    some(1) => tails.first_alike(steps_of(paths, node => node.function), 1)
    // The other steps are calls, and the last one's line says which function the store is in.
    some(length) => tails.first_alike(steps_of(paths, node => node.call_line), length - 1)
  }
}

fn steps_of(paths: CallPaths, label: fn(call_paths.Node) -> Int) -> List<Step> {
  List.filled_by(paths.nodes.size, id => Step {
    label: label(paths.nodes[id]),
    before: if id == root { none } else { paths.nodes[id].parent },
  })
}

// Labels each path with its function. If its caller's folded path has that already, it takes the
// place of that step.
fn folded_by_name(paths: CallPaths) -> List<Step> {
  var steps = List<Step>(), is_seen = List.filled(paths.functions.size, false)
  for step in steps_of(paths, node => node.function) {
    // A function's first path needs no search, which keeps a long chain of them quick.
    found = if is_seen[step.label] { find_on_path(steps, step.before, step.label) } else { none }
    steps.push(found else step)
    is_seen[step.label] = true
  }

  steps
}

fn find_on_path(steps: [Step], path: PathId?, label: Int) -> Step? {
  var at = path
  while at is some(id) {
    if steps[id].label == label { return steps[id] }
    at = steps[id].before
  }

  none
}

// Finds the functions that some path has twice. Folding by name can't tell, since it may have cut
// the first one out already. Searching each path would be slow, so this walks the tree once.
fn repeated_functions(paths: CallPaths) -> Set<u32> {
  // Each node's children are a linked list. It ends with `root`, which is no node's child.
  nodes = paths.nodes
  var next_child = List.filled(nodes.size, root), next_sibling = List.filled(nodes.size, root)
  for id in 1..nodes.size {
    next_sibling[id] = replace(edit next_child[nodes[id].parent], u32(id))
  }

  var repeated = Set<u32>(), times_on_path = List.filled(paths.functions.size, 0), at = root
  times_on_path[nodes[root].function] = 1
  while at != root or next_child[at] != root {
    child = next_child[at]
    if child == root {
      times_on_path[nodes[at].function] -= 1
      at = nodes[at].parent
    } else {
      function = nodes[child].function
      if times_on_path[function] > 0 { repeated.add(function) }
      times_on_path[function] += 1
      next_child[at] = next_sibling[child]
      at = child
    }
  }

  repeated
}

// Returns the first writer whose path shortens as this one's does.
pub fn ShortPaths.leader(self, writer: Writer) -> Writer {
  (path, _) = @paths.store_of(writer)
  site = if @shortening.detail is :stores { writer - @paths.nodes[path].first_writer } else { 0 }
  u32(@paths.nodes[@first_alike[path]].first_writer + site)
}

// Returns the line of a writer's store.
pub fn ShortPaths.line(self, writer: Writer) -> Int { @paths.store_of(writer).1 }

// Describes the stores on these lines that a leader leads, as in "main:12 > clear:41-44, 46".
pub fn ShortPaths.describe(self, leader: Writer, lines: Set<Int>, max_ranges: Int) -> Text {
  (path, _) = @paths.store_of(leader)
  steps = match @folding {
    :by_line => @paths.last_steps(path, @shortening.depth)
    :by_name(names) => names.last_steps(@paths, path, @shortening.depth)
  }

  call_paths.join_steps(steps) + ":{lines_text(lines, max_ranges)}"
}

// Returns up to `depth` of a folded path's functions, last first.
fn NameFolding.last_steps(self, paths: CallPaths, path: PathId, depth: Depth?) -> List<ShownStep> {
  var shown = List<ShownStep>(), at: PathId? = path
  while at is some(id) and shown.size != depth {
    is_marked = @repeated.has(paths.nodes[id].function)
    shown.push(ShownStep { text: paths.name(id), is_marked })
    at = @steps[id].before
  }

  shown
}

// Lists the first `max_ranges` runs of consecutive lines, and counts the lines in the rest.
fn lines_text(lines: Set<Int>, max_ranges: Int) -> Text {
  firsts = lines.keys().filter(line => not lines.has(line - 1)).sorted()
  var listed = List<Text>(), unlisted = lines.size
  for first in firsts.first_items(max_ranges) {
    var last = first
    while lines.has(last + 1) { last += 1 }
    listed.push(if first == last { "{first}" } else { "{first}-{last}" })
    unlisted -= last - first + 1
  }

  listed.join(", ") + if unlisted == 0 { "" } else { " and {unlisted.with_commas()} more" }
}

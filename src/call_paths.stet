// The tree of call paths that a run has taken, which gives each store on each path its Writer.
//
// A path reserves a block of writers when it's first taken, one for each store in its function. So
// a store finds its writer by one addition, and a call finds its path by one lookup in a list.
import ./cell { Writer, max_writer, no_writer }
import ./program { Function }

// An index of the tree's nodes.
pub type PathId = u32

// The path of main itself. No call leads to it, so it also marks a call that hasn't been made yet.
pub const root: PathId = 0

// A line is enough to tell calls apart, since it holds at most one instruction.
data Node { function: u32, parent: PathId, call_line: Int, first_writer: Int, first_callee: Size }

pub type CallPaths {
  functions: List<Function>,
  nodes: List<Node> = [],
  callees: List<PathId> = [],  // Each node has a block here, with an item for each of its calls.
  next_writer: Int = no_writer + 1,
}
  claim @next_writer > no_writer and every node in @nodes { node.first_writer > no_writer }

// There are more stores, over all the paths, than a shadow cell can tell apart.
pub data TooManyPaths {}

pub fn CallPaths.new(functions: [Function], main: Size) -> CallPaths {
  var paths = CallPaths { functions: copy functions }
  _ = paths.add_node(u32(main), root, 0)
  paths
}

// A store's writer is this plus its site.
pub inline fn CallPaths.first_writer(self, path: PathId) -> Int { @nodes[path].first_writer }

// Returns the path that's reached by making a call on `caller`.
pub inline fn CallPaths.enter(edit self, caller: PathId, site: u32, function: u32) -> PathId {
  slot = @nodes[caller].first_callee + site
  if @callees[slot] == root { @callees[slot] = @first_entry(caller, site, function) }
  @callees[slot]
}

// A call that's already on the path goes back to the node that it led to before. Otherwise a
// recursive function would have its waste spread over as many paths as it has calls.
fn CallPaths.first_entry(edit self, caller: PathId, site: u32, function: u32) -> PathId {
  call_line = @functions[@nodes[caller].function].call_lines[site]
  var ancestor = caller
  while ancestor != root {
    if @nodes[ancestor].call_line == call_line { return ancestor }
    ancestor = @nodes[ancestor].parent
  }

  @add_node(function, caller, call_line)
}

fn CallPaths.add_node(edit self, function: u32, parent: PathId, call_line: Int) -> PathId {
  store_count = @functions[function].store_lines.size
  if @next_writer + store_count - 1 > max_writer { fail TooManyPaths {} }
  id = u32.of(@nodes.size) else fail TooManyPaths {}
  @nodes.push(Node {
    function,
    parent,
    call_line,
    first_writer: @next_writer,
    first_callee: @callees.size,
  })

  @next_writer += store_count
  @callees.grow_by(@functions[function].call_lines.size, root)
  id
}

// Describes a line that's reached by a path, as in "main:12 > draw:30 > clear:41".
pub fn CallPaths.describe(self, path: PathId, line: Int) -> Text {
  var steps = List<Text>(), at = path, line_there = line
  loop {
    node = @nodes[at]
    steps.push("{@functions[node.function].name}:{line_there}")
    if at == root { return steps.reversed().join(" > ") }
    (at, line_there) = (node.parent, node.call_line)
  }
}

pub fn CallPaths.describe_writer(self, writer: Writer) -> Text {
  if writer == no_writer { return "(initial value)" }

  // A node with no stores shares its first writer with the next, so the last match is the owner.
  path = @nodes.partition_point(node => node.first_writer <= writer) - 1
  owner = @nodes[path]
  @describe(u32(path), @functions[owner.function].store_lines[writer - owner.first_writer])
}

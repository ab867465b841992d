// The tree of call paths that a run has taken, which gives each store on each path its Writer.
//
// A path reserves a block of writers when it's first taken, one for each store in its function. So
// a store finds its writer by one addition. Callees are kept in a map and not in such blocks, since
// those would take memory on every path for the calls that it never makes.
import ./cell { Writer, max_writer, no_writer }
import ./program { Function }

// An index of the tree's nodes.
pub type PathId = u32

// The path of main itself. No call leads to it.
pub const root: PathId = 0

// A line is enough to tell calls apart, since it holds at most one instruction.
pub data Node { function: u32, parent: PathId, call_line: Int, first_writer: Int }

pub type CallPaths {
  pub readonly functions: List<Function>,
  pub readonly nodes: List<Node>,
  callees: Map<(PathId, u32), PathId> = Map(),  // By the caller, and the site of its call.
  next_writer: Int,
  // The lines of the calls that have folded back. A path may leave out calls before any of these.
  pub readonly folded_lines: Set<Int> = Set(),
  // What each node stands for: the lines of the calls that lead to it from main.
  pub readonly calls: ProofOnly<List<List<Int>>>,
}
  claim every function in @functions { program.rises(function.call_lines) }
  claim 0 < @nodes.size <= 1 << 32 and @calls.size == @nodes.size and @calls[root].is_empty()
  claim @nodes.size + @folded_lines.size <= @callees.size + 1
  claim no_writer < @next_writer <= max_writer + 1
  // No writer is skipped, so they only run out when the paths' functions have that many stores.
  claim @next_writer == no_writer + 1 + @nodes.sum(node => node.store_count(@functions))
  // Each node has its own block of writers.
  claim every node in @nodes {
    node.function < @functions.size
      and no_writer < node.first_writer
      and node.writers_end(@functions) <= @next_writer
  }
  claim every j, later in @nodes {
    every i in 0..j { @nodes[i].writers_end(@functions) <= later.first_writer }
  }
  // A node's path is its parent's and one more call.
  claim every id in 1..@nodes.size {
    @nodes[id].parent < id and @calls[id] == @calls[@nodes[id].parent] + [@nodes[id].call_line]
  }
  // No path has two nodes, since the call that added a node remembers it.
  claim every j, path in @calls {
    every i in 0..j { @calls[i] != path }
  }
  claim every id in 1..@nodes.size {
    node = @nodes[id]
    every site: u32 {
      @nodes[node.parent].line_of_call(@functions, site) != node.call_line
        or @callees.get((node.parent, site)) == id
    }
  }
  // A callee that's remembered is the path that its call leads to.
  claim every call, callee in @callees {
    call.0 < @nodes.size
      and root < callee < @nodes.size
      and @nodes[call.0].line_of_call(@functions, call.1) is some(line)
      and leads_to(@calls[call.0], line, @calls[callee])
      and (@folded_lines.has(line) or not @calls[call.0].has(line))
  }

spec fn Node.store_count(self, functions: [Function]) -> Int {
  functions.get(@function)?.store_lines.size else 0
}

spec fn Node.writers_end(self, functions: [Function]) -> Int {
  @first_writer + @store_count(functions)
}

spec fn Node.line_of_call(self, functions: [Function], site: Int) -> Int? {
  (try functions.get(@function)).call_lines.get(site)
}

// A call adds its line to the path, or if the path has that line already, goes back to it.
pub spec fn leads_to(before: [Int], line: Int, after: [Int]) -> Bool {
  if not before.has(line) { return after == before + [line] }
  after.is_prefix_of(before) and after.last() == line
}

// There are more stores, over all the paths, than a shadow cell can tell apart.
pub data TooManyPaths {}

pub fn CallPaths.new(functions: [Function], main: Size) -> CallPaths {
  proved require main < functions.size
  proved require every function in functions { program.rises(function.call_lines) }
  claim if succeeds {
    result.functions == functions and result.nodes.size == 1 and result.nodes[root].function == main
  }

  claim if succeeds { result.callees.is_empty() and result.folded_lines.is_empty() }

  node = Node { function: u32(main), parent: root, call_line: 0, first_writer: no_writer + 1 }
  if functions[main].store_lines.size > max_writer { fail TooManyPaths {} }
  CallPaths {
    functions: copy functions,
    nodes: [node],
    next_writer: node.first_writer + functions[main].store_lines.size,
    calls: proof_only([[]]),
  }
}

// There's a record for each call that each path has made, even one that folded back.
pub inline fn CallPaths.records(self) -> Size { @callees.size }

pub spec fn CallPaths.items_held(self) -> Int { @nodes.size + @callees.size + @folded_lines.size }

// The function that a path ends in.
pub spec fn CallPaths.function_of(self, path: Int) -> Function? {
  @functions.get((try @nodes.get(path)).function)
}

// The line of a store, if the path exists and its function has that site.
pub spec fn CallPaths.store_line(self, path: Int, site: Int) -> Int? {
  (try @function_of(path)).store_lines.get(site)
}

pub spec fn CallPaths.call_line(self, path: Int, site: Int) -> Int? {
  (try @function_of(path)).call_lines.get(site)
}

// Says whether a writer stands for the store on this line, reached by this path.
pub spec fn CallPaths.stands_for(self, writer: Int, path: Int, line: Int) -> Bool {
  @nodes.get(path) is some(node) and @store_line(path, writer - node.first_writer) == line
}

// A writer stands for just one store on one path, so no two of them share it.
pub proof fn no_two_stores_share_a_writer(
  paths: CallPaths,
  writer: Int,
  one: (PathId, Int),
  other: (PathId, Int),
) {
  require paths.stands_for(writer, one.0, one.1), paths.stands_for(writer, other.0, other.1)

  claim one == other and no_writer < writer <= max_writer
}

// Paths are only ever added, so a writer goes on standing for the same store.
pub spec fn CallPaths.extends(self, earlier: CallPaths) -> Bool {
  @functions == earlier.functions
    and earlier.nodes.is_prefix_of(@nodes)
    and earlier.calls.is_prefix_of(@calls)
}

pub inline fn CallPaths.writer(self, path: PathId, site: u32) -> Writer {
  proved require @store_line(path, site) is not none
  claim @store_line(path, site) is some(line) and @stands_for(result, path, line)

  u32(@nodes[path].first_writer + site)
}

// Returns the path that's reached by making a call on `caller`.
pub inline fn CallPaths.enter(edit self, caller: PathId, site: u32, function: u32) -> PathId {
  proved require @call_line(caller, site) is not none and function < @functions.size
  claim if succeeds { is_entry(old self, self, caller, site, function, result) }
  claim if fails { identical(self, old self) and @has_no_room_for(function) }

  if @callees.get((caller, site)) is some(callee) { return callee }
  @first_entry(caller, site, function)
}

// One more path to this function would need more writers or more ids than there are.
pub spec fn CallPaths.has_no_room_for(self, function: Int) -> Bool {
  stores = @functions.get(function)?.store_lines.size else 0
  @next_writer + stores > max_writer + 1 or @nodes.size == 1 << 32
}

// The path that's entered is the one that the call leads to, and no other is added. A call adds one
// callee the first time that its path makes it, and none after that. It marks its own line if it
// folds back, and no other.
pub spec fn is_entry(
  before: CallPaths,
  after: CallPaths,
  caller: PathId,
  site: u32,
  function: u32,
  entered: PathId,
) -> Bool {
  line = before.call_line(caller, site) else return false
  after.extends(before)
    and after.callees.size == before.callees.size + Int(not before.callees.has((caller, site)))
    and every call: (PathId, u32) {
      after.callees.has(call) == (before.callees.has(call) or call == (caller, site))
    }
    and every other: Int {
      after.folded_lines.has(other)
        == (before.folded_lines.has(other) or (other == line and before.calls[caller].has(line)))
    }
    and root < entered < after.nodes.size
    and after.nodes[entered].call_line == line
    and leads_to(before.calls[caller], line, after.calls[entered])
    and every id in before.nodes.size..after.nodes.size {
      id == entered and after.nodes[id].function == function
    }
}

// Each call of the path that has no marked one after it is really open, at that place from the end.
spec fn CallPaths.shows_innermost(self, path: Int, open: [Int]) -> Bool {
  calls = @calls.get(path) else return false
  every i, line in calls {
    open.get(open.size - calls.size + i) == line
      or any later in i + 1..calls.size { @folded_lines.has(calls[later]) }
  }
}

// That holds of main's path, and a call carries it over to the path that it enters. No call undoes
// it for another path, so it still holds after a return, and when the report is printed.
pub proof fn a_path_shows_the_innermost_open_calls(
  before: CallPaths,
  after: CallPaths,
  caller: PathId,
  site: u32,
  function: u32,
  entered: PathId,
  open: [Int],
) {
  require is_entry(before, after, caller, site, function, entered)
  claim before.shows_innermost(root, [])
  claim if before.shows_innermost(caller, open) {
    before.call_line(caller, site) is some(line) and after.shows_innermost(entered, open + [line])
  }

  claim every path: PathId {
    if before.shows_innermost(path, open) { after.shows_innermost(path, open) }
  }
}

// A call that's already on the path goes back to the node that it led to before. Otherwise a
// recursive function would have its waste spread over as many paths as it has calls.
fn CallPaths.first_entry(edit self, caller: PathId, site: u32, function: u32) -> PathId {
  proved require @call_line(caller, site) is not none and function < @functions.size
  proved require not @callees.has((caller, site))
  claim if succeeds { is_entry(old self, self, caller, site, function, result) }
  claim if fails { identical(self, old self) and @has_no_room_for(function) }

  call_line = @functions[@nodes[caller].function].call_lines[site]
  if @find_on_path(caller, call_line) is some(ancestor) {
    @callees[(caller, site)] = ancestor
    @folded_lines.add(call_line)
    return ancestor
  }

  store_count = @functions[function].store_lines.size
  if @next_writer + store_count - 1 > max_writer { fail TooManyPaths {} }
  id = u32.of(@nodes.size) else fail TooManyPaths {}
  @nodes.push(Node { function, parent: caller, call_line, first_writer: @next_writer })
  @calls = proof_only(@calls + [@calls[caller] + [call_line]])
  @next_writer += store_count
  @callees[(caller, site)] = id
  id
}

fn CallPaths.find_on_path(self, path: PathId, call_line: Int) -> PathId? {
  proved require path < @nodes.size
  claim (result is not none) == @calls[path].has(call_line)
  claim if result is some(found) {
    root < found <= path
      and @nodes[found].call_line == call_line
      and @calls[found].is_prefix_of(@calls[path])
  }

  var ancestor = path
  while ancestor != root {
    if @nodes[ancestor].call_line == call_line { return ancestor }
    ancestor = @nodes[ancestor].parent
  }

  none
}

// A step of a printed path. It's marked if calls may be left out just before it.
pub data ShownStep { text: Text, is_marked: Bool }

// Joins a path's steps, which are given last first.
pub fn join_steps(steps: [ShownStep]) -> Text {
  var out = ""
  for i, step in reverse steps {
    if i < steps.size - 1 {
      out.add(if step.is_marked { " > ... > " } else { " > " })
    }

    out.add(step.text)
  }

  out
}

// The name of the function that a path ends in.
pub fn CallPaths.name(self, path: PathId) -> Str { @functions[@nodes[path].function].name }

// Returns up to `depth` of a path's steps, last first. That one is just its function's name.
pub fn CallPaths.last_steps(self, path: PathId, depth: Int? = none) -> List<ShownStep> {
  var steps: List<ShownStep> = [ShownStep { text: @name(path), is_marked: false }]
  var at = path
  while at != root and steps.size != depth {
    Node { parent, call_line, .. } = @nodes[at]
    is_marked = @folded_lines.has(call_line)
    steps.push(ShownStep { text: "{@name(parent)}:{call_line}", is_marked })
    at = parent
  }

  steps
}

// Describes a line that's reached by a path, as in "main:12 > ... > draw:30 > clear:41".
pub fn CallPaths.describe(self, path: PathId, line: Int) -> Text {
  join_steps(@last_steps(path)) + ":{line}"
}

pub fn CallPaths.describe_writer(self, writer: Writer) -> Text {
  (path, line) = @store_of(writer)
  @describe(path, line)
}

// Returns the path and the line of the store that a writer stands for.
pub fn CallPaths.store_of(self, writer: Writer) -> (PathId, Int) {
  claim @stands_for(writer, result.0, result.1)

  // A node with no stores shares its first writer with the next, so the last match is the owner.
  path = @nodes.partition_point(node => node.first_writer <= writer) - 1
  owner = @nodes[path]
  (u32(path), @functions[owner.function].store_lines[writer - owner.first_writer])
}

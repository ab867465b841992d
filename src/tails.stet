// Finds the paths of a tree that end alike. A tree can have millions of paths, each thousands of
// steps long, so they're never spelled out. Equal tails get one name, and two names make the name
// of a tail that's twice as long.
import ./call_paths { PathId }

// A path is its last step's label, after the path that's `before` it. That one has a lower id.
pub data Step { label: Int, before: PathId? }

// The last few steps of a path. `name` is the first path that ends with the same labels, and
// `before` is what's left of this path without those steps.
data Tail { name: PathId, before: PathId? }

// Returns, for each path, the first whose last `length` labels are the same. A shorter path only
// matches one that's the same in full.
pub fn first_alike(steps: [Step], length: Int) -> List<PathId> {
  require not steps.is_empty(), length > 0

  tails(last_steps(steps), min(length, longest(steps))).map(tail => tail.name)
}

fn longest(steps: [Step]) -> Int {
  var lengths = List<Int>(), most = 0
  for step in steps {
    length = if step.before is some(before) { lengths[before] + 1 } else { 1 }
    lengths.push(length)
    most = max(most, length)
  }

  most
}

fn last_steps(steps: [Step]) -> List<Tail> {
  var names = Map<Int, PathId>(), named = List<Tail>()
  for id, step in steps {
    named.push(Tail { name: names.get_or_insert(step.label, u32(id)), before: step.before })
  }

  named
}

// Makes tails of `length` steps from those of one.
fn tails(single: [Tail], length: Int) -> List<Tail> {
  if length == 1 { return copy single }
  half = tails(single, length / 2)
  even = join(half, half)
  if length % 2 == 0 { even } else { join(single, even) }
}

// Lengthens each path's `near` tail by the `far` tail of what's before that.
fn join(far: [Tail], near: [Tail]) -> List<Tail> {
  var names = Map<(PathId?, PathId), PathId>(), joined = List<Tail>()
  for id, tail in near {
    rest = tail.before.map(before => far[before])
    name = names.get_or_insert((rest?.name, tail.name), u32(id))
    joined.push(Tail { name, before: rest?.before })
  }

  joined
}

// Finds the paths of a tree that end alike. A tree can have millions of paths, each thousands of
// steps long, so they're never spelled out. Equal tails get one name, and two names make the name
// of a tail that's twice as long.
part tails_rules

import ./call_paths { PathId }

// A path is its last step's label, after the path that's `before` it. That one has a lower id.
pub data Step { label: Int, before: PathId? }

// The last few steps of a path. `name` is the first path that ends with the same labels, and
// `before` is what's left of this path without those steps.
data Tail { name: PathId, before: PathId? }

// Returns, for each path, the first whose last `length` labels are the same. A shorter path only
// matches one that's the same in full.
pub fn first_alike(steps: [Step], length: Int) -> List<PathId> {
  proved require is_tree(steps) and length > 0
  claim result.size == steps.size
  claim every id, first in result { first <= id and result[first] == first }
  claim every a, one in result {
    every b, other in result { (one == other) == end_alike(steps, u32(a), u32(b), length) }
  }

  // Comparing more steps than any path has would only take longer.
  compared = min(length, longest(steps))
  prove every a in 0..steps.size {
    every b in 0..steps.size {
      end_alike(steps, u32(a), u32(b), length) == end_alike(steps, u32(a), u32(b), compared)
    }
  } by {
    in_two_parts(steps, u32(a), u32(b), compared, length - compared)
  }

  tails(steps, last_steps(steps), compared).map(tail => tail.name)
}

fn longest(steps: [Step]) -> Int {
  proved require is_tree(steps)
  claim result > 0 and every id in 0..steps.size { without_last(steps, u32(id), result) is none }

  var lengths = List<Int>(), most = 0
  for id, step in steps {
    invariant lengths.size == id and every i, known in lengths {
      0 < known <= most and every n: Int { n < known or without_last(steps, u32(i), n) is none }
    }

    length = if step.before is some(before) { lengths[before] + 1 } else { 1 }
    lengths.push(length)
    most = max(most, length)
  }

  most
}

fn last_steps(steps: [Step]) -> List<Tail> {
  proved require is_tree(steps)
  claim are_tails(steps, result, 1)

  var names = Map<Int, PathId>(), named = List<Tail>()
  for id, step in steps {
    invariant named.size == id and every i, tail in named {
      names.get(steps[i].label) == tail.name and tail.name <= i and tail.before == steps[i].before
    }

    invariant every label, name in names { name < id and steps[name].label == label }

    named.push(Tail { name: names.get_or_insert(step.label, u32(id)), before: step.before })
  }

  named
}

// Makes tails of `length` steps from those of one. Only the proof needs `steps`.
fn tails(steps: [Step], single: [Tail], length: Int) -> List<Tail> {
  proved require is_tree(steps) and are_tails(steps, single, 1) and length > 0
  claim are_tails(steps, result, length)

  if length == 1 { return copy single }
  half = tails(steps, single, length / 2)
  even = join(half, half)
  proof lengths_add_up(steps, half, half, even, length / 2, length / 2)
  if length % 2 == 0 { return even }
  odd = join(single, even)
  proof lengths_add_up(steps, single, even, odd, 1, length - 1)
  odd
}

// Lengthens each path's `near` tail by the `far` tail of what's before that.
fn join(far: [Tail], near: [Tail]) -> List<Tail> {
  claim is_join(far, near, result)

  var names = Map<(PathId?, PathId), PathId>(), joined = List<Tail>()
  for id, tail in near {
    invariant joined.size == id and every i, done in joined {
      names.get((rest_of(far, near[i])?.name, near[i].name)) == done.name
        and done.name <= i
        and done.before == rest_of(far, near[i])?.before
    }

    invariant every key, first in names {
      first < id and key == (rest_of(far, near[first])?.name, near[first].name)
    }

    rest = tail.before.map(before => far[before])
    name = names.get_or_insert((rest?.name, tail.name), u32(id))
    joined.push(Tail { name, before: rest?.before })
  }

  joined
}

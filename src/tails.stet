// Finds the paths of a tree that end alike. A tree can have millions of paths, each thousands of
// steps long, so they're never spelled out. Equal tails get one name, and two names make the name
// of a tail that's twice as long.
import ./call_paths { PathId }

// A path is its last step's label, after the path that's `before` it. That one has a lower id.
pub data Step { label: Int, before: PathId? }

// The last few steps of a path. `name` is the first path that ends with the same labels, and
// `before` is what's left of this path without those steps.
data Tail { name: PathId, before: PathId? }

pub spec fn is_tree(steps: [Step]) -> Bool {
  0 < steps.size <= 1 << 32 and every id, step in steps {
    if step.before is some(before) { before < id }
  }
}

// Says whether two paths have the same last `length` labels, or are shorter and the same in full.
pub spec fn end_alike(steps: [Step], one: PathId?, other: PathId?, length: Int) -> Bool {
  if length <= 0 { return true }
  if one is some(a) and other is some(b) {
    steps.get(a)?.label == steps.get(b)?.label
      and end_alike(steps, steps.get(a)?.before, steps.get(b)?.before, length - 1)
  } else {
    one == other
  }
}

spec fn without_last(steps: [Step], path: PathId?, length: Int) -> PathId? {
  if length <= 0 { return path }
  without_last(steps, steps.get(try path)?.before, length - 1)
}

spec fn are_tails(steps: [Step], named: [Tail], length: Int) -> Bool {
  named.size == steps.size
    and every id, tail in named {
      tail.name <= id
        and named[tail.name].name == tail.name
        and tail.before == without_last(steps, u32(id), length)
        and if tail.before is some(before) { before < id }
    }
    and every a, one in named {
      every b, other in named {
        (one.name == other.name) == end_alike(steps, u32(a), u32(b), length)
      }
    }
}

// Returns, for each path, the first whose last `length` labels are the same. A shorter path only
// matches one that's the same in full.
pub fn first_alike(steps: [Step], length: Int) -> List<PathId> {
  proved require is_tree(steps) and length > 0
  claim result.size == steps.size
  claim every id, first in result { first <= id and result[first] == first }
  claim every a, one in result {
    every b, other in result { (one == other) == end_alike(steps, u32(a), u32(b), length) }
  }

  compared = min(length, longest(steps))
  prove every a in 0..steps.size {
    every b in 0..steps.size {
      end_alike(steps, u32(a), u32(b), length) == end_alike(steps, u32(a), u32(b), compared)
    }
  } by {
    in_two_parts(steps, u32(a), u32(b), compared, length - compared)
  }

  tails(steps, last_steps(steps), compared).map(tail => tail.name)
}

fn longest(steps: [Step]) -> Int {
  proved require is_tree(steps)
  claim result > 0 and every id in 0..steps.size { without_last(steps, u32(id), result) is none }

  var lengths = List<Int>(), most = 0
  for id, step in steps {
    invariant lengths.size == id and every i, known in lengths {
      0 < known <= most and every n: Int { n < known or without_last(steps, u32(i), n) is none }
    }

    length = if step.before is some(before) { lengths[before] + 1 } else { 1 }
    lengths.push(length)
    most = max(most, length)
  }

  most
}

fn last_steps(steps: [Step]) -> List<Tail> {
  proved require is_tree(steps)
  claim are_tails(steps, result, 1)

  var names = Map<Int, PathId>(), named = List<Tail>()
  for id, step in steps {
    invariant named.size == id and every i, tail in named {
      names.get(steps[i].label) == tail.name and tail.name <= i and tail.before == steps[i].before
    }

    invariant every label, name in names { name < id and steps[name].label == label }

    named.push(Tail { name: names.get_or_insert(step.label, u32(id)), before: step.before })
  }

  named
}

// Makes tails of `length` steps from those of one.
fn tails(steps: [Step], single: [Tail], length: Int) -> List<Tail> {
  proved require is_tree(steps) and are_tails(steps, single, 1) and length > 0
  claim are_tails(steps, result, length)

  if length == 1 { return copy single }
  half = tails(steps, single, length / 2)
  even = join(half, half)
  proof lengths_add_up(steps, half, half, even, length / 2, length / 2)
  if length % 2 == 0 { return even }
  odd = join(single, even)
  proof lengths_add_up(steps, single, even, odd, 1, length - 1)
  odd
}

spec fn rest_of(far: [Tail], tail: Tail) -> Tail? { far.get(try tail.before) }

spec fn is_join(far: [Tail], near: [Tail], joined: [Tail]) -> Bool {
  joined.size == near.size
    and every id, tail in joined {
      tail.name <= id
        and joined[tail.name].name == tail.name
        and tail.before == rest_of(far, near[id])?.before
    }
    and every a, one in joined {
      every b, other in joined {
        (one.name == other.name)
          == (near[a].name == near[b].name
            and rest_of(far, near[a])?.name == rest_of(far, near[b])?.name)
      }
    }
}

proof fn lengths_add_up(
  steps: [Step],
  far: [Tail],
  near: [Tail],
  joined: [Tail],
  far_length: Int,
  near_length: Int,
) {
  require is_tree(steps), far_length > 0, near_length > 0
  require are_tails(steps, far, far_length),
    are_tails(steps, near, near_length),
    is_join(far, near, joined)
  claim are_tails(steps, joined, near_length + far_length)

  prove every id, tail in joined {
    tail.before == without_last(steps, u32(id), near_length + far_length)
  } by {
    in_two_parts(steps, u32(id), u32(id), near_length, far_length)
  }

  prove every a, one in joined {
    every b, other in joined {
      (one.name == other.name) == end_alike(steps, u32(a), u32(b), near_length + far_length)
    }
  } by {
    in_two_parts(steps, u32(a), u32(b), near_length, far_length)
  }
}

proof fn in_two_parts(steps: [Step], one: PathId?, other: PathId?, near: Int, far: Int) {
  require near >= 0, far >= 0
  claim without_last(steps, one, near + far)
    == without_last(steps, without_last(steps, one, near), far)
  claim end_alike(steps, one, other, near + far)
    == (end_alike(steps, one, other, near)
      and end_alike(steps, without_last(steps, one, near), without_last(steps, other, near), far))

  if near > 0 and one is some(a) {
    in_two_parts(
      steps,
      steps.get(a)?.before,
      if other is some(b) { steps.get(b)?.before } else { none },
      near - 1,
      far,
    )
  }
}

// Lengthens each path's `near` tail by the `far` tail of what's before that.
fn join(far: [Tail], near: [Tail]) -> List<Tail> {
  claim is_join(far, near, result)

  var names = Map<(PathId?, PathId), PathId>(), joined = List<Tail>()
  for id, tail in near {
    invariant joined.size == id and every i, done in joined {
      names.get((rest_of(far, near[i])?.name, near[i].name)) == done.name
        and done.name <= i
        and done.before == rest_of(far, near[i])?.before
    }

    invariant every key, first in names {
      first < id and key == (rest_of(far, near[first])?.name, near[first].name)
    }

    rest = tail.before.map(before => far[before])
    name = names.get_or_insert((rest?.name, tail.name), u32(id))
    joined.push(Tail { name, before: rest?.before })
  }

  joined
}

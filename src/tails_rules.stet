// What it means for paths to end alike, and why joining names finds those that do.
part of tails

pub spec fn is_tree(steps: [Step]) -> Bool {
  0 < steps.size <= 1 << 32 and every id, step in steps {
    if step.before is some(before) { before < id }
  }
}

// Says whether two paths have the same last `length` labels, or are shorter and the same in full.
pub spec fn end_alike(steps: [Step], one: PathId?, other: PathId?, length: Int) -> Bool {
  if length <= 0 { return true }
  if one is some(a) and other is some(b) {
    steps.get(a)?.label == steps.get(b)?.label
      and end_alike(steps, steps.get(a)?.before, steps.get(b)?.before, length - 1)
  } else {
    one == other
  }
}

spec fn without_last(steps: [Step], path: PathId?, length: Int) -> PathId? {
  if length <= 0 { return path }
  without_last(steps, steps.get(try path)?.before, length - 1)
}

// These are the tails of `length` steps, and two have one name just if their labels are the same.
spec fn are_tails(steps: [Step], named: [Tail], length: Int) -> Bool {
  named.size == steps.size
    and every id, tail in named {
      tail.name <= id
        and named[tail.name].name == tail.name
        and tail.before == without_last(steps, u32(id), length)
        and if tail.before is some(before) { before < id }
    }
    and every a, one in named {
      every b, other in named {
        (one.name == other.name) == end_alike(steps, u32(a), u32(b), length)
      }
    }
}

spec fn rest_of(far: [Tail], tail: Tail) -> Tail? { far.get(try tail.before) }

spec fn is_join(far: [Tail], near: [Tail], joined: [Tail]) -> Bool {
  joined.size == near.size
    and every id, tail in joined {
      tail.name <= id
        and joined[tail.name].name == tail.name
        and tail.before == rest_of(far, near[id])?.before
    }
    and every a, one in joined {
      every b, other in joined {
        (one.name == other.name)
          == (near[a].name == near[b].name
            and rest_of(far, near[a])?.name == rest_of(far, near[b])?.name)
      }
    }
}

// Joining tails of two lengths gives the tails of their sum.
proof fn lengths_add_up(
  steps: [Step],
  far: [Tail],
  near: [Tail],
  joined: [Tail],
  far_length: Int,
  near_length: Int,
) {
  require is_tree(steps), far_length > 0, near_length > 0
  require are_tails(steps, far, far_length),
    are_tails(steps, near, near_length),
    is_join(far, near, joined)
  claim are_tails(steps, joined, near_length + far_length)

  prove every id, tail in joined {
    tail.before == without_last(steps, u32(id), near_length + far_length)
  } by {
    in_two_parts(steps, u32(id), u32(id), near_length, far_length)
  }

  prove every a, one in joined {
    every b, other in joined {
      (one.name == other.name) == end_alike(steps, u32(a), u32(b), near_length + far_length)
    }
  } by {
    in_two_parts(steps, u32(a), u32(b), near_length, far_length)
  }
}

// The last `near + far` steps are the last `near`, and the `far` before those.
proof fn in_two_parts(steps: [Step], one: PathId?, other: PathId?, near: Int, far: Int) {
  require near >= 0, far >= 0
  claim without_last(steps, one, near + far)
    == without_last(steps, without_last(steps, one, near), far)
  claim end_alike(steps, one, other, near + far)
    == (end_alike(steps, one, other, near)
      and end_alike(steps, without_last(steps, one, near), without_last(steps, other, near), far))

  if near > 0 and one is some(a) {
    in_two_parts(
      steps,
      steps.get(a)?.before,
      if other is some(b) { steps.get(b)?.before } else { none },
      near - 1,
      far,
    )
  }
}

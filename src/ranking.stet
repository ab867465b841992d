// Orders the pairs of call paths, or groups of them, by how much they wasted.
import ./cell { Waste, Writer }
import ./ledger { ByteCount, Pair, Patch, bytes_of_kind, bytes_of_pair }
import ./unread { Counts, pair_of }

pub data Ranked { pair: Pair, bytes: ByteCount }

// The most wasteful pair is first. Of two that tie, the one that wasted a byte earlier is first,
// and unread bytes are wasted last.
pub fn rank(patches: [Patch], unread: Counts) -> List<Ranked> {
  // Every pair that was charged is ranked once, with all its bytes, and no other is.
  claim every pair: Pair {
    result.count(entry => entry.pair == pair) == if is_charged(patches, pair) { 1 } else { 0 }
  }

  claim every entry in result { entry.bytes == bytes_of_pair(patches, entry.pair) }

  // The pairs add up to the totals.
  claim every waste: Waste {
    result.sum(entry => if entry.pair.waste == waste { entry.bytes } else { 0 })
      == bytes_of_kind(patches, waste)
  }

  claim every i in 1..result.size { result[i - 1].bytes >= result[i].bytes }

  var ranked = totals_by_pair(patches).map((pair, bytes) => Ranked { pair, bytes })
  for writer, bytes in unread { ranked.push(Ranked { pair: pair_of(writer), bytes }) }
  ranked.sort_by_int(entry => -entry.bytes)
  ranked
}

spec fn is_charged(patches: [Patch], pair: Pair) -> Bool {
  any patch in patches { patch.pair == pair }
}

fn totals_by_pair(patches: [Patch]) -> Map<Pair, ByteCount> {
  claim every pair: Pair { result.has(pair) == is_charged(patches, pair) }
  claim every pair: Pair { (result.get(pair) else 0) == bytes_of_pair(patches, pair) }
  claim every waste: Waste {
    result.entry_list().sum(total => if total.key.waste == waste { total.value } else { 0 })
      == bytes_of_kind(patches, waste)
  }

  var totals = Map<Pair, ByteCount>()
  for patch in patches { totals.get_or_insert(patch.pair, 0) += patch.bytes }

  totals
}

// Writers that are grouped together share a leader, so a group is known by a pair of leaders.
pub data Group { leaders: Pair, bytes: ByteCount, pair_count: Int }

pub fn leaders_of(pair: Pair, leader: fn(Writer) -> Writer) -> Pair {
  Pair { waste: pair.waste, earlier: leader(pair.earlier), later: leader(pair.later) }
}

// The most wasteful group is first. Of two that tie, the one that wasted a byte earlier is first.
pub fn rank_groups(patches: [Patch], unread: Counts, leader: fn(Writer) -> Writer) -> List<Group> {
  // Every pair that was charged is in exactly one group, and every group has such a pair.
  claim every leaders: Pair {
    result.count(group => group.leaders == leaders)
      == if has_member(patches, leader, leaders) { 1 } else { 0 }
  }

  claim every group in result {
    group.bytes == bytes_of_group(patches, leader, group.leaders)
  }

  // The groups add up to the totals.
  claim every waste: Waste {
    result.sum(group => if group.leaders.waste == waste { group.bytes } else { 0 })
      == bytes_of_kind(patches, waste)
  }

  claim every i in 1..result.size { result[i - 1].bytes >= result[i].bytes }

  totals = totals_by_group(patches, unread, leader)
  var groups = totals.map((leaders, total) => Group {
    leaders,
    bytes: total.bytes,
    pair_count: total.pair_count,
  })

  prove every leaders: Pair {
    groups.count(group => group.leaders == leaders) == if totals.has(leaders) { 1 } else { 0 }
  }

  groups.sort_by_int(group => -group.bytes)
  groups
}

spec fn is_member(pair: Pair, leader: fn(Writer) -> Writer, leaders: Pair) -> Bool {
  pair.waste == leaders.waste
    and leader(pair.earlier) == leaders.earlier
    and leader(pair.later) == leaders.later
}

spec fn has_member(patches: [Patch], leader: fn(Writer) -> Writer, leaders: Pair) -> Bool {
  any patch in patches { is_member(patch.pair, leader, leaders) }
}

spec fn bytes_of_group(patches: [Patch], leader: fn(Writer) -> Writer, leaders: Pair) -> Int {
  patches.sum(patch => if is_member(patch.pair, leader, leaders) { patch.bytes } else { 0 })
}

data Total { bytes: ByteCount = 0, pair_count: Int = 0 }

fn totals_by_group(
  patches: [Patch],
  unread: Counts,
  leader: fn(Writer) -> Writer,
) -> Map<Pair, Total> {
  claim every leaders: Pair { result.has(leaders) == has_member(patches, leader, leaders) }
  claim every leaders: Pair {
    (result.get(leaders)?.bytes else 0) == bytes_of_group(patches, leader, leaders)
  }

  claim every waste: Waste {
    result.entry_list().sum(entry => if entry.key.waste == waste { entry.value.bytes } else { 0 })
      == bytes_of_kind(patches, waste)
  }

  var totals = Map<Pair, Total>(), counted = Set<Pair>()
  for done, patch in patches {
    invariant every key: Pair {
      (totals.get(key)?.bytes else 0) == bytes_of_group(patches[..done], leader, key)
    }

    invariant every waste: Waste {
      totals.entry_list().sum(entry => if entry.key.waste == waste { entry.value.bytes } else { 0 })
        == bytes_of_kind(patches[..done], waste)
    }

    edit total = totals.get_or_insert(leaders_of(patch.pair, leader), Total {})
    total.bytes += patch.bytes
    if counted.add(patch.pair) { total.pair_count += 1 }
  }

  for writer, bytes in unread {
    edit total = totals.get_or_insert(leaders_of(pair_of(writer), leader), Total {})
    total.bytes += bytes
    total.pair_count += 1
  }

  totals
}

// Orders the pairs of call paths, or groups of them, by how much they wasted.
import ./cell { Waste, Writer }
import ./ledger { ByteCount, Pair, Patch, bytes_of_kind, bytes_of_pair }

pub data Ranked { pair: Pair, bytes: ByteCount }

// The most wasteful pair is first. Of two that tie, the one that wasted a byte earlier is first.
pub fn rank(patches: [Patch]) -> List<Ranked> {
  // Every pair that was charged is ranked once, with all its bytes, and no other is.
  claim every pair: Pair {
    result.count(entry => entry.pair == pair) == if is_charged(patches, pair) { 1 } else { 0 }
  }

  claim every entry in result { entry.bytes == bytes_of_pair(patches, entry.pair) }

  // The pairs add up to the totals.
  claim every waste: Waste {
    result.sum(entry => if entry.pair.waste == waste { entry.bytes } else { 0 })
      == bytes_of_kind(patches, waste)
  }

  claim every i in 1..result.size { result[i - 1].bytes >= result[i].bytes }

  var ranked = totals_by_pair(patches).map((pair, bytes) => Ranked { pair, bytes })
  ranked.sort_by_int(entry => -entry.bytes)
  ranked
}

spec fn is_charged(patches: [Patch], pair: Pair) -> Bool {
  any patch in patches { patch.pair == pair }
}

fn totals_by_pair(patches: [Patch]) -> Map<Pair, ByteCount> {
  claim every pair: Pair { result.has(pair) == is_charged(patches, pair) }
  claim every pair: Pair { (result.get(pair) else 0) == bytes_of_pair(patches, pair) }
  claim every waste: Waste {
    result.entry_list().sum(total => if total.key.waste == waste { total.value } else { 0 })
      == bytes_of_kind(patches, waste)
  }

  var totals = Map<Pair, ByteCount>()
  for patch in patches { totals.get_or_insert(patch.pair, 0) += patch.bytes }

  totals
}

// Writers that are grouped together share a leader, so a group is known by a pair of leaders.
pub data Group { leaders: Pair, bytes: ByteCount = 0, pair_count: Int = 0 }

pub fn leaders_of(pair: Pair, leader: fn(Writer) -> Writer) -> Pair {
  Pair { waste: pair.waste, earlier: leader(pair.earlier), later: leader(pair.later) }
}

// The most wasteful group is first. Of two that tie, the one that wasted a byte earlier is first.
pub fn rank_groups(patches: [Patch], leader: fn(Writer) -> Writer) -> List<Group> {
  var groups = totals_by_group(patches, leader).values()
  groups.sort_by_int(group => -group.bytes)
  groups
}

fn totals_by_group(patches: [Patch], leader: fn(Writer) -> Writer) -> Map<Pair, Group> {
  var groups = Map<Pair, Group>()
  for pair, bytes in totals_by_pair(patches) {
    leaders = leaders_of(pair, leader)
    edit group = groups.get_or_insert(leaders, Group { leaders })
    group.bytes += bytes
    group.pair_count += 1
  }

  groups
}

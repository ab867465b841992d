// Orders the pairs of call paths, or groups of them, by how much they wasted.
import ./cell { Waste, Writer }
import ./ledger { ByteCount, Pair, Patch, bytes_of_kind, bytes_of_pair }
import ./shadow { Shadow }
import ./sides { Side, end_of_run, initial_value }
import ./unread { Counts, pair_of }

pub data Ranked { pair: Pair, bytes: ByteCount }

// The most wasteful pair is first. Of two that tie, the one that wasted a byte earlier is first,
// and unread bytes are wasted last.
pub fn rank(patches: [Patch], unread: Counts) -> List<Ranked> {
  // Every pair that was charged or left unread is ranked once, with all its bytes, and no other is.
  claim every pair: Pair {
    result.count(entry => entry.pair == pair)
      == Int(is_charged(patches, pair)) + Int(is_unread(unread, pair))
  }

  claim every entry in result { has_its_bytes(entry, patches, unread) }

  // The pairs add up to the totals.
  claim every waste: Waste {
    result.sum(entry => if entry.pair.waste == waste { entry.bytes } else { 0 })
      == total_of(patches, unread, waste)
  }

  claim every i in 1..result.size { result[i - 1].bytes >= result[i].bytes }

  var ranked = totals_by_pair(patches).map((pair, bytes) => Ranked { pair, bytes })
  for writer, bytes in unread {
    invariant every pair: Pair {
      ranked.count(entry => entry.pair == pair)
        == Int(is_charged(patches, pair))
          + Int(is_unread(unread, pair) and not _rest.has(pair.earlier))
    }

    invariant every entry in ranked { has_its_bytes(entry, patches, unread) }
    invariant every waste: Waste {
      ranked.sum(entry => if entry.pair.waste == waste { entry.bytes } else { 0 })
        == total_of(patches, unread, waste)
          - if waste is :dead { _rest.entry_list().sum(entry => entry.value) } else { 0 }
    }

    ranked.push(Ranked { pair: pair_of(writer), bytes })
  }

  ranked.sort_by_int(entry => -entry.bytes)
  ranked
}

// Each pair keeps its bytes and is still ranked once. Those that are added end with the run.
pub proof fn unread_bytes_only_add_pairs(shadow: Shadow, unread: Counts) {
  claim every entry in rank(shadow.ledger.patches, Counts()) {
    rank(shadow.ledger.patches, unread).has(entry)
  }

  claim every entry in rank(shadow.ledger.patches, unread) {
    rank(shadow.ledger.patches, unread).count(other => other.pair == entry.pair) == 1
      and rank(shadow.ledger.patches, Counts()).has(entry) == (entry.pair.later != end_of_run)
  }
}

spec fn is_charged(patches: [Patch], pair: Pair) -> Bool {
  any patch in patches { patch.pair == pair }
}

spec fn is_unread(unread: Counts, pair: Pair) -> Bool {
  pair.waste is :dead and pair.later == end_of_run and unread.has(pair.earlier)
}

spec fn has_its_bytes(entry: Ranked, patches: [Patch], unread: Counts) -> Bool {
  (is_charged(patches, entry.pair) and entry.bytes == bytes_of_pair(patches, entry.pair))
    or (is_unread(unread, entry.pair) and unread.get(entry.pair.earlier) == entry.bytes)
}

spec fn total_of(patches: [Patch], unread: Counts, waste: Waste) -> Int {
  bytes_of_kind(patches, waste) + if waste is :dead { unread.values().sum() } else { 0 }
}

fn totals_by_pair(patches: [Patch]) -> Map<Pair, ByteCount> {
  claim every pair: Pair { result.has(pair) == is_charged(patches, pair) }
  claim every pair: Pair { (result.get(pair) else 0) == bytes_of_pair(patches, pair) }
  claim every waste: Waste {
    result.entry_list().sum(total => if total.key.waste == waste { total.value } else { 0 })
      == bytes_of_kind(patches, waste)
  }

  var totals = Map<Pair, ByteCount>()
  for patch in patches { totals.get_or_insert(patch.pair, 0) += patch.bytes }

  totals
}

// Writers that are grouped together share a leader, so a group is known by a pair of leaders.
pub data Group { leaders: Pair, bytes: ByteCount, pair_count: Int }

pub fn leaders_of(pair: Pair, leader: fn(Writer) -> Writer) -> Pair {
  Pair {
    waste: pair.waste,
    earlier: side_leader(pair.earlier, leader),
    later: side_leader(pair.later, leader),
  }
}

// A side that isn't a store has no path to shorten, so it leads itself.
fn side_leader(side: Side, leader: fn(Writer) -> Writer) -> Side {
  if sides.writer_of(side) is some(writer) { leader(writer) } else { side }
}

// The most wasteful group is first. Of two that tie, the one that wasted a byte earlier is first.
pub fn rank_groups(patches: [Patch], unread: Counts, leader: fn(Writer) -> Writer) -> List<Group> {
  // Every pair that was charged or left unread is in exactly one group, and every group has such a
  // pair.
  claim every leaders: Pair {
    result.count(group => group.leaders == leaders)
      == if has_member(patches, unread, leader, leaders) { 1 } else { 0 }
  }

  claim every group in result {
    group.bytes
      == bytes_of_group(patches, leader, group.leaders)
        + unread_in_group(unread.entry_list(), leader, group.leaders)
  }

  // The groups add up to the totals.
  claim every waste: Waste {
    result.sum(group => if group.leaders.waste == waste { group.bytes } else { 0 })
      == total_of(patches, unread, waste)
  }

  claim every i in 1..result.size { result[i - 1].bytes >= result[i].bytes }

  totals = totals_by_group(patches, unread, leader)
  var groups = totals.map((leaders, total) => Group {
    leaders,
    bytes: total.bytes,
    pair_count: total.pair_count,
  })

  prove every leaders: Pair {
    groups.count(group => group.leaders == leaders) == if totals.has(leaders) { 1 } else { 0 }
  }

  groups.sort_by_int(group => -group.bytes)
  groups
}

spec fn is_member(pair: Pair, leader: fn(Writer) -> Writer, leaders: Pair) -> Bool {
  pair.waste == leaders.waste
    and is_led_by(pair.earlier, leader, leaders.earlier)
    and is_led_by(pair.later, leader, leaders.later)
}

spec fn is_led_by(side: Side, leader: fn(Writer) -> Writer, first: Side) -> Bool {
  first == if initial_value < side < end_of_run { leader(side) } else { side }
}

spec fn has_member(
  patches: [Patch],
  unread: Counts,
  leader: fn(Writer) -> Writer,
  leaders: Pair,
) -> Bool {
  any patch in patches { is_member(patch.pair, leader, leaders) }
    or any writer, _ in unread { is_member(pair_of(writer), leader, leaders) }
}

spec fn bytes_of_group(patches: [Patch], leader: fn(Writer) -> Writer, leaders: Pair) -> Int {
  patches.sum(patch => if is_member(patch.pair, leader, leaders) { patch.bytes } else { 0 })
}

spec fn unread_in_group(
  unread: [MapEntry<Writer, ByteCount>],
  leader: fn(Writer) -> Writer,
  leaders: Pair,
) -> Int {
  unread.sum(entry => if is_member(pair_of(entry.key), leader, leaders) { entry.value } else { 0 })
}

data Total { bytes: ByteCount = 0, pair_count: Int = 0 }

fn totals_by_group(
  patches: [Patch],
  unread: Counts,
  leader: fn(Writer) -> Writer,
) -> Map<Pair, Total> {
  claim every leaders: Pair {
    result.has(leaders) == has_member(patches, unread, leader, leaders)
  }

  claim every leaders: Pair {
    (result.get(leaders)?.bytes else 0)
      == bytes_of_group(patches, leader, leaders)
        + unread_in_group(unread.entry_list(), leader, leaders)
  }

  claim every waste: Waste {
    result.entry_list().sum(entry => if entry.key.waste == waste { entry.value.bytes } else { 0 })
      == total_of(patches, unread, waste)
  }

  var totals = Map<Pair, Total>(), counted = Set<Pair>()
  for done, patch in patches {
    invariant every key: Pair {
      totals.has(key) == any earlier in patches[..done] { is_member(earlier.pair, leader, key) }
    }

    invariant every key: Pair {
      (totals.get(key)?.bytes else 0) == bytes_of_group(patches[..done], leader, key)
    }

    invariant every waste: Waste {
      totals.entry_list().sum(entry => if entry.key.waste == waste { entry.value.bytes } else { 0 })
        == bytes_of_kind(patches[..done], waste)
    }

    edit total = totals.get_or_insert(leaders_of(patch.pair, leader), Total {})
    total.bytes += patch.bytes
    if counted.add(patch.pair) { total.pair_count += 1 }
  }

  for writer, bytes in unread {
    invariant every key: Pair {
      totals.has(key)
        == (any patch in patches { is_member(patch.pair, leader, key) } or any other, _ in unread {
          not _rest.has(other) and is_member(pair_of(other), leader, key)
        })
    }

    invariant every key: Pair {
      (totals.get(key)?.bytes else 0) + unread_in_group(_rest.entry_list(), leader, key)
        == bytes_of_group(patches, leader, key) + unread_in_group(unread.entry_list(), leader, key)
    }

    invariant every waste: Waste {
      totals.entry_list().sum(entry => if entry.key.waste == waste { entry.value.bytes } else { 0 })
        == total_of(patches, unread, waste)
          - if waste is :dead { _rest.entry_list().sum(entry => entry.value) } else { 0 }
    }

    edit total = totals.get_or_insert(leaders_of(pair_of(writer), leader), Total {})
    total.bytes += bytes
    total.pair_count += 1
  }

  totals
}

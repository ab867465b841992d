// Orders the pairs of call paths by how much they wasted.
import ./ledger { Pair, Patch }

pub data Ranked { pair: Pair, bytes: Int }

// The most wasteful pair is first. Of two that tie, the one that wasted a byte earlier is first.
pub fn rank(patches: [Patch]) -> List<Ranked> {
  var totals = Map<Pair, Int>()
  for patch in patches { totals.get_or_insert(patch.pair, 0) += patch.bytes }
  var ranked = totals.map((pair, bytes) => Ranked { pair, bytes })
  ranked.sort_by_int(entry => -entry.bytes)
  ranked
}

import ./cell { Waste }

type FewWriters = u32 where it <= 2
type FewBytes = Int where 1 <= it <= 4

test "each pair is ranked once, by all its bytes, and ties keep their order" (
  charges: List<(Waste, FewWriters, FewBytes)>,
) {
  patches = charges.map(((waste, later, bytes)) => Patch {
    pair: Pair { waste, earlier: 1, later },
    page: 0,
    bytes,
  })

  ranked = rank(patches, Counts())
  expect patches.all(patch => ranked.count(entry => entry.pair == patch.pair) == 1)
  for entry in ranked {
    expect entry.bytes
      == patches.filter(patch => patch.pair == entry.pair).sum(patch => patch.bytes)
  }

  expect ranked.is_sorted_by(
    entry => (
      -entry.bytes,
      patches.find_where(patch => patch.pair == entry.pair) else panic("a pair came from nowhere"),
    )
  )
}

type SixWriters = u32 where it <= 5

test "a group has all the bytes of its pairs, and ties keep their order" (
  charges: List<(Waste, SixWriters, SixWriters, FewBytes)>,
) {
  patches = charges.map(((waste, earlier, later, bytes)) => Patch {
    pair: Pair { waste, earlier, later },
    page: 0,
    bytes,
  })

  expected = patches
    .group_by(patch => (patch.pair.waste, patch.pair.earlier % 2, patch.pair.later % 2))
    .map(((waste, earlier, later), members) => Group {
      leaders: Pair { waste, earlier, later },
      bytes: members.sum(patch => patch.bytes),
      pair_count: Set.of(members.map(patch => patch.pair)).size,
    })

  expect rank_groups(patches, Counts(), writer => writer % 2)
    == expected.sorted_by(group => -group.bytes)
}

test "unread bytes are ranked as if they were wasted last" (
  charges: List<(Waste, SixWriters, FewWriters, FewBytes)>,
  left: List<(SixWriters, FewBytes)>,
) {
  patches = charges.map(((waste, earlier, later, bytes)) => Patch {
    pair: Pair { waste, earlier, later: later + 1 },
    page: 0,
    bytes,
  })

  var counts = Counts()
  for (writer, bytes) in left { counts.get_or_insert(writer, 0) += bytes }
  all_patches =
    patches + left.map(((writer, bytes)) => Patch { pair: pair_of(writer), page: 0, bytes })
  expect rank(patches, counts) == rank(all_patches, Counts())
  expect rank_groups(patches, counts, writer => writer % 2)
    == rank_groups(all_patches, Counts(), writer => writer % 2)
}

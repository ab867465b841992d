const dead_pair = Pair { waste: :dead, earlier: 1, later: 2 }

test "a byte that's wasted twice counts twice, and has one bit" {
  var ledger = Ledger()
  ledger.charge(dead_pair, 4, 4)
  ledger.charge(dead_pair, 6, 2)
  expect ledger.patches
    == [Patch { pair: dead_pair, page: 0, bytes: 6, affected: [0xf0, 0, 0, 0, 0, 0, 0, 0] }]
  expect ledger.total(:dead) == 6 and ledger.total(:silent) == 0
}

test "a charge that crosses a page is shared between two patches" {
  var ledger = Ledger()
  ledger.charge(dead_pair, page_size - 3, 8)
  expect ledger.patches == [
    Patch { pair: dead_pair, page: 0, bytes: 3, affected: [0, 0, 0, 0, 0, 0, 0, u64(7) << 61] },
    Patch { pair: dead_pair, page: 1, bytes: 5, affected: [31, 0, 0, 0, 0, 0, 0, 0] },
  ]
}

test "pairs that share a slot of the recent patches are kept apart" {
  var ledger = Ledger()
  rival = Pair { ..dead_pair, later: dead_pair.later + recent_size }
  for _ in 0..3 {
    ledger.charge(dead_pair, 0, 1)
    ledger.charge(rival, 0, 2)
  }

  expect ledger.patches.map(patch => (patch.pair, patch.bytes)) == [(dead_pair, 3), (rival, 6)]
}

test "a byte is counted for its last store, unless it was read, preset or stored silently" {
  stored = cell.blank.after_store(7, false)
  cells = [
    cell.blank,
    cell.preset,
    stored,
    stored.after_load(),
    stored.after_load().after_store(5, true),
    stored.after_store(3, true),
    cell.preset.after_store(7, false),
  ]
  counts = count(cells, 2) else panic("two writers left bytes unread")
  expect counts.map((writer, bytes) => (Int(writer), Int(bytes))) == [(7, 2), (3, 1)]
  expect count(cells, 1) is none
}

type FewWriters = u32 where it <= 3
type Length = Int where 1 <= it <= 200

// The stretches are long enough to fill a word, and to cross words and pages.
test "the patches and the counts have each unread byte once" (
  stretches: List<(FewWriters, Bool, Length)>,
) {
  var cells = List<Cell>(), expected = List<(Pair, Int)>()
  for (writer, was_read, length) in stretches {
    for _ in 0..length {
      if writer != 0 and not was_read { expected.push((pair_of(writer), cells.size)) }
      cells.push(Cell.new(writer, was_read))
    }
  }

  var found = List<(Pair, Int)>()
  each_patch(cells, 0, patch => {
    offsets =
      List.filled_by(page_size, i => i).filter(i => (patch.affected[i / 64] >> (i % 64)) & 1 == 1)
    expect patch.bytes == offsets.size > 0
    for offset in offsets {
      found.push((patch.pair, Int(patch.page) * page_size + offset))
    }
  })

  expect found == expected
  counts = count(cells, 3) else panic("there are three writers")
  expect counts.map((writer, bytes) => (pair_of(writer), Int(bytes)))
    == expected.group_by(byte => byte.0).map((pair, bytes) => (pair, Int(bytes.size)))
}

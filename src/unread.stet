// Finds the bytes that were stored and never read, in the shadow that a run leaves behind.
//
// They aren't charged to the ledger. They make no records, and a patch for each writer in each page
// can take a hundred times the memory of the buffers.
import ./cell { Cell, Writer, no_writer }
import ./ledger { ByteCount, Pair, Patch, page_size }
import ./sides { end_of_run }

pub fn pair_of(writer: Writer) -> Pair { Pair { waste: :dead, earlier: writer, later: end_of_run } }

// How many unread bytes each writer left. The one with the lowest position in RAM is first.
pub type Counts = Map<Writer, ByteCount>

spec fn left_by(cells: [Cell], writer: Writer) -> Int {
  cells.count(cell => writer != no_writer and cell.writer() == writer and not cell.was_read())
}

// A writer makes one pair, at the first byte that it left unread.
pub spec fn pair_count(cells: [Cell]) -> Int {
  claim every end in 0..=cells.size { end == cells.size or pair_count(cells[..end]) <= result }

  last = cells.last() else return 0
  before = cells[..cells.size - 1]
  pair_count(before) + Int(last.is_pending() and left_by(before, last.writer()) == 0)
}

// Returns none if there would be more than `max_pairs` counts.
pub fn count(cells: [Cell], max_pairs: Size) -> Counts? {
  claim (result is none) == (pair_count(cells) > max_pairs)

  // Each unread byte is counted once, for its last writer, and no other byte is.
  claim if result is some(counts) {
    every writer: Writer { (counts.get(writer) else 0) == left_by(cells, writer) }
      and every _, bytes in counts { bytes > 0 }
      and counts.values().sum() == cells.count(cell => cell.is_pending())
  }

  var counts = Counts()
  for at, cell in cells {
    // This is what bounds the memory, even if the answer is none.
    invariant counts.size == pair_count(cells[..at]) <= max_pairs

    if not cell.is_pending() { continue }
    if counts.size == max_pairs and not counts.has(cell.writer()) { return none }
    counts.get_or_insert(cell.writer(), 0) += 1
  }

  counts
}

// Passes each unread byte in one patch. A pair may have several patches for a page. `cells` is the
// part of the shadow that starts at `first_page`.
pub fn each_patch(cells: [Cell], first_page: u32, visit: fn(Patch)) {
  var at = 0
  while at < cells.size {
    // A patch has neighbors with equal cells, as far as the end of one word of its bits.
    start = at
    limit = min((start + 1).round_up(64), cells.size)
    while at < limit and cells[at] == cells[start] { at += 1 }
    if not cells[start].is_pending() { continue }

    bytes = at - start
    page = u32(first_page + start / page_size)
    var patch = Patch { pair: pair_of(cells[start].writer()), page, bytes }
    patch.affected[start % page_size / 64] = u64.max_value() >> (64 - bytes) << (start % 64)
    visit(patch)
  }
}

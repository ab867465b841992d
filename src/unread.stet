// Finds the bytes that were stored and never read, in the shadow that a run leaves behind.
//
// They aren't charged to the ledger. No limit on records applies to them, and a patch for each
// writer in each page can take a hundred times the memory of the buffers.
import ./cell { Cell, Writer, no_writer }
import ./ledger { ByteCount, Pair, Patch, page_size }

// Stands for the later writer of a byte that nothing overwrote. No store is made by this writer.
pub const end_of_run: Writer = no_writer

pub fn pair_of(writer: Writer) -> Pair { Pair { waste: :dead, earlier: writer, later: end_of_run } }

// How many unread bytes each writer left. The one with the lowest position in RAM is first.
pub type Counts = Map<Writer, ByteCount>

spec fn left_by(cells: [Cell], writer: Writer) -> Int {
  cells.count(cell => writer != no_writer and cell.writer() == writer and not cell.was_read())
}

pub fn count(cells: [Cell]) -> Counts {
  // Each unread byte is counted once, for its last writer, and no other byte is.
  claim every writer: Writer { (result.get(writer) else 0) == left_by(cells, writer) }
  claim every _, bytes in result { bytes > 0 }
  claim result.values().sum() == cells.count(cell => cell.is_pending())

  var counts = Counts()
  for cell in cells {
    if cell.is_pending() { counts.get_or_insert(cell.writer(), 0) += 1 }
  }

  counts
}

// Passes each unread byte in one patch. A pair may have several patches for a page.
pub fn each_patch(cells: [Cell], visit: fn(Patch)) {
  var at = 0
  while at < cells.size {
    // A patch has neighbors with equal cells, as far as the end of one word of its bits.
    start = at
    limit = min((start + 1).round_up(64), cells.size)
    while at < limit and cells[at] == cells[start] { at += 1 }
    if not cells[start].is_pending() { continue }

    bytes = at - start
    var patch = Patch { pair: pair_of(cells[start].writer()), page: u32(start / page_size), bytes }
    patch.affected[start % page_size / 64] = u64.max_value() >> (64 - bytes) << (start % 64)
    visit(patch)
  }
}

// A cell for each byte of RAM. It follows the loads and stores, and charges waste to a ledger.
import ./cell { Cell, Waste, Writer, no_writer }
import ./ledger { Ledger, Pair, Position, page_size }
import ./sides { end_of_run, initial_value }

pub type Shadow { pub readonly cells: List<Cell>, pub readonly ledger: Ledger }
  // A pair only has a record for a page in which it has wasted a byte.
  claim @ledger.has_no_empty_patch()
  // A store made each of them, so none can be taken for a pair that ends with the run.
  claim every pair: Pair {
    initial_value < pair.later < end_of_run or @ledger.charged_to(pair) == 0
  }

pub fn Shadow.new(size: Position) -> Shadow {
  Shadow { cells: List.filled(size, cell.blank), ledger: Ledger() }
}

// Counts the stored bytes that have been called waste, and those that still could be.
pub spec fn Shadow.wasted_or_pending(self) -> Int {
  @ledger.charged_as(:dead) + @ledger.charged_as(:silent) + @cells.count(cell => cell.is_pending())
}

// A load marks just its own bytes as read, and charges nothing.
pub spec fn is_load(before: Shadow, after: Shadow, at: Int, width: Int) -> Bool {
  identical(after.ledger, before.ledger)
    and after.wasted_or_pending() <= before.wasted_or_pending()
    and after.cells.size == before.cells.size
    and every i, was in before.cells {
      after.cells[i] == if at <= i < at + width { was.after_load() } else { was }
    }
}

spec fn shows(was: Cell, writer: Writer, changes_nothing: Bool, pair: Pair) -> Bool {
  was.waste(changes_nothing) == pair.waste and pair.earlier == was.writer() and pair.later == writer
}

// Counts the cells from `start` to `end` in which a store shows the waste of a pair.
spec fn showing(
  cells: [Cell],
  start: Int,
  end: Int,
  writer: Writer,
  changes_nothing: Bool,
  pair: Pair,
) -> Int {
  if not (0 <= start < end <= cells.size) { return 0 }
  cells[start..end].count(was => shows(was, writer, changes_nothing, pair))
}

// A store follows the rule for one byte at each of its own bytes. It charges each one that shows
// waste to its pair and its page, and marks it as affected. It charges and marks nothing else.
// Each byte that it writes is counted once: as silent now, or as pending until it's read or dead.
pub spec fn is_store(
  before: Shadow,
  after: Shadow,
  at: Int,
  width: Int,
  writer: Writer,
  changes_nothing: Bool,
) -> Bool {
  0 <= at <= at + width <= before.cells.size
    and after.cells.size == before.cells.size
    and every i, was in before.cells {
      after.cells[i]
        == if at <= i < at + width { was.after_store(writer, changes_nothing) } else { was }
    }
    and after.wasted_or_pending() == before.wasted_or_pending() + width
    and after.ledger.patches.size <= before.ledger.patches.size + width
    and every pair: Pair {
      after.ledger.charged_to(pair)
        == before.ledger.charged_to(pair)
          + before.cells[at..at + width].count(was => shows(was, writer, changes_nothing, pair))
    }
    and every pair: Pair {
      every page: u32 {
        start = max(at, page * page_size)
        end = min(at + width, (page + 1) * page_size)
        after.ledger.charged_in(pair, page)
          == before.ledger.charged_in(pair, page)
            + showing(before.cells, start, end, writer, changes_nothing, pair)
      }
    }
    and every pair: Pair {
      every i: Position {
        after.ledger.marks(pair, i)
          == (before.ledger.marks(pair, i)
            or (at <= i < at + width and shows(before.cells[i], writer, changes_nothing, pair)))
      }
    }
}

// Records that the program's text gives these bytes their values.
pub fn Shadow.preset(edit self, at: Position, count: Size) {
  @cells[at..at + count].fill(cell.preset)
}

pub inline fn Shadow.load(edit self, at: Position, width: Int) {
  require 1 <= width <= 8, at + width <= @cells.size
  claim is_load(old self, self, at, width)

  for i in 0..width { @cells[at + i] = @cells[at + i].after_load() }
}

// `changes_nothing` says that every byte of the store already had the value that it's given.
pub inline fn Shadow.store(
  edit self,
  at: Position,
  width: Int,
  writer: Writer,
  changes_nothing: Bool,
) {
  require 1 <= width <= 8, at + width <= @cells.size
  proved require writer != no_writer
  claim is_store(old self, self, at, width, writer, changes_nothing)

  // Bytes are usually overwritten in the groups that they were written in, so one decision does
  // for the whole store.
  first = @cells[at]
  var is_uniform = true
  for i in 1..width { is_uniform = is_uniform & (@cells[at + i] == first) }
  if is_uniform {
    @store_over_equal_cells(at, width, writer, changes_nothing)
  } else {
    @store_over_mixed_cells(at, width, writer, changes_nothing)
  }
}

fn Shadow.store_over_mixed_cells(
  edit self,
  at: Position,
  width: Int,
  writer: Writer,
  changes_nothing: Bool,
) {
  require 1 <= width <= 8, at + width <= @cells.size
  proved require writer != no_writer
  claim is_store(old self, self, at, width, writer, changes_nothing)

  for i in 0..width {
    // The bytes so far amount to a narrower store.
    invariant is_store(old self, self, at, i, writer, changes_nothing)

    @store_over_equal_cells(at + i, 1, writer, changes_nothing)
  }
}

inline fn Shadow.store_over_equal_cells(
  edit self,
  at: Position,
  width: Int,
  writer: Writer,
  changes_nothing: Bool,
) {
  require 1 <= width <= 8, at + width <= @cells.size
  proved require every i in at..at + width { @cells[i] == @cells[at] }
  proved require writer != no_writer
  claim is_store(old self, self, at, width, writer, changes_nothing)

  before = @cells[at]
  if before.waste(changes_nothing) is some(waste) {
    @ledger.charge(Pair { waste, earlier: before.writer(), later: writer }, at, width)
  }

  after = before.after_store(writer, changes_nothing)
  for i in 0..width { @cells[at + i] = after }
}

// A cell for each byte of RAM. It follows the loads and stores, and charges waste to a ledger.
import ./cell { Cell, Waste, Writer }
import ./ledger { Ledger, Pair, Position }

pub type Shadow { cells: List<Cell>, pub readonly ledger: Ledger }

pub fn Shadow.new(size: Position) -> Shadow {
  Shadow { cells: List.filled(size, cell.blank), ledger: Ledger() }
}

// Records that the program's text gives these bytes their values.
pub fn Shadow.preset(edit self, at: Position, count: Size) {
  @cells[at..at + count].fill(cell.preset)
}

pub inline fn Shadow.load(edit self, at: Position, width: Int) {
  require 1 <= width <= 8, at + width <= @cells.size

  for i in 0..width { @cells[at + i] = @cells[at + i].after_load() }
}

// `changes_nothing` says that every byte of the store already had the value that it's given.
pub inline fn Shadow.store(
  edit self,
  at: Position,
  width: Int,
  writer: Writer,
  changes_nothing: Bool,
) {
  require 1 <= width <= 8, at + width <= @cells.size

  // Bytes are usually overwritten in the groups that they were written in, so one decision does
  // for the whole store.
  first = @cells[at]
  var is_uniform = true
  for i in 1..width { is_uniform = is_uniform & (@cells[at + i] == first) }
  if is_uniform {
    @store_over_equal_cells(at, width, writer, changes_nothing)
  } else {
    @store_over_mixed_cells(at, width, writer, changes_nothing)
  }
}

fn Shadow.store_over_mixed_cells(
  edit self,
  at: Position,
  width: Int,
  writer: Writer,
  changes_nothing: Bool,
) {
  for i in 0..width { @store_over_equal_cells(at + i, 1, writer, changes_nothing) }
}

inline fn Shadow.store_over_equal_cells(
  edit self,
  at: Position,
  width: Int,
  writer: Writer,
  changes_nothing: Bool,
) {
  before = @cells[at]
  if before.waste(changes_nothing) is some(waste) {
    @ledger.charge(Pair { waste, earlier: before.writer(), later: writer }, at, width)
  }

  after = before.after_store(writer, changes_nothing)
  for i in 0..width { @cells[at + i] = after }
}

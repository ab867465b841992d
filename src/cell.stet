// The shadow of one byte of memory, and the rule that says when a store to that byte shows waste.
part cell_history

pub const max_writer = 0x7fff_ffff

// Identifies one store instruction on one call path.
pub type Writer = u32 where it <= max_writer

// Stands for the value that a byte had before any store.
pub const no_writer: Writer = 0

// A dead byte was overwritten before it was read. A silent byte was stored over the same value.
pub type Waste = dead | silent

// The last writer is in the top 31 bits. The low bit says whether the byte's value has been read.
pub type Cell { bits: u32 }

Cell is Equal

pub fn Cell.new(writer: Writer, was_read: Bool) -> Cell {
  claim result.writer() == writer and result.was_read() == was_read

  Cell { bits: writer * 2 + u32(was_read) }
}

// A byte that the program has given no value. Its first store can't be waste of either kind.
pub const blank = Cell.new(no_writer, false)

// A byte that was given its value in the program's text. Storing that value again is silent.
pub const preset = Cell.new(no_writer, true)

pub fn Cell.writer(self) -> Writer { @bits / 2 }

pub fn Cell.was_read(self) -> Bool { @bits % 2 == 1 }

// A store wrote this byte, and it's still open whether that was waste.
pub fn Cell.is_pending(self) -> Bool { @writer() != no_writer and not @was_read() }

pub fn Cell.after_load(self) -> Cell {
  claim result.writer() == @writer() and result.was_read()

  Cell { bits: @bits | 1 }
}

// Returns the waste that a store to this byte shows. If it's dead, the last writer's byte was
// wasted, and if it's silent, this store's is.
pub fn Cell.waste(self, changes_nothing: Bool) -> Waste? {
  claim (result is some(:dead)) == @is_pending()
  claim (result is some(:silent)) == (@was_read() and changes_nothing)

  if @was_read() {
    return if changes_nothing { :silent } else { none }
  }

  if @writer() == no_writer { none } else { :dead }
}

// A silent store leaves a value that has been read, so it leaves the bit set. That's what keeps the
// next store from counting the same byte again as dead.
pub fn Cell.after_store(self, writer: Writer, changes_nothing: Bool) -> Cell {
  claim result.writer() == writer

  Cell.new(writer, @was_read() and changes_nothing)
}

// Each lemma below starts from any cell, so it holds whatever happened to the byte earlier.

pub proof fn a_byte_that_was_read_is_never_dead(cell: Cell, changes_nothing: Bool) {
  claim cell.after_load().waste(changes_nothing) is not some(:dead)
}

// A store's byte can be called silent as it's made, or dead by the next store, but not both. After
// that next store it's no longer the last writer, so it can't be charged again.
pub proof fn an_overwritten_byte_is_dead_exactly_if_it_was_not_silent(
  cell: Cell,
  writer: Writer,
  first_changes_nothing: Bool,
  second_changes_nothing: Bool,
) {
  require writer != no_writer

  claim (cell.waste(first_changes_nothing) is some(:silent))
    != (cell.after_store(writer, first_changes_nothing).waste(second_changes_nothing)
      is some(:dead))
}

pub proof fn a_store_that_changes_memory_is_never_silent(cell: Cell) {
  claim cell.waste(false) is not some(:silent)
}

pub proof fn saving_a_value_that_was_read_is_silent(cell: Cell) {
  claim cell.after_load().waste(true) is some(:silent)
}

// Someone who removes the waste would lose a value if a silent store relied on a dead one.
pub proof fn a_silent_store_never_relies_on_a_dead_one(cell: Cell) {
  claim if cell.waste(true) is some(:silent) { cell.waste(false) is not some(:dead) }
}

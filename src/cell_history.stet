// Proves that the rule for one byte is safe to act on, over any history of accesses to that byte.
part of cell

pub data Store { value: u8, writer: Writer, changes_nothing: Bool }
pub type Access = load | store(Store)

// A store is only said to change nothing if the byte already has its value.
spec fn is_truthful(value: u8, history: [Access]) -> Bool {
  access = history.first() else return true
  match access {
    :load => is_truthful(value, history[1..])
    :store(store) =>
      (store.value == value or not store.changes_nothing) and is_truthful(store.value, history[1..])
  }
}

// What the loads see, if the byte starts with `value`.
spec fn values_read(value: u8, history: [Access]) -> [u8] {
  access = history.first() else return []
  match access {
    :load => [value] + values_read(value, history[1..])
    :store(store) => values_read(store.value, history[1..])
  }
}

// Says whether the next store in a history calls the cell's last store dead.
spec fn is_called_dead(cell: Cell, history: [Access]) -> Bool {
  claim not (result and cell.was_read())

  access = history.first() else return false
  match access {
    :load => is_called_dead(cell.after_load(), history[1..])
    :store(store) => cell.waste(store.changes_nothing) is some(:dead)
  }
}

// What the loads see if the stores that are called silent or dead are left out.
spec fn values_read_without_waste(cell: Cell, value: u8, history: [Access]) -> [u8] {
  access = history.first() else return []
  match access {
    :load => [value] + values_read_without_waste(cell.after_load(), value, history[1..])
    :store(store) => {
      after = cell.after_store(store.writer, store.changes_nothing)
      is_wasted =
        cell.waste(store.changes_nothing) is some(:silent) or is_called_dead(after, history[1..])
      values_read_without_waste(after, if is_wasted { value } else { store.value }, history[1..])
    }
  }
}

pub proof fn leaving_out_the_waste_changes_nothing_that_is_read(
  cell: Cell,
  value: u8,
  history: [Access],
) {
  require is_truthful(value, history)

  claim values_read_without_waste(cell, value, history) == values_read(value, history)

  only_a_dead_value_is_missing(cell, value, value, history)
}

// With the waste left out the byte holds `kept`, which is right unless it's about to be
// overwritten.
proof fn only_a_dead_value_is_missing(cell: Cell, value: u8, kept: u8, history: [Access]) {
  require is_truthful(value, history), kept == value or is_called_dead(cell, history)

  claim values_read_without_waste(cell, kept, history) == values_read(value, history)
}

test "a cell holds the largest writer beside its bit" {
  was_read = each(false, true)
  cell = Cell.new(max_writer, was_read)
  expect cell.writer() == max_writer and cell.was_read() == was_read
}

test "the first store to a blank byte isn't waste" { expect blank.waste(each(false, true)) is none }

test "a preset value can be stored silently, but is never dead" {
  expect preset.waste(true) == :silent
  expect preset.waste(false) is none
}

test "of two equal stores with no read between, the first is dead" {
  expect blank.after_store(1, false).waste(true) == :dead
}

test "a silent store stays silent when it's overwritten" {
  saved_again = blank.after_store(1, false).after_load().after_store(2, true)
  expect saved_again.writer() == 2
  expect saved_again.waste(false) is none
  expect saved_again.waste(true) == :silent
}

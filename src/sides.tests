fn text_of(side: Side) -> Text { describe(side, writer => "store {writer}") }

test text_of {
  initial_value => "(initial value)"
  1             => "store 1"
  max_writer    => "store 2147483647"
  end_of_run    => "(end of run)"
}

test writer_of {
  initial_value => none
  1             => 1
  max_writer    => max_writer
  end_of_run    => none
}

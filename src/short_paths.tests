fn first_two_ranges(lines: [Int]) -> Text { lines_text(Set.of(lines), 2) }

test first_two_ranges {
  [7]                   => "7"
  [8, 7, 8]             => "7-8"
  [12, 9, 10, 11, 1000] => "9-12, 1000"
  [1, 3, 5, 7]          => "1, 3 and 2 more"
  [9, 8, 7, 4, 3, 1]    => "1, 3-4 and 3 more"
}

test "the lines that are left out are counted with commas" {
  expect first_two_ranges(List.filled_by(1002, i => 2 * i + 1)) == "1, 3 and 1,000 more"
}

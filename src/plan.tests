import ./cubes { Choices, Growth, Start, chosen, grown_layout, selected_cells }

test "a plan is the pages of the selected cells, sorted and without repeats" (
  start: Start,
  growth: Growth,
  choices: Choices,
) {
  grown = grown_layout(start, growth)
  selected = chosen(grown, choices)
  needed = Set.of(selected_cells(selected).map(cell => grown.address_of(cell) / 511))
  expect pages_to_read(grown, selected) == needed.keys().sorted()
}

test "a thin slice of a huge cube is planned without visiting its other cells" {
  var huge = Layout.new(3)
  for dimension in 0..3 { huge.grow(dimension, 10_000) }
  expect pages_to_read(huge, chosen(huge, [:everything, :single(0), :single(7)]))
    == List.filled_by(10_000, x => (x * 100_000_000 + 7) / 511)
}

test "a cube with an empty dimension has nothing to read" {
  var empty = Layout.new(3)
  empty.grow(0, 4)
  empty.grow(2, 4)
  expect pages_to_read(empty, chosen(empty, [:everything; 3])).is_empty()
}

import ./catalog { Refusal }

fn selected(filter: Filter) -> List<List<Size>> {
  var sample = Catalog.new(["month", "region"])
  sample.grow(0, ["jan", "feb", "mar", "apr"])
  sample.grow(1, ["north", "south"])
  select(sample, filter).wanted.map(members => members.numbers)
}

test "a dimension with no condition is wanted whole" {
  expect selected(Filter {}) == [[0, 1, 2, 3], [0, 1]]
}

test "several labels of one dimension are alternatives, and each counts once" {
  only: List<(Text, Text)> = [
    ("month", "apr"),
    ("region", "south"),
    ("month", "jan"),
    ("month", "apr"),
  ]
  expect selected(Filter { only }) == [[0, 3], [1]]
}

test "a range includes both ends, and goes by the order of growth" {
  expect selected(Filter { from: [("month", "feb")], to: [("month", "mar")] }) == [[1, 2], [0, 1]]
  expect selected(Filter { from: [("month", "feb")], only: [("month", "jan")] }) == [[], [0, 1]]
  expect selected(Filter { from: [("month", "apr")], to: [("month", "feb")] }) fails Refusal {
    message: "the range of month ends before it starts",
  }
}

test "a misspelled name is refused, and doesn't give a total of zero" {
  expect selected(Filter { only: [("mnth", "jan")] }) fails Refusal { .. }
  expect selected(Filter { to: [("month", "may")] }) fails Refusal { .. }
}

// One page for each week.
fn sample(week_count: Int = 2) -> Catalog {
  var catalog = Catalog.new(["week", "region"])
  catalog.grow(1, ["north", "south, far"])
  for week in 0..week_count { catalog.grow(0, ["w{week}"]) }
  catalog
}

fn refusal_of(input: Str) -> Text {
  _ = parse(sample(), :add, input) catch e { return e.message }
  "accepted"
}

fn rows_of(amounts: [Int]) -> List<Row> {
  List.filled_by(amounts.size, at => Row { address: 0, amount: amounts[at], line: at + 2 })
}

test "columns come in any order, and rows are sorted by address" {
  input = "\u{feff}count,region,week\r\n5,north,w1\r\n\r\n-2,\"south, far\",w0\n"
  expect parse(sample(), :add, input).rows
    == [Row { address: 1, amount: -2, line: 4 }, Row { address: 511, amount: 5, line: 2 }]
}

test "the header names every dimension and the count, and nothing else" {
  header = each("", "week,count\n", "week,region,total\n", "week,region,count,plan\n")
  expect refusal_of(header)
    == "the first line has to name the columns week,region,count, in any order"
}

test "a bad row is reported with its line" {
  header = "week,region,count\n"
  expect refusal_of(header + "w0,north,1\nw9,north,1\n") == `line 3: week has no member "w9"`
  expect refusal_of(header + "w0,north\n")
    == "line 2: a row has a different number of cells than the header"
  expect refusal_of(header + "w0,north," + each("", "1.5", " 1", "9223372036854775808") + "\n")
    == "line 2: the count has to be a whole number that fits in 64 bits"
}

test "a batch has to be UTF-8" {
  expect parse(sample(), :add, concat(["week,region,count\n", [0xff], "\n"])) fails Refusal {
    message: "the batch isn't UTF-8",
  }
}

test "runs have just the changed pages, and fit the buffer" {
  weeks = [0, 0, 1, 3] + List.filled_by(70, n => 5 + n)
  input = "week,region,count\n" + weeks.map(week => "w{week},north,1\n").join("")
  expect parse(sample(80), :add, input).runs().map(run => (run.first, run.end))
    == [(0, 2), (3, 4), (5, 69), (69, 75)]
}

test "only a cell's final count has to be in range" {
  most = Int.max_value()
  expect updated_count(:add, 1, rows_of([-5, 4])) == 0
  expect updated_count(:add, most, rows_of([most, -most])) == most
  expect updated_count(:add, 1, rows_of([-2])) fails Refusal { .. }
  expect updated_count(:add, most, rows_of([1])) fails Refusal { .. }
}

test "a cell can only be set once in a batch, and not below zero" {
  expect updated_count(:set, 9, rows_of([4])) == 4
  expect updated_count(:set, 9, rows_of([-1])) fails Refusal { .. }
  expect updated_count(:set, 9, rows_of([4, 4])) fails Refusal {
    message: "line 3: line 2 sets the same cell",
  }
}

import codec

// One page for each week.
pub fn sample(week_count: Int = 2) -> Catalog {
  var catalog = Catalog.new(["week", "region"])
  catalog.grow(1, ["north", "south, far"])
  for week in 0..week_count { catalog.grow(0, ["w{week}"]) }
  catalog
}

fn refusal_of(input: Str) -> Text {
  _ = parse(sample(), :add, input) catch e { return e.message }
  "accepted"
}

fn rows_of(amounts: [Int]) -> List<Row> {
  List.filled_by(amounts.size, at => Row { address: 0, amount: amounts[at], line: at + 2 })
}

test "columns come in any order, and rows are sorted by address" {
  input = "\u{feff}count,region,week\r\n5,north,w1\r\n\r\n-2,\"south, far\",w0\n"
  expect parse(sample(), :add, input).rows
    == [Row { address: 1, amount: -2, line: 4 }, Row { address: 511, amount: 5, line: 2 }]
}

test "the header names every dimension and the count, and nothing else" {
  header = each("", "week,count\n", "week,region,total\n", "week,region,count,plan\n")
  expect refusal_of(header)
    == "the first line has to name the columns week,region,count, in any order"
}

test "a bad row is reported with its line" {
  header = "week,region,count\n"
  expect refusal_of(header + "w0,north,1\nw9,north,1\n") == `line 3: week has no member "w9"`
  expect refusal_of(header + "w0,north\n")
    == "line 2: a row has a different number of cells than the header"
  expect refusal_of(header + "w0,north," + each("", "1.5", " 1", "9223372036854775808") + "\n")
    == "line 2: the count has to be a whole number that fits in 64 bits"
}

test "a batch has to be UTF-8" {
  expect parse(sample(), :add, concat(["week,region,count\n", [0xff], "\n"])) fails Refusal {
    message: "the batch isn't UTF-8",
  }
}

test "runs have just the changed pages, and fit the buffer" {
  weeks = [0, 0, 1, 3] + List.filled_by(70, n => 5 + n)
  input = "week,region,count\n" + weeks.map(week => "w{week},north,1\n").join("")
  expect parse(sample(80), :add, input).runs().map(run => (run.first, run.end))
    == [(0, 2), (3, 4), (5, 69), (69, 75)]
}

test "only a cell's final count has to be in range" {
  most = Int.max_value()
  expect updated_count(:add, 1, rows_of([-5, 4])) == 0
  expect updated_count(:add, most, rows_of([most, -most])) == most
  expect updated_count(:add, 1, rows_of([-2])) fails Refusal { .. }
  expect updated_count(:add, most, rows_of([1])) fails Refusal { .. }
}

test "a cell can only be set once in a batch, and not below zero" {
  expect updated_count(:set, 9, rows_of([4])) == 4
  expect updated_count(:set, 9, rows_of([-1])) fails Refusal { .. }
  expect updated_count(:set, 9, rows_of([4, 4])) fails Refusal {
    message: "line 3: line 2 sets the same cell",
  }
}

type Bit = Int where 0 <= it <= 1
type Amount = Int where -1 <= it <= 2
type Lines = List<(Bit, Amount)> where it.size <= 4

fn batch_of(lines: [(Int, Int)]) -> Batch {
  rows = lines.map(((week, amount)) => "w{week},north,{amount}\n")
  parse(sample(), :add, "week,region,count\n" + rows.join(""))
}

test "batches have the same fingerprint just if they have the same rows" (a: Lines, b: Lines) {
  (first, second) = (a.map(((w, n)) => (Int(w), Int(n))), b.map(((w, n)) => (Int(w), Int(n))))
  fingerprint = batch_of(first).fingerprint()
  expect batch_of(first.reversed()).fingerprint() == fingerprint
  expect (batch_of(second).fingerprint() == fingerprint) == (first.sorted() == second.sorted())
}

test "rows with the same effect aren't the same rows" {
  other: List<(Int, Int)> = each(
    [(0, 4), (1, 1)],
    [(0, 1), (0, 3), (1, 1)],
    [(0, 2), (0, 2), (1, 1), (1, 0)],
    [(0, 2), (0, 2), (1, 1), (1, 5), (1, -5)],
  )
  expect batch_of(other).fingerprint() != batch_of([(0, 2), (0, 2), (1, 1)]).fingerprint()
}

// Records that are already on disk depend on these bytes.
test "a fingerprint is the SHA-256 of little-endian addresses and numbers, in order" {
  expect codec.hex(batch_of([(1, 7), (0, 5), (1, -2)]).fingerprint())
    == "9db162d8302f474bb5237fe9273dae980306d2a1f11f841c0b8a9d4e5868d55c"
}

test "a batch's total is exact beyond 64 bits" {
  (most, least) = (Int.max_value(), Int.min_value())
  expect batch_of([(0, most), (1, most), (1, 2)]).total() == 18446744073709551616
  expect batch_of([(0, least), (1, least)]).total() == -18446744073709551616
}

test "every row of a long batch counts toward its fingerprint" {
  var lines = List.filled_by(600, n => (0, 2 * n))
  fingerprint = batch_of(lines).fingerprint()
  lines[each(0, 255, 256, 599)].1 += 1
  expect batch_of(lines).fingerprint() != fingerprint
}

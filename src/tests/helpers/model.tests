// Compares the whole program with a map from cells to counts, which knows nothing of pages.
import server/scenarios { CommandResult, run_command }
import ./commands { failure, output_of, run_all, was_forgotten }
import ../../cubes { combinations }

const names: List<Text> = ["week", "region", "plan", "handset"]

// For each number of dimensions, enough members in each for the first slab to have two pages.
const first_sizes: List<Int> = [512, 23, 8, 5]

pub type DimensionCount = Int where 1 <= it <= 4
pub type MemberCount = Int where 1 <= it <= 9

// These stand for one of the dimensions and one of its members, however many there are by then.
pub type Dimension = Int where 0 <= it <= 3
pub type Pick = u16

pub type Small = Int where -2 <= it <= 1000

// A large amount is that far from the largest count, so that sums land on both sides of it.
pub type Amount = small(Small) | large(u8) | large_negative(u8)

pub data Row { picks: [Pick; 4], amount: Amount }

pub type Bound = only | from | to
pub data Condition { bound: Bound, dimension: Dimension, pick: Pick }
pub type Conditions = List<Condition> where it.size <= 6

// There are few, so that they're often used again.
pub type LoadId = Int where 0 <= it <= 2

// Each of a load's rows has one of the dimension's members, or else one of a few new labels.
pub type Label = member(Pick) | new(MemberCount)
pub data LoadRow { labels: [Label; 4], amount: Amount }

pub type Step =
  | grow(Dimension, MemberCount)
  | add(List<Row>)
  | set(List<Row>)
  | load(LoadId, List<LoadRow>, growing: [Bool; 4])
  | load_again(earlier: Pick, LoadId, growing: [Bool; 4])
  | forget(LoadId)
  | query(Conditions, by: List<Dimension>)

// A row's labels and its number.
type Line = (List<Text>, Int)

type Model {
  labels: List<List<Text>>,

  // For each member of each dimension, how many extensions came before its own.
  ages: List<List<Int>>,
  extension_count: Int = 0,
  counts: Map<List<Int>, i128> = Map(),

  // Where `locate` first found some of the cells.
  places: Map<List<Int>, Text> = Map(),

  // The rows of each load that's on the list, of each that was forgotten, and of each that was
  // tried.
  loads: Map<LoadId, List<Line>> = Map(),
  forgotten: List<(LoadId, List<Line>)> = [],
  tried: List<List<Line>> = [],
}

fn Amount.value(self) -> Int {
  match self {
    :small(amount) => amount
    :large(less) => Int.max_value() - less
    :large_negative(less) => Int(less) - Int.max_value()
  }
}

// Dimensions share their labels, and neither sort them in the order of growth nor number them
// alike.
fn label(dimension: Int, member: Int) -> Text { "m{member ^ (dimension + 1)}" }

fn Model.labels_of(self, cell: [Int]) -> List<Text> {
  List.filled_by(cell.size, d => @labels[d][cell[d]])
}

fn Model.picked(self, dimension: Int, pick: Pick) -> Int { Int(pick) % @ages[dimension].size }

fn Model.header(self) -> Text { "{names[..@ages.size].join(",")},count\n" }

fn Model.grow(edit self, dimension: Int, count: Int) {
  // It also names the first member, which is passed over if it's there already.
  added = List.filled_by(count, n => label(dimension, @ages[dimension].size + n))
  run_all(["grow c {names[dimension]} {label(dimension, 0)} {added.join(" ")}"])
  @extend(dimension, added)
}

fn Model.extend(edit self, dimension: Int, added: [Text]) {
  @labels[dimension].extend(added)
  @ages[dimension].grow_by(added.size, @extension_count)
  @extension_count += 1
}

fn Model.run_batch(edit self, command: Str, rows: [Row]) {
  var input = @header(), counts = @counts, named = Set<List<Int>>()
  for row in rows {
    cell = List.filled_by(@ages.size, dimension => @picked(dimension, row.picks[dimension]))
    input.add("{@labels_of(cell).join(",")},{row.amount.value()}\n")
    earlier: i128 = if command == "add" { counts.get(cell) else 0 } else { 0 }
    counts[cell] = earlier + row.amount.value()
    named.add(cell)
  }

  is_valid = counts.all((_, count) => 0 <= count <= Int.max_value())
    and (command == "add" or named.size == rows.size)
  expect run_command("{command} c", input: input).exit_code == if is_valid { 0 } else { 1 }
  if is_valid { @counts = counts }
  if named.keys().first() is some(cell) { @locate(cell) }
}

fn Model.lines_of(self, rows: [LoadRow]) -> List<Line> {
  rows.map(row => {
    labels = List.filled_by(@ages.size, d => match row.labels[d] {
      :member(pick) => @labels[d][@picked(d, pick)]
      :new(number) => "n{number * 3}"
    })

    (labels, row.amount.value())
  })
}

fn total_of(lines: [Line]) -> i128 { lines.sum(((_, amount)) => i128(amount)) }

fn Model.load(edit self, id: LoadId, lines: [Line], growing: [Bool]) {
  var command = "load c id{id}"
  for d in reverse 0..@ages.size {
    if growing[d] { command.add(" --grow {names[d]}") }
  }

  rows = lines.map(((labels, amount)) => "{labels.join(",")},{amount}\n")
  outcome = run_command(command, input: @header() + rows.join(""))
  @tried.push(copy lines)

  var after = copy self, output = "", is_valid = not lines.is_empty()
  for d, known in @labels {
    added = Set.of(lines.map(((labels, _)) => labels[d])).difference(Set.of(known)).keys().sorted()
    if added.is_empty() { continue }
    if not growing[d] { is_valid = false }
    after.extend(d, added)
    for label in added { output.add("new {names[d]}: {label}\n") }
  }

  for (labels, amount) in lines {
    cell = List.filled_by(labels.size, d => after.labels[d].find(labels[d]) else never)
    after.counts.get_or_insert(cell, 0) += amount
  }

  summary = "id{id}: {lines.size.with_noun("row")}, total {total_of(lines)}\n"
  if is_valid and @loads.get(id) is some(earlier) {
    expect outcome
      == if earlier.sorted() == lines.sorted() {
        CommandResult { stdout: "already loaded {summary}" }
      } else {
        failure(1, "\"id{id}\" was already loaded with other rows")
      }
  } else if @forgotten.has((id, lines.sorted())) {
    expect outcome == was_forgotten("id{id}")
  } else if is_valid and after.counts.all((_, count) => 0 <= count <= Int.max_value()) {
    expect outcome == CommandResult { stdout: "{output}loaded {summary}" }
    after.loads[id] = copy lines
    self = after
  } else {
    expect outcome.exit_code == 1 and outcome.stdout == ""
  }
}

fn Model.forget(edit self, id: LoadId) {
  outcome = run_command("forget c id{id}")
  if @loads.get(id) is some(lines) {
    expect outcome == CommandResult {}
    @forgotten.push((id, lines.sorted()))
    @loads.retain((other, _) => other != id)
  } else {
    expect outcome == failure(1, "\"id{id}\" isn't on the list of loads")
  }
}

fn Model.locate(edit self, cell: List<Int>) {
  output = output_of("locate c {@labels_of(cell).join(" ")}")
  (place, count) = output.cut(':')
  expect count == " {@counts.get(cell) else 0}\n"

  _ = @places.get_or_insert(cell, place)
  expect @places.all((other, its_place) => (other == cell) == (its_place == place))
}

// The members of a dimension that the conditions of one kind name.
fn Model.named(self, conditions: [Condition], bound: Bound, dimension: Int) -> List<Int> {
  conditions
    .filter(condition => condition.bound == bound and condition.dimension % @ages.size == dimension)
    .map(condition => @picked(dimension, condition.pick))
}

// Each of the model's labels is a letter and a number, and no two are tied.
fn Model.is_before(self, dimension: Int, a: Int, b: Int) -> Bool {
  (left, right) = (@labels[dimension][a], @labels[dimension][b])
  if left[0] != right[0] { return a < b }
  (left.bytes[1..].to_int() else never) < (right.bytes[1..].to_int() else never)
}

fn Model.query(self, conditions: [Condition], by: [Dimension]) {
  var options = "", wanted = List<List<Int>>(), is_backward = false
  for d, ages in @ages {
    only = @named(conditions, :only, d)
    from = @named(conditions, :from, d)
    to = @named(conditions, :to, d)
    for member in only { options.add(" --where {names[d]}={@labels[d][member]}") }
    for member in from { options.add(" --from {names[d]}={@labels[d][member]}") }
    for member in to { options.add(" --to {names[d]}={@labels[d][member]}") }

    if from.any(first => to.any(last => @is_before(d, last, first))) { is_backward = true }
    wanted.push(List.filled_by(ages.size, member => member).filter(member => {
      (only.is_empty() or only.has(member))
        and from.all(first => not @is_before(d, member, first))
        and to.all(last => not @is_before(d, last, member))
    }))
  }

  if is_backward {
    for command in ["total", "slice", "plan"] {
      outcome = run_command("{command} c{options}")
      expect outcome.exit_code == 1 and outcome.stdout == ""
    }
  } else {
    @check_answers(options, wanted, Set.of(by.map(d => d % @ages.size)).keys())
  }
}

fn Model.check_answers(self, options: Str, wanted: [List<Int>], by: [Int]) {
  // Cells are in the order that they came to exist, and those of one extension in row-major order.
  cells = @counts.keys()
    .filter(cell => @counts[cell] > 0 and every d, member in cell { wanted[d].has(member) })
    .sorted()
    .sorted_by(cell => List.filled_by(cell.size, d => @ages[d][cell[d]]).max() else 0)

  rows = cells.map(cell => "{@labels_of(cell).join(",")},{@counts[cell]}\n")
  expect output_of("slice c{options}") == @header() + rows.join("")
  expect output_of("total c{options}") == "{cells.sum(cell => @counts[cell])}\n"
  if by.is_empty() { return }

  var subtotals = "{by.map(d => names[d]).join(",")},count\n"
  if wanted.all(members => not members.is_empty()) {
    for group in combinations(by.map(d => wanted[d])) {
      sum = cells.filter(cell => by.map(d => cell[d]) == group).sum(cell => @counts[cell])
      subtotals.add("{List.filled_by(by.size, n => @labels[by[n]][group[n]]).join(",")},{sum}\n")
    }
  }

  expect output_of("total c{options}{by.map(d => " --by {names[d]}").join("")}") == subtotals
}

// Takes each step in both the program and the model.
pub fn check_steps(dimension_count: DimensionCount, steps: [Step]) {
  var model = Model {
    labels: List.filled(dimension_count, List<Text>()),
    ages: List.filled(dimension_count, List<Int>()),
  }

  run_all(["create c {names[..dimension_count].join(" ")}"])
  for dimension in 0..dimension_count { model.grow(dimension, first_sizes[dimension_count - 1]) }

  for step in steps {
    match step {
      :grow(dimension, count) => model.grow(dimension % dimension_count, count)
      :add(rows) => model.run_batch("add", rows)
      :set(rows) => model.run_batch("set", rows)
      :load(id, rows, growing) => model.load(id, model.lines_of(rows), growing)
      :load_again(earlier, id, growing) => if not model.tried.is_empty() {
        model.load(id, model.tried[Int(earlier) % model.tried.size].reversed(), growing)
      }
      :forget(id) => model.forget(id)
      :query(conditions, by) => model.query(conditions, by)
    }
  }

  model.query([], [0])
  loads = model.loads.map((id, lines) => "id{id},{lines.size},{total_of(lines)}\n")
  expect output_of("loads c") == "id,rows,total\n" + loads.join("")
  for d, labels in model.labels {
    expect output_of("members c {names[d]}") == labels.join("\n") + "\n"
  }

  for cell in model.places.keys() { model.locate(cell) }
}

fn picks_of(cell: [Pick]) -> [Pick; 4] {
  var picks = [Pick(0); 4]
  for dimension, pick in cell { picks[dimension] = pick }
  picks
}

// A batch that gives every cell of the first slab a different count, some of them large, so that a
// query can't pass by finding only zeros.
pub fn fill(dimension_count: DimensionCount) -> Step {
  members = List.filled_by(first_sizes[dimension_count - 1], member => Pick(member))
  cells = combinations(List.filled(dimension_count, members))
  :set(List.filled_by(cells.size, n => Row {
    picks: picks_of(cells[n]),
    amount: if n % 3 == 0 { :large(u8(n / 3)) } else { :small(n) },
  }))
}

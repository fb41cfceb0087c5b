// Compares the whole program with a map from cells to counts, which knows nothing of pages.
import server/scenarios { run_command }
import ./commands { output_of, run_all }
import ./cubes { combinations }

const names: List<Text> = ["week", "region", "plan", "handset"]

// For each number of dimensions, enough members in each for the first slab to have two pages.
const first_sizes: List<Int> = [512, 23, 8, 5]

pub type DimensionCount = Int where 1 <= it <= 4
pub type MemberCount = Int where 1 <= it <= 9

// These stand for one of the dimensions and one of its members, however many there are by then.
pub type Dimension = Int where 0 <= it <= 3
pub type Pick = u16

pub type Small = Int where -2 <= it <= 1000

// A large amount is that far from the largest count, so that sums land on both sides of it.
pub type Amount = small(Small) | large(u8) | large_negative(u8)

pub data Row { picks: [Pick; 4], amount: Amount }

pub type Bound = only | from | to
pub data Condition { bound: Bound, dimension: Dimension, pick: Pick }
pub type Conditions = List<Condition> where it.size <= 6

pub type Step =
  | grow(Dimension, MemberCount)
  | add(List<Row>)
  | set(List<Row>)
  | query(Conditions, by: List<Dimension>)

type Model {
  // For each member of each dimension, how many extensions came before its own.
  ages: List<List<Int>>,
  extension_count: Int = 0,
  counts: Map<List<Int>, i128> = Map(),

  // Where `locate` first found some of the cells.
  places: Map<List<Int>, Text> = Map(),
}

fn Amount.value(self) -> Int {
  match self {
    :small(amount) => amount
    :large(less) => Int.max_value() - less
    :large_negative(less) => Int(less) - Int.max_value()
  }
}

// Dimensions share their labels, and neither sort them in the order of growth nor number them
// alike.
fn label(dimension: Int, member: Int) -> Text { "m{member ^ (dimension + 1)}" }

fn labels(cell: [Int]) -> List<Text> { List.filled_by(cell.size, d => label(d, cell[d])) }

fn Model.picked(self, dimension: Int, pick: Pick) -> Int { Int(pick) % @ages[dimension].size }

fn Model.header(self) -> Text { "{names[..@ages.size].join(",")},count\n" }

fn Model.grow(edit self, dimension: Int, count: Int) {
  // It also names the first member, which is passed over if it's there already.
  members = [0] + List.filled_by(count, n => @ages[dimension].size + n)
  run_all(["grow c {names[dimension]} {members.map(member => label(dimension, member)).join(" ")}"])
  @ages[dimension].grow_by(count, @extension_count)
  @extension_count += 1
}

fn Model.run_batch(edit self, command: Str, rows: [Row]) {
  var input = @header(), counts = @counts, named = Set<List<Int>>()
  for row in rows {
    cell = List.filled_by(@ages.size, dimension => @picked(dimension, row.picks[dimension]))
    input.add("{labels(cell).join(",")},{row.amount.value()}\n")
    earlier: i128 = if command == "add" { counts.get(cell) else 0 } else { 0 }
    counts[cell] = earlier + row.amount.value()
    named.add(cell)
  }

  is_valid = counts.all((_, count) => 0 <= count <= Int.max_value())
    and (command == "add" or named.size == rows.size)
  expect run_command("{command} c", input: input).exit_code == if is_valid { 0 } else { 1 }
  if is_valid { @counts = counts }
  if named.keys().first() is some(cell) { @locate(cell) }
}

fn Model.locate(edit self, cell: List<Int>) {
  output = output_of("locate c {labels(cell).join(" ")}")
  (place, count) = output.cut(':')
  expect count == " {@counts.get(cell) else 0}\n"

  _ = @places.get_or_insert(cell, place)
  expect @places.all((other, its_place) => (other == cell) == (its_place == place))
}

// The members of a dimension that the conditions of one kind name.
fn Model.named(self, conditions: [Condition], bound: Bound, dimension: Int) -> List<Int> {
  conditions
    .filter(condition => condition.bound == bound and condition.dimension % @ages.size == dimension)
    .map(condition => @picked(dimension, condition.pick))
}

fn Model.query(self, conditions: [Condition], by: [Dimension]) {
  var options = "", wanted = List<List<Int>>(), is_backward = false
  for d, ages in @ages {
    only = @named(conditions, :only, d)
    from = @named(conditions, :from, d)
    to = @named(conditions, :to, d)
    for member in only { options.add(" --where {names[d]}={label(d, member)}") }
    for member in from { options.add(" --from {names[d]}={label(d, member)}") }
    for member in to { options.add(" --to {names[d]}={label(d, member)}") }

    if from.any(first => to.any(last => last < first)) { is_backward = true }
    wanted.push(List.filled_by(ages.size, member => member).filter(member => {
      (only.is_empty() or only.has(member))
        and from.all(first => first <= member)
        and to.all(last => member <= last)
    }))
  }

  if is_backward {
    for command in ["total", "slice", "plan"] {
      outcome = run_command("{command} c{options}")
      expect outcome.exit_code == 1 and outcome.stdout == ""
    }
  } else {
    @check_answers(options, wanted, Set.of(by.map(d => d % @ages.size)).keys())
  }
}

fn Model.check_answers(self, options: Str, wanted: [List<Int>], by: [Int]) {
  // Cells are in the order that they came to exist, and those of one extension in row-major order.
  cells = @counts.keys()
    .filter(cell => @counts[cell] > 0 and every d, member in cell { wanted[d].has(member) })
    .sorted()
    .sorted_by(cell => List.filled_by(cell.size, d => @ages[d][cell[d]]).max() else 0)

  rows = cells.map(cell => "{labels(cell).join(",")},{@counts[cell]}\n")
  expect output_of("slice c{options}") == @header() + rows.join("")
  expect output_of("total c{options}") == "{cells.sum(cell => @counts[cell])}\n"
  if by.is_empty() { return }

  var subtotals = "{by.map(d => names[d]).join(",")},count\n"
  if wanted.all(members => not members.is_empty()) {
    for group in combinations(by.map(d => wanted[d])) {
      sum = cells.filter(cell => by.map(d => cell[d]) == group).sum(cell => @counts[cell])
      subtotals.add("{List.filled_by(by.size, n => label(by[n], group[n])).join(",")},{sum}\n")
    }
  }

  expect output_of("total c{options}{by.map(d => " --by {names[d]}").join("")}") == subtotals
}

// Takes each step in both the program and the model.
pub fn check_steps(dimension_count: DimensionCount, steps: [Step]) {
  var model = Model { ages: List.filled(dimension_count, List<Int>()) }
  run_all(["create c {names[..dimension_count].join(" ")}"])
  for dimension in 0..dimension_count { model.grow(dimension, first_sizes[dimension_count - 1]) }

  for step in steps {
    match step {
      :grow(dimension, count) => model.grow(dimension % dimension_count, count)
      :add(rows) => model.run_batch("add", rows)
      :set(rows) => model.run_batch("set", rows)
      :query(conditions, by) => model.query(conditions, by)
    }
  }

  model.query([], [0])
  for cell in model.places.keys() { model.locate(cell) }
}

fn picks_of(cell: [Pick]) -> [Pick; 4] {
  var picks = [Pick(0); 4]
  for dimension, pick in cell { picks[dimension] = pick }
  picks
}

// A batch that gives every cell of the first slab a different count, some of them large, so that a
// query can't pass by finding only zeros.
pub fn fill(dimension_count: DimensionCount) -> Step {
  members = List.filled_by(first_sizes[dimension_count - 1], member => Pick(member))
  cells = combinations(List.filled(dimension_count, members))
  :set(List.filled_by(cells.size, n => Row {
    picks: picks_of(cells[n]),
    amount: if n % 3 == 0 { :large(u8(n / 3)) } else { :small(n) },
  }))
}

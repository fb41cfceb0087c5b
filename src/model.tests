// Compares the whole program with a map from labels to counts, which knows nothing of pages.
import server/scenarios { run_command }
import ./commands { output_of, run_all }

const names: List<Text> = ["week", "region", "plan"]

pub type Dimension = Int where 0 <= it <= 2
pub type MemberCount = Int where 1 <= it <= 9
pub type Amount = Int where -2 <= it <= 1000

// A pick stands for one of a dimension's members, however many it has by then.
pub data Row { picks: [u8; 3], amount: Amount }

pub type Step =
  | grow(Dimension, MemberCount)
  | add(List<Row>)
  | set(List<Row>)
  | query(only: List<(Dimension, u8)>, by: Dimension)

pub type Model { sizes: List<Int> = [0, 0, 0], counts: Map<List<Text>, Int> = Map() }

fn label(dimension: Int, member: Int) -> Text { "{names[dimension]}{member}" }

fn Model.picked(self, dimension: Int, pick: u8) -> Text {
  label(dimension, Int(pick) % @sizes[dimension])
}

fn Model.grow(edit self, dimension: Int, count: Int) {
  labels = List.filled_by(count, n => label(dimension, @sizes[dimension] + n))
  run_all(["grow c {names[dimension]} {labels.join(" ")}"])
  @sizes[dimension] += count
}

fn Model.run_batch(edit self, command: Str, rows: [Row]) {
  var input = "week,region,plan,count\n", counts = @counts, named = Set<List<Text>>()
  for row in rows {
    cell = List.filled_by(3, dimension => @picked(dimension, row.picks[dimension]))
    input.add("{cell.join(",")},{row.amount}\n")
    counts[cell] = row.amount + if command == "add" { counts.get(cell) else 0 } else { 0 }
    named.add(cell)
  }

  is_valid = counts.all((_, count) => count >= 0) and (command == "add" or named.size == rows.size)
  expect run_command("{command} c", input: input).exit_code == if is_valid { 0 } else { 1 }
  if is_valid { @counts = counts }
}

fn Model.query(self, only: [(Dimension, u8)], by: Int) {
  var options = "", wanted = List.filled(3, List<Text>())
  for (dimension, pick) in only {
    options.add(" --where {names[dimension]}={@picked(dimension, pick)}")
    wanted[dimension].push(@picked(dimension, pick))
  }

  var rows = List<Text>(), sums = Map<Text, Int>()
  for cell, count in @counts {
    if count > 0 and [0, 1, 2].all(d => wanted[d].is_empty() or wanted[d].has(cell[d])) {
      rows.push("{cell.join(",")},{count}")
      sums.get_or_insert(cell[by], 0) += count
    }
  }

  var subtotals = "{names[by]},count\n"
  for member in List.filled_by(@sizes[by], n => label(by, n)) {
    if wanted[by].is_empty() or wanted[by].has(member) {
      subtotals.add("{member},{sums.get(member) else 0}\n")
    }
  }

  expect output_of("total c{options}") == "{sums.values().sum()}\n"
  expect output_of("total c{options} --by {names[by]}") == subtotals
  expect output_of("slice c{options}").lines()[1..].map(line => "{line}").sorted() == rows.sorted()
}

// Takes each step in both the program and the model, on a cube whose first slab has two pages.
pub fn check_steps(steps: [Step]) {
  var model = Model {}
  run_all(["create c week region plan"])
  for dimension in 0..3 { model.grow(dimension, 8) }

  for step in steps {
    match step {
      :grow(dimension, count) => model.grow(dimension, count)
      :add(rows) => model.run_batch("add", rows)
      :set(rows) => model.run_batch("set", rows)
      :query(only, by) => model.query(only, by)
    }
  }

  model.query([], 0)
}

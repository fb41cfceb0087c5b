// What the commands print. The scans for a slice and a total are in slices.stet and totals.stet.
import csv
import io
import ./catalog { Catalog, Dimension, count_column, refuse }
import ./cell_file { Pages, Run }
import ./layout { page_of, slot_of }
import ./plan
import ./record { Record }
import ./scan { Scan, is_next_read }
import ./selection { Filter, Members }
import ./slices { KeptCell }
import ./store { Cube, Receipt }
import ./totals { Subtotals }

// The size of each dimension, and then each extension with its pages.
pub fn summary(catalog: Catalog) -> Text {
  var text = ""
  for dimension in catalog.dimensions {
    text.add("{dimension.name}: {dimension.labels.size.with_noun("member", "members")}\n")
  }

  for number, slab in catalog.layout.slabs {
    name = catalog.dimensions[slab.dimension].name
    added = slab.spans[slab.dimension].size
    text.add("slab {number}: {name} +{added}, {page_range(slab.first_page, slab.end_page)}\n")
  }

  text
}

fn page_range(first: Int, end: Int) -> Text {
  match end - first {
    0 => "no pages"
    1 => "page {first}"
    else => "pages {first}-{end - 1}"
  }
}

pub fn members(catalog: Catalog, dimension: Str) -> Text {
  catalog.dimensions[catalog.dimension_named(dimension)].labels.map(label => "{label}\n").join("")
}

pub fn location(cube: Cube, labels: [Text]) -> Text {
  cell = cube.catalog.cell_named(labels)
  slab = cube.catalog.layout.slab_of(cell)
  address = cube.catalog.layout.address_of(cell)
  page = page_of(address)

  var pages = Pages.new()
  pages.read(cube.cells, Run { first: page, end: page + 1 })
  "slab {slab}, page {page}, slot {slot_of(address)}: {pages.count_at(address)}\n"
}

// One line for each read that the query would make.
pub fn planned_pages(catalog: Catalog, filter: Filter) -> Text {
  pages = plan.pages_to_read(catalog.layout, selection.select(catalog, filter))
  var text = ""
  for run in cell_file.runs_of(pages) { text.add("{page_range(run.first, run.end)}\n") }
  text + "{pages.size} of {catalog.layout.page_count.with_noun("page", "pages")}\n"
}

fn csv_line(cells: [Text]) -> Text {
  var line = ""
  csv.add_exact_row(edit line, cells, ',', line_ending: :lf)
  line
}

pub fn receipt(done: Receipt) -> Text {
  var text = ""
  for slab in done.catalog.layout.slabs[done.first_new_slab..] {
    name = done.catalog.dimensions[slab.dimension].name
    for label in done.catalog.labels_added_by(slab) { text.add("new {name}: {label}\n") }
  }

  load = done.load
  outcome = if done.is_repeat { "already loaded" } else { "loaded" }
  noun = if load.row_count == 1 { "row" } else { "rows" }
  text + "{outcome} {load.id}: {load.row_count} {noun}, total {load.total}\n"
}

pub fn loads(record: Record) -> Text {
  var text = "id,rows,total\n"
  for load in record.listed() {
    text.add(csv_line([load.id, "{load.row_count}", "{load.total}"]))
  }

  text
}

// Each wanted member's label as CSV, with the comma that follows it.
fn csv_labels(dimension: Dimension, wanted: Members) -> List<Text> {
  wanted.numbers.map(member => "{csv_line([dimension.labels[member], ""]).trim_suffix("\n")}")
}

// Whether a read is only of pages that the filter's cells are on, after all those read so far.
spec fn is_needed_next(cube: Cube, filter: Filter, at: Int, size: Int) -> Bool {
  any selection.select(catalog, asked) returned selected {
    catalog.layout == cube.catalog.layout
      and asked == filter
      and is_next_read(cube.catalog.layout, selected, at, size)
  }
}

// The selected cells that aren't zero, with the dimensions' names and the wanted members' labels.
pub type Slice { names: List<Text>, labels: List<List<Text>>, cells: List<KeptCell> }

pub fn slice(cube: Cube, filter: Filter) -> Slice {
  claim never uses files except [io.File.read_at]
  claim before io.File.read_at(_, at, into) { is_needed_next(cube, filter, at, into.size) }

  // It doesn't stop before the last selected cell.
  claim if succeeds { last Scan.advance returned false }

  selected = selection.select(cube.catalog, filter)
  labels = List.filled_by(selected.wanted.size, dimension => {
    csv_labels(cube.catalog.dimensions[dimension], selected.wanted[dimension])
  })

  Slice { names: cube.catalog.names(), labels, cells: slices.nonzero_cells(cube, selected) }
}

// Prints CSV that a batch accepts.
pub fn Slice.print(self, print: fn([u8]) fails io.Error) {
  print(csv_line(@names + [count_column]))
  var line = ""
  leading = @labels[..@labels.size - 1]
  last = @labels[@labels.size - 1]

  // Neighbors mostly differ only in their last label, so `line` keeps the others for as long as the
  // positions are from `first` up to `end`.
  var first = 0, end = 0, leading_size = 0, ranks = List.filled(leading.size, 0)
  for cell in @cells {
    if not (first <= cell.position < end) {
      var rest = cell.position / last.size
      first = rest * last.size
      end = first + last.size
      for dimension, wanted in reverse leading {
        ranks[dimension] = rest % wanted.size
        rest /= wanted.size
      }

      line.clear()
      for dimension, wanted in leading { line.add(wanted[ranks[dimension]]) }
      leading_size = line.size
    }

    line.truncate(leading_size)
    line.add(last[cell.position - first])
    line.add_int(cell.count)
    line.push('\n')
    print(line)
  }
}

// Subtotals, with the names of the dimensions that they're grouped by and those members' labels.
pub type Total { by: List<Text>, labels: List<List<Text>>, subtotals: Subtotals }

pub fn total(cube: Cube, filter: Filter, by: [Text]) -> Total {
  claim never uses files except [io.File.read_at]
  claim before io.File.read_at(_, at, into) { is_needed_next(cube, filter, at, into.size) }

  if Set.of(by).size < by.size { fail refuse("a dimension can only be grouped by once") }

  dimensions = by.map(name => cube.catalog.dimension_named(name))
  selected = selection.select(cube.catalog, filter)
  labels = dimensions.map(at => csv_labels(cube.catalog.dimensions[at], selected.wanted[at]))
  Total { by, labels, subtotals: totals.add_up(cube, selected, dimensions) }
}

// Prints one number, or CSV with a subtotal for each combination of the members of `by`.
pub fn Total.print(self, print: fn([u8]) fails io.Error) {
  if @by.is_empty() { return print("{@subtotals.sums.sum()}\n") }

  print(csv_line(@by + [count_column]))
  var line = ""
  for group, sum in @subtotals.sums {
    line.clear()
    for nth in 0..@by.size { line.add(@labels[nth][@subtotals.rank(group, nth)]) }
    line.add("{sum}\n")
    print(line)
  }
}

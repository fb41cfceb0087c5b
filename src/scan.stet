// Carries out a plan: reads its pages in order, and visits the selected cells on them.
import io
import ./cell_file { Count, Pages, Run }
import ./layout { Layout, Slab, page_of }
import ./plan
import ./selection { Members, Selection }

// Selected cells that differ in only one dimension, where they have consecutive wanted members.
// `ranks` is the first cell, given as the rank of each of its members among the wanted ones.
pub data Row { ranks: [Size], along: Size, counts: [Count] }

// The rank of the nth cell's member in a dimension.
pub fn Row.rank(self, nth: Size, dimension: Size) -> Size {
  @ranks[dimension] + if dimension == @along { nth } else { 0 }
}

// Only moves forward through the plan, so it can't read a page twice.
type PlanReader { runs: List<Run>, next_run: Size = 0, pages: Pages = Pages.new() }

fn PlanReader.advance_to(edit self, cells: io.File, address: Int) {
  if page_of(address) >= @pages.end() {
    @pages.read(cells, @runs[@next_run])
    @next_run += 1
  }
}

fn PlanReader.copy_adjacent(edit self, cells: io.File, start: Int, edit counts: [Count]) {
  var done = 0
  while done < counts.size {
    @advance_to(cells, start + done)
    done += @pages.copy_counts(start + done, edit counts[done..])
  }
}

// The wanted members of one dimension that a slab covers, by their ranks among the wanted ones.
data Axis { first: Size, end: Size }

// Moves the ranks before `inner` on to the next row, like an odometer. Returns false after the
// last.
fn next_row(edit ranks: [Size], axes: [Axis], inner: Size) -> Bool {
  for dimension in reverse 0..inner {
    ranks[dimension] += 1
    if ranks[dimension] < axes[dimension].end { return true }
    ranks[dimension] = axes[dimension].first
  }

  false
}

fn scan_slab<E>(
  slab: Slab,
  wanted: [Members],
  cells: io.File,
  edit reader: PlanReader,
  visit: fn(Row) fails E,
) {
  axes = List.filled_by(wanted.size, dimension => {
    span = slab.spans[dimension]
    members = wanted[dimension]
    Axis { first: members.rank(span.first), end: members.rank(span.first + span.size) }
  })

  if axes.any(axis => axis.first == axis.end) { return }

  // A row runs along the last dimension that has a choice of members. Its cells are `stride` apart
  // for each member between them, so only the first one's address has to be calculated in full.
  inner = axes.find_last_where(axis => axis.end - axis.first > 1) else 0
  row = wanted[inner].numbers[axes[inner].first..axes[inner].end]
  var stride = 1
  for span in slab.spans[inner + 1..] { stride *= span.size }
  is_adjacent = (row[row.size - 1] - row[0]) * stride == row.size - 1

  var ranks = axes.map(axis => axis.first), cell = List.filled(wanted.size, Size(0))
  var counts = List.filled(row.size, Count(0))
  loop {
    for dimension, rank in ranks { cell[dimension] = wanted[dimension].numbers[rank] }
    start = slab.address_of(cell)
    if is_adjacent {
      reader.copy_adjacent(cells, start, edit counts)
    } else {
      for nth, member in row {
        address = start + (member - row[0]) * stride
        reader.advance_to(cells, address)
        counts[nth] = reader.pages.count_at(address)
      }
    }

    visit(Row { ranks, along: inner, counts })

    if not next_row(edit ranks, axes, inner) { return }
  }
}

// Visits each selected cell once, in the order of their addresses.
pub fn each_row<E>(layout: Layout, cells: io.File, selection: Selection, visit: fn(Row) fails E) {
  var reader = PlanReader { runs: cell_file.runs_of(plan.pages_to_read(layout, selection)) }
  for slab in layout.slabs { scan_slab(slab, selection.wanted, cells, edit reader, visit) }
}

// Carries out a plan: reads its pages in order, and gives the selected cells on them.
import io
import ./cell_file { Count, Pages, Run }
import ./layout { Layout, page_of }
import ./plan
import ./rows { Addresses, Rows }
import ./selection { Selection }

// Selected cells that differ in only one dimension, where they have consecutive wanted members.
// `ranks` is the first cell, given as the rank of each of its members among the wanted ones.
pub data Row { ranks: [Size], along: Size, counts: [Count] }

// The rank of the nth cell's member in a dimension.
pub fn Row.rank(self, nth: Size, dimension: Size) -> Size {
  @ranks[dimension] + if dimension == @along { nth } else { 0 }
}

// Only moves forward through the plan, so it can't read a page twice.
type PlanReader { runs: List<Run>, next_run: Size = 0, pages: Pages = Pages.new() }

fn PlanReader.advance_to(edit self, cells: io.File, address: Int) {
  if page_of(address) >= @pages.end() {
    @pages.read(cells, @runs[@next_run])
    @next_run += 1
  }
}

fn PlanReader.copy_adjacent(edit self, cells: io.File, start: Int, edit counts: [Count]) {
  var done = 0
  while done < counts.size {
    @advance_to(cells, start + done)
    done += @pages.copy_counts(start + done, edit counts[done..])
  }
}

fn PlanReader.copy_row(edit self, cells: io.File, row: Addresses, edit counts: List<Count>) {
  counts.truncate(row.members.size)
  counts.grow_to(row.members.size, 0)
  if row.are_adjacent() { return @copy_adjacent(cells, row.start, edit counts) }

  for nth in 0..counts.size {
    address = row.at(nth)
    @advance_to(cells, address)
    counts[nth] = @pages.count_at(address)
  }
}

// Goes through the rows of each slab in turn.
type Walk {
  layout: read Layout,
  selection: read Selection,
  next_slab: Size = 0,
  rows: Rows? = none,
}

fn Walk.advance(edit self) {
  if edit @rows is some(rows) and rows.advance() { return }

  @rows = none
  while @rows is none and @next_slab < @layout.slabs.size {
    @rows = Rows.of(@layout.slabs[@next_slab], @selection)
    @next_slab += 1
  }
}

// Gives each selected cell once, in the order of their addresses.
pub type Scan { walk: Walk, reader: PlanReader, counts: List<Count> = [] }

pub fn Scan.new(layout: Layout, selection: Selection) -> Scan {
  runs = cell_file.runs_of(plan.pages_to_read(layout, selection))
  Scan { walk: Walk { layout, selection }, reader: PlanReader { runs } }
}

// Moves on to the next row and reads it, or returns false if there are no more.
pub fn Scan.advance(edit self, cells: io.File) -> Bool {
  @walk.advance()
  rows = @walk.rows else return false
  @reader.copy_row(cells, rows.addresses(), edit @counts)
  true
}

// The row that `advance` has just read.
pub fn Scan.row(self) -> Row {
  rows = @walk.rows else panic("the scan is at a row")
  Row { ranks: rows.ranks, along: rows.along, counts: @counts }
}

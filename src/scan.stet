// Carries out a plan: reads its pages in order, and gives the selected cells on them.
import io
import ./address_order { cells_before, cells_in_order }
import ./cell_file { Count, Pages, Run, are_orderly, page_size, stored_count }
import ./layout { Layout, page_of }
import ./plan
import ./stretches { Addresses, Stretches, stretch_is_listed }
import ./selection { Selection }

// Selected cells that differ in only one dimension, where they have consecutive wanted members.
// `ranks` is the first cell, given as the rank of each of its members among the wanted ones.
pub data Stretch { ranks: [Size], along: Size, counts: [Count] }

// The rank of the nth cell's member in a dimension.
pub fn Stretch.rank(self, nth: Size, dimension: Size) -> Size {
  @ranks[dimension] + if dimension == @along { nth } else { 0 }
}

// Only moves forward through the plan, so it can't read a page twice.
type PlanReader { runs: List<Run>, next_run: Size = 0, pages: Pages = Pages.new() }
  claim are_orderly(@runs) and @next_run <= @runs.size

// The offset in the file at which its latest read ended.
spec fn PlanReader.read_to(self) -> Int {
  if @runs.get(@next_run - 1) is some(run) { run.end * page_size } else { 0 }
}

// Whether all of the reads so far have ended by this offset.
pub spec fn has_read_only_before(end: Int) -> Bool {
  every io.File.read_at(_, at, into) returned _ { at + into.size <= end }
}

// Whether a read is of one of the runs that are left, and comes after all the others so far.
spec fn PlanReader.may_read(self, at: Int, size: Int) -> Bool {
  at >= @read_to() and has_read_only_before(at) and any run in @runs {
    at == run.first * page_size and at + size == run.end * page_size
  }
}

// Whether it has only moved forward since it was `earlier`, and is past all of the reads so far.
spec fn PlanReader.has_come_from(self, earlier: PlanReader) -> Bool {
  @runs == earlier.runs and @read_to() >= earlier.read_to() and has_read_only_before(@read_to())
}

fn PlanReader.advance_to(edit self, cells: io.File, address: Int) {
  claim before io.File.read_at(_, at, into) { (old self).may_read(at, into.size) }
  claim if succeeds { @has_come_from(old self) }

  if page_of(address) >= @pages.end() {
    @pages.read(cells, @runs[@next_run])
    @next_run += 1
  }
}

fn PlanReader.copy_adjacent(edit self, cells: io.File, start: Int, edit counts: [Count]) {
  claim before io.File.read_at(_, at, into) { (old self).may_read(at, into.size) }
  claim if succeeds { @has_come_from(old self) }
  claim every contents: List<u8> {
    if succeeds and io.holds(cells.name, contents) and (old @pages).agree_with(contents) {
      @pages.agree_with(contents)
        and every nth, count in counts { count == stored_count(contents, start + nth) }
    }
  }

  var done = 0
  while done < counts.size {
    invariant 0 <= done <= counts.size and @has_come_from(old self)

    @advance_to(cells, start + done)
    done += @pages.copy_counts(start + done, edit counts[done..])
  }
}

fn PlanReader.copy_stretch(
  edit self,
  cells: io.File,
  stretch: Addresses,
  edit counts: List<Count>,
) {
  claim before io.File.read_at(_, at, into) { (old self).may_read(at, into.size) }
  claim if succeeds { @has_come_from(old self) }
  claim counts.size == stretch.members.size
  claim every contents: List<u8> {
    if succeeds and io.holds(cells.name, contents) and (old @pages).agree_with(contents) {
      @pages.agree_with(contents)
        and every nth, count in counts { count == stored_count(contents, stretch.exact(nth)) }
    }
  }

  if counts.size != stretch.members.size { counts = List.filled(stretch.members.size, 0) }
  if stretch.are_adjacent { return @copy_adjacent(cells, stretch.start, edit counts) }

  for nth in 0..counts.size {
    address = stretch.at(nth)
    @advance_to(cells, address)
    counts[nth] = @pages.count_at(address)
  }
}

// Goes through the stretches of each slab in turn.
type Walk {
  layout: read Layout,
  selection: read Selection,
  next_slab: Size = 0,
  stretches: Stretches? = none,
}
  claim @selection.wanted.size == @layout.history.size and @next_slab <= @layout.slabs.size
  claim if @stretches is some(stretches) {
    @layout.slabs.get(@next_slab - 1) == stretches.slab and stretches.selection == @selection
  }

// How many of the selected cells it has reached, including the stretch that it's at.
spec fn Walk.reached(self) -> Int {
  stretches = @stretches else return cells_before(@layout, @selection, @next_slab).size
  cells_before(@layout, @selection, @next_slab - 1).size + stretches.position() + stretches.size()
}

fn Walk.advance(edit self) {
  claim @layout == old @layout and @selection == old @selection
  claim if @stretches is some(stretches) {
    @reached() == (old self).reached() + stretches.size()
  } else {
    @reached() == (old self).reached() == cells_in_order(@layout, @selection).size
  }

  if edit @stretches is some(stretches) and stretches.advance() { return }

  @stretches = none
  while @stretches is none and @next_slab < @layout.slabs.size {
    invariant @reached()
      == (old self).reached() + if @stretches is some(stretches) { stretches.size() } else { 0 }

    @stretches = Stretches.of(@layout.slabs[@next_slab], @selection)
    @next_slab += 1
  }
}

// Gives each selected cell once, in the order of their addresses.
pub type Scan { walk: Walk, reader: PlanReader, counts: List<Count> = [] }
  claim every run in @reader.runs {
    every page in run.first..run.end { plan.is_needed(@walk.layout, @walk.selection, page) }
  }

pub spec fn Scan.read_to(self) -> Int { @reader.read_to() }

// Whether a read is only of pages that hold selected cells, and that come after all those that have
// been read so far.
pub spec fn is_next_read(layout: Layout, selection: Selection, at: Int, size: Int) -> Bool {
  at % page_size == 0
    and size % page_size == 0
    and has_read_only_before(at)
    and every page in at / page_size..(at + size) / page_size {
      plan.is_needed(layout, selection, page)
    }
}

pub spec fn Scan.is_of(self, layout: Layout, selection: Selection) -> Bool {
  @walk.layout == layout
    and @walk.selection == selection
    and selection.wanted.size == layout.history.size
}

// How many of the selected cells it has given.
pub spec fn Scan.given(self) -> Int { @walk.reached() }

// The stretch that it's at.
pub spec fn Scan.current(self) -> Stretch? {
  stretches = @walk.stretches else return none
  Stretch { ranks: stretches.ranks, along: stretches.along, counts: @counts }
}

pub spec fn Scan.agrees_with(self, contents: [u8]) -> Bool { @reader.pages.agree_with(contents) }

// The count that the layout finds for a cell, in a file with these contents.
pub spec fn count_of(layout: Layout, contents: [u8], cell: [Size]) -> Int {
  if cell.size == layout.history.size and layout.has(cell) {
    stored_count(contents, layout.exact_address(cell))
  } else {
    0
  }
}

pub fn Scan.new(layout: Layout, selection: Selection) -> Scan {
  require selection.wanted.size == layout.history.size
  claim result.is_of(layout, selection) and result.given() == 0 and result.read_to() == 0
  claim every contents: List<u8> { result.agrees_with(contents) }

  runs = cell_file.runs_of(plan.pages_to_read(layout, selection))
  Scan { walk: Walk { layout, selection }, reader: PlanReader { runs } }
}

// Moves on to the next stretch and reads it, or returns false if there are no more.
pub fn Scan.advance(edit self, cells: io.File) -> Bool {
  spec listed = cells_in_order(old @walk.layout, old @walk.selection)
  spec first = (old self).given()
  claim never uses files except [io.File.read_at]
  claim @is_of(old @walk.layout, old @walk.selection)

  // It reads only the pages that it needs, in order and each once.
  claim before io.File.read_at(_, at, into) {
    at >= (old self).read_to()
      and is_next_read(old @walk.layout, old @walk.selection, at, into.size)
  }

  claim if succeeds {
    @read_to() >= (old self).read_to() and has_read_only_before(@read_to())
  }

  // It only ends once it has given every selected cell.
  claim if succeeds and not result { first == listed.size }

  // Until then, each stretch has the next of them, with the counts that the file has for them.
  claim if succeeds and result {
    @current() is some(stretch)
      and @given() == first + stretch.counts.size
      and 0 <= first < @given() <= listed.size
      and every nth in 0..stretch.counts.size {
        @walk.selection.is_in_stretch(listed[first + nth], stretch.ranks, stretch.along, nth)
      }
  }

  claim every contents: List<u8> {
    if succeeds and result and io.holds(cells.name, contents) and (old self).agrees_with(contents) {
      @agrees_with(contents) and every nth, count in @counts {
        listed.get(first + nth) is some(cell) and count == count_of(@walk.layout, contents, cell)
      }
    }
  }

  @walk.advance()
  stretches = @walk.stretches else return false
  proof stretch_is_listed(stretches)
  proof address_order.slab_is_in_place(@walk.layout, @walk.selection, @walk.next_slab - 1)
  @reader.copy_stretch(cells, stretches.addresses, edit @counts)
  true
}

// The stretch that `advance` has just read.
pub fn Scan.stretch(self) -> Stretch {
  claim @current() == result

  stretches = @walk.stretches else panic("the scan is at a stretch")
  Stretch { ranks: stretches.ranks, along: stretches.along, counts: @counts }
}

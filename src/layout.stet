// Where each cell is stored.
//
// A cell is named by one member of each dimension, and members are numbered in the order that they
// were added. Each extension appends a slab of whole pages, which holds the cells that it created
// in row-major order. So a cell is in the slab that brought the youngest of its members.
//
// An address counts cells from the start of the file.
part proofs/layout

pub const cells_per_page = 511

// This many pages reach the largest offset that a file can have.
pub const max_pages = 1 << 50

pub type PageNumber = Int where 0 <= it <= max_pages

pub fn page_of(address: Int) -> Int { address / cells_per_page }
pub fn slot_of(address: Int) -> Int { address % cells_per_page }

// The members of one dimension that a slab covers.
pub data Span { first: Size, size: Size }

// The cells that one extension created: its new members, by all that the other dimensions had then.
pub data Slab { dimension: Size, spans: List<Span>, first_page: PageNumber, end_page: PageNumber }

// The number of cells that the first `n` spans cover.
pub spec fn volume(spans: [Span], n: Int) -> Int {
  require n <= spans.size
  claim result >= 0

  if n <= 0 { 1 } else { volume(spans, n - 1) * spans[n - 1].size }
}

pub spec fn covers(spans: [Span], cell: [Size]) -> Bool {
  cell.size == spans.size
    and every d in 0..spans.size { spans[d].first <= cell[d] < spans[d].first + spans[d].size }
}

// The cell's position in row-major order, going by its first `n` members.
pub spec fn row_major(spans: [Span], cell: [Size], n: Int) -> Int {
  require n <= spans.size, n <= cell.size

  if n <= 0 { return 0 }
  row_major(spans, cell, n - 1) * spans[n - 1].size + cell[n - 1] - spans[n - 1].first
}

pub fn Slab.address_of(self, cell: [Size]) -> Int {
  require cell.size == @spans.size
  claim result == @first_page * cells_per_page + row_major(@spans, cell, cell.size)

  var offset = 0
  for dimension, span in @spans { offset = offset * span.size + (cell[dimension] - span.first) }

  @first_page * cells_per_page + offset
}

// Returns none if the cells wouldn't fit in `room` pages.
fn pages_for(spans: [Span], room: PageNumber) -> PageNumber? {
  require spans.size > 0
  claim if result is some(pages) {
    pages <= room and volume(spans, spans.size) <= pages * cells_per_page
  }

  claim if result is some(pages) { (pages - 1) * cells_per_page < volume(spans, spans.size) }
  claim (result is none) == (volume(spans, spans.size) > room * cells_per_page)

  if spans.any(span => span.size == 0) {
    proof empty_span_has_no_cells(spans, spans.size)
    return 0
  }

  var cells = 1
  for n, span in spans {
    invariant cells == volume(spans, n) and (n == 0 or cells <= room * cells_per_page)

    proof volume_never_shrinks(spans, n + 1, spans.size)
    cells = try cells.checked_mul(span.size)
    if cells > room * cells_per_page { return none }
  }

  cells.ceil_div(cells_per_page)
}

// The number of members that a dimension had before slab `s`.
pub spec fn members_before(slabs: [Slab], s: Int, dimension: Int) -> Int {
  slab = slabs.get(s - 1) else return 0
  span = slab.spans.get(dimension) else return 0
  span.first + span.size
}

spec fn pages_before(slabs: [Slab], s: Int) -> Int {
  if slabs.get(s - 1) is some(slab) { slab.end_page } else { 0 }
}

// Whether slab `s` is the only one that its extension could have made, after the slabs before it.
spec fn follows_on(slabs: [Slab], s: Int) -> Bool {
  require 0 <= s < slabs.size

  slab = slabs[s]
  slab.first_page == pages_before(slabs, s)
    and (slab.end_page - slab.first_page - 1) * cells_per_page < volume(slab.spans, slab.spans.size)
    and every d, span in slab.spans {
      if d == slab.dimension {
        span.first == members_before(slabs, s, d)
      } else {
        span.first == 0 and span.size == members_before(slabs, s, d)
      }
    }
}

pub type Layout {
  // The growth history: for each member of each dimension, the number of the slab that brought it.
  pub readonly history: List<List<Size>>,
  pub readonly slabs: List<Slab> = [],
  pub readonly page_count: PageNumber = 0,
}
  claim @history.size > 0

  // Each slab has room for its cells, and comes after the ones before it.
  claim every slab in @slabs {
    slab.spans.size == @history.size
      and volume(slab.spans, slab.spans.size) <= (slab.end_page - slab.first_page) * cells_per_page
      and slab.end_page <= @page_count
  }
  claim every s in 0..@slabs.size {
    every t in s + 1..@slabs.size { @slabs[s].end_page <= @slabs[t].first_page }
  }

  // A slab covers the members that it brought, and in the other dimensions, all the older ones.
  claim every d in 0..@history.size {
    every member in 0..@history[d].size {
      @history[d][member] < @slabs.size and @slabs[@history[d][member]].dimension == d
    }
  }
  claim every s in 0..@slabs.size {
    every d in 0..@history.size {
      every member in 0..@history[d].size {
        if @history[d][member] == s or (@history[d][member] < s and @slabs[s].dimension != d) {
          @slabs[s].spans[d].first <= member < @slabs[s].spans[d].first + @slabs[s].spans[d].size
        }
      }
    }
  }

  // It covers no other member.
  claim every s in 0..@slabs.size {
    @slabs[s].dimension < @history.size and every d in 0..@history.size {
      every member in @slabs[s].spans[d].first..@slabs[s].spans[d].first + @slabs[s].spans[d].size {
        member < @history[d].size
          and @history[d][member] <= s
          and (@slabs[s].dimension != d or @history[d][member] == s)
      }
    }
  }

  // Everything follows from the extensions that were made, so replaying them rebuilds it.
  claim every s in 0..@slabs.size { follows_on(@slabs, s) }
  claim @page_count == pages_before(@slabs, @slabs.size)
  claim every d in 0..@history.size { @history[d].size == members_before(@slabs, @slabs.size, d) }

// The layout would need more pages than a file can have.
pub data TooLarge {}

// A new layout has no members, and so no cells.
pub fn Layout.new(dimension_count: Size) -> Layout {
  require dimension_count > 0

  Layout { history: List.filled(dimension_count, List<Size>()) }
}

pub fn Layout.has(self, cell: [Size]) -> Bool {
  cell.size == @history.size and every d in 0..cell.size { cell[d] < @history[d].size }
}

// The number of the slab that holds the cell.
pub fn Layout.slab_of(self, cell: [Size]) -> Size {
  require @has(cell)
  claim every d in 0..cell.size { @history[d][cell[d]] <= result }
  claim any d in 0..cell.size { @history[d][cell[d]] == result }
  claim result < @slabs.size and covers(@slabs[result].spans, cell)

  var youngest = @history[0][cell[0]]
  for dimension, member in cell { youngest = max(youngest, @history[dimension][member]) }

  youngest
}

pub spec fn Layout.exact_address(self, cell: [Size]) -> Int {
  require @has(cell)
  claim @slabs[@slab_of(cell)].first_page * cells_per_page <= result
  claim result < @slabs[@slab_of(cell)].end_page * cells_per_page

  slab = @slabs[@slab_of(cell)]
  proof row_major_is_in_range(slab.spans, cell, cell.size)
  slab.first_page * cells_per_page + row_major(slab.spans, cell, cell.size)
}

pub fn Layout.address_of(self, cell: [Size]) -> Int {
  require @has(cell)
  claim result == @exact_address(cell)
  claim @slabs[@slab_of(cell)].first_page <= page_of(result) < @slabs[@slab_of(cell)].end_page
  claim 0 <= result and page_of(result) < @page_count

  @slabs[@slab_of(cell)].address_of(cell)
}

// No two cells share an address.
pub proof fn addresses_are_distinct(layout: Layout, a: [Size], b: [Size]) {
  require layout.has(a), layout.has(b), a != b
  claim layout.exact_address(a) != layout.exact_address(b)

  if layout.slab_of(a) == layout.slab_of(b) and layout.exact_address(a) == layout.exact_address(b) {
    row_major_is_one_to_one(layout.slabs[layout.slab_of(a)].spans, a, b, a.size)
  }
}

// Whether `later` has these slabs, and then one that added `count` members to the dimension.
pub spec fn Layout.leads_to(self, later: Layout, dimension: Int, count: Int) -> Bool {
  later.history.size == @history.size
    and @slabs.is_prefix_of(later.slabs)
    and later.slabs.get(@slabs.size) is some(next)
    and next.dimension == dimension
    and next.spans[dimension].size == count
}

// Adds `count` members to a dimension, and appends a slab for the cells that they create.
pub fn Layout.grow(edit self, dimension: Size, count: Size) {
  require dimension < @history.size
  claim if fails { identical(self, old self) }
  claim @history.size == old @history.size and @page_count >= old @page_count
  claim if succeeds {
    every d in 0..@history.size {
      @history[d].size == (old @history)[d].size + if d == dimension { count } else { 0 }
    }
  }

  claim if succeeds {
    (old @slabs).is_prefix_of(@slabs)
      and @slabs.size == old @slabs.size + 1
      and @slabs[old @slabs.size].dimension == dimension
      and @slabs[old @slabs.size].spans[dimension].size == count
  }

  // Repeating another layout's next extension makes the same slab.
  claim every later: Layout {
    if (old self).leads_to(later, dimension, count) {
      succeeds and @slabs.is_prefix_of(later.slabs)
    }
  }

  // No cell moves.
  claim every cell: List<Size> {
    if (old self).has(cell) {
      @has(cell) and @exact_address(cell) == (old self).exact_address(cell)
    }
  }

  // Every new cell is on a new page, so it can't inherit a count.
  claim every cell: List<Size> {
    if @has(cell) and not (old self).has(cell) {
      @exact_address(cell) >= old @page_count * cells_per_page
    }
  }

  var spans = @history.map(members => Span { first: 0, size: members.size })
  spans[dimension] = Span { first: @history[dimension].size, size: count }
  prove every later: Layout {
    if @leads_to(later, dimension, count) { later.slabs[@slabs.size].spans == spans }
  }

  pages = pages_for(spans, max_pages - @page_count) else fail TooLarge {}

  @history[dimension].grow_by(count, @slabs.size)
  @slabs.push(Slab { dimension, spans, first_page: @page_count, end_page: @page_count + pages })
  @page_count += pages
}

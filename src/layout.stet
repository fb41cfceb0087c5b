// Where each cell is stored.
//
// A cell is named by one member of each dimension, and members are numbered in the order that they
// were added. Each extension appends a slab of whole pages, which holds the cells that it created
// in row-major order. So a cell is in the slab that brought the youngest of its members.
//
// An address counts cells from the start of the file.

pub const cells_per_page = 511

// This many pages reach the largest offset that a file can have.
pub const max_pages = 1 << 50

pub type PageNumber = Int where 0 <= it <= max_pages

pub fn page_of(address: Int) -> Int { address / cells_per_page }
pub fn slot_of(address: Int) -> Int { address % cells_per_page }

// The members of one dimension that a slab covers.
pub data Span { first: Size, size: Size }

// The cells that one extension created: its new members, by all that the other dimensions had then.
pub data Slab { dimension: Size, spans: List<Span>, first_page: PageNumber, end_page: PageNumber }

// The cell's position in the slab, in row-major order.
fn Slab.offset_of(self, cell: [Size]) -> Int {
  var offset = 0
  for dimension, span in @spans { offset = offset * span.size + (cell[dimension] - span.first) }
  offset
}

// Returns none if the cells wouldn't fit in `room` pages.
fn pages_for(spans: [Span], room: PageNumber) -> PageNumber? {
  if spans.any(span => span.size == 0) { return 0 }

  var cells = 1
  for span in spans {
    cells = try cells.checked_mul(span.size)
    if cells > room * cells_per_page { return none }
  }

  cells.ceil_div(cells_per_page)
}

pub type Layout {
  // The growth history: for each member of each dimension, the number of the slab that brought it.
  pub readonly history: List<List<Size>>,
  pub readonly slabs: List<Slab> = [],
  pub readonly page_count: PageNumber = 0,
}

// The layout would need more pages than a file can have.
pub data TooLarge {}

// A new layout has no members, and so no cells.
pub fn Layout.new(dimension_count: Size) -> Layout {
  require dimension_count > 0

  Layout { history: List.filled(dimension_count, List<Size>()) }
}

pub fn Layout.has(self, cell: [Size]) -> Bool {
  cell.size == @history.size and every d in 0..cell.size { cell[d] < @history[d].size }
}

pub fn Layout.address_of(self, cell: [Size]) -> Int {
  require @has(cell)

  var youngest = 0
  for dimension, member in cell { youngest = max(youngest, @history[dimension][member]) }
  slab = @slabs[youngest]
  slab.first_page * cells_per_page + slab.offset_of(cell)
}

// Adds `count` members to a dimension, and appends a slab for the cells that they create.
pub fn Layout.grow(edit self, dimension: Size, count: Size) {
  require dimension < @history.size

  var spans = @history.map(members => Span { first: 0, size: members.size })
  spans[dimension] = Span { first: @history[dimension].size, size: count }
  pages = pages_for(spans, max_pages - @page_count) else fail TooLarge {}

  @history[dimension].grow_by(count, @slabs.size)
  @slabs.push(Slab { dimension, spans, first_page: @page_count, end_page: @page_count + pages })
  @page_count += pages
}

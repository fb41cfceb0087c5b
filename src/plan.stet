// Turns a selection into the ordered list of pages that hold its cells.
//
// It jumps from each page to the next wanted cell after it, so the work depends on the pages that
// are needed, and not on the cells.
import ./layout { Layout, PageNumber, Slab, Span, cells_per_page, page_of }
import ./selection { Members, Selection }

// The first wanted member of the span at or after the position `from`, as a position in the span.
fn next_in_span(span: Span, wanted: Members, from: Int) -> Int? {
  member = try wanted.numbers.get(wanted.rank(span.first + from))
  if member < span.first + span.size { member - span.first } else { none }
}

// The first wanted position at or after `from`, in the row-major order of the first `n` spans.
fn next_wanted(spans: [Span], wanted: [Members], n: Size, from: Size) -> Int? {
  if n == 0 {
    return if from == 0 { 0 } else { none }
  }

  span = spans[n - 1]
  first_column = try next_in_span(span, wanted[n - 1], 0)
  (row, column) = (from / span.size, from % span.size)

  var next_row = try next_wanted(spans, wanted, n - 1, row)
  if next_row == row {
    if next_in_span(span, wanted[n - 1], column) is some(next) { return row * span.size + next }
    next_row = try next_wanted(spans, wanted, n - 1, row + 1)
  }

  next_row * span.size + first_column
}

fn add_slab_pages(edit pages: List<PageNumber>, slab: Slab, wanted: [Members]) {
  var from = 0
  while next_wanted(slab.spans, wanted, wanted.size, from) is some(offset) {
    pages.push(slab.first_page + page_of(offset))
    from = (page_of(offset) + 1) * cells_per_page
  }
}

pub fn pages_to_read(layout: Layout, selection: Selection) -> List<PageNumber> {
  require selection.wanted.size == layout.history.size

  var pages = List<PageNumber>()
  for slab in layout.slabs { add_slab_pages(edit pages, slab, selection.wanted) }
  pages
}

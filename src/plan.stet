// Turns a selection into the ordered list of pages that hold its cells.
//
// It jumps from each page to the next wanted cell after it, so the work depends on the pages that
// are needed, and not on the cells.
import ./layout {
  Layout, PageNumber, Slab, Span, cells_per_page, covers, page_of, row_major,
  slab_holds_what_it_covers, volume,
}
import ./selection { Members, Selection }

part proofs/plan

// Whether the member at this position in the span is wanted.
spec fn wants(span: Span, wanted: Members, position: Int) -> Bool {
  0 <= position < span.size and any number in wanted.numbers { number == span.first + position }
}

// Whether the cell at this offset is wanted, in the row-major order of the first `n` spans.
spec fn wants_offset(spans: [Span], wanted: [Members], n: Int, offset: Int) -> Bool {
  require n <= spans.size, n <= wanted.size

  if n <= 0 { return offset == 0 }
  span = spans[n - 1]
  offset >= 0
    and span.size > 0
    and wants(span, wanted[n - 1], offset % span.size)
    and wants_offset(spans, wanted, n - 1, offset / span.size)
}

// The first wanted position in the span, at or after `from`.
fn next_in_span(span: Span, wanted: Members, from: Int) -> Int? {
  require from >= 0
  claim if result is some(next) { next >= from and wants(span, wanted, next) }
  claim every other: Int {
    if other >= from and wants(span, wanted, other) { result is some(next) and next <= other }
  }

  member = try wanted.numbers.get(wanted.rank(span.first + from))
  if member < span.first + span.size { member - span.first } else { none }
}

// The first wanted offset at or after `from`, in the row-major order of the first `n` spans.
fn next_wanted(spans: [Span], wanted: [Members], n: Size, from: Int) -> Int? {
  require n <= spans.size, n <= wanted.size, from >= 0
  claim if result is some(next) { next >= from and wants_offset(spans, wanted, n, next) }
  claim every other: Int {
    if other >= from and wants_offset(spans, wanted, n, other) {
      result is some(next) and next <= other
    }
  }

  if n == 0 {
    return if from == 0 { 0 } else { none }
  }

  span = spans[n - 1]
  first_column = try next_in_span(span, wanted[n - 1], 0)
  (row, column) = (from / span.size, from % span.size)

  var next_row = try next_wanted(spans, wanted, n - 1, row)
  if next_row == row {
    if next_in_span(span, wanted[n - 1], column) is some(next) { return row * span.size + next }
    next_row = try next_wanted(spans, wanted, n - 1, row + 1)
  }

  next_row * span.size + first_column
}

pub spec fn is_ascending(pages: [PageNumber]) -> Bool {
  every i in 0..pages.size {
    every j in i + 1..pages.size { pages[i] < pages[j] }
  }
}

spec fn has_wanted_offset(slab: Slab, wanted: [Members], page: Int) -> Bool {
  require wanted.size == slab.spans.size

  any offset: Int {
    wants_offset(slab.spans, wanted, wanted.size, offset)
      and page == slab.first_page + offset / cells_per_page
  }
}

fn slab_pages(slab: Slab, wanted: [Members]) -> List<PageNumber> {
  require wanted.size == slab.spans.size
  proved require volume(slab.spans, wanted.size)
    <= (slab.end_page - slab.first_page) * cells_per_page
  claim is_ascending(result)
  claim every page in result { slab.first_page <= page < slab.end_page }
  claim every page in result { has_wanted_offset(slab, wanted, page) }
  claim every offset: Int {
    if wants_offset(slab.spans, wanted, wanted.size, offset) {
      any page in result { page == slab.first_page + page_of(offset) }
    }
  }

  var pages = List<PageNumber>(), from = 0
  while next_wanted(slab.spans, wanted, wanted.size, from) is some(next) {
    invariant every page in pages {
      slab.first_page <= page < slab.end_page and page < slab.first_page + page_of(from)
    }

    invariant every offset: Int {
      if offset < from and wants_offset(slab.spans, wanted, wanted.size, offset) {
        any page in pages { page == slab.first_page + page_of(offset) }
      }
    }

    proof wanted_offset_is_in_range(slab.spans, wanted, wanted.size, next)
    pages.push(slab.first_page + page_of(next))
    from = (page_of(next) + 1) * cells_per_page
  }

  pages
}

// Whether the page holds a selected cell.
pub spec fn is_needed(layout: Layout, selection: Selection, page: Int) -> Bool {
  any cell: List<Size> {
    layout.has(cell) and selection.has(cell) and page == layout.exact_address(cell) / cells_per_page
  }
}

pub fn pages_to_read(layout: Layout, selection: Selection) -> List<PageNumber> {
  require selection.wanted.size == layout.history.size

  // The pages are in order, and none is listed twice.
  claim is_ascending(result)

  // No page that the selection needs is left out.
  claim every cell: List<Size> {
    if layout.has(cell) and selection.has(cell) {
      any page in result { page == layout.exact_address(cell) / cells_per_page }
    }
  }

  // No other page is listed.
  claim every page in result { is_needed(layout, selection, page) }

  var pages = List<PageNumber>()
  for number, slab in layout.slabs {
    invariant every page in pages { number > 0 and page < layout.slabs[number - 1].end_page }
    invariant every cell: List<Size> {
      if layout.has(cell) and selection.has(cell) and layout.slab_of(cell) < number {
        any page in pages { page == layout.exact_address(cell) / cells_per_page }
      }
    }

    proof selected_cells_are_wanted(slab.spans, selection)
    proof wanted_offsets_are_needed(layout, selection, number)
    pages.append(slab_pages(slab, selection.wanted))
  }

  pages
}

// How offsets in a slab relate to cells.
part of plan

proof fn wanted_offset_is_in_range(spans: [Span], wanted: [Members], n: Int, offset: Int) {
  require 0 <= n <= spans.size, n <= wanted.size, wants_offset(spans, wanted, n, offset)
  claim 0 <= offset < volume(spans, n)

  if n > 0 {
    size = spans[n - 1].size
    wanted_offset_is_in_range(spans, wanted, n - 1, offset / size)
  }
}

proof fn selected_cell_is_wanted(spans: [Span], selection: Selection, cell: [Size], n: Int) {
  require covers(spans, cell), selection.has(cell), 0 <= n <= cell.size
  claim wants_offset(spans, selection.wanted, n, row_major(spans, cell, n))

  if n > 0 {
    selected_cell_is_wanted(spans, selection, cell, n - 1)

    // Dividing by the last span's size undoes the last step of row-major order.
    prove row_major(spans, cell, n) / spans[n - 1].size == row_major(spans, cell, n - 1)
  }
}

proof fn selected_cells_are_wanted(spans: [Span], selection: Selection) {
  claim every cell: List<Size> {
    if covers(spans, cell) and selection.has(cell) {
      wants_offset(spans, selection.wanted, cell.size, row_major(spans, cell, cell.size))
    }
  } by {
    if covers(spans, cell) and selection.has(cell) {
      selected_cell_is_wanted(spans, selection, cell, cell.size)
    }
  }
}

// The first `n` members of the cell at a wanted offset.
spec fn cell_at(spans: [Span], wanted: [Members], n: Int, offset: Int) -> [Size] {
  require 0 <= n <= spans.size, n <= wanted.size, wants_offset(spans, wanted, n, offset)
  claim result.size == n
  claim every d in 0..n {
    spans[d].first <= result[d] < spans[d].first + spans[d].size
      and wanted[d].numbers.has(result[d])
  }

  claim row_major(spans, result, n) == offset

  if n == 0 { return [] }
  span = spans[n - 1]
  before = cell_at(spans, wanted, n - 1, offset / span.size)
  cell = before + [Size(span.first + offset % span.size)]
  proof layout.row_major_ignores_later_members(spans, before, cell, n - 1)
  cell
}

proof fn wanted_offset_is_needed(layout: Layout, selection: Selection, number: Int, offset: Int) {
  require 0 <= number < layout.slabs.size, selection.wanted.size == layout.history.size
  require wants_offset(layout.slabs[number].spans, selection.wanted, selection.wanted.size, offset)
  claim is_needed(layout, selection, layout.slabs[number].first_page + offset / cells_per_page)

  cell = cell_at(layout.slabs[number].spans, selection.wanted, selection.wanted.size, offset)
  slab_holds_what_it_covers(layout, number, cell)
}

proof fn wanted_offsets_are_needed(layout: Layout, selection: Selection, number: Int) {
  require 0 <= number < layout.slabs.size, selection.wanted.size == layout.history.size
  claim every offset: Int {
    if wants_offset(layout.slabs[number].spans, selection.wanted, selection.wanted.size, offset) {
      is_needed(layout, selection, layout.slabs[number].first_page + offset / cells_per_page)
    }
  } by {
    if wants_offset(layout.slabs[number].spans, selection.wanted, selection.wanted.size, offset) {
      wanted_offset_is_needed(layout, selection, number, offset)
    }
  }
}

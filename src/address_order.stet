// Lists a selection's cells in the order of their addresses, for the claims about queries.
import ./layout { Layout, Slab, Span, covers, row_major, slab_holds_what_it_covers, volume }
import ./selection { Members, Selection }

part proofs/address_order

// The ranks of the wanted members that a span covers.
pub fn axis_of(span: Span, wanted: Members) -> Span {
  claim result.first + result.size <= wanted.numbers.size
  claim every rank, member in wanted.numbers {
    (result.first <= rank < result.first + result.size)
      == (span.first <= member < span.first + span.size)
  }

  first = wanted.rank(span.first)
  Span { first, size: wanted.rank(span.first + span.size) - first }
}

pub spec fn axes_of(slab: Slab, selection: Selection) -> [Span] {
  opaque

  require slab.spans.size == selection.wanted.size
  claim result.size == slab.spans.size
  claim every d in 0..result.size { result[d] == axis_of(slab.spans[d], selection.wanted[d]) }

  range_list(0, slab.spans.size).map(d => axis_of(slab.spans[d], selection.wanted[d]))
}

// The selected cells of one slab.
pub spec fn slab_cells(slab: Slab, selection: Selection) -> [[Size]] {
  opaque

  require slab.spans.size == selection.wanted.size
  claim result.size == volume(axes_of(slab, selection), slab.spans.size)

  range_list(0, volume(axes_of(slab, selection), slab.spans.size))
    .map(position => { cell_at(slab, selection, position) })
}

// The selected cells of the first `s` slabs.
pub spec fn cells_before(layout: Layout, selection: Selection, s: Int) -> [[Size]] {
  require selection.wanted.size == layout.history.size, 0 <= s <= layout.slabs.size

  if s == 0 { return [] }
  cells_before(layout, selection, s - 1) + slab_cells(layout.slabs[s - 1], selection)
}

pub spec fn cells_in_order(layout: Layout, selection: Selection) -> [[Size]] {
  require selection.wanted.size == layout.history.size

  cells_before(layout, selection, layout.slabs.size)
}

// The list has every selected cell and no other, each once and in the order of their addresses.
pub proof fn each_cell_is_listed_once(layout: Layout, selection: Selection) {
  require selection.wanted.size == layout.history.size

  spec cells = cells_in_order(layout, selection)
  claim every cell in cells { layout.has(cell) and selection.has(cell) }
  claim every cell: List<Size> {
    if layout.has(cell) and selection.has(cell) { cells.has(cell) }
  }

  claim are_ascending(layout, cells)

  first_slabs_are_listed(layout, selection, layout.slabs.size)
}

pub spec fn are_ascending(layout: Layout, cells: [[Size]]) -> Bool {
  (every cell in cells { layout.has(cell) }) and every i in 0..cells.size {
    every j in i + 1..cells.size {
      layout.exact_address(cells[i]) < layout.exact_address(cells[j])
    }
  }
}

// Lists a selection's cells in the order of their addresses, for the claims about queries.
import ./layout { Layout, Slab, Span, covers, row_major, volume }
import ./selection { Members, Selection }

part proofs/order

// The ranks of the wanted members that a span covers.
pub fn axis_of(span: Span, wanted: Members) -> Span {
  claim result.first + result.size <= wanted.numbers.size
  claim every rank, member in wanted.numbers {
    (result.first <= rank < result.first + result.size)
      == (span.first <= member < span.first + span.size)
  }

  first = wanted.rank(span.first)
  Span { first, size: wanted.rank(span.first + span.size) - first }
}

pub spec fn axes_of(slab: Slab, selection: Selection) -> [Span] {
  opaque

  require slab.spans.size == selection.wanted.size
  claim result.size == slab.spans.size
  claim every d in 0..result.size { result[d] == axis_of(slab.spans[d], selection.wanted[d]) }

  range_list(0, slab.spans.size).map(d => axis_of(slab.spans[d], selection.wanted[d]))
}

// The selected cells of one slab.
pub spec fn slab_cells(slab: Slab, selection: Selection) -> [[Size]] {
  opaque

  require slab.spans.size == selection.wanted.size
  claim result.size == volume(axes_of(slab, selection), slab.spans.size)

  range_list(0, volume(axes_of(slab, selection), slab.spans.size))
    .map(position => { cell_at(slab, selection, position) })
}

// The selected cells of the first `s` slabs.
pub spec fn cells_before(grown: Layout, selection: Selection, s: Int) -> [[Size]] {
  require selection.wanted.size == grown.history.size, 0 <= s <= grown.slabs.size

  if s == 0 { return [] }
  cells_before(grown, selection, s - 1) + slab_cells(grown.slabs[s - 1], selection)
}

pub spec fn cells_in_order(grown: Layout, selection: Selection) -> [[Size]] {
  require selection.wanted.size == grown.history.size

  cells_before(grown, selection, grown.slabs.size)
}

// The list has every selected cell and no other, each once and in the order of their addresses.
pub proof fn each_cell_is_listed_once(grown: Layout, selection: Selection) {
  require selection.wanted.size == grown.history.size

  spec cells = cells_in_order(grown, selection)
  claim every cell in cells { grown.has(cell) and selection.has(cell) }
  claim every cell: List<Size> {
    if grown.has(cell) and selection.has(cell) { cells.has(cell) }
  }

  claim are_ascending(grown, cells)

  first_slabs_are_listed(grown, selection, grown.slabs.size)
}

pub spec fn are_ascending(grown: Layout, cells: [[Size]]) -> Bool {
  (every cell in cells { grown.has(cell) }) and every i in 0..cells.size {
    every j in i + 1..cells.size {
      grown.exact_address(cells[i]) < grown.exact_address(cells[j])
    }
  }
}

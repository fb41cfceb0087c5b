// How positions among a slab's selected cells relate to ranks, cells and addresses.
part of address_order

// The first `n` ranks of the cell at a position in row-major order.
spec fn ranks_at(axes: [Span], n: Int, position: Int) -> [Size] {
  require 0 <= n <= axes.size, 0 <= position < volume(axes, n)
  require every axis in axes { axis.first + axis.size <= 1 << 56 }
  claim result.size == n
  claim every d in 0..n { axes[d].first <= result[d] < axes[d].first + axes[d].size }
  claim row_major(axes, result, n) == position

  if n == 0 { return [] }
  axis = axes[n - 1]
  before = ranks_at(axes, n - 1, position / axis.size)
  ranks = before + [Size(axis.first + position % axis.size)]
  proof layout.row_major_ignores_later_members(axes, before, ranks, n - 1)
  ranks
}

spec fn cell_at(slab: Slab, selection: Selection, position: Int) -> [Size] {
  opaque

  require slab.spans.size == selection.wanted.size
  require 0 <= position < volume(axes_of(slab, selection), slab.spans.size)
  claim selection.is_ranked(result, ranks_at(axes_of(slab, selection), slab.spans.size, position))
  claim covers(slab.spans, result) and selection.has(result)

  ranks = ranks_at(axes_of(slab, selection), slab.spans.size, position)
  range_list(0, ranks.size).map(d => selection.wanted[d].numbers[ranks[d]])
}

pub proof fn ranks_give_the_position(
  slab: Slab,
  selection: Selection,
  cell: [Size],
  ranks: [Size],
) {
  require slab.spans.size == selection.wanted.size
  require covers(axes_of(slab, selection), ranks), selection.is_ranked(cell, ranks)

  spec axes = axes_of(slab, selection)
  spec position = row_major(axes, ranks, ranks.size)
  claim 0 <= position < slab_cells(slab, selection).size
  claim slab_cells(slab, selection)[position] == cell and covers(slab.spans, cell)

  layout.row_major_is_in_range(axes, ranks, ranks.size)
  layout.row_major_is_one_to_one(axes, ranks, ranks_at(axes, ranks.size, position), ranks.size)
  prove cell_at(slab, selection, position) == cell
}

proof fn selected_cell_is_listed(slab: Slab, selection: Selection, cell: [Size]) {
  require covers(slab.spans, cell), selection.has(cell)
  claim slab_cells(slab, selection).has(cell)

  ranks = range_list(0, cell.size).map(d => selection.wanted[d].rank(cell[d]))
  ranks_give_the_position(slab, selection, cell, ranks)
}

// Ranks are in the same order as members, and so cells are in the same row-major order by either.
proof fn ranks_keep_the_order(slab: Slab, selection: Selection, p: Int, q: Int, n: Int) {
  require slab.spans.size == selection.wanted.size, 0 <= n <= slab.spans.size
  require 0 <= p < q < volume(axes_of(slab, selection), slab.spans.size)

  spec axes = axes_of(slab, selection)
  spec by_rank = row_major(axes, ranks_at(axes, axes.size, q), n)
    - row_major(axes, ranks_at(axes, axes.size, p), n)
  spec by_member = row_major(slab.spans, cell_at(slab, selection, q), n)
    - row_major(slab.spans, cell_at(slab, selection, p), n)
  claim (by_rank > 0) == (by_member > 0) and (by_rank == 0) == (by_member == 0)

  if n > 0 { ranks_keep_the_order(slab, selection, p, q, n - 1) }
}

proof fn slab_is_listed(layout: Layout, selection: Selection, s: Int) {
  require selection.wanted.size == layout.history.size, 0 <= s < layout.slabs.size

  spec slab = layout.slabs[s]
  spec cells = slab_cells(slab, selection)
  claim every cell in cells {
    layout.has(cell) and selection.has(cell) and layout.slab_of(cell) == s
  }

  claim every cell: List<Size> {
    if layout.has(cell) and selection.has(cell) and layout.slab_of(cell) == s { cells.has(cell) }
  } by {
    if layout.has(cell) and selection.has(cell) and layout.slab_of(cell) == s {
      selected_cell_is_listed(slab, selection, cell)
    }
  }

  claim are_ascending(layout, cells)

  prove every p in 0..cells.size { cells[p] == cell_at(slab, selection, p) }

  prove every cell in cells { layout.has(cell) and layout.slab_of(cell) == s } by {
    slab_holds_what_it_covers(layout, s, cell)
  }

  prove every p in 0..cells.size {
    every q in p + 1..cells.size {
      layout.exact_address(cells[p]) < layout.exact_address(cells[q])
    }
  } by {
    ranks_keep_the_order(slab, selection, p, q, slab.spans.size)
  }
}

proof fn first_slabs_are_listed(layout: Layout, selection: Selection, s: Int) {
  require selection.wanted.size == layout.history.size, 0 <= s <= layout.slabs.size

  spec cells = cells_before(layout, selection, s)
  claim every cell in cells {
    layout.has(cell) and selection.has(cell) and layout.slab_of(cell) < s
  }

  claim every cell: List<Size> {
    if layout.has(cell) and selection.has(cell) and layout.slab_of(cell) < s { cells.has(cell) }
  }

  claim are_ascending(layout, cells)

  if s > 0 {
    first_slabs_are_listed(layout, selection, s - 1)
    slab_is_listed(layout, selection, s - 1)
  }
}

proof fn list_only_grows(layout: Layout, selection: Selection, s: Int, t: Int) {
  require selection.wanted.size == layout.history.size, 0 <= s <= t <= layout.slabs.size
  claim cells_before(layout, selection, s).is_prefix_of(cells_before(layout, selection, t))

  if s < t { list_only_grows(layout, selection, s, t - 1) }
}

pub proof fn slab_is_in_place(layout: Layout, selection: Selection, s: Int) {
  require selection.wanted.size == layout.history.size, 0 <= s < layout.slabs.size

  spec first = cells_before(layout, selection, s).size
  spec cells = slab_cells(layout.slabs[s], selection)
  claim first + cells.size <= cells_in_order(layout, selection).size
  claim every p, cell in cells {
    cells_in_order(layout, selection)[first + p] == cell
      and layout.has(cell)
      and layout.slab_of(cell) == s
  }

  list_only_grows(layout, selection, s + 1, layout.slabs.size)
  slab_is_listed(layout, selection, s)
}

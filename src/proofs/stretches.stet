// How row-major order changes from one cell to another.
part of stretches

// How far apart the members of a dimension are, in the row-major order of the first `n` spans.
spec fn stride_of(spans: [Span], along: Int, n: Int) -> Int {
  require 0 <= along, n <= spans.size

  if n <= along + 1 { 1 } else { stride_of(spans, along, n - 1) * spans[n - 1].size }
}

proof fn stride_is_positive(spans: [Span], cell: [Size], along: Int, n: Int) {
  require covers(spans, cell), 0 <= along, n <= spans.size
  claim stride_of(spans, along, n) > 0
}

proof fn single_members_are_adjacent(spans: [Span], along: Int, n: Int) {
  require 0 <= along, n <= spans.size, every d in along + 1..n { spans[d].size == 1 }
  claim stride_of(spans, along, n) == 1
}

proof fn moving_along(spans: [Span], a: [Size], b: [Size], along: Int, n: Int) {
  require 0 <= along < n <= spans.size, n <= a.size, n <= b.size
  require every d in 0..n { d == along or a[d] == b[d] }
  claim row_major(spans, b, n)
    == row_major(spans, a, n) + (b[along] - a[along]) * stride_of(spans, along, n)

  if n - 1 > along { moving_along(spans, a, b, along, n - 1) }
}

proof fn first_cell_is_at_zero(spans: [Span], cell: [Size], n: Int) {
  require 0 <= n <= spans.size, n <= cell.size, every d in 0..n { cell[d] == spans[d].first }
  claim row_major(spans, cell, n) == 0
}

proof fn last_cell_is_at_the_end(spans: [Span], cell: [Size], n: Int) {
  require 0 <= n <= spans.size, n <= cell.size
  require every d in 0..n { cell[d] == spans[d].first + spans[d].size - 1 }
  claim row_major(spans, cell, n) == volume(spans, n) - 1

  if n > 0 { last_cell_is_at_the_end(spans, cell, n - 1) }
}

// One dimension goes up by one, and each after it goes from its last member to its first.
proof fn carrying_adds_one(spans: [Span], a: [Size], b: [Size], raised: Int, n: Int) {
  require 0 <= raised < n <= spans.size, n <= a.size, n <= b.size
  require b[raised] == a[raised] + 1, every d in 0..raised { a[d] == b[d] }
  require every d in raised + 1..n {
    a[d] == spans[d].first + spans[d].size - 1 and b[d] == spans[d].first
  }

  claim row_major(spans, b, n) == row_major(spans, a, n) + 1

  if n - 1 > raised { carrying_adds_one(spans, a, b, raised, n - 1) }
}

proof fn nth_cell_is_listed(stretches: Stretches, nth: Int) {
  require 0 <= nth < stretches.size()

  spec cells = slab_cells(stretches.slab, stretches.selection)
  spec rank = Size(stretches.ranks[stretches.along] + nth)
  spec member = stretches.selection.wanted[stretches.along].numbers[rank]
  spec cell = stretches.cell.with_item_at(stretches.along, member)
  claim 0 <= stretches.position() + nth < cells.size and cells[stretches.position() + nth] == cell
  claim row_major(stretches.slab.spans, cell, cell.size)
    == row_major(stretches.slab.spans, stretches.cell, cell.size)
      + (member - stretches.cell[stretches.along]) * stretches.addresses.stride

  ranks = stretches.ranks.with_item_at(stretches.along, rank)
  moving_along(stretches.axes, stretches.ranks, ranks, stretches.along, ranks.size)
  single_members_are_adjacent(stretches.axes, stretches.along, ranks.size)
  address_order.ranks_give_the_position(stretches.slab, stretches.selection, cell, ranks)
  moving_along(stretches.slab.spans, stretches.cell, cell, stretches.along, cell.size)
}

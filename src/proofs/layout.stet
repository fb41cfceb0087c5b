// Facts about row-major order.
part of layout

proof fn empty_span_has_no_cells(spans: [Span], n: Int) {
  require 0 <= n <= spans.size
  claim if any d in 0..n { spans[d].size == 0 } { volume(spans, n) == 0 }

  if n > 0 { empty_span_has_no_cells(spans, n - 1) }
}

pub proof fn row_major_is_in_range(spans: [Span], cell: [Size], n: Int) {
  require covers(spans, cell), 0 <= n <= spans.size
  claim 0 <= row_major(spans, cell, n) < volume(spans, n)

  if n > 0 { row_major_is_in_range(spans, cell, n - 1) }
}

proof fn row_major_is_one_to_one(spans: [Span], a: [Size], b: [Size], n: Int) {
  require covers(spans, a), covers(spans, b), 0 <= n <= spans.size
  require row_major(spans, a, n) == row_major(spans, b, n)
  claim every d in 0..n { a[d] == b[d] }

  if n > 0 { row_major_is_one_to_one(spans, a, b, n - 1) }
}

pub proof fn slab_holds_what_it_covers(layout: Layout, number: Int, cell: [Size]) {
  require 0 <= number < layout.slabs.size, covers(layout.slabs[number].spans, cell)
  claim layout.has(cell) and layout.slab_of(cell) == number

  dimension = layout.slabs[number].dimension
  prove layout.history[dimension][cell[dimension]] == number
}

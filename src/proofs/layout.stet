// Facts about row-major order.
part of layout

pub proof fn empty_span_has_no_cells(spans: [Span], n: Int) {
  require 0 <= n <= spans.size
  claim if any d in 0..n { spans[d].size == 0 } { volume(spans, n) == 0 }

  if n > 0 { empty_span_has_no_cells(spans, n - 1) }
}

pub proof fn row_major_is_in_range(spans: [Span], cell: [Size], n: Int) {
  require covers(spans, cell), 0 <= n <= spans.size
  claim 0 <= row_major(spans, cell, n) < volume(spans, n)

  if n > 0 { row_major_is_in_range(spans, cell, n - 1) }
}

pub proof fn row_major_is_one_to_one(spans: [Span], a: [Size], b: [Size], n: Int) {
  require covers(spans, a), covers(spans, b), 0 <= n <= spans.size
  require row_major(spans, a, n) == row_major(spans, b, n)
  claim every d in 0..n { a[d] == b[d] }

  if n > 0 { row_major_is_one_to_one(spans, a, b, n - 1) }
}

pub proof fn slab_holds_what_it_covers(layout: Layout, number: Int, cell: [Size]) {
  require 0 <= number < layout.slabs.size, covers(layout.slabs[number].spans, cell)
  claim layout.has(cell) and layout.slab_of(cell) == number

  dimension = layout.slabs[number].dimension
  prove layout.history[dimension][cell[dimension]] == number
}

proof fn volume_never_shrinks(spans: [Span], m: Int, n: Int) {
  require 0 <= m <= n <= spans.size, every span in spans { span.size > 0 }
  claim volume(spans, m) <= volume(spans, n)

  if m < n { volume_never_shrinks(spans, m, n - 1) }
}

pub proof fn slabs_decide_the_layout(a: Layout, b: Layout) {
  require a.history.size == b.history.size, a.slabs == b.slabs
  claim a == b
}

pub proof fn spans_have_only_members(layout: Layout, s: Int, d: Int) {
  require 0 <= s < layout.slabs.size, 0 <= d < layout.history.size

  spec span = layout.slabs[s].spans[d]
  claim span.size == 0 or span.first + span.size <= layout.history[d].size
}

pub proof fn row_major_ignores_later_members(spans: [Span], a: [Size], b: [Size], n: Int) {
  require 0 <= n <= spans.size, n <= a.size, n <= b.size, every d in 0..n { a[d] == b[d] }
  claim row_major(spans, a, n) == row_major(spans, b, n)

  if n > 0 { row_major_ignores_later_members(spans, a, b, n - 1) }
}

// How a cell's ranks give its subtotal, and how a subtotal's number gives the ranks back.
part of totals

spec fn group_count(keys: [Key]) -> Int {
  if keys.first() is some(key) { key.size * key.stride } else { 1 }
}

spec fn are_keys(keys: [Key], selection: Selection, by: [Size]) -> Bool {
  keys.size == by.size and every n, key in keys {
    key.dimension == by[n]
      and by[n] < selection.wanted.size
      and key.size == selection.wanted[by[n]].numbers.size
      and key.size > 0
      and key.stride > 0
      and key.stride == if n + 1 < keys.size { keys[n + 1].size * keys[n + 1].stride } else { 1 }
  }
}

spec fn rank_in(ranks: [Size], along: Int, nth: Int, d: Int) -> Int {
  (ranks.get(d) else 0) + if d == along { nth } else { 0 }
}

// The subtotal of a stretch's nth cell, going by the first `n` keys.
spec fn group_of(keys: [Key], ranks: [Size], along: Int, nth: Int, n: Int) -> Int {
  require n <= keys.size

  if n <= 0 { return 0 }
  group_of(keys, ranks, along, nth, n - 1) * keys[n - 1].size
    + rank_in(ranks, along, nth, keys[n - 1].dimension)
}

// What a stretch's first `n` cells add to a subtotal.
spec fn stretch_sum(keys: [Key], stretch: Stretch, group: Int, n: Int) -> Int {
  require n <= stretch.counts.size

  if n <= 0 { return 0 }
  is_included = group_of(keys, stretch.ranks, stretch.along, n - 1, keys.size) == group
  stretch_sum(keys, stretch, group, n - 1) + if is_included { stretch.counts[n - 1] } else { 0 }
}

// Whether the cell has the subtotal's members, going by the first `n` keys.
spec fn is_in_group(selection: Selection, keys: [Key], group: Int, cell: [Size], n: Int) -> Bool {
  require n <= keys.size

  every k in 0..n {
    key = keys[k]
    key.size > 0
      and key.stride > 0
      and key.dimension < cell.size
      and key.dimension < selection.wanted.size
      and selection.wanted[key.dimension].numbers.get(group / key.stride % key.size)
        == cell[key.dimension]
  }
}

proof fn dividing_twice(number: Int, a: Int, b: Int) {
  require number >= 0, a > 0, b > 0
  claim number / (b * a) == number / a / b
}

proof fn ranks_give_the_group(
  selection: Selection,
  by: [Size],
  keys: [Key],
  group: Int,
  cell: [Size],
  ranks: [Size],
  along: Int,
  nth: Int,
  n: Int,
) {
  require are_keys(keys, selection, by), selection.is_in_stretch(cell, ranks, along, nth)
  require 0 <= n <= keys.size, 0 <= group < group_count(keys)

  spec stride = if n == 0 { group_count(keys) } else { keys[n - 1].stride }
  claim is_in_group(selection, keys, group, cell, n)
    == (group / stride == group_of(keys, ranks, along, nth, n))

  if n > 0 {
    ranks_give_the_group(selection, by, keys, group, cell, ranks, along, nth, n - 1)
    key = keys[n - 1]
    rank = rank_in(ranks, along, nth, key.dimension)
    dividing_twice(group, key.stride, key.size)
    prove (selection.wanted[key.dimension].numbers.get(group / key.stride % key.size)
        == cell[key.dimension])
      == (group / key.stride % key.size == rank)
    quotient_and_remainder(
      group / key.stride,
      key.size,
      group_of(keys, ranks, along, nth, n - 1),
      rank,
    )
  }
}

proof fn quotient_and_remainder(number: Int, size: Int, quotient: Int, remainder: Int) {
  require number >= 0, 0 <= remainder < size
  claim (number == quotient * size + remainder)
    == (number / size == quotient and number % size == remainder)
}

proof fn group_is_in_range(
  selection: Selection,
  by: [Size],
  keys: [Key],
  cell: [Size],
  ranks: [Size],
  n: Int,
) {
  require are_keys(keys, selection, by),
    selection.is_in_stretch(cell, ranks, 0, 0),
    0 <= n <= keys.size

  spec stride = if n == 0 { group_count(keys) } else { keys[n - 1].stride }
  claim 0 <= group_of(keys, ranks, 0, 0, n)
    and (group_of(keys, ranks, 0, 0, n) + 1) * stride <= group_count(keys)

  if n > 0 { group_is_in_range(selection, by, keys, cell, ranks, n - 1) }
}

proof fn cell_has_one_group(selection: Selection, by: [Size], keys: [Key], cell: [Size]) {
  require are_keys(keys, selection, by), selection.has(cell)
  claim has_one_group(selection, keys, cell)

  ranks = range_list(0, cell.size).map(d => selection.wanted[d].rank(cell[d]))
  group_is_in_range(selection, by, keys, cell, ranks, keys.size)
  group = group_of(keys, ranks, 0, 0, keys.size)
  prove every other in 0..group_count(keys) {
    is_in_group(selection, keys, other, cell, keys.size) == (other == group)
  } by {
    ranks_give_the_group(selection, by, keys, other, cell, ranks, 0, 0, keys.size)
  }
}

spec fn has_one_group(selection: Selection, keys: [Key], cell: [Size]) -> Bool {
  any group in 0..group_count(keys) {
    every other in 0..group_count(keys) {
      is_in_group(selection, keys, other, cell, keys.size) == (other == group)
    }
  }
}

proof fn each_cell_has_one_group(selection: Selection, by: [Size], keys: [Key]) {
  require are_keys(keys, selection, by)
  claim every cell: List<Size> {
    if selection.has(cell) { has_one_group(selection, keys, cell) }
  } by {
    if selection.has(cell) { cell_has_one_group(selection, by, keys, cell) }
  }
}

// A subtotal of the first `n` selected cells.
spec fn subtotal(
  layout: Layout,
  selection: Selection,
  keys: [Key],
  contents: [u8],
  group: Int,
  n: Int,
) -> Int {
  require selection.wanted.size == layout.history.size,
    0 <= n <= cells_in_order(layout, selection).size

  cells_in_order(layout, selection)[..n].sum(cell => {
    if is_in_group(selection, keys, group, cell, keys.size) {
      count_of(layout, contents, cell)
    } else {
      0
    }
  })
}

proof fn stretch_adds_to_subtotal(
  layout: Layout,
  selection: Selection,
  by: [Size],
  keys: [Key],
  contents: [u8],
  group: Int,
  stretch: Stretch,
  first: Int,
  n: Int,
) {
  require selection.wanted.size == layout.history.size, are_keys(keys, selection, by)
  require 0 <= group < group_count(keys), 0 <= n <= stretch.counts.size
  require 0 <= first, first + n <= cells_in_order(layout, selection).size
  require every nth in 0..n {
    cell = cells_in_order(layout, selection)[first + nth]
    selection.is_in_stretch(cell, stretch.ranks, stretch.along, nth)
      and stretch.counts[nth] == count_of(layout, contents, cell)
  }

  claim subtotal(layout, selection, keys, contents, group, first + n)
    == subtotal(layout, selection, keys, contents, group, first)
      + stretch_sum(keys, stretch, group, n)

  if n > 0 {
    stretch_adds_to_subtotal(layout, selection, by, keys, contents, group, stretch, first, n - 1)
    cell = cells_in_order(layout, selection)[first + n - 1]
    ranks_give_the_group(
      selection,
      by,
      keys,
      group,
      cell,
      stretch.ranks,
      stretch.along,
      n - 1,
      keys.size,
    )
  }
}

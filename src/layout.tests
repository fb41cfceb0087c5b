type Dimension = Int where 0 <= it <= 2
type MemberCount = Int where 1 <= it <= 6
type Growth = List<(Dimension, MemberCount)> where it.size <= 12

// Every cell of a three-dimensional layout, in row-major order.
fn all_cells(layout: Layout) -> List<List<Size>> {
  var cells = List<List<Size>>()
  for x in 0..layout.history[0].size {
    for y in 0..layout.history[1].size {
      for z in 0..layout.history[2].size { cells.push([x, y, z]) }
    }
  }

  cells
}

test "addresses match a model that hands one to each new cell and remembers it" (growth: Growth) {
  var layout = Layout.new(3), model = Map<List<Size>, Int>(), next = 0
  for (dimension, count) in growth {
    layout.grow(dimension, count)
    for cell in all_cells(layout) {
      if not model.has(cell) {
        model[cell] = next
        next += 1
      }
    }

    next = next.round_up(511)
    expect layout.page_count * 511 == next
    for cell, address in model { expect layout.address_of(cell) == address }
  }
}

test "a slab takes just the pages that its cells need" {
  (cells, pages) = each((1, 1), (511, 1), (512, 2), (1022, 2), (1023, 3))
  var layout = Layout.new(1)
  layout.grow(0, cells)
  expect layout.page_count == pages
}

test "growth past the largest file is refused, but only once the cells exist" {
  var layout = Layout.new(8)
  for dimension in 0..7 { layout.grow(dimension, 1000) }
  expect layout.page_count == 0

  expect layout.grow(7, 1) fails TooLarge {}
  expect layout.slabs.size == 7 and layout.history[7].is_empty()
}

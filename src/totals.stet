// Adds up a selection's cells, with a subtotal for each combination of members of some dimensions.
import ./scan { Scan }
import ./selection { Selection }
import ./store { Cube }

// A dimension that's grouped by. Subtotals are kept in row-major order of these.
data Key { dimension: Size, size: Size, stride: Int }

// A file has fewer than 2^60 cells and each is below 2^63, so no sum can overflow.
pub type Subtotals { keys: List<Key>, pub readonly sums: List<i128> }

// A selection with no cells has no subtotals. With no dimensions to group by, any other has one.
pub fn add_up(cube: Cube, selection: Selection, by: [Size]) -> Subtotals {
  if selection.wanted.any(members => members.numbers.is_empty()) {
    return Subtotals { keys: [], sums: [] }
  }

  var keys = List<Key>(), group_count = 1
  for dimension in by.reversed() {
    size = selection.wanted[dimension].numbers.size
    keys.insert(0, Key { dimension, size, stride: group_count })
    group_count *= size
  }

  var sums = List.filled(group_count, i128(0))
  var scan = Scan.new(cube.catalog.layout, selection)
  while scan.advance(cube.cells) {
    row = scan.row()
    var group = 0, step = 0
    for key in keys {
      group += row.ranks[key.dimension] * key.stride
      if key.dimension == row.along { step = key.stride }
    }

    if step == 0 {
      var sum = i128(0)
      for count in row.counts { sum += count }
      sums[group] += sum
    } else {
      for nth, count in row.counts { sums[group + nth * step] += count }
    }
  }

  Subtotals { keys, sums }
}

// The rank of a subtotal's member among the wanted ones, in the nth dimension that's grouped by.
pub fn Subtotals.rank(self, group: Size, nth: Size) -> Size {
  group / @keys[nth].stride % @keys[nth].size
}

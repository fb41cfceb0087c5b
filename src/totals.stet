// Adds up a selection's cells, with a subtotal for each combination of members of some dimensions.
import io
import ./address_order { cells_in_order }
import ./layout { Layout }
import ./scan { Stretch, Scan, count_of, has_read_only_before, is_next_read }
import ./selection { Selection }
import ./store { Cube }

part proofs/totals

// A dimension that's grouped by. Subtotals are kept in row-major order of these.
data Key { dimension: Size, size: Size, stride: Int }

// A file has fewer than 2^60 cells and each is below 2^63, so no sum can overflow.
pub type Subtotals { keys: List<Key>, pub readonly sums: List<i128> }
  claim every key in @keys { key.size > 0 and key.stride > 0 }

// The rank of a subtotal's member among the wanted ones, in the nth dimension that's grouped by.
pub fn Subtotals.rank(self, group: Size, nth: Size) -> Size {
  require nth < @keys.size

  group / @keys[nth].stride % @keys[nth].size
}

// Whether the cell has the members that `rank` gives for this subtotal.
pub spec fn Subtotals.includes(
  self,
  selection: Selection,
  by: [Size],
  group: Int,
  cell: [Size],
) -> Bool {
  0 <= group < @sums.size and by.size == @keys.size and every nth, d in by {
    d < cell.size
      and d < selection.wanted.size
      and selection.wanted[d].numbers.get(@rank(group, nth)) == cell[d]
  }
}

fn keys_for(selection: Selection, by: [Size]) -> List<Key> {
  proved require every members in selection.wanted { members.numbers.size > 0 }
  claim are_keys(result, selection, by)

  var keys = List<Key>(), stride = 1
  for at, dimension in reverse by {
    invariant are_keys(keys, selection, by[at..]) and stride == group_count(keys)

    size = selection.wanted[dimension].numbers.size
    keys.insert(0, Key { dimension, size, stride })
    stride *= size
  }

  keys
}

fn add_stretch(edit sums: [i128], keys: [Key], stretch: Stretch) {
  claim every g, sum in sums {
    sum == (old sums)[g] + stretch_sum(keys, stretch, g, stretch.counts.size)
  }

  var group = 0, step = 0
  for key in keys {
    group = group * key.size + stretch.ranks[key.dimension]
    step = step * key.size + Int(key.dimension == stretch.along)
  }

  prove every nth in 0..stretch.counts.size {
    group_of(keys, stretch.ranks, stretch.along, nth, keys.size) == group + nth * step
  }

  if step == 0 {
    var sum = i128(0)
    for nth, count in stretch.counts {
      invariant every g in 0..sums.size {
        stretch_sum(keys, stretch, g, nth) == if g == group { sum } else { 0 }
      }

      sum += count
    }

    sums[group] += sum
  } else {
    for nth, count in stretch.counts {
      invariant every g, sum in sums { sum == (old sums)[g] + stretch_sum(keys, stretch, g, nth) }

      sums[group + nth * step] += count
    }
  }
}

// A selection with no cells has no subtotals. With no dimensions to group by, any other has one.
pub fn add_up(cube: Cube, selection: Selection, by: [Size]) -> Subtotals {
  require selection.wanted.size == cube.catalog.layout.history.size
  spec cells = cells_in_order(cube.catalog.layout, selection)
  claim never uses files except [io.File.read_at]

  // It reads only the pages that it needs, in order and each once.
  claim before io.File.read_at(_, at, into) {
    is_next_read(cube.catalog.layout, selection, at, into.size)
  }

  // Each subtotal is the exact sum of its cells' counts.
  claim every contents: List<u8> {
    if succeeds and io.holds(cube.cells.name, contents) {
      every group, sum in result.sums {
        sum == cells.sum(cell => {
          if result.includes(selection, by, group, cell) {
            count_of(cube.catalog.layout, contents, cell)
          } else {
            0
          }
        })
      }
    }
  }

  // Each selected cell is in just one subtotal, so none is left out or counted twice.
  claim every cell: List<Size> {
    if succeeds and selection.has(cell) {
      any group in 0..result.sums.size {
        every other in 0..result.sums.size {
          result.includes(selection, by, other, cell) == (other == group)
        }
      }
    }
  }

  if selection.wanted.any(members => members.numbers.is_empty()) {
    return Subtotals { keys: [], sums: [] }
  }

  keys = keys_for(selection, by)
  var sums = List.filled(if keys.first() is some(key) { key.size * key.stride } else { 1 }, i128(0))
  var scan = Scan.new(cube.catalog.layout, selection)
  while scan.advance(cube.cells) {
    invariant scan.is_of(cube.catalog.layout, selection) and 0 <= scan.given() <= cells.size
    invariant sums.size == group_count(keys) and has_read_only_before(scan.read_to())
    invariant every contents: List<u8> {
      if io.holds(cube.cells.name, contents) {
        scan.agrees_with(contents) and every group, sum in sums {
          sum == subtotal(cube.catalog.layout, selection, keys, contents, group, scan.given())
        }
      }
    }

    stretch = scan.stretch()
    prove every contents: List<u8> {
      every group in 0..sums.size {
        if io.holds(cube.cells.name, contents) {
          subtotal(cube.catalog.layout, selection, keys, contents, group, scan.given())
            == sums[group] + stretch_sum(keys, stretch, group, stretch.counts.size)
        }
      }
    } by {
      if io.holds(cube.cells.name, contents) {
        stretch_adds_to_subtotal(
          cube.catalog.layout,
          selection,
          by,
          keys,
          contents,
          group,
          stretch,
          scan.given() - stretch.counts.size,
          stretch.counts.size,
        )
      }
    }

    add_stretch(edit sums, keys, stretch)
  }

  proof each_cell_has_one_group(selection, by, keys)
  Subtotals { keys, sums }
}

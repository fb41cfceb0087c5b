// Gathers a selection's cells that aren't zero.
import io
import ./cell_file { Count }
import ./scan { Scan, has_read_only_before, is_next_read }
import ./selection { Selection }
import ./store { Cube }

// `position` is the cell's place among all the selected ones, in row-major order. So it takes the
// same room however many labels it has, and however long they are.
pub data KeptCell { position: Int, count: Count }

// They're in the order of their addresses.
pub fn nonzero_cells(cube: Cube, selection: Selection) -> List<KeptCell> {
  require selection.wanted.size == cube.catalog.layout.history.size
  claim never uses files except [io.File.read_at]

  // It reads only the pages that it needs, in order and each once.
  claim before io.File.read_at(_, at, into) {
    is_next_read(cube.catalog.layout, selection, at, into.size)
  }

  // It doesn't stop before the last selected cell.
  claim if succeeds { last Scan.advance returned false }

  var cells = List<KeptCell>(), scan = Scan.new(cube.catalog.layout, selection)
  while scan.advance(cube.cells) {
    invariant scan.is_of(cube.catalog.layout, selection) and has_read_only_before(scan.read_to())

    stretch = scan.stretch()
    for nth, count in stretch.counts {
      if count == 0 { continue }
      var position = 0
      for dimension, wanted in selection.wanted {
        position = position * wanted.numbers.size + stretch.rank(nth, dimension)
      }

      cells.push(KeptCell { position, count })
    }
  }

  cells
}

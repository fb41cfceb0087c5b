import system { Disk, FakeDisk }
import ./cubes { Choices, Growth, Start, chosen, grown_layout, selected_cells }

with Fs, Disk, FileInfo, FileControl = FakeDisk.new()

// Makes a file in which each cell's count is its own address.
fn numbered_cells(page_count: Int) -> io.File {
  cells = io.open_to_write("cells")
  whole = Run { first: 0, end: page_count }
  cell_file.write_zeros(cells, whole)

  var pages = Pages.new()
  pages.read(cells, whole)
  for address in 0..page_count * 511 { pages.set_count(address, address) }
  pages.write(cells)
  cells
}

// Checks the cells that a scan visits, and the reads that reach the disk.
fn check_scan(grown: Layout, selected: Selection) {
  cells = numbered_cells(grown.page_count)
  earlier_reads = Disk.read_at_yielding.calls.size

  var visited = List<Int>(), scan = Scan.new(grown, selected)
  while scan.advance(cells) {
    stretch = scan.stretch()
    for nth, count in stretch.counts {
      cell =
        List.filled_by(grown.history.size, d => selected.wanted[d].numbers[stretch.rank(nth, d)])
      expect count == grown.address_of(cell)
      visited.push(count)
    }
  }

  addresses = selected_cells(selected).map(cell => grown.address_of(cell)).sorted()
  expect visited == addresses

  var pages_read = List<Int>()
  for call in Disk.read_at_yielding.calls[earlier_reads..] {
    :ok(size) = call.result else panic("the disk doesn't fail")
    for at in call.args.at..call.args.at + size by 4096 { pages_read.push(at / 4096) }
  }

  expect pages_read == Set.of(addresses.map(address => address / 511)).keys()
}

test "a scan visits each selected cell once, and reads just their pages, once and in order" (
  start: Start,
  growth: Growth,
  choices: Choices,
) {
  grown = grown_layout(start, growth)
  check_scan(grown, chosen(grown, choices))
}

test "a scan goes on past the end of its buffer" {
  grown = grown_layout(0, [(0, 12), (1, 12), (0, 12), (0, 12), (1, 12)])
  expect grown.page_count > 2 * cell_file.buffer_pages
  check_scan(grown, chosen(grown, [:everything, :everything, each(:everything, :single(3))]))
}

test "a scan follows stretches along any dimension, with or without gaps" {
  grown = grown_layout(each(0..=6), [(0, 2), (1, 7), (5, 1)])
  var choices: Choices = [:single(0); 6]
  choices[each(0..grown.history.size)] = each(:everything, :pattern(0b1101), :range(1, 2))
  check_scan(grown, chosen(grown, choices))
}

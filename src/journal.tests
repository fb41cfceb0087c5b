import system { FakeDisk }

with Fs, Disk, FileInfo, FileControl = FakeDisk.new()

const saved_runs: List<Run> = [Run { first: 0, end: 1 }, Run { first: 2, end: 4 }]

// Makes four pages with a count on each, and saves all but the second in a journal.
fn journaled_cells(folder: io.Folder) -> io.File {
  cells = folder.open_to_write("cells")
  cell_file.write_zeros(cells, Run { first: 0, end: 4 })

  var pages = Pages.new()
  pages.read(cells, Run { first: 0, end: 4 })
  for page in 0..4 { pages.set_count(page * 511, page + 1) }
  pages.write(cells)

  save(folder, cells, saved_runs, (edit copied) => copied.set_count(copied.first * 511, 99))
  cells
}

test "a rollback restores the saved pages, even torn ones" {
  folder = io.Folder.open_or_create("c")
  cells = journaled_cells(folder)
  before = cells.read_all()
  cells.write_at(100, "torn")
  cells.write_at(3 * 4096 - 2, "torn")

  roll_back(folder, cells, 4)
  expect cells.read_all() == before
  expect not exists(folder)
}

test "a damaged journal is reported and kept" {
  folder = io.Folder.open_or_create("c")
  cells = journaled_cells(folder)
  journal = folder.open_to_write("journal")
  if each(true, false) {
    journal.resize(each(0, 8, 24 + 4096, journal.size() - 1))
  } else {
    journal.write_at(each(0, 7, 8, 17, 30, 24 + 4096), [1])
  }

  expect roll_back(folder, cells, 4) fails Damage { message: "the journal can't be read" }
  expect exists(folder)
}

import system { FakeDisk }

with Fs, Disk, FileInfo, FileControl = FakeDisk.new()

const saved_runs: List<Run> = [Run { first: 0, end: 1 }, Run { first: 2, end: 4 }]

const sample_sizes = RecordSizes { without: 64, with_entry: 192 }

const catalog_checksum: u32 = 7

// Makes four pages with a count on each, and saves all but the second in a journal.
fn journaled_cells(folder: io.Folder, entry: RecordSizes? = none) -> io.File {
  cells = folder.open_to_write("cells")
  cell_file.write_zeros(cells, Run { first: 0, end: 4 })

  var pages = Pages.new()
  pages.read(cells, Run { first: 0, end: 4 })
  for page in 0..4 { pages.set_count(page * 511, page + 1) }
  pages.write(cells)

  save(folder, cells, saved_runs, entry, catalog_checksum, (edit copied) => {
    copied.set_count(copied.first * 511, 99)
  })

  cells
}

test "a rollback restores the saved pages, even torn ones" {
  folder = io.Folder.open_or_create("c")
  cells = journaled_cells(folder, each(none, sample_sizes))
  before = cells.read_all()
  cells.write_at(100, "torn")
  cells.write_at(3 * 4096 - 2, "torn")

  roll_back(folder, cells, 4)
  expect cells.read_all() == before
  expect not exists(folder)
}

test "a damaged journal is reported and kept" {
  folder = io.Folder.open_or_create("c")
  cells = journaled_cells(folder)
  journal = folder.open_to_write("journal")
  if each(true, false) {
    journal.resize(each(0, 8, 24, 32, 48 + 4096, journal.size() - 24, journal.size() - 1))
  } else {
    journal.write_at(each(0, 7, 16, 23, 24, 31, 32, 41, 54, 48 + 4096), [1])
  }

  expect check(folder, cells, 4, catalog_checksum) fails Damage {
    message: "the journal can't be read",
  }

  expect roll_back(folder, cells, 4) fails Damage { message: "the journal can't be read" }
  expect exists(folder)
}

type PageState = as_it_was | as_changed | torn | other

test "a journal is for the same catalog, with each of its pages old, new or torn" {
  folder = io.Folder.open_or_create("c")
  cells = journaled_cells(folder, each(none, sample_sizes))
  states = List.filled_by(3, _ => each(PageState.all))

  var pages = Pages.new()
  for number, state in states {
    pages.read(cells, Run { first: number, end: number + 1 })
    if state is not :as_it_was {
      pages.set_count(number * 511, if state is :as_changed { 99 } else { 98 })
    }

    pages.write(cells)
    if state is :torn { cells.write_at(number * 4096 + 100, "torn") }
  }

  expect check(folder, cells, 4, catalog_checksum + 1) fails Damage { .. }

  // The journal doesn't have page 1.
  if states[0] is :other or states[2] is :other {
    expect check(folder, cells, 4, catalog_checksum) fails Damage { .. }
  } else {
    check(folder, cells, 4, catalog_checksum)
  }
}

test "the catalog's size for the record says whether a load took effect" {
  folder = io.Folder.open_or_create("c")
  _ = journaled_cells(folder)
  expect origin(folder, 64) == :batch

  _ = journaled_cells(folder, sample_sizes)
  expect origin(folder, 64) == :unfinished_entry
  expect origin(folder, 192) == :finished_entry
  expect origin(folder, each(0, 128, 256)) fails Damage {
    message: "the journal doesn't match the catalog",
  }
}

test "no changed bit in a load's header has it kept or undone by mistake" {
  folder = io.Folder.open_or_create("c")
  cells = journaled_cells(folder, sample_sizes)
  contents = folder.read("journal")
  (record_size, truth) = each((64, Origin.unfinished_entry), (192, Origin.finished_entry))
  for bit in 0..24 * 8 {
    var changed = copy contents
    changed[bit / 8] ^= u8(1 << (bit % 8))
    folder.save("journal", changed)

    found = origin(folder, record_size) catch Damage(_) { continue }
    if found is :batch {
      expect roll_back(folder, cells, 4) fails Damage { .. }
    } else {
      expect found == truth
    }
  }
}

test "whether a load took effect is known from the journal's first section alone" {
  folder = io.Folder.open_or_create("c")
  _ = journaled_cells(folder, sample_sizes)
  folder.open_to_write("journal").resize(each(24, 32, 48))
  expect origin(folder, 192) == :finished_entry
}

test "a journal for another catalog is reported as that, even if all its runs are lost" {
  folder = io.Folder.open_or_create("c")
  cells = journaled_cells(folder)
  folder.open_to_write("journal").resize(24)
  expect check(folder, cells, 4, catalog_checksum + 1) fails Damage {
    message: "the journal isn't for these files; restore a backup into an empty folder",
  }
}

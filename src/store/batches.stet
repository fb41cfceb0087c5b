// Changing counts in place, under the journal.
part of store

// A batch takes effect when its journal is removed.
pub fn Cube.apply(take self, changes: Batch) {
  // It writes the batch once, and nothing else.
  claim never uses io.File.write_at except [Cube.update_cells]
  claim Cube.update_cells.calls.size <= 1

  // The journal stays until every write has succeeded and been synced.
  claim before journal.discard(_) {
    any Cube.update_cells(_, written, entry) returned _ { written == changes and entry is none }
  }

  claim if succeeds { journal.discard returned _ }

  @update_cells(changes, entry: none)
  journal.discard(@folder) catch cause { fail Unconfirmed { effect: :batch_applied, cause } }
}

// Updates the cells in place, and leaves a journal that can undo that. It reads the pages twice, so
// that it needn't keep them in memory. `entry` is for a change that also adds to the record.
fn Cube.update_cells(self, changes: Batch, entry: journal.RecordSizes?) {
  // No page is overwritten until the journal has been saved.
  claim before io.File.write_at(_, _, _) { journal.save returned _ }
  claim never uses journal.discard

  // By then it has each page that's written, as it was before the batch.
  claim before io.File.write_at(_, at, data) {
    every contents: List<u8> {
      if io.holds(@cells.name, contents) {
        every page in at / page_size..(at + data.size) / page_size {
          journal.has_old_page(contents, page)
        }
      }
    }
  }

  // What's written is whole pages, with the counts that the batch makes of their old ones.
  claim before io.File.write_at(_, at, data) {
    at % page_size == 0
      and cell_file.are_sealed(data, at / page_size)
      and every contents: List<u8> {
        if io.holds(@cells.name, contents) { changes.makes(contents, at / page_size, data) }
      }
  }

  // No page is read once it's been written, so every read finds the old contents.
  claim before io.File.read_at(_, at, _) {
    every io.File.write_at(_, written_at, data) returned _ { written_at + data.size <= at }
  }

  // Every cell that has a row is written.
  claim every address: Int {
    if succeeds and changes.row_count(address) > 0 {
      cell_file.is_written(@cells, address / cells_per_page)
    }
  }

  // It succeeds only once every write has, and has been synced.
  claim if succeeds { io.File.sync returned _ and Pages.write never failed }
  claim after io.File.sync(_) returned _ { io.File.write_at never called }

  // Trying the changes on the journal's copies refuses a bad batch before anything is written.
  runs = changes.runs()
  journal.save(@folder, @cells, runs, entry, @catalog_checksum, (edit copied) => {
    changes.apply_to(edit copied)
  })

  var pages = Pages.new()
  for done, run in runs {
    invariant every io.File.write_at(_, at, data) returned _ {
      done > 0 and at + data.size <= runs[done - 1].end * page_size
    }

    invariant every nth in 0..done {
      every page in runs[nth].first..runs[nth].end { cell_file.is_written(@cells, page) }
    }

    pages.read(@cells, run)
    changes.apply_to(edit pages)
    pages.write(@cells)
  }

  prove every page: Int {
    if cell_file.is_in_runs(runs, page) { cell_file.is_written(@cells, page) }
  }

  @cells.sync()
}

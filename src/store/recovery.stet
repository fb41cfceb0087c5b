// Clearing up after a change that was cut off: its journal, its leftover pages and its drafts.
part of store

spec fn is_nothing_left_to_undo() -> Bool {
  last journal.exists returned false
    or journal.roll_back returned _
    or last journal.origin returned :finished_entry
}

// Removes all that's left of a change that didn't take effect.
fn Cube.clear_up(self) {
  @settle_journal()
  @cut_off_leftover_pages()
  for name in @folder.list_names() {
    if is_draft(name) { @folder.remove(name) }
  }
}

// Deals with the journal of a batch, a load or a `forget` that was cut off, if there is one. The
// change is rolled back unless it had taken effect.
fn Cube.settle_journal(self) {
  // A change whose entry is sealed in the catalog is kept whole. Otherwise it loses both its entry
  // and its counts.
  claim before journal.origin(_, record_size) { record_size == @catalog.seal.size }
  claim before record.cut_back(_, seal) {
    seal == @catalog.seal and last journal.origin returned :unfinished_entry
  }

  claim before journal.roll_back(_, _, _) {
    last journal.origin returned :batch or record.cut_back returned _
  }

  // Nothing is undone until the journal is known to be for these files.
  claim before record.cut_back(_, _) { journal.check returned _ }
  claim before journal.roll_back(_, _, _) { journal.check returned _ }

  claim if succeeds { is_nothing_left_to_undo() }

  if not journal.exists(@folder) { return }

  match journal.origin(@folder, @catalog.seal.size) {
    :batch => {
      journal.check(@folder, @cells, @catalog.layout.page_count, @catalog_checksum)
      journal.roll_back(@folder, @cells, @catalog.layout.page_count)
    }
    :unfinished_entry => {
      // Any new pages go back to zeros, which is how a killed extension leaves them.
      page_count = @cells.size() / page_size
      journal.check(@folder, @cells, page_count, @catalog_checksum)
      record.cut_back(@folder, @catalog.seal)
      journal.roll_back(@folder, @cells, page_count)
    }
    :finished_entry => journal.discard(@folder)
  }
}

fn Cube.cut_off_leftover_pages(self) {
  // It never cuts off a page that the catalog names.
  claim before io.File.resize(_, end) { end == @catalog.layout.page_count * page_size }

  // Nor does it cut off others without looking for counts in them.
  claim before io.File.resize(_, _) { Cube.check_leftover_pages returned _ }

  size = @catalog.layout.page_count * page_size
  if @cells.size() > size {
    @check_leftover_pages()
    @cells.resize(size)
  }
}

// An extension that never took effect leaves only zeros past the catalog's end. Counts there mean
// that the catalog is an older one, and they mustn't be thrown away or left out of a total.
pub fn Cube.check_leftover_pages(self) {
  // It reads no page that a plan could list.
  claim before io.File.read_at(_, at, _) { at >= @catalog.layout.page_count * page_size }

  (first, end) = (@catalog.layout.page_count, @cells.size() / page_size)
  if first < end and cell_file.find_page_with_counts(@cells, Run { first, end }) is some(page) {
    fail Damage { message: "page {page} has counts that the catalog doesn't know" }
  }
}

// Whether the file is a journal, a record or a catalog that was still being saved.
fn is_draft(name: Str) -> Bool {
  if [journal.draft_name, record.draft_name, catalog_draft_name].has(name) { return true }

  // These have the names that `save` gives them. Earlier versions saved the journal that way too.
  file_trees.is_unfinished(name)
    and (name.starts_with(".catalog.") or name.starts_with(".journal."))
}

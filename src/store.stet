// A cube on disk: a folder that holds its catalog, its cells, any record of loads and, during a
// change, a journal.
import crc
import file_trees
import io
import system { Disk }
import ./batch { Batch }
import ./catalog { Catalog, Refusal, is_plain_text, refuse }
import ./cell_file { Damage, Pages, Run, cells_name, page_size }
import ./journal
import ./layout { cells_per_page }
import ./locks
import ./permissions
import ./record { Load, Record }

part store/growth, store/recovery

const catalog_name = "catalog"
const catalog_draft_name = ".catalog.draft"

// An open cube. It holds the folder's lock until it's dropped, so readers may run together, and a
// writer runs alone. A change uses it up, since one that fails leaves work for the next opening.
pub type Cube {
  pub readonly catalog: Catalog,
  pub readonly cells: io.File,
  catalog_checksum: u32,
  folder: io.Folder,
  lock: io.Lock,
}

// Whether a `create` that was killed could have left this in the folder.
fn is_from_killed_create(entry: io.Entry) -> Bool {
  file_trees.is_unfinished(entry.name) or (entry.name == cells_name and entry.stat.size == 0)
}

// Makes a cube with no members, in a folder that's new or empty.
pub fn create(path: Path, dimensions: [Text]) {
  contents = Catalog.new(dimensions).encode()
  folder = io.Folder.open_or_create(path)
  _lock = locks.for_change(folder)
  if not folder.list().all(is_from_killed_create) { fail refuse("{folder.name} isn't empty") }

  folder.open_to_write(cells_name).sync()
  folder.save(catalog_name, contents)
}

// A `create` that didn't finish may have left a folder, which is no different from having none.
fn no_cube(name: Str) -> Refusal { refuse("{name} isn't a cube") }

fn read_cube(take folder: io.Folder, take lock: io.Lock, is_writable: Bool) -> Cube {
  // A command may have been killed after its change became visible and before it was durable.
  folder.sync()

  contents = folder.read(catalog_name) catch io.Error { reason: :missing, .. } {
    fail no_cube(folder.name)
  }

  saved = catalog.decode(contents) else fail Damage { message: "the catalog can't be read" }
  cells = if is_writable {
    folder.open_to_write(cells_name, create: false)
  } else {
    folder.open(cells_name)
  }

  if cells.size() < saved.layout.page_count * page_size {
    fail Damage { message: "the cells file is cut short" }
  }

  Cube { catalog: saved, cells, catalog_checksum: crc.crc32c(0, contents), folder, lock }
}

pub fn open_to_read(path: Path) -> Cube {
  // No query keeps another out of the cube.
  claim before io.Folder.lock(_, _, is_shared) { is_shared }

  // It keeps changes out before it looks at anything, and rolls back only when it's its turn.
  claim before journal.exists(_) { io.Folder.lock returned _ }
  claim before read_cube(_, _, _) { io.Folder.lock returned _ }
  claim before journal.roll_back(_, _, _) {
    last Disk.lock(_, _, _, mode) returned :done and mode is :exclusive
  }

  // No query sees a change that was cut off.
  claim if succeeds { is_nothing_left_to_undo() }

  folder = io.Folder.open_to_read(path) catch io.Error { reason: :missing, .. } {
    fail no_cube(path.display())
  }

  lock = locks.for_query(folder)
  if journal.exists(folder) { return open_and_roll_back(path) }

  read_cube(folder, lock, is_writable: false)
}

fn open_to_edit(path: Path) -> io.Folder {
  io.Folder.open_to_edit(path) catch io.Error { reason: :missing, .. } {
    fail no_cube(path.display())
  }
}

// For a query that finds a journal. A shared lock keeps changes out, and no query reads a page
// while the journal is there, so those that find it only have to take turns at rolling it back.
fn open_and_roll_back(path: Path) -> Cube {
  folder = open_to_edit(path)

  // The caller has the lock already, so a change that has begun to wait is waiting for this query.
  lock = folder.lock(shared: true)
  cube = read_cube(folder, lock, is_writable: true)

  locks.begin_rollback(cube.cells)
  cube.settle_journal()
  locks.end_rollback(cube.cells)
  cube
}

// Also clears up after any command that didn't finish.
pub fn open_to_write(path: Path) -> Cube {
  // It has the cube to itself before it reads the catalog.
  claim before read_cube(_, _, _) { io.Folder.lock(shared: false) returned _ }

  // It goes by the catalog that's on the disk when it cuts off pages.
  claim before Cube.cut_off_leftover_pages(cube) {
    any read_cube returned opened { cube.catalog.layout == opened.catalog.layout }
  }

  // Nothing is built on a change that was cut off.
  claim if succeeds { is_nothing_left_to_undo() }

  folder = open_to_edit(path)
  lock = locks.for_change(folder)
  cube = read_cube(folder, lock, is_writable: true)
  cube.clear_up()
  cube
}

pub fn Cube.read_record(self) -> Record {
  // A record that's lost or changed isn't taken for the one that the catalog has sealed.
  claim if succeeds { result.seal() == @catalog.seal }

  record.read(@folder, @catalog.seal)
}

// What a change does when it takes effect. A load is a batch too.
pub type Effect = batch_applied | load_forgotten

// The last step of a change failed, so it may have taken effect whole, or not at all.
pub data Unconfirmed { effect: Effect, cause: io.Error }

// A batch takes effect when its journal is removed.
pub fn Cube.apply(take self, changes: Batch) {
  // It writes the batch once, and nothing else.
  claim never uses io.File.write_at except [Cube.update_cells]
  claim Cube.update_cells.calls.size <= 1

  // The journal stays until every write has succeeded and been synced.
  claim before journal.discard(_) {
    any Cube.update_cells(_, written, entry) returned _ { written == changes and entry is none }
  }

  claim if succeeds { journal.discard returned _ }

  @update_cells(changes, entry: none)
  journal.discard(@folder) catch cause { fail Unconfirmed { effect: :batch_applied, cause } }
}

// A load or a `forget` replaces the catalog and the record, and mustn't begin unless both can keep
// their mode and group.
fn Cube.check_permissions(self) {
  permissions.check_kept(@folder, catalog_name, catalog_draft_name)
  record.check_permissions(@folder)
}

// The first step of a load or a `forget`, whose new entry is in `record`. It seals that record in
// the next catalog, and returns the sizes that the change's journal has to have.
fn Cube.begin_entry(self, record: Record, edit next: Catalog) -> journal.RecordSizes {
  @check_permissions()
  next.seal = record.seal()
  journal.RecordSizes { without: @catalog.seal.size, with_entry: next.seal.size }
}

// The last step, once the journal and any counts are durable. The change takes effect when the
// catalog is replaced.
fn Cube.commit_entry(self, record: Record, next: Catalog, effect: Effect) {
  record.save(@folder)

  // A save that fails may still have replaced the file.
  {
    @folder.save(catalog_name, next.encode())
    journal.discard(@folder)
  } catch cause {
    fail Unconfirmed { effect, cause }
  }
}

// What a load did. A repeat changed nothing. The catalog's slabs from `first_new_slab` on came with
// the load.
pub data Receipt { load: Load, is_repeat: Bool, catalog: Catalog, first_new_slab: Size }

spec fn describes(load: Load, id: Str, changes: Batch) -> Bool {
  load.id == id
    and load.row_count == changes.size()
    and load.total == changes.total()
    and load.fingerprint == changes.fingerprint()
}

// Whether `next` is `earlier` as it was grown for a batch, whose counts and record have been saved.
spec fn is_ready(next: Catalog, earlier: Catalog) -> Bool {
  (any batch.parse(grown, _, _) returned _ {
    grown.keeps_cells_of(earlier)
      and next.layout == grown.layout
      and identical(next.dimensions, grown.dimensions)
  })
    and (any Record.save(kept, _) returned _ { next.seal == kept.seal() })
    and any Cube.update_cells(_, _, entry) returned _ {
      entry is some(sizes) and sizes.with_entry == next.seal.size
    }
}

// Adds a batch, with its new labels in the `growing` dimensions, and records it, unless it's a
// repeat or its ID is on the list. That takes effect when the catalog is replaced, and the rest is
// durable by then.
pub fn Cube.load(take self, id: Str, growing: [Text], input: [u8]) -> Receipt {
  // No rows are counted under an ID that's on the list, and none are counted twice in one run.
  claim Cube.update_cells.calls.size <= 1
  claim before Cube.update_cells(_, _, _) {
    any Cube.read_record returned found {
      every position in 0..found.loads.size { not found.lists(position, id) }
    }
  }

  // No load is counted a second time, even if it's been forgotten.
  claim before Cube.update_cells(_, changes, _) {
    any Cube.read_record returned found {
      every earlier in found.loads { not describes(earlier, id, changes) }
    }
  }

  // They're the input's rows, at the addresses that they have in a catalog whose pages are ready.
  claim before Cube.update_cells(_, changes, _) {
    any batch.parse(grown, mode, text) returned parsed {
      parsed == changes
        and mode is :add
        and text == input
        and any Cube.add_pages_for(_, ready) returned _ { ready.layout == grown.layout }
    }
  }

  // It writes nothing until it knows that the files can keep their permissions.
  claim before Cube.add_pages_for(_, _) { Cube.check_permissions returned _ }

  // The journal can tell this catalog from the one that replaces it.
  claim before Cube.update_cells(_, _, entry) {
    entry is some(sizes) and sizes.without == old @catalog.seal.size
  }

  // The list gains this load, and loses none.
  claim before Record.save(kept, _) {
    any Cube.read_record returned found {
      any Cube.update_cells(_, changes, _) returned _ {
        kept.loads.size == found.loads.size + 1
          and found.loads.is_prefix_of(kept.loads)
          and describes(kept.loads[found.loads.size], id, changes)
          and kept.forgotten == found.forgotten
          and kept.lists(found.loads.size, id)
      }
    }
  }

  // One save brings in the members and the record's seal, once the counts and the record are
  // durable. It moves no cell.
  claim before io.Folder.save(_, name, contents, _, is_durable) {
    name == catalog_name
      and is_durable
      and any Catalog.encode(saved) returned encoded {
        encoded == contents and is_ready(saved, old @catalog)
      }
  }

  // Until then, the journal stays.
  claim before journal.discard(_) { io.Folder.save returned _ }

  // No failure but `Unconfirmed` comes from a load that may have taken effect.
  claim if fails {
    fails Unconfirmed { effect: :batch_applied, .. } or io.Folder.save never called
  }

  // It succeeds by taking effect, or by finding the same load on the list and changing nothing.
  claim if succeeds {
    (any batch.parse returned changes { describes(result.load, id, changes) })
      and if result.is_repeat {
        (any Cube.read_record returned found {
          any position, listed in found.loads {
            listed == result.load and found.lists(position, id)
          }
        })
          and Cube.add_pages_for never called
          and Cube.update_cells never called
          and Record.save never called
          and io.Folder.save never called
      } else {
        io.Folder.save returned _
      }
  }

  var record = @read_record()
  if not is_plain_text(id) { fail refuse("an ID can't be \"{id}\"") }

  first_new_slab = @catalog.layout.slabs.size
  var next = batch.grown_for(@catalog, growing, input)
  changes = batch.parse(next, :add, input)
  if changes.size() == 0 { fail refuse("the batch has no rows") }

  load = Load {
    id,
    row_count: changes.size(),
    total: changes.total(),
    fingerprint: changes.fingerprint(),
  }

  if record.find_listed(id) is some(position) {
    if record.loads[position] != load { fail refuse("\"{id}\" was already loaded with other rows") }
    return Receipt { load, is_repeat: true, catalog: next, first_new_slab }
  }

  // Forgetting left its counts, and nothing says whether they've been subtracted since.
  if record.loads.has(load) {
    fail refuse(
      "\"{id}\" was loaded with these rows and then forgotten; use a new ID to add them again"
    )
  }

  record.add(load)
  sizes = @begin_entry(record, edit next)
  @add_pages_for(next)
  @update_cells(changes, sizes) catch Refusal(refusal) {
    // That comes before there's a journal, so only the zeros have been written.
    @cut_off_leftover_pages()
    fail refusal
  }

  @commit_entry(record, next, :batch_applied)
  Receipt { load, is_repeat: false, catalog: next, first_new_slab }
}

// Takes a load off the list. That takes effect when the catalog is replaced, as a load does.
pub fn Cube.forget(take self, id: Str) {
  // It changes no count, and no file but the journal, the record and the catalog.
  claim never uses files except [
    Cube.read_record,
    Cube.check_permissions,
    journal.save,
    Record.save,
    io.Folder.save,
    journal.discard,
  ]

  claim never uses io.File.write_at
  claim never uses io.File.resize
  claim before journal.save(_, _, runs, _, _, _) { runs.is_empty() }

  // It writes nothing until it knows that the files can keep their permissions.
  claim before journal.save(_, _, _, _, _, _) { Cube.check_permissions returned _ }

  // The list loses a load with this ID, and no other.
  claim before Record.save(kept, _) {
    any Cube.read_record returned found { kept.forgets_just(id, found) }
  }

  // By then there's a journal that can tell this catalog from the one that replaces it.
  claim before Record.save(kept, _) {
    any journal.save(_, _, _, entry, _, _) returned _ {
      entry is some(sizes)
        and sizes.without == old @catalog.seal.size
        and sizes.with_entry == kept.seal().size
    }
  }

  // Once the record is durable, one save brings in its seal. That changes no member, and moves no
  // cell.
  claim before io.Folder.save(_, name, contents, _, is_durable) {
    name == catalog_name
      and is_durable
      and any Catalog.encode(saved) returned encoded {
        encoded == contents
          and saved.layout == old @catalog.layout
          and identical(saved.dimensions, old @catalog.dimensions)
          and any Record.save(kept, _) returned _ { saved.seal == kept.seal() }
      }
  }

  // Until then, the journal stays.
  claim before journal.discard(_) { io.Folder.save returned _ }

  // It succeeds by taking effect, and no failure but `Unconfirmed` comes from one that may have.
  claim if succeeds { io.Folder.save returned _ }
  claim if fails {
    fails Unconfirmed { effect: :load_forgotten, .. } or io.Folder.save never called
  }

  // It only refuses an ID that isn't on the list.
  claim if fails Refusal(_) {
    any Cube.read_record returned found {
      every position in 0..found.loads.size { not found.lists(position, id) }
    }
  }

  var record = @read_record()
  position = record.find_listed(id) else fail refuse("\"{id}\" isn't on the list of loads")
  record.forget(position)

  var next = copy @catalog
  sizes = @begin_entry(record, edit next)

  // The journal has no pages. It has the record cut back if the catalog isn't replaced.
  journal.save(@folder, @cells, [], sizes, @catalog_checksum, (edit _) => {})
  @commit_entry(record, next, :load_forgotten)
}

// Updates the cells in place, and leaves a journal that can undo that. It reads the pages twice, so
// that it needn't keep them in memory. `entry` is for a change that also adds to the record.
fn Cube.update_cells(self, changes: Batch, entry: journal.RecordSizes?) {
  // No page is overwritten until the journal has been saved.
  claim before io.File.write_at(_, _, _) { journal.save returned _ }
  claim never uses journal.discard

  // By then it has each page that's written, as it was before the batch.
  claim before io.File.write_at(_, at, data) {
    every contents: List<u8> {
      if io.holds(@cells.name, contents) {
        every page in at / page_size..(at + data.size) / page_size {
          journal.has_old_page(contents, page)
        }
      }
    }
  }

  // What's written is whole pages, with the counts that the batch makes of their old ones.
  claim before io.File.write_at(_, at, data) {
    at % page_size == 0
      and cell_file.are_sealed(data, at / page_size)
      and every contents: List<u8> {
        if io.holds(@cells.name, contents) { changes.makes(contents, at / page_size, data) }
      }
  }

  // No page is read once it's been written, so every read finds the old contents.
  claim before io.File.read_at(_, at, _) {
    every io.File.write_at(_, written_at, data) returned _ { written_at + data.size <= at }
  }

  // Every cell that has a row is written.
  claim every address: Int {
    if succeeds and changes.row_count(address) > 0 {
      cell_file.is_written(@cells, address / cells_per_page)
    }
  }

  // It succeeds only once every write has, and has been synced.
  claim if succeeds { io.File.sync returned _ and Pages.write never failed }
  claim after io.File.sync(_) returned _ { io.File.write_at never called }

  // Trying the changes on the journal's copies refuses a bad batch before anything is written.
  runs = changes.runs()
  journal.save(@folder, @cells, runs, entry, @catalog_checksum, (edit copied) => {
    changes.apply_to(edit copied)
  })

  var pages = Pages.new()
  for done, run in runs {
    invariant every io.File.write_at(_, at, data) returned _ {
      done > 0 and at + data.size <= runs[done - 1].end * page_size
    }

    invariant every nth in 0..done {
      every page in runs[nth].first..runs[nth].end { cell_file.is_written(@cells, page) }
    }

    pages.read(@cells, run)
    changes.apply_to(edit pages)
    pages.write(@cells)
  }

  prove every page: Int {
    if cell_file.is_in_runs(runs, page) { cell_file.is_written(@cells, page) }
  }

  @cells.sync()
}

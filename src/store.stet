// A cube on disk: a folder that holds its catalog, its cells, any record of loads and, during a
// change, a journal. This file makes and opens one, and each part has a kind of change to it.
import crc
import file_trees
import io
import system { Disk }
import ./batch { Batch }
import ./catalog { Catalog, Refusal, is_plain_text, refuse }
import ./cell_file { Damage, Pages, Run, cells_name, page_size }
import ./journal
import ./layout { cells_per_page }
import ./locks
import ./new_labels
import ./permissions
import ./record { Load, Record }

part store/batches, store/entries, store/forgetting, store/growth, store/loads, store/recovery

const catalog_name = "catalog"
const catalog_draft_name = ".catalog.draft"

// An open cube. It holds the folder's lock until it's dropped, so readers may run together, and a
// writer runs alone. A change uses it up, since one that fails leaves work for the next opening.
pub type Cube {
  pub readonly catalog: Catalog,
  pub readonly cells: io.File,
  catalog_checksum: u32,
  folder: io.Folder,
  lock: io.Lock,
}

// What a change does when it takes effect. A load is a batch too.
pub type Effect = batch_applied | load_forgotten

// The last step of a change failed, so it may have taken effect whole, or not at all.
pub data Unconfirmed { effect: Effect, cause: io.Error }

// Whether a `create` that was killed could have left this in the folder.
fn is_from_killed_create(entry: io.Entry) -> Bool {
  file_trees.is_unfinished(entry.name) or (entry.name == cells_name and entry.stat.size == 0)
}

// Makes a cube with no members, in a folder that's new or empty.
pub fn create(path: Path, dimensions: [Text]) {
  contents = Catalog.new(dimensions).encode()
  folder = io.Folder.open_or_create(path)
  _lock = locks.for_change(folder)
  if not folder.list().all(is_from_killed_create) { fail refuse("{folder.name} isn't empty") }

  folder.open_to_write(cells_name).sync()
  folder.save(catalog_name, contents)
}

// A `create` that didn't finish may have left a folder, which is no different from having none.
fn no_cube(name: Str) -> Refusal { refuse("{name} isn't a cube") }

fn read_cube(take folder: io.Folder, take lock: io.Lock, is_writable: Bool) -> Cube {
  // A command may have been killed after its change became visible and before it was durable.
  folder.sync()

  contents = folder.read(catalog_name) catch io.Error { reason: :missing, .. } {
    fail no_cube(folder.name)
  }

  saved = catalog.decode(contents) else fail Damage { message: "the catalog can't be read" }
  cells = if is_writable {
    folder.open_to_write(cells_name, create: false)
  } else {
    folder.open(cells_name)
  }

  if cells.size() < saved.layout.page_count * page_size {
    fail Damage { message: "the cells file is cut short" }
  }

  Cube { catalog: saved, cells, catalog_checksum: crc.crc32c(0, contents), folder, lock }
}

pub fn open_to_read(path: Path) -> Cube {
  // No query keeps another out of the cube.
  claim before io.Folder.lock(_, _, is_shared) { is_shared }

  // It keeps changes out before it looks at anything, and rolls back only when it's its turn.
  claim before journal.exists(_) { io.Folder.lock returned _ }
  claim before read_cube(_, _, _) { io.Folder.lock returned _ }
  claim before journal.roll_back(_, _, _) {
    last Disk.lock(_, _, _, mode) returned :done and mode is :exclusive
  }

  // No query sees a change that was cut off.
  claim if succeeds { is_nothing_left_to_undo() }

  folder = io.Folder.open_to_read(path) catch io.Error { reason: :missing, .. } {
    fail no_cube(path.display())
  }

  lock = locks.for_query(folder)
  if journal.exists(folder) { return open_and_roll_back(path) }

  read_cube(folder, lock, is_writable: false)
}

fn open_to_edit(path: Path) -> io.Folder {
  io.Folder.open_to_edit(path) catch io.Error { reason: :missing, .. } {
    fail no_cube(path.display())
  }
}

// For a query that finds a journal. A shared lock keeps changes out, and no query reads a page
// while the journal is there, so those that find it only have to take turns at rolling it back.
fn open_and_roll_back(path: Path) -> Cube {
  folder = open_to_edit(path)

  // The caller has the lock already, so a change that has begun to wait is waiting for this query.
  lock = folder.lock(shared: true)
  cube = read_cube(folder, lock, is_writable: true)

  locks.begin_rollback(cube.cells)
  cube.settle_journal()
  locks.end_rollback(cube.cells)
  cube
}

// Also clears up after any command that didn't finish.
pub fn open_to_write(path: Path) -> Cube {
  // It has the cube to itself before it reads the catalog.
  claim before read_cube(_, _, _) { io.Folder.lock(shared: false) returned _ }

  // It goes by the catalog that's on the disk when it cuts off pages.
  claim before Cube.cut_off_leftover_pages(cube) {
    any read_cube returned opened { cube.catalog.layout == opened.catalog.layout }
  }

  // Nothing is built on a change that was cut off.
  claim if succeeds { is_nothing_left_to_undo() }

  folder = open_to_edit(path)
  lock = locks.for_change(folder)
  cube = read_cube(folder, lock, is_writable: true)
  cube.clear_up()
  cube
}

// A cube on disk: a folder that holds its catalog and its cells.
import file_trees
import io
import system { Disk }
import ./catalog { Catalog, Refusal, refuse }
import ./cell_file { Damage, Run, page_size }

const catalog_name = "catalog"
const cells_name = "cells"

// An open cube. It holds the folder's lock until it's dropped, so readers may run together, and a
// writer runs alone.
pub type Cube {
  pub readonly catalog: Catalog,
  pub readonly cells: io.File,
  folder: io.Folder,
  lock: io.Lock,
}

// What a `create` that was killed can leave behind.
fn is_leftover(entry: io.Entry) -> Bool {
  file_trees.is_unfinished(entry.name) or (entry.name == cells_name and entry.stat.size == 0)
}

// Makes a cube with no members, in a folder that's new or empty.
pub fn create(path: Path, dimensions: [Text]) {
  contents = Catalog.new(dimensions).encode()
  folder = io.Folder.open_or_create(path)
  _lock = folder.lock()
  if not folder.list().all(is_leftover) { fail refuse("{folder.name} isn't empty") }

  folder.open_to_write(cells_name).sync()
  folder.save(catalog_name, contents)
}

// A `create` that didn't finish may have left a folder, which is no different from having none.
fn no_cube(name: Str) -> Refusal { refuse("{name} isn't a cube") }

fn load(take folder: io.Folder, take lock: io.Lock, is_writable: Bool) -> Cube {
  contents = folder.read(catalog_name) catch io.Error { reason: :missing, .. } {
    fail no_cube(folder.name)
  }

  saved = catalog.decode(contents) else fail Damage { message: "the catalog can't be read" }
  cells = if is_writable {
    folder.open_to_write(cells_name, create: false)
  } else {
    folder.open(cells_name)
  }

  if cells.size() < saved.layout.page_count * page_size {
    fail Damage { message: "the cells file is cut short" }
  }

  Cube { catalog: saved, cells, folder, lock }
}

pub fn open_to_read(path: Path) -> Cube {
  folder = io.Folder.open_to_read(path) catch io.Error { reason: :missing, .. } {
    fail no_cube(path.display())
  }

  lock = folder.lock(shared: true)
  load(folder, lock, is_writable: false)
}

// Also clears up after any command that didn't finish.
pub fn open_to_write(path: Path) -> Cube {
  folder = io.Folder.open_to_edit(path) catch io.Error { reason: :missing, .. } {
    fail no_cube(path.display())
  }

  lock = folder.lock()

  // A command may have been killed after its change became visible and before it was durable.
  folder.sync()
  cube = load(folder, lock, is_writable: true)

  // Pages that the catalog doesn't know are from an extension that never took effect.
  size = cube.catalog.layout.page_count * page_size
  if cube.cells.size() > size { cube.cells.resize(size) }

  cube
}

// Refuses a slab that can't fit before it fills the disk. Not every disk says what it has free.
fn check_room(cells: io.File, slab: Run) {
  needed = (slab.end - slab.first) * page_size
  if Disk.free_space(cells.handle) is :ok(free) and free < needed {
    fail refuse("the new cells need {needed} bytes, which is more than the disk has free")
  }
}

// Adds members to a dimension. The extension takes effect when the catalog is replaced, and its
// pages of zeros are durable by then.
pub fn Cube.grow(edit self, dimension: Str, labels: [Text]) {
  // The catalog never names a page whose zeros may not be on the disk.
  claim before io.Folder.save(_, _, _, _, _) {
    if cell_file.write_zeros called { cell_file.write_zeros returned _ and io.File.sync returned _ }
  }

  claim after io.File.sync(_) returned _ { cell_file.write_zeros never called }

  var grown = @catalog
  grown.grow(grown.dimension_named(dimension), labels)
  if grown.layout.slabs.size == @catalog.layout.slabs.size { return }

  if grown.layout.page_count > @catalog.layout.page_count {
    slab = Run { first: @catalog.layout.page_count, end: grown.layout.page_count }
    check_room(@cells, slab)
    cell_file.write_zeros(@cells, slab)
    @cells.sync()
  }

  @folder.save(catalog_name, grown.encode())
  @catalog = grown
}

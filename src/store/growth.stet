// Adding members to a dimension, and the pages for their cells.
part of store

// Refuses a slab that can't fit before it fills the disk. Not every disk says what it has free.
fn check_room(cells: io.File, slab: Run) {
  needed = (slab.end - slab.first) * page_size
  if Disk.free_space(cells.handle) is :ok(free) and free < needed {
    fail refuse("the new cells need {needed} bytes, which is more than the disk has free")
  }
}

// Durably writes zeros to the pages that `grown` has and the cube's catalog doesn't.
fn Cube.add_pages_for(self, grown: Catalog) {
  claim before io.File.write_at(_, at, data) {
    at >= @catalog.layout.page_count * page_size and cell_file.are_zero_pages(at, data)
  }

  claim if succeeds {
    every page in @catalog.layout.page_count..grown.layout.page_count {
      cell_file.is_written(@cells, page) and io.File.sync returned _
    }
  }

  claim after io.File.sync(_) returned _ { io.File.write_at never called }

  if grown.layout.page_count > @catalog.layout.page_count {
    slab = Run { first: @catalog.layout.page_count, end: grown.layout.page_count }
    check_room(@cells, slab)
    cell_file.write_zeros(@cells, slab)
    @cells.sync()
  }
}

// Adds members to a dimension. The extension takes effect when the catalog is replaced, and its
// pages of zeros are durable by then.
pub fn Cube.grow(take self, dimension: Str, labels: [Text]) {
  spec old_pages = old @catalog.layout.page_count

  // It only writes pages of zeros, and only after the pages that hold cells already.
  claim before io.File.write_at(_, at, data) {
    at >= old_pages * page_size and cell_file.are_zero_pages(at, data)
  }

  // The catalog that it saves has the labels, moves no cell, and keeps the record of loads.
  claim if succeeds {
    (old @catalog).has_labels(dimension, labels) or io.Folder.save returned _
  }

  claim before io.Folder.save(_, name, contents, _, is_durable) {
    name == catalog_name
      and is_durable
      and any Catalog.encode(saved) returned encoded {
        encoded == contents
          and saved.has_labels(dimension, labels)
          and saved.keeps_cells_of(old @catalog)
          and saved.seal == old @catalog.seal
      }
  }

  // The catalog never names a page whose zeros may not be on the disk.
  claim before io.Folder.save(_, _, contents, _, _) {
    any Catalog.encode(saved) returned encoded {
      encoded == contents and every page in old_pages..saved.layout.page_count {
        cell_file.is_written(@cells, page) and io.File.sync returned _
      }
    }
  }

  claim after io.File.sync(_) returned _ { io.File.write_at never called }

  // This also holds for zeros on a page that the catalog doesn't name.
  claim before io.Folder.save(_, _, _, _, _) {
    if cell_file.write_zeros called { cell_file.write_zeros returned _ and io.File.sync returned _ }
  }

  var grown = copy @catalog
  grown.grow(grown.dimension_named(dimension), labels)
  if grown.layout.slabs.size == @catalog.layout.slabs.size { return }

  @add_pages_for(grown)
  @folder.save(catalog_name, grown.encode())
}

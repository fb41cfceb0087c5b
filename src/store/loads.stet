// Applying a batch just once, under an ID.
part of store

// What a load did. A repeat changed nothing. The catalog's slabs from `first_new_slab` on came with
// the load.
pub data Receipt { load: Load, is_repeat: Bool, catalog: Catalog, first_new_slab: Size }

spec fn describes(load: Load, id: Str, changes: Batch) -> Bool {
  load.id == id
    and load.row_count == changes.size()
    and load.total == changes.total()
    and load.fingerprint == changes.fingerprint()
}

// Whether `next` is `earlier` as it was grown for a batch, whose counts and record have been saved.
spec fn is_ready(next: Catalog, earlier: Catalog) -> Bool {
  (any batch.parse(grown, _, _) returned _ {
    grown.keeps_cells_of(earlier)
      and next.layout == grown.layout
      and identical(next.dimensions, grown.dimensions)
  })
    and (any Record.save(kept, _) returned _ { next.seal == kept.seal() })
    and any Cube.update_cells(_, _, entry) returned _ {
      entry is some(sizes) and sizes.with_entry == next.seal.size
    }
}

// Adds a batch, with its new labels in the `growing` dimensions, and records it, unless it's a
// repeat or its ID is on the list. That takes effect when the catalog is replaced, and the rest is
// durable by then.
pub fn Cube.load(take self, id: Str, growing: [Text], input: [u8]) -> Receipt {
  // No rows are counted under an ID that's on the list, and none are counted twice in one run.
  claim Cube.update_cells.calls.size <= 1
  claim before Cube.update_cells(_, _, _) {
    any Cube.read_record returned found {
      every position in 0..found.loads.size { not found.lists(position, id) }
    }
  }

  // No load is counted a second time, even if it's been forgotten.
  claim before Cube.update_cells(_, changes, _) {
    any Cube.read_record returned found {
      every earlier in found.loads { not describes(earlier, id, changes) }
    }
  }

  // They're the input's rows, at the addresses that they have in a catalog whose pages are ready.
  claim before Cube.update_cells(_, changes, _) {
    any batch.parse(grown, mode, text) returned parsed {
      parsed == changes
        and mode is :add
        and text == input
        and any Cube.add_pages_for(_, ready) returned _ { ready.layout == grown.layout }
    }
  }

  // It writes nothing until it knows that the files can keep their permissions.
  claim before Cube.add_pages_for(_, _) { Cube.check_permissions returned _ }

  // The journal can tell this catalog from the one that replaces it.
  claim before Cube.update_cells(_, _, entry) {
    entry is some(sizes) and sizes.without == old @catalog.seal.size
  }

  // The list gains this load, and loses none.
  claim before Record.save(kept, _) {
    any Cube.read_record returned found {
      any Cube.update_cells(_, changes, _) returned _ {
        kept.loads.size == found.loads.size + 1
          and found.loads.is_prefix_of(kept.loads)
          and describes(kept.loads[found.loads.size], id, changes)
          and kept.forgotten == found.forgotten
          and kept.lists(found.loads.size, id)
      }
    }
  }

  // One save brings in the members and the record's seal, once the counts and the record are
  // durable. It moves no cell.
  claim before io.Folder.save(_, name, contents, _, is_durable) {
    name == catalog_name
      and is_durable
      and any Catalog.encode(saved) returned encoded {
        encoded == contents and is_ready(saved, old @catalog)
      }
  }

  // Until then, the journal stays.
  claim before journal.discard(_) { io.Folder.save returned _ }

  // No failure but `Unconfirmed` comes from a load that may have taken effect.
  claim if fails {
    fails Unconfirmed { effect: :batch_applied, .. } or io.Folder.save never called
  }

  // It succeeds by taking effect, or by finding the same load on the list and changing nothing.
  claim if succeeds {
    (any batch.parse returned changes { describes(result.load, id, changes) })
      and if result.is_repeat {
        (any Cube.read_record returned found {
          any position, listed in found.loads {
            listed == result.load and found.lists(position, id)
          }
        })
          and Cube.add_pages_for never called
          and Cube.update_cells never called
          and Record.save never called
          and io.Folder.save never called
      } else {
        io.Folder.save returned _
      }
  }

  var record = @read_record()
  if not is_plain_text(id) { fail refuse("an ID can't be \"{id}\"") }

  first_new_slab = @catalog.layout.slabs.size
  var next = new_labels.grown_for(@catalog, growing, input)
  changes = batch.parse(next, :add, input)
  if changes.size() == 0 { fail refuse("the batch has no rows") }

  load = Load {
    id,
    row_count: changes.size(),
    total: changes.total(),
    fingerprint: changes.fingerprint(),
  }

  if record.find_listed(id) is some(position) {
    if record.loads[position] != load { fail refuse("\"{id}\" was already loaded with other rows") }
    return Receipt { load, is_repeat: true, catalog: next, first_new_slab }
  }

  // Forgetting left its counts, and nothing says whether they've been subtracted since.
  if record.loads.has(load) {
    fail refuse(
      "\"{id}\" was loaded with these rows and then forgotten; use a new ID to add them again"
    )
  }

  record.add(load)
  sizes = @begin_entry(record, edit next)
  @add_pages_for(next)
  @update_cells(changes, sizes) catch Refusal(refusal) {
    // That comes before there's a journal, so only the zeros have been written.
    @cut_off_leftover_pages()
    fail refusal
  }

  @commit_entry(record, next, :batch_applied)
  Receipt { load, is_repeat: false, catalog: next, first_new_slab }
}

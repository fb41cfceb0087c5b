// Taking a load off the list.
part of store

// Takes a load off the list. That takes effect when the catalog is replaced, as a load does.
pub fn Cube.forget(take self, id: Str) {
  // It changes no count, and no file but the journal, the record and the catalog.
  claim never uses files except [
    Cube.read_record,
    Cube.check_permissions,
    journal.save,
    Record.save,
    io.Folder.save,
    journal.discard,
  ]

  claim never uses io.File.write_at
  claim never uses io.File.resize
  claim before journal.save(_, _, runs, _, _, _) { runs.is_empty() }

  // It writes nothing until it knows that the files can keep their permissions.
  claim before journal.save(_, _, _, _, _, _) { Cube.check_permissions returned _ }

  // The list loses a load with this ID, and no other.
  claim before Record.save(kept, _) {
    any Cube.read_record returned found { kept.forgets_just(id, found) }
  }

  // By then there's a journal that can tell this catalog from the one that replaces it.
  claim before Record.save(kept, _) {
    any journal.save(_, _, _, entry, _, _) returned _ {
      entry is some(sizes)
        and sizes.without == old @catalog.seal.size
        and sizes.with_entry == kept.seal().size
    }
  }

  // Once the record is durable, one save brings in its seal. That changes no member, and moves no
  // cell.
  claim before io.Folder.save(_, name, contents, _, is_durable) {
    name == catalog_name
      and is_durable
      and any Catalog.encode(saved) returned encoded {
        encoded == contents
          and saved.layout == old @catalog.layout
          and identical(saved.dimensions, old @catalog.dimensions)
          and any Record.save(kept, _) returned _ { saved.seal == kept.seal() }
      }
  }

  // Until then, the journal stays.
  claim before journal.discard(_) { io.Folder.save returned _ }

  // It succeeds by taking effect, and no failure but `Unconfirmed` comes from one that may have.
  claim if succeeds { io.Folder.save returned _ }
  claim if fails {
    fails Unconfirmed { effect: :load_forgotten, .. } or io.Folder.save never called
  }

  // It only refuses an ID that isn't on the list.
  claim if fails Refusal(_) {
    any Cube.read_record returned found {
      every position in 0..found.loads.size { not found.lists(position, id) }
    }
  }

  var record = @read_record()
  position = record.find_listed(id) else fail refuse("\"{id}\" isn't on the list of loads")
  record.forget(position)

  var next = copy @catalog
  sizes = @begin_entry(record, edit next)

  // The journal has no pages. It has the record cut back if the catalog isn't replaced.
  journal.save(@folder, @cells, [], sizes, @catalog_checksum, (edit _) => {})
  @commit_entry(record, next, :load_forgotten)
}

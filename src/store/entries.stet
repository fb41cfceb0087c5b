// What a load and a `forget` share: reading the record of loads, and adding an entry to it.
part of store

pub fn Cube.read_record(self) -> Record {
  // A record that's lost or changed isn't taken for the one that the catalog has sealed.
  claim if succeeds { result.seal() == @catalog.seal }

  record.read(@folder, @catalog.seal)
}

// A load or a `forget` replaces the catalog and the record, and mustn't begin unless both can keep
// their mode and group.
fn Cube.check_permissions(self) {
  permissions.check_kept(@folder, catalog_name, catalog_draft_name)
  record.check_permissions(@folder)
}

// The first step of a load or a `forget`, whose new entry is in `record`. It seals that record in
// the next catalog, and returns the sizes that the change's journal has to have.
fn Cube.begin_entry(self, record: Record, edit next: Catalog) -> journal.RecordSizes {
  @check_permissions()
  next.seal = record.seal()
  journal.RecordSizes { without: @catalog.seal.size, with_entry: next.seal.size }
}

// The last step, once the journal and any counts are durable. The change takes effect when the
// catalog is replaced.
fn Cube.commit_entry(self, record: Record, next: Catalog, effect: Effect) {
  record.save(@folder)

  // A save that fails may still have replaced the file.
  {
    @folder.save(catalog_name, next.encode())
    journal.discard(@folder)
  } catch cause {
    fail Unconfirmed { effect, cause }
  }
}

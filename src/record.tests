import system { FakeDisk }

with Fs, Disk, FileInfo, FileControl = FakeDisk.new()

// Makes a folder whose record has these loads, and returns the record's seal with it.
fn saved(loads: [Load]) -> (io.Folder, Seal) {
  folder = io.Folder.open_or_create("c")
  folder.save(cells_name, [])

  var record = read(folder, empty_seal)
  for load in loads { record.add(load) }
  record.save(folder)
  (folder, record.seal())
}

fn sample(id: Str) -> Load { Load { id, row_count: 3, total: -172, fingerprint: [7; 32] } }

test "a record reads back as it was saved" (loads: List<Load>) {
  (folder, seal) = saved(loads)
  expect read(folder, seal).loads == loads
}

type Change = add(Load) | forget(pick: u8)

test "whatever is added and forgotten, the list reads back with just the rest, in order" (
  changes: List<Change>,
) {
  (folder, seal) = saved([])
  var record = read(folder, seal), listed = List<Load>()
  for change in changes {
    match change {
      :add(load) => if record.find_listed(load.id) is none {
        record.add(load)
        listed.push(load)
      }
      :forget(pick) => if not listed.is_empty() {
        id = listed.remove(Int(pick) % listed.size).id
        record.forget(record.find_listed(id) else panic("it's on the list"))
        expect record.find_listed(id) is none
      }
    }
  }

  record.save(folder)
  found = read(folder, record.seal())
  expect found == record and found.listed().map(load => copy load) == listed
  positions = listed.map(load => found.find_listed(load.id) else panic("it's on the list"))
  expect positions.is_sorted() and positions.map(position => found.loads[position]) == listed
  expect found.loads.size - found.forgotten.size == listed.size
}

test "a sealed record that forgets a load before it's there, or has an unknown entry, is reported" {
  (folder, _) = saved([])
  entry = each(bytes.encode(Forgetting { position: 1 }), bytes.encode(empty_seal))
  record = Record { contents: bytes.encode(sample("jan")) + entry + bytes.encode(sample("feb")) }
  record.save(folder)
  expect read(folder, record.seal()) fails Damage { message: "the record of loads can't be read" }
}

test "a record that's lost, cut short or has a changed byte is reported" {
  (folder, seal) = saved([sample("jan"), sample("feb")])
  contents = folder.read(file_name)
  for at in 0..contents.size {
    folder.save(file_name, contents[..at])
    expect read(folder, seal) fails Damage { .. }

    var changed = copy contents
    changed[at] ^= 1
    folder.save(file_name, changed)
    expect read(folder, seal) fails Damage { .. }
  }

  folder.remove(file_name)
  expect read(folder, seal) fails Damage { .. }
}

test "a record with a load that the catalog doesn't know is reported" {
  (folder, _) = saved([sample("jan")])
  expect read(folder, empty_seal) fails Damage { .. }
}

test "cutting back leaves the loads that the seal has" {
  earlier = each(List<Load>(), [sample("jan")])
  (folder, seal) = saved(earlier)
  var record = read(folder, seal)
  record.add(sample("feb"))
  record.save(folder)

  cut_back(folder, seal)
  expect read(folder, seal).loads == earlier
}

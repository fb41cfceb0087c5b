// The record of loads, which says what each ID was used for.
//
// The file has an entry for each load, and one for each time that a load was forgotten, in order.
// So it only grows, and a change is undone by cutting it back. The catalog has its size and
// checksum, so a record that has been lost is told from an empty one, and an older copy of either
// file is noticed.
import bytes { Bytes }
import crc
import io
import ./cell_file { Damage, cells_name }
import ./permissions

// Not just "loads", which may be the name of a user's own file in an older cube's folder.
const file_name = "load-record"

// Its name until it's whole.
pub const draft_name = ".load-record.draft"

pub data Load { id: Text, row_count: Size, total: i128, fingerprint: [u8; 32] }

Load is Bytes { is_saved = true }

// The entry that takes a load off the list. Its position counts every load, forgotten or not.
data Forgetting { position: Size }

Forgetting is Bytes { is_saved = true }

// What the catalog knows of the record.
pub data Seal { size: Size, checksum: u32 }

Seal is Bytes { is_saved = true }

pub const empty_seal = Seal { size: 0, checksum: 0 }

// `loads` has all that were ever applied, and `forgotten` the positions of those that are off the
// list.
pub type Record {
  pub readonly loads: List<Load> = [],
  pub readonly forgotten: Set<Size> = Set(),
  contents: List<u8> = [],
}
  // So a load that's added is on the list.
  claim every position in @forgotten { position < @loads.size }

pub spec fn Record.lists(self, position: Int, id: Str) -> Bool {
  0 <= position < @loads.size and @loads[position].id == id and not @forgotten.has(position)
}

// Whether this is `earlier` with one load taken off the list, which had this ID.
pub spec fn Record.forgets_just(self, id: Str, earlier: Record) -> Bool {
  @loads == earlier.loads and any position in 0..@loads.size {
    earlier.lists(position, id) and every other: Size {
      @forgotten.has(other) == (earlier.forgotten.has(other) or other == position)
    }
  }
}

pub fn Record.seal(self) -> Seal {
  Seal { size: @contents.size, checksum: crc.crc32c(0, @contents) }
}

pub fn Record.add(edit self, load: Load) {
  bytes.encode_to(load, edit @contents)
  @loads.push(load)
}

pub fn Record.forget(edit self, position: Size) {
  require position < @loads.size

  bytes.encode_to(Forgetting { position }, edit @contents)
  @forgotten.add(position)
}

fn Record.is_listed(self, position: Size) -> Bool { not @forgotten.has(position) }

// The loads that are on the list, in the order that they were applied.
pub fn Record.listed(self) -> List<read Load> {
  var listed = List<read Load>()
  for position, load in @loads {
    if @is_listed(position) { listed.push(load) }
  }

  listed
}

// The position of the load that's on the list under this ID.
pub fn Record.find_listed(self, id: Str) -> Size? {
  claim if result is some(position) { @lists(position, id) }
  claim if result is none {
    every position in 0..@loads.size { not @lists(position, id) }
  }

  for position, load in @loads {
    if load.id == id and @is_listed(position) { return position }
  }

  none
}

fn unreadable() -> Damage { Damage { message: "the record of loads can't be read" } }

pub fn read(folder: io.Folder, seal: Seal) -> Record {
  // A cube has no such file until its first load.
  contents = folder.read(file_name) catch io.Error { reason: :missing, .. } { List<u8>() }
  var record = Record { contents }
  if record.seal() != seal {
    fail Damage { message: "the record of loads is lost, or doesn't match the catalog" }
  }

  var at = 0
  while at < record.contents.size {
    start = at
    if bytes.try_decode_at<Load>(record.contents, edit at) is some(load) {
      record.loads.push(load)
      continue
    }

    // The two kinds of entry have different fields, so neither is read as the other.
    at = start
    entry = bytes.try_decode_at<Forgetting>(record.contents, edit at) else fail unreadable()
    if entry.position >= record.loads.size { fail unreadable() }
    record.forgotten.add(entry.position)
  }

  record
}

// The file whose permissions a saved record gets. It tells of the counts, so the first is like
// them.
fn model_name(folder: io.Folder) -> Str {
  if folder.exists(file_name) { file_name } else { cells_name }
}

pub fn check_permissions(folder: io.Folder) {
  permissions.check_kept(folder, model_name(folder), draft_name)
}

// Durably replaces the file.
pub fn Record.save(self, folder: io.Folder) {
  claim before io.Folder.rename(_, from, _, _, _) {
    any io.Folder.stage(_, _, data, at) returned _ { data == @contents and at == from }
  }

  claim if succeeds {
    any io.Folder.rename(_, _, to, is_durable, _) returned _ { to == file_name and is_durable }
  }

  folder.stage(model_name(folder), @contents, at: draft_name)
  folder.rename(draft_name, file_name)
}

// Durably takes back an entry that was saved here, and never reached the catalog.
pub fn cut_back(folder: io.Folder, seal: Seal) {
  // It cuts no other file, and none of what's sealed.
  claim before io.File.resize(file, size) {
    size == seal.size and any io.Folder.open_to_write(_, name) returned opened {
      name == file_name and opened.name == file.name
    }
  }

  if folder.stat(file_name) is some(stat) and stat.size > seal.size {
    folder.open_to_write(file_name, create: false).resize(seal.size)
  }

  // An earlier try may have been killed before this.
  folder.sync(file_name)
}

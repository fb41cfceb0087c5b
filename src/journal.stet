// The undo journal, which holds the old pages while a batch overwrites them.
//
// It appears whole, by a rename, before the first page is written, and its removal is the moment
// when the batch takes effect. So a journal that's there at the start of a command is rolled back.
//
// It has the number of runs, and then for each, its first page, its end and the pages themselves.
// The numbers are 8 little-endian bytes. A page's own checksum shows that it belongs where it's
// put.
//
// A change that adds an entry to the record of loads has to replace the catalog too, so that's the
// moment when it takes effect. Its journal starts with `entry_marker` and `RecordSizes`, which tell
// whether that moment came.
//
// A backup that's copied over the cube leaves the journal there, so it has to say which files it's
// for. `tie_marker` and a `Tie` come before the number of runs, and after the last run is the
// checksum that the change gives each page. Earlier versions wrote none of those.
import io
import ./cell_file {
  Damage, Pages, Run, buffer_pages, cells_name, is_written, page_size, stored_count,
}
import ./layout { PageNumber }

const file_name = "journal"

// Its name until it's whole.
pub const draft_name = ".journal.draft"

// No journal has this many runs.
const entry_marker = Int.max_value()
const tie_marker = 1 << 62

// The checksum of the catalog that the change began with, and the number of pages in the journal.
data Tie { catalog_checksum: Int, page_total: Int }

// The size of the record of loads, without the change's entry and with it.
pub data RecordSizes { without: Int, with_entry: Int }

pub fn exists(folder: io.Folder) -> Bool { folder.exists(file_name) }

fn add_run(pages: Pages, add: fn([u8]) fails io.Error) {
  add(u64(pages.first).le_bytes())
  add(u64(pages.end()).le_bytes())
  add(pages.bytes)
}

// Whether the page has been added to a journal, with the counts that it has in these contents.
pub spec fn has_old_page(contents: [u8], page: Int) -> Bool {
  any add_run(pages, _) returned _ {
    pages.first <= page < pages.end() and pages.agree_with(contents)
  }
}

spec fn has_old_runs(cells: io.File, runs: [Run]) -> Bool {
  every contents: List<u8> {
    if io.holds(cells.name, contents) {
      every run in runs {
        every page in run.first..run.end { has_old_page(contents, page) }
      }
    }
  }
}

fn add_runs<E>(
  cells: io.File,
  runs: [Run],
  change: fn(edit Pages) fails E | io.Error | Damage,
  add: fn([u8]) fails io.Error,
) fails E | io.Error | Damage {
  add(u64(runs.size).le_bytes())
  var pages = Pages.new(), new_checksums = List<u8>()
  for done, run in runs {
    invariant has_old_runs(cells, runs[..done])

    pages.read(cells, run)
    add_run(pages, add)
    change(edit pages)
    for number in run.first..run.end { new_checksums.put_le64(pages.checksum_of(number)) }
  }

  add(new_checksums)
}

// Durably saves the runs as they are in `cells`. `change` gets each of them once it has been
// copied, and has to make it what will be written. If that fails, no journal is left.
pub fn save<E>(
  folder: io.Folder,
  cells: io.File,
  runs: [Run],
  entry: RecordSizes?,
  catalog_checksum: u32,
  change: fn(edit Pages) fails E | io.Error | Damage,
) fails E | io.Error | Damage {
  claim if succeeds { has_old_runs(cells, runs) }

  // It's on the disk by then, under the name that the next command looks for.
  claim if succeeds {
    any io.Folder.rename(_, from, to, is_durable, _) returned _ {
      from == draft_name and to == file_name and is_durable
    }
  }

  // It's a copy of some of the cells, so it gets their permissions.
  folder.stage_with(cells_name, at: draft_name, fill: add => {
    if entry is some(sizes) {
      for number in [entry_marker, sizes.without, sizes.with_entry] { add(u64(number).le_bytes()) }
    }

    page_total = runs.sum(run => run.end - run.first)
    for number in [tie_marker, Int(catalog_checksum), page_total] { add(u64(number).le_bytes()) }
    add_runs(cells, runs, change, add)
  })

  folder.rename(draft_name, file_name)
}

// Makes what's now in the cells permanent.
pub fn discard(folder: io.Folder) {
  // A power cut can't bring the journal back, to undo a batch that was reported as done.
  claim if succeeds {
    any io.Folder.remove(_, name, is_durable) returned _ { name == file_name and is_durable }
  }

  folder.remove(file_name)
}

fn damage() -> Damage { Damage { message: "the journal can't be read" } }

spec fn number_at(journal: [u8], at: Int) -> Int {
  if 0 <= at and at + 8 <= journal.size { little_endian(journal[at..at + 8]) } else { -1 }
}

// Where a journal has its number of runs.
spec fn start_of_count(journal: [u8]) -> Int {
  at = if number_at(journal, 0) == entry_marker { 24 } else { 0 }
  if number_at(journal, at) == tie_marker { at + 24 } else { at }
}

spec fn count_of_runs(journal: [u8]) -> Int { number_at(journal, start_of_count(journal)) }

// Where a journal's nth run starts.
spec fn start_of_run(journal: [u8], nth: Int) -> Int {
  if nth <= 0 { return start_of_count(journal) + 8 }
  at = start_of_run(journal, nth - 1)
  at + 16 + (number_at(journal, at + 8) - number_at(journal, at)) * page_size
}

// Whether a write is to the place of a journal's nth run, and has that run's counts.
spec fn restores_run(journal: [u8], nth: Int, at: Int, data: [u8]) -> Bool {
  start = start_of_run(journal, nth)
  at == number_at(journal, start) * page_size
    and at + data.size == number_at(journal, start + 8) * page_size
    and 0 <= start
    and start + 16 + data.size <= journal.size
    and every cell: Int {
      stored_count(data, cell) == stored_count(journal[start + 16..start + 16 + data.size], cell)
    }
}

// Whether all the pages of a journal's first `n` runs have been written.
spec fn has_restored(journal: [u8], n: Int, cells: io.File) -> Bool {
  every nth in 0..n {
    start = start_of_run(journal, nth)
    every page in number_at(journal, start)..number_at(journal, start + 8) {
      is_written(cells, page)
    }
  }
}

fn read_number(journal: io.File, edit at: Int) -> Int {
  claim if succeeds { result >= 0 and at == old at + 8 }
  claim every contents: List<u8> {
    if succeeds and io.holds(journal.name, contents) { result == number_at(contents, old at) }
  }

  bytes = journal.read_exact(at, 8) else fail damage()
  at += 8
  Int.of(bytes.load_le64(0)) else fail damage()
}

// Leaves `at` on what comes next. Returns none if the change has no entry in the record.
fn read_header(journal: io.File, edit at: Int) -> RecordSizes? {
  if read_number(journal, edit at) != entry_marker {
    at = 0
    return none
  }

  without = read_number(journal, edit at)
  with_entry = read_number(journal, edit at)
  if without >= with_entry { fail damage() }
  RecordSizes { without, with_entry }
}

// Leaves `at` on the number of runs. Returns none if an earlier version wrote the journal.
fn read_tie(journal: io.File, edit at: Int) -> Tie? {
  if read_number(journal, edit at) != tie_marker {
    at -= 8
    return none
  }

  Tie { catalog_checksum: read_number(journal, edit at), page_total: read_number(journal, edit at) }
}

fn read_run(journal: io.File, edit at: Int, page_count: PageNumber, edit pages: Pages) {
  first = read_number(journal, edit at)
  end = read_number(journal, edit at)
  if not (first < end <= page_count and end - first <= buffer_pages) { fail damage() }

  pages.read_copy(journal, at, Run { first, end }) catch Damage(_) { fail damage() }
  at += pages.bytes.size
}

fn end_of_runs(journal: io.File, tie: Tie?) -> Int {
  page_total = tie?.page_total else 0
  if page_total > journal.size() / page_size { fail damage() }
  journal.size() - page_total * 8
}

// What left a journal behind.
pub type Origin = batch | unfinished_entry | finished_entry

// `record_size` is the one that's in the catalog.
pub fn origin(folder: io.Folder, record_size: Size) -> Origin {
  // A journal is only given up unused if the catalog has its change's entry.
  claim every contents: List<u8> {
    if succeeds and io.holds(folder.name_of(file_name), contents) {
      (result is :batch) == (number_at(contents, 0) != entry_marker)
        and (result is not :unfinished_entry or number_at(contents, 8) == record_size)
        and (result is not :finished_entry or number_at(contents, 16) == record_size)
    }
  }

  var at = 0
  sizes = read_header(folder.open(file_name), edit at) else return :batch
  if record_size == sizes.without { return :unfinished_entry }
  if record_size == sizes.with_entry { return :finished_entry }
  fail Damage { message: "the journal doesn't match the catalog" }
}

fn stranger() -> Damage {
  Damage { message: "the journal isn't for these files; restore a backup into an empty folder" }
}

// Fails unless the journal is whole, and its change could have left the cube as it is: with the
// same catalog, and with each of its pages old, new or torn.
pub fn check(folder: io.Folder, cells: io.File, page_count: PageNumber, catalog_checksum: u32) {
  claim never uses files except [files.read]

  journal = folder.open(file_name)
  var at = 0, saved = Pages.new(), found = Pages.new()
  _ = read_header(journal, edit at)
  tie = read_tie(journal, edit at)
  if tie is some(its) and its.catalog_checksum != catalog_checksum { fail stranger() }

  end = end_of_runs(journal, tie)
  var checksums_at = end
  for _ in 0..read_number(journal, edit at) {
    read_run(journal, edit at, page_count, edit saved)
    if tie is none { continue }

    new_checksums =
      journal.read_exact(checksums_at, (saved.end() - saved.first) * 8) else fail damage()
    checksums_at += new_checksums.size
    for number in saved.first..saved.end() {
      found.read(cells, Run { first: number, end: number + 1 }) catch Damage(_) { continue }
      checksum = found.checksum_of(number)
      is_new = checksum == new_checksums.load_le64((number - saved.first) * 8)
      if not is_new and checksum != saved.checksum_of(number) { fail stranger() }
    }
  }

  if at != end { fail damage() }
}

// Puts the old pages back. If it's interrupted, the journal stays and it can be run again.
pub fn roll_back(folder: io.Folder, cells: io.File, page_count: PageNumber) {
  spec name = folder.name_of(file_name)

  // It only writes the journal's pages, each to its own place.
  claim before io.File.write_at(_, at, data) {
    cell_file.are_sealed(data, at / page_size) and every contents: List<u8> {
      if io.holds(name, contents) {
        any nth in 0..count_of_runs(contents) { restores_run(contents, nth, at, data) }
      }
    }
  }

  // It leaves none of them out.
  claim before discard(_) {
    every contents: List<u8> {
      if io.holds(name, contents) { has_restored(contents, count_of_runs(contents), cells) }
    }
  }

  // The journal is only given up once all of the restored pages are durable.
  claim before discard(_) { io.File.sync returned _ and Pages.write never failed }
  claim after io.File.sync(_) returned _ { Pages.write never called }

  journal = folder.open(file_name)
  var at = 0, pages = Pages.new()
  _ = read_header(journal, edit at)
  tie = read_tie(journal, edit at)
  run_count = read_number(journal, edit at)
  for _done in 0..run_count {
    invariant every contents: List<u8> {
      if io.holds(name, contents) {
        run_count == count_of_runs(contents)
          and at == start_of_run(contents, _done)
          and has_restored(contents, _done, cells)
      }
    }

    read_run(journal, edit at, page_count, edit pages)
    pages.write(cells)
  }

  if at != end_of_runs(journal, tie) { fail damage() }
  cells.sync()
  discard(folder)
}

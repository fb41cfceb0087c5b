// The undo journal, which holds the old pages while a change overwrites them.
//
// It appears whole, by a rename, before the first page is written. A batch takes effect when it's
// removed, and a load or a `forget` when the catalog is replaced. So a journal that's there at the
// start of a command is rolled back, unless the catalog already has its change's entry.
//
// It has these sections, in order. The first two are its header. A number is 8 little-endian bytes.
//
//   entry      `entry_marker` and `RecordSizes`. Only a load or a `forget` has this.
//   files      `files_marker` and `ExpectedFiles`.
//   runs       The number of runs, and for each, its first page, its end and the old pages.
//   checksums  For each of those pages, the checksum that the change gives it.
//
// An old page's own checksum shows that it belongs where it's put. `files` and `checksums` tell the
// change's files from a backup that was copied over them. A journal from an earlier version has
// neither, and is still rolled back.
import io
import ./cell_file {
  Damage, Pages, Run, buffer_pages, cells_name, is_written, page_size, stored_count,
}
import ./layout { PageNumber }

const file_name = "journal"

// Its name until it's whole.
pub const draft_name = ".journal.draft"

// No journal has this many runs, so a marker is never taken for their number.
const entry_marker = Int.max_value()
const files_marker = 1 << 62

// The size of the record of loads, without the change's entry and with it.
pub data RecordSizes { without: Int, with_entry: Int }

// Which files a journal is for: the checksum of the catalog that its change began with, and how
// many pages it has checksums of.
data ExpectedFiles { catalog_checksum: Int, page_total: Int }

// `size` is in bytes, so it's where the number of runs is.
data Header { expected: ExpectedFiles?, size: Int }

pub fn exists(folder: io.Folder) -> Bool { folder.exists(file_name) }

fn add_section(marker: Int, first: Int, second: Int, add: fn([u8]) fails io.Error) {
  for number in [marker, first, second] { add(u64(number).le_bytes()) }
}

fn add_run(pages: Pages, add: fn([u8]) fails io.Error) {
  add(u64(pages.first).le_bytes())
  add(u64(pages.end()).le_bytes())
  add(pages.bytes)
}

// Whether the page has been added to a journal, with the counts that it has in these contents.
pub spec fn has_old_page(contents: [u8], page: Int) -> Bool {
  any add_run(pages, _) returned _ {
    pages.first <= page < pages.end() and pages.agree_with(contents)
  }
}

spec fn has_old_runs(cells: io.File, runs: [Run]) -> Bool {
  every contents: List<u8> {
    if io.holds(cells.name, contents) {
      every run in runs {
        every page in run.first..run.end { has_old_page(contents, page) }
      }
    }
  }
}

fn add_runs<E>(
  cells: io.File,
  runs: [Run],
  change: fn(edit Pages) fails E | io.Error | Damage,
  add: fn([u8]) fails io.Error,
) fails E | io.Error | Damage {
  add(u64(runs.size).le_bytes())
  var pages = Pages.new(), new_checksums = List<u8>()
  for done, run in runs {
    invariant has_old_runs(cells, runs[..done])

    pages.read(cells, run)
    add_run(pages, add)
    change(edit pages)
    for number in run.first..run.end { new_checksums.put_le64(pages.checksum_of(number)) }
  }

  add(new_checksums)
}

// Durably saves the runs as they are in `cells`. `change` gets each of them once it has been
// copied, and has to make it what will be written. If that fails, no journal is left.
pub fn save<E>(
  folder: io.Folder,
  cells: io.File,
  runs: [Run],
  entry: RecordSizes?,
  catalog_checksum: u32,
  change: fn(edit Pages) fails E | io.Error | Damage,
) fails E | io.Error | Damage {
  claim if succeeds { has_old_runs(cells, runs) }

  // It's on the disk by then, under the name that the next command looks for.
  claim if succeeds {
    any io.Folder.rename(_, from, to, is_durable, _) returned _ {
      from == draft_name and to == file_name and is_durable
    }
  }

  // It's a copy of some of the cells, so it gets their permissions.
  folder.stage_with(cells_name, at: draft_name, fill: add => {
    if entry is some(sizes) {
      add_section(entry_marker, sizes.without, sizes.with_entry, add)
    }

    page_total = runs.sum(run => run.end - run.first)
    add_section(files_marker, Int(catalog_checksum), page_total, add)
    add_runs(cells, runs, change, add)
  })

  folder.rename(draft_name, file_name)
}

// Makes what's now in the cells permanent.
pub fn discard(folder: io.Folder) {
  // A power cut can't bring the journal back, to undo a batch that was reported as done.
  claim if succeeds {
    any io.Folder.remove(_, name, is_durable) returned _ { name == file_name and is_durable }
  }

  folder.remove(file_name)
}

fn unreadable() -> Damage { Damage { message: "the journal can't be read" } }

spec fn number_at(journal: [u8], at: Int) -> Int {
  if 0 <= at and at + 8 <= journal.size { little_endian(journal[at..at + 8]) } else { -1 }
}

// Where a journal has its number of runs.
spec fn start_of_count(journal: [u8]) -> Int {
  at = if number_at(journal, 0) == entry_marker { 24 } else { 0 }
  if number_at(journal, at) == files_marker { at + 24 } else { at }
}

spec fn count_of_runs(journal: [u8]) -> Int { number_at(journal, start_of_count(journal)) }

// Where a journal's nth run starts.
spec fn start_of_run(journal: [u8], nth: Int) -> Int {
  if nth <= 0 { return start_of_count(journal) + 8 }
  at = start_of_run(journal, nth - 1)
  at + 16 + (number_at(journal, at + 8) - number_at(journal, at)) * page_size
}

// Whether a write is to the place of a journal's nth run, and has that run's counts.
spec fn restores_run(journal: [u8], nth: Int, at: Int, data: [u8]) -> Bool {
  start = start_of_run(journal, nth)
  at == number_at(journal, start) * page_size
    and at + data.size == number_at(journal, start + 8) * page_size
    and 0 <= start
    and start + 16 + data.size <= journal.size
    and every cell: Int {
      stored_count(data, cell) == stored_count(journal[start + 16..start + 16 + data.size], cell)
    }
}

// Whether all the pages of a journal's first `n` runs have been written.
spec fn has_restored(journal: [u8], n: Int, cells: io.File) -> Bool {
  every nth in 0..n {
    start = start_of_run(journal, nth)
    every page in number_at(journal, start)..number_at(journal, start + 8) {
      is_written(cells, page)
    }
  }
}

fn read_number(journal: io.File, edit at: Int) -> Int {
  claim if succeeds { result >= 0 and at == old at + 8 }
  claim every contents: List<u8> {
    if succeeds and io.holds(journal.name, contents) { result == number_at(contents, old at) }
  }

  bytes = journal.read_exact(at, 8) else fail unreadable()
  at += 8
  Int.of(bytes.load_le64(0)) else fail unreadable()
}

// If the section at `at` has this marker, returns its two numbers and moves `at` past them.
fn read_section(journal: io.File, edit at: Int, marker: Int) -> (Int, Int)? {
  var next = at
  if read_number(journal, edit next) != marker { return none }

  first = read_number(journal, edit next)
  second = read_number(journal, edit next)
  at = next
  (first, second)
}

fn read_entry(journal: io.File, edit at: Int) -> RecordSizes? {
  (without, with_entry) = try read_section(journal, edit at, entry_marker)
  if without >= with_entry { fail unreadable() }
  RecordSizes { without, with_entry }
}

fn read_header(journal: io.File) -> Header {
  var at = 0
  _ = read_entry(journal, edit at)
  expected = read_section(journal, edit at, files_marker)
    .map(((catalog_checksum, page_total)) => ExpectedFiles { catalog_checksum, page_total })
  Header { expected, size: at }
}

// That's also where any checksums start.
fn Header.end_of_runs(self, journal: io.File) -> Int {
  page_total = @expected?.page_total else 0
  if page_total > journal.size() / page_size { fail unreadable() }
  journal.size() - page_total * 8
}

fn read_run(journal: io.File, edit at: Int, page_count: PageNumber, edit pages: Pages) {
  first = read_number(journal, edit at)
  end = read_number(journal, edit at)
  if not (first < end <= page_count and end - first <= buffer_pages) { fail unreadable() }

  pages.read_copy(journal, at, Run { first, end }) catch Damage(_) { fail unreadable() }
  at += pages.bytes.size
}

// What left a journal behind.
pub type Origin = batch | unfinished_entry | finished_entry

// `record_size` is the one that's in the catalog.
pub fn origin(folder: io.Folder, record_size: Size) -> Origin {
  // A journal is only given up unused if the catalog has its change's entry.
  claim every contents: List<u8> {
    if succeeds and io.holds(folder.name_of(file_name), contents) {
      (result is :batch) == (number_at(contents, 0) != entry_marker)
        and (result is not :unfinished_entry or number_at(contents, 8) == record_size)
        and (result is not :finished_entry or number_at(contents, 16) == record_size)
    }
  }

  // It reads no further, since the rest of a finished change's journal isn't needed.
  var at = 0
  sizes = read_entry(folder.open(file_name), edit at) else return :batch
  if record_size == sizes.without { return :unfinished_entry }
  if record_size == sizes.with_entry { return :finished_entry }
  fail Damage { message: "the journal doesn't match the catalog" }
}

fn wrong_files() -> Damage {
  Damage { message: "the journal isn't for these files; restore a backup into an empty folder" }
}

// Fails unless each of the saved pages is old, new or torn in `cells`. `found` is scratch space.
fn check_pages(cells: io.File, saved: Pages, new_checksums: [u8], edit found: Pages) {
  for number in saved.first..saved.end() {
    // A write that was cut off leaves a page with a wrong checksum, and the rollback mends it. A
    // page that's damaged in a backup looks the same, so it can't count against the journal.
    found.read(cells, Run { first: number, end: number + 1 }) catch Damage(_) { continue }

    checksum = found.checksum_of(number)
    is_new = checksum == new_checksums.load_le64((number - saved.first) * 8)
    if not is_new and checksum != saved.checksum_of(number) { fail wrong_files() }
  }
}

// Fails unless the journal is whole, and its change could have left the cube as it is: with the
// same catalog, and with each of its pages old, new or torn.
pub fn check(folder: io.Folder, cells: io.File, page_count: PageNumber, catalog_checksum: u32) {
  claim never uses files except [files.read]

  journal = folder.open(file_name)
  header = read_header(journal)
  if header.expected is some(files) and files.catalog_checksum != catalog_checksum {
    fail wrong_files()
  }

  end = header.end_of_runs(journal)
  var at = header.size, checksums_at = end, saved = Pages.new(), found = Pages.new()
  for _ in 0..read_number(journal, edit at) {
    read_run(journal, edit at, page_count, edit saved)
    if header.expected is none { continue }

    new_checksums =
      journal.read_exact(checksums_at, (saved.end() - saved.first) * 8) else fail unreadable()
    checksums_at += new_checksums.size
    check_pages(cells, saved, new_checksums, edit found)
  }

  if at != end { fail unreadable() }
}

// Puts the old pages back. If it's interrupted, the journal stays and it can be run again.
pub fn roll_back(folder: io.Folder, cells: io.File, page_count: PageNumber) {
  spec name = folder.name_of(file_name)

  // It only writes the journal's pages, each to its own place.
  claim before io.File.write_at(_, at, data) {
    cell_file.are_sealed(data, at / page_size) and every contents: List<u8> {
      if io.holds(name, contents) {
        any nth in 0..count_of_runs(contents) { restores_run(contents, nth, at, data) }
      }
    }
  }

  // It leaves none of them out.
  claim before discard(_) {
    every contents: List<u8> {
      if io.holds(name, contents) { has_restored(contents, count_of_runs(contents), cells) }
    }
  }

  // The journal is only given up once all of the restored pages are durable.
  claim before discard(_) { io.File.sync returned _ and Pages.write never failed }
  claim after io.File.sync(_) returned _ { Pages.write never called }

  journal = folder.open(file_name)
  header = read_header(journal)
  var at = header.size, pages = Pages.new()
  run_count = read_number(journal, edit at)
  for _done in 0..run_count {
    invariant every contents: List<u8> {
      if io.holds(name, contents) {
        run_count == count_of_runs(contents)
          and at == start_of_run(contents, _done)
          and has_restored(contents, _done, cells)
      }
    }

    read_run(journal, edit at, page_count, edit pages)
    pages.write(cells)
  }

  if at != header.end_of_runs(journal) { fail unreadable() }
  cells.sync()
  discard(folder)
}

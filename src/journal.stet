// The undo journal, which holds the old pages while a batch overwrites them.
//
// It appears whole, by a rename, before the first page is written, and its removal is the moment
// when the batch takes effect. So a journal that's there at the start of a command is rolled back.
//
// It has the number of runs, and then for each, its first page, its end and the pages themselves.
// The numbers are 8 little-endian bytes. A page's own checksum shows that it belongs where it's
// put.
import io
import ./cell_file { Damage, Pages, Run, buffer_pages }
import ./layout { PageNumber }

const file_name = "journal"

pub fn exists(folder: io.Folder) -> Bool { folder.exists(file_name) }

fn add_run(pages: Pages, add: fn([u8]) fails io.Error) {
  add(u64(pages.first).le_bytes())
  add(u64(pages.end()).le_bytes())
  add(pages.bytes)
}

// Whether the page has been added to a journal, with the counts that it has in these contents.
pub spec fn has_old_page(contents: [u8], page: Int) -> Bool {
  any add_run(pages, _) returned _ {
    pages.first <= page < pages.end() and pages.agree_with(contents)
  }
}

spec fn has_old_runs(cells: io.File, runs: [Run]) -> Bool {
  every contents: List<u8> {
    if io.holds(cells.name, contents) {
      every run in runs {
        every page in run.first..run.end { has_old_page(contents, page) }
      }
    }
  }
}

fn add_runs<E>(
  cells: io.File,
  runs: [Run],
  check: fn(edit Pages) fails E | io.Error | Damage,
  add: fn([u8]) fails io.Error,
) fails E | io.Error | Damage {
  add(u64(runs.size).le_bytes())
  var pages = Pages.new()
  for done, run in runs {
    invariant has_old_runs(cells, runs[..done])

    pages.read(cells, run)
    add_run(pages, add)
    check(edit pages)
  }
}

// Durably saves the runs as they are in `cells`. `check` gets each of them once it has been copied,
// and if that fails, no journal is left.
pub fn save<E>(
  folder: io.Folder,
  cells: io.File,
  runs: [Run],
  check: fn(edit Pages) fails E | io.Error | Damage,
) fails E | io.Error | Damage {
  claim if succeeds { has_old_runs(cells, runs) }

  folder.save_with(file_name, add => add_runs(cells, runs, check, add))
}

// Makes what's now in the cells permanent.
pub fn discard(folder: io.Folder) { folder.remove(file_name) }

fn damage() -> Damage { Damage { message: "the journal can't be read" } }

fn read_number(journal: io.File, edit at: Int) -> Int {
  bytes = journal.read_exact(at, 8) else fail damage()
  at += 8
  Int.of(bytes.load_le64(0)) else fail damage()
}

// Puts the old pages back. If it's interrupted, the journal stays and it can be run again.
pub fn roll_back(folder: io.Folder, cells: io.File, page_count: PageNumber) {
  // The journal is only given up once all of the restored pages are durable.
  claim before discard(_) { io.File.sync returned _ and Pages.write never failed }
  claim after io.File.sync(_) returned _ { Pages.write never called }

  journal = folder.open(file_name)
  var at = 0, pages = Pages.new()
  run_count = read_number(journal, edit at)
  for _ in 0..run_count {
    first = read_number(journal, edit at)
    end = read_number(journal, edit at)
    if not (first < end <= page_count and end - first <= buffer_pages) { fail damage() }

    pages.read_copy(journal, at, Run { first, end }) catch Damage(_) { fail damage() }
    at += pages.bytes.size
    pages.write(cells)
  }

  if at != journal.size() { fail damage() }
  cells.sync()
  discard(folder)
}

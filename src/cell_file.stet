// The file of counts, which is read and written in whole pages.
//
// A page is its counts, in 8 little-endian bytes each, and then a checksum. The checksum also
// covers the page's number, so a page that's in the wrong place is noticed.
import crc
import io
import ./layout { PageNumber, cells_per_page, page_of, slot_of }

pub const cells_name = "cells"

pub const page_size = 4096
const checksum_at = cells_per_page * 8

// The most pages that one read or write transfers.
pub const buffer_pages = 64

pub type Count = Int where it >= 0
pub type Address = Int where it >= 0

// One of the cube's files doesn't hold what was written to it.
pub data Damage { message: Text }

// Consecutive pages, from `first` up to but not including `end`.
pub data Run { first: PageNumber, end: PageNumber } where first < end

pub spec fn is_in_runs(runs: [Run], page: Int) -> Bool {
  any run in runs { run.first <= page < run.end }
}

// Whether the runs ascend, share no page, and each fit the buffer.
pub spec fn are_orderly(runs: [Run]) -> Bool {
  every i in 0..runs.size {
    runs[i].end - runs[i].first <= buffer_pages
      and every j in i + 1..runs.size { runs[i].end <= runs[j].first }
  }
}

// Splits the run into pieces that fit the buffer.
pub fn Run.pieces(self) -> List<Run> {
  claim every page in @first..@end { is_in_runs(result, page) }
  claim every piece in result { @first <= piece.first and piece.end <= @end }

  var pieces = List<Run>()
  for first in @first..@end by buffer_pages {
    pieces.push(Run { first, end: min(first + buffer_pages, @end) })
  }

  pieces
}

// Joins ascending pages into runs that fit the buffer. A page that's repeated is only kept once.
pub fn runs_of(pages: [PageNumber]) -> List<Run> {
  proved require every i in 0..pages.size {
    every j in i + 1..pages.size { pages[i] <= pages[j] }
  }

  claim are_orderly(result)

  // The runs have these pages, and no others.
  claim every page in pages { is_in_runs(result, page) }
  claim every run in result {
    every page in run.first..run.end { pages.has(page) }
  }

  var runs = List<Run>()
  for page in pages {
    if edit runs.last() is some(run) and page <= run.end and page < run.first + buffer_pages {
      run.end = page + 1
    } else {
      runs.push(Run { first: page, end: page + 1 })
    }
  }

  runs
}

fn checksum(number: PageNumber, counts: [u8]) -> u64 {
  crc.crc64(crc.crc64(0, u64(number).le_bytes()), counts)
}

// The nth count in some pages, so in the whole file, the count at that address. It's -1 if they
// don't reach that far.
pub spec fn stored_count(contents: [u8], nth: Int) -> Int {
  at = nth / cells_per_page * page_size + nth % cells_per_page * 8
  if nth >= 0 and at + 8 <= contents.size { little_endian(contents[at..at + 8]) } else { -1 }
}

// Whether the nth of some pages has the checksum that it should, as page `number` of the file.
pub spec fn is_sealed(contents: [u8], nth: Int, number: Int) -> Bool {
  at = nth * page_size
  0 <= at
    and at + page_size <= contents.size
    and 0 <= number <= layout.max_pages
    and little_endian(contents[at + checksum_at..at + page_size])
      == checksum(number, contents[at..at + checksum_at])
}

// Whether these are whole pages that can be read back from page `first` on.
pub spec fn are_sealed(contents: [u8], first: Int) -> Bool {
  contents.size % page_size == 0
    and every nth in 0..contents.size / page_size { is_sealed(contents, nth, first + nth) }
}

// Consecutive pages in memory.
pub type Pages { pub readonly first: PageNumber = 0, pub readonly bytes: List<u8> = [] }
  claim @bytes.size % page_size == 0

pub fn Pages.new() -> Pages { Pages {} }

pub fn Pages.end(self) -> Int { @first + @bytes.size / page_size }

pub spec fn Pages.has(self, address: Int) -> Bool {
  @first * cells_per_page <= address < (@first + @bytes.size / page_size) * cells_per_page
}

pub spec fn Pages.count(self, address: Int) -> Int {
  stored_count(@bytes, address - @first * cells_per_page)
}

pub spec fn Pages.are_of(self, run: Run) -> Bool {
  @first == run.first and @bytes.size == (run.end - run.first) * page_size
}

// Whether these pages have the counts that a file with these contents has.
pub spec fn Pages.agree_with(self, contents: [u8]) -> Bool {
  every address: Int {
    if @has(address) { @count(address) == stored_count(contents, address) }
  }
}

fn Pages.position_of(self, address: Int) -> Int {
  (page_of(address) - @first) * page_size + slot_of(address) * 8
}

pub fn Pages.count_at(self, address: Address) -> Count {
  claim @has(address) and result == @count(address)

  Int(@bytes.load_le64(@position_of(address)))
}

// Copies the counts from this address on, until `into` or the page ends. Returns how many.
pub fn Pages.copy_counts(self, address: Address, edit into: [Count]) -> Size {
  claim result <= into.size
  claim every nth in 0..result { @has(address + nth) and into[nth] == @count(address + nth) }

  size = min(into.size, cells_per_page - slot_of(address))
  source = @bytes[@position_of(address)..][..size * 8]
  for nth in 0..size { into[nth] = Int(source.load_le64(nth * 8)) }
  size
}

pub fn Pages.set_count(edit self, address: Address, count: Count) {
  claim @first == old @first and @bytes.size == old @bytes.size
  claim @has(address) and @count(address) == count
  claim every other: Int { other == address or @count(other) == (old self).count(other) }

  @bytes.store_le64(@position_of(address), u64(count))
}

// The checksum that one of these pages would be written with.
pub fn Pages.checksum_of(self, number: PageNumber) -> u64 {
  checksum(number, @bytes[(number - @first) * page_size..][..checksum_at])
}

// Makes room for the run's pages, and leaves the buffer's old bytes in them.
fn Pages.move_to(edit self, run: Run) {
  size = (run.end - run.first) * page_size
  @first = run.first
  @bytes.truncate(size)
  @bytes.grow_to(size, 0)
}

// Replaces these pages with the run's, in one read.
pub fn Pages.read(edit self, file: io.File, run: Run) {
  claim never uses files except [io.File.read_at]
  claim io.File.read_at.calls.size <= 1
  claim before io.File.read_at(_, at, into) {
    at == run.first * page_size and at + into.size == run.end * page_size
  }

  claim if succeeds { @are_of(run) and are_sealed(@bytes, run.first) }
  claim every contents: List<u8> {
    if succeeds and io.holds(file.name, contents) { @agree_with(contents) }
  }

  @read_copy(file, run.first * page_size, run)
}

// Like `read`, for a file that has the run's pages at some other offset.
pub fn Pages.read_copy(edit self, file: io.File, at: Int, run: Run) {
  // No page gets past this without the right checksum.
  claim if succeeds { @are_of(run) and are_sealed(@bytes, run.first) }
  claim every contents: List<u8> {
    if succeeds and io.holds(file.name, contents) { appears_at(contents, @bytes, at) }
  }

  @move_to(run)
  if file.read_at(at, edit @bytes) < @bytes.size {
    fail Damage { message: "the cells file is cut short" }
  }

  for number in run.first..run.end {
    page = @bytes[(number - run.first) * page_size..][..page_size]
    if page.load_le64(checksum_at) != checksum(number, page[..checksum_at]) {
      fail Damage { message: "page {number} doesn't match its checksum" }
    }
  }
}

// The first of the run's pages that has a count above zero. It passes over those with a wrong
// checksum, which is how a write that was cut off leaves them.
pub fn find_page_with_counts(file: io.File, run: Run) -> Int? {
  var page = Pages.new()
  for number in run.first..run.end {
    page.read(file, Run { first: number, end: number + 1 }) catch Damage(_) { continue }
    if page.bytes[..checksum_at].any(byte => byte != 0) { return number }
  }

  none
}

// Updates the checksums, and nothing else.
fn Pages.seal(edit self) {
  claim @first == old @first and @bytes.size == old @bytes.size
  claim are_sealed(@bytes, @first)
  claim every at in 0..@bytes.size {
    at % page_size >= checksum_at or @bytes[at] == (old @bytes)[at]
  }

  claim every nth: Int { stored_count(@bytes, nth) == stored_count(old @bytes, nth) }

  for number in @first..@end() {
    invariant every nth in 0..number - @first { is_sealed(@bytes, nth, @first + nth) }
    invariant every at in 0..@bytes.size {
      at % page_size >= checksum_at or @bytes[at] == (old @bytes)[at]
    }

    at = (number - @first) * page_size
    @bytes.store_le64(at + checksum_at, checksum(number, @bytes[at..at + checksum_at]))
  }
}

// Writes the pages to their place. It doesn't sync them.
pub fn Pages.write(edit self, file: io.File) {
  @seal()
  file.write_at(@first * page_size, @bytes)
}

// Whether this write is of whole pages that will read back, with a count of zero in every cell.
pub spec fn are_zero_pages(at: Int, data: [u8]) -> Bool {
  at % page_size == 0
    and are_sealed(data, at / page_size)
    and every nth in 0..data.size / page_size * cells_per_page { stored_count(data, nth) == 0 }
}

// Whether a write that covers the page has succeeded.
pub spec fn is_written(file: io.File, page: Int) -> Bool {
  any io.File.write_at(written, at, data) returned _ {
    written.name == file.name
      and at <= page * page_size
      and (page + 1) * page_size <= at + data.size
  }
}

// Writes real pages, and doesn't leave a hole. So a later batch or rollback needs no new space for
// them, and a page that the disk has wiped doesn't pass for one of zero counts.
pub fn write_zeros(file: io.File, run: Run) {
  claim before io.File.write_at(_, at, data) {
    are_zero_pages(at, data)
      and run.first * page_size <= at
      and at + data.size <= run.end * page_size
  }

  claim if succeeds {
    every page in run.first..run.end { is_written(file, page) }
  }

  // `move_to` keeps the buffer's old bytes, so this relies on a buffer of its own, whose counts
  // have only ever been zeros. Writing it changes just its checksums.
  var pages = Pages.new()
  pieces = run.pieces()
  for done, piece in pieces {
    invariant every nth in 0..done {
      every page in pieces[nth].first..pieces[nth].end { is_written(file, page) }
    }

    pages.move_to(piece)
    pages.write(file)
  }
}

// A batch of changes to counts, read from CSV.
import csv
import ./catalog { Catalog, Refusal, count_column, refuse }
import ./cell_file { Address, Count, Pages, Run, are_orderly, is_in_runs, page_size, stored_count }
import ./layout { cells_per_page, page_of }

part proofs/batch

// Whether a row's number is added to its cell's count, or replaces it.
pub type Mode = add | set

data Row { address: Address, amount: Int, line: Int }

pub type Batch { mode: Mode, rows: List<Row> }
  // The rows are sorted by address, so that each page is visited once.
  claim every i in 0..@rows.size {
    every j in i + 1..@rows.size { @rows[i].address <= @rows[j].address }
  }

pub spec fn Batch.row_count(self, address: Int) -> Int {
  @rows.count(row => row.address == address)
}

// What the batch makes of the count at an address: the same, if it has no row for that cell.
pub spec fn Batch.applied(self, address: Int, count: Int) -> Int {
  kept = if @mode is :set and @row_count(address) > 0 { 0 } else { count }
  kept + @rows.sum(row => if row.address == address { row.amount } else { 0 })
}

// Whether these pages, from number `first` on, are what it makes of a file with these contents.
pub spec fn Batch.makes(self, contents: [u8], first: Int, pages: [u8]) -> Bool {
  every nth in 0..pages.size / page_size * cells_per_page {
    address = first * cells_per_page + nth
    stored_count(pages, nth) == @applied(address, stored_count(contents, address))
  }
}

pub spec fn Batch.can_apply(self, address: Int, count: Int) -> Bool {
  0 <= @applied(address, count) <= Int.max_value() and (@mode is :add or @row_count(address) <= 1)
}

fn refuse_line(line: Int, message: Str) -> Refusal { refuse("line {line}: {message}") }

// The position of each dimension's column, and then that of the counts.
fn find_columns(catalog: Catalog, header: [Text]) -> List<Int> {
  expected = catalog.names() + [count_column]
  columns = expected.filter_map(name => header.find(name))
  if columns.size != expected.size or header.size != expected.size {
    fail refuse("the first line has to name the columns {expected.join(",")}, in any order")
  }

  columns
}

fn parse_rows(catalog: Catalog, text: Str) -> List<Row> {
  var reader = csv.named_reader(text, ',')
  columns = find_columns(catalog, reader.names)

  var rows = List<Row>(), cell = List<Size>()
  while reader.next() {
    line = reader.line
    cell.clear()
    for at, dimension in catalog.dimensions {
      member = dimension.member_named(reader.row[columns[at]]) catch e {
        fail refuse_line(line, e.message)
      }

      cell.push(member)
    }

    amount = reader.row[columns[cell.size]].to_int()
      else fail refuse_line(line, "the count has to be a whole number that fits in 64 bits")
    rows.push(Row { address: catalog.layout.address_of(cell), amount, line })
  }

  rows
}

pub fn parse(catalog: Catalog, mode: Mode, input: [u8]) -> Batch {
  text = input.utf8() else fail refuse("the batch isn't UTF-8")
  var rows = parse_rows(catalog, text) catch csv.ParseError(e) {
    fail refuse_line(e.line, "{e.kind.message()}")
  }

  rows.sort_by_int(row => row.address)
  Batch { mode, rows }
}

// The pages that the batch changes, in order, in runs that fit the buffer.
pub fn Batch.runs(self) -> List<Run> {
  claim are_orderly(result)
  claim every address: Int {
    if @row_count(address) > 0 { is_in_runs(result, address / cells_per_page) }
  }

  cell_file.runs_of(@rows.map(row => page_of(row.address)))
}

// A cell's count after all of its rows. Only that has to be in range, so their order doesn't
// matter.
fn updated_count(mode: Mode, count: Count, rows: [Row]) -> Count {
  require rows.size > 0

  // Nothing wraps or is clamped: the count is exact, or the batch is refused.
  spec exact = rows.sum(row => row.amount) + if mode is :add { count } else { 0 }
  claim succeeds == (0 <= exact <= Int.max_value() and (mode is :add or rows.size == 1))
  claim if succeeds { result == exact }

  line = rows[rows.size - 1].line
  if mode is :set and rows.size > 1 {
    fail refuse_line(line, "line {rows[0].line} sets the same cell")
  }

  var total: i128 = if mode is :add { count } else { 0 }
  for row in rows { total += row.amount }
  if not (0 <= total <= Int.max_value()) {
    fail refuse_line(line, "the count would be {total}, and has to be from 0 to {Int.max_value()}")
  }

  Int(total)
}

// Makes the changes that fall on these pages.
pub fn Batch.apply_to(self, edit pages: Pages) {
  claim pages.first == old pages.first and pages.bytes.size == old pages.bytes.size

  // Each row reaches its own cell, once, and no other cell changes.
  claim every address: Int {
    if succeeds and pages.has(address) {
      pages.count(address) == @applied(address, (old pages).count(address))
    }
  }

  // It's refused just if some cell's rows can't be applied.
  claim fails == any address: Int {
    pages.has(address)
      and @row_count(address) > 0
      and not @can_apply(address, (old pages).count(address))
  }

  var at = @rows.partition_point(row => row.address < pages.first * cells_per_page)
  while at < @rows.size and page_of(@rows[at].address) < pages.end() {
    invariant 0 <= at <= @rows.size
    invariant pages.first == old pages.first and pages.bytes.size == old pages.bytes.size
    invariant at == @rows.size or @rows[at].address >= pages.first * cells_per_page
    invariant at == 0 or at == @rows.size or @rows[at - 1].address < @rows[at].address
    invariant every address: Int {
      if pages.has(address) {
        count = (old pages).count(address)
        if at == @rows.size or address < @rows[at].address {
          pages.count(address) == @applied(address, count)
            and (@row_count(address) == 0 or @can_apply(address, count))
        } else {
          pages.count(address) == count
        }
      }
    }

    first = at
    address = @rows[first].address
    while at < @rows.size and @rows[at].address == address { at += 1 }
    proof cell_has_just_these_rows(self, address, first, at)
    pages.set_count(address, updated_count(@mode, pages.count_at(address), @rows[first..at]))
  }
}

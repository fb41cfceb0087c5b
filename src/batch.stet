// A batch of changes to counts, read from CSV.
import csv
import sha256 { Sha256 }
import ./catalog { Catalog, Refusal, count_column, refuse }
import ./cell_file { Address, Count, Pages, Run, are_orderly, is_in_runs, page_size, stored_count }
import ./layout { cells_per_page, page_of }

part proofs/batch

// Whether a row's number is added to its cell's count, or replaces it.
pub type Mode = add | set

data Row { address: Address, amount: Int, line: Int }

pub type Batch { mode: Mode, rows: List<Row> }
  // The rows are sorted by address, so that each page is visited once.
  claim every i in 0..@rows.size {
    every j in i + 1..@rows.size { @rows[i].address <= @rows[j].address }
  }

pub spec fn Batch.row_count(self, address: Int) -> Int {
  @rows.count(row => row.address == address)
}

// What the batch makes of the count at an address: the same, if it has no row for that cell.
pub spec fn Batch.applied(self, address: Int, count: Int) -> Int {
  kept = if @mode is :set and @row_count(address) > 0 { 0 } else { count }
  kept + @rows.sum(row => if row.address == address { row.amount } else { 0 })
}

// Whether these pages, from number `first` on, are what it makes of a file with these contents.
pub spec fn Batch.makes(self, contents: [u8], first: Int, pages: [u8]) -> Bool {
  every nth in 0..pages.size / page_size * cells_per_page {
    address = first * cells_per_page + nth
    stored_count(pages, nth) == @applied(address, stored_count(contents, address))
  }
}

pub spec fn Batch.can_apply(self, address: Int, count: Int) -> Bool {
  0 <= @applied(address, count) <= Int.max_value() and (@mode is :add or @row_count(address) <= 1)
}

fn refuse_line(line: Int, message: Str) -> Refusal { refuse("line {line}: {message}") }

// Whether a line of CSV has this value, in the column with this heading.
spec fn has_field(header: [Text], fields: [List<u8>], heading: [u8], value: [u8]) -> Bool {
  any column, field in fields {
    column < header.size and header[column] == heading and field == value
  }
}

// Whether the row has the line's number, and the address of the cell that the line's labels name.
spec fn Row.stands_for(self, catalog: Catalog, header: [Text], fields: [List<u8>]) -> Bool {
  (any field in fields {
    has_field(header, fields, count_column, field) and parsed_int(field) == @amount
  })
    and any cell: List<Size> {
      catalog.layout.has(cell)
        and @address == catalog.layout.exact_address(cell)
        and every d, dimension in catalog.dimensions {
          has_field(header, fields, dimension.name, dimension.labels[cell[d]])
        }
    }
}

// Whether there's one row for each of the lines that the reader has left.
spec fn are_rows_of(rows: [Row], catalog: Catalog, reader: csv.Reader) -> Bool {
  lines = csv.table_of(reader.remaining(), ',')
  rows.size == lines.size
    and every i, row in rows { row.stands_for(catalog, reader.names, lines[i]) }
}

spec fn are_columns(columns: [Int], catalog: Catalog, header: [Text]) -> Bool {
  columns.size == catalog.dimensions.size + 1 and every at, column in columns {
    0 <= column < header.size
      and header[column]
        == if at < catalog.dimensions.size { catalog.dimensions[at].name } else { count_column }
  }
}

// The position of each dimension's column, and then that of the counts.
pub fn find_columns(catalog: Catalog, header: [Text]) -> List<Int> {
  claim if succeeds { are_columns(result, catalog, header) }

  expected = catalog.names() + [count_column]
  if header.size != expected.size or not expected.all(name => header.has(name)) {
    fail refuse("the first line has to name the columns {expected.join(",")}, in any order")
  }

  expected.map(name => header.find(name) else never)
}

// `cell` is scratch space.
fn parse_row(catalog: Catalog, columns: [Int], reader: csv.Reader, edit cell: List<Size>) -> Row {
  proved require are_columns(columns, catalog, reader.names)
  claim every fields: List<List<u8>> {
    if succeeds and fields == reader.row { result.stands_for(catalog, reader.names, fields) }
  }

  line = reader.line
  cell.clear()
  for at, dimension in catalog.dimensions {
    member = dimension.member_named(reader.row[columns[at]]) catch e {
      fail refuse_line(line, e.message)
    }

    cell.push(member)
  }

  amount = reader.row[columns[cell.size]].to_int()
    else fail refuse_line(line, "the count has to be a whole number that fits in 64 bits")
  Row { address: catalog.layout.address_of(cell), amount, line }
}

fn parse_rows(catalog: Catalog, text: Str) -> List<Row> {
  claim if succeeds {
    any csv.named_reader(input, _, _) returned reader {
      input == text and are_rows_of(result, catalog, reader)
    }
  }

  var reader = csv.named_reader(text, ',')
  columns = find_columns(catalog, reader.names)
  spec lines = csv.table_of(reader.remaining(), ',')
  spec header = reader.names

  var rows = List<Row>(), cell = List<Size>()
  while reader.next() {
    invariant reader.names == header and reader.separator_byte() == ',' and not reader.is_exact()
    invariant rows.size <= lines.size
      and csv.table_of(reader.remaining(), ',') == lines[rows.size..]
    invariant every i, row in rows { row.stands_for(catalog, header, lines[i]) }

    rows.push(parse_row(catalog, columns, reader, edit cell))
  }

  rows
}

pub fn whole_text(input: [u8]) -> Str {
  // This comes first, since a cut can also cause any of the other refusals.
  if not input.is_empty() and not input.ends_with("\n") {
    fail refuse("the batch doesn't end with a line break, so it may have been cut short")
  }

  input.utf8() else fail refuse("the batch isn't UTF-8")
}

pub fn parse(catalog: Catalog, mode: Mode, input: [u8]) -> Batch {
  // Each line after the header becomes one row.
  claim if succeeds {
    result.mode == mode and any csv.named_reader(text, _, _) returned reader {
      text == input and any parse_rows returned rows {
        are_rows_of(rows, catalog, reader) and is_permutation(result.rows, rows)
      }
    }
  }

  text = whole_text(input)
  var rows = parse_rows(catalog, text) catch csv.ParseError(e) {
    fail refuse_line(e.line, "{e.kind.message()}")
  }

  rows.sort_by_int(row => row.address)
  Batch { mode, rows }
}

pub fn Batch.size(self) -> Size { @rows.size }

pub fn Batch.total(self) -> i128 {
  claim result == @rows.sum(row => row.amount)

  var total: i128 = 0
  for row in @rows { total += row.amount }
  total
}

// The SHA-256 of each row's address and number, in ascending order of both. Labels keep their
// addresses for good, so the same rows have the same fingerprint however the cube has grown since.
pub fn Batch.fingerprint(self) -> [u8; 32] {
  var hash = Sha256.new(), amounts = List<Int>(), pending = List<u8>(), at = 0
  while at < @rows.size {
    address = @rows[at].address
    amounts.clear()
    while at < @rows.size and @rows[at].address == address {
      amounts.push(@rows[at].amount)
      at += 1
    }

    amounts.sort()
    for amount in amounts {
      pending.put_le64(u64(address))
      pending.put_le64(u64.wrap(amount))

      // It's slower to hash a row at a time.
      if pending.size >= page_size {
        hash.add(pending)
        pending.clear()
      }
    }
  }

  hash.digest_with(pending)
}

// The pages that the batch changes, in order, in runs that fit the buffer.
pub fn Batch.runs(self) -> List<Run> {
  claim are_orderly(result)
  claim every address: Int {
    if @row_count(address) > 0 { is_in_runs(result, address / cells_per_page) }
  }

  cell_file.runs_of(@rows.map(row => page_of(row.address)))
}

// A cell's count after all of its rows. Only that has to be in range, so their order doesn't
// matter.
fn updated_count(mode: Mode, count: Count, rows: [Row]) -> Count {
  require rows.size > 0

  // Nothing wraps or is clamped: the count is exact, or the batch is refused.
  spec exact = rows.sum(row => row.amount) + if mode is :add { count } else { 0 }
  claim succeeds == (0 <= exact <= Int.max_value() and (mode is :add or rows.size == 1))
  claim if succeeds { result == exact }

  line = rows[rows.size - 1].line
  if mode is :set and rows.size > 1 {
    fail refuse_line(line, "line {rows[0].line} sets the same cell")
  }

  var total: i128 = if mode is :add { count } else { 0 }
  for row in rows { total += row.amount }
  if not (0 <= total <= Int.max_value()) {
    fail refuse_line(line, "the count would be {total}, and has to be from 0 to {Int.max_value()}")
  }

  Int(total)
}

// Makes the changes that fall on these pages.
pub fn Batch.apply_to(self, edit pages: Pages) {
  claim pages.first == old pages.first and pages.bytes.size == old pages.bytes.size

  // Each row reaches its own cell, once, and no other cell changes.
  claim every address: Int {
    if succeeds and pages.has(address) {
      pages.count(address) == @applied(address, (old pages).count(address))
    }
  }

  // It's refused just if some cell's rows can't be applied.
  claim fails == any address: Int {
    pages.has(address)
      and @row_count(address) > 0
      and not @can_apply(address, (old pages).count(address))
  }

  var at = @rows.partition_point(row => row.address < pages.first * cells_per_page)
  while at < @rows.size and page_of(@rows[at].address) < pages.end() {
    invariant 0 <= at <= @rows.size
    invariant pages.first == old pages.first and pages.bytes.size == old pages.bytes.size
    invariant at == @rows.size or @rows[at].address >= pages.first * cells_per_page
    invariant at == 0 or at == @rows.size or @rows[at - 1].address < @rows[at].address
    invariant every address: Int {
      if pages.has(address) {
        count = (old pages).count(address)
        if at == @rows.size or address < @rows[at].address {
          pages.count(address) == @applied(address, count)
            and (@row_count(address) == 0 or @can_apply(address, count))
        } else {
          pages.count(address) == count
        }
      }
    }

    first = at
    address = @rows[first].address
    while at < @rows.size and @rows[at].address == address { at += 1 }
    proof cell_has_just_these_rows(self, address, first, at)
    pages.set_count(address, updated_count(@mode, pages.count_at(address), @rows[first..at]))
  }
}

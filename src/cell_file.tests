import system { FakeDisk }

with Fs, Disk, FileInfo, FileControl = FakeDisk.new()

fn zeroed_file(page_count: Int) -> io.File {
  file = io.open_to_write("cells")
  write_zeros(file, Run { first: 0, end: page_count })
  file
}

fn read_pages(file: io.File, first: Int, end: Int) -> Pages {
  var pages = Pages.new()
  pages.read(file, Run { first, end })
  pages
}

test "new pages read as zero, whatever the file held there" {
  page_count = each(1, buffer_pages, buffer_pages + 1)
  Fs.files["cells"] = List.filled(page_count * 4096, u8(7))
  pages = read_pages(zeroed_file(page_count), 0, page_count)
  for address in 0..page_count * 511 { expect pages.count_at(address) == 0 }
}

test "a count reads back, and leaves its neighbors alone" {
  file = zeroed_file(4)
  changed = each(511, 1021, 1022, 1532)
  var pages = read_pages(file, 1, 3)
  pages.set_count(changed, Int.max_value())
  pages.write(file)

  whole = read_pages(file, 0, 4)
  for address in 0..4 * 511 {
    expect whole.count_at(address) == if address == changed { Int.max_value() } else { 0 }
  }
}

test "a page that's changed, wiped or misplaced is reported" {
  file = zeroed_file(3)
  (at, damage) = each(
    (4096, List.filled(1, u8(1))),
    (4096, List.filled(4096, u8(0))),
    (4096, copy read_pages(file, 0, 1).bytes),
  )
  file.write_at(at, damage)
  expect read_pages(file, 0, 3) fails Damage { message: "page 1 doesn't match its checksum" }
}

test "a file that's cut short is reported" {
  file = zeroed_file(3)
  file.resize(3 * 4096 - 1)
  expect read_pages(file, 2, 3) fails Damage { message: "the cells file is cut short" }
}

// Cubes that are already on disk depend on these bytes.
test "a page is little-endian counts, and the CRC-64/XZ of its number and those" {
  file = zeroed_file(3)
  var pages = read_pages(file, 2, 3)
  pages.set_count(2 * 511 + 1, 258)
  pages.write(file)

  contents = file.read_all()
  expect contents.le64(2 * 4096 + 8) == 258
  expect contents.le64(3 * 4096 - 8) == 0x0112_00b3_9485_ce6a
}

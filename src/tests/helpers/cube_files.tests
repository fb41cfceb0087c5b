// Reads and changes the files of the cube `c`, behind the program's back.
import io
import server/scenarios { main_host, read_file_bytes, write_file }

pub fn contents_of(path: Str) -> List<u8> { read_file_bytes(path) else panic("the file is there") }

pub fn names_in_cube() -> List<Text> { main_host().run_function(() => io.list_names("c")) }

// Each file's name and contents.
pub fn files_in_cube() -> List<(Text, List<u8>)> {
  names_in_cube().map(name => (name, contents_of("c/{name}")))
}

// Copies these files over those in a folder, and leaves any others.
pub fn copy_into(folder: Str, files: [(Text, List<u8>)]) {
  for (name, contents) in files { write_file("{folder}/{name}", contents) }
}

// Changes a bit of the page's first count, so that it no longer matches its checksum. That's also
// how a torn write looks.
pub fn damage_page(number: Int) {
  var cells = contents_of("c/cells")
  cells[number * 4096] ^= 1
  write_file("c/cells", cells)
}

// Adds bytes that mean nothing to the end of the cells.
pub fn append_junk(size: Size) {
  write_file("c/cells", contents_of("c/cells") + List.filled(size, u8(7)))
}

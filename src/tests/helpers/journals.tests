// Leaves the cube `c` as a change that was cut off would, with a journal that's built by hand.
// Cubes that are already on disk depend on these formats, so nothing here uses src/journal.stet.
import crc
import server/scenarios { read_file_bytes, write_file }
import ../../cell_file { buffer_pages }
import ./commands { output_of, run_all }
import ./cube_files { contents_of, copy_into, damage_page, files_in_cube }
import ./sample_loads { load_february }
import ./samples { wide_batch, wide_runs }

// Earlier versions saved no checksums of the catalog or of the new pages.
pub type Format = earlier | current

fn encoded(numbers: [Int]) -> List<u8> {
  numbers.flat_map(number => concat([u64(number).le_bytes()]))
}

// The journal of a batch that changed these runs of pages to what they are now.
fn batch_journal(
  format: Format,
  runs: [(Int, Int)],
  old_catalog: [u8],
  old_cells: [u8],
) -> List<u8> {
  new_cells = contents_of("c/cells")
  var old_pages = encoded([runs.size]), new_checksums = List<u8>()
  for (first, end) in runs {
    old_pages.extend(encoded([first, end]))
    old_pages.extend(old_cells[first * 4096..end * 4096])
    for page in first..end { new_checksums.extend(new_cells[page * 4096 + 4088..][..8]) }
  }

  if format is :earlier { return old_pages }

  page_total = runs.sum(((first, end)) => end - first)
  encoded([1 << 62, Int(crc.crc32c(0, old_catalog)), page_total]) + old_pages + new_checksums
}

// An earlier version's journal for a batch with no rows. It's rolled back, and has no pages.
pub fn plant_empty_journal() { write_file("c/journal", encoded([0])) }

// As after a power cut while `wide_batch` is written: every page is new but for one that's torn.
pub fn cut_off_wide_batch(format: Format) {
  (old_catalog, old_cells) = (contents_of("c/catalog"), contents_of("c/cells"))
  _ = output_of("add c", wide_batch())
  write_file("c/journal", batch_journal(format, wide_runs, old_catalog, old_cells))
  damage_page(buffer_pages)
}

// As after a kill just before february's load replaces the catalog, or just after.
pub fn cut_off_february(format: Format, has_taken_effect: Bool) {
  (old_catalog, old_cells) = (contents_of("c/catalog"), contents_of("c/cells"))
  old_size = read_file_bytes("c/load-record")?.size else 0
  _ = output_of(load_february)
  loaded = files_in_cube()

  // The new pages had zeros when they were copied.
  write_file("c/catalog", old_catalog)
  write_file("c/cells", old_cells)
  run_all(["grow c week w4", "grow c region west"])
  grown_cells = contents_of("c/cells")

  copy_into("c", loaded)
  entry = encoded([Int.max_value(), old_size, contents_of("c/load-record").size])
  write_file("c/journal", entry + batch_journal(format, [(2, 5)], old_catalog, grown_cells))
  if not has_taken_effect { write_file("c/catalog", old_catalog) }
}

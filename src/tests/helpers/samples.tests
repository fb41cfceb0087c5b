// The two cubes that most tests start from: a small one, and one that's larger than the buffer.
import ../../cell_file { buffer_pages }
import ../../main { with_program }
import ./commands { output_of, run_all }

pub const header = "week,region,count\n"

// Makes the cube `c`, which has three slabs of one page each, and a count in each slab.
pub fn make_sample() {
  run_all([
    "create c week region",
    "grow c week w1 w2",
    "grow c region north south",
    "grow c week w3",
    "grow c region east",
  ])
  expect output_of("add c", header + "w1,north,5\nw3,south,20\nw2,east,300\n") == ""
}

pub fn with_sample(scene: fn()) {
  with_program(() => {
    make_sample()
    scene()
  })
}

// The sample's catalog, as it was saved before there were loads.
pub const older_catalog_hex = "6375626520310a9b3bf437824806da8262447765656b46726567696f6ea402e8"
  + "0d50a900624277314277320162456e6f72746845736f757468006142773301614465617374"

pub const sample_reads: List<Text> = ["locate c w1 north", "locate c w3 south", "locate c w2 east"]

pub fn sample_counts() -> Text {
  sample_reads.map(command => "{output_of(command).words().last() else ""}").join(" ")
}

// The words for some numbered labels, such as "w0 w1 w2".
pub fn numbered(prefix: Str, first: Int, end: Int) -> Text {
  List.filled_by(end - first, n => "{prefix}{first + n}").join(" ")
}

// In this cube a week fills a page. It has `week_count` of them, in two slabs.
pub fn with_wide_cube(week_count: Int, scene: fn()) {
  with_program(() => {
    run_all([
      "create c week region plan",
      "grow c region {numbered("r", 0, 73)}",
      "grow c plan {numbered("p", 0, 7)}",
      "grow c week w0",
      "grow c week {numbered("w", 1, week_count)}",
    ])
    _ = output_of("add c", "week,region,plan,count\nw0,r0,p0,5\nw1,r72,p6,20\n")
    scene()
  })
}

// A run that fills the buffer, one that follows on from it, and one after a gap.
pub const wide_runs: List<(Int, Int)> = [
  (0, buffer_pages),
  (buffer_pages, buffer_pages + 1),
  (buffer_pages + 2, buffer_pages + 3),
]

// Changes the last cell on each page of those runs.
pub fn wide_batch() -> Text {
  var input = "week,region,plan,count\n"
  for (first, end) in wide_runs {
    for week in first..end { input.add("w{week},r72,p6,{week + 1}\n") }
  }

  input
}

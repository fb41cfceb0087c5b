// Two months of rows to load into the sample, and the queries that show what a load did.
import server/scenarios { write_file }
import ./commands { in_folder, output_of }
import ./cube_files { copy_into, files_in_cube }
import ./samples { header, with_sample }

pub const no_loads = "id,rows,total\n"

pub const january = header + "w1,north,1\nw2,east,2\nw1,north,4\n"
pub const only_january = no_loads + "jan,3,7\n"

// The sample, after `january` has been loaded as "jan".
pub fn with_loaded_sample(scene: fn()) {
  with_sample(() => {
    write_file("jan.csv", january)
    expect output_of("load c jan jan.csv") == "loaded jan: 3 rows, total 7\n"
    scene()
  })
}

// It changes an old page, and adds a slab in each dimension.
pub const february = header + "w2,east,10\nw4,north,20\nw4,west,30\n"
pub const load_february = "load c feb feb.csv --grow week --grow region"
pub const load_reads: List<Text> = ["loads c", "info c", "slice c"]

pub fn state() -> List<Text> { load_reads.map(query => output_of(query)) }

// The sample with february's file, both before its first load and after that.
pub fn with_february(scene: fn()) {
  with_sample(() => {
    if each(false, true) { _ = output_of("load c jan", january) }
    write_file("feb.csv", february)
    scene()
  })
}

// What `state` is after `command`, which is tried on a copy of the cube.
pub fn state_after(command: Str) -> List<Text> {
  copy_into("d", files_in_cube())
  _ = output_of(in_folder("d", command))
  load_reads.map(query => output_of(in_folder("d", query)))
}

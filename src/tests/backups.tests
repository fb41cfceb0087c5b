// Backups that are copied over a cube, in which a killed change may have left a journal.
import server/scenarios { CommandResult, run_command, write_file }
import ./helpers/commands { failure, in_folder, output_of }
import ./helpers/cube_files { copy_into, files_in_cube, names_in_cube }
import ./helpers/sample_loads { january, load_reads }
import ./helpers/samples { header, with_sample }

test "a backup that's put back after a killed batch gives no wrong total" with scenarios {
  with_sample(() => {
    backup = files_in_cube()
    write_file("two.csv", header + "w1,north,100\nw3,south,100\n")
    _ = output_of("load c two two.csv")
    _ = simulate(only: [:crash], () => run_command("add c", input: header + "w1,north,1\n"))
    copy_into("c", backup)

    slice = run_command("slice c")
    expect slice.exit_code == 4 or slice.stdout == header + "w1,north,5\nw3,south,20\nw2,east,300\n"
  })
}

test "a backup with just what a killed batch was writing is told by its catalog" with scenarios {
  with_sample(() => {
    backup = files_in_cube()
    _ = output_of("load c two", header + "w1,north,100\nw3,south,100\n")
    _ = simulate(only: [:crash], () => run_command("set c", input: header + "w1,north,5\n"))
    copy_into("c", backup)

    expected = if names_in_cube().has("journal") {
      advice = "restore a backup into an empty folder"
      failure(4, "the cube is damaged: the journal isn't for these files; {advice}")
    } else {
      CommandResult { stdout: "325\n" }
    }

    expect run_command("total c") == expected
  })
}

// Each of the cells is on a page of its own.
table Change   | arguments: Str          | cells: Str {
  add_one      | "add c"                 | "w1,north"
  add_all      | "add c"                 | "w1,north w3,south w2,east"
  set_two      | "set c"                 | "w1,north w2,east"
  load_one     | "load c one"            | "w3,south"
  load_all     | "load c all"            | "w1,north w3,south w2,east"
  load_growing | "load c w4 --grow week" | "w1,north w4,north"
  forget       | "forget c one"          | ""
  grow         | "grow c week w4"        | ""
}

// Each change has an amount of its own, so none writes just what an earlier backup has.
fn Change.run(self, amount: Int) -> CommandResult {
  rows = @cells.words().map(cell => "{cell},{amount}\n")
  run_command(@arguments, input: header + rows.join(""))
}

// Leaves out the hidden, unfinished copies, which are never read.
fn finished_files() -> List<(Text, List<u8>)> {
  files_in_cube().filter(((name, _)) => not name.starts_with("."))
}

test "whatever change was killed, a command goes by a restored backup alone, or changes nothing"
    with scenarios {
  set_time_limit(120s)
  with_sample(() => {
    if each(false, true) { _ = Change.load_one.run(1000) }
    backup = files_in_cube()
    if each(none, Change.add_all, Change.load_all) is some(lost) { _ = lost.run(2000) }

    killed = each(Change.add_one, Change.set_two, Change.load_growing, Change.forget, Change.grow)
    _ = simulate(only: [:crash], () => killed.run(4000))
    copy_into("c", backup)
    copy_into("d", backup)

    write_file("jan.csv", january)
    changes: List<Text> = ["load c jan jan.csv", "add c jan.csv", "forget c one", "grow c week y"]
    for command in each(changes + load_reads, load_reads + changes) {
      before = finished_files()
      outcome = run_command(command)
      if outcome.exit_code == 4 {
        expect outcome.stdout == "" and finished_files() == before
      } else {
        expect (command, outcome) == (command, run_command(in_folder("d", command)))
      }
    }
  })
}

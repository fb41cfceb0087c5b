// A first look at the whole program, and the making of a cube. Each other subject has a file in
// tests/, and what those share is in tests/helpers/.
import server/scenarios { check_all_or_nothing, run_command, write_file }
import ./tests/helpers/commands { failure, output_of, run_all }
import ./tests/helpers/cube_files { contents_of }
import ./tests/helpers/samples { header, with_sample }

// Runs the scene on a simulated machine that has the program, and no cube yet.
pub fn with_program(scene: fn()) { scenarios.run(main, autostart: false, scene) }

test "a cube is loaded, grown and set, and then each kind of query answers" with scenarios {
  with_program(() => {
    run_all(["create c week region"])
    rows = "W2,north,9223372036854775807\nW10,south,9223372036854775807\nW1,north,5\n"
    expect output_of("load c first --grow week --grow region", header + rows) == """
      new week: W1
      new week: W10
      new week: W2
      new region: north
      new region: south
      loaded first: 3 rows, total 18446744073709551619

      """

    run_all(["grow c week W3 W1 W3"])
    expect output_of("set c", "count,region,week\n7,south,W3\n0,north,W1\n") == ""
    expect output_of("info c") == """
      week: 4 members
      region: 2 members
      slab 0: week +3, no pages
      slab 1: region +2, page 0
      slab 2: week +1, page 1

      """

    expect output_of("plan c --from week=W3 --from week=W2 --to week=W10 --to week=W3")
      == "page 1\n1 of 2 pages\n"
    expect output_of("locate c W10 south") == "slab 1, page 0, slot 3: 9223372036854775807\n"
    expect output_of("total c --where region=south --where region=north")
      == "18446744073709551621\n"
  })
}

test "whatever fails, a cube is created whole or not at all" with scenarios {
  with_sample(() => check_all_or_nothing("create d week", reads: ["info d"]))
}

test "create never replaces a cube or anyone's files" with scenarios {
  with_sample(() => {
    expect run_command("create c plan") == failure(1, "c isn't empty")

    write_file("notes/cells", "mine")
    expect run_command("create notes plan") == failure(1, "notes isn't empty")
    expect run_command("grow notes plan basic") == failure(1, "notes isn't a cube")
    expect contents_of("notes/cells") == "mine".bytes
  })
}

test "mistakes in a command are reported" with scenarios {
  with_sample(() => {
    expect run_command("grow c plan basic") == failure(1, `there's no dimension "plan"`)
    expect run_command("create d week week") == failure(1, `two dimensions are named "week"`)
    expect run_command("grow c week").exit_code == 2
    expect run_command("info d") == failure(1, "d isn't a cube")
  })
}

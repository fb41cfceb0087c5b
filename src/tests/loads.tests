// Loading a batch once, under an ID.
import codec
import io
import tasks
import server/scenarios {
  CommandResult, check_all_or_nothing, check_concurrent, main_host, run_command, start_command,
  write_file,
}
import ../main { with_program }
import ./helpers/commands { check_exit_code, failure, output_of, run_all, was_cut_off }
import ./helpers/cube_files { contents_of, files_in_cube, names_in_cube }
import ./helpers/sample_loads {
  february, january, load_february, load_reads, no_loads, only_january, state, state_after,
  with_february, with_loaded_sample,
}
import ./helpers/samples {
  header, make_sample, older_catalog_hex, sample_counts, wide_batch, with_sample, with_wide_cube,
}

test "a week is loaded in one step, exactly once" with scenarios {
  with_program(() => {
    run_all(["create u week region"])
    write_file("jan.csv", header + "2027-W02,south,45\n2027-W01,north,120\n2027-W02,north,7\n")
    expect output_of("load u jan jan.csv --grow region --grow week") == """
      new week: 2027-W01
      new week: 2027-W02
      new region: north
      new region: south
      loaded jan: 3 rows, total 172

      """

    same =
      "count,region,week\r\n7,north,2027-W02\r\n45,\"south\",2027-W02\r\n120,north,2027-W01\r\n"
    expect output_of("load u jan", same) == "already loaded jan: 3 rows, total 172\n"

    swapped = header + "2027-W02,south,7\n2027-W01,north,120\n2027-W02,north,45\n"
    expect run_command("load u jan --grow week", input: swapped)
      == failure(1, `"jan" was already loaded with other rows`)

    too_low = header + "2027-W03,west,9\n2027-W01,north,-121\n"
    expect run_command("load u 'jan, late' --grow week --grow region", input: too_low)
      == failure(1, "line 3: the count would be -1, and has to be from 0 to 9223372036854775807")

    late = header + "2027-W01,west,4\n2027-W03,east,9\n2027-W03,south,2\n2027-W01,north,-20\n"
    expect output_of("load u 'jan, late' --grow region --grow week", late) == """
      new week: 2027-W03
      new region: east
      new region: west
      loaded jan, late: 4 rows, total -5

      """

    expect output_of("loads u") == "id,rows,total\njan,3,172\n\"jan, late\",4,-5\n"
    expect output_of("slice u") == """
      week,region,count
      2027-W01,north,100
      2027-W02,north,7
      2027-W02,south,45
      2027-W03,south,2
      2027-W01,west,4
      2027-W03,east,9

      """
  })
}

test "loads add to the counts, and are listed in the order that they were applied" with scenarios {
  with_loaded_sample(() => {
    expect output_of(`load c 'a,"b"'`, header + "w2,east,-9\n")
      == `loaded a,"b": 1 row, total -9` + "\n"
    expect output_of("load c again", january) == "loaded again: 3 rows, total 7\n"
    expect sample_counts() == "15 20 295"
    expect output_of("loads c") == only_january + `"a,""b""",1,-9` + "\nagain,3,7\n"
  })
}

test "a load's numbers are printed plainly, and its total is exact beyond 64 bits" with scenarios {
  with_sample(() => {
    rows = ["w1,south", "w2,south", "w3,east"].map(cell => "{cell},9223372036854775807\n")
    expect output_of("load c big", header + rows.join("") + "w1,north,0\n".repeat(997))
      == "loaded big: 1000 rows, total 27670116110564327421\n"
    expect output_of("loads c") == no_loads + "big,1000,27670116110564327421\n"
  })
}

test "a load's new labels are sorted by their bytes, and placed as grow would place them"
    with scenarios {
  with_sample(() => {
    // In UTF-16, the last two would be the other way around.
    regions = ["West", "w10", "w9", "é", "\u{ff5e}", "\u{1f30d}"]
    rows = regions.reversed().map(region => "w0,{region},0\nw1,{region},3\n")
    expect output_of("load c jan --grow region --grow week --grow region", header + rows.join(""))
      == "new week: w0\n"
        + regions.map(region => "new region: {region}\n").join("")
        + "loaded jan: 12 rows, total 18\n"

    (cells, info) = (contents_of("c/cells"), output_of("info c"))
    main_host().run_function(() => io.remove_tree("c"))
    make_sample()
    run_all(["grow c week w0", "grow c region {regions.join(" ")}"])
    _ = output_of("add c", header + rows.join(""))
    expect contents_of("c/cells") == cells and output_of("info c") == info
  })
}

test "a repeat changes nothing, whatever has happened to the cube since" with scenarios {
  with_loaded_sample(() => {
    run_all(["grow c week w4", "add c jan.csv"])
    _ = output_of("set c", header + "w1,north,9223372036854775807\n")
    expect output_of("loads c") == only_january

    before = files_in_cube()
    reworded = "\u{feff}count,region,week\r\n+04,north,w1\r\n\r\n1,\"north\",w1\n2,east,w2\n"
    expect output_of("load c jan", each(january, reworded))
      == "already loaded jan: 3 rows, total 7\n"
    expect files_in_cube() == before
  })
}

test "a refused load changes nothing, and leaves its ID free" with scenarios {
  with_loaded_sample(() => {
    before = files_in_cube()
    other_rows = `"jan" was already loaded with other rows`
    (id, rows, message) = each(
      ("jan", "w1,north,2\nw2,east,2\nw1,north,3\n", other_rows),
      ("jan", "w1,north,-99\n", other_rows),
      ("jan", "", "the batch has no rows"),
      ("feb", "\n", "the batch has no rows"),
      ("''", "w1,north,1\n", `an ID can't be ""`),
      ("feb", "w1,north,1\nw9,north,1\n", `line 3: week has no member "w9"`),
      (
        "feb",
        "w1,north,1",
        "the batch doesn't end with a line break, so it may have been cut short",
      ),
      (
        "feb",
        "w3,south,-21\n",
        "line 2: the count would be -1, and has to be from 0 to {Int.max_value()}",
      ),
    )

    expect run_command("load c {id}", input: header + rows) == failure(1, message)
    expect files_in_cube() == before
    expect output_of("load c feb", january) == "loaded feb: 3 rows, total 7\n"
  })
}

test "a load that's refused adds no members" with scenarios {
  with_loaded_sample(() => {
    before = files_in_cube()
    (arguments, rows, message) = each(
      ("jan", "w4,north,7\n", `"jan" was already loaded with other rows`),
      ("feb --grow plan", "w4,north,1\n", `there's no dimension "plan"`),
      ("feb", "w4,north,1\nw4,west,1\nw5,\"\n", `line 3: region has no member "west"`),
      (
        "feb",
        "w4,north,1\nw5,north\n",
        "line 3: a row has a different number of cells than the header",
      ),
      ("feb", "w4,north,1\n,north,1\n", `a label can't be ""`),
      (
        "feb",
        ",north,1\nw4,no",
        "the batch doesn't end with a line break, so it may have been cut short",
      ),
      (
        "feb",
        "w4,north,-1\n",
        "line 2: the count would be -1, and has to be from 0 to {Int.max_value()}",
      ),
    )

    expect run_command("load c {arguments} --grow week", input: header + rows)
      == failure(1, message)
    expect files_in_cube() == before
  })
}

fn no_room() -> CommandResult {
  failure(1, "the new cells need 8192 bytes, which is more than the disk has free")
}

test "a load is refused if its extensions don't all fit on the disk" with scenarios {
  with_sample(() => {
    before = files_in_cube()
    main_host().edit_disk((edit disk) => { disk.free_bytes = 8191 })
    expect run_command("load c jan --grow week --grow region", input: header + "w4,west,1\n")
      == no_room()
    expect files_in_cube() == before
  })
}

test "a load that can't print exits with 5 just if it took effect" with scenarios {
  with_sample(() => {
    for exit_code in [5, 3] {
      process = start_command("load c jan")
      process.close_output()
      process.type_text(january)
      process.close_input()
      expect process.wait_for_exit(1s) == exit_code
      expect output_of("loads c") == only_january and sample_counts() == "10 20 302"
    }
  })
}

test "a cube from before there were loads has none" with scenarios {
  with_sample(() => {
    expect codec.hex(contents_of("c/catalog")) == older_catalog_hex
    write_file("c/loads", "the user's own list")
    expect output_of("loads c") == no_loads
    expect output_of("total c") == "325\n"
  })
}

test "whatever fails, a load's members, counts and record appear together or not at all"
    with scenarios {
  set_time_limit(120s)
  with_february(() => check_all_or_nothing(load_february, reads: load_reads))
}

test "whatever fails, a load that's larger than the buffer is applied whole or not at all"
    with scenarios {
  set_time_limit(120s)
  with_wide_cube(2, () => {
    reads: List<Text> = ["total c --where region=r72 --by week", "loads c"]
    check_all_or_nothing("load c jan --grow week", input: wide_batch(), reads: reads)
  })
}

test "whatever fails, a load's exit code says if it was applied, and growth can follow"
    with scenarios {
  set_time_limit(120s)
  with_february(() => {
    (before, after) = (state(), state_after(load_february))
    outcome = simulate(() => run_command(load_february))
    if each(false, true) { run_all(["grow c week w1"]) }

    seen = state()
    check_exit_code(outcome, seen, before, after)

    scenarios.power_loss()
    expect state() == seen

    // If the load didn't take effect, these cells are where its counts were written.
    run_all(["grow c week x", "grow c region y"])
    expect output_of("total c --where week=x") == "0\n"
    expect output_of("total c --where region=y") == "0\n"
    expect names_in_cube().all(name => ["catalog", "cells", "load-record"].has(name))
  })
}

test "whatever cuts off a load that's refused, it changes nothing" with scenarios {
  set_time_limit(120s)
  with_february(() => {
    before = state()
    write_file("feb.csv", february + "w4,west,-31\n")
    outcome = simulate(() => run_command(load_february))
    expect was_cut_off(outcome) or outcome.exit_code == 1
    expect state() == before
  })
}

test "however a load is repeated, killed or run at the same time, it's counted once"
    with scenarios {
  set_time_limit(120s)
  with_february(() => {
    (before, after) = (state(), state_after(load_february))
    commands = [load_february, load_february, "loads c"]
    outcomes = simulate(() => tasks.map(commands, command => run_command(command)))
    scenarios.power_loss()

    listed = outcomes[2]
    expect was_cut_off(listed) or [before[0], after[0]].has(listed.stdout)
    for load in outcomes[..2] {
      expect was_cut_off(load) or load.exit_code is 0 | 5 or load == no_room()
    }

    expect outcomes.count(outcome => outcome.stdout.contains("\nloaded feb")) <= 1

    is_confirmed = outcomes[..2].any(load => load.exit_code == 0) or listed.stdout == after[0]
    expect state() == after or (state() == before and not is_confirmed)
    _ = output_of(load_february)
    expect state() == after
  })
}

test "a load and another command at once act as if one ran after the other" with scenarios {
  set_time_limit(120s)
  with_sample(() => {
    write_file("feb.csv", february)
    write_file("jan.csv", january)
    other = each(
      load_february,
      "load c feb jan.csv",
      "load c jan jan.csv",
      "add c jan.csv",
      "grow c week w5",
      "loads c",
      "slice c",
    )

    (first, second) = each((load_february, other), (other, load_february))
    check_concurrent(first, second, reads: load_reads)
  })
}

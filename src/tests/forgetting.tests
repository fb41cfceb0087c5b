// Taking a load off the list, and using its ID again.
import codec
import server/scenarios {
  CommandResult, check_all_or_nothing, check_concurrent, run_command, write_file,
}
import ../main { with_program }
import ./helpers/commands { check_exit_code, failure, output_of, run_all, was_forgotten }
import ./helpers/cube_files { contents_of, files_in_cube, names_in_cube }
import ./helpers/journals { Format, cut_off_february }
import ./helpers/sample_loads {
  february, january, load_february, load_reads, no_loads, state, state_after, with_february,
  with_loaded_sample,
}
import ./helpers/samples { header, sample_counts, with_sample }

fn not_listed(id: Str) -> CommandResult { failure(1, "\"{id}\" isn't on the list of loads") }

test "a wrong week is forgotten, and its correction is loaded under the same ID" with scenarios {
  with_program(() => {
    run_all(["create usage week region"])
    first_week = "load usage 2027-W01 --grow week --grow region"
    expect output_of(first_week, header + "2027-W01,south,45\n2027-W01,north,120\n") == """
      new week: 2027-W01
      new region: north
      new region: south
      loaded 2027-W01: 2 rows, total 165

      """

    second_week = "load usage 2027-W02 --grow week --grow region"
    expect output_of(second_week, header + "2027-W02,north,30\n")
      == "new week: 2027-W02\nloaded 2027-W02: 1 row, total 30\n"

    run_all(["forget usage 2027-W01"])
    expect run_command("forget usage 2027-W01") == not_listed("2027-W01")

    corrected = header + "2027-W01,east,7\n2027-W01,south,-5\n2027-W01,north,2\n"
    expect output_of(first_week, corrected)
      == "new region: east\nloaded 2027-W01: 3 rows, total 4\n"
    expect output_of("loads usage") == "id,rows,total\n2027-W02,1,30\n2027-W01,3,4\n"
    expect output_of("total usage --by week --by region") == """
      week,region,count
      2027-W01,north,122
      2027-W01,south,40
      2027-W01,east,7
      2027-W02,north,30
      2027-W02,south,0
      2027-W02,east,0

      """
  })
}

test "forgetting takes just that load off the list, and leaves the counts and members"
    with scenarios {
  with_loaded_sample(() => {
    // One has the same rows as another, and one brings members.
    _ = output_of("load c jan2 jan.csv")
    _ = output_of("load c feb --grow week --grow region", february)
    (cells, info) = (contents_of("c/cells"), output_of("info c"))

    var lines: List<Text> = ["jan,3,7\n", "jan2,3,7\n", "feb,3,60\n"]
    while not lines.is_empty() {
      line = lines.remove(each(0..lines.size))
      run_all(["forget c {line.cut(',').0}"])
      expect names_in_cube() == ["catalog", "cells", "load-record"]
      expect output_of("loads c") == no_loads + lines.join("")
      expect contents_of("c/cells") == cells and output_of("info c") == info
    }
  })
}

test "an ID that isn't on the list can't be forgotten" with scenarios {
  with_sample(() => {
    if each(false, true) { _ = output_of("load c jan", january) }
    before = files_in_cube()
    for id in ["feb", "Jan", "ja", "jan ", ""] {
      expect run_command("forget c '{id}'") == not_listed(id)
    }

    expect run_command("forget d jan") == failure(1, "d isn't a cube")
    expect run_command("forget c").exit_code == 2
    expect files_in_cube() == before
  })
}

test "going back to a forgotten export is refused, and doesn't pass for a success" with scenarios {
  with_program(() => {
    run_all(["create c week"])
    _ = output_of("load c W1 --grow week", "week,count\nW1,10\nunknown,1\n")
    _ = output_of("add c", "week,count\nW1,-10\nunknown,-1\n")
    run_all(["forget c W1"])

    expect run_command("load c W1", input: "count,week\n1,unknown\n10,W1\n") == was_forgotten("W1")
    expect output_of("total c") == "0\n" and output_of("loads c") == no_loads
  })
}

test "a forgotten load isn't counted again, whatever its ID has been used for since"
    with scenarios {
  with_loaded_sample(() => {
    run_all(["forget c jan"])
    before = files_in_cube()
    expect run_command("load c jan jan.csv") == was_forgotten("jan") and files_in_cube() == before

    corrected = header + "w3,south,1\n"
    expect output_of("load c jan", corrected) == "loaded jan: 1 row, total 1\n"
    expect output_of("load c jan", corrected) == "already loaded jan: 1 row, total 1\n"
    expect run_command("load c jan jan.csv")
      == failure(1, `"jan" was already loaded with other rows`)

    run_all(["forget c jan"])
    expect run_command("load c jan jan.csv") == was_forgotten("jan")
    expect run_command("load c jan", input: corrected) == was_forgotten("jan")
    expect output_of("loads c") == no_loads and sample_counts() == "10 21 302"

    expect output_of("load c again jan.csv") == "loaded again: 3 rows, total 7\n"
  })
}

// The loaded sample's record and catalog, as they were saved before there was `forget`.
const older_record_hex = "845352d85d2d96f7fe03436a616e075820b13a2426355f4200682453ff167d4c"
  + "8fd95e8bbb5bc683c5962c4b3a786ad965"

const older_loaded_catalog_hex = "6375626520310aaf62a107824806da8262447765656b46726567696f6ea402e8"
  + "0d50a900624277314277320162456e6f72746845736f7574680061427733016144656173748287abfcfa1b99b26d1b1831"

test "a load from before there was forgetting can be forgotten" with scenarios {
  with_loaded_sample(() => {
    expect codec.hex(contents_of("c/load-record")) == older_record_hex
    expect codec.hex(contents_of("c/catalog")) == older_loaded_catalog_hex
    run_all(["forget c jan"])
    expect output_of("loads c") == no_loads
  })
}

// The sample, with "jan" and then "feb" on its list.
fn with_two_loads(scene: fn()) {
  with_loaded_sample(() => {
    write_file("feb.csv", february)
    _ = output_of(load_february)
    scene()
  })
}

test "whatever fails, a load is either on the list or off it" with scenarios {
  set_time_limit(120s)
  with_two_loads(() => {
    if each(false, true) { run_all(["forget c feb"]) }
    check_all_or_nothing("forget c jan", reads: load_reads)
  })
}

test "whatever fails, a forget's exit code says if it took effect, and a correction can follow"
    with scenarios {
  set_time_limit(120s)
  with_two_loads(() => {
    (before, after) = (state(), state_after("forget c jan"))
    cells = contents_of("c/cells")
    outcome = simulate(() => run_command("forget c jan"))
    if each(false, true) { run_all(["grow c week w1"]) }

    seen = state()
    check_exit_code(outcome, seen, before, after)

    if outcome.exit_code == 5 {
      expect outcome.stderr.starts_with("cube: the load may or may not have been forgotten: ")
    }

    scenarios.power_loss()
    expect state() == seen and contents_of("c/cells") == cells
    repeat = CommandResult { stdout: "already loaded jan: 3 rows, total 7\n" }
    expect run_command("load c jan jan.csv")
      == if seen == after { was_forgotten("jan") } else { repeat }

    expect run_command("forget c jan")
      == if seen == after { not_listed("jan") } else { CommandResult {} }

    _ = output_of("load c jan", header + "w1,north,1\n")
    expect output_of("loads c") == no_loads + "feb,3,60\njan,1,1\n"
    expect names_in_cube() == ["catalog", "cells", "load-record"]
  })
}

test "whatever cuts off a load under a forgotten ID, it's applied whole or not at all"
    with scenarios {
  set_time_limit(120s)
  with_loaded_sample(() => {
    run_all(["forget c jan"])
    check_all_or_nothing("load c jan --grow week --grow region", input: february, reads: load_reads)
  })
}

test "a forget and another command at once act as if one ran after the other" with scenarios {
  set_time_limit(120s)
  with_two_loads(() => {
    other = each(
      "forget c jan",
      "forget c feb",
      "load c jan jan.csv",
      "load c jan feb.csv",
      "load c mar jan.csv",
      "add c jan.csv",
      "grow c week w5",
      "loads c",
    )

    (first, second) = each(("forget c jan", other), (other, "forget c jan"))
    check_concurrent(first, second, reads: load_reads)
  })
}

test "a forget that finds a cut-off load sees all of it or none" with scenarios {
  with_february(() => {
    has_taken_effect = each(false, true)
    (before, after) = (state(), state_after(load_february))
    cut_off_february(each(Format.all), has_taken_effect)

    if has_taken_effect {
      run_all(["forget c feb"])
      expect state() == before[..1] + after[1..]
    } else {
      expect run_command("forget c feb") == not_listed("feb") and state() == before
    }
  })
}

// Plans, slices and totals.
import server/scenarios { CommandResult, main_host, run_command }
import ../cell_file { buffer_pages }
import ../main { with_program }
import ./helpers/commands { failure, output_of, run_all, was_forgotten }
import ./helpers/samples { header, with_sample, with_wide_cube }

test "a plan lists the pages that a slice needs" with scenarios {
  with_sample(() => {
    expect output_of("plan c") == "pages 0-2\n3 of 3 pages\n"
    expect output_of("plan c --where week=w1") == "page 0\npage 2\n2 of 3 pages\n"
    expect output_of("plan c --from week=w3 --to region=south") == "page 1\n1 of 3 pages\n"
  })
}

test "a slice lists the selected cells that aren't zero" with scenarios {
  with_sample(() => {
    expect output_of("slice c") == header + "w1,north,5\nw3,south,20\nw2,east,300\n"
    expect output_of("slice c --from week=w2 --to region=south") == header + "w3,south,20\n"
    expect output_of("slice c --where week=w1 --where region=east") == header
  })
}

test "a slice can be read back as a batch, whatever its labels" with scenarios {
  with_sample(() => {
    run_all([`grow c region 'a,"b"=c' Zürich`])
    rows = header + `w1,"a,""b""=c",7` + "\nw1,Zürich,8\n"
    _ = output_of("set c", rows)
    expect output_of(`slice c --where 'region=a,"b"=c' --where region=Zürich`) == rows
  })
}

test "totals and subtotals" with scenarios {
  with_sample(() => {
    expect output_of("total c") == "325\n"
    expect output_of("total c --where region=north --where region=east") == "305\n"
    expect output_of("total c --by week") == "week,count\nw1,5\nw2,300\nw3,20\n"
    expect output_of("total c --by region --by week --from week=w2 --from region=south")
      == "region,week,count\nsouth,w2,0\nsouth,w3,20\neast,w2,300\neast,w3,0\n"
    expect run_command("total c --by week --by week")
      == failure(1, "a dimension can only be grouped by once")
  })
}

test "a total is exact beyond 64 bits" with scenarios {
  with_sample(() => {
    rows = ["w1,north", "w3,south", "w2,east"].map(cell => "{cell},9223372036854775807\n")
    _ = output_of("set c", header + rows.join(""))
    expect output_of("total c") == "27670116110564327421\n"
  })
}

test "a cube with no cells has a total of zero and no subtotals" with scenarios {
  with_sample(() => {
    run_all(["create d week region", "grow d week w1"])
    expect output_of("total d") == "0\n"
    expect output_of("total d --by week") == "week,count\n"
  })
}

test "a range has a week that was loaded late" with scenarios {
  with_program(() => {
    run_all(["create c week"])
    for week in ["W01", "W03", "W04", "W02"] {
      _ = output_of("load c {week} --grow week", "week,count\n{week},10\n")
    }

    expect output_of("total c --from week=W01 --to week=W03") == "30\n"
    expect output_of("total c --from week=W01 --to week=W02") == "20\n"
  })
}

test "a range goes by its labels' numbers, and its output by the order of growth" with scenarios {
  with_program(() => {
    run_all(["create c week", "grow c week 2027-W1 unknown 2027-W3 2026-W52 2027-W10 2027-W2"])
    rows = "2026-W52,1\n2027-W1,10\n2027-W2,100\n2027-W3,1000\n2027-W10,10000\nunknown,100000\n"
    expect output_of("load c all", "week,count\n{rows}") == "loaded all: 6 rows, total 111111\n"

    expect output_of("total c --from week=2027-W2 --to week=2027-W10 --by week")
      == "week,count\n2027-W3,1000\n2027-W10,10000\n2027-W2,100\n"
    expect output_of("slice c --to week=2027-W3")
      == "week,count\n2027-W1,10\nunknown,100000\n2027-W3,1000\n2026-W52,1\n2027-W2,100\n"
    expect run_command("total c --from week=2027-W1 --to week=2026-W52")
      == failure(1, "the range of week ends before it starts")

    run_all(["forget c all"])
    reworded = "count,week\n100000,unknown\n10000,2027-W10\n1000,2027-W3\n100,2027-W2\n10,2027-W1\n"
    expect run_command("load c all", input: reworded + "1,2026-W52\n") == was_forgotten("all")
  })
}

test "whichever read fails, a slice or a total prints all of its answer or nothing" with scenarios {
  with_wide_cube(buffer_pages + 3, () => {
    query = each("slice c", "total c --by week")
    answer = CommandResult { stdout: output_of(query) }

    // One call to the disk fails in each run, until a run ends before its turn comes.
    var earlier_calls = 0
    loop {
      main_host().edit_disk((edit disk) => { disk.failing_calls = [earlier_calls] })
      outcome = run_command(query)
      expect outcome == answer or (outcome.exit_code == 3 and outcome.stdout == "")
      if main_host().edit_disk((edit disk) => not disk.failing_calls.is_empty()) { break }
      earlier_calls += 1
    }
  })
}

// Adding to counts and setting them.
import server/scenarios {
  CommandResult, check_all_or_nothing, read_file_bytes, run_command, write_file,
}
import ../cell_file { buffer_pages }
import ../main { with_program }
import ./helpers/commands { check_exit_code, failure, output_of, run_all }
import ./helpers/cube_files { contents_of }
import ./helpers/samples {
  header, sample_counts, sample_reads, wide_batch, with_sample, with_wide_cube,
}

test "batches add to counts or replace them, and growth keeps them" with scenarios {
  with_sample(() => {
    _ = output_of("add c", header + "w1,north,2\nw2,east,-100\nw1,north,1\n")
    expect sample_counts() == "8 20 200"

    write_file("fixes.csv", header + "w3,south,7\n")
    run_all(["set c fixes.csv", "grow c region west", "grow c week w4"])
    expect sample_counts() == "8 7 200"
  })
}

test "a batch with one bad row changes nothing" with scenarios {
  with_sample(() => {
    before = contents_of("c/cells")
    expect run_command("add c", input: header + "w1,north,1\nw2,east,-301\n")
      == failure(1, "line 3: the count would be -1, and has to be from 0 to 9223372036854775807")
    expect contents_of("c/cells") == before and read_file_bytes("c/journal") is none
  })
}

fn cut_short() -> CommandResult {
  failure(1, "the batch doesn't end with a line break, so it may have been cut short")
}

test "a batch that doesn't end with a line break is refused" with scenarios {
  with_program(() => {
    run_all(["create c region", "grow c region north south east"])
    expect run_command("add c", input: "region,count\nsouth,7\nnorth,1234") == cut_short()

    write_file("cut.csv", "region,count\r\neast,5\r\nsouth,\"9\"")
    expect run_command("set c cut.csv") == cut_short()
    expect run_command("add c", input: "region,count\neast,3\nnor") == cut_short()
    expect run_command("add c", input: "region,count") == cut_short()

    expect output_of("add c", "region,count\r\nsouth,7\r\nnorth,12345\r\n") == ""
    expect output_of("slice c") == "region,count\nnorth,12345\nsouth,7\n"
  })
}

test "wherever in a line a batch is cut, that's what's reported, and no count changes"
    with scenarios {
  with_sample(() => {
    run_all(["grow c region Zürich"])
    before = contents_of("c/cells")

    // A cut can fall in a character, a quote, a number or a CRLF, and after a row that's refused.
    command = each("add c", "set c")
    input = "\u{feff}{header}w1,Zürich,12\r\n\nw2,east,\"34\"\nw9,east,5\nw3,south,67\n".bytes
    for size in 1..input.size {
      if input[size - 1] == '\n' { continue }
      expect run_command(command, input: input[..size]) == cut_short()
      expect contents_of("c/cells") == before
    }

    // A line break inside quotes doesn't finish a line, and an empty batch has no line to finish.
    expect run_command(command, input: header + "w1,north,\"1\n")
      == failure(1, "line 2: a quote isn't closed")
    expect run_command(command)
      == failure(1, "the first line has to name the columns week,region,count, in any order")
    expect output_of(command, header) == "" and contents_of("c/cells") == before
  })
}

test "a batch that's larger than the buffer changes each of its cells once" with scenarios {
  with_wide_cube(buffer_pages + 3, () => {
    _ = output_of("add c", wide_batch())

    var expected = "week,region,plan,count\nw0,r0,p0,5\n"
    for week in 0..buffer_pages + 3 {
      count = week + 1 + if week == 1 { 20 } else { 0 }
      if week != buffer_pages + 1 { expected.add("w{week},r72,p6,{count}\n") }
    }

    expect output_of("slice c") == expected
  })
}

test "whatever fails, a batch is applied whole or not at all" with scenarios {
  set_time_limit(120s)
  with_sample(() => {
    input = header + "w1,north,1\nw2,east,2\n"
    check_all_or_nothing(each("add c", "set c"), input: input, reads: sample_reads)
  })
}

test "whatever fails, a batch that's larger than the buffer is applied whole or not at all"
    with scenarios {
  set_time_limit(120s)
  with_wide_cube(buffer_pages + 3, () => {
    reads: List<Text> = ["total c --where region=r72 --by week"]
    check_all_or_nothing("add c", input: wide_batch(), reads: reads)
  })
}

test "whatever fails, a batch's exit code says if it was applied, and growth can follow"
    with scenarios {
  with_sample(() => {
    outcome = simulate(() => run_command("add c", input: header + "w1,north,1\nw2,east,2\n"))
    run_all(["grow c week w4"])
    scenarios.power_loss()

    check_exit_code(outcome, sample_counts(), before: "5 20 300", after: "6 20 302")
    expect output_of("total c --where week=w4") == "0\n"
  })
}

// What the next command makes of a journal or a draft that a change left when it was cut off.
import tasks
import server/scenarios { CommandResult, read_file_bytes, run_command, write_file }
import ../cell_file { buffer_pages }
import ./helpers/commands { output_of, run_all, was_cut_off }
import ./helpers/cube_files { contents_of, names_in_cube }
import ./helpers/journals { Format, cut_off_february, cut_off_wide_batch }
import ./helpers/sample_loads { load_february, load_reads, state, state_after, with_february }
import ./helpers/samples { header, wide_batch, with_sample, with_wide_cube }

// If the command is killed while it has a journal, that has to be the one that's in the cube now.
fn check_journal_of(command: Str, input: Str = "") {
  by_hand = contents_of("c/journal")
  _ = output_of("info c")  // This rolls it back.

  _ = simulate(only: [:crash], () => run_command(command, input: input))
  if read_file_bytes("c/journal") is some(left) { expect left == by_hand }
}

test "a killed batch leaves just the journal that these tests build by hand" with scenarios {
  with_wide_cube(buffer_pages + 3, () => {
    cut_off_wide_batch(:current)
    check_journal_of("add c", wide_batch())
  })
}

test "a killed load leaves just the journal that these tests build by hand" with scenarios {
  with_february(() => {
    cut_off_february(:current, has_taken_effect: false)
    check_journal_of(load_february)
  })
}

test "whatever cuts off a rollback, nobody sees any of the batch" with scenarios {
  set_time_limit(120s)
  with_wide_cube(buffer_pages + 3, () => {
    old_cells = contents_of("c/cells")
    cut_off_wide_batch(each(Format.all))

    (command, output) = each(("total c", "25\n"), ("grow c week w0", ""))
    outcome = simulate(() => run_command(command))
    expect was_cut_off(outcome) or outcome == CommandResult { stdout: output }

    expect output_of("total c") == "25\n"
    scenarios.power_loss()
    expect contents_of("c/cells") == old_cells and read_file_bytes("c/journal") is none
  })
}

test "commands that find a cut-off batch at the same time all see it rolled back" with scenarios {
  set_time_limit(120s)
  with_wide_cube(buffer_pages + 3, () => {
    cut_off_wide_batch(:earlier)
    write_file("batch.csv", "week,region,plan,count\nw2,r72,p6,100\n")

    commands = ["total c --to week=w1", "add c batch.csv", "total c --to week=w1"]
    outputs = simulate(only: [], () => tasks.map(commands, command => output_of(command)))
    expect outputs == ["25\n", "", "25\n"]
    expect output_of("total c") == "125\n"
  })
}

test "whatever cuts off a query's rollback, one that runs beside it sees none of the batch"
    with scenarios {
  set_time_limit(120s)
  with_wide_cube(buffer_pages + 3, () => {
    old_cells = contents_of("c/cells")
    cut_off_wide_batch(:earlier)

    outcomes = simulate(() => tasks.map(["total c", "total c"], command => run_command(command)))
    for outcome in outcomes {
      expect was_cut_off(outcome) or outcome == CommandResult { stdout: "25\n" }
    }

    expect output_of("total c") == "25\n"
    scenarios.power_loss()
    expect contents_of("c/cells") == old_cells and read_file_bytes("c/journal") is none
  })
}

test "whatever cuts off the commands that find a cut-off load, they see all of it or none"
    with scenarios {
  set_time_limit(120s)
  with_february(() => {
    has_taken_effect = each(false, true)
    expected = if has_taken_effect { state_after(load_february) } else { state() }
    cut_off_february(each(Format.all), has_taken_effect)

    outcomes = simulate(() => tasks.map(load_reads, query => run_command(query)))
    for nth, outcome in outcomes {
      expect was_cut_off(outcome) or outcome == CommandResult { stdout: expected[nth] }
    }

    expect state() == expected
    scenarios.power_loss()
    expect state() == expected and read_file_bytes("c/journal") is none
  })
}

test "growth gets back the room that a killed batch's journal took" with scenarios {
  with_sample(() => {
    _ = simulate(() => run_command("add c", input: header + "w1,north,1\n"))
    run_all(["grow c week w4"])
    expect names_in_cube() == ["catalog", "cells"]
  })
}

test "whatever cuts off a change, the next one clears up after it, and keeps the user's files"
    with scenarios {
  set_time_limit(120s)
  with_sample(() => {
    write_file("c/.notes", "mine")
    write_file("c/batch.csv", header + "w1,north,1\n")
    first = each("add c c/batch.csv", "grow c week w4")
    second = each("set c c/batch.csv", "grow c week w1")
    _ = simulate(() => run_command(first))
    run_all([second])
    expect names_in_cube() == [".notes", "batch.csv", "catalog", "cells"]
  })
}

test "a change removes the unfinished journal that an earlier version left" with scenarios {
  with_sample(() => {
    write_file("c/.journal.380681e886cb2118.saving~", "part of a journal")
    run_all(["grow c week w1"])
    expect names_in_cube() == ["catalog", "cells"]
  })
}

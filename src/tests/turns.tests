// Commands that run at the same time, and the order in which those that wait get the cube.
import file_details
import server/scenarios { HostProcess, check_concurrent, main_host, start_command, write_file }
import ../cell_file { buffer_pages }
import ../store { Cube }
import ./helpers/commands { output_of }
import ./helpers/journals { cut_off_wide_batch, plant_empty_journal }
import ./helpers/samples { header, sample_reads, with_sample, with_wide_cube }

table Concurrent | arguments: Str {
  add            | "add c batch.csv"
  set            | "set c batch.csv"
  grow_week      | "grow c week w4"
  grow_region    | "grow c region west"
  query          | "slice c"
}

test "two commands at once act as if one ran after the other" with scenarios {
  set_time_limit(120s)
  with_sample(() => {
    write_file("batch.csv", header + "w1,north,1\nw2,east,2\n")
    (first, second) = (each(Concurrent.all), each(Concurrent.all))
    check_concurrent(first.arguments, second.arguments, reads: sample_reads + ["info c"])
  })
}

// Stands for a query that's still reading, until it's dropped.
fn running_query() -> Cube { main_host().run_function(() => store.open_to_read("c")) }

// The same, for a change that's still writing.
fn running_change() -> Cube { main_host().run_function(() => store.open_to_write("c")) }

// Starts a command, and gives it time to end or to start waiting.
fn launch(command: Str) -> HostProcess {
  process = start_command(command)
  scenarios.wait(200ms)
  process
}

test "queries run together, even if one of them had to roll back" with scenarios {
  with_wide_cube(buffer_pages + 3, () => {
    cut_off_wide_batch(:earlier)
    _running = running_query()
    expect output_of("total c") == "25\n"
  })
}

test "a query that starts later doesn't overtake a change that's waiting" with scenarios {
  with_sample(() => {
    write_file("batch.csv", header + "w1,north,1\n")
    running = running_query()
    change = launch("add c batch.csv")
    query = launch("total c")

    _ = take running
    expect change.wait_for_exit(1s) == 0 and query.wait_for_exit(1s) == 0
    expect query.stdout() == "326\n"
  })
}

test "every kind of query waits behind every kind of change" with scenarios {
  with_sample(() => {
    write_file("batch.csv", header + "w1,north,1\n")
    _ = output_of("load c old batch.csv")
    (command, exit_code) = each(
      ("add c batch.csv", 0),
      ("set c batch.csv", 0),
      ("grow c week w4", 0),
      ("load c jan batch.csv", 0),
      ("forget c old", 0),
      ("create c week", 1),
    )

    running = running_query()
    change = launch(command)
    asked = [
      "total c", "slice c", "plan c", "info c", "members c week", "locate c w1 north", "loads c",
    ]
    queries = asked.map(query => launch(query))
    expect queries.all(query => query.exit_code() is none)

    _ = take running
    expect change.wait_for_exit(1s) == exit_code
    for nth, query in queries {
      expect query.wait_for_exit(1s) == 0 and query.stdout() == output_of(asked[nth])
    }
  })
}

test "a query doesn't wait in line for a change that came after it" with scenarios {
  with_sample(() => {
    running = running_query()
    earlier = launch("grow c week w4")
    query = launch("members c week")
    later = launch("grow c week w5")

    later.signal(:stop)
    _ = take running
    expect earlier.wait_for_exit(1s) == 0 and query.wait_for_exit(1s) == 0
    expect query.stdout() == "w1\nw2\nw3\nw4\n"

    later.signal(:cont)
    expect later.wait_for_exit(1s) == 0
  })
}

test "a change that starts later doesn't overtake a query that's waiting" with scenarios {
  with_sample(() => {
    write_file("batch.csv", header + "w1,north,1\n")
    running = running_change()
    query = launch("total c")
    scenarios.wait(5s)
    changes = List.filled_by(3, _ => launch("add c batch.csv"))

    _ = take running
    expect query.wait_for_exit(1s) == 0 and query.stdout() == "325\n"
    for change in changes { expect change.wait_for_exit(1s) == 0 }
  })
}

test "a query that has waited 10 s says once that it's waiting for a change" with scenarios {
  with_sample(() => {
    is_change_running = each(true, false)
    running = if is_change_running { running_change() } else { running_query() }
    if not is_change_running { _ = launch("grow c week w4") }

    query = launch("total c")
    scenarios.wait(9s)
    expect query.stderr() == ""
    scenarios.wait(15s)

    _ = take running
    expect query.wait_for_exit(1s) == 0 and query.stdout() == "325\n"
    expect query.stderr() == "cube: waiting for a change to finish\n"
  })
}

test "a change prints nothing while queries wait behind it, however long that is" with scenarios {
  with_sample(() => {
    running = running_query()
    change = launch("grow c week w4")
    scenarios.wait(15s)
    expect change.exit_code() is none and change.stderr() == ""

    _ = take running
    expect change.wait_for_exit(1s) == 0
  })
}

test "a change that begins to wait at any step of a query's rollback doesn't block it"
    with scenarios {
  with_sample(() => {
    plant_empty_journal()
    check_concurrent("total c", "grow c week w4", reads: ["info c"])
  })
}

test "a query needs no permission to write, even to wait for a change" with scenarios {
  with_sample(() => {
    running = running_query()
    change = launch("grow c week w4")
    main_host().run_function(() => {
      for name in ["cells", "catalog"] { file_details.chmod("c/{name}", 0o444) }
      file_details.chmod("c", 0o555)
    })

    query = launch("total c")
    expect query.exit_code() is none
    change.signal(:kill)
    expect query.wait_for_exit(1s) == 0 and query.stdout() == "325\n"
    _ = take running
  })
}

type Event = query | change | change_still_reading | kill_change(u8) | kill_query(u8)
type Events = List<Event> where it.size <= 10

fn check_turns(events: [Event], is_change_running: Bool) {
  with_sample(() => {
    running = if is_change_running { running_change() } else { running_query() }

    // Each change adds a bit of its own to a cell, so a query's answer shows which came before it.
    var changes = List<(Int, HostProcess)>(), queries = List<(Int, HostProcess)>()
    for time, event in events {
      match event {
        :query => {
          queries.push((time, launch("total c --where week=w1 --where region=south")))
          scenarios.wait(2s)  // By then it looks for its turn less often than a newcomer does.
        }
        :change => {
          write_file("{time}.csv", header + "w1,south,{1 << time}\n")
          changes.push((time, launch("add c {time}.csv")))
        }
        :change_still_reading => launch("add c").type_text(header)
        :kill_change(pick) => if not changes.is_empty() {
          changes.remove(Int(pick) % changes.size).1.signal(:kill)
          scenarios.wait(200ms)
        }
        :kill_query(pick) => if not queries.is_empty() {
          queries.remove(Int(pick) % queries.size).1.signal(:kill)
          scenarios.wait(200ms)
        }
      }

      for (started, query) in queries {
        is_held_up = is_change_running or changes.any(((earlier, _)) => earlier < started)
        expect query.exit_code() == if is_held_up { none } else { 0 }
      }
    }

    _ = take running
    for (_, change) in changes { expect change.wait_for_exit(5s) == 0 }
    for (started, query) in queries {
      expect query.wait_for_exit(5s) == 0
      seen = query.stdout().trim().to_int() else panic("a total is a number")
      expect seen == changes.sum(((time, _)) => if time < started { 1 << time } else { 0 })
    }
  })
}

test "whatever starts or is killed, queries and changes wait just for those before them" (
  events: Events,
  is_change_running: Bool,
) with scenarios {
  set_time_limit(120s)
  check_turns(events, is_change_running)
}

test "in every short history, queries and changes wait just for those before them" with scenarios {
  set_time_limit(120s)
  starts = List.filled_by(3, _ => each(Event.query, Event.change))
  last = each(Event.query, Event.change, Event.kill_change(0), Event.kill_query(0))
  check_turns(starts + [last], is_change_running: each(false, true))
}

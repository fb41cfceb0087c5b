// The modes and groups of a cube's files.
import file_details
import io
import server/scenarios { main_host, run_command, write_file }
import ../record
import ../main { with_program }
import ./helpers/commands { output_of, run_all }
import ./helpers/cube_files { files_in_cube, names_in_cube }
import ./helpers/sample_loads { february, january, load_february, with_loaded_sample }
import ./helpers/samples { header, make_sample, with_sample }

data Access { name: Text, mode: Int, group: Int }

fn access_to_cube() -> List<Access> {
  names_in_cube().map(name => {
    found = main_host().run_function(() => file_details.metadata("c/{name}", follow: false))
      else panic("the file is there")
    Access { name, mode: found.mode, group: found.group }
  })
}

// Whatever cuts the command off, each file that isn't exempt has to have the cells' mode.
fn check_cells_mode(command: Str, input: Str, is_exempt: fn(Access) -> Bool) {
  mode = each(0o600, 0o660)
  main_host().run_function(() => {
    file_details.chmod("c/cells", mode)
    io.sync("c/cells")
  })

  _ = simulate(() => run_command(command, input: input))
  for file in access_to_cube() {
    if not is_exempt(file) { expect (file.name, file.mode) == (file.name, mode) }
  }
}

test "whatever cuts off a batch, its copies of the cells have the cells' permissions"
    with scenarios {
  with_sample(() => {
    check_cells_mode("add c", header + "w1,north,1\n", is_exempt: file => file.name == "catalog")
  })
}

test "whatever cuts off a load, its record has the cells' permissions" with scenarios {
  with_sample(() => {
    check_cells_mode("load c jan", january, is_exempt: file => {
      // A power cut may leave the record's draft as it was created, which is private.
      file.name.contains("catalog") or (file.name == record.draft_name and file.mode == 0o600)
    })
  })
}

const owner = 1000
const readers = 1234

// Gives the cube to an ordinary user, who runs all later commands. That user is only in the group
// whose number is `owner`.
fn hand_over(access: [Access]) {
  main_host().run_function(() => {
    file_details.chown("c", owner, readers)
    for file in access {
      file_details.chown("c/{file.name}", owner, file.group)
      file_details.chmod("c/{file.name}", file.mode)
    }

    io.sync_tree("c")
  })

  main_host().edit_disk((edit disk) => { (disk.user, disk.group) = (owner, owner) })
}

test "a load that can't keep the files' group leaves them open to it" with scenarios {
  with_loaded_sample(() => {
    hand_over(names_in_cube().map(name => Access { name, mode: 0o640, group: readers }))
    (files, access) = (files_in_cube(), access_to_cube())

    outcome = run_command("load c feb jan.csv")
    expect access_to_cube() == access
    expect outcome.exit_code == 3 and files_in_cube() == files
  })
}

// A file's mode and group. Its owner can't write the last, or give a file the readers' group.
const kinds_of_access: List<(Int, Int)> = [
  (0o640, owner),
  (0o664, owner),
  (0o640, readers),
  (0o644, readers),
  (0o440, owner),
]

// Runs a first load, a later one or a forget.
fn with_change_to_record(scene: fn(Str)) {
  with_sample(() => {
    write_file("feb.csv", february)
    (has_loads, command) =
      each((false, load_february), (true, load_february), (true, "forget c jan"))
    if has_loads { _ = output_of("load c jan", january) }
    scene(command)
  })
}

// The same access, with that of the record if it's still to be made. It's then like the cells.
fn with_record(access: [Access]) -> List<Access> {
  if access.any(file => file.name == "load-record") { return copy access }

  cells = access.first_where(file => file.name == "cells") else panic("a cube has cells")
  access + [Access { ..cells, name: "load-record" }]
}

test "whatever its mode and group, each file keeps them, or else nothing changes" with scenarios {
  set_time_limit(120s)
  with_change_to_record(command => {
    access = names_in_cube().map(name => {
      (mode, group) = each(kinds_of_access)
      Access { name, mode, group }
    })

    hand_over(access)
    files = files_in_cube()
    outcome = run_command(command)

    can_keep = with_record(access)
      .all(file => file.mode != 0o440 and (file.group == owner or file.name == "cells"))

    if can_keep {
      expect outcome.exit_code == 0 and access_to_cube() == with_record(access)
    } else {
      expect outcome.exit_code == 3 and access_to_cube() == access and files_in_cube() == files
    }
  })
}

test "whatever cuts off a load or a forget, each file keeps its mode and group" with scenarios {
  set_time_limit(120s)
  with_change_to_record(command => {
    group = each(owner, readers)
    modes = Map.of_pairs([("catalog", 0o644), ("cells", 0o660), ("load-record", 0o640)])
    access = names_in_cube().map(name => Access { name, mode: modes[name], group })
    hand_over(access)

    _ = simulate(() => run_command(command))
    run_all(["grow c week w1"])
    expect access_to_cube() == access or access_to_cube() == with_record(access)
  })
}

test "a load or a forget works on a disk where every file has the same mode" with scenarios {
  with_program(() => {
    main_host().edit_disk((edit disk) => { disk.fixed_mode = 0o755 })
    make_sample()
    expect output_of("load c jan", january) == "loaded jan: 3 rows, total 7\n"
    run_all(["forget c jan"])
  })
}

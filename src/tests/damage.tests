// Files that are damaged or lost, or have been replaced by older copies.
import codec
import server/scenarios { CommandResult, remove_file, run_command, write_file }
import ../cell_file { buffer_pages }
import ../main { with_program }
import ./helpers/commands { failure, output_of, run_all }
import ./helpers/cube_files { append_junk, contents_of, damage_page }
import ./helpers/journals { plant_empty_journal }
import ./helpers/sample_loads { with_loaded_sample }
import ./helpers/samples {
  header, numbered, older_catalog_hex, wide_batch, with_sample, with_wide_cube,
}

test "damaged files are reported, and not built on" with scenarios {
  with_sample(() => {
    write_file("c/cells", "")
    expect run_command("grow c week w4")
      == failure(4, "the cube is damaged: the cells file is cut short")

    write_file("c/catalog", "cube 1\n")
    expect run_command("info c") == failure(4, "the cube is damaged: the catalog can't be read")
  })
}

test "a damaged page fails the queries that need it, and no others" with scenarios {
  with_sample(() => {
    damage_page(1)

    damaged = failure(4, "the cube is damaged: page 1 doesn't match its checksum")
    expect run_command("slice c --where week=w3") == damaged
    expect run_command("add c", input: header + "w3,south,1\n") == damaged
    expect output_of("slice c --where week=w1") == header + "w1,north,5\n"
  })
}

test "whichever page is damaged, a slice or a total prints nothing" with scenarios {
  with_wide_cube(buffer_pages + 3, () => {
    _ = output_of("add c", wide_batch())
    page = each(0, buffer_pages - 1, buffer_pages, buffer_pages + 2)
    damage_page(page)

    for query in ["slice c", "slice c --where plan=p6", "total c", "total c --by week"] {
      expect run_command(query)
        == failure(4, "the cube is damaged: page {page} doesn't match its checksum")
    }
  })
}

test "an older catalog doesn't cost the counts that came after it" with scenarios {
  with_sample(() => {
    older = contents_of("c/catalog")
    run_all(["grow c week w4"])
    _ = output_of("add c", header + "w4,north,4000\n")
    newer = contents_of("c/catalog")

    write_file("c/catalog", older)
    outcome = run_command("add c", input: header + "w4,north,1\n")
    write_file("c/catalog", newer)
    expect run_command("total c") == CommandResult { stdout: "4325\n" }
    expect outcome
      == failure(4, "the cube is damaged: page 3 has counts that the catalog doesn't know")
  })
}

test "an older catalog doesn't give a wrong total" with scenarios {
  with_program(() => {
    run_all(["create c region", "grow c region north"])
    _ = output_of("add c", "region,count\nnorth,30\n")
    older = contents_of("c/catalog")
    run_all(["grow c region south"])
    _ = output_of("add c", "region,count\nsouth,100\n")

    write_file("c/catalog", older)
    expect run_command("total c")
      == failure(4, "the cube is damaged: page 1 has counts that the catalog doesn't know")
  })
}

// The first and last pages of a slab that's larger than the buffer, and those at the buffer's end.
const late_weeks: List<Int> = [2, buffer_pages + 1, buffer_pages + 2, buffer_pages + 4]

test "no change cuts off a count, wherever it is past the catalog's end" with scenarios {
  set_time_limit(120s)
  with_wide_cube(2, () => {
    older = contents_of("c/catalog")
    run_all(["grow c week {numbered("w", 2, buffer_pages + 5)}"])
    week = each(late_weeks)
    _ = output_of("add c", "week,region,plan,count\nw{week},{each("r0,p0", "r72,p6")},1\n")

    // Neither damage to an earlier page nor part of a later one hides it.
    damage_page(3)
    append_junk(100)
    write_file("c/catalog", older)

    cells = contents_of("c/cells")
    for command in [
      "grow c week x", "grow c week w0", "add c", "set c", "load c jan", "forget c jan",
    ] {
      expect run_command(command, input: "week,region,plan,count\nw0,r0,p0,1\n")
        == failure(4, "the cube is damaged: page {week} has counts that the catalog doesn't know")
      expect contents_of("c/cells") == cells
    }

    expect run_command("total c")
      == failure(4, "the cube is damaged: page {week} has counts that the catalog doesn't know")
  })
}

// What a page past the catalog's end may hold.
type Leftover = zeros | counts | torn
type Leftovers = List<Leftover> where it.size <= 4

test "a total or a slice reports counts past the catalog's end just when a change does" (
  leftovers: Leftovers,
  has_part_of_page: Bool,
  has_journal: Bool,
) with scenarios {
  set_time_limit(120s)
  with_sample(() => {
    // The last three are refused if the cube isn't damaged.
    sums: List<Text> = [
      "total c",
      "slice c",
      "loads c",
      "total c --where week=w1 --by region",
      "slice c --where week=w1 --from week=w2",
      "total c --where week=x0",
      "slice c --from week=w3 --to week=w1",
      "total c --by week --by week",
    ]

    others: List<Text> = ["plan c", "info c", "members c week", "locate c w1 north"]
    before = Map.of(sums + others, query => (query, run_command(query)))

    older = contents_of("c/catalog")
    for nth, leftover in leftovers {
      run_all(["grow c week x{nth}"])
      if leftover is not :zeros { _ = output_of("add c", header + "x{nth},east,1\n") }
    }

    for nth, leftover in leftovers {
      if leftover is :torn { damage_page(3 + nth) }
    }

    if has_part_of_page { append_junk(100) }
    write_file("c/catalog", older)
    cells = contents_of("c/cells")

    damage = leftovers.find(:counts).map(nth => {
      failure(4, "the cube is damaged: page {3 + nth} has counts that the catalog doesn't know")
    })

    for query in sums + others {
      if has_journal { plant_empty_journal() }
      expected = if sums.has(query) { damage else before[query] } else { before[query] }
      expect (query, run_command(query)) == (query, expected)
    }

    expect contents_of("c/cells") == cells
    expect run_command("grow c week w1") == (damage else CommandResult {})
  })
}

type Mishap = lost | emptied | changed | older_record | older_catalog | oldest_catalog

test "a damaged or lost record stops loads, even after other changes" with scenarios {
  with_loaded_sample(() => {
    (older_record, older_catalog) = (contents_of("c/load-record"), contents_of("c/catalog"))
    (last_change, total) = each(("load c feb jan.csv", "346\n"), ("forget c jan", "339\n"))
    _ = output_of(last_change)
    var changed = contents_of("c/load-record")
    changed[changed.size - 1] ^= 1
    match each(Mishap.all) {
      :lost => remove_file("c/load-record")
      :emptied => write_file("c/load-record", "")
      :changed => write_file("c/load-record", changed)
      :older_record => write_file("c/load-record", older_record)
      :older_catalog => write_file("c/catalog", older_catalog)
      :oldest_catalog => write_file("c/catalog", codec.from_hex(older_catalog_hex) else never)
    }

    run_all(["add c jan.csv", "grow c week w4"])
    for command in [
      "loads c", "load c feb jan.csv", "load c mar jan.csv", "forget c jan", "forget c mar",
    ] {
      expect run_command(command) == failure(
        4,
        "the cube is damaged: the record of loads is lost, or doesn't match the catalog",
      )
    }

    expect output_of("total c") == total
  })
}

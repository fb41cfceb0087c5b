// Adding members to a dimension.
import server/scenarios { CommandResult, check_all_or_nothing, main_host, run_command, write_file }
import ../cell_file { buffer_pages }
import ./helpers/commands { failure, output_of, run_all, was_cut_off }
import ./helpers/cube_files { append_junk, contents_of, damage_page }
import ./helpers/samples { numbered, wide_batch, with_sample, with_wide_cube }

test "each extension appends a slab" with scenarios {
  with_sample(() => {
    expect output_of("members c region") == "north\nsouth\neast\n"
    expect output_of("info c") == """
      week: 3 members
      region: 3 members
      slab 0: week +2, no pages
      slab 1: region +2, page 0
      slab 2: week +1, page 1
      slab 3: region +1, page 2

      """
  })
}

test "a cell keeps its address as the cube grows, and a new one reads as zero" with scenarios {
  with_sample(() => {
    expect output_of("locate c w2 south") == "slab 1, page 0, slot 3: 0\n"
    run_all(["grow c week w4", "grow c region west"])
    expect output_of("locate c w2 south") == "slab 1, page 0, slot 3: 0\n"
    expect output_of("locate c w4 east") == "slab 4, page 3, slot 2: 0\n"
    expect output_of("locate c w4 west") == "slab 5, page 4, slot 3: 0\n"
  })
}

test "repeating an extension changes nothing" with scenarios {
  with_sample(() => {
    before = output_of("info c")
    run_all(["grow c week w3"])
    expect output_of("info c") == before
  })
}

test "a slab that the disk has no room for is refused" with scenarios {
  with_sample(() => {
    main_host().edit_disk((edit disk) => { disk.free_bytes = 4095 })
    expect run_command("grow c week w4")
      == failure(1, "the new cells need 4096 bytes, which is more than the disk has free")
    expect output_of("members c week") == "w1\nw2\nw3\n"
  })
}

test "what an unfinished extension left in the file doesn't reach new cells" with scenarios {
  with_sample(() => {
    append_junk(10_000)
    run_all(["grow c week w4"])
    expect output_of("locate c w4 north") == "slab 4, page 3, slot 0: 0\n"
    expect contents_of("c/cells").size == 4 * 4096
  })
}

test "whatever fails, an extension is absent, or whole and reads as zero" with scenarios {
  with_sample(() => {
    check_all_or_nothing("grow c week w4", reads: ["info c", "locate c w4 east"])
  })
}

test "whatever fails, an extension that's larger than the buffer is absent or whole"
    with scenarios {
  set_time_limit(120s)
  with_wide_cube(2, () => {
    weeks = numbered("w", 2, 2 + buffer_pages + 1)
    check_all_or_nothing("grow c week {weeks}", reads: ["total c --by week"])
  })
}

test "whatever cuts off the clearing up after a killed extension, new cells read as zero"
    with scenarios {
  set_time_limit(120s)
  with_wide_cube(2, () => {
    // Past the catalog's end are torn pages that seem to have counts, a good one of zeros, and then
    // part of another.
    old_catalog = contents_of("c/catalog")
    run_all(["grow c week {numbered("w", 2, buffer_pages + 3)}"])
    _ = output_of("add c", wide_batch())
    for page in 2..buffer_pages + 3 {
      if page != buffer_pages + 1 { damage_page(page) }
    }

    append_junk(100)
    write_file("c/catalog", old_catalog)

    // The first only clears up, and the second goes on to write where the leftovers were.
    command = each("grow c week w0", "grow c week x y")
    outcome = simulate(() => run_command(command))
    expect was_cut_off(outcome) or outcome == CommandResult {}

    run_all(["grow c week x y", "grow c week z"])
    scenarios.power_loss()
    expect output_of("total c --by week") == "week,count\nw0,6\nw1,22\nx,0\ny,0\nz,0\n"
    expect contents_of("c/cells").size == 5 * 4096
  })
}

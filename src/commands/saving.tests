// What `map --save` leaves in its file, when all goes well and when it doesn't.
import server/scenarios {
  CommandResult, check_all_or_nothing, check_concurrent, main_host, read_file, remove_file,
  run_command, start_command, wait, write_file,
}
import ../main { with_planned_scan, with_scan }
import ../samples { file_of }
import ./machine { Run, clear_screen, failure, make_link, names_in, write }
import ./strips { first_map, second_map, strip }

const notice = "No scan is running.\n"

test "--save creates a file that holds what's printed" with scenarios {
  with_scan("b2o b..", () => {
    picture = "#Ro\n#..\n\n. 2 empty   o 1 unfinished   # 2 complete   R 1 rescanned\n"
    expect names_in(".") == "data scan"
    expect run_command("map scan --save wall.txt") == CommandResult { stdout: picture }
    expect read_file("wall.txt") == picture
    expect names_in(".") == "data scan wall.txt"
  })
}

test "--save replaces a longer file, and follows the plan" with scenarios {
  with_planned_scan("b2o b..", "###\n##.\n", () => {
    write_file("wall.txt", notice.repeat(8))
    legend = ". 1 empty   o 1 unfinished   # 2 complete   R 1 rescanned   - 1 skipped"
    picture = "#Ro\n#.-\n\n{legend}\n"
    expect run_command("map scan --plan plan --save wall.txt") == CommandResult { stdout: picture }
    expect read_file("wall.txt") == picture
  })
}

test "--save replaces a map in another folder, by its name or through a link" with scenarios {
  with_scan("..", () => {
    write_file("display/wall.txt", first_map)
    make_link("display/wall.txt", "link")
    picture = "..\n\n. 2 empty   o 0 unfinished   # 0 complete   R 0 rescanned\n"
    expect run_command("map scan --no-holes --save {each("display/wall.txt", "link")}")
      == CommandResult { stdout: picture }
    expect read_file("display/wall.txt") == picture
  })
}

test "a terminal's screen codes aren't saved" with scenarios {
  with_scan("1o..", () => {
    process = start_command("map scan --follow --save wall.txt", has_terminal: true)
    wait(3s)
    expect read_file("wall.txt") == first_map
    write([strip.closing(1, 0, 1)])
    wait(3s)
    expect read_file("wall.txt") == second_map
    expect process.terminal_output().count(clear_screen) == 2
  })
}

test "a followed map is saved once there's a scan, then only when it changes" with scenarios {
  with_scan(".", () => {
    remove_file("scan")
    var run = Run.start("map scan --follow --save wall.txt")
    expect run.news() == "" and read_file("wall.txt") is none

    write_file("scan", file_of("1o.."))
    expect run.news() == first_map and read_file("wall.txt") == first_map

    write_file("wall.txt", notice)  // Another save would replace this.
    write([strip.pixels(2, 0)])
    expect run.news() == "" and read_file("wall.txt") == notice

    write([strip.closing(1, 0, 1)])
    expect run.news() == "\n{second_map}" and read_file("wall.txt") == second_map

    remove_file("scan")
    expect run.news() == "" and run.exit_code() == 1
    expect read_file("wall.txt") == second_map
  })
}

test "two runs that save to one file at once both succeed, and leave one map" with scenarios {
  with_scan("1o..", () => {
    write_file("other", file_of("11 12"))
    check_concurrent("map scan --save wall.txt", "map other --save wall.txt")
  })
}

test "a map that can't be saved isn't printed, and nothing is created" with scenarios {
  with_scan("b2o b..", () => {
    write_file("display/wall.txt", first_map)
    expect run_command("map scan --follow --save nowhere/wall.txt")
      == failure("nowhere/wall.txt: no such file or folder")
    expect run_command("map scan --save display") == failure("display: it's a folder")
    expect names_in(".") == "data display scan" and names_in("display") == "wall.txt"
    expect read_file("display/wall.txt") == first_map
  })
}

test "a refused scan or plan neither creates nor changes the saved file" with scenarios {
  (arguments, message) = each(
    ("missing.scan", "./missing.scan: no such file or folder"),
    ("plan --follow", "plan: it isn't a scan file"),
    ("scan --plan missing", "missing: no such file or folder"),
    ("scan --plan plan", "plan: the plan is 2 by 1 tiles, but the scan is 1 by 1"),
  )

  with_planned_scan("1", "##", () => {
    write_file("wall.txt", first_map)
    expect run_command("map {arguments} --save {each("wall.txt", "new.txt")}") == failure(message)
    expect read_file("wall.txt") == first_map and names_in(".") == "data plan scan wall.txt"
  })
}

test "a kill or a failing disk leaves the old map or the new" with scenarios {
  with_scan("11..", () => {
    if each(true, false) {
      expect run_command("map scan --save wall.txt").stdout == second_map
    }

    write_file("scan", file_of("111o"))

    // A power cut may bring an earlier map back even after a save, so map_file.tests tries those.
    check_all_or_nothing("map scan --save wall.txt", except: [:power_loss], second_run_lasts: false)
  })
}

test "if the disk fills up, a followed map ends with its last map still saved" with scenarios {
  with_scan("1o..", () => {
    var run = Run.start("map scan --follow --save wall.txt")
    expect run.news() == first_map

    main_host().edit_disk(disk => disk.free_bytes = 10)
    write([strip.closing(1, 0, 1)])
    expect run.news() == "" and run.exit_code() == 1
    expect run.stderr() == "tiles: wall.txt: the disk is full\n"
    expect read_file("wall.txt") == first_map and names_in(".") == "data scan wall.txt"
  })
}

test "a map that can't be printed has already been saved" with scenarios {
  with_scan("1o..", () => {
    process = start_command("map scan --follow --save wall.txt", has_piped_output: true)
    wait(3s)
    process.close_output()
    write([strip.closing(1, 0, 1)])
    expect process.wait_for_exit(3s) == 1 and read_file("wall.txt") == second_map
  })
}

// What `map` prints.
import server/scenarios { CommandResult, run_command, start_command }
import ../main { with_planned_scan, with_scan }
import ../samples { Sample, Write }
import ./machine { Run, clear_screen, write }
import ./strips { strip }

test "the map shows empty, unfinished, complete and rescanned tiles" with scenarios {
  with_scan("1.o2 r113", () => {
    legend = ". 1 empty   o 2 unfinished   # 3 complete   R 2 rescanned"
    expect run_command("map scan") == CommandResult { stdout: "#.oR\no##R\n\n{legend}\n" }
  })
}

test "a black tile is finished, and pixels or another scan's stamps aren't" with scenarios {
  with_scan("bpx", () => { expect run_command("map scan").stdout.starts_with("#..\n") })
}

test "only a tile's own two stamps, from one pass, make it finished" with scenarios {
  sample = Sample { columns: 7, rows: 1 }
  with_scan("......b", () => {
    // The first three tiles have another tile's stamps, their own swapped, and those of pass 0.
    write([
      Write { ..sample.opening(6, 0, 1), at: sample.opening(0, 0, 1).at },
      Write { ..sample.closing(6, 0, 1), at: sample.closing(0, 0, 1).at },
      Write { ..sample.closing(1, 0, 1), at: sample.opening(1, 0, 1).at },
      Write { ..sample.opening(1, 0, 1), at: sample.closing(1, 0, 1).at },
      sample.opening(2, 0, 0),
      sample.closing(2, 0, 0),
    ])

    // The next three have a closing stamp that's alone, from a later pass, and from another scan.
    write([
      sample.closing(3, 0, 1),
      sample.opening(4, 0, 1),
      sample.closing(4, 0, 2),
      sample.opening(5, 0, 1),
      Sample { ..sample, id: 78 }.closing(5, 0, 1),
    ])

    legend = ". 3 empty   o 3 unfinished   # 1 complete   R 0 rescanned"
    expect run_command("map scan") == CommandResult { stdout: "...ooo#\n\n{legend}\n" }
  })
}

test "the map shows an unplanned tile as skipped, unless it has a stamp" with scenarios {
  with_planned_scan(".1.o p2x1", ".##.\r\n.#..\r\n", () => {
    legend = ". 1 empty   o 1 unfinished   # 2 complete   R 1 rescanned   - 3 skipped"
    expect run_command("map scan --plan plan")
      == CommandResult { stdout: "-#.o\n-R-#\n\n{legend}\n" }
  })
}

test "with a plan, the legend counts skipped tiles even if there are none" with scenarios {
  with_planned_scan("1.", "##", () => {
    expect run_command("map scan --plan plan").stdout.ends_with("R 0 rescanned   - 0 skipped\n")
  })
}

test "a map that's followed is drawn again only when it changes" with scenarios {
  with_scan("1o..", () => {
    var run = Run.start("map scan --follow")
    on_terminal = start_command("map scan --follow", has_terminal: true)
    expect run.news().starts_with("#o..\n\n")
    write([strip.pixels(1, 0)])
    expect run.news() == ""
    write([strip.closing(1, 0, 1)])
    expect run.news() == "\n##..\n\n. 2 empty   o 0 unfinished   # 2 complete   R 0 rescanned\n"
    expect on_terminal.terminal_output().count(clear_screen) == 2
  })
}

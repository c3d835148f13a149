// Which regions `watch` releases and withdraws.
import io
import server/scenarios { CommandResult, main_host, remove_file, run_command }
import ../main { with_planned_scan, with_scan }
import ../samples { Sample, Write, file_of }
import ./machine { Run, on_machine, write }
import ./strips { left, right, strip, strip_line }

test "a region is released only if the tiles around it are finished too" with scenarios {
  with_scan("1b12o 11111 11111 1111.", () => {
    expect run_command("watch scan --once --region 2") == CommandResult {
      stdout: """
        scan id=77 columns=5 rows=4
        release columns=0-1 rows=0-1 version=9
        release columns=0-1 rows=2-3 version=9

        """,
    }

    expect run_command("watch scan --region 0").exit_code == 2
  })
}

test "a tile that's being rescanned holds back just the regions that use it" with scenarios {
  with_scan("b1b1b 1b1b1 b1r1b 1b1b1 b1b13", () => {
    expect run_command("watch scan --once --region 2") == CommandResult {
      stdout: """
        scan id=77 columns=5 rows=5
        release columns=4-4 rows=0-1 version=6
        release columns=4-4 rows=2-3 version=10
        release columns=0-1 rows=4-4 version=6
        release columns=2-3 rows=4-4 version=10
        release columns=4-4 rows=4-4 version=6

        """,
    }
  })
}

test "regions are 4 tiles wide by default, passes can jump, and a file can run on" with scenarios {
  sample = Sample { columns: 6, rows: 1 }
  with_scan("bbbb.b", () => {
    notes = Write { at: sample.blank_file().size, bytes: copy "operator notes\n".bytes }
    write([sample.opening(4, 0, 100), sample.closing(4, 0, 100), notes])
    expect run_command("watch scan --once") == CommandResult {
      stdout: """
        scan id=77 columns=6 rows=1
        release columns=0-3 rows=0-0 version=104
        release columns=4-5 rows=0-0 version=102

        """,
    }
  })
}

test "a planned tile holds back its regions, and a skipped one doesn't" with scenarios {
  with_planned_scan("b.21.1", "#.####", () => {
    expect run_command("watch scan --region 2 --plan plan --once") == CommandResult {
      stdout: "scan id=77 columns=6 rows=1\nrelease columns=0-1 rows=0-0 version=3 skipped=1:0\n",
    }
  })
}

test "an unplanned tile that has a stamp counts like any other" with scenarios {
  with_planned_scan("b.o.b1", "#....#\n", () => {
    expect run_command("watch scan --region 2 --plan plan --once --no-holes") == CommandResult {
      stdout: "scan id=77 columns=6 rows=1\nrelease columns=4-5 rows=0-0 version=2 skipped=3:0\n",
    }
  })
}

test "regions are released as tiles arrive, and withdrawn by a rescan" with scenarios {
  with_scan("1..1", () => {
    var run = Run.start("watch scan --region 2")
    expect run.news() == strip_line

    write(strip.writes(2, 0, 'b') + strip.writes(1, 0, 'o'))
    expect run.news() == ""
    write([strip.closing(1, 0, 1)])
    expect run.news() == "release {left} version=3\nrelease {right} version=3\n"

    write([strip.opening(0, 0, 2)])
    expect run.news() == "withdraw {left}\n"
    write([strip.closing(0, 0, 2)])
    expect run.news() == "release {left} version=4\n"

    write(strip.writes(3, 0, '2'))
    expect run.news() == "withdraw {right}\nrelease {right} version=4\n"
    expect run.news(1m) == "" and run.stderr() == ""

    expect run_command("watch scan --region 2 --once").stdout
      == "{strip_line}release {left} version=4\nrelease {right} version=4\n"
  })
}

test "wiping a tile's stamps withdraws the regions that use it" with scenarios {
  with_scan("1111", () => {
    var run = Run.start("watch scan --region 2")
    expect run.news().count("release") == 2
    write([Write { at: 0, bytes: file_of("111.") }])
    expect run.news() == "withdraw {right}\n"
  })
}

type Loss = removed | replaced | cut_short | new_scan | header_erased

test "everything is withdrawn if the scan is lost" with scenarios {
  with_scan("111.", () => {
    var run = Run.start("watch scan --region 2")
    expect run.news() == "{strip_line}release {left} version=3\n"

    match each(Loss.all) {
      :removed => remove_file("scan")
      :replaced => on_machine(() => io.save("scan", file_of("111.")))
      :cut_short => on_machine(() => io.open_to_write("scan").resize(300))
      :new_scan => write([Write { at: 0, bytes: Sample { ..strip, id: 78 }.blank_file() }])
      :header_erased => write([Write { at: 0, bytes: List.filled(28, 0) }])
    }

    expect run.news() == "withdraw {left}\n" and run.exit_code() == 1
    expect run.stderr() == "tiles: scan: the scan was removed, replaced or cut short\n"
  })
}

test "everything is withdrawn if the file can no longer be read" with scenarios {
  with_scan("111.", () => {
    var run = Run.start("watch scan --region 2")
    expect run.news() == "{strip_line}release {left} version=3\n"
    main_host().edit_disk(disk => disk.denied = ["scan"])
    expect run.news() == "withdraw {left}\n" and run.exit_code() == 1
  })
}

// Which command lines, plans and scans are refused, and which scans are waited for.
import server/scenarios { remove_file, run_command, write_file }
import ../main { with_planned_scan, with_scan }
import ../samples { Write, file_of }
import ./machine { Run, failure, names_in, write }
import ./strips { left, strip_line }

test "--until-done with --once is a wrong command line" with scenarios {
  with_scan("1", () => {
    options = each("--once --until-done", "--until-done --once --plan missing")
    outcome = run_command("watch scan {options}")
    expect outcome.exit_code == 2 and outcome.stdout == ""
    expect outcome.stderr.contains("--once and --until-done can't be used together")
  })
}

test "watch --save is a wrong command line" with scenarios {
  with_scan("b2o b..", () => {
    outcome = run_command("watch scan --once --save wall.txt")
    expect outcome.exit_code == 2 and outcome.stdout == "" and outcome.stderr.contains("--save")
    expect names_in(".") == "data scan"
  })
}

test "a bad plan is refused without waiting for the scan" with scenarios {
  command = each("watch missing", "map missing --follow")
  with_planned_scan("1", "##.\n#x.\n#\n", () => {
    expect run_command("{command} --plan plan")
      == failure("plan: line 2 of the plan has a character other than # and .")
    write_file("plan", "..\n")
    expect run_command("{command} --plan plan") == failure("plan: the plan has no #")
    expect run_command("{command} --plan other") == failure("other: no such file or folder")
  })
}

test "a plan that ends in a blank line is refused" with scenarios {
  with_planned_scan("bb", "##\n\n", () => {
    expect run_command("map scan --plan plan")
      == failure("plan: line 2 of the plan isn't the same length as the first")
  })
}

test "a plan of another size than the scan is refused" with scenarios {
  (plan, size) = each(("#\n#\n", "1 by 2"), ("###", "3 by 1"), ("##\n..", "2 by 2"))
  with_planned_scan("b1", plan, () => {
    expect run_command("{each("watch", "map")} scan --plan plan")
      == failure("plan: the plan is {size} tiles, but the scan is 2 by 1")
  })
}

test "the plan is read once, before the wait for the scan" with scenarios {
  with_planned_scan(".", "#..#", () => {
    remove_file("scan")
    var run = Run.start("watch scan --region 2 --plan plan")
    expect run.news() == ""
    write_file("plan", "####")
    write_file("scan", file_of("1..."))
    expect run.news() == "{strip_line}release {left} version=1 skipped=1:0,2:0\n"
  })
}

test "a file that isn't a whole scan is refused" with scenarios {
  with_scan("11", () => {
    expect run_command("map other") == failure("./other: no such file or folder")
    write_file("other", "")
    expect run_command("map other") == failure("other: it has no header yet")
    write_file("other", "hello")
    expect run_command("map other") == failure("other: it isn't a scan file")
    write_file("other", file_of("11")[..100])
    expect run_command("map other") == failure("other: it's shorter than its header says")
    expect run_command("map").exit_code == 2
  })
}

test "one look doesn't wait for a scan that's a byte short, or has a wrong checksum"
    with scenarios {
  whole = file_of("bb")
  with_scan("bb", () => {
    write_file("short", whole[..whole.size - 1])
    expect run_command("watch short --once") == failure("short: it's shorter than its header says")

    write([Write { at: 16, bytes: [1] }])  // The header now has one column.
    expect run_command("map scan") == failure("scan: its header is incomplete or damaged")
  })
}

test "watch doesn't wait for a file of another kind" with scenarios {
  with_scan("1", () => {
    write_file("notes.txt", "Slide 14, stained on Monday.\n")
    expect run_command("watch notes.txt") == failure("notes.txt: it isn't a scan file")
  })
}

test "a watcher that starts first waits for the microscope to set the file up" with scenarios {
  with_scan(".", () => {
    remove_file("scan")
    var run = Run.start("watch scan --region 2")
    whole = file_of("111.")
    for size in [0, 10, 28] {
      expect run.news() == ""
      write([Write { at: 0, bytes: whole[..size] }])
    }

    expect run.news() == ""
    write([Write { at: 0, bytes: whole }])
    expect run.news() == "{strip_line}release {left} version=3\n"
    expect run.stderr() == """
      tiles: waiting for scan: it doesn't exist yet
      tiles: waiting for scan: it has no header yet
      tiles: waiting for scan: its header is incomplete or damaged
      tiles: waiting for scan: it's shorter than its header says

      """

    write_file("other", "hello")
    expect run_command("watch other") == failure("other: it isn't a scan file")
  })
}

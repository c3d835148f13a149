// When `watch` says that a scan is done or has resumed, and when --until-done stops it.
import server/scenarios { CommandResult, remove_file, run_command }
import ../main { with_planned_scan, with_scan }
import ../samples { Sample, Write, file_of }
import ./machine { Run, write }
import ./strips { left, right, strip, strip_line }

test "one look says that a scan is done, but only if there's a plan" with scenarios {
  with_planned_scan("1111", "####", () => {
    released = "{strip_line}release columns=0-3 rows=0-0 version=4\n"
    expect run_command("watch scan --once") == CommandResult { stdout: released }
    expect run_command("watch scan --once --plan plan")
      == CommandResult { stdout: "{released}done finished=4 skipped=0\n" }
  })
}

test "a planned scan is done, resumes with each change, and is lost" with scenarios {
  with_planned_scan("11..", "##..", () => {
    var run = Run.start("watch scan --region 2 --plan plan")
    expect run.news()
      == "{strip_line}release {left} version=2 skipped=2:0\ndone finished=2 skipped=2\n"

    write([strip.pixels(3, 0)])
    expect run.news() == ""
    write([strip.opening(2, 0, 1)])
    expect run.news() == "resumed\nwithdraw {left}\n"

    write([strip.closing(2, 0, 1)])
    expect run.news() == """
      release {left} version=3
      release {right} version=2 skipped=3:0
      done finished=3 skipped=1

      """

    write(strip.writes(0, 0, '2'))
    expect run.news()
      == "resumed\nwithdraw {left}\nrelease {left} version=4\ndone finished=3 skipped=1\n"

    remove_file("scan")
    expect run.news() == "resumed\nwithdraw {left}\nwithdraw {right}\n"
    expect run.exit_code() == 1
  })
}

test "a wiped tile is skipped again if it's unplanned, and otherwise holds back done"
    with scenarios {
  with_planned_scan("111.", "##..", () => {
    var run = Run.start("watch scan --region 2 --plan plan")
    expect run.news().ends_with("done finished=3 skipped=1\n")

    write([Write { at: 0, bytes: file_of("11p.") }])
    expect run.news() == """
      resumed
      withdraw {left}
      withdraw {right}
      release {left} version=2 skipped=2:0
      done finished=2 skipped=2

      """

    write([Write { at: 0, bytes: file_of("p1p.") }])
    expect run.news() == "resumed\nwithdraw {left}\n"
    remove_file("scan")
    expect run.news() == "" and run.exit_code() == 1
  })
}

test "--until-done exits at once if the scan is already done" with scenarios {
  with_planned_scan("b1p. b...", "##..\n#...\n", () => {
    expect run_command("watch scan --region 2 --plan plan --until-done") == CommandResult {
      stdout: """
        scan id=77 columns=4 rows=2
        release columns=0-1 rows=0-1 version=3 skipped=2:0,1:1,2:1
        done finished=3 skipped=5

        """,
    }
  })
}

test "--until-done without a plan waits for every tile, and withdraws nothing" with scenarios {
  with_scan("b.", () => {
    var run = Run.start("watch scan --region 2 --until-done")
    expect run.news() == "scan id=77 columns=2 rows=1\n"
    write(Sample { columns: 2, rows: 1 }.writes(1, 0, '2'))
    expect run.news() == "release {left} version=3\ndone finished=2 skipped=0\n"
    expect run.exit_code() == 0 and run.stderr() == ""
  })
}

test "--until-done fails if the scan is lost first" with scenarios {
  with_scan("111.", () => {
    var run = Run.start("watch scan --region 2 --until-done")
    expect run.news() == "{strip_line}release {left} version=3\n"
    remove_file("scan")
    expect run.news() == "withdraw {left}\n" and run.exit_code() == 1
  })
}

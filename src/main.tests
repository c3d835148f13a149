// These tests run the real main on a simulated machine.
import system { Disks, FakeDisk }
import tasks
import unix { FakeWatch }
import server/scenarios { CommandResult, remove_file, run_command, start_command, write_file }
import ./commands/machine { Run, failure, names_in, write }
import ./commands/strips { left, strip, strip_line }
import ./samples { Write, file_of }

// Runs a test's commands on a machine whose file "scan" has these tiles.
pub fn with_scan(picture: Str, scene: fn()) {
  scenarios.run(main, autostart: false, files: [("scan", file_of(picture))], scene)
}

// The same, with a file "plan" beside it.
pub fn with_planned_scan(picture: Str, plan: Str, scene: fn()) {
  with_scan(picture, () => {
    write_file("plan", plan)
    scene()
  })
}

test "the map shows empty, unfinished, complete and rescanned tiles" with scenarios {
  with_scan("1.o2 r113", () => {
    legend = ". 1 empty   o 2 unfinished   # 3 complete   R 2 rescanned"
    expect run_command("map scan") == CommandResult { stdout: "#.oR\no##R\n\n{legend}\n" }
  })
}

test "a black tile is finished, and pixels or another scan's stamps aren't" with scenarios {
  with_scan("bpx", () => { expect run_command("map scan").stdout.starts_with("#..\n") })
}

test "the map shows an unplanned tile as skipped, unless it has a stamp" with scenarios {
  with_planned_scan(".1.o p2x1", ".##.\r\n.#..\r\n", () => {
    legend = ". 1 empty   o 1 unfinished   # 2 complete   R 1 rescanned   - 3 skipped"
    expect run_command("map scan --plan plan")
      == CommandResult { stdout: "-#.o\n-R-#\n\n{legend}\n" }
  })
}

test "with a plan, the legend counts skipped tiles even if there are none" with scenarios {
  with_planned_scan("1.", "##", () => {
    expect run_command("map scan --plan plan").stdout.ends_with("R 0 rescanned   - 0 skipped\n")
  })
}

test "a bad plan is refused without waiting for the scan" with scenarios {
  command = each("watch missing", "map missing --follow")
  with_planned_scan("1", "##.\n#x.\n#\n", () => {
    expect run_command("{command} --plan plan")
      == failure("plan: line 2 of the plan has a character other than # and .")
    write_file("plan", "..\n")
    expect run_command("{command} --plan plan") == failure("plan: the plan has no #")
    expect run_command("{command} --plan other") == failure("other: no such file or folder")
  })
}

test "a plan of another size than the scan is refused" with scenarios {
  (plan, size) = each(("#\n#\n", "1 by 2"), ("###", "3 by 1"), ("##\n..", "2 by 2"))
  with_planned_scan("b1", plan, () => {
    expect run_command("{each("watch", "map")} scan --plan plan")
      == failure("plan: the plan is {size} tiles, but the scan is 2 by 1")
  })
}

test "a file that isn't a whole scan is refused" with scenarios {
  with_scan("11", () => {
    expect run_command("map other") == failure("./other: no such file or folder")
    write_file("other", "")
    expect run_command("map other") == failure("other: it has no header yet")
    write_file("other", "hello")
    expect run_command("map other") == failure("other: it isn't a scan file")
    write_file("other", file_of("11")[..100])
    expect run_command("map other") == failure("other: it's shorter than its header says")
    expect run_command("map").exit_code == 2
  })
}

test "--until-done with --once is a wrong command line" with scenarios {
  with_scan("1", () => {
    outcome = run_command("watch scan --until-done --once --plan missing")
    expect outcome.exit_code == 2 and outcome.stdout == ""
    expect outcome.stderr.contains("--once and --until-done can't be used together")
  })
}

test "a watcher that starts first waits for the microscope to set the file up" with scenarios {
  with_scan(".", () => {
    remove_file("scan")
    var run = Run.start("watch scan --region 2")
    whole = file_of("111.")
    for size in [0, 10, 28] {
      expect run.news() == ""
      write([Write { at: 0, bytes: whole[..size] }])
    }

    expect run.news() == ""
    write([Write { at: 0, bytes: whole }])
    expect run.news() == "{strip_line}release {left} version=3\n"
    expect run.stderr() == """
      tiles: waiting for scan: it doesn't exist yet
      tiles: waiting for scan: it has no header yet
      tiles: waiting for scan: its header is incomplete or damaged
      tiles: waiting for scan: it's shorter than its header says

      """

    write_file("other", "hello")
    expect run_command("watch other") == failure("other: it isn't a scan file")
  })
}

test "the plan is read once, before the wait for the scan" with scenarios {
  with_planned_scan(".", "#..#", () => {
    remove_file("scan")
    var run = Run.start("watch scan --region 2 --plan plan")
    expect run.news() == ""
    write_file("plan", "####")
    write_file("scan", file_of("1..."))
    expect run.news() == "{strip_line}release {left} version=1 skipped=1:0,2:0\n"
  })
}

test "a map that's followed is drawn again only when it changes" with scenarios {
  with_scan("1o..", () => {
    var run = Run.start("map scan --follow")
    on_terminal = start_command("map scan --follow", has_terminal: true)
    expect run.news().starts_with("#o..\n\n")
    write([strip.pixels(1, 0)])
    expect run.news() == ""
    write([strip.closing(1, 0, 1)])
    expect run.news() == "\n##..\n\n. 2 empty   o 0 unfinished   # 2 complete   R 0 rescanned\n"
    expect on_terminal.terminal_output().count(clear_screen) == 2
  })
}

test "watch --save is a wrong command line" with scenarios {
  with_scan("b2o b..", () => {
    outcome = run_command("watch scan --once --save wall.txt")
    expect outcome.exit_code == 2 and outcome.stdout == "" and outcome.stderr.contains("--save")
    expect names_in(".") == "data scan"
  })
}

// Standard output on a disk that fills up after `room` bytes, and has space again straight away.
shared type BrieflyFull { room: Int?, printed: List<u8> = [] }

BrieflyFull is Stdout {
  fn write(edit self, _data: [u8]) { panic("a buffered write can't report a failure") }

  fn flush(self) -> Stdout.flush { :done }

  fn write_unbuffered(edit self, data: [u8], _more_ms: Int) -> Stdout.write_unbuffered {
    @printed.extend(data)
    if @room is some(room) and @printed.size > room {
      @printed.truncate(room)
      @room = none
      return :failed(:full)
    }

    :done
  }
}

const whole_feed = """
  scan id=77 columns=1 rows=1
  release columns=0-0 rows=0-0 version=1
  withdraw columns=0-0 rows=0-0
  release columns=0-0 rows=0-0 version=2
  withdraw columns=0-0 rows=0-0

  """

// Watches one tile, which is rescanned and then removed, and returns what was printed.
fn feed_with_room(room: Int) -> List<u8> {
  with Fs, Disk, Disks, FileInfo, FileControl = FakeDisk.new(),
      Watch = FakeWatch.new(),
      Stdout = BrieflyFull { room } {
    Fs.files["scan"] = file_of("1")
    _ = tasks.all(
      () => {
        expect watch("scan", WatchOptions {
          plan: none,
          once: false,
          until_done: false,
          no_holes: true,
        }) fails _
      },
      () => {
        _ = tasks.sleep(3s)
        Fs.files["scan"] = file_of("2")
        _ = tasks.sleep(3s)
        _ = Fs.files.swap_remove("scan")
      },
    )

    copy Stdout.printed
  }
}

test "a withdrawal isn't joined to a release that was cut short" {
  expect feed_with_room(whole_feed.size) == whole_feed

  room = whole_feed.find_bytes("2") else panic("the tile is rescanned")
  expect feed_with_room(room).utf8_lossy().ends_with("version=")
}

test "wherever output fails, the stitcher gets the feed up to there and nothing else" {
  room = each(0..=whole_feed.size)
  expect feed_with_room(room) == whole_feed[..room]
}

// These tests run the real main on a simulated machine.
import file_details
import server/scenarios {
  CommandResult, HostProcess, check_all_or_nothing, check_concurrent, main_host, read_file,
  read_file_bytes, remove_file, run_command, start_command, wait, write_file,
}
import system { Disks, FakeDisk }
import tasks
import unix { FakeWatch }
import ./machine { Run, make_link, names_in, on_machine, write }
import ./samples { Sample, Write, file_of }

// Runs a test's commands on a machine whose file "scan" has these tiles.
fn with_scan(picture: Str, scene: fn()) {
  scenarios.run(main, autostart: false, files: [("scan", file_of(picture))], scene)
}

// The same, with a file "plan" beside it.
fn with_planned_scan(picture: Str, plan: Str, scene: fn()) {
  with_scan(picture, () => {
    write_file("plan", plan)
    scene()
  })
}

fn failure(message: Str) -> CommandResult {
  CommandResult { exit_code: 1, stderr: "tiles: {message}\n" }
}

test "the map shows empty, unfinished, complete and rescanned tiles" with scenarios {
  with_scan("1.o2 r113", () => {
    legend = ". 1 empty   o 2 unfinished   # 3 complete   R 2 rescanned"
    expect run_command("map scan") == CommandResult { stdout: "#.oR\no##R\n\n{legend}\n" }
  })
}

test "a black tile is finished, and pixels or another scan's stamps aren't" with scenarios {
  with_scan("bpx", () => { expect run_command("map scan").stdout.starts_with("#..\n") })
}

test "the map shows an unplanned tile as skipped, unless it has a stamp" with scenarios {
  with_planned_scan(".1.o p2x1", ".##.\r\n.#..\r\n", () => {
    legend = ". 1 empty   o 1 unfinished   # 2 complete   R 1 rescanned   - 3 skipped"
    expect run_command("map scan --plan plan")
      == CommandResult { stdout: "-#.o\n-R-#\n\n{legend}\n" }
  })
}

test "with a plan, the legend counts skipped tiles even if there are none" with scenarios {
  with_planned_scan("1.", "##", () => {
    expect run_command("map scan --plan plan").stdout.ends_with("R 0 rescanned   - 0 skipped\n")
  })
}

test "a bad plan is refused without waiting for the scan" with scenarios {
  command = each("watch missing", "map missing --follow")
  with_planned_scan("1", "##.\n#x.\n#\n", () => {
    expect run_command("{command} --plan plan")
      == failure("plan: line 2 of the plan has a character other than # and .")
    write_file("plan", "..\n")
    expect run_command("{command} --plan plan") == failure("plan: the plan has no #")
    expect run_command("{command} --plan other") == failure("other: no such file or folder")
  })
}

test "a plan of another size than the scan is refused" with scenarios {
  (plan, size) = each(("#\n#\n", "1 by 2"), ("###", "3 by 1"), ("##\n..", "2 by 2"))
  with_planned_scan("b1", plan, () => {
    expect run_command("{each("watch", "map")} scan --plan plan")
      == failure("plan: the plan is {size} tiles, but the scan is 2 by 1")
  })
}

test "a file that isn't a whole scan is refused" with scenarios {
  with_scan("11", () => {
    expect run_command("map other") == failure("./other: no such file or folder")
    write_file("other", "")
    expect run_command("map other") == failure("other: it has no header yet")
    write_file("other", "hello")
    expect run_command("map other") == failure("other: it isn't a scan file")
    write_file("other", file_of("11")[..100])
    expect run_command("map other") == failure("other: it's shorter than its header says")
    expect run_command("map").exit_code == 2
  })
}

test "a region is released only if the tiles around it are finished too" with scenarios {
  with_scan("1b12o 11111 11111 1111.", () => {
    expect run_command("watch scan --once --region 2") == CommandResult {
      stdout: """
        scan id=77 columns=5 rows=4
        release columns=0-1 rows=0-1 version=9
        release columns=0-1 rows=2-3 version=9

        """,
    }

    expect run_command("watch scan --region 0").exit_code == 2
  })
}

test "a planned tile holds back its regions, and a skipped one doesn't" with scenarios {
  with_planned_scan("b.21.1", "#.####", () => {
    expect run_command("watch scan --region 2 --plan plan --once") == CommandResult {
      stdout: "scan id=77 columns=6 rows=1\nrelease columns=0-1 rows=0-0 version=3 skipped=1:0\n",
    }
  })
}

test "an unplanned tile that has a stamp counts like any other" with scenarios {
  with_planned_scan("b.o.b1", "#....#\n", () => {
    expect run_command("watch scan --region 2 --plan plan --once --no-holes") == CommandResult {
      stdout: "scan id=77 columns=6 rows=1\nrelease columns=4-5 rows=0-0 version=2 skipped=3:0\n",
    }
  })
}

const strip = Sample { columns: 4, rows: 1 }
const strip_line = "scan id=77 columns=4 rows=1\n"
const left = "columns=0-1 rows=0-0"
const right = "columns=2-3 rows=0-0"

test "regions are released as tiles arrive, and withdrawn by a rescan" with scenarios {
  with_scan("1..1", () => {
    var run = Run.start("watch scan --region 2")
    expect run.news() == strip_line

    write(strip.writes(2, 0, 'b') + strip.writes(1, 0, 'o'))
    expect run.news() == ""
    write([strip.closing(1, 0, 1)])
    expect run.news() == "release {left} version=3\nrelease {right} version=3\n"

    write([strip.opening(0, 0, 2)])
    expect run.news() == "withdraw {left}\n"
    write([strip.closing(0, 0, 2)])
    expect run.news() == "release {left} version=4\n"

    write(strip.writes(3, 0, '2'))
    expect run.news() == "withdraw {right}\nrelease {right} version=4\n"
    expect run.news(1m) == "" and run.stderr() == ""

    expect run_command("watch scan --region 2 --once").stdout
      == "{strip_line}release {left} version=4\nrelease {right} version=4\n"
  })
}

test "a planned scan is done, resumes with each change, and is lost" with scenarios {
  with_planned_scan("11..", "##..", () => {
    var run = Run.start("watch scan --region 2 --plan plan")
    expect run.news()
      == "{strip_line}release {left} version=2 skipped=2:0\ndone finished=2 skipped=2\n"

    write([strip.pixels(3, 0)])
    expect run.news() == ""
    write([strip.opening(2, 0, 1)])
    expect run.news() == "resumed\nwithdraw {left}\n"

    write([strip.closing(2, 0, 1)])
    expect run.news() == """
      release {left} version=3
      release {right} version=2 skipped=3:0
      done finished=3 skipped=1

      """

    write(strip.writes(0, 0, '2'))
    expect run.news()
      == "resumed\nwithdraw {left}\nrelease {left} version=4\ndone finished=3 skipped=1\n"

    remove_file("scan")
    expect run.news() == "resumed\nwithdraw {left}\nwithdraw {right}\n"
    expect run.exit_code() == 1
  })
}

test "a wiped tile is skipped again if it's unplanned, and otherwise holds back done"
    with scenarios {
  with_planned_scan("111.", "##..", () => {
    var run = Run.start("watch scan --region 2 --plan plan")
    expect run.news().ends_with("done finished=3 skipped=1\n")

    write([Write { at: 0, bytes: file_of("11p.") }])
    expect run.news() == """
      resumed
      withdraw {left}
      withdraw {right}
      release {left} version=2 skipped=2:0
      done finished=2 skipped=2

      """

    write([Write { at: 0, bytes: file_of("p1p.") }])
    expect run.news() == "resumed\nwithdraw {left}\n"
    remove_file("scan")
    expect run.news() == "" and run.exit_code() == 1
  })
}

test "one look says that a scan is done, but only if there's a plan" with scenarios {
  with_planned_scan("1111", "####", () => {
    released = "{strip_line}release columns=0-3 rows=0-0 version=4\n"
    expect run_command("watch scan --once") == CommandResult { stdout: released }
    expect run_command("watch scan --once --plan plan")
      == CommandResult { stdout: "{released}done finished=4 skipped=0\n" }
  })
}

test "--until-done exits at once if the scan is already done" with scenarios {
  with_planned_scan("b1p. b...", "##..\n#...\n", () => {
    expect run_command("watch scan --region 2 --plan plan --until-done") == CommandResult {
      stdout: """
        scan id=77 columns=4 rows=2
        release columns=0-1 rows=0-1 version=3 skipped=2:0,1:1,2:1
        done finished=3 skipped=5

        """,
    }
  })
}

test "--until-done without a plan waits for every tile, and withdraws nothing" with scenarios {
  with_scan("b.", () => {
    var run = Run.start("watch scan --region 2 --until-done")
    expect run.news() == "scan id=77 columns=2 rows=1\n"
    write(Sample { columns: 2, rows: 1 }.writes(1, 0, '2'))
    expect run.news() == "release {left} version=3\ndone finished=2 skipped=0\n"
    expect run.exit_code() == 0 and run.stderr() == ""
  })
}

test "--until-done fails if the scan is lost first" with scenarios {
  with_scan("111.", () => {
    var run = Run.start("watch scan --region 2 --until-done")
    expect run.news() == "{strip_line}release {left} version=3\n"
    remove_file("scan")
    expect run.news() == "withdraw {left}\n" and run.exit_code() == 1
  })
}

test "--until-done with --once is a wrong command line" with scenarios {
  with_scan("1", () => {
    outcome = run_command("watch scan --until-done --once --plan missing")
    expect outcome.exit_code == 2 and outcome.stdout == ""
    expect outcome.stderr.contains("--once and --until-done can't be used together")
  })
}

type Loss = removed | replaced | cut_short | new_scan | header_erased

test "everything is withdrawn if the scan is lost" with scenarios {
  with_scan("111.", () => {
    var run = Run.start("watch scan --region 2")
    expect run.news() == "{strip_line}release {left} version=3\n"

    match each(Loss.all) {
      :removed => remove_file("scan")
      :replaced => on_machine(() => io.save("scan", file_of("111.")))
      :cut_short => on_machine(() => io.open_to_write("scan").resize(300))
      :new_scan => write([Write { at: 0, bytes: Sample { ..strip, id: 78 }.blank_file() }])
      :header_erased => write([Write { at: 0, bytes: List.filled(28, 0) }])
    }

    expect run.news() == "withdraw {left}\n" and run.exit_code() == 1
    expect run.stderr() == "tiles: scan: the scan was removed, replaced or cut short\n"
  })
}

test "a watcher that starts first waits for the microscope to set the file up" with scenarios {
  with_scan(".", () => {
    remove_file("scan")
    var run = Run.start("watch scan --region 2")
    whole = file_of("111.")
    for size in [0, 10, 28] {
      expect run.news() == ""
      write([Write { at: 0, bytes: whole[..size] }])
    }

    expect run.news() == ""
    write([Write { at: 0, bytes: whole }])
    expect run.news() == "{strip_line}release {left} version=3\n"
    expect run.stderr() == """
      tiles: waiting for scan: it doesn't exist yet
      tiles: waiting for scan: it has no header yet
      tiles: waiting for scan: its header is incomplete or damaged
      tiles: waiting for scan: it's shorter than its header says

      """

    write_file("other", "hello")
    expect run_command("watch other") == failure("other: it isn't a scan file")
  })
}

test "the plan is read once, before the wait for the scan" with scenarios {
  with_planned_scan(".", "#..#", () => {
    remove_file("scan")
    var run = Run.start("watch scan --region 2 --plan plan")
    expect run.news() == ""
    write_file("plan", "####")
    write_file("scan", file_of("1..."))
    expect run.news() == "{strip_line}release {left} version=1 skipped=1:0,2:0\n"
  })
}

test "a change event brings a look long before the next poll" with scenarios {
  with_scan("11..", () => {
    var run = Run.start("watch scan --region 2 --poll 1h")
    expect run.news() == strip_line
    write(strip.writes(2, 0, '1'))
    expect run.news(100ms) == "release {left} version=3\n"
  })
}

test "a write that sends no event is found by the next poll" with scenarios {
  with_scan("11..", () => {
    var run = Run.start("watch scan --region 2 --poll 1m")
    expect run.news() == strip_line
    main_host().edit_disk(disk => disk.files["scan"] = file_of("111."))
    expect run.news(50s) == ""
    expect run.news(10s) == "release {left} version=3\n"
  })
}

test "the watcher polls if the system has run out of watches" with scenarios {
  with_scan("11..", () => {
    main_host().edit_disk(disk => disk.max_watches = 0)
    var run = Run.start("watch scan --region 2")
    expect run.news() == strip_line
    write(strip.writes(2, 0, '1'))
    expect run.news() == "release {left} version=3\n"
    expect run.stderr()
      == "tiles: change events aren't available, so the file is only read every 2s\n"
  })
}

test "a map that's followed is drawn again only when it changes" with scenarios {
  with_scan("1o..", () => {
    var run = Run.start("map scan --follow")
    on_terminal = start_command("map scan --follow", has_terminal: true)
    expect run.news().starts_with("#o..\n\n")
    write([strip.pixels(1, 0)])
    expect run.news() == ""
    write([strip.closing(1, 0, 1)])
    expect run.news() == "\n##..\n\n. 2 empty   o 0 unfinished   # 2 complete   R 0 rescanned\n"
    expect on_terminal.terminal_output().count(clear_screen) == 2
  })
}

const first_map = "#o..\n\n. 2 empty   o 1 unfinished   # 1 complete   R 0 rescanned\n"
const second_map = "##..\n\n. 2 empty   o 0 unfinished   # 2 complete   R 0 rescanned\n"
const notice = "No scan is running.\n"

test "--save creates a file that holds what's printed" with scenarios {
  with_scan("b2o b..", () => {
    picture = "#Ro\n#..\n\n. 2 empty   o 1 unfinished   # 2 complete   R 1 rescanned\n"
    expect names_in(".") == "data scan"
    expect run_command("map scan --save wall.txt") == CommandResult { stdout: picture }
    expect read_file("wall.txt") == picture
    expect names_in(".") == "data scan wall.txt"
  })
}

test "--save replaces a longer file, and follows the plan" with scenarios {
  with_planned_scan("b2o b..", "###\n##.\n", () => {
    write_file("wall.txt", notice.repeat(8))
    legend = ". 1 empty   o 1 unfinished   # 2 complete   R 1 rescanned   - 1 skipped"
    picture = "#Ro\n#.-\n\n{legend}\n"
    expect run_command("map scan --plan plan --save wall.txt") == CommandResult { stdout: picture }
    expect read_file("wall.txt") == picture
  })
}

test "--save replaces a map in another folder, by its name or through a link" with scenarios {
  with_scan("..", () => {
    write_file("display/wall.txt", first_map)
    make_link("display/wall.txt", "link")
    picture = "..\n\n. 2 empty   o 0 unfinished   # 0 complete   R 0 rescanned\n"
    expect run_command("map scan --no-holes --save {each("display/wall.txt", "link")}")
      == CommandResult { stdout: picture }
    expect read_file("display/wall.txt") == picture
  })
}

test "a map that can't be saved isn't printed, and nothing is created" with scenarios {
  with_scan("b2o b..", () => {
    write_file("display/wall.txt", first_map)
    expect run_command("map scan --follow --save nowhere/wall.txt")
      == failure("nowhere/wall.txt: no such file or folder")
    expect run_command("map scan --save display") == failure("display: it's a folder")
    expect names_in(".") == "data display scan" and names_in("display") == "wall.txt"
    expect read_file("display/wall.txt") == first_map
  })
}

test "a refused scan or plan neither creates nor changes the saved file" with scenarios {
  (arguments, message) = each(
    ("missing.scan", "./missing.scan: no such file or folder"),
    ("plan --follow", "plan: it isn't a scan file"),
    ("scan --plan missing", "missing: no such file or folder"),
    ("scan --plan plan", "plan: the plan is 2 by 1 tiles, but the scan is 1 by 1"),
  )

  with_planned_scan("1", "##", () => {
    write_file("wall.txt", first_map)
    expect run_command("map {arguments} --save {each("wall.txt", "new.txt")}") == failure(message)
    expect read_file("wall.txt") == first_map and names_in(".") == "data plan scan wall.txt"
  })
}

test "watch --save is a wrong command line" with scenarios {
  with_scan("b2o b..", () => {
    outcome = run_command("watch scan --once --save wall.txt")
    expect outcome.exit_code == 2 and outcome.stdout == "" and outcome.stderr.contains("--save")
    expect names_in(".") == "data scan"
  })
}

test "a followed map is saved once there's a scan, then only when it changes" with scenarios {
  with_scan(".", () => {
    remove_file("scan")
    var run = Run.start("map scan --follow --save wall.txt")
    expect run.news() == "" and read_file("wall.txt") is none

    write_file("scan", file_of("1o.."))
    expect run.news() == first_map and read_file("wall.txt") == first_map

    write_file("wall.txt", notice)  // Another save would replace this.
    write([strip.pixels(2, 0)])
    expect run.news() == "" and read_file("wall.txt") == notice

    write([strip.closing(1, 0, 1)])
    expect run.news() == "\n{second_map}" and read_file("wall.txt") == second_map

    remove_file("scan")
    expect run.news() == "" and run.exit_code() == 1
    expect read_file("wall.txt") == second_map
  })
}

test "a finished scan's map is saved again if its file is emptied or removed" with scenarios {
  with_scan("11", () => {
    var run = Run.start("map scan --follow --save wall.txt --poll 1m")
    picture = run.news()
    if each(true, false) { write_file("wall.txt", "") } else { remove_file("wall.txt") }
    expect run.news(1m) == "" and read_file("wall.txt") == picture
    expect run.exit_code() is none and run.stderr() == ""
  })
}

type Happening = emptied | removed | overwritten(List<u8>) | rescan_step | nothing
type Happenings = List<Happening> where it.size <= 8

test "after each poll the file has the latest map, or what someone has put there since" (
  happenings: Happenings,
  is_linked: Bool,
) with scenarios {
  with_scan("1111", () => {
    if is_linked { make_link("wall.txt", "link") }
    var run = Run.start("map scan --follow --save {if is_linked { "link" } else { "wall.txt" }}")
    var latest = run.news(), steps = 0
    var expected = copy latest.bytes
    for happening in happenings {
      match happening {
        :emptied => write_file("wall.txt", "")
        :removed => remove_file("wall.txt")
        :overwritten(contents) => write_file("wall.txt", contents)
        :rescan_step => {
          pass = 2 + steps / 2
          write([
            if steps % 2 == 0 { strip.opening(0, 0, pass) } else { strip.closing(0, 0, pass) },
          ])
          steps += 1
        }
        :nothing => {}
      }

      printed = run.news()
      if happening is :rescan_step { latest = run_command("map scan").stdout }
      expect printed == if happening is :rescan_step { "\n{latest}" } else { "" }

      if happening is :overwritten(contents) and not contents.is_empty() {
        // A scan would end the run at its next save, as other tests show.
        if contents.starts_with("TILESCN1") { return }
        expected = copy contents
      } else if happening is not :nothing {
        expected = copy latest.bytes
      }

      expect read_file_bytes("wall.txt") == expected and run.exit_code() is none
    }
  })
}

test "two runs that follow into one file put a map back, and then both leave it" with scenarios {
  with_scan("1o..", () => {
    write_file("other", file_of("11.."))
    runs = ["scan", "other"].map(name => start_command("map {name} --follow --save wall.txt"))
    wait(3s)
    remove_file("wall.txt")
    wait(4s)
    expect read_file("wall.txt") == first_map or read_file("wall.txt") == second_map

    saved = on_machine(() => io.stat("wall.txt"))
    wait(1m)
    expect saved is not none
    expect on_machine(() => io.stat("wall.txt")) == saved
    expect runs.map(run => run.stdout()) == [first_map, second_map]
    expect runs.all(run => run.exit_code() is none)
  })
}

test "a file that's out of reach is left alone while the map stays the same" with scenarios {
  with_scan("1o..", () => {
    process = start_command("map scan --follow --save wall.txt")
    wait(3s)
    main_host().edit_disk(disk => disk.denied = ["wall.txt"])
    wait(1m)
    expect process.exit_code() is none and process.stderr() == ""
  })
}

table Obstacle | reason: Str {
  full_disk    | "the disk is full"
  link_to_plan | "the map can't be saved over the plan"
}

test "putting the map back is refused, or fails, as any save is" with scenarios {
  with_planned_scan("1o..", "####", () => {
    var run = Run.start("map scan --plan plan --follow --save wall.txt")
    _ = run.news()

    remove_file("wall.txt")
    obstacle = each(Obstacle.all)
    match obstacle {
      :full_disk => main_host().edit_disk(disk => disk.free_bytes = 10)
      :link_to_plan => {
        write_file("plan", "")
        make_link("plan", "wall.txt")
      }
    }

    expect run.news() == "" and run.exit_code() == 1
    expect run.stderr() == "tiles: wall.txt: {obstacle.reason}\n"
  })
}

test "a terminal's screen codes aren't saved" with scenarios {
  with_scan("1o..", () => {
    process = start_command("map scan --follow --save wall.txt", has_terminal: true)
    wait(3s)
    expect read_file("wall.txt") == first_map
    write([strip.closing(1, 0, 1)])
    wait(3s)
    expect read_file("wall.txt") == second_map
    expect process.terminal_output().count(clear_screen) == 2
  })
}

test "a kill or a failing disk leaves the old map or the new" with scenarios {
  with_scan("11..", () => {
    if each(true, false) {
      expect run_command("map scan --save wall.txt").stdout == second_map
    }

    write_file("scan", file_of("111o"))

    // A power cut may bring an earlier map back even after a save, so map_file.tests tries those.
    check_all_or_nothing("map scan --save wall.txt", except: [:power_loss], second_run_lasts: false)
  })
}

test "two runs that save to one file at once both succeed, and leave one map" with scenarios {
  with_scan("1o..", () => {
    write_file("other", file_of("11 12"))
    check_concurrent("map scan --save wall.txt", "map other --save wall.txt")
  })
}

test "if the disk fills up, a followed map ends with its last map still saved" with scenarios {
  with_scan("1o..", () => {
    var run = Run.start("map scan --follow --save wall.txt")
    expect run.news() == first_map

    main_host().edit_disk(disk => disk.free_bytes = 10)
    write([strip.closing(1, 0, 1)])
    expect run.news() == "" and run.exit_code() == 1
    expect run.stderr() == "tiles: wall.txt: the disk is full\n"
    expect read_file("wall.txt") == first_map and names_in(".") == "data scan wall.txt"
  })
}

test "a map that can't be printed has already been saved" with scenarios {
  with_scan("1o..", () => {
    process = start_command("map scan --follow --save wall.txt", has_piped_output: true)
    wait(3s)
    process.close_output()
    write([strip.closing(1, 0, 1)])
    expect process.wait_for_exit(3s) == 1 and read_file("wall.txt") == second_map
  })
}

test "the map is never saved over the scan" with scenarios {
  (scan, target) = (each("scan", "link"), each("scan", "./scan", "link"))
  with_scan("1o..", () => {
    make_link("scan", "link")
    expect run_command("map {scan} --save {target}")
      == failure("{target}: the map can't be saved over the scan")
    expect read_file_bytes("scan") == file_of("1o..")
  })
}

test "a saved file that becomes a link to the scan is refused from then on" with scenarios {
  with_scan("1o..", () => {
    var run = Run.start("map scan --follow --save wall.txt")
    expect run.news() == first_map

    remove_file("wall.txt")
    make_link("scan", "wall.txt")
    write([strip.closing(1, 0, 1)])
    expect run.news() == "" and run.exit_code() == 1
    expect run.stderr() == "tiles: wall.txt: the map can't be saved over the scan\n"
    expect read_file_bytes("scan") == file_of("11..")
  })
}

test "the map is never saved over another scan, even one that's cut short" with scenarios {
  (options, target, contents) =
    each(("", "b.scan", file_of("bo")), (" --follow", "old/cut.dat", copy "TILESCN1".bytes))

  with_scan("b2. 1b.", () => {
    write_file(target, contents)
    expect run_command("map scan{options} --save {target}")
      == failure("{target}: the map can't be saved over a scan")
    expect read_file_bytes(target) == contents
  })
}

test "a file that only looks like a scan is replaced" with scenarios {
  with_scan("b2. 1b.", () => {
    write_file("notes.scan", "TILESCN is how TILESCN1 begins.\n")
    picture = "#R.\n##.\n\n. 2 empty   o 0 unfinished   # 3 complete   R 1 rescanned\n"
    expect run_command("map scan --save notes.scan") == CommandResult { stdout: picture }
    expect read_file("notes.scan") == picture
  })
}

test "the map is never saved over the plan, though it may replace a copy" with scenarios {
  (options, target) = each(("", "plans/a.plan"), (" --follow", "plans/../plans/a.plan"))
  with_scan("b2. 1b.", () => {
    write_file("plans/a.plan", "##.\n##.\n")
    expect run_command("map scan --plan plans/a.plan{options} --save {target}")
      == failure("{target}: the map can't be saved over the plan")
    expect run_command("watch scan --plan plans/a.plan --once").stdout == """
      scan id=77 columns=3 rows=2
      release columns=0-2 rows=0-1 version=5 skipped=2:0,2:1
      done finished=4 skipped=2

      """

    write_file("copy.plan", "##.\n##.\n")
    legend = ". 0 empty   o 0 unfinished   # 3 complete   R 1 rescanned   - 2 skipped"
    picture = "#R-\n##-\n\n{legend}\n"
    expect run_command("map scan --plan plans/a.plan --save copy.plan")
      == CommandResult { stdout: picture }
    expect read_file("copy.plan") == picture
  })
}

// The ways that a file can come to be the one named wall.txt.
type Route = renamed | hard_link | soft_link | two_links

fn lead_wall_to(file: Path, route: Route) {
  match route {
    :renamed => on_machine(() => io.rename(file, "wall.txt"))
    :hard_link => on_machine(() => file_details.make_hard_link(file, "wall.txt"))
    :soft_link => make_link(file, "wall.txt")
    :two_links => {
      make_link(file, "link")
      make_link("link", "wall.txt")
    }
  }
}

// Unlike read_file, this follows links. It also lifts any ban on reading.
fn wall_bytes() -> List<u8> {
  on_machine(() => {
    file_details.chmod(file_details.resolve_link("wall.txt"), 0o600)
    io.read("wall.txt")
  })
}

type Turn = first_save | later_save

// Follows a scan into wall.txt, and calls `meddle` just before its second tile is finished. Returns
// how the run ended, with what it printed since then, or none if it printed the new map and went
// on.
fn save_after(options: Str, turn: Turn, meddle: fn()) -> CommandResult? {
  if turn is :first_save { remove_file("scan") }
  var run = Run.start("map scan --follow --save wall.txt{options}")
  _ = run.news()
  if turn is :later_save { remove_file("wall.txt") }

  meddle()
  match turn {
    :first_save => write_file("scan", file_of("11.."))
    :later_save => write([strip.closing(1, 0, 1)])
  }

  stdout = run.news()
  if run.exit_code() is none and stdout.contains("##..\n\n") { return none }

  messages = run.stderr().trim_prefix("tiles: waiting for scan: it doesn't exist yet\n")
  CommandResult { exit_code: run.exit_code() else 0, stdout, stderr: copy messages }
}

type MagicSize = Int where 0 <= it <= 8

const unreadable = "it can't be read to tell whether it's a scan: access is denied"

test "a save replaces a file exactly if it can tell that it isn't a scan" (
  magic_size: MagicSize,
  rest: List<u8>,
  is_readable: Bool,
  route: Route,
  turn: Turn,
) with scenarios {
  contents = concat(["TILESCN1".bytes[..magic_size], rest])
  with_scan("1o..", () => {
    write_file("other", contents)
    if not is_readable { on_machine(() => file_details.chmod("other", 0o200)) }
    ending = save_after("", turn, () => lead_wall_to("other", route))

    held = wall_bytes()
    if is_readable and not contents.starts_with("TILESCN1") {
      expect ending is none and held == second_map.bytes
    } else {
      reason = if is_readable { "the map can't be saved over a scan" } else { unreadable }
      expect ending == failure("wall.txt: {reason}") and held == contents
    }
  })
}

// What has become of the plan's own name since the plan was read.
type PlanName = kept | removed | taken_by_new_plan

// The file that wall.txt is made to lead to.
type Target = file_that_was_read | copy_of_plan | holder_of_name

table path_of(target: Target) -> Path {
  :file_that_was_read => "same"
  :copy_of_plan       => "copy"
  :holder_of_name     => "plan"
}

test "a save replaces a file exactly if it isn't this run's plan, whatever it's called by then"
    with scenarios {
  (route, turn, name) = (each(Route.all), each(Turn.all), each(PlanName.all))
  with_planned_scan("1o..", "####", () => {
    target = each(Target.all)
    if target is :holder_of_name and (name is :removed or route is :renamed) { return }

    write_file("copy", "####")
    ending = save_after(" --plan plan", turn, () => {
      on_machine(() => {
        file_details.make_hard_link("plan", "same")
        if name is :removed { io.remove("plan") }
        if name is :taken_by_new_plan { io.save("plan", "####") }
      })

      lead_wall_to(path_of(target), route)
    })

    if target is :copy_of_plan {
      expect ending is none and wall_bytes().starts_with("##..\n\n")
    } else {
      expect ending == failure("wall.txt: the map can't be saved over the plan")
      expect wall_bytes() == "####".bytes
    }
  })
}

test "saving goes on if the plan is out of reach once it has been read" with scenarios {
  with_planned_scan("1o..", "####", () => {
    write_file("wall.txt", notice)
    deny_plan = each(true, false)
    expect save_after(" --plan plan", :first_save, () => {
      if deny_plan {
        main_host().edit_disk(disk => disk.denied = ["plan"])
      } else {
        remove_file("plan")
      }
    }) is none
  })
}

test "everything is withdrawn if the file can no longer be read" with scenarios {
  with_scan("111.", () => {
    var run = Run.start("watch scan --region 2")
    expect run.news() == "{strip_line}release {left} version=3\n"
    main_host().edit_disk(disk => disk.denied = ["scan"])
    expect run.news() == "withdraw {left}\n" and run.exit_code() == 1
  })
}

test "wiping a tile's stamps withdraws the regions that use it" with scenarios {
  with_scan("1111", () => {
    var run = Run.start("watch scan --region 2")
    expect run.news().count("release") == 2
    write([Write { at: 0, bytes: file_of("111.") }])
    expect run.news() == "withdraw {right}\n"
  })
}

// Standard output on a disk that fills up after `room` bytes, and has space again straight away.
shared type BrieflyFull { room: Int?, printed: List<u8> = [] }

BrieflyFull is Stdout {
  fn write(edit self, _data: [u8]) { panic("a buffered write can't report a failure") }

  fn flush(self) -> Stdout.flush { :done }

  fn write_unbuffered(edit self, data: [u8], _more_ms: Int) -> Stdout.write_unbuffered {
    @printed.extend(data)
    if @room is some(room) and @printed.size > room {
      @printed.truncate(room)
      @room = none
      return :failed(:full)
    }

    :done
  }
}

const whole_feed = """
  scan id=77 columns=1 rows=1
  release columns=0-0 rows=0-0 version=1
  withdraw columns=0-0 rows=0-0
  release columns=0-0 rows=0-0 version=2
  withdraw columns=0-0 rows=0-0

  """

// Watches one tile, which is rescanned and then removed, and returns what was printed.
fn feed_with_room(room: Int) -> List<u8> {
  with Fs, Disk, Disks, FileInfo, FileControl = FakeDisk.new(),
      Watch = FakeWatch.new(),
      Stdout = BrieflyFull { room } {
    Fs.files["scan"] = file_of("1")
    _ = tasks.all(
      () => {
        expect watch("scan", WatchOptions {
          plan: none,
          once: false,
          until_done: false,
          no_holes: true,
        }) fails _
      },
      () => {
        _ = tasks.sleep(3s)
        Fs.files["scan"] = file_of("2")
        _ = tasks.sleep(3s)
        _ = Fs.files.swap_remove("scan")
      },
    )

    copy Stdout.printed
  }
}

test "a withdrawal isn't joined to a release that was cut short" {
  expect feed_with_room(whole_feed.size) == whole_feed

  room = whole_feed.find_bytes("2") else panic("the tile is rescanned")
  expect feed_with_room(room).utf8_lossy().ends_with("version=")
}

test "wherever output fails, the stitcher gets the feed up to there and nothing else" {
  room = each(0..=whole_feed.size)
  expect feed_with_room(room) == whole_feed[..room]
}

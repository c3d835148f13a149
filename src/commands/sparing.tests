// Which files `map --save` refuses to replace: scans, this run's plan, and any that it can't read.
import file_details
import io
import server/scenarios {
  CommandResult, main_host, read_file, read_file_bytes, remove_file, run_command, write_file,
}
import ../main { with_planned_scan, with_scan }
import ../samples { file_of }
import ./machine { Run, failure, make_link, on_machine, write }
import ./strips { first_map, second_map, strip }

// The ways that a file can come to be the one named wall.txt.
type Route = renamed | hard_link | soft_link | two_links

fn lead_wall_to(file: Path, route: Route) {
  match route {
    :renamed => on_machine(() => io.rename(file, "wall.txt"))
    :hard_link => on_machine(() => file_details.make_hard_link(file, "wall.txt"))
    :soft_link => make_link(file, "wall.txt")
    :two_links => {
      make_link(file, "link")
      make_link("link", "wall.txt")
    }
  }
}

// Unlike read_file, this follows links. It also lifts any ban on reading.
fn wall_bytes() -> List<u8> {
  on_machine(() => {
    file_details.chmod(file_details.resolve_link("wall.txt"), 0o600)
    io.read("wall.txt")
  })
}

type Turn = first_save | later_save

// Follows a scan into wall.txt, and calls `meddle` just before its second tile is finished. Returns
// how the run ended, with what it printed since then, or none if it printed the new map and went
// on.
fn save_after(options: Str, turn: Turn, meddle: fn()) -> CommandResult? {
  if turn is :first_save { remove_file("scan") }
  var run = Run.start("map scan --follow --save wall.txt{options}")
  _ = run.news()
  if turn is :later_save { remove_file("wall.txt") }

  meddle()
  match turn {
    :first_save => write_file("scan", file_of("11.."))
    :later_save => write([strip.closing(1, 0, 1)])
  }

  stdout = run.news()
  if run.exit_code() is none and stdout.contains("##..\n\n") { return none }

  messages = run.stderr().trim_prefix("tiles: waiting for scan: it doesn't exist yet\n")
  CommandResult { exit_code: run.exit_code() else 0, stdout, stderr: copy messages }
}

test "the map is never saved over the scan" with scenarios {
  (scan, target) = (each("scan", "link"), each("scan", "./scan", "link"))
  with_scan("1o..", () => {
    make_link("scan", "link")
    expect run_command("map {scan} --save {target}")
      == failure("{target}: the map can't be saved over the scan")
    expect read_file_bytes("scan") == file_of("1o..")
  })
}

test "a saved file that becomes a link to the scan is refused from then on" with scenarios {
  with_scan("1o..", () => {
    var run = Run.start("map scan --follow --save wall.txt")
    expect run.news() == first_map

    remove_file("wall.txt")
    make_link("scan", "wall.txt")
    write([strip.closing(1, 0, 1)])
    expect run.news() == "" and run.exit_code() == 1
    expect run.stderr() == "tiles: wall.txt: the map can't be saved over the scan\n"
    expect read_file_bytes("scan") == file_of("11..")
  })
}

test "the map is never saved over another scan, even one that's cut short" with scenarios {
  (options, target, contents) =
    each(("", "b.scan", file_of("bo")), (" --follow", "old/cut.dat", copy "TILESCN1".bytes))

  with_scan("b2. 1b.", () => {
    write_file(target, contents)
    expect run_command("map scan{options} --save {target}")
      == failure("{target}: the map can't be saved over a scan")
    expect read_file_bytes(target) == contents
  })
}

test "a file that only looks like a scan is replaced" with scenarios {
  with_scan("b2. 1b.", () => {
    write_file("notes.scan", "TILESCN is how TILESCN1 begins.\n")
    picture = "#R.\n##.\n\n. 2 empty   o 0 unfinished   # 3 complete   R 1 rescanned\n"
    expect run_command("map scan --save notes.scan") == CommandResult { stdout: picture }
    expect read_file("notes.scan") == picture
  })
}

type MagicSize = Int where 0 <= it <= 8

const unreadable = "it can't be read to tell whether it's a scan: access is denied"

test "a save replaces a file exactly if it can tell that it isn't a scan" (
  magic_size: MagicSize,
  rest: List<u8>,
  is_readable: Bool,
  route: Route,
  turn: Turn,
) with scenarios {
  contents = concat(["TILESCN1".bytes[..magic_size], rest])
  with_scan("1o..", () => {
    write_file("other", contents)
    if not is_readable { on_machine(() => file_details.chmod("other", 0o200)) }
    ending = save_after("", turn, () => lead_wall_to("other", route))

    held = wall_bytes()
    if is_readable and not contents.starts_with("TILESCN1") {
      expect ending is none and held == second_map.bytes
    } else {
      reason = if is_readable { "the map can't be saved over a scan" } else { unreadable }
      expect ending == failure("wall.txt: {reason}") and held == contents
    }
  })
}

test "the map is never saved over the plan, though it may replace a copy" with scenarios {
  (options, target) = each(("", "plans/a.plan"), (" --follow", "plans/../plans/a.plan"))
  with_scan("b2. 1b.", () => {
    write_file("plans/a.plan", "##.\n##.\n")
    expect run_command("map scan --plan plans/a.plan{options} --save {target}")
      == failure("{target}: the map can't be saved over the plan")
    expect run_command("watch scan --plan plans/a.plan --once").stdout == """
      scan id=77 columns=3 rows=2
      release columns=0-2 rows=0-1 version=5 skipped=2:0,2:1
      done finished=4 skipped=2

      """

    write_file("copy.plan", "##.\n##.\n")
    legend = ". 0 empty   o 0 unfinished   # 3 complete   R 1 rescanned   - 2 skipped"
    picture = "#R-\n##-\n\n{legend}\n"
    expect run_command("map scan --plan plans/a.plan --save copy.plan")
      == CommandResult { stdout: picture }
    expect read_file("copy.plan") == picture
  })
}

// What has become of the plan's own name since the plan was read.
type PlanName = kept | removed | taken_by_new_plan

// The file that wall.txt is made to lead to.
type Target = file_that_was_read | copy_of_plan | holder_of_name

table path_of(target: Target) -> Path {
  :file_that_was_read => "same"
  :copy_of_plan       => "copy"
  :holder_of_name     => "plan"
}

test "a save replaces a file exactly if it isn't this run's plan, whatever it's called by then"
    with scenarios {
  (route, turn, name) = (each(Route.all), each(Turn.all), each(PlanName.all))
  with_planned_scan("1o..", "####", () => {
    target = each(Target.all)
    if target is :holder_of_name and (name is :removed or route is :renamed) { return }

    write_file("copy", "####")
    ending = save_after(" --plan plan", turn, () => {
      on_machine(() => {
        file_details.make_hard_link("plan", "same")
        if name is :removed { io.remove("plan") }
        if name is :taken_by_new_plan { io.save("plan", "####") }
      })

      lead_wall_to(path_of(target), route)
    })

    if target is :copy_of_plan {
      expect ending is none and wall_bytes().starts_with("##..\n\n")
    } else {
      expect ending == failure("wall.txt: the map can't be saved over the plan")
      expect wall_bytes() == "####".bytes
    }
  })
}

test "saving goes on if the plan is out of reach once it has been read" with scenarios {
  with_planned_scan("1o..", "####", () => {
    write_file("wall.txt", "No scan is running.\n")
    deny_plan = each(true, false)
    expect save_after(" --plan plan", :first_save, () => {
      if deny_plan {
        main_host().edit_disk(disk => disk.denied = ["plan"])
      } else {
        remove_file("plan")
      }
    }) is none
  })
}

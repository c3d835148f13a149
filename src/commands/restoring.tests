// When `map --follow --save` puts back a map that someone has removed or emptied.
import io
import server/scenarios {
  main_host, read_file, read_file_bytes, remove_file, run_command, start_command, wait, write_file,
}
import ../main { with_planned_scan, with_scan }
import ../samples { file_of }
import ./machine { Run, make_link, on_machine, write }
import ./strips { first_map, second_map, strip }

test "a finished scan's map is saved again if its file is emptied or removed" with scenarios {
  with_scan("11", () => {
    var run = Run.start("map scan --follow --save wall.txt --poll 1m")
    picture = run.news()
    if each(true, false) { write_file("wall.txt", "") } else { remove_file("wall.txt") }
    expect run.news(1m) == "" and read_file("wall.txt") == picture
    expect run.exit_code() is none and run.stderr() == ""
  })
}

type Happening = emptied | removed | overwritten(List<u8>) | rescan_step | nothing
type Happenings = List<Happening> where it.size <= 8

test "after each poll the file has the latest map, or what someone has put there since" (
  happenings: Happenings,
  is_linked: Bool,
) with scenarios {
  with_scan("1111", () => {
    if is_linked { make_link("wall.txt", "link") }
    var run = Run.start("map scan --follow --save {if is_linked { "link" } else { "wall.txt" }}")
    var latest = run.news(), steps = 0
    var expected = copy latest.bytes
    for happening in happenings {
      match happening {
        :emptied => write_file("wall.txt", "")
        :removed => remove_file("wall.txt")
        :overwritten(contents) => write_file("wall.txt", contents)
        :rescan_step => {
          pass = 2 + steps / 2
          write([
            if steps % 2 == 0 { strip.opening(0, 0, pass) } else { strip.closing(0, 0, pass) },
          ])
          steps += 1
        }
        :nothing => {}
      }

      printed = run.news()
      if happening is :rescan_step { latest = run_command("map scan").stdout }
      expect printed == if happening is :rescan_step { "\n{latest}" } else { "" }

      if happening is :overwritten(contents) and not contents.is_empty() {
        // A scan would end the run at its next save, as other tests show.
        if contents.starts_with("TILESCN1") { return }
        expected = copy contents
      } else if happening is not :nothing {
        expected = copy latest.bytes
      }

      expect read_file_bytes("wall.txt") == expected and run.exit_code() is none
    }
  })
}

test "two runs that follow into one file put a map back, and then both leave it" with scenarios {
  with_scan("1o..", () => {
    write_file("other", file_of("11.."))
    runs = ["scan", "other"].map(name => start_command("map {name} --follow --save wall.txt"))
    wait(3s)
    remove_file("wall.txt")
    wait(4s)
    expect read_file("wall.txt") == first_map or read_file("wall.txt") == second_map

    saved = on_machine(() => io.stat("wall.txt"))
    wait(1m)
    expect saved is not none
    expect on_machine(() => io.stat("wall.txt")) == saved
    expect runs.map(run => run.stdout()) == [first_map, second_map]
    expect runs.all(run => run.exit_code() is none)
  })
}

test "a file that's out of reach is left alone while the map stays the same" with scenarios {
  with_scan("1o..", () => {
    process = start_command("map scan --follow --save wall.txt")
    wait(3s)
    main_host().edit_disk(disk => disk.denied = ["wall.txt"])
    wait(1m)
    expect process.exit_code() is none and process.stderr() == ""
  })
}

table Obstacle | reason: Str {
  full_disk    | "the disk is full"
  link_to_plan | "the map can't be saved over the plan"
}

test "putting the map back is refused, or fails, as any save is" with scenarios {
  with_planned_scan("1o..", "####", () => {
    var run = Run.start("map scan --plan plan --follow --save wall.txt")
    _ = run.news()

    remove_file("wall.txt")
    obstacle = each(Obstacle.all)
    match obstacle {
      :full_disk => main_host().edit_disk(disk => disk.free_bytes = 10)
      :link_to_plan => {
        write_file("plan", "")
        make_link("plan", "wall.txt")
      }
    }

    expect run.news() == "" and run.exit_code() == 1
    expect run.stderr() == "tiles: wall.txt: {obstacle.reason}\n"
  })
}

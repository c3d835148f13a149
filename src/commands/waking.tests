// What brings the next look: a change event, or else the poll.
import server/scenarios { main_host }
import ../main { with_scan }
import ../samples { file_of }
import ./machine { Run, write }
import ./strips { left, strip, strip_line }

test "a change event brings a look long before the next poll" with scenarios {
  with_scan("11..", () => {
    var run = Run.start("watch scan --region 2 --poll 1h")
    expect run.news() == strip_line
    write(strip.writes(2, 0, '1'))
    expect run.news(100ms) == "release {left} version=3\n"
  })
}

test "a write that sends no event is found by the next poll" with scenarios {
  with_scan("11..", () => {
    var run = Run.start("watch scan --region 2 --poll 1m")
    expect run.news() == strip_line
    main_host().edit_disk(disk => disk.files["scan"] = file_of("111."))
    expect run.news(50s) == ""
    expect run.news(10s) == "release {left} version=3\n"
  })
}

test "the watcher polls if the system has run out of watches" with scenarios {
  with_scan("11..", () => {
    main_host().edit_disk(disk => disk.max_watches = 0)
    var run = Run.start("watch scan --region 2")
    expect run.news() == strip_line
    write(strip.writes(2, 0, '1'))
    expect run.news() == "release {left} version=3\n"
    expect run.stderr()
      == "tiles: change events aren't available, so the file is only read every 2s\n"
  })
}

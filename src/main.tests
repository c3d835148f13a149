// The tests in commands/ run the real main on a simulated machine, which the first two functions
// here set up. The tests of failing output are here, since they call `watch` itself.
import system { Disks, FakeDisk }
import tasks
import unix { FakeWatch }
import server/scenarios { write_file }
import ./samples { file_of }

// Runs a test's commands on a machine whose file "scan" has these tiles.
pub fn with_scan(picture: Str, scene: fn()) {
  scenarios.run(main, autostart: false, files: [("scan", file_of(picture))], scene)
}

// The same, with a file "plan" beside it.
pub fn with_planned_scan(picture: Str, plan: Str, scene: fn()) {
  with_scan(picture, () => {
    write_file("plan", plan)
    scene()
  })
}

// Standard output on a disk that fills up after `room` bytes, and has space again straight away.
shared type BrieflyFull { room: Int?, printed: List<u8> = [] }

BrieflyFull is Stdout {
  fn write(edit self, _data: [u8]) { panic("a buffered write can't report a failure") }

  fn flush(self) -> Stdout.flush { :done }

  fn write_unbuffered(edit self, data: [u8], _more_ms: Int) -> Stdout.write_unbuffered {
    @printed.extend(data)
    if @room is some(room) and @printed.size > room {
      @printed.truncate(room)
      @room = none
      return :failed(:full)
    }

    :done
  }
}

const whole_feed = """
  scan id=77 columns=1 rows=1
  release columns=0-0 rows=0-0 version=1
  withdraw columns=0-0 rows=0-0
  release columns=0-0 rows=0-0 version=2
  withdraw columns=0-0 rows=0-0

  """

// Watches one tile, which is rescanned and then removed, and returns what was printed.
fn feed_with_room(room: Int) -> List<u8> {
  with Fs, Disk, Disks, FileInfo, FileControl = FakeDisk.new(),
      Watch = FakeWatch.new(),
      Stdout = BrieflyFull { room } {
    Fs.files["scan"] = file_of("1")
    _ = tasks.all(
      () => {
        expect watch("scan", WatchOptions {
          plan: none,
          once: false,
          until_done: false,
          no_holes: true,
        }) fails _
      },
      () => {
        _ = tasks.sleep(3s)
        Fs.files["scan"] = file_of("2")
        _ = tasks.sleep(3s)
        _ = Fs.files.swap_remove("scan")
      },
    )

    copy Stdout.printed
  }
}

test "a withdrawal isn't joined to a release that was cut short" {
  expect feed_with_room(whole_feed.size) == whole_feed

  room = whole_feed.find_bytes("2") else panic("the tile is rescanned")
  expect feed_with_room(room).utf8_lossy().ends_with("version=")
}

test "wherever output fails, the stitcher gets the feed up to there and nothing else" {
  room = each(0..=whole_feed.size)
  expect feed_with_room(room) == whole_feed[..room]
}

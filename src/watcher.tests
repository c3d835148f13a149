import system { Disks, FakeDisk, FakeLog }
import unix { FakeWatch }

with Fs, Disk, Disks, FileInfo, FileControl = FakeDisk.new(),
  Watch = FakeWatch.new(),
  Log = FakeLog.new()

test "an alarm whose events fail asks for a look, and then polls" {
  Fs.files["scan"] = []
  var alarm = Alarm.start("scan", 1m)
  Watch.read.answer_next(:failed(:other))
  started = Clock.monotonic()
  expect alarm.wait() and Clock.monotonic() - started < 1s
  expect alarm.wait() and 1m <= Clock.monotonic() - started < 61s
  expect Watch.read.calls.size == 1 and Log.lines.size == 1
}

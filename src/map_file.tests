import io
import system { Disks, FakeDisk }
import ./samples { file_of }
import ./scan_file { ScanFile }

with Fs, Disk, Disks, FileInfo, FileControl = FakeDisk.new()

// Makes and opens a scan for a map to come from.
pub fn sample_scan() -> ScanFile {
  Fs.files["scan"] = file_of("1")
  ScanFile.open("scan", uses_holes: false)
}

test "if a new scan takes the name just after a look, neither scan is saved over" {
  scan = sample_scan()
  io.rename("scan", "moved")
  io.save("scan", file_of("o"))

  expect save("scan", "a map", scan.inputs()) fails SaveRefused { reason: :this_scan, .. }
  expect save("moved", "a map", scan.inputs()) fails SaveRefused { reason: :this_scan, .. }
  expect io.read("moved") == file_of("1") and io.read("scan") == file_of("o")
}

test "whichever disk call fails, a save replaces the file or else names it and leaves it alone" {
  scan = sample_scan()
  save("wall.txt", "old map", scan.inputs())

  good_calls = each(0..=40)
  Fs.failing_calls = [good_calls]
  save("wall.txt", "new map", scan.inputs()) catch e {
    message = match e {
      io.Error(error) => error.unquoted()
      SaveRefused(refused) => refused.message()
    }

    expect message.contains("wall.txt") and io.read_text("wall.txt") == "old map"
    return
  }

  // The last run's fault is never reached, so every call has had its turn.
  if good_calls == 40 { expect not Fs.failing_calls.is_empty() }
  Fs.failing_calls = []
  expect io.read_text("wall.txt") == "new map"
}

test "a power cut during or after a save leaves a whole map" {
  scan = sample_scan()
  io.save("wall.txt", "old map")

  Disk.power_loss_after = each(0..10)
  save("wall.txt", "a longer new map", scan.inputs()) catch io.Error(_) {}
  Disk.restart(each(0..10))
  expect io.read_text("wall.txt") is "old map" | "a longer new map"
}

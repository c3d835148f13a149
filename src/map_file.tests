import io
import system { Disks, FakeDisk }
import ./samples { file_of }

with Fs, Disk, Disks, FileInfo, FileControl = FakeDisk.new()

test "if a new scan takes the name just after a look, neither scan is saved over" {
  Fs.files["scan"] = file_of("1")
  scan = ScanFile.open("scan", uses_holes: false)
  io.rename("scan", "moved")
  io.save("scan", file_of("o"))

  expect save("scan", "a map", scan) fails TargetIsScan { .. }
  expect save("moved", "a map", scan) fails TargetIsScan { .. }
  expect io.read("moved") == file_of("1") and io.read("scan") == file_of("o")
}

// Keeps the progress map in a file that a display may read at any moment.
import file_changes
import io
import ./scan_file { ScanFile }

pub data TargetIsScan { path: Path }

// Replaces the file in one step. If this fails, the failure names the file, which is as it was.
pub fn save(path: Path, picture: Str, scan: ScanFile) {
  claim before file_changes.save_by_writer(target, _, _) {
    ScanFile.is_at(_, target) returned false
  }

  is_scan = scan.is_at(path) catch e { fail io.error(path, e.reason) }
  if is_scan { fail TargetIsScan { path } }

  // io.save won't do. It writes straight to a device, and it syncs the folder after its rename, so
  // it can fail with the file already replaced. Syncing just the contents is enough for a power cut
  // to leave a whole map, though it may be an earlier one.
  file_changes.save_by_writer(path, durable: false, (edit file) => {
    file.add(picture)
    file.sync()
  })
}

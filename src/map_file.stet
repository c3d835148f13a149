// Keeps the progress map in a file that a display may read at any moment.
import file_changes
import file_details
import io
import system
import ./inputs { Input, Inputs }
import ./layout { magic }
import ./leftovers

pub data SaveRefused { path: Path, reason: Refusal }

pub type Refusal = this_scan | other_scan | plan | unreadable(system.FsError)

pub fn SaveRefused.message(self) -> Text {
  reason: Text = match @reason {
    :this_scan => "the map can't be saved over the scan"
    :other_scan => "the map can't be saved over a scan"
    :plan => "the map can't be saved over the plan"
    :unreadable(cause) => "it can't be read to tell whether it's a scan: {cause}"
  }

  "{@path.display()}: {reason}"
}

// Replaces the file in one step. If this fails, the failure names the file, which is as it was.
pub fn save(path: Path, picture: Str, spared: Inputs) {
  claim before file_changes.save_by_writer(target, _, _) {
    Input.is_at(spared.scan, target) returned false
      and leads_to_scan(target) returned false
      and (if spared.plan is some(plan) { Input.is_at(plan, target) returned false })
  }

  // This comes first, since the save may need the space. The locks have to last until the save
  // ends, or it would take a spared file for a killed save's, and clear it to reuse its name.
  _locks = leftovers.remove_or_lock(path, hidden => find_refusal(hidden, spared) is not none)

  refusal = find_refusal(path, spared) catch e { fail io.error(path, e.reason) }
  if refusal is some(reason) { fail SaveRefused { path, reason } }

  // io.save won't do. It writes straight to a device, and it syncs the folder after its rename, so
  // it can fail with the file already replaced. Syncing just the contents is enough for a power cut
  // to leave a whole map, though it may be an earlier one.
  file_changes.save_by_writer(path, durable: false, (edit file) => {
    file.add(picture)
    file.sync()
  })
}

// Whether the file is known to be missing or empty. One that can't be reached may hold anything.
pub fn is_blank(path: Path) -> Bool {
  found = io.stat(path) catch io.Error(_) { return false }
  status = found else return true
  status.kind is :file and status.size == 0
}

// Says why the file has to be left as it is, if it does.
fn find_refusal(path: Path, spared: Inputs) -> Refusal? {
  if spared.scan.is_at(path) { return :this_scan }
  if spared.plan is some(plan) and plan.is_at(path) { return :plan }

  is_scan = leads_to_scan(path) catch e { return :unreadable(e.reason) }
  if is_scan { :other_scan } else { none }
}

// The rest of the header plays no part, since a damaged scan's tiles may still be recovered.
fn leads_to_scan(path: Path) -> Bool {
  file = file_details.open_regular_file(path) catch e {
    if e.reason is :missing | :not_folder | :is_folder | :not_file { return false }
    fail e
  }

  file.read_exact(0, magic.size) is some(start) and start == magic.bytes
}

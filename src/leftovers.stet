// Removes the hidden files that killed saves left.
//
// A save only clears the name that it's about to use, and file_changes.remove_temps clears a whole
// folder, of whatever has a name of the kind. So this follows std's own rules for naming and
// locking those files, and leftovers.tests checks it against std's saves.
import file_details
import fnv
import io
import system { OpenFile }
import unix

// A save locks this byte of its hidden file for as long as it's under way.
const lock_offset = 1 << 62

// A longer name is cut short in its hidden files' names.
const max_stem_size = 222

// Removes what it can of the leftovers from saves to `path`, but locks any file that must stay. It
// returns those locks, and a save passes over the files' names only for as long as they're held.
pub fn remove_or_lock(path: Path, must_stay: fn(Path) -> Bool fails io.Error) -> List<OpenFile> {
  target = file_details.resolve_link(path) catch io.Error(_) { return [] }
  name = target.name() else return []
  folder: Path = target.parent() else "."
  neighbors = io.list_names(folder) catch io.Error(_) { return [] }

  // This handle can only reach the file and its hidden files.
  :ok(parent) = FileInfo.open_parent(target, :manage) else return []

  prefix = hidden_prefix(name.bytes)
  var locks = List<OpenFile>()
  for neighbor in neighbors {
    hidden = system.raw_name_bytes(neighbor)
    if not is_hidden_name(hidden, prefix) { continue }

    file = lock_if_idle(parent, hidden) else continue
    stays = must_stay("{folder}/{neighbor}") catch io.Error(_) { true }
    if stays { locks.push(file) } else { remove_if_unused(parent, hidden, file) }
  }

  locks
}

// For wall.txt, this is .wall.txt.5428815f47e15873.
fn hidden_prefix(name: [u8]) -> List<u8> {
  // The cut moves back over the rest of a UTF-8 character, which is at most three bytes.
  var end = min(name.size, max_stem_size)
  while end > max_stem_size - 3 and name.get(end) is some(0x80..=0xbf) { end -= 1 }
  concat([".", name[..end], ".{fnv.hash_64(name.lower_ascii()).hex(16)}"])
}

// Saves that run beside the first are numbered from 2.
fn is_hidden_name(name: [u8], prefix: [u8]) -> Bool {
  rest = name.strip_prefix(prefix) else return false
  suffix = rest.strip_suffix(".saving~") else return false
  if suffix.is_empty() { return true }
  suffix[1..].to_int() is some(number) and number >= 2 and suffix == "-{number}".bytes
}

// Opens a plain file that no save is writing, and keeps any save from taking it over.
fn lock_if_idle(parent: OpenFile, name: [u8]) -> OpenFile? {
  :ok(file) = Disk.open(parent.entry(name), :read, :default) else return none
  :ok(status) = Disk.stat_file(file) else return none
  if status.kind is :file and Disk.lock(file, lock_offset, 1, :shared) is :done {
    file
  } else {
    none
  }
}

// A save shares its lock just before its rename, and after that the name may be another save's.
fn remove_if_unused(parent: OpenFile, name: [u8], file: OpenFile) {
  if Disk.is_locked(file, lock_offset, 1) is :unlocked
      and FileInfo.stat_of(file) is :ok(opened)
      and FileInfo.stat(parent.entry(name), false) is :ok(named)
      and named.is_same_file(opened) {
    _ = FileControl.remove_in(parent, name)
  }
}

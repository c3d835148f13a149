// Recognizes the files that a run reads, whatever they are called by now, so a save can spare them.
import io

pub data Inputs { scan: Input, plan: Input? }

pub type Role = scan | plan

// A file has to be kept open to be known once it's renamed, since the inode of one that's removed
// and closed may be given to another. If it isn't open, it's only known by its name.
pub data Input { role: Role, path: Path, file: read io.File? }

// Whether the path leads to this file, or to one that has taken its name, as an editor's save does.
pub fn Input.is_at(self, path: Path) -> Bool {
  named = io.stat(path) else return false
  if @file is some(file) and named.is_same_file(file.stat()) { return true }

  io.is_same_file(path, @path) catch e {
    // The plan has been read, so the run goes on even if its folder is out of reach by now.
    if @role is :plan { false } else { fail e }
  }
}

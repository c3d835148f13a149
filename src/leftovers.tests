// These clear up through a whole save, and leave their leftovers by std's own saves.
import system { Disks, FakeDisk }
import ./map_file { sample_scan }
import ./plans { Plan }
import ./samples { file_of }

with Fs, Disk, Disks, FileInfo, FileControl = FakeDisk.new()

fn save_map(path: Path, plan: Path? = none) {
  var scan = sample_scan()
  if plan is some(named) { scan.set_plan(Plan.read_and_hold(named)) }
  map_file.save(path, "a map", scan.inputs())
}

// A save that has made its hidden file. Dropping it leaves that file as a kill would.
type Begun { hidden_name: Text, draft: system.OpenFile }

fn begin_save(folder: io.Folder, name: Str) -> Begun {
  before = folder.list_names()
  raw_name = system.raw_name_bytes(name)
  :ok(draft) = Disk.draft(folder.handle, raw_name, :writable, none) else panic("the disk is sound")
  added = folder.list_names().filter(found => not before.has(found))
  Begun { hidden_name: added[0], draft }
}

// Begins some saves at once, kills them all, and returns their hidden files' names.
fn kill_saves(folder: io.Folder, name: Str, count: Size) -> List<Text> {
  var saves = List<Begun>()
  for _ in 0..count { saves.push(begin_save(folder, name)) }
  saves.map(begun => begun.hidden_name)
}

type Fate = killed | under_way
type Fates = List<Fate> where it.size <= 12

table Name      | text: Text {
  plain         | "wall.txt"
  capitals      | "WÄLL.txt"
  hidden        | ".wall"
  longest       | "w".repeat(255)
  cut_in_a_char | "w" + "é".repeat(120)
  not_utf8      | system.decode_file_name([0x80; 240])
}

test "a save removes what killed saves of its file left, and nothing else" (
  name: Name,
  fates: Fates,
  is_linked: Bool,
) {
  folder = io.Folder.open_or_create("display")
  path = system.any_path("display/{name.text}")
  file_details.make_symlink(path, "link")

  // These have to stay: another file's leftovers, and names that are nearly a leftover's.
  _ = kill_saves(folder, "other.txt", 2)
  first = kill_saves(folder, name.text, 1)[0]
  folder.remove(first)
  base = first.trim_suffix(".saving~")
  for ending in ["", "-2", "-x.saving~", "-1.saving~", "-02.saving~", ".saving~.bak"] {
    Fs.write_file("display/{base}{ending}", "notes")
  }

  for start in [base[1..], base.cut_last('.').0, "{base[..base.size - 4]}0000"] {
    Fs.write_file("display/{start}-2.saving~", "notes")
  }

  folder.make_folders("{base}-20.saving~")
  file_details.make_symlink("scan", system.any_path("display/{base}-21.saving~"))

  var expected = folder.list_names() + [name.text], saves = List<Begun>()
  for _ in fates { saves.push(begin_save(folder, name.text)) }
  for index, fate in reverse fates {
    if fate is :killed { _ = saves.remove(index) } else { expected.push(saves[index].hidden_name) }
  }

  save_map(if is_linked { "link" } else { path })
  expect folder.list_names() == expected.sorted() and folder.read_text(name.text) == "a map"
  for begun in saves { expect Disk.publish(begun.draft, false, false) is :done }
}

test "a scan or the plan is kept, even under the name of a leftover" {
  folder = io.Folder.open_or_create("display")
  names = kill_saves(folder, "wall.txt", 2)

  kept = system.any_path("display/{names[each(0, 1)]}")
  is_plan = each(false, true)
  contents = if is_plan { copy "#".bytes } else { file_of("o") }
  Fs.write_file(kept.display(), contents)

  save_map("display/wall.txt", plan: if is_plan { kept } else { none })
  expect io.read(kept) == contents and folder.list_names().size == 2
}

test "a leftover that can't be found or removed doesn't fail the save" {
  folder = io.Folder.open_or_create("display")
  names = kill_saves(folder, "wall.txt", 3)

  is_listable = each(true, false)
  if is_listable {
    Fs.denied = ["display/{names[1]}"]
  } else {
    file_details.chmod("display", 0o300)
  }

  save_map("display/wall.txt")
  expect io.read_text("display/wall.txt") == "a map"
  if is_listable { expect io.list_names("display") == [names[1], "wall.txt"] }
}

test "a save that's about to rename its hidden file, and shares its lock, isn't disturbed" {
  folder = io.Folder.open_or_create("display")
  hidden_name = kill_saves(folder, "wall.txt", 2)[1]
  finishing = folder.open(hidden_name)
  expect Disk.lock(finishing.handle, 1 << 62, 1, :shared) is :done

  save_map("display/wall.txt")
  expect folder.list_names() == [hidden_name, "wall.txt"]
}

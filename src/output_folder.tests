import file_details
import system { FakeDisk }

with Fs, Disk, FileInfo, FileControl = FakeDisk.new()

const first_names: List<Text> = ["charts/a", "people/b", "people/c", "d"]
const second_names: List<Text> = ["charts/a", "people/c", "people/e", "d"]

fn write_version(version: Str, names: [Text]) { replace_files("out", names, _ => copy version) }

// Returns what's in each of the files that exist.
fn versions() -> List<Text> {
  (first_names + ["people/e"]).filter_map(
    name => Fs.files.get("out/{name}").map(bytes => bytes.utf8_lossy())
  )
}

test "a run removes the files that it no longer writes, and leaves other people's" {
  write_version("old", first_names)
  io.save("out/people/notes", "mine")
  write_version("new", second_names)
  expect versions() == ["new", "new", "new", "new"]
  expect io.list_names("out/people") == ["c", "e", "notes"]
}

test "someone else's file isn't replaced, and then nothing changes" {
  write_version("old", first_names)
  io.save("out/people/e", "mine")
  expect write_version("new", second_names) fails ForeignFile { name: "out/people/e" }
  expect versions() == ["old", "old", "old", "old", "mine"]
}

fn expect_one_version_and_recovery() {
  expect versions().all(each => each == "old") or versions().all(each => each == "new")
  write_version("newest", second_names)
  expect versions() == ["newest", "newest", "newest", "newest"]
}

test "a power cut never leaves old files beside new ones, and the next run mends it" {
  write_version("old", first_names)
  Disk.power_loss_after = each(0..50)
  write_version("new", second_names) catch _ {}
  Disk.restart(each(0..10))
  expect_one_version_and_recovery()
}

test "nor does a failing disk" {
  write_version("old", first_names)
  Fs.failing_changes = [each(0..50)]
  write_version("new", second_names) catch _ {}
  Fs.failing_changes = []
  expect_one_version_and_recovery()
}

test "a link in place of a folder stops the run before anything is removed" {
  write_version("old", first_names)
  io.rename("out/people", "web")
  file_details.make_symlink("../web", "out/people")
  expect write_version("new", first_names) fails ForeignFile { name: "out/people" }
  expect versions() == ["old", "old"]
}

type Obstacle = file | folder | link_to_file | link_to_folder | broken_link

fn Obstacle.put_at(self, path: Path) {
  io.make_folders("elsewhere")
  io.save("elsewhere/notes", "mine")
  io.remove_tree(path)
  match self {
    :file => io.save(path, "mine")
    :folder => {
      io.make_folders(path)
      io.save("{path}/notes", "mine")
    }
    :link_to_file => file_details.make_symlink("/here/elsewhere/notes", path)
    :link_to_folder => file_details.make_symlink("/here/elsewhere", path)
    :broken_link => file_details.make_symlink("/here/nowhere", path)
  }
}

fn whole_disk() -> (List<Text>, Map<Text, List<u8>>) {
  (io.walk(".", _ => true).map(entry => entry.name), Fs.files)
}

test "whatever is put wherever in the folder, a run writes everything or changes nothing" {
  io.make_folders("out/charts")
  io.make_folders("out/people")
  if each(false, true) { write_version("old", first_names) }
  place: Path =
    each("out/charts", "out/charts/a", "out/people", "out/people/b", "out/people/e", "out/d")
  each(Obstacle.all).put_at(place)

  before = whole_disk()
  write_version("new", second_names) catch _ {
    expect whole_disk() == before
    return
  }

  for name in second_names { expect Fs.files["out/{name}"] == "new".bytes }
  for name, bytes in before.1 {
    if name.ends_with("/notes") { expect Fs.files.get(name) == bytes }
  }
}

fn mode_of(name: Str) -> Int? { file_details.metadata_in(out_folder(), name)?.mode }

fn out_folder() -> io.Folder { io.Folder.open_to_edit("out") }

test "a file that was closed stays closed, and a new one gets the usual permissions" {
  write_version("old", first_names)
  file_details.chmod("out/d", 0o600)
  file_details.chmod("out/people/c", 0o600)
  write_version("new", second_names)
  expect second_names.map(mode_of) == [0o644, 0o600, 0o644, 0o600]
}

type Mode = Int where 0 <= it <= 0o777

const staff_group = 50

// Writes the first version, and gives every file in it this mode and another group.
fn write_and_protect(mode: Mode) {
  write_version("old", first_names)
  for name in first_names + [manifest] {
    file_details.set_metadata(out_folder(), name, mode: mode_for(name, mode), group: staff_group)
  }
}

// A run has to be able to read its list.
fn mode_for(name: Str, mode: Mode) -> Int {
  if name == manifest { mode | 0o400 } else { mode }
}

// Checks any temporary file with something in it too. Only "people/e" is new, and it's empty.
fn expect_protected(mode: Mode) {
  for entry in out_folder().walk("", _ => true) {
    found = file_details.metadata_in(out_folder(), entry.name) else panic("it was just listed")
    if first_names.has(entry.name) or entry.name == manifest {
      expect (found.mode, found.group) == (mode_for(entry.name, mode), staff_group)
    } else if found.kind is :file and found.size > 0 {
      for_others = found.mode & 0o077
      expect for_others == 0 or (for_others, found.group) == (mode & 0o077, staff_group)
    }
  }
}

fn write_second_version() {
  replace_files("out", second_names, index => {
    if second_names[index] == "people/e" { "" } else { "new" }
  })
}

test "every file that's replaced keeps its mode and its group" (mode: Mode) {
  write_and_protect(mode)
  write_second_version()
  expect_protected(mode)
  expect versions() == ["new", "new", "new", ""]
  expect mode_of("people/e") == 0o644
  expect out_folder().walk("", _ => true).map(entry => entry.name).sorted()
    == (second_names + [manifest, "charts", "people"]).sorted()
}

test "at no step of a run is a file more open than the one that it replaces" {
  mode: Mode = each(0o600, 0o640, 0o400, 0o664, 0)
  write_and_protect(mode)
  steps = 100
  Disk.snapshot_at = each(0..steps)
  before = Disk.changes_tried
  write_second_version()
  expect Disk.changes_tried - before < steps
  with Fs, Disk, FileInfo, FileControl = Disk.at_snapshot() { expect_protected(mode) }
}

test "a power cut leaves no file more open either" {
  write_and_protect(0o640)
  out_folder().sync_tree()
  Disk.power_loss_after = each(0..100)
  write_second_version() catch _ {}
  Disk.restart(each(0..10))
  expect_protected(0o640)
}

test "after a killed run, what's missing gets the usual mode, and no draft or placeholder stays" {
  write_and_protect(0o400)
  Disk.snapshot_at = each(0..100)
  write_second_version()
  with Fs, Disk, FileInfo, FileControl = Disk.at_snapshot() {
    names = each(second_names, ["people/c"])
    expected = names.map(name => mode_of(name) else 0o644)
    write_version("newest", names)
    expect names.map(name => mode_of(name) else panic("it was written")) == expected
    left = out_folder().walk("", _ => true).map(entry => entry.name)
    expect left.filter(name => name.contains(".shiftcal")) == [manifest]
  }
}

test "a link that's replaced doesn't pass on its own mode" {
  write_version("old", first_names)
  Obstacle.link_to_file.put_at("out/d")
  write_version("new", first_names)
  expect mode_of("d") == 0o644
}

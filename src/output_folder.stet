// Replaces the files of an earlier run with this run's, and touches no others.
//
// Every old file is removed before any new one is written. So wherever a run is cut short, the
// folder never has a chart from one version of a plan beside a calendar from another.
import io

// Lists the files that are this program's to remove. It's saved before any of them is written.
const manifest = ".shiftcal-files"

// A file, folder or link that's in this run's way, and that no earlier run wrote.
pub data ForeignFile { name: Text }

// `names` are relative to the folder, and `render` makes the file with the name at an index.
pub fn replace_files(path: Path, names: [Text], render: fn(Size) -> Text) {
  io.make_folders(path)
  folder = io.Folder.open_to_edit(path)
  _lock = folder.lock()

  listed = folder.read_text(manifest) catch io.Error { reason: :missing, .. } { "" }
  old_names = Set.of(listed.lines().map(name => copy name))
  for name in old_names.union(Set.of(names)) {
    if obstacle(folder, name, is_listed: old_names.has(name)) is some(found) {
      fail ForeignFile { name: folder.name_of(found) }
    }
  }

  for name in old_names { folder.remove(name) }
  folder.save(manifest, names.map(name => "{name}\n").join(""))
  for index, name in names {
    if name.cut_last('/') is (parent, some(_)) { folder.make_folders(parent) }
    folder.save(name, render(index))
  }
}

// Returns the name of whatever would stop this run from removing or writing the file `name`.
fn obstacle(folder: io.Folder, name: Str, is_listed: Bool) -> Text? {
  if name.cut_last('/') is (parent, some(_)) {
    if (try folder.stat(parent)).kind is not :folder { return parent }
  }

  found = try folder.stat(name)
  if is_listed and found.kind is not :folder { none } else { name }
}

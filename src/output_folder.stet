// Replaces the files of an earlier run with this run's, and touches no others.
//
// Every old file is removed before any new one is written. So wherever a run is cut short, the
// folder never has a chart from one version of a plan beside a calendar from another.
import io

// Lists the files that are this program's to remove. It's saved before any of them is written.
const manifest = ".shiftcal-files"

// A file that this run would replace, but that no earlier run wrote.
pub data ForeignFile { name: Text }

// `names` are relative to the folder, and `render` makes the file with the name at an index.
pub fn replace_files(path: Path, names: [Text], render: fn(Size) -> Text) {
  io.make_folders(path)
  folder = io.Folder.open_to_edit(path)
  _lock = folder.lock()

  listed = folder.read_text(manifest) catch io.Error { reason: :missing, .. } { "" }
  old_names = Set.of(listed.lines().map(name => copy name))
  for name in names {
    if not old_names.has(name) and folder.exists(name) {
      fail ForeignFile { name: folder.name_of(name) }
    }
  }

  for name in old_names { folder.remove(name) }
  folder.save(manifest, names.map(name => "{name}\n").join(""))
  for index, name in names {
    if name.cut_last('/') is (parent, some(_)) { folder.make_folders(parent) }
    folder.save(name, render(index))
  }
}

// Replaces the files of an earlier run with this run's, and touches no others.
//
// Every old file is removed before any new one is written. So wherever a run is cut short, the
// folder never has a chart from one version of a plan beside a calendar from another. In the
// meantime, a file's permissions are kept by an empty, hidden placeholder beside it.
import file_details
import io

// Lists the files that are this program's to remove. It's saved before any of them is written.
const manifest = ".shiftcal-files"

// A file, folder or link that's in this run's way, and that no earlier run wrote.
pub data ForeignFile { name: Text }

// `names` are relative to the folder, and `render` makes the file with the name at an index.
pub fn replace_files(path: Path, names: [Text], render: fn(Size) -> Text) {
  io.make_folders(path)
  folder = io.Folder.open_to_edit(path)
  _lock = folder.lock()

  listed = folder.read_text(manifest) catch io.Error { reason: :missing, .. } { "" }
  old_names = Set.of(listed.lines().map(name => copy name))
  for name in old_names.union(Set.of(names)) {
    if obstacle(folder, name, is_listed: old_names.has(name)) is some(found) {
      fail ForeignFile { name: folder.name_of(found) }
    }
  }

  // A run that was cut short may have left these.
  folder.remove(draft(manifest), durable: false)
  for name in old_names {
    folder.remove(draft(name), durable: false)
    folder.remove(placeholder(name), durable: false)
  }

  replaced = Set.of(names.filter(name => folder.stat(name)?.kind is some(:file)))
  for name in replaced { _ = create_like(folder, placeholder(name), model: name) }
  for name in old_names { folder.remove(name) }
  save_like(folder, manifest, names.map(name => "{name}\n").join(""), model: manifest)
  for index, name in names {
    if replaced.has(name) {
      save_like(folder, name, render(index), model: placeholder(name))
      folder.remove(placeholder(name), durable: false)
    } else {
      if name.cut_last('/') is (parent, some(_)) { folder.make_folders(parent) }
      folder.save(name, render(index))
    }
  }
}

fn placeholder(name: Str) -> Text { hidden_beside(name, "old") }

fn draft(name: Str) -> Text { hidden_beside(name, "new") }

fn hidden_beside(name: Str, tag: Str) -> Text {
  (parent, some(file)) = name.cut_last('/') else return ".shiftcal-{tag}-{name}"
  "{parent}/{hidden_beside(file, tag)}"
}

// Saves a file with the permissions of `model`, even if they make it read-only.
fn save_like(folder: io.Folder, name: Str, text: Str, model: Str) {
  file = create_like(folder, draft(name), model)
  file.add(text)
  file.sync()
  file.close()
  folder.rename(draft(name), name)
}

// Creates an empty file with the mode, group and access list of `model`, if that exists.
fn create_like(folder: io.Folder, name: Str, model: Str) -> io.File {
  file = folder.create_new(name, replacing: model)

  // That narrows the mode if `model` can't be read, but only a change of group calls for it.
  made = file_details.metadata_of(file)
  if file_details.metadata_in(folder, model) is some(wanted)
      and wanted.group == made.group
      and wanted.mode & 0o777 != made.mode {
    file_details.set_metadata(file, mode: wanted.mode & 0o777)
  }

  file
}

// Returns the name of whatever would stop this run from removing or writing the file `name`.
fn obstacle(folder: io.Folder, name: Str, is_listed: Bool) -> Text? {
  if name.cut_last('/') is (parent, some(_)) {
    if (try folder.stat(parent)).kind is not :folder { return parent }
  }

  found = try folder.stat(name)
  if is_listed and found.kind is not :folder { none } else { name }
}

// Saves a paper's files as one folder, which appears whole or not at all.
import error
import file_details
import file_trees { TreeWriter }
import io { Folder }
import system
import unix { Process }
import ./paper_files { mark, mark_within_bytes, sheet_label }

pub data NotSaved { reason: Text }

const new_folder = system.TreeOptions {
  max_total_bytes: Size.largest(),
  mode: 0o666,
  allow_empty_target: true,
}

// Returns any warnings.
pub fn save(folder: Path, files: Map<Text, Text>, replace: Bool) -> List<Text> {
  claim if not replace { replace_folder never called }
  claim if succeeds {
    file_trees.save_tree_with returned _ or replace_folder returned _
  }

  // Nothing is deleted but an empty folder, or a file that was just found to be the program's own.
  claim before Folder.remove(_, removed, _) { last is_generated(path: removed) returned true }
  claim before file_trees.save_tree_with(_, how, _) { not how.replace_target }
  claim before file_trees.save_tree_in_with(_, _, how, _) { not how.replace_target }
  claim never uses files except [
    files.read,
    file_trees.save_tree_with,
    file_trees.save_tree_in_with,
    TreeWriter.add_file,
    Folder.open_to_edit,
    Folder.lock,
    Folder.make_folders,
    Folder.swap,
    Folder.rename_new,
    Folder.remove,
    Folder.remove_folder_if_empty,
  ]

  :occupied(message) = create_folder(folder, files) else return []
  if not replace { fail NotSaved { reason: "{message} (see --replace)" } }

  replace_folder(folder, files) catch failure {
    fail match failure {
      NotSaved(unsaved) => unsaved
      io.Error(cause) => NotSaved { reason: "{cause}" }
      error.Error(cause) => NotSaved { reason: cause.operator_message() }
    }
  }
}

// `occupied` has the library's message about what's in the way.
type Creation = created | occupied(Text)

// This may take the place of an empty folder, but of nothing else.
fn create_folder(folder: Path, files: Map<Text, Text>) -> Creation {
  file_trees.save_tree_with(
    folder,
    new_folder,
    (edit tree) => add_files(edit tree, files),
  ) catch e {
    if e.code != "exists" { fail NotSaved { reason: e.operator_message() } }
    return :occupied(e.operator_message())
  }

  :created
}

fn add_files(edit tree: TreeWriter, files: Map<Text, Text>) {
  for name, text in files { tree.add_file(name, fill: add => add(text)) }
}

// The two hidden names beside a folder that's being replaced.
data SpareNames {
  // The new folder is written here. A swap then leaves the old folder under this same name.
  replacing: Text,
  // On a disk that can't swap, the old folder goes here instead.
  replaced: Text,
}

fn spare_names(name: Str) -> SpareNames {
  stem = name.first_bytes(200)  // Disks limit the length of a name.
  SpareNames { replacing: ".replacing-{stem}", replaced: ".replaced-{stem}" }
}

// A file can be saved in the old folder at any moment, so no search can show that it's safe to
// delete whole. It's moved aside instead, and then loses only the files that the program wrote.
fn replace_folder(folder: Path, files: Map<Text, Text>) -> List<Text> {
  // The new folder is whole, and nothing of the user's has been found, before the old one moves.
  claim before Folder.swap(_, from, to, _) {
    file_trees.save_tree_in_with(name: from) returned _ and refuse_foreign_file(name: to) returned _
  }

  claim before swap_in_steps(_, from, to, _) { Folder.swap(_, from, to, _) returned false }
  claim if succeeds { Folder.swap returned true or swap_in_steps returned _ }

  (parent, name) = locate(folder)
  spare = spare_names(name)
  new_paths = Set.of(files.keys())
  _lock = parent.lock()

  mode = mode_of_own_folder(parent, name, folder)
  refuse_foreign_file(parent, name, new_paths)
  clear_earlier_run(parent, spare, new_paths)

  {
    write_new_folder(parent, spare.replacing, mode, files)
    refuse_foreign_file(parent, name, new_paths)  // A file may have come during the writing.
    if not parent.swap(spare.replacing, name) {
      swap_in_steps(parent, spare.replacing, name, spare.replaced)
    }
  } catch e {
    // Either folder may be under this name by now. If it can't be cleared, the next run tries.
    _ = clear(parent, [spare.replacing], new_paths) catch _ {}
    fail e
  }

  // The new folder is in place, and it's the old one that has a spare name.
  clear_old_folder(parent, spare, new_paths)
}

// Returns the folder's parent, and its name there.
fn locate(folder: Path) -> (Folder, Text) {
  // This refuses a link, whose parent would be that of some other folder.
  file_trees.walk(folder, _ => :stop)
  parent = Folder.open_to_edit("{folder}/..")
  name = system.decode_file_name(folder.name()?.bytes else fail io.error(folder, :invalid))
  (parent, name)
}

// Refuses another user's folder. `folder` is its path as the user gave it.
fn mode_of_own_folder(parent: Folder, name: Str, folder: Path) -> Int {
  details = file_details.metadata_in(parent, name) else fail io.error(folder, :missing)
  if details.user != Process.user() {
    fail NotSaved { reason: "{folder}: it belongs to another user" }
  }

  details.mode
}

fn clear_earlier_run(parent: Folder, spare: SpareNames, new_paths: Set<Text>) {
  if clear(parent, [spare.replacing, spare.replaced], new_paths).first() is some(kept) {
    fail NotSaved { reason: "an earlier run kept {kept}, so move that away first" }
  }
}

// It gets the old folder's permissions, so that a private one stays private.
fn write_new_folder(parent: Folder, name: Str, old_mode: Int, files: Map<Text, Text>) {
  parent.make_folders(name, mode: (old_mode | 0o700) & 0o777)
  file_trees.save_tree_in_with(parent, name, new_folder, (edit tree) => add_files(edit tree, files))
}

// For a disk that can't swap two folders, such as NFS.
fn swap_in_steps(parent: Folder, replacing: Str, name: Str, replaced: Str) {
  // The next rename syncs this one. A sync that failed here would leave no folder in place.
  parent.rename_new(name, replaced, durable: false)
  parent.rename_new(replacing, name) catch e {
    parent.rename_new(replaced, name)
    fail e
  }
}

// The paper has been saved by now, so any trouble is returned as warnings.
fn clear_old_folder(parent: Folder, spare: SpareNames, new_paths: Set<Text>) -> List<Text> {
  kept = clear(parent, [spare.replacing, spare.replaced], new_paths) catch e {
    return ["the old folder couldn't be removed: {e}"]
  }

  kept.map(path => "a file that was saved during the run is kept as {path}")
}

fn refuse_foreign_file(parent: Folder, name: Str, new_paths: Set<Text>) {
  for entry in parent.walk(name, _ => true) {
    if entry.stat.kind is not :folder
        and not is_generated(parent, "{name}/{entry.name}", entry, new_paths) {
      fail NotSaved {
        reason: "won't replace a folder that holds {entry.name}, which it didn't write",
      }
    }
  }
}

// Removes these folders, but for any files that the program didn't write, whose paths it returns.
fn clear(parent: Folder, names: [Text], new_paths: Set<Text>) -> List<Text> {
  var kept = List<Text>()
  for name in names {
    if not parent.exists(name) { continue }
    for entry in reverse parent.walk(name, _ => true) {
      path = "{name}/{entry.name}"
      if entry.stat.kind is :folder {
        _ = parent.remove_folder_if_empty(path, durable: false)
      } else if is_generated(parent, path, entry, new_paths) {
        parent.remove(path, durable: false)
      }
    }

    if not parent.remove_folder_if_empty(name) {
      left = parent.walk(name, _ => true).filter(entry => entry.stat.kind is not :folder)
      kept += left.map(entry => parent.name_of("{name}/{entry.name}"))
    }
  }

  kept
}

// A copy has the mark too, so a file also has to be at the path that it was written to.
// `new_paths` has this run's paths. A sheet that's no longer among them gives its own.
fn is_generated(parent: Folder, path: Str, entry: io.Entry, new_paths: Set<Text>) -> Bool {
  if entry.stat.kind is not :file { return false }
  file = parent.open(path)
  var top = List<u8>()
  file.read_with(chunk => top.extend(chunk), max_bytes: mark_within_bytes)
  top.contains(mark)
    and (new_paths.has(entry.name) or file.read_all().contains(sheet_label(entry.name)))
}

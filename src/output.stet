// Saves a paper's files as one folder, which appears whole or not at all.
import error
import file_details
import file_trees { TreeWriter }
import io { Folder }
import system
import unix { Process }
import ./paper_files { mark, mark_within_bytes, sheet_label }

pub data NotSaved { reason: Text }

const new_folder = system.TreeOptions {
  max_total_bytes: Size.largest(),
  mode: 0o666,
  allow_empty_target: true,
}

// Returns any warnings.
pub fn save(folder: Path, files: Map<Text, Text>, replace: Bool) -> List<Text> {
  claim if not replace { replace_folder never called }
  claim if succeeds {
    file_trees.save_tree_with returned _ or replace_folder returned _
  }

  // Nothing is deleted but an empty folder, or a file that was just found to be the program's own.
  claim before Folder.remove(_, removed, _) { last is_generated(path: removed) returned true }
  claim before file_trees.save_tree_with(_, how, _) { not how.replace_target }
  claim before file_trees.save_tree_in_with(_, _, how, _) { not how.replace_target }
  claim never uses files except [
    files.read,
    file_trees.save_tree_with,
    file_trees.save_tree_in_with,
    TreeWriter.add_file,
    Folder.open_to_edit,
    Folder.lock,
    Folder.make_folders,
    Folder.swap,
    Folder.rename_new,
    Folder.remove,
    Folder.remove_folder_if_empty,
  ]

  file_trees.save_tree_with(
    folder,
    new_folder,
    (edit tree) => add_files(edit tree, files),
  ) catch e {
    if e.code != "exists" { fail NotSaved { reason: e.operator_message() } }
    if not replace {
      fail NotSaved { reason: "{e.operator_message()} (see --replace)" }
    }

    return replace_folder(folder, files) catch failure {
      fail match failure {
        NotSaved(unsaved) => unsaved
        io.Error(cause) => NotSaved { reason: "{cause}" }
        error.Error(cause) => NotSaved { reason: cause.operator_message() }
      }
    }
  }

  []
}

fn add_files(edit tree: TreeWriter, files: Map<Text, Text>) {
  for name, text in files { tree.add_file(name, fill: add => add(text)) }
}

// A file can be saved in the old folder at any moment, so no search can show that it's safe to
// delete whole. It's moved aside instead, and then loses only the files that the program wrote.
fn replace_folder(folder: Path, files: Map<Text, Text>) -> List<Text> {
  // The new folder is whole, and nothing of the user's has been found, before the old one moves.
  claim before Folder.swap(_, from, to, _) {
    file_trees.save_tree_in_with(name: from) returned _ and refuse_foreign_file(name: to) returned _
  }

  claim before swap_in_steps(_, from, to, _) { Folder.swap(_, from, to, _) returned false }
  claim if succeeds { Folder.swap returned true or swap_in_steps returned _ }

  // This refuses a link, whose parent would be that of some other folder.
  file_trees.walk(folder, _ => :stop)
  parent = Folder.open_to_edit("{folder}/..")
  name = system.decode_file_name(folder.name()?.bytes else fail io.error(folder, :invalid))
  _lock = parent.lock()

  details = file_details.metadata_in(parent, name) else fail io.error(folder, :missing)
  if details.user != Process.user() {
    fail NotSaved { reason: "{folder}: it belongs to another user" }
  }

  refuse_foreign_file(parent, name, files)

  // Disks limit the length of a name.
  draft = ".replacing-{name.first_bytes(200)}"
  retired = ".replaced-{name.first_bytes(200)}"
  if clear(parent, [draft, retired], files).first() is some(kept) {
    fail NotSaved { reason: "an earlier run kept {kept}, so move that away first" }
  }

  {
    parent.make_folders(draft, mode: (details.mode | 0o700) & 0o777)
    file_trees.save_tree_in_with(
      parent,
      draft,
      new_folder,
      (edit tree) => add_files(edit tree, files),
    )
    refuse_foreign_file(parent, name, files)
    if not parent.swap(draft, name) { swap_in_steps(parent, draft, name, retired) }
  } catch e {
    _ = clear(parent, [draft], files) catch _ {}  // The next run tries again.
    fail e
  }

  kept = clear(parent, [draft, retired], files) catch e {
    return ["the old folder couldn't be removed: {e}"]
  }

  kept.map(path => "a file that was saved during the run is kept as {path}")
}

// For a disk that can't swap two folders, such as NFS.
fn swap_in_steps(parent: Folder, draft: Str, name: Str, retired: Str) {
  // The next rename syncs this one. A sync that failed here would leave no folder in place.
  parent.rename_new(name, retired, durable: false)
  parent.rename_new(draft, name) catch e {
    parent.rename_new(retired, name)
    fail e
  }
}

fn refuse_foreign_file(parent: Folder, name: Str, files: Map<Text, Text>) {
  for entry in parent.walk(name, _ => true) {
    if entry.stat.kind is not :folder
        and not is_generated(parent, "{name}/{entry.name}", entry, files) {
      fail NotSaved {
        reason: "won't replace a folder that holds {entry.name}, which it didn't write",
      }
    }
  }
}

// Removes these folders, but for any files that the program didn't write, whose paths it returns.
fn clear(parent: Folder, names: [Text], files: Map<Text, Text>) -> List<Text> {
  var kept = List<Text>()
  for name in names {
    if not parent.exists(name) { continue }
    for entry in reverse parent.walk(name, _ => true) {
      path = "{name}/{entry.name}"
      if entry.stat.kind is :folder {
        _ = parent.remove_folder_if_empty(path, durable: false)
      } else if is_generated(parent, path, entry, files) {
        parent.remove(path, durable: false)
      }
    }

    if not parent.remove_folder_if_empty(name) {
      left = parent.walk(name, _ => true).filter(entry => entry.stat.kind is not :folder)
      kept += left.map(entry => parent.name_of("{name}/{entry.name}"))
    }
  }

  kept
}

// A copy has the mark too, so a file also has to be at the path that it was written to.
fn is_generated(parent: Folder, path: Str, entry: io.Entry, new_files: Map<Text, Text>) -> Bool {
  if entry.stat.kind is not :file { return false }
  file = parent.open(path)
  var top = List<u8>()
  file.read_with(chunk => top.extend(chunk), max_bytes: mark_within_bytes)
  top.contains(mark)
    and (new_files.has(entry.name) or file.read_all().contains(sheet_label(entry.name)))
}

// Saves a paper's files as one folder, which appears whole or not at all.
import file_trees
import io
import system
import ./publication { mark, mark_within_bytes, sheet_label }

pub data NotSaved { reason: Text }

pub fn save(folder: Path, files: Map<Text, Text>, replace: Bool) {
  // A folder is replaced only on request, and only after nothing of the user's was found in it.
  claim before file_trees.save_tree_with(target, how, _) {
    if how.replace_target { replace and find_foreign_file(folder: target) returned none }
  }

  claim if succeeds { file_trees.save_tree_with returned _ }
  claim never uses files except [
    files.read,
    file_trees.save_tree_with,
    file_trees.TreeWriter.add_file,
  ]

  if replace {
    foreign = find_foreign_file(folder, files) catch e { fail NotSaved { reason: "{e}" } }
    if foreign is some(name) {
      fail NotSaved { reason: "won't replace a folder that holds {name}, which it didn't write" }
    }
  }

  options = system.TreeOptions {
    max_total_bytes: Size.largest(),
    mode: 0o666,
    allow_empty_target: true,
    replace_target: replace,
  }

  file_trees.save_tree_with(folder, options, (edit tree) => {
    for name, text in files { tree.add_file(name, fill: add => add(text)) }
  }) catch e {
    advice = if e.code == "exists" and not replace { " (see --replace)" } else { "" }
    fail NotSaved { reason: e.operator_message() + advice }
  }
}

// A copy has the mark too, so a file also has to be at the path that it was written to.
fn find_foreign_file(folder: Path, new_files: Map<Text, Text>) -> Text? {
  entries = io.walk(folder, _ => true) catch io.Error { reason: :missing, .. } { return none }
  for entry in entries {
    if entry.stat.kind is :folder { continue }
    if entry.stat.kind is not :file { return entry.name }

    // Another run may have replaced the folder since it was listed.
    file = io.open(entry.path) catch io.Error { reason: :missing, .. } { continue }
    var top = List<u8>()
    file.read_with(chunk => top.extend(chunk), max_bytes: mark_within_bytes)
    is_generated = top.contains(mark)
      and (new_files.has(entry.name) or file.read_all().contains(sheet_label(entry.name)))
    if not is_generated { return entry.name }
  }

  none
}

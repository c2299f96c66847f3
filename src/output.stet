// Saves a paper's files as one folder, which appears whole or not at all.
import file_trees
import system

pub data NotSaved { reason: Text }

pub fn save(folder: Path, files: Map<Text, Text>) {
  options = system.TreeOptions { max_total_bytes: Size.largest(), mode: 0o666 }
  file_trees.save_tree_with(folder, options, (edit tree) => {
    for name, text in files { tree.add_file(name, fill: add => add(text)) }
  }) catch e {
    fail NotSaved { reason: e.operator_message() }
  }
}

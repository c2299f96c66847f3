import cli
import io
import time
import ./decisions { Paper }
import ./loading
import ./output { NotSaved }
import ./publication
import ./record_files
import ./tables { Code, Invalid }

// Writes a paper's author list from the collaboration's records, which are in the folder RECORDS.
data Options {
  records: cli.File,
  paper: Code,      // the paper's id, as exceptions.csv has it
  date: time.Date,  // the day on which authorship is decided
  out: cli.File,    // the folder to create
  replace: Bool,    // replace that folder, if it holds only what an earlier run wrote
}

Options is cli.Cli {
  records as "RECORDS", paper as "--paper ID", date as "--date YYYY-MM-DD", out as "--out FOLDER"
}

fn run(options: Options) {
  // What's saved is what was prepared, for the paper and the date that were asked for.
  claim before output.save(_, saved, _) {
    any publication.prepare(_, paper) returned made {
      paper.id == options.paper and paper.date == options.date and identical(saved, made.files)
    }
  }

  claim before output.save(_, _, replace) { replace == options.replace }
  claim if succeeds { output.save returned _ }

  records = loading.load(read_files(options.records.path()), options.paper)
  prepared = publication.prepare(records, Paper { id: options.paper, date: options.date })
  save_warnings = output.save(options.out.path(), prepared.files, options.replace)
  for warning in prepared.warnings + save_warnings { warn(warning) }
  Console.print(prepared.summary)
}

fn read_files(folder: Path) -> Map<Text, Text> {
  // A broken link is listed too, so it can't pass for a file that was left out. If there's no
  // folder, reading the first file says so.
  present = io.list_names(folder) catch io.Error { reason: :missing | :not_folder, .. } { [] }
  for name in present {
    if record_files.is_stray(name) { warn("{name} is ignored, since no table has that name") }
  }

  Map.of(record_files.files_to_read(present), name => (name, io.read_text("{folder}/{name}")))
}

fn warn(warning: Str) { io.print_error("authorlist: warning: {warning}") }

fn report(exit_code: u8, messages: [Text]) -> u8 {
  for message in messages { io.print_error("authorlist: {message}") }
  exit_code
}

fn main() -> u8 {
  options = cli.read<Options>("authorlist") catch e { return cli.report(e) }
  run(options) catch e {
    return match e {
      Invalid(invalid) => report(1, invalid.problems)
      io.Error(unread) => report(2, ["{unread}"])
      NotSaved(unsaved) => report(3, [unsaved.reason])
    }
  }

  0
}

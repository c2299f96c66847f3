// Reads the secretary's spreadsheets, and collects every mistake in them with its file and line.
import csv
import time
import unicode
import ./spelling

pub type Words = Text
  where not spelling.looks_blank(it), "can't be blank",
    is_one_line(it), "can't have line breaks or control characters"

// Words, or just spaces. It holds them as they were typed, and `rows.name_part` tidies them.
// Words can't be built on this type, since it refuses a lone line separator for another reason.
pub type NameCell = Text
  where is_only_spaces(it) or not spelling.looks_blank(it), "can't be blank",
    is_one_line(it), "can't have line breaks or control characters"

// The id of a paper or an institute, which has to be typed exactly and may name a file.
pub type Code = Text
  where is_code(it), "must be a letter or digit, followed by any of those or . _ -"

fn is_only_spaces(text: Str) -> Bool { unicode.trim(text).is_empty() }

fn is_one_line(text: Str) -> Bool {
  text.char_list()
    .all(char => not char.is_unsafe_to_print() and char is not '\u{fffe}' | '\u{ffff}')
}

fn is_code(text: Str) -> Bool {
  first = text.get(0) else return false
  (first.is_letter() or first.is_digit())
    and text.bytes.all(byte => byte.is_letter() or byte.is_digit() or byte is '.' | '_' | '-')
}

// Why a row that could be read still makes no sense.
pub data BadRow { reason: Text }

// Each problem is one line for the secretary.
pub data Invalid { problems: List<Text> }

pub type Tables { files: Map<Text, Text>, problems: List<Text> = [] }

// `files` has the text of each file by its name.
pub fn Tables.new(take files: Map<Text, Text>) -> Tables { Tables { files } }

pub fn Tables.has(self, file: Str) -> Bool { @files.has(file) }

// Passes each row and its line number to `accept`, and carries on after one that's wrong.
pub fn Tables.each_row<T: csv.Csv + Owned>(edit self, file: Str, accept: fn(T, Int) fails BadRow) {
  text = copy (@files.get(file) else return @refuse_file(file, "is missing"))
  separator = csv.guess_separator(text)
  columns = csv.column_names<T>()
  {
    var reader = csv.named_reader(text, separator), has_rows = false
    @check_quotes(file, 1, reader.names, separator)
    reader.rename_columns(name => name.trim().lower_ascii())
    missing = columns.filter(column => not reader.names.has(column))
    if not missing.is_empty() {
      return @refuse(file, 1, "the header lacks {missing.join(", ")}")
    }

    while reader.next() {
      has_rows = true
      @check_quotes(file, reader.line, reader.row, separator)
      if reader.row.all(cell => cell.is_blank()) { continue }
      accept(reader.decode<T>(csv.RecordOptions { trim_cells: true }), reader.line) catch e {
        @refuse(file, reader.line, match e {
          csv.RecordError(cell) => describe(cell)
          BadRow(row) => row.reason
        })
      }
    }

    // If there were other rows, they would have been too short for such a header.
    if not has_rows and hides_row(reader.names, columns, separator) {
      @refuse(file, 1, "a row seems to have run into the header")
    }
  } catch e {
    @refuse(file, e.line, "{e.kind.message()}")
  }
}

// Two stray quotes, such as ditto marks, make one cell of the rows between them. In a column that's
// ignored, nothing else would notice.
fn Tables.check_quotes(edit self, file: Str, line: Int, cells: [Text], separator: csv.Separator) {
  if cells.any(cell => cell.has('\n') and cell.split(separator).count() >= cells.size) {
    @refuse(file, line, "a cell in quotes seems to run on into the next row")
  }
}

// Without the line break before it, a row reads as extra headings, less one that's joined to the
// last real one. Unlike headings, a row that nothing else refers to has a date, or a blank in place
// of one, or else a position.
fn hides_row(header: [Text], columns: [Text], separator: csv.Separator) -> Bool {
  extras = header
    .flat_map(heading => heading.split(separator).map(part => "{part.trim()}"))
    .filter(heading => not columns.has(heading))
  extras.size >= columns.size - 1
    and extras.any(extra => not extra.is_empty())
    and extras.any(
      extra => extra.is_empty()
        or time.Date.parse(extra) is not none
        or (columns.has("position") and extra.parse_digits(10) is not none)
    )
}

fn describe(cell: csv.RecordError) -> Text {
  "{cell.column}: {cell.message}" + if cell.hint.is_empty() { "" } else { " ({cell.hint})" }
}

pub fn Tables.refuse(edit self, file: Str, line: Int, reason: Str) {
  @problems.push("{file}:{line}: {reason}")
}

pub fn Tables.refuse_file(edit self, file: Str, reason: Str) { @problems.push("{file}: {reason}") }

pub fn Tables.stop_if_invalid(self) {
  if not @problems.is_empty() { fail Invalid { problems: @problems } }
}

// The names of the files in the records' folder, and what's done about any other file there.
import ./tables { Invalid }

pub const rules_file = "rules.json"
pub const institutes_file = "institutes.csv"
pub const people_file = "people.csv"
pub const memberships_file = "memberships.csv"
pub const leaves_file = "leaves.csv"
pub const exceptions_file = "exceptions.csv"
pub const names_file = "names.csv"
pub const moves_file = "moves.csv"
pub const funding_file = "funding.csv"
pub const papers_file = "papers.csv"
pub const footnotes_file = "footnotes.csv"
pub const leads_file = "leads.csv"

// These are required even if they have no rows, so that a misnamed one can't pass for an empty one.
pub const required_tables: List<Text> = [
  institutes_file,
  people_file,
  memberships_file,
  leaves_file,
  exceptions_file,
  names_file,
  moves_file,
  funding_file,
]

pub const optional_tables: List<Text> = [papers_file, footnotes_file, leads_file]
pub const required_files: List<Text> = [rules_file] + required_tables

// `present` has the names in the records' folder.
pub fn files_to_read(present: [Text]) -> List<Text> {
  problems = present.filter_map(name => {
    table = try optional_tables.first_where(table => table.equals_no_case_ascii(name))
    if name == table { return none }
    "{name}: differs from {table} only in capitals"
  })

  if not problems.is_empty() { fail Invalid { problems } }
  required_files + optional_tables.filter(name => present.has(name))
}

// Whether it's a spreadsheet that's neither read nor refused. It may be a misnamed table.
pub fn is_stray(name: Str) -> Bool {
  name.lower_ascii().ends_with(".csv")
    and not name.starts_with(".")
    and not required_tables.has(name)
    and not optional_tables.has(name.lower_ascii())
}

// The columns of each table, and what can be checked in a row without looking at any other.
import csv { Csv }
import time { Date }
import ./footnotes { Kind }
import ./names { Name, Preference }
import ./orcid { Orcid }
import ./people { Action }
import ./periods { Day, Period, earliest_day, latest_day }
import ./spelling
import ./tables { BadRow, Code, NameCell, Words }

pub data PaperRow is Csv { id: Code }
pub data InstituteRow is Csv { id: Code, name: Words, address: Words }

pub data PersonRow is Csv { id: Words, given_name: NameCell?, family_name: Words, orcid: Orcid? }

pub data MembershipRow is Csv {
  person: Words,
  institute: Words,
  role: Words,
  from: Date,
  to: Date?,
}

pub data MoveRow is Csv { person: Words, date: Date, old_institute: Words, new_institute: Words }
pub data LeaveRow is Csv { person: Words, kind: Words, from: Date, to: Date? }

pub data NameRow is Csv {
  person: Words,
  from: Date?,
  given_name: NameCell?,
  family_name: NameCell?,
  printed_as: NameCell?,
  sorted_as: NameCell?,
  native_name: NameCell?,
}

pub data ExceptionRow is Csv {
  person: Words,
  action: Action,
  paper: Code?,
  from: Date?,
  to: Date?,
  institute: Words?,
}

pub data FundingRow is Csv {
  agency: Words,
  country: Words?,
  grant: Words?,
  institute: Words?,
  person: Words?,
  from: Date?,
  to: Date?,
}

pub data FootnoteRow is Csv {
  person: Words,
  kind: Kind,
  institute: Words?,
  text: Words?,
  paper: Code?,
  from: Date?,
  to: Date?,
}

pub data LeadRow is Csv { paper: Code, position: Words, person: Words }

pub fn period_of(from: Date?, to: Date?) -> Period {
  first = from?.day_number() else earliest_day
  last = to?.day_number() else latest_day
  if first > last { fail BadRow { reason: "it ends before it begins" } }
  Period { first, last }
}

pub fn PersonRow.name(self) -> Name {
  Name { given: name_part(@given_name) else "", family: spelling.tidy_spaces(@family_name) }
}

pub fn NameRow.preference(self) -> Preference {
  Preference {
    from: @from?.day_number() else earliest_day,
    given: name_part(@given_name),
    family: name_part(@family_name),
    printed_as: name_part(@printed_as),
    sorted_as: name_part(@sorted_as),
    native: name_part(@native_name),
  }
}

// A cell that has only spaces is a blank one.
fn name_part(cell: NameCell?) -> Text? {
  part = spelling.tidy_spaces(try cell)
  if part.is_empty() { none } else { part }
}

// For an also_at or a now_at.
pub fn FootnoteRow.institute_id(self) -> Text {
  id = @institute else fail @lacks("institute")
  if @text is not none { fail @has_unused("text") }
  id
}

pub fn FootnoteRow.note_text(self) -> Text {
  text = @text else fail @lacks("text")
  if @institute is not none { fail @has_unused("institute") }
  text
}

pub fn FootnoteRow.day_of_death(self) -> Day {
  date = @from else fail @lacks("from")
  if @institute is not none { fail @has_unused("institute") }
  if @text is not none { fail @has_unused("text") }
  if @paper is not none { fail @has_unused("paper") }
  if @to is not none { fail @has_unused("to") }
  date.day_number()
}

fn FootnoteRow.lacks(self, column: Str) -> BadRow {
  BadRow { reason: "{column}: can't be blank when the kind is {@kind.name}" }
}

fn FootnoteRow.has_unused(self, column: Str) -> BadRow {
  BadRow { reason: "{column}: must be blank when the kind is {@kind.name}" }
}

// Only digits will do, since 1.000 is one to some spreadsheets, and a thousand to others.
pub fn LeadRow.position_number(self) -> Int {
  if @position.parse_digits(10) is some(number) and number >= 1 { return number }
  fail BadRow { reason: "position: must be a whole number from 1" }
}

// The checking sheets. Each names everyone who has ever belonged to an institute, and says why they
// are or aren't on the paper, so that an omission is noticed before it's printed.
import ./author_list { Author, AuthorList, as_author, stands_for }
import ./decisions {
  Decision, Paper, decide, home_institutes, is_home, should_sign, should_sign_for,
}
import ./footnote_list { FootnoteList }
import ./people { Leave, Membership, Person }
import ./periods { Period, date_of, latest_day }
import ./records { Records }
import ./remarks { Remarks }
import ./rules { Rules }

table Section     | title: Str {
  signs_here      | "On the paper for this institute"
  omitted         | "Not on the paper"
  signs_elsewhere | "On the paper for other institutes only"
}

type Entry {
  person: Person,
  author: Author,
  homes: List<Text>,
  decision: Decision,
  remarks: List<Text>,
}

// Returns a sheet for every institute by its id, even for one that has no author.
pub fn by_institute(
  list: AuthorList,
  footnotes: FootnoteList,
  records: Records,
  paper: Paper,
) -> Map<Text, Text> {
  claim every id: Text { result.has(id) == records.institutes.has(id) }
  claim every id, sheet in result {
    sheet == heading(id, list, records) + sections(id, entries_for(list, footnotes, records, paper))
  }

  // Nobody is missing from the sheet of an institute that they sign for or have belonged to.
  claim every id, sheet in result {
    every person in records.people {
      if should_sign_for(person, records.rules, paper, id) or has_belonged(person, id) {
        names(sheet, person.id)
      }
    }
  }

  entries = entries_for(list, footnotes, records, paper)
  prove every person in records.people {
    any entry in entries { entry.person == person }
  }

  Map.of(records.institutes.keys(), id => (id, heading(id, list, records) + sections(id, entries)))
}

pub spec fn names(text: [u8], person: Text) -> Bool { text.contains(" (id " + person + ", ") }

// In alphabetical order, whoever leads the paper.
fn entries_for(
  list: AuthorList,
  footnotes: FootnoteList,
  records: Records,
  paper: Paper,
) -> List<Entry> {
  claim is_permutation(result.map(entry => entry.person), records.people)
  claim every entry in result { entry.is_right(records.rules, paper) }

  remarks = Remarks(list, footnotes, records.rules, paper)
  records.people
    .map(person => entry_for(person, records.rules, paper, remarks))
    .sorted_by(entry => (entry.author.sort_key, entry.author.id))
}

fn entry_for(person: Person, rules: Rules, paper: Paper, remarks: Remarks) -> Entry {
  claim result.person == person and result.is_right(rules, paper)

  author = as_author(person, rules, paper)
  decision = decide(person, rules, paper)
  homes = home_institutes(person, rules, paper)
  Entry { person, author, homes, decision, remarks: remarks.about(person, author, decision) }
}

spec fn Entry.is_right(self, rules: Rules, paper: Paper) -> Bool {
  (@decision == :signs) == should_sign(@person, rules, paper)
    and stands_for(@author, @person, rules, paper)
    and every id: Text { @homes.has(id) == is_home(@person, rules, paper, id) }
}

fn heading(id: Str, list: AuthorList, records: Records) -> Text {
  claim result.contains(place(id, list))

  institute = records.institute(id)
  "{institute.name}, {institute.address}\n{place(id, list)}\n"
    + "Please check every name and date, and send any corrections to the secretary.\n"
}

fn place(id: Str, list: AuthorList) -> Text {
  claim every at, listed in list.institutes {
    if listed == id {
      result == "This is institute " + signed_decimal(at + 1) + " on the paper."
    }
  }

  claim list.institutes.has(id) or result.starts_with("This institute isn't on the paper")

  match list.institutes.find(id) {
    some(at) => "This is institute {at + 1} on the paper."
    none => "This institute isn't on the paper, since it has no author."
  }
}

fn sections(institute: Str, entries: [Entry]) -> Text {
  // Its authors and all who have belonged to it are there once, under the right title.
  claim result
    == Section.all
      .map(
        section => listing(
          section,
          institute,
          entries.filter(entry => entry.goes_in(section, institute)),
        )
      )
      .join("")

  claim every entry in entries {
    if entry.author.institutes.has(institute) or has_belonged(entry.person, institute) {
      names(result, entry.author.id)
    }
  }

  own = entries.filter(entry => entry.concerns(institute))
  prove every section: Section {
    own.filter(entry => entry.section(institute) == section)
      == entries.filter(entry => entry.goes_in(section, institute))
  } by {
    picks_section(entries, section, institute)
  }

  listings = Section.all.map(
    section => listing(section, institute, own.filter(entry => entry.section(institute) == section))
  )
  prove every entry in own { names(listings.join(""), entry.author.id) } by {
    prove names(listings[Int(entry.section(institute))], entry.author.id)
  }

  listings.join("")
}

spec fn Entry.goes_in(self, section: Section, institute: Str) -> Bool {
  is_named = @author.institutes.has(institute)
  match section {
    :signs_here => @decision == :signs and is_named
    :omitted => @decision != :signs and (is_named or has_belonged(@person, institute))
    :signs_elsewhere => @decision == :signs and not is_named and has_belonged(@person, institute)
  }
}

proof fn picks_section(entries: [Entry], section: Section, institute: Str) {
  claim entries
      .filter(entry => entry.concerns(institute))
      .filter(entry => entry.section(institute) == section)
    == entries.filter(entry => entry.goes_in(section, institute))
}

pub spec fn has_belonged(person: Person, institute: Str) -> Bool {
  any held in person.memberships { held.institute == institute }
}

fn listing(section: Section, institute: Str, shown: [Entry]) -> Text {
  spec counted = section.title + " (" + signed_decimal(shown.size) + ")"
  claim result
    == "\n"
      + counted
      + "\n"
      + repeated_byte('=', counted.size)
      + "\n"
      + shown.map(entry => entry.describe(institute)).join("\n")
  claim every entry in shown { names(result, entry.author.id) }

  title = "{section.title} ({shown.size})"
  paragraphs = shown.map(entry => entry.describe(institute))
  "\n{title}\n{"=".repeat(title.size)}\n" + paragraphs.join("\n")
}

fn Entry.concerns(self, institute: Str) -> Bool {
  @author.institutes.has(institute) or @person.memberships.any(held => held.institute == institute)
}

fn Entry.section(self, institute: Str) -> Section {
  if @decision != :signs { return :omitted }
  if @author.institutes.has(institute) { :signs_here } else { :signs_elsewhere }
}

fn Entry.describe(self, institute: Str) -> Text {
  claim names(result, @author.id)

  orcid = @author.orcid.map(orcid => "ORCID {orcid}") else "no ORCID"
  lines = ["{@author.name.full()} (id {@author.id}, {orcid})"] + @remarks + @history(institute)
  lines.join("\n  ") + "\n"
}

// Only a person's home institutes see their whole history, and none sees what a leave was for.
fn Entry.history(self, institute: Str) -> List<Text> {
  claim if not @homes.has(institute) {
    every line in result {
      any held in @person.memberships {
        held.institute == institute and line == membership_line(held)
      }
    }
  }

  claim every held in @person.memberships {
    if @homes.has(institute) or held.institute == institute { result.has(membership_line(held)) }
  }

  claim every leave in @person.leaves {
    if @homes.has(institute) and leave.effect != :counts { result.has(leave_line(leave)) }
  }

  sees_all = @homes.has(institute)
  memberships = @person.memberships
    .filter(held => sees_all or held.institute == institute)
    .sorted_by(held => (held.period.first, held.period.last, held.institute, held.role))
  leaves = @person.leaves
    .filter(leave => sees_all and not leave.effect.earns_days)
    .sorted_by(leave => (leave.period.first, leave.period.last))
  memberships.map(membership_line) + leaves.map(leave_line)
}

fn membership_line(held: Membership) -> Text {
  "{span(held.period)}: {held.role} at {held.institute}"
}

fn leave_line(leave: Leave) -> Text { "{span(leave.period)}: leave that doesn't count as service" }

fn span(period: Period) -> Text {
  end = if period.last == latest_day { "onward" } else { "to {date_of(period.last)}" }
  "{date_of(period.first)} {end}"
}

// Each institute is told of the same memberships and leaves, whatever a person's exceptions and
// footnotes are.
pub proof fn exceptions_change_no_history(
  person: Person,
  rules: Rules,
  paper: Paper,
  remarks: Remarks,
  other_remarks: Remarks,
  institute: Text,
) {
  spec without_exceptions = Person { ..person, exceptions: [] }
  claim if entry_for(person, rules, paper, remarks) returns entry
      and entry_for(without_exceptions, rules, paper, other_remarks) returns plain {
    entry.history(institute) == plain.history(institute)
  }
}

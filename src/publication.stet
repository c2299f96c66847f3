// Makes all of one paper's files from the records, without touching the disk.
import ./author_list { AuthorList }
import ./decisions { Paper, applies, decide, names_paper, should_sign }
import ./footnote_list { FootnoteList, are_marks_of }
import ./journal
import ./latex
import ./paper_files { files_for }
import ./people { Exception }
import ./record_files { exceptions_file, leads_file }
import ./records { Records }
import ./sheets
import ./tables { Invalid }

// `files` has the text of each file by its path in the output folder.
pub data Publication { files: Map<Text, Text>, summary: Text, warnings: List<Text> }

pub fn prepare(records: Records, paper: Paper) -> Publication {
  spec due = AuthorList(records.people, records.rules, paper, records.leads_of(paper))
  spec due_footnotes = FootnoteList(due.authors, records, paper)

  // A paper is refused only if it has no author, an author has no institute, or a lead doesn't
  // sign.
  claim fails
    == (due.authors.is_empty()
      or (any author in due.authors { author.institutes.is_empty() })
      or any person in records.people {
        records.leads_of(paper).has(person.id) and not should_sign(person, records.rules, paper)
      })

  // Whoever should sign is on the list once, and nobody else is.
  claim every person in records.people {
    due.authors.count(author => author.id == person.id)
      == Int(should_sign(person, records.rules, paper))
  }

  // The list opens with every one of this paper's leads, and nobody else is among them.
  claim if succeeds {
    every person in records.people {
      records.leads_of(paper).has(person.id)
        == any author in due.authors[..due.lead_count] { author.id == person.id }
    }
  }

  // Each author has the marks of just their own footnotes.
  claim if succeeds {
    every author in due.authors {
      are_marks_of(due_footnotes.of(author.id), author, due_footnotes.words, records, paper)
    }
  }

  claim if succeeds {
    AuthorList(records.people, records.rules, paper, records.leads_of(paper)) returns _
      and FootnoteList(due.authors, records, paper) returns _
      and files_for(due, due_footnotes, records, paper) returns _
      and identical(result.files, files_for(due, due_footnotes, records, paper))
  }

  list = publishable_list(records, paper)
  footnotes = FootnoteList(list.authors, records, paper)
  files = files_for(list, footnotes, records, paper)
  warnings = unplaced_people(list, records)
    + ignored_exceptions(records, paper)
    + ignored_footnotes(records, paper)
  Publication { files, summary: summary(list, footnotes, records, paper), warnings }
}

// Records that differ only in the leads of other papers give this one the same files.
pub proof fn other_leads_change_nothing(a: Records, b: Records, paper: Paper) {
  require identical(a.rules, b.rules), identical(a.institutes, b.institutes)
  require identical(a.people, b.people), identical(a.grants, b.grants)
  require identical(a.footnotes, b.footnotes), identical(a.deaths, b.deaths)
  require identical(a.leads.get(paper.id.lower_ascii()), b.leads.get(paper.id.lower_ascii()))
  claim if prepare(a, paper) returns first and prepare(b, paper) returns second {
    identical(first.files, second.files)
  }

  // The two runs agree at each stage.
  if AuthorList(a.people, a.rules, paper, a.leads_of(paper)) returns list
      and FootnoteList(list.authors, a, paper) returns footnotes {
    prove if AuthorList(b.people, b.rules, paper, b.leads_of(paper)) returns other {
      identical(list, other)
    }

    prove if latex.author_page(list, footnotes, a) returns x
        and latex.author_page(list, footnotes, b) returns y {
      x == y
    }

    prove if journal.author_xml(list, footnotes, a, paper) returns x
        and journal.author_xml(list, footnotes, b, paper) returns y {
      x == y
    }

    prove if FootnoteList(list.authors, b, paper) returns other { identical(footnotes, other) }
    prove if sheets.by_institute(list, footnotes, a, paper) returns x
        and sheets.by_institute(list, footnotes, b, paper) returns y {
      identical(x, y)
    }

    prove if files_for(list, footnotes, a, paper) returns x
        and files_for(list, footnotes, b, paper) returns y {
      identical(x, y)
    }
  }
}

// Without papers.csv, only the count of exceptions shows up a mistyped paper id.
fn summary(list: AuthorList, footnotes: FootnoteList, records: Records, paper: Paper) -> Text {
  authors = list.authors.size.with_noun("author", "authors")
  institutes = list.institutes.size.with_noun("institute", "institutes")
  exceptions = records.people
    .sum(person => person.exceptions.count(exception => names_paper(exception, paper)))
    .with_noun("exception names", "exceptions name")
  var line = "{paper.id} as of {paper.date}: {authors} from {institutes}; {exceptions} this paper"
  if not footnotes.words.is_empty() { line.add("; {footnotes.words.size.with_noun("footnote")}") }
  if list.lead_count > 0 { line.add("; {list.lead_count.with_noun("lead author")}") }
  line
}

// No institute would notice that these people are missing.
fn unplaced_people(list: AuthorList, records: Records) -> List<Text> {
  records.people
    .filter(person => person.memberships.is_empty())
    .filter(person => not list.authors.any(author => author.id == person.id))
    .map(person => "person {person.id} ({person.name.full()}) has no membership")
}

// The summary counts these, and no sheet shows them, so they'd seem to have worked.
fn ignored_exceptions(records: Records, paper: Paper) -> List<Text> {
  records.people.flat_map(person => {
    person.exceptions
      .filter(exception => misses_date(exception, paper))
      .map(exception => ignored_warning(person.id, exception.action.name, paper))
  })
}

fn ignored_footnotes(records: Records, paper: Paper) -> List<Text> {
  records.footnotes.entry_list().flat_map(own => {
    own.value
      .filter(footnote => misses_date(footnote.as_inclusion(), paper))
      .map(footnote => ignored_warning(own.key, footnote.kind.name, paper))
  })
}

fn misses_date(exception: Exception, paper: Paper) -> Bool {
  names_paper(exception, paper) and not applies(exception, paper)
}

fn ignored_warning(person: Str, kind: Str, paper: Paper) -> Text {
  "person {person}'s {kind} names this paper, but is ignored, "
    + "since its dates leave out {paper.date}"
}

fn publishable_list(records: Records, paper: Paper) -> AuthorList {
  list = AuthorList(records.people, records.rules, paper, records.leads_of(paper))
  if list.authors.is_empty() {
    fail Invalid { problems: ["nobody is an author on {paper.date}"] }
  }

  unplaced = list.authors.filter(author => author.institutes.is_empty()).map(author => {
    "{exceptions_file}: name an institute for person {author.id}, who hadn't joined by {paper.date}"
  })

  absent = absent_leads(records, paper)
  prove absent.is_empty() != any person in records.people {
    records.leads_of(paper).has(person.id) and not should_sign(person, records.rules, paper)
  }

  prove unplaced.is_empty() != any author in list.authors { author.institutes.is_empty() }
  problems = unplaced + absent
  if not problems.is_empty() { fail Invalid { problems } }

  list
}

// Being a lead makes nobody an author, and to pass over the row would hide their absence.
fn absent_leads(records: Records, paper: Paper) -> List<Text> {
  claim result.is_empty() == every person in records.people {
    if records.leads_of(paper).has(person.id) { should_sign(person, records.rules, paper) }
  }

  leads = records.leads_of(paper)
  records.people.filter_map(person => {
    lead = try leads.get(person.id)
    reason: Text = match decide(person, records.rules, paper) {
      :signs => return none
      :opted_out => "have opted out"
      :excluded => "are excluded by an exception"
      :not_eligible => "aren't eligible on {paper.date}"
    }

    "{leads_file}:{lead.line}: person {person.id} can't be a lead author, since they {reason}"
  })
}

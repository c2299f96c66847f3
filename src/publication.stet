// Makes all of one paper's files from the records, without touching the disk.
import ./author_list { AuthorList }
import ./decisions { Paper, names_paper }
import ./funding
import ./journal
import ./latex
import ./records { Records }
import ./sheets
import ./tables { Invalid }

// `files` has the text of each file by its path in the output folder.
pub data Publication { files: Map<Text, Text>, summary: Text, warnings: List<Text> }

// Every file says this near its top, which is how --replace tells it from a file of the user's.
pub const mark = "Generated by authorlist"
pub const mark_within_bytes = 100

pub fn prepare(records: Records, paper: Paper) -> Publication {
  spec due = AuthorList(records.people, records.rules, paper)

  // A paper is refused only if it has no author, or an author has no institute.
  claim fails
    == (due.authors.is_empty() or any author in due.authors { author.institutes.is_empty() })

  // Every file is made from that one list, and follows its stamp whole.
  claim if succeeds {
    has_file(result.files, "authors.tex", latex.author_page(due, records))
      and has_file(result.files, "authors.xml", journal.author_xml(due, records, paper))
      and has_file(
        result.files,
        "acknowledgments.tex",
        latex.acknowledgments(funding.thanks(records.grants, due.authors, paper.date.day_number())),
      )
  }

  claim if succeeds {
    every id, sheet in sheets.by_institute(due, records, paper) {
      has_file(result.files, "sheets/{id}.txt", sheet)
    }
  }

  list = publishable_list(records, paper)
  stamp = "{mark} for {paper.id}, as of {paper.date}."

  var files = Map<Text, Text>()
  files["authors.tex"] = "% {stamp}\n{latex.author_page(list, records)}"
  files["authors.xml"] = `<?xml version="1.0" encoding="UTF-8"?>`
    + "\n<!-- {mark} -->\n{journal.author_xml(list, records, paper)}"

  thanks = funding.thanks(records.grants, list.authors, paper.day())
  files["acknowledgments.tex"] = "% {stamp}\n{latex.acknowledgments(thanks)}"

  prove identical(list, due)
  prove has_file(files, "authors.tex", latex.author_page(list, records))
  prove has_file(files, "authors.xml", journal.author_xml(list, records, paper))
  prove has_file(files, "acknowledgments.tex", latex.acknowledgments(thanks))
  add_sheets(edit files, sheets.by_institute(list, records, paper), stamp)

  Publication { files, summary: summary(list, records, paper), warnings: warnings(list, records) }
}

fn add_sheets(edit files: Map<Text, Text>, by_institute: Map<Text, Text>, stamp: Str) {
  claim every id, sheet in by_institute { has_file(files, "sheets/{id}.txt", sheet) }
  claim every name: Text {
    name.starts_with("sheets/") or files.get(name) == (old files).get(name)
  }

  for id, sheet in by_institute {
    invariant every done, text in by_institute {
      _rest.has(done) or has_file(files, "sheets/{done}.txt", text)
    }

    files["sheets/{id}.txt"] = "{stamp}\n\n{sheet}"
  }
}

spec fn has_file(files: Map<Text, Text>, path: Str, ending: [u8]) -> Bool {
  files.get(path) is some(text) and text.ends_with(ending)
}

// The count of exceptions shows up a mistyped paper id, which would match none of them.
fn summary(list: AuthorList, records: Records, paper: Paper) -> Text {
  authors = list.authors.size.with_noun("author", "authors")
  institutes = list.institutes.size.with_noun("institute", "institutes")
  exceptions = records.people
    .sum(person => person.exceptions.count(exception => names_paper(exception, paper)))
    .with_noun("exception names", "exceptions name")
  "{paper.id} as of {paper.date}: {authors} from {institutes}; {exceptions} this paper"
}

// No institute would notice that these people are missing.
fn warnings(list: AuthorList, records: Records) -> List<Text> {
  records.people
    .filter(person => person.memberships.is_empty())
    .filter(person => not list.authors.any(author => author.id == person.id))
    .map(person => "person {person.id} ({person.name.full()}) has no membership")
}

fn publishable_list(records: Records, paper: Paper) -> AuthorList {
  list = AuthorList(records.people, records.rules, paper)
  if list.authors.is_empty() {
    fail Invalid { problems: ["nobody is an author on {paper.date}"] }
  }

  problems = list.authors.filter(author => author.institutes.is_empty()).map(author => {
    "exceptions.csv: name an institute for person {author.id}, who hadn't joined by {paper.date}"
  })

  if not problems.is_empty() { fail Invalid { problems } }

  list
}

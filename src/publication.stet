// Makes all of one paper's files from the records, without touching the disk.
import ./author_list { AuthorList }
import ./decisions { Paper }
import ./funding
import ./journal
import ./latex
import ./records { Records }
import ./tables { Invalid }

// `files` has the text of each file by its path in the output folder.
pub data Publication { files: Map<Text, Text>, summary: Text }

// Every file says this near its top.
pub const mark = "Generated by authorlist"

pub fn prepare(records: Records, paper: Paper) -> Publication {
  list = publishable_list(records, paper)
  stamp = "{mark} for {paper.id}, as of {paper.date}."

  var files = Map<Text, Text>()
  files["authors.tex"] = "% {stamp}\n{latex.author_page(list, records)}"
  files["authors.xml"] = `<?xml version="1.0" encoding="UTF-8"?>`
    + "\n<!-- {mark} -->\n{journal.author_xml(list, records, paper)}"

  thanks = funding.thanks(records.grants, list.authors, paper.day())
  files["acknowledgments.tex"] = "% {stamp}\n{latex.acknowledgments(thanks)}"

  authors = list.authors.size.with_noun("author", "authors")
  institutes = list.institutes.size.with_noun("institute", "institutes")
  Publication { files, summary: "{paper.id} as of {paper.date}: {authors} from {institutes}" }
}

fn publishable_list(records: Records, paper: Paper) -> AuthorList {
  list = AuthorList(records.people, records.rules, paper)
  if list.authors.is_empty() {
    fail Invalid { problems: ["nobody is an author on {paper.date}"] }
  }

  problems = list.authors.filter(author => author.institutes.is_empty()).map(author => {
    "exceptions.csv: name an institute for person {author.id}, who hadn't joined by {paper.date}"
  })

  if not problems.is_empty() { fail Invalid { problems } }

  list
}

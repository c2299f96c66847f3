// Makes all of one paper's files from the records, without touching the disk.
import ./author_list { AuthorList }
import ./decisions { Paper, should_sign }
import ./footnote_list { FootnoteList, are_marks_of }
import ./journal
import ./latex
import ./paper_files { files_for }
import ./records { Records }
import ./refusals { publishable_list }
import ./sheets
import ./summary { summarize }
import ./warnings { warnings_for }

// `files` has the text of each file by its path in the output folder.
pub data Publication { files: Map<Text, Text>, summary: Text, warnings: List<Text> }

pub fn prepare(records: Records, paper: Paper) -> Publication {
  spec due = AuthorList(records.people, records.rules, paper, records.leads_of(paper))
  spec due_footnotes = FootnoteList(due.authors, records, paper)

  // A paper is refused only if it has no author, an author has no institute, or a lead doesn't
  // sign.
  claim fails
    == (due.authors.is_empty()
      or (any author in due.authors { author.institutes.is_empty() })
      or any person in records.people {
        records.leads_of(paper).has(person.id) and not should_sign(person, records.rules, paper)
      })

  // Whoever should sign is on the list once, and nobody else is.
  claim every person in records.people {
    due.authors.count(author => author.id == person.id)
      == Int(should_sign(person, records.rules, paper))
  }

  // The list opens with every one of this paper's leads, and nobody else is among them.
  claim if succeeds {
    every person in records.people {
      records.leads_of(paper).has(person.id)
        == any author in due.authors[..due.lead_count] { author.id == person.id }
    }
  }

  // Each author has the marks of just their own footnotes.
  claim if succeeds {
    every author in due.authors {
      are_marks_of(due_footnotes.of(author.id), author, due_footnotes.words, records, paper)
    }
  }

  claim if succeeds {
    AuthorList(records.people, records.rules, paper, records.leads_of(paper)) returns _
      and FootnoteList(due.authors, records, paper) returns _
      and files_for(due, due_footnotes, records, paper) returns _
      and identical(result.files, files_for(due, due_footnotes, records, paper))
  }

  list = publishable_list(records, paper)
  footnotes = FootnoteList(list.authors, records, paper)
  files = files_for(list, footnotes, records, paper)
  Publication {
    files,
    summary: summarize(list, footnotes, records, paper),
    warnings: warnings_for(list, records, paper),
  }
}

// Records that differ only in the leads of other papers give this one the same files.
pub proof fn other_leads_change_nothing(a: Records, b: Records, paper: Paper) {
  require identical(a.rules, b.rules), identical(a.institutes, b.institutes)
  require identical(a.people, b.people), identical(a.grants, b.grants)
  require identical(a.footnotes, b.footnotes), identical(a.deaths, b.deaths)
  require identical(a.leads.get(paper.id.lower_ascii()), b.leads.get(paper.id.lower_ascii()))
  claim if prepare(a, paper) returns first and prepare(b, paper) returns second {
    identical(first.files, second.files)
  }

  // The two runs agree at each stage.
  if AuthorList(a.people, a.rules, paper, a.leads_of(paper)) returns list
      and FootnoteList(list.authors, a, paper) returns footnotes {
    prove if AuthorList(b.people, b.rules, paper, b.leads_of(paper)) returns other {
      identical(list, other)
    }

    prove if latex.author_page(list, footnotes, a) returns x
        and latex.author_page(list, footnotes, b) returns y {
      x == y
    }

    prove if journal.author_xml(list, footnotes, a, paper) returns x
        and journal.author_xml(list, footnotes, b, paper) returns y {
      x == y
    }

    prove if FootnoteList(list.authors, b, paper) returns other { identical(footnotes, other) }
    prove if sheets.by_institute(list, footnotes, a, paper) returns x
        and sheets.by_institute(list, footnotes, b, paper) returns y {
      identical(x, y)
    }

    prove if files_for(list, footnotes, a, paper) returns x
        and files_for(list, footnotes, b, paper) returns y {
      identical(x, y)
    }
  }
}

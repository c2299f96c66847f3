// Puts the writers' texts at their paths in the output folder, each under a stamp.
part proofs/paper_files

import ./author_list { Author, AuthorList, stands_for }
import ./decisions { Paper, should_sign_for }
import ./footnote_list { FootnoteList }
import ./funding
import ./journal
import ./latex
import ./records { Records }
import ./sheets

// Every file says this near its top, and --replace discards none that doesn't.
pub const mark = "Generated by authorlist"
pub const mark_within_bytes = 100

// This line lets --replace tell the sheet of an institute that's gone from a copy of another's.
pub fn sheet_label(path: Str) -> Text { "This is {path}.\n" }

pub fn files_for(
  list: AuthorList,
  footnotes: FootnoteList,
  records: Records,
  paper: Paper,
) -> Map<Text, Text> {
  proved require every author in list.authors {
    any person in records.people {
      person.id == author.id and stands_for(author, person, records.rules, paper)
    }
  }

  // Every file is made from the one list, and follows its stamp whole.
  claim has_file(result, "authors.tex", latex.author_page(list, footnotes, records))
  claim has_file(result, "authors.xml", journal.author_xml(list, footnotes, records, paper))
  claim has_file(
    result,
    "acknowledgments.tex",
    latex.acknowledgments(funding.thanks(records.grants, list.authors, paper.date.day_number())),
  )
  claim every id, sheet in sheets.by_institute(list, footnotes, records, paper) {
    has_file(result, "sheets/{id}.txt", sheet)
  }

  // No author is missing from the LaTeX, the XML or the sheet of any of their institutes.
  claim every author in list.authors {
    file_contains(result, "authors.tex", latex.author_line(author, list, footnotes))
  }

  claim every author in list.authors {
    file_contains(result, "authors.xml", journal.id_line(author.id))
  }

  claim every author in list.authors { is_on_own_sheets(result, author) }

  stamp = "{mark} for {paper.id}, as of {paper.date}."
  page = latex.author_page(list, footnotes, records)
  xml = journal.author_xml(list, footnotes, records, paper)
  thanks = latex.acknowledgments(funding.thanks(records.grants, list.authors, paper.day()))
  by_institute = sheets.by_institute(list, footnotes, records, paper)

  files = stamped(stamp, page, xml, thanks, by_institute)
  proof ending_is_kept(files, "authors.xml", xml)
  prove every author in list.authors { is_on_own_sheets(files, author) } by {
    sheets_are_kept(files, by_institute, records, paper, author)
  }

  files
}

fn stamped(
  stamp: Str,
  page: Str,
  xml: Str,
  thanks: Str,
  by_institute: Map<Text, Text>,
) -> Map<Text, Text> {
  claim has_file(result, "authors.tex", page) and has_file(result, "authors.xml", xml)
  claim has_file(result, "acknowledgments.tex", thanks)
  claim every id, sheet in by_institute { has_file(result, "sheets/{id}.txt", sheet) }

  var files = Map<Text, Text>()
  files["authors.tex"] = "% {stamp}\n{page}"
  files["authors.xml"] = `<?xml version="1.0" encoding="UTF-8"?>` + "\n<!-- {mark} -->\n{xml}"
  files["acknowledgments.tex"] = "% {stamp}\n{thanks}"
  add_sheets(edit files, by_institute, stamp)
  files
}

fn add_sheets(edit files: Map<Text, Text>, by_institute: Map<Text, Text>, stamp: Str) {
  claim every id, sheet in by_institute { has_file(files, "sheets/{id}.txt", sheet) }
  claim every name: Text {
    name.starts_with("sheets/") or files.get(name) == (old files).get(name)
  }

  for id, sheet in by_institute {
    // Each id has a path of its own, so no sheet overwrites an earlier one.
    invariant every done, text in by_institute {
      _rest.has(done) or has_file(files, "sheets/{done}.txt", text)
    }

    path = "sheets/{id}.txt"
    files[path] = "{stamp}\n{sheet_label(path)}\n{sheet}"
  }
}

spec fn has_file(files: Map<Text, Text>, path: Str, ending: [u8]) -> Bool {
  opaque
  files.get(path) is some(text) and text.ends_with(ending)
}

spec fn file_contains(files: Map<Text, Text>, path: Str, piece: [u8]) -> Bool {
  opaque
  files.get(path) is some(text) and text.contains(piece)
}

spec fn is_on_own_sheets(files: Map<Text, Text>, author: Author) -> Bool {
  opaque
  every id in author.institutes {
    files.get("sheets/{id}.txt") is some(text) and sheets.names(text, author.id)
  }
}

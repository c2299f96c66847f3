// The typeset author list and acknowledgments, which need no LaTeX package.
import ./author_list { Author, AuthorList }
import ./footnote_list { FootnoteList }
import ./funding { Thanks }
import ./records { Institute, Records }
import ./spelling

pub fn author_page(list: AuthorList, footnotes: FootnoteList, records: Records) -> Text {
  // The page has a line for each author, institute and footnote, in order, and no others.
  claim result
    == "\\begin\{flushleft}\n\{\\large\\bfseries "
      + escape(records.rules.collaboration)
      + " Collaboration\\par}\n\\bigskip\n"
      + list.authors.map(author => author_line(author, list, footnotes)).join(",\n")
      + "\\par\n\\bigskip\n\\small\\itshape\n"
      + range_list(0, list.institutes.size).map(at => institute_line(at, list, records)).join("\n")
      + "\n"
      + range_list(0, footnotes.words.size).map(at => footnote_line(at, footnotes)).join("")
      + "\\end\{flushleft}\n"

  claim every author in list.authors { result.contains(author_line(author, list, footnotes)) }

  names = list.authors.map(author => author_line(author, list, footnotes))
  institutes = List.filled_by(list.institutes.size, at => institute_line(at, list, records))
  footnote_lines = List.filled_by(footnotes.words.size, at => footnote_line(at, footnotes))
  """
    \\begin\{flushleft}
    \{\\large\\bfseries {escape(records.rules.collaboration)} Collaboration\\par}
    \\bigskip
    {names.join(",\n")}\\par
    \\bigskip
    \\small\\itshape
    {institutes.join("\n")}
    {footnote_lines.join("")}\\end\{flushleft}

    """
}

pub fn author_line(author: Author, list: AuthorList, footnotes: FootnoteList) -> Text {
  claim result
    == unbroken(author.name.printed()) + raised(
      list.numbers_due(author),
      footnotes.of(author.id).map(own => "," + mark(own.at, footnotes)).join(""),
    )

  numbers = list.numbers_of(author).map(number => "{number}").join(",")
  marks = footnotes.of(author.id).map(own => "," + mark(own.at, footnotes)).join("")
  unbroken(author.name.printed()) + superscript(numbers + marks)
}

pub fn institute_line(at: Int, list: AuthorList, records: Records) -> Text {
  require 0 <= at < list.institutes.size
  claim records.institutes.get(list.institutes[at]) is some(institute)
    and result == raised([at + 1], "") + described(institute) + `\par`

  superscript("{at + 1}") + described(records.institute(list.institutes[at])) + `\par`
}

fn footnote_line(at: Int, footnotes: FootnoteList) -> Text {
  require 0 <= at < footnotes.words.size
  claim result == raised([], mark(at, footnotes)) + escape(footnotes.words[at]) + "\\par\n"

  superscript(mark(at, footnotes)) + escape(footnotes.words[at]) + "\\par\n"
}

spec fn raised(numbers: [Int], marks: [u8]) -> [u8] {
  `\textsuperscript{` + numbers.map(number => signed_decimal(number)).join(",") + marks + "}"
}

fn mark(at: Int, footnotes: FootnoteList) -> Text {
  require at >= 0
  claim if footnotes.has_dagger and at == footnotes.words.size - 1 {
    result == `\dag`
  } else {
    rank(result) == at + 1 and every byte in result.bytes { 'a' <= byte <= 'z' }
  }

  if footnotes.is_dagger(at) { `\dag` } else { letters(at) }
}

fn letters(at: Int) -> Text {
  require at >= 0
  claim rank(result) == at + 1 and every byte in result.bytes { 'a' <= byte <= 'z' }

  var text: Text = if at < 26 { "" } else { letters(at / 26 - 1) }
  text.push('a' + u8(at % 26))
  text
}

// Reads letters as a spreadsheet numbers its columns, so a is 1, z is 26 and aa is 27.
spec fn rank(column: [u8]) -> Int {
  last = column.last() else return 0
  rank(column[..column.size - 1]) * 26 + Int(last) - 96
}

fn unbroken(name: Str) -> Text { escape(name).replace(" ", "~") }

fn described(institute: Institute) -> Text { escape("{institute.name}, {institute.address}") }

// One sentence, with a clause for each country.
pub fn acknowledgments(thanks: [Thanks]) -> Text {
  if thanks.is_empty() { return "" }
  clauses = thanks.chunks_by(entry => entry.funder.country).map(entries => {
    agencies = joined_with_and(entries.map(entry => agency_with_grants(entry)))
    escape(
      if entries[0].funder.country is some(country) { "{agencies}, {country}" } else { agencies }
    )
  })

  stop = if spelling.ends_in_full_stop(clauses[clauses.size - 1]) { "" } else { "." }
  "We acknowledge the support of\n{clauses.join(";\n")}{stop}\n"
}

fn agency_with_grants(entry: Thanks) -> Text {
  match entry.numbers {
    [] => entry.funder.agency
    [number] => "{entry.funder.agency} (grant {number})"
    else => "{entry.funder.agency} (grants {joined_with_and(entry.numbers)})"
  }
}

fn joined_with_and(items: [Text]) -> Text {
  if items.size < 2 { return items.join("") }
  "{items[..items.size - 1].join(", ")} and {items[items.size - 1]}"
}

fn superscript(text: Str) -> Text { "\\textsuperscript\{{text}}" }

// Makes LaTeX print the text as it is, so that no name can break the paper or run a command.
fn escape(text: Str) -> Text {
  var escaped = ""
  for char in text.chars {
    escaped.add(match char {
      '&' | '%' | '$' | '#' | '_' | '{' | '}' => "\\{char}"
      '\\' => `\textbackslash{}`
      '~' => `\textasciitilde{}`
      '^' => `\textasciicircum{}`
      '<' => `\textless{}`
      '>' => `\textgreater{}`
      '|' => `\textbar{}`
      else => "{char}"
    })
  }

  escaped
}

expect [0, 25, 26, 27, 51, 52, 701, 702].map(at => letters(at)).join(" ")
  == "a z aa ab az ba zz aaa"

expect acknowledgments([]) == ""
expect joined_with_and(["a", "b", "c"]) == "a, b and c"
expect escape("A&M 100% $#_ Tromsø") == `A\&M 100\% \$\#\_ Tromsø`
expect escape(`\input{x}`) == `\textbackslash{}input\{x\}`
expect escape("~^<>|") == `\textasciitilde{}\textasciicircum{}\textless{}\textgreater{}\textbar{}`

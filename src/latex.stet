// The typeset author list and acknowledgments, which need no LaTeX package.
import ./author_list { Author, AuthorList }
import ./funding { Thanks }
import ./records { Institute, Records }

pub fn author_page(list: AuthorList, records: Records) -> Text {
  // The page has a line for each author and each institute, in order, and no others.
  claim result
    == "\\begin\{flushleft}\n\{\\large\\bfseries "
      + escape(records.rules.collaboration)
      + " Collaboration\\par}\n\\bigskip\n"
      + list.authors.map(author => author_line(author, list)).join(",\n")
      + "\\par\n\\bigskip\n\\small\\itshape\n"
      + range_list(0, list.institutes.size).map(at => institute_line(at, list, records)).join("\n")
      + "\n\\end\{flushleft}\n"

  claim every author in list.authors { result.contains(author_line(author, list)) }

  names = list.authors.map(author => author_line(author, list))
  institutes = List.filled_by(list.institutes.size, at => institute_line(at, list, records))
  """
    \\begin\{flushleft}
    \{\\large\\bfseries {escape(records.rules.collaboration)} Collaboration\\par}
    \\bigskip
    {names.join(",\n")}\\par
    \\bigskip
    \\small\\itshape
    {institutes.join("\n")}
    \\end\{flushleft}

    """
}

pub fn author_line(author: Author, list: AuthorList) -> Text {
  claim result == unbroken(author.name.printed()) + raised(list.numbers_due(author))

  numbers = list.numbers_of(author).map(number => "{number}").join(",")
  unbroken(author.name.printed()) + superscript(numbers)
}

pub fn institute_line(at: Int, list: AuthorList, records: Records) -> Text {
  require 0 <= at < list.institutes.size
  claim records.institutes.get(list.institutes[at]) is some(institute)
    and result == raised([at + 1]) + described(institute) + `\par`

  superscript("{at + 1}") + described(records.institute(list.institutes[at])) + `\par`
}

spec fn raised(numbers: [Int]) -> [u8] {
  `\textsuperscript{` + numbers.map(number => signed_decimal(number)).join(",") + "}"
}

fn unbroken(name: Str) -> Text { escape(name).replace(" ", "~") }

fn described(institute: Institute) -> Text { escape("{institute.name}, {institute.address}") }

// One sentence, with a clause for each country.
pub fn acknowledgments(thanks: [Thanks]) -> Text {
  if thanks.is_empty() { return "" }
  clauses = thanks.chunks_by(entry => entry.funder.country).map(entries => {
    agencies = joined_with_and(entries.map(entry => agency_with_grants(entry)))
    escape(
      if entries[0].funder.country is some(country) { "{agencies}, {country}" } else { agencies }
    )
  })

  "We acknowledge the support of\n{clauses.join(";\n")}.\n"
}

fn agency_with_grants(entry: Thanks) -> Text {
  match entry.numbers {
    [] => entry.funder.agency
    [number] => "{entry.funder.agency} (grant {number})"
    else => "{entry.funder.agency} (grants {joined_with_and(entry.numbers)})"
  }
}

fn joined_with_and(items: [Text]) -> Text {
  if items.size < 2 { return items.join("") }
  "{items[..items.size - 1].join(", ")} and {items[items.size - 1]}"
}

fn superscript(text: Str) -> Text { "\\textsuperscript\{{text}}" }

// Makes LaTeX print the text as it is, so that no name can break the paper or run a command.
fn escape(text: Str) -> Text {
  var escaped = ""
  for char in text.chars {
    escaped.add(match char {
      '&' | '%' | '$' | '#' | '_' | '{' | '}' => "\\{char}"
      '\\' => `\textbackslash{}`
      '~' => `\textasciitilde{}`
      '^' => `\textasciicircum{}`
      '<' => `\textless{}`
      '>' => `\textgreater{}`
      '|' => `\textbar{}`
      else => "{char}"
    })
  }

  escaped
}

expect acknowledgments([]) == ""
expect joined_with_and(["a", "b", "c"]) == "a, b and c"
expect escape("A&M 100% $#_ Tromsø") == `A\&M 100\% \$\#\_ Tromsø`
expect escape(`\input{x}`) == `\textbackslash{}input\{x\}`
expect escape("~^<>|") == `\textasciitilde{}\textasciicircum{}\textless{}\textgreater{}\textbar{}`

// The typeset author list and acknowledgments, which need no LaTeX package.
import ./author_list { AuthorList }
import ./funding { Thanks }
import ./records { Records }

pub fn author_page(list: AuthorList, records: Records) -> Text {
  names = list.authors.map(author => {
    numbers = list.numbers_of(author).map(number => "{number}").join(",")
    escape(author.name.printed()).replace(" ", "~") + superscript(numbers)
  })

  institutes = List.filled_by(list.institutes.size, at => {
    institute = records.institute(list.institutes[at])
    superscript("{at + 1}") + escape("{institute.name}, {institute.address}") + `\par`
  })

  """
    \\begin\{flushleft}
    \{\\large\\bfseries {escape(records.rules.collaboration)} Collaboration\\par}
    \\bigskip
    {names.join(",\n")}\\par
    \\bigskip
    \\small\\itshape
    {institutes.join("\n")}
    \\end\{flushleft}

    """
}

// One sentence, with a clause for each country.
pub fn acknowledgments(thanks: [Thanks]) -> Text {
  if thanks.is_empty() { return "" }
  clauses = thanks.chunks_by(entry => entry.funder.country).map(entries => {
    agencies = joined_with_and(entries.map(entry => agency_with_grants(entry)))
    escape(
      if entries[0].funder.country is some(country) { "{agencies}, {country}" } else { agencies }
    )
  })

  "We acknowledge the support of\n{clauses.join(";\n")}.\n"
}

fn agency_with_grants(entry: Thanks) -> Text {
  match entry.numbers {
    [] => entry.funder.agency
    [number] => "{entry.funder.agency} (grant {number})"
    else => "{entry.funder.agency} (grants {joined_with_and(entry.numbers)})"
  }
}

fn joined_with_and(items: [Text]) -> Text {
  if items.size < 2 { return items.join("") }
  "{items[..items.size - 1].join(", ")} and {items[items.size - 1]}"
}

fn superscript(text: Str) -> Text { "\\textsuperscript\{{text}}" }

// Makes LaTeX print the text as it is, so that no name can break the paper or run a command.
fn escape(text: Str) -> Text {
  var escaped = ""
  for char in text.chars {
    escaped.add(match char {
      '&' | '%' | '$' | '#' | '_' | '{' | '}' => "\\{char}"
      '\\' => `\textbackslash{}`
      '~' => `\textasciitilde{}`
      '^' => `\textasciicircum{}`
      '<' => `\textless{}`
      '>' => `\textgreater{}`
      '|' => `\textbar{}`
      else => "{char}"
    })
  }

  escaped
}

expect acknowledgments([]) == ""
expect joined_with_and(["a", "b", "c"]) == "a, b and c"
expect escape("A&M 100% $#_ Tromsø") == `A\&M 100\% \$\#\_ Tromsø`
expect escape(`\input{x}`) == `\textbackslash{}input\{x\}`
expect escape("~^<>|") == `\textasciitilde{}\textasciicircum{}\textless{}\textgreater{}\textbar{}`

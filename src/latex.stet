// The typeset author list, which needs no LaTeX package.
import ./author_list { AuthorList }
import ./records { Records }

pub fn author_page(list: AuthorList, records: Records) -> Text {
  names = list.authors.map(author => {
    numbers = list.numbers_of(author).map(number => "{number}").join(",")
    escape(author.name.printed()).replace(" ", "~") + superscript(numbers)
  })

  institutes = List.filled_by(list.institutes.size, at => {
    institute = records.institute(list.institutes[at])
    superscript("{at + 1}") + escape("{institute.name}, {institute.address}") + `\par`
  })

  """
    \\begin\{flushleft}
    \{\\large\\bfseries {escape(records.rules.collaboration)} Collaboration\\par}
    \\bigskip
    {names.join(",\n")}\\par
    \\bigskip
    \\small\\itshape
    {institutes.join("\n")}
    \\end\{flushleft}

    """
}

fn superscript(text: Str) -> Text { "\\textsuperscript\{{text}}" }

// Makes LaTeX print the text as it is, so that no name can break the paper or run a command.
fn escape(text: Str) -> Text {
  var escaped = ""
  for char in text.chars {
    escaped.add(match char {
      '&' | '%' | '$' | '#' | '_' | '{' | '}' => "\\{char}"
      '\\' => `\textbackslash{}`
      '~' => `\textasciitilde{}`
      '^' => `\textasciicircum{}`
      '<' => `\textless{}`
      '>' => `\textgreater{}`
      '|' => `\textbar{}`
      else => "{char}"
    })
  }

  escaped
}

expect escape("A&M 100% $#_ Tromsø") == `A\&M 100\% \$\#\_ Tromsø`
expect escape(`\input{x}`) == `\textbackslash{}input\{x\}`
expect escape("~^<>|") == `\textasciitilde{}\textasciicircum{}\textless{}\textgreater{}\textbar{}`

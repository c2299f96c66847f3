import ./funding { Funder }

const symbols: List<(Text, Text)> = [
  (`textbackslash{}`, `\`),
  (`textasciitilde{}`, "~"),
  (`textasciicircum{}`, "^"),
  (`textless{}`, "<"),
  (`textgreater{}`, ">"),
  (`textbar{}`, "|"),
]

// What LaTeX would print, or none if it would do anything else.
fn typeset(source: Str) -> Text? {
  var printed = "", rest = source
  while not rest.is_empty() {
    char = rest.char_list()[0]
    rest = rest[char.utf8_size()..]
    if char is '&' | '%' | '$' | '#' | '_' | '{' | '}' | '^' | '<' | '>' | '|' { return none }
    if char != '\\' {
      printed.push_char(if char == '~' { ' ' } else { char })
    } else if rest.get(0) is some('&' | '%' | '$' | '#' | '_' | '{' | '}') {
      printed.add(rest[..1])
      rest = rest[1..]
    } else {
      (command, symbol) = try symbols.first_where(pair => rest.starts_with(pair.0))
      printed.add(symbol)
      rest = rest[command.size..]
    }
  }

  printed
}

test "any name is printed as it was written, and runs no command" (name: Text) {
  expect typeset(unbroken(name)) == name
}

test "each ASCII character is printed as it was written, in a name and in an address" {
  text = "ø{Char(each(u8(32)..=126))} 王"
  expect typeset(unbroken(text)) == text
  expect typeset(described(Institute { name: text, address: text })) == "{text}, {text}"
}

test "whatever comes last, the thanks end in just one full stop" {
  (last, has_stop) = each(
    ("Inc", false),
    ("Inc.", true),
    ("(Inc.)", false),
    ("Inc.\u{a0}", true),
    ("Inc.\u{200b}", true),
    ("Inc．", true),
    ("基金。", true),
  )
  (funder, numbers, words) = each<(Funder, List<Text>, Text)>(
    (Funder { agency: last }, [], last),
    (Funder { agency: "Fund", country: last }, [], "Fund, {last}"),
    (Funder { agency: last }, [last], "{last} (grant {last})"),
  )
  earlier = Thanks { funder: Funder { agency: "Co.", country: "U.K." }, numbers: [] }
  stop = if has_stop and numbers.is_empty() { "" } else { "." }
  expect acknowledgments([earlier, Thanks { funder, numbers }])
    == "We acknowledge the support of\nCo., U.K.;\n{words}{stop}\n"
}

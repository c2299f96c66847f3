const symbols: List<(Text, Text)> = [
  (`textbackslash{}`, `\`),
  (`textasciitilde{}`, "~"),
  (`textasciicircum{}`, "^"),
  (`textless{}`, "<"),
  (`textgreater{}`, ">"),
  (`textbar{}`, "|"),
]

// What LaTeX would print, or none if it would do anything else.
fn typeset(source: Str) -> Text? {
  var printed = "", rest = source
  while not rest.is_empty() {
    char = rest.char_list()[0]
    rest = rest[char.utf8_size()..]
    if char is '&' | '%' | '$' | '#' | '_' | '{' | '}' | '^' | '<' | '>' | '|' { return none }
    if char != '\\' {
      printed.push_char(if char == '~' { ' ' } else { char })
    } else if rest.get(0) is some('&' | '%' | '$' | '#' | '_' | '{' | '}') {
      printed.add(rest[..1])
      rest = rest[1..]
    } else {
      (command, symbol) = try symbols.first_where(pair => rest.starts_with(pair.0))
      printed.add(symbol)
      rest = rest[command.size..]
    }
  }

  printed
}

test "any name is printed as it was written, and runs no command" (name: Text) {
  expect typeset(unbroken(name)) == name
}

test "so is each ASCII character, in a name and in an address" {
  text = "ø{Char(each(u8(32)..=126))} 王"
  expect typeset(unbroken(text)) == text
  expect typeset(described(Institute { name: text, address: text })) == "{text}, {text}"
}

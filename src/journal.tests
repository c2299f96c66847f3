test "any text stays inside its element, and reads back as it was written" (text: Text) {
  written = "{text}</a>&lt;"
  [line] = leaf("a", written) else panic("a leaf is one line")
  expect line.starts_with("<a>") and line.ends_with("</a>")
  inside = line[3..line.size - 4]
  expect not inside.has('<') and not inside.has('>')
  expect inside.replace("&lt;", "<").replace("&gt;", ">").replace("&amp;", "&") == written
}

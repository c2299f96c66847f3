import time
import unicode

data Visit { who: Words, place: Code?, date: time.Date }
Visit is csv.Csv

fn visitors(text: Str) -> List<Text> {
  var tables = Tables(Map.of_pairs([("v.csv", text)])), found = List<Text>()
  tables.each_row<Visit>("v.csv", (visit, _) => {
    if visit.who == "Eve" { fail BadRow { reason: "Eve is barred" } }
    found.push(visit.who)
  })

  tables.stop_if_invalid()
  found
}

fn problems(text: Str) -> List<Text> {
  _ = visitors(text) catch e { return e.problems }
  []
}

test "a spreadsheet's habits are accepted" {
  expect visitors("\u{feff}Date; Who ;place;note\r\n2026-01-02; Roe, A ;;x\r\n;;;\r\n")
    == ["Roe, A"]
}

test "every bad row is reported with its line" {
  text = """
    who,place,date
    ,,2026-01-02
    Ann,../x,2026-01-02
    Ann,,2026-02-30
    Ann,,01/02/2026
    Eve,,2026-01-02
    "A\nnn",,2026-01-02
    Ann,2026-01-02
    """
  expect problems(text) == [
    "v.csv:2: who: can't be blank",
    "v.csv:3: place: must be a letter or digit, followed by any of those or . _ -",
    "v.csv:4: date: must be a date, such as 2026-01-02",
    "v.csv:5: date: must be a date, such as 2026-01-02",
    "v.csv:6: Eve is barred",
    "v.csv:7: who: can't have line breaks or control characters",
    "v.csv:9: a row has a different number of cells than the header",
  ]
}

test "a misspelled column is never taken for an empty one" {
  expect problems("who,plaice,date\n") == ["v.csv:1: the header lacks place"]
  expect problems("") == ["v.csv:1: the header lacks who, place, date"]
}

fn with_notes(names: [Text], is_note_first: Bool) -> Text {
  lines: List<Text> = ["who,place,date"] + names.map(name => "{name},,2026-01-02")
  lines.map(line => if is_note_first { "note,{line}\n" } else { "{line},note\n" }).join("")
}

test "wherever two stray quotes are typed, the file is refused or every row is read" {
  names = List.filled_by(each(1..=3), at => "V{at}")
  text = with_notes(names, is_note_first: each(false, true))
  expect visitors(text) == names
  for end in 0..=text.size {
    for start in 0..=end {
      found = visitors("{text[..start]}\"{text[start..end]}\"{text[end..]}") catch _ { continue }
      expect found == names
    }
  }
}

test "whichever line breaks are lost, the file is refused" {
  text = with_notes(["A", "B"], is_note_first: each(false, true))
  [header, first, second] = text.lines() else panic("it has two rows")
  damaged = header + each("\n", "", " ", ",") + first + each("\n", "", " ", ",") + second + "\n"
  expect problems(damaged).is_empty() == (damaged == text)
}

test "a note may have several lines, and a file with no rows may have extra columns" {
  expect visitors("who,place,date,\"our\nnote\"\nA,,2026-01-02,\"Dear B,\nyes, do.\"\n") == ["A"]
  expect visitors("who,place,date,note\nA,,2026-01-02,\"a, b, c, d, e\"\n") == ["A"]
  expect visitors("who,place,date{each("", ",,,,", ",name,note 1,note 2,checked by")}\n") == []
}

test "no text that looks blank passes for words" {
  for code in u32(0)..0xf0000 {
    char = Char.of(code) else continue
    if char.is_space() or unicode.is_default_ignorable(char) {
      expect Words.of("{char}") is none and Words.of("{char} {char}") is none
    }
  }

  // Persian needs its invisible non-joiner.
  expect Words.of("حسن\u{200c}زاده") is not none
}

data Badge { title: Words, name: NameCell }
Badge is csv.Csv

test "a name's cell may be just spaces, but not a line separator or an invisible character" {
  (row, due) = each<(Text, List<Text>)>(
    ("Dr,\u{a0}", []),
    ("\u{a0},Ann", ["b.csv:2: title: can't be blank"]),
    ("Dr,\u{200b}", ["b.csv:2: name: can't be blank"]),
    ("Dr,\u{2028}", ["b.csv:2: name: can't have line breaks or control characters"]),
    ("\u{2028},Ann", ["b.csv:2: title: can't be blank"]),
  )
  var tables = Tables(Map.of_pairs([("b.csv", "title,name\n{row}\n")]))
  tables.each_row<Badge>("b.csv", (_, _) => {})
  expect tables.problems == due
}

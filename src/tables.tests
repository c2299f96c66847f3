import time

data Visit { who: Words, place: Code?, date: time.Date }
Visit is csv.Csv

fn visitors(text: Str) -> List<Text> {
  var tables = Tables(Map.of_pairs([("v.csv", text)])), found = List<Text>()
  tables.each_row<Visit>("v.csv", (visit, _) => {
    if visit.who == "Eve" { fail BadRow { reason: "Eve is barred" } }
    found.push(visit.who)
  })

  tables.stop_if_invalid()
  found
}

fn problems(text: Str) -> List<Text> {
  _ = visitors(text) catch e { return e.problems }
  []
}

test "a spreadsheet's habits are accepted" {
  expect visitors("\u{feff}Date; Who ;place;note\r\n2026-01-02; Roe, A ;;x\r\n;;;\r\n")
    == ["Roe, A"]
}

test "every bad row is reported with its line" {
  text = """
    who,place,date
    ,,2026-01-02
    Ann,../x,2026-01-02
    Ann,,2026-02-30
    Ann,,01/02/2026
    Eve,,2026-01-02
    "A\nnn",,2026-01-02
    Ann,2026-01-02
    """
  expect problems(text) == [
    "v.csv:2: who: can't be blank",
    "v.csv:3: place: must be a letter or digit, followed by any of those or . _ -",
    "v.csv:4: date: must be a date, such as 2026-01-02",
    "v.csv:5: date: must be a date, such as 2026-01-02",
    "v.csv:6: Eve is barred",
    "v.csv:7: who: can't have line breaks or control characters",
    "v.csv:9: a row has a different number of cells than the header",
  ]
}

test "a misspelled column is never taken for an empty one" {
  expect problems("who,plaice,date\n") == ["v.csv:1: the header lacks place"]
  expect problems("") == ["v.csv:1: the header lacks who, place, date"]
}

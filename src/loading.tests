import ./decisions { Paper }
import ./names { Name }
import ./periods { Period, earliest_day }
import ./record_files { required_files, required_tables }

pub fn valid_files() -> Map<Text, Text> {
  var files = Map<Text, Text>()
  files["rules.json"] = `{"collaboration": "Test", "qualifying_days": 10, "grace_days": 5, `
    + `"roles": {"physicist": "author"}, "leaves": {"unpaid": "suspends"}}`
  files["institutes.csv"] = "id,name,address\nA,Alpha,Here\nB,Beta,There\n"
  files["people.csv"] = "id,given_name,family_name,orcid\n1,Ann,Roe,0000-0002-1825-0097\n"
  files["papers.csv"] = "id\nP-1\nP-2\nP-3\n"
  files["memberships.csv"] = "person,institute,role,from,to\n1,A,physicist,1970-01-02,\n"
  files["moves.csv"] = "person,date,old_institute,new_institute\n"
  files["leaves.csv"] = "person,kind,from,to\n1,unpaid,1970-01-03,1970-01-04\n"
  files["names.csv"] = "person,from,given_name,family_name,printed_as,sorted_as,native_name\n"
  files["exceptions.csv"] = "person,action,paper,from,to,institute\n1,include,P-1,,,B\n"
  files["funding.csv"] = "agency,country,grant,institute,person,from,to\nFund,Peru,7,A,1,,\n"
  files["footnotes.csv"] = "person,kind,institute,text,paper,from,to\n"
  files["leads.csv"] = "paper,position,person\n"
  files
}

fn load_with(file: Str, rows: Str) -> Records {
  var files = valid_files()
  files.get_or_insert(file, "").add(rows)
  load(files, "P-1")
}

pub fn problems_with(file: Str, rows: Str) -> Text {
  _ = load_with(file, rows) catch e { return e.problems.join("\n").replace("{file}:", "") }
  ""
}

fn problems_with_rules(written: Str, replacement: Str) -> Text {
  var files = valid_files()
  edit text = files.get_or_insert("rules.json", "")
  text = text.replace(written, replacement)
  _ = load(files, "P-1") catch e { return e.problems.join("\n") }
  ""
}

// Every table

test "each row goes to its person" {
  person = load(valid_files(), "P-1").people[0]
  expect person.name == Name { given: "Ann", family: "Roe" }
  expect person.memberships == [
    Membership { institute: "A", role: "physicist", effect: :author, period: Period { first: 1 } },
  ]
  expect person.leaves == [Leave { effect: :suspends, period: Period { first: 2, last: 3 } }]
  expect person.exceptions == [Exception { action: :include, paper: "P-1", institute: "B" }]
}

test "a row can't refer to what isn't there" {
  expect problems_with("memberships.csv", "9,A,physicist,2020-01-01,")
    == `3: person "9" isn't in people.csv`
  expect problems_with("memberships.csv", "1,Z,physicist,2020-01-01,")
    == `3: institute "Z" isn't in institutes.csv`
  expect problems_with("memberships.csv", "1,A,physisist,2020-01-01,")
    == `3: role "physisist" isn't in rules.json`
  expect problems_with("leaves.csv", "1,garden,2020-01-01,")
    == `3: leave "garden" isn't in rules.json`
  expect problems_with("exceptions.csv", "1,include,,,,Z")
    == `3: institute "Z" isn't in institutes.csv`
}

test "a row can't contradict itself" {
  expect problems_with("leaves.csv", "1,unpaid,2020-01-02,2020-01-01")
    == "3: it ends before it begins"
  expect problems_with("exceptions.csv", "1,opt_out,,,,A")
    == "3: only an inclusion can name an institute"
}

test "a missing file is never taken for an empty one" {
  file = each(required_files)
  var files = valid_files()
  _ = files.swap_remove(file)
  expect load(files, "P-1") fails Invalid { problems: ["{file}: is missing"] }
}

test "a row that can't be read is refused with its line, in every spreadsheet" {
  file = each(required_tables + [footnotes_file, leads_file])
  line = valid_files()[file].lines().size + 1
  row = each("1", "# a comment", "1,2,3,4,5,6,7,8", "\"1,2", "1\r2")
  expect problems_with(file, "{row}\n").starts_with("{line}: ")
}

test "a rule or a column that's given twice is refused" {
  expect problems_with_rules("5,", `5, "grace_days": 0,`).contains("appears twice")
  expect problems_with_rules(`"author"`, `"author", "physicist": "non_author"`)
    .contains("appears twice")

  var files = valid_files()
  files["leaves.csv"] = "person,kind,from,to,To\n"
  expect load(files, "P-1") fails Invalid {
    problems: ["leaves.csv:1: two columns have the same name"],
  }
}

test "misspelled or impossible rules are refused" {
  expect problems_with_rules("5,", `5, "restart_after_days": 5,`) == ""
  expect problems_with_rules("5,", `5, "restart_after_days": 4,`)
    .contains("can't be less than grace_days")
  expect problems_with_rules("5,", `5, "restart_days": 9,`)
    == "rules.json: line 1: the name at column 67 isn't allowed here"
  expect problems_with_rules("Test", each(" ", `a\u0001`)).contains("collaboration")
  expect problems_with_rules("10", "-1").contains("qualifying_days")
}

test "papers.csv is read like the other spreadsheets" {
  var files = valid_files()
  files["papers.csv"] = each("\u{feff} ID \r\n\r\n p-1 \r\n", "title;id\nA, B;P-1\n;\n")
  expect load(files, "P-1") succeeds
  expect load(files, "P-2") fails Invalid { .. }
  expect problems_with("papers.csv", each("P 4", "../P", "P-4,P-5", "\"P-4")).starts_with("5: ")
}

// Damaged files

// Each spreadsheet has at least one row.
fn full_files() -> Map<Text, Text> {
  var files = valid_files()
  files.get_or_insert("moves.csv", "").add("1,1980-01-01,A,B\n")
  files.get_or_insert("names.csv", "").add("1,1990-01-01,,Li,,,\n")
  files.get_or_insert("footnotes.csv", "").add("1,note,,Led,,,\n1,deceased,,,,2020-01-01,\n")
  files.get_or_insert("leads.csv", "").add("P-1,1,1\n")
  files
}

// The move in those files splits a membership in two, so it counts as one more.
fn rows_in(records: Records) -> Int {
  footnotes = records.footnotes.values().sum(own => own.size) + records.deaths.size
  leads = ["P-1", "P-2", "P-3"].sum(id => leads_in(records, id).size)
  records.institutes.size + records.grants.size + footnotes + leads + records.people.sum(person => {
    1
      + person.memberships.size
      + person.leaves.size
      + person.preferences.size
      + person.exceptions.size
  })
}

test "whichever byte of a spreadsheet is mistyped, it's refused or every row is loaded" {
  file = each(required_tables + [footnotes_file, leads_file])
  typed = each("\n", "\r", "\"", ",", ";", "#", " ", "x", "2", "")
  var files = full_files()
  files[file] = files[file].replace("\n", each("\n", ",note\n", ",\n"))
  expect rows_in(load(files, "P-1")) == 12
  for at in 0..files[file].size {
    var damaged = files
    damaged[file] = files[file][..at] + typed + files[file][at + 1..]
    records = load(damaged, "P-1") catch _ { continue }
    expect rows_in(records) == 12
  }
}

test "a damaged file is read or refused, without a panic" (which: u8, position: u8, byte: Ascii?) {
  var files = valid_files()
  names = files.keys()
  edit text = files.get_or_insert(names[Int(which) % names.size], "")
  var damaged = copy text.bytes
  at = Int(position) % damaged.size
  if byte is some(new) { damaged[at] = new } else { damaged.truncate(at) }
  text = damaged.utf8_lossy()
  _ = load(files, "P-1") catch e { expect not e.problems.is_empty() }
}

test "an opt-out isn't lost between two ditto marks" {
  var files = valid_files()
  files["exceptions.csv"] = """
    person,action,paper,from,to,institute,reason
    1,opt_out,P-1,,,,Asked by e-mail
    1,opt_out,P-2,,,,"
    1,opt_out,P-3,,,,"
    """
  expect load(files, "P-1") fails Invalid {
    problems: ["exceptions.csv:3: a cell in quotes seems to run on into the next row"],
  }
}

test "an opt-out isn't lost in the header" {
  var files = valid_files()
  files["exceptions.csv"] = "person,action,paper,from,to,institute,reason1,opt_out,P-1,,,,\n"
  expect load(files, "P-1") fails Invalid {
    problems: ["exceptions.csv:1: a row seems to have run into the header"],
  }
}

test "a lead isn't lost in the header" {
  var files = valid_files()
  files["leads.csv"] = "paper,position,person,reason" + each("", ",") + "P-1,2,1,Built it\n"
  expect load(files, "P-1") fails Invalid {
    problems: ["leads.csv:1: a row seems to have run into the header"],
  }

  files["leads.csv"] = "paper,position,person,name,reason,asked by\n"
  expect load(files, "P-1") succeeds
}

// People and their names

test "no id or ORCID can be entered twice, but a namesake can" {
  expect problems_with("people.csv", "2,Ann,Roe,") == ""
  expect problems_with("people.csv", "1,Bo,Li,") == "3: the id 1 is already in use"
  expect problems_with("people.csv", "2,Bo,Li,0000-0002-1825-0097")
    == "3: person 1 has the same ORCID"
  expect problems_with("institutes.csv", "a,Other,Here") == "4: the id a is already in use"
}

test "a person has one name preference for each date" {
  expect load_with("names.csv", "1,,G,F,P,S,N").people[0].name_on(earliest_day)
    == Name { given: "G", family: "F", printed_as: "P", sorted_as: "S", native: "N" }
  expect problems_with("names.csv", "1,,,Li,,,\n1,,,Lee,,,")
    == "3: person 1 already has a preference from that date"
}

test "an author can't be printed as nothing" {
  expect problems_with("names.csv", "1,,,,\u{200b},,王") == "2: printed_as: can't be blank"
}

// The cells are a person's two, and then a preference's five.
fn person_with_names(cells: [Text]) -> Person? {
  var files = valid_files()
  files["people.csv"] = "id,given_name,family_name,orcid\n1,{cells[..2].join(",")},\n"
  files["names.csv"].add("1,,{cells[2..].join(",")}\n")
  load(files, "P-1").people[0] catch _ { none }
}

test "with stray spaces of any kind in any part of a name, it's as if they weren't typed" {
  at = each(0..7)
  var plain = List.filled<Text>(7, "de la"), typed = copy plain
  for code in u32(0)..=0x3000 {
    space = Char.of(code) else continue
    if not space.is_space() or space.is_unsafe_to_print() { continue }
    for (stray, tidy) in [
      ("{space}de la", "de la"),
      ("de la{space}", "de la"),
      ("{space} de{space}{space}la {space}", "de la"),
      ("de {space}la{space} \u{a0}Cruz", "de la Cruz"),
      ("{space}de{space}la", "de{space}la"),
      ("{space}", ""),
    ] {
      typed[at] = stray
      plain[at] = tidy
      expect person_with_names(typed) == person_with_names(plain)

      // Only a family name in people.csv can't be left out, and a lone space stays as it's typed.
      person = person_with_names(typed) else {
        expect at == 1 and tidy.is_empty()
        continue
      }

      [wish] = person.preferences else panic("there's one row")
      parts: List<Text?> = [
        person.name.given,
        person.name.family,
        wish.given,
        wish.family,
        wish.printed_as,
        wish.sorted_as,
        wish.native,
      ]
      expect (parts[at] else "") == tidy
    }
  }
}

// Moves, exceptions and grants

test "a move has to start where the person is, and end somewhere else" {
  expect load_with("moves.csv", "1,1980-01-01,A,B").people[0].memberships.size == 2
  expect problems_with("moves.csv", "1,1980-01-01,B,A")
    == "2: the person has no membership at B on that date"
  expect problems_with("moves.csv", "1,1980-01-01,A,A") == "2: both institutes are the same"
  expect problems_with("moves.csv", "1,1980-01-01,A,Z")
    == `2: institute "Z" isn't in institutes.csv`
  expect problems_with("moves.csv", "9,1980-01-01,A,B") == `2: person "9" isn't in people.csv`
}

test "an opt-out that names a paper can't have impossible dates" {
  expect problems_with("exceptions.csv", "1,opt_out,P-1,2020-01-02,2020-01-01,")
    == "3: it ends before it begins"
  expect problems_with("exceptions.csv", "1,opt_out,P-1,2020-02-30,,")
    == "3: from: must be a date, such as 2026-01-02"
}

test "a grant needs a known holder" {
  expect problems_with("funding.csv", "Fund,Peru,,Z,,,")
    == `3: institute "Z" isn't in institutes.csv`
  expect problems_with("funding.csv", "Fund,Peru,,,9,,") == `3: person "9" isn't in people.csv`
}

// Footnotes and deaths

test "each footnote goes to its person, with its words" {
  records = load_with(
    "footnotes.csv",
    """
      1,also_at,A,,,,
      1,now_at,B,,p-2,1970-01-03,1970-01-04
      1,note,, Led the analysis ,,,
      1,deceased,,,,1970-01-31,
      """,
  )
  period = Period { first: 2, last: 3 }
  expect records.footnotes["1"] == [
    Footnote { kind: :also_at, words: "Also at Alpha, Here", institute: "A" },
    Footnote { kind: :now_at, words: "Now at Beta, There", institute: "B", paper: "p-2", period },
    Footnote { kind: :note, words: "Led the analysis" },
  ]
  expect records.deaths["1"] == 30
}

test "a footnote that makes no sense is refused, even if it's for another paper" {
  (row, problem) = each(
    ("9,note,,Led,P-2,,", `person "9" isn't in people.csv`),
    ("9,deceased,,,,2020-01-01,", `person "9" isn't in people.csv`),
    ("1,also_at,Z,,P-2,,", `institute "Z" isn't in institutes.csv`),
    ("1,note,,Led,P-01,,", `paper "P-01" isn't in papers.csv`),
    ("1,now_at,A,,P-2,2020-01-02,2020-01-01", "it ends before it begins"),
    ("1,also_at,,,P-2,,", "institute: can't be blank when the kind is also_at"),
    ("1,note,A,Led,P-2,,", "institute: must be blank when the kind is note"),
    ("1,note,,\u{200b},P-2,,", "text: can't be blank"),
  )
  expect problems_with("footnotes.csv", row) == "2: {problem}"
  expect problems_with("footnotes.csv", "1,died,,,,2020-01-01,").starts_with("2: kind: ")
}

test "a footnote has every cell that its kind needs, and none that it doesn't use" {
  (kind, needed, optional) = each(
    ("also_at", "institute", "paper from to"),
    ("now_at", "institute", "paper from to"),
    ("note", "text", "paper from to"),
    ("deceased", "from", ""),
  )
  var row = "1,{kind}", is_right = true
  for (column, cell) in [
    ("institute", "A"),
    ("text", "Led"),
    ("paper", "P-2"),
    ("from", "2020-01-01"),
    ("to", "2021-01-01"),
  ] {
    is_filled = each(false, true)
    row.add(if is_filled { ",{cell}" } else { "," })
    if is_filled != (column == needed) and not optional.words().has(column) { is_right = false }
  }

  problems = problems_with("footnotes.csv", row)
  expect if is_right { problems == "" } else { problems.starts_with("2: ") }
}

test "nobody dies twice" {
  second = each("2020-01-01", "2019-01-01", "2021-01-01")
  expect problems_with("footnotes.csv", "1,deceased,,,,2020-01-01,\n1,deceased,,,,{second},")
    == "3: an earlier row has the death of person 1"
}

// Person 1 has been at A since day 1, and dies on day 30.
fn files_with_death(file: Str, rows: Str) -> Map<Text, Text> {
  var files = valid_files()
  files.get_or_insert("footnotes.csv", "").add("1,deceased,,,,1970-01-31,\n")
  files.get_or_insert(file, "").add(rows)
  files
}

fn spans(files: Map<Text, Text>) -> List<Text> {
  load(files, "P-1").people[0].memberships
    .map(held => "{held.institute} {held.period.first}-{held.period.last}")
}

test "a death ends each membership that would run longer, and no other" {
  rows = """
    1,B,physicist,1970-01-02,1970-01-30
    1,B,physicist,1970-01-03,1970-02-01
    1,B,physicist,1970-01-31,
    """
  expect spans(files_with_death("memberships.csv", rows))
    == ["A 1-30", "B 1-29", "B 2-30", "B 30-30"]
  expect spans(files_with_death("moves.csv", "1,1970-01-31,A,B")) == ["A 1-29", "B 30-30"]
}

test "nobody joins or moves after their death" {
  (file, row, line) =
    each(("memberships.csv", "1,B,physicist,1970-02-01,", 3), ("moves.csv", "1,1970-02-01,A,B", 2))
  expect load(files_with_death(file, row), "P-1") fails Invalid {
    problems: ["{file}:{line}: it begins after person 1's death on 1970-01-31"],
  }
}

// Lead authors

fn leads_in(records: Records, id: Str) -> Leads {
  records.leads_of(Paper { id, date: Date.from_day_number(50) })
}

test "each lead goes to their paper, in any capitals" {
  records = load_with("leads.csv", "p-1, 010 ,1\nP-2,10,1\n")
  expect leads_in(records, each("P-1", "p-1"))
    == Map.of_pairs([("1", Lead { position: 10, line: 2 })])
  expect leads_in(records, "P-2") == Map.of_pairs([("1", Lead { position: 10, line: 3 })])
  expect leads_in(records, "P-3").is_empty()
}

test "a lead that makes no sense is refused, even if it's for another paper" {
  (rows, problem) = each(
    ("P-2,1,9", `2: person "9" isn't in people.csv`),
    ("P-02,1,1", `2: paper "P-02" isn't in papers.csv`),
    ("P-2,0,1", "2: position: must be a whole number from 1"),
    ("P-2,1,1\np-2,01,1", "3: an earlier row has position 1 of paper p-2"),
    ("P-2,2,1\np-2,1,1", "3: an earlier row has person 1 as a lead of paper p-2"),
  )
  expect problems_with("leads.csv", rows) == problem
}

test "a lead has every cell, and a whole number for a position" {
  expect problems_with("leads.csv", ",1,1").starts_with("2: paper: ")
  expect problems_with("leads.csv", "P-2,1,").starts_with("2: person: ")
  position = each("", "-1", "1.5", "1.0", "1.000", "1e1", "0x1", "1_0", "1st", "١")
  expect problems_with("leads.csv", "P-2,{position},1").starts_with("2: position: ")
}

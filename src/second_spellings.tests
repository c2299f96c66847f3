// These go through the whole of loading, whose records already have the institute "Alpha, Here" and
// the funder "Fund, Peru".
import ./footnotes { Kind }
import ./loading { load, problems_with, valid_files }
import ./samples { awkward_name, respellings }

fn quoted(cell: Str) -> Text { "\"{cell.replace("\"", "\"\"")}\"" }

// Each line is one name, in four spellings.
const spellings: List<List<Text>> = [
  ["Işık TÜBİTAK", "IŞIK Tübitak", "Isik, T.U.B.I.T.A.K.", "Is\u{327}ık\u{a0}Tu\u{308}bitak"],
  ["“Cœur” Iași–6", "``Coeur'' Iaşi--6", "(COEUR IASI 6)", "Cœur/Iași ６."],
  ["“Cœur” Iași–7", "``Coeur'' Iaşi--7", "(COEUR IASI 7)", "Cœur/Iași ７."],
  ["清华大学", "清华 大学", "「清华大学」", "清华\u{200b}大学"],
]

type Choice = Int where 0 <= it <= 3
data Typed { name: Choice, spelling: Choice, has_article: Bool }

fn Typed.bare(self) -> Text { spellings[@name][@spelling] }

fn Typed.text(self) -> Text {
  if @has_article { "The {@bare()}" } else { @bare() }
}

fn Typed.respells(self, other: Typed) -> Bool { @name == other.name and self != other }

fn refused_lines(files: Map<Text, Text>) -> List<Int> {
  _ = load(files, "P-1") catch e {
    return e.problems.map(problem => problem.split(':').get(1)?.to_int() else panic("no line"))
  }

  []
}

test "no institute, funder, country or grant loads in two spellings" {
  (file, first, second) = each(
    ("institutes.csv", "C,?,Town", "D,?,Town"),
    ("institutes.csv", "C,Lab,?", "D,Lab,?"),
    ("funding.csv", "?,Peru,,,,,", "?,Peru,,,,,"),
    ("funding.csv", "X,?,,,,,", "X,?,,,,,"),
    ("funding.csv", "X,Peru,?,A,,,", "X,Peru,?,B,,,"),
  )
  earlier = first.replace("?", awkward_name) + "\n"
  expect problems_with(file, earlier + second.replace("?", "d'Alba-Léon Nord")) == ""
  for spelling in respellings(awkward_name) {
    expect problems_with(file, earlier + second.replace("?", quoted(spelling))) != ""
  }
}

// Institutes

test "an institute that repeats or respells another's name and address is refused" {
  (first, second) = each(
    ("Gamma,Here", "Alpha,Here"),
    ("Gamma,Here", "Alphå,Here"),
    ("Alpha Lab,Genève", "ALPHA LAB,Genève"),
    ("Alpha Lab,Genève", "Alpha  Lab,Genève"),
    ("Alpha Lab,Genève", "Alpha Lab,Gene\u{300}ve"),
    ("Queen's University,Kingston", "Queen’s University,Kingston"),
    (`"Physics, MIT",USA`, `Physics,"MIT, USA"`),
  )
  expect problems_with("institutes.csv", "C,{first}\nD,{second}")
    == "5: another institute has this name and address"
}

test "institutes may share a name or an address" {
  expect problems_with("institutes.csv", "C,Alpha,There\nD,Gamma,Here") == ""
}

test "an institute is refused just when an earlier one has its name and address" (
  rows: List<(Typed, Typed)>,
) {
  var files = valid_files(), due = List<Int>()
  for at, (name, address) in rows {
    files["institutes.csv"].add("i{at},{quoted(name.text())},{quoted(address.bare())}\n")
    if rows[..at].any(other => other.0.name == name.name and other.1.name == address.name) {
      due.push(at + 4)
    }
  }

  expect refused_lines(files) == due
}

// Funders and grants

test "a second spelling of an agency or of a country is refused" {
  (first, second) = each(
    ("Alpha Lab", "ALPHA LAB"),
    ("Alpha Lab", "Alpha  Lab"),
    ("Alpha Lab", "Alpha\u{a0}Lab"),
    ("Alpha Lab", "AlphaLab"),
    ("Alpha Lab", "Alpha Lab\u{200b}"),
    ("Alpha Lab", "the Alpha Lab"),
    ("Genève", "Gene\u{300}ve"),
  )
  expect problems_with("funding.csv", "{first},Peru,,,,,\n{second},Peru,,,,,")
    == "4: an earlier row spells this funder differently"
  expect problems_with("funding.csv", "X,{first},,,,,\nX,{second},,,,,")
    == "4: an earlier row spells this country differently"
}

test "a funder can't be respelled by putting its country in the agency's cell" {
  expect problems_with("funding.csv", `"Fund, Peru",,,,,,`)
    == "3: an earlier row spells this funder differently"
}

test "no funder loads both with and without its article" {
  name = each("Alpha Fund", "Thessaly Fund")
  second = each("", "The ", "the", "the\u{a0}") + name
  expect problems_with("funding.csv", "the {name},,,,,,\n{second},,,,,,") != ""
}

test "an agency may be in two countries, and be spelled differently in each" {
  expect problems_with("funding.csv", "{each("Fund", "the FUND")},Chile,,,,,") == ""
}

test "funding is refused just when it respells a country, or an agency of that country" (
  rows: List<(Typed, Typed)>,
) {
  var files = valid_files(), accepted = List<(Typed, Typed)>()
  for (agency, country) in rows {
    var longer = files
    longer["funding.csv"].add("{quoted(agency.text())},{quoted(country.text())},,,,,1960-01-01\n")
    if accepted.any(
      other => country.respells(other.1) or (country == other.1 and agency.respells(other.0))
    ) {
      expect refused_lines(longer) == [accepted.size + 3]
    } else {
      expect refused_lines(longer) == []
      files = longer
      accepted.push((agency, country))
    }
  }
}

test "no spelling of an agency loads both with and without a country" {
  (first, second) = each(("Peru", ""), ("", "Peru"))
  for spelling in respellings(awkward_name) + ["The {awkward_name}"] {
    rows = "{awkward_name},{first},,,,,\n{quoted(spelling)},{second},,,,,"
    expect problems_with("funding.csv", rows).starts_with("4: ")
  }
}

type Agency = arts | science

table Country | cell: Str {
  chile       | "Chile"
  peru        | "Peru"
}

data Support { agency: Agency, country: Country?, is_over: Bool }

test "funding is refused from the first row at which an agency both has and lacks a country" (
  rows: List<Support>,
) {
  var text = ""
  for at, row in rows {
    to = if row.is_over { "1960-01-01" } else { "" }
    text.add("{row.agency.name},{row.country?.cell else ""},,,,,{to}\n")
    own = rows[..at + 1].filter(other => other.agency == row.agency)
    if own.any(other => other.country is none) and own.any(other => other.country is not none) {
      expect problems_with("funding.csv", text).starts_with("{at + 3}: ")
      return
    }

    expect problems_with("funding.csv", text) == ""
  }
}

test "a second spelling of a funder's grant number is refused" {
  expect problems_with("funding.csv", "Fund,Peru,F-88,,,,\nFund,Peru,f-88,,,,")
    == "4: an earlier row spells this grant differently"
}

test "a grant may have several rows, and only its own funder's numbers can clash with it" {
  other = each("X,,F-12-3,B,,,", "X,,F-1-23,,,,", "Y,,f-12-3,,,,")
  expect problems_with("funding.csv", "X,,F-12-3,A,,,\n{other}") == ""
}

// Notes

test "no note loads in two spellings" {
  earlier = "1,note,,{awkward_name},,,\n"
  expect problems_with("footnotes.csv", "{earlier}{earlier}1,note,,d'Alba-Léon Nord,,,") == ""
  for spelling in respellings(awkward_name) + ["The {awkward_name}"] {
    expect problems_with("footnotes.csv", "{earlier}1,note,,{quoted(spelling)},P-2,,")
      == "3: an earlier row spells this note differently"
  }
}

test "no spelling of a note passes for a death, whether or not it applies" {
  scope = each(",,", "P-2,,", "P-1,,1960-01-01")
  for spelling in respellings("Deceased") + ["Deceased", "de ceased", "The deceased"] {
    expect problems_with("footnotes.csv", "1,note,,{quoted(spelling)},{scope}")
      == `2: a note can't be just "Deceased", so use the kind deceased`
  }

  expect problems_with("footnotes.csv", "1,note,,Deceased in May 2020,{scope}") == ""
}

// A note has the words that the institute would give, but for their spelling.
data Aside { is_note: Bool, is_now: Bool, words: Typed }

test "a note is refused just when it respells an affiliation, or else an earlier note" (
  rows: List<Aside>,
) {
  var files = valid_files(), due = List<Int>()
  for at, name in spellings {
    files["institutes.csv"].add("i{at},{quoted(name[0])},Town\n")
  }

  for at, row in rows {
    kind: Kind = if row.is_now { :now_at } else { :also_at }
    if not row.is_note {
      files["footnotes.csv"].add("1,{kind.name},i{row.words.name},,P-2,,\n")
      continue
    }

    article = if row.words.has_article { "the " } else { "" }
    text = "{article}{kind.opening} {row.words.bare()}, Town"
    files["footnotes.csv"].add("1,note,,{quoted(text)},P-2,,\n")

    alike = rows.filter(other => other.is_now == row.is_now and other.words.name == row.words.name)
    right = if alike.all(other => other.is_note) {
      alike[0].words
    } else {
      Typed { name: row.words.name, spelling: 0, has_article: false }
    }

    if row.words != right { due.push(at + 2) }
  }

  expect refused_lines(files) == due
}

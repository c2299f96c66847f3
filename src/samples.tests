// Small records for tests. Ten days qualify, and authorship lasts five days after leaving.
import time
import unicode
import ./decisions { Paper }
import ./footnotes { Footnote }
import ./leads { Lead }
import ./names { Name }
import ./people { Membership, Person }
import ./periods { Day, Period, latest_day }
import ./records { Institute, Records }
import ./rules { Rules }

pub fn short_rules() -> Rules {
  Rules { collaboration: "Test", qualifying_days: 10, grace_days: 5 }
}

pub fn at(institute: Str, first: Day, last: Day = latest_day) -> Membership {
  Membership { institute, role: "physicist", effect: :author, period: Period { first, last } }
}

pub fn member(memberships: [Membership], family: Str = "Roe", id: Str = "1") -> Person {
  Person { id, name: Name { given: "Ann", family }, memberships }
}

pub fn paper_on(day: Day) -> Paper { Paper { id: "P-1", date: time.Date.from_day_number(day) } }

pub fn note(words: Str) -> Footnote { Footnote { kind: :note, words } }

pub fn also_at(institute: Str) -> Footnote {
  Footnote { kind: :also_at, words: "Also at {institute}, Here", institute }
}

// Has the institutes A and B. The leads are those of P-1.
pub fn records_of(
  everyone: [Person],
  footnotes: [(Text, List<Footnote>)] = [],
  deaths: [(Text, Day)] = [],
  leads: [(Text, Lead)] = [],
) -> Records {
  var institutes = Map<Text, Institute>()
  for id in ["A", "B"] { institutes[id] = Institute { name: id, address: "Here" } }
  people = Map.of(everyone, person => (person.id, person))
  var by_paper = Map<Text, Map<Text, Lead>>()
  by_paper["p-1"] = Map.of_pairs(leads)
  Records(
    short_rules(),
    institutes,
    people,
    [],
    Map.of_pairs(footnotes),
    Map.of_pairs(deaths),
    by_paper,
  )
}

// Every way to retype `text` with one change that a reader would overlook.
pub fn respellings(text: Str) -> List<Text> {
  var found: List<Text> = [unicode.upper(text), unicode.nfd(text), text.replace(" ", "")]
  for code in u32(0xa0)..0xfffe {
    char = Char.of(code) else continue
    if char.is_unsafe_to_print() { continue }
    if char.is_space() or unicode.is_default_ignorable(char) {
      found += [text.replace(" ", " {char}"), "{text}{char}"]
    }

    if unicode.category(char) is :dash_punctuation { found.push(text.replace("-", "{char}")) }
  }

  for quote in "‘’‚“”„«»\"`´′ʹʻʼʾʿ＇".chars { found.push(text.replace("'", "{quote}")) }
  found += [text.replace("-", "−"), text.replace("-", " - "), text.replace("a", "ａ")]
  found
}

// It has something for each of those changes.
pub const awkward_name = "d'Alba-Léon Sud"

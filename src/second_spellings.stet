// Refuses a row that respells an institute, a funder or a footnote, which would be listed twice.
// Each type here remembers the spellings that one table has used so far.
import ./footnotes { Footnote, death }
import ./funding { Funder }
import ./record_files { footnotes_file }
import ./records { Institute }
import ./spelling { appearance_key, spelling_key }
import ./tables { BadRow, Tables }

pub type InstituteSpellings { keys: Set<Text> = Set() }

pub fn InstituteSpellings.new() -> InstituteSpellings { InstituteSpellings {} }

pub fn InstituteSpellings.add(edit self, institute: Institute) {
  if not @keys.add(spelling_key("{institute.name}, {institute.address}")) {
    fail BadRow { reason: "another institute has this name and address" }
  }
}

pub type FundingSpellings {
  countries_by_key: Map<Text, Text> = Map(),
  funders_by_key: Map<Text, Funder> = Map(),
  has_country_by_agency: Map<Text, Bool> = Map(),
  grant_numbers_by_key: Map<(Funder, Text), Text> = Map(),
}

pub fn FundingSpellings.new() -> FundingSpellings { FundingSpellings {} }

pub fn FundingSpellings.add(edit self, funder: Funder, grant: Text?) {
  if funder.country is some(country)
      and @countries_by_key.get_or_insert(spelling_key(country), country) != country {
    fail BadRow { reason: "an earlier row spells this country differently" }
  }

  key = spelling_key(funder.agency + (funder.country.map(country => ", {country}") else ""))
  if @funders_by_key.get_or_insert(key, funder) != funder {
    fail BadRow { reason: "an earlier row spells this funder differently" }
  }

  // An agency that has a country in only some of its rows would be thanked with it and without.
  has_country = funder.country is not none
  if @has_country_by_agency.get_or_insert(spelling_key(funder.agency), has_country) != has_country {
    earlier = if has_country { "no country" } else { "a country" }
    fail BadRow { reason: "an earlier row gives this agency {earlier}" }
  }

  if grant is some(number)
      and @grant_numbers_by_key.get_or_insert((funder, appearance_key(number)), number) != number {
    fail BadRow { reason: "an earlier row spells this grant differently" }
  }
}

data Note { words: Text, key: Text, line: Int }

// Notes are compared only when the whole table has been read. The words of an also_at or a now_at
// come from institutes.csv, so they stand even against an earlier note.
pub type NoteSpellings { notes: List<Note> = [] }

pub fn NoteSpellings.new() -> NoteSpellings { NoteSpellings {} }

// Keeps the note for `refuse_respelled`.
pub fn NoteSpellings.add(edit self, words: Str, line: Int) {
  // This would read as a death, but end no membership.
  key = spelling_key(words)
  if key == spelling_key(death.words) {
    fail BadRow { reason: "a note can't be just \"{death.words}\", so use the kind deceased" }
  }

  @notes.push(Note { words, key, line })
}

pub fn NoteSpellings.refuse_respelled(
  self,
  by_person: Map<Text, List<Footnote>>,
  edit tables: Tables,
) {
  affiliations = Set.of(
    by_person.values().flat_map(own => own.filter(one => one.kind != :note).map(one => one.words))
  )
  var words_by_key = Map.of(affiliations.keys(), words => (spelling_key(words), words))
  for note in @notes {
    right = words_by_key.get_or_insert(note.key, note.words)
    if right == note.words { continue }
    tables.refuse(
      footnotes_file,
      note.line,
      if affiliations.has(right) {
        "an also_at or a now_at spells these words differently"
      } else {
        "an earlier row spells this note differently"
      },
    )
  }
}

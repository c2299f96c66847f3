import ./samples { awkward_name, respellings }

fn printed(given: Str, family: Str) -> Text { Name { given, family }.printed() }

test "given names become initials" {
  expect printed("Maria Elena", "de la Cruz") == "M.E. de la Cruz"
  expect printed("Jean-Pierre Marie", "Roux") == "J.-P.M. Roux"
  expect printed("J.-P.M.", "Roux") == "J.-P.M. Roux"
  expect printed("E\u{301}mile", "Roux") == "E\u{301}. Roux"
  expect printed("ʿAlī", "Hassan") == "A. Hassan"
  expect printed("", "Suharyo") == "Suharyo"
}

test "a preferred form is printed as it's written" {
  expect Name { given: "Yi", family: "Wang", printed_as: "Wang Yi" }.printed() == "Wang Yi"
}

test "family names sort letter by letter, whatever their accents, case and punctuation" {
  families: List<Text> = [
    "Åberg", "Adams", "Dean", "de Boer", "Łukasz", "Lund", "Olsen", "O’Neil", "Ørsted", "Tanaka",
    "Þórsson", "Zhang",
  ]
  expect families.reversed().sorted_by(family => Name { family }.sort_key()) == families
}

test "a mark that looks like an apostrophe doesn't move a name" {
  families: List<Text> = ["ʿAbbas", "Abbott", "Zhang"]
  expect families.reversed().sorted_by(family => Name { family }.sort_key()) == families
}

test "a name sorts in one place, however it was typed" {
  for family in respellings(awkward_name) {
    expect Name { family }.sort_key() == Name { family: "Dalbaleonsud" }.sort_key()
  }
}

test "namesakes sort by their initials, and then by their given names" {
  givens: List<Text> = ["", "Aaron", "Alice", "Adam Bob", "Bea"]
  expect givens.reversed().sorted_by(given => Name { given, family: "Smith" }.sort_key()) == givens
}

test "someone can choose where they're sorted" {
  expect Name { family: "van Berg", sorted_as: "Berg" }.sort_key()
    < Name { family: "Cole" }.sort_key()
}

test "initials stay as they are" (given: Text) {
  expect initials(initials(given)) == initials(given)
}

test "preferences add up in the order of their dates, and a new name drops the old one's forms" {
  name = Name { given: "Ann", family: "van Berg" }
  preferences = [
    Preference { from: 30, family: "Cole" },
    Preference { from: 10, sorted_as: "Berg" },
    Preference { from: 20, printed_as: "Ann van Berg" },
  ]
  expect name.preferred_on(preferences, 9) == name
  expect name.preferred_on(preferences, 10) == Name { ..name, sorted_as: "Berg" }
  expect name.preferred_on(preferences, 29)
    == Name { ..name, sorted_as: "Berg", printed_as: "Ann van Berg" }
  expect name.preferred_on(preferences, 30) == Name { given: "Ann", family: "Cole" }
}

import ./author_list { AuthorList }
import ./periods { Day }
import ./samples { also_at, at, member, note, paper_on, records_of }

// People 1 and 2 sign in that order, and 3 doesn't.
fn list_of(footnotes: [(Text, List<Footnote>)], deaths: [(Text, Day)] = []) -> FootnoteList {
  everyone = [
    member([at("A", 1)], "Berg", "2"),
    member([at("A", 1)], "Abel", "1"),
    member([at("A", 45)], "Cole", "3"),
  ]
  records = records_of(everyone, footnotes, deaths)
  authors = AuthorList(records.people, records.rules, paper_on(50)).authors
  FootnoteList(authors, records, paper_on(50))
}

fn FootnoteList.positions(self) -> Text {
  "{["1", "2", "3"].map(id => @of(id).map(mark => mark.at))}"
}

test "footnotes are listed as the sorted authors mention them, once each" {
  list = list_of([("2", [note("A"), note("Z"), note("A")]), ("1", [note("Z")]), ("3", [note("B")])])
  expect list.words == ["Z", "A"] and not list.has_dagger
  expect list.positions() == "[[0], [0, 1], []]"
}

test "one author's new footnotes go by code points" {
  words: List<Text> = ["Z", "a", "É", "ｚ", "𝐀"]
  expect list_of([("1", words.reversed().map(text => note(text)))]).words == words
}

test "the dead share one dagger, which comes last" {
  list = list_of([("2", [note("Led")])], [("1", 50), ("2", 60)])
  expect list.words == ["Led", "Deceased"]
  expect list.is_dagger(1) and not list.is_dagger(0)
  expect list.positions() == "[[1], [0, 1], []]"
  expect list_of([], [("3", 50)]).words.is_empty()
}

test "a note with the words of another kind is the same footnote" {
  twin = note(also_at("B").words)
  list = list_of([("1", each([twin, also_at("B")], [also_at("B"), twin])), ("2", [twin])])
  expect list.of("1") == [Marked { at: 0, footnote: also_at("B") }]
  expect list.of("2") == [Marked { at: 0, footnote: twin }]
}

import ./leads { Lead }
import ./people { Exception }
import ./samples { at, member, paper_on, short_rules }

fn list_of(everyone: [Person]) -> AuthorList { AuthorList(everyone, short_rules(), paper_on(50)) }

test "two people with one name both appear, in the order of their ids" {
  list = list_of([member([at("A", 1)], "Wang", "2"), member([at("A", 1)], "Wang", "1")])
  expect list.authors.map(author => author.id) == ["1", "2"]
}

test "institutes are numbered as the sorted authors mention them" {
  list = list_of([
    member([at("A", 1), at("C", 2)], "Zhou", "1"),
    member([at("C", 1)], "Abel", "2"),
    member([at("B", 1)], "Meyer", "3"),
  ])
  expect list.institutes == ["C", "B", "A"]
  expect "{list.authors.map(author => list.numbers_of(author))}" == "[[1], [2], [1, 3]]"
}

test "an institute whose people don't sign takes no number" {
  list = list_of([
    Person { ..member([at("A", 1)], "Abel", "1"), exceptions: [Exception { action: :opt_out }] },
    member([at("B", 45)], "Baker", "2"),
    member([at("C", 1)], "Cole", "3"),
  ])
  expect list.institutes == ["C"]
  expect list_of([]).institutes.is_empty()
}

test "leads come first by position, without their namesakes, and take the first numbers" {
  everyone = [
    member([at("A", 1)], "Wang", "1"),
    member([at("B", 1)], "Wang", "2"),
    member([at("C", 1)], "Zhou", "3"),
    member([at("D", 1)], "Abel", "4"),
  ]
  leads: Leads =
    Map.of_pairs([("2", Lead { position: 10, line: 2 }), ("3", Lead { position: 9, line: 3 })])
  list = AuthorList(everyone, short_rules(), paper_on(50), leads)
  expect list.authors.map(author => author.id) == ["3", "2", "4", "1"] and list.lead_count == 2
  expect list.institutes == ["C", "B", "D", "A"]
}

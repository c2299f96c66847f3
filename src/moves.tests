import ./samples { at }

fn move(day: Day, from: Str, to: Str, line: Int = 2) -> Move { Move { day, from, to, line } }

test "moves follow one another by date, whatever their order in the file" {
  expect apply([at("A", 1, 50)], [move(30, "B", "A", 2), move(10, "A", "B", 3)])
    == Moved { memberships: [at("A", 1, 9), at("B", 10, 29), at("A", 30, 50)], unmatched: [] }
}

test "a move can be on a membership's first or last day" {
  expect apply([at("A", 1, 9)], [move(1, "A", "B")]).memberships == [at("B", 1, 9)]
  expect apply([at("A", 1, 9)], [move(9, "A", "B")]).memberships == [at("A", 1, 8), at("B", 9, 9)]
}

test "a move leaves second affiliations and later memberships alone" {
  expect apply([at("A", 1, 20), at("C", 1), at("A", 40)], [move(10, "A", "B")]).memberships
    == [at("A", 1, 9), at("B", 10, 20), at("C", 1), at("A", 40)]
}

test "one day's moves happen at once" {
  expect apply([at("A", 1), at("B", 1)], [move(5, "A", "B", 2), move(5, "B", "C", 3)]).memberships
    == [at("A", 1, 4), at("B", 5), at("B", 1, 4), at("C", 5)]
}

test "nobody can leave an institute that they aren't at" {
  wrong = each(move(5, "C", "B", 3), move(30, "B", "C", 3), move(10, "A", "C", 3))
  expect apply([at("A", 1, 20)], [move(10, "A", "B"), wrong]).unmatched == [wrong]
}

import ./author_list { as_author }
import ./periods { Day }
import ./samples { also_at, at, member, note, paper_on, records_of }

// What's due on day 50 to person 1, who signs for institute A.
fn due(footnotes: [Footnote], deaths: [(Text, Day)] = []) -> List<Footnote> {
  records = records_of([member([at("A", 1)])], [("1", footnotes), ("2", [note("Other")])], deaths)
  due_to(as_author(records.people[0], records.rules, paper_on(50)), records, paper_on(50))
}

test "a footnote applies only to its paper and its dates" {
  (paper, is_this_paper) = each<(Text?, Bool)>((none, true), ("p-1", true), ("P-10", false))
  (period, is_in_force) = each(
    (Period { first: 50, last: 50 }, true),
    (Period { last: 49 }, false),
    (Period { first: 51 }, false),
  )
  expect due([Footnote { ..note("Led"), paper, period }]).size == Int(is_this_paper and is_in_force)
}

test "nobody is also at an institute that they sign for" {
  expect due([also_at("A"), also_at("B")]) == [also_at("B")]
}

test "a death is marked even on a paper that's dated before it" {
  expect due([], deaths: [("1", each(49, 50, 51))]) == [death]
  expect due([], deaths: [("2", 49)]).is_empty()
}

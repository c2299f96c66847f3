import ./people { Leave, Membership }
import ./periods { Period }
import ./samples { at, member, paper_on, short_rules }

// This member qualifies on day 10.
fn decision(exceptions: [Exception], day: Day) -> Decision {
  decide(Person { ..member([at("A", 1)]), exceptions }, short_rules(), paper_on(day))
}

fn signs_for(person: Person, day: Day) -> Text {
  affiliations(person, short_rules(), paper_on(day)).join(" ")
}

test "an opt-out beats an exclusion, which beats an inclusion, which beats the rules" {
  include = Exception { action: :include, paper: "P-1" }
  exclude = Exception { action: :exclude }
  expect decision([], 9) == :not_eligible
  expect decision([], 10) == :signs
  expect decision([include], 9) == :signs
  expect decision([exclude, include], each(9, 10)) == :excluded
  expect decision([exclude, Exception { action: :opt_out }, include], each(9, 10)) == :opted_out
}

test "an exception applies only to its paper and its dates" {
  expect decision([Exception { action: :opt_out, paper: "p-1" }], 20) == :opted_out
  expect decision([Exception { action: :opt_out, paper: "P-10" }], 20) == :signs
  dated = Exception { action: :opt_out, period: Period { first: 20, last: 30 } }
  expect decision([dated], each(20, 30)) == :opted_out
  expect decision([dated], each(19, 31)) == :signs
}

test "a member signs once for each current institute, the oldest first" {
  person = member([at("A", 5), at("C", 1), at("B", 1), at("A", 7), at("D", 1, 19), at("E", 21)])
  expect signs_for(person, 20) == "B C A"
}

test "a former member signs for the institutes where they earned it" {
  visit = Membership { ..at("C", 21), effect: :non_author }
  person = member([at("A", 1, 12), at("B", 13, 20), visit])
  expect signs_for(person, 25) == "B"
  expect signs_for(person, 26) == "C"
  expect signs_for(person, 0) == ""
}

test "someone who left while suspended can be included, and signs for where they are now" {
  visit = Membership { ..at("B", 22), effect: :non_author }
  person = Person {
    ..member([at("A", 1, 20), visit]),
    leaves: [Leave { effect: :suspends, period: Period { first: 15, last: 20 } }],
    exceptions: [Exception { action: :include }],
  }

  expect decide(person, short_rules(), paper_on(each(21, 22))) == :signs
  expect signs_for(person, 21) == "A"
  expect signs_for(person, 22) == "B"
}

test "an inclusion can choose the institutes" {
  exceptions = [
    Exception { action: :include, institute: "C" },
    Exception { action: :include, institute: "B" },
    Exception { action: :include, institute: "C" },
    Exception { action: :include, institute: "D", paper: "P-2" },
  ]
  expect signs_for(Person { ..member([at("A", 1)]), exceptions }, 20) == "B C"
}

test "whichever institutes are named, the usual ones keep their order and the rest go by id" {
  person = member([at("C", 1), at("E", 2), at("A", 3), at("B", 1, 5)])
  var named = List<Text>()
  for id in ["E", "D", "C", "B", "A"] {
    if each(false, true) { named.push(id) }
  }

  if named.is_empty() { return }
  exceptions = named.map(institute => Exception { action: :include, institute })
  expect signs_for(Person { ..person, exceptions }, 20)
    == ["C", "E", "A", "B", "D"].filter(id => named.has(id)).join(" ")
}

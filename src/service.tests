import ./people { Leave, Membership }
import ./rules { LeaveEffect }
import ./samples { at, member, short_rules }

fn standing(person: Person, day: Day) -> Standing { standing_on(person, short_rules(), day) }

fn on_leave(effect: LeaveEffect, first: Day, last: Day) -> Person {
  Person { ..member([at("A", 1)]), leaves: [Leave { effect, period: Period { first, last } }] }
}

// This member qualifies on day 10, and leaves after day 20.
fn leaver(effect: LeaveEffect, first: Day, last: Day, later: [Membership] = []) -> Person {
  Person { ..on_leave(effect, first, last), memberships: [at("A", 1, 20)] + later }
}

test "each standing begins on its exact day" {
  person = member([at("A", 1, 20)])
  expect standing(person, 0) == :no_service
  expect standing(person, each(1, 9)) == :unqualified
  expect standing(person, each(10, 20)) == :member
  expect standing(person, each(21, 25)) == :in_grace
  expect standing(person, each(26, periods.latest_day)) == :lapsed
}

test "two memberships at once qualify nobody sooner" {
  person = member([at("A", 1), at("B", 1)])
  expect standing(person, 9) == :unqualified
  expect standing(person, 10) == :member
}

test "days of grace don't count toward qualifying" {
  expect standing(member([at("A", 1, 9)]), 12) == :unqualified
}

test "a role that isn't an author's earns and keeps nothing" {
  visit = Membership { ..at("A", 1), effect: :non_author }
  expect standing(member([visit]), 50) == :no_service
  expect standing(member([visit, at("A", 1, 20)]), 50) == :lapsed
}

test "a leave counts, pauses or suspends" {
  expect standing(on_leave(:counts, 3, 12), 10) == :member
  expect standing(on_leave(each(:pauses, :suspends), 3, 4), 11) == :unqualified
  expect standing(on_leave(each(:pauses, :suspends), 3, 4), 12) == :member
  expect standing(on_leave(:pauses, 20, 30), 30) == :member
  expect standing(on_leave(:suspends, 20, 30), each(20, 30)) == :suspended
  expect standing(on_leave(:suspends, 20, 30), each(19, 31)) == :member
}

test "someone who leaves while suspended has no grace period" {
  expect standing(leaver(:suspends, each(15, 20), 20), each(21, 25)) == :left_suspended
  expect standing(leaver(:suspends, 15, 22), 23) == :left_suspended

  visit = Membership { ..at("A", 21), effect: :non_author }
  expect standing(leaver(:suspends, 15, 20, later: [visit]), 21) == :left_suspended
}

test "any other reason for not signing comes before having left while suspended" {
  expect standing(leaver(:suspends, 15, 22), each(20, 22)) == :suspended
  expect standing(leaver(:suspends, 5, 20), 21) == :unqualified
  expect standing(leaver(:suspends, 15, 20), 26) == :lapsed
}

test "only a suspension on the last day in an author's role takes the grace period away" {
  expect standing(leaver(:suspends, 15, 19), each(21, 25)) == :in_grace
  expect standing(leaver(each(:counts, :pauses), 15, 20), each(21, 25)) == :in_grace
  expect standing(leaver(:suspends, 21, 22), each(21, 22)) == :suspended
  expect standing(leaver(:suspends, 21, 22), each(23, 25)) == :in_grace
}

test "someone who left while suspended can rejoin, and earn a grace period" {
  person = leaver(:suspends, 15, 20, later: [at("B", 28, 29)])
  expect standing(person, 25) == :left_suspended
  expect standing(person, 28) == :member
  expect standing(person, each(30, 34)) == :in_grace
  expect standing_on(person, Rules { ..short_rules(), restart_after_days: 7 }, 28) == :member
  expect standing_on(person, Rules { ..short_rules(), restart_after_days: 6 }, 28) == :unqualified
}

test "service starts again after a long absence, if the rules say so" {
  strict = Rules { ..short_rules(), restart_after_days: 7 }
  expect standing_on(member([at("A", 1, 20), at("A", 28)]), strict, 28) == :member
  expect standing_on(member([at("A", 1, 20), at("A", 29)]), strict, 37) == :unqualified
  expect standing_on(member([at("A", 1, 20), at("A", 29)]), strict, 38) == :member
  expect standing(member([at("A", 1, 20), at("A", 9000)]), 9000) == :member
}

type Small = Int where 0 <= it <= 30

// These people have no leaves. A membership that ends during a suspension can cost a grace period.
test "one more membership never costs anyone their authorship" (
  held: List<(Small, Small)>,
  added: (Small, Small),
) {
  strict = Rules { ..short_rules(), restart_after_days: 5 }
  memberships = held.map(((first, length)) => at("A", first, first + length / 2))
  more = memberships + [at("B", added.0, added.0 + added.1)]
  for day in 0..60 {
    if standing_on(member(memberships), strict, day).is_eligible {
      expect standing_on(member(more), strict, day).is_eligible
    }
  }
}

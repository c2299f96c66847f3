// Small records for tests. Ten days qualify, and authorship lasts five days after leaving.
import time
import ./decisions { Paper }
import ./names { Name }
import ./people { Membership, Person }
import ./periods { Day, Period, latest_day }
import ./rules { Rules }

pub fn short_rules() -> Rules {
  Rules { collaboration: "Test", qualifying_days: 10, grace_days: 5 }
}

pub fn at(institute: Str, first: Day, last: Day = latest_day) -> Membership {
  Membership { institute, role: "physicist", effect: :author, period: Period { first, last } }
}

pub fn member(memberships: [Membership], family: Str = "Roe", id: Str = "1") -> Person {
  Person { id, name: Name { given: "Ann", family }, memberships }
}

pub fn paper_on(day: Day) -> Paper { Paper { id: "P-1", date: time.Date.from_day_number(day) } }

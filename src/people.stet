// All that the secretary has recorded about one person.
import ./names { Name, Preference }
import ./periods { Day, Period }
import ./rules { LeaveEffect, RoleEffect }

pub data Person {
  id: Text,
  name: Name,
  orcid: Text? = none,
  preferences: List<Preference> = [],
  memberships: List<Membership> = [],
  leaves: List<Leave> = [],
  exceptions: List<Exception> = [],
}

pub fn Person.name_on(self, day: Day) -> Name { @name.preferred_on(@preferences, day) }

// Ends on `death` each membership that would run longer. None may begin after it.
pub fn Person.ended_on(take self, death: Day) -> Person {
  claim identical(result, Person { ..old self, memberships: result.memberships })
  claim result.memberships.size == (old self).memberships.size
  claim every at, held in result.memberships { is_cut_at(held, (old self).memberships[at], death) }

  memberships = @memberships.map(held => {
    Membership { ..held, period: Period { ..held.period, last: min(held.period.last, death) } }
  })

  Person { ..self, memberships }
}

// The day itself is still served.
spec fn is_cut_at(cut: Membership, whole: Membership, death: Day) -> Bool {
  cut == Membership { ..whole, period: cut.period }
    and cut.period.first == whole.period.first
    and cut.period.last == if whole.period.last > death { death } else { whole.period.last }
}

pub data Membership { institute: Text, role: Text, effect: RoleEffect, period: Period }
pub data Leave { effect: LeaveEffect, period: Period }

pub spec fn belongs_to(memberships: [Membership], institute: Text, day: Int) -> Bool {
  any held in memberships {
    held.institute == institute and held.period.first <= day <= held.period.last
  }
}

pub type Action = include | exclude | opt_out

// Applies to the papers dated in `period`, or to just one of them. An opt-out that names a paper
// applies to it whatever its period.
pub data Exception {
  action: Action,
  paper: Text? = none,
  period: Period = Period {},
  institute: Text? = none,  // the one that an included person signs for
}

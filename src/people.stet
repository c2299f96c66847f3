// All that the secretary has recorded about one person.
import ./names { Name, Preference }
import ./periods { Day, Period }
import ./rules { LeaveEffect, RoleEffect }

pub data Person {
  id: Text,
  name: Name,
  orcid: Text? = none,
  preferences: List<Preference> = [],
  memberships: List<Membership> = [],
  leaves: List<Leave> = [],
  exceptions: List<Exception> = [],
}

pub fn Person.name_on(self, day: Day) -> Name { @name.preferred_on(@preferences, day) }

pub data Membership { institute: Text, role: Text, effect: RoleEffect, period: Period }
pub data Leave { effect: LeaveEffect, period: Period }

pub spec fn belongs_to(memberships: [Membership], institute: Text, day: Int) -> Bool {
  any held in memberships {
    held.institute == institute and held.period.first <= day <= held.period.last
  }
}

pub type Action = include | exclude | opt_out

// Applies to the papers dated in `period`, or to just one of them. An opt-out that names a paper
// applies to it whatever its period.
pub data Exception {
  action: Action,
  paper: Text? = none,
  period: Period = Period {},
  institute: Text? = none,  // the one that an included person signs for
}

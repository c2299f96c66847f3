// All that the secretary has recorded about one person.
import ./names { Name }
import ./periods { Period }
import ./rules { LeaveEffect, RoleEffect }

pub data Person { name: Name, memberships: List<Membership> = [], leaves: List<Leave> = [] }

pub data Membership { institute: Text, role: Text, effect: RoleEffect, period: Period }
pub data Leave { effect: LeaveEffect, period: Period }

// The collaboration's rules for earning and keeping authorship, as rules.json gives them.
import json { Json }
import ./tables { Words }

pub type Days = Int where it >= 0

// If service could restart within the grace period, an author could lose their place by coming
// back.
pub data Rules {
  collaboration: Words,
  qualifying_days: Days,
  grace_days: Days,
  restart_after_days: Days? = none,
  roles: Map<Text, RoleEffect> = Map(),
  leaves: Map<Text, LeaveEffect> = Map(),
}
  where (restart_after_days else grace_days) >= grace_days,
    "restart_after_days can't be less than grace_days"

pub Rules is Json

pub type RoleEffect = author | non_author

pub table LeaveEffect | earns_days: Bool | keeps_authorship: Bool {
  counts              | true             | true
  pauses              | false            | true
  suspends            | false            | false
}

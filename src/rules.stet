// The collaboration's rules for earning and keeping authorship, as rules.json gives them.
import json { Json }

pub type Days = Int where it >= 0

pub data Rules {
  collaboration: Text,
  qualifying_days: Days,
  grace_days: Days,
  restart_after_days: Days? = none,
  roles: Map<Text, RoleEffect> = Map(),
  leaves: Map<Text, LeaveEffect> = Map(),
}
  where not collaboration.is_blank(), "collaboration can't be blank",
    // Otherwise an author who had left could lose their place by coming back.
    (restart_after_days else grace_days) >= grace_days,
    "restart_after_days can't be less than grace_days"

pub Rules is Json

pub type RoleEffect = author | non_author

pub table LeaveEffect | earns_days: Bool | keeps_authorship: Bool {
  counts              | true             | true
  pauses              | false            | true
  suspends            | false            | false
}

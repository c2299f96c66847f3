// Whether someone's memberships and leaves have earned them authorship, and whether they keep it.
import ./people { Person }
import ./periods { Day, Period }
import ./rules { Rules }

// `window` is the time that was looked at. It ends on the last day in an author's role.
pub data Service { window: Period, days: Int }

pub table Standing | is_eligible: Bool {
  no_service       | false
  lapsed           | false
  unqualified      | false
  suspended        | false
  left_suspended   | false
  in_grace         | true
  member           | true
}

// Returns none for someone who hasn't held an author's role by `day`.
pub fn service_on(person: Person, rules: Rules, day: Day) -> Service? {
  claim periods.is_last_covered(result?.window.last, author_periods(person), day)
  claim if result is some(service) {
    service.days
      == periods.count_by_calendar(service.window, author_periods(person), pauses(person))
  }

  claim if result is some(service) {
    if rules.restart_after_days is some(gap) {
      periods.is_stretch_start(
        service.window.first,
        author_periods(person),
        service.window.last,
        gap,
      )
    } else {
      service.window.first == periods.earliest_day
    }
  }

  served = author_periods(person)
  last = try periods.last_covered(served, day)
  first = match rules.restart_after_days {
    some(gap) => periods.stretch_start(served, last, gap)
    none => periods.earliest_day
  }

  window = Period { first, last }
  Service { window, days: periods.count_days(window, served, pauses(person)) }
}

pub fn standing_on(person: Person, rules: Rules, day: Day) -> Standing {
  claim result.is_eligible
    == (service_on(person, rules, day) is some(earned)
      and earned.days >= rules.qualifying_days
      and day <= earned.window.last + rules.grace_days
      and every leave in person.leaves {
        leave.effect != :suspends
          or not (leave.period.has(day) or leave.period.has(earned.window.last))
      })

  // Nobody signs a paper from before they joined, or from long after they left.
  claim if result.is_eligible {
    any membership in person.memberships {
      membership.effect == :author
        and membership.period.first <= day <= membership.period.last + rules.grace_days
    }
  }

  service = service_on(person, rules, day) else return :no_service
  days_away = day - service.window.last
  if days_away > rules.grace_days { return :lapsed }
  if service.days < rules.qualifying_days { return :unqualified }
  if is_suspended(person, day) { return :suspended }
  if is_suspended(person, service.window.last) { return :left_suspended }

  if days_away > 0 { :in_grace } else { :member }
}

// Whoever wasn't admitted on their last day in an author's role, for any reason, isn't admitted
// until they hold one again.
pub proof fn leaving_makes_no_author(person: Person, rules: Rules, last: Day, day: Day) {
  require periods.is_last_covered(last, author_periods(person), day)
  require not standing_on(person, rules, last).is_eligible
  claim not standing_on(person, rules, day).is_eligible
}

fn is_suspended(person: Person, day: Day) -> Bool {
  person.leaves.any(leave => leave.period.has(day) and not leave.effect.keeps_authorship)
}

fn author_periods(person: Person) -> List<Period> {
  claim every day: Int {
    periods.is_covered(result, day) == any membership in person.memberships {
      membership.effect == :author and membership.period.first <= day <= membership.period.last
    }
  }

  person.memberships
    .filter(membership => membership.effect == :author)
    .map(membership => membership.period)
}

fn pauses(person: Person) -> List<Period> {
  claim every day: Int {
    periods.is_covered(result, day) == any leave in person.leaves {
      leave.effect != :counts and leave.period.first <= day <= leave.period.last
    }
  }

  person.leaves.filter(leave => not leave.effect.earns_days).map(leave => leave.period)
}

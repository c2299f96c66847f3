// Whether one person signs a paper once exceptions are applied, and for which institutes.
import time
import ./people { Action, Exception, Person, belongs_to }
import ./periods { Day, Period }
import ./rules { Rules }
import ./service

pub data Paper { id: Text, date: time.Date }

pub fn Paper.day(self) -> Day { @date.day_number() }

// `named` is the paper's cell in a row, which is none if the row is for all papers.
pub fn Paper.is_named_by(self, named: Text?) -> Bool {
  named is some(id) and id.equals_no_case_ascii(@id)
}

// Whether a row is for this paper or for all, and its dates include the paper's.
pub fn Paper.is_in_scope(self, named: Text?, period: Period) -> Bool {
  period.has(@day()) and (named is none or @is_named_by(named))
}

pub type Decision = signs | opted_out | excluded | not_eligible

pub fn decide(person: Person, rules: Rules, paper: Paper) -> Decision {
  claim (result == :signs) == should_sign(person, rules, paper)

  // If exceptions disagree, the strongest is given as the reason.
  claim (result == :opted_out) == is_subject_to(person, paper, :opt_out)
  claim (result == :excluded)
    == (is_subject_to(person, paper, :exclude) and not is_subject_to(person, paper, :opt_out))

  // Nothing puts someone on a paper from a time when they refused to sign any.
  claim every exception in person.exceptions {
    if exception.action == :opt_out
        and exception.paper is none
        and exception.period.first <= paper.date.day_number() <= exception.period.last {
      result != :signs
    }
  }

  // Nothing puts someone on a paper that they refused by name, whatever the dates.
  claim every exception in person.exceptions {
    if exception.action == :opt_out
        and exception.paper is some(id)
        and id.lower_ascii() == paper.id.lower_ascii() {
      result != :signs
    }
  }

  // Exceptions for other papers neither cost someone their place nor give them one.
  claim if (every exception in person.exceptions {
    exception.paper is some(id) and id.lower_ascii() != paper.id.lower_ascii()
  }) {
    (result == :signs) == service.standing_on(person, rules, paper.date.day_number()).is_eligible
  }

  if has_exception(person, paper, :opt_out) { return :opted_out }
  if has_exception(person, paper, :exclude) { return :excluded }
  if has_exception(person, paper, :include) { return :signs }
  if service.standing_on(person, rules, paper.day()).is_eligible { :signs } else { :not_eligible }
}

pub spec fn should_sign(person: Person, rules: Rules, paper: Paper) -> Bool {
  opaque
  (service.standing_on(person, rules, paper.date.day_number()).is_eligible
      or is_subject_to(person, paper, :include))
    and not is_subject_to(person, paper, :exclude)
    and not is_subject_to(person, paper, :opt_out)
}

pub spec fn is_subject_to(person: Person, paper: Paper, action: Action) -> Bool {
  any exception in person.exceptions { exception.action == action and covers(exception, paper) }
}

// This shares no helper with `applies`, so that one slip can't change both.
pub spec fn covers(exception: Exception, paper: Paper) -> Bool {
  is_in_force = exception.period.first <= paper.date.day_number() <= exception.period.last
  id = exception.paper else return is_in_force
  id.lower_ascii() == paper.id.lower_ascii() and (is_in_force or exception.action == :opt_out)
}

pub fn applies(exception: Exception, paper: Paper) -> Bool {
  claim result == covers(exception, paper)

  if exception.action == :opt_out and paper.is_named_by(exception.paper) { return true }
  paper.is_in_scope(exception.paper, exception.period)
}

fn has_exception(person: Person, paper: Paper, action: Action) -> Bool {
  person.exceptions.any(exception => exception.action == action and applies(exception, paper))
}

// The ids of the institutes that someone signs for, or would if they were an author. The order
// doesn't depend on that of the secretary's rows, since it decides how institutes are numbered.
pub fn affiliations(person: Person, rules: Rules, paper: Paper) -> List<Text> {
  claim every id: Text { result.has(id) == should_sign_for(person, rules, paper, id) }
  claim result.all_distinct(id => id)

  // Those that they'd sign for anyway come first, in their usual order, and the rest follow by id.
  spec usual = home_institutes(person, rules, paper).filter(id => result.has(id))
  claim usual.size <= result.size and result[..usual.size] == usual
  claim result[usual.size..].is_sorted()

  // No institute gets the credit for someone who hadn't joined it, unless an inclusion says so.
  claim every id in result {
    (any held in person.memberships {
      held.institute == id and held.period.first <= paper.date.day_number()
    })
      or any exception in person.exceptions {
        exception.action == :include and exception.institute == id
      }
  }

  // Whoever the rules admit has an institute to sign for.
  claim if service.standing_on(person, rules, paper.date.day_number()).is_eligible {
    not result.is_empty()
  }

  named = person.exceptions
    .filter(exception => exception.action == :include and applies(exception, paper))
    .filter_map(exception => exception.institute)
  homes = home_institutes(person, rules, paper)
  if not named.is_empty() { return homes_first(named, homes) }

  homes
}

fn homes_first(named: [Text], homes: [Text]) -> List<Text> {
  claim every id: Text { result.has(id) == named.has(id) }
  claim result.is_empty() == named.is_empty()
  claim if homes.all_distinct(id => id) { result.all_distinct(id => id) }
  spec usual = homes.filter(id => result.has(id))
  claim usual.size <= result.size and result[..usual.size] == usual
  claim result[usual.size..].is_sorted()

  others = Set.of(named.filter(id => not homes.has(id))).keys().sorted()
  homes.filter(id => named.has(id)) + others
}

// Where someone would sign if no inclusion named an institute.
pub fn home_institutes(person: Person, rules: Rules, paper: Paper) -> List<Text> {
  claim every id: Text { result.has(id) == is_home(person, rules, paper, id) }
  claim result.all_distinct(id => id)
  claim if service.standing_on(person, rules, paper.date.day_number()).is_eligible {
    not result.is_empty()
  }

  day = affiliation_day(person, rules, paper) else return []
  prove every id: Text {
    is_home(person, rules, paper, id) == belongs_to(person.memberships, id, day)
  }

  institutes_on(person, day)
}

// The oldest membership comes first.
fn institutes_on(person: Person, day: Day) -> List<Text> {
  claim every id: Text { result.has(id) == belongs_to(person.memberships, id, day) }
  claim result.all_distinct(id => id)

  held = person.memberships
    .filter(membership => membership.period.has(day))
    .sorted_by(membership => (membership.period.first, membership.institute))
  Set.of(held.map(membership => membership.institute)).keys()
}

pub spec fn should_sign_for(person: Person, rules: Rules, paper: Paper, id: Text) -> Bool {
  opaque
  if (any exception in person.exceptions { chooses_institute(exception, paper) }) {
    return any exception in person.exceptions {
      chooses_institute(exception, paper) and exception.institute == id
    }
  }

  is_home(person, rules, paper, id)
}

pub spec fn is_home(person: Person, rules: Rules, paper: Paper, id: Text) -> Bool {
  any day: Day {
    is_affiliation_day(day, person, rules, paper) and any held in person.memberships {
      held.institute == id and held.period.first <= day <= held.period.last
    }
  }
}

spec fn chooses_institute(exception: Exception, paper: Paper) -> Bool {
  exception.action == :include and exception.institute is not none and covers(exception, paper)
}

// It's someone's latest day up to the paper's date: in an author's role if the rules admit them,
// and otherwise in any role.
spec fn is_affiliation_day(day: Day, person: Person, rules: Rules, paper: Paper) -> Bool {
  today = paper.date.day_number()
  is_latest(day, person, today, service.standing_on(person, rules, today).is_eligible)
}

spec fn is_latest(day: Day, person: Person, today: Day, must_be_authors: Bool) -> Bool {
  opaque
  day <= today
    and holds_role(person, day, must_be_authors)
    and every later in day + 1..today + 1 { not holds_role(person, later, must_be_authors) }
}

spec fn holds_role(person: Person, day: Int, must_be_authors: Bool) -> Bool {
  any held in person.memberships {
    (held.effect == :author or not must_be_authors) and held.period.first <= day <= held.period.last
  }
}

// Someone in their grace period signs for the institutes where they earned it, even if they have
// another role elsewhere by now.
fn affiliation_day(person: Person, rules: Rules, paper: Paper) -> Day? {
  claim every day: Day {
    (result == day) == is_affiliation_day(day, person, rules, paper)
  }

  claim if service.standing_on(person, rules, paper.date.day_number()).is_eligible {
    result is not none
  }

  if service.standing_on(person, rules, paper.day()) == :in_grace {
    return last_day_served(person, rules, paper.day())
  }

  // For a serving member it's the paper's date, whichever roles are counted.
  prove if service.standing_on(person, rules, paper.day()).is_eligible {
    is_latest(paper.day(), person, paper.day(), true)
      and is_latest(paper.day(), person, paper.day(), false)
  }

  last_day_in_any_role(person, paper.day())
}

fn last_day_served(person: Person, rules: Rules, today: Day) -> Day? {
  claim every day: Day { (result == day) == is_latest(day, person, today, true) }

  last = service.service_on(person, rules, today)?.window.last
  prove if last is some(day) { is_latest(day, person, today, true) }
  last
}

fn last_day_in_any_role(person: Person, today: Day) -> Day? {
  claim every day: Day { (result == day) == is_latest(day, person, today, false) }

  held = person.memberships.map(membership => membership.period)
  prove every day: Int {
    periods.is_covered(held, day) == holds_role(person, day, false)
  }

  periods.last_covered(held, today)
}

// Whether one person signs a paper once exceptions are applied, and for which institutes.
import time
import ./people { Action, Exception, Person }
import ./periods { Day, Period }
import ./rules { Rules }
import ./service

pub data Paper { id: Text, date: time.Date }

pub fn Paper.day(self) -> Day { @date.day_number() }

pub type Decision = signs | opted_out | excluded | not_eligible

pub fn decide(person: Person, rules: Rules, paper: Paper) -> Decision {
  claim (result == :signs) == should_sign(person, rules, paper)

  // If exceptions disagree, the strongest is given as the reason.
  claim (result == :opted_out) == is_subject_to(person, paper, :opt_out)
  claim (result == :excluded)
    == (is_subject_to(person, paper, :exclude) and not is_subject_to(person, paper, :opt_out))

  // Nothing puts someone on a paper from a time when they refused to sign any.
  claim every exception in person.exceptions {
    if exception.action == :opt_out
        and exception.paper is none
        and exception.period.first <= paper.date.day_number() <= exception.period.last {
      result != :signs
    }
  }

  // Nothing puts someone on a paper that they refused by name, whatever its date.
  claim every exception in person.exceptions {
    if exception.action == :opt_out
        and exception.paper == paper.id
        and exception.period == Period {} {
      result != :signs
    }
  }

  // Exceptions for other papers neither cost someone their place nor give them one.
  claim if (every exception in person.exceptions {
    exception.paper is some(id) and id.lower_ascii() != paper.id.lower_ascii()
  }) {
    (result == :signs) == service.standing_on(person, rules, paper.date.day_number()).is_eligible
  }

  if has_exception(person, paper, :opt_out) { return :opted_out }
  if has_exception(person, paper, :exclude) { return :excluded }
  if has_exception(person, paper, :include) { return :signs }
  if service.standing_on(person, rules, paper.day()).is_eligible { :signs } else { :not_eligible }
}

pub spec fn should_sign(person: Person, rules: Rules, paper: Paper) -> Bool {
  (service.standing_on(person, rules, paper.date.day_number()).is_eligible
      or is_subject_to(person, paper, :include))
    and not is_subject_to(person, paper, :exclude)
    and not is_subject_to(person, paper, :opt_out)
}

pub spec fn is_subject_to(person: Person, paper: Paper, action: Action) -> Bool {
  any exception in person.exceptions { exception.action == action and covers(exception, paper) }
}

// This shares no helper with `applies`, so that one slip can't change both.
pub spec fn covers(exception: Exception, paper: Paper) -> Bool {
  exception.period.first <= paper.date.day_number() <= exception.period.last
    and if exception.paper is some(id) { id.lower_ascii() == paper.id.lower_ascii() } else { true }
}

pub fn applies(exception: Exception, paper: Paper) -> Bool {
  claim result == covers(exception, paper)

  exception.period.has(paper.day()) and (exception.paper is none or names_paper(exception, paper))
}

pub fn names_paper(exception: Exception, paper: Paper) -> Bool {
  exception.paper is some(id) and id.equals_no_case_ascii(paper.id)
}

fn has_exception(person: Person, paper: Paper, action: Action) -> Bool {
  person.exceptions.any(exception => exception.action == action and applies(exception, paper))
}

// The ids of the institutes that someone signs for, or would if they were an author. The order
// doesn't depend on that of the secretary's rows, since it decides how institutes are numbered.
pub fn affiliations(person: Person, rules: Rules, paper: Paper) -> List<Text> {
  named = person.exceptions
    .filter(exception => exception.action == :include and applies(exception, paper))
    .filter_map(exception => exception.institute)
  if not named.is_empty() { return Set.of(named.sorted()).keys() }

  day = affiliation_day(person, rules, paper) else return []
  held = person.memberships
    .filter(membership => membership.period.has(day))
    .sorted_by(membership => (membership.period.first, membership.institute))
  Set.of(held.map(membership => membership.institute)).keys()
}

// Someone in their grace period signs for the institutes where they earned it, even if they have
// another role elsewhere by now.
fn affiliation_day(person: Person, rules: Rules, paper: Paper) -> Day? {
  if service.standing_on(person, rules, paper.day()) == :in_grace {
    return service.service_on(person, rules, paper.day())?.window.last
  }

  periods.last_covered(person.memberships.map(membership => membership.period), paper.day())
}

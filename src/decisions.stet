// Whether one person signs a paper once exceptions are applied, and for which institutes.
import time
import ./people { Action, Exception, Person }
import ./periods { Day }
import ./rules { Rules }
import ./service

pub data Paper { id: Text, date: time.Date }

pub fn Paper.day(self) -> Day { @date.day_number() }

pub type Decision = signs | opted_out | excluded | not_eligible

pub fn decide(person: Person, rules: Rules, paper: Paper) -> Decision {
  claim (result == :signs)
    == ((service.standing_on(person, rules, paper.day()).is_eligible
        or has_exception(person, paper, :include))
      and not has_exception(person, paper, :exclude)
      and not has_exception(person, paper, :opt_out))

  // Nothing puts someone on a paper from a time when they refused to sign any.
  claim every exception in person.exceptions {
    if exception.action == :opt_out
        and exception.paper is none
        and exception.period.has(paper.day()) {
      result != :signs
    }
  }

  if has_exception(person, paper, :opt_out) { return :opted_out }
  if has_exception(person, paper, :exclude) { return :excluded }
  if has_exception(person, paper, :include) { return :signs }
  if service.standing_on(person, rules, paper.day()).is_eligible { :signs } else { :not_eligible }
}

pub fn applies(exception: Exception, paper: Paper) -> Bool {
  exception.period.has(paper.day()) and (exception.paper is none or names_paper(exception, paper))
}

pub fn names_paper(exception: Exception, paper: Paper) -> Bool {
  exception.paper is some(id) and id.equals_no_case_ascii(paper.id)
}

fn has_exception(person: Person, paper: Paper, action: Action) -> Bool {
  person.exceptions.any(exception => exception.action == action and applies(exception, paper))
}

// The ids of the institutes that someone signs for, or would if they were an author. The order
// doesn't depend on that of the secretary's rows, since it decides how institutes are numbered.
pub fn affiliations(person: Person, rules: Rules, paper: Paper) -> List<Text> {
  named = person.exceptions
    .filter(exception => exception.action == :include and applies(exception, paper))
    .filter_map(exception => exception.institute)
  if not named.is_empty() { return Set.of(named.sorted()).keys() }

  day = affiliation_day(person, rules, paper) else return []
  held = person.memberships
    .filter(membership => membership.period.has(day))
    .sorted_by(membership => (membership.period.first, membership.institute))
  Set.of(held.map(membership => membership.institute)).keys()
}

// Someone in their grace period signs for the institutes where they earned it, even if they have
// another role elsewhere by now.
fn affiliation_day(person: Person, rules: Rules, paper: Paper) -> Day? {
  if service.standing_on(person, rules, paper.day()) == :in_grace {
    return service.service_on(person, rules, paper.day())?.window.last
  }

  periods.last_covered(person.memberships.map(membership => membership.period), paper.day())
}

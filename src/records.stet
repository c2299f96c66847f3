// Everything that the secretary supplies, once it has been checked.
import ./decisions { Paper }
import ./footnotes { Footnote }
import ./funding { Grant }
import ./leads { Leads }
import ./people { Person }
import ./periods { Day }
import ./rules { Rules }
import ./service

pub data Institute { name: Text, address: Text }

pub type Records {
  pub readonly rules: Rules,
  pub readonly institutes: Map<Text, Institute>,
  pub readonly people: List<Person>,
  pub readonly grants: List<Grant>,
  pub readonly footnotes: Map<Text, List<Footnote>>,  // by person, and without the deaths
  pub readonly deaths: Map<Text, Day>,
  pub readonly leads: Map<Text, Leads>,  // by the paper's id in lower case
}
  claim @people.all_distinct(person => person.id)
  claim every person in @people { is_placed_in(person, @institutes) }
  claim every person in @people {
    if @deaths.get(person.id) is some(death) {
      every held in person.memberships { held.period.last <= death }
    }
  }

pub fn Records.new(
  take rules: Rules,
  take institutes: Map<Text, Institute>,
  take people: Map<Text, Person>,
  take grants: List<Grant>,
  take footnotes: Map<Text, List<Footnote>> = Map(),
  take deaths: Map<Text, Day> = Map(),
  take leads: Map<Text, Leads> = Map(),
) -> Records {
  proved require every id, person in people { person.id == id and is_placed_in(person, institutes) }
  claim identical(result.rules, rules) and identical(result.institutes, institutes)
  claim result.people.size == people.size and result.grants == grants
  claim every at, person in people.values() {
    result.people[at]
      == if deaths.get(person.id) is some(death) { person.ended_on(death) } else { person }
  }

  claim identical(result.footnotes, footnotes) and identical(result.deaths, deaths)
  claim identical(result.leads, leads)

  var everyone = people.values()
  for edit person in everyone {
    if deaths.get(person.id) is some(death) { person = person.ended_on(death) }
  }

  Records { rules, institutes, people: everyone, grants, footnotes, deaths, leads }
}

pub fn Records.leads_of(self, paper: Paper) -> Leads {
  claim every person: Text {
    result.get(person) == @leads.get(paper.id.lower_ascii())?.get(person)
  }

  @leads.get(paper.id.lower_ascii()) else Map()
}

// Whatever the paper's date, the days that are counted as someone's service end by their death.
pub proof fn no_service_after_death(records: Records, person: Person, death: Day, day: Day) {
  require records.people.has(person), records.deaths.get(person.id) == death
  claim if service.service_on(person, records.rules, day) is some(earned) {
    earned.window.last <= death and earned.days <= death - earned.window.first + 1
  }
}

// Every institute that this person could sign for has a name, an address and a sheet.
pub spec fn is_placed_in(person: Person, institutes: Map<Text, Institute>) -> Bool {
  (every held in person.memberships { institutes.has(held.institute) })
    and every exception in person.exceptions {
      if exception.institute is some(id) { institutes.has(id) }
    }
}

pub fn Records.institute(self, id: Str) -> read Institute {
  @institutes.get(id) else panic("loading checks every institute's id")
}

// Everything that the secretary supplies, once it has been checked.
import ./footnotes { Footnote }
import ./funding { Grant }
import ./people { Person }
import ./periods { Day }
import ./rules { Rules }

pub data Institute { name: Text, address: Text }

pub type Records {
  pub readonly rules: Rules,
  pub readonly institutes: Map<Text, Institute>,
  pub readonly people: List<Person>,
  pub readonly grants: List<Grant>,
  pub readonly footnotes: Map<Text, List<Footnote>>,  // by person, and without the deaths
  pub readonly deaths: Map<Text, Day>,
}
  claim @people.all_distinct(person => person.id)
  claim every person in @people { is_placed_in(person, @institutes) }

pub fn Records.new(
  take rules: Rules,
  take institutes: Map<Text, Institute>,
  take people: Map<Text, Person>,
  take grants: List<Grant>,
  take footnotes: Map<Text, List<Footnote>> = Map(),
  take deaths: Map<Text, Day> = Map(),
) -> Records {
  proved require every id, person in people { person.id == id and is_placed_in(person, institutes) }
  claim identical(result.rules, rules) and identical(result.institutes, institutes)
  claim result.people == people.values() and result.grants == grants
  claim identical(result.footnotes, footnotes) and identical(result.deaths, deaths)

  Records { rules, institutes, people: people.values(), grants, footnotes, deaths }
}

// Every institute that this person could sign for has a name, an address and a sheet.
pub spec fn is_placed_in(person: Person, institutes: Map<Text, Institute>) -> Bool {
  (every held in person.memberships { institutes.has(held.institute) })
    and every exception in person.exceptions {
      if exception.institute is some(id) { institutes.has(id) }
    }
}

pub fn Records.institute(self, id: Str) -> read Institute {
  @institutes.get(id) else panic("loading checks every institute's id")
}

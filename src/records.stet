// Everything that the secretary supplies, once it has been checked.
import ./funding { Grant }
import ./people { Person }
import ./rules { Rules }

pub data Institute { name: Text, address: Text }

pub data Records {
  rules: Rules,
  institutes: Map<Text, Institute>,
  people: List<Person>,
  grants: List<Grant>,
}

pub fn Records.institute(self, id: Str) -> read Institute {
  @institutes.get(id) else panic("loading checks every institute's id")
}

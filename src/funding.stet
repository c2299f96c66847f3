// Which funders a paper thanks.
import ./author_list { Author }
import ./names { alphabetized }
import ./periods { Day, Period }

pub data Funder { agency: Text, country: Text? = none }

// A grant that names no institute and no person supports the whole collaboration.
pub data Grant {
  funder: Funder,
  number: Text? = none,
  institute: Text? = none,
  person: Text? = none,
  period: Period = Period {},
}

pub data Thanks { funder: Funder, numbers: List<Text> }

// Sorted by country, and then by agency.
pub fn thanks(grants: [Grant], authors: [Author], day: Day) -> List<Thanks> {
  claim every grant in grants {
    if grant.is_due(authors, day) {
      any entry in result { entry.funder == grant.funder }
    }
  }

  claim every entry in result {
    any grant in grants { grant.funder == entry.funder and grant.is_due(authors, day) }
  }

  claim result.all_distinct(entry => entry.funder)

  due = grants.filter(grant => grant.is_due(authors, day))
  funders = Set.of(due.map(grant => grant.funder)).keys().sorted_by(funder => funder.sort_key())
  funders.map(funder => Thanks { funder, numbers: numbers_from(funder, due) })
}

fn Grant.is_due(self, authors: [Author], day: Day) -> Bool {
  @period.has(day) and authors.any(author => @supports(author))
}

fn Grant.supports(self, author: Author) -> Bool {
  if @person is some(id) and id != author.id { return false }
  if @institute is some(id) { author.institutes.has(id) } else { true }
}

fn numbers_from(funder: Funder, grants: [Grant]) -> List<Text> {
  own = grants.filter(grant => grant.funder == funder)
  Set.of(own.filter_map(grant => grant.number)).keys().sorted()
}

fn Funder.sort_key(self) -> (Text, Text, Text, Text) {
  country = @country else ""
  (alphabetized(country), country, alphabetized(@agency.lower_ascii().trim_prefix("the ")), @agency)
}

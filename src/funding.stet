// Which funders a paper thanks.
import ./author_list { Author }
import ./periods { Day, Period }
import ./spelling { agency_sort_key, alphabetized }

pub data Funder { agency: Text, country: Text? = none }

// A grant that names no institute and no person supports the whole collaboration.
pub data Grant {
  funder: Funder,
  number: Text? = none,
  institute: Text? = none,
  person: Text? = none,
  period: Period = Period {},
}

pub data Thanks { funder: Funder, numbers: List<Text> }

// Sorted by country, and then by agency.
pub fn thanks(grants: [Grant], authors: [Author], day: Day) -> List<Thanks> {
  claim every grant in grants {
    if funds_paper(grant, authors, day) {
      any entry in result { entry.funder == grant.funder }
    }
  }

  claim every entry in result {
    any grant in grants {
      grant.funder == entry.funder and funds_paper(grant, authors, day)
    }
  }

  claim result.all_distinct(entry => entry.funder)

  // A funder's numbers are those of its own grants that fund the paper, once each.
  claim every entry in result {
    every number: Text {
      entry.numbers.has(number) == any grant in grants {
        grant.funder == entry.funder and grant.number == number and funds_paper(grant, authors, day)
      }
    }
  }

  claim every entry in result { entry.numbers.all_distinct(number => number) }

  due = grants.filter(grant => grant.is_due(authors, day))
  funders = Set.of(due.map(grant => grant.funder)).keys().sorted_by(funder => funder.sort_key())
  funders.map(funder => Thanks { funder, numbers: numbers_from(funder, due) })
}

// This shares no helper with `is_due`, so that one slip can't change both.
pub spec fn funds_paper(grant: Grant, authors: [Author], day: Day) -> Bool {
  grant.period.first <= day <= grant.period.last and any author in authors {
    (grant.person is none or grant.person == author.id)
      and (grant.institute is none or any id in author.institutes { grant.institute == id })
  }
}

fn Grant.is_due(self, authors: [Author], day: Day) -> Bool {
  claim result == funds_paper(self, authors, day)

  @period.has(day) and authors.any(author => @supports(author))
}

fn Grant.supports(self, author: Author) -> Bool {
  if @person is some(id) and id != author.id { return false }
  if @institute is some(id) { author.institutes.has(id) } else { true }
}

fn numbers_from(funder: Funder, grants: [Grant]) -> List<Text> {
  claim every number: Text {
    result.has(number) == any grant in grants { grant.funder == funder and grant.number == number }
  }

  claim result.all_distinct(number => number)

  own = grants.filter(grant => grant.funder == funder)
  Set.of(own.filter_map(grant => grant.number)).keys().sorted()
}

fn Funder.sort_key(self) -> (Text, Text, Text, Text) {
  country = @country else ""
  (alphabetized(country), country, agency_sort_key(@agency), @agency)
}

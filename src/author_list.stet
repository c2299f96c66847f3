// A paper's authors in order, and their numbered institutes. Every output is made from this.
import ./decisions { Paper, affiliations, decide, should_sign, should_sign_for }
import ./leads { Leads }
import ./names { Name, SortKey }
import ./people { Person }
import ./rules { Rules }

pub data Author { id: Text, name: Name, orcid: Text?, sort_key: SortKey, institutes: List<Text> }

// An institute's number is its position in `institutes`, from 1, so there can be no gap.
pub type AuthorList {
  pub readonly authors: List<Author>,
  pub readonly lead_count: Size,  // the leads are the first of the authors
  pub readonly institutes: List<Text>,
}
  claim @lead_count <= @authors.size
  claim every author in @authors {
    every id in author.institutes { @institutes.has(id) }
  }
  claim every id in @institutes {
    any author in @authors { author.institutes.has(id) }
  }
  claim @institutes.all_distinct(id => id)
  claim is_in_order_of_appearance(@institutes, @authors.flat_map(author => author.institutes))

pub spec fn is_in_order_of_appearance(ids: [Text], mentions: [Text]) -> Bool {
  every at in 1..ids.size {
    mentions.find(ids[at - 1]) is some(earlier)
      and mentions.find(ids[at]) is some(later)
      and earlier < later
  }
}

pub fn AuthorList.new(
  everyone: [Person],
  rules: Rules,
  paper: Paper,
  leads: Leads = Map(),
) -> AuthorList {
  claim is_permutation(result.authors, signers(everyone, rules, paper))
  claim every at in result.lead_count + 1..result.authors.size {
    result.authors[at - 1].sort_key <= result.authors[at].sort_key
  }

  claim every author in result.authors {
    any person in everyone {
      person.id == author.id and stands_for(author, person, rules, paper)
    }
  }

  // Whatever their name, a person is there once if they sign, and otherwise not at all.
  claim if everyone.all_distinct(person => person.id) {
    every person in everyone {
      result.authors.count(author => author.id == person.id)
        == Int(should_sign(person, rules, paper))
    }
  }

  claim if everyone.all_distinct(person => person.id) {
    result.authors.all_distinct(author => author.id)
  }

  alphabetical = signers(everyone, rules, paper).sorted_by(author => (author.sort_key, author.id))
  leading = alphabetical
    .filter(author => leads.has(author.id))
    .sorted_by(author => leads[author.id].position)
  authors = leading + alphabetical.filter(author => not leads.has(author.id))
  AuthorList {
    authors,
    lead_count: leading.size,
    institutes: first_appearances(authors.flat_map(author => author.institutes)),
  }
}

// The author is this person, with their name on the paper's date and exactly their institutes.
pub spec fn stands_for(author: Author, person: Person, rules: Rules, paper: Paper) -> Bool {
  opaque
  author.id == person.id
    and author.orcid == person.orcid
    and author.name == person.name.preferred_on(person.preferences, paper.date.day_number())
    and every id: Text {
      author.institutes.has(id) == should_sign_for(person, rules, paper, id)
    }
}

// Each lead's place among the leads, from 1, by their id.
pub fn AuthorList.lead_places(self) -> Map<Text, Int> {
  var places = Map<Text, Int>()
  for at in 0..@lead_count { places[@authors[at].id] = at + 1 }
  places
}

// The numbers that follow an author's name.
pub fn AuthorList.numbers_of(self, author: Author) -> List<Int> {
  claim result == @numbers_due(author)
  claim every number: Int {
    result.has(number)
      == (1 <= number <= @institutes.size and author.institutes.has(@institutes[number - 1]))
  }

  claim every at in 1..result.size { result[at - 1] < result[at] }

  var numbers = List<Int>()
  for at, id in @institutes {
    if author.institutes.has(id) { numbers.push(at + 1) }
  }

  numbers
}

pub spec fn AuthorList.numbers_due(self, author: Author) -> [Int] {
  range_list(1, @institutes.size + 1)
    .filter(number => author.institutes.has(@institutes[number - 1]))
}

fn signers(everyone: [Person], rules: Rules, paper: Paper) -> List<Author> {
  claim if everyone.all_distinct(person => person.id) {
    every person in everyone {
      result.count(author => author.id == person.id) == Int(should_sign(person, rules, paper))
    }
  }

  everyone
    .filter(person => decide(person, rules, paper) == :signs)
    .map(person => as_author(person, rules, paper))
}

// How someone appears on the paper, if they sign it.
pub fn as_author(person: Person, rules: Rules, paper: Paper) -> Author {
  claim result.id == person.id
  claim stands_for(result, person, rules, paper)

  name = person.name_on(paper.day())
  institutes = affiliations(person, rules, paper)
  Author { id: person.id, name, orcid: person.orcid, sort_key: name.sort_key(), institutes }
}

pub fn first_appearances(mentions: [Text]) -> List<Text> {
  claim every id: Text { result.has(id) == mentions.has(id) }
  claim result.all_distinct(id => id)
  claim is_in_order_of_appearance(result, mentions)

  var ids = List<Text>()
  for id in mentions {
    if not ids.has(id) { ids.push(id) }
  }

  ids
}

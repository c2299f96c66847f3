// A paper's authors in order, and their numbered institutes. Every output is made from this.
import ./decisions { Paper, affiliations, decide, should_sign, should_sign_for }
import ./leads { Leads }
import ./names { Name, SortKey }
import ./people { Person }
import ./rules { Rules }

pub data Author { id: Text, name: Name, orcid: Text?, sort_key: SortKey, institutes: List<Text> }

// An institute's number is its position in `institutes`, from 1, so there can be no gap.
pub type AuthorList {
  pub readonly authors: List<Author>,
  pub readonly lead_count: Size,  // the leads are the first of the authors
  pub readonly institutes: List<Text>,
}
  claim @lead_count <= @authors.size
  claim every author in @authors {
    every id in author.institutes { @institutes.has(id) }
  }
  claim every id in @institutes {
    any author in @authors { author.institutes.has(id) }
  }
  claim @institutes.all_distinct(id => id)
  claim is_in_order_of_appearance(@institutes, @authors.flat_map(author => author.institutes))

pub spec fn is_in_order_of_appearance(ids: [Text], mentions: [Text]) -> Bool {
  every at in 1..ids.size {
    mentions.find(ids[at - 1]) is some(earlier)
      and mentions.find(ids[at]) is some(later)
      and earlier < later
  }
}

pub fn AuthorList.new(
  everyone: [Person],
  rules: Rules,
  paper: Paper,
  leads: Leads = Map(),
) -> AuthorList {
  claim is_permutation(result.authors, signers(everyone, rules, paper))

  // The leads open the list, lowest position first, and the others follow alphabetically.
  claim every at, author in result.authors { (at < result.lead_count) == leads.has(author.id) }
  claim every at in 1..result.lead_count {
    leads.get(result.authors[at - 1].id) is some(earlier)
      and leads.get(result.authors[at].id) is some(later)
      and earlier.position <= later.position
  }

  claim every at in result.lead_count + 1..result.authors.size {
    result.authors[at - 1].sort_key <= result.authors[at].sort_key
  }

  claim result.authors[result.lead_count..]
    == alphabetical(everyone, rules, paper).filter(author => not leads.has(author.id))

  claim every author in result.authors {
    any person in everyone {
      person.id == author.id and stands_for(author, person, rules, paper)
    }
  }

  // Whatever their name, a person is there once if they sign, and otherwise not at all.
  claim if everyone.all_distinct(person => person.id) {
    every person in everyone {
      result.authors.count(author => author.id == person.id)
        == Int(should_sign(person, rules, paper))
    }
  }

  claim if everyone.all_distinct(person => person.id) {
    result.authors.all_distinct(author => author.id)
  }

  (authors, lead_count) = leads_first(alphabetical(everyone, rules, paper), leads)
  AuthorList {
    authors,
    lead_count,
    institutes: first_appearances(authors.flat_map(author => author.institutes)),
  }
}

// Those who don't lead keep the order that they'd have with no leads, even if they're namesakes.
pub proof fn others_keep_their_order(everyone: [Person], rules: Rules, paper: Paper, leads: Leads) {
  claim if AuthorList(everyone, rules, paper, leads) returns led
      and AuthorList(everyone, rules, paper) returns plain {
    led.authors[led.lead_count..] == plain.authors.filter(author => not leads.has(author.id))
  }
}

// The author is this person, with their name on the paper's date and exactly their institutes.
pub spec fn stands_for(author: Author, person: Person, rules: Rules, paper: Paper) -> Bool {
  opaque
  author.id == person.id
    and author.orcid == person.orcid
    and author.name == person.name.preferred_on(person.preferences, paper.date.day_number())
    and every id: Text {
      author.institutes.has(id) == should_sign_for(person, rules, paper, id)
    }
}

// Each lead's place among the leads, from 1, by their id.
pub fn AuthorList.lead_places(self) -> Map<Text, Int> {
  claim every id: Text {
    result.has(id) == any author in @authors[..@lead_count] { author.id == id }
  }

  claim if @authors.all_distinct(author => author.id) {
    result.size == @lead_count
      and every at in 0..@lead_count { result.get(@authors[at].id) == at + 1 }
  }

  var places = Map<Text, Int>()
  for at in 0..@lead_count { places[@authors[at].id] = at + 1 }
  places
}

// The numbers that follow an author's name.
pub fn AuthorList.numbers_of(self, author: Author) -> List<Int> {
  claim result == @numbers_due(author)
  claim every number: Int {
    result.has(number)
      == (1 <= number <= @institutes.size and author.institutes.has(@institutes[number - 1]))
  }

  claim every at in 1..result.size { result[at - 1] < result[at] }

  var numbers = List<Int>()
  for at, id in @institutes {
    if author.institutes.has(id) { numbers.push(at + 1) }
  }

  numbers
}

pub spec fn AuthorList.numbers_due(self, author: Author) -> [Int] {
  range_list(1, @institutes.size + 1)
    .filter(number => author.institutes.has(@institutes[number - 1]))
}

// Also returns the number of leads.
fn leads_first(authors: [Author], leads: Leads) -> (List<Author>, Size) {
  spec ordered = result.0
  spec count = result.1
  claim is_permutation(ordered, authors) and count <= ordered.size
  claim every at, author in ordered { (at < count) == leads.has(author.id) }
  claim every at in 1..count {
    leads.get(ordered[at - 1].id) is some(earlier)
      and leads.get(ordered[at].id) is some(later)
      and earlier.position <= later.position
  }

  claim ordered[count..] == authors.filter(author => not leads.has(author.id))
  claim if authors.sorted((a, b) => a.sort_key < b.sort_key) {
    every at in count + 1..ordered.size { ordered[at - 1].sort_key <= ordered[at].sort_key }
  }

  leading =
    authors.filter(author => leads.has(author.id)).sorted_by(author => leads[author.id].position)
  others = authors.filter(author => not leads.has(author.id))
  proof permutation_partition(
    authors,
    author => leads.has(author.id),
    author => not leads.has(author.id),
  )
  (leading + others, leading.size)
}

fn alphabetical(everyone: [Person], rules: Rules, paper: Paper) -> List<Author> {
  claim is_permutation(result, signers(everyone, rules, paper))
  claim result.sorted((a, b) => a.sort_key < b.sort_key)

  signers(everyone, rules, paper).sorted_by(author => (author.sort_key, author.id))
}

fn signers(everyone: [Person], rules: Rules, paper: Paper) -> List<Author> {
  claim if everyone.all_distinct(person => person.id) {
    every person in everyone {
      result.count(author => author.id == person.id) == Int(should_sign(person, rules, paper))
    }
  }

  everyone
    .filter(person => decide(person, rules, paper) == :signs)
    .map(person => as_author(person, rules, paper))
}

// How someone appears on the paper, if they sign it.
pub fn as_author(person: Person, rules: Rules, paper: Paper) -> Author {
  claim result.id == person.id
  claim stands_for(result, person, rules, paper)

  name = person.name_on(paper.day())
  institutes = affiliations(person, rules, paper)
  Author { id: person.id, name, orcid: person.orcid, sort_key: name.sort_key(), institutes }
}

pub fn first_appearances(mentions: [Text]) -> List<Text> {
  claim every id: Text { result.has(id) == mentions.has(id) }
  claim result.all_distinct(id => id)
  claim is_in_order_of_appearance(result, mentions)

  var ids = List<Text>()
  for id in mentions {
    if not ids.has(id) { ids.push(id) }
  }

  ids
}

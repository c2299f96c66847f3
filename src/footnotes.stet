// What a paper says of an author besides their institutes. It's kept out of Person, so that no
// footnote can change who signs, or for where.
import ./author_list { Author }
import ./decisions { Paper }
import ./periods { Period }
import ./records { Records }

pub table Kind | opening: Str {
  also_at      | "Also at"
  now_at       | "Now at"
  note         | ""
  deceased     | "Deceased"
}

pub data Footnote {
  kind: Kind,
  words: Text,
  institute: Text? = none,  // the one that the author is also at, or now at
  paper: Text? = none,
  period: Period = Period {},
}

// It has no dates, since even a paper that's dated before a death is printed after it.
pub const death = Footnote { kind: :deceased, words: Kind.deceased.opening }

// Several of these may have the same words.
pub fn due_to(author: Author, records: Records, paper: Paper) -> List<Footnote> {
  claim every footnote: Footnote {
    result.has(footnote) == is_due(footnote, author, records, paper)
  }

  var due = List<Footnote>()
  if records.footnotes.get(author.id) is some(own) {
    due = own.filter(footnote => footnote.applies_to(paper) and not footnote.is_redundant(author))
  }

  if records.deaths.has(author.id) { due.push(death) }
  due
}

// This shares no helper with `due_to`, so that one slip can't change both.
pub spec fn is_due(footnote: Footnote, author: Author, records: Records, paper: Paper) -> Bool {
  opaque
  if footnote == death and records.deaths.has(author.id) { return true }
  records.footnotes.get(author.id) is some(own)
    and own.has(footnote)
    and footnote.period.first <= paper.date.day_number() <= footnote.period.last
    and (if footnote.paper is some(id) { id.lower_ascii() == paper.id.lower_ascii() })
    and every id in author.institutes { footnote.institute != id }
}

pub fn Footnote.applies_to(self, paper: Paper) -> Bool { paper.is_in_scope(@paper, @period) }

fn Footnote.is_redundant(self, author: Author) -> Bool {
  @institute is some(id) and author.institutes.has(id)
}

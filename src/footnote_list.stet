// A paper's footnotes in the order of their marks, and which of them each author has.
import ./author_list { Author, is_in_order_of_appearance }
import ./decisions { Paper }
import ./footnotes { Footnote, death, due_to, is_due }
import ./records { Records }

// `at` is a position in a FootnoteList's `words`.
pub data Marked { at: Int, footnote: Footnote }

// A footnote's letter comes from its position in `words`, so there can be no gap. If an author has
// died, the last takes the dagger instead.
pub type FootnoteList {
  pub readonly words: List<Text>,
  pub readonly has_dagger: Bool,
  pub readonly by_author: Map<Text, List<Marked>>,
}
  claim @words.all_distinct(words => words)
  claim if @has_dagger { @words.last() == death.words }

pub fn FootnoteList.new(authors: [Author], records: Records, paper: Paper) -> FootnoteList {
  claim result.has_dagger == any author in authors { records.deaths.has(author.id) }
  claim every words: Text {
    result.words.has(words) == any author in authors { has_words(author, words, records, paper) }
  }

  claim is_in_order_of_appearance(
    result.words[..result.words.size - Int(result.has_dagger)],
    authors.flat_map(author => words_of(author, records, paper)),
  )

  claim if authors.all_distinct(author => author.id) {
    every author in authors {
      result.by_author.get(author.id) is some(marks)
        and are_marks_of(marks, author, result.words, records, paper)
    }
  }

  has_dagger = authors.any(author => records.deaths.has(author.id))
  mentions = authors.flat_map(author => words_of(author, records, paper))
  prove every words: Text {
    mentions.has(words) == any author in authors { has_words(author, words, records, paper) }
  }

  prove every author in authors {
    if records.deaths.has(author.id) {
      is_due(death, author, records, paper) and has_words(author, death.words, records, paper)
    }
  }

  listed = in_order(mentions, has_dagger)
  var by_author = Map<Text, List<Marked>>()
  for at, author in authors {
    invariant if authors.all_distinct(other => other.id) {
      every done in authors[..at] {
        by_author.get(done.id) is some(own)
          and are_marks_of(own, done, listed.keys(), records, paper)
      }
    }

    marks = marked(due_to(author, records, paper), listed)
    prove are_marks_of(marks, author, listed.keys(), records, paper)
    by_author[author.id] = marks
  }

  FootnoteList { words: listed.keys(), has_dagger, by_author }
}

spec fn has_words(author: Author, words: Text, records: Records, paper: Paper) -> Bool {
  opaque
  any footnote: Footnote {
    footnote.words == words and is_due(footnote, author, records, paper)
  }
}

// The marks are those of just this author's footnotes, once each and in order.
pub spec fn are_marks_of(
  marks: [Marked],
  author: Author,
  words: [Text],
  records: Records,
  paper: Paper,
) -> Bool {
  opaque
  (every mark in marks {
    words.get(mark.at) == mark.footnote.words and is_due(mark.footnote, author, records, paper)
  })
    and (every footnote: Footnote {
      if is_due(footnote, author, records, paper) {
        any mark in marks { mark.footnote.words == footnote.words }
      }
    })
    and every at in 1..marks.size { marks[at - 1].at < marks[at].at }
}

// It's empty for someone who doesn't sign.
pub fn FootnoteList.of(self, id: Str) -> List<Marked> { @by_author.get(id) else [] }

pub fn FootnoteList.is_dagger(self, at: Int) -> Bool { @has_dagger and at == @words.size - 1 }

// UTF-8 text sorts in the order of its code points.
fn words_of(author: Author, records: Records, paper: Paper) -> List<Text> {
  claim every words: Text {
    result.has(words) == has_words(author, words, records, paper)
  }

  claim every at in 1..result.size { result[at - 1] <= result[at] }

  due_to(author, records, paper).map(footnote => footnote.words).sorted()
}

// A death's words come last, wherever they're first mentioned.
fn in_order(mentions: [Text], has_dagger: Bool) -> Set<Text> {
  claim every words: Text {
    result.has(words) == (mentions.has(words) or (has_dagger and words == death.words))
  }

  claim if has_dagger { result.keys().last() == death.words }
  claim is_in_order_of_appearance(result.keys()[..result.size - Int(has_dagger)], mentions)

  var listed = Set<Text>()
  for at, words in mentions {
    invariant every text: Text {
      listed.has(text) == (mentions[..at].has(text) and not (has_dagger and text == death.words))
    }

    invariant is_in_order_of_appearance(listed.keys(), mentions)

    if not (has_dagger and words == death.words) { listed.add(words) }
  }

  if has_dagger { listed.add(death.words) }
  listed
}

// Where a note has the words of another kind, the other is kept, since it tells the journal more.
fn marked(own: [Footnote], listed: Set<Text>) -> List<Marked> {
  claim every mark in result {
    listed.keys().get(mark.at) == mark.footnote.words and own.has(mark.footnote)
  }

  claim every footnote in own {
    any mark in result { mark.footnote.words == footnote.words }
  }

  claim every at in 1..result.size { result[at - 1].at < result[at].at }

  positions = own.map(footnote => listed.position(footnote.words) else panic("all are listed"))
  Set.of(positions).keys().sorted().map(at => {
    alike = own.filter(footnote => footnote.words == listed.key_at(at))
    Marked { at, footnote: alike.first_where(footnote => footnote.kind != :note) else alike[0] }
  })
}

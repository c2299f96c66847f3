// The line that a run prints when it has succeeded.
import ./author_list { AuthorList }
import ./decisions { Paper }
import ./footnote_list { FootnoteList }
import ./records { Records }

// Without papers.csv, only the count of exceptions shows up a mistyped paper id.
pub fn summarize(
  list: AuthorList,
  footnotes: FootnoteList,
  records: Records,
  paper: Paper,
) -> Text {
  authors = list.authors.size.with_noun("author", "authors")
  institutes = list.institutes.size.with_noun("institute", "institutes")
  exceptions = records.people
    .sum(person => person.exceptions.count(exception => paper.is_named_by(exception.paper)))
    .with_noun("exception names", "exceptions name")
  var line = "{paper.id} as of {paper.date}: {authors} from {institutes}; {exceptions} this paper"
  if not footnotes.words.is_empty() { line.add("; {footnotes.words.size.with_noun("footnote")}") }
  if list.lead_count > 0 { line.add("; {list.lead_count.with_noun("lead author")}") }
  line
}

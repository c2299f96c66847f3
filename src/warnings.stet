// What the secretary should look at, though it doesn't stop the paper.
import ./author_list { AuthorList }
import ./decisions { Paper, applies }
import ./records { Records }

pub fn warnings_for(list: AuthorList, records: Records, paper: Paper) -> List<Text> {
  people_with_no_membership(list, records)
    + ignored_exceptions(records, paper)
    + ignored_footnotes(records, paper)
}

// No institute would notice that these people are missing.
fn people_with_no_membership(list: AuthorList, records: Records) -> List<Text> {
  records.people
    .filter(person => person.memberships.is_empty())
    .filter(person => not list.authors.any(author => author.id == person.id))
    .map(person => "person {person.id} ({person.name.full()}) has no membership")
}

// The summary counts these, and no sheet shows them, so they'd seem to have worked.
fn ignored_exceptions(records: Records, paper: Paper) -> List<Text> {
  records.people.flat_map(person => {
    person.exceptions
      .filter(exception => paper.is_named_by(exception.paper) and not applies(exception, paper))
      .map(exception => ignored_warning(person.id, exception.action.name, paper))
  })
}

fn ignored_footnotes(records: Records, paper: Paper) -> List<Text> {
  records.footnotes.entry_list().flat_map(own => {
    own.value
      .filter(footnote => paper.is_named_by(footnote.paper) and not footnote.applies_to(paper))
      .map(footnote => ignored_warning(own.key, footnote.kind.name, paper))
  })
}

fn ignored_warning(person: Str, kind: Str, paper: Paper) -> Text {
  "person {person}'s {kind} names this paper, but is ignored, "
    + "since its dates leave out {paper.date}"
}

// The structured file for the journal, which is modeled on INSPIRE's author.xml.
import codec
import ./author_list { Author, AuthorList, first_appearances }
import ./decisions { Paper }
import ./footnote_list { FootnoteList, Marked }
import ./footnotes { death }
import ./names { Name }
import ./records { Records }

const special = ascii_set("&<>")
const membership = `<cal:authorCollaboration collaborationid="c1"/>`

const namespaces = ` xmlns:foaf="http://xmlns.com/foaf/0.1/"`
  + ` xmlns:cal="http://inspirehep.net/info/HepNames/tools/authors_xml/"`

// An organization's id is its series' letter, and then its place in that series from 1.
table Series | letter: Str {
  numbered   | "a"
  unnumbered | "x"
}

fn Series.id(self, number: Int) -> Text { "{@letter}{number}" }

// The document's root element.
pub fn author_xml(
  list: AuthorList,
  footnotes: FootnoteList,
  records: Records,
  paper: Paper,
) -> Text {
  claim result
    == nested(
      "collaborationauthorlist",
      namespaces,
      preamble(records, paper)
        + organizations(list, unnumbered_institutes(list, footnotes), records)
        + authors(list, footnotes, unnumbered_institutes(list, footnotes)),
    ).join("\n") + "\n"

  claim every author in list.authors { result.contains(id_line(author.id)) }

  unnumbered = unnumbered_institutes(list, footnotes)
  parts = preamble(records, paper)
    + organizations(list, unnumbered, records)
    + authors(list, footnotes, unnumbered)
  element("collaborationauthorlist", parts, namespaces).join("\n") + "\n"
}

fn preamble(records: Records, paper: Paper) -> List<Text> {
  collaboration = leaf("foaf:name", records.rules.collaboration)
  leaf("cal:creationDate", "{paper.date}")
    + leaf("cal:publicationReference", paper.id)
    + element("cal:collaborations", element("cal:collaboration", collaboration, ` id="c1"`))
}

// Those that authors are also at or now at, and that nobody signs for.
fn unnumbered_institutes(list: AuthorList, footnotes: FootnoteList) -> List<Text> {
  claim every id: Text {
    result.has(id) == (not list.institutes.has(id) and footnote_institutes(list, footnotes).has(id))
  }

  claim result.all_distinct(id => id)

  first_appearances(footnote_institutes(list, footnotes)).filter(id => not list.institutes.has(id))
}

fn footnote_institutes(list: AuthorList, footnotes: FootnoteList) -> List<Text> {
  list.authors.flat_map(author => footnotes.of(author.id).filter_map(own => own.footnote.institute))
}

fn organizations(list: AuthorList, unnumbered: [Text], records: Records) -> List<Text> {
  claim result == nested(
    "cal:organizations",
    "",
    range_list(0, list.institutes.size)
        .flat_map(at => organization(:numbered, at, list.institutes, records))
      + range_list(0, unnumbered.size)
        .flat_map(at => organization(:unnumbered, at, unnumbered, records)),
  )

  element(
    "cal:organizations",
    organizations_in(:numbered, list.institutes, records)
      + organizations_in(:unnumbered, unnumbered, records),
  )
}

fn organizations_in(series: Series, ids: [Text], records: Records) -> List<Text> {
  claim result == range_list(0, ids.size).flat_map(at => organization(series, at, ids, records))

  var lines = List<Text>()
  for at in 0..ids.size { lines += organization(series, at, ids, records) }

  lines
}

fn organization(series: Series, at: Int, ids: [Text], records: Records) -> List<Text> {
  require 0 <= at < ids.size
  claim records.institutes.get(ids[at]) is some(institute)
    and result == nested(
      "foaf:Organization",
      " id=" + reference(series, at + 1),
      leaf("foaf:name", institute.name) + leaf("cal:orgAddress", institute.address),
    )

  element("foaf:Organization", details(ids[at], records), " id=\"{series.id(at + 1)}\"")
}

fn details(id: Str, records: Records) -> List<Text> {
  institute = records.institute(id)
  leaf("foaf:name", institute.name) + leaf("cal:orgAddress", institute.address)
}

fn authors(list: AuthorList, footnotes: FootnoteList, unnumbered: [Text]) -> List<Text> {
  claim result == nested(
    "cal:authors",
    "",
    list.authors.flat_map(author => person(author, footnotes.of(author.id), list, unnumbered)),
  )
  claim every author in list.authors { mentions(result, id_line(author.id)) }

  var lines = List<Text>()
  for at, author in list.authors {
    invariant lines
      == list.authors[..at].flat_map(done => person(done, footnotes.of(done.id), list, unnumbered))
    invariant every done in list.authors[..at] { mentions(lines, id_line(done.id)) }

    lines += person(author, footnotes.of(author.id), list, unnumbered)
  }

  element("cal:authors", lines)
}

fn person(author: Author, marks: [Marked], list: AuthorList, unnumbered: [Text]) -> List<Text> {
  claim result == nested(
    "foaf:Person",
    "",
    name_elements(author.name, marks)
      + [membership]
      + affiliations(author, marks, list, unnumbered)
      + id_elements(author)
      + notes(marks),
  )
  claim mentions(result, id_line(author.id))

  element(
    "foaf:Person",
    name_elements(author.name, marks)
      + [membership]
      + affiliations(author, marks, list, unnumbered)
      + id_elements(author)
      + notes(marks),
  )
}

fn affiliations(
  author: Author,
  marks: [Marked],
  list: AuthorList,
  unnumbered: [Text],
) -> List<Text> {
  claim result == nested(
    "cal:authorAffiliations",
    "",
    list.numbers_due(author).map(
      number => "<cal:authorAffiliation organizationid=" + reference(:numbered, number) + "/>"
    ) + connections(marks, list, unnumbered),
  )

  links = list.numbers_of(author)
    .map(number => "<cal:authorAffiliation organizationid=\"{Series.numbered.id(number)}\"/>")
  prove every at, link in links {
    link
      == "<cal:authorAffiliation organizationid="
        + reference(:numbered, list.numbers_due(author)[at])
        + "/>"
  }

  prove links == list.numbers_due(author)
    .map(number => "<cal:authorAffiliation organizationid=" + reference(:numbered, number) + "/>")
  element("cal:authorAffiliations", links + connections(marks, list, unnumbered))
}

fn connections(marks: [Marked], list: AuthorList, unnumbered: [Text]) -> List<Text> {
  marks.filter_map(own => {
    id = organization_id(try own.footnote.institute, list, unnumbered)
    "<cal:authorAffiliation organizationid=\"{id}\" connection=\"{own.footnote.kind.opening}\"/>"
  })
}

fn organization_id(institute: Str, list: AuthorList, unnumbered: [Text]) -> Text {
  if list.institutes.find(institute) is some(at) { return Series.numbered.id(at + 1) }
  at = unnumbered.find(institute) else panic("a footnote's institute is numbered or unnumbered")
  Series.unnumbered.id(at + 1)
}

fn notes(marks: [Marked]) -> List<Text> {
  marks
    .filter(own => own.footnote.kind == :note)
    .flat_map(own => leaf("cal:authorNote", own.footnote.words))
}

fn name_elements(name: Name, marks: [Marked]) -> List<Text> {
  var lines = leaf("foaf:name", name.full())
  if name.native is some(native) { lines += leaf("cal:authorNameNative", native) }
  if not name.given.is_empty() { lines += leaf("foaf:givenName", name.given) }
  lines += leaf("foaf:familyName", name.family)
  if marks.any(own => own.footnote.kind == :deceased) {
    lines += leaf("cal:authorStatus", death.words)
  }

  lines + leaf("cal:authorNamePaper", name.printed())
}

// The collaboration's own id tells namesakes apart, even if they have no ORCID.
fn id_elements(author: Author) -> List<Text> {
  claim mentions(result, id_line(author.id))

  var lines: List<Text> = [id_line(author.id)]
  if author.orcid is some(orcid) { lines += leaf("cal:authorid", orcid, ` source="ORCID"`) }
  element("cal:authorids", lines)
}

pub fn id_line(id: Str) -> Text { leaf("cal:authorid", id, ` source="INTERNAL"`)[0] }

spec fn mentions(lines: [Text], piece: Text) -> Bool {
  any line in lines { line.contains(piece) }
}

// An organization and the authors who sign for it have to write its number alike.
spec fn reference(series: Series, number: Int) -> [u8] {
  (if series == :numbered { `"a` } else { `"x` }) + signed_decimal(number) + `"`
}

spec fn nested(tag: [u8], attributes: [u8], children: [[u8]]) -> [[u8]] {
  opaque
  ["<" + tag + attributes + ">"] + children.map(line => "  " + line) + ["</" + tag + ">"]
}

// An element is a list of lines, so that its parent can indent it.
fn element(tag: Str, children: [Text], attributes: Str = "") -> List<Text> {
  claim result == nested(tag, attributes, children)
  claim every piece: Text {
    if mentions(children, piece) { mentions(result, piece) }
  }

  ["<{tag}{attributes}>"] + children.map(line => "  {line}") + ["</{tag}>"]
}

fn leaf(tag: Str, text: Str, attributes: Str = "") -> List<Text> {
  ["<{tag}{attributes}>{codec.escape_markup(text, special)}</{tag}>"]
}

expect leaf("a", "</a> & ø") == ["<a>&lt;/a&gt; &amp; ø</a>"]

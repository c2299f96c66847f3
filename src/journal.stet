// The structured file for the journal, which is modeled on INSPIRE's author.xml.
import codec
import ./author_list { Author, AuthorList }
import ./decisions { Paper }
import ./names { Name }
import ./records { Records }

const special = ascii_set("&<>")
const membership = `<cal:authorCollaboration collaborationid="c1"/>`

const namespaces = ` xmlns:foaf="http://xmlns.com/foaf/0.1/"`
  + ` xmlns:cal="http://inspirehep.net/info/HepNames/tools/authors_xml/"`

// The document's root element.
pub fn author_xml(list: AuthorList, records: Records, paper: Paper) -> Text {
  claim result
    == nested(
      "collaborationauthorlist",
      namespaces,
      preamble(records, paper) + organizations(list, records) + authors(list),
    ).join("\n") + "\n"

  claim every author in list.authors { result.contains(id_line(author.id)) }

  parts = preamble(records, paper) + organizations(list, records) + authors(list)
  element("collaborationauthorlist", parts, namespaces).join("\n") + "\n"
}

fn preamble(records: Records, paper: Paper) -> List<Text> {
  collaboration = leaf("foaf:name", records.rules.collaboration)
  leaf("cal:creationDate", "{paper.date}")
    + leaf("cal:publicationReference", paper.id)
    + element("cal:collaborations", element("cal:collaboration", collaboration, ` id="c1"`))
}

fn organizations(list: AuthorList, records: Records) -> List<Text> {
  claim result == nested(
    "cal:organizations",
    "",
    range_list(0, list.institutes.size).flat_map(at => organization(at, list, records)),
  )

  var lines = List<Text>()
  for at in 0..list.institutes.size {
    invariant lines == range_list(0, at).flat_map(done => organization(done, list, records))

    lines += organization(at, list, records)
  }

  element("cal:organizations", lines)
}

fn organization(at: Int, list: AuthorList, records: Records) -> List<Text> {
  require 0 <= at < list.institutes.size
  claim records.institutes.get(list.institutes[at]) is some(institute)
    and result == nested(
      "foaf:Organization",
      " id=" + reference(at + 1),
      leaf("foaf:name", institute.name) + leaf("cal:orgAddress", institute.address),
    )

  institute = records.institute(list.institutes[at])
  details = leaf("foaf:name", institute.name) + leaf("cal:orgAddress", institute.address)
  element("foaf:Organization", details, " id=\"a{at + 1}\"")
}

fn authors(list: AuthorList) -> List<Text> {
  claim result == nested("cal:authors", "", list.authors.flat_map(author => person(author, list)))
  claim every author in list.authors { mentions(result, id_line(author.id)) }

  var lines = List<Text>()
  for at, author in list.authors {
    invariant lines == list.authors[..at].flat_map(done => person(done, list))
    invariant every done in list.authors[..at] { mentions(lines, id_line(done.id)) }

    lines += person(author, list)
  }

  element("cal:authors", lines)
}

fn person(author: Author, list: AuthorList) -> List<Text> {
  claim result == nested(
    "foaf:Person",
    "",
    name_elements(author.name) + [membership] + affiliations(author, list) + id_elements(author),
  )
  claim mentions(result, id_line(author.id))

  element(
    "foaf:Person",
    name_elements(author.name) + [membership] + affiliations(author, list) + id_elements(author),
  )
}

fn affiliations(author: Author, list: AuthorList) -> List<Text> {
  claim result == nested(
    "cal:authorAffiliations",
    "",
    list.numbers_due(author)
      .map(number => "<cal:authorAffiliation organizationid=" + reference(number) + "/>"),
  )

  links =
    list.numbers_of(author).map(number => "<cal:authorAffiliation organizationid=\"a{number}\"/>")
  prove every at, link in links {
    link
      == "<cal:authorAffiliation organizationid=" + reference(list.numbers_due(author)[at]) + "/>"
  }

  prove links == list.numbers_due(author)
    .map(number => "<cal:authorAffiliation organizationid=" + reference(number) + "/>")
  element("cal:authorAffiliations", links)
}

fn name_elements(name: Name) -> List<Text> {
  var lines = leaf("foaf:name", name.full())
  if name.native is some(native) { lines += leaf("cal:authorNameNative", native) }
  if not name.given.is_empty() { lines += leaf("foaf:givenName", name.given) }
  lines + leaf("foaf:familyName", name.family) + leaf("cal:authorNamePaper", name.printed())
}

// The collaboration's own id tells namesakes apart, even if they have no ORCID.
fn id_elements(author: Author) -> List<Text> {
  claim mentions(result, id_line(author.id))

  var lines: List<Text> = [id_line(author.id)]
  if author.orcid is some(orcid) { lines += leaf("cal:authorid", orcid, ` source="ORCID"`) }
  element("cal:authorids", lines)
}

pub fn id_line(id: Str) -> Text { leaf("cal:authorid", id, ` source="INTERNAL"`)[0] }

spec fn mentions(lines: [Text], piece: Text) -> Bool {
  any line in lines { line.contains(piece) }
}

// An organization and the authors who sign for it have to write its number alike.
spec fn reference(number: Int) -> [u8] { `"a` + signed_decimal(number) + `"` }

spec fn nested(tag: [u8], attributes: [u8], children: [[u8]]) -> [[u8]] {
  opaque
  ["<" + tag + attributes + ">"] + children.map(line => "  " + line) + ["</" + tag + ">"]
}

// An element is a list of lines, so that its parent can indent it.
fn element(tag: Str, children: [Text], attributes: Str = "") -> List<Text> {
  claim result == nested(tag, attributes, children)
  claim every piece: Text {
    if mentions(children, piece) { mentions(result, piece) }
  }

  ["<{tag}{attributes}>"] + children.map(line => "  {line}") + ["</{tag}>"]
}

fn leaf(tag: Str, text: Str, attributes: Str = "") -> List<Text> {
  ["<{tag}{attributes}>{codec.escape_markup(text, special)}</{tag}>"]
}

expect leaf("a", "</a> & ø") == ["<a>&lt;/a&gt; &amp; ø</a>"]

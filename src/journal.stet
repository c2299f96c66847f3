// The structured file for the journal, which is modeled on INSPIRE's author.xml.
import codec
import ./author_list { Author, AuthorList }
import ./decisions { Paper }
import ./records { Institute, Records }

const special = ascii_set("&<>")

// The document's root element.
pub fn author_xml(list: AuthorList, records: Records, paper: Paper) -> Text {
  collaboration = leaf("foaf:name", records.rules.collaboration)
  var organizations = List<Text>()
  for at, id in list.institutes { organizations += organization(at + 1, records.institute(id)) }

  parts = leaf("cal:creationDate", "{paper.date}")
    + leaf("cal:publicationReference", paper.id)
    + element("cal:collaborations", element("cal:collaboration", collaboration, ` id="c1"`))
    + element("cal:organizations", organizations)
    + element(
      "cal:authors",
      list.authors.flat_map(author => person(author, list.numbers_of(author))),
    )
  namespaces = ` xmlns:foaf="http://xmlns.com/foaf/0.1/"`
    + ` xmlns:cal="http://inspirehep.net/info/HepNames/tools/authors_xml/"`
  element("collaborationauthorlist", parts, namespaces).join("\n") + "\n"
}

fn organization(number: Int, institute: Institute) -> List<Text> {
  details = leaf("foaf:name", institute.name) + leaf("cal:orgAddress", institute.address)
  element("foaf:Organization", details, " id=\"a{number}\"")
}

fn person(author: Author, numbers: [Int]) -> List<Text> {
  name = author.name
  var details = leaf("foaf:name", name.full())
  if name.native is some(native) { details += leaf("cal:authorNameNative", native) }
  if not name.given.is_empty() { details += leaf("foaf:givenName", name.given) }
  details += leaf("foaf:familyName", name.family)
  details += leaf("cal:authorNamePaper", name.printed())
  details.push(`<cal:authorCollaboration collaborationid="c1"/>`)

  affiliations = numbers.map(number => "<cal:authorAffiliation organizationid=\"a{number}\"/>")
  details += element("cal:authorAffiliations", affiliations)

  // The collaboration's own id tells namesakes apart, even if they have no ORCID.
  var ids = leaf("cal:authorid", author.id, ` source="INTERNAL"`)
  if author.orcid is some(orcid) { ids += leaf("cal:authorid", orcid, ` source="ORCID"`) }
  element("foaf:Person", details + element("cal:authorids", ids))
}

// An element is a list of lines, so that its parent can indent it.
fn element(tag: Str, children: [Text], attributes: Str = "") -> List<Text> {
  ["<{tag}{attributes}>"] + children.map(line => "  {line}") + ["</{tag}>"]
}

fn leaf(tag: Str, text: Str, attributes: Str = "") -> List<Text> {
  ["<{tag}{attributes}>{codec.escape_markup(text, special)}</{tag}>"]
}

expect leaf("a", "</a> & ø") == ["<a>&lt;/a&gt; &amp; ø</a>"]

// Turns the secretary's files into Records. A row that's in doubt is refused and never skipped,
// since that could drop an author.
import json
import time { Date }
import ./footnotes { Footnote }
import ./funding { Funder, Grant }
import ./leads { Lead, Leads }
import ./moves { Move }
import ./people { Exception, Leave, Membership, Person }
import ./periods { Day, date_of }
import ./record_files {
  exceptions_file, footnotes_file, funding_file, institutes_file, leads_file, leaves_file,
  memberships_file, moves_file, names_file, papers_file, people_file, rules_file,
}
import ./records { Institute, Records, is_placed_in }
import ./rows {
  ExceptionRow, FootnoteRow, FundingRow, InstituteRow, LeadRow, LeaveRow, MembershipRow, MoveRow,
  NameRow, PaperRow, PersonRow, period_of,
}
import ./rules { Rules }
import ./second_spellings { FundingSpellings, InstituteSpellings, NoteSpellings }
import ./tables { BadRow, Invalid, Tables }

// The records that have been read so far. An index that just one table needs is kept by the method
// that reads that table.
type Draft {
  rules: Rules,
  institutes: Map<Text, Institute> = Map(),
  people: Map<Text, Person> = Map(),
  papers: Set<Text>? = none,  // their ids in lower case, if there's a papers.csv
  footnotes: Map<Text, List<Footnote>> = Map(),
  deaths: Map<Text, Day> = Map(),
  moves_by_person: Map<Text, List<Move>> = Map(),
  grants: List<Grant> = [],
  leads: Map<Text, Leads> = Map(),
}
  claim every id, person in @people { person.id == id and is_placed_in(person, @institutes) }
  claim every _, own_moves in @moves_by_person {
    every move in own_moves { @institutes.has(move.to) }
  }

// `files` has the text of each file by its name, and `paper` is the id of the one being run.
pub fn load(take files: Map<Text, Text>, paper: Str) -> Records {
  var draft = Draft { rules: read_rules(files) }, tables = Tables(files)
  draft.read_institutes(edit tables)
  draft.read_people(edit tables)
  if tables.has(papers_file) { draft.papers = read_papers(edit tables) }
  tables.stop_if_invalid()  // A mistake here would be reported again in each row that refers to it.

  if draft.is_unlisted(paper) {
    tables.refuse_file(papers_file, "paper \"{paper}\" isn't listed")
  }

  // The deaths come first, since memberships and moves are checked against them.
  if tables.has(footnotes_file) { draft.read_footnotes(edit tables) }
  tables.each_row<MembershipRow>(memberships_file, (row, _) => draft.add_membership(row))
  tables.each_row<MoveRow>(moves_file, (row, line) => draft.add_move(row, line))
  tables.each_row<LeaveRow>(leaves_file, (row, _) => draft.add_leave(row))
  tables.each_row<NameRow>(names_file, (row, _) => draft.add_preference(row))
  tables.each_row<ExceptionRow>(exceptions_file, (row, _) => draft.add_exception(row))
  draft.read_funding(edit tables)
  if tables.has(leads_file) { draft.read_leads(edit tables) }
  tables.stop_if_invalid()

  for move in draft.apply_moves() {
    tables.refuse(moves_file, move.line, "the person has no membership at {move.from} on that date")
  }

  tables.stop_if_invalid()
  Records(
    draft.rules, draft.institutes, draft.people, draft.grants, draft.footnotes, draft.deaths,
    draft.leads,
  )
}

fn read_rules(files: Map<Text, Text>) -> Rules {
  text = files.get(rules_file) else fail Invalid { problems: ["{rules_file}: is missing"] }
  json.decode_strict<Rules>(text) catch e { fail Invalid { problems: ["{rules_file}: {e}"] } }
}

fn Draft.read_institutes(edit self, edit tables: Tables) {
  var spellings = InstituteSpellings()
  tables.each_row<InstituteRow>(institutes_file, (row, _) => {
    // Ids name the checking sheets, and some disks ignore case.
    if @institutes.any((id, _) => id.equals_no_case_ascii(row.id)) { fail id_in_use(row.id) }

    institute = Institute { name: row.name, address: row.address }
    spellings.add(institute)
    @institutes[row.id] = institute
  })
}

fn Draft.read_people(edit self, edit tables: Tables) {
  var orcid_owners = Map<Text, Text>()
  tables.each_row<PersonRow>(people_file, (row, _) => {
    if @people.has(row.id) { fail id_in_use(row.id) }
    if row.orcid is some(orcid) {
      owner = orcid_owners.get_or_insert(orcid, row.id)
      if owner != row.id { fail BadRow { reason: "person {owner} has the same ORCID" } }
    }

    @people[row.id] = Person { id: row.id, name: row.name(), orcid: row.orcid }
  })
}

fn read_papers(edit tables: Tables) -> Set<Text> {
  var ids = Set<Text>()
  tables.each_row<PaperRow>(papers_file, (row, _) => {
    if not ids.add(row.id.lower_ascii()) { fail id_in_use(row.id) }
  })

  ids
}

fn Draft.read_footnotes(edit self, edit tables: Tables) {
  var notes = NoteSpellings()
  tables.each_row<FootnoteRow>(footnotes_file, (row, line) => @add_footnote(row, line, edit notes))
  notes.refuse_respelled(@footnotes, edit tables)
}

fn Draft.add_footnote(edit self, row: FootnoteRow, line: Int, edit notes: NoteSpellings) {
  // Only a death can change anything that decides who signs, for where, or who is thanked.
  claim identical(@people, old @people) and identical(@grants, old @grants)
  claim identical(@moves_by_person, old @moves_by_person)
  claim row.kind == :deceased or identical(@deaths, old @deaths)

  @check_person(row.person)
  words = match row.kind {
    :also_at | :now_at => @affiliation_words(row)
    :note => row.note_text()
    :deceased => return @add_death(row)
  }

  if row.kind == :note { notes.add(words, line) }
  if row.paper is some(id) { @check_paper(id) }
  @footnotes.get_or_insert(row.person, []).push(Footnote {
    kind: row.kind,
    words,
    institute: row.institute,
    paper: row.paper,
    period: period_of(row.from, row.to),
  })
}

fn Draft.affiliation_words(self, row: FootnoteRow) -> Text {
  id = row.institute_id()
  institute = @institutes.get(id) else fail unknown("institute", id, institutes_file)
  "{row.kind.opening} {institute.name}, {institute.address}"
}

fn Draft.add_death(edit self, row: FootnoteRow) {
  day = row.day_of_death()
  if @deaths.has(row.person) {
    fail BadRow { reason: "an earlier row has the death of person {row.person}" }
  }

  @deaths[row.person] = day
}

fn Draft.add_membership(edit self, row: MembershipRow) {
  @check_institute(row.institute)
  effect = @rules.roles.get(row.role) else fail unknown("role", row.role, rules_file)
  period = period_of(row.from, row.to)
  @check_alive(row.person, row.from)
  membership = Membership { institute: row.institute, role: row.role, effect, period }
  @person(row.person).memberships.push(membership)
}

fn Draft.add_move(edit self, row: MoveRow, line: Int) {
  @check_person(row.person)
  @check_institute(row.old_institute)
  @check_institute(row.new_institute)
  if row.old_institute == row.new_institute {
    fail BadRow { reason: "both institutes are the same" }
  }

  @check_alive(row.person, row.date)
  move = Move { day: row.date.day_number(), from: row.old_institute, to: row.new_institute, line }
  @moves_by_person.get_or_insert(row.person, []).push(move)
}

// Returns the moves that match no membership.
fn Draft.apply_moves(edit self) -> List<Move> {
  var unmatched = List<Move>()
  for id, own_moves in @moves_by_person {
    edit person = @people.get(id) else panic("add_move checks the person")
    moved = moves.apply(person.memberships, own_moves)
    person.memberships = moved.memberships
    unmatched += moved.unmatched
  }

  unmatched
}

fn Draft.add_leave(edit self, row: LeaveRow) {
  effect = @rules.leaves.get(row.kind) else fail unknown("leave", row.kind, rules_file)
  @person(row.person).leaves.push(Leave { effect, period: period_of(row.from, row.to) })
}

fn Draft.add_preference(edit self, row: NameRow) {
  edit person = @person(row.person)
  preference = row.preference()
  if person.preferences.any(other => other.from == preference.from) {
    fail BadRow { reason: "person {row.person} already has a preference from that date" }
  }

  person.preferences.push(preference)
}

fn Draft.add_exception(edit self, row: ExceptionRow) {
  if row.paper is some(id) { @check_paper(id) }
  if row.institute is some(id) {
    if row.action != :include {
      fail BadRow { reason: "only an inclusion can name an institute" }
    }

    @check_institute(id)
  }

  period = period_of(row.from, row.to)
  exception = Exception { action: row.action, paper: row.paper, period, institute: row.institute }
  @person(row.person).exceptions.push(exception)
}

fn Draft.read_funding(edit self, edit tables: Tables) {
  var spellings = FundingSpellings()
  tables.each_row<FundingRow>(funding_file, (row, _) => @add_grant(row, edit spellings))
}

fn Draft.add_grant(edit self, row: FundingRow, edit spellings: FundingSpellings) {
  if row.institute is some(id) { @check_institute(id) }
  if row.person is some(id) { @check_person(id) }

  funder = Funder { agency: row.agency, country: row.country }
  spellings.add(funder, row.grant)

  period = period_of(row.from, row.to)
  @grants.push(Grant {
    funder,
    number: row.grant,
    institute: row.institute,
    person: row.person,
    period,
  })
}

fn Draft.read_leads(edit self, edit tables: Tables) {
  var positions = Set<(Text, Int)>()
  tables.each_row<LeadRow>(leads_file, (row, line) => @add_lead(row, line, edit positions))
}

// `positions` has each paper and position that an earlier row has taken.
fn Draft.add_lead(edit self, row: LeadRow, line: Int, edit positions: Set<(Text, Int)>) {
  // A row changes only the leads of its own paper.
  claim identical(self, Draft { ..old self, leads: @leads })
  claim every other: Text {
    other == row.paper.lower_ascii() or identical(@leads.get(other), (old @leads).get(other))
  }

  @check_person(row.person)
  @check_paper(row.paper)

  paper = row.paper.lower_ascii()
  position = row.position_number()
  if not positions.add((paper, position)) {
    fail BadRow { reason: "an earlier row has position {position} of paper {row.paper}" }
  }

  // An author is listed once, so can't have two places.
  edit own = @leads.get_or_insert(paper, Map())
  if own.has(row.person) {
    fail BadRow { reason: "an earlier row has person {row.person} as a lead of paper {row.paper}" }
  }

  own[row.person] = Lead { position, line }
}

fn Draft.person(self, id: Str) -> edit Person fails BadRow {
  @people.get(id) else fail unknown("person", id, people_file)
}

fn Draft.check_person(self, id: Str) { _ = @person(id) }

fn Draft.check_alive(self, id: Str, date: Date) {
  if @deaths.get(id) is some(death) and date.day_number() > death {
    fail BadRow { reason: "it begins after person {id}'s death on {date_of(death)}" }
  }
}

fn Draft.check_institute(self, id: Str) {
  if not @institutes.has(id) { fail unknown("institute", id, institutes_file) }
}

fn Draft.check_paper(self, id: Str) {
  if @is_unlisted(id) { fail unknown("paper", id, papers_file) }
}

// Without papers.csv, the ids of papers go unchecked.
fn Draft.is_unlisted(self, paper: Str) -> Bool {
  @papers is some(listed) and not listed.has(paper.lower_ascii())
}

fn id_in_use(id: Str) -> BadRow { BadRow { reason: "the id {id} is already in use" } }

fn unknown(noun: Str, id: Str, file: Str) -> BadRow {
  BadRow { reason: "{noun} \"{id}\" isn't in {file}" }
}

// Compares the whole path from spreadsheets to each file with a model that lives through one
// January a day at a time. The model calls none of the program's code.
import time
import ./loading
import ./tables { Invalid }

type Date = Int where 1 <= it <= 16
type Length = Int where 0 <= it <= 6
type Site = x | y | z
type Family = abel | wang | zhou
type LeaveKind = counts | pauses | suspends
type Action = include | exclude | opt_out

table Scope   | cell: Str {
  this_paper  | "P"
  lower_case  | "p"
  all_papers  | ""
  other_paper | "Q"
}

data Stay { site: Site, is_guest: Bool, from: Date, length: Length }
data Absence { kind: LeaveKind, from: Date, length: Length }
data Ruling { action: Action, scope: Scope, site: Site?, from: Date, length: Length }

type Topic = also_at(Site) | now_at(Site) | note(Wording)
data Aside { topic: Topic, scope: Scope, dates: (Date, Length)? }

// The last has the words of an also_at.
table Wording | cell: Str {
  upper       | "Led"
  lower       | "built"
  like_also   | "Also at x, town"
}

// Leaves the site of someone's first stay, this many days into it.
data Move { after: Length, to: Site }

// `holder` is a position among the histories, which wraps around.
data Grant {
  agency: Family,
  number: Site?,
  site: Site?,
  holder: Length?,
  from: Date,
  length: Length,
}

data Held { site: Site, is_guest: Bool, since: Int }

data Signer {
  id: Text,
  family: Family,
  sites: List<Site>,
  topics: List<Topic>,
  is_dead: Bool,
  is_lead: Bool,
}

data History {
  family: Family,
  first: Stay,
  more: List<Stay>,
  move: Move?,
  absence: Absence?,
  rulings: List<Ruling>,
  asides: List<Aside>,
  dies_after: Length?,  // this many days after the first stay begins
  lead: Length?,        // the lowest comes first on this paper
  other_lead: Length?,
}

data Policy { qualifying: Length, grace: Length, restart_beyond_grace: Length? }

fn History.is_alive_on(self, day: Int) -> Bool {
  if @dies_after is some(days) { day <= @first.from + days } else { true }
}

// The day and destination of the move. One that goes nowhere, or is after a death, isn't written
// down.
fn History.moved(self) -> (Int, Site)? {
  move = try @move
  day = @first.from + min(move.after, @first.length)
  if move.to == @first.site or not @is_alive_on(day) { return none }
  (day, move.to)
}

// The oldest comes first, and one that has been moved dates from the move.
fn History.stays_on(self, day: Int) -> List<Held> {
  var held = List<Held>()
  for stay in [@first] + @more {
    if not 0 <= day - stay.from <= stay.length or not @is_alive_on(day) { continue }
    if @moved() is some((on, to)) and stay.site == @first.site and stay.from <= on <= day {
      held.push(Held { site: to, is_guest: stay.is_guest, since: on })
    } else {
      held.push(Held { site: stay.site, is_guest: stay.is_guest, since: stay.from })
    }
  }

  held.sorted_by(stay => (stay.since, stay.site.name))
}

fn History.was_ever_at(self, site: Site) -> Bool {
  for day in 1..=31 {
    if @stays_on(day).any(stay => stay.site == site) { return true }
  }

  false
}

fn History.rulings_on(self, date: Date) -> List<Ruling> {
  @rulings.filter(ruling => match ruling.scope {
    :other_paper => false
    :this_paper | :lower_case if ruling.action == :opt_out => true
    else => 0 <= date - ruling.from <= ruling.length
  })
}

fn History.is_invited_to(self, site: Site, date: Date) -> Bool {
  @rulings_on(date).any(ruling => ruling.action == :include and ruling.site == site)
}

// The sites that someone signs for, in order of first mention, or none if they don't sign.
fn History.signs_for(self, policy: Policy, date: Date) -> List<Site>? {
  rulings = @rulings_on(date)
  if rulings.any(ruling => ruling.action != :include) { return none }
  chosen = Site.all.filter(site => @is_invited_to(site, date))
  if not chosen.is_empty() {
    return @home_sites(policy, date).filter(site => chosen.has(site)) + chosen
  }

  if rulings.is_empty() { @earned_sites(policy, date) } else { @home_sites(policy, date) }
}

// Where someone signs, or would, if no ruling names a site.
fn History.home_sites(self, policy: Policy, date: Date) -> List<Site> {
  if @earned_sites(policy, date) is some(sites) { return sites }

  var latest = List<Held>()
  for day in 1..=date {
    if not @stays_on(day).is_empty() { latest = @stays_on(day) }
  }

  latest.map(stay => stay.site)
}

// The same by the rules alone.
fn History.earned_sites(self, policy: Policy, date: Date) -> List<Site>? {
  var served = 0, away = 0, is_suspended = false, was_author = false, sites = List<Site>()
  for day in 1..=date {
    stays = @stays_on(day)
    kind: LeaveKind = if @absence is some(leave) and 0 <= day - leave.from <= leave.length {
      leave.kind
    } else {
      :counts
    }

    is_suspended = kind == :suspends
    if stays.all(stay => stay.is_guest) {
      away += 1
      continue
    }

    if policy.restart_beyond_grace is some(extra) and away > policy.grace + extra { served = 0 }
    away = 0
    if kind == :counts { served += 1 }
    was_author = served >= policy.qualifying and not is_suspended
    sites = stays.map(stay => stay.site)
  }

  // The grace period is only for someone who was an author on their last day in an author's role.
  if not was_author or away > policy.grace or is_suspended { return none }

  sites
}

fn Aside.is_in_force(self, date: Date) -> Bool {
  if @dates is some((from, length)) { 0 <= date - from <= length } else { true }
}

fn History.topics_on(self, date: Date, sites: [Site]) -> List<Topic> {
  @asides
    .filter(aside => aside.scope != :other_paper and aside.is_in_force(date))
    .map(aside => aside.topic)
    .filter(topic => not sites.any(site => topic == :also_at(site) or topic == :now_at(site)))
}

fn Topic.words(self) -> Text {
  match self {
    :also_at(site) => "Also at {site.name}, town"
    :now_at(site) => "Now at {site.name}, town"
    :note(wording) => wording.cell
  }
}

fn Signer.has(self, words: Str) -> Bool {
  @topics.any(topic => topic.words() == words) or (@is_dead and words == "Deceased")
}

// Each footnote's mark and words. There are too few to reach z.
fn footnotes_of(signers: [Signer]) -> List<(Text, Text)> {
  var listed = List<(Text, Text)>()
  for signer in signers {
    for words in signer.topics.map(topic => topic.words()).sorted() {
      if listed.any(pair => pair.1 == words) { continue }
      listed.push(("{Char('a' + u8(listed.size))}", words))
    }
  }

  if signers.any(signer => signer.is_dead) { listed.push((`\dag`, "Deceased")) }
  listed
}

fn Signer.footnotes(self, signers: [Signer]) -> List<(Text, Text)> {
  footnotes_of(signers).filter(pair => @has(pair.1))
}

fn Signer.connections(self, signers: [Signer]) -> List<(Site, Text)> {
  var found = List<(Site, Text)>()
  for (_, words) in @footnotes(signers) {
    for topic in @topics.filter(topic => topic.words() == words) {
      if topic is :also_at(site) { found.push_unique((site, "Also at")) }
      if topic is :now_at(site) { found.push_unique((site, "Now at")) }
    }
  }

  found
}

// A note isn't repeated if the author has its words for another reason.
fn Signer.notes(self, signers: [Signer]) -> List<Text> {
  @footnotes(signers).map(pair => pair.1).filter(words => {
    @topics.all(topic => topic is :note(_) or topic.words() != words)
      and not (@is_dead and words == "Deceased")
  })
}

fn id_of(at: Int) -> Text { at.zero_pad(5) }

// The histories' positions, in alphabetical order.
fn in_order(histories: [History]) -> List<Int> {
  List.filled_by(histories.size, at => at).sorted_by(at => Int(histories[at].family))
}

// No two histories get the same one.
fn lead_position(lead: Length, at: Int, people: Int) -> Int { lead * people + at + 1 }

fn leads_first(histories: [History]) -> List<Int> {
  var leads = List<Int>()
  for lead in 0..=6 {
    for at, history in histories {
      if history.lead == lead { leads.push(at) }
    }
  }

  leads + in_order(histories).filter(at => histories[at].lead is none)
}

fn expected_signers(histories: [History], policy: Policy, date: Date) -> List<Signer> {
  leads_first(histories).filter_map(at => {
    history = histories[at]
    sites = try history.signs_for(policy, date)
    topics = history.topics_on(date, sites)
    is_dead = history.dies_after is not none
    Signer {
      id: id_of(at),
      family: history.family,
      sites,
      topics,
      is_dead,
      is_lead: history.lead is not none,
    }
  })
}

fn numbered(signers: [Signer]) -> List<Site> {
  var sites = List<Site>()
  for site in signers.flat_map(signer => signer.sites) { sites.push_unique(site) }
  sites
}

fn Signer.numbers(self, sites: [Site]) -> List<Text> {
  var numbers = List<Text>()
  for at, site in sites {
    if @sites.has(site) { numbers.push("{at + 1}") }
  }

  numbers
}

fn expected_latex(signers: [Signer]) -> List<Text> {
  sites = numbered(signers)
  var lines = signers.map(signer => {
    marks = signer.numbers(sites) + signer.footnotes(signers).map(pair => pair.0)
    "{signer.family.name}\\textsuperscript\{{marks.join(",")}}"
  })

  for at, site in sites { lines.push("\\textsuperscript\{{at + 1}}{site.name}, town") }
  for (sign, words) in footnotes_of(signers) { lines.push("\\textsuperscript\{{sign}}{words}") }
  lines
}

fn expected_xml(signers: [Signer]) -> List<Text> {
  sites = numbered(signers)
  var lines: List<Text> = ["<foaf:name>Test</foaf:name>"]
  var ids = Map<Site, Text>()
  for at, site in sites { ids[site] = "a{at + 1}" }
  for (site, _) in signers.flat_map(signer => signer.connections(signers)) {
    if not ids.has(site) { ids[site] = "x{ids.size - sites.size + 1}" }
  }

  for site, id in ids {
    lines += ["<foaf:Organization id=\"{id}\">", "<foaf:name>{site.name}</foaf:name>"]
  }

  for signer in signers {
    lines.push("<foaf:name>{signer.family.name}</foaf:name>")
    if signer.is_dead { lines.push("<cal:authorStatus>Deceased</cal:authorStatus>") }
    for number in signer.numbers(sites) {
      lines.push("<cal:authorAffiliation organizationid=\"a{number}\"/>")
    }

    for (site, how) in signer.connections(signers) {
      lines.push("<cal:authorAffiliation organizationid=\"{ids[site]}\" connection=\"{how}\"/>")
    }

    lines.push("<cal:authorid source=\"INTERNAL\">{signer.id}</cal:authorid>")
    for words in signer.notes(signers) { lines.push("<cal:authorNote>{words}</cal:authorNote>") }
  }

  lines
}

fn expected_sheet(site: Site, histories: [History], signers: [Signer], date: Date) -> List<Text> {
  var here = List<Text>(), omitted = List<Text>(), elsewhere = List<Text>()
  for at in in_order(histories) {
    var line = "{histories[at].family.name} (id {id_of(at)}, no ORCID)"
    signer = signers.first_where(signer => signer.id == id_of(at))
    leads = signers.filter(other => other.is_lead).map(other => other.id)
    if leads.find(id_of(at)) is some(place) {
      line.add("\nLead author {place + 1} of {leads.size}.")
    }

    for (_, words) in signer?.footnotes(signers) else [] { line.add("\nFootnote: \"{words}\".") }
    if signer is some(found) and found.sites.has(site) {
      here.push(line)
    } else if histories[at].was_ever_at(site) or histories[at].is_invited_to(site, date) {
      if signer is none { omitted.push(line) } else { elsewhere.push(line) }
    }
  }

  place: Text = match numbered(signers).find(site) {
    some(at) => "This is institute {at + 1} on the paper."
    none => "This institute isn't on the paper, since it has no author."
  }

  [place, "On the paper for this institute ({here.size})"]
    + here
    + ["Not on the paper ({omitted.size})"]
    + omitted
    + ["On the paper for other institutes only ({elsewhere.size})"]
    + elsewhere
}

// Each agency is in a country of its own, so it gets a line.
fn expected_thanks(grants: [Grant], people: Int, signers: [Signer], date: Date) -> List<Text> {
  var lines = List<Text>()
  for agency in Family.all {
    due = grants.filter(
      grant => grant.agency == agency
        and 0 <= date - grant.from <= grant.length
        and signers.any(signer => grant.fits(signer, people))
    )
    if due.is_empty() { continue }
    numbers = match Site.all.filter(number => due.any(grant => grant.number == number)) {
      [] => ""
      [only] => " (grant {only.name})"
      [first, second] => " (grants {first.name} and {second.name})"
      else => " (grants x, y and z)"
    }

    lines.push("{agency.name}{numbers}, {agency.name}land")
  }

  lines
}

fn Grant.holder_id(self, people: Int) -> Text? {
  if people == 0 { none } else { @holder.map(holder => id_of(holder % people)) }
}

fn Grant.fits(self, signer: Signer, people: Int) -> Bool {
  (@holder_id(people) else signer.id) == signer.id
    and signer.sites.any(site => (@site else site) == site)
}

fn cells(from: Date, length: Length) -> Text {
  "2026-01-{from.zero_pad(2)},2026-01-{(from + length).zero_pad(2)}"
}

fn footnote_rows(id: Str, history: History) -> Text {
  var rows = ""
  for aside in history.asides {
    topic: Text = match aside.topic {
      :also_at(site) => "also_at,{site.name},"
      :now_at(site) => "now_at,{site.name},"
      :note(wording) => "note,,\"{wording.cell}\""
    }

    dates = aside.dates.map(((from, length)) => cells(from, length)) else ","
    rows.add("{id},{topic},{aside.scope.cell},{dates}\n")
  }

  if history.dies_after is some(days) {
    rows.add("{id},deceased,,,,2026-01-{(history.first.from + days).zero_pad(2)},\n")
  }

  rows
}

fn spreadsheets(histories: [History], grants: [Grant], policy: Policy) -> Map<Text, Text> {
  var people = "", memberships = "", moves = "", leaves = "", exceptions = "", funds = ""
  var asides = "", leads = ""
  for at, history in reverse histories {
    id = id_of(at)
    people.add("{id},,{history.family.name},\n")
    asides.add(footnote_rows(id, history))
    for (paper, lead) in [
      (if at % 2 == 0 { "P" } else { "p" }, history.lead),
      ("Q", history.other_lead),
    ] {
      if lead is some(rank) {
        leads.add("{paper},{lead_position(rank, at, histories.size)},{id}\n")
      }
    }

    for stay in [history.first] + history.more {
      if not history.is_alive_on(stay.from) { continue }  // It would be refused.
      role = if stay.is_guest { "guest" } else { "staff" }
      memberships.add("{id},{stay.site.name},{role},{cells(stay.from, stay.length)}\n")
    }

    if history.moved() is some((on, to)) {
      moves.add("{id},2026-01-{on.zero_pad(2)},{history.first.site.name},{to.name}\n")
    }

    if history.absence is some(leave) {
      leaves.add("{id},{leave.kind.name},{cells(leave.from, leave.length)}\n")
    }

    for ruling in history.rulings {
      paper = ruling.scope.cell
      site = if ruling.action == :include { ruling.site?.name else "" } else { "" }
      exceptions.add(
        "{id},{ruling.action.name},{paper},{cells(ruling.from, ruling.length)},{site}\n"
      )
    }
  }

  for grant in grants {
    funds.add("{grant.agency.name},{grant.agency.name}land,{grant.number?.name else ""},")
    funds.add("{grant.site?.name else ""},{grant.holder_id(histories.size) else ""},")
    funds.add("{cells(grant.from, grant.length)}\n")
  }

  restart = policy.restart_beyond_grace.map(extra => "{policy.grace + extra}") else "null"
  var files = Map<Text, Text>()
  files["rules.json"] = """
    \{"collaboration": "Test", "qualifying_days": {policy.qualifying},
    "grace_days": {policy.grace}, "restart_after_days": {restart},
    "roles": \{"staff": "author", "guest": "non_author"},
    "leaves": \{"counts": "counts", "pauses": "pauses", "suspends": "suspends"}}
    """
  files["institutes.csv"] = "id,name,address\nx,x,town\ny,y,town\nz,z,town\n"
  files["people.csv"] = "id,given_name,family_name,orcid\n{people}"
  files["memberships.csv"] = "person,institute,role,from,to\n{memberships}"
  files["leaves.csv"] = "person,kind,from,to\n{leaves}"
  files["exceptions.csv"] = "person,action,paper,from,to,institute\n{exceptions}"
  files["moves.csv"] = "person,date,old_institute,new_institute\n{moves}"
  files["names.csv"] = "person,from,given_name,family_name,printed_as,sorted_as,native_name"
  files["funding.csv"] = "agency,country,grant,institute,person,from,to\n{funds}"
  if not asides.is_empty() {
    files["footnotes.csv"] = "person,kind,institute,text,paper,from,to\n{asides}"
  }

  if not leads.is_empty() { files["leads.csv"] = "paper,position,person\n{leads}" }

  files
}

fn lines_with(text: Str, markers: [Str]) -> List<Text> {
  text.lines()
    .filter(line => markers.any(marker => line.contains(marker)))
    .map(line => "{line.trim()}")
}

// A home site gets all of someone's history, and any other just their stays there.
fn compare_history(paragraph: Str, history: History, site: Site, is_home: Bool) {
  lines = paragraph.lines().filter(line => not line.starts_with("  Footnote: "))
  for other in Site.all {
    expect lines.any(line => line.contains(" at {other.name}"))
      == (history.was_ever_at(other) and (is_home or other == site))
  }

  var leaves = List<Text>()
  if is_home and history.absence is some(leave) and leave.kind != :counts {
    dates = cells(leave.from, leave.length).replace(",", " to ")
    leaves.push("{dates}: leave that doesn't count as service")
  }

  expect lines_with(paragraph, [": leave"]) == leaves
}

// It's empty for someone who isn't on the sheet.
fn paragraph_on(sheet: Str, id: Str) -> Text {
  rest = sheet.cut_text("(id {id}, ").1 else return ""
  rest.cut_text("\n\n").0
}

fn compare(histories: [History], grants: [Grant], policy: Policy, day: Date) {
  records = loading.load(spreadsheets(histories, grants, policy), "P")
  paper = Paper { id: "P", date: time.Date { year: 2026, month: 1, day } }
  signers = expected_signers(histories, policy, day)
  if signers.is_empty() or signers.any(signer => signer.sites.is_empty()) {
    expect prepare(records, paper) fails Invalid { .. }
    return
  }

  // A lead who doesn't sign stops the paper, so go on without their rows.
  lead_count = signers.count(signer => signer.is_lead)
  absent = histories.count(history => history.lead is not none) - lead_count
  if absent > 0 {
    var problems = List<Text>()
    _ = prepare(records, paper) catch e { problems = e.problems }
    expect problems.size == absent and problems.all(problem => problem.starts_with("leads.csv:"))
    corrected = histories.map(history => {
      if history.signs_for(policy, day) is none {
        History { ..history, lead: none }
      } else {
        history
      }
    })

    return compare(corrected, grants, policy, day)
  }

  prepared = prepare(records, paper)
  for at, history in histories {
    // A ruling that names this paper is either followed or warned of.
    ignored = history.rulings.count(
      ruling => ruling.scope is :this_paper | :lower_case
        and not history.rulings_on(day).has(ruling)
    )
    missed = history.asides.count(
      aside => aside.scope is :this_paper | :lower_case and not aside.is_in_force(day)
    )
    expect prepared.warnings.count(warning => warning.contains(id_of(at))) == ignored + missed
  }

  footnote_count: Text = match footnotes_of(signers).size {
    0 => " this paper"
    1 => " this paper; 1 footnote"
    count => " this paper; {count} footnotes"
  }

  expect prepared.summary.ends_with(
    footnote_count + match lead_count {
      0 => ""
      1 => "; 1 lead author"
      count => "; {count} lead authors"
    }
  )

  files = prepared.files
  expect files.size == 3 + Site.all.size
  expect lines_with(files["authors.tex"], ["superscript"])
      .map(line => "{line.trim_suffix(",").trim_suffix(`\par`)}")
    == expected_latex(signers)
  expect lines_with(files["authors.xml"], [
    "<foaf:name>", "<foaf:Organization", "organizationid", "INTERNAL", "authorStatus", "authorNote",
  ]) == expected_xml(signers)
  expect lines_with(files["acknowledgments.tex"], ["land"])
      .map(line => "{line.trim_chars(ascii_set(";."))}")
    == expected_thanks(grants, histories.size, signers, day)
  for site in Site.all {
    sheet = files["sheets/{site.name}.txt"]
    expect lines_with(sheet, ["n the paper", "(id ", "Lead", "Footnote"]).join("\n")
      == expected_sheet(site, histories, signers, day).join("\n")
    for at, history in histories {
      is_home = history.home_sites(policy, day).has(site)
      compare_history(paragraph_on(sheet, id_of(at)), history, site, is_home)
    }
  }
}

fn compare_every_date(histories: [History], grants: [Grant], policy: Policy) {
  for day in 1..=16 {
    compare(histories, grants, policy, day)

    // One author with no institute stops the paper, so try it without them too.
    placed =
      histories.filter(history => not (history.signs_for(policy, day)?.is_empty() else false))
    if placed.size < histories.size { compare(placed, grants, policy, day) }
  }
}

fn without_leads(histories: [History]) -> List<History> {
  histories.map(history => History { ..history, lead: none, other_lead: none })
}

test "every file matches the model on every date" (
  histories: List<History>,
  grants: List<Grant>,
  policy: Policy,
) {
  plain =
    without_leads(histories).map(history => History { ..history, asides: [], dies_after: none })
  compare_every_date(plain, grants, policy)
}

test "with footnotes and deaths, every file matches the model on every date" (
  histories: List<History>,
  grants: List<Grant>,
  policy: Policy,
) {
  compare_every_date(without_leads(histories), grants, policy)
}

test "with leads, footnotes and deaths, every file matches the model on every date" (
  histories: List<History>,
  grants: List<Grant>,
  policy: Policy,
) {
  compare_every_date(histories, grants, policy)
}

// `holder` is a position among the histories, which wraps around.
data FalseDeath { holder: Length, scope: Scope, dates: (Date, Length)? }

test "each note that reads as a death is refused, whatever else is in the records" (
  histories: List<History>,
  grants: List<Grant>,
  policy: Policy,
  notes: List<FalseDeath>,
) {
  if histories.is_empty() { return }
  var rows = ""
  for note in notes {
    dates = note.dates.map(((from, length)) => cells(from, length)) else ","
    rows.add("{id_of(note.holder % histories.size)},note,,Deceased,{note.scope.cell},{dates}\n")
  }

  var files = spreadsheets(histories, grants, policy), problems = List<Text>()
  files.get_or_insert("footnotes.csv", "person,kind,institute,text,paper,from,to\n").add(rows)
  _ = loading.load(files, "P") catch e { problems = e.problems }
  expect problems.size == notes.size
  expect problems.all(problem => problem.ends_with("the kind deceased"))
}

// Compares the whole path from spreadsheets to LaTeX with a model that lives through one January a
// day at a time. The model calls none of the program's code.
import time
import ./loading

type Date = Int where 1 <= it <= 16
type Length = Int where 0 <= it <= 6
type Site = x | y | z
type Family = abel | wang | zhou
type LeaveKind = counts | pauses | suspends
type Action = include | exclude | opt_out

data Stay { site: Site, is_guest: Bool, from: Date, length: Length }
data Absence { kind: LeaveKind, from: Date, length: Length }
data Ruling { action: Action, is_for_other_paper: Bool, from: Date, length: Length }

data History {
  family: Family,
  first: Stay,
  more: List<Stay>,
  absence: Absence?,
  rulings: List<Ruling>,
}

data Policy { qualifying: Length, grace: Length, restart_beyond_grace: Length? }

// The sites that someone signs for, in order, or none if they don't sign.
fn History.signs_for(self, policy: Policy, date: Date) -> List<Site>? {
  rulings = @rulings.filter(
    ruling => not ruling.is_for_other_paper and 0 <= date - ruling.from <= ruling.length
  )
  if rulings.any(ruling => ruling.action != :include) { return none }
  if not rulings.is_empty() { return [Site.z] }

  var served = 0, away = 0, is_suspended = false, was_author = false, sites = List<Site>()
  for day in 1..=date {
    stays = ([@first] + @more).filter(stay => 0 <= day - stay.from <= stay.length)
    kind: LeaveKind = if @absence is some(leave) and 0 <= day - leave.from <= leave.length {
      leave.kind
    } else {
      :counts
    }

    is_suspended = kind == :suspends
    if stays.all(stay => stay.is_guest) {
      away += 1
      continue
    }

    if policy.restart_beyond_grace is some(extra) and away > policy.grace + extra { served = 0 }
    away = 0
    if kind == :counts { served += 1 }
    was_author = served >= policy.qualifying and not is_suspended
    sites = stays.sorted_by(stay => (stay.from, stay.site.name)).map(stay => stay.site)
  }

  // The grace period is only for someone who was an author on their last day in an author's role.
  if not was_author or away > policy.grace or is_suspended { return none }

  sites
}

fn expected_lines(histories: [History], policy: Policy, date: Date) -> List<Text> {
  var lines = List<Text>(), numbered = List<Site>()
  for family in Family.all {
    for history in histories.filter(history => history.family == family) {
      sites = history.signs_for(policy, date) else continue
      for site in sites { numbered.push_unique(site) }
      var numbers = List<Text>()
      for at, site in numbered {
        if sites.has(site) { numbers.push("{at + 1}") }
      }

      lines.push("{family.name}\\textsuperscript\{{numbers.join(",")}}")
    }
  }

  for at, site in numbered { lines.push("\\textsuperscript\{{at + 1}}{site.name}, town") }
  lines
}

fn cells(from: Date, length: Length) -> Text {
  "2026-01-{from.zero_pad(2)},2026-01-{(from + length).zero_pad(2)}"
}

fn spreadsheets(histories: [History], policy: Policy) -> Map<Text, Text> {
  var people = "", memberships = "", leaves = "", exceptions = ""
  for at, history in reverse histories {
    id = at.zero_pad(5)
    people.add("{id},,{history.family.name},\n")
    for stay in [history.first] + history.more {
      role = if stay.is_guest { "guest" } else { "staff" }
      memberships.add("{id},{stay.site.name},{role},{cells(stay.from, stay.length)}\n")
    }

    if history.absence is some(leave) {
      leaves.add("{id},{leave.kind.name},{cells(leave.from, leave.length)}\n")
    }

    for ruling in history.rulings {
      paper = if ruling.is_for_other_paper { "Q" } else { "P" }
      site = if ruling.action == :include { "z" } else { "" }
      exceptions.add(
        "{id},{ruling.action.name},{paper},{cells(ruling.from, ruling.length)},{site}\n"
      )
    }
  }

  restart = policy.restart_beyond_grace.map(extra => "{policy.grace + extra}") else "null"
  var files = Map<Text, Text>()
  files["rules.json"] = """
    \{"collaboration": "Test", "qualifying_days": {policy.qualifying},
    "grace_days": {policy.grace}, "restart_after_days": {restart},
    "roles": \{"staff": "author", "guest": "non_author"},
    "leaves": \{"counts": "counts", "pauses": "pauses", "suspends": "suspends"}}
    """
  files["institutes.csv"] = "id,name,address\nx,x,town\ny,y,town\nz,z,town\n"
  files["people.csv"] = "id,given_name,family_name,orcid\n{people}"
  files["memberships.csv"] = "person,institute,role,from,to\n{memberships}"
  files["leaves.csv"] = "person,kind,from,to\n{leaves}"
  files["exceptions.csv"] = "person,action,paper,from,to,institute\n{exceptions}"
  files["moves.csv"] = "person,date,old_institute,new_institute"
  files["names.csv"] = "person,from,given_name,family_name,printed_as,sorted_as,native_name"
  files["funding.csv"] = "agency,country,grant,institute,person,from,to"
  files
}

test "the typeset list matches the model on every date" (histories: List<History>, policy: Policy) {
  records = loading.load(spreadsheets(histories, policy))
  for day in 1..=16 {
    paper = Paper { id: "P", date: time.Date { year: 2026, month: 1, day } }
    expected = expected_lines(histories, policy, day)
    if expected.is_empty() {
      expect prepare(records, paper) fails Invalid { .. }
      continue
    }

    printed = prepare(records, paper).files["authors.tex"]
      .lines()
      .filter(line => line.contains("superscript"))
      .map(line => "{line.trim_suffix(",").trim_suffix(`\par`)}")
    expect printed == expected
  }
}

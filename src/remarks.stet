// The sentences under a person's name, which are the same on every sheet that lists them.
import ./author_list { Author, AuthorList }
import ./decisions { Decision, Paper, applies }
import ./footnote_list { FootnoteList }
import ./people { Person }
import ./periods { Day, date_of }
import ./rules { Rules }
import ./service { service_on, standing_on }
import ./spelling { appearance_key }

// What one paper's remarks are made from.
pub type Remarks {
  rules: read Rules,
  paper: read Paper,
  footnotes: read FootnoteList,
  printed_counts: Map<Text, Int>,  // of the authors, by the key of their printed name
  lead_places: Map<Text, Int>,
}

pub fn Remarks.new(
  list: AuthorList,
  footnotes: FootnoteList,
  rules: Rules,
  paper: Paper,
) -> Remarks {
  var printed_counts = Map<Text, Int>()
  for author in list.authors {
    printed_counts.increment(appearance_key(author.name.printed()))
  }

  Remarks { rules, paper, footnotes, printed_counts, lead_places: list.lead_places() }
}

// `author` is how the person appears on the paper, or would if they signed.
pub fn Remarks.about(self, person: Person, author: Author, decision: Decision) -> List<Text> {
  var lines = if decision == :signs { @on_printing(author) } else { List<Text>() }
  lines += on_exceptions(person, @paper, decision)
  lines += @footnotes.of(person.id).map(own => "Footnote: \"{own.footnote.words}\".")
  lines.push("By the rules: {explain_standing(person, @rules, @paper.day())}.")
  lines
}

fn Remarks.on_printing(self, author: Author) -> List<Text> {
  var lines = List<Text>()
  if @lead_places.get(author.id) is some(rank) {
    lines.push("Lead author {rank} of {@lead_places.size}.")
  }

  printed = author.name.printed()
  has_namesake = @printed_counts[appearance_key(printed)] > 1
  namesake = if has_namesake { ", and so is someone else" } else { "" }
  lines.push("Printed as \"{printed}\"{namesake}.")
  if author.name.native is some(native) { lines.push("The journal also gets \"{native}\".") }
  lines
}

fn on_exceptions(person: Person, paper: Paper, decision: Decision) -> List<Text> {
  actions = person.exceptions
    .filter(exception => applies(exception, paper))
    .map(exception => exception.action)
  var lines = List<Text>()
  if actions.has(:opt_out) { lines.push("Opted out.") }
  if actions.has(:exclude) { lines.push("Excluded by an exception.") }
  if actions.has(:include) {
    lines.push(
      if decision == :signs { "Included by an exception." } else { "That overrides an inclusion." }
    )
  }

  lines
}

fn explain_standing(person: Person, rules: Rules, day: Day) -> Text {
  service =
    service_on(person, rules, day) else return "hasn't yet held a role that earns authorship"
  served = "has served {service.days.with_noun("day", "days")}"
  ended = "ended on {date_of(service.window.last)}"
  grace = "the {rules.grace_days}-day grace period"
  match standing_on(person, rules, day) {
    :member => "{served}, and qualifies"
    :unqualified => "{served}, and needs {rules.qualifying_days.with_commas()} to qualify"
    :suspended => "{served}, but is on a leave that suspends authorship"
    :left_suspended => "was suspended when their author's role {ended}, so has no grace period"
    :in_grace => "service {ended}, and {grace} isn't over"
    :lapsed => "service {ended}, and {grace} is over"
    :no_service => panic("this person has service")
  }
}

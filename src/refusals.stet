// Why a paper can't be published, though its records could be loaded.
import ./author_list { AuthorList }
import ./decisions { Paper, decide, should_sign }
import ./record_files { exceptions_file, leads_file }
import ./records { Records }
import ./tables { Invalid }

pub fn publishable_list(records: Records, paper: Paper) -> AuthorList {
  list = AuthorList(records.people, records.rules, paper, records.leads_of(paper))
  if list.authors.is_empty() {
    fail Invalid { problems: ["nobody is an author on {paper.date}"] }
  }

  without_institute = list.authors.filter(author => author.institutes.is_empty()).map(author => {
    "{exceptions_file}: name an institute for person {author.id}, who hadn't joined by {paper.date}"
  })

  absent = absent_leads(records, paper)
  prove absent.is_empty() != any person in records.people {
    records.leads_of(paper).has(person.id) and not should_sign(person, records.rules, paper)
  }

  prove without_institute.is_empty() != any author in list.authors { author.institutes.is_empty() }
  problems = without_institute + absent
  if not problems.is_empty() { fail Invalid { problems } }

  list
}

// Being a lead makes nobody an author, and to pass over the row would hide their absence.
fn absent_leads(records: Records, paper: Paper) -> List<Text> {
  claim result.is_empty() == every person in records.people {
    if records.leads_of(paper).has(person.id) { should_sign(person, records.rules, paper) }
  }

  leads = records.leads_of(paper)
  records.people.filter_map(person => {
    lead = try leads.get(person.id)
    reason: Text = match decide(person, records.rules, paper) {
      :signs => return none
      :opted_out => "have opted out"
      :excluded => "are excluded by an exception"
      :not_eligible => "aren't eligible on {paper.date}"
    }

    "{leads_file}:{lead.line}: person {person.id} can't be a lead author, since they {reason}"
  })
}

// The few authors who come ahead of the alphabet on one paper.

// `line` is that of its row in leads.csv.
pub data Lead { position: Int, line: Int }

// One paper's leads, by person.
pub type Leads = Map<Text, Lead>

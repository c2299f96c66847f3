# Notes

## Open questions
None.

## Rules that must always hold
1. No day counts twice toward qualifying, however my memberships overlap. No day that I served is missed, and none after my death counts.
2. If I'm eligible and haven't opted out, I'm on the list exactly once, even if someone shares my name. Otherwise I'm not on it. An opt-out that names a paper keeps me off it, whatever date it's run for.
3. Leaving never makes me an author: if the rules didn't admit me on my last day in an author's role, they don't admit me until I hold one again.
4. A paper's lead authors open its list in the order of their positions, and the others keep their order among themselves. One paper's leads change nothing in another paper's files.
5. Institutes are numbered 1, 2, 3… and footnotes are lettered a, b, c… as they first appear. The numbers and marks after my name are exactly those of my institutes and footnotes.
6. A paper lists its authors' institutes and footnotes, and thanks everyone who funds them on its date. It has no others, and none twice, even in two spellings. The journal's file also lists the institutes that an author is also at or now at, with no number.
7. No footnote but a death changes who signs, the institutes' numbers, or who is thanked.
8. No inclusion changes which institutes are sent the dated lines of my leaves and my memberships elsewhere.
9. A record that can't be understood is never skipped, and no visible `.csv` file among the records is passed over in silence.
10. A run that fails never leaves a partial set of files, and `--replace` never deletes a file that the program didn't write.

## Other rules that a user would notice

### Who signs, and for where
- One set of rules covers the whole history.
- Exceptions rank by their action alone, so an exclusion from all papers beats an inclusion that names this one.
- Days of grace don't count toward qualifying, and someone who leaves before qualifying gets none.
- A leave isn't a gap in membership, so it never restarts service or starts the grace period.
- Rejoining during a grace period, and then leaving while suspended, loses the rest of it.
- If one author brings in several new institutes, the oldest current membership is numbered first, and ties go by institute id.

### Names and their order
- Names sort letter by letter, ignoring case, accents, spaces, punctuation and marks such as ʿ: by family name, initials, given names, and then id. A particle is part of the family name.
- Namesakes are printed alike, and their sheets say so. Native names go in the journal's file and the sheets, but not the LaTeX.
- A name's cell with only spaces is blank. A zero-width space isn't taken for a space, and a tab inside a name is refused.

### Spellings
- An agency may be spelled differently in different countries, so "the Ministry of Science" in Peru and "Ministry of science" in Norway are both accepted.
- An agency with no country, such as "Fund, Peru", is a spelling of "Fund" in Peru.
- Since spaces never count in a spelling, a leading "the" is dropped even from a longer word, so "Theta" and "TA" are one name. So are any two texts that have no letter or digit.
- Grant numbers and namesakes have a narrower rule for spellings than README.md gives. Two are alike if they differ only in capitals, spaces or invisible characters, or in how an accent, a ligature, a dash or a quotation mark was typed. So grants 1.23 and 12.3 are different.
- A note with just the words of an `also_at` or a `now_at` shares its letter. If one author has both, the journal gets only the affiliation.

### The thanks
- Funders are sorted by country and then agency, and those with no country come first. Sorting ignores an agency's leading word "the", but not a country's, so "The Netherlands" comes after "Switzerland".
- If the last words of the thanks end in a full stop, as "U.S.A." does, no other is added.

### The sheets
- A sheet shows every exception that applies, but never the reason for one, or the kind of a leave.
- A person's "By the rules" line can give their days of service, the day it ended, or that they're suspended.
- A sheet says that someone has no grace period only on dates when they'd otherwise sign in one. If they're unqualified, still on the leave, or past the days of grace, it gives that reason.

### Refusals and warnings
- Two people with one ORCID are refused. So are a second spelling of one of a funder's grant numbers, and a move from an institute where the person isn't a member that day.
- A lead's position may have leading zeros, so `01` is 1, but it has to fit in 63 bits. One person twice among a paper's leads is refused at the later row.
- A person who has no membership and doesn't sign gets a warning, since no institute would miss them.
- A footnote that names the paper but misses its date gets a warning even if the person doesn't sign.

### Saving
- A sheet gives its own path, and `--replace` removes the sheet of an institute that's no longer in the records only if that line is intact.
- `--replace` refuses a link, or another user's folder, and waits for any other `--replace` of a folder that has the same parent.
- The same records, paper and date give the same files, in any order of rows. So the XML's creation date is the paper's date.

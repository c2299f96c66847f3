# Notes

## Open questions
- Must an agency have one spelling across countries, as a country must across agencies? For now it needn't: "the Ministry of Science" in Peru and "Ministry of science" in Norway are two funders, and neither is thanked twice.

## Rules that must always hold
1. No day counts twice toward qualifying, however my memberships overlap, and no day that I served is missed.
2. If I'm eligible and haven't opted out, I'm on the list exactly once, even if someone shares my name.
3. If I opted out, or I'm not eligible, I'm not on the list.
4. Institutes are numbered 1, 2, 3… as they first appear, and the numbers after my name are those of my institutes.
5. No institute is listed twice, or without an author. The journal's file also lists those that an author is also at or now at, with no number.
6. Everyone who funds the paper's authors on its date is thanked once, and nobody else is.
7. A record that can't be understood is never skipped, and a run that fails never leaves a partial set of files.
8. Leaving never makes me an author: if the rules didn't admit me on my last day in an author's role, they don't admit me until I hold one again.
9. If an opt-out of mine names a paper, I'm never on that paper, whatever date it's run for.
10. No inclusion changes which institutes are sent the dated lines of my leaves and my memberships elsewhere.
11. Letters run a, b, c… as footnotes first appear, no footnote is listed twice or without an author, and my marks are exactly those of my footnotes.
12. No footnote but a death changes who signs, the institutes' numbers, or who is thanked.
13. No day after my death counts as service.
14. A paper's lead authors open its list in the order of their positions, and the others keep their order among themselves.
15. One paper's leads change nothing in another paper's files.
16. No visible `.csv` file among the records is passed over in silence.
17. `--replace` never deletes a file that the program didn't write.
18. No institute, funder or footnote is listed twice in two spellings.

## Other rules that a user would notice
- One set of rules covers the whole history.
- Exceptions rank by their action alone, so an exclusion from all papers beats an inclusion that names this one. The sheets show every one that applies.
- A person signs for every institute where they hold any role on the paper's date. In the grace period, it's those of their last day of service. An included former member signs for their last institutes, unless the inclusion names others. Someone who left while suspended has no grace period, so if they're included, they sign for where they hold a role now, or else last held one.
- If one author brings in several new institutes, the oldest current membership is numbered first, and ties go by institute id. Among the institutes that their inclusions name, those that they'd sign for anyway keep that order, and the rest follow by id.
- Days of grace don't count toward qualifying, and someone who leaves before qualifying gets none.
- A leave isn't a gap in membership, so it never restarts service or starts the grace period. A suspension lasts just as long as its leave, unless it covers the person's last day in an author's role.
- Rejoining during a grace period, and then leaving while suspended, loses the rest of it.
- An institute's sheet has a person's whole history only if they would sign for it, were they an author with no inclusion that names an institute. Otherwise it has just their memberships there. Every sheet that lists them has their "By the rules" line, which can give their days of service, the day it ended, or that they're suspended.
- A sheet says that someone has no grace period only on dates when they'd otherwise sign in one. If they're unqualified, still on the leave, or past the days of grace, it gives that reason.
- Names sort letter by letter, ignoring case, accents, spaces, punctuation and marks such as ʿ: by family name, initials, given names, and then id. A particle is part of the family name.
- Namesakes are printed alike, and their sheets say so, even if they're two spellings of one name. Native names go in the journal's file and the sheets, but not the LaTeX.
- A single no-break space inside a name is kept, and a name's cell with only spaces is blank. A zero-width space isn't taken for a space, and a tab inside a name is refused.
- A change of given or family name drops the printed, sorted and native forms of the old one.
- A move leaves alone any membership at the old institute that begins after it. A move from an institute where the person isn't a member that day is refused.
- Also refused: two people with one ORCID, a second spelling of one of a funder's grant numbers, an author with no institute, and a paper with no author.
- Grant numbers and namesakes have a narrower rule for spellings than README.md gives. Two are alike if they differ only in capitals, spaces or invisible characters, or in how an accent, a ligature, a dash or a quotation mark was typed. So grants 1.23 and 12.3 are different.
- Since spaces never count in a spelling, a leading "the" is dropped even from a longer word, so "Theta" and "TA" are one name. So are any two texts that have no letter or digit.
- An agency with no country, such as "Fund, Peru", is a spelling of "Fund" in Peru.
- A person who has no membership and doesn't sign gets a warning, since no institute would miss them.
- Funders are sorted by country and then agency, ignoring a leading "the". Those with no country come first.
- If the last words of the thanks end in a full stop, as "U.S.A." does, no other is added.
- A death shortens only memberships. Leaves, exceptions and grants keep their dates, and may begin after it.
- A footnote that names the paper but misses its date gets a warning even if the person doesn't sign.
- A note with just the words of an `also_at` or a `now_at` shares its letter. If one author has both, the journal gets only the affiliation.
- A note with more words than "Deceased", such as "Deceased in May", is an ordinary note.
- A lead's position is just digits, so `01` is 1, but `1.0` and `+1` are refused. So is one that doesn't fit in 63 bits.
- One person twice among a paper's leads is refused at the later row.
- An institute that's only in footnotes is still told by its sheet that it isn't on the paper.
- Sheets never show the kind of a leave, or the reason for an exception.
- A sheet gives its own path, and `--replace` removes the sheet of an institute that's no longer in the records only if that line is intact.
- `--replace` refuses a link, or another user's folder, and waits for any other `--replace` of a folder that has the same parent.
- The same records, paper and date give the same files, in any order of rows. So the XML's creation date is the paper's date.

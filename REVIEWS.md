# Reviews

## 2027-01-08, of 4c92813

Three small bugs. None changes who signs or their order, and none loses a file. I found none in lead authors.

### What I tried
- 2,000 random histories, with moves, leaves, deaths, exceptions, footnotes and leads, against a day-by-day model of my own. Authors, order, numbers, marks, leads' places and refusals all agreed, and shuffling the rows changed no file.
- Odd `leads.csv` files (empty, cut short, doubled, joined rows, ditto marks, other separators, extreme positions), 50 awkward names, second spellings, and extreme dates and rules.
- `--replace` on a file, on links, on the records, on a folder with hidden files or another paper's folder in it, and eight runs at once. No file of mine was lost, and no folder was mixed.
- 20,000 authors, all leads, with 1,000 institutes, 200,000 memberships and 20,000 grants: about 6 seconds.
- Not tried: running the LaTeX, since I had no TeX.

### Bugs, worst first
Each case starts from a copy of `example/`, adds the rows shown, and runs `--paper HLX-2027-01 --date 2027-06-01`.

**1. A Turkish funder or institute is listed twice if one row is in capitals.** In `funding.csv`:

    TÜBİTAK,Türkiye,,fjord,,,
    Tübitak,Türkiye,,lakes,,,

- Right: the second row is refused, as it is for `CONICET` and `Conicet`. By NOTES.md, texts that differ only in capitals are spellings of one name, and a funder is thanked once (rule 6).
- Got: exit code 0, no warning, and thanks to `TÜBİTAK and Tübitak, Türkiye`.
- Institutes too (rule 5): add `isik,Işık University,Istanbul` and `isik2,IŞIK UNIVERSITY,Istanbul` to `institutes.csv`, and `103,isik,physicist,2020-01-01,` and `104,isik2,physicist,2020-01-01,` to `memberships.csv`. They're printed as institutes 6 and 7.
- A ligature too, which NOTES.md also counts as a spelling: `Fondation Cœur,France,,,,,` and `Fondation Coeur,France,,,,,` are both thanked.

**2. One footnote is printed twice, under two letters.** In `footnotes.csv`, with the ó typed as `o` and U+0301:

    103,note,,"Also at Universidad de la Pampa Alta, Córdoba, Argentina",,,

- Right: it shares the letter of person 101's `also_at`, or is refused as a second spelling, as it would be beside another note. No footnote is listed twice (rule 11).
- Got: exit code 0, no warning, and footnotes `a` and `b` that look exactly alike. With an ordinary ó and a no-break space after "Alta," it's the same.

**3. Two extra columns with one heading stop the run.** Replace `leads.csv` with:

    paper,position,person,note,note
    HLX-2027-01,1,101,a,b

- Right: one lead author. README.md says that extra columns are ignored unless one seems to hide a row, and this isn't among the wrong refusals that it lists.
- Got: exit code 1, and `leads.csv:1: two columns have the same name`.

### For the owner to decide
These look deliberate, or the notes don't rule them out, but each could hurt someone. The run is the same unless it says otherwise, and none gives a warning.

- **A misnamed `Footnotes.csv` loses the deaths, and so changes who signs.** On 2026-12-01, J.-P. Aubert then signs, with no dagger, though his grace period is over. README.md says only that the file counts as absent. `Leads.csv` is ignored likewise. Should a name that differs only in capitals be refused?
- **A mistyped paper id loses an opt-out or a lead.** Without `papers.csv`, the person in `103,opt_out,HLX-2027-1,,,,` signs, and the lead in `HLX-2027-1,3,103` stays in the alphabet. Should `papers.csv` be required?
- **An opt-out can hide in an extra column.** With the exception `104,include,,,,,"asked 103,opt_out,,,,,"`, person 103 signs. So they do if their row runs into the header and the other rows are padded. You've settled this check before.
- **A country's spellings aren't compared across agencies, and its "The" counts.** `NWO,The Netherlands,,,,,` and `NWO,Netherlands,,,,,` thank NWO twice, the first after Switzerland. `DOE,USA,,,,,` and `NSF,usa,,,,,` make two clauses.
- **A note of "Deceased." or "(Deceased)" is accepted.** It reads as a death but ends no membership, so the person goes on signing.
- **A former institute can tell the kind of a leave.** Add the membership `109,pampa,student,2010-01-01,2012-01-01`, and run 2026-12-01. Pampa's sheet says that he "is on a leave that suspends authorship", and in the example only `industry` does. You've settled that this line stays.
- **Initials have one letter each.** The given name `Yu.A.` is printed `Y.A.`, unless `printed_as` says otherwise. The sheet does show it.

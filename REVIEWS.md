# Reviews

## 2027-01-08, of 4c92813

Three small bugs. None changes who signs or their order, and none loses a file. I found none in lead authors.

### What I tried
- 2,000 random histories, with moves, leaves, deaths, exceptions, footnotes and leads, against a day-by-day model of my own. Authors, order, numbers, marks, leads' places and refusals all agreed, and shuffling the rows changed no file.
- Odd `leads.csv` files (empty, cut short, doubled, joined rows, ditto marks, other separators, extreme positions), 50 awkward names, second spellings, and extreme dates and rules.
- `--replace` on a file, on links, on the records, on a folder with hidden files or another paper's folder in it, and eight runs at once. No file of mine was lost, and no folder was mixed.
- 20,000 authors, all leads, with 1,000 institutes, 200,000 memberships and 20,000 grants: about 6 seconds.
- Not tried: running the LaTeX, since I had no TeX.

### Bugs, worst first
Each case starts from a copy of `example/`, adds the rows shown, and runs `--paper HLX-2027-01 --date 2027-06-01`.

**1. A Turkish funder or institute is listed twice if one row is in capitals.** In `funding.csv`:

    TÜBİTAK,Türkiye,,fjord,,,
    Tübitak,Türkiye,,lakes,,,

- Right: the second row is refused, as it is for `CONICET` and `Conicet`. By NOTES.md, texts that differ only in capitals are spellings of one name, and a funder is thanked once (rule 6).
- Got: exit code 0, no warning, and thanks to `TÜBİTAK and Tübitak, Türkiye`.
- Institutes too (rule 5): add `isik,Işık University,Istanbul` and `isik2,IŞIK UNIVERSITY,Istanbul` to `institutes.csv`, and `103,isik,physicist,2020-01-01,` and `104,isik2,physicist,2020-01-01,` to `memberships.csv`. They're printed as institutes 6 and 7.
- A ligature too, which NOTES.md also counts as a spelling: `Fondation Cœur,France,,,,,` and `Fondation Coeur,France,,,,,` are both thanked.

**2. One footnote is printed twice, under two letters.** In `footnotes.csv`, with the ó typed as `o` and U+0301:

    103,note,,"Also at Universidad de la Pampa Alta, Córdoba, Argentina",,,

- Right: it shares the letter of person 101's `also_at`, or is refused as a second spelling, as it would be beside another note. No footnote is listed twice (rule 11).
- Got: exit code 0, no warning, and footnotes `a` and `b` that look exactly alike. With an ordinary ó and a no-break space after "Alta," it's the same.

**3. Two extra columns with one heading stop the run.** Replace `leads.csv` with:

    paper,position,person,note,note
    HLX-2027-01,1,101,a,b

- Right: one lead author. README.md says that extra columns are ignored unless one seems to hide a row, and this isn't among the wrong refusals that it lists.
- Got: exit code 1, and `leads.csv:1: two columns have the same name`.

### For the owner to decide
These look deliberate, or the notes don't rule them out, but each could hurt someone. The run is the same unless it says otherwise, and none gives a warning.

- **A misnamed `Footnotes.csv` loses the deaths, and so changes who signs.** On 2026-12-01, J.-P. Aubert then signs, with no dagger, though his grace period is over. README.md says only that the file counts as absent. `Leads.csv` is ignored likewise. Should a name that differs only in capitals be refused?
- **A mistyped paper id loses an opt-out or a lead.** Without `papers.csv`, the person in `103,opt_out,HLX-2027-1,,,,` signs, and the lead in `HLX-2027-1,3,103` stays in the alphabet. Should `papers.csv` be required?
- **An opt-out can hide in an extra column.** With the exception `104,include,,,,,"asked 103,opt_out,,,,,"`, person 103 signs. So they do if their row runs into the header and the other rows are padded. You've settled this check before.
- **A country's spellings aren't compared across agencies, and its "The" counts.** `NWO,The Netherlands,,,,,` and `NWO,Netherlands,,,,,` thank NWO twice, the first after Switzerland. `DOE,USA,,,,,` and `NSF,usa,,,,,` make two clauses.
- **A note of "Deceased." or "(Deceased)" is accepted.** It reads as a death but ends no membership, so the person goes on signing.
- **A former institute can tell the kind of a leave.** Add the membership `109,pampa,student,2010-01-01,2012-01-01`, and run 2026-12-01. Pampa's sheet says that he "is on a leave that suspends authorship", and in the example only `industry` does. You've settled that this line stays.
- **Initials have one letter each.** The given name `Yu.A.` is printed `Y.A.`, unless `printed_as` says otherwise. The sheet does show it.

## 2027-01-08, a second review, of 93b2659

Five more small bugs. None changes who signs or their order. One loses a file, but only within a fraction of a second. The code hasn't changed since the review above, so its findings stand, and aren't repeated here.

### What I tried
- 1,500 random records against a model of my own, for what the first review's model left out: name preferences, the XML's names, the sentence of thanks, and each sheet's sections, days of service, histories and namesakes. All agreed.
- Sorting 31 family names with letters such as Ə, Đ, Ŋ and ß, and the initials of 21 odd given names.
- Ten of the spreadsheets cut short at every byte, other encodings and line endings, odd `rules.json` files, linked records, and odd ids, paths and options. Nothing panicked.
- A write that fails, Ctrl-C and `kill -9` during `--replace`. The old folder stayed whole, and the next run cleared away the hidden, unfinished one.
- Other large shapes: 720,000 monthly memberships, 5,000 institutes, 20,000 funders, and 2,000 papers with 200,000 opt-outs. Each took under 4 seconds.
- Not tried: running the LaTeX, since I had no TeX either.

### Bugs, worst first
Each case starts from a copy of `example/`, and runs `--paper HLX-2027-01 --date 2027-06-01` unless it says otherwise.

**1. An institute or a funder is listed twice if a dash, a quotation mark or an accent is typed another way.** Add to `institutes.csv`:

    u1,University of Wisconsin–Madison,USA
    u2,University of Wisconsin--Madison,USA

and add `103,u1,physicist,2020-01-01,` and `104,u2,physicist,2020-01-01,` to `memberships.csv`.

- Right: the second row is refused, as it is with one hyphen. By NOTES.md, how a dash, a quotation mark or an accent was typed makes no new name, and no institute is listed twice (rule 5).
- Got: exit code 0, no warning, and institutes 6 and 7. The `--` reaches `authors.tex` as it is, and it's how TeX writes an en dash.
- The same goes for `“La Sapienza”` beside ``` ``La Sapienza'' ```, and for `Iași` (U+0219) beside `Iaşi` (U+015F), which are the two usual ways to type that Romanian letter.
- Funders too (rule 6): `Marie Skłodowska--Curie Actions,,,,,,` and `Marie Skłodowska–Curie Actions,,,,,,` are both thanked.

**2. `--replace` deletes a file that's saved in the folder while it runs.** Run once with `--out out`, and again with `--replace`. As soon as `.partial-tree-of-out` appears, have a script write `out/reply.txt`.

- Right: the file survives, or the run is refused. README.md says that `--replace` refuses a folder that holds any other file.
- Got: exit code 0, no warning, and `reply.txt` is gone, on both of two tries. The chance lasted 0.02 seconds with 3,000 authors at 250 institutes, and 0.1 with 20,000 at 1,000. A slow disk would lengthen it.

**3. An inclusion that names someone's own institutes renumbers them.** Add to `exceptions.csv`, and run with `--date 2026-08-01`:

    101,include,,,,fjord,
    101,include,,,,alpine,

- Right: Fjord is 1 and Alpine is 2, as they are without these rows. NOTES.md numbers the oldest current membership first, and she has been at Fjord since 2015 and at Alpine since 2024.
- Got: Alpine is 1 and Fjord is 2, so the paper's first institute changes.

**4. The thanks end in two full stops.** In `funding.csv`, write `U.S.A.` for both `USA`s.

- Right: `… (grant OBR-5521), U.S.A.`
- Got: `… (grant OBR-5521), U.S.A..` in `acknowledgments.tex`. That country usually sorts last.

**5. A repeated move is refused for a false reason.** Add `105,2026-03-01,alpine,fjord` to `moves.csv` a second time, or add `105,2026-03-01,alpine,lakes`.

- Right: a refusal that points to the earlier move on that day.
- Got: `moves.csv:3: the person has no membership at alpine on that date`. But `memberships.csv` has her there from 2020-02-01 with no end, so the secretary is sent to mend a row that's right.

### For the owner to decide
These look deliberate, or the notes don't rule them out, but each could hurt someone. None gives a warning of its own.

- **A change of given name moves someone in the alphabet.** With `105,2027-01-01,Marike,,,,` in `names.csv`, M. van den Berg loses her `sorted_as` and goes from B to V, though her family name is the same. No sheet says where a name is sorted. Should that form go only with the family name?
- **A printed name is sorted by initials that the reader can't see.** William Smith, printed as `B. Smith`, comes after `C. Smith`. `sorted_as` stands only for the family name.
- **A death can be dated in the future, and no sheet gives its date.** With `2052-11-20` for `2025-11-20`, J.-P. Aubert signs on 2026-12-01, when he shouldn't. Had his membership been open, he would sign until 2053.
- **A move leaves a renewal behind.** With `105,alpine,physicist,2027-01-01,` in `memberships.csv`, she signs for Alpine again, though she moved away in 2026.
- **A file that's cut short can pass.** If `exceptions.csv` stops inside the second reason, the exclusion after it is lost, and K. Ito signs. If `memberships.csv` stops just before `2023-06-30`, D. Sosa signs. Should a missing last line break get a warning?
- **`--replace` takes another paper's folder.** A run for `HLX-2026-01` replaces the folder of `HLX-2027-01`, with any edits in it, although its LaTeX and sheets name their paper.
- **`--replace` makes private sheets readable again.** After `chmod 700 out/sheets` and `chmod 600` on the sheets, which have dates of leaves, they come back as 755 and 644. The mode of `out` itself is kept.
- **An institute's "The" counts, though a funder's doesn't.** `The Ohio State University` and `Ohio State University`, at one address, get two numbers.
- **Every word of a given name gets an initial.** `María de los Ángeles` is printed `M.d.l.Á.`, `John, Jr.` is `J.J.`, and `Robert (Bob)` is `R.B.` The sheet does show it.

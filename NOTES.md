# Notes

## Open questions
- **Which rules does the collaboration have?** The spec names none. The program takes days of service to qualify, days of grace after leaving, an optional absence after which service starts again, the roles that earn authorship, and the effect of each kind of leave. One set of rules covers the whole history.
- **Which formats does the journal take?** The typeset list is LaTeX, and the structured file is modeled on the `author.xml` that INSPIRE and arXiv use.
- **Who wins if exceptions disagree?** An opt-out beats everything, and an exclusion beats an inclusion, even one that names the paper. The checking sheet shows them all.

## Rules that must always hold
1. No day counts twice toward qualifying, however my memberships overlap, and no day that I served is missed.
2. If I'm eligible and haven't opted out, I'm on the list exactly once, even if someone shares my name.
3. If I opted out, or I'm not eligible, I'm not on the list.
4. Institutes are numbered 1, 2, 3… as they first appear, and the numbers after my name are those of my institutes.
5. No institute is listed twice, or without an author.
6. Everyone who funds the paper's authors on its date is thanked once, and nobody else is.
7. A record that can't be understood is never skipped, and a run that fails never leaves a partial set of files.

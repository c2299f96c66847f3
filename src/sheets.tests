import ./leads { Lead }
import ./people { Exception, Leave }
import ./samples { also_at, at, awkward_name, member, note, paper_on, records_of, respellings }

fn sheets_for(everyone: [Person]) -> Map<Text, Text> { sheets_from(records_of(everyone)) }

fn sheets_from(records: Records) -> Map<Text, Text> {
  list = AuthorList(records.people, records.rules, paper_on(50), records.leads_of(paper_on(50)))
  by_institute(list, FootnoteList(list.authors, records, paper_on(50)), records, paper_on(50))
}

test "someone who has moved is on both sheets, and only the new one has their history" {
  leave = Leave { effect: :pauses, period: Period { first: 20, last: 24 } }
  sheets = sheets_for([Person { ..member([at("A", 1, 9), at("B", 10)]), leaves: [leave] }])
  expect sheets["B"] == """
    B, Here
    This is institute 1 on the paper.
    Please check every name and date, and send any corrections to the secretary.

    On the paper for this institute (1)
    ===================================
    Ann Roe (id 1, no ORCID)
      Printed as "A. Roe".
      By the rules: has served 45 days, and qualifies.
      1970-01-02 to 1970-01-10: physicist at A
      1970-01-11 onward: physicist at B
      1970-01-21 to 1970-01-25: leave that doesn't count as service

    Not on the paper (0)
    ====================

    On the paper for other institutes only (0)
    ==========================================

    """
  expect sheets["A"].contains(each("since it has no author", "other institutes only (1)"))
  expect not sheets["A"].contains(each("leave", "at B"))
}

test "each omission has its reason" {
  senior = member([at("A", 1)])
  suspension = Leave { effect: :suspends, period: Period { first: 40 } }
  overridden = [Exception { action: :include }, Exception { action: :exclude }]
  (person, reason) = each(
    (member([at("A", 51)]), "hasn't yet held a role"),
    (member([at("A", 42)]), "has served 9 days, and needs 10"),
    (member([at("A", 1, 30)]), "ended on 1970-01-31, and the 5-day grace period is over"),
    (Person { ..senior, leaves: [suspension] }, "suspends"),
    (Person { ..senior, exceptions: [Exception { action: :opt_out }] }, "Opted out."),
    (Person { ..senior, exceptions: overridden }, "Excluded by an exception.\n  That overrides"),
  )
  sheet = sheets_for([person])["A"]
  expect sheet.contains("Not on the paper (1)") and sheet.contains(reason)
}

test "a recent leaver's line says whether they have a grace period" {
  (last, line) = each(
    (46, "service ended on 1970-02-17, and the 5-day grace period isn't over"),
    (48, "was suspended when their author's role ended on 1970-02-17, so has no grace period"),
  )
  leaves = [Leave { effect: :suspends, period: Period { first: 40, last } }]
  sheet = sheets_for([Person { ..member([at("A", 1, 47)]), leaves }])["A"]
  expect sheet.contains("\n  By the rules: {line}.\n")
}

test "a guest is on their host's sheet, and namesakes are pointed out" {
  guest = Person {
    ..member([], id: "2"),
    exceptions: [Exception { action: :include, institute: "B" }],
  }

  sheets = sheets_for([member([at("A", 1)]), guest])
  expect sheets["B"].contains("Included by an exception.")
  expect sheets[each("A", "B")].contains(`Printed as "A. Roe", and so is someone else.`)
}

test "memberships that begin together are shown in one order, whatever that of their rows" {
  memberships = [at("A", 1), at("B", 1), at("A", 1, 30)]
  expect sheets_for([member(memberships)]) == sheets_for([member(memberships.reversed())])
}

test "namesakes are pointed out however their names were typed" {
  first = member([at("A", 1)], awkward_name)
  expect not sheets_for([first, member([at("A", 1)], id: "2")])["A"].contains("someone else")
  for family in respellings(awkward_name) {
    expect sheets_for([first, member([at("A", 1)], family, "2")])["A"].count("someone else") == 2
  }
}

test "footnotes come just before the rules, on every sheet that lists the author" {
  person = Person {
    ..member([at("B", 1, 9), at("A", 10)]),
    exceptions: [Exception { action: :include }],
  }

  records = records_of([person], [("1", [note("R&D"), also_at("B")])], [("1", 60)])
  expect sheets_from(records)[each("A", "B")].contains(
    [
      `Included by an exception.`,
      `Footnote: "Also at B, Here".`,
      `Footnote: "R&D".`,
      `Footnote: "Deceased".`,
      `By the rules: `,
    ].join("\n  ")
  )
}

test "being also at an institute brings no place on its sheet" {
  everyone = [member([at("A", 1)])]
  expect sheets_from(records_of(everyone, [("1", [also_at("B")])]))["B"]
    == sheets_for(everyone)["B"]
}

test "every sheet that lists a lead gives their place, and stays alphabetical" {
  everyone = [("Cole", "1"), ("Berg", "2"), ("Abel", "3")].map(
    ((family, id)) => member([at("B", 1, 9), at("A", 10)], family, id)
  )
  leads: List<(Text, Lead)> = [
    ("2", Lead { position: 10, line: 2 }),
    ("1", Lead { position: 9, line: 3 }),
  ]
  sheet = sheets_from(records_of(everyone, leads: leads))[each("A", "B")]
  expect sheet.lines().filter(line => ["(id ", "Lead", "Printed"].any(word => line.contains(word)))
    == [
      "Ann Abel (id 3, no ORCID)",
      `  Printed as "A. Abel".`,
      "Ann Berg (id 2, no ORCID)",
      "  Lead author 2 of 2.",
      `  Printed as "A. Berg".`,
      "Ann Cole (id 1, no ORCID)",
      "  Lead author 1 of 2.",
      `  Printed as "A. Cole".`,
    ]
}

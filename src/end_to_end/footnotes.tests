// Footnotes and deaths, from their rows to each file.
import server/scenarios { CommandResult, run_command }
import /src/main {
  add_rows, contents, expect_refusal, expect_summary, make_diaz_an_author, replace_row, small_paper,
  with_four_people,
}

const four_footnotes = """
  1,also_at,pampa,,,,
  2,also_at,pampa,,,,
  2,also_at,pampa,,p-1,,
  1,note,,Supported by an R&D fellowship,,,
  3,note,,Supported by an R&D fellowship,,,
  3,now_at,pampa,,,2026-06-01,
  3,also_at,alpine,,,,2026-06-01
  """

test "a name has its numbers, its letters and then any dagger" with scenarios {
  with_four_people(() => {
    add_rows("footnotes.csv", "{four_footnotes}\n3,deceased,,,,2026-05-01,\n")
    expect_summary("3 authors from 2 institutes; 0 exceptions name this paper; 5 footnotes")
    expect contents("paper/authors.tex").lines()[4..] == [
      `J.~Aubert\textsuperscript{1,a,b},`,
      `M.~Berg\textsuperscript{2,a},`,
      `W.~Chen\textsuperscript{2,b,c,d,\dag}\par`,
      `\bigskip`,
      `\small\itshape`,
      `\textsuperscript{1}Alpine Laboratory, Meyrin, Switzerland\par`,
      `\textsuperscript{2}Fjord University, Tromsø, Norway\par`,
      `\textsuperscript{a}Also at Pampa University, Córdoba, Argentina\par`,
      `\textsuperscript{b}Supported by an R\&D fellowship\par`,
      `\textsuperscript{c}Also at Alpine Laboratory, Meyrin, Switzerland\par`,
      `\textsuperscript{d}Now at Pampa University, Córdoba, Argentina\par`,
      `\textsuperscript{\dag}Deceased\par`,
      `\end{flushleft}`,
    ]
  })
}

test "footnote z is followed by aa" with scenarios {
  rows = List.filled_by(26, at => "1,note,,Note {at.zero_pad(2)},,,\n").join("")
  with_four_people(() => {
    add_rows("footnotes.csv", "{rows}2,note,,Another,,,\n2,note,,Note 25,,,\n")
    expect_summary("3 authors from 2 institutes; 0 exceptions name this paper; 27 footnotes")
    page = contents("paper/authors.tex")
    expect page.contains(`M.~Berg\textsuperscript{2,z,aa},`)
    expect page.contains(`{z}Note 25\par` + "\n" + `\textsuperscript{aa}Another\par`)
  })
}

test "the journal gets each footnote as its kind" with scenarios {
  with_four_people(() => {
    add_rows("footnotes.csv", "{four_footnotes}\n3,deceased,,,,2026-05-01,\n3,note,,Led,,,\n")
    expect run_command(small_paper).exit_code == 0
    xml = contents("paper/authors.xml").lines().map(line => line.trim()).join("")
    expect xml.count("<foaf:Organization ") == 3 and xml.count("<cal:authorStatus>") == 1
    expect xml.count(`<cal:authorAffiliation organizationid="x1" connection="Also at"/>`) == 2
    expect xml.contains(
      `<foaf:Organization id="x1"><foaf:name>Pampa University</foaf:name>`
        + `<cal:orgAddress>Córdoba, Argentina</cal:orgAddress></foaf:Organization></cal:organizations>`
    )
    expect xml.contains(
      [
        `<foaf:familyName>Chen</foaf:familyName>`,
        `<cal:authorStatus>Deceased</cal:authorStatus>`,
        `<cal:authorNamePaper>W. Chen</cal:authorNamePaper>`,
        `<cal:authorCollaboration collaborationid="c1"/>`,
        `<cal:authorAffiliations><cal:authorAffiliation organizationid="a2"/>`,
        `<cal:authorAffiliation organizationid="a1" connection="Also at"/>`,
        `<cal:authorAffiliation organizationid="x1" connection="Now at"/></cal:authorAffiliations>`,
        `<cal:authorids><cal:authorid source="INTERNAL">3</cal:authorid></cal:authorids>`,
        `<cal:authorNote>Supported by an R&amp;D fellowship</cal:authorNote>`,
        `<cal:authorNote>Led</cal:authorNote>`,
        `</foaf:Person>`,
      ].join("")
    )
  })
}

test "the summary counts footnotes with the same words as one" with scenarios {
  with_four_people(() => {
    add_rows("footnotes.csv", four_footnotes)
    expect_summary("3 authors from 2 institutes; 0 exceptions name this paper; 4 footnotes")
  })
}

test "footnotes that don't apply leave no trace" with scenarios {
  footnotes = """
    1,also_at,alpine,,,,
    1,now_at,alpine,,,,
    1,note,,Led the analysis,P-2,,
    2,also_at,pampa,,,,2026-05-31
    2,now_at,pampa,,,2026-06-02,
    3,note,,Supported by a fellowship,,,
    3,deceased,,,,2026-05-01,
    """
  with_four_people(() => {
    add_rows("footnotes.csv", footnotes)
    add_rows("exceptions.csv", "3,opt_out,P-1,,,\n")
    expect_summary("2 authors from 2 institutes; 1 exception names this paper")
    expect not contents("paper/sheets/fjord.txt").contains("Footnote")
  })
}

test "an inclusion decides which institute an author isn't also at" with scenarios {
  footnotes = """
    1,deceased,,,,2026-07-15,
    2,also_at,pampa,,,,
    2,also_at,fjord,,,,
    2,now_at,pampa,,,,
    """
  with_four_people(() => {
    add_rows("footnotes.csv", footnotes)
    replace_row("people.csv", "3,Wei,Chen,", "")
    replace_row("memberships.csv", "3,fjord,physicist,2015-01-01,", "")
    add_rows("exceptions.csv", "2,include,P-1,,,pampa\n")
    expect_summary("2 authors from 2 institutes; 1 exception names this paper; 2 footnotes")
  })
}

test "a footnote that names the paper isn't ignored in silence, or counted as an exception"
    with scenarios {
  (kind, cells) = each(("also_at", "pampa,"), ("now_at", "pampa,"), ("note", ",Led"))
  rows = ["p-1,2026-06-02,", "P-2,2026-06-02,", ",,2026-05-31"].map(
    scope => "1,{kind},{cells},{scope}\n"
  )
  with_four_people(() => {
    add_rows("footnotes.csv", rows.join(""))
    expect run_command(small_paper) == CommandResult {
      stdout: "P-1 as of 2026-06-01: 3 authors from 2 institutes; 0 exceptions name this paper\n",
      stderr: "authorlist: warning: person 1's {kind} names this paper, but is ignored, "
        + "since its dates leave out 2026-06-01\n",
    }
  })
}

test "the day of a death is served, and no later one" with scenarios {
  footnotes = """
    1,deceased,,,,2025-12-31,
    2,deceased,,,,2025-12-31,
    1,also_at,fjord,,,,
    3,deceased,,,,2026-02-01,
    """
  with_four_people(() => {
    add_rows("footnotes.csv", footnotes)
    replace_row(
      "memberships.csv",
      "1,alpine,physicist,2015-01-01,",
      "1,alpine,physicist,2025-01-01,",
    )
    replace_row("memberships.csv", "2,fjord,physicist,2015-01-01,", "2,fjord,physicist,2025-01-02,")
    replace_row(
      "memberships.csv",
      "3,fjord,physicist,2015-01-01,",
      "3,alpine,physicist,2015-01-01,",
    )
    expect_summary("2 authors from 1 institute; 0 exceptions name this paper; 2 footnotes")
    expect contents("paper/sheets/fjord.txt").contains("has served 364 days, and needs 365")
  })
}

test "the grace period runs from a death, unless the membership had ended before" with scenarios {
  deaths = "1,deceased,,,,2025-06-01,\n2,deceased,,,,2025-05-31,\n3,deceased,,,,2026-05-01,\n"
  with_four_people(() => {
    add_rows("footnotes.csv", deaths)
    for (id, end) in [("2", "2030-01-01"), ("3", "2020-12-31")] {
      membership = "{id},fjord,physicist,2015-01-01,"
      replace_row("memberships.csv", membership, "{membership}{end}")
    }

    make_diaz_an_author()
    expect_summary("2 authors from 1 institute; 0 exceptions name this paper; 1 footnote")
    fjord = contents("paper/sheets/fjord.txt")
    expect fjord.contains("2015-01-01 to 2025-05-31: physicist at fjord")
    expect fjord.contains("2015-01-01 to 2020-12-31: physicist at fjord")
  })
}

test "a membership that begins after a death is refused" with scenarios {
  with_four_people(() => {
    add_rows("footnotes.csv", "1,deceased,,,,2026-02-01,\n")
    add_rows("memberships.csv", "1,pampa,physicist,2026-02-02,\n")
    expect_refusal("memberships.csv:6: it begins after person 1's death on 2026-02-01")
  })
}

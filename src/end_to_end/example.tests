// What the records in example/ give.
import server/scenarios { run_command, write_file }
import /src/main {
  contents, expect_summary, first_paper, second_paper, with_example, with_plain_example,
}

test "the example's typeset list has its authors and institutes in order" with scenarios {
  with_plain_example(() => {
    expect_summary("7 authors from 4 institutes; 2 exceptions name this paper", first_paper)
    expect contents("paper/authors.tex").lines() == [
      `% Generated by authorlist for HLX-2026-01, as of 2026-06-01.`,
      `\begin{flushleft}`,
      `{\large\bfseries HELIX Collaboration\par}`,
      `\bigskip`,
      `J.-P.~Aubert\textsuperscript{1},`,
      `M.~van~den~Berg\textsuperscript{2},`,
      `H.~Miller\textsuperscript{3},`,
      `P.~Nair\textsuperscript{3},`,
      `I.~Ødegård\textsuperscript{1,2},`,
      `Y.~Wang\textsuperscript{4},`,
      `Y.~Wang\textsuperscript{4}\par`,
      `\bigskip`,
      `\small\itshape`,
      `\textsuperscript{1}Alpine Particle Laboratory, Meyrin, Switzerland\par`,
      `\textsuperscript{2}Department of Physics, Fjord University, Tromsø, Norway\par`,
      `\textsuperscript{3}Great Lakes A\&M University, Duluth, MN, USA\par`,
      `\textsuperscript{4}Yangtze Institute of High Energy Physics, Wuhan, China\par`,
      `\end{flushleft}`,
    ]
  })
}

test "the example's file for the journal has the typeset list's authors and numbers"
    with scenarios {
  with_plain_example(() => {
    expect run_command(first_paper).exit_code == 0
    xml = contents("paper/authors.xml").lines().map(line => line.trim()).join("")
    expect xml.count("<foaf:Person>") == 7 and xml.count("<foaf:Organization ") == 4
    expect xml.contains(`<foaf:Organization id="a3"><foaf:name>Great Lakes A&amp;M University<`)
    expect xml.contains("<foaf:name>Yi Wang</foaf:name><cal:authorNameNative>王怡<")
    expect xml.contains(
      [
        `<cal:authors><foaf:Person>`,
        `<foaf:name>Jean-Pierre Aubert</foaf:name>`,
        `<foaf:givenName>Jean-Pierre</foaf:givenName>`,
        `<foaf:familyName>Aubert</foaf:familyName>`,
        `<cal:authorNamePaper>J.-P. Aubert</cal:authorNamePaper>`,
        `<cal:authorCollaboration collaborationid="c1"/>`,
        `<cal:authorAffiliations><cal:authorAffiliation organizationid="a1"/></cal:authorAffiliations>`,
        `<cal:authorids><cal:authorid source="INTERNAL">102</cal:authorid>`,
        `<cal:authorid source="ORCID">0000-0002-1825-0097</cal:authorid></cal:authorids>`,
        `</foaf:Person>`,
      ].join("")
    )
  })
}

test "the example shows each kind of footnote" with scenarios {
  with_example(() => {
    expect_summary(
      "7 authors from 4 institutes; 2 exceptions name this paper; 4 footnotes",
      first_paper,
    )
    lines = contents("paper/authors.tex").lines()
    expect lines[4..11] == [
      `J.-P.~Aubert\textsuperscript{1,\dag},`,
      `M.~van~den~Berg\textsuperscript{2},`,
      `H.~Miller\textsuperscript{3},`,
      `P.~Nair\textsuperscript{3,a},`,
      `I.~Ødegård\textsuperscript{1,2,b},`,
      `Y.~Wang\textsuperscript{4,c},`,
      `Y.~Wang\textsuperscript{4,c}\par`,
    ]
    expect lines[17..] == [
      `\textsuperscript{a}Now at Alpine Particle Laboratory, Meyrin, Switzerland\par`,
      `\textsuperscript{b}Also at Universidad de la Pampa Alta, Córdoba, Argentina\par`,
      `\textsuperscript{c}Contributed equally to this analysis\par`,
      `\textsuperscript{\dag}Deceased\par`,
      `\end{flushleft}`,
    ]
    expect contents("paper/sheets/alpine.txt").contains("2010-03-01 to 2025-11-20: physicist")
  })
}

test "the example's second paper has leads" with scenarios {
  with_example(() => {
    expect run_command(second_paper).stdout.ends_with(" footnote; 2 lead authors\n")
    expect contents("paper/authors.tex").lines()[4..7] == [
      `I.~Ødegård\textsuperscript{1,a},`,
      `H.~Miller-Reyes\textsuperscript{2},`,
      `M.~van~den~Berg\textsuperscript{1},`,
    ]
  })
}

test "only the funders of this paper's authors are thanked" with scenarios {
  with_plain_example(() => {
    expect run_command(first_paper).exit_code == 0
    expect contents("paper/acknowledgments.tex").lines()[1..] == [
      `We acknowledge the support of`,
      `the Alpine Laboratory Council;`,
      `the River Science Foundation, China;`,
      `the Nordic Science Fund (grants F-88 and NSF\_204), Norway;`,
      `the Office of Basic Research (grant OBR-5521), USA.`,
    ]
  })
}

test "the thanks end in one full stop after U.S.A." with scenarios {
  with_example(() => {
    write_file("example/funding.csv", contents("example/funding.csv").replace("USA", "U.S.A."))
    expect run_command(second_paper).exit_code == 0
    expect contents("paper/acknowledgments.tex").ends_with("(grant OBR-5521), U.S.A.\n")
  })
}

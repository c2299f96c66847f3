// Lead authors, from their rows to each file.
import server/scenarios { remove_file, run_command }
import /src/main {
  add_rows, contents, expect_refusal, expect_summary, make_diaz_an_author, small_paper,
  with_four_people,
}

// The summary's counts, once Diaz is an author.
const four_authors = "4 authors from 2 institutes; 0 exceptions name this paper"

test "this paper's leads open the LaTeX and the journal's file" with scenarios {
  with_four_people(() => {
    make_diaz_an_author()
    add_rows("leads.csv", "P-1,10,2\nP-1,9,4\nP-2,9,3\n")
    expect_summary("{four_authors}; 2 lead authors")
    expect contents("paper/authors.tex").lines()[4..8] == [
      `A.~Diaz\textsuperscript{1},`,
      `M.~Berg\textsuperscript{2},`,
      `J.~Aubert\textsuperscript{1},`,
      `W.~Chen\textsuperscript{2}\par`,
    ]
    expect contents("paper/authors.xml")
        .lines()
        .filter_map(line => line.trim().strip_prefix("<foaf:familyName>")?.cut('<').0)
      == ["Diaz", "Berg", "Aubert", "Chen"]
  })
}

test "the summary counts leads after footnotes" with scenarios {
  with_four_people(() => {
    make_diaz_an_author()
    add_rows("leads.csv", "p-1,1,3\n")
    add_rows("papers.csv", "P-1\n")
    add_rows("footnotes.csv", "3,note,,Corresponding author,P-1,,\n")
    expect_summary("{four_authors}; 1 footnote; 1 lead author")
  })
}

test "a lead's institutes and footnotes are the first to appear" with scenarios {
  with_four_people(() => {
    add_rows("footnotes.csv", "1,note,,Built,,,\n3,note,,Led,,,\n")
    add_rows("leads.csv", "P-1,1,3\n")
    expect run_command(small_paper).exit_code == 0
    expect contents("paper/authors.tex").lines()[4..7] == [
      `W.~Chen\textsuperscript{1,a},`,
      `J.~Aubert\textsuperscript{2,b},`,
      `M.~Berg\textsuperscript{1}\par`,
    ]
    expect contents("paper/sheets/fjord.txt").contains("This is institute 1 on the paper.")
  })
}

test "without a lead for this paper, every file is as it is without leads.csv" with scenarios {
  with_four_people(() => {
    make_diaz_an_author()
    add_rows("leads.csv", each("P-2,1,4\nP-2,2,3\n", "P-10,1,4\n", ""))
    names = [
      "authors.tex", "authors.xml", "acknowledgments.tex", "sheets/alpine.txt", "sheets/fjord.txt",
    ]
    expect_summary(four_authors)
    remove_file("example/leads.csv")
    expect run_command(small_paper.replace("--out paper", "--out plain")).exit_code == 0
    for name in names { expect contents("paper/{name}") == contents("plain/{name}") }
  })
}

test "an inclusion lets someone lead who isn't eligible" with scenarios {
  with_four_people(() => {
    add_rows("exceptions.csv", "4,include,P-1,,,\n")
    add_rows("leads.csv", "P-1,1,4\n")
    expect_summary("4 authors from 3 institutes; 1 exception names this paper; 1 lead author")
  })
}

test "a lead who doesn't sign stops their own paper, and no other" with scenarios {
  (person, exception, reason) = each(
    (2, "2,opt_out,P-1,,,\n", "have opted out"),
    (2, "2,opt_out,P-1,,,\n2,include,P-1,,,\n", "have opted out"),
    (2, "2,exclude,,,,\n", "are excluded by an exception"),
    (4, "", "aren't eligible on 2026-06-01"),
  )
  with_four_people(() => {
    add_rows("exceptions.csv", exception)
    add_rows("leads.csv", "P-1,1,3\np-1,2,{person}\n")
    expect_refusal("leads.csv:3: person {person} can't be a lead author, since they {reason}")

    other = run_command(small_paper.replace("P-1", "P-2"))
    expect other.exit_code == 0 and other.stderr == ""
  })
}

test "a lead that can't be used is refused with its line" with scenarios {
  (leads, problem) = each(
    ("P-1,1,4\nP-2,1,99\n", `3: person "99" isn't in people.csv`),
    ("P-1,1,4\nP-1,2,3\np-1,1,2\n", "4: an earlier row has position 1 of paper p-1"),
    ("P-1,0,4\n", "2: position: must be a whole number from 1"),
  )
  with_four_people(() => {
    make_diaz_an_author()
    add_rows("leads.csv", leads)
    expect_refusal("leads.csv:{problem}")
  })
}

// Second spellings and stray spaces, which mustn't reach the paper.
import server/scenarios { read_file, run_command }
import /src/main {
  add_rows, contents, expect_refusal, expect_summary, first_paper, replace_row, second_paper,
  with_example, with_four_people, with_plain_example,
}

test "a second spelling is refused with its file and line" with scenarios {
  (file, rows, problem) = each(
    (
      "funding.csv",
      "TÜBİTAK,Türkiye,,alpine,,,\nTübitak,Türkiye,,fjord,,,",
      "3: an earlier row spells this funder differently",
    ),
    (
      "funding.csv",
      "NWO,The Netherlands,,,,,\nFOM,Netherlands,,,,,2021-12-31",
      "3: an earlier row spells this country differently",
    ),
    (
      "institutes.csv",
      "a,Wisconsin–Madison,\"Madison, USA\"\nb,Wisconsin--Madison,\"Madison, USA\"",
      "6: another institute has this name and address",
    ),
    (
      "footnotes.csv",
      "2,note,,\"Also at Pampa University,\u{a0}Córdoba, Argentina\",,,\n1,also_at,pampa,,,,",
      "2: an also_at or a now_at spells these words differently",
    ),
    (
      "footnotes.csv",
      "2,note,,{each("Deceased.", "(Deceased.)")},,,",
      `2: a note can't be just "Deceased", so use the kind deceased`,
    ),
  )
  with_four_people(() => {
    add_rows(file, "{rows}\n")
    expect_refusal("{file}:{problem}")
  })
}

test "a second spelling of a note is refused, though it's for another paper" with scenarios {
  footnotes = "1,note,,Supported by a fellowship,,,\n2,note,,Supported by a Fellowship,P-2,,\n"
  with_four_people(() => {
    add_rows("footnotes.csv", footnotes)
    expect_refusal("footnotes.csv:3: an earlier row spells this note differently")
  })
}

test "a note that passes for a death is refused, though it's for another paper" with scenarios {
  with_four_people(() => {
    add_rows("footnotes.csv", "2,note,,DECEASED,P-2,,\n")
    expect_refusal(`footnotes.csv:2: a note can't be just "Deceased", so use the kind deceased`)
  })
}

test "names that differ in a digit or a Chinese letter are different, and so are 1.23 and 12.3"
    with scenarios {
  with_four_people(() => {
    add_rows("footnotes.csv", "1,also_at,b,,,,\n3,note,,\"Also at Université Paris 7, Paris\",,,\n")
    add_rows("institutes.csv", "a,Université Paris 6,Paris\nb,Université Paris 7,Paris\n")
    add_rows("institutes.csv", "c,清华大学,Beijing\nd,北京大学,Beijing\n")
    for held in ["1,a", "2,b", "3,c", "3,d"] {
      add_rows("memberships.csv", "{held},physicist,2020-01-01,\n")
    }

    for grant in ["Peru,1.23", "Peru,12.3", "Norway,"] {
      add_rows("funding.csv", "the Ministry of Science,{grant},,,,\n")
    }

    expect_summary("3 authors from 6 institutes; 0 exceptions name this paper; 1 footnote")
    expect contents("paper/acknowledgments.tex").contains("(grants 1.23 and 12.3), Peru")
  })
}

test "a funder isn't thanked both with and without its country" with scenarios {
  with_plain_example(() => {
    add_rows("funding.csv", "the Nordic Science Fund,,Z1,,,,\n")
    expect_refusal("funding.csv:10: an earlier row gives this agency a country", first_paper)
    expect read_file("paper/acknowledgments.tex") is none
  })
}

test "a funder's row with no country clashes even if it's first, and its grant is over"
    with scenarios {
  with_four_people(() => {
    add_rows("funding.csv", "science fund,,Z1,,,,2021-12-31\nthe Science Fund,Norway,Z2,,,,\n")
    expect_refusal("funding.csv:3: an earlier row gives this agency no country")
  })
}

test "one name in two countries is two funders" with scenarios {
  with_four_people(() => {
    add_rows(
      "funding.csv",
      """
        the Ministry of Science,Norway,,,,,
        the Ministry of Science,Peru,,,,,
        the World Laboratory,,,,,,
        """,
    )
    expect_summary("3 authors from 2 institutes; 0 exceptions name this paper")
    expect contents("paper/acknowledgments.tex").count("the Ministry of Science") == 2
  })
}

test "stray spaces in a family name reach no file" with scenarios {
  with_example(() => {
    expect run_command(second_paper.replace("--out paper", "--out plain")).exit_code == 0
    replace_row("people.csv", "105,Marieke,van den Berg,", "105,Marieke,\u{a0}van  den Berg\u{a0},")
    expect run_command(second_paper).exit_code == 0
    expect contents("paper/authors.tex").contains("\nM.~van~den~Berg\\")
    for name in ["authors.tex", "authors.xml", "sheets/alpine.txt", "sheets/fjord.txt"] {
      expect contents("paper/{name}") == contents("plain/{name}")
    }
  })
}

// Who signs a paper, and for which institutes.
import server/scenarios { run_command }
import /src/main {
  add_rows, contents, expect_summary, first_paper, replace_row, second_paper, small_paper,
  with_example, with_four_people, with_members, with_plain_example,
}

// Gives Tomasz Zieliński another leave, and ends his membership on 2025-12-31.
fn end_tomasz_membership(leave: Str) {
  membership = "109,fjord,physicist,2016-01-01,"
  replace_row("memberships.csv", membership, "{membership}2025-12-31")
  replace_row("leaves.csv", "109,industry,2026-01-01,2026-12-31", "109,{leave}")
}

test "an opt-out that's dated after the paper it names still holds" with scenarios {
  with_plain_example(() => {
    add_rows("exceptions.csv", "101,opt_out,HLX-2026-01,2026-06-10,,,\n")
    expect_summary("6 authors from 4 institutes; 3 exceptions name this paper", first_paper)
    expect not contents("paper/authors.tex").contains("Ødegård")
    expect contents("paper/sheets/fjord.txt").contains("(id 101, no ORCID)\n  Opted out.\n")
  })
}

test "an opt-out that names a paper holds outside its dates, and beats an inclusion"
    with scenarios {
  exceptions = "2,opt_out,P-1,2026-06-10,,\n3,opt_out,p-1,,2026-05-31,\n3,include,P-1,,,\n"
  with_four_people(() => {
    add_rows("exceptions.csv", exceptions)
    expect_summary("1 author from 1 institute; 3 exceptions name this paper")
  })
}

test "an exception goes by its dates, unless it's an opt-out that names the paper" with scenarios {
  exceptions = """
    1,opt_out,,2026-06-02,,
    3,exclude,P-1,2026-06-02,,
    4,include,P-1,,2026-05-31,
    2,opt_out,P-01,,,
    """
  with_four_people(() => {
    add_rows("exceptions.csv", exceptions)
    outcome = run_command(small_paper)
    expect outcome.exit_code == 0 and outcome.stderr.count("ignored") == 2
    expect outcome.stdout
      == "P-1 as of 2026-06-01: 3 authors from 2 institutes; 2 exceptions name this paper\n"
  })
}

test "an exception that names the paper isn't ignored in silence" with scenarios {
  with_plain_example(() => {
    action = each("exclude", "include")
    add_rows("exceptions.csv", "101,{action},HLX-2026-01,2026-06-05,,,\n")
    outcome = run_command(first_paper)
    expect outcome.exit_code == 0
    expect outcome.stderr
      == "authorlist: warning: person 101's {action} names this paper, but is ignored, "
        + "since its dates leave out 2026-06-01\n"
  })
}

test "a guest author needs an institute" with scenarios {
  with_plain_example(() => {
    add_rows("people.csv", "200,Gus,Guest,\n")
    add_rows("exceptions.csv", "200,include,,,,,\n")
    refused = run_command(first_paper)
    expect refused.exit_code == 1 and refused.stderr.contains("name an institute for person 200")

    add_rows("exceptions.csv", "200,include,,,,pampa,\n")
    expect run_command(first_paper).stdout.contains("8 authors from 5 institutes")
  })
}

test "inclusions that name an author's own institutes don't renumber them" with scenarios {
  with_example(() => {
    add_rows("exceptions.csv", each("", "101,include,,,,fjord,\n101,include,,,,alpine,\n"))
    expect run_command(second_paper.replace("2027-06-01", "2026-08-01")).exit_code == 0
    page = contents("paper/authors.tex")
    expect page.contains(`{1}Department of Physics, Fjord`) and page.contains(`{2}Alpine`)
  })
}

test "an inclusion doesn't send someone's leave to another institute" with scenarios {
  with_plain_example(() => {
    overriding = each("", "109,exclude,,,,,\n", "109,opt_out,HLX-2026-01,,,,\n")
    add_rows("exceptions.csv", "109,include,HLX-2026-01,,,pampa,\n{overriding}")
    expect run_command(first_paper).exit_code == 0

    fjord = contents("paper/sheets/fjord.txt")
    pampa = contents("paper/sheets/pampa.txt")
    expect pampa.contains("Tomasz Zieliński (id 109, ")
    for line in [
      "2016-01-01 onward: physicist at fjord",
      "2026-01-01 to 2026-12-31: leave that doesn't count as service",
    ] {
      expect not pampa.contains(line)
      expect fjord.contains(line)
    }
  })
}

test "a suspended member doesn't become an author by leaving" with scenarios {
  with_plain_example(() => {
    end_tomasz_membership(leave: "industry,2021-01-01,2025-12-31")
    expect_summary("7 authors from 4 institutes; 2 exceptions name this paper", first_paper)
    expect not contents("paper/authors.tex").contains("Zieliński")
    expect not contents("paper/authors.xml").contains("Zieliński")
    expect contents("paper/sheets/fjord.txt").contains(
      "Tomasz Zieliński (id 109, no ORCID)\n  By the rules: was suspended when their author's role "
        + "ended on 2025-12-31, so has no grace period.\n"
    )
  })
}

test "whether someone who left signs depends on their leave, and on what came after"
    with scenarios {
  with_plain_example(() => {
    (leave, later_membership, exception, date, signs) = each(
      ("industry,2021-01-01,2025-12-31", "", "", "2026-01-01", false),
      ("industry,2025-12-31,2026-03-31", "", "", "2026-04-01", false),
      ("industry,2021-01-01,2025-12-31", "fjord,engineer,2026-01-01,", "", "2026-06-01", false),
      ("industry,2021-01-01,2025-12-30", "", "", "2026-12-31", true),
      ("sabbatical,2025-01-01,2025-12-31", "", "", "2026-12-31", true),
      ("parental,2025-01-01,2025-12-31", "", "", "2026-12-31", true),
      ("industry,2026-01-01,2026-03-31", "", "", "2026-04-01", true),
      ("industry,2021-01-01,2025-12-31", "", "include,P-1,,,,", "2026-06-01", true),
      ("industry,2021-01-01,2025-12-31", "alpine,physicist,2026-06-01,", "", "2026-06-01", true),
    )
    end_tomasz_membership(leave)
    add_rows("papers.csv", "P-1\n")
    if not later_membership.is_empty() { add_rows("memberships.csv", "109,{later_membership}\n") }
    if not exception.is_empty() { add_rows("exceptions.csv", "109,{exception}\n") }

    expect run_command("example --paper P-1 --date {date} --out paper").exit_code == 0
    expect contents("paper/authors.tex").count("Zieliński") == Int(signs)
  })
}

test "an institute with no author gets a sheet, and a person with no membership a warning"
    with scenarios {
  with_plain_example(() => {
    add_rows("people.csv", "200,Nora,Noble,\n")
    outcome = run_command(first_paper)
    expect outcome.exit_code == 0
    expect outcome.stderr == "authorlist: warning: person 200 (Nora Noble) has no membership\n"
    expect contents("paper/sheets/pampa.txt").contains("has served 244 days, and needs 365")
  })
}

test "service restarts after a gap that's a day over the limit, and not at the limit"
    with scenarios {
  memberships = [
    "1,alpine,physicist,2015-01-01,2023-12-31",
    "1,alpine,physicist,2025-12-31,",
    "2,fjord,physicist,2015-01-01,2023-12-31",
    "2,fjord,physicist,2026-01-01,",
  ]
  with_members(["1,Ana,Abel,", "2,Bo,Berg,"], memberships, () => {
    expect_summary("1 author from 1 institute; 0 exceptions name this paper")
    expect contents("paper/authors.tex").contains("A.~Abel")
  })
}

test "a move on the paper's date counts, and one on the next day doesn't" with scenarios {
  memberships = [
    "1,alpine,physicist,2020-01-01,", "2,alpine,physicist,2020-01-01,",
    "3,alpine,physicist,2020-01-01,",
  ]
  with_members(["1,Ana,Abel,", "2,Bo,Berg,", "3,Cy,Chen,"], memberships, () => {
    add_rows("moves.csv", "1,2026-06-01,alpine,fjord\n2,2026-06-02,alpine,pampa\n")
    expect_summary("3 authors from 2 institutes; 0 exceptions name this paper")
    expect contents("paper/authors.tex").contains(`{1}Fjord University`)
  })
}

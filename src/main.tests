// Runs the real main on a simulated machine, with the records in example/. The helpers here are
// shared with the tests in end_to_end/, which has a file for each subject.
import server/scenarios { CommandResult, read_file, remove_file, run_command, write_file }

const example = embed "../example/"
pub const first_paper = "example --paper HLX-2026-01 --date 2026-06-01 --out paper"
pub const second_paper = "example --paper HLX-2027-01 --date 2027-06-01 --out paper"
pub const small_paper = "example --paper P-1 --date 2026-06-01 --out paper"

pub fn with_example(scene: fn()) {
  scenarios.run(main, autostart: false, scene: () => {
    for (name, contents) in example { write_file("example/{name}", contents) }
    scene()
  })
}

// Leaves out footnotes.csv and leads.csv, which are optional.
pub fn with_plain_example(scene: fn()) {
  with_example(() => {
    remove_file("example/footnotes.csv")
    remove_file("example/leads.csv")
    scene()
  })
}

// Has the example's rules, and the required tables with just their headers.
pub fn with_empty_records(scene: fn()) {
  with_plain_example(() => {
    remove_file("example/papers.csv")
    for table in record_files.required_tables { write_file("example/{table}", header_of(table)) }
    scene()
  })
}

// Aubert signs for alpine, and Berg and Chen for fjord. Diaz is an engineer at pampa, and doesn't.
pub fn with_four_people(scene: fn()) {
  with_empty_records(() => {
    add_rows("institutes.csv", "alpine,Alpine Laboratory,\"Meyrin, Switzerland\"\n")
    add_rows("institutes.csv", "fjord,Fjord University,\"Tromsø, Norway\"\n")
    add_rows("institutes.csv", "pampa,Pampa University,\"Córdoba, Argentina\"\n")
    add_rows("people.csv", "1,Jean,Aubert,\n2,Marieke,Berg,\n3,Wei,Chen,\n4,Ana,Diaz,\n")
    for held in [
      "1,alpine,physicist", "2,fjord,physicist", "3,fjord,physicist", "4,pampa,engineer",
    ] {
      add_rows("memberships.csv", "{held},2015-01-01,\n")
    }

    scene()
  })
}

// The last of those four people then signs too, for alpine.
pub fn make_diaz_an_author() {
  replace_row("memberships.csv", "4,pampa,engineer,2015-01-01,", "4,alpine,physicist,2015-01-01,")
}

// The example's header, without its extra column for an exception's reason.
fn header_of(table: Str) -> Text {
  (_, bytes) = example.first_where(file => file.0 == table) else panic("the example has each table")
  "{bytes.utf8_lossy().lines()[0].trim_suffix(",reason")}\n"
}

pub fn contents(path: Str) -> Text { read_file(path) else panic("the file is missing") }

// Creates the table if it isn't there.
pub fn add_rows(table: Str, rows: Str) {
  earlier = read_file("example/{table}") else header_of(table)
  write_file("example/{table}", "{earlier}{rows}")
}

pub fn replace_row(file: Str, row: Str, replacement: Str) {
  rows = contents("example/{file}")
  expect rows.contains("{row}\n")
  write_file("example/{file}", rows.replace("{row}\n", "{replacement}\n"))
}

// The run succeeds with no warning, and these counts follow its paper and date.
pub fn expect_summary(counts: Str, command: Str = small_paper) {
  [_, "--paper", paper, "--date", date, ..] = command.words().list() else panic("a wrong command")
  expect run_command(command) == CommandResult { stdout: "{paper} as of {date}: {counts}\n" }
}

// The run is refused for just this problem, and writes nothing.
pub fn expect_refusal(problem: Str, command: Str = small_paper) {
  expect run_command(command) == CommandResult { exit_code: 1, stderr: "authorlist: {problem}\n" }
  expect read_file("paper/authors.tex") is none
}

// Gives Tomasz Zieliński another leave, and ends his membership on 2025-12-31.
fn end_tomasz_membership(leave: Str) {
  membership = "109,fjord,physicist,2016-01-01,"
  replace_row("memberships.csv", membership, "{membership}2025-12-31")
  replace_row("leaves.csv", "109,industry,2026-01-01,2026-12-31", "109,{leave}")
}

test "the example's typeset list" with scenarios {
  with_plain_example(() => {
    expect_summary("7 authors from 4 institutes; 2 exceptions name this paper", first_paper)
    expect contents("paper/authors.tex").lines() == [
      `% Generated by authorlist for HLX-2026-01, as of 2026-06-01.`,
      `\begin{flushleft}`,
      `{\large\bfseries HELIX Collaboration\par}`,
      `\bigskip`,
      `J.-P.~Aubert\textsuperscript{1},`,
      `M.~van~den~Berg\textsuperscript{2},`,
      `H.~Miller\textsuperscript{3},`,
      `P.~Nair\textsuperscript{3},`,
      `I.~Ødegård\textsuperscript{1,2},`,
      `Y.~Wang\textsuperscript{4},`,
      `Y.~Wang\textsuperscript{4}\par`,
      `\bigskip`,
      `\small\itshape`,
      `\textsuperscript{1}Alpine Particle Laboratory, Meyrin, Switzerland\par`,
      `\textsuperscript{2}Department of Physics, Fjord University, Tromsø, Norway\par`,
      `\textsuperscript{3}Great Lakes A\&M University, Duluth, MN, USA\par`,
      `\textsuperscript{4}Yangtze Institute of High Energy Physics, Wuhan, China\par`,
      `\end{flushleft}`,
    ]
  })
}

test "the journal's file has the same authors and numbers" with scenarios {
  with_plain_example(() => {
    expect run_command(first_paper).exit_code == 0
    xml = contents("paper/authors.xml").lines().map(line => line.trim()).join("")
    expect xml.count("<foaf:Person>") == 7 and xml.count("<foaf:Organization ") == 4
    expect xml.contains(`<foaf:Organization id="a3"><foaf:name>Great Lakes A&amp;M University<`)
    expect xml.contains("<foaf:name>Yi Wang</foaf:name><cal:authorNameNative>王怡<")
    expect xml.contains(
      [
        `<cal:authors><foaf:Person>`,
        `<foaf:name>Jean-Pierre Aubert</foaf:name>`,
        `<foaf:givenName>Jean-Pierre</foaf:givenName>`,
        `<foaf:familyName>Aubert</foaf:familyName>`,
        `<cal:authorNamePaper>J.-P. Aubert</cal:authorNamePaper>`,
        `<cal:authorCollaboration collaborationid="c1"/>`,
        `<cal:authorAffiliations><cal:authorAffiliation organizationid="a1"/></cal:authorAffiliations>`,
        `<cal:authorids><cal:authorid source="INTERNAL">102</cal:authorid>`,
        `<cal:authorid source="ORCID">0000-0002-1825-0097</cal:authorid></cal:authorids>`,
        `</foaf:Person>`,
      ].join("")
    )
  })
}

test "only the funders of this paper's authors are thanked" with scenarios {
  with_plain_example(() => {
    expect run_command(first_paper).exit_code == 0
    expect contents("paper/acknowledgments.tex").lines()[1..] == [
      `We acknowledge the support of`,
      `the Alpine Laboratory Council;`,
      `the River Science Foundation, China;`,
      `the Nordic Science Fund (grants F-88 and NSF\_204), Norway;`,
      `the Office of Basic Research (grant OBR-5521), USA.`,
    ]
  })
}

test "an institute with no author gets a sheet, and a person with no institute a warning"
    with scenarios {
  with_plain_example(() => {
    add_rows("people.csv", "200,Nora,Noble,\n")
    outcome = run_command(first_paper)
    expect outcome.exit_code == 0
    expect outcome.stderr == "authorlist: warning: person 200 (Nora Noble) has no membership\n"
    expect contents("paper/sheets/pampa.txt").contains("has served 244 days, and needs 365")
  })
}

test "an opt-out that's dated after the paper it names still holds" with scenarios {
  with_plain_example(() => {
    add_rows("exceptions.csv", "101,opt_out,HLX-2026-01,2026-06-10,,,\n")
    expect_summary("6 authors from 4 institutes; 3 exceptions name this paper", first_paper)
    expect not contents("paper/authors.tex").contains("Ødegård")
    expect contents("paper/sheets/fjord.txt").contains("(id 101, no ORCID)\n  Opted out.\n")
  })
}

test "such an opt-out holds after it ends too, and beats an inclusion" with scenarios {
  exceptions = "2,opt_out,P-1,2026-06-10,,\n3,opt_out,p-1,,2026-05-31,\n3,include,P-1,,,\n"
  with_four_people(() => {
    add_rows("exceptions.csv", exceptions)
    expect_summary("1 author from 1 institute; 3 exceptions name this paper")
  })
}

test "every other exception goes by its dates" with scenarios {
  exceptions = """
    1,opt_out,,2026-06-02,,
    3,exclude,P-1,2026-06-02,,
    4,include,P-1,,2026-05-31,
    2,opt_out,P-01,,,
    """
  with_four_people(() => {
    add_rows("exceptions.csv", exceptions)
    outcome = run_command(small_paper)
    expect outcome.exit_code == 0 and outcome.stderr.count("ignored") == 2
    expect outcome.stdout
      == "P-1 as of 2026-06-01: 3 authors from 2 institutes; 2 exceptions name this paper\n"
  })
}

test "an exception that names the paper isn't ignored in silence" with scenarios {
  with_plain_example(() => {
    action = each("exclude", "include")
    add_rows("exceptions.csv", "101,{action},HLX-2026-01,2026-06-05,,,\n")
    outcome = run_command(first_paper)
    expect outcome.exit_code == 0
    expect outcome.stderr
      == "authorlist: warning: person 101's {action} names this paper, but is ignored, "
        + "since its dates leave out 2026-06-01\n"
  })
}

test "an inclusion doesn't send someone's leave to another institute" with scenarios {
  with_plain_example(() => {
    overriding = each("", "109,exclude,,,,,\n", "109,opt_out,HLX-2026-01,,,,\n")
    add_rows("exceptions.csv", "109,include,HLX-2026-01,,,pampa,\n{overriding}")
    expect run_command(first_paper).exit_code == 0

    fjord = contents("paper/sheets/fjord.txt")
    pampa = contents("paper/sheets/pampa.txt")
    expect pampa.contains("Tomasz Zieliński (id 109, ")
    for line in [
      "2016-01-01 onward: physicist at fjord",
      "2026-01-01 to 2026-12-31: leave that doesn't count as service",
    ] {
      expect not pampa.contains(line)
      expect fjord.contains(line)
    }
  })
}

test "a suspended member doesn't become an author by leaving" with scenarios {
  with_plain_example(() => {
    end_tomasz_membership(leave: "industry,2021-01-01,2025-12-31")
    expect_summary("7 authors from 4 institutes; 2 exceptions name this paper", first_paper)
    expect not contents("paper/authors.tex").contains("Zieliński")
    expect not contents("paper/authors.xml").contains("Zieliński")
    expect contents("paper/sheets/fjord.txt").contains(
      "Tomasz Zieliński (id 109, no ORCID)\n  By the rules: was suspended when their author's role "
        + "ended on 2025-12-31, so has no grace period.\n"
    )
  })
}

test "whether someone who left signs depends on their leave, and on what came after"
    with scenarios {
  with_plain_example(() => {
    (leave, later_membership, exception, date, signs) = each(
      ("industry,2021-01-01,2025-12-31", "", "", "2026-01-01", false),
      ("industry,2025-12-31,2026-03-31", "", "", "2026-04-01", false),
      ("industry,2021-01-01,2025-12-31", "fjord,engineer,2026-01-01,", "", "2026-06-01", false),
      ("industry,2021-01-01,2025-12-30", "", "", "2026-12-31", true),
      ("sabbatical,2025-01-01,2025-12-31", "", "", "2026-12-31", true),
      ("parental,2025-01-01,2025-12-31", "", "", "2026-12-31", true),
      ("industry,2026-01-01,2026-03-31", "", "", "2026-04-01", true),
      ("industry,2021-01-01,2025-12-31", "", "include,P-1,,,,", "2026-06-01", true),
      ("industry,2021-01-01,2025-12-31", "alpine,physicist,2026-06-01,", "", "2026-06-01", true),
    )
    end_tomasz_membership(leave)
    add_rows("papers.csv", "P-1\n")
    if not later_membership.is_empty() { add_rows("memberships.csv", "109,{later_membership}\n") }
    if not exception.is_empty() { add_rows("exceptions.csv", "109,{exception}\n") }

    expect run_command("example --paper P-1 --date {date} --out paper").exit_code == 0
    expect contents("paper/authors.tex").count("Zieliński") == Int(signs)
  })
}

test "bad records are all reported, and nothing is written" with scenarios {
  with_plain_example(() => {
    add_rows("memberships.csv", "999,alpine,student,2020-01-01,\n")
    add_rows("leaves.csv", "101,parental,2020-01-02,2020-01-01\n")
    expect run_command(first_paper) == CommandResult {
      exit_code: 1,
      stderr: "authorlist: memberships.csv:16: person \"999\" isn't in people.csv\n"
        + "authorlist: leaves.csv:4: it ends before it begins\n",
    }

    expect read_file("paper/authors.tex") is none
  })
}

test "a guest author needs an institute" with scenarios {
  with_plain_example(() => {
    add_rows("people.csv", "200,Gus,Guest,\n")
    add_rows("exceptions.csv", "200,include,,,,,\n")
    refused = run_command(first_paper)
    expect refused.exit_code == 1 and refused.stderr.contains("name an institute for person 200")

    add_rows("exceptions.csv", "200,include,,,,pampa,\n")
    expect run_command(first_paper).stdout.contains("8 authors from 5 institutes")
  })
}

test "each other failure has its exit code" with scenarios {
  with_plain_example(() => {
    expect_refusal("nobody is an author on 1926-06-01", second_paper.replace("2027-06", "1926-06"))
    expect run_command(first_paper.replace("06-01", "06-31")).exit_code == 2
    expect run_command(first_paper.replace("example", "x")) == CommandResult {
      exit_code: 2,
      stderr: "authorlist: \"x/rules.json\": no such file or folder\n",
    }

    write_file("paper/draft.tex", "mine")
    expect run_command(first_paper).exit_code == 3
    expect contents("paper/draft.tex") == "mine"
  })
}

test "the example shows each kind of footnote" with scenarios {
  with_example(() => {
    expect_summary(
      "7 authors from 4 institutes; 2 exceptions name this paper; 4 footnotes",
      first_paper,
    )
    lines = contents("paper/authors.tex").lines()
    expect lines[4..11] == [
      `J.-P.~Aubert\textsuperscript{1,\dag},`,
      `M.~van~den~Berg\textsuperscript{2},`,
      `H.~Miller\textsuperscript{3},`,
      `P.~Nair\textsuperscript{3,a},`,
      `I.~Ødegård\textsuperscript{1,2,b},`,
      `Y.~Wang\textsuperscript{4,c},`,
      `Y.~Wang\textsuperscript{4,c}\par`,
    ]
    expect lines[17..] == [
      `\textsuperscript{a}Now at Alpine Particle Laboratory, Meyrin, Switzerland\par`,
      `\textsuperscript{b}Also at Universidad de la Pampa Alta, Córdoba, Argentina\par`,
      `\textsuperscript{c}Contributed equally to this analysis\par`,
      `\textsuperscript{\dag}Deceased\par`,
      `\end{flushleft}`,
    ]
    expect contents("paper/sheets/alpine.txt").contains("2010-03-01 to 2025-11-20: physicist")
  })
}

test "the example's second paper has leads" with scenarios {
  with_example(() => {
    expect run_command(second_paper).stdout.ends_with(" footnote; 2 lead authors\n")
    expect contents("paper/authors.tex").lines()[4..7] == [
      `I.~Ødegård\textsuperscript{1,a},`,
      `H.~Miller-Reyes\textsuperscript{2},`,
      `M.~van~den~Berg\textsuperscript{1},`,
    ]
  })
}

test "inclusions that name an author's own institutes don't renumber them" with scenarios {
  with_example(() => {
    add_rows("exceptions.csv", each("", "101,include,,,,fjord,\n101,include,,,,alpine,\n"))
    expect run_command(second_paper.replace("2027-06-01", "2026-08-01")).exit_code == 0
    page = contents("paper/authors.tex")
    expect page.contains(`{1}Department of Physics, Fjord`) and page.contains(`{2}Alpine`)
  })
}

test "the thanks end in one full stop after U.S.A." with scenarios {
  with_example(() => {
    write_file("example/funding.csv", contents("example/funding.csv").replace("USA", "U.S.A."))
    expect run_command(second_paper).exit_code == 0
    expect contents("paper/acknowledgments.tex").ends_with("(grant OBR-5521), U.S.A.\n")
  })
}

// Runs the real main on a simulated machine, with the records in example/. The helpers here are
// shared with the tests in end_to_end/, which has a file for each subject.
import server/scenarios { CommandResult, read_file, remove_file, run_command, write_file }

const example = embed "../example/"
pub const first_paper = "example --paper HLX-2026-01 --date 2026-06-01 --out paper"
pub const second_paper = "example --paper HLX-2027-01 --date 2027-06-01 --out paper"
pub const small_paper = "example --paper P-1 --date 2026-06-01 --out paper"

pub fn with_example(scene: fn()) {
  scenarios.run(main, autostart: false, scene: () => {
    for (name, contents) in example { write_file("example/{name}", contents) }
    scene()
  })
}

// Leaves out footnotes.csv and leads.csv, which are optional.
pub fn with_plain_example(scene: fn()) {
  with_example(() => {
    remove_file("example/footnotes.csv")
    remove_file("example/leads.csv")
    scene()
  })
}

// Has the example's rules, and the required tables with just their headers.
pub fn with_empty_records(scene: fn()) {
  with_plain_example(() => {
    remove_file("example/papers.csv")
    for table in record_files.required_tables { write_file("example/{table}", header_of(table)) }
    scene()
  })
}

// Aubert signs for alpine, and Berg and Chen for fjord. Diaz is an engineer at pampa, and doesn't.
pub fn with_four_people(scene: fn()) {
  with_empty_records(() => {
    add_rows("institutes.csv", "alpine,Alpine Laboratory,\"Meyrin, Switzerland\"\n")
    add_rows("institutes.csv", "fjord,Fjord University,\"Tromsø, Norway\"\n")
    add_rows("institutes.csv", "pampa,Pampa University,\"Córdoba, Argentina\"\n")
    add_rows("people.csv", "1,Jean,Aubert,\n2,Marieke,Berg,\n3,Wei,Chen,\n4,Ana,Diaz,\n")
    for held in [
      "1,alpine,physicist", "2,fjord,physicist", "3,fjord,physicist", "4,pampa,engineer",
    ] {
      add_rows("memberships.csv", "{held},2015-01-01,\n")
    }

    scene()
  })
}

// The last of those four people then signs too, for alpine.
pub fn make_diaz_an_author() {
  replace_row("memberships.csv", "4,pampa,engineer,2015-01-01,", "4,alpine,physicist,2015-01-01,")
}

// The example's header, without its extra column for an exception's reason.
fn header_of(table: Str) -> Text {
  (_, bytes) = example.first_where(file => file.0 == table) else panic("the example has each table")
  "{bytes.utf8_lossy().lines()[0].trim_suffix(",reason")}\n"
}

pub fn contents(path: Str) -> Text { read_file(path) else panic("the file is missing") }

// Creates the table if it isn't there.
pub fn add_rows(table: Str, rows: Str) {
  earlier = read_file("example/{table}") else header_of(table)
  write_file("example/{table}", "{earlier}{rows}")
}

pub fn replace_row(file: Str, row: Str, replacement: Str) {
  rows = contents("example/{file}")
  expect rows.contains("{row}\n")
  write_file("example/{file}", rows.replace("{row}\n", "{replacement}\n"))
}

fn rename_table(from: Str, to: Str) {
  write_file("example/{to}", contents("example/{from}"))
  remove_file("example/{from}")
}

// The run succeeds with no warning, and these counts follow its paper and date.
pub fn expect_summary(counts: Str, command: Str = small_paper) {
  [_, "--paper", paper, "--date", date, ..] = command.words().list() else panic("a wrong command")
  expect run_command(command) == CommandResult { stdout: "{paper} as of {date}: {counts}\n" }
}

// The run is refused for just this problem, and writes nothing.
pub fn expect_refusal(problem: Str, command: Str = small_paper) {
  expect run_command(command) == CommandResult { exit_code: 1, stderr: "authorlist: {problem}\n" }
  expect read_file("paper/authors.tex") is none
}

// Gives Tomasz Zieliński another leave, and ends his membership on 2025-12-31.
fn end_tomasz_membership(leave: Str) {
  membership = "109,fjord,physicist,2016-01-01,"
  replace_row("memberships.csv", membership, "{membership}2025-12-31")
  replace_row("leaves.csv", "109,industry,2026-01-01,2026-12-31", "109,{leave}")
}

test "the example's typeset list" with scenarios {
  with_plain_example(() => {
    expect_summary("7 authors from 4 institutes; 2 exceptions name this paper", first_paper)
    expect contents("paper/authors.tex").lines() == [
      `% Generated by authorlist for HLX-2026-01, as of 2026-06-01.`,
      `\begin{flushleft}`,
      `{\large\bfseries HELIX Collaboration\par}`,
      `\bigskip`,
      `J.-P.~Aubert\textsuperscript{1},`,
      `M.~van~den~Berg\textsuperscript{2},`,
      `H.~Miller\textsuperscript{3},`,
      `P.~Nair\textsuperscript{3},`,
      `I.~Ødegård\textsuperscript{1,2},`,
      `Y.~Wang\textsuperscript{4},`,
      `Y.~Wang\textsuperscript{4}\par`,
      `\bigskip`,
      `\small\itshape`,
      `\textsuperscript{1}Alpine Particle Laboratory, Meyrin, Switzerland\par`,
      `\textsuperscript{2}Department of Physics, Fjord University, Tromsø, Norway\par`,
      `\textsuperscript{3}Great Lakes A\&M University, Duluth, MN, USA\par`,
      `\textsuperscript{4}Yangtze Institute of High Energy Physics, Wuhan, China\par`,
      `\end{flushleft}`,
    ]
  })
}

test "the journal's file has the same authors and numbers" with scenarios {
  with_plain_example(() => {
    expect run_command(first_paper).exit_code == 0
    xml = contents("paper/authors.xml").lines().map(line => line.trim()).join("")
    expect xml.count("<foaf:Person>") == 7 and xml.count("<foaf:Organization ") == 4
    expect xml.contains(`<foaf:Organization id="a3"><foaf:name>Great Lakes A&amp;M University<`)
    expect xml.contains("<foaf:name>Yi Wang</foaf:name><cal:authorNameNative>王怡<")
    expect xml.contains(
      [
        `<cal:authors><foaf:Person>`,
        `<foaf:name>Jean-Pierre Aubert</foaf:name>`,
        `<foaf:givenName>Jean-Pierre</foaf:givenName>`,
        `<foaf:familyName>Aubert</foaf:familyName>`,
        `<cal:authorNamePaper>J.-P. Aubert</cal:authorNamePaper>`,
        `<cal:authorCollaboration collaborationid="c1"/>`,
        `<cal:authorAffiliations><cal:authorAffiliation organizationid="a1"/></cal:authorAffiliations>`,
        `<cal:authorids><cal:authorid source="INTERNAL">102</cal:authorid>`,
        `<cal:authorid source="ORCID">0000-0002-1825-0097</cal:authorid></cal:authorids>`,
        `</foaf:Person>`,
      ].join("")
    )
  })
}

test "only the funders of this paper's authors are thanked" with scenarios {
  with_plain_example(() => {
    expect run_command(first_paper).exit_code == 0
    expect contents("paper/acknowledgments.tex").lines()[1..] == [
      `We acknowledge the support of`,
      `the Alpine Laboratory Council;`,
      `the River Science Foundation, China;`,
      `the Nordic Science Fund (grants F-88 and NSF\_204), Norway;`,
      `the Office of Basic Research (grant OBR-5521), USA.`,
    ]
  })
}

test "a funder isn't thanked both with and without its country" with scenarios {
  with_plain_example(() => {
    add_rows("funding.csv", "the Nordic Science Fund,,Z1,,,,\n")
    expect_refusal("funding.csv:10: an earlier row gives this agency a country", first_paper)
    expect read_file("paper/acknowledgments.tex") is none
  })
}

test "that's refused even if the row with no country is first, and its grant is over"
    with scenarios {
  with_four_people(() => {
    add_rows("funding.csv", "science fund,,Z1,,,,2021-12-31\nthe Science Fund,Norway,Z2,,,,\n")
    expect_refusal("funding.csv:3: an earlier row gives this agency no country")
  })
}

test "one name in two countries is two funders" with scenarios {
  with_four_people(() => {
    add_rows(
      "funding.csv",
      """
        the Ministry of Science,Norway,,,,,
        the Ministry of Science,Peru,,,,,
        the World Laboratory,,,,,,
        """,
    )
    expect_summary("3 authors from 2 institutes; 0 exceptions name this paper")
    expect contents("paper/acknowledgments.tex").count("the Ministry of Science") == 2
  })
}

test "an institute with no author gets a sheet, and a person with no institute a warning"
    with scenarios {
  with_plain_example(() => {
    add_rows("people.csv", "200,Nora,Noble,\n")
    outcome = run_command(first_paper)
    expect outcome.exit_code == 0
    expect outcome.stderr == "authorlist: warning: person 200 (Nora Noble) has no membership\n"
    expect contents("paper/sheets/pampa.txt").contains("has served 244 days, and needs 365")
  })
}

test "an opt-out that's dated after the paper it names still holds" with scenarios {
  with_plain_example(() => {
    add_rows("exceptions.csv", "101,opt_out,HLX-2026-01,2026-06-10,,,\n")
    expect_summary("6 authors from 4 institutes; 3 exceptions name this paper", first_paper)
    expect not contents("paper/authors.tex").contains("Ødegård")
    expect contents("paper/sheets/fjord.txt").contains("(id 101, no ORCID)\n  Opted out.\n")
  })
}

test "such an opt-out holds after it ends too, and beats an inclusion" with scenarios {
  exceptions = "2,opt_out,P-1,2026-06-10,,\n3,opt_out,p-1,,2026-05-31,\n3,include,P-1,,,\n"
  with_four_people(() => {
    add_rows("exceptions.csv", exceptions)
    expect_summary("1 author from 1 institute; 3 exceptions name this paper")
  })
}

test "every other exception goes by its dates" with scenarios {
  exceptions = """
    1,opt_out,,2026-06-02,,
    3,exclude,P-1,2026-06-02,,
    4,include,P-1,,2026-05-31,
    2,opt_out,P-01,,,
    """
  with_four_people(() => {
    add_rows("exceptions.csv", exceptions)
    outcome = run_command(small_paper)
    expect outcome.exit_code == 0 and outcome.stderr.count("ignored") == 2
    expect outcome.stdout
      == "P-1 as of 2026-06-01: 3 authors from 2 institutes; 2 exceptions name this paper\n"
  })
}

test "an exception that names the paper isn't ignored in silence" with scenarios {
  with_plain_example(() => {
    action = each("exclude", "include")
    add_rows("exceptions.csv", "101,{action},HLX-2026-01,2026-06-05,,,\n")
    outcome = run_command(first_paper)
    expect outcome.exit_code == 0
    expect outcome.stderr
      == "authorlist: warning: person 101's {action} names this paper, but is ignored, "
        + "since its dates leave out 2026-06-01\n"
  })
}

test "an opt-out with a mistyped paper id is refused" with scenarios {
  with_plain_example(() => {
    add_rows("exceptions.csv", "101,opt_out,HLX-2026-1,,,,\n")
    expect_refusal("exceptions.csv:5: paper \"HLX-2026-1\" isn't in papers.csv", first_paper)
  })
}

test "papers are listed in any capitals, and an exception for all of them needs none"
    with scenarios {
  with_four_people(() => {
    add_rows("exceptions.csv", "1,opt_out,p-2,,,\n2,opt_out,P-1,,,\n4,include,,,,\n")
    add_rows("papers.csv", "p-1\nP-2\n")
    expect_summary("3 authors from 3 institutes; 1 exception names this paper")
  })
}

test "a paper has to be listed, and just once" with scenarios {
  (papers, exceptions, problem) = each(
    (
      "P-1\nP-2\n",
      "1,opt_out,P-2,,,\n2,opt_out,P-01,,,\n",
      `exceptions.csv:3: paper "P-01" isn't in papers.csv`,
    ),
    ("P-2\n", "", `papers.csv: paper "P-1" isn't listed`),
    ("P-1\nP-2\np-1\n", "", "papers.csv:4: the id p-1 is already in use"),
  )
  with_four_people(() => {
    add_rows("exceptions.csv", exceptions)
    add_rows("papers.csv", papers)
    expect_refusal(problem)
  })
}

test "an optional table that's empty or unreadable isn't taken for a missing one" with scenarios {
  (file, columns) = each(
    ("papers.csv", "id"),
    ("footnotes.csv", "person, kind, institute, text, paper, from, to"),
    ("leads.csv", "paper, position, person"),
  )
  with_four_people(() => {
    write_file("example/{file}", "")
    expect_refusal("{file}:1: the header lacks {columns}")

    write_file("example/{file}", [0xff])
    outcome = run_command(small_paper)
    expect outcome.exit_code == 2 and outcome.stderr.contains(file)
  })
}

test "a run is refused for just the paper ids that papers.csv lacks" with scenarios {
  listed = each("", "P-1", "p-1 P-2", "P-2 P-10")
  action = each("opt_out", "exclude", "include")
  asked = each("P-1", "p-2")
  named = each("", "P-1", "p-2", "P-10", "P-01")
  ids = listed.lower_ascii().words().map(id => "{id}")
  var rows = "", due = ""
  if not ids.has(asked.lower_ascii()) {
    due.add("authorlist: papers.csv: paper \"{asked}\" isn't listed\n")
  }

  // One row is in force, and the other is long over.
  for at, dates in [",", ",2001-01-01"] {
    rows.add("1,{action},{named},{dates},\n")
    if not named.is_empty() and not ids.has(named.lower_ascii()) {
      due.add("authorlist: exceptions.csv:{at + 2}: paper \"{named}\" isn't in papers.csv\n")
    }
  }

  with_four_people(() => {
    add_rows("exceptions.csv", rows)
    add_rows("papers.csv", listed.replace(" ", "\n"))
    outcome = run_command(small_paper.replace("P-1", asked))
    if due.is_empty() {
      expect outcome.exit_code == 0
    } else {
      expect outcome == CommandResult { exit_code: 1, stderr: due }
      expect read_file("paper/authors.tex") is none
    }
  })
}

test "an inclusion doesn't send someone's leave to another institute" with scenarios {
  with_plain_example(() => {
    overriding = each("", "109,exclude,,,,,\n", "109,opt_out,HLX-2026-01,,,,\n")
    add_rows("exceptions.csv", "109,include,HLX-2026-01,,,pampa,\n{overriding}")
    expect run_command(first_paper).exit_code == 0

    fjord = contents("paper/sheets/fjord.txt")
    pampa = contents("paper/sheets/pampa.txt")
    expect pampa.contains("Tomasz Zieliński (id 109, ")
    for line in [
      "2016-01-01 onward: physicist at fjord",
      "2026-01-01 to 2026-12-31: leave that doesn't count as service",
    ] {
      expect not pampa.contains(line)
      expect fjord.contains(line)
    }
  })
}

test "a suspended member doesn't become an author by leaving" with scenarios {
  with_plain_example(() => {
    end_tomasz_membership(leave: "industry,2021-01-01,2025-12-31")
    expect_summary("7 authors from 4 institutes; 2 exceptions name this paper", first_paper)
    expect not contents("paper/authors.tex").contains("Zieliński")
    expect not contents("paper/authors.xml").contains("Zieliński")
    expect contents("paper/sheets/fjord.txt").contains(
      "Tomasz Zieliński (id 109, no ORCID)\n  By the rules: was suspended when their author's role "
        + "ended on 2025-12-31, so has no grace period.\n"
    )
  })
}

test "whether someone who left signs depends on their leave, and on what came after"
    with scenarios {
  with_plain_example(() => {
    (leave, later_membership, exception, date, signs) = each(
      ("industry,2021-01-01,2025-12-31", "", "", "2026-01-01", false),
      ("industry,2025-12-31,2026-03-31", "", "", "2026-04-01", false),
      ("industry,2021-01-01,2025-12-31", "fjord,engineer,2026-01-01,", "", "2026-06-01", false),
      ("industry,2021-01-01,2025-12-30", "", "", "2026-12-31", true),
      ("sabbatical,2025-01-01,2025-12-31", "", "", "2026-12-31", true),
      ("parental,2025-01-01,2025-12-31", "", "", "2026-12-31", true),
      ("industry,2026-01-01,2026-03-31", "", "", "2026-04-01", true),
      ("industry,2021-01-01,2025-12-31", "", "include,P-1,,,,", "2026-06-01", true),
      ("industry,2021-01-01,2025-12-31", "alpine,physicist,2026-06-01,", "", "2026-06-01", true),
    )
    end_tomasz_membership(leave)
    add_rows("papers.csv", "P-1\n")
    if not later_membership.is_empty() { add_rows("memberships.csv", "109,{later_membership}\n") }
    if not exception.is_empty() { add_rows("exceptions.csv", "109,{exception}\n") }

    expect run_command("example --paper P-1 --date {date} --out paper").exit_code == 0
    expect contents("paper/authors.tex").count("Zieliński") == Int(signs)
  })
}

test "bad records are all reported, and nothing is written" with scenarios {
  with_plain_example(() => {
    add_rows("memberships.csv", "999,alpine,student,2020-01-01,\n")
    add_rows("leaves.csv", "101,parental,2020-01-02,2020-01-01\n")
    expect run_command(first_paper) == CommandResult {
      exit_code: 1,
      stderr: "authorlist: memberships.csv:16: person \"999\" isn't in people.csv\n"
        + "authorlist: leaves.csv:4: it ends before it begins\n",
    }

    expect read_file("paper/authors.tex") is none
  })
}

test "a guest author needs an institute" with scenarios {
  with_plain_example(() => {
    add_rows("people.csv", "200,Gus,Guest,\n")
    add_rows("exceptions.csv", "200,include,,,,,\n")
    refused = run_command(first_paper)
    expect refused.exit_code == 1 and refused.stderr.contains("name an institute for person 200")

    add_rows("exceptions.csv", "200,include,,,,pampa,\n")
    expect run_command(first_paper).stdout.contains("8 authors from 5 institutes")
  })
}

test "each other failure has its exit code" with scenarios {
  with_plain_example(() => {
    expect_refusal("nobody is an author on 1926-06-01", second_paper.replace("2027-06", "1926-06"))
    expect run_command(first_paper.replace("06-01", "06-31")).exit_code == 2
    expect run_command(first_paper.replace("example", "x")) == CommandResult {
      exit_code: 2,
      stderr: "authorlist: \"x/rules.json\": no such file or folder\n",
    }

    write_file("paper/draft.tex", "mine")
    expect run_command(first_paper).exit_code == 3
    expect contents("paper/draft.tex") == "mine"
  })
}

test "a second spelling of a note is refused, though it's for another paper" with scenarios {
  footnotes = "1,note,,Supported by a fellowship,,,\n2,note,,Supported by a Fellowship,P-2,,\n"
  with_four_people(() => {
    add_rows("footnotes.csv", footnotes)
    expect_refusal("footnotes.csv:3: an earlier row spells this note differently")
  })
}

test "a note that passes for a death is refused, though it's for another paper" with scenarios {
  with_four_people(() => {
    add_rows("footnotes.csv", "2,note,,DECEASED,P-2,,\n")
    expect_refusal(`footnotes.csv:2: a note can't be just "Deceased", so use the kind deceased`)
  })
}

test "a footnote with a mistyped paper id is refused" with scenarios {
  with_four_people(() => {
    add_rows("footnotes.csv", "1,note,,Led the analysis,P-01,,\n")
    add_rows("papers.csv", "P-1\n")
    expect_refusal(`footnotes.csv:2: paper "P-01" isn't in papers.csv`)
  })
}

test "the example shows each kind of footnote" with scenarios {
  with_example(() => {
    expect_summary(
      "7 authors from 4 institutes; 2 exceptions name this paper; 4 footnotes",
      first_paper,
    )
    lines = contents("paper/authors.tex").lines()
    expect lines[4..11] == [
      `J.-P.~Aubert\textsuperscript{1,\dag},`,
      `M.~van~den~Berg\textsuperscript{2},`,
      `H.~Miller\textsuperscript{3},`,
      `P.~Nair\textsuperscript{3,a},`,
      `I.~Ødegård\textsuperscript{1,2,b},`,
      `Y.~Wang\textsuperscript{4,c},`,
      `Y.~Wang\textsuperscript{4,c}\par`,
    ]
    expect lines[17..] == [
      `\textsuperscript{a}Now at Alpine Particle Laboratory, Meyrin, Switzerland\par`,
      `\textsuperscript{b}Also at Universidad de la Pampa Alta, Córdoba, Argentina\par`,
      `\textsuperscript{c}Contributed equally to this analysis\par`,
      `\textsuperscript{\dag}Deceased\par`,
      `\end{flushleft}`,
    ]
    expect contents("paper/sheets/alpine.txt").contains("2010-03-01 to 2025-11-20: physicist")
  })
}

test "a lead with a mistyped paper id is refused" with scenarios {
  with_four_people(() => {
    make_diaz_an_author()
    add_rows("leads.csv", "P-1,1,4\nP-9,1,3\n")
    add_rows("papers.csv", "P-1\nP-2\n")
    expect_refusal(`leads.csv:3: paper "P-9" isn't in papers.csv`)
  })
}

test "the example's second paper has leads" with scenarios {
  with_example(() => {
    expect run_command(second_paper).stdout.ends_with(" footnote; 2 lead authors\n")
    expect contents("paper/authors.tex").lines()[4..7] == [
      `I.~Ødegård\textsuperscript{1,a},`,
      `H.~Miller-Reyes\textsuperscript{2},`,
      `M.~van~den~Berg\textsuperscript{1},`,
    ]
  })
}

test "a death isn't lost in a table that's misnamed" with scenarios {
  with_example(() => {
    late = second_paper.replace("2027-06-01", "2026-12-01")
    expect run_command(late.replace("--out paper", "--out right")).stdout.contains(": 7 authors")

    rename_table("footnotes.csv", "Footnotes.csv")
    expect_refusal("Footnotes.csv: differs from footnotes.csv only in capitals", late)
  })
}

test "a spreadsheet that's no table gets a warning" with scenarios {
  with_four_people(() => {
    add_rows("leads.csv", "P-1,1,2\n")
    rename_table("leads.csv", "lead.csv")
    expect run_command(small_paper) == CommandResult {
      stdout: "P-1 as of 2026-06-01: 3 authors from 2 institutes; 0 exceptions name this paper\n",
      stderr: "authorlist: warning: lead.csv is ignored, since no table has that name\n",
    }
  })
}

// Each file holds what no table may, so a run that reads it is refused.
test "every visible spreadsheet in the records is read or named, and no other file is"
    with scenarios {
  stem = each("papers", "Papers", "footNotes", "LEADS", "leads", "People", "leads 2", "é", ".leads")
  name = stem + each(".csv", ".CSV", ".csv.Csv", ".csv.bak", ".txt", "csv")
  has_optional_tables = each(false, true)
  with_example(() => {
    optional: List<Text> = ["papers.csv", "footnotes.csv", "leads.csv"]
    if not has_optional_tables {
      for table in optional { remove_file("example/{table}") }
    }

    write_file("example/{name}", "no header\n")
    outcome = run_command(first_paper)
    is_refused = optional.has(name.lower_ascii())
    expect outcome.exit_code == Int(is_refused)
    expect (read_file("paper/authors.tex") is none) == is_refused
    if name.lower_ascii().ends_with(".csv") and not name.starts_with(".") {
      expect outcome.stderr.lines().size == 1 and outcome.stderr.contains(name)
    } else {
      expect outcome.stderr == ""
    }
  })
}

test "a second spelling is refused with its file and line" with scenarios {
  (file, rows, problem) = each(
    (
      "funding.csv",
      "TÜBİTAK,Türkiye,,alpine,,,\nTübitak,Türkiye,,fjord,,,",
      "3: an earlier row spells this funder differently",
    ),
    (
      "funding.csv",
      "NWO,The Netherlands,,,,,\nFOM,Netherlands,,,,,2021-12-31",
      "3: an earlier row spells this country differently",
    ),
    (
      "institutes.csv",
      "a,Wisconsin–Madison,\"Madison, USA\"\nb,Wisconsin--Madison,\"Madison, USA\"",
      "6: another institute has this name and address",
    ),
    (
      "footnotes.csv",
      "2,note,,\"Also at Pampa University,\u{a0}Córdoba, Argentina\",,,\n1,also_at,pampa,,,,",
      "2: an also_at or a now_at spells these words differently",
    ),
    (
      "footnotes.csv",
      "2,note,,{each("Deceased.", "(Deceased.)")},,,",
      `2: a note can't be just "Deceased", so use the kind deceased`,
    ),
  )
  with_four_people(() => {
    add_rows(file, "{rows}\n")
    expect_refusal("{file}:{problem}")
  })
}

test "names that differ in a digit or a Chinese letter are different, and so are 1.23 and 12.3"
    with scenarios {
  with_four_people(() => {
    add_rows("footnotes.csv", "1,also_at,b,,,,\n3,note,,\"Also at Université Paris 7, Paris\",,,\n")
    add_rows("institutes.csv", "a,Université Paris 6,Paris\nb,Université Paris 7,Paris\n")
    add_rows("institutes.csv", "c,清华大学,Beijing\nd,北京大学,Beijing\n")
    for held in ["1,a", "2,b", "3,c", "3,d"] {
      add_rows("memberships.csv", "{held},physicist,2020-01-01,\n")
    }

    for grant in ["Peru,1.23", "Peru,12.3", "Norway,"] {
      add_rows("funding.csv", "the Ministry of Science,{grant},,,,\n")
    }

    expect_summary("3 authors from 6 institutes; 0 exceptions name this paper; 1 footnote")
    expect contents("paper/acknowledgments.tex").contains("(grants 1.23 and 12.3), Peru")
  })
}

test "inclusions that name an author's own institutes don't renumber them" with scenarios {
  with_example(() => {
    add_rows("exceptions.csv", each("", "101,include,,,,fjord,\n101,include,,,,alpine,\n"))
    expect run_command(second_paper.replace("2027-06-01", "2026-08-01")).exit_code == 0
    page = contents("paper/authors.tex")
    expect page.contains(`{1}Department of Physics, Fjord`) and page.contains(`{2}Alpine`)
  })
}

test "the thanks end in one full stop after U.S.A." with scenarios {
  with_example(() => {
    write_file("example/funding.csv", contents("example/funding.csv").replace("USA", "U.S.A."))
    expect run_command(second_paper).exit_code == 0
    expect contents("paper/acknowledgments.tex").ends_with("(grant OBR-5521), U.S.A.\n")
  })
}

test "stray spaces in a family name reach no file" with scenarios {
  with_example(() => {
    expect run_command(second_paper.replace("--out paper", "--out plain")).exit_code == 0
    replace_row("people.csv", "105,Marieke,van den Berg,", "105,Marieke,\u{a0}van  den Berg\u{a0},")
    expect run_command(second_paper).exit_code == 0
    expect contents("paper/authors.tex").contains("\nM.~van~den~Berg\\")
    for name in ["authors.tex", "authors.xml", "sheets/alpine.txt", "sheets/fjord.txt"] {
      expect contents("paper/{name}") == contents("plain/{name}")
    }
  })
}

// Runs the real main on a simulated machine, with the records in example/. The helpers here are
// shared with the tests in end_to_end/, which has a file for each subject.
import server/scenarios { CommandResult, read_file, remove_file, run_command, write_file }

const example = embed "../example/"
pub const first_paper = "example --paper HLX-2026-01 --date 2026-06-01 --out paper"
pub const second_paper = "example --paper HLX-2027-01 --date 2027-06-01 --out paper"
pub const small_paper = "example --paper P-1 --date 2026-06-01 --out paper"

pub fn with_example(scene: fn()) {
  scenarios.run(main, autostart: false, scene: () => {
    for (name, contents) in example { write_file("example/{name}", contents) }
    scene()
  })
}

// Leaves out footnotes.csv and leads.csv, which are optional.
pub fn with_plain_example(scene: fn()) {
  with_example(() => {
    remove_file("example/footnotes.csv")
    remove_file("example/leads.csv")
    scene()
  })
}

// Has the example's rules, three institutes, and these rows. There's no optional table.
pub fn with_members(people: [Str], memberships: [Str], scene: fn()) {
  with_plain_example(() => {
    remove_file("example/papers.csv")
    for table in record_files.required_tables { write_file("example/{table}", header_of(table)) }
    add_rows("institutes.csv", "alpine,Alpine Laboratory,\"Meyrin, Switzerland\"\n")
    add_rows("institutes.csv", "fjord,Fjord University,\"Tromsø, Norway\"\n")
    add_rows("institutes.csv", "pampa,Pampa University,\"Córdoba, Argentina\"\n")
    for row in people { add_rows("people.csv", "{row}\n") }
    for row in memberships { add_rows("memberships.csv", "{row}\n") }
    scene()
  })
}

// All of them sign but Diaz.
pub fn with_four_people(scene: fn()) {
  memberships = [
    "1,alpine,physicist,2015-01-01,",
    "2,fjord,physicist,2015-01-01,",
    "3,fjord,physicist,2015-01-01,",
    "4,pampa,engineer,2015-01-01,",
  ]
  with_members(
    ["1,Jean,Aubert,", "2,Marieke,Berg,", "3,Wei,Chen,", "4,Ana,Diaz,"],
    memberships,
    scene,
  )
}

pub fn make_diaz_an_author() {
  replace_row("memberships.csv", "4,pampa,engineer,2015-01-01,", "4,alpine,physicist,2015-01-01,")
}

// The example's header, without its extra column for an exception's reason.
fn header_of(table: Str) -> Text {
  (_, bytes) = example.first_where(file => file.0 == table) else panic("the example has each table")
  "{bytes.utf8_lossy().lines()[0].trim_suffix(",reason")}\n"
}

pub fn contents(path: Str) -> Text { read_file(path) else panic("the file is missing") }

// Creates the table if it isn't there.
pub fn add_rows(table: Str, rows: Str) {
  earlier = read_file("example/{table}") else header_of(table)
  write_file("example/{table}", "{earlier}{rows}")
}

pub fn replace_row(file: Str, row: Str, replacement: Str) {
  rows = contents("example/{file}")
  expect rows.contains("{row}\n")
  write_file("example/{file}", rows.replace("{row}\n", "{replacement}\n"))
}

// The run succeeds with no warning, and these counts follow its paper and date.
pub fn expect_summary(counts: Str, command: Str = small_paper) {
  [_, "--paper", paper, "--date", date, ..] = command.words().list() else panic("a wrong command")
  expect run_command(command) == CommandResult { stdout: "{paper} as of {date}: {counts}\n" }
}

// The run is refused for just this problem, and writes nothing.
pub fn expect_refusal(problem: Str, command: Str = small_paper) {
  expect run_command(command) == CommandResult { exit_code: 1, stderr: "authorlist: {problem}\n" }
  expect read_file("paper/authors.tex") is none
}

test "bad records are all reported, and nothing is written" with scenarios {
  with_plain_example(() => {
    add_rows("memberships.csv", "999,alpine,student,2020-01-01,\n")
    add_rows("leaves.csv", "101,parental,2020-01-02,2020-01-01\n")
    expect run_command(first_paper) == CommandResult {
      exit_code: 1,
      stderr: "authorlist: memberships.csv:16: person \"999\" isn't in people.csv\n"
        + "authorlist: leaves.csv:4: it ends before it begins\n",
    }

    expect read_file("paper/authors.tex") is none
  })
}

test "no authors, a wrong date, missing records and an occupied folder have their exit codes"
    with scenarios {
  with_plain_example(() => {
    expect_refusal("nobody is an author on 1926-06-01", second_paper.replace("2027-06", "1926-06"))
    expect run_command(first_paper.replace("06-01", "06-31")).exit_code == 2
    expect run_command(first_paper.replace("example", "x")) == CommandResult {
      exit_code: 2,
      stderr: "authorlist: \"x/rules.json\": no such file or folder\n",
    }

    write_file("paper/draft.tex", "mine")
    expect run_command(first_paper).exit_code == 3
    expect contents("paper/draft.tex") == "mine"
  })
}

test "two people with one ORCID are refused" with scenarios {
  people = ["1,Ana,Abel,0000-0002-1825-0097", "2,Bo,Berg,", "3,Cy,Chen,0000-0002-1825-0097"]
  with_members(people, ["1,alpine,physicist,2020-01-01,"], () => {
    expect_refusal("people.csv:4: person 1 has the same ORCID")
  })
}

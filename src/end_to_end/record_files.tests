// Which files among the records are read, and the check of paper ids against papers.csv.
import server/scenarios { CommandResult, read_file, remove_file, run_command, write_file }
import /src/main {
  add_rows, contents, expect_refusal, expect_summary, first_paper, make_diaz_an_author,
  second_paper, small_paper, with_example, with_four_people, with_plain_example,
}

fn rename_table(from: Str, to: Str) {
  write_file("example/{to}", contents("example/{from}"))
  remove_file("example/{from}")
}

test "an optional table that's empty or unreadable isn't taken for a missing one" with scenarios {
  (file, columns) = each(
    ("papers.csv", "id"),
    ("footnotes.csv", "person, kind, institute, text, paper, from, to"),
    ("leads.csv", "paper, position, person"),
  )
  with_four_people(() => {
    write_file("example/{file}", "")
    expect_refusal("{file}:1: the header lacks {columns}")

    write_file("example/{file}", [0xff])
    outcome = run_command(small_paper)
    expect outcome.exit_code == 2 and outcome.stderr.contains(file)
  })
}

test "a death isn't lost in a table that's misnamed" with scenarios {
  with_example(() => {
    late = second_paper.replace("2027-06-01", "2026-12-01")
    expect run_command(late.replace("--out paper", "--out right")).stdout.contains(": 7 authors")

    rename_table("footnotes.csv", "Footnotes.csv")
    expect_refusal("Footnotes.csv: differs from footnotes.csv only in capitals", late)
  })
}

test "a spreadsheet that's no table gets a warning" with scenarios {
  with_four_people(() => {
    add_rows("leads.csv", "P-1,1,2\n")
    rename_table("leads.csv", "lead.csv")
    expect run_command(small_paper) == CommandResult {
      stdout: "P-1 as of 2026-06-01: 3 authors from 2 institutes; 0 exceptions name this paper\n",
      stderr: "authorlist: warning: lead.csv is ignored, since no table has that name\n",
    }
  })
}

// Each file holds what no table may, so a run that reads it is refused.
test "every visible spreadsheet in the records is read or named, and no other file is"
    with scenarios {
  stem = each("papers", "Papers", "footNotes", "LEADS", "leads", "People", "leads 2", "é", ".leads")
  name = stem + each(".csv", ".CSV", ".csv.Csv", ".csv.bak", ".txt", "csv")
  has_optional_tables = each(false, true)
  with_example(() => {
    optional: List<Text> = ["papers.csv", "footnotes.csv", "leads.csv"]
    if not has_optional_tables {
      for table in optional { remove_file("example/{table}") }
    }

    write_file("example/{name}", "no header\n")
    outcome = run_command(first_paper)
    is_refused = optional.has(name.lower_ascii())
    expect outcome.exit_code == Int(is_refused)
    expect (read_file("paper/authors.tex") is none) == is_refused
    if name.lower_ascii().ends_with(".csv") and not name.starts_with(".") {
      expect outcome.stderr.lines().size == 1 and outcome.stderr.contains(name)
    } else {
      expect outcome.stderr == ""
    }
  })
}

test "papers are listed in any capitals, and an exception for all of them needs none"
    with scenarios {
  with_four_people(() => {
    add_rows("exceptions.csv", "1,opt_out,p-2,,,\n2,opt_out,P-1,,,\n4,include,,,,\n")
    add_rows("papers.csv", "p-1\nP-2\n")
    expect_summary("3 authors from 3 institutes; 1 exception names this paper")
  })
}

test "a paper has to be listed, and just once" with scenarios {
  (papers, exceptions, problem) = each(
    (
      "P-1\nP-2\n",
      "1,opt_out,P-2,,,\n2,opt_out,P-01,,,\n",
      `exceptions.csv:3: paper "P-01" isn't in papers.csv`,
    ),
    ("P-2\n", "", `papers.csv: paper "P-1" isn't listed`),
    ("P-1\nP-2\np-1\n", "", "papers.csv:4: the id p-1 is already in use"),
  )
  with_four_people(() => {
    add_rows("exceptions.csv", exceptions)
    add_rows("papers.csv", papers)
    expect_refusal(problem)
  })
}

test "an opt-out with a mistyped paper id is refused" with scenarios {
  with_plain_example(() => {
    add_rows("exceptions.csv", "101,opt_out,HLX-2026-1,,,,\n")
    expect_refusal("exceptions.csv:5: paper \"HLX-2026-1\" isn't in papers.csv", first_paper)
  })
}

test "a footnote with a mistyped paper id is refused" with scenarios {
  with_four_people(() => {
    add_rows("footnotes.csv", "1,note,,Led the analysis,P-01,,\n")
    add_rows("papers.csv", "P-1\n")
    expect_refusal(`footnotes.csv:2: paper "P-01" isn't in papers.csv`)
  })
}

test "a lead with a mistyped paper id is refused" with scenarios {
  with_four_people(() => {
    make_diaz_an_author()
    add_rows("leads.csv", "P-1,1,4\nP-9,1,3\n")
    add_rows("papers.csv", "P-1\nP-2\n")
    expect_refusal(`leads.csv:3: paper "P-9" isn't in papers.csv`)
  })
}

test "a run is refused for just the paper ids that papers.csv lacks" with scenarios {
  listed = each("", "P-1", "p-1 P-2", "P-2 P-10")
  action = each("opt_out", "exclude", "include")
  asked = each("P-1", "p-2")
  named = each("", "P-1", "p-2", "P-10", "P-01")
  ids = listed.lower_ascii().words().map(id => "{id}")
  var rows = "", due = ""
  if not ids.has(asked.lower_ascii()) {
    due.add("authorlist: papers.csv: paper \"{asked}\" isn't listed\n")
  }

  // One row is in force, and the other is long over.
  for at, dates in [",", ",2001-01-01"] {
    rows.add("1,{action},{named},{dates},\n")
    if not named.is_empty() and not ids.has(named.lower_ascii()) {
      due.add("authorlist: exceptions.csv:{at + 2}: paper \"{named}\" isn't in papers.csv\n")
    }
  }

  with_four_people(() => {
    add_rows("exceptions.csv", rows)
    add_rows("papers.csv", listed.replace(" ", "\n"))
    outcome = run_command(small_paper.replace("P-1", asked))
    if due.is_empty() {
      expect outcome.exit_code == 0
    } else {
      expect outcome == CommandResult { exit_code: 1, stderr: due }
      expect read_file("paper/authors.tex") is none
    }
  })
}

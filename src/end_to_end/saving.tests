// Saving a paper's folder, and replacing it without losing a file of the user's.
import file_details
import sim
import time
import server/scenarios {
  CommandResult, check_all_or_nothing, check_concurrent, main_host, read_file, run_command,
  write_file,
}
import /src/decisions { Paper }
import /src/loading
import /src/main {
  add_rows, contents, expect_summary, first_paper, second_paper, small_paper, with_four_people,
  with_members, with_plain_example,
}
import /src/publication
import /src/record_files

const max_operations = 400  // more than the file operations of a small run

// Every file that's neither among the records nor in the paper's folder.
fn files_elsewhere() -> List<Text> {
  main_host()
    .edit_disk(disk => disk.files.keys())
    .filter(path => not path.starts_with("example/") and not path.starts_with("paper/"))
}

fn paths_holding(text: Str) -> List<Text> {
  main_host().edit_disk(disk => disk.files.keys()).filter(path => read_file(path) == text)
}

test "every file that's prepared is saved whole" with scenarios {
  with_plain_example(() => {
    expect run_command(first_paper).exit_code == 0
    paper = Paper { id: "HLX-2026-01", date: time.Date { year: 2026, month: 6, day: 1 } }
    texts = Map.of(record_files.required_files, name => (name, contents("example/{name}")))
    files = publication.prepare(loading.load(texts, paper.id), paper).files
    expect files.size == 8
    for name, text in files { expect contents("paper/{name}") == text }
  })
}

test "whatever fails, the folder is whole or isn't there" with scenarios {
  with_plain_example(() => check_all_or_nothing(first_paper))
}

test "two runs at once never mix their files" with scenarios {
  with_plain_example(() => check_concurrent(first_paper, second_paper, busy: ["busy"]))
}

test "a corrected list replaces the old one only on request, and leaves no stale sheet"
    with scenarios {
  with_plain_example(() => {
    institutes = contents("example/institutes.csv")
    add_rows("institutes.csv", "extra,Extra College,Nowhere\n")
    expect run_command("{first_paper} --replace").exit_code == 0
    expect read_file("paper/sheets/extra.txt") is not none

    write_file("example/institutes.csv", institutes)
    expect run_command(first_paper) == CommandResult {
      exit_code: 3,
      stderr: "authorlist: paper: it already exists (see --replace)\n",
    }

    expect run_command("{first_paper} --replace").exit_code == 0
    expect read_file("paper/sheets/extra.txt") is none
  })
}

test "a paper is run again for a later date with --replace, until a reply is saved in its folder"
    with scenarios {
  memberships = [
    "1,alpine,physicist,2020-01-01,",
    "2,alpine,physicist,2025-06-02,",
    "3,fjord,physicist,2025-06-03,",
    "3,pampa,physicist,2025-06-03,",
  ]
  with_members(["1,Yi,Wang,", "2,Yi,Wang,", "3,Cy,Chen,"], memberships, () => {
    expect_summary("2 authors from 1 institute; 0 exceptions name this paper")

    next_day = small_paper.replace("06-01", "06-02")
    expect run_command(next_day) == CommandResult {
      exit_code: 3,
      stderr: "authorlist: paper: it already exists (see --replace)\n",
    }

    expect_summary(
      "3 authors from 3 institutes; 0 exceptions name this paper",
      "{next_day} --replace",
    )

    write_file("paper/reply.txt", "Our list is right.\n")
    expect run_command("{small_paper} --replace") == CommandResult {
      exit_code: 3,
      stderr: "authorlist: won't replace a folder that holds reply.txt, which it didn't write\n",
    }
  })
}

test "a folder that holds anything else is never replaced" with scenarios {
  with_plain_example(() => {
    expect run_command(first_paper).exit_code == 0
    mine = each("paper/draft.tex", "paper/authors.tex", "paper/sheets/notes.txt")
    write_file(mine, "mine")
    expect run_command("{first_paper} --replace").stderr.contains("won't replace")
    expect contents(mine) == "mine"

    expect run_command(first_paper.replace("--out paper", "--out example --replace")).exit_code == 3
    expect read_file("example/people.csv") is not none
  })
}

test "a folder of other papers is never replaced" with scenarios {
  with_plain_example(() => {
    expect run_command(first_paper).exit_code == 0
    write_file("papers/first/authors.tex", contents("paper/authors.tex"))
    expect run_command(second_paper.replace("--out paper", "--out papers --replace"))
      == CommandResult {
        exit_code: 3,
        stderr: "authorlist: won't replace a folder that holds first/authors.tex, which it didn't write\n",
      }

    expect contents("papers/first/authors.tex") == contents("paper/authors.tex")
  })
}

test "whichever file the user keeps under another path, it survives" with scenarios {
  with_plain_example(() => {
    expect run_command(first_paper).exit_code == 0
    (home, name) = each(
      ("", "authors.tex"),
      ("", "authors.xml"),
      ("", "acknowledgments.tex"),
      ("sheets/", "fjord.txt"),
    )
    original = "paper/{home}{name}"
    folder = each("", "sheets/", "old/", "old/sheets/")
    kept = "paper/{folder}" + each("{name}", "sent-{name}", "{name}.bak", "{name.cut('.').0}")
    if kept == original { return }

    text = contents(original) + each("", "My corrections\n")
    write_file(kept, text)
    expect run_command("{first_paper} --replace").exit_code == 3
    expect contents(kept) == text
  })
}

test "another user's folder isn't replaced" with scenarios {
  with_plain_example(() => {
    expect run_command(first_paper).exit_code == 0
    file_details.chown("paper", user: 1000, group: none)
    expect run_command("{second_paper} --replace")
      == CommandResult { exit_code: 3, stderr: "authorlist: paper: it belongs to another user\n" }
  })
}

test "a file that's saved just after the run starts writing is refused like any other"
    with scenarios {
  with_plain_example(() => {
    expect run_command(first_paper).exit_code == 0
    var operation = 1
    loop {
      (outcome, is_saved) = sim.pause_at_file_operation(
        operation,
        1m,
        () => run_command("{second_paper} --replace"),
        _ => {
          is_writing = not files_elsewhere().is_empty()
          if is_writing { write_file("paper/reply.txt", "mine") }
          is_writing
        },
      )

      if is_saved else panic("the run never wrote") {
        expect read_file("paper/reply.txt") == "mine"
        expect outcome == CommandResult {
          exit_code: 3,
          stderr: "authorlist: won't replace a folder that holds reply.txt, which it didn't write\n",
        }

        expect files_elsewhere().is_empty()
        return
      }

      operation += 1
    }
  })
}

test "whenever a file is saved in the folder, it's still there or the run says where it is"
    with scenarios {
  set_time_limit(120s)
  (mine, supports_swaps) = each(
    ("paper/reply.txt", true),
    ("paper/authors.tex", true),
    ("paper/sheets/new/notes.txt", true),
    ("paper/sheets/notes.txt", false),
  )
  operation = each(1..=max_operations)
  with_four_people(() => {
    main_host().edit_disk(disk => { disk.supports_swaps = supports_swaps })
    expect run_command(small_paper).exit_code == 0
    (outcome, is_saved) = sim.pause_at_file_operation(
      operation,
      1m,
      () => run_command("{small_paper.replace("P-1", "P-2")} --replace"),
      _ => {
        // Without swaps, there's a moment with no folder to save in.
        has_folder = supports_swaps or read_file("paper/authors.xml") is not none
        if has_folder { write_file(mine, "mine") }
        has_folder
      },
    )

    if operation == max_operations { expect is_saved is none }  // So none was left out.
    expect outcome.exit_code is 0 | 3
    paper = if outcome.exit_code == 0 { "P-2" } else { "P-1" }
    for name in ["authors.xml", "acknowledgments.tex", "sheets/alpine.txt", "sheets/pampa.txt"] {
      expect contents("paper/{name}").contains(paper)
    }

    if is_saved != true { return }
    [place] = paths_holding("mine") else panic("the file is gone")
    expect place == mine or outcome.stderr.contains(place)
    expect files_elsewhere().all(path => path == place)

    // Nor is it lost to the next run, which clears away what an earlier one left.
    expect run_command("{small_paper} --replace").exit_code == 3
    expect paths_holding("mine") == [place]
  })
}

test "wherever a replacement is killed, the next one clears away what it left" with scenarios {
  set_time_limit(120s)
  operation = each(1..=max_operations)
  with_four_people(() => {
    expect run_command(small_paper).exit_code == 0
    _ = sim.pause_at_file_operation(
      operation,
      1m,
      () => run_command("{small_paper} --replace"),
      process => sim.kill(process),
    )

    outcome = run_command("{small_paper} --replace")
    expect outcome.exit_code == 0 and outcome.stderr == ""
    expect files_elsewhere().is_empty()
  })
}

test "whatever fails, a replaced folder is the old one or the new one" with scenarios {
  with_plain_example(() => {
    expect run_command(first_paper).exit_code == 0
    check_all_or_nothing("{second_paper} --replace")
  })
}

test "on a disk that can't swap folders, a change that fails leaves one whole" with scenarios {
  change = each(0..=100)
  with_four_people(() => {
    expect run_command(small_paper).exit_code == 0
    main_host().edit_disk(disk => {
      disk.supports_swaps = false
      disk.failing_changes = [change]
    })

    outcome = run_command("{small_paper.replace("P-1", "P-2")} --replace")
    unused = main_host().edit_disk(disk => replace(edit disk.failing_changes, []))
    if change == 100 { expect not unused.is_empty() }  // So none was left out.
    is_new = contents("paper/authors.tex").contains("P-2")
    expect is_new or outcome.exit_code == 3
    for name in ["authors.xml", "acknowledgments.tex", "sheets/alpine.txt", "sheets/pampa.txt"] {
      expect contents("paper/{name}").contains("P-2") == is_new
    }
  })
}

test "two replacements at once never mix their files" with scenarios {
  set_time_limit(120s)
  with_plain_example(() => {
    expect run_command(first_paper).exit_code == 0
    check_concurrent("{first_paper} --replace", "{second_paper} --replace", busy: ["busy"])
  })
}

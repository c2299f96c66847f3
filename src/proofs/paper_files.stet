// The lemmas by which `files_for` shows that stamping loses no author.
part of paper_files

proof fn ending_is_kept(files: Map<Text, Text>, path: Str, ending: [u8]) {
  require has_file(files, path, ending)
  claim every piece: Text {
    if ending.contains(piece) { file_contains(files, path, piece) }
  }
}

proof fn sheets_are_kept(
  files: Map<Text, Text>,
  by_institute: Map<Text, Text>,
  records: Records,
  paper: Paper,
  author: Author,
) {
  require any person in records.people {
    person.id == author.id and stands_for(author, person, records.rules, paper)
  }

  require every id: Text { by_institute.has(id) == records.institutes.has(id) }
  require every id, sheet in by_institute { has_file(files, "sheets/{id}.txt", sheet) }
  require every id, sheet in by_institute {
    every person in records.people {
      if should_sign_for(person, records.rules, paper, id) { sheets.names(sheet, person.id) }
    }
  }

  claim is_on_own_sheets(files, author)

  prove every id in author.institutes {
    files.get("sheets/{id}.txt") is some(text) and sheets.names(text, author.id)
  } by {
    institute_is_known(records, paper, id)
  }
}

proof fn institute_is_known(records: Records, paper: Paper, id: Text) {
  require any person in records.people { should_sign_for(person, records.rules, paper, id) }
  claim records.institutes.has(id)
}

// What a paper says of an author besides their institutes. It's kept out of Person, so that no
// footnote can change who signs, or for where.
import ./periods { Period }

pub table Kind | opening: Str {
  also_at      | "Also at"
  now_at       | "Now at"
  note         | ""
  deceased     | "Deceased"
}

pub data Footnote {
  kind: Kind,
  words: Text,
  institute: Text? = none,  // the one that the author is also at, or now at
  paper: Text? = none,
  period: Period = Period {},
}

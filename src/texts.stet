// Lemmas that follow a piece of text into the file that it's part of.

pub proof fn keeps_all(whole: [u8], part: [u8]) {
  require whole.contains(part)
  claim every piece: Text {
    if part.contains(piece) { whole.contains(piece) }
  }

  prove every piece: Text {
    if part.contains(piece) { whole.contains(piece) }
  } by {
    contains_through(whole, part, piece)
  }
}

pub proof fn join_keeps(parts: [[u8]], separator: [u8]) {
  decreases parts.size
  claim every part in parts { parts.join(separator).contains(part) }

  if parts.size > 1 {
    earlier = parts[..parts.size - 1]
    join_keeps(earlier, separator)
    prove every part in earlier { parts.join(separator).contains(part) } by {
      contains_through(parts.join(separator), earlier.join(separator), part)
    }
  }
}

pub proof fn contains_through(whole: [u8], part: [u8], piece: [u8]) {
  require whole.contains(part), part.contains(piece)
  claim whole.contains(piece)

  prove every outer in 0..whole.size + 1 {
    every inner in 0..part.size + 1 {
      if appears_at(whole, part, outer) and appears_at(part, piece, inner) {
        appears_at(whole, piece, outer + inner)
      }
    }
  }
}

pub proof fn join_keeps_piece(parts: [[u8]], separator: [u8], at: Int, piece: [u8]) {
  require 0 <= at < parts.size, parts[at].contains(piece)
  claim parts.join(separator).contains(piece)

  join_keeps(parts, separator)
  contains_through(parts.join(separator), parts[at], piece)
}

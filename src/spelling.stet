// How a text looks to a reader, who can't see everything that was typed.
//
// Texts are compared by four keys, which differ on purpose:
// - `appearance_key` tells grant numbers and namesakes apart. It keeps accents and punctuation.
// - `alphabetized` sorts people and countries. It drops those too.
// - `agency_sort_key` sorts agencies. It also drops the leading word "the".
// - `spelling_key` finds what README.md calls a second spelling of an institute, an agency, a
//   country or a footnote. It drops a leading "the" even from a longer word.
import text_search
import unicode

// Is the same for two texts that differ only in capitals, spaces or invisible characters, or in how
// an accent, a ligature, a dash or a quotation mark was typed. So grants 1.23 and 12.3 differ.
pub fn appearance_key(text: Str) -> Text {
  var plain = ""
  for char in text.chars {
    if is_visible(char) { plain.push_char(plain_form(char)) }
  }

  without_case(unicode.nfkc(plain))
}

// Keeps just the letters and digits, without case or accents, so that names sort letter by letter.
pub fn alphabetized(text: Str) -> Text {
  var letters = ""

  // Folding leaves thorn alone, which would put Icelandic names after Z.
  for char in text_search.fold(appearance_key(text)).replace("þ", "th").chars {
    if unicode.is_letter(char) or unicode.is_digit(char) { letters.push_char(char) }
  }

  letters
}

// Only the whole word is dropped, so that "Thessaly Fund" still sorts under T.
pub fn agency_sort_key(agency: Str) -> Text {
  alphabetized(agency.lower_ascii().trim_prefix("the "))
}

// Spaces never count in a spelling, so "the Fund" is "theFund", and "Thessaly" has to lose its
// "the" too.
pub fn spelling_key(text: Str) -> Text {
  var key = alphabetized(text)
  while key.starts_with("the") { key = key.trim_prefix("the") }
  key
}

pub fn looks_blank(text: Str) -> Bool { not text.char_list().any(is_visible) }

// Drops the spaces of any kind at either end, and makes one ordinary space of two or more in a row.
pub fn tidy_spaces(text: Str) -> Text {
  var tidy = ""
  for run in unicode.trim(text).char_list().chunks_by(char => char.is_space()) {
    if run.size > 1 and run[0].is_space() {
      tidy.push(' ')
    } else {
      for char in run { tidy.push_char(char) }
    }
  }

  tidy
}

// The key drops any spaces or invisible characters after the stop, and makes a full-width stop
// an ordinary one.
pub fn ends_in_full_stop(text: Str) -> Bool {
  appearance_key(text).char_list().last() is some('.' | '。')
}

// The library's "name key" has nothing to do with the keys here. It folds case, in any script.
fn without_case(text: Str) -> Text { unicode.name_key(text) }

fn is_visible(char: Char) -> Bool {
  not char.is_space() and not unicode.is_default_ignorable(char)
}

fn plain_form(char: Char) -> Char {
  match unicode.category(char) {
    :dash_punctuation => '-'
    :initial_punctuation | :final_punctuation => '\''
    _ if char == '−' => '-'
    _ if char is '"' | '`' | '´' | '‚' | '„' | '′' | 'ʹ'..='ʿ' => '\''
    else => char
  }
}

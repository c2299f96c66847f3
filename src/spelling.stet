// How a text looks to a reader, who can't see everything that was typed.
import unicode

// Is the same for two spellings that differ only in capitals, spaces or invisible characters, or in
// how an accent, a ligature, a dash or a quotation mark was typed.
pub fn key(text: Str) -> Text {
  var plain = ""
  for char in text.chars {
    if is_visible(char) { plain.push_char(plain_form(char)) }
  }

  unicode.name_key(unicode.nfkc(plain))
}

pub fn looks_blank(text: Str) -> Bool { not text.char_list().any(is_visible) }

// Drops the spaces of any kind at either end, and makes one ordinary space of two or more in a row.
pub fn tidy_spaces(text: Str) -> Text {
  var tidy = ""
  for run in unicode.trim(text).char_list().chunks_by(char => char.is_space()) {
    if run.size > 1 and run[0].is_space() {
      tidy.push(' ')
    } else {
      for char in run { tidy.push_char(char) }
    }
  }

  tidy
}

pub fn ends_in_full_stop(text: Str) -> Bool { key(text).char_list().last() is some('.' | '。') }

fn is_visible(char: Char) -> Bool {
  not char.is_space() and not unicode.is_default_ignorable(char)
}

fn plain_form(char: Char) -> Char {
  match unicode.category(char) {
    :dash_punctuation => '-'
    :initial_punctuation | :final_punctuation => '\''
    _ if char == '−' => '-'
    _ if char is '"' | '`' | '´' | '‚' | '„' | '′' | 'ʹ'..='ʿ' => '\''
    else => char
  }
}

// How a name is printed and sorted.
import unicode
import ./periods { Day }
import ./spelling { alphabetized }

pub data Name {
  given: Text = "",  // empty for someone who has just one name
  family: Text,
  printed_as: Text? = none,
  sorted_as: Text? = none,
  native: Text? = none,  // the name in its own script
}

// A request for the papers dated `from` or later. It changes only the parts that it gives.
pub data Preference {
  from: Day,
  given: Text? = none,
  family: Text? = none,
  printed_as: Text? = none,
  sorted_as: Text? = none,
  native: Text? = none,
}

pub fn Name.preferred_on(self, preferences: [Preference], day: Day) -> Name {
  var name = self
  for preference in preferences.sorted_by(preference => preference.from) {
    if preference.from <= day { name = name.changed_by(preference) }
  }

  name
}

fn Name.changed_by(self, preference: Preference) -> Name {
  renamed = Name { given: preference.given else @given, family: preference.family else @family }

  // The other forms of an old name would keep it in print, so a new name drops them.
  base = if renamed.given == @given and renamed.family == @family { self } else { renamed }
  Name {
    ..base,
    printed_as: preference.printed_as else base.printed_as,
    sorted_as: preference.sorted_as else base.sorted_as,
    native: preference.native else base.native,
  }
}

// The name as it appears on the paper.
pub fn Name.printed(self) -> Text { @printed_as else "{initials(@given)} {@family}".trim() }

pub fn Name.full(self) -> Text { "{@given} {@family}".trim() }

pub type SortKey = (Text, Text, Text)

// Initials come before given names, since they're what a reader sees.
pub fn Name.sort_key(self) -> SortKey {
  (alphabetized(@sorted_as else @family), alphabetized(initials(@given)), alphabetized(@given))
}

// "Jean-Pierre Marie" becomes "J.-P.M.", and so does "J.-P.M." itself.
fn initials(given: Str) -> Text {
  var letters = "", is_word_start = true, is_hyphenated = false
  for grapheme in unicode.graphemes(given) {
    char = grapheme.char_list()[0]
    if char.is_space() or char == '.' {
      is_word_start = true
    } else if unicode.category(char) is :dash_punctuation {
      is_word_start = true
      is_hyphenated = not letters.is_empty()
    } else if is_word_start and can_be_initial(char) {
      letters.add(if is_hyphenated { "-{grapheme}." } else { "{grapheme}." })
      is_word_start = false
      is_hyphenated = false
    }
  }

  letters
}

// Unicode counts the mark that begins ʿAlī as a letter, but it's no initial.
fn can_be_initial(char: Char) -> Bool {
  unicode.is_letter(char) and unicode.category(char) is not :modifier_letter
}

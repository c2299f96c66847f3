// The id that researchers have across journals.

pub type Orcid = Text where is_orcid(it), "must be a valid ORCID, such as 0000-0002-1825-0097"

// The last character is an ISO 7064 check digit, which catches most typing mistakes.
fn is_orcid(text: Str) -> Bool {
  if text.size != 19 { return false }
  var total = 0
  for at, byte in text.bytes[..18] {
    if at % 5 == 4 {
      if byte != '-' { return false }
    } else {
      digit = byte.to_digit(10) else return false
      total = (total + digit) * 2 % 11
    }
  }

  text[18] == "0123456789X"[(12 - total) % 11]
}

// Finds the letters of the alphabets that have capitals. Other scripts, such as Chinese, may put no
// spaces around a word, and have no initials.
import unicode

fn is_cased(char: Char) -> Bool {
  unicode.is_letter(char)
    and (unicode.is_lower(char)
      or unicode.is_upper(char)
      or unicode.category(char) is :titlecase_letter)
}

pub fn starts_with_one(text: [u8]) -> Bool {
  text.decode_char(0) is some((char, _)) and is_cased(char)
}

pub fn starts_with_small(text: [u8]) -> Bool {
  text.decode_char(0) is some((char, _)) and is_cased(char) and unicode.is_lower(char)
}

// What's before the letter that a text ends in, if it ends in one. Its accents may follow it.
pub fn before_last(text: [u8]) -> [u8]? {
  var rest = text
  while not rest.is_empty() {
    start = rest[..rest.size - 1].trim_partial_char().size
    (char, _) = try rest.decode_char(start)
    rest = rest[..start]
    if is_cased(char) { return rest }
    if unicode.category(char) is not :nonspacing_mark { break }
  }

  none
}

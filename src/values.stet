// Gives each number, date and yes-or-no one spelling, so that equal values have equal text.
import time

pub type Type = page | text | number | date | boolean

// Takes Semantic MediaWiki's names for types.
pub fn parse_type(written: Str) -> Type? {
  match written.lower_ascii()[..] {
    "string" | "code" | "url" | "email" | "telephone number" => :text
    name => Type.from_name(name)
  }
}

pub fn parse_boolean(written: Str) -> Bool? {
  match written.lower_ascii()[..] {
    "true" | "yes" => true
    "false" | "no" => false
    else => none
  }
}

fn is_digits(text: Str) -> Bool {
  not text.is_empty() and text.bytes.all(byte => byte.is_digit())
}

// Commas have to set off thousands, so that a decimal comma, as in 1,5 or 0,125, isn't misread.
fn is_whole_number(text: Str) -> Bool {
  groups = text.split(',').list()
  groups.all(is_digits)
    and (groups.size == 1
      or (groups[0].size <= 3
        and not text.starts_with("0")
        and groups[1..].all(group => group.size == 3)))
}

// This works on the digits, so a number of any length stays exact.
pub fn parse_number(written: Str) -> Text? {
  is_negative = written.starts_with("-")
  unsigned = if is_negative { written[1..] } else { written.trim_prefix("+") }
  (whole, fraction) = unsigned.cut('.')
  if not is_whole_number(whole) or (fraction is some(digits) and not is_digits(digits)) {
    return none
  }

  var number: Text = whole.replace(",", "").trim_start_chars("0")
  if number.is_empty() { number = "0" }
  places = (fraction else "").trim_end_chars("0")
  if not places.is_empty() { number.add(".{places}") }
  if is_negative and number != "0" { "-{number}" } else { number }
}

const months: List<Text> = [
  "january", "february", "march", "april", "may", "june", "july", "august", "september", "october",
  "november", "december",
]

fn date_of(year: Str, month: Str, day: Str) -> time.Date? {
  name = month.lower_ascii()
  index = try months.find_where(full => full == name or full[..3] == name)
  if year.size != 4 { return none }
  time.Date.of(try year.parse_digits(10), index + 1, try day.parse_digits(10))
}

// Reads 2027-01-09, 9 January 2027 and Jan 9, 2027. 9/1/2027 means different days to different
// people.
pub fn parse_date(written: Str) -> time.Date? {
  spaced = written.replace(",", " ")
  [first, second, year] = spaced.words().list() else return time.Date.parse(written)
  date_of(year, second, first) else date_of(year, first, second)
}

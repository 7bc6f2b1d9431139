// Splits a page into sentences, to quote them. Where it's unsure it doesn't split, since a quote
// that's too long does less harm than half a sentence.
import ./prose { Kind }

// A line that starts with one of these is a list item, a heading or part of a table or a template.
const line_markers = ascii_set("*#:;=|!\{}")
const closers = ascii_set("\"')")
const letters = ascii_set_where(byte => byte.is_letter())
const spaces = ascii_set(" \t\r\n")

const abbreviations: List<Text> = [
  "approx", "bldg", "cf", "dept", "dr", "mr", "mrs", "ms", "no", "prof", "rm", "st", "vs",
]

fn stands_alone(line: [u8]) -> Bool {
  first = line.get(line.skip(0, " ")) else return false
  line_markers.has(first) or first is '\r' | '\n'
}

// A single letter is an initial, or the end of a word such as e.g. or U.S.
fn ends_in_abbreviation(text: [u8]) -> Bool {
  word = text[text.trim_end_chars(letters).size..]
  word.size == 1 or abbreviations.any(short => word.equals_no_case_ascii(short))
}

// If the punctuation at `at` ends a sentence, returns where the next one starts.
fn after_full_stop(text: [u8], kinds: [Kind], at: Size) -> Size? {
  if text[at] is not '.' | '!' | '?' or ends_in_abbreviation(text[..at]) { return none }
  end = text.skip(at + 1, closers)
  var next = end
  while next < text.size and (spaces.has(text[next]) or kinds[next] is :comment) { next += 1 }
  if next == end or text.get(next) is some('a'..='z' | '0'..='9') { return none }
  end
}

// Returns the offsets between sentences, in order, from 0 to the page's size. None is in a link.
pub fn boundaries(text: [u8], kinds: [Kind], links: [(Size, Size)]) -> List<Size> {
  var depth_changes = List.filled(text.size, 0)
  for (open, close) in links {
    depth_changes[open] += 1
    depth_changes[close] -= 1
  }

  var found: List<Size> = [0]
  var depth = 0, line_start: Size = 0
  for at, kind in kinds {
    depth += depth_changes[at]
    if at > 0 and (kind is :block) != (kinds[at - 1] is :block) { found.push(at) }
    if kind is not :prose | :off or depth > 0 { continue }

    if text[at] == '\n' {
      if stands_alone(text[line_start..]) or stands_alone(text[at + 1..]) { found.push(at) }
      line_start = at + 1
    } else if after_full_stop(text, kinds, at) is some(end) {
      found.push(end)
    }
  }

  found.push(text.size)
  found
}

// Splits a page into sentences, to quote them. Where it's unsure it doesn't split, since a quote
// that's too long does less harm than half a sentence.
import unicode
import ./letters
import ./prose { Kind }

// A line that starts with one of these is a list item, a heading or part of a table or a template.
const line_markers = ascii_set("*#:;=|!\{}")
const closers = ascii_set("\"')")
const spaces = ascii_set(" \t\r\n")

const abbreviations: List<Text> = [
  "approx", "bldg", "cf", "dept", "dr", "mr", "mrs", "ms", "no", "prof", "rm", "st", "vs",
]

// Whether the line from `start` on has any words outside its templates. Code counts as words.
fn has_words(text: [u8], kinds: [Kind], start: Size) -> Bool {
  var at = start, depth = 0
  while at < text.size {
    if kinds[at] is :code and depth == 0 { return true }
    if kinds[at] is :prose | :off {
      if text[at] == '\n' { break }
      if text[at..].starts_with("\{\{") or (depth > 0 and text[at..].starts_with("}}")) {
        depth += if text[at] == '{' { 1 } else { -1 }
        at += 1
      } else if depth == 0 and text.decode_char(at) is some((char, _)) {
        if unicode.is_letter(char) or unicode.is_digit(char) { return true }
      }
    }

    at += 1
  }

  false
}

// A line that starts with a template is ordinary prose if it goes on in words.
fn stands_alone(text: [u8], kinds: [Kind], line_start: Size) -> Bool {
  start = text.skip(line_start, " ")
  first = text.get(start) else return false
  if text[start..].starts_with("\{\{") { return not has_words(text, kinds, start) }
  line_markers.has(first) or first is '\r' | '\n'
}

// A single letter is an initial, or the end of a word such as e.g. or U.S.
fn ends_in_abbreviation(text: [u8]) -> Bool {
  var before = text, count = 0
  while letters.before_last(before) is some(rest) {
    before = rest
    count += 1
  }

  count == 1 or abbreviations.any(short => text[before.size..].equals_no_case_ascii(short))
}

// If the punctuation at `at` ends a sentence, returns where the next one starts.
fn after_full_stop(text: [u8], kinds: [Kind], at: Size) -> Size? {
  if text[at] is not '.' | '!' | '?' or ends_in_abbreviation(text[..at]) { return none }
  end = text.skip(at + 1, closers)
  var next = end
  while next < text.size and (spaces.has(text[next]) or kinds[next] is :comment) { next += 1 }
  goes_on = letters.starts_with_small(text[next..]) or text.get(next) is some('0'..='9')
  if next == end or goes_on { none } else { end }
}

// Returns the offsets between sentences, in order, from 0 to the page's size. None is in a link.
pub fn boundaries(text: [u8], kinds: [Kind], links: [(Size, Size)]) -> List<Size> {
  var depth_changes = List.filled(text.size, 0)
  for (open, close) in links {
    depth_changes[open] += 1
    depth_changes[close] -= 1
  }

  var found: List<Size> = [0]
  var depth = 0, line_start: Size = 0
  for at, kind in kinds {
    depth += depth_changes[at]
    if at > 0 and (kind is :block) != (kinds[at - 1] is :block) { found.push(at) }
    if at > 0 and kinds[at - 1] is :block and text[at - 1] == '\n' and kind is not :block {
      line_start = at  // The line above is indented, so its line break is no prose.
    }

    if kind is not :prose | :off or depth > 0 { continue }

    if text[at] == '\n' {
      if stands_alone(text, kinds, line_start) or stands_alone(text, kinds, at + 1) {
        found.push(at)
      }

      line_start = at + 1
    } else if after_full_stop(text, kinds, at) is some(end) {
      found.push(end)
    }
  }

  found.push(text.size)
  found
}

// Finds the code between backticks on one line.
part of prose

// Whether the markup that opens at `at` is closed before `opener` comes again. If it isn't, any
// closer belongs to that next one.
fn has_own_closer(text: [u8], at: Size, opener: [u8]) -> Bool {
  var next = at + 1
  while next < text.size and not text[next..].starts_with_no_case_ascii(opener) { next += 1 }
  markup_at(text[..next], at) is some(region) and region.unclosed is none
}

// Whether `to` is inside markup that opens after `from`, so that a backtick there is part of that.
// Markup that comes first between two backticks is only being shown.
fn ends_in_markup(text: [u8], from: Size, to: Size) -> Bool {
  claim if result {
    any at in from..to { opens_markup(text[..to], at) }
  }

  if text[from] is '<' | '{' { return false }
  var at = from
  while at < to {
    if markup_at(text[..to], at) is some(inner) {
      if inner.unclosed is not none {
        opener = text[at..inner.from]
        return has_own_closer(text, at, opener[..opener.find_in_or_end(after_tag_name)])
      }

      at = inner.end
    } else {
      at += 1
    }
  }

  false
}

// Markdown's `code`. Backticks with no match on their line are plain text.
fn backticks_at(text: [u8], at: Size) -> Region? {
  claim if result is some(region) { fits(region, text, at) }
  claim every inside: Size {
    if is_in_backticks(text, at, inside) { result is some(region) and inside < region.end }
  }

  if text[at] != '`' or (at > 0 and text[at - 1] == '`') { return none }
  from = text.skip(at, "`")
  var to = from
  while to < text.size and text[to] != '\n' {
    end = text.skip(to, "`")
    if end - to == from - at {
      if ends_in_markup(text, from, to) { return none }
      return Region { kind: :code, from, to, end }
    }

    to = max(end, to + 1)
  }

  none
}

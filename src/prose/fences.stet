// Finds the blocks of code between lines of backticks.
part of prose

const list_markers = ascii_set("*#:-+>0123456789.) \t")

// What's before `at` on its line, if that's nothing, or if it's list markers and `at` is a
// backtick.
fn lead_at(text: [u8], at: Size) -> [u8]? {
  before = if text[at] == '`' { text[..at].trim_end_chars(list_markers) } else { text[..at] }
  if before.is_empty() or before.ends_with("\n") { text[before.size..at] } else { none }
}

// Markdown's fenced block. The closing line may repeat the `lead` of the opening one.
fn fence_at(text: [u8], at: Size, lead: [u8]) -> Region? {
  claim if result is some(region) {
    fits(region, text, at) and (text[at] == '`' or text[at].is_space())
  }

  claim every inside: Size {
    if is_in_fence(text, at, inside) { result is some(region) and inside < region.end }
  }

  first = line_at(text, at)
  opener = first.trim()
  width = opener.skip(0, "`")
  if width < 3 or opener[width..].has('`') { return none }

  from = at + first.size
  var to = from + 1
  while to < text.size {
    line = line_at(text, to)
    rest = line.strip_prefix(lead) else line
    closer = rest.trim()
    if closer.size >= width and closer.all(byte => byte == '`') {
      spec indent = line.size - rest.trim_start().size
      prove closer[0] == '`' and closer[1] == '`' and closer[2] == '`'
      prove appears_at(text, "```", to + indent) and indent + 3 <= line.size

      return Region { kind: :block, from, to, end: to + line.size }
    }

    to += line.size + 1
  }

  rest_of_page(text, :block, at, from)
}

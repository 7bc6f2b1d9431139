// Finds the lines that are code for their indent, and the templates and tables where they aren't.
part of prose

// The wiki shows a line that starts with one of these as prose, even if it's indented.
const prose_tags: List<Text> = ["table", "tr", "td", "th", "div", "p", "li"]
const curly_brackets = ascii_set("\{}")

fn has_indented_line(text: [u8]) -> Bool {
  claim every at, byte in text {
    if byte is ' ' | '\t' and (at == 0 or text[at - 1] == '\n') { result }
  }

  prove every at in 1..text.size {
    if text[at - 1] == '\n' and text[at] is ' ' | '\t' {
      appears_at(text, "\n ", at - 1) or appears_at(text, "\n\t", at - 1)
    }
  }

  text.first() is some(' ' | '\t') or text.contains("\n ") or text.contains("\n\t")
}

// The page with spaces for its comments and letters for its code, so only the prose has any markup.
pub fn outline_of(text: [u8], kinds: [Kind]) -> List<u8> {
  List.filled_by(text.size, at => match kinds[at] {
    :prose => text[at]
    :comment => ' '
    :code | :delimiter | :block | :hiding_call | :off => 'x'
  })
}

// Returns where each template opens and closes. Braces that are never closed are only text.
fn templates(outline: [u8]) -> List<(Size, Size)> {
  var found = List<(Size, Size)>(), opens = List<Size>(), braces = Braces {}, at: Size = 0
  while outline[at..].find_in(curly_brackets) is some(distance) {
    at += distance
    step = braces.step(outline, at) else Step { change: 0, end: at + 1 }
    if step.change > 0 { opens.push(at) }
    if step.change < 0 and opens.pop() is some(open) { found.push((open, at)) }
    at = step.end
  }

  found
}

// Returns where each table opens and closes. One that's never closed ends with the page.
fn tables(outline: [u8]) -> List<(Size, Size)> {
  var found = List<(Size, Size)>(), opens = List<Size>(), at: Size = 0
  for line in outline.split('\n') {
    start = line.trim_start()
    if start[start.skip(0, ":")..].trim_start().starts_with("\{|") { opens.push(at) }
    if start.starts_with("|}") and not start.starts_with("|}}") and opens.pop() is some(open) {
      found.push((open, at))
    }

    at += line.size + 1
  }

  found + opens.map(open => (open, outline.size))
}

// Whether a line starts with an argument or a cell, or with a template's end.
fn continues_enclosure(line: [u8]) -> Bool {
  claim every first, byte in line {
    if result and not byte.is_space() and byte is not '|' | '}' {
      any earlier in line[..first] { earlier is '|' | '}' }
    }
  }

  rest = line.trim_start()
  rest.starts_with("|") or rest.starts_with("}}")
}

fn starts_with_prose_tag(line: [u8]) -> Bool {
  rest = line.trim_start().strip_prefix("<") else return false
  name = rest[..rest.find_in_or_end(after_tag_name)]
  prose_tags.any(tag => name.equals_no_case_ascii(tag))
}

fn class_as_block(edit kinds: [Kind]) {
  claim every at, kind in kinds {
    if (old kinds)[at] is :comment { kind is :comment } else { kind is :block }
  }

  for edit kind in kinds {
    if kind is not :comment { kind = :block }
  }
}

// An indented line is a code block, unless it's part of the syntax of a template or a table. One
// that opens on a line of code is only an example of that syntax. Returns `suspect_indents`.
fn class_indented_lines(text: [u8], edit kinds: [Kind]) -> List<IndentedLine> {
  require kinds.size == text.size
  claim every at, kind in kinds { kind == (old kinds)[at] or kind is :block }
  claim if keeps_prose(text, old kinds) { keeps_prose(text, kinds) }
  claim hides_indented_lines(text, old kinds, kinds, text.size)

  outline = outline_of(text, kinds)
  enclosures = (templates(outline) + tables(outline)).sorted()
  var at: Size = 0, next: Size = 0, enclosed_until = -1, suspects = List<IndentedLine>()
  while at < text.size {
    invariant at == 0 or at == text.size or outline[at - 1] == '\n'
    invariant hides_indented_lines(text, old kinds, kinds, at)

    line = line_at(outline, at)
    end = min(at + line.size + 1, text.size)
    is_code = text[at] is ' ' | '\t' and not (at <= enclosed_until and continues_enclosure(line))
    while enclosures.get(next) is some((open, close)) and open < end {
      if not is_code { enclosed_until = max(enclosed_until, close) }
      next += 1
    }

    is_enclosed = at <= enclosed_until
    if is_code and (is_enclosed or starts_with_prose_tag(line)) {
      suspects.push(IndentedLine { at, kinds: copy kinds[at..end], is_enclosed })
    }

    if is_code { class_as_block(edit kinds[at..end]) }
    at = end
  }

  suspects
}

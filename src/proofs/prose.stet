// What the claims of `find` mean, in terms of the page's bytes alone. Each `is_in_…` says that
// an example opens at `open`, and that nothing before `at` could close it.
part of prose

spec fn is_in_comment(text: [u8], open: Int, at: Int) -> Bool {
  appears_at(text, "<!--", open)
    and open <= at < text.size
    and every close in open + 4..at - 2 { not appears_at(text, "-->", close) }
}

spec fn has_word(text: [u8], at: Int, word: [u8]) -> Bool {
  0 <= at <= text.size and text[at..].starts_with_no_case_ascii(word)
}

spec fn is_opening_tag(text: [u8], at: Int, element: Element) -> Bool {
  after_name = at + 1 + element.name.size
  text.get(at) == '<'
    and has_word(text, at + 1, element.name)
    and text.get(after_name) is some('>' | ' ' | '\t' | '\r' | '\n')
    and any end in after_name..text.size {
      text[end] == '>'
        and text[end - 1] != '/'
        and every between in after_name..end { text[between] is not '<' | '>' }
    }
}

spec fn starts_closing_tag(text: [u8], at: Int, element: Element) -> Bool {
  text.get(at) == '<' and text.get(at + 1) == '/' and has_word(text, at + 2, element.name)
}

spec fn is_in_element(text: [u8], open: Int, element: Element, at: Int) -> Bool {
  is_opening_tag(text, open, element)
    and open <= at < text.size
    and every close in open..at { not starts_closing_tag(text, close, element) }
}

// A `<source>` with no attributes, where no `</source>` comes before the next `<source`.
spec fn may_be_placeholder(text: [u8], open: Int) -> Bool {
  has_word(text, open, "<source")
    and text.get(text.skip(open + 7, blanks)) == '>'
    and every close in open + 1..text.size {
      if has_word(text, close, "</source>") {
        any next in open + 1..close { text[next] == '<' and has_word(text, next + 1, "source") }
      }
    }
}

spec fn is_query_name(text: [u8], at: Int) -> Bool {
  has_word(text, at, "#ask:")
    or has_word(text, at, "#show:")
    or has_word(text, at, "#concept:")
    or has_word(text, at, "#compound_query:")
}

spec fn is_in_query(text: [u8], open: Int, at: Int) -> Bool {
  appears_at(text, "\{\{", open)
    and is_query_name(text, open + 2)
    and open <= at < text.size
    and every close in open..at { not appears_at(text, "}}", close) }
}

// Whether `at` is in a value such as `="…"`.
spec fn is_quoted(attributes: [u8], at: Int) -> Bool {
  any open in 1..at {
    attributes.get(open - 1) == '='
      and attributes.get(open) is some('"' | '\'')
      and every between in open + 1..at { attributes.get(between) != attributes.get(open) }
  }
}

spec fn ends_tag(attributes: [u8], end: Int) -> Bool {
  attributes.get(end) == '>' and every before in 0..end {
    attributes[before] != '>' and (attributes[before] != '<' or is_quoted(attributes, before))
  }
}

// Whether a whole tag of one of the elements that hide is here, and is neither closing nor empty.
spec fn opens_element(text: [u8], at: Int) -> Bool {
  text.get(at) == '<' and any element: Element {
    after_name = at + 1 + element.name.size
    has_word(text, at + 1, element.name)
      and text.get(after_name) is some('>' | '/' | ' ' | '\t' | '\r' | '\n')
      and any end in 0..text.size - after_name {
        ends_tag(text[after_name..], end) and (end == 0 or text[after_name + end - 1] != '/')
      }
  }
}

// As in `#tag:pre|`.
spec fn is_element_call(call: [u8]) -> Bool {
  has_word(call, 0, "#tag:") and any element: Element {
    name = call[call.skip(5, blanks)..]
    has_word(name, 0, element.name) and name.get(name.skip(element.name.size, blanks)) == '|'
  }
}

spec fn opens_hiding_call(text: [u8], at: Int) -> Bool {
  if not appears_at(text, "\{\{", at) { return false }
  name = text.skip(at + 2, blanks)
  is_query_name(text, name) or is_element_call(text[name..]) or appears_at(text, "<!--", name)
}

spec fn opens_markup(text: [u8], at: Int) -> Bool {
  opaque
  appears_at(text, "<!--", at) or opens_element(text, at) or opens_hiding_call(text, at)
}

// Here `at` is the closing backtick. Markup that opens part of the way along may take it.
spec fn is_in_backticks(text: [u8], open: Int, at: Int) -> Bool {
  text.get(open) == '`'
    and text.get(open - 1) != '`'
    and open + 1 < at
    and text.get(at) == '`'
    and text.get(at + 1) != '`'
    and (every between in open + 1..at { text[between] is not '`' | '\n' })
    and (text[open + 1] is '<' | '{'
      or every between in open + 1..at { not opens_markup(text[..at], between) })
}

spec fn is_in_fence(text: [u8], open: Int, at: Int) -> Bool {
  (open == 0 or text.get(open - 1) == '\n')
    and appears_at(text, "```", open)
    and open <= at < text.size
    and (every later in open + 3..text.size {
      if text[later] == '`' { text[open..later].has('\n') }
    })
    and every close in open + 3..at { not appears_at(text, "```", close) }
}

spec fn is_in_example(text: [u8], open: Int, at: Int) -> Bool {
  opaque
  is_in_comment(text, open, at)
    or is_in_query(text, open, at)
    or is_in_fence(text, open, at)
    or is_in_backticks(text, open, at)
    or any element: Element { is_in_element(text, open, element, at) }
}

spec fn follows_prose(kinds: [Kind], at: Int) -> Bool {
  at == 0 or kinds.get(at - 1) is some(:prose)
}

// Whether a line starts with an indent before `at`, and no line break in the prose has ended it.
spec fn follows_indent(text: [u8], kinds: [Kind], at: Int) -> Bool {
  any start in 0..at {
    (start == 0 or text.get(start - 1) == '\n')
      and text.get(start) is some(' ' | '\t')
      and every between in start..at {
        text.get(between) != '\n' or kinds.get(between) is not some(:prose)
      }
  }
}

// An example that opens in the prose has no prose in it, whatever it holds. A placeholder on an
// indented line opens none.
spec fn hides_examples(text: [u8], kinds: [Kind]) -> Bool {
  every open in 0..kinds.size {
    every at: Size {
      if follows_prose(kinds, open)
          and is_in_example(text, open, at)
          and not (may_be_placeholder(text, open) and follows_indent(text, kinds, open)) {
        at < kinds.size and every inside in open..=at { kinds[inside] is not :prose }
      }
    }
  }
}

spec fn starts_line(text: [u8], kinds: [Kind], at: Int) -> Bool {
  follows_prose(kinds, at) and (at == 0 or text.get(at - 1) == '\n')
}

// Whether an indented line starts here, and has at `first` what can't go on with a template or
// table.
spec fn is_indented(text: [u8], regions: [Kind], start: Int, first: Int) -> Bool {
  starts_line(text, regions, start)
    and 0 <= start < first < min(text.size, regions.size)
    and (every at in start..first { text[at] is ' ' | '\t' })
    and not text[first].is_space()
    and text[first] is not '|' | '}'
    and regions[first] is not :comment
}

// No such line has any prose. `regions` has the kinds before indents are looked at.
spec fn hides_indented_lines(text: [u8], regions: [Kind], kinds: [Kind], until: Int) -> Bool {
  every start in 0..until {
    every first: Size {
      every at in start..text.size {
        if is_indented(text, regions, start, first)
            and every between in start..at { text[between] != '\n' } {
          at < until and kinds.get(at) is some(kind) and kind is not :prose
        }
      }
    }
  }
}

spec fn may_open_example(text: [u8], at: Int) -> Bool {
  text.get(at) is some(byte)
    and (byte is '<' | '{' | '`' or (byte.is_space() and (at == 0 or text[at - 1] == '\n')))
}

// Prose only stops where an example could open.
spec fn keeps_prose(text: [u8], kinds: [Kind]) -> Bool {
  every at, kind in kinds {
    if follows_prose(kinds, at) and not may_open_example(text, at) { kind is :prose }
  }
}

spec fn fits(region: Region, text: [u8], at: Int) -> Bool {
  region.kind is not :prose
    and at < region.end
    and region.from <= region.to <= region.end <= text.size
}

// Finds comments, and the elements that hide what's in them, such as `<pre>`.
part of prose

// An element that `can_nest` has markup inside it. The others end at their first closing tag.
table Element     | kind: Kind | can_nest: Bool {
  nowiki          | :code      | false
  math            | :code      | false
  code            | :code      | true
  pre             | :block     | false
  source          | :block     | false
  syntaxhighlight | :block     | false
  includeonly     | :block     | true
}

const after_attribute_name = ascii_set(" \t\r\n=")

// `change` is how many levels the tag goes in.
table TagShape | change: Int {
  opening      | 1
  closing      | -1
  empty        | 0
}

data Tag { element: Element, shape: TagShape, end: Size }

// Finds a tag's `>`. A `<` before that shows that it's no tag, unless that's in a quoted value.
fn find_tag_end(attributes: [u8]) -> Size? {
  claim if result is some(end) { end < attributes.size and ends_tag(attributes, end) }
  claim every end, byte in attributes {
    if byte == '>' and every before in 0..end { attributes[before] is not '<' | '>' } {
      result == end
    }
  }

  // After a quote that opens no value, no more count, or `<pre " a="` over and over would have each
  // tag read on to the page's end.
  var quote: u8? = none, has_stray_quote = false
  for at, byte in attributes {
    invariant if quote is some(mark) {
      mark is '"' | '\'' and any open in 1..at {
        attributes[open - 1] == '='
          and attributes[open] == mark
          and every between in open + 1..at { attributes[between] != mark }
      }
    }

    if byte == '>' { return at }
    if byte == '<' and quote is none { return none }
    if quote == byte {
      quote = none
    } else if quote is none and byte is '"' | '\'' {
      if not attributes[..at].ends_with("=") { has_stray_quote = true }
      if not has_stray_quote { quote = byte }
    }
  }

  none
}

fn tag_at(text: [u8], at: Size) -> Tag? {
  require at < text.size
  claim if result is some(tag) { at < tag.end <= text.size and text[at] == '<' }
  claim if result is some(tag) and tag.shape is :closing {
    starts_closing_tag(text, at, tag.element)
  }

  claim if result is some(tag) and tag.shape is :opening { opens_element(text, at) }
  claim every element: Element {
    if is_opening_tag(text, at, element) {
      result is some(tag) and tag.element == element and tag.shape is :opening
    }
  }

  rest = try text[at..].strip_prefix("<")
  is_closing = rest.starts_with("/")
  name = if is_closing { rest[1..] } else { rest }
  element = try Element.all.first_where(element => name.starts_with_no_case_ascii(element.name))
  after = name[element.name.size..]
  size = try find_tag_end(after)
  if not (blanks.has(after[0]) or after[0] is '>' | '/') { return none }

  shape: TagShape = if is_closing {
    :closing
  } else if after[..size].ends_with("/") {
    :empty
  } else {
    :opening
  }

  Tag { element, shape, end: text.size - after.size + size + 1 }
}

fn comment_at(text: [u8], at: Size) -> Region? {
  claim if result is some(region) { fits(region, text, at) }
  claim every inside: Size {
    if is_in_comment(text, at, inside) { result is some(region) and inside < region.end }
  }

  if not text[at..].starts_with("<!--") { return none }
  from = at + 4
  size = text[from..].find_bytes("-->") else return rest_of_page(text, :comment, at, from)
  Region { kind: :comment, from, to: from + size, end: from + size + 3 }
}

// Whether this may be a word to fill in, as in `cp <source> <dest>`. That's a `<source>` with no
// attributes, unless a `</source>` comes before the next opening one.
fn is_placeholder(text: [u8], at: Size) -> Bool {
  claim if result { may_be_placeholder(text, at) }

  name = "<source"
  if not text[at..].starts_with_no_case_ascii(name) { return false }
  if text.get(text.skip(at + name.size, blanks)) != '>' { return false }
  for next in at + 1..text.size {
    if tag_at(text, next) is some(tag) and tag.element is :source and tag.shape is not :empty {
      return tag.shape is :opening
    }
  }

  true
}

// How many `<code>` elements are open at `at`, given how many were before it.
fn code_depth_at(text: [u8], at: Size, depth: Int) -> Int {
  tag = tag_at(text, at) else return depth
  if tag.element is :code { max(depth + tag.shape.change, 0) } else { depth }
}

// Whether a tag has the attribute `inline`, with or without a value.
fn is_inline(attributes: [u8]) -> Bool {
  var rest = attributes.trim_start()
  while not rest.is_empty() {
    name = rest[..rest.find_in_or_end(after_attribute_name)]
    if name.equals_no_case_ascii("inline") { return true }
    rest = rest[name.size..].trim_start()
    value = (rest.strip_prefix("=") else continue).trim_start()
    after = if value.first() is some('"' | '\'') {
      value[1..].cut(value[0]).1 else return false
    } else {
      value[value.find_in_or_end(blanks)..]
    }

    rest = after.trim_start()
  }

  false
}

// A comment or an element inside which nothing counts as markup. In code, a placeholder is text.
fn verbatim_at(text: [u8], at: Size, in_code: Bool) -> Region? {
  claim if result is some(region) {
    fits(region, text, at) and (region.unclosed is none or region.to == text.size)
  }

  claim every element: Element {
    every inside: Size {
      if is_in_element(text, at, element, inside)
          and not element.can_nest
          and not (in_code and may_be_placeholder(text, at)) {
        result is some(region) and inside < region.end
      }
    }
  }

  opening = tag_at(text, at) else return comment_at(text, at)
  element = opening.element
  if element.can_nest or opening.shape is :closing { return none }
  if in_code and is_placeholder(text, at) { return none }
  from = opening.end
  if opening.shape is :empty { return Region { kind: :code, from, to: from, end: from } }

  attributes = text[at + 1 + element.name.size..from - 1]
  is_in_sentence = element is :source | :syntaxhighlight and is_inline(attributes)
  kind: Kind = if is_in_sentence { :code } else { element.kind }
  for to in from..text.size {
    if tag_at(text, to) is some(tag) and tag.element == element and tag.shape is :closing {
      return Region { kind, from, to, end: tag.end }
    }
  }

  rest_of_page(text, kind, at, from)
}

fn element_at(text: [u8], at: Size, is_indented: Bool) -> Region? {
  claim if result is some(region) { fits(region, text, at) }
  claim every element: Element {
    every inside: Size {
      if is_in_element(text, at, element, inside) and element.can_nest {
        result is some(region) and inside < region.end
      }
    }
  }

  opening = try tag_at(text, at)
  if not opening.element.can_nest or opening.shape is not :opening { return none }
  nested(text, opening.element.kind, at, opening.end, is_indented, inner => {
    tag = try tag_at(text, inner)
    if tag.element != opening.element or tag.shape is :empty { return none }
    Step { change: tag.shape.change, end: tag.end }
  })
}

// What a reader doesn't see as it's written inside `<code>`: a comment, or another element's tags.
fn inside_code_at(text: [u8], at: Size) -> Region? {
  claim if result is some(region) { fits(region, text, at) }

  if verbatim_at(text, at, in_code: true) is some(inner) {
    return if inner.kind is :block { Region { ..inner, kind: :code } } else { inner }
  }

  tag = try tag_at(text, at)
  if tag.element is not :code { return none }
  Region { kind: :code, from: tag.end, to: tag.end, end: tag.end }
}

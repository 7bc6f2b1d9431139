// Tells a page's prose from its code and comments. Only prose can assert anything.
part proofs/prose

pub type Kind =
  | prose
  | code         // Shown as it's written, inside a sentence.
  | delimiter    // The tags or backticks around that, or a switch.
  | block        // Code that stands between sentences.
  | hiding_call  // A query or a `#tag` block, whose text only the wiki's server can work out.
  | off          // Switched off: part of the sentences, but with no marks.
  | comment

// Something that's opened and never closed. It hides the rest of the page.
pub data Unclosed { at: Size, opener: Text }

// A line that's code for its indent alone. `kinds` has what its bytes would otherwise be.
pub data IndentedLine { at: Size, kinds: List<Kind>, is_enclosed: Bool }

// Where a page's prose is, before its switches are followed.
pub data Prose {
  kinds: List<Kind>,  // One for each byte of the page.
  unclosed: Unclosed?,
  // The indented lines that may be no example: they're enclosed in a template or a table, or start
  // with HTML.
  suspect_indents: List<IndentedLine> = [],
}

// An element that `can_nest` has markup inside it. The others end at their first closing tag.
table Element     | kind: Kind | can_nest: Bool {
  nowiki          | :code      | false
  math            | :code      | false
  code            | :code      | true
  pre             | :block     | false
  source          | :block     | false
  syntaxhighlight | :block     | false
  includeonly     | :block     | true
}

// The conditions of these look like marks, but they ask and don't tell.
const queries: List<Text> = ["#ask:", "#show:", "#concept:", "#compound_query:"]

// The wiki shows a line that starts with one of these as prose, even if it's indented.
const prose_tags: List<Text> = ["table", "tr", "td", "th", "div", "p", "li"]
const blanks = ascii_set(" \t\r\n")
const after_tag_name = ascii_set(" \t\r\n/>")
const after_attribute_name = ascii_set(" \t\r\n=")
const list_markers = ascii_set("*#:-+>0123456789.) \t")
const curly_brackets = ascii_set("\{}")

// A stretch that isn't prose. Its contents are `from..to`, with its delimiters on either side.
data Region {
  kind: Kind,
  from: Size,
  to: Size,
  end: Size,
  unclosed: Unclosed? = none,
  can_nest: Bool = false,
}

// The region of an opener at `open..from` that's never closed.
fn rest_of_page(text: [u8], kind: Kind, open: Size, from: Size) -> Region {
  unclosed = Unclosed { at: open, opener: text[open..from].trim().utf8_lossy() }
  Region { kind, from, to: text.size, end: text.size, unclosed }
}

// `change` is how many levels the tag goes in.
table TagShape | change: Int {
  opening      | 1
  closing      | -1
  empty        | 0
}

data Tag { element: Element, shape: TagShape, end: Size }

// Finds a tag's `>`. A `<` before that shows that it's no tag, unless that's in a quoted value.
fn find_tag_end(attributes: [u8]) -> Size? {
  claim if result is some(end) { end < attributes.size and ends_tag(attributes, end) }
  claim every end, byte in attributes {
    if byte == '>' and every before in 0..end { attributes[before] is not '<' | '>' } {
      result == end
    }
  }

  // After a quote that opens no value, no more count, or `<pre " a="` over and over would have each
  // tag read on to the page's end.
  var quote: u8? = none, has_stray_quote = false
  for at, byte in attributes {
    invariant if quote is some(mark) {
      mark is '"' | '\'' and any open in 1..at {
        attributes[open - 1] == '='
          and attributes[open] == mark
          and every between in open + 1..at { attributes[between] != mark }
      }
    }

    if byte == '>' { return at }
    if byte == '<' and quote is none { return none }
    if quote == byte {
      quote = none
    } else if quote is none and byte is '"' | '\'' {
      if not attributes[..at].ends_with("=") { has_stray_quote = true }
      if not has_stray_quote { quote = byte }
    }
  }

  none
}

fn tag_at(text: [u8], at: Size) -> Tag? {
  require at < text.size
  claim if result is some(tag) { at < tag.end <= text.size and text[at] == '<' }
  claim if result is some(tag) and tag.shape is :closing {
    starts_closing_tag(text, at, tag.element)
  }

  claim if result is some(tag) and tag.shape is :opening { opens_element(text, at) }
  claim every element: Element {
    if is_opening_tag(text, at, element) {
      result is some(tag) and tag.element == element and tag.shape is :opening
    }
  }

  rest = try text[at..].strip_prefix("<")
  is_closing = rest.starts_with("/")
  name = if is_closing { rest[1..] } else { rest }
  element = try Element.all.first_where(element => name.starts_with_no_case_ascii(element.name))
  after = name[element.name.size..]
  size = try find_tag_end(after)
  if not (blanks.has(after[0]) or after[0] is '>' | '/') { return none }

  shape: TagShape = if is_closing {
    :closing
  } else if after[..size].ends_with("/") {
    :empty
  } else {
    :opening
  }

  Tag { element, shape, end: text.size - after.size + size + 1 }
}

fn comment_at(text: [u8], at: Size) -> Region? {
  claim if result is some(region) { fits(region, text, at) }
  claim every inside: Size {
    if is_in_comment(text, at, inside) { result is some(region) and inside < region.end }
  }

  if not text[at..].starts_with("<!--") { return none }
  from = at + 4
  size = text[from..].find_bytes("-->") else return rest_of_page(text, :comment, at, from)
  Region { kind: :comment, from, to: from + size, end: from + size + 3 }
}

// Whether this may be a word to fill in, as in `cp <source> <dest>`. That's a `<source>` with no
// attributes, unless a `</source>` comes before the next opening one.
fn is_placeholder(text: [u8], at: Size) -> Bool {
  claim if result { may_be_placeholder(text, at) }

  name = "<source"
  if not text[at..].starts_with_no_case_ascii(name) { return false }
  if text.get(text.skip(at + name.size, blanks)) != '>' { return false }
  for next in at + 1..text.size {
    if tag_at(text, next) is some(tag) and tag.element is :source and tag.shape is not :empty {
      return tag.shape is :opening
    }
  }

  true
}

// Whether `at` is on an indented line, given whether what was read just before it was.
fn is_indented_at(text: [u8], at: Size, was_indented: Bool) -> Bool {
  if at == 0 or text[at - 1] == '\n' { text[at] is ' ' | '\t' } else { was_indented }
}

// How many `<code>` elements are open at `at`, given how many were before it.
fn code_depth_at(text: [u8], at: Size, depth: Int) -> Int {
  tag = tag_at(text, at) else return depth
  if tag.element is :code { max(depth + tag.shape.change, 0) } else { depth }
}

// Whether a tag has the attribute `inline`, with or without a value.
fn is_inline(attributes: [u8]) -> Bool {
  var rest = attributes.trim_start()
  while not rest.is_empty() {
    name = rest[..rest.find_in_or_end(after_attribute_name)]
    if name.equals_no_case_ascii("inline") { return true }
    rest = rest[name.size..].trim_start()
    value = (rest.strip_prefix("=") else continue).trim_start()
    after = if value.first() is some('"' | '\'') {
      value[1..].cut(value[0]).1 else return false
    } else {
      value[value.find_in_or_end(blanks)..]
    }

    rest = after.trim_start()
  }

  false
}

// A comment or an element inside which nothing counts as markup. In code, a placeholder is text.
fn verbatim_at(text: [u8], at: Size, in_code: Bool) -> Region? {
  claim if result is some(region) {
    fits(region, text, at) and (region.unclosed is none or region.to == text.size)
  }

  claim every element: Element {
    every inside: Size {
      if is_in_element(text, at, element, inside)
          and not element.can_nest
          and not (in_code and may_be_placeholder(text, at)) {
        result is some(region) and inside < region.end
      }
    }
  }

  opening = tag_at(text, at) else return comment_at(text, at)
  element = opening.element
  if element.can_nest or opening.shape is :closing { return none }
  if in_code and is_placeholder(text, at) { return none }
  from = opening.end
  if opening.shape is :empty { return Region { kind: :code, from, to: from, end: from } }

  attributes = text[at + 1 + element.name.size..from - 1]
  is_in_sentence = element is :source | :syntaxhighlight and is_inline(attributes)
  kind: Kind = if is_in_sentence { :code } else { element.kind }
  for to in from..text.size {
    if tag_at(text, to) is some(tag) and tag.element == element and tag.shape is :closing {
      return Region { kind, from, to, end: tag.end }
    }
  }

  rest_of_page(text, kind, at, from)
}

// A delimiter that goes one level in or out.
data Step { change: Int, end: Size }

// Reads on from just inside an opening delimiter to the one that matches it.
fn nested(
  text: [u8],
  kind: Kind,
  open: Size,
  from: Size,
  opens_indented: Bool,
  step_at: fn(Size) -> Step?,
) -> Region {
  var at = from, depth = 1, is_indented = opens_indented
  var code_depth = if kind is :code { 1 } else { 0 }
  while at < text.size {
    invariant at >= from and depth > 0

    is_indented = is_indented_at(text, at, is_indented)
    code_depth = code_depth_at(text, at, code_depth)
    if verbatim_at(text, at, in_code: is_indented or code_depth > 0) is some(inner) {
      if inner.unclosed is not none { return Region { ..inner, kind, from } }
      at = inner.end
    } else if step_at(at) is some(step) {
      depth += step.change
      if depth == 0 {
        return Region { kind, from, to: at, end: step.end, can_nest: true }
      }

      at = step.end
    } else {
      at += 1
    }
  }

  rest_of_page(text, kind, open, from)
}

fn element_at(text: [u8], at: Size, is_indented: Bool) -> Region? {
  claim if result is some(region) { fits(region, text, at) }
  claim every element: Element {
    every inside: Size {
      if is_in_element(text, at, element, inside) and element.can_nest {
        result is some(region) and inside < region.end
      }
    }
  }

  opening = try tag_at(text, at)
  if not opening.element.can_nest or opening.shape is not :opening { return none }
  nested(text, opening.element.kind, at, opening.end, is_indented, inner => {
    tag = try tag_at(text, inner)
    if tag.element != opening.element or tag.shape is :empty { return none }
    Step { change: tag.shape.change, end: tag.end }
  })
}

// The size of each run of opening braces that's still open. A template takes two braces, and a
// parameter three, so `}}}}}}` may close either three things or two.
type Braces { runs: List<Int> = [] }

fn Braces.step(edit self, text: [u8], at: Size) -> Step? {
  claim if result is some(step) {
    at + 2 <= step.end <= text.size and (step.change > 0 or appears_at(text, "}}", at))
  }

  if text[at..].starts_with("\{\{") {
    end = text.skip(at, "\{")
    @runs.push(end - at)
    return Step { change: 1, end }
  }

  if not text[at..].starts_with("}}") { return none }
  run = try @runs.pop()
  size = if run >= 3 and text[at..].starts_with("}}}") { 3 } else { 2 }
  if run - size < 2 { return Step { change: -1, end: at + size } }
  @runs.push(run - size)
  Step { change: 0, end: at + size }
}

// Whether this is the start of `#tag:pre|…`, which is another way to write `<pre>…</pre>`.
fn calls_element(call: [u8]) -> Bool {
  claim if result { is_element_call(call) }

  function = "#tag:"
  if not call.starts_with_no_case_ascii(function) { return false }
  name = call[call.skip(function.size, blanks)..]
  Element.all.any(element => {
    name.starts_with_no_case_ascii(element.name)
      and name.get(name.skip(element.name.size, blanks)) == '|'
  })
}

// Where the name starts in a call whose `{{` is at `at`.
pub fn name_of_call(text: [u8], at: Size) -> Size {
  require at + 2 <= text.size
  claim result <= text.size
  claim if is_query_name(text, at + 2) { result == at + 2 }
  claim result == text.skip(at + 2, blanks) or appears_at(text, "<!--", text.skip(at + 2, blanks))

  var name = text.skip(at + 2, blanks)
  while comment_at(text, name) is some(comment) { name = text.skip(comment.end, blanks) }
  name
}

// A query, or a `#tag` block that stands for one of the elements.
fn hiding_call_at(text: [u8], at: Size, is_indented: Bool) -> Region? {
  claim if result is some(region) { fits(region, text, at) and opens_hiding_call(text, at) }
  claim every inside: Size {
    if is_in_query(text, at, inside) { result is some(region) and inside < region.end }
  }

  if not text[at..].starts_with("\{\{") { return none }
  name = name_of_call(text, at)
  is_query = queries.any(query => text[name..].starts_with_no_case_ascii(query))
  if not is_query and not calls_element(text[name..]) { return none }

  var braces = Braces { runs: [2] }
  nested(text, :hiding_call, at, at + 2, is_indented, inner => braces.step(text, inner))
}

// A comment, a tag or a hiding call. Unlike backticks, these mean something to the wiki itself.
fn markup_at(text: [u8], at: Size, is_indented: Bool = false) -> Region? {
  claim if result is some(region) { fits(region, text, at) and text[at] is '<' | '{' }
  claim if result is some(region) and region.unclosed is not none { opens_markup(text, at) }

  match text[at] {
    '<' => verbatim_at(text, at, in_code: is_indented) else element_at(text, at, is_indented)
    '{' => hiding_call_at(text, at, is_indented)
    else => none
  }
}

// Whether the markup that opens at `at` is closed before `opener` comes again. If it isn't, any
// closer belongs to that next one.
fn has_own_closer(text: [u8], at: Size, opener: [u8]) -> Bool {
  var next = at + 1
  while next < text.size and not text[next..].starts_with_no_case_ascii(opener) { next += 1 }
  markup_at(text[..next], at) is some(region) and region.unclosed is none
}

// Whether `to` is inside markup that opens after `from`, so that a backtick there is part of that.
// Markup that comes first between two backticks is only being shown.
fn ends_in_markup(text: [u8], from: Size, to: Size) -> Bool {
  claim if result {
    any at in from..to { opens_markup(text[..to], at) }
  }

  if text[from] is '<' | '{' { return false }
  var at = from
  while at < to {
    if markup_at(text[..to], at) is some(inner) {
      if inner.unclosed is not none {
        opener = text[at..inner.from]
        return has_own_closer(text, at, opener[..opener.find_in_or_end(after_tag_name)])
      }

      at = inner.end
    } else {
      at += 1
    }
  }

  false
}

// Markdown's `code`. Backticks with no match on their line are plain text.
fn backticks_at(text: [u8], at: Size) -> Region? {
  claim if result is some(region) { fits(region, text, at) }
  claim every inside: Size {
    if is_in_backticks(text, at, inside) { result is some(region) and inside < region.end }
  }

  if text[at] != '`' or (at > 0 and text[at - 1] == '`') { return none }
  from = text.skip(at, "`")
  var to = from
  while to < text.size and text[to] != '\n' {
    end = text.skip(to, "`")
    if end - to == from - at {
      if ends_in_markup(text, from, to) { return none }
      return Region { kind: :code, from, to, end }
    }

    to = max(end, to + 1)
  }

  none
}

fn line_at(text: [u8], at: Size) -> [u8] { text[at..at + text[at..].find_or_end('\n')] }

// What's before `at` on its line, if that's nothing, or if it's list markers and `at` is a
// backtick.
fn lead_at(text: [u8], at: Size) -> [u8]? {
  before = if text[at] == '`' { text[..at].trim_end_chars(list_markers) } else { text[..at] }
  if before.is_empty() or before.ends_with("\n") { text[before.size..at] } else { none }
}

// Markdown's fenced block. The closing line may repeat the `lead` of the opening one.
fn fence_at(text: [u8], at: Size, lead: [u8]) -> Region? {
  claim if result is some(region) {
    fits(region, text, at) and (text[at] == '`' or text[at].is_space())
  }

  claim every inside: Size {
    if is_in_fence(text, at, inside) { result is some(region) and inside < region.end }
  }

  first = line_at(text, at)
  opener = first.trim()
  width = opener.skip(0, "`")
  if width < 3 or opener[width..].has('`') { return none }

  from = at + first.size
  var to = from + 1
  while to < text.size {
    line = line_at(text, to)
    rest = line.strip_prefix(lead) else line
    closer = rest.trim()
    if closer.size >= width and closer.all(byte => byte == '`') {
      spec indent = line.size - rest.trim_start().size
      prove closer[0] == '`' and closer[1] == '`' and closer[2] == '`'
      prove appears_at(text, "```", to + indent) and indent + 3 <= line.size

      return Region { kind: :block, from, to, end: to + line.size }
    }

    to += line.size + 1
  }

  rest_of_page(text, :block, at, from)
}

fn region_at(text: [u8], at: Size, is_indented: Bool) -> Region? {
  claim if result is some(region) { fits(region, text, at) and may_open_example(text, at) }
  claim every inside: Size {
    if is_in_example(text, at, inside) and not (is_indented and may_be_placeholder(text, at)) {
      result is some(region) and inside < region.end
    }
  }

  if lead_at(text, at) is some(lead) and fence_at(text, at, lead) is some(fence) { return fence }
  if text[at] == '`' { backticks_at(text, at) } else { markup_at(text, at, is_indented) }
}

// What a reader doesn't see as it's written inside `<code>`: a comment, or another element's tags.
fn inside_code_at(text: [u8], at: Size) -> Region? {
  claim if result is some(region) { fits(region, text, at) }

  if verbatim_at(text, at, in_code: true) is some(inner) {
    return if inner.kind is :block { Region { ..inner, kind: :code } } else { inner }
  }

  tag = try tag_at(text, at)
  if tag.element is not :code { return none }
  Region { kind: :code, from: tag.end, to: tag.end, end: tag.end }
}

spec fn adds_no_prose(after: [Kind], before: [Kind]) -> Bool {
  after.size >= before.size and every at, kind in after {
    if at < before.size { kind == before[at] } else { kind is not :prose }
  }
}

fn Region.edge(self) -> Kind {
  if @kind is :code { :delimiter } else { @kind }
}

fn Prose.add_code(edit self, text: [u8]) {
  proved require @kinds.size <= text.size
  claim @kinds.size == text.size and adds_no_prose(@kinds, old @kinds)

  while @kinds.size < text.size {
    if inside_code_at(text, @kinds.size) is some(inner) {
      @kinds.grow_to(inner.from, inner.edge())
      @kinds.grow_to(inner.to, inner.kind)
      @kinds.grow_to(inner.end, inner.edge())
    } else {
      @kinds.push(:code)
    }
  }
}

fn Prose.add(edit self, text: [u8], region: Region) {
  proved require fits(region, text, @kinds.size)
  claim @kinds.size == region.end and adds_no_prose(@kinds, old @kinds)

  @unclosed = region.unclosed  // Only the last region can be unclosed.
  @kinds.grow_to(region.from, region.edge())
  if region.kind is :code and region.can_nest and @kinds.size < region.to {
    @add_code(text[..region.to])
  }

  @kinds.grow_to(region.to, region.kind)
  @kinds.grow_to(region.end, region.edge())
}

// Classes all but the indented lines. Where two regions overlap, the one that opens first counts.
fn find_regions(text: [u8]) -> Prose {
  claim result.kinds.size == text.size
  claim hides_examples(text, result.kinds) and keeps_prose(text, result.kinds)

  var found = Prose { kinds: [], unclosed: none }, is_indented = false
  while found.kinds.size < text.size {
    invariant if is_indented and found.kinds.size > 0 and text[found.kinds.size - 1] != '\n' {
      follows_indent(text, found.kinds, found.kinds.size)
    }

    at = found.kinds.size
    is_indented = is_indented_at(text, at, is_indented)
    if region_at(text, at, is_indented) is some(region) {
      found.add(text, region)
    } else {
      found.kinds.push(:prose)
    }
  }

  found
}

// The page with spaces for its comments and letters for its code, so only the prose has any markup.
pub fn outline_of(text: [u8], kinds: [Kind]) -> List<u8> {
  List.filled_by(text.size, at => match kinds[at] {
    :prose => text[at]
    :comment => ' '
    :code | :delimiter | :block | :hiding_call | :off => 'x'
  })
}

// Returns where each template opens and closes. Braces that are never closed are only text.
fn templates(outline: [u8]) -> List<(Size, Size)> {
  var found = List<(Size, Size)>(), opens = List<Size>(), braces = Braces {}, at: Size = 0
  while outline[at..].find_in(curly_brackets) is some(distance) {
    at += distance
    step = braces.step(outline, at) else Step { change: 0, end: at + 1 }
    if step.change > 0 { opens.push(at) }
    if step.change < 0 and opens.pop() is some(open) { found.push((open, at)) }
    at = step.end
  }

  found
}

// Returns where each table opens and closes. One that's never closed ends with the page.
fn tables(outline: [u8]) -> List<(Size, Size)> {
  var found = List<(Size, Size)>(), opens = List<Size>(), at: Size = 0
  for line in outline.split('\n') {
    start = line.trim_start()
    if start[start.skip(0, ":")..].trim_start().starts_with("\{|") { opens.push(at) }
    if start.starts_with("|}") and not start.starts_with("|}}") and opens.pop() is some(open) {
      found.push((open, at))
    }

    at += line.size + 1
  }

  found + opens.map(open => (open, outline.size))
}

// Whether a line starts with an argument or a cell, or with a template's end.
fn continues_enclosure(line: [u8]) -> Bool {
  claim every first, byte in line {
    if result and not byte.is_space() and byte is not '|' | '}' {
      any earlier in line[..first] { earlier is '|' | '}' }
    }
  }

  rest = line.trim_start()
  rest.starts_with("|") or rest.starts_with("}}")
}

fn starts_with_prose_tag(line: [u8]) -> Bool {
  rest = line.trim_start().strip_prefix("<") else return false
  name = rest[..rest.find_in_or_end(after_tag_name)]
  prose_tags.any(tag => name.equals_no_case_ascii(tag))
}

fn class_as_block(edit kinds: [Kind]) {
  claim every at, kind in kinds {
    if (old kinds)[at] is :comment { kind is :comment } else { kind is :block }
  }

  for edit kind in kinds {
    if kind is not :comment { kind = :block }
  }
}

// An indented line is a code block, unless it's part of the syntax of a template or a table. One
// that opens on a line of code is only an example of that syntax. Returns `suspect_indents`.
fn class_indented_lines(text: [u8], edit kinds: [Kind]) -> List<IndentedLine> {
  require kinds.size == text.size
  claim every at, kind in kinds { kind == (old kinds)[at] or kind is :block }
  claim if keeps_prose(text, old kinds) { keeps_prose(text, kinds) }
  claim hides_indented_lines(text, old kinds, kinds, text.size)

  outline = outline_of(text, kinds)
  enclosures = (templates(outline) + tables(outline)).sorted()
  var at: Size = 0, next: Size = 0, enclosed_until = -1, suspects = List<IndentedLine>()
  while at < text.size {
    invariant at == 0 or at == text.size or outline[at - 1] == '\n'
    invariant hides_indented_lines(text, old kinds, kinds, at)

    line = line_at(outline, at)
    end = min(at + line.size + 1, text.size)
    is_code = text[at] is ' ' | '\t' and not (at <= enclosed_until and continues_enclosure(line))
    while enclosures.get(next) is some((open, close)) and open < end {
      if not is_code { enclosed_until = max(enclosed_until, close) }
      next += 1
    }

    is_enclosed = at <= enclosed_until
    if is_code and (is_enclosed or starts_with_prose_tag(line)) {
      suspects.push(IndentedLine { at, kinds: copy kinds[at..end], is_enclosed })
    }

    if is_code { class_as_block(edit kinds[at..end]) }
    at = end
  }

  suspects
}

pub fn find(text: [u8]) -> Prose {
  claim result.kinds.size == text.size
  claim hides_examples(text, result.kinds) and keeps_prose(text, result.kinds)
  claim hides_indented_lines(text, find_regions(text).kinds, result.kinds, text.size)

  var found = find_regions(text)
  prove every at in 1..text.size {
    if text[at - 1] == '\n' and text[at] is ' ' | '\t' {
      appears_at(text, "\n ", at - 1) or appears_at(text, "\n\t", at - 1)
    }
  }

  if text.first() is some(' ' | '\t') or text.contains("\n ") or text.contains("\n\t") {
    found.suspect_indents = class_indented_lines(text, edit found.kinds)
  }

  found
}

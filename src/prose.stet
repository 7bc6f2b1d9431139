// Tells a page's prose from its code and comments. Only prose can assert anything.
part prose/tags, prose/braces, prose/code_spans, prose/fences, prose/indents, proofs/prose

pub type Kind =
  | prose
  | code         // Shown as it's written, inside a sentence.
  | delimiter    // The tags or backticks around that, or a switch.
  | block        // Code that stands between sentences.
  | hiding_call  // A query or a `#tag` block, whose text only the wiki's server can work out.
  | off          // Switched off: part of the sentences, but with no marks.
  | comment

// Something that's opened and never closed. It hides the rest of the page.
pub data Unclosed { at: Size, opener: Text }

// A line that's code for its indent alone. `kinds` has what its bytes would otherwise be.
pub data IndentedLine { at: Size, kinds: List<Kind>, is_enclosed: Bool }

// Where a page's prose is, before its switches are followed.
pub data Prose {
  kinds: List<Kind>,  // One for each byte of the page.
  unclosed: Unclosed?,
  // The indented lines that may be no example: they're enclosed in a template or a table, or start
  // with HTML.
  suspect_indents: List<IndentedLine> = [],
}

const blanks = ascii_set(" \t\r\n")
const after_tag_name = ascii_set(" \t\r\n/>")

// A stretch that isn't prose. Its contents are `from..to`, with its delimiters on either side.
data Region {
  kind: Kind,
  from: Size,
  to: Size,
  end: Size,
  unclosed: Unclosed? = none,
  can_nest: Bool = false,
}

// The region of an opener at `open..from` that's never closed.
fn rest_of_page(text: [u8], kind: Kind, open: Size, from: Size) -> Region {
  unclosed = Unclosed { at: open, opener: text[open..from].trim().utf8_lossy() }
  Region { kind, from, to: text.size, end: text.size, unclosed }
}

fn line_at(text: [u8], at: Size) -> [u8] { text[at..at + text[at..].find_or_end('\n')] }

// Whether `at` is on an indented line, given whether what was read just before it was.
fn is_indented_at(text: [u8], at: Size, was_indented: Bool) -> Bool {
  if at == 0 or text[at - 1] == '\n' { text[at] is ' ' | '\t' } else { was_indented }
}

// A delimiter that goes one level in or out.
data Step { change: Int, end: Size }

// Reads on from just inside an opening delimiter to the one that matches it.
fn nested(
  text: [u8],
  kind: Kind,
  open: Size,
  from: Size,
  opens_indented: Bool,
  step_at: fn(Size) -> Step?,
) -> Region {
  var at = from, depth = 1, is_indented = opens_indented
  var code_depth = if kind is :code { 1 } else { 0 }
  while at < text.size {
    invariant at >= from and depth > 0

    is_indented = is_indented_at(text, at, is_indented)
    code_depth = code_depth_at(text, at, code_depth)
    if verbatim_at(text, at, in_code: is_indented or code_depth > 0) is some(inner) {
      if inner.unclosed is not none { return Region { ..inner, kind, from } }
      at = inner.end
    } else if step_at(at) is some(step) {
      depth += step.change
      if depth == 0 {
        return Region { kind, from, to: at, end: step.end, can_nest: true }
      }

      at = step.end
    } else {
      at += 1
    }
  }

  rest_of_page(text, kind, open, from)
}

// A comment, a tag or a hiding call. Unlike backticks, these mean something to the wiki itself.
fn markup_at(text: [u8], at: Size, is_indented: Bool = false) -> Region? {
  claim if result is some(region) { fits(region, text, at) and text[at] is '<' | '{' }
  claim if result is some(region) and region.unclosed is not none { opens_markup(text, at) }

  match text[at] {
    '<' => verbatim_at(text, at, in_code: is_indented) else element_at(text, at, is_indented)
    '{' => hiding_call_at(text, at, is_indented)
    else => none
  }
}

fn region_at(text: [u8], at: Size, is_indented: Bool) -> Region? {
  claim if result is some(region) { fits(region, text, at) and may_open_example(text, at) }
  claim every inside: Size {
    if is_in_example(text, at, inside) and not (is_indented and may_be_placeholder(text, at)) {
      result is some(region) and inside < region.end
    }
  }

  if lead_at(text, at) is some(lead) and fence_at(text, at, lead) is some(fence) { return fence }
  if text[at] == '`' { backticks_at(text, at) } else { markup_at(text, at, is_indented) }
}

spec fn adds_no_prose(after: [Kind], before: [Kind]) -> Bool {
  after.size >= before.size and every at, kind in after {
    if at < before.size { kind == before[at] } else { kind is not :prose }
  }
}

fn Region.edge(self) -> Kind {
  if @kind is :code { :delimiter } else { @kind }
}

fn Prose.add_code(edit self, text: [u8]) {
  proved require @kinds.size <= text.size
  claim @kinds.size == text.size and adds_no_prose(@kinds, old @kinds)

  while @kinds.size < text.size {
    if inside_code_at(text, @kinds.size) is some(inner) {
      @kinds.grow_to(inner.from, inner.edge())
      @kinds.grow_to(inner.to, inner.kind)
      @kinds.grow_to(inner.end, inner.edge())
    } else {
      @kinds.push(:code)
    }
  }
}

fn Prose.add(edit self, text: [u8], region: Region) {
  proved require fits(region, text, @kinds.size)
  claim @kinds.size == region.end and adds_no_prose(@kinds, old @kinds)

  @unclosed = region.unclosed  // Only the last region can be unclosed.
  @kinds.grow_to(region.from, region.edge())
  if region.kind is :code and region.can_nest and @kinds.size < region.to {
    @add_code(text[..region.to])
  }

  @kinds.grow_to(region.to, region.kind)
  @kinds.grow_to(region.end, region.edge())
}

// Classes all but the indented lines. Where two regions overlap, the one that opens first counts.
fn find_regions(text: [u8]) -> Prose {
  claim result.kinds.size == text.size
  claim hides_examples(text, result.kinds) and keeps_prose(text, result.kinds)

  var found = Prose { kinds: [], unclosed: none }, is_indented = false
  while found.kinds.size < text.size {
    invariant if is_indented and found.kinds.size > 0 and text[found.kinds.size - 1] != '\n' {
      follows_indent(text, found.kinds, found.kinds.size)
    }

    at = found.kinds.size
    is_indented = is_indented_at(text, at, is_indented)
    if region_at(text, at, is_indented) is some(region) {
      found.add(text, region)
    } else {
      found.kinds.push(:prose)
    }
  }

  found
}

pub fn find(text: [u8]) -> Prose {
  claim result.kinds.size == text.size
  claim hides_examples(text, result.kinds) and keeps_prose(text, result.kinds)
  claim hides_indented_lines(text, find_regions(text).kinds, result.kinds, text.size)

  var found = find_regions(text)

  // This only saves time, since a page with no indent needs no search for templates and tables.
  if has_indented_line(text) {
    found.suspect_indents = class_indented_lines(text, edit found.kinds)
  }

  found
}

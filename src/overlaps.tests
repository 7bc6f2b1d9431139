// Compares pages whose comments, tags, backticks, braces and indents nest and overlap with a model.
// The model reads whole tokens and not bytes, and shares no code with the parser.
import ./pages

// A letter keeps two tokens from running together into a third.
table Token     | text: Str {
  mark          | ""
  word          | "a"
  newline       | "\n"
  space         | " "
  bar           | "|a"
  comment       | "<!--"
  comment_end   | "-->"
  nowiki        | "<nowiki>"
  nowiki_end    | "</nowiki>"
  pre           | "<pre>"
  pre_end       | "</pre>"
  source        | "<source>"
  source_lang   | "<source lang=a>"
  source_end    | "</source>"
  code          | "<code>"
  code_end      | "</code>"
  include       | "<includeonly>"
  include_end   | "</includeonly>"
  backtick      | "a`a"
  two_backticks | "a``a"
  fence         | "```"
  query         | "\{\{#ask:a"
  template      | "\{\{a"
  set           | "\{\{#set:a"
  braces_end    | "}}a"
  grid          | "\{|a"
  grid_end      | "|}a"
  cell          | "<td>"
  off           | "[[SMW::off]]"
  on            | "[[SMW::on]]"
}

type Construct =
  | comment
  | nowiki
  | pre
  | source
  | source_lang
  | placeholder
  | code
  | include
  | backtick
  | two_backticks
  | fence
  | query
  | template
  | set
  | grid
  | indent
  | argument
  | indented_template
  | indented_cell
  | switch

fn Construct.ends(self) -> (List<Token>, List<Token>) {
  match self {
    :comment => ([:comment], [:comment_end])
    :nowiki => ([:nowiki], [:nowiki_end])
    :pre => ([:pre], [:pre_end])
    :source => ([:source], [:source_end])
    :source_lang => ([:source_lang], [:source_end])
    :placeholder => ([:source], [])
    :code => ([:code], [:code_end])
    :include => ([:include], [:include_end])
    :backtick => ([:backtick], [:backtick])
    :two_backticks => ([:two_backticks], [:two_backticks])
    :fence => ([:newline, :fence, :newline], [:newline, :fence, :newline])
    :query => ([:query], [:braces_end])
    :template => ([:template], [:braces_end])
    :set => ([:set], [:braces_end])
    :grid => ([:newline, :grid], [:newline, :grid_end])
    :indent => ([:newline, :space], [:newline])
    :argument => ([:newline, :space, :bar], [:newline, :space, :bar])
    :indented_template => ([:newline, :space, :template], [:newline, :space, :braces_end])
    :indented_cell => ([:newline, :space, :cell], [:newline])
    :switch => ([:off], [:on])
  }
}

// `before` has the tokens up to `at`, with words for the examples that have ended.
fn is_placeholder(tokens: [Token], at: Int, before: [Token]) -> Bool {
  if tokens[at] is not :source { return false }
  var open_code = 0
  for token in before {
    if token is :code { open_code += 1 }
    if token is :code_end and open_code > 0 { open_code -= 1 }
  }

  next = tokens[at + 1..].find_where(token => token is :source | :source_lang | :source_end)
  (open_code > 0 or before.get(line_start(before, before.size)) is some(:space))
    and not (next is some(distance) and tokens[at + 1 + distance] is :source_end)
}

fn opens_verbatim(tokens: [Token], at: Int, before: [Token]) -> Bool {
  tokens[at] is :comment | :nowiki | :pre | :source | :source_lang
    and not is_placeholder(tokens, at, before)
}

// Either the position of the last token, or of the opener that's to blame for there being none.
type Ending = closed(Int) | left_open(Int)

// Finds the token that matches an opener, passing over what's read verbatim.
fn matching(
  tokens: [Token],
  from: Int,
  openers: [Token],
  closer: Token,
  before: [Token] = [],
) -> Ending {
  var seen = copy before, depth = 0
  while seen.size - before.size < tokens.size - from {
    at = from + seen.size - before.size
    if opens_verbatim(tokens, at, seen) {
      :closed(end) = example_end(tokens, at) else return :left_open(at)
      seen.grow_by(end + 1 - at, :word)
      continue
    }

    if openers.has(tokens[at]) { depth += 1 }
    if tokens[at] == closer { depth -= 1 }
    if depth == 0 { return :closed(at) }
    seen.push(tokens[at])
  }

  :left_open(from)
}

fn example_end(tokens: [Token], at: Int, before: [Token] = []) -> Ending {
  closer: Token = match tokens[at] {
    :code => return matching(tokens, at, [:code], :code_end, before)
    :include => return matching(tokens, at, [:include], :include_end, before)
    :query => return matching(tokens, at, [:query, :template], :braces_end, before)
    :comment => :comment_end
    :nowiki => :nowiki_end
    :pre => :pre_end
    :source | :source_lang => :source_end
    else => tokens[at]
  }

  distance = tokens[at + 1..].find(closer) else return :left_open(at)
  :closed(at + 1 + distance)
}

fn is_same_kind(opener: Token, token: Token) -> Bool {
  match opener {
    :query => token is :query | :template
    :source | :source_lang => token is :source | :source_lang
    else => token == opener
  }
}

// Whether the token at `end` is in an example that opens after `from`, and has a closer of its own.
fn is_taken(tokens: [Token], from: Int, end: Int) -> Bool {
  var at = from + 1
  while at < end {
    if opens_verbatim(tokens, at, []) or tokens[at] is :code | :include | :query {
      :closed(close) = example_end(tokens[..end], at) else {
        next = tokens[at + 1..].find_where(token => is_same_kind(tokens[at], token))
        return example_end(tokens[..at + 1 + (next else tokens.size - at - 1)], at) is :closed(_)
      }

      at = close
    }

    at += 1
  }

  false
}

fn opens_example(tokens: [Token], at: Int, before: [Token]) -> Bool {
  match tokens[at] {
    :code | :include | :query | :fence => true
    :backtick | :two_backticks => example_end(tokens, at) is :closed(end)
      and not tokens[at..end].has(:newline)
      and not is_taken(tokens, at, end)
    else => opens_verbatim(tokens, at, before)
  }
}

// Turns each example into words, each comment into `comment_end` tokens, which open nothing, and
// each pair of backticks into `backtick` tokens. Also returns the opener that was left open.
fn without_examples(tokens: [Token]) -> (List<Token>, Int?) {
  var left = List<Token>()
  while left.size < tokens.size {
    at = left.size
    if not opens_example(tokens, at, left) {
      is_plain = tokens[at] is :comment_end | :backtick | :two_backticks | :source
      left.push(if is_plain { :word } else { tokens[at] })
      continue
    }

    end = match example_end(tokens, at, left) {
      :closed(last) => last
      :left_open(opener) => return (left, opener)
    }

    left.grow_to(end + 1, match tokens[at] {
      :comment => :comment_end
      :backtick | :two_backticks => :backtick
      else => :word
    })
  }

  (left, none)
}

fn line_start(tokens: [Token], at: Int) -> Int {
  (tokens[..at].find_last_where(token => token is :newline) else -1) + 1
}

fn leads_its_line(tokens: [Token], at: Int) -> Bool {
  tokens[line_start(tokens, at)..at].all(token => token is :space | :comment_end)
}

// Whether a template or a table opens at `open`, and is still open at `at`.
fn encloses(tokens: [Token], open: Int, at: Int) -> Bool {
  if tokens[open] is :template {
    return matching(tokens, open, [:template], :braces_end) is :closed(close) and at <= close
  }

  tokens[open] is :grid
    and not (matching(tokens, open, [:grid], :grid_end) is :closed(close) and close < at)
}

fn is_enclosed(tokens: [Token], start: Int) -> Bool {
  for open in 0..start {
    if encloses(tokens, open, start) and not is_on_code_line(tokens, open) { return true }
  }

  false
}

fn is_on_code_line(tokens: [Token], at: Int) -> Bool {
  start = line_start(tokens, at)
  if tokens[start] is not :space { return false }
  for first in start..=at {
    if leads_its_line(tokens, first) and tokens[first] is :bar | :braces_end | :grid_end {
      return not is_enclosed(tokens, start)
    }
  }

  true
}

fn line_number(tokens: [Token], at: Int) -> Int {
  tokens[..at].count(token => token is :newline) + 1
}

// The switch that leaves these tokens off at their end: the first after the last that turns them
// on.
fn switch_left_off(tokens: [Token]) -> Int? {
  from = (tokens.find_last_where(token => token is :on) else -1) + 1
  from + try tokens[from..].find(:off)
}

// Turns all that's switched off into words. A switch on a line of code doesn't count. Also
// returns the switch that was left off.
fn without_switched_off(tokens: [Token]) -> (List<Token>, Int?) {
  live = List.filled_by(tokens.size, at => {
    if tokens[at] is :off | :on and is_on_code_line(tokens, at) { Token.word } else { tokens[at] }
  })

  left = List.filled_by(tokens.size, at => {
    if switch_left_off(live[..at]) is none { tokens[at] } else { Token.word }
  })

  (left, switch_left_off(live))
}

fn looks_like_mark(token: Token) -> Bool { token is :mark | :off | :on }

// Whether the line of code that `at` is on is in a template or a table, or starts with HTML.
fn may_be_no_example(tokens: [Token], at: Int) -> Bool {
  start = line_start(tokens, at)
  is_enclosed(tokens, start)
    or (tokens[start..at].find(:cell) is some(cell) and leads_its_line(tokens, start + cell))
}

// The lines where a mark may have been misread: those of code that may be no example, and those
// with a pair of backticks, since all of these touch a word.
fn misread_lines(tokens: [Token], left: [Token], switched_on: [Token]) -> List<Int> {
  var indented = Map<Int, Int>(), quoted = Set<Int>()
  for at, token in switched_on {
    start = line_start(left, at)
    if looks_like_mark(token) and is_on_code_line(left, at) and may_be_no_example(left, at) {
      is_lost = token is :mark and switch_left_off(left[start..at]) is none
      if is_lost or is_enclosed(left, start) {
        _ = indented.get_or_insert(start, line_number(tokens, at))
      }
    }

    if token is :backtick and not is_on_code_line(left, at) {
      rest = tokens[line_start(tokens, at)..]
      if rest[..rest.find(:newline) else rest.size].any(looks_like_mark) {
        quoted.add(line_number(tokens, at))
      }
    }
  }

  indented.values() + quoted.keys()
}

// Each mark's value is its position.
fn expect_as_modeled(written: [Token]) {
  var text = ""
  for at, token in written {
    text.add(if token is :mark { "[[P::{at}]]" } else { "{token.text}" })
  }

  // Apart from its warning, a call of `#set` is a template.
  tokens = written.map(token => if token is :set { Token.template } else { token })
  (left, unclosed) = without_examples(tokens)
  (switched_on, left_off) = without_switched_off(left)
  var asserted = List<Text>()
  for at, token in switched_on {
    if token is :mark and not is_on_code_line(left, at) { asserted.push("{at}") }
  }

  page = pages.parse("A", "A", text)
  expect (text, page.annotations.map(annotation => annotation.value)) == (text, asserted)

  var warned = misread_lines(tokens, left, switched_on)
  for at, token in switched_on {
    if written[at] is :set
        and token is :template
        and (not is_on_code_line(left, at) or may_be_no_example(left, at)) {
      warned.push(line_number(tokens, at))
    }
  }

  if unclosed is some(opener) { warned.push(line_number(tokens, opener)) }
  if left_off is some(switch) { warned.push(line_number(tokens, switch)) }

  expect (text, page.warnings.map(warning => warning.place.line).sorted())
    == (text, warned.sorted())
}

type Gap = Int where 0 <= it < 8
type Side = opener | closer
type Placements = List<(Construct, Gap, Gap)> where it.size <= 8
type Strays = List<(Construct, Side, Gap)> where it.size <= 2

// Puts each construct's two ends in two of the gaps between some marks.
fn page_of(placements: [(Construct, Gap, Gap)], strays: [(Construct, Side, Gap)]) -> List<Token> {
  var gaps = List.filled(8, List<Token>())
  for (construct, one, other) in placements {
    gaps[min(one, other)].extend(construct.ends().0)
    gaps[max(one, other)].extend(construct.ends().1)
  }

  for (construct, side, gap) in strays {
    gaps[gap].extend(if side is :opener { construct.ends().0 } else { construct.ends().1 })
  }

  gaps.flat_map(gap => gap + [:mark])
}

test "a page asserts just the marks that are in no example" (placed: Placements, strays: Strays) {
  expect_as_modeled(page_of(placed, strays))
}

test "any three constructs, in a row, nested or overlapping" {
  set_time_limit(120s)
  shapes: List<[(Gap, Gap); 3]> = [
    [(0, 1), (2, 3), (4, 5)],
    [(0, 5), (1, 4), (2, 3)],
    [(0, 5), (1, 2), (3, 4)],
    [(0, 3), (1, 4), (2, 5)],
    [(0, 2), (1, 3), (4, 5)],
  ]

  for a in Construct.all {
    for b in Construct.all {
      for c in Construct.all {
        for [x, y, z] in shapes {
          expect_as_modeled(page_of([(a, x.0, x.1), (b, y.0, y.1), (c, z.0, z.1)], []))
        }
      }
    }
  }
}

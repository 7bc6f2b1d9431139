// Compares pages whose comments, tags, backticks, braces and indents nest and overlap with a model.
// The model reads whole tokens and not bytes, and shares no code with the parser.
import ./pages

// A letter keeps two tokens from running together into a third.
table Token     | text: Str {
  mark          | ""
  word          | "a"
  newline       | "\n"
  space         | " "
  bar           | "|a"
  comment       | "<!--"
  comment_end   | "-->"
  nowiki        | "<nowiki>"
  nowiki_end    | "</nowiki>"
  pre           | "<pre>"
  pre_end       | "</pre>"
  code          | "<code>"
  code_end      | "</code>"
  include       | "<includeonly>"
  include_end   | "</includeonly>"
  backtick      | "a`a"
  two_backticks | "a``a"
  fence         | "```"
  query         | "\{\{#ask:a"
  template      | "\{\{a"
  braces_end    | "}}a"
  grid          | "\{|a"
  grid_end      | "|}a"
}

type Construct =
  | comment
  | nowiki
  | pre
  | code
  | include
  | backtick
  | two_backticks
  | fence
  | query
  | template
  | grid
  | indent
  | argument
  | indented_template

fn Construct.ends(self) -> (List<Token>, List<Token>) {
  match self {
    :comment => ([:comment], [:comment_end])
    :nowiki => ([:nowiki], [:nowiki_end])
    :pre => ([:pre], [:pre_end])
    :code => ([:code], [:code_end])
    :include => ([:include], [:include_end])
    :backtick => ([:backtick], [:backtick])
    :two_backticks => ([:two_backticks], [:two_backticks])
    :fence => ([:newline, :fence, :newline], [:newline, :fence, :newline])
    :query => ([:query], [:braces_end])
    :template => ([:template], [:braces_end])
    :grid => ([:newline, :grid], [:newline, :grid_end])
    :indent => ([:newline, :space], [:newline])
    :argument => ([:newline, :space, :bar], [:newline, :space, :bar])
    :indented_template => ([:newline, :space, :template], [:newline, :space, :braces_end])
  }
}

// The position of the token that matches an opener, passing over what's read verbatim.
fn matching(tokens: [Token], from: Int, openers: [Token], closer: Token) -> Int? {
  var at = from + 1
  while at < tokens.size and tokens[at] != closer {
    if openers.has(tokens[at]) {
      at = try matching(tokens, at, openers, closer)
    } else if tokens[at] is :comment | :nowiki | :pre {
      at = try example_end(tokens, at)
    }

    at += 1
  }

  if at < tokens.size { at } else { none }
}

// The last token of the example that opens here, or none if it's never closed.
fn example_end(tokens: [Token], at: Int) -> Int? {
  closer: Token = match tokens[at] {
    :code => return matching(tokens, at, [:code], :code_end)
    :include => return matching(tokens, at, [:include], :include_end)
    :query => return matching(tokens, at, [:query, :template], :braces_end)
    :comment => :comment_end
    :nowiki => :nowiki_end
    :pre => :pre_end
    else => tokens[at]
  }

  at + 1 + try tokens[at + 1..].find(closer)
}

// Whether the token at `end` is in an example that opens after `from`, and has a closer of its own.
fn is_taken(tokens: [Token], from: Int, end: Int) -> Bool {
  var at = from + 1
  while at < end {
    if tokens[at] is :comment | :nowiki | :pre | :code | :include | :query {
      close = example_end(tokens, at) else return false
      is_reopened = tokens[at + 1..close].any(
        token => token == tokens[at] or (token is :template and tokens[at] is :query)
      )
      if close > end { return not is_reopened }
      at = close
    }

    at += 1
  }

  false
}

fn opens_example(tokens: [Token], at: Int) -> Bool {
  match tokens[at] {
    :comment | :nowiki | :pre | :code | :include | :query | :fence => true
    :backtick | :two_backticks => example_end(tokens, at) is some(end)
      and not tokens[at..end].has(:newline)
      and not is_taken(tokens, at, end)
    else => false
  }
}

// Turns each example into words, each comment into `comment_end` tokens, which open nothing, and
// each pair of backticks into `backtick` tokens. Also returns whether one was left open.
fn without_examples(tokens: [Token]) -> (List<Token>, Bool) {
  var left = List<Token>()
  while left.size < tokens.size {
    at = left.size
    if not opens_example(tokens, at) {
      is_plain = tokens[at] is :comment_end | :backtick | :two_backticks
      left.push(if is_plain { :word } else { tokens[at] })
      continue
    }

    end = example_end(tokens, at) else return (left, true)
    left.grow_to(end + 1, match tokens[at] {
      :comment => :comment_end
      :backtick | :two_backticks => :backtick
      else => :word
    })
  }

  (left, false)
}

fn line_start(tokens: [Token], at: Int) -> Int {
  (tokens[..at].find_last_where(token => token is :newline) else -1) + 1
}

fn leads_its_line(tokens: [Token], at: Int) -> Bool {
  tokens[line_start(tokens, at)..at].all(token => token is :space | :comment_end)
}

// Whether a template or a table opens at `open`, and is still open at `at`.
fn encloses(tokens: [Token], open: Int, at: Int) -> Bool {
  if tokens[open] is :template {
    return matching(tokens, open, [:template], :braces_end) is some(close) and at <= close
  }

  tokens[open] is :grid and (matching(tokens, open, [:grid], :grid_end) else at) >= at
}

fn is_enclosed(tokens: [Token], start: Int) -> Bool {
  for open in 0..start {
    if encloses(tokens, open, start) and not is_on_code_line(tokens, open) { return true }
  }

  false
}

fn is_on_code_line(tokens: [Token], at: Int) -> Bool {
  start = line_start(tokens, at)
  if tokens[start] is not :space { return false }
  for first in start..=at {
    if leads_its_line(tokens, first) and tokens[first] is :bar | :braces_end | :grid_end {
      return not is_enclosed(tokens, start)
    }
  }

  true
}

// What to blame for the example at `open` not being closed: itself, or the first inside it that's
// read verbatim to the page's end.
fn left_open(tokens: [Token], open: Int) -> Int {
  if tokens[open] is not :code | :include | :query { return open }
  var at = open + 1
  while at < tokens.size {
    if tokens[at] is :comment | :nowiki | :pre { at = example_end(tokens, at) else return at }
    at += 1
  }

  open
}

fn line_number(tokens: [Token], at: Int) -> Int {
  tokens[..at].count(token => token is :newline) + 1
}

// The lines where a mark may have been misread: those that are code inside a template or a table,
// and those with a pair of backticks, since all of these touch a word.
fn doubtful_lines(tokens: [Token], left: [Token]) -> List<Int> {
  var indented = Set<Int>(), quoted = Set<Int>()
  for at, token in left {
    start = line_start(left, at)
    if token is :mark
        and not left[start..at].has(:mark)
        and is_on_code_line(left, at)
        and is_enclosed(left, start) {
      indented.add(line_number(tokens, at))
    }

    if token is :backtick and not is_on_code_line(left, at) {
      rest = tokens[line_start(tokens, at)..]
      if rest[..rest.find(:newline) else rest.size].has(:mark) {
        quoted.add(line_number(tokens, at))
      }
    }
  }

  indented.keys() + quoted.keys()
}

// Each mark's value is its position.
fn expect_as_modeled(tokens: [Token]) {
  var text = ""
  for at, token in tokens {
    text.add(if token is :mark { "[[P::{at}]]" } else { "{token.text}" })
  }

  (left, is_unclosed) = without_examples(tokens)
  var asserted = List<Text>()
  for at, token in left {
    if token is :mark and not is_on_code_line(left, at) { asserted.push("{at}") }
  }

  page = pages.parse("A", "A", text)
  expect (text, page.annotations.map(annotation => annotation.value)) == (text, asserted)

  var warned = doubtful_lines(tokens, left)
  if is_unclosed {
    warned.push(line_number(tokens, left_open(tokens, left.size)))
  }

  expect (text, page.warnings.map(warning => warning.place.line).sorted())
    == (text, warned.sorted())
}

type Gap = Int where 0 <= it < 8
type Side = opener | closer
type Placements = List<(Construct, Gap, Gap)> where it.size <= 8
type Strays = List<(Construct, Side, Gap)> where it.size <= 2

// Puts each construct's two ends in two of the gaps between some marks.
fn page_of(placements: [(Construct, Gap, Gap)], strays: [(Construct, Side, Gap)]) -> List<Token> {
  var gaps = List.filled(8, List<Token>())
  for (construct, one, other) in placements {
    gaps[min(one, other)].extend(construct.ends().0)
    gaps[max(one, other)].extend(construct.ends().1)
  }

  for (construct, side, gap) in strays {
    gaps[gap].extend(if side is :opener { construct.ends().0 } else { construct.ends().1 })
  }

  gaps.flat_map(gap => gap + [:mark])
}

test "a page asserts just the marks that are in no example" (placed: Placements, strays: Strays) {
  expect_as_modeled(page_of(placed, strays))
}

test "any three constructs, in a row, nested or overlapping" {
  set_time_limit(120s)
  shapes: List<[(Gap, Gap); 3]> = [
    [(0, 1), (2, 3), (4, 5)],
    [(0, 5), (1, 4), (2, 3)],
    [(0, 5), (1, 2), (3, 4)],
    [(0, 3), (1, 4), (2, 5)],
    [(0, 2), (1, 3), (4, 5)],
  ]

  for a in Construct.all {
    for b in Construct.all {
      for c in Construct.all {
        for [x, y, z] in shapes {
          expect_as_modeled(page_of([(a, x.0, x.1), (b, y.0, y.1), (c, z.0, z.1)], []))
        }
      }
    }
  }
}

import ./page_helpers { jumble, page_of, values_of, warnings_of }

// The prose alone, with each run of whitespace as one space.
fn prose_of(page: Str) -> Text {
  var kept = List<u8>()
  for at, kind in find(page).kinds {
    if kind is :prose { kept.push(page[at]) }
  }

  kept.utf8_lossy().words().list().join(" ")
}

test "each kind of example is left out" {
  example = each(
    "<!-- x\n\nx -->",
    "<nowiki>x</nowiki>",
    "<NoWiki>x</NOWIKI >",
    "<nowiki />",
    "<pre class=\"a\">\nx\n</pre>",
    "<syntaxhighlight lang=\"text\">x</syntaxhighlight>",
    "<source>x</source>",
    "<math>x</math>",
    "<includeonly>x</includeonly>",
    "<code>x <code>x</code> x</code>",
    "<code><nowiki></code> x</nowiki> x</code>",
    "<nowiki><!--</nowiki>",
    "<!-- <nowiki> -->",
    "`x`",
    "``x ` x``",
    "\n```wiki\nx\n\n<!--\n```\n",
    "\r\n````\r\n```\r\nx\r\n````\r\n",
    "\n x\n\tx\n",
    "\n x <!--\nx -->\n",
    "\n \{\{Box\n | x\n }}\n",
    "\{\{#ask: x \{\{x}}\n|x}}",
    "\{\{ #Show: x }}",
    "\{\{#compound_query: x;?x\n | \{\{x}} x }}",
    "\{\{#ask: \{\{\{\{\{x}}} x}} \{\{\{\{x}}}} x}}",
    "<code>x <code/> x</code>",
    "\n```x```\n",
    "\{\{<!-- x -->\n#ask: x}}",
    "\{\{#ask: \{\{\{x|\{\{\{x}}}}}} x}}",
    "\{\{#ask: \{\{x|\{x}}} \{\{x|\{x}}} x}}",
  )
  expect prose_of("a {example} b".replace("\n b", "\nb")) == "a b"
}

expect prose_of("a \{\{#tag:pre|x}} b") == "a b"
expect prose_of("a <syntaxhighlight title=\"<Host>\">x</syntaxhighlight> b") == "a b"
expect prose_of("1. ```\nx\n   ```\na\n2. ```\nx\n   ```\nb") == "1. a 2. b"

test "what only resembles an example is prose" {
  page =
    each("<precise> a", "a < code > b", "a ` b\nc ` d", "a </pre> b", "a --> b", "<code", "\{\{a}}")
  expect prose_of(page) == page.replace("\n", " ")
}

expect prose_of("\{\{#tag:ref|a}} \{\{#tag:preview|b}}") == "\{\{#tag:ref|a}} \{\{#tag:preview|b}}"
expect prose_of("The <source isn't <b>here</b>") == "The <source isn't <b>here</b>"
expect prose_of("Type ```\na") == "Type ``` a"
expect prose_of("```\n* ```\nx\n```\na") == "a"

test "a template's arguments and a table's cells may be indented" {
  expect prose_of("\{\{Box\n | a\n }}\n | x") == "\{\{Box | a }}"
  expect prose_of("\{|\n | a\n |}\n | x") == "\{| | a |}"
}

test "a template inside another doesn't end it, even if it opens on an indented line" {
  expect prose_of("\{\{Box\n  \{\{Inner\n  | a\n  }}\n <!-- x --> | b\n}}")
    == "\{\{Box | a }} | b }}"
}

test "a table may follow colons, hold another, and be left open" {
  expect prose_of(": \{|\n \{|\n |}\n | a") == ": \{| |} | a"
}

expect prose_of("\{|\n | \{\{a\n |}}\n | b\n|}") == "\{| | \{\{a |}} | b |}"

test "an indented example of a template is code, whatever braces came before it" {
  before = each(
    "\{\{Note|on two\n lines}}",
    "\{\{\{|a}}}",
    "A template opens with \{\{.",
    "A table opens with \{|.",
    "\{\{a|`}}`}} `\{\{`",
  )
  expect not prose_of("{before}\n \{\{Box\n | x\n }}").has('x')
}

test "what's never closed hides the rest, and is noted" {
  opener = each("<!--", "<nowiki>", "<code>", "<pre lang=a>", "```", "\{\{")
  page = "a\n{opener}\n#ask: x"
  expect prose_of(page) == "a"
  expect find(page).unclosed == Unclosed { at: 2, opener }
}

test "every byte of any page gets one kind" (page: List<u8>) {
  expect find(page).kinds.size == page.size
}

table Wrapper | open: Str  | close: Str {
  comment     | "<!--"     | "-->"
  nowiki      | "<nowiki>" | "</nowiki>"
  pre         | "<pre>"    | "</pre>"
  fence       | "\n````\n" | "\n````\n"
}

test "no example asserts anything, or hides what's around it" (
  wrapper: Wrapper,
  choices: List<u8>,
) {
  example = "[[P::v]]" + jumble(choices)
  if example.contains(wrapper.close.trim()) { return }  // That would be the example's end.
  page = page_of("[[Q::before]] {wrapper.open}{example}{wrapper.close}[[Q::after]]")
  expect page.annotations.map(annotation => annotation.value) == ["before", "after"]
  expect page.warnings.is_empty()
}

const attribute_pieces: List<Text> = ["a", " ", "<", "<Host", "</pre", "<!--", "=", "\n", "`", "|"]
const list_pieces: List<Text> = ["*", "#", ":", "- ", "+ ", "> ", "1. ", "12) ", "* "]

// The ends of a code block, written in one of the ways that a wiki allows.
type Spelling = attribute | tag_function | list_item | every_line

fn Spelling.ends(self, name: Str, choices: [u8]) -> (Text, Text) {
  attribute = jumble(choices, attribute_pieces)
  lead = jumble(choices, list_pieces)
  match self {
    :attribute => {
      quote = each("\"", "'")
      ("<{name} lang=a title={quote}{attribute}{quote}>", "</{name}>")
    }
    :tag_function => ("\{\{{each("#tag:", " #Tag: ")}{name}{each("|", "\n|")}", "|lang=a}}")
    :list_item => ("\n{lead}```{name}\n", "\n  ```\n")
    :every_line => ("\n{lead}```\n{lead}", "\n{lead}```\n")
  }
}

test "however its block is written, an example asserts nothing and hides nothing else" (
  spelling: Spelling,
  choices: List<u8>,
) {
  name = each("pre", "nowiki", "code", "source", "SyntaxHighlight", "math")
  (open, close) = spelling.ends(name, choices)
  block = "{open}[[P::example]]{close}"
  page = "[[Q::before]] {block}[[Q::between]] {block}[[Q::after]]"
  expect values_of(page) == ["before", "between", "after"] and warnings_of(page) == []
}

expect warnings_of("Run <code>cp\n<math> here</code>.")
  == ["2 the rest of the page is ignored, since <math> is never closed"]

test "a placeholder is text in code, wherever that is" {
  command = "cp {each("<source>", "<SOURCE >")} <dest>"
  shown = each(
    "\n\t{command}\n",
    "<code>{command} <source/></code>",
    "\{\{Box\n | {command}\n}}",
    "<includeonly>\n {command}\n</includeonly>",
    "\{\{#ask: a |intro=<code>{command}</code>}}",
  )
  page = "{shown}[[Q::v]] {each("", "<source>[[P::example]]</source>")}"
  expect values_of(page) == ["v"] and warnings_of(page) == []
}

test "a source tag in prose, or with attributes, is no placeholder" {
  tag = each("<source>", " <source lang=a>", "<code><source a></code>", "<code></code><source>")
  expect values_of("{tag}\n[[P::example]]") == [] and warnings_of("{tag}\n").size == 1
}

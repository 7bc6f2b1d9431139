import unicode

fn page_of(text: Str) -> Page { parse("A", "A.wiki", text) }

fn annotations_of(text: Str) -> List<Text> {
  page_of(text).annotations
    .map(it => "{it.source.place.line} {it.property}={it.value} | {it.source.sentence.value}")
}

fn warnings_of(text: Str) -> List<Text> {
  page_of(text).warnings.map(warning => "{warning.place.line} {warning.message}")
}

test "each mark has its line and its sentence" {
  text = "Intro. It runs <!-- a\nb --> on\n[[runs_on::Atlas<!-- c -->|it]] as [[User::<code>www</code>]]. End."
  sentence = "It runs on [[runs_on::Atlas|it]] as [[User::<code>www</code>]]."
  expect annotations_of(text)
    == ["3 Property:Runs on=Atlas | {sentence}", "3 Property:User=www | {sentence}"]
}

expect annotations_of("Write [[<nowiki/>P::v]] or [[<code>P</code>::v]].") == []

test "the ways to write a redirect" {
  text = each(
    "#REDIRECT [[B]]",
    "\u{feff}\n#redirect:[[b|c]]\n[[Category:C]]",
    "<!-- c -->\n#Redirect [[B]]",
    " #REDIRECT [[B]]",
    " \n\t<!-- c -->\n#REDIRECT [[B]]",
  )
  expect page_of(text).redirect?.target == "B"
}

test "what isn't a redirect" {
  text = each(
    "See\n#REDIRECT [[B]]",
    "<!-- #REDIRECT [[B]] -->",
    "See\n #REDIRECT [[B]]",
    "`#REDIRECT` [[B]]",
    "#REDIRECT to [[B]]",
  )
  expect page_of(text).redirect is none
}

test "however #REDIRECT is mistyped, it counts or gets one warning on its line" {
  (above, is_first) = each(
    ("", true),
    ("\n <!-- a\nb -->\r\n", true),
    ("__NOTOC__\n", false),
    ("See [[C]].\n\n", false),
    (" ls\n", false),
  )
  lead = if is_first { each("", " ", "\t ", "<!-- a --> ", " <!-- a -->") } else { "" }
  open = each(" [[", ": [[", "[[", " [", " ", " to [[", " [[<")
  close = each("]]", "|b]] `c`", "]", "")
  page = "{above}{lead}#REDIRECT{open}B{close}{each("", "\nSee [[C]].")}"
  if is_first and open.ends_with("[[") and not open.contains("to") and close.contains("]]") {
    expect page_of(page).redirect?.target == "B" and warnings_of(page) == []
  } else {
    expect page_of(page).redirect is none
    expect page_of(page).warnings.map(warning => warning.place.line) == [above.count("\n") + 1]
  }
}

test "each later line of prose that starts with #REDIRECT gets a warning, and no other does" {
  page = "{each("", " ")}#REDIRECT\n[[B]]\n#REDIRECT [[C]] #REDIRECT\n<!-- a --> #REDIRECT\n"
    + "#Redirect [[C]]\n #REDIRECT\nA #REDIRECT\n<!--\n#REDIRECT -->\n[[SMW::off]]\n#REDIRECT\n[[SMW::on]]"
  expect page_of(page).redirect?.target == "B"
  expect page_of(page).warnings.map(warning => warning.place.line) == [3, 4]
}

expect values_of(" #REDIRECT [[B]] [[P::example]]\n[[Q::v]]") == ["v"]

test "an indent changes nothing about the redirect that a page starts with" (choices: List<u8>) {
  page = "{each("#REDIRECT", "#redirect", "#REDIRECT [[", "#Redirect [[B]]")}{jumble(choices)}"
  expect page_of(each(" ", "\t", " \t ") + page).redirect == page_of(page).redirect
}

test "what can't be used gets a warning" {
  expect warnings_of("#REDIRECT [[a<b]]\n[[::x]] [[ ::x]]\n[[P::v\n\n<!--") == [
    "1 the redirect is ignored, since \"a<b\" can't be a page's name",
    "2 a mark is ignored, since \" \" can't be a property's name",
    "3 a mark is ignored, since it isn't closed before the next link or the paragraph's end",
    "5 the rest of the page is ignored, since <!-- is never closed",
  ]
}

const pieces: List<Text> = [
  "[[",
  "]]",
  "::",
  "|",
  "[[P::v]]",
  "é",
  ". ",
  "\n",
  " ",
  "* ",
  "<!--",
  "-->",
  "<nowiki>",
  "</nowiki>",
  "<code>",
  "</code>",
  "<pre>",
  "</pre>",
  "`",
  "```",
  "\{\{",
  "}}",
  "\{\{#ask:",
  "#REDIRECT",
  "\r",
]

fn jumble(choices: [u8], from: [Text] = pieces) -> Text {
  choices.map(choice => from[Int(choice) % from.size]).join("")
}

test "in any jumble of markup, a mark's sentence holds a whole mark" (choices: List<u8>) {
  for annotation in page_of(jumble(choices)).annotations {
    sentence = annotation.source.sentence.value
    expect sentence.contains("[[") and sentence.contains("::") and sentence.contains("]]")
  }
}

table Wrapper | open: Str  | close: Str {
  comment     | "<!--"     | "-->"
  nowiki      | "<nowiki>" | "</nowiki>"
  pre         | "<pre>"    | "</pre>"
  fence       | "\n````\n" | "\n````\n"
}

test "no example asserts anything, or hides what's around it" (
  wrapper: Wrapper,
  choices: List<u8>,
) {
  example = "[[P::v]]" + jumble(choices)
  if example.contains(wrapper.close.trim()) { return }  // That would be the example's end.
  page = page_of("[[Q::before]] {wrapper.open}{example}{wrapper.close}[[Q::after]]")
  expect page.annotations.map(annotation => annotation.value) == ["before", "after"]
  expect page.warnings.is_empty()
}

const attribute_pieces: List<Text> = ["a", " ", "<", "<Host", "</pre", "<!--", "=", "\n", "`", "|"]
const list_pieces: List<Text> = ["*", "#", ":", "- ", "+ ", "> ", "1. ", "12) ", "* "]

// The ends of a code block, written in one of the ways that a wiki allows.
type Spelling = attribute | tag_function | list_item | every_line

fn Spelling.ends(self, name: Str, choices: [u8]) -> (Text, Text) {
  attribute = jumble(choices, attribute_pieces)
  lead = jumble(choices, list_pieces)
  match self {
    :attribute => {
      quote = each("\"", "'")
      ("<{name} lang=a title={quote}{attribute}{quote}>", "</{name}>")
    }
    :tag_function => ("\{\{{each("#tag:", " #Tag: ")}{name}{each("|", "\n|")}", "|lang=a}}")
    :list_item => ("\n{lead}```{name}\n", "\n  ```\n")
    :every_line => ("\n{lead}```\n{lead}", "\n{lead}```\n")
  }
}

test "however its block is written, an example asserts nothing and hides nothing else" (
  spelling: Spelling,
  choices: List<u8>,
) {
  name = each("pre", "nowiki", "code", "source", "SyntaxHighlight", "math")
  (open, close) = spelling.ends(name, choices)
  block = "{open}[[P::example]]{close}"
  page = "[[Q::before]] {block}[[Q::between]] {block}[[Q::after]]"
  expect values_of(page) == ["before", "between", "after"] and warnings_of(page) == []
}

fn values_of(text: Str) -> List<Text> {
  page_of(text).annotations.map(annotation => copy annotation.value)
}

expect values_of("It`s on [[P::new]]. <!-- It was `x` [[P::old]]. -->") == ["new"]

// What the wiki itself hides, whatever backticks are around.
table Markup  | opener: Str    | rest: Str  | closer: Str {
  comment     | "<!--"         | ""         | "-->"
  nowiki      | "<nowiki"      | ">"        | "</nowiki>"
  pre         | "<pre"         | " lang=a>" | "</pre>"
  code        | "<code"        | ">"        | "</code>"
  includeonly | "<includeonly" | ">"        | "</includeonly>"
  query       | "\{\{"         | "#ask: "   | " }}"
}

test "a stray backtick changes nothing, whatever the example after it holds" (
  markup: Markup,
  choices: List<u8>,
) {
  stray = each("It`s", "Press ` and", "``Quote''", "It`s <!-- a --> <b>")
  inside = each("`", "``") + jumble(choices) + " [[P::example]]"
  if inside.contains(markup.opener) { return }  // That can't be told from showing the first.
  page = "[[Q::before]] {markup.opener}{markup.rest}{inside}{markup.closer} [[Q::after]]"
  if values_of(page) != ["before", "after"] { return }  // The jumble ended the example.
  expect values_of("{stray} {page}") == ["before", "after"]
}

test "an opener that's shown between backticks hides nothing" {
  markup = each(Markup.all)
  opener = "{markup.opener}{markup.rest}"
  (shown, later) = each(
    ("`{opener}`", "`{markup.closer}`"),
    ("`{opener}`", "{markup.closer}"),
    ("`cp {opener} b`", ""),
    ("`cp {opener} b`", "{opener}[[P::example]]{markup.closer}"),
    ("`cp {opener} b{markup.closer} [[P::example]]`", "{markup.closer}"),
  )
  expect values_of("Write {shown}. [[Q::v]] {later}") == ["v"]
}

test "a mark that's taken for code by accident gets a warning" {
  page = each(
    "\{\{Box|\n  host = [[P::v]]|\n}}",
    "\{\{Box | host =\n  [[P::v]]\n}}",
    "\{|\n ! [[P::v]]\n|}",
    "\nIt`s on [[P::v]], and that`s all.",
    "\n``Moodle'' is on [[P::v]], the ``big'' one.",
  )
  expect page_of(page).warnings.map(warning => warning.place.line) == [2]
}

expect warnings_of("Don`t write `[[P::example]]`.").size == 1

table Phrase | text: Str {
  word       | "word"
  newline    | "\nand"
  mark       | "[[Q::real]]"
  example    | "`[[P::example]]`"
  path       | "`/etc`"
  apostrophe | "it`s"
  quote      | "`this'"
  tex_quote  | "``this''"
}

test "backticks that are meant as punctuation never change the facts silently" (
  phrases: List<Phrase>,
) {
  page = phrases.map(phrase => "{phrase.text}").join(" ")
  meant = List<Text>.filled(phrases.count(phrase => phrase is :mark), "real")
  expect values_of(page) == meant or warnings_of(page) != []
  if not phrases.any(phrase => phrase is :apostrophe | :quote | :tex_quote) {
    expect values_of(page) == meant and warnings_of(page) == []
  }
}

// Each letter that has another case, also with its accents as characters of their own.
fn cased_letters() -> List<Text> {
  var found = Set<Text>()
  for code in unicode.case_pairs() {
    if Char.of(u32(code)) is some(char) and unicode.is_letter(char) {
      found.extend(["{char}", unicode.nfd("{char}")])
    }
  }

  found.keys()
}

test "a backtick touches a word in any alphabet that has capitals, as it does in English" {
  line = each("@`[[P::v]]`", "`[[P::v]]`@")
  for letter in cased_letters() {
    expect (letter, warnings_of(line.replace("@", letter)))
      == (letter, warnings_of(line.replace("@", "a")))
  }
}

test "other scripts and punctuation may touch a backtick" {
  char = each("中", "か", "か\u{3099}", "한", "ที่", "א", "ع", "«", "—", "\u{a0}", "Ⓐ")
  expect warnings_of("a{char}`ls`{char}a [[P::v]]") == []
}

expect values_of("[[URL::<code><nowiki>http://x</nowiki></code>]]") == ["http://x"]
expect values_of("[[Host::<code>atlas<!-- was zeus --></code>]]") == ["atlas"]

expect values_of("[[Host::<source inline>atlas</source>]] <source inline>[[P::v]]</source>")
  == ["atlas"]

expect values_of("[[Address::[2001:db8::1]]]") == ["[2001:db8::1]"]

type Layer = code | comment | brackets

test "a value is what a reader sees, under any layers of markup" (layers: List<Layer>) {
  (core, seen) = each(("v", "v"), ("<nowiki><!--v]]</nowiki>", "<!--v]]"), ("v<nowiki/>", "v"))
  var written: Text = core, value: Text = seen
  for layer in layers {
    match layer {
      :code => written = "<code>{written}</code>"
      :comment => written = "<!-- ] -->{written}"
      :brackets => {
        written = "a[{written}]"
        value = "a[{value}]"
      }
    }
  }

  expect values_of("[[P::{written}]]{each("", "]", " [[File:a|[[Q::w]]]]")}")[0] == value
}

expect warnings_of("Run <code>cp\n<math> here</code>.")
  == ["2 the rest of the page is ignored, since <math> is never closed"]

test "a placeholder is text in code, wherever that is" {
  command = "cp {each("<source>", "<SOURCE >")} <dest>"
  shown = each(
    "\n\t{command}\n",
    "<code>{command} <source/></code>",
    "\{\{Box\n | {command}\n}}",
    "<includeonly>\n {command}\n</includeonly>",
    "\{\{#ask: a |intro=<code>{command}</code>}}",
  )
  page = "{shown}[[Q::v]] {each("", "<source>[[P::example]]</source>")}"
  expect values_of(page) == ["v"] and warnings_of(page) == []
}

test "a source tag in prose, or with attributes, is no placeholder" {
  tag = each("<source>", " <source lang=a>", "<code><source a></code>", "<code></code><source>")
  expect values_of("{tag}\n[[P::example]]") == [] and warnings_of("{tag}\n").size == 1
}

expect values_of("[[P::<code>cp <source> <dest></code>]]") == ["cp <source> <dest>"]

const cell_pieces: List<Text> = [
  "[[P::v]]",
  "[[P::<code>v</code>]]",
  "[[Page]]",
  "std::map",
  "[[Page|std::map]]",
  "[[:std::map]]",
  "[[<nowiki/>P::v]]",
  "<!-- [[P::v]] -->",
  "<code>[[P::v]]</code>",
  " `[[P::v]]` ",
  "\{\{#ask: [[P::v]]}}",
  "</td><td>",
  "[[SMW::off]]",
  "[[SMW::on]]",
]

const indent_warning = "a mark is ignored, since its line is indented, which makes it code"

test "an indented line of HTML gets one warning, just if its indent loses a fact" (
  choices: List<u8>,
) {
  tag = each("<table>", "<tr>", "<TD class=\"a\">", "<th>", "<div>", "<p>", "<li\tid=a>")
  line = tag + jumble(choices, cell_pieces)
  page = each(" {line}", "\t {line}\r\n")
  expected: List<Text> = if values_of(line).is_empty() { [] } else { ["1 {indent_warning}"] }
  expect values_of(page) == [] and warnings_of(page) == expected
}

test "any other indented line is an example, and gets no warning" {
  start = each("</td>", "<thead>", "<param>", "<link>", "<b>", "a <td>", "td>", "<nowiki/><td>")
  expect warnings_of(" {start}[[P::v]]") == []
}

expect warnings_of("\{|\n <td>[[P::v]] [[P::w]]\n|}") == ["2 {indent_warning}"]
expect warnings_of(" <td>[[P::two\n lines]]</td>") == ["1 {indent_warning}"]

test "however a call that sets facts is spelled, it gets a warning on its first line" {
  (written, name) = each(("#set", "#set"), ("#SET", "#set"), ("#Subobject", "#subobject"))
  page = "a\n\{\{{each("", " ", "\n", "\n  ", "<!-- a -->\n")}{written}:\n|P=v}}"
  expect warnings_of(page) == ["2 {name} is ignored, since only marks in sentences are read"]
}

expect warnings_of("\{\{#setting: a}} \{\{set: a}} \{#set: a} #set: a") == []

test "a switch may have spaces, and be in any case" {
  (off, on) = each(("[[ SMW :: off ]]", "[[SMW:: on]]"), ("[[smw::OFF]]", "[[Smw::On]]"))
  page = "{on}[[Q::before]] {off}[[P::example]]{off}{on} [[Q::after]]"
  expect values_of(page) == ["before", "after"] and warnings_of(page) == []
}

expect values_of("[[SMW::offline]] [[SMW::only]] [[Power::off]]") == ["offline", "only", "off"]

test "what's switched off is still part of its sentence, and has sentences of its own" {
  sentence = "It's on [[P::new]], not [[SMW::off]][[P::old]][[SMW::on]] now."
  expect annotations_of("[[SMW::off]] One. Two.\n\n[[SMW::on]]\n\n{sentence} End.")
    == ["5 Property:P=new | {sentence}"]
}

// What comes before a fence on its line.
table Lead | text: Str      | opens_fence: Bool {
  nothing  | ""             | true
  list     | "* "           | true
  sentence | "Run: "        | false
  touching | "Run:"         | false
  code     | "Run `ls` as " | false
  comment  | "<!-- a -->"   | false
  cell     | "| "           | false
}

data Fenced { lead: Lead, is_long: Bool, has_mark: Bool, is_switched_off: Bool }

type Passage = fact | wrapped_fact | link | fenced(Fenced)

fn Passage.text(self) -> Text {
  match self {
    :fact => "It has [[Q::real]].\n"
    :wrapped_fact => "It has [[Long\nname::real]].\n"
    :link => "See [[Page]] on std::map.\n"
    :fenced(block) => {
      fence = if block.is_long { "````" } else { "```" }
      inside = if block.has_mark { "[[P::example]]" } else { "ls" }
      text = "{block.lead.text}{fence}sh\n{inside}\n{fence}\n"
      if block.is_switched_off { "[[SMW::off]]\n{text}[[SMW::on]]\n" } else { text }
    }
  }
}

test "wherever fences are typed, they never change the facts silently" (passages: List<Passage>) {
  page = passages.map(passage => passage.text()).join("")
  meant = List<Text>.filled(passages.count(passage => passage is :fact | :wrapped_fact), "real")
  expect values_of(page) == meant or warnings_of(page) != []
  if not passages.any(passage => passage is :fenced(block) and not block.lead.opens_fence) {
    expect values_of(page) == meant and warnings_of(page) == []
  }
}

const fence_warning = "marks below may be misread, since a fence only opens at the start of a line"

test "a line of stray fences gets one warning, if any mark is further on" {
  stray = each("Run: ```", "Run: ```` or ```sh", "```a`b", "\{\{Box|```}}")
  mark = each(" [[P::v]]", "\n<!-- [[P::v]] -->", "\n [[P::v", "\n```\n[[Long\nname::v]]\n```")
  expect warnings_of("a\n{stray}{mark}") == ["2 {fence_warning}"]
}

test "a stray fence gets no warning if no mark is further on" {
  rest = each("", "[[Page]] std::map", "[[Page|std::map]]", "[[SMW::off]] [[SMW::on]]")
  expect warnings_of("[[P::v]] Run: ```\n{rest}") == []
}

test "backticks that are paired, too few or in an example are no stray fence" {
  line = each(
    "Type ```ls``` now.",
    "Type `` now.",
    "Type ` ``` ` now.",
    "Type <nowiki>```</nowiki> <!-- ``` -->",
    " Run: ```",
    "````\nRun: ```\n````",
    "[[SMW::off]] Run: ``` [[SMW::on]]",
  )
  expect warnings_of("{line}\n[[P::v]]") == []
}

test "a stray fence that's switched off gets a warning if its closer hides a switch" {
  block = "[[SMW::off]]\nRun: ```\nls\n```\n[[SMW::on]]\n"
  expect warnings_of("{block}[[P::v]]\n{block}") == ["2 {fence_warning}"]
}

// What may stand above a sentence, and is no part of it.
table Above  | text: Str {
  sentence   | "Это сервис. "
  long_word  | "It is in the Hauptstraße. "
  paragraph  | "Intro\n\n"
  list_item  | "* Item\n"
  template   | "\{\{Stub}}\n"
  templates  | "\{\{Stub|a \{\{b}} c}} \{\{Old}} <!-- d -->\r\n"
  arguments  | "\{\{Box|a\n|b=c}}\n"
  code_line  | " # ls\n"
  code_block | "<source lang=inline>ls</source> "
}

// What may be inside a sentence.
table Clause  | text: Str {
  wrap        | "\nreally"
  initial     | " as O. Rao says"
  umlaut      | " as Ö. Yilmaz says"
  accent      | " as O\u{308}. Yilmaz says"
  greek       | " as Γ. Παππάς says"
  shortened   | " в 2020 гг. он"
  code        | " <code>a. B</code>"
  source      | " <source inline>a. B</source>"
  highlighted | " <syntaxhighlight lang=\"sh\" inline>a\n\nb</syntaxhighlight>"
  template    | " \{\{Em|now}}"
  led_line    | "\n\{\{Em|now}} really"
}

test "a mark is quoted with its whole sentence, and nothing else" (
  above: Above,
  before: List<Clause>,
  after: List<Clause>,
) {
  start = each("", "\{\{Warning}} ", "\{\{Note|\{\{a}}}}\{\{b}}")
  sentence = "{start}It is not{before.map(clause => "{clause.text}").join("")} on [[P::v]]"
    + "{after.map(clause => "{clause.text}").join("")} today."
  page = page_of("{above.text}{sentence} Ещё одно.")
  expect page.annotations.map(annotation => annotation.source.sentence.value)
    == [sentence.words().list().join(" ")]
}

test "no initial or small letter cuts a quote short, in any alphabet that has capitals" {
  for letter in cased_letters() {
    var sentences: List<Text> = ["Not {letter}. Rao's [[P::v]]."]
    if unicode.lower(letter) == letter { sentences.push("Not etc. {letter} [[P::v]].") }
    for sentence in sentences {
      expect annotations_of("Ask a{letter}. {sentence}") == ["1 Property:P=v | {sentence}"]
    }
  }
}

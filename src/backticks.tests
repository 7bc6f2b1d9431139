import ./page_helpers { cased_letters, jumble, values_of, warnings_of }

expect values_of("It`s on [[P::new]]. <!-- It was `x` [[P::old]]. -->") == ["new"]

// What the wiki itself hides, whatever backticks are around.
table Markup  | opener: Str    | rest: Str  | closer: Str {
  comment     | "<!--"         | ""         | "-->"
  nowiki      | "<nowiki"      | ">"        | "</nowiki>"
  pre         | "<pre"         | " lang=a>" | "</pre>"
  code        | "<code"        | ">"        | "</code>"
  includeonly | "<includeonly" | ">"        | "</includeonly>"
  query       | "\{\{"         | "#ask: "   | " }}"
}

test "a stray backtick changes nothing, whatever the example after it holds" (
  markup: Markup,
  choices: List<u8>,
) {
  stray = each("It`s", "Press ` and", "``Quote''", "It`s <!-- a --> <b>")
  inside = each("`", "``") + jumble(choices) + " [[P::example]]"
  if inside.contains(markup.opener) { return }  // That can't be told from showing the first.
  page = "[[Q::before]] {markup.opener}{markup.rest}{inside}{markup.closer} [[Q::after]]"
  if values_of(page) != ["before", "after"] { return }  // The jumble ended the example.
  expect values_of("{stray} {page}") == ["before", "after"]
}

test "an opener that's shown between backticks hides nothing" {
  markup = each(Markup.all)
  opener = "{markup.opener}{markup.rest}"
  (shown, later) = each(
    ("`{opener}`", "`{markup.closer}`"),
    ("`{opener}`", "{markup.closer}"),
    ("`cp {opener} b`", ""),
    ("`cp {opener} b`", "{opener}[[P::example]]{markup.closer}"),
    ("`cp {opener} b{markup.closer} [[P::example]]`", "{markup.closer}"),
  )
  expect values_of("Write {shown}. [[Q::v]] {later}") == ["v"]
}

expect warnings_of("Don`t write `[[P::example]]`.").size == 1

table Phrase | text: Str {
  word       | "word"
  newline    | "\nand"
  mark       | "[[Q::real]]"
  example    | "`[[P::example]]`"
  path       | "`/etc`"
  apostrophe | "it`s"
  quote      | "`this'"
  tex_quote  | "``this''"
}

test "backticks that are meant as punctuation never change the facts silently" (
  phrases: List<Phrase>,
) {
  page = phrases.map(phrase => "{phrase.text}").join(" ")
  meant = List<Text>.filled(phrases.count(phrase => phrase is :mark), "real")
  expect values_of(page) == meant or warnings_of(page) != []
  if not phrases.any(phrase => phrase is :apostrophe | :quote | :tex_quote) {
    expect values_of(page) == meant and warnings_of(page) == []
  }
}

test "a backtick touches a word in any alphabet that has capitals, as it does in English" {
  line = each("@`[[P::v]]`", "`[[P::v]]`@")
  for letter in cased_letters() {
    expect (letter, warnings_of(line.replace("@", letter)))
      == (letter, warnings_of(line.replace("@", "a")))
  }
}

test "other scripts and punctuation may touch a backtick" {
  char = each("中", "か", "か\u{3099}", "한", "ที่", "א", "ع", "«", "—", "\u{a0}", "Ⓐ")
  expect warnings_of("a{char}`ls`{char}a [[P::v]]") == []
}

// What the tests of reading a page share.
import unicode
import ./pages { Page }

pub fn page_of(text: Str) -> Page { pages.parse("A", "A.wiki", text) }

pub fn values_of(text: Str) -> List<Text> {
  page_of(text).annotations.map(annotation => copy annotation.value)
}

pub fn annotations_of(text: Str) -> List<Text> {
  page_of(text).annotations
    .map(it => "{it.source.place.line} {it.property}={it.value} | {it.source.sentence.value}")
}

pub fn warnings_of(text: Str) -> List<Text> {
  page_of(text).warnings.map(warning => "{warning.place.line} {warning.message}")
}

const pieces: List<Text> = [
  "[[",
  "]]",
  "::",
  "|",
  "[[P::v]]",
  "é",
  ". ",
  "\n",
  " ",
  "* ",
  "<!--",
  "-->",
  "<nowiki>",
  "</nowiki>",
  "<code>",
  "</code>",
  "<pre>",
  "</pre>",
  "`",
  "```",
  "\{\{",
  "}}",
  "\{\{#ask:",
  "#REDIRECT",
  "\r",
]

pub fn jumble(choices: [u8], from: [Text] = pieces) -> Text {
  choices.map(choice => from[Int(choice) % from.size]).join("")
}

// Each letter that has another case, also with its accents as characters of their own.
pub fn cased_letters() -> List<Text> {
  var found = Set<Text>()
  for code in unicode.case_pairs() {
    if Char.of(u32(code)) is some(char) and unicode.is_letter(char) {
      found.extend(["{char}", unicode.nfd("{char}")])
    }
  }

  found.keys()
}

import ./links
import ./page_helpers { annotations_of, cased_letters, page_of }
import ./prose

fn split(page: Str) -> List<Text> {
  kinds = prose.find(page).kinds
  ends = boundaries(page, kinds, links.find(page, kinds).spans)
  parts: List<Text> = List.filled_by(ends.size - 1, i => "{page[ends[i]..ends[i + 1]].trim()}")
  parts.filter(part => not part.is_empty())
}

expect split("One. Two!\nThree (\"so?\") Four") == ["One.", "Two!", "Three (\"so?\")", "Four"]
expect split("One\nline on.\n\ntwo\r\n\r\nthree") == ["One\nline on.", "two", "three"]
expect split("== A ==\nList:\n* b\n* c\nd") == ["== A ==", "List:", "* b", "* c", "d"]
expect split("a\n code\nb<pre>c</pre>d") == ["a", "code", "b", "<pre>c</pre>", "d"]
expect split("One.<!-- c -->Two.") == ["One.", "<!-- c -->Two."]
expect split(" # code\nIt is not\non it.") == ["# code", "It is not\non it."]

test "what doesn't end a sentence" {
  page = each(
    "Ask Dr. Rao, e.g. Monday.",
    "It was never, before Jan. 2027, on [[Runs on::Atlas]].",
    "J. Smith of the U.S. Office owns it.",
    "It's at 10.0.0.1 etc. and up.",
    "In [[Located in::Bldg 4. East\n* wing]] now.",
    "Run <code>a. B</code> <!-- So. --> Now.",
  )
  expect split(page) == [page]
}

test "no initial ends a sentence, and nor does a word that's cut short before a number" {
  word = each("Jan", "Sept", "Fig", "ver", "Ext", "Tel")
  for letter in u8('A')..='Z' {
    first = "Ask {Char(letter)}. Rao about {word}. {letter}."
    expect split("{first} Then go.") == [first, "Then go."]
  }
}

test "a source tag is part of its sentence just if it has the attribute inline" {
  name = each("source", "SyntaxHighlight")
  for attributes in ["inline", "INLINE=1 lang=a", "a='b c'inline", "a = b\ninline = \"\" "] {
    expect split("Not <{name} {attributes}>a</{name}> on it.").size == 1
  }

  for attributes in ["", "lang=inline", "a = inline", "a=\"b inline c\"", "inlined no-inline"] {
    expect split("Not <{name} {attributes}>a</{name}> on it.").size == 3
  }
}

expect split("Not <pre inline>a</pre> on it.").size == 3

test "a line that starts with a template runs on just if it closes it and goes on in words" {
  for line in ["\{\{A}} 不", "\{\{A}} `ls`", "\{\{A|\{\{\{b}}}}} 2", "\{\{#ask: a}} is"] {
    expect split("Not\n{line}\non it.").size == 1
  }

  for line in ["\{\{A}}", "\{\{A}}.", "\{\{A|b", "\{\{A|`}}` b}}", "\{\{#ask: a}}", "\{| a"] {
    expect split("Not\n{line}\non it.").size == 3
  }
}

// What may stand above a sentence, and is no part of it.
table Above  | text: Str {
  sentence   | "Это сервис. "
  long_word  | "It is in the Hauptstraße. "
  paragraph  | "Intro\n\n"
  list_item  | "* Item\n"
  template   | "\{\{Stub}}\n"
  templates  | "\{\{Stub|a \{\{b}} c}} \{\{Old}} <!-- d -->\r\n"
  arguments  | "\{\{Box|a\n|b=c}}\n"
  code_line  | " # ls\n"
  code_block | "<source lang=inline>ls</source> "
}

// What may be inside a sentence.
table Clause  | text: Str {
  wrap        | "\nreally"
  initial     | " as O. Rao says"
  umlaut      | " as Ö. Yilmaz says"
  accent      | " as O\u{308}. Yilmaz says"
  greek       | " as Γ. Παππάς says"
  shortened   | " в 2020 гг. он"
  code        | " <code>a. B</code>"
  source      | " <source inline>a. B</source>"
  highlighted | " <syntaxhighlight lang=\"sh\" inline>a\n\nb</syntaxhighlight>"
  template    | " \{\{Em|now}}"
  led_line    | "\n\{\{Em|now}} really"
}

test "a mark is quoted with its whole sentence, and nothing else" (
  above: Above,
  before: List<Clause>,
  after: List<Clause>,
) {
  start = each("", "\{\{Warning}} ", "\{\{Note|\{\{a}}}}\{\{b}}")
  sentence = "{start}It is not{before.map(clause => "{clause.text}").join("")} on [[P::v]]"
    + "{after.map(clause => "{clause.text}").join("")} today."
  page = page_of("{above.text}{sentence} Ещё одно.")
  expect page.annotations.map(annotation => annotation.source.sentence.value)
    == [sentence.words().list().join(" ")]
}

test "no initial or small letter cuts a quote short, in any alphabet that has capitals" {
  for letter in cased_letters() {
    var sentences: List<Text> = ["Not {letter}. Rao's [[P::v]]."]
    if unicode.lower(letter) == letter { sentences.push("Not etc. {letter} [[P::v]].") }
    for sentence in sentences {
      expect annotations_of("Ask a{letter}. {sentence}") == ["1 Property:P=v | {sentence}"]
    }
  }
}

import ./page_helpers { annotations_of, jumble, page_of, values_of, warnings_of }

test "each mark has its line and its sentence" {
  text = "Intro. It runs <!-- a\nb --> on\n[[runs_on::Atlas<!-- c -->|it]] as [[User::<code>www</code>]]. End."
  sentence = "It runs on [[runs_on::Atlas|it]] as [[User::<code>www</code>]]."
  expect annotations_of(text)
    == ["3 Property:Runs on=Atlas | {sentence}", "3 Property:User=www | {sentence}"]
}

expect annotations_of("Write [[<nowiki/>P::v]] or [[<code>P</code>::v]].") == []

test "in any jumble of markup, a mark's sentence holds a whole mark" (choices: List<u8>) {
  for annotation in page_of(jumble(choices)).annotations {
    sentence = annotation.source.sentence.value
    expect sentence.contains("[[") and sentence.contains("::") and sentence.contains("]]")
  }
}

expect values_of("[[URL::<code><nowiki>http://x</nowiki></code>]]") == ["http://x"]
expect values_of("[[Host::<code>atlas<!-- was zeus --></code>]]") == ["atlas"]

expect values_of("[[Host::<source inline>atlas</source>]] <source inline>[[P::v]]</source>")
  == ["atlas"]

expect values_of("[[Address::[2001:db8::1]]]") == ["[2001:db8::1]"]
expect values_of("[[P::<code>cp <source> <dest></code>]]") == ["cp <source> <dest>"]

type Layer = code | comment | brackets

test "a value is what a reader sees, under any layers of markup" (layers: List<Layer>) {
  (core, seen) = each(("v", "v"), ("<nowiki><!--v]]</nowiki>", "<!--v]]"), ("v<nowiki/>", "v"))
  var written: Text = core, value: Text = seen
  for layer in layers {
    match layer {
      :code => written = "<code>{written}</code>"
      :comment => written = "<!-- ] -->{written}"
      :brackets => {
        written = "a[{written}]"
        value = "a[{value}]"
      }
    }
  }

  expect values_of("[[P::{written}]]{each("", "]", " [[File:a|[[Q::w]]]]")}")[0] == value
}

test "what can't be used gets a warning" {
  expect warnings_of("#REDIRECT [[a<b]]\n[[::x]] [[ ::x]]\n[[P::v\n\n<!--") == [
    "1 the redirect is ignored, since \"a<b\" can't be a page's name",
    "2 a mark is ignored, since \" \" can't be a property's name",
    "3 a mark is ignored, since it isn't closed before the next link or the paragraph's end",
    "5 the rest of the page is ignored, since <!-- is never closed",
  ]
}

test "a mark that's taken for code by accident gets a warning" {
  page = each(
    "\{\{Box|\n  host = [[P::v]]|\n}}",
    "\{\{Box | host =\n  [[P::v]]\n}}",
    "\{|\n ! [[P::v]]\n|}",
    "\nIt`s on [[P::v]], and that`s all.",
    "\n``Moodle'' is on [[P::v]], the ``big'' one.",
  )
  expect page_of(page).warnings.map(warning => warning.place.line) == [2]
}

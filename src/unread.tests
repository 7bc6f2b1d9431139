import ./page_helpers { jumble, values_of, warnings_of }

const cell_pieces: List<Text> = [
  "[[P::v]]",
  "[[P::<code>v</code>]]",
  "[[Page]]",
  "std::map",
  "[[Page|std::map]]",
  "[[:std::map]]",
  "[[<nowiki/>P::v]]",
  "<!-- [[P::v]] -->",
  "<code>[[P::v]]</code>",
  " `[[P::v]]` ",
  "\{\{#ask: [[P::v]]}}",
  "</td><td>",
  "[[SMW::off]]",
  "[[SMW::on]]",
]

const indent_warning = "a mark is ignored, since its line is indented, which makes it code"

test "an indented line of HTML gets one warning, just if its indent loses a fact" (
  choices: List<u8>,
) {
  tag = each("<table>", "<tr>", "<TD class=\"a\">", "<th>", "<div>", "<p>", "<li\tid=a>")
  line = tag + jumble(choices, cell_pieces)
  page = each(" {line}", "\t {line}\r\n")
  expected: List<Text> = if values_of(line).is_empty() { [] } else { ["1 {indent_warning}"] }
  expect values_of(page) == [] and warnings_of(page) == expected
}

test "any other indented line is an example, and gets no warning" {
  start = each("</td>", "<thead>", "<param>", "<link>", "<b>", "a <td>", "td>", "<nowiki/><td>")
  expect warnings_of(" {start}[[P::v]]") == []
}

expect warnings_of("\{|\n <td>[[P::v]] [[P::w]]\n|}") == ["2 {indent_warning}"]
expect warnings_of(" <td>[[P::two\n lines]]</td>") == ["1 {indent_warning}"]

test "however a call that sets facts is spelled, it gets a warning on its first line" {
  (written, name) = each(("#set", "#set"), ("#SET", "#set"), ("#Subobject", "#subobject"))
  page = "a\n\{\{{each("", " ", "\n", "\n  ", "<!-- a -->\n")}{written}:\n|P=v}}"
  expect warnings_of(page) == ["2 {name} is ignored, since only marks in sentences are read"]
}

expect warnings_of("\{\{#setting: a}} \{\{set: a}} \{#set: a} #set: a") == []

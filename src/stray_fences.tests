import ./page_helpers { values_of, warnings_of }

// What comes before a fence on its line.
table Lead | text: Str      | opens_fence: Bool {
  nothing  | ""             | true
  list     | "* "           | true
  sentence | "Run: "        | false
  touching | "Run:"         | false
  code     | "Run `ls` as " | false
  comment  | "<!-- a -->"   | false
  cell     | "| "           | false
}

data Fenced { lead: Lead, is_long: Bool, has_mark: Bool, is_switched_off: Bool }

type Passage = fact | wrapped_fact | link | fenced(Fenced)

fn Passage.text(self) -> Text {
  match self {
    :fact => "It has [[Q::real]].\n"
    :wrapped_fact => "It has [[Long\nname::real]].\n"
    :link => "See [[Page]] on std::map.\n"
    :fenced(block) => {
      fence = if block.is_long { "````" } else { "```" }
      inside = if block.has_mark { "[[P::example]]" } else { "ls" }
      text = "{block.lead.text}{fence}sh\n{inside}\n{fence}\n"
      if block.is_switched_off { "[[SMW::off]]\n{text}[[SMW::on]]\n" } else { text }
    }
  }
}

test "wherever fences are typed, they never change the facts silently" (passages: List<Passage>) {
  page = passages.map(passage => passage.text()).join("")
  meant = List<Text>.filled(passages.count(passage => passage is :fact | :wrapped_fact), "real")
  expect values_of(page) == meant or warnings_of(page) != []
  if not passages.any(passage => passage is :fenced(block) and not block.lead.opens_fence) {
    expect values_of(page) == meant and warnings_of(page) == []
  }
}

const fence_warning = "marks below may be misread, since a fence only opens at the start of a line"

test "a line of stray fences gets one warning, if any mark is further on" {
  stray = each("Run: ```", "Run: ```` or ```sh", "```a`b", "\{\{Box|```}}")
  mark = each(" [[P::v]]", "\n<!-- [[P::v]] -->", "\n [[P::v", "\n```\n[[Long\nname::v]]\n```")
  expect warnings_of("a\n{stray}{mark}") == ["2 {fence_warning}"]
}

test "a stray fence gets no warning if no mark is further on" {
  rest = each("", "[[Page]] std::map", "[[Page|std::map]]", "[[SMW::off]] [[SMW::on]]")
  expect warnings_of("[[P::v]] Run: ```\n{rest}") == []
}

test "backticks that are paired, too few or in an example are no stray fence" {
  line = each(
    "Type ```ls``` now.",
    "Type `` now.",
    "Type ` ``` ` now.",
    "Type <nowiki>```</nowiki> <!-- ``` -->",
    " Run: ```",
    "````\nRun: ```\n````",
    "[[SMW::off]] Run: ``` [[SMW::on]]",
  )
  expect warnings_of("{line}\n[[P::v]]") == []
}

test "a stray fence that's switched off gets a warning if its closer hides a switch" {
  block = "[[SMW::off]]\nRun: ```\nls\n```\n[[SMW::on]]\n"
  expect warnings_of("{block}[[P::v]]\n{block}") == ["2 {fence_warning}"]
}

// Matches braces, and finds the calls that hide what's in them.
part of prose

// The conditions of these look like marks, but they ask and don't tell.
const queries: List<Text> = ["#ask:", "#show:", "#concept:", "#compound_query:"]

// The size of each run of opening braces that's still open. A template takes two braces, and a
// parameter three, so `}}}}}}` may close either three things or two.
type Braces { runs: List<Int> = [] }

fn Braces.step(edit self, text: [u8], at: Size) -> Step? {
  claim if result is some(step) {
    at + 2 <= step.end <= text.size and (step.change > 0 or appears_at(text, "}}", at))
  }

  if text[at..].starts_with("\{\{") {
    end = text.skip(at, "\{")
    @runs.push(end - at)
    return Step { change: 1, end }
  }

  if not text[at..].starts_with("}}") { return none }
  run = try @runs.pop()
  size = if run >= 3 and text[at..].starts_with("}}}") { 3 } else { 2 }
  if run - size < 2 { return Step { change: -1, end: at + size } }
  @runs.push(run - size)
  Step { change: 0, end: at + size }
}

// Whether this is the start of `#tag:pre|…`, which is another way to write `<pre>…</pre>`.
fn calls_element(call: [u8]) -> Bool {
  claim if result { is_element_call(call) }

  function = "#tag:"
  if not call.starts_with_no_case_ascii(function) { return false }
  name = call[call.skip(function.size, blanks)..]
  Element.all.any(element => {
    name.starts_with_no_case_ascii(element.name)
      and name.get(name.skip(element.name.size, blanks)) == '|'
  })
}

// Where the name starts in a call whose `{{` is at `at`.
pub fn name_of_call(text: [u8], at: Size) -> Size {
  require at + 2 <= text.size
  claim result <= text.size
  claim if is_query_name(text, at + 2) { result == at + 2 }
  claim result == text.skip(at + 2, blanks) or appears_at(text, "<!--", text.skip(at + 2, blanks))

  var name = text.skip(at + 2, blanks)
  while comment_at(text, name) is some(comment) { name = text.skip(comment.end, blanks) }
  name
}

// A query, or a `#tag` block that stands for one of the elements.
fn hiding_call_at(text: [u8], at: Size, is_indented: Bool) -> Region? {
  claim if result is some(region) { fits(region, text, at) and opens_hiding_call(text, at) }
  claim every inside: Size {
    if is_in_query(text, at, inside) { result is some(region) and inside < region.end }
  }

  if not text[at..].starts_with("\{\{") { return none }
  name = name_of_call(text, at)
  is_query = queries.any(query => text[name..].starts_with_no_case_ascii(query))
  if not is_query and not calls_element(text[name..]) { return none }

  var braces = Braces { runs: [2] }
  nested(text, :hiding_call, at, at + 2, is_indented, inner => braces.step(text, inner))
}

// Finds what the wiki may take for a fact, though it isn't read here, so that the user can be told.
import ./layout { Layout }
import ./links
import ./prose { IndentedLine, Kind }
import ./switches

// Semantic MediaWiki's functions that state facts without a sentence.
pub table Setter | prefix: Str {
  set            | "#set:"
  subobject      | "#subobject:"
}

// Where a line has what looks like a mark. It's a rough guess, which is only fit for a warning.
pub fn guess_mark(line: [u8]) -> Size? {
  open = try line.find_bytes("[[")
  if line[open..].contains("::") { open } else { none }
}

// Where the first mark is that only this line's indent hides. In a template or a table, all that
// looks like a mark counts.
fn hidden_mark(text: [u8], line: IndentedLine) -> Size? {
  written = text[line.at..line.at + line.kinds.size]
  if line.is_enclosed {
    return line.at + try guess_mark(prose.outline_of(written, line.kinds))
  }

  var kinds = copy line.kinds
  _ = switches.follow(written, edit kinds)
  found = links.find(written, kinds)
  opens = found.marks.filter(mark => not mark.is_example(kinds)).map(mark => mark.open)
  line.at + try (opens + found.unclosed).min()
}

// One mark for each indented line that has any, and may be no example.
pub fn indented_marks(text: [u8], layout: Layout) -> List<Size> {
  layout.suspect_indents.filter_map(line => hidden_mark(text, line))
}

// `kinds` covers the stretch of the text that starts at `from`.
fn calls_in(text: [u8], from: Size, kinds: [Kind]) -> List<(Size, Setter)> {
  var found = List<(Size, Setter)>(), at = from
  while text[at..from + kinds.size].find_bytes("\{\{") is some(distance) {
    at += distance
    if kinds[at - from] is :prose {
      call = text[prose.name_of_call(text, at)..]
      if Setter.all.first_where(it => call.starts_with_no_case_ascii(it.prefix)) is some(setter) {
        found.push((at, setter))
      }
    }

    at += 1
  }

  found
}

// Where a setter is called in the prose, or on an indented line that may be no example.
pub fn setter_calls(text: [u8], layout: Layout) -> List<(Size, Setter)> {
  calls_in(text, 0, layout.kinds)
    + layout.suspect_indents.flat_map(line => calls_in(text, line.at, line.kinds))
}

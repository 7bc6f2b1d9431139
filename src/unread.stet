// Finds what the wiki may take for a fact, though it isn't read here, so that the user can be told.
import ./links
import ./prose { IndentedLine }

// Where the first mark is that only this line's indent hides. In a template or a table, all that
// looks like a mark counts.
fn hidden_mark(text: [u8], line: IndentedLine) -> Size? {
  written = text[line.at..line.at + line.kinds.size]
  if line.is_enclosed {
    return line.at + try prose.find_mark(prose.outline_of(written, line.kinds))
  }

  found = links.find(written, line.kinds)
  opens = found.marks.filter(mark => not mark.is_example(line.kinds)).map(mark => mark.open)
  line.at + try (opens + found.unclosed).min()
}

// One mark for each indented line that has any, and may be no example.
pub fn indented_marks(text: [u8], layout: prose.Layout) -> List<Size> {
  layout.doubtful_lines.filter_map(line => hidden_mark(text, line))
}

// Says what each byte of a page is, once its examples, its indents and its switches are known.
import ./prose { IndentedLine, Kind, Unclosed }
import ./stray_fences
import ./switches

pub data Layout {
  kinds: List<Kind>,  // One for each byte of the page.
  unclosed: List<Unclosed>,  // A switch that's left off, and then an example that's left open.
  suspect_indents: List<IndentedLine>,  // Those that aren't switched off.
  stray_fences: List<Size>,
}

pub fn lay_out(text: [u8]) -> Layout {
  claim switches.are_followed(text, prose.find(text).kinds, result.kinds)

  var found = prose.find(text), unclosed = List<Unclosed>()
  strays = stray_fences.find(text, found.kinds)
  if switches.follow(text, edit found.kinds) is some(switch) { unclosed.push(switch) }
  if found.unclosed is some(example) { unclosed.push(example) }
  found.suspect_indents.retain(line => found.kinds[line.at] is not :off)
  Layout {
    kinds: take found.kinds,
    unclosed,
    suspect_indents: take found.suspect_indents,
    stray_fences: strays,
  }
}

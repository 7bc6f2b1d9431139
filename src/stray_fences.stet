// A fence only opens at the start of a line. If one is typed further along, what was meant to close
// it opens a fence instead, and hides the prose below.
import ./links
import ./prose { Kind }
import ./switches

// Returns the first backticks on each line of prose that could be a fence, but open none and pair
// with none. The switches mustn't have been followed yet, since what they switch off no longer
// shows whether it's prose or code.
pub fn find(text: [u8], kinds: [Kind]) -> List<Size> {
  var found = List<Size>(), at: Size = 0
  while text[at..].find_bytes("```") is some(distance) {
    at += distance
    if kinds[at] is :prose {
      found.push(at)
      at += text[at..].find_or_end('\n')
    } else {
      at += 1
    }
  }

  found
}

// Returns the strays that have a mark further on, even a hidden one. A stray that's switched off
// only matters if it may have hidden a switch, so here the switches have to have been followed.
pub fn above_marks(text: [u8], kinds: [Kind], strays: [Size]) -> List<Size> {
  if strays.is_empty() { return [] }

  written = links.find(text, List.filled(text.size, Kind.prose))
  var last_mark: Size = 0, last_hidden_switch: Size = 0
  for open in written.marks.map(mark => mark.open) + written.unclosed {
    if not switches.is_written_at(text, open) {
      last_mark = max(last_mark, open)
    } else if kinds[open] is not :delimiter {
      last_hidden_switch = max(last_hidden_switch, open)
    }
  }

  strays.filter(at => at < last_mark and (kinds[at] is :prose or at < last_hidden_switch))
}

// People also type backticks as apostrophes and quotes. A pair of those hides a mark, and one that
// pairs with an example's own backtick lets the example out.
import ./prose { Kind }

fn is_in_word(line: [u8], kinds: [Kind], at: Int) -> Bool {
  kinds.get(at) is some(:prose) and (line[at].is_letter() or line[at].is_digit())
}

// Whether a line has a pair of backticks that touches a word, or a pair and one left over.
fn is_doubtful(line: [u8], kinds: [Kind]) -> Bool {
  var has_pair = false, has_stray = false
  for at, byte in line {
    if byte != '`' { continue }
    if kinds[at] is :prose { has_stray = true }
    if kinds[at] is :delimiter {
      if is_in_word(line, kinds, at - 1) or is_in_word(line, kinds, at + 1) { return true }
      has_pair = true
    }
  }

  has_pair and has_stray
}

// Returns the start of each line that has a mark, and whose backticks may have been paired wrongly.
pub fn doubtful_lines(text: [u8], kinds: [Kind]) -> List<Size> {
  var found = List<Size>(), at: Size = 0
  for line in text.split('\n') {
    if line.has('`')
        and prose.find_mark(line) is not none
        and is_doubtful(line, kinds[at..at + line.size]) {
      found.push(at)
    }

    at += line.size + 1
  }

  found
}

// People also type backticks as apostrophes and quotes. A pair of those hides a mark, and one that
// pairs with an example's own backtick lets the example out.
import ./letters
import ./prose { Kind }
import ./unread

// Whether the prose has a letter or a digit just before or after `at`.
fn touches_word(line: [u8], kinds: [Kind], at: Size) -> Bool {
  (kinds.get(at - 1) is some(:prose)
      and (line[at - 1].is_digit() or letters.before_last(line[..at]) is not none))
    or (kinds.get(at + 1) is some(:prose)
      and (line[at + 1].is_digit() or letters.starts_with_one(line[at + 1..])))
}

// Whether a line has a pair of backticks that touches a word, or a pair and one left over.
fn may_be_mispaired(line: [u8], kinds: [Kind]) -> Bool {
  var has_pair = false, has_stray = false
  for at, byte in line {
    if byte != '`' { continue }
    if kinds[at] is :prose { has_stray = true }
    if kinds[at] is :delimiter {
      if touches_word(line, kinds, at) { return true }
      has_pair = true
    }
  }

  has_pair and has_stray
}

// Returns the start of each line that has a mark, and whose backticks may have been paired wrongly.
pub fn mispaired_lines(text: [u8], kinds: [Kind]) -> List<Size> {
  var found = List<Size>(), at: Size = 0
  for line in text.split('\n') {
    if line.has('`')
        and unread.guess_mark(line) is not none
        and may_be_mispaired(line, kinds[at..at + line.size]) {
      found.push(at)
    }

    at += line.size + 1
  }

  found
}

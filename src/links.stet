// Finds the `[[links]]` in a page's prose, and those among them that mark a fact.
import ./prose { Kind }

// A mark is `[[Property::Value]]` or `[[Property::Value|label]]`. These are offsets in the page.
pub data Mark { open: Size, separator: Size, value_end: Size, close: Size }

// `[[<nowiki/>Property::Value]]` is a common way to show a mark as an example.
pub fn Mark.is_example(self, kinds: [Kind]) -> Bool { kinds[@open..@separator].has(:delimiter) }

pub data Links {
  marks: List<Mark> = [],
  spans: List<(Size, Size)> = [],  // Where each link opens and closes, marks included.
  unclosed: List<Size> = [],       // Where a mark opens and doesn't close.
}

// A link whose end hasn't been reached yet.
data Pending { open: Size, separator: Size? = none, bar: Size? = none }

spec fn is_prose(text: [u8], kinds: [Kind], at: Int, byte: u8) -> Bool {
  0 <= at < min(text.size, kinds.size) and text[at] == byte and kinds[at] is :prose
}

// The mark's brackets and colons are really there, in order, and none is in code or a comment.
spec fn is_marked_in_prose(mark: Mark, text: [u8], kinds: [Kind]) -> Bool {
  is_prose(text, kinds, mark.open, '[')
    and is_prose(text, kinds, mark.open + 1, '[')
    and is_prose(text, kinds, mark.separator, ':')
    and is_prose(text, kinds, mark.separator + 1, ':')
    and is_prose(text, kinds, mark.close, ']')
    and is_prose(text, kinds, mark.close + 1, ']')
    and mark.open + 2 <= mark.separator
    and mark.separator + 2 <= mark.value_end <= mark.close
}

spec fn is_open_in_prose(link: Pending, text: [u8], kinds: [Kind], read_to: Int) -> Bool {
  is_prose(text, kinds, link.open, '[')
    and is_prose(text, kinds, link.open + 1, '[')
    and link.open + 2 <= read_to
    and (if link.bar is some(bar) { bar < read_to })
    and if link.separator is some(separator) {
      is_prose(text, kinds, separator, ':')
        and is_prose(text, kinds, separator + 1, ':')
        and link.open + 2 <= separator < read_to
        and if link.bar is some(bar) { separator + 2 <= bar }
    }
}

spec fn is_twice_in_prose(text: [u8], kinds: [Kind], at: Int, byte: u8) -> Bool {
  is_prose(text, kinds, at, byte) and is_prose(text, kinds, at + 1, byte)
}

// In a longer run of brackets, the last two open the link.
spec fn opens_link(text: [u8], kinds: [Kind], at: Int) -> Bool {
  is_twice_in_prose(text, kinds, at, '[') and not is_prose(text, kinds, at + 2, '[')
}

// Whether a link's brackets, a code block or a blank line is here.
spec fn interrupts(text: [u8], kinds: [Kind], at: Int) -> Bool {
  opens_link(text, kinds, at)
    or is_twice_in_prose(text, kinds, at, ']')
    or kinds.get(at) is some(:block)
    or (is_prose(text, kinds, at, '\n')
      and (text.get(at + 1) == '\n' or (text.get(at + 1) == '\r' and text.get(at + 2) == '\n')))
}

// Whether the prose has `[[Name::` here.
spec fn starts_mark(text: [u8], kinds: [Kind], open: Int, separator: Int) -> Bool {
  opens_link(text, kinds, open)
    and open + 2 <= separator
    and is_twice_in_prose(text, kinds, separator, ':')
    and text[open + 2] != ':'
    and every at in open + 2..separator {
      not interrupts(text, kinds, at)
        and not is_prose(text, kinds, at, '|')
        and not is_twice_in_prose(text, kinds, at, ':')
    }
}

// Whether the prose has this whole mark in one paragraph, with no other link inside it.
spec fn is_well_formed(mark: Mark, text: [u8], kinds: [Kind]) -> Bool {
  starts_mark(text, kinds, mark.open, mark.separator)
    and mark.separator + 2 <= mark.value_end <= mark.close
    and is_twice_in_prose(text, kinds, mark.close, ']')
    and (mark.value_end == mark.close or is_prose(text, kinds, mark.value_end, '|'))
    and (every at in mark.separator..mark.value_end { not is_prose(text, kinds, at, '|') })
    and (every at in mark.separator..mark.close { not interrupts(text, kinds, at) })
}

spec fn Links.accounts_for(self, open: Int) -> Bool {
  @unclosed.has(open) or any mark in @marks { mark.open == open }
}

// How far a mark has been read, once the text before `at` has been.
spec fn is_reading(pending: [Pending], open: Int, separator: Int, value_end: Int, at: Int) -> Bool {
  pending.last() is some(link)
    and link.open == open
    and open + 2 <= at
    and (if separator < at { link.separator == separator } else { link.separator is none })
    and (if value_end < at { link.bar == value_end } else { link.bar is none })
}

// Whether the prose has this byte twice here.
fn is_pair(text: [u8], kinds: [Kind], at: Size, byte: u8) -> Bool {
  at + 1 < text.size
    and text[at] == byte
    and text[at + 1] == byte
    and kinds[at] is :prose
    and kinds[at + 1] is :prose
}

// Whether a blank line follows the line break at `at`, or a code block is there.
fn ends_paragraph(text: [u8], kinds: [Kind], at: Size) -> Bool {
  kinds[at] is :block
    or (kinds[at] is :prose
      and (text[at..].starts_with("\n\n") or text[at..].starts_with("\n\r\n")))
}

fn Links.abandon(edit self, pending: [Pending]) {
  claim @marks == old @marks
  claim every open in old @unclosed { @unclosed.has(open) }
  claim every link in pending { link.separator is none or @unclosed.has(link.open) }

  for link in pending {
    if link.separator is not none { @unclosed.push(link.open) }
  }
}

// A link may run over several lines, and may be in another's label, as in a picture's caption. One
// that opens before the label breaks the outer link, as it does in MediaWiki.
pub fn find(text: [u8], kinds: [Kind]) -> Links {
  require kinds.size == text.size
  claim every mark in result.marks { is_marked_in_prose(mark, text, kinds) }

  // Every mark that's written properly is found, whatever is around it.
  claim every mark: Mark {
    if is_well_formed(mark, text, kinds) { result.marks.has(mark) }
  }

  // However it goes on, whatever starts like a mark is either found or noted as unclosed.
  claim every open: Size {
    every separator: Size {
      if starts_mark(text, kinds, open, separator) { result.accounts_for(open) }
    }
  }

  var links = Links {}, pending = List<Pending>(), at: Size = 0
  while at < text.size {
    invariant every link in pending { is_open_in_prose(link, text, kinds, at) }
    invariant every mark: Mark {
      if is_well_formed(mark, text, kinds) and mark.open < at {
        if mark.close < at {
          links.marks.has(mark)
        } else {
          is_reading(pending, mark.open, mark.separator, mark.value_end, at)
        }
      }
    }

    invariant every open: Size {
      every separator: Size {
        if starts_mark(text, kinds, open, separator) and open < at {
          if separator < at {
            links.accounts_for(open)
              or any link in pending { link.open == open and link.separator is not none }
          } else {
            is_reading(pending, open, separator, separator, at)
          }
        }
      }
    }

    if is_pair(text, kinds, at, '[') and not is_pair(text, kinds, at + 1, '[') {
      if pending.last() is some(outer) and outer.bar is none {
        links.abandon(pending.split_off(pending.size - 1))
      }

      pending.push(Pending { open: at })
      at += 2
    } else if is_pair(text, kinds, at, ']') and pending.pop() is some(link) {
      links.spans.push((link.open, at))
      if link.separator is some(separator) {
        links.marks.push(Mark {
          open: link.open,
          separator,
          value_end: link.bar else at,
          close: at,
        })
      }

      at += 2
    } else {
      if ends_paragraph(text, kinds, at) { links.abandon(pending.split_off(0)) }
      if pending.size > 0 { pending[pending.size - 1].note(text, kinds, at) }
      at += 1
    }
  }

  links.abandon(pending)
  links
}

// Only the first `::` separates, so a value can be an IPv6 address. One in a label separates
// nothing, and nor does one in `[[:a link that starts with a colon]]`.
fn Pending.note(edit self, text: [u8], kinds: [Kind], at: Size) {
  if @bar is not none or kinds[at] is not :prose { return }
  if text[at] == '|' {
    @bar = at
  } else if @separator is none and is_pair(text, kinds, at, ':') and text[@open + 2] != ':' {
    @separator = at
  }
}

// Semantic MediaWiki reads no marks from `[[SMW::off]]` to `[[SMW::on]]`. A switch only counts in
// the prose, so they're followed once the examples are known.
import ./prose { Kind, Unclosed }

data Switch { is_on: Bool, end: Size }

// Where a word ends, if it comes next after any spaces.
fn after_word(text: [u8], at: Size, word: [u8]) -> Size? {
  from = text.skip(at, " ")
  if text[from..].starts_with_no_case_ascii(word) { from + word.size } else { none }
}

fn switch_at(text: [u8], at: Size) -> Switch? {
  claim if result is not none { appears_at(text, "[[", at) }
  claim if appears_at(text, "[[SMW::off]]", at) {
    result is some(switch) and not switch.is_on and switch.end == at + 12
  }

  claim if appears_at(text, "[[SMW::on]]", at) {
    result is some(switch) and switch.is_on and switch.end == at + 11
  }

  if not text[at..].starts_with("[[") { return none }
  name_end = try after_word(text, at + 2, "SMW")
  state = try after_word(text, name_end, "::")
  on_end = after_word(text, state, "on")
  state_end = try (on_end else after_word(text, state, "off"))
  Switch { is_on: on_end is not none, end: try after_word(text, state_end, "]]") }
}

pub fn is_written_at(text: [u8], at: Size) -> Bool { switch_at(text, at) is not none }

spec fn switch_in_prose(text: [u8], kinds: [Kind], at: Int) -> Switch? {
  if 0 <= at < min(text.size, kinds.size) and kinds[at] is :prose {
    switch_at(text, at)
  } else {
    none
  }
}

// Whether the last switch that starts before `end` turns the marks off.
spec fn is_off(text: [u8], kinds: [Kind], end: Int) -> Bool {
  any open in 0..end {
    switch_in_prose(text, kinds, open) is some(switch)
      and not switch.is_on
      and every later in open + 1..end { switch_in_prose(text, kinds, later) is none }
  }
}

spec fn is_in_switch(text: [u8], kinds: [Kind], at: Int) -> Bool {
  any open in 0..=at {
    switch_in_prose(text, kinds, open) is some(switch) and at < switch.end
  }
}

spec fn stays_prose(text: [u8], kinds: [Kind], at: Int) -> Bool {
  kinds.get(at) is some(:prose)
    and not is_in_switch(text, kinds, at)
    and not is_off(text, kinds, at + 1)
}

// The prose is what it was, less the switches and what they switch off.
pub spec fn are_followed(text: [u8], before: [Kind], after: [Kind]) -> Bool {
  after.size == before.size
    and every at, kind in after { (kind is :prose) == stays_prose(text, before, at) }
}

// Takes the switches, and all that they switch off, out of the prose. Returns the one that's left
// off.
pub fn follow(text: [u8], edit kinds: [Kind]) -> Unclosed? {
  require kinds.size == text.size
  claim are_followed(text, old kinds, kinds)
  claim (result is not none) == is_off(text, old kinds, text.size)

  var off: Unclosed? = none, switch_end: Size = 0
  for at in 0..text.size {
    // What's done is right, and the rest is untouched.
    invariant every done in 0..at {
      (kinds[done] is :prose) == stays_prose(text, old kinds, done)
    } and every later in at..kinds.size { kinds[later] == (old kinds)[later] }

    invariant (off is not none) == is_off(text, old kinds, at)
    invariant every open in 0..at {
      if switch_in_prose(text, old kinds, open) is some(switch) { switch.end <= switch_end }
    }

    invariant switch_end == 0 or any open in 0..at {
      switch_in_prose(text, old kinds, open) is some(switch) and switch.end == switch_end
    }

    if text[at] == '[' and kinds[at] is :prose and switch_at(text, at) is some(switch) {
      switch_end = max(switch_end, switch.end)
      if switch.is_on {
        off = none
      } else if off is none {
        off = Unclosed { at, opener: text[at..switch.end].utf8_lossy() }
      }
    }

    // The two variables now say all that matters of this byte.
    prove (at < switch_end) == is_in_switch(text, old kinds, at)
      and (off is not none) == is_off(text, old kinds, at + 1)

    if at < switch_end {
      kinds[at] = :delimiter
    } else if off is not none and kinds[at] is not :comment {
      kinds[at] = :off
    }
  }

  off
}

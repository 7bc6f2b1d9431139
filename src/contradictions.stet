// Finds the pages that have several values for a property that allows only one, or whose values
// should be nested and aren't.
part nesting, proofs/nesting

import ./inference { Fact, Term, Triple, has_no_repeats, has_triple }

// A subject and a property.
pub type Slot = (Term, Term)

pub fn slot_of(fact: Fact) -> Slot { (fact.triple.subject, fact.triple.property) }

spec fn disagree(a: Fact, b: Fact, single_valued: Set<Term>) -> Bool {
  a.triple.subject == b.triple.subject
    and a.triple.property == b.triple.property
    and single_valued.has(a.triple.property)
    and a.triple.value != b.triple.value
}

// The positions of the facts that are at fault in each slot, in rising order.
pub type Disputes = Map<Slot, List<Size>>

pub spec fn has_every_side(found: Disputes, facts: [Fact], single_valued: Set<Term>) -> Bool {
  every at, fact in facts {
    every other in facts {
      if disagree(fact, other, single_valued) {
        found.get(slot_of(fact)) is some(sides) and sides.has(at)
      }
    }
  }
}

pub spec fn has_every_misplaced(found: Disputes, facts: [Fact], nested: Set<Term>) -> Bool {
  every at, fact in facts {
    if is_misplaced(facts, fact.triple, nested) {
      found.get(slot_of(fact)) is some(sides) and sides.has(at)
    }
  }
}

pub spec fn has_only_sides(
  found: Disputes,
  facts: [Fact],
  single_valued: Set<Term>,
  nested: Set<Term>,
) -> Bool {
  every slot, sides in found {
    not sides.is_empty() and every at in sides {
      at < facts.size
        and slot_of(facts[at]) == slot
        and (is_misplaced(facts, facts[at].triple, nested)
          or any other in facts { disagree(facts[at], other, single_valued) })
    }
  }
}

// A report counts the sides, so no value may be there twice.
pub spec fn has_each_value_once(found: Disputes, facts: [Fact]) -> Bool {
  every _, sides in found {
    every later, at in sides {
      at < facts.size and every earlier in sides[..later] {
        earlier < at and facts[earlier].triple.value != facts[at].triple.value
      }
    }
  }
}

pub fn find(facts: [Fact], single_valued: Set<Term>, nested: Set<Term>) -> Disputes {
  claim has_every_side(result, facts, single_valued)
  claim if are_closed(facts, nested) {
    has_every_misplaced(result, facts, nested)
      and has_only_sides(result, facts, single_valued, nested)
  }

  claim if has_no_repeats(facts) { has_each_value_once(result, facts) }

  disputed = disputed_slots(facts, single_valued)
  misplaced = misplaced_facts(facts, nested)
  var found = Map<Slot, List<Size>>()
  for at, fact in facts {
    invariant every slot, sides in found {
      not sides.is_empty() and every side in sides {
        side < at
          and slot_of(facts[side]) == slot
          and (disputed.has(slot) or misplaced.has(facts[side].triple))
      }
    }

    invariant every done in 0..at {
      if disputed.has(slot_of(facts[done])) or misplaced.has(facts[done].triple) {
        found.get(slot_of(facts[done])) is some(sides) and sides.has(done)
      }
    }

    invariant if has_no_repeats(facts) { has_each_value_once(found, facts) }

    if disputed.has(slot_of(fact)) or misplaced.has(fact.triple) {
      found.get_or_insert(slot_of(fact), []).push(at)
    }
  }

  found
}

fn disputed_slots(facts: [Fact], single_valued: Set<Term>) -> Set<Slot> {
  claim every fact in facts {
    result.has(slot_of(fact)) == any other in facts { disagree(fact, other, single_valued) }
  }

  var first_values = Map<Slot, Term>(), disputed = Set<Slot>()
  for done, fact in facts {
    invariant every slot, value in first_values {
      single_valued.has(slot.1)
        and any seen in facts { slot_of(seen) == slot and seen.triple.value == value }
    }

    invariant every slot in disputed {
      first_values.get(slot) is some(value)
        and any seen in facts { slot_of(seen) == slot and seen.triple.value != value }
    }

    invariant every seen in facts[..done] {
      if single_valued.has(seen.triple.property) {
        disputed.has(slot_of(seen)) or first_values.get(slot_of(seen)) == seen.triple.value
      }
    }

    if not single_valued.has(fact.triple.property) { continue }
    slot = slot_of(fact)
    if first_values.get_or_insert(slot, fact.triple.value) != fact.triple.value {
      disputed.add(slot)
    }
  }

  disputed
}

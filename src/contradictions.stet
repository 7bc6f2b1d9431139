// Finds the pages that have several values for a property that allows only one.
import ./inference { Fact, Term }

// A subject and a property.
pub type Slot = (Term, Term)

pub fn slot_of(fact: Fact) -> Slot { (fact.triple.subject, fact.triple.property) }

spec fn disagree(a: Fact, b: Fact, single_valued: Set<Term>) -> Bool {
  a.triple.subject == b.triple.subject
    and a.triple.property == b.triple.property
    and single_valued.has(a.triple.property)
    and a.triple.value != b.triple.value
}

// Returns the positions of all the facts in each slot whose facts disagree.
pub fn find(facts: [Fact], single_valued: Set<Term>) -> Map<Slot, List<Size>> {
  // Both sides of every disagreement are there.
  claim every at, fact in facts {
    every other in facts {
      if disagree(fact, other, single_valued) {
        result.get(slot_of(fact)) is some(sides) and sides.has(at)
      }
    }
  }

  // Nothing else is.
  claim every slot, sides in result {
    every at in sides {
      at < facts.size
        and slot_of(facts[at]) == slot
        and any other in facts { disagree(facts[at], other, single_valued) }
    }
  }

  disputed = disputed_slots(facts, single_valued)
  var found = Map<Slot, List<Size>>()
  for at, fact in facts {
    if disputed.has(slot_of(fact)) { found.get_or_insert(slot_of(fact), []).push(at) }
  }

  found
}

fn disputed_slots(facts: [Fact], single_valued: Set<Term>) -> Set<Slot> {
  claim every fact in facts {
    result.has(slot_of(fact)) == any other in facts { disagree(fact, other, single_valued) }
  }

  var first_values = Map<Slot, Term>(), disputed = Set<Slot>()
  for done, fact in facts {
    invariant every slot, value in first_values {
      single_valued.has(slot.1)
        and any seen in facts { slot_of(seen) == slot and seen.triple.value == value }
    }

    invariant every slot in disputed {
      first_values.get(slot) is some(value)
        and any seen in facts { slot_of(seen) == slot and seen.triple.value != value }
    }

    invariant every seen in facts[..done] {
      if single_valued.has(seen.triple.property) {
        disputed.has(slot_of(seen)) or first_values.get(slot_of(seen)) == seen.triple.value
      }
    }

    if not single_valued.has(fact.triple.property) { continue }
    slot = slot_of(fact)
    if first_values.get_or_insert(slot, fact.triple.value) != fact.triple.value {
      disputed.add(slot)
    }
  }

  disputed
}

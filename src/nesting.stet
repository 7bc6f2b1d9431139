// Finds the values of nested properties that don't lie one inside another. B is inside C when B has
// C as a value.
part of contradictions

// The values that each page is directly inside, other than itself.
fn links_in(facts: [Fact], nested: Set<Term>) -> Map<Slot, List<Term>> {
  claim are_links_in(result, facts, nested)

  var links = Map<Slot, List<Term>>()
  for done, fact in facts {
    invariant are_links_in(links, facts[..done], nested)

    Triple { subject, property, value } = fact.triple
    if nested.has(property) and fact.reason is not :transitive(_, _) and subject != value {
      links.get_or_insert(slot_of(fact), []).push(value)
    }
  }

  links
}

// The facts whose value has another of their page's values inside it. The page has every value on
// the way between those two, so it's enough to look one link out from each. Comparing all pairs
// would take cubic time.
fn outer_facts(facts: [Fact], nested: Set<Term>) -> Set<Triple> {
  claim if are_closed(facts, nested) {
    every fact in facts {
      if nested.has(fact.triple.property) {
        result.has(fact.triple) == not is_nearest(facts, fact.triple)
      }
    }
  }

  links = links_in(facts, nested)
  var outer = Set<Triple>()
  for fact in facts {
    values = links.get((fact.triple.value, fact.triple.property)) else continue
    spec before = outer
    for added, value in values {
      invariant every triple in outer { not is_nearest(facts, triple) }
      invariant every triple in before { outer.has(triple) }
      invariant every earlier in values[..added] {
        outer.has(Triple { ..fact.triple, value: earlier })
      }

      outer.add(Triple { ..fact.triple, value })
    }
  }

  prove every other in facts {
    every at, inner in facts {
      if are_closed(facts, nested)
          and nested.has(inner.triple.property)
          and inner.triple.subject != inner.triple.value
          and slot_of(inner) == (other.triple.value, other.triple.property) {
        outer.has(Triple { ..inner.triple, subject: other.triple.subject })
      }
    }
  } by {
    one_link_out_is_enough(outer, facts, nested, other.triple.subject, at)
  }

  outer
}

// The facts that put a page inside itself, and the nearest values of each other page that has
// several.
fn misplaced_facts(facts: [Fact], nested: Set<Term>) -> Set<Triple> {
  claim if are_closed(facts, nested) {
    every fact in facts {
      result.has(fact.triple) == is_misplaced(facts, fact.triple, nested)
    }
  }

  if nested.is_empty() { return Set() }  // This saves going through the facts.
  outer = outer_facts(facts, nested)
  nearest = facts.filter(fact => nested.has(fact.triple.property) and not outer.has(fact.triple))
  disputed = disputed_slots(nearest, nested)

  var misplaced = Set<Triple>()
  for done, fact in facts {
    invariant every triple: Triple {
      misplaced.has(triple)
        == (nested.has(triple.property)
          and triple.subject == triple.value
          and has_triple(facts[..done], triple))
    }

    if nested.has(fact.triple.property) and fact.triple.subject == fact.triple.value {
      misplaced.add(fact.triple)
    }
  }

  spec loops = misplaced
  for done, fact in nearest {
    invariant every triple: Triple {
      misplaced.has(triple)
        == (loops.has(triple)
          or (has_triple(nearest[..done], triple)
            and disputed.has((triple.subject, triple.property))
            and not loops.has(Triple { ..triple, value: triple.subject })))
    }

    inside_itself = Triple { ..fact.triple, value: fact.triple.subject }
    if disputed.has(slot_of(fact)) and not misplaced.has(inside_itself) {
      misplaced.add(fact.triple)
    }
  }

  misplaced
}

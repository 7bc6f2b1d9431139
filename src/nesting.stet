// Finds the values of nested properties that don't lie one inside another. B is inside C when B has
// C as a value.
part of contradictions

// The values that each page is directly inside, other than itself.
fn links_in(facts: [Fact], nested: Set<Term>) -> Map<Slot, List<Term>> {
  var links = Map<Slot, List<Term>>()
  for fact in facts {
    Triple { subject, property, value } = fact.triple
    if nested.has(property) and fact.reason is not :chain(_, _) and subject != value {
      links.get_or_insert(slot_of(fact), []).push(value)
    }
  }

  links
}

// The facts whose value has another of their page's values inside it. The page has every value on
// the way between those two, so it's enough to look one link out from each. Comparing all pairs
// would take cubic time.
fn outer_facts(facts: [Fact], nested: Set<Term>) -> Set<Triple> {
  links = links_in(facts, nested)
  var outer = Set<Triple>()
  for fact in facts {
    for value in links.get((fact.triple.value, fact.triple.property)) else [] {
      outer.add(Triple { ..fact.triple, value })
    }
  }

  outer
}

// The facts that put a page inside itself, and the nearest values of each other page that has
// several.
fn misplaced_facts(facts: [Fact], nested: Set<Term>) -> Set<Triple> {
  if nested.is_empty() { return Set() }  // This saves going through the facts.
  outer = outer_facts(facts, nested)
  nearest = facts.filter(fact => nested.has(fact.triple.property) and not outer.has(fact.triple))
  disputed = disputed_slots(nearest, nested)

  var misplaced = Set<Triple>()
  for fact in facts {
    if nested.has(fact.triple.property) and fact.triple.subject == fact.triple.value {
      misplaced.add(fact.triple)
    }
  }

  for fact in nearest {
    inside_itself = Triple { ..fact.triple, value: fact.triple.subject }
    if disputed.has(slot_of(fact)) and not misplaced.has(inside_itself) {
      misplaced.add(fact.triple)
    }
  }

  misplaced
}

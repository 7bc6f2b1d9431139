// What the claims on nested properties mean, and why reporting only nearest values misses no fault.
part of contradictions

spec fn is_inside(facts: [Fact], property: Term, inner: Term, outer: Term) -> Bool {
  has_triple(facts, Triple { subject: inner, property, value: outer })
}

spec fn are_rivals(a: Triple, b: Triple) -> Bool {
  a.subject == b.subject and a.property == b.property and a.value != b.value
}

// Whether none of the page's other values is inside this one.
spec fn is_nearest(facts: [Fact], triple: Triple) -> Bool {
  every other in facts {
    if are_rivals(triple, other.triple) {
      not is_inside(facts, triple.property, other.triple.value, triple.value)
    }
  }
}

// Whether a fact is one to report.
spec fn is_misplaced(facts: [Fact], triple: Triple, nested: Set<Term>) -> Bool {
  nested.has(triple.property)
    and if is_inside(facts, triple.property, triple.subject, triple.subject) {
      triple.value == triple.subject
    } else {
      is_nearest(facts, triple) and any other in facts {
        are_rivals(triple, other.triple) and is_nearest(facts, other.triple)
      }
    }
}

// Whether some page is inside itself, or has two values with neither inside the other.
pub spec fn has_bad_nesting(facts: [Fact], property: Term) -> Bool {
  any fact in facts {
    fact.triple.property == property
      and (fact.triple.subject == fact.triple.value or any other in facts {
        are_rivals(fact.triple, other.triple)
          and not is_inside(facts, property, fact.triple.value, other.triple.value)
          and not is_inside(facts, property, other.triple.value, fact.triple.value)
      })
  }
}

// Whether just those nested properties have a contradiction that are badly nested somewhere.
pub spec fn has_just_bad_nestings(found: Disputes, facts: [Fact], nested: Set<Term>) -> Bool {
  every property in nested {
    (any slot, _ in found { slot.1 == property }) == has_bad_nesting(facts, property)
  }
}

// Whether the nested properties have all that transitivity gives, each from two earlier facts.
pub spec fn are_closed(facts: [Fact], nested: Set<Term>) -> Bool {
  (every first in facts {
    every second in facts {
      if nested.has(first.triple.property)
          and second.triple.property == first.triple.property
          and second.triple.subject == first.triple.value {
        has_triple(facts, Triple { ..first.triple, value: second.triple.value })
      }
    }
  })
    and every at, fact in facts {
      if nested.has(fact.triple.property) and fact.reason is :transitive(first, second) {
        first < at
          and second < at
          and facts[first].triple == Triple { ..fact.triple, value: facts[second].triple.subject }
          and facts[second].triple == Triple { ..fact.triple, subject: facts[first].triple.value }
      }
    }
}

pub proof fn derived_facts_are_closed(
  facts: [Fact],
  stated: [Triple],
  rules: inference.Rules,
  nested: Set<Term>,
) {
  require inference.is_grounded(facts, stated, rules), inference.is_complete(facts, rules)
  require every property in nested { rules.transitive.has(property) }
  claim are_closed(facts, nested)
}

spec fn is_link(fact: Fact, nested: Set<Term>) -> Bool {
  nested.has(fact.triple.property)
    and fact.reason is not :transitive(_, _)
    and fact.triple.subject != fact.triple.value
}

spec fn are_links_in(links: Map<Slot, List<Term>>, facts: [Fact], nested: Set<Term>) -> Bool {
  (every slot, values in links {
    every value in values { value != slot.0 and is_inside(facts, slot.1, slot.0, value) }
  })
    and every fact in facts {
      if is_link(fact, nested) {
        links.get(slot_of(fact)) is some(values) and values.has(fact.triple.value)
      }
    }
}

// Whether `outer` has what's one link out from each of these facts.
spec fn has_one_link_out(
  outer: Set<Triple>,
  done: [Fact],
  facts: [Fact],
  nested: Set<Term>,
) -> Bool {
  every fact in done {
    every link in facts {
      if is_link(link, nested) and slot_of(link) == (fact.triple.value, fact.triple.property) {
        outer.has(Triple { ..fact.triple, value: link.triple.value })
      }
    }
  }
}

// If one of a page's values is inside another, then some link leads to that other from a third.
proof fn one_link_out_is_enough(
  outer: Set<Triple>,
  facts: [Fact],
  nested: Set<Term>,
  page: Term,
  at: Int,
) {
  require are_closed(facts, nested), has_one_link_out(outer, facts, facts, nested)
  require 0 <= at < facts.size, nested.has(facts[at].triple.property)
  require facts[at].triple.subject != facts[at].triple.value
  require is_inside(facts, facts[at].triple.property, page, facts[at].triple.subject)
  claim outer.has(Triple { ..facts[at].triple, subject: page })
  decreases at

  if facts[at].reason is :transitive(first, second) {
    next = if facts[first].triple.value == facts[at].triple.value { first } else { second }
    one_link_out_is_enough(outer, facts, nested, page, next)
  }
}

// Counts the facts whose value a page is inside. Where there's no ring, it falls at each step
// outward.
spec fn depth(facts: [Fact], counted: [Fact], property: Term, page: Term) -> Int {
  claim 0 <= result <= counted.size

  last = counted.last() else return 0
  depth(facts, counted[..counted.size - 1], property, page)
    + Int(is_inside(facts, property, page, last.triple.value))
}

spec fn is_ring_free(facts: [Fact], property: Term) -> Bool {
  every fact in facts {
    fact.triple.property != property or fact.triple.subject != fact.triple.value
  }
}

proof fn depth_falls(facts: [Fact], counted: [Fact], nested: Set<Term>, triple: Triple) {
  require are_closed(facts, nested), nested.has(triple.property), has_triple(facts, triple)
  require is_ring_free(facts, triple.property)
  claim depth(facts, counted, triple.property, triple.subject)
    >= depth(facts, counted, triple.property, triple.value) + Int(has_triple(counted, triple))
  decreases counted.size

  if counted.size > 0 {
    depth_falls(facts, counted[..counted.size - 1], nested, triple)
  }
}

// Each of a page's values is a nearest one, or has a nearest one inside it.
proof fn nearest_is_within(facts: [Fact], nested: Set<Term>, triple: Triple) {
  require are_closed(facts, nested), nested.has(triple.property), has_triple(facts, triple)
  require is_ring_free(facts, triple.property)
  claim any near in facts { is_nearest_within(facts, near.triple, triple) }
  decreases facts.size - depth(facts, facts, triple.property, triple.value)

  inner = facts.first_where(
    other => are_rivals(triple, other.triple)
      and is_inside(facts, triple.property, other.triple.value, triple.value)
  )
  if inner is some(other) {
    // Each step inward is to a deeper page, so this can't go on forever.
    depth_falls(facts, facts, nested, Triple { ..triple, subject: other.triple.value })
    nearest_is_within(facts, nested, other.triple)
  }
}

spec fn is_nearest_within(facts: [Fact], near: Triple, triple: Triple) -> Bool {
  near.subject == triple.subject
    and near.property == triple.property
    and is_nearest(facts, near)
    and (near.value == triple.value or is_inside(facts, triple.property, near.value, triple.value))
}

spec fn has_one_nearest(facts: [Fact], property: Term) -> Bool {
  every a in facts {
    every b in facts {
      if a.triple.property == property and are_rivals(a.triple, b.triple) {
        not is_nearest(facts, a.triple) or not is_nearest(facts, b.triple)
      }
    }
  }
}

// With one nearest value, any two others are values of that one too, so go on outward from there.
proof fn values_are_nested(facts: [Fact], nested: Set<Term>, a: Triple, b: Triple) {
  require are_closed(facts, nested), nested.has(a.property), are_rivals(a, b)
  require has_triple(facts, a), has_triple(facts, b)
  require is_ring_free(facts, a.property), has_one_nearest(facts, a.property)
  claim is_inside(facts, a.property, a.value, b.value)
    or is_inside(facts, a.property, b.value, a.value)
  decreases depth(facts, facts, a.property, a.subject)

  nearest_is_within(facts, nested, a)
  nearest_is_within(facts, nested, b)
  if facts.first_where(fact => is_nearest_within(facts, fact.triple, a)) is some(near) {
    page = near.triple.value
    if page != a.value and page != b.value {
      depth_falls(facts, facts, nested, near.triple)
      values_are_nested(facts, nested, Triple { ..a, subject: page }, Triple { ..b, subject: page })
    }
  }
}

proof fn misplaced_just_if_badly_nested(facts: [Fact], nested: Set<Term>, property: Term) {
  require are_closed(facts, nested), nested.has(property)
  claim has_bad_nesting(facts, property) == any fact in facts {
    fact.triple.property == property and is_misplaced(facts, fact.triple, nested)
  }

  if is_ring_free(facts, property) and has_one_nearest(facts, property) {
    prove every a in facts {
      every b in facts {
        if a.triple.property == property and are_rivals(a.triple, b.triple) {
          is_inside(facts, property, a.triple.value, b.triple.value)
            or is_inside(facts, property, b.triple.value, a.triple.value)
        }
      }
    } by {
      values_are_nested(facts, nested, a.triple, b.triple)
    }
  }
}

pub proof fn nearest_values_are_enough(
  found: Disputes,
  facts: [Fact],
  single_valued: Set<Term>,
  nested: Set<Term>,
) {
  require are_closed(facts, nested), every property in nested { not single_valued.has(property) }
  require has_every_misplaced(found, facts, nested)
  require has_only_sides(found, facts, single_valued, nested)
  claim has_just_bad_nestings(found, facts, nested)

  prove every property in nested {
    (any slot, _ in found { slot.1 == property }) == has_bad_nesting(facts, property)
  } by {
    misplaced_just_if_badly_nested(facts, nested, property)
  }
}

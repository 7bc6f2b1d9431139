// Why `derive` misses no chain, though it only ever adds one link to the end of a fact. Call the
// stated facts and their inverses the base. Every fact is a walk along the base, so joining two
// facts comes to the same as adding the second one's links one at a time.
part of inference

spec fn has_inverses_of(known: Set<Triple>, triple: Triple, rules: Rules) -> Bool {
  every other: Term {
    if are_inverses(rules, triple.property, other) { known.has(turned(triple, other)) }
  }
}

spec fn has_chains_of(known: Set<Triple>, triple: Triple, base: Set<Triple>, rules: Rules) -> Bool {
  every link in base {
    if do_chain(rules, triple, link) { known.has(Triple { ..triple, value: link.value }) }
  }
}

spec fn has_links_of(links: Links, facts: [Fact], rules: Rules) -> Bool {
  every at, fact in facts {
    if rules.transitive.has(fact.triple.property) {
      links.get((fact.triple.subject, fact.triple.property)) is some(positions)
        and positions.has(at)
    }
  }
}

// Whether the pages lead from the triple's subject to its value, by links of its property.
spec fn is_walk(pages: [Term], triple: Triple, base: Set<Triple>) -> Bool {
  pages.size >= 2
    and pages[0] == triple.subject
    and pages[pages.size - 1] == triple.value
    and every at in 1..pages.size {
      base.has(Triple { subject: pages[at - 1], property: triple.property, value: pages[at] })
    }
}

// The pages that a fact's reasons pass through.
spec fn walk_of(facts: [Fact], at: Int) -> [Term] {
  decreases at

  if not 0 <= at < facts.size { return [] }
  match facts[at].reason {
    :inverse(source) if source < at => walk_of(facts, source).reversed()
    :chain(first, second) if first < at and second < at =>
      joined(walk_of(facts, first), walk_of(facts, second))
    else => [facts[at].triple.subject, facts[at].triple.value]
  }
}

spec fn joined(first: [Term], second: [Term]) -> [Term] {
  if second.is_empty() { first } else { first + second[1..] }
}

spec fn is_base(base: Set<Triple>, stated: [Triple], rules: Rules) -> Bool {
  (every triple in stated { base.has(triple) })
    and every triple in base { has_inverses_of(base, triple, rules) }
}

proof fn walks_turn(pages: [Term], triple: Triple, other: Term, base: Set<Triple>, rules: Rules) {
  require is_walk(pages, triple, base), are_inverses(rules, triple.property, other)
  require every link in base { has_inverses_of(base, link, rules) }
  claim is_walk(pages.reversed(), turned(triple, other), base)

  prove every at in 1..pages.size {
    base.has(Triple { subject: pages[at], property: other, value: pages[at - 1] })
  }
}

proof fn every_fact_is_a_walk(
  facts: [Fact],
  at: Int,
  stated: [Triple],
  base: Set<Triple>,
  rules: Rules,
) {
  require 0 <= at < facts.size, is_grounded(facts, stated, rules), is_base(base, stated, rules)
  claim is_walk(walk_of(facts, at), facts[at].triple, base)
  decreases at

  match facts[at].reason {
    :stated => {}
    :inverse(source) => {
      every_fact_is_a_walk(facts, source, stated, base, rules)
      walks_turn(
        walk_of(facts, source),
        facts[source].triple,
        facts[at].triple.property,
        base,
        rules,
      )
    }
    :chain(first, second) => {
      every_fact_is_a_walk(facts, first, stated, base, rules)
      every_fact_is_a_walk(facts, second, stated, base, rules)
    }
  }
}

proof fn walk_is_followed(
  known: Set<Triple>,
  first: Triple,
  second: Triple,
  pages: [Term],
  at: Int,
  base: Set<Triple>,
  rules: Rules,
) {
  require known.has(first), do_chain(rules, first, second), is_walk(pages, second, base)
  require every triple in known { has_chains_of(known, triple, base, rules) }
  require 0 <= at < pages.size
  claim known.has(Triple { ..first, value: pages[at] })
  decreases at

  if at > 0 {
    walk_is_followed(known, first, second, pages, at - 1, base, rules)
  }
}

proof fn one_link_at_a_time_is_enough(found: Found, base: Set<Triple>) {
  require is_base(base, found.stated, found.rules)
  require every triple in found.known { has_chains_of(found.known, triple, base, found.rules) }
  claim every first in found.facts {
    every at, second in found.facts {
      if do_chain(found.rules, first.triple, second.triple) {
        found.known.has(Triple { ..first.triple, value: second.triple.value })
      }
    }
  } by {
    every_fact_is_a_walk(found.facts, at, found.stated, base, found.rules)
    spec pages = walk_of(found.facts, at)
    walk_is_followed(
      found.known,
      first.triple,
      second.triple,
      pages,
      pages.size - 1,
      base,
      found.rules,
    )
  }
}

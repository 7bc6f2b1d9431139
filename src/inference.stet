// Works out what follows from the stated facts, and keeps the reason for each new fact.
part proofs/inference

// The number that stands for a page, a property or a value.
pub type Term = Size

pub data Triple { subject: Term, property: Term, value: Term }

pub data Rules {
  inverses: Map<Term, List<Term>>,  // Each pair has to be listed under both of its properties.
  transitive: Set<Term>,
}

// The numbers are the positions of earlier facts.
pub type Reason = stated | inverse(Size) | chain(Size, Size)

pub data Fact { triple: Triple, reason: Reason }

// Whether the fact's reason is a good one, if it may only use the first `count` facts.
spec fn follows(fact: Fact, facts: [Fact], count: Int, stated: [Triple], rules: Rules) -> Bool {
  it = fact.triple
  match fact.reason {
    :stated => stated.has(it)
    :inverse(source) => source < count <= facts.size
      and facts[source].triple.subject == it.value
      and facts[source].triple.value == it.subject
      and rules.inverses.get(facts[source].triple.property) is some(inverses)
      and inverses.has(it.property)
    :chain(first, second) => first < count <= facts.size
      and second < count
      and rules.transitive.has(it.property)
      and facts[first].triple.property == it.property
      and facts[second].triple.property == it.property
      and facts[first].triple.subject == it.subject
      and facts[first].triple.value == facts[second].triple.subject
      and facts[second].triple.value == it.value
  }
}

// Each fact is stated or follows from earlier ones, so no fact rests on itself.
pub spec fn is_grounded(facts: [Fact], stated: [Triple], rules: Rules) -> Bool {
  every at, fact in facts { follows(fact, facts, at, stated, rules) }
}

pub spec fn has_triple(facts: [Fact], triple: Triple) -> Bool {
  any fact in facts { fact.triple == triple }
}

pub spec fn has_no_repeats(facts: [Fact]) -> Bool {
  every at, fact in facts {
    every earlier in 0..at { facts[earlier].triple != fact.triple }
  }
}

pub spec fn turned(triple: Triple, property: Term) -> Triple {
  Triple { subject: triple.value, property, value: triple.subject }
}

pub spec fn are_inverses(rules: Rules, property: Term, other: Term) -> Bool {
  rules.inverses.get(property) is some(others) and others.has(other)
}

// No rule would add anything to these facts.
pub spec fn is_complete(facts: [Fact], rules: Rules) -> Bool {
  (every fact in facts {
    every other: Term {
      if are_inverses(rules, fact.triple.property, other) {
        has_triple(facts, turned(fact.triple, other))
      }
    }
  })
    and every first in facts {
      every second in facts {
        if do_chain(rules, first.triple, second.triple) {
          has_triple(facts, Triple { ..first.triple, value: second.triple.value })
        }
      }
    }
}

pub spec fn do_chain(rules: Rules, first: Triple, second: Triple) -> Bool {
  rules.transitive.has(first.property)
    and second.property == first.property
    and second.subject == first.value
}

// The facts so far, in the order they were found.
type Found { stated: [Triple], rules: read Rules, facts: List<Fact>, known: Set<Triple> }
  claim is_grounded(@facts, @stated, @rules) and has_no_repeats(@facts)
  claim every triple in @known { has_triple(@facts, triple) }
  claim every fact in @facts { @known.has(fact.triple) }

// Whether `after` has all that `before` has, in the same places.
spec fn extends(after: Found, before: Found) -> Bool {
  after.stated == before.stated
    and identical(after.rules, before.rules)
    and after.facts.size >= before.facts.size
    and (every at, fact in before.facts { after.facts[at] == fact })
    and (every triple in before.known { after.known.has(triple) })
}

fn Found.add(edit self, triple: Triple, reason: Reason) {
  proved require follows(Fact { triple, reason }, @facts, @facts.size, @stated, @rules)
  claim extends(self, old self) and @known.has(triple)

  if @known.add(triple) { @facts.push(Fact { triple, reason }) }
}

fn Found.add_inverses(edit self, at: Size) {
  require at < @facts.size
  claim extends(self, old self)
  claim has_inverses_of(@known, @facts[at].triple, @rules)

  triple = @facts[at].triple
  inverses = @rules.inverses.get(triple.property) else return
  for property in inverses {
    @add(Triple { subject: triple.value, property, value: triple.subject }, :inverse(at))
  }
}

// The positions of the facts that chains are made of, by their subject and property.
type Links = Map<(Term, Term), List<Size>>

spec fn are_links_of(links: Links, found: Found) -> Bool {
  every key, positions in links {
    every at in positions {
      at < found.facts.size
        and found.facts[at].triple.subject == key.0
        and found.facts[at].triple.property == key.1
        and found.rules.transitive.has(key.1)
    }
  }
}

fn Found.index_links(self) -> Links {
  claim are_links_of(result, self)
  claim has_links_of(result, @facts, @rules)

  var links: Links = Map()
  for at, fact in @facts {
    invariant are_links_of(links, self)
    invariant has_links_of(links, @facts[..at], @rules)

    if @rules.transitive.has(fact.triple.property) {
      links.get_or_insert((fact.triple.subject, fact.triple.property), []).push(at)
    }
  }

  links
}

fn Found.add_chains(edit self, at: Size, links: Links) {
  require at < @facts.size
  proved require are_links_of(links, self)
  claim extends(self, old self)
  claim if links.get((@facts[at].triple.value, @facts[at].triple.property)) is some(onward) {
    every link in onward {
      @known.has(Triple { ..@facts[at].triple, value: @facts[link].triple.value })
    }
  }

  triple = @facts[at].triple
  onward = links.get((triple.value, triple.property)) else return
  for link in onward {
    @add(Triple { ..triple, value: @facts[link].triple.value }, :chain(at, link))
  }
}

// Returns the stated facts and all that follows from them, each once.
pub fn derive(stated: [Triple], rules: Rules) -> List<Fact> {
  claim is_grounded(result, stated, rules)
  claim every triple in stated { has_triple(result, triple) }
  claim is_complete(result, rules)
  claim has_no_repeats(result)

  var found = Found { stated, rules, facts: [], known: Set() }
  for triple in stated { found.add(triple, :stated) }

  var at: Size = 0
  while at < found.facts.size {
    found.add_inverses(at)
    at += 1
  }

  // A chain only ever grows by one of the facts so far. Joining two long chains would find nothing
  // more, and would take cubic time. Going breadth first gives each fact its shortest chain.
  links = found.index_links()
  spec base = found
  at = 0
  while at < found.facts.size {
    // Each fact that's done has been turned round, and joined to every link that goes on from it.
    invariant every done in 0..at {
      has_inverses_of(found.known, found.facts[done].triple, rules)
    }

    invariant every done in 0..at {
      has_chains_of(found.known, found.facts[done].triple, base.known, rules)
    }

    found.add_chains(at, links)
    prove has_chains_of(found.known, found.facts[at].triple, base.known, rules)
    found.add_inverses(at)
    at += 1
  }

  proof one_link_at_a_time_is_enough(found, base.known)
  found.facts
}

spec fn has_premises(steps: [Size], reason: Reason) -> Bool {
  match reason {
    :stated => true
    :inverse(source) => steps.has(source)
    :chain(first, second) => steps.has(first) and steps.has(second)
  }
}

// Returns the positions of a fact and of all the facts that it rests on, from the start of its
// chain to the end.
pub fn support(facts: [Fact], goal: Size) -> List<Size> {
  claim result.has(goal)
  claim every step in result {
    step < facts.size and has_premises(result, facts[step].reason)
  }

  var steps = List<Size>(), waiting: List<Size> = [goal]
  while waiting.pop() is some(at) {
    invariant steps.has(goal) or waiting.has(goal)
    invariant every step in steps {
      step < facts.size and has_premises(steps + waiting, facts[step].reason)
    }

    steps.push(at)
    match facts[at].reason {
      :stated => {}
      :inverse(source) => waiting.push(source)
      :chain(first, second) => {
        waiting.push(second)
        waiting.push(first)
      }
    }
  }

  steps
}

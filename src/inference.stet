// Works out what follows from the stated facts, and keeps the reason for each new fact.
part transitivity, trails, proofs/transitivity, proofs/trails

import ./agenda { Agenda, Length }

// The number that stands for a page, a property or a value.
pub type Term = Size

pub data Triple { subject: Term, property: Term, value: Term }

// What `Follows from` declares. If facts of these steps lead from A to B, then A has the value B
// for the property.
pub data Chain { steps: List<Term>, property: Term } where not steps.is_empty()

pub data Rules {
  inverses: Map<Term, List<Term>>,  // Each pair has to be listed under both of its properties.
  transitive: Set<Term>,
  chains: List<Chain>,
}

// The numbers are the positions of earlier facts. `chain` has its rule's position, and then a fact
// for each step, behind a pointer so that all other facts stay small.
pub type Reason = stated | inverse(Size) | transitive(Size, Size) | chain(Size, Frozen<List<Size>>)

pub data Fact { triple: Triple, reason: Reason }

// Whether the facts at these positions take the steps in turn, and lead from `start` to `end`.
spec fn is_path(path: [Size], steps: [Term], start: Term, end: Term, facts: [Fact]) -> Bool {
  path.size == steps.size
    and (every step, at in path { at < facts.size and facts[at].triple.property == steps[step] })
    and (every step in 1..path.size {
      facts[path[step - 1]].triple.value == facts[path[step]].triple.subject
    })
    and if path.is_empty() {
      start == end
    } else {
      facts[path[0]].triple.subject == start and facts[path[path.size - 1]].triple.value == end
    }
}

// Whether the fact's reason is a good one, if it may only use the first `count` facts.
spec fn follows(fact: Fact, facts: [Fact], count: Int, stated: [Triple], rules: Rules) -> Bool {
  it = fact.triple
  match fact.reason {
    :stated => stated.has(it)
    :inverse(source) => source < count <= facts.size
      and facts[source].triple.subject == it.value
      and facts[source].triple.value == it.subject
      and rules.inverses.get(facts[source].triple.property) is some(inverses)
      and inverses.has(it.property)
    :transitive(first, second) => first < count <= facts.size
      and second < count
      and rules.transitive.has(it.property)
      and facts[first].triple.property == it.property
      and facts[second].triple.property == it.property
      and facts[first].triple.subject == it.subject
      and facts[first].triple.value == facts[second].triple.subject
      and facts[second].triple.value == it.value
    :chain(rule, path) => rule < rules.chains.size
      and rules.chains[rule].property == it.property
      and (every at in path.value { at < count })
      and is_path(path.value, rules.chains[rule].steps, it.subject, it.value, facts)
  }
}

// Each fact is stated or follows from earlier ones, so no fact rests on itself.
pub spec fn is_grounded(facts: [Fact], stated: [Triple], rules: Rules) -> Bool {
  every at, fact in facts { follows(fact, facts, at, stated, rules) }
}

pub spec fn has_triple(facts: [Fact], triple: Triple) -> Bool {
  any fact in facts { fact.triple == triple }
}

pub spec fn has_no_repeats(facts: [Fact]) -> Bool {
  every at, fact in facts {
    every earlier in 0..at { facts[earlier].triple != fact.triple }
  }
}

pub spec fn turned(triple: Triple, property: Term) -> Triple {
  Triple { subject: triple.value, property, value: triple.subject }
}

pub spec fn are_inverses(rules: Rules, property: Term, other: Term) -> Bool {
  rules.inverses.get(property) is some(others) and others.has(other)
}

// No rule would add anything to these facts.
pub spec fn is_complete(facts: [Fact], rules: Rules) -> Bool {
  (every fact in facts {
    every other: Term {
      if are_inverses(rules, fact.triple.property, other) {
        has_triple(facts, turned(fact.triple, other))
      }
    }
  })
    and every first in facts {
      every second in facts {
        if can_join(rules, first.triple, second.triple) {
          has_triple(facts, Triple { ..first.triple, value: second.triple.value })
        }
      }
    }
    and every chain in rules.chains { has_all_along(facts, chain) }
}

spec fn has_all_along(facts: [Fact], chain: Chain) -> Bool {
  every path: List<Size> {
    every triple: Triple {
      if triple.property == chain.property
          and is_path(path, chain.steps, triple.subject, triple.value, facts) {
        has_triple(facts, triple)
      }
    }
  }
}

pub spec fn can_join(rules: Rules, first: Triple, second: Triple) -> Bool {
  rules.transitive.has(first.property)
    and second.property == first.property
    and second.subject == first.value
}

// The facts so far, in the order they were found.
type Found { stated: [Triple], rules: read Rules, facts: List<Fact>, known: Set<Triple> }
  claim is_grounded(@facts, @stated, @rules) and has_no_repeats(@facts)
  claim every triple in @known { has_triple(@facts, triple) }
  claim every fact in @facts { @known.has(fact.triple) }

// Whether `after` has all that `before` has, in the same places.
spec fn extends(after: Found, before: Found) -> Bool {
  after.stated == before.stated
    and identical(after.rules, before.rules)
    and after.facts.size >= before.facts.size
    and (every at, fact in before.facts { after.facts[at] == fact })
    and (every triple in before.known { after.known.has(triple) })
}

fn Found.add(edit self, triple: Triple, take reason: Reason) {
  proved require follows(Fact { triple, reason }, @facts, @facts.size, @stated, @rules)
  claim extends(self, old self) and @known.has(triple)

  if @known.add(triple) { @facts.push(Fact { triple, reason }) }
}

fn Found.add_inverses(edit self, at: Size) {
  require at < @facts.size
  claim extends(self, old self)
  claim has_inverses_of(@known, @facts[at].triple, @rules)

  triple = @facts[at].triple
  inverses = @rules.inverses.get(triple.property) else return
  for property in inverses {
    @add(Triple { subject: triple.value, property, value: triple.subject }, :inverse(at))
  }
}

spec fn has_inverses_of(known: Set<Triple>, triple: Triple, rules: Rules) -> Bool {
  every other: Term {
    if are_inverses(rules, triple.property, other) { known.has(turned(triple, other)) }
  }
}

spec fn Found.has_turned(self, count: Int) -> Bool {
  count <= @facts.size
    and every at in 0..count { has_inverses_of(@known, @facts[at].triple, @rules) }
}

// The positions of some facts, by a page and their property.
type Index = Map<(Term, Term), List<Size>>

// Returns the stated facts and all that follows from them, each once.
pub fn derive(stated: [Triple], rules: Rules) -> List<Fact> {
  claim is_grounded(result, stated, rules)
  claim every triple in stated { has_triple(result, triple) }
  claim is_complete(result, rules)
  claim has_no_repeats(result)

  var found = Found { stated, rules, facts: [], known: Set() }
  for triple in stated { found.add(triple, :stated) }

  // Each round takes in the facts of one length, so each is first found by a shortest derivation.
  var joiner = Joiner {}, trails = Trails.of(rules), lengths = List<Length>(), length: Length = 1
  spec base = found
  loop {
    invariant extends(found, base) and found.has_turned(lengths.size)
    invariant joiner.covers(found, lengths.size) and trails.covers(found, lengths.size)

    spec at_start = found
    joiner.add_due(edit found, lengths, length)
    proof new_facts_leave_trails_alone(trails, at_start, found, lengths.size)
    loop {
      invariant extends(found, base) and found.has_turned(lengths.size)
      invariant joiner.covers(found, lengths.size) and trails.covers(found, lengths.size)

      spec before = found
      trails.follow_due(edit found, lengths, length)
      at = lengths.size
      proof new_facts_leave_joiner_alone(joiner, before, found, at)
      if at == found.facts.size { break }
      lengths.push(length)
      spec unturned = found
      found.add_inverses(at)
      proof new_facts_leave_joiner_alone(joiner, unturned, found, at)
      proof new_facts_leave_trails_alone(trails, unturned, found, at)
      joiner.take_in(found, lengths, at)
      trails.take_in(found, lengths, at)
    }

    spec at_end = found
    joiner.extend_all(edit found, lengths)
    proof new_facts_leave_trails_alone(trails, at_end, found, lengths.size)
    if lengths.size < found.facts.size {
      length = agenda.joined(length, 1)
    } else if joiner.later.offers.is_empty() and trails.progress.later.offers.is_empty() {
      proof one_link_at_a_time_is_enough(joiner, found)
      proof every_path_is_followed(trails, found)
      return found.facts
    } else {
      length = min(joiner.later.next_length(), trails.progress.later.next_length())
    }
  }
}

spec fn has_premises(steps: [Size], reason: Reason) -> Bool {
  match reason {
    :stated => true
    :inverse(source) => steps.has(source)
    :transitive(first, second) => steps.has(first) and steps.has(second)
    :chain(_, path) => every at in path.value { steps.has(at) }
  }
}

// Returns the positions of a fact and of all the facts that it rests on, from the start of its
// derivation to the end. Each is there once, since chains can use one exponentially often.
pub fn support(facts: [Fact], goal: Size) -> List<Size> {
  claim result.has(goal)
  claim every step in result {
    step < facts.size and has_premises(result, facts[step].reason)
  }

  var steps = Set<Size>(), waiting: List<Size> = [goal]
  while waiting.pop() is some(at) {
    invariant steps.has(goal) or waiting.has(goal)
    invariant every step in steps {
      step < facts.size and has_premises(steps.keys() + waiting, facts[step].reason)
    }

    if not steps.add(at) { continue }
    match facts[at].reason {
      :stated => {}
      :inverse(source) => waiting.push(source)
      :transitive(first, second) => {
        waiting.push(second)
        waiting.push(first)
      }
      :chain(_, path) => waiting.append(path.value.reversed())
    }
  }

  steps.keys()
}

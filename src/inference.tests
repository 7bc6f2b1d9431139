import random

// With few pages and properties, generated facts often meet.
type SmallPage = Int where 0 <= it < 5
type SmallProperty = Int where 0 <= it < 3

type SmallSteps = List<SmallProperty> where 1 <= it.size <= 3
type SmallChains = List<(SmallSteps, SmallProperty)> where it.size <= 3

fn triple_of(subject: Term, property: Term, value: Term) -> Triple {
  Triple { subject, property, value }
}

fn rules_of(
  pairs: [(SmallProperty, SmallProperty)],
  transitive: [SmallProperty],
  declared: SmallChains = [],
) -> Rules {
  chains = declared.map(((steps, property)) => Chain { steps: steps.map(it => it), property })
  var rules = Rules { inverses: Map(), transitive: Set(), chains }
  for (a, b) in pairs {
    rules.inverses.get_or_insert(a, []).push(b)
    rules.inverses.get_or_insert(b, []).push(a)
  }

  for property in transitive { rules.transitive.add(property) }
  rules
}

// Applies every rule to every fact and every pair of facts, until nothing is new.
fn slow_closure(
  stated: [Triple],
  pairs: [(SmallProperty, SmallProperty)],
  transitive: [SmallProperty],
  chains: SmallChains,
) -> Set<Triple> {
  var all = Set.of(stated)
  loop {
    before = all.keys()
    for a in before {
      for (p, q) in pairs {
        if a.property == p { all.add(triple_of(a.value, q, a.subject)) }
        if a.property == q { all.add(triple_of(a.value, p, a.subject)) }
      }

      if not transitive.any(p => p == a.property) { continue }
      for b in before {
        if a.property == b.property and a.value == b.subject {
          all.add(triple_of(a.subject, a.property, b.value))
        }
      }
    }

    for (steps, property) in chains {
      for start in 0..5 {
        var ends = Set.of([start])
        for step in steps {
          taken = before.filter(it => it.property == step and ends.has(it.subject))
          ends = Set.of(taken.map(it => it.value))
        }

        for end in ends { all.add(triple_of(start, property, end)) }
      }
    }

    if all.size == before.size { return all }
  }
}

// The fewest stated facts that each fact can be found from. It tries every rule until none helps.
fn slow_lengths(stated: [Triple], rules: Rules) -> Map<Triple, Int> {
  pages = Set.of(stated.map(it => it.subject) + stated.map(it => it.value))
  var lengths = Map.of(stated, triple => (triple, 1))
  loop {
    before = copy lengths
    var ways = List<(Triple, Int)>()
    for a, length in before {
      for other in rules.inverses.get(a.property) else [] {
        ways.push((triple_of(a.value, other, a.subject), length))
      }

      for b, more in before {
        if rules.transitive.has(a.property) and a.property == b.property and a.value == b.subject {
          ways.push((triple_of(a.subject, a.property, b.value), length + more))
        }
      }
    }

    for chain in rules.chains {
      var paths = pages.keys().map(page => (triple_of(page, chain.property, page), 0))
      for step in chain.steps {
        paths = paths.flat_map(
          ((path, length)) => before
            .filter((next, _) => next.property == step and next.subject == path.value)
            .map((next, more) => (Triple { ..path, value: next.value }, length + more))
        )
      }

      ways.append(paths)
    }

    for (triple, length) in ways {
      lengths[triple] = min(lengths.get(triple) else length, length)
    }

    if lengths == before { return lengths }
  }
}

fn length_of(facts: [Fact], at: Size) -> Int {
  match facts[at].reason {
    :stated => 1
    :inverse(source) => length_of(facts, source)
    :transitive(first, second) => length_of(facts, first) + length_of(facts, second)
    :chain(_, path) => path.value.sum(step => length_of(facts, step))
  }
}

fn expect_shortest(stated: [Triple], rules: Rules) {
  facts = derive(stated, rules)
  lengths = List.filled_by(facts.size, at => (facts[at].triple, length_of(facts, at)))
  expect Map.of_pairs(lengths) == slow_lengths(stated, rules)
}

fn stated_support(facts: [Fact], goal: Size) -> List<Triple> {
  support(facts, goal).filter(at => facts[at].reason is :stated).map(at => facts[at].triple)
}

test "finds just what the slow closure finds, and each fact follows from its support alone" (
  marked: List<(SmallPage, SmallProperty, SmallPage)>,
  pairs: List<(SmallProperty, SmallProperty)>,
  transitive: List<SmallProperty>,
  chains: SmallChains,
) {
  stated = marked.map(((subject, property, value)) => triple_of(subject, property, value))
  facts = derive(stated, rules_of(pairs, transitive, chains))
  expected = slow_closure(stated, pairs, transitive, chains)
  expect facts.size == expected.size
  expect Set.of(facts.map(fact => fact.triple)) == expected
  for at, fact in facts {
    expect (fact.reason is :stated) == stated.has(fact.triple)
    expect slow_closure(stated_support(facts, at), pairs, transitive, chains).has(fact.triple)
  }
}

test "each fact's reason leads back along as few stated facts as any could" (
  marked: List<(SmallPage, SmallProperty, SmallPage)>,
  pairs: List<(SmallProperty, SmallProperty)>,
  transitive: List<SmallProperty>,
  chains: SmallChains,
) {
  stated = marked.map(((subject, property, value)) => triple_of(subject, property, value))
  expect_shortest(stated, rules_of(pairs, transitive, chains))
}

// Among five pages, few derivations are long enough to have a shorter rival.
test "and so it does along a row of pages, where long derivations compete" (seed: u64) {
  var rng = random.new(seed), stated = List<Triple>(), chains = List<Chain>()
  for page in 0..8 {
    stated.push(triple_of(page, rng.below(3), page + 1))
    stated.push(triple_of(page, rng.below(3), page + 1 + rng.below(3)))
  }

  for _ in 0..4 {
    steps: List<Term> = List.filled_by(1 + rng.below(3), _ => rng.below(3))
    chains.push(Chain { steps, property: rng.below(3) })
  }

  expect_shortest(stated, Rules { inverses: Map(), transitive: Set.of([rng.below(4)]), chains })
}

test "a run of links can be stated half one way and half the other" {
  stated = [triple_of(0, 0, 1), triple_of(2, 1, 1)]
  facts = derive(stated, rules_of([(0, 1)], [0]))
  at = facts.find_where(fact => fact.triple == triple_of(2, 1, 0)) else panic("it's derived")
  expect stated_support(facts, at) == stated
}

test "a fact's support is its shortest derivation" {
  long_way = [triple_of(0, 0, 1), triple_of(1, 0, 2), triple_of(2, 0, 4)]
  short_way = [triple_of(0, 0, 3), triple_of(3, 0, 4)]
  facts = derive(long_way[..] + short_way[..], rules_of([], [0]))
  at = facts.find_where(fact => fact.triple == triple_of(0, 0, 4)) else panic("it's derived")
  expect stated_support(facts, at) == short_way
}

test "a ring ends, with every page linked to every page" {
  ring = List.filled_by(40, i => triple_of(i, 0, (i + 1) % 40))
  expect derive(ring, rules_of([], [0])).size == 40 * 40
}

test "a derivation with fewer stated facts wins, though it takes more rules" {
  long_way = [triple_of(0, 2, 1), triple_of(1, 2, 2), triple_of(2, 2, 4)]
  short_way = [triple_of(0, 0, 3), triple_of(3, 0, 4)]
  rules = rules_of([], [0], [([2, 2, 2], 2), ([0], 1), ([1], 2)])
  facts = derive(long_way[..] + short_way[..], rules)
  at = facts.find_where(fact => fact.triple == triple_of(0, 2, 4)) else panic("it's derived")
  expect stated_support(facts, at) == short_way
}

test "a link that's found late is joined to the facts on both sides of it" {
  stated = [triple_of(0, 0, 1), triple_of(1, 1, 2), triple_of(2, 2, 3), triple_of(3, 0, 4)]
  facts = derive(stated, rules_of([], [0], [([1, 2], 0)]))
  at = facts.find_where(fact => fact.triple == triple_of(0, 0, 4)) else panic("it's derived")
  expect stated_support(facts, at) == stated
}

test "chains that double a hundred times are followed and traced" {
  chains = List.filled_by(100, at => Chain { steps: [at, at], property: at + 1 })
  facts = derive([triple_of(0, 0, 0)], Rules { inverses: Map(), transitive: Set.of([100]), chains })
  expect facts.size == 101 and support(facts, 100).size == 101
}

import ./inference { Rules }

fn stated(subject: Term, property: Term, value: Term) -> Fact {
  Fact { triple: Triple { subject, property, value }, reason: :stated }
}

test "every value is a side, however many there are" {
  facts = [stated(0, 9, 1), stated(5, 9, 1), stated(0, 9, 2), stated(0, 9, 3)]
  expect find(facts, Set.of([9]), Set()) == Map.of_pairs([((0, 9), [0, 2, 3])])
}

test "other pages, other properties and a repeated value contradict nothing" {
  facts = [stated(0, 9, 1), stated(0, 9, 1), stated(5, 9, 2), stated(0, 8, 2), stated(0, 8, 3)]
  expect find(facts, Set.of([9]), Set()).is_empty()
  expect find([], Set.of([9]), Set()).is_empty()
}

type SmallPage = Int where 0 <= it < 6

// All that follows from these links, if property 9 is transitive.
fn closure_of(links: [(SmallPage, SmallPage)]) -> List<Fact> {
  triples = links.map(((subject, value)) => Triple { subject, property: 9, value })
  inference.derive(triples, Rules { inverses: Map(), transitive: Set.of([9]), chains: [] })
}

// Each page that's reported, and its values that are at fault.
fn faults_in(facts: [Fact]) -> List<(Term, List<Term>)> {
  find(facts, Set(), Set.of([9]))
    .map((slot, sides) => (slot.0, sides.map(at => facts[at].triple.value).sorted()))
    .sorted()
}

test "a room in two buildings is at fault, but not its server" {
  expect faults_in(closure_of([(0, 1), (1, 2), (1, 3), (2, 4), (3, 4)])) == [(1, [2, 3])]
  expect faults_in(closure_of([(0, 3), (0, 2), (0, 1), (1, 2), (2, 3)])) == []
  expect faults_in([]) == []
}

test "a page that's inside itself has no other fault, and can still be another's nearest value" {
  expect faults_in(closure_of([(0, 1), (0, 2), (1, 1), (1, 3), (1, 4)])) == [(0, [1, 2]), (1, [1])]
}

test "there's a fault just when a page is inside itself, or has two values that aren't nested" (
  links: List<(SmallPage, SmallPage)>,
  is_ring_free: Bool,  // Otherwise few long lists would be.
) {
  facts = closure_of(links.filter(link => not is_ring_free or link.0 < link.1))
  inside = facts.map(fact => (fact.triple.subject, fact.triple.value))
  has_fault = inside.any(
    ((page, a)) => page == a
      or inside.any(
        ((other, b)) => other == page
          and a != b
          and not inside.has((a, b))
          and not inside.has((b, a))
      )
  )
  expect faults_in(facts).is_empty() == not has_fault
}

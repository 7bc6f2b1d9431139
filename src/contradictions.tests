import ./inference { Triple }

fn stated(subject: Term, property: Term, value: Term) -> Fact {
  Fact { triple: Triple { subject, property, value }, reason: :stated }
}

test "every value is a side, however many there are" {
  facts = [stated(0, 9, 1), stated(5, 9, 1), stated(0, 9, 2), stated(0, 9, 3)]
  expect find(facts, Set.of([9])) == Map.of_pairs([((0, 9), [0, 2, 3])])
}

test "other pages, other properties and a repeated value contradict nothing" {
  facts = [stated(0, 9, 1), stated(0, 9, 1), stated(5, 9, 2), stated(0, 8, 2), stated(0, 8, 3)]
  expect find(facts, Set.of([9])).is_empty()
  expect find([], Set.of([9])).is_empty()
}

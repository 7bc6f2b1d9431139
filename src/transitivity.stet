// Joins the facts of transitive properties. A chain only ever grows by one link, which is a fact
// that wasn't itself found this way. Joining two long chains would find nothing more, and would
// take cubic time.
part of inference

// The facts that two others would give, and the positions of those two.
type Joins = Agenda<Triple, (Size, Size)>

type Links {
  onward: Index = Map(),  // The links, by their subject.
  extended: Size = 0,     // So many facts have been joined to the links that go on from them.

  // The first `indexed` facts, by their value. Only a link that's found late needs them, so a wiki
  // without mixed chains never fills this in.
  arrivals: Index = Map(),
  indexed: Size = 0,

  later: Joins = Agenda(),
}

fn offer_join(edit later: Joins, found: Found, lengths: [Length], first: Size, link: Size) {
  triple = Triple { ..found.facts[first].triple, value: found.facts[link].triple.value }
  if found.known.has(triple) { return }
  later.offer(triple, (first, link), agenda.joined(lengths[first], lengths[link]))
}

fn Links.index_arrivals(edit self, found: Found) {
  while @indexed < @extended {
    triple = found.facts[@indexed].triple
    if found.rules.transitive.has(triple.property) {
      @arrivals.get_or_insert((triple.value, triple.property), []).push(@indexed)
    }

    @indexed += 1
  }
}

// If a new fact is a link, joins it to the facts that were extended before it was found.
fn Links.take_in(edit self, found: Found, lengths: [Length], at: Size) {
  Fact { triple, reason } = found.facts[at]
  if reason is :chain(_, _) or not found.rules.transitive.has(triple.property) { return }
  @onward.get_or_insert((triple.subject, triple.property), []).push(at)
  @index_arrivals(found)
  for first in @arrivals.get((triple.subject, triple.property)) else [] {
    offer_join(edit @later, found, lengths, first, at)
  }
}

// Joins each fact of the round that has just ended to the links that go on from it.
fn Links.extend_all(edit self, edit found: Found, lengths: [Length]) {
  while @extended < lengths.size {
    at = @extended
    triple = found.facts[at].triple
    for link in @onward.get((triple.value, triple.property)) else [] {
      // Nothing that's still to be found can be shorter than the next round's facts.
      if lengths[link] == 1 {
        found.add(Triple { ..triple, value: found.facts[link].triple.value }, :chain(at, link))
      } else {
        offer_join(edit @later, found, lengths, at, link)
      }
    }

    @extended += 1
  }
}

fn Links.add_due(edit self, edit found: Found, length: Length) {
  while @later.take_due(length) is some((triple, (first, link))) {
    found.add(triple, :chain(first, link))
  }
}

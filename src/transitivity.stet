// Joins the facts of transitive properties. A fact is only ever joined to a link, which is a fact
// that wasn't itself found this way. Joining two joined facts would find nothing more, and would
// take cubic time.
part of inference

// The facts that two others would give, and the positions of those two.
type Joins = Agenda<Triple, (Size, Size)>

type Joiner {
  onward: Index = Map(),  // The links, by their subject.
  extended: Size = 0,     // So many facts have been joined to the links that go on from them.

  // The first `indexed` facts, by their value. Only a link that's found late needs them, so a wiki
  // without chains never fills this in.
  arrivals: Index = Map(),
  indexed: Size = 0,

  later: Joins = Agenda(),
}

fn offer_join(edit later: Joins, found: Found, lengths: [Length], first: Size, link: Size) {
  proved require first < found.facts.size and link < found.facts.size and are_sound(later, found)
  proved require can_join(found.rules, found.facts[first].triple, found.facts[link].triple)
  claim are_sound(later, found)
  claim is_expected(later, found, join_of(found.facts[first], found.facts[link]))
  claim every triple, _ in (old later).offers { later.offers.has(triple) }

  triple = Triple { ..found.facts[first].triple, value: found.facts[link].triple.value }
  if found.known.has(triple) { return }
  later.offer(triple, (first, link), agenda.joined(lengths[first], lengths[link]))
}

fn Joiner.index_arrivals(edit self, found: Found) {
  proved require @indexed <= @extended and are_arrivals(@arrivals, found, @indexed)
  claim identical(self, Joiner { ..old self, arrivals: @arrivals, indexed: @extended })
  claim are_arrivals(@arrivals, found, @indexed)

  while @indexed < @extended {
    invariant @indexed <= @extended and are_arrivals(@arrivals, found, @indexed)

    triple = found.facts[@indexed].triple
    if found.rules.transitive.has(triple.property) {
      @arrivals.get_or_insert((triple.value, triple.property), []).push(@indexed)
    }

    @indexed += 1
  }
}

// If a new fact is a link, joins it to the facts that were extended before it was found.
fn Joiner.take_in(edit self, found: Found, lengths: [Length], at: Size) {
  proved require at < found.facts.size and @covers(found, at)
  claim @covers(found, at + 1)

  Fact { triple, reason } = found.facts[at]
  if reason is :transitive(_, _) or not found.rules.transitive.has(triple.property) { return }
  @onward.get_or_insert((triple.subject, triple.property), []).push(at)
  @index_arrivals(found)
  arrivals = @arrivals.get((triple.subject, triple.property)) else return
  for done, first in arrivals {
    invariant are_sound(@later, found) and has_joins(@later, found, @extended, at)
    invariant every joined in arrivals[..done] {
      is_expected(@later, found, join_of(found.facts[joined], found.facts[at]))
    }

    offer_join(edit @later, found, lengths, first, at)
  }
}

// Joins the next fact to the links that go on from it.
fn Joiner.extend(edit self, edit found: Found, lengths: [Length]) {
  proved require @extended < lengths.size and @covers(found, lengths.size)
  claim extends(found, old found) and @covers(found, lengths.size)
  claim @extended == old @extended + 1

  at = @extended
  @extended += 1
  triple = found.facts[at].triple
  onward = @onward.get((triple.value, triple.property)) else return
  for done, link in onward {
    invariant extends(found, old found) and are_sound(@later, found)
    invariant every offered, _ in (old @later).offers { @later.offers.has(offered) }
    invariant every joined in onward[..done] {
      is_expected(@later, found, join_of((old found).facts[at], (old found).facts[joined]))
    }

    // Nothing that's still to be found can be shorter than the next round's facts.
    if lengths[link] == 1 {
      found.add(Triple { ..triple, value: found.facts[link].triple.value }, :transitive(at, link))
    } else {
      offer_join(edit @later, found, lengths, at, link)
    }
  }
}

// Extends each fact of the round that has just ended.
fn Joiner.extend_all(edit self, edit found: Found, lengths: [Length]) {
  proved require @covers(found, lengths.size)
  claim extends(found, old found) and @covers(found, lengths.size) and @extended == lengths.size

  while @extended < lengths.size { @extend(edit found, lengths) }
}

fn Joiner.add_due(edit self, edit found: Found, lengths: [Length], length: Length) {
  proved require @covers(found, lengths.size)
  claim extends(found, old found) and @covers(found, lengths.size)

  while @later.take_due(length) is some((triple, (first, link))) {
    invariant extends(found, old found) and are_sound(@later, found)
    invariant every offered, _ in (old @later).offers { is_expected(@later, found, offered) }

    found.add(triple, :transitive(first, link))
  }
}

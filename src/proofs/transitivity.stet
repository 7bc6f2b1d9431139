// Why `Joiner` misses no join, though it only ever adds one link to the end of a fact. Each method
// keeps `covers` true of the facts that have been taken in, which are the first `count`.
part of inference

spec fn is_link(fact: Fact, rules: Rules) -> Bool {
  fact.reason is not :transitive(_, _) and rules.transitive.has(fact.triple.property)
}

spec fn lists(index: Index, page: Term, property: Term, at: Int) -> Bool {
  index.get((page, property)) is some(positions) and any listed in positions { listed == at }
}

spec fn are_onward_links(onward: Index, found: Found, count: Int) -> Bool {
  count <= found.facts.size
    and (every key, positions in onward {
      every at in positions {
        at < count
          and found.facts[at].triple.subject == key.0
          and found.facts[at].triple.property == key.1
          and found.rules.transitive.has(key.1)
      }
    })
    and every at in 0..count {
      if is_link(found.facts[at], found.rules) {
        lists(onward, found.facts[at].triple.subject, found.facts[at].triple.property, at)
      }
    }
}

spec fn are_arrivals(arrivals: Index, found: Found, count: Int) -> Bool {
  count <= found.facts.size
    and (every key, positions in arrivals {
      every at in positions {
        at < count
          and found.facts[at].triple.value == key.0
          and found.facts[at].triple.property == key.1
      }
    })
    and every at in 0..count {
      if found.rules.transitive.has(found.facts[at].triple.property) {
        lists(arrivals, found.facts[at].triple.value, found.facts[at].triple.property, at)
      }
    }
}

spec fn join_of(first: Fact, second: Fact) -> Triple {
  Triple { ..first.triple, value: second.triple.value }
}

spec fn are_sound(later: Joins, found: Found) -> Bool {
  every triple, ((first, link), _) in later.offers {
    first < found.facts.size
      and link < found.facts.size
      and can_join(found.rules, found.facts[first].triple, found.facts[link].triple)
      and triple == join_of(found.facts[first], found.facts[link])
  }
}

spec fn is_expected(later: Joins, found: Found, triple: Triple) -> Bool {
  found.known.has(triple) or later.offers.has(triple)
}

spec fn has_joins(later: Joins, found: Found, extended: Int, count: Int) -> Bool {
  extended <= count <= found.facts.size and every first in 0..extended {
    every link in 0..count {
      if is_link(found.facts[link], found.rules)
          and can_join(found.rules, found.facts[first].triple, found.facts[link].triple) {
        is_expected(later, found, join_of(found.facts[first], found.facts[link]))
      }
    }
  }
}

spec fn Joiner.covers(self, found: Found, count: Int) -> Bool {
  opaque
  @indexed <= @extended
    and are_onward_links(@onward, found, count)
    and are_arrivals(@arrivals, found, @indexed)
    and are_sound(@later, found)
    and has_joins(@later, found, @extended, count)
}

proof fn new_facts_leave_joiner_alone(joiner: Joiner, before: Found, after: Found, count: Int) {
  require joiner.covers(before, count), extends(after, before)
  claim joiner.covers(after, count)
}

// To add a joined fact to another comes to the same as adding its two parts in turn.
proof fn join_is_known(joiner: Joiner, found: Found, first: Triple, second: Int) {
  require joiner.covers(found, found.facts.size), joiner.extended == found.facts.size
  require joiner.later.offers.is_empty(), found.known.has(first)
  require 0 <= second < found.facts.size, can_join(found.rules, first, found.facts[second].triple)
  claim found.known.has(Triple { ..first, value: found.facts[second].triple.value })
  decreases second

  if found.facts[second].reason is :transitive(near, far) {
    join_is_known(joiner, found, first, near)
    join_is_known(joiner, found, Triple { ..first, value: found.facts[near].triple.value }, far)
  }
}

proof fn one_link_at_a_time_is_enough(joiner: Joiner, found: Found) {
  require joiner.covers(found, found.facts.size), joiner.extended == found.facts.size
  require joiner.later.offers.is_empty()
  claim every first in found.facts {
    every at, second in found.facts {
      if can_join(found.rules, first.triple, second.triple) {
        found.known.has(Triple { ..first.triple, value: second.triple.value })
      }
    }
  } by {
    join_is_known(joiner, found, first.triple, at)
  }
}

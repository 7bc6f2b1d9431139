// Follows chains a step at a time. Paths that have come equally far between the same two
// pages are one trail, so the work doesn't grow with the number of paths.
part of inference

// The first `done` steps of a rule lead from `start` to `end`.
data Trail { rule: Size, done: Size, start: Term, end: Term }

type Progress {
  last_steps: Map<Trail, Size> = Map(),   // The fact that each unfinished trail ends with.
  later: Agenda<Trail, Size> = Agenda(),  // The same, for trails whose round hasn't come.
}

type Trails {
  starts: Map<Term, List<Size>>,  // For each property that's a step, the rules that start with it.
  onward: Index = Map(),  // The facts of those properties, by their subject.
  waiting: Map<(Term, Term), List<(Trail, Length)>> = Map(),  // By their end and their next step.
  progress: Progress = Progress {},
}

fn Trails.of(rules: Rules) -> Trails {
  claim are_starts(result.starts, rules)
  claim result.onward.is_empty() and result.waiting.is_empty()
  claim result.progress.last_steps.is_empty() and result.progress.later.offers.is_empty()

  var starts = Map<Term, List<Size>>()
  for rule, chain in rules.chains {
    for step in chain.steps { _ = starts.get_or_insert(step, []) }
    starts[chain.steps[0]].push(rule)
  }

  Trails { starts }
}

// The fact that a trail shows, if it has taken all its steps.
fn Trail.conclusion(self, rules: Rules) -> Triple? {
  chain = rules.chains[@rule]
  if @done < chain.steps.size { return none }
  Triple { subject: @start, property: chain.property, value: @end }
}

fn Progress.has_reached(self, found: Found, trail: Trail) -> Bool {
  triple = trail.conclusion(found.rules) else return @last_steps.has(trail)
  found.known.has(triple)
}

// Offers the trail that goes on from this one by the fact at `step`.
fn Progress.offer(edit self, found: Found, from: Trail, step: Size, length: Length) {
  proved require step < found.facts.size and from.goes_on_by(found.facts[step].triple, found.rules)
  proved require @holds(from) and @is_sound(found)
  claim @is_sound(found) and @adds_offers_to(old self)
  claim @has_tried(found, from, found.facts[step].triple)

  trail = Trail { ..from, done: from.done + 1, end: found.facts[step].triple.value }
  if not @has_reached(found, trail) { @later.offer(trail, step, length) }
}

// Starts the trails that a new fact can start, and continues those that were waiting for it.
fn Trails.take_in(edit self, found: Found, lengths: [Length], at: Size) {
  proved require at < found.facts.size and @covers(found, at)
  claim @covers(found, at + 1)

  Triple { subject, property, .. } = found.facts[at].triple
  starts = @starts.get(property) else return
  @onward.get_or_insert((subject, property), []).push(at)
  for done, rule in starts {
    invariant @progress.is_sound(found) and @progress.adds_offers_to(old @progress)
    invariant every tried in starts[..done] {
      @progress.has_tried(
        found,
        Trail { rule: tried, done: 0, start: subject, end: subject },
        found.facts[at].triple,
      )
    }

    @progress.offer(found, Trail { rule, done: 0, start: subject, end: subject }, at, lengths[at])
  }

  waiting = @waiting.get((subject, property)) else return
  spec started = @progress
  for done, (trail, length) in waiting {
    invariant @progress.is_sound(found) and @progress.adds_offers_to(started)
    invariant every (tried, _) in waiting[..done] {
      @progress.has_tried(found, tried, found.facts[at].triple)
    }

    @progress.offer(found, trail, at, agenda.joined(length, lengths[at]))
  }
}

// The facts along a trail, given the last of them.
fn Progress.path(self, found: Found, trail: Trail, last: Size) -> List<Size> {
  proved require @is_sound(found) and @ends_with(found, trail, last)
  proved require trail.done == found.rules.chains[trail.rule].steps.size
  claim is_path(result, found.rules.chains[trail.rule].steps, trail.start, trail.end, found.facts)

  var path = List.filled(trail.done, last)
  for done in reverse 1..trail.done {
    invariant path.size == trail.done and path[trail.done - 1] == last
    invariant every step in done - 1..trail.done {
      path[step] < found.facts.size
        and found.facts[path[step]].triple.property == found.rules.chains[trail.rule].steps[step]
    }

    invariant every step in done..trail.done {
      found.facts[path[step - 1]].triple.value == found.facts[path[step]].triple.subject
    }

    invariant @holds(Trail {
      ..trail,
      done: done - 1,
      end: found.facts[path[done - 1]].triple.subject,
    })

    path[done - 1] =
      @last_steps[Trail { ..trail, done, end: found.facts[path[done]].triple.subject }]
  }

  path
}

// Keeps an unfinished trail, and continues it by the facts so far.
fn Trails.keep(
  edit self,
  found: Found,
  lengths: [Length],
  trail: Trail,
  last: Size,
  length: Length,
) {
  proved require are_starts(@starts, found.rules) and @has_steps(found, lengths.size)
  proved require @has_waiting(found.rules) and @progress.is_sound(found)
  proved require @progress.ends_with(found, trail, last)
  proved require trail.done < found.rules.chains[trail.rule].steps.size
  claim @has_waiting(found.rules) and @progress.is_sound(found)
  claim identical(@starts, old @starts) and identical(@onward, old @onward)
  claim every other: Trail {
    @progress.last_steps.has(other) == (other == trail or (old @progress).last_steps.has(other))
  }

  claim every other, _ in (old @progress).later.offers { @progress.later.offers.has(other) }
  claim every at in 0..lengths.size { @progress.has_tried(found, trail, found.facts[at].triple) }

  next = (trail.end, found.rules.chains[trail.rule].steps[trail.done])
  @progress.last_steps[trail] = last
  @waiting.get_or_insert(next, []).push((trail, length))
  spec kept = @progress
  prove @has_waiting(found.rules)
  prove @progress.is_sound(found)
  onward = @onward.get(next) else return
  for done, step in onward {
    invariant @progress.is_sound(found) and @progress.adds_offers_to(kept)
    invariant every tried in onward[..done] {
      @progress.has_tried(found, trail, found.facts[tried].triple)
    }

    @progress.offer(found, trail, step, agenda.joined(length, lengths[step]))
  }
}

// Returns false if no trail is due.
fn Trails.follow_one(edit self, edit found: Found, lengths: [Length], length: Length) -> Bool {
  proved require @covers(found, lengths.size)
  claim extends(found, old found) and @covers(found, lengths.size)

  (trail, last) = @progress.later.take_due(length) else return false
  prove @progress.is_sound(found) and @progress.ends_with(found, trail, last)
  if trail.conclusion(found.rules) is some(triple) {
    found.add(triple, :chain(trail.rule, Frozen.of(@progress.path(found, trail, last))))
  } else {
    @keep(found, lengths, trail, last, length)
  }

  prove every other: Trail {
    if (old @progress).expects(old found, other) { @progress.expects(found, other) }
  }

  true
}

fn Trails.follow_due(edit self, edit found: Found, lengths: [Length], length: Length) {
  proved require @covers(found, lengths.size)
  claim extends(found, old found) and @covers(found, lengths.size)

  while @follow_one(edit found, lengths, length) {}
}

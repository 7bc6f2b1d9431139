// Follows mixed chains a step at a time. Paths that have come equally far between the same two
// pages are one trail, so the work doesn't grow with the number of paths.
part of inference

// The first `done` steps of a rule lead from `start` to `end`.
data Trail { rule: Size, done: Size, start: Term, end: Term }

type Progress {
  last_steps: Map<Trail, Size> = Map(),   // The fact that each unfinished trail ends with.
  later: Agenda<Trail, Size> = Agenda(),  // The same, for trails whose round hasn't come.
}

type Trails {
  starts: Map<Term, List<Size>>,  // For each property that's a step, the rules that start with it.
  onward: Index = Map(),  // The facts of those properties, by their subject.
  waiting: Map<(Term, Term), List<(Trail, Length)>> = Map(),  // By their end and their next step.
  progress: Progress = Progress {},
}

fn Trails.of(rules: Rules) -> Trails {
  var starts = Map<Term, List<Size>>()
  for rule, chain in rules.mixed {
    for step in chain.steps { _ = starts.get_or_insert(step, []) }
    starts[chain.steps[0]].push(rule)
  }

  Trails { starts }
}

// The fact that a trail shows, if it has taken all its steps.
fn Trail.conclusion(self, rules: Rules) -> Triple? {
  chain = rules.mixed[@rule]
  if @done < chain.steps.size { return none }
  Triple { subject: @start, property: chain.property, value: @end }
}

fn Progress.has_reached(self, found: Found, trail: Trail) -> Bool {
  triple = trail.conclusion(found.rules) else return @last_steps.has(trail)
  found.known.has(triple)
}

// Offers the trail that goes on from this one by the fact at `step`.
fn Progress.offer(edit self, found: Found, from: Trail, step: Size, length: Length) {
  trail = Trail { ..from, done: from.done + 1, end: found.facts[step].triple.value }
  if not @has_reached(found, trail) { @later.offer(trail, step, length) }
}

// Starts the trails that a new fact can start, and continues those that were waiting for it.
fn Trails.take_in(edit self, found: Found, lengths: [Length], at: Size) {
  Triple { subject, property, .. } = found.facts[at].triple
  starts = @starts.get(property) else return
  @onward.get_or_insert((subject, property), []).push(at)
  for rule in starts {
    @progress.offer(found, Trail { rule, done: 0, start: subject, end: subject }, at, lengths[at])
  }

  for (trail, length) in @waiting.get((subject, property)) else [] {
    @progress.offer(found, trail, at, agenda.joined(length, lengths[at]))
  }
}

// The facts along a trail, given the last of them.
fn Progress.path(self, found: Found, trail: Trail, last: Size) -> List<Size> {
  var path: List<Size> = [last], step = last
  for done in reverse 1..trail.done {
    step = @last_steps[Trail { ..trail, done, end: found.facts[step].triple.subject }]
    path.push(step)
  }

  path.reversed()
}

// Keeps an unfinished trail, and continues it by the facts so far.
fn Trails.keep(
  edit self,
  found: Found,
  lengths: [Length],
  trail: Trail,
  last: Size,
  length: Length,
) {
  next = (trail.end, found.rules.mixed[trail.rule].steps[trail.done])
  @progress.last_steps[trail] = last
  @waiting.get_or_insert(next, []).push((trail, length))
  for step in @onward.get(next) else [] {
    @progress.offer(found, trail, step, agenda.joined(length, lengths[step]))
  }
}

fn Trails.follow_due(edit self, edit found: Found, lengths: [Length], length: Length) {
  while @progress.later.take_due(length) is some((trail, last)) {
    if trail.conclusion(found.rules) is some(triple) {
      found.add(triple, :mixed(trail.rule, Frozen.of(@progress.path(found, trail, last))))
    } else {
      @keep(found, lengths, trail, last, length)
    }
  }
}

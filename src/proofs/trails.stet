// Why `Trails` makes up no path and misses none. Each method keeps `covers` true of the facts that
// have been taken in, which are the first `count`.
part of inference

spec fn are_starts(starts: Map<Term, List<Size>>, rules: Rules) -> Bool {
  (every property, listed in starts {
    every rule in listed {
      rule < rules.chains.size and rules.chains[rule].steps[0] == property
    }
  })
    and every rule, chain in rules.chains {
      (every step in chain.steps { starts.has(step) })
        and starts.get(chain.steps[0]) is some(listed)
        and listed.has(rule)
    }
}

spec fn Trails.has_steps(self, found: Found, count: Int) -> Bool {
  count <= found.facts.size
    and (every key, positions in @onward {
      every at in positions {
        at < count
          and found.facts[at].triple.subject == key.0
          and found.facts[at].triple.property == key.1
      }
    })
    and every at in 0..count {
      if @starts.has(found.facts[at].triple.property) {
        lists(@onward, found.facts[at].triple.subject, found.facts[at].triple.property, at)
      }
    }
}

spec fn Trail.goes_on_by(self, triple: Triple, rules: Rules) -> Bool {
  @rule < rules.chains.size
    and @done < rules.chains[@rule].steps.size
    and rules.chains[@rule].steps[@done] == triple.property
    and @end == triple.subject
}

// A trail that has taken no steps needs no finding.
spec fn Progress.holds(self, trail: Trail) -> Bool {
  if trail.done == 0 { trail.start == trail.end } else { @last_steps.has(trail) }
}

// Whether this fact leads to the trail from a shorter one.
spec fn Progress.ends_with(self, found: Found, trail: Trail, last: Size) -> Bool {
  if trail.done == 0 or last >= found.facts.size { return false }
  triple = found.facts[last].triple
  shorter = Trail { ..trail, done: trail.done - 1, end: triple.subject }
  @holds(shorter) and shorter.goes_on_by(triple, found.rules) and triple.value == trail.end
}

spec fn Progress.is_sound(self, found: Found) -> Bool {
  (every trail, last in @last_steps {
    @ends_with(found, trail, last) and trail.done < found.rules.chains[trail.rule].steps.size
  }) and every trail, (last, _) in @later.offers { @ends_with(found, trail, last) }
}

spec fn Progress.expects(self, found: Found, trail: Trail) -> Bool {
  @later.offers.has(trail)
    or (trail.rule < found.rules.chains.size
      and if trail.done < found.rules.chains[trail.rule].steps.size {
        @last_steps.has(trail)
      } else {
        found.known.has(Triple {
          subject: trail.start,
          property: found.rules.chains[trail.rule].property,
          value: trail.end,
        })
      })
}

// Whether the trail has been continued by this triple, if it can be.
spec fn Progress.has_tried(self, found: Found, trail: Trail, triple: Triple) -> Bool {
  if trail.goes_on_by(triple, found.rules) {
    @expects(found, Trail { ..trail, done: trail.done + 1, end: triple.value })
  }
}

spec fn Progress.has_tried_all(self, found: Found, count: Int) -> Bool {
  count <= found.facts.size and every trail: Trail {
    every at in 0..count {
      if @holds(trail) { @has_tried(found, trail, found.facts[at].triple) }
    }
  }
}

// Whether all that's new since `before` is some offers.
spec fn Progress.adds_offers_to(self, before: Progress) -> Bool {
  identical(@last_steps, before.last_steps)
    and every trail, _ in before.later.offers { @later.offers.has(trail) }
}

spec fn Trails.has_waiting(self, rules: Rules) -> Bool {
  (every key, entries in @waiting {
    every (trail, _) in entries {
      @progress.last_steps.has(trail)
        and trail.goes_on_by(Triple { subject: key.0, property: key.1, value: 0 }, rules)
    }
  })
    and every trail, _ in @progress.last_steps {
      trail.rule < rules.chains.size
        and trail.done < rules.chains[trail.rule].steps.size
        and @waiting.get((trail.end, rules.chains[trail.rule].steps[trail.done])) is some(entries)
        and any entry in entries { entry.0 == trail }
    }
}

spec fn Trails.covers(self, found: Found, count: Int) -> Bool {
  opaque
  are_starts(@starts, found.rules)
    and @has_steps(found, count)
    and @has_waiting(found.rules)
    and @progress.is_sound(found)
    and @progress.has_tried_all(found, count)
}

proof fn new_facts_leave_trails_alone(trails: Trails, before: Found, after: Found, count: Int) {
  require trails.covers(before, count), extends(after, before)
  claim trails.covers(after, count)
}

// The trail that takes the first `done` facts of a path has been found.
proof fn path_is_followed(
  progress: Progress,
  found: Found,
  rule: Size,
  path: [Size],
  triple: Triple,
  done: Size,
) {
  require progress.has_tried_all(found, found.facts.size), progress.later.offers.is_empty()
  require rule < found.rules.chains.size, 1 <= done <= path.size
  require is_path(path, found.rules.chains[rule].steps, triple.subject, triple.value, found.facts)
  claim progress.expects(found, Trail {
    rule,
    done,
    start: triple.subject,
    end: found.facts[path[done - 1]].triple.value,
  })

  decreases done

  if done > 1 {
    path_is_followed(progress, found, rule, path, triple, done - 1)
  }

  step = found.facts[path[done - 1]].triple
  shorter = Trail { rule, done: done - 1, start: triple.subject, end: step.subject }
  prove progress.holds(shorter)
  prove progress.has_tried(found, shorter, step)
}

proof fn every_path_is_followed(trails: Trails, found: Found) {
  require trails.covers(found, found.facts.size), trails.progress.later.offers.is_empty()
  claim every chain in found.rules.chains { has_all_along(found.facts, chain) }

  prove every rule, chain in found.rules.chains {
    every path: List<Size> {
      every triple: Triple {
        if triple.property == chain.property
            and is_path(path, chain.steps, triple.subject, triple.value, found.facts) {
          found.known.has(triple)
        }
      }
    }
  } by {
    path_is_followed(trails.progress, found, rule, path, triple, path.size)
  }
}

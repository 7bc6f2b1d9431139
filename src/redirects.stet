// Follows redirects to their ends.

// Each name in `ends` is a redirect that ends where its target does, and no target is left to do.
spec fn is_settled(ends: Map<Text, Text>, targets: Map<Text, Text>) -> Bool {
  every name, end in ends {
    targets.get(name) is some(target)
      and end_of(ends, target) == end
      and (ends.has(target) or not targets.has(target))
  }
}

spec fn is_mentioned(name: Str, targets: Map<Text, Text>) -> Bool {
  targets.has(name) or any _, target in targets { target == name }
}

// Whether no redirect leads out of this group of names.
spec fn is_closed(group: Set<Text>, targets: Map<Text, Text>) -> Bool {
  every name, target in targets {
    if group.has(name) { group.has(target) }
  }
}

// Returns where each redirect ends. A loop has no end, so one of its names stands for all of them.
// `targets` has the page that each redirect points to.
pub fn follow_all(targets: Map<Text, Text>) -> Map<Text, Text> {
  // A redirect and its target are the same value, and a name that's no redirect is only itself.
  claim every name, target in targets { end_of(result, name) == end_of(result, target) }
  claim every name, _ in result { targets.has(name) }

  // An end stands for itself, and a name only stands for one that its redirects lead to. So even a
  // loop can't make two unrelated pages one value.
  claim every _, end in result { end_of(result, end) == end and is_mentioned(end, targets) }
  claim every group: Set<Text> {
    if is_closed(group, targets) { is_closed(group, result) }
  }

  var ends = Map<Text, Text>()
  for start, _ in targets {
    invariant is_settled(ends, targets)
    invariant every name, _ in targets { _rest.has(name) or ends.has(name) }
    invariant every _, end in ends {
      end_of(ends, end) == end and (ends.has(end) or not targets.has(end))
    }

    invariant every group: Set<Text> {
      if is_closed(group, targets) { is_closed(group, ends) }
    }

    invariant every _, end in ends { is_mentioned(end, targets) }

    var path = Set<Text>(), at = start
    while not ends.has(at) and not path.has(at) and targets.get(at) is some(next) {
      invariant at == start or path.has(start)
      invariant is_mentioned(at, targets)
      invariant every name in path {
        not ends.has(name)
          and targets.get(name) is some(target)
          and (target == at or path.has(target))
      }

      invariant every group: Set<Text> {
        every name in path {
          if is_closed(group, targets) and group.has(name) { group.has(at) }
        }
      }

      path.add(at)
      at = next
    }

    end: Text = end_of(ends, at)
    spec before = ends
    for name in path {
      invariant every other: Text {
        ends.get(other)
          == if path.has(other) and not _rest.has(other) { end } else { before.get(other) }
      }

      ends[name] = end
    }
  }

  ends
}

// Returns the page that a name stands for, given the result of `follow_all`.
pub fn end_of(ends: Map<Text, Text>, name: Str) -> Str { ends.get(name) else name }

type Name = a | b | c | d | e | f

fn ends_of(pairs: [(Name, Name)]) -> Map<Text, Text> { follow_all(targets_of(pairs)) }

fn targets_of(pairs: [(Name, Name)]) -> Map<Text, Text> {
  Map.of(pairs, ((name, target)) => ("{name.name}", "{target.name}"))
}

// Every name that's reached from this one. Six steps are enough for six names.
fn reached(targets: Map<Text, Text>, name: Str) -> Set<Text> {
  var names = Set<Text>(), at: Text = name
  for _ in 0..6 {
    names.add(at)
    at = targets.get(at) else break
  }

  names
}

test "two names are one value just if their redirects meet" (pairs: List<(Name, Name)>) {
  targets = targets_of(pairs)
  ends = follow_all(targets)
  for one in Name.all {
    expect reached(targets, one.name).has(end_of(ends, one.name))
    for other in Name.all {
      do_meet = reached(targets, one.name).has_any(reached(targets, other.name))
      expect (end_of(ends, one.name) == end_of(ends, other.name)) == do_meet
    }
  }
}

expect end_of(ends_of([(:b, :c), (:a, :b), (:c, :d)]), "a") == "d"
expect end_of(ends_of([(:a, :b), (:b, :c), (:c, :b)]), "a") == "b"
expect end_of(ends_of([(:a, :a)]), "a") == "a"

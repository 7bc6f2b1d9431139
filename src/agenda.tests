type SmallGoal = Int where 0 <= it < 5
type SmallLength = Int where 1 <= it < 8

expect joined(2, 3) == 5 and joined(Int.max_value(), 2) == Int.max_value()

test "each goal comes out once, at its shortest length, by the first way that was so short" (
  offered: List<(SmallGoal, SmallLength)>,
) {
  var agenda = Agenda<Int, Int>(), taken = Set<Int>()
  for way, (goal, length) in offered { agenda.offer(goal, way, length) }

  while not agenda.offers.is_empty() {
    length = agenda.next_length()
    expect agenda.take_due(length - 1) is none
    while agenda.take_due(length) is some((goal, way)) {
      expect offered.filter(it => it.0 == goal).map(it => it.1).min() == length
      expect offered.find((goal, length)) == way and taken.add(goal)
    }
  }

  expect offered.all(it => taken.has(it.0))
}

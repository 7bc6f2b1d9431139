// Holds what could be found next, and gives it out shortest first.

// How many stated facts a derivation has.
pub type Length = Int

// Chains that are made of chains can double in length with each declaration. Those that are too
// long to count are still followed, and tie with each other.
pub fn joined(first: Length, second: Length) -> Length { first.saturating_add(second) }

// Each goal has the shortest way to it that has been offered. `order` may also have longer ones.
pub type Agenda<Goal: Key + Plain, Way: Plain> {
  pub readonly offers: Map<Goal, (Way, Length)>,
  order: Heap<(Length, Goal)>,
}

pub fn Agenda.new() -> Agenda<Goal, Way> { Agenda { offers: Map(), order: Heap() } }

pub fn Agenda.offer(edit self, goal: Goal, way: Way, length: Length) {
  claim @offers.get(goal) is some((kept, _))
    and (kept == way or ((old @offers).get(goal) is some((before, _)) and kept == before))
  claim every other: Goal {
    other == goal or @offers.get(other) == (old @offers).get(other)
  }

  if @offers.get(goal) is some((_, shortest)) and shortest <= length { return }
  @offers[goal] = (way, length)
  @order.push((length, goal), (a, b) => a.0 < b.0)
}

// Takes out a goal that can be reached within this length.
pub fn Agenda.take_due(edit self, length: Length) -> (Goal, Way)? {
  claim if result is some((taken, how)) {
    (old @offers).get(taken) is some((kept, _)) and kept == how
  }

  claim every other: Goal {
    @offers.get(other) == if result?.0 == other { none } else { (old @offers).get(other) }
  }

  while @order.peek() is some((due, goal)) and due <= length {
    @order.pop((a, b) => a.0 < b.0)
    if @offers.swap_remove(goal) is some((way, _)) { return (goal, way) }
  }

  none
}

// No goal is due before this length.
pub fn Agenda.next_length(self) -> Length { @order.peek()?.0 else Int.max_value() }

// What a sweep keeps for each place, where the table would keep an entry for each count.

import ./costs { Cost, Goal, combine }

// A way to divide the tail from some place on. Its first piece ends at the place whose index is
// `next`, and it goes on by that place's choice.
pub data Choice { cost: Cost, count: Int, next: Int }

// Returns a choice for each place. The last is right, and a sweep replaces the others.
pub fn blank(size: Size, floor: Int) -> List<Choice> {
  List.filled(size, Choice { cost: floor, count: 0, next: size - 1 })
}

// Returns the choice of a piece up to `end`, and then the rest.
pub fn offer(goal: Goal, piece: Int, end: Int, rest: Choice) -> Choice {
  Choice { cost: combine(goal, piece, rest.cost), count: rest.count + 1, next: end }
}

// Whether it's cheaper, or as cheap with fewer pieces.
pub fn Choice.beats(self, other: Choice) -> Bool {
  @cost < other.cost or (@cost == other.cost and @count < other.count)
}

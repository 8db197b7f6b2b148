// What a division costs, given the costs of its pieces.

pub type Cost = i128

// What to make as low as possible: the sum of the pieces' costs, or the highest of them.
pub type Goal = total | worst

// Returns the cost of two runs of pieces together.
pub fn combine(goal: Goal, a: Cost, b: Cost) -> Cost {
  match goal {
    :total => a + b
    :worst => max(a, b)
  }
}

// Returns the cost that changes nothing when it's combined with a piece's.
pub fn neutral(goal: Goal) -> Cost {
  match goal {
    :total => 0
    :worst => Int.min_value()
  }
}

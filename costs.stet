// What a division costs, given the costs of its pieces.

pub type Cost = i128

// What to make as low as possible: the sum of the pieces' costs, or the highest of them.
pub type Goal = total | worst

// What the caller declares about the costs. It has to hold only among the stretches that the limits
// allow as pieces, and it isn't checked, which would take as long as the general search.
pub type Shape =
  | unknown
  // Running on to a later end adds at least as much to a long stretch as to a short one. For
  // a <= b < c <= d, cost(a, c) + cost(b, d) <= cost(a, d) + cost(b, c). It speeds up :total.
  | convex
  // A stretch costs at least as much as any stretch inside it. It speeds up :worst.
  | growing

// Returns the cost of two runs of pieces together.
pub fn combine(goal: Goal, a: Cost, b: Cost) -> Cost {
  match goal {
    :total => a + b
    :worst => max(a, b)
  }
}

// Returns the cost that changes nothing when it's combined with a division's. A fee may take a
// piece below the lowest Int, but never the first piece, so no division's worst cost is lower.
pub fn neutral(goal: Goal) -> Cost {
  match goal {
    :total => 0
    :worst => Int.min_value()
  }
}

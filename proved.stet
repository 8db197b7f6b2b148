// This file is only here for its proofs, and the package's users can't import it.

import ./cuts { Goal, Limits, Shape, bounds_of }
import ./rules

// A function that takes a closure is proved for the closures that it's given. A table can stand for
// any cost function, so these proofs are about all of them.
pub type Costs = Map<(Int, Int), Int>

fn lookup(costs: Costs, start: Int, end: Int) -> Int { costs.get((start, end)) else 0 }

pub fn divide(
  items: [Int],
  costs: Costs,
  limits: Limits,
  goal: Goal,
  shape: Shape,
) -> cuts.Division<Int> {
  from items
  claim if succeeds { identical(result.pieces.flat_map(piece => piece), items) }
  claim if succeeds {
    every piece in result.pieces { piece.size > 0 }
  }

  claim if succeeds {
    every cut in limits.required { cut == 0 or cut == items.size or result.cuts.has(cut) }
  }

  claim if succeeds {
    every cut in result.cuts { not limits.forbidden.has(cut) }
  }

  division = cuts.divide_by_position(items, (a, b) => lookup(costs, a, b), limits, goal, shape)
  spec bounds = bounds_of(items.size, division.cuts)
  proof pieces_join(items, bounds, division.pieces, division.pieces.size)
  prove every cut in limits.required { bounds.has(cut) } by {
    is_a_bound(items.size, limits, bounds, cut, bounds.size - 1)
  }

  division
}

proof fn pieces_join(items: [Int], bounds: [Int], pieces: [[Int]], count: Int) {
  require 0 <= count <= pieces.size and bounds.size == pieces.size + 1 and bounds[0] == 0
  require every i in 1..bounds.size { 0 <= bounds[i - 1] < bounds[i] <= items.size }
  require every i, piece in pieces { piece == items[bounds[i]..bounds[i + 1]] }
  decreases count
  claim 0 <= bounds[count] <= items.size
    and pieces[..count].flat_map(piece => piece) == items[..bounds[count]]

  if count > 0 {
    pieces_join(items, bounds, pieces, count - 1)
    prove pieces[..count] == pieces[..count - 1] + [pieces[count - 1]]
  }
}

proof fn is_a_bound(size: Int, limits: Limits, bounds: [Int], cut: Int, last: Int) {
  require rules.is_division(size, limits, bounds) and limits.required.has(cut)
  require 0 <= last < bounds.size and 0 <= cut <= bounds[last]
  decreases last
  claim bounds.has(cut)

  if cut < bounds[last] { is_a_bound(size, limits, bounds, cut, last - 1) }
}

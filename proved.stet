// This file is only here for its proofs, and the package's users can't import it.

import ./cuts { Goal, Limits, Shape, bounds_of }
import ./known { Known, has_every_count }
import ./rules

// A function that takes a closure is proved for the closures that it's given. A table can stand for
// any cost function, so these proofs are about all of them.
fn lookup(listed: Known, start: Int, end: Int) -> Int {
  claim result == listed.piece(start, end)

  row = listed.rows.get(start) else return 0
  row.get(end) else 0
}

pub fn divide(
  items: [Int],
  listed: Known,
  limits: Limits,
  goal: Goal,
  shape: Shape,
) -> cuts.Division<Int> {
  from items
  claim never panics
  claim terminates
  claim if succeeds { identical(result.pieces.flat_map(piece => piece), items) }
  claim if succeeds {
    every piece in result.pieces { piece.size > 0 }
  }

  claim if succeeds {
    every cut in limits.required { cut == 0 or cut == items.size or result.cuts.has(cut) }
  }

  claim if succeeds {
    every cut in result.cuts { not limits.forbidden.has(cut) }
  }

  claim if succeeds {
    result.cost == listed.division(bounds_of(items.size, result.cuts), goal)
  }

  claim if succeeds and listed.bears_out(items.size, limits, goal, shape) {
    listed.is_best(items.size, limits, goal, bounds_of(items.size, result.cuts), result.best_costs)
  }

  claim if succeeds { listed.are_real(items.size, limits, goal, result.best_costs) }
  claim if succeeds { has_every_count(items.size, limits, result.best_costs) }
  claim fails
    == (rules.has_bad_cut(items.size, limits) or rules.has_no_division(items.size, limits))

  division = cuts.divide_by_position(items, (a, b) => lookup(listed, a, b), limits, goal, shape)
  spec bounds = bounds_of(items.size, division.cuts)
  proof pieces_join(items, bounds, division.pieces, division.pieces.size)
  prove every cut in limits.required { bounds.has(cut) }

  division
}

proof fn pieces_join(items: [Int], bounds: [Int], pieces: [[Int]], count: Int) {
  require 0 <= count <= pieces.size and bounds.size == pieces.size + 1 and bounds[0] == 0
  require every i in 1..bounds.size { 0 <= bounds[i - 1] < bounds[i] <= items.size }
  require every i, piece in pieces { piece == items[bounds[i]..bounds[i + 1]] }
  decreases count
  claim 0 <= bounds[count] <= items.size
    and pieces[..count].flat_map(piece => piece) == items[..bounds[count]]

  if count > 0 { pieces_join(items, bounds, pieces, count - 1) }
}

// This file is only here for its proofs, and the package's users can't import it.

import ./cuts { BestDivision, Division, Goal, Limits, Shape, bounds_of }
import ./fees { has_problem, is_first_problem }
import ./known { Known, has_every_count }
import ./rules
import ./sweep
import ./tails

// A function that takes a closure is proved for the closures that it's given. A table can stand for
// any cost function, so these proofs are about all of them.
fn lookup(listed: Known, start: Int, end: Int) -> Int {
  claim result == listed.bare(start, end)

  row = listed.rows.get(start) else return 0
  row.get(end) else 0
}

// Whether the pieces are nonempty, join back into the input, and keep every limit.
pub spec fn has_right_pieces(items: [Int], limits: Limits, division: Division<Int>) -> Bool {
  are_right_pieces(items, limits, division.pieces, division.cuts)
}

pub spec fn are_right_pieces(
  items: [Int],
  limits: Limits,
  pieces: [[Int]],
  positions: [Int],
) -> Bool {
  identical(pieces.flat_map(piece => piece), items)
    and limits.min_pieces <= pieces.size <= limits.max_pieces
    and (every piece in pieces {
      piece.size > 0 and limits.min_length <= piece.size <= limits.max_length
    })
    and (every cut in limits.required { cut == 0 or cut == items.size or positions.has(cut) })
    and every cut in positions { not limits.forbidden.has(cut) }
}

// Whether the cost is exact and the listed ones are real, and the division is the best one unless
// the declaration is false.
pub spec fn has_right_costs(
  listed: Known,
  size: Int,
  limits: Limits,
  goal: Goal,
  shape: Shape,
  division: Division<Int>,
) -> Bool {
  bounds = bounds_of(size, division.cuts)
  division.cost == listed.division(bounds, goal)
    and listed.are_real(size, limits, goal, division.best_costs)
    and if listed.bears_out(size, limits, goal, shape) {
      listed.is_best(size, limits, goal, bounds, division.best_costs)
    }
}

pub fn divide_by_position(
  items: [Int],
  listed: Known,
  limits: Limits,
  goal: Goal,
  shape: Shape,
) -> Division<Int> {
  from items
  claim never panics
  claim terminates
  claim before lookup(_, start, end) { rules.is_allowed(items.size, limits, start, end) }
  claim if succeeds { has_right_pieces(items, limits, result) }
  claim if succeeds {
    has_right_costs(listed, items.size, limits, goal, shape, result)
  }

  claim if succeeds { has_every_count(items.size, limits, result.best_costs) }
  claim if succeeds { result.best_costs.keys().is_sorted() }
  claim fails == has_problem(items.size, limits, listed.fees)
  claim if fails problem { is_first_problem(problem, items.size, limits, listed.fees) }
  claim if fails { tails.fill never called and lookup never called }

  division =
    cuts.divide_by_position(items, (a, b) => lookup(listed, a, b), limits, goal, shape, listed.fees)
  proof pieces_are_right(items, limits, division.pieces, division.cuts)
  division
}

// What each stretch costs, by its items. This can stand for any cost function that `divide` takes.
pub data Prices { by_items: Map<List<Int>, Int> }

fn Prices.of(self, piece: [Int]) -> Int { @by_items.get(piece) else 0 }

pub fn divide(
  items: [Int],
  prices: Prices,
  limits: Limits,
  goal: Goal,
  shape: Shape,
  fees: Map<Int, Int>,
) -> Division<Int> {
  from items
  claim terminates

  // Only taking a stretch could panic, and an allowed one is within the sequence.
  claim never panics except [cuts.stretch]
  claim before cuts.stretch<Int>(whole, start, end) {
    whole.size == items.size and rules.is_allowed(items.size, limits, start, end)
  }

  claim before Prices.of(_, piece) {
    any start in 0..items.size {
      any end in start + 1..=items.size {
        piece == items[start..end] and rules.is_allowed(items.size, limits, start, end)
      }
    }
  }

  claim if succeeds { has_right_pieces(items, limits, result) }
  claim every listed: Known {
    if succeeds
        and identical(listed.fees, fees)
        and (every end in 0..=items.size {
          every start in 0..end { prices.of(items[start..end]) == listed.bare(start, end) }
        }) {
      has_right_costs(listed, items.size, limits, goal, shape, result)
    }
  }

  claim if succeeds { has_every_count(items.size, limits, result.best_costs) }
  claim if succeeds { result.best_costs.keys().is_sorted() }
  claim fails == has_problem(items.size, limits, fees)
  claim if fails problem { is_first_problem(problem, items.size, limits, fees) }
  claim if fails { tails.fill never called and Prices.of never called }

  division = cuts.divide(items, piece => prices.of(piece), limits, goal, shape, fees)
  proof pieces_are_right(items, limits, division.pieces, division.cuts)
  division
}

// Whether the cost is exact, and the division is the best one unless the declaration is false.
pub spec fn has_right_cost(
  listed: Known,
  size: Int,
  limits: Limits,
  goal: Goal,
  shape: Shape,
  division: BestDivision<Int>,
) -> Bool {
  bounds = bounds_of(size, division.cuts)
  division.cost == listed.division(bounds, goal)
    and if listed.bears_out(size, limits, goal, shape) {
      listed.is_unbeaten(size, limits, goal, bounds)
    }
}

pub fn best_division_by_position(
  items: [Int],
  listed: Known,
  limits: Limits,
  goal: Goal,
  shape: Shape,
) -> BestDivision<Int> {
  from items
  claim never panics
  claim terminates
  claim if succeeds { are_right_pieces(items, limits, result.pieces, result.cuts) }
  claim if succeeds {
    has_right_cost(listed, items.size, limits, goal, shape, result)
  }

  claim fails == has_problem(items.size, limits, listed.fees)
  claim if fails problem { is_first_problem(problem, items.size, limits, listed.fees) }
  claim if fails {
    sweep.best_bounds never called and tails.fill never called and lookup never called
  }

  division = cuts.best_division_by_position(
    items,
    (a, b) => lookup(listed, a, b),
    limits,
    goal,
    shape,
    listed.fees,
  )
  proof pieces_are_right(items, limits, division.pieces, division.cuts)
  division
}

// This claim's proof follows the whole call, and is only found with no others beside it.
pub fn asks_only_allowed(items: [Int], listed: Known, limits: Limits, goal: Goal, shape: Shape) {
  claim before lookup(_, start, end) { rules.is_allowed(items.size, limits, start, end) }

  _ = cuts.best_division_by_position(
    items,
    (a, b) => lookup(listed, a, b),
    limits,
    goal,
    shape,
    listed.fees,
  )
}

pub fn best_division(
  items: [Int],
  prices: Prices,
  limits: Limits,
  goal: Goal,
  shape: Shape,
  fees: Map<Int, Int>,
) -> BestDivision<Int> {
  from items
  claim terminates
  claim never panics except [cuts.stretch]
  claim before cuts.stretch<Int>(whole, start, end) {
    whole.size == items.size and rules.is_allowed(items.size, limits, start, end)
  }

  claim before Prices.of(_, piece) {
    any start in 0..items.size {
      any end in start + 1..=items.size {
        piece == items[start..end] and rules.is_allowed(items.size, limits, start, end)
      }
    }
  }

  claim if succeeds { are_right_pieces(items, limits, result.pieces, result.cuts) }
  claim every listed: Known {
    if succeeds
        and identical(listed.fees, fees)
        and (every end in 0..=items.size {
          every start in 0..end { prices.of(items[start..end]) == listed.bare(start, end) }
        }) {
      has_right_cost(listed, items.size, limits, goal, shape, result)
    }
  }

  claim fails == has_problem(items.size, limits, fees)
  claim if fails problem { is_first_problem(problem, items.size, limits, fees) }
  claim if fails {
    sweep.best_bounds never called and tails.fill never called and Prices.of never called
  }

  division = cuts.best_division(items, piece => prices.of(piece), limits, goal, shape, fees)
  proof pieces_are_right(items, limits, division.pieces, division.cuts)
  division
}

// The one function that's excepted above doesn't panic on a stretch that's within the sequence.
pub fn stretch(items: [Int], start: Int, end: Int) -> [Int] {
  require 0 <= start < end <= items.size
  claim never panics

  cuts.stretch(items, start, end)
}

// Only one answer is right, so a true declaration gives the same one as no declaration.
pub proof fn shape_changes_nothing(
  items: [Int],
  listed: Known,
  limits: Limits,
  goal: Goal,
  shape: Shape,
  declared: Division<Int>,
  general: Division<Int>,
) {
  spec size = items.size

  require max(declared.pieces.size, general.pieces.size) < Size.max_items()  // Bounds fit a List.
  require listed.bears_out(size, limits, goal, shape)
  require cuts.keeps_limits(items, limits, declared) and cuts.keeps_limits(items, limits, general)
  require has_right_costs(listed, size, limits, goal, shape, declared)
  require has_right_costs(listed, size, limits, goal, :unknown, general)

  claim declared.cuts == general.cuts and declared.cost == general.cost
  claim every count: Int {
    declared.best_costs.get(count) == general.best_costs.get(count)
  }

  spec ours = bounds_of(size, declared.cuts)
  spec theirs = bounds_of(size, general.cuts)

  // Each is the best, so each is as good as the other.
  prove listed.prefers(ours, theirs, goal) and listed.prefers(theirs, ours, goal)
  start_alike(ours, theirs, ours.size)
}

// Nor does asking for the division alone change it, unless a declaration is false.
pub proof fn alone_changes_nothing(
  items: [Int],
  listed: Known,
  limits: Limits,
  goal: Goal,
  shape: Shape,
  best: BestDivision<Int>,
  full: Division<Int>,
) {
  spec size = items.size

  require max(best.pieces.size, full.pieces.size) < Size.max_items()  // Bounds fit a List.
  require listed.bears_out(size, limits, goal, shape)
  require cuts.is_cut_up(items, limits, best.pieces, best.cuts)
  require cuts.keeps_limits(items, limits, full)
  require has_right_cost(listed, size, limits, goal, shape, best)
  require has_right_costs(listed, size, limits, goal, shape, full)

  claim best.cuts == full.cuts and best.cost == full.cost and best.pieces == full.pieces

  spec ours = bounds_of(size, best.cuts)
  spec theirs = bounds_of(size, full.cuts)

  // Each is the best, so each is as good as the other.
  prove listed.prefers(ours, theirs, goal) and listed.prefers(theirs, ours, goal)
  start_alike(ours, theirs, ours.size)
}

// The fee that the caller gave for a position, if any.
spec fn given(listed: Known, position: Int) -> Int { listed.fees.get(position) else 0 }

// A total is what the cost function says of the pieces, plus one fee for each cut and no others.
pub proof fn total_pays_each_cut_once(listed: Known, size: Int, limits: Limits, positions: [Int]) {
  spec bounds = bounds_of(size, positions)

  require rules.is_division(size, limits, bounds)

  claim listed.division(bounds, :total)
    == range_list(1, bounds.size).sum(i => listed.bare(bounds[i - 1], bounds[i]))
      + positions.sum(cut => given(listed, cut))

  if size > 0 { total_so_far(listed, bounds, positions, positions.size) }
}

// The same, of the pieces that come before so many cuts and the one that follows.
proof fn total_so_far(listed: Known, bounds: [Int], positions: [Int], count: Int) {
  require 0 <= count <= positions.size and bounds.size == positions.size + 2 and bounds[0] == 0
  require every i, cut in positions { 0 < cut == bounds[i + 1] }
  decreases count
  claim listed.so_far(bounds[..count + 2], :total)
    == range_list(1, count + 2).sum(i => listed.bare(bounds[i - 1], bounds[i]))
      + positions[..count].sum(cut => given(listed, cut))

  if count > 0 { total_so_far(listed, bounds, positions, count - 1) }
}

// Whether a cost is the highest of the first piece's, and of each later piece's with the fee of the
// cut where it starts.
spec fn is_highest(listed: Known, bounds: [Int], cost: Int) -> Bool {
  if bounds.size < 2 { return false }
  first = listed.bare(bounds[0], bounds[1])
  first <= cost
    and (every i in 1..bounds.size - 1 {
      listed.bare(bounds[i], bounds[i + 1]) + given(listed, bounds[i]) <= cost
    })
    and (first == cost or any i in 1..bounds.size - 1 {
      listed.bare(bounds[i], bounds[i + 1]) + given(listed, bounds[i]) == cost
    })
}

// Under :worst, each piece is charged for the cut where it starts and for no other.
pub proof fn worst_pays_each_cut_once(listed: Known, size: Int, limits: Limits, bounds: [Int]) {
  require size > 0 and rules.is_division(size, limits, bounds)
  claim is_highest(listed, bounds, listed.division(bounds, :worst))

  worst_so_far(listed, bounds)
}

proof fn worst_so_far(listed: Known, bounds: [Int]) {
  require bounds.size > 1 and bounds[0] == 0 and every i in 1..bounds.size { bounds[i] > 0 }
  decreases bounds.size
  claim is_highest(listed, bounds, listed.so_far(bounds, :worst))

  if bounds.size > 2 { worst_so_far(listed, bounds[..bounds.size - 1]) }
}

// If neither has the later cut where they first differ, they don't differ.
proof fn start_alike(ours: [Int], theirs: [Int], count: Int) {
  require 0 <= count <= ours.size and ours.size == theirs.size
  require every i in 0..ours.size { ours[..i] != theirs[..i] or ours[i] == theirs[i] }
  decreases count
  claim ours[..count] == theirs[..count]

  if count > 0 { start_alike(ours, theirs, count - 1) }
}

proof fn pieces_are_right(items: [Int], limits: Limits, pieces: [[Int]], positions: [Int]) {
  require cuts.is_cut_up(items, limits, pieces, positions)
  require not rules.has_bad_cut(items.size, limits)
  claim are_right_pieces(items, limits, pieces, positions)

  spec bounds = bounds_of(items.size, positions)
  pieces_join(items, bounds, pieces, pieces.size)
  prove every cut in limits.required { bounds.has(cut) }
}

proof fn pieces_join(items: [Int], bounds: [Int], pieces: [[Int]], count: Int) {
  require 0 <= count <= pieces.size and bounds.size == pieces.size + 1 and bounds[0] == 0
  require every i in 1..bounds.size { 0 <= bounds[i - 1] < bounds[i] <= items.size }
  require every i, piece in pieces { piece == items[bounds[i]..bounds[i + 1]] }
  decreases count
  claim 0 <= bounds[count] <= items.size
    and pieces[..count].flat_map(piece => piece) == items[..bounds[count]]

  if count > 0 { pieces_join(items, bounds, pieces, count - 1) }
}

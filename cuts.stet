// Divides a sequence into consecutive pieces at the lowest cost.
//
// A position is a number of items from the start, so a cut at 3 falls between items[2] and
// items[3].

pub module

import ./alone
import ./costs
import ./fees { has_problem, is_first_problem }
import ./known { Known, has_every_count }
import ./rules
import ./search { is_answer }

// What a whole division costs. It's wider than a piece's Int, so no total can overflow.
pub type Cost = costs.Cost
pub type Goal = costs.Goal
pub type Shape = costs.Shape
pub type Limits = rules.Limits
pub type Problem = rules.Problem

// The pieces borrow the sequence, so no item is copied.
pub data Division<T> {
  pieces: List<[T]>,
  cuts: List<Int>,  // The positions between the pieces, in order.
  cost: Cost,
  best_costs: Map<Int, Cost>,  // The lowest cost for each possible piece count, fewest first.
}

// A division alone, with no list of best costs.
pub data BestDivision<T> { pieces: List<[T]>, cuts: List<Int>, cost: Cost }

// Returns the cheapest division within the limits, given what any one piece would cost. If several
// tie, the one with the fewest pieces wins, and then the one whose first differing cut is earlier.
//
// A shape that suits the goal selects a faster method. If the costs don't really have that shape,
// the pieces still keep the limits and their cost is still exact, but they may not be the cheapest.
// The same counts are then listed, each with a cost that some division has.
//
// `fees` maps a position to what a cut there adds to the cost of the piece that starts there. A
// shape is declared of the costs without their fees. They aren't a field of Limits, since a program
// that takes Limits apart, or uses it as a key, would no longer compile.
pub fn divide<T>(
  items: [T],
  cost: pure fn([T]) -> Int,
  limits: Limits = Limits {},
  goal: Goal = :total,
  shape: Shape = :unknown,
  fees: Map<Int, Int> = Map(),
) -> Division<T> fails Problem {
  from items
  claim if succeeds { keeps_limits(items, limits, result) }
  claim fails == has_problem(items.size, limits, fees)
  claim if fails problem { is_first_problem(problem, items.size, limits, fees) }
  claim if succeeds { has_every_count(items.size, limits, result.best_costs) }
  claim if succeeds { result.best_costs.keys().is_sorted() }
  claim every listed: Known {
    if succeeds
        and identical(listed.fees, fees)
        and (every end in 0..=items.size {
          every start in 0..end {
            stretch_cost(items, cost, start, end) == listed.bare(start, end)
          }
        }) {
      is_answer(
        listed,
        items.size,
        limits,
        goal,
        shape,
        bounds_of(items.size, result.cuts),
        result.cost,
        result.best_costs,
      )
    }
  }

  divide_by_position(
    items,
    (start, end) => stretch_cost(items, cost, start, end),
    limits,
    goal,
    shape,
    fees,
  )
}

// A program with claims proves some of ours again, for its own cost function. The prover supposes
// that a named function like this returns. Given the same code in a closure, it may instead try to
// show that every stretch is in range, and refuse that program's release.
fn stretch_cost<T>(items: [T], cost: pure fn([T]) -> Int, start: Int, end: Int) -> Int {
  cost(stretch(items, start, end))
}

// It has a name so that proved.stet can say which stretches `divide` takes.
internal fn stretch<T>(items: [T], start: Int, end: Int) -> [T] { items[start..end] }

// The same as `divide`, but asks for the cost of items[start..end] by its two positions, so that
// the caller can look it up in running totals.
pub fn divide_by_position<T>(
  items: [T],
  cost: pure fn(Int, Int) -> Int,
  limits: Limits = Limits {},
  goal: Goal = :total,
  shape: Shape = :unknown,
  fees: Map<Int, Int> = Map(),
) -> Division<T> fails Problem {
  from items
  claim if succeeds { keeps_limits(items, limits, result) }
  claim fails == has_problem(items.size, limits, fees)
  claim if fails problem { is_first_problem(problem, items.size, limits, fees) }
  claim if succeeds { has_every_count(items.size, limits, result.best_costs) }
  claim if succeeds { result.best_costs.keys().is_sorted() }
  claim every listed: Known {
    if succeeds
        and identical(listed.fees, fees)
        and (every end in 0..=items.size {
          every start in 0..end { cost(start, end) == listed.bare(start, end) }
        }) {
      is_answer(
        listed,
        items.size,
        limits,
        goal,
        shape,
        bounds_of(items.size, result.cuts),
        result.cost,
        result.best_costs,
      )
    }
  }

  plan = search.best_plan(items.size, cost, limits, goal, shape, fees)
  (pieces, cuts) = cut_up(items, plan.bounds)
  Division { pieces, cuts, cost: plan.cost, best_costs: plan.best_costs }
}

// Returns the division that `divide` does, without working out the best cost for each count. Unless
// the limits on count change the answer, its memory grows only with the sequence, and its time
// doesn't grow with the number of possible counts.
//
// If the costs don't really have the declared shape, the pieces still keep the limits and their
// cost is still exact, but they may be neither the cheapest nor the ones that `divide` gives.
pub fn best_division<T>(
  items: [T],
  cost: pure fn([T]) -> Int,
  limits: Limits = Limits {},
  goal: Goal = :total,
  shape: Shape = :unknown,
  fees: Map<Int, Int> = Map(),
) -> BestDivision<T> fails Problem {
  from items
  claim if succeeds { is_cut_up(items, limits, result.pieces, result.cuts) }
  claim fails == has_problem(items.size, limits, fees)
  claim if fails problem { is_first_problem(problem, items.size, limits, fees) }
  claim every listed: Known {
    if succeeds
        and identical(listed.fees, fees)
        and (every end in 0..=items.size {
          every start in 0..end {
            stretch_cost(items, cost, start, end) == listed.bare(start, end)
          }
        }) {
      alone.is_answer(
        listed,
        items.size,
        limits,
        goal,
        shape,
        bounds_of(items.size, result.cuts),
        result.cost,
      )
    }
  }

  best_division_by_position(
    items,
    (start, end) => stretch_cost(items, cost, start, end),
    limits,
    goal,
    shape,
    fees,
  )
}

// The same as `best_division`, but asks for the cost of items[start..end] by its two positions.
pub fn best_division_by_position<T>(
  items: [T],
  cost: pure fn(Int, Int) -> Int,
  limits: Limits = Limits {},
  goal: Goal = :total,
  shape: Shape = :unknown,
  fees: Map<Int, Int> = Map(),
) -> BestDivision<T> fails Problem {
  from items
  claim if succeeds { is_cut_up(items, limits, result.pieces, result.cuts) }
  claim fails == has_problem(items.size, limits, fees)
  claim if fails problem { is_first_problem(problem, items.size, limits, fees) }
  claim every listed: Known {
    if succeeds
        and identical(listed.fees, fees)
        and (every end in 0..=items.size {
          every start in 0..end { cost(start, end) == listed.bare(start, end) }
        }) {
      alone.is_answer(
        listed,
        items.size,
        limits,
        goal,
        shape,
        bounds_of(items.size, result.cuts),
        result.cost,
      )
    }
  }

  plan = alone.best_plan(items.size, cost, limits, goal, shape, fees)
  (pieces, cuts) = cut_up(items, plan.bounds)
  BestDivision { pieces, cuts, cost: plan.cost }
}

// Returns the pieces between a division's bounds, and the cuts between those.
fn cut_up<T>(items: [T], bounds: [Int]) -> (List<[T]>, List<Int>) {
  from items

  count = bounds.size - 1
  pieces = List.filled_by(count, i => items[bounds[i]..bounds[i + 1]])
  (pieces, List.filled_by(max(count - 1, 0), i => bounds[i + 1]))
}

// Where a division's pieces start and end.
pub spec fn bounds_of(size: Int, cuts: [Int]) -> [Int] {
  if size == 0 { [0] + cuts } else { [0] + cuts + [size] }
}

// Whether the cuts keep all the limits, and the pieces are the stretches between them.
pub spec fn keeps_limits<T>(items: [T], limits: Limits, division: Division<T>) -> Bool {
  is_cut_up(items, limits, division.pieces, division.cuts)
}

pub spec fn is_cut_up<T>(items: [T], limits: Limits, pieces: [[T]], cuts: [Int]) -> Bool {
  bounds = bounds_of(items.size, cuts)
  rules.is_division(items.size, limits, bounds)
    and pieces.size == bounds.size - 1
    and every i, piece in pieces { identical(piece, items[bounds[i]..bounds[i + 1]]) }
}

// Finds the best division alone, without the best cost for each count.
//
// A sweep finds the best way through the pieces that are in play, however many it takes. If that
// keeps the limits on count, it's the answer. If it doesn't, those limits change the answer, and
// the job goes to the full search.

import ./costs { Cost, Goal, Shape, combine, neutral }
import ./counts
import ./narrow
import ./rules { Limits, Problem }
import ./search
import ./sweep
import ./usable

// With no more counts than this for any place, the table takes about as long as a sweep, and its
// memory grows only with the sequence.
const few_counts = 4

// The bounds are 0, the cuts and the sequence's size. An empty sequence has just the 0.
pub data Route { bounds: List<Int>, cost: Cost }

pub fn best_route(
  size: Size,
  cost: pure fn(Int, Int) -> Int,
  limits: Limits,
  goal: Goal,
  shape: Shape,
) -> Route {
  if swept_route(size, cost, limits, goal, shape) is some(route) { return route }
  plan = search.best_plan(size, cost, limits, goal, shape)
  Route { bounds: plan.bounds, cost: plan.cost }
}

// Returns none to leave the job to the full search. Its memory is freed before that begins.
fn swept_route(
  size: Size,
  cost: pure fn(Int, Int) -> Int,
  limits: Limits,
  goal: Goal,
  shape: Shape,
) -> Route? {
  var places = usable.places(size, limits)
  spans = counts.in_play(places, max(limits.min_pieces, 0), limits.max_pieces)
    else fail Problem.no_division
  if size == 0 { return Route { bounds: [0], cost: 0 } }

  // Only a limit that's at the fewest or the most pieces possible rules out a place altogether. No
  // place is then in play with two counts, so the table is no larger than the sequence.
  if narrow.skips_a_place(spans) { return none }

  // A sweep that's then thrown away could make a short job more than three times as long.
  is_count_limited = limits.min_pieces > 1 or limits.max_pieces < size
  if is_count_limited and narrow.has_few_counts(spans, few_counts) { return none }

  narrow.keep_ends_in_play(edit places, spans)
  bounds = sweep.best_bounds(places, cost, goal, shape)
  if not (limits.min_pieces <= bounds.size - 1 <= limits.max_pieces) { return none }
  Route { cost: cost_of(bounds, cost, goal), bounds }
}

// If the declared shape was false, the pieces may cost less than the sweep's floor.
fn cost_of(bounds: [Int], cost: pure fn(Int, Int) -> Int, goal: Goal) -> Cost {
  var spent = neutral(goal)
  for i in 1..bounds.size { spent = combine(goal, spent, cost(bounds[i - 1], bounds[i])) }
  spent
}

// Finds the best division alone, without the best cost for each count. Where it can, it sweeps the
// places in place of filling the table.

import ./choice { Choice }
import ./costs { Cost, Goal, Shape, combine, neutral }
import ./rules { Limits, Place }
import ./search
import ./sweep
import ./usable

// The bounds are 0, the cuts and the sequence's size. An empty sequence has just the 0.
pub data Route { bounds: List<Int>, cost: Cost }

pub fn best_route(
  size: Size,
  cost: pure fn(Int, Int) -> Int,
  limits: Limits,
  goal: Goal,
  shape: Shape,
) -> Route {
  if swept_route(size, cost, limits, goal, shape) is some(route) { return route }
  plan = search.best_plan(size, cost, limits, goal, shape)
  Route { bounds: plan.bounds, cost: plan.cost }
}

// Returns none to leave the job to the table.
fn swept_route(
  size: Size,
  cost: pure fn(Int, Int) -> Int,
  limits: Limits,
  goal: Goal,
  shape: Shape,
) -> Route? {
  if size == 0 or limits.min_pieces > 1 or limits.max_pieces < size { return none }
  if (goal, shape) is (:total, :convex) | (:worst, :growing) { return none }
  places = usable.places(size, limits)
  bounds = follow(places, sweep.best_choices(places, cost, goal))
  Route { cost: cost_of(bounds, cost, goal), bounds }
}

// Returns the bounds that the choices lead through.
fn follow(places: [Place], choices: [Choice]) -> List<Int> {
  var bounds: List<Int> = [0], at = 0
  for _ in 0..choices[0].count {
    at = choices[at].next
    bounds.push(places[at].position)
  }

  bounds
}

fn cost_of(bounds: [Int], cost: pure fn(Int, Int) -> Int, goal: Goal) -> Cost {
  var spent = neutral(goal)
  for i in 1..bounds.size { spent = combine(goal, spent, cost(bounds[i - 1], bounds[i])) }
  spent
}

// Finds the best division alone, without the best cost for each count.

import ./costs { Cost, Goal, Shape }
import ./rules { Limits }
import ./search

// The bounds are 0, the cuts and the sequence's size. An empty sequence has just the 0.
pub data Route { bounds: List<Int>, cost: Cost }

pub fn best_route(
  size: Size,
  cost: pure fn(Int, Int) -> Int,
  limits: Limits,
  goal: Goal,
  shape: Shape,
) -> Route {
  plan = search.best_plan(size, cost, limits, goal, shape)
  Route { bounds: plan.bounds, cost: plan.cost }
}

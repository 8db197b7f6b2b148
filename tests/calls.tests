// Makes a call in each of the four ways, and checks that they agree.

import cuts { Cost, Goal, Limits, Problem, Shape }
import ./model { Answer }

// Everything that a call takes, but for its cost function.
pub data Call {
  items: List<Int>,
  limits: Limits = Limits {},
  goal: Goal = :total,
  shape: Shape = :unknown,
  fees: Map<Int, Int> = Map(),
}

// Returns the answer, which all four calls have to give.
pub fn Call.answer(self, cost: pure fn([Int]) -> Int) -> Answer fails Problem {
  full = @full(cost)
  expect @alone(cost) returns alone and alone == (full.cuts, full.cost)
  full
}

// Returns what the two full calls give. A false declaration may make it differ from `alone`.
pub fn Call.full(self, cost: pure fn([Int]) -> Int) -> Answer fails Problem {
  Call { items, limits, goal, shape, fees } = self
  division = cuts.divide(items, cost, limits, goal, shape, fees) catch problem {
    @expect_refusal(problem)
    fail problem
  }

  expect cuts.divide_by_position(
    items,
    (a, b) => cost(items[a..b]),
    limits,
    goal,
    shape,
    fees,
  ) returns same
    and same == division
    and same.best_costs.keys() == division.best_costs.keys()
  expect division.pieces == model.stretches(items.size, division.cuts).map(((a, b)) => items[a..b])
  best_costs = division.best_costs.map((count, lowest) => (count, lowest))
  Answer { cuts: division.cuts, cost: division.cost, best_costs }
}

// Returns the cuts and the cost that the two calls for the division alone give.
pub fn Call.alone(self, cost: pure fn([Int]) -> Int) -> (List<Int>, Cost) fails Problem {
  Call { items, limits, goal, shape, fees } = self
  best = cuts.best_division(items, cost, limits, goal, shape, fees) catch problem {
    @expect_refusal(problem)
    fail problem
  }

  expect cuts.best_division_by_position(
    items,
    (a, b) => cost(items[a..b]),
    limits,
    goal,
    shape,
    fees,
  ) returns same and same == best
  expect best.pieces == model.stretches(items.size, best.cuts).map(((a, b)) => items[a..b])
  (best.cuts, best.cost)
}

// Checks that all four calls fail in this way, without asking for a cost.
pub fn Call.expect_refusal(self, problem: Problem) {
  Call { items, limits, goal, shape, fees } = self
  expect cuts.divide(items, _ => unasked(), limits, goal, shape, fees) fails e and e == problem
  expect cuts.best_division(items, _ => unasked(), limits, goal, shape, fees) fails e
    and e == problem
  expect cuts.divide_by_position(items, (_, _) => unasked(), limits, goal, shape, fees) fails e
    and e == problem
  expect cuts.best_division_by_position(
    items,
    (_, _) => unasked(),
    limits,
    goal,
    shape,
    fees,
  ) fails e and e == problem
}

fn unasked() -> Int { panic("a call that has to fail asked for a cost") }

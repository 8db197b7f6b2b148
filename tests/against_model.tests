// Compares the package with the model, on drawn jobs. Where a sequence is too long for the model,
// it compares the faster methods with the general one.

import cuts { Goal, Limits, Shape }
import random
import ./draw {
  Job, Longer, Scale, Short, any_costs, costs_of, faster, scaled, some_job, some_limits, some_scale,
}
import ./model

fn expect_models_answer(job: Job) {
  expect job.answer()
    == model.best(job.size(), (start, end) => job.costs[start][end], job.limits, job.goal, job.fees)
}

// A declaration is about the costs without their fees.
test "any costs and fees give the model's answer, with no declaration or a true one" (
  size: Short,
  goal: Goal,
  seed: u64,
) {
  var rng = random.new(seed)
  for shape in Shape.all {
    for fee_scale in [none, Scale.small] {
      costs = costs_of(shape, size, edit rng)
      expect_models_answer(some_job(costs, goal, shape, edit rng, fee_scale))
    }
  }
}

test "costs and fees at the ends of an Int's range give the model's answer" {
  (goal, shape, scale) = (each(Goal.all), each(Shape.all), each(Scale.all))
  has_fees = each(false, true)
  var rng = random.new(1)
  for round in 0..96 {
    costs = scaled(costs_of(shape, round % 8, edit rng), scale)
    fee_scale: Scale? = if has_fees { some_scale(edit rng) } else { none }
    expect_models_answer(some_job(costs, goal, shape, edit rng, fee_scale))
  }
}

// The general method is given the fees as part of the costs. Returns whether there's a division.
fn expect_general_answer(job: Job) -> Bool {
  var added = copy job.costs
  for start in 1..job.size() {
    for edit cost in added[start] { cost += job.fees.get(start) else 0 }
  }

  expected = Job { costs: added, limits: job.limits, goal: job.goal }.full()
  expect job.answer() == expected
  expected is not none
}

test "a faster method gives the general one's answer" {
  (goal, shape) = each(faster)
  var rng = random.new(1), divided = 0
  for round in 0..1000 {
    costs = costs_of(shape, round % 40, edit rng)
    if expect_general_answer(some_job(costs, goal, shape, edit rng)) { divided += 1 }
  }

  expect divided > 400  // Otherwise this would mostly compare refusals.
}

test "fees give the answer that adding them into the costs does" {
  (goal, shape) = (each(Goal.all), each(Shape.all))
  var rng = random.new(1), divided = 0
  for round in 0..400 {
    costs = costs_of(shape, round % 40, edit rng)
    if expect_general_answer(some_job(costs, goal, shape, edit rng, :small)) { divided += 1 }
  }

  expect divided > 150  // Otherwise this would mostly compare refusals.
}

test "a shape has to hold only among the pieces that the limits allow" {
  (goal, shape) = each(faster)
  var rng = random.new(1), telling = 0
  for round in 0..600 {
    size = 4 + round % 12
    limits = some_limits(size, edit rng)
    job = Job {
      costs: draw.barely_shaped_costs(shape, size, limits, edit rng),
      limits,
      goal,
      shape,
    }

    if expect_general_answer(job) and not model.has_shape_everywhere(shape, job.costs) {
      telling += 1
    }
  }

  expect telling > 150  // Otherwise this would show no more than the tests above.
}

// Checks what has to hold even if the declaration is false.
fn expect_real_answers(job: Job) {
  (full, alone) = (job.full(), job.alone())
  plain = Job { costs: job.costs, limits: job.limits, goal: job.goal }.full()
  expect (full is none) == (plain is none) and (alone is none) == (plain is none)
  (some(found), some(division), some(general)) = (full, alone, plain) else return
  expect found.best_costs.map(entry => entry.0) == general.best_costs.map(entry => entry.0)
  expect found.best_costs.has((model.stretches(job.size(), found.cuts).size, found.cost))
  for (positions, cost) in [(found.cuts, found.cost), division] {
    expect model.is_allowed(job.size(), positions, job.limits)
    paid = model.piece_costs(job.size(), positions, (a, b) => job.costs[a][b], job.fees)
    expect cost == model.overall(paid, job.goal)
  }
}

test "a false declaration keeps the limits and an exact cost, and loses no count" (
  size: Longer,
  goal: Goal,
  shape: Shape,
  scale: Scale,
  seed: u64,
) {
  var rng = random.new(seed)
  costs = scaled(any_costs(size, edit rng), scale)
  expect_real_answers(some_job(costs, goal, shape, edit rng))
}

test "so does one that selects a faster method, with fees or without" {
  (goal, shape) = each(faster)
  has_fees = each(false, true)
  var rng = random.new(1)
  for round in 0..600 {
    costs = scaled(any_costs(round % 50, edit rng), some_scale(edit rng))
    fee_scale: Scale? = if has_fees { some_scale(edit rng) } else { none }
    expect_real_answers(some_job(costs, goal, shape, edit rng, fee_scale))
  }
}

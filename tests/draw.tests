// Draws jobs at random, with costs that often tie.

import cuts { Cost, Goal, Limits, Problem, Shape }
import random
import ./calls { Call }
import ./model { Answer }

// A call whose costs are in a table, by start and end.
pub data Job {
  costs: List<List<Int>>,
  limits: Limits,
  goal: Goal,
  shape: Shape = :unknown,
  fees: Map<Int, Int> = Map(),
}

pub fn Job.size(self) -> Int { @costs.size - 1 }

// Each item is its own position, so a slice shows which stretch it is.
pub fn Job.call(self) -> Call {
  items = List.filled_by(@size(), i => i)
  Call { items, limits: @limits, goal: @goal, shape: @shape, fees: @fees }
}

pub fn Job.cost_of(self, piece: [Int]) -> Int { @costs[piece[0]][piece[0] + piece.size] }

// These three are as in tests/calls.tests, but return none for a refusal.
pub fn Job.answer(self) -> Answer? {
  @call().answer(piece => @cost_of(piece)) catch e { refused(e) }
}

pub fn Job.full(self) -> Answer? {
  @call().full(piece => @cost_of(piece)) catch e { refused(e) }
}

pub fn Job.alone(self) -> (List<Int>, Cost)? {
  @call().alone(piece => @cost_of(piece)) catch e { refused(e) }
}

// No position that's drawn is out of range.
fn refused<T>(problem: Problem) -> T? {
  expect problem is :no_division | :required_and_forbidden(_)
  none
}

// The goals and shapes that select a faster method.
pub const faster: List<(Goal, Shape)> = [(:total, :convex), (:worst, :growing)]

// Returns a job with these costs and some limits, and with fees if they have a scale.
pub fn some_job(
  take costs: List<List<Int>>,
  goal: Goal,
  shape: Shape,
  edit rng: random.Rng,
  fee_scale: Scale? = none,
) -> Job {
  size = costs.size - 1
  limits = some_limits(size, edit rng)
  fees = if fee_scale is some(scale) { some_fees(size, edit rng, scale) } else { Map<Int, Int>() }
  Job { costs, limits, goal, shape, fees }
}

pub type Short = Int where 0 <= it <= 9

// Too long for the model, but long enough for a faster method to skip most of its work.
pub type Longer = Int where 0 <= it <= 60

// Returns a cost for every start and end. A small spread makes ties common.
pub fn any_costs(size: Int, edit rng: random.Rng) -> List<List<Int>> {
  spread = 1 + rng.below(6)
  lowest = -rng.below(3)
  List.filled_by(size + 1, _ => List.filled_by(size + 1, _ => lowest + rng.below(spread)))
}

// Any convex costs can be made this way: each is its neighbors' plus something that's not negative.
pub fn convex_costs(size: Int, edit rng: random.Rng) -> List<List<Int>> {
  var costs = any_costs(size, edit rng)
  rarity = 1 + rng.below(8)
  for length in 3..=size {
    for start in 0..=size - length {
      end = start + length
      extra = if rng.below(rarity) == 0 { rng.below(3) } else { 0 }
      costs[start][end] =
        costs[start][end - 1] + costs[start + 1][end] - costs[start + 1][end - 1] + extra
    }
  }

  costs
}

fn growing_costs(size: Int, edit rng: random.Rng) -> List<List<Int>> {
  var costs = any_costs(size, edit rng)
  spread = 1 + rng.below(4)
  for length in 2..=size {
    for start in 0..=size - length {
      end = start + length
      costs[start][end] = max(costs[start][end - 1], costs[start + 1][end]) + rng.below(spread)
    }
  }

  costs
}

pub fn costs_of(shape: Shape, size: Int, edit rng: random.Rng) -> List<List<Int>> {
  match shape {
    :unknown => any_costs(size, edit rng)
    :convex => convex_costs(size, edit rng)
    :growing => growing_costs(size, edit rng)
  }
}

// Returns costs that have the shape among the pieces that the limits allow, and are noise
// elsewhere. From the shortest up, each piece costs at least what the shape asks, given those
// inside it.
pub fn barely_shaped_costs(
  shape: Shape,
  size: Int,
  limits: Limits,
  edit rng: random.Rng,
) -> List<List<Int>> {
  is_allowed = List.filled_by(size + 1, start => {
    List.filled_by(size + 1, end => model.is_allowed_piece(size, start, end, limits))
  })

  var costs = any_costs(size, edit rng)
  for length in 2..=size {
    for a in 0..=size - length {
      d = a + length
      if not is_allowed[a][d] { continue }
      if model.least_cost(shape, costs, is_allowed, a, d) is some(least) {
        costs[a][d] = least + rng.below(2) * rng.below(3)
      }
    }
  }

  costs
}

// Where costs lie among the Ints. All but the small ones soon add up to more than an Int holds.
pub type Scale = small | highest | lowest | widest

pub fn some_scale(edit rng: random.Rng) -> Scale { Scale.all[rng.below(4)] }

// Shifts and stretches the costs, which keeps their shape and the ties between equal counts.
pub fn scaled(costs: [List<Int>], scale: Scale) -> List<List<Int>> {
  every_cost = costs.flat_map(row => row)
  low = i128(every_cost.min() else 0)
  high = i128(every_cost.max() else 0)
  step = (i128(Int.max_value()) - Int.min_value()) / max(high - low, 1)
  costs.map(row => row.map(cost => match scale {
    :small => cost
    :highest => Int(cost - high + Int.max_value())
    :lowest => Int(cost - low + Int.min_value())
    :widest => Int((cost - low) * step + Int.min_value())
  }))
}

// Each limit is left out of most draws, so that most of them have a division.
pub fn some_limits(size: Int, edit rng: random.Rng) -> Limits {
  var limits = Limits {}
  if rng.below(3) == 0 { limits.min_pieces = rng.below(6) - 1 }
  if rng.below(3) == 0 { limits.max_pieces = rng.below(size + 3) - 1 }
  if rng.below(3) == 0 { limits.min_length = rng.below(5) - 1 }
  if rng.below(3) == 0 { limits.max_length = rng.below(size + 3) - 1 }
  if rng.below(2) == 0 { limits.required = some_positions(size, edit rng) }
  if rng.below(2) == 0 { limits.forbidden = some_positions(size, edit rng) }
  limits
}

fn some_positions(size: Int, edit rng: random.Rng) -> List<Int> {
  List.filled_by(rng.below(size / 3 + 2), _ => rng.below(size + 1))
}

// Returns fees at a few positions or at most of them, the ends included. Small ones make ties, and
// large ones move a start's best end far from its neighbors'.
pub fn some_fees(size: Int, edit rng: random.Rng, scale: Scale = :small) -> Map<Int, Int> {
  spread = [1, 3, 10, 60][rng.below(4)]
  var fees = Map<Int, Int>()
  for _ in 0..=rng.below(2 * size + 1) {
    fee = rng.below(2 * spread + 1) - spread
    fees[rng.below(size + 1)] = match scale {
      :small => fee
      :highest => Int.max_value() - fee.abs()
      :lowest => Int.min_value() + fee.abs()
      :widest => Int.max_value() / spread * fee
    }
  }

  fees
}

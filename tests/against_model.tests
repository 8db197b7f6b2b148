// Compares the package with the model, on short sequences whose costs often tie.

import cuts { Goal, Limits, Shape }
import random
import ./model { Answer }

type Short = Int where 0 <= it <= 9

// Too long for the model, but long enough for a faster method to skip most of its work.
type Longer = Int where 0 <= it <= 60

// Returns a cost for every start and end. A small spread makes ties common.
fn any_costs(size: Int, edit rng: random.Rng) -> List<List<Int>> {
  spread = 1 + rng.below(6)
  lowest = -rng.below(3)
  List.filled_by(size + 1, _ => List.filled_by(size + 1, _ => lowest + rng.below(spread)))
}

// Any convex costs can be made this way: each is its neighbors' plus something that's not negative.
fn convex_costs(size: Int, edit rng: random.Rng) -> List<List<Int>> {
  var costs = any_costs(size, edit rng)
  rarity = 1 + rng.below(8)
  for length in 3..=size {
    for start in 0..=size - length {
      end = start + length
      extra = if rng.below(rarity) == 0 { rng.below(3) } else { 0 }
      costs[start][end] =
        costs[start][end - 1] + costs[start + 1][end] - costs[start + 1][end - 1] + extra
    }
  }

  costs
}

fn growing_costs(size: Int, edit rng: random.Rng) -> List<List<Int>> {
  var costs = any_costs(size, edit rng)
  spread = 1 + rng.below(4)
  for length in 2..=size {
    for start in 0..=size - length {
      end = start + length
      costs[start][end] = max(costs[start][end - 1], costs[start + 1][end]) + rng.below(spread)
    }
  }

  costs
}

fn costs_of(shape: Shape, size: Int, edit rng: random.Rng) -> List<List<Int>> {
  match shape {
    :unknown => any_costs(size, edit rng)
    :convex => convex_costs(size, edit rng)
    :growing => growing_costs(size, edit rng)
  }
}

// Returns costs that have the shape among the pieces that the limits allow, and are noise
// elsewhere. From the shortest up, each piece costs at least what the shape asks, given those
// inside it.
fn barely_shaped_costs(
  shape: Shape,
  size: Int,
  limits: Limits,
  edit rng: random.Rng,
) -> List<List<Int>> {
  is_allowed = List.filled_by(size + 1, start => {
    List.filled_by(size + 1, end => model.is_allowed_piece(size, start, end, limits))
  })

  var costs = any_costs(size, edit rng)
  for length in 2..=size {
    for a in 0..=size - length {
      d = a + length
      if not is_allowed[a][d] { continue }
      if model.least_cost(shape, costs, is_allowed, a, d) is some(least) {
        costs[a][d] = least + rng.below(2) * rng.below(3)
      }
    }
  }

  costs
}

// Where costs lie among the Ints. All but the small ones soon add up to more than an Int holds.
type Scale = small | highest | lowest | widest

// Shifts and stretches the costs, which keeps their shape and the ties between equal counts.
fn scaled(costs: [List<Int>], scale: Scale) -> List<List<Int>> {
  every_cost = costs.flat_map(row => row)
  low = i128(every_cost.min() else 0)
  high = i128(every_cost.max() else 0)
  step = (i128(Int.max_value()) - Int.min_value()) / max(high - low, 1)
  costs.map(row => row.map(cost => match scale {
    :small => cost
    :highest => Int(cost - high + Int.max_value())
    :lowest => Int(cost - low + Int.min_value())
    :widest => Int((cost - low) * step + Int.min_value())
  }))
}

// Each limit is left out of most draws, so that most of them have a division.
fn some_limits(size: Int, edit rng: random.Rng) -> Limits {
  var limits = Limits {}
  if rng.below(3) == 0 { limits.min_pieces = rng.below(6) - 1 }
  if rng.below(3) == 0 { limits.max_pieces = rng.below(size + 3) - 1 }
  if rng.below(3) == 0 { limits.min_length = rng.below(5) - 1 }
  if rng.below(3) == 0 { limits.max_length = rng.below(size + 3) - 1 }
  if rng.below(2) == 0 { limits.required = some_positions(size, edit rng) }
  if rng.below(2) == 0 { limits.forbidden = some_positions(size, edit rng) }
  limits
}

fn some_positions(size: Int, edit rng: random.Rng) -> List<Int> {
  List.filled_by(rng.below(size / 3 + 2), _ => rng.below(size + 1))
}

// Returns fees at a few positions or at most of them, the ends included. Small ones make ties, and
// large ones move a start's best end far from its neighbors'.
fn some_fees(size: Int, edit rng: random.Rng, scale: Scale = :small) -> Map<Int, Int> {
  spread = [1, 3, 10, 60][rng.below(4)]
  var fees = Map<Int, Int>()
  for _ in 0..=rng.below(2 * size + 1) {
    fee = rng.below(2 * spread + 1) - spread
    fees[rng.below(size + 1)] = match scale {
      :small => fee
      :highest => Int.max_value() - fee.abs()
      :lowest => Int.min_value() + fee.abs()
      :widest => Int.max_value() / spread * fee
    }
  }

  fees
}

// Each item is its own position, so a slice shows which stretch it is.
fn cost_of(piece: [Int], costs: [List<Int>]) -> Int { costs[piece[0]][piece[0] + piece.size] }

// Returns the full call's answer in the model's terms, and checks that both ways of giving costs
// give it.
fn answer(
  size: Int,
  costs: [List<Int>],
  limits: Limits,
  goal: Goal,
  shape: Shape = :unknown,
  fees: Map<Int, Int> = Map(),
) -> Answer? {
  items = List.filled_by(size, i => i)
  division = cuts.divide_by_position(
    items,
    (a, b) => costs[a][b],
    limits,
    goal,
    shape,
    fees,
  ) catch e {
    expect e is :no_division | :required_and_forbidden(_)
    expect cuts.divide(items, piece => cost_of(piece, costs), limits, goal, shape, fees) fails same
      and same == e
    return none
  }

  by_slice = cuts.divide(items, piece => cost_of(piece, costs), limits, goal, shape, fees) catch e {
    panic("only `divide` failed: {e}")
  }

  expect by_slice == division and by_slice.best_costs.keys() == division.best_costs.keys()
  expect division.pieces == model.stretches(size, division.cuts).map(((a, b)) => items[a..b])
  best_costs = division.best_costs.map((count, cost) => (count, cost))
  Answer { cuts: division.cuts, cost: division.cost, best_costs }
}

// Returns the cuts and the cost of the division alone, and checks that both ways of giving costs
// give them, or else fail as the full call does.
fn answer_alone(
  size: Int,
  costs: [List<Int>],
  limits: Limits,
  goal: Goal,
  shape: Shape,
  fees: Map<Int, Int> = Map(),
) -> (List<Int>, i128)? {
  items = List.filled_by(size, i => i)
  best = cuts.best_division_by_position(
    items,
    (a, b) => costs[a][b],
    limits,
    goal,
    shape,
    fees,
  ) catch e {
    expect cuts.divide(items, _ => 0, limits, goal, fees: fees) fails full and full == e
    expect cuts.best_division(items, _ => panic("asked"), limits, goal, shape, fees) fails same
      and same == e
    return none
  }

  by_slice = cuts.best_division(
    items,
    piece => cost_of(piece, costs),
    limits,
    goal,
    shape,
    fees,
  ) catch e {
    panic("only `best_division` failed: {e}")
  }

  expect by_slice == best
  expect best.pieces == model.stretches(size, best.cuts).map(((a, b)) => items[a..b])
  (best.cuts, best.cost)
}

fn division_of(full: Answer?) -> (List<Int>, i128)? { full.map(found => (found.cuts, found.cost)) }

test "any costs give the model's answer" (size: Short, goal: Goal, seed: u64) {
  var rng = random.new(seed)
  costs = any_costs(size, edit rng)
  limits = some_limits(size, edit rng)
  expected = model.best(size, (start, end) => costs[start][end], limits, goal)
  expect answer(size, costs, limits, goal) == expected
  expect answer_alone(size, costs, limits, goal, :unknown) == division_of(expected)
}

test "a true declaration gives the model's answer" (
  size: Short,
  goal: Goal,
  shape: Shape,
  seed: u64,
) {
  var rng = random.new(seed)
  costs = costs_of(shape, size, edit rng)
  limits = some_limits(size, edit rng)
  expected = model.best(size, (start, end) => costs[start][end], limits, goal)
  expect answer(size, costs, limits, goal, shape) == expected
  expect answer_alone(size, costs, limits, goal, shape) == division_of(expected)
}

test "costs at the ends of an Int's range give the model's answer" {
  (goal, shape, scale) = (each(Goal.all), each(Shape.all), each(Scale.all))
  var rng = random.new(1)
  for round in 0..80 {
    size = round % 8
    costs = scaled(costs_of(shape, size, edit rng), scale)
    limits = some_limits(size, edit rng)
    expected = model.best(size, (start, end) => costs[start][end], limits, goal)
    expect answer(size, costs, limits, goal, shape) == expected
    expect answer_alone(size, costs, limits, goal, shape) == division_of(expected)
  }
}

test "a faster method gives the general one's answer" {
  (goal, shape) = each((Goal.total, Shape.convex), (Goal.worst, Shape.growing))
  var rng = random.new(1), divided = 0
  for round in 0..1000 {
    size = round % 40
    costs = costs_of(shape, size, edit rng)
    limits = some_limits(size, edit rng)
    expected = answer(size, costs, limits, goal)
    expect answer(size, costs, limits, goal, shape) == expected
    expect answer_alone(size, costs, limits, goal, shape) == division_of(expected)
    if expected is not none { divided += 1 }
  }

  expect divided > 400  // Otherwise this would mostly compare refusals.
}

// A short sequence under a limit on count is mostly left to the table, so these are longer. The
// limits on count are drawn near the best division's, where they may or may not change the answer.
test "near a limit on count, the division alone is the full call's, and asks only what's in play" {
  (goal, shape) = (each(Goal.all), each(Shape.all))
  var rng = random.new(1), changed = 0, unchanged = 0
  for round in 0..300 {
    size = 12 + round % 30
    costs = costs_of(shape, size, edit rng)
    free = Limits { ..some_limits(size, edit rng), min_pieces: 0, max_pieces: size }
    best = answer(size, costs, free, goal) else continue
    count = best.cuts.size + 1
    limits = Limits {
      ..free,
      min_pieces: count + 2 - rng.below(10),
      max_pieces: count - 2 + rng.below(12),
    }

    expected = division_of(answer(size, costs, limits, goal))
    expect answer_alone(size, costs, limits, goal, shape) == expected
    if expected is none { continue }
    if expected == division_of(best) { unchanged += 1 } else { changed += 1 }

    in_play = model.pieces_in_play_by_counting(size, limits)
    _ = cuts.best_division_by_position(
      List.filled(size, 0),
      limits: limits,
      goal: goal,
      shape: shape,
      cost: (start, end) => {
        if not in_play.has((start, end)) { panic("asked about {start}..{end} of {size}") }
        costs[start][end]
      },
    )
  }

  expect changed > 20 and unchanged > 80  // Otherwise this would mostly compare refusals.
}

test "a shape has to hold only among the pieces that the limits allow" {
  (goal, shape) = each((Goal.total, Shape.convex), (Goal.worst, Shape.growing))
  var rng = random.new(1), telling = 0
  for round in 0..600 {
    size = 4 + round % 12
    limits = some_limits(size, edit rng)
    costs = barely_shaped_costs(shape, size, limits, edit rng)
    expected = answer(size, costs, limits, goal)
    expect answer(size, costs, limits, goal, shape) == expected
    expect answer_alone(size, costs, limits, goal, shape) == division_of(expected)
    if expected is not none and not model.has_shape_everywhere(shape, costs) { telling += 1 }
  }

  expect telling > 150  // Otherwise this would show no more than the test above.
}

test "a false declaration keeps the limits and an exact cost, and loses no count" (
  size: Longer,
  goal: Goal,
  shape: Shape,
  scale: Scale,
  seed: u64,
) {
  var rng = random.new(seed)
  costs = scaled(any_costs(size, edit rng), scale)
  limits = some_limits(size, edit rng)
  declared = answer(size, costs, limits, goal, shape)
  general = answer(size, costs, limits, goal)
  expect (declared is none) == (general is none)
  found = declared else return
  pieces = model.stretches(size, found.cuts)
  expect model.is_allowed(size, found.cuts, limits)
  expect found.cost
    == model.overall(model.piece_costs(size, found.cuts, (a, b) => costs[a][b]), goal)
  expect found.best_costs.has((pieces.size, found.cost))
  expect found.best_costs.map(entry => entry.0) == (try general).best_costs.map(entry => entry.0)
}

test "a false declaration keeps the limits and an exact cost for the division alone" {
  (goal, shape) = each((Goal.total, Shape.convex), (Goal.worst, Shape.growing))
  var rng = random.new(1)
  for round in 0..600 {
    size = round % 50
    costs = scaled(any_costs(size, edit rng), Scale.all[rng.below(4)])
    limits = some_limits(size, edit rng)
    declared = answer_alone(size, costs, limits, goal, shape)
    expect (declared is none) == (answer(size, costs, limits, goal) is none)
    (positions, cost) = declared else continue
    expect model.is_allowed(size, positions, limits)
    expect cost == model.overall(model.piece_costs(size, positions, (a, b) => costs[a][b]), goal)
  }
}

test "no method asks for the cost of a piece that the limits rule out" (
  size: Longer,
  goal: Goal,
  shape: Shape,
  seed: u64,
) {
  var rng = random.new(seed)
  costs = any_costs(size, edit rng)
  limits = some_limits(size, edit rng)
  _ = cuts.divide_by_position(
    List.filled(size, 0),
    limits: limits,
    goal: goal,
    shape: shape,
    cost: (start, end) => {
      if not model.is_allowed_piece(size, start, end, limits) {
        panic("asked about {start}..{end}")
      }

      costs[start][end]
    },
  ) catch :no_division | :required_and_forbidden(_) {
    return
  }
}

test "every method works only on pieces that some division within all the limits has" {
  (goal, shape) = (each(Goal.all), each(Shape.all))
  var rng = random.new(1), divided = 0
  for round in 0..600 {
    size = 1 + round % 11
    costs = any_costs(size, edit rng)
    limits = some_limits(size, edit rng)
    in_play = model.pieces_in_play(size, limits)
    if in_play.is_empty() { continue }
    divided += 1
    _ = cuts.divide_by_position(
      List.filled(size, 0),
      limits: limits,
      goal: goal,
      shape: shape,
      cost: (start, end) => {
        if not in_play.has((start, end)) { panic("asked about {start}..{end} of {size}") }
        costs[start][end]
      },
    )

    _ = cuts.best_division_by_position(
      List.filled(size, 0),
      limits: limits,
      goal: goal,
      shape: shape,
      cost: (start, end) => {
        if not in_play.has((start, end)) { panic("asked about {start}..{end} of {size}, alone") }
        costs[start][end]
      },
    )
  }

  expect divided > 200  // Otherwise this would mostly skip refusals.
}

test "fees give the model's answer, whatever is truly declared of the costs without them" (
  size: Short,
  goal: Goal,
  shape: Shape,
  seed: u64,
) {
  var rng = random.new(seed)
  costs = costs_of(shape, size, edit rng)
  (limits, fees) = (some_limits(size, edit rng), some_fees(size, edit rng))
  expected = model.best(size, (start, end) => costs[start][end], limits, goal, fees)
  expect answer(size, costs, limits, goal, shape, fees) == expected
  expect answer_alone(size, costs, limits, goal, shape, fees) == division_of(expected)
}

test "fees and costs at the ends of an Int's range give the model's answer" {
  (goal, shape, scale) = (each(Goal.all), each(Shape.all), each(Scale.all))
  var rng = random.new(1)
  for round in 0..96 {
    size = round % 8
    costs = scaled(costs_of(shape, size, edit rng), scale)
    limits = some_limits(size, edit rng)
    fees = some_fees(size, edit rng, Scale.all[rng.below(4)])
    expected = model.best(size, (start, end) => costs[start][end], limits, goal, fees)
    expect answer(size, costs, limits, goal, shape, fees) == expected
    expect answer_alone(size, costs, limits, goal, shape, fees) == division_of(expected)
  }
}

// These are too long for the model, so the general method is given the fees as part of the costs.
test "fees give the answer that adding them into the costs does" {
  (goal, shape) = (each(Goal.all), each(Shape.all))
  var rng = random.new(1), divided = 0
  for round in 0..400 {
    size = round % 40
    costs = costs_of(shape, size, edit rng)
    (limits, fees) = (some_limits(size, edit rng), some_fees(size, edit rng))
    var added = copy costs
    for start in 1..size {
      for edit cost in added[start] { cost += fees.get(start) else 0 }
    }

    expected = answer(size, added, limits, goal)
    expect answer(size, costs, limits, goal, shape, fees) == expected
    expect answer_alone(size, costs, limits, goal, shape, fees) == division_of(expected)
    if expected is not none { divided += 1 }
  }

  expect divided > 150  // Otherwise this would mostly compare refusals.
}

test "with fees, a false declaration keeps the limits and an exact cost, and loses no count" {
  (goal, shape) = each((Goal.total, Shape.convex), (Goal.worst, Shape.growing))
  var rng = random.new(1)
  for round in 0..400 {
    size = round % 40
    costs = scaled(any_costs(size, edit rng), Scale.all[rng.below(4)])
    limits = some_limits(size, edit rng)
    fees = some_fees(size, edit rng, Scale.all[rng.below(4)])
    full = answer(size, costs, limits, goal, shape, fees)
    alone = answer_alone(size, costs, limits, goal, shape, fees)
    plain = answer(size, costs, limits, goal)
    expect full.map(found => found.best_costs.map(entry => entry.0))
      == plain.map(found => found.best_costs.map(entry => entry.0))
    expect (alone is none) == (plain is none)
    for division in [division_of(full), alone] {
      (positions, cost) = division else continue
      expect model.is_allowed(size, positions, limits)
      paid = model.piece_costs(size, positions, (a, b) => costs[a][b], fees)
      expect cost == model.overall(paid, goal)
    }
  }
}

test "a fee that can't be paid changes nothing, even under a false declaration" {
  (goal, shape) = each((Goal.total, Shape.convex), (Goal.worst, Shape.growing))
  var rng = random.new(1)
  for round in 0..300 {
    size = 1 + round % 30
    costs = any_costs(size, edit rng)
    limits = some_limits(size, edit rng)
    in_play = model.pieces_in_play_by_counting(size, limits)
    var fees = Map.of_pairs([(0, -9), (size, 9)])
    for position in 1..size {
      fees[position] = if in_play.any(piece => piece.0 == position) { 0 } else { -9 }
    }

    expect answer(size, costs, limits, goal, shape, fees)
      == answer(size, costs, limits, goal, shape)
    expect answer_alone(size, costs, limits, goal, shape, fees)
      == answer_alone(size, costs, limits, goal, shape)
  }
}

// A limit on count only rules out a position if it's at the fewest or the most that's possible.
test "nor does a fee change anything where it takes a limit on count to rule out the cut" {
  (goal, shape) = each((Goal.total, Shape.convex), (Goal.worst, Shape.growing))
  var rng = random.new(each(0..4)), telling = 0
  for round in 0..150 {
    size = 8 + round % 30
    costs = List.filled_by(size + 1, _ => List.filled_by(size + 1, _ => rng.below(100)))
    shortest = 1 + rng.below(4)
    free = Limits {
      min_length: shortest,
      max_length: shortest + 1 + rng.below(8),
      required: List.filled_by(rng.below(2), _ => rng.below(size)),
      forbidden: List.filled_by(rng.below(3), _ => rng.below(size)),
    }

    counts = (answer(size, costs, free, goal) else continue).best_costs.map(entry => entry.0)
    limits = if rng.below(2) == 0 {
      Limits { ..free, max_pieces: counts[0] }
    } else {
      Limits { ..free, min_pieces: counts[counts.size - 1] }
    }

    cut_at = Set.of(model.pieces_in_play_by_counting(size, limits).map(piece => piece.0))
    if model.pieces_in_play_by_counting(size, free).any(piece => not cut_at.has(piece.0)) {
      telling += 1
    }

    // Half the jobs have fees that can be paid, too.
    var payable = if round % 2 == 0 { Map<Int, Int>() } else { some_fees(size, edit rng) }
    payable.retain((at, _) => cut_at.has(at))
    var fees = copy payable
    for at in 1..size {
      if not cut_at.has(at) { fees[at] = rng.below(200) - 100 }
    }

    expect answer(size, costs, limits, goal, shape, fees)
      == answer(size, costs, limits, goal, shape, payable)
    expect answer_alone(size, costs, limits, goal, shape, fees)
      == answer_alone(size, costs, limits, goal, shape, payable)
  }

  expect telling > 50  // Otherwise the other limits would mostly rule out the same cuts.
}

test "with fees, every method works only on pieces that some division within all the limits has" {
  (goal, shape) = (each(Goal.all), each(Shape.all))
  var rng = random.new(1), divided = 0
  for round in 0..300 {
    size = 1 + round % 30
    costs = any_costs(size, edit rng)
    (limits, fees) = (some_limits(size, edit rng), some_fees(size, edit rng))
    in_play = model.pieces_in_play_by_counting(size, limits)
    if in_play.is_empty() { continue }
    divided += 1
    items = List.filled_by(size, i => i)
    _ = cuts.divide(items, piece => cost_in_play(piece, costs, in_play), limits, goal, shape, fees)
    _ = cuts.best_division(
      items,
      piece => cost_in_play(piece, costs, in_play),
      limits,
      goal,
      shape,
      fees,
    )
  }

  expect divided > 100  // Otherwise this would mostly skip refusals.
}

fn cost_in_play(piece: [Int], costs: [List<Int>], in_play: Set<(Int, Int)>) -> Int {
  (start, end) = (piece[0], piece[0] + piece.size)
  if not in_play.has((start, end)) { panic("asked about {start}..{end}") }
  costs[start][end]
}

// A cost function may take as long as its stretch is. Lengths are counted here in the positions
// where a cut may fall, which is in items if nothing is limited.
test "the convex division alone asks about no stretch over four times its longest piece" {
  var rng = random.new(1), telling = 0
  for round in 0..400 {
    size = 20 + round % 40
    costs = convex_costs(size, edit rng)
    limits = Limits { ..some_limits(size, edit rng), min_pieces: 0, max_pieces: size }
    var fees = if round % 3 == 0 { Map<Int, Int>() } else { some_fees(size, edit rng) }
    if round % 3 == 1 { fees = Map.of_pairs(fees.map((at, fee) => (at, 1000 * fee))) }
    (positions, _) = answer_alone(size, costs, limits, :total, :convex, fees) else continue
    starts = Set.of(model.pieces_in_play_by_counting(size, limits).map(piece => piece.0)).keys()
    lengths = model.stretches(size, positions).map(((a, b)) => starts.count(at => a <= at < b))
    longest = lengths.max() else panic("no pieces")
    if 4 * longest < starts.size { telling += 1 }
    _ = cuts.best_division_by_position(
      List.filled(size, 0),
      limits: limits,
      shape: :convex,
      fees: fees,
      cost: (start, end) => {
        if starts.count(at => start <= at < end) > 4 * longest {
          panic("asked about {start}..{end}, though the longest piece is {longest}")
        }

        costs[start][end]
      },
    )
  }

  expect telling > 100  // Otherwise hardly any stretch could be too long.
}

// Examples of fees at cuts.

import cuts { Cost, Goal, Limits, Problem, Shape }
import random
import ./calls { Call }
import ./draw { Job }
import ./model

const pages: List<Int> = [12, 30, 8, 22, 15, 19, 25, 6]
const readings: List<Int> = [20, 22, 19, 21, 48, 52, 50, 49, 51, 30, 29, 31]

// Returns the cuts, the cost and the best costs.
fn divided(
  items: [Int],
  cost: pure fn([Int]) -> Int,
  limits: Limits,
  goal: Goal,
  shape: Shape,
  fees: [(Int, Int)],
) -> (List<Int>, Cost, List<Cost>) {
  answer = Call { items, limits, goal, shape, fees: Map.of(fees, pair => pair) }.answer(cost)
  (answer.cuts, answer.cost, answer.best_costs.map(entry => entry.1))
}

// A sum of pages is growing, whatever the fees are, so each shape has to give the same answer.
fn installments(
  fees: [(Int, Int)],
  shape: Shape,
  limits: Limits = Limits { max_pieces: 3 },
) -> (List<Int>, Cost, List<Cost>) {
  divided(pages, piece => piece.sum(), limits, :worst, shape, fees)
}

fn spread(piece: [Int]) -> Int { (piece.max() else 0) - (piece.min() else 0) }

fn periods(fees: [(Int, Int)], limits: Limits = Limits {}) -> (List<Int>, Cost, List<Cost>) {
  divided(readings, piece => spread(piece) + 10, limits, :total, :unknown, fees)
}

fn expect_refusal(limits: Limits, fees: [(Int, Int)], problem: Problem) {
  Call { items: pages, limits, fees: Map.of(fees, pair => pair) }.expect_refusal(problem)
}

test "a fee is free while its piece isn't the worst, and moves the cut once it would be" {
  shape = each(Shape.all)
  expect installments([], shape) == ([2, 5], 50, [137, 72, 50])
  expect installments([(2, 5)], shape) == ([2, 5], 50, [137, 72, 50])
  expect installments([(2, 6)], shape) == ([3, 5], 50, [137, 72, 50])
}

test "a fee is paid by the piece that starts at the cut, if that's still the best" {
  shape = each(Shape.all)
  expect installments([(5, 1)], shape) == ([2, 5], 51, [137, 72, 51])
  expect installments([(5, 20)], shape) == ([3, 6], 56, [137, 72, 56])
}

test "a required cut pays its fee, and a forbidden one never does" {
  limits = Limits { max_pieces: 3, required: [3], forbidden: [2] }
  expect installments([(3, 20), (2, -99)], each(Shape.all), limits) == ([3, 5], 57, [107, 57])
}

test "a total includes the fee of every cut that's made" {
  expect periods([(4, 1), (9, 2)], Limits { max_pieces: 4 }) == ([4, 9], 42, [43, 47, 42, 51])
  (positions, cost, _) = periods([(4, 4)])
  expect positions.is_empty() and cost == 43
}

test "a negative fee favors a place, and a tie still goes to fewer pieces" {
  cases: List<(Int, List<Int>, Cost)> = [(-12, [4, 9], 39), (-13, [4, 6, 9], 38)]
  for (fee, best_cuts, best_cost) in cases {
    (positions, cost, _) = periods([(6, fee)])
    expect positions == best_cuts and cost == best_cost
  }
}

test "growing costs with fees divide a sequence that's far too long for the general method" {
  items = List.filled(100_000, 0)
  fees = Map.of_pairs([(10_000, -40_000), (70_000, 5)])
  division =
    cuts.divide(items, piece => piece.size, Limits { max_pieces: 4 }, :worst, :growing, fees)
  expect division.cuts == [10_000, 66_666, 83_333] and division.cost == 16_667
}

// The piece from 100 has room for 50,000 more items, and the last one can't start at 99,700 for
// free.
test "with fees, growing costs give the division alone of a sequence too long for any other" {
  items = List.filled(100_000, 0)
  fees = Map.of_pairs([(100, -50_000), (99_700, 1)])
  division = cuts.best_division(
    items,
    piece => max(piece.size - 300, 0),
    goal: :worst,
    shape: :growing,
    fees: fees,
  )
  expect division.cuts == [100] + List.filled_by(166, i => 50_201 + 300 * i)
  expect division.cost == 0
}

test "a fee at either end is ignored" {
  expect installments([(0, 100), (8, 100)], each(Shape.all)) == ([2, 5], 50, [137, 72, 50])
  expect divided([], _ => 7, Limits {}, each(Goal.all), :unknown, [(0, 100)]) == ([], 0, [0])
}

// No division can cut at 1, since nine pages won't fit in two pieces of four.
test "a fee that the limits on count and length rule out together changes nothing" {
  book = [4, 2, 2, 9, 2, 1, 1, 2, 4, 8]
  limits = Limits { max_pieces: 3, max_length: 4 }
  fees = each(List<(Int, Int)>(), [(1, 1)], [(1, 1000)], [(1, -1000)])
  expect divided(book, off_ten, limits, :worst, :growing, fees) == ([2, 6], 25, [25])
  expect divided(book, off_ten, limits, :worst, :unknown, fees) == ([3, 7], 16, [16])
}

// It isn't growing.
fn off_ten(piece: [Int]) -> Int { (piece.sum() - 10).pow(2) }

test "a fee outside the sequence is refused, even if it's 0" {
  position = each(9, -1, Int.min_value(), Int.max_value())
  expect_refusal(
    Limits { max_pieces: 3 },
    [(2, 1), (position, each(100, 0)), (10, 1)],
    :out_of_range(position),
  )
}

test "a mistake in the cuts is reported before one in the fees, and that before no division" {
  expect_refusal(Limits { max_pieces: 3, required: [-1] }, [(9, 100)], :out_of_range(-1))
  expect_refusal(Limits { forbidden: [11] }, [(9, 100)], :out_of_range(11))
  expect_refusal(Limits { required: [2], forbidden: [2] }, [(9, 100)], :required_and_forbidden(2))

  impossible = each(Limits { max_pieces: 0 }, Limits { min_length: 3, max_length: 3 })
  expect_refusal(impossible, [(9, 100)], :out_of_range(9))
  expect_refusal(impossible, [(3, -100)], :no_division)
}

test "a piece's cost with its fee may be beyond an Int" {
  (shape, singles) = (each(Shape.all), Limits { max_length: 1 })
  (high, low) = (Int.max_value(), Int.min_value())
  cases: List<(Int, Goal, Cost)> = [
    (high, :total, Cost(high) * 5),
    (high, :worst, Cost(high) * 2),
    (low, :total, Cost(low) * 5),
    (low, :worst, low),
  ]

  for (amount, goal, cost) in cases {
    expect divided([1, 2, 3], _ => amount, singles, goal, shape, [(1, amount), (2, amount)])
      == ([1, 2], cost, [cost])
  }
}

// Checks that a job's answers stay as they are with these fees in place of its own.
fn expect_same_answers(job: Job, fees: Map<Int, Int>) {
  other = Job { ..job, fees }
  expect other.full() == job.full() and other.alone() == job.alone()
}

test "a fee that can't be paid changes nothing, even under a false declaration" {
  (goal, shape) = each(draw.faster)
  var rng = random.new(1)
  for round in 0..300 {
    size = 1 + round % 30
    costs = draw.any_costs(size, edit rng)
    limits = draw.some_limits(size, edit rng)
    in_play = model.pieces_in_play_by_counting(size, limits)
    var fees = Map.of_pairs([(0, -9), (size, 9)])
    for position in 1..size {
      fees[position] = if in_play.any(piece => piece.0 == position) { 0 } else { -9 }
    }

    expect_same_answers(Job { costs, limits, goal, shape }, fees)
  }
}

// A limit on count only rules out a position if it's at the fewest or the most that's possible.
test "nor does a fee change anything where it takes a limit on count to rule out the cut" {
  (goal, shape) = each(draw.faster)
  var rng = random.new(each(0..4)), telling = 0
  for round in 0..150 {
    size = 8 + round % 30
    costs = List.filled_by(size + 1, _ => List.filled_by(size + 1, _ => rng.below(100)))
    shortest = 1 + rng.below(4)
    free = Limits {
      min_length: shortest,
      max_length: shortest + 1 + rng.below(8),
      required: List.filled_by(rng.below(2), _ => rng.below(size)),
      forbidden: List.filled_by(rng.below(3), _ => rng.below(size)),
    }

    best = Job { costs, limits: free, goal }.full() else continue
    counts = best.best_costs.map(entry => entry.0)
    limits = if rng.below(2) == 0 {
      Limits { ..free, max_pieces: counts[0] }
    } else {
      Limits { ..free, min_pieces: counts[counts.size - 1] }
    }

    cut_at = Set.of(model.pieces_in_play_by_counting(size, limits).map(piece => piece.0))
    if model.pieces_in_play_by_counting(size, free).any(piece => not cut_at.has(piece.0)) {
      telling += 1
    }

    // Half the jobs have fees that can be paid, too.
    var payable = if round % 2 == 0 { Map<Int, Int>() } else { draw.some_fees(size, edit rng) }
    payable.retain((at, _) => cut_at.has(at))
    var fees = copy payable
    for at in 1..size {
      if not cut_at.has(at) { fees[at] = rng.below(200) - 100 }
    }

    expect_same_answers(Job { costs, limits, goal, shape, fees: payable }, fees)
  }

  expect telling > 50  // Otherwise the other limits would mostly rule out the same cuts.
}

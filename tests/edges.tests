// Examples at the edges of what a call allows. Each holds for all four calls.

import cuts { Cost, Goal, Limits, Shape }
import ./calls { Call }
import ./model { Answer }

fn sum(piece: [Int]) -> Int { piece.sum() }

test "one item is one piece, and pays no fee" {
  fees = Map.of_pairs([(0, 5), (1, 5)])
  call = Call { items: [7], goal: each(Goal.all), shape: each(Shape.all), fees }
  expect call.answer(sum) == Answer { cuts: [], cost: 7, best_costs: [(1, 7)] }
  Call { ..call, limits: Limits { min_length: 2 } }.expect_refusal(:no_division)
}

test "an empty sequence keeps any limit on length, and has no position but 0" {
  limits = Limits { min_length: 5, required: [0], forbidden: [0] }
  call = Call { items: [], limits, goal: each(Goal.all), shape: each(Shape.all) }
  expect call.answer(sum) == Answer { cuts: [], cost: 0, best_costs: [(0, 0)] }
  Call { ..call, limits: Limits { ..limits, forbidden: [1] } }.expect_refusal(:out_of_range(1))
}

test "every fee is paid if every cut is required, and none if every cut is forbidden" {
  (goal, cost) = each((Goal.total, Cost(15)), (Goal.worst, Cost(19)))
  fees = Map.of_pairs([(1, 10), (2, -20), (3, 3)])
  call = Call { items: [4, 9, 2, 7], goal, shape: each(Shape.all), fees }
  expect Call { ..call, limits: Limits { required: [1, 2, 3] } }.answer(sum)
    == Answer { cuts: [1, 2, 3], cost, best_costs: [(4, cost)] }
  expect Call { ..call, limits: Limits { forbidden: [1, 2, 3] } }.answer(sum)
    == Answer { cuts: [], cost: 22, best_costs: [(1, 22)] }
}

test "the first piece gets no fee, so it's the worst if every cut is favored" {
  call = Call {
    items: [12, 30, 8, 22, 15, 19, 25, 6],
    limits: Limits { max_pieces: 3 },
    goal: :worst,
    shape: each(Shape.all),
    fees: Map.of_pairs(List.filled_by(7, i => (i + 1, -100))),
  }

  expect call.answer(sum)
    == Answer { cuts: [1, 2], cost: 12, best_costs: [(1, 137), (2, 25), (3, 12)] }
}

test "a false declaration that doesn't suit the goal changes nothing" {
  shape = each(Shape.unknown, Shape.growing)
  call = Call { items: [4, 2, 2, 9, 2, 1, 1, 2, 4, 8], limits: Limits { max_pieces: 4 }, shape }
  expect call.answer(piece => (piece.sum() - 10).pow(2))
    == Answer { cuts: [3, 4, 9], cost: 9, best_costs: [(1, 625), (2, 113), (3, 29), (4, 9)] }
}

test "one long piece is found among short ones, until a fee makes it tie with fewer pieces" {
  whole: List<Int> = [4, 8, 12, 16, 20, 24, 28, 232, 236, 240, 244, 248, 252, 256]
  split: List<Int> = [4, 8, 12, 16, 20, 25, 130, 234, 238, 242, 246, 250, 255]
  (fees, positions) = each(
    (Map<Int, Int>(), whole),
    (Map.of_pairs([(130, -399)]), whole),
    (Map.of_pairs([(130, -400)]), split),
  )

  items = List.filled(30, 10) + List.filled(200, 0) + List.filled(30, 10)
  call = Call { items, shape: each(Shape.unknown, Shape.convex), fees }
  answer = call.answer(piece => (piece.sum() - 40).pow(2))
  expect answer.cuts == positions and answer.cost == 0
}

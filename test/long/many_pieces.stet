// Divides long sequences under limits that leave few choices, by both calls and with every shape.

import cuts { Cost, Goal, Limits, Shape }
import ./harness

data Answer { cuts: List<Int>, cost: Cost, best_costs: List<(Int, Cost)> }

// A piece costs the square of its length, which is both convex and growing.
fn solve(size: Size, limits: Limits, goal: Goal, shape: Shape, by_position: Bool) -> Answer {
  items = List.filled(size, u8(0))
  division = if by_position {
    cuts.divide_by_position(items, (a, b) => (b - a) * (b - a), limits, goal, shape)
  } else {
    cuts.divide(items, piece => piece.size * piece.size, limits, goal, shape)
  }

  best_costs = division.best_costs.map((count, cost) => (count, cost))
  Answer { cuts: division.cuts, cost: division.cost, best_costs }
}

fn check(job: Str, size: Size, limits: Limits, goal: Goal, expected: Answer) {
  for shape in Shape.all {
    for by_position in [false, true] {
      name = "{job}, {goal}, {shape}, by position: {by_position}"
      harness.check(name, expected, () => solve(size, limits, goal, shape, by_position))
    }
  }
}

// The listed costs are for the counts from `fewest` up.
fn answer(take positions: List<Int>, fewest: Int, best: [Cost]) -> Answer {
  best_costs = List.filled_by(best.size, i => (fewest + i, best[i]))
  Answer { cuts: positions, cost: best.min() else panic("no cost is listed"), best_costs }
}

// The multiples of `step` that are inside a sequence.
fn multiples(step: Int, size: Int) -> List<Int> {
  List.filled_by((size - 1) / step, i => (i + 1) * step)
}

fn check_one_length() {
  (size, limits) = (1_000_000, Limits { min_length: 10, max_length: 10 })
  check("one length", size, limits, :total, answer(multiples(10, size), 100_000, [10_000_000]))
  check("one length", size, limits, :worst, answer(multiples(10, size), 100_000, [100]))
}

fn check_batches() {
  size = 200_000
  limits = Limits { min_pieces: 2000, max_pieces: 2000, min_length: 98, max_length: 102 }
  check("batches", size, limits, :total, answer(multiples(100, size), 2000, [20_000_000]))
  check("batches", size, limits, :worst, answer(multiples(100, size), 2000, [10_000]))
}

fn check_spare_pieces() {
  (size, limits) = (100_000, Limits { max_pieces: 1005, max_length: 100 })
  uneven = multiples(99, 49_501) + multiples(100, 50_500).map(cut => 49_500 + cut)
  totals: List<Cost> = [10_000_000, 9_990_100, 9_980_200, 9_970_300, 9_960_400, 9_950_500]
  check("spare pieces", size, limits, :total, answer(uneven, 1000, totals))
  check("spare pieces", size, limits, :worst, answer(multiples(100, size), 1000, [10_000; 6]))
}

fn check_year() {
  size = 525_600
  midnights = multiples(1440, size)
  limits = Limits { max_pieces: 367, required: midnights }
  totals: List<Cost> = [756_864_000, 755_827_200, 754_790_400]
  check("year", size, limits, :total, answer((midnights + [720, 2160]).sorted(), 365, totals))
  check("year", size, limits, :worst, answer(midnights, 365, [2_073_600; 3]))
}

// With no limit on length, it's only the counts that keep a piece from ending anywhere.
fn check_counts_alone() {
  size = 200_000
  nearly_all = Limits { min_pieces: size - 2 }
  totals: List<Cost> = [200_004, 200_002, 200_000]
  check("min_pieces", size, nearly_all, :total, answer(multiples(1, size), size - 2, totals))
  check("min_pieces", size, nearly_all, :worst, answer(multiples(1, size), size - 2, [4, 4, 1]))

  (two, whole) = (Limits { max_pieces: 2 }, Cost(size * size))
  check("max_pieces", size, two, :total, answer([size / 2], 1, [whole, whole / 2]))
  check("max_pieces", size, two, :worst, answer([size / 2], 1, [whole, whole / 4]))
}

pub fn check_all() {
  check_one_length()
  check_batches()
  check_spare_pieces()
  check_year()
  check_counts_alone()
}

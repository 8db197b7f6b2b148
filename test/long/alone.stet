// Asks for the division alone of long sequences.

import cuts { Cost, Goal, Limits, Shape }
import ./harness

// What a piece costs.
type Price =
  | distance(Int)   // The square of the difference between its length and this one.
  | variance(Size)  // Of readings that step through 0, 100 and 200 with this period, plus 1,000.
  | sum             // Of a 300 and then 1s.
  | never_asked

data Job {
  name: Text,
  size: Size,
  price: Price,
  limits: Limits = Limits {},
  goal: Goal = :total,
  shape: Shape = :unknown,
  fees: Map<Int, Int> = Map(),
}

data Answer { cuts: List<Int>, cost: Cost }

fn by_length(price: Price, length: Int) -> Int {
  :distance(target) = price else panic("asked for a cost")
  (length - target) * (length - target)
}

// Returns the running totals of the items and of their squares, if the price needs them.
fn running_totals(job: Job) -> List<(Int, Int)> {
  var totals: List<(Int, Int)> = [(0, 0)]
  for i in 0..job.size {
    item = match job.price {
      :variance(period) => i / period % 3 * 100
      :sum => if i == 0 { 300 } else { 1 }
      :distance(_) | :never_asked => break
    }

    totals.push((totals[i].0 + item, totals[i].1 + item * item))
  }

  totals
}

fn by_position(price: Price, totals: [(Int, Int)], start: Int, end: Int) -> Int {
  if price is :distance(_) | :never_asked { return by_length(price, end - start) }
  sum = totals[end].0 - totals[start].0
  if price is :sum {
    sum
  } else {
    totals[end].1 - totals[start].1 - sum * sum / (end - start) + 1000
  }
}

// Returns none if there's no division.
fn solve(job: Job, is_by_position: Bool) -> Answer? {
  Job { price, limits, goal, shape, fees, .. } = job
  (items, totals) = (List.filled(job.size, u8(0)), running_totals(job))
  division = (if is_by_position {
    cuts.best_division_by_position(
      items,
      (a, b) => by_position(price, totals, a, b),
      limits,
      goal,
      shape,
      fees,
    )
  } else {
    cuts.best_division(items, piece => by_length(price, piece.size), limits, goal, shape, fees)
  }) catch :no_division {
    return none
  }

  Answer { cuts: division.cuts, cost: division.cost }
}

fn check(job: Job, expected: Answer?) {
  for is_by_position in [true, false] {
    if not is_by_position and job.price is :variance(_) | :sum { continue }
    name = "{job.name}, {job.goal}, {job.shape}, by position: {is_by_position}"
    harness.check(name, expected, () => solve(job, is_by_position))
  }
}

// So many positions, a step apart.
fn steps(first: Int, step: Int, count: Size) -> List<Int> {
  List.filled_by(count, i => first + i * step)
}

fn check_log(name: Str, period: Size, count: Size, limits: Limits) {
  job = Job { name, size: period * count, price: :variance(period), limits }
  check(job, Answer { cuts: steps(period, period, count - 1), cost: 1000 * count })
}

fn check_shapes(name: Str, limits: Limits) {
  size = 1_000_000
  near_128 = Answer { cuts: steps(128, 128, 7748) + steps(7748 * 128 + 129, 129, 63), cost: 64 }
  check(Job { name, size, price: :distance(128), limits, shape: :convex }, near_128)

  within_300 = Answer { cuts: [1] + steps(100, 300, 3333), cost: 300 }
  check(Job { name, size, price: :sum, limits, goal: :worst, shape: :growing }, within_300)
}

// A piece costs the square of its length, which is both convex and growing.
fn check_squares(name: Str, size: Size, limits: Limits, count: Size) {
  length = size / count
  even = steps(length, length, count - 1)
  for shape in Shape.all {
    job = Job { name, size, price: :distance(0), limits: copy limits, shape }
    check(job, Answer { cuts: copy even, cost: count * length * length })
    check(Job { ..job, goal: :worst }, Answer { cuts: copy even, cost: length * length })
  }
}

fn check_fees() {
  size = 1_000_000
  fees = Map.of(steps(0, 200, 5001), position => (position, 1000))
  job = Job { name: "fees", size, price: :distance(100), shape: :convex, fees }
  check(job, Answer { cuts: steps(99, 100, 9999), cost: 2 })

  // The worst is 8, for one item and its fee. So the first piece can have two items, and a piece
  // from a multiple of 1,000 can reach the next one.
  everywhere = Map.of(steps(0, 1, size), at => (at, if at % 1000 == 0 { -1_000_000 } else { 7 }))
  growing = Job {
    name: "a fee everywhere",
    size,
    price: :distance(0),
    goal: :worst,
    shape: :growing,
    fees: everywhere,
  }

  check(growing, Answer { cuts: steps(2, 1, 999) + steps(2000, 1000, 998), cost: 8 })
}

fn check_refusal(name: Str, limits: Limits) {
  for shape in Shape.all {
    for goal in Goal.all {
      check(
        Job { name, size: 1_000_000, price: :never_asked, limits: copy limits, goal, shape },
        none,
      )
    }
  }
}

pub fn check_all() {
  lengths = Limits { min_length: 10, max_length: 1000 }
  check_log("long log", 500, 400, lengths)
  check_log("long log in at most 5,000", 500, 400, Limits { ..lengths, max_pieces: 5000 })
  check_log("month", 540, 80, Limits { min_length: 10, max_length: 1440 })

  check_shapes("no limits", Limits {})
  check_shapes("3,000 to 8,000 pieces", Limits { min_pieces: 3000, max_pieces: 8000 })

  check_squares("halves", 1_000_000, Limits { max_pieces: 2 }, 2)
  batches = Limits { min_pieces: 2000, max_pieces: 2000, min_length: 98, max_length: 102 }
  check_squares("batches", 200_000, batches, 2000)
  check_squares("a piece for each item", 1_000_000, Limits { max_length: 20 }, 1_000_000)

  check_fees()

  check_refusal("sevens", Limits { min_length: 7, max_length: 7 })
  check_refusal("too few pieces", Limits { max_pieces: 9, max_length: 100_000 })
}

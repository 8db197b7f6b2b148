// Checks that a call spends no time or memory on a search that its limits rule out.

import cuts { Goal, Limits, Shape }
import random
import tasks

// A table for every count would take gigabytes here.
test "limits that can't be met are refused in little memory, however long the sequence is" {
  limits = each(
    Limits { min_length: 10, max_length: 5 },
    Limits { max_length: 0 },
    Limits { min_length: 3, max_length: 3 },
    Limits { max_pieces: 9999, max_length: 10 },
    Limits { min_pieces: 50_000, min_length: 2, required: [501] },
    Limits { min_length: 2, required: [500, 501] },
    Limits { max_length: 3, forbidden: [500, 501, 502] },
  )

  (goal, shape) = (each(Goal.all), each(Shape.all))
  items = List.filled(100_000, 0)
  tasks.isolated(limits: tasks.Limits { memory: 64 << 20 }, () => {
    expect cuts.divide(items, piece => piece.size, limits, goal, shape) fails :no_division
    expect cuts.best_division(items, _ => panic("asked"), limits, goal, shape) fails :no_division
  })
}

// The fewest and the most pieces that a part of the sequence can be divided into.
data Counts { fewest: Int, most: Int }

// Returns the counts for each head of the sequence, by trying every piece.
fn head_counts(size: Int, limits: Limits) -> List<Counts?> {
  (required, forbidden) = (Set.of(limits.required), Set.of(limits.forbidden))
  var heads = List.filled<Counts?>(size + 1, none)
  heads[0] = Counts { fewest: 0, most: 0 }
  for start in 0..size {
    before = heads[start] else continue
    for length in 1..=min(limits.max_length, size - start) {
      end = start + length
      if length >= limits.min_length and not forbidden.has(end) {
        other = heads[end] else Counts { fewest: size, most: 0 }
        heads[end] = Counts {
          fewest: min(other.fewest, before.fewest + 1),
          most: max(other.most, before.most + 1),
        }
      }

      if required.has(end) { break }
    }
  }

  heads
}

// Counts the pairs of a position and a number of pieces to come that some division has.
fn pairs_in_play(size: Int, limits: Limits) -> Int {
  mirrored = Limits {
    ..limits,
    required: limits.required.map(cut => size - cut),
    forbidden: limits.forbidden.map(cut => size - cut),
  }

  (heads, tails) = (head_counts(size, limits), head_counts(size, mirrored))
  var pairs = 0
  for position in 0..=size {
    head = heads[position] else continue
    tail = tails[size - position] else continue
    fewest = max(tail.fewest, limits.min_pieces - head.most)
    most = min(tail.most, limits.max_pieces - head.fewest)
    pairs += max(most - fewest + 1, 0)
  }

  pairs
}

// Returns a size, and limits that hug one of its divisions into 1,000 short pieces. Each kind of
// limit is left out of some draws, so that the others have to narrow the choice without it.
fn hugging_limits(edit rng: random.Rng) -> (Int, Limits) {
  (shortest, spread) = (1 + rng.below(4), rng.below(3))
  var limits = Limits {}, size = 0
  if rng.below(3) > 0 { limits.min_length = shortest }
  if rng.below(3) > 0 { limits.max_length = shortest + spread }
  (required_rate, forbidden_rate) = ([0, 0, 10, 95][rng.below(4)], [0, 0, 30, 90][rng.below(4)])
  for _ in 0..1000 {
    length = shortest + rng.below(spread + 1)
    for inside in size + 1..size + length {
      if rng.below(100) < forbidden_rate { limits.forbidden.push(inside) }
    }

    size += length
    if rng.below(100) < required_rate { limits.required.push(size) }
  }

  possible = head_counts(size, limits)[size] else panic("the limits allow the drawn division")
  match rng.below(4) {
    0 => limits.max_pieces = possible.fewest + rng.below(4)
    1 => limits.min_pieces = possible.most - rng.below(4)
    2 => (limits.min_pieces, limits.max_pieces) = (1000, 1000 + rng.below(2))
    else => {}
  }

  (size, limits)
}

test "a call's memory grows only with the sequence and the pairs in play, whatever the limits" {
  var rng = random.new(each(0..4)), tight = 0
  for _ in 0..25 {
    (size, limits) = hugging_limits(edit rng)
    pairs = pairs_in_play(size, limits)
    if pairs > 20 * size { continue }  // Loose limits may take what they need.
    tight += 1
    budget = tasks.Limits { memory: (1 << 20) + 256 * size + 20 * pairs }
    for (goal, shape) in [(Goal.total, Shape.unknown), (:total, :convex), (:worst, :growing)] {
      tasks.isolated(limits: budget, () => {
        _ = cuts.divide(List.filled(size, 0), piece => piece.size, limits, goal, shape)
      })
    }
  }

  expect tight > 10  // Otherwise this would mostly skip.
}

// The full call's table would take gigabytes here.
test "with no limits on count, the division alone takes little memory" {
  (goal, shape) = (each(Goal.all), each(Shape.all))
  words = List.filled(30_000, 0)
  tasks.isolated(limits: tasks.Limits { memory: 8 << 20 }, () => {
    lines = cuts.best_division(words, _ => 1, Limits { max_length: 20 }, goal, shape)
    expect lines.cuts == List.filled_by(1499, i => (i + 1) * 20)
  })
}

test "limits on count that leave the answer as it is cost the division alone no memory" {
  (goal, shape) = (each(Goal.all), each(Shape.all))
  var rng = random.new(1)
  for _ in 0..12 {
    (size, hugging) = hugging_limits(edit rng)
    items = List.filled_by(size, _ => rng.below(9))
    free = Limits {
      ..hugging,
      min_pieces: 0,
      max_pieces: size,
      max_length: min(hugging.max_length, 12),
    }

    expected = cuts.best_division(items, piece => unevenness(piece), free, goal, shape)
    slack = [0, 0, 1, 300, size]
    limits = Limits {
      ..free,
      min_pieces: expected.pieces.size - slack[rng.below(5)],
      max_pieces: expected.pieces.size + slack[rng.below(5)],
    }

    tasks.isolated(limits: tasks.Limits { memory: (1 << 20) + 256 * size }, () => {
      expect cuts.best_division(items, piece => unevenness(piece), limits, goal, shape) == expected
    })
  }
}

// It's both convex and growing.
fn unevenness(piece: [Int]) -> Int { piece.sum().pow(2) + 300 }

// A cost function can't count its own calls, but a test can list a port's.
port Meter {
  note(length: Int) pure -> Bool
}

type Idle {}

Idle is Meter {
  fn note(self, _length: Int) -> Bool { true }
}

with Meter = Idle {}

// How many stretches a cost function was asked about, and how many items they had. The one is its
// time if it looks costs up, and the other if it reads its piece.
data Work { stretches: Int, items: Int }

fn work_since(before: Work) -> Work {
  Work {
    stretches: Meter.note.calls.size - before.stretches,
    items: Meter.note.calls.sum(call => call.args.length) - before.items,
  }
}

// Returns the cuts and the cost for costs that are growing, and checks that the division alone asks
// for at most three times what the full call does.
fn within_three_times(
  size: Int,
  cost: pure fn(Int, Int) -> Int,
  limits: Limits,
  fees: Map<Int, Int>,
) -> (List<Int>, cuts.Cost) {
  items = List.filled(size, 0)
  nothing = Work { stretches: 0, items: 0 }
  before = work_since(nothing)
  full =
    cuts.divide_by_position(items, (a, b) => metered(cost, a, b), limits, :worst, :growing, fees)
  (in_full, between) = (work_since(before), work_since(nothing))
  best = cuts.best_division_by_position(
    items,
    (a, b) => metered(cost, a, b),
    limits,
    :worst,
    :growing,
    fees,
  )
  alone = work_since(between)
  expect (best.cuts, best.cost) == (full.cuts, full.cost)
  expect alone.items <= 3 * in_full.items and alone.stretches <= 3 * in_full.stretches
  (best.cuts, best.cost)
}

fn metered(cost: pure fn(Int, Int) -> Int, start: Int, end: Int) -> Int {
  _ = Meter.note(end - start)
  cost(start, end)
}

// Every stretch of a steady log has a spread of 0. test/long/reading.stet has longer ones.
test "with one fee, the division alone does at most three times the full call's work" {
  fees = Map.of_pairs([(500, 1)])
  exactly = Limits { min_pieces: 6, max_pieces: 6 }
  expect within_three_times(1000, (_, _) => 0, exactly, fees) == ([1, 2, 3, 4, 5], 0)
  expect within_three_times(1000, (_, _) => 0, Limits { max_pieces: 6 }, fees) == ([], 0)
}

// Returns fees of one pattern, or of two laid over each other.
fn patterned_fees(size: Int, edit rng: random.Rng) -> Map<Int, Int> {
  var fees = Map<Int, Int>()
  for _ in 0..rng.below(3) {
    (pattern, amount, period) = (rng.below(5), [-50, -1, 1, 50][rng.below(4)], 2 + rng.below(9))
    for at in 1..size {
      fees.get_or_insert(at, 0) += match pattern {
        0 => if at == size / period { amount } else { 0 }
        1 => if at % period == 0 { amount } else { 0 }
        2 => at / period * amount.sign()
        3 => (size - at) / period * amount.sign()
        else => rng.below(3) * amount
      }
    }
  }

  fees
}

// The worst jobs have costs that mostly tie, since a sweep then prefers long pieces, and few
// counts, since the full call is then quick.
test "whatever the fees, growing costs take at most three times the full call's work alone" {
  var rng = random.new(each(0..300))
  (size, count) = (60 + rng.below(60), 5 + rng.below(4))
  (is_by_length, period, least) = (rng.below(2) == 0, 1 + rng.below(2 * size), rng.below(3))
  var limits = Limits { min_pieces: count * rng.below(2), max_pieces: count + rng.below(2) }
  if rng.below(4) == 0 { limits.max_length = size / 4 + rng.below(size) }
  if rng.below(4) == 0 { limits.min_length = rng.below(7) }
  fees = patterned_fees(size, edit rng)
  _ = within_three_times(
    size,
    (a, b) => max(least, stepped(is_by_length, period, a, b)),
    limits,
    fees,
  )
}

// How many whole periods a stretch is long, or else the spread of a log that rises once a period.
fn stepped(is_by_length: Bool, period: Int, start: Int, end: Int) -> Int {
  if is_by_length { (end - start) / period } else { (end - 1) / period - start / period }
}

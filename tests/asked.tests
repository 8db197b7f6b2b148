// Checks which stretches the cost function is asked about, on drawn jobs.

import cuts { Goal, Limits, Shape }
import random
import ./draw {
  Job, Longer, Scale, any_costs, convex_costs, costs_of, some_fees, some_job, some_limits,
}
import ./model

// Returns a piece's cost, and panics if it shouldn't have been asked for.
fn guarded(job: Job, piece: [Int], may_ask: pure fn(Int, Int) -> Bool) -> Int {
  (start, end) = (piece[0], piece[0] + piece.size)
  if not may_ask(start, end) { panic("asked about {start}..{end} of {job.size()}") }
  job.cost_of(piece)
}

// Makes all four calls, and returns whether there's a division.
fn expect_asks_only(job: Job, in_play: Set<(Int, Int)>) -> Bool {
  {
    _ = job.call().full(piece => guarded(job, piece, (start, end) => in_play.has((start, end))))
    _ = job.call().alone(piece => guarded(job, piece, (start, end) => in_play.has((start, end))))
    true
  } catch :no_division | :required_and_forbidden(_) {
    expect in_play.is_empty()
    false
  }
}

test "every method works only on pieces that some division within all the limits has" {
  (goal, shape) = (each(Goal.all), each(Shape.all))
  var rng = random.new(1), divided = 0
  for round in 0..600 {
    job = some_job(any_costs(1 + round % 11, edit rng), goal, shape, edit rng)
    if expect_asks_only(job, model.pieces_in_play(job.size(), job.limits)) { divided += 1 }
  }

  expect divided > 200  // Otherwise these would mostly be refusals.
}

test "so it does in a longer sequence" (size: Longer, goal: Goal, shape: Shape, seed: u64) {
  var rng = random.new(seed)
  job = some_job(any_costs(size, edit rng), goal, shape, edit rng)
  _ = expect_asks_only(job, model.pieces_in_play_by_counting(size, job.limits))
}

test "so it does with fees" {
  (goal, shape) = (each(Goal.all), each(Shape.all))
  var rng = random.new(1), divided = 0
  for round in 0..300 {
    size = 1 + round % 30
    job = some_job(any_costs(size, edit rng), goal, shape, edit rng, Scale.small)
    if expect_asks_only(job, model.pieces_in_play_by_counting(size, job.limits)) { divided += 1 }
  }

  expect divided > 100  // Otherwise these would mostly be refusals.
}

// A short sequence under a limit on count is mostly left to the table, so these are longer. The
// limits on count are drawn near the best division's, where they may or may not change the answer.
test "near a limit on count, the division alone is the full call's, and asks only what's in play" {
  (goal, shape) = (each(Goal.all), each(Shape.all))
  var rng = random.new(1), changed = 0, unchanged = 0
  for round in 0..300 {
    size = 12 + round % 30
    costs = costs_of(shape, size, edit rng)
    free = Limits { ..some_limits(size, edit rng), min_pieces: 0, max_pieces: size }
    best = Job { costs, limits: free, goal }.full() else continue
    count = best.cuts.size + 1
    limits = Limits {
      ..free,
      min_pieces: count + 2 - rng.below(10),
      max_pieces: count - 2 + rng.below(12),
    }

    job = Job { costs, limits, goal, shape }
    expected = Job { costs, limits, goal }.full().map(found => (found.cuts, found.cost))
    expect job.alone() == expected
    if not expect_asks_only(job, model.pieces_in_play_by_counting(size, limits)) { continue }
    if expected == (best.cuts, best.cost) { unchanged += 1 } else { changed += 1 }
  }

  expect changed > 20 and unchanged > 80  // Otherwise this would mostly compare refusals.
}

// A cost function may take as long as its stretch is. Lengths are counted here in the positions
// where a cut may fall, which is in items if nothing is limited.
test "the convex division alone asks about no stretch over four times its longest piece" {
  var rng = random.new(1), telling = 0
  for round in 0..400 {
    size = 20 + round % 40
    costs = convex_costs(size, edit rng)
    limits = Limits { ..some_limits(size, edit rng), min_pieces: 0, max_pieces: size }
    var fees = if round % 3 == 0 { Map<Int, Int>() } else { some_fees(size, edit rng) }
    if round % 3 == 1 { fees = Map.of_pairs(fees.map((at, fee) => (at, 1000 * fee))) }
    job = Job { costs, limits, goal: :total, shape: :convex, fees }
    (positions, _) = job.alone() else continue
    starts = Set.of(model.pieces_in_play_by_counting(size, limits).map(piece => piece.0)).keys()
    lengths = model.stretches(size, positions).map(((a, b)) => starts.count(at => a <= at < b))
    longest = lengths.max() else panic("no pieces")
    if 4 * longest < starts.size { telling += 1 }
    _ = job.call().alone(piece => {
      guarded(job, piece, (start, end) => starts.count(at => start <= at < end) <= 4 * longest)
    })
  }

  expect telling > 100  // Otherwise hardly any stretch could be too long.
}

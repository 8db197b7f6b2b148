// The search that the methods for growing costs use when there are fees.

// Returns an index in 0..=last where a test of an index and its cost turns from true to false, and
// the cost there. The test counts as true before 0 and as false at `last`, and is only asked about
// the indexes in 0..last.
//
// It takes doubling steps from the guess, and then halves what's left. So a good guess takes two
// tests, and any guess takes about twice the log of its error, and tests nothing much further away.
// Nor is any cost asked for twice. That matters since a piece's cost may take as long as the piece.
internal fn crossing(
  last: Size,
  guess: Size,
  cost_at: pure fn(Int) -> Int,
  is_before: pure fn(Int, Int) -> Bool,
) -> (Size, Int) {
  claim result.0 <= last and result.1 == cost_at(result.0)
  claim result.0 == 0 or is_before(result.0 - 1, cost_at(result.0 - 1))
  claim result.0 == last or not is_before(result.0, result.1)

  var low = 0, high: Int = last, at = min(guess, last - 1), step = 1, high_cost = 0
  while low < high {
    invariant 0 <= low <= high <= last and 0 < step <= last + 1
    invariant low == 0 or is_before(low - 1, cost_at(low - 1))
    invariant high == last or (high_cost == cost_at(high) and not is_before(high, high_cost))
    decreases high - low

    if at < low or at >= high { at = (low + high) / 2 }
    cost = cost_at(at)
    if is_before(at, cost) {
      (low, at) = (at + 1, at + step)
    } else {
      (high, high_cost, at) = (at, cost, at - step)
    }

    step = min(2 * step, last)
  }

  (high, if high == last { cost_at(last) } else { high_cost })
}

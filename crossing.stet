// The search that the methods for growing costs use when there are fees.

// Returns an index in 0..=last where the test turns from true to false. It counts as true before 0
// and as false at `last`, and is only asked about the indexes in 0..last.
//
// It takes doubling steps from the guess, and then halves what's left. So a good guess takes two
// tests, and any guess takes about twice the log of its error, and tests nothing much further away.
// That matters when a test asks for a piece's cost, which may take as long as the piece is.
internal fn crossing(last: Size, guess: Size, is_before: pure fn(Int) -> Bool) -> Size {
  claim result <= last
  claim result == 0 or is_before(result - 1)
  claim result == last or not is_before(result)

  var low = 0, high: Int = last, at = min(guess, last - 1), step = 1
  while low < high {
    invariant 0 <= low <= high <= last and 0 < step <= last + 1
    invariant low == 0 or is_before(low - 1)
    invariant high == last or not is_before(high)
    decreases high - low

    if at < low or at >= high { at = (low + high) / 2 }
    if is_before(at) { (low, at) = (at + 1, at + step) } else { (high, at) = (at, at - step) }

    step = min(2 * step, last)
  }

  low
}

// Runs each method of the full call on a long sequence.

import cuts { Goal, Limits, Shape }
import ./harness

// A piece costs the square of its length, which is both convex and growing, so under either goal
// the best pieces are all as long as each other.
fn check(method: Str, size: Size, count: Size, limits: Limits, goal: Goal, shape: Shape) {
  even = List.filled_by(count - 1, i => (i + 1) * size / count)
  harness.check("{method}, {size} items in {count} pieces", even, () => {
    items = List.filled(size, u8(0))
    cuts.divide(items, piece => piece.size * piece.size, limits, goal, shape).cuts
  })
}

pub fn check_all() {
  check("general", 4000, 10, Limits { max_pieces: 10 }, :total, :unknown)
  check("general, with no limits", 500, 500, Limits {}, :total, :unknown)
  check("convex", 1_000_000, 10, Limits { max_pieces: 10 }, :total, :convex)
  check("growing", 1_000_000, 10, Limits { max_pieces: 10 }, :worst, :growing)

  forbidden = List.filled_by(1_000_000, i => i).filter(i => i % 1000 != 0)
  check(
    "general, with few places",
    1_000_000,
    10,
    Limits { max_pieces: 10, forbidden },
    :worst,
    :unknown,
  )
}

// Asks for the division alone of long sequences, with cost functions that read their whole piece.

import cuts { Cost, Limits }
import ./harness { check }

data Answer { count: Int, first_cuts: List<Int>, cost: Cost }

fn summary(positions: [Int], cost: Cost) -> Answer {
  Answer { count: positions.size + 1, first_cuts: copy positions.first_items(3), cost }
}

// No piece of the answer has more than 26 items.
fn near_300(fees: Map<Int, Int>) -> Answer {
  items = List.filled_by(1_000_000, i => 1 + (i * i + 7 * i) % 97 % 30)
  division = cuts.best_division(
    items,
    piece => (piece.sum() - 300).pow(2),
    shape: :convex,
    fees: fees,
  ) catch e {
    panic("{e}")
  }

  summary(division.cuts, division.cost)
}

fn at_tens(fee: Int) -> Map<Int, Int> { Map.of_pairs(List.filled_by(100_001, i => (10 * i, fee))) }

fn spread(period: [Int]) -> Int { (period.max() else 0) - (period.min() else 0) }

// tests/effort.tests compares the work of the two calls, since a ratio of times would be noisy.
fn steady(limits: Limits, is_alone: Bool) -> Answer {
  (readings, fees) = (List.filled(100_000, 20), Map.of_pairs([(50_000, 1)]))
  {
    if is_alone {
      best = cuts.best_division(readings, period => spread(period), limits, :worst, :growing, fees)
      return summary(best.cuts, best.cost)
    }

    full = cuts.divide(readings, period => spread(period), limits, :worst, :growing, fees)
    summary(full.cuts, full.cost)
  } catch e {
    panic("{e}")
  }
}

pub fn check_all() {
  sums = Answer { count: 46_392, first_cuts: [26, 45, 64], cost: 1_062_527 }
  check("sums", sums, () => near_300(Map()))
  check("sums with fees", Answer { ..sums, cost: 1_268_627 }, () => near_300(at_tens(50)))

  for is_alone in [false, true] {
    call = if is_alone { "alone" } else { "in full" }
    six = Answer { count: 6, first_cuts: [1, 2, 3], cost: 0 }
    check("exactly 6, {call}", six, () => steady(Limits { min_pieces: 6, max_pieces: 6 }, is_alone))
    whole = Answer { count: 1, first_cuts: [], cost: 0 }
    check("at most 6, {call}", whole, () => steady(Limits { max_pieces: 6 }, is_alone))
  }
}

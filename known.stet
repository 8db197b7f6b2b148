// The terms in which the claims speak of costs. None of this is compiled, and it shares nothing
// with the code that adds costs up.
//
// The caller's cost function may panic on a stretch that it's never asked about, and nothing is
// known of a call that panics. So the lemmas speak of a table of costs, which has an answer for
// every stretch. A claim about costs then has one premise, which is that the table lists what the
// function says:
//
//     claim every listed: Known { if agrees(listed, places, cost) { … } }
//
// Every function has such a table, so read that as "for the caller's costs". `agrees` is in
// entries.stet, and is about the pieces that the places offer. Before there are any places, the
// premise is `Known.describes`. cuts.stet spells that out, since its claims are for importers.

import ./costs { Cost, Goal, Shape }
import ./rules { Limits, is_allowed, is_division }

// rows[start][end] is the cost of a stretch, and the fees are as the caller gave them.
pub data Known { rows: List<List<Int>>, fees: Map<Int, Int> }

// What the cost function says of a stretch. A declaration is about these costs.
pub spec fn Known.bare(self, start: Int, end: Int) -> Int {
  claim Int.min_value() <= result <= Int.max_value()

  if 0 <= start < @rows.size and 0 <= end < @rows[start].size { @rows[start][end] } else { 0 }
}

// The fee of a piece that starts here. The sequence's start isn't a cut, and no piece starts at its
// end.
pub spec fn Known.fee(self, start: Int) -> Int {
  claim Int.min_value() <= result <= Int.max_value()

  if start > 0 and @fees.get(start) is some(fee) { fee } else { 0 }
}

// What a piece costs with its fee. Divisions are compared by these costs.
pub spec fn Known.piece(self, start: Int, end: Int) -> Int { @bare(start, end) + @fee(start) }

// Whether it's the table of a call's cost function and fees.
pub spec fn Known.describes(
  self,
  size: Int,
  cost: pure fn(Int, Int) -> Int,
  fees: Map<Int, Int>,
) -> Bool {
  identical(@fees, fees) and every end in 0..=size {
    every start in 0..end { cost(start, end) == @bare(start, end) }
  }
}

// Whether :convex is a true declaration.
pub spec fn Known.is_convex(self, size: Int, limits: Limits) -> Bool {
  opaque

  every a in 0..size {
    every b in a..size {
      every c in b + 1..=size {
        every d in c..=size {
          if is_allowed(size, limits, a, c)
              and is_allowed(size, limits, b, d)
              and is_allowed(size, limits, a, d)
              and is_allowed(size, limits, b, c) {
            @bare(a, c) + @bare(b, d) <= @bare(a, d) + @bare(b, c)
          }
        }
      }
    }
  }
}

// Whether :growing is a true declaration.
pub spec fn Known.is_growing(self, size: Int, limits: Limits) -> Bool {
  opaque

  every a in 0..size {
    every b in a..size {
      every c in b + 1..=size {
        every d in c..=size {
          if is_allowed(size, limits, a, d) and is_allowed(size, limits, b, c) {
            @bare(b, c) <= @bare(a, d)
          }
        }
      }
    }
  }
}

// Whether the declaration is true, or else isn't one that this goal relies on.
pub spec fn Known.bears_out(self, size: Int, limits: Limits, goal: Goal, shape: Shape) -> Bool {
  match (goal, shape) {
    (:total, :convex) => @is_convex(size, limits)
    (:worst, :growing) => @is_growing(size, limits)
    else => true
  }
}

pub spec fn joined(goal: Goal, a: Int, b: Int) -> Int {
  if goal is :total { a + b } else if a > b { a } else { b }
}

// The cost of the pieces between some bounds. With no pieces, it's one that `joined` ignores beside
// the first piece's, which has no fee.
pub spec fn Known.so_far(self, bounds: [Int], goal: Goal) -> Int {
  claim goal is :total or result >= Int.min_value()

  last = bounds.size - 1
  if last < 1 {
    return if goal is :total { 0 } else { Int.min_value() }
  }

  joined(goal, @so_far(bounds[..last], goal), @piece(bounds[last - 1], bounds[last]))
}

// The cost of a whole division.
pub spec fn Known.division(self, bounds: [Int], goal: Goal) -> Int {
  if bounds.size < 2 { 0 } else { @so_far(bounds, goal) }
}

// Whether a division is at least as good as another: it's cheaper, or has fewer pieces at the same
// cost, or else isn't the later of the two at the first cut where they differ.
pub spec fn Known.prefers(self, bounds: [Int], other: [Int], goal: Goal) -> Bool {
  ours = @division(bounds, goal)
  theirs = @division(other, goal)
  if ours != theirs { return ours < theirs }
  if bounds.size != other.size { return bounds.size < other.size }
  every i in 0..bounds.size { bounds[..i] != other[..i] or bounds[i] <= other[i] }
}

// Whether no division within the limits beats this one, or the cost that's listed for its count.
pub spec fn Known.is_best(
  self,
  size: Int,
  limits: Limits,
  goal: Goal,
  bounds: [Int],
  best_costs: Map<Int, Cost>,
) -> Bool {
  every other: List<Int> {
    if is_division(size, limits, other) {
      @prefers(bounds, other, goal)
        and best_costs.get(other.size - 1) is some(best)
        and best <= @division(other, goal)
    }
  }
}

// Whether no division within the limits beats this one.
pub spec fn Known.is_unbeaten(self, size: Int, limits: Limits, goal: Goal, bounds: [Int]) -> Bool {
  every other: List<Int> {
    if is_division(size, limits, other) { @prefers(bounds, other, goal) }
  }
}

// Whether a cost is listed for each piece count that some division within the limits has.
pub spec fn has_every_count(size: Int, limits: Limits, best_costs: Map<Int, Cost>) -> Bool {
  every bounds: List<Int> {
    if is_division(size, limits, bounds) { best_costs.has(bounds.size - 1) }
  }
}

// Whether each listed cost is that of some division within the limits that has so many pieces.
pub spec fn Known.are_real(
  self,
  size: Int,
  limits: Limits,
  goal: Goal,
  best_costs: Map<Int, Cost>,
) -> Bool {
  every count, cost in best_costs { @is_real(size, limits, goal, count, cost) }
}

pub spec fn Known.is_real(
  self,
  size: Int,
  limits: Limits,
  goal: Goal,
  count: Int,
  cost: Int,
) -> Bool {
  any bounds: List<Int> {
    is_division(size, limits, bounds)
      and bounds.size == count + 1
      and @division(bounds, goal) == cost
  }
}

// Finds the best division alone, without the best cost for each count.
//
// A sweep finds the best way through the pieces that are in play, however many it takes. If that
// keeps the limits on count, it's the answer. If it doesn't, those limits change the answer, and
// the job goes to the full search.

part proofs/alone

import ./choice { can_sweep }
import ./costs { Cost, Goal, Shape, combine, neutral }
import ./counts
import ./entries { agrees, is_sum_of }
import ./fees { Fees, check_fees, fee_from, has_problem, is_first_problem }
import ./known { Known }
import ./narrow
import ./rules { Limits, Place, Problem, Span, are_places_of, index_of, is_allowed, is_division }
import ./search
import ./sweep { is_best_way, is_way }
import ./tails
import ./usable

// With no more counts than this for any place, the table takes about as long as a sweep, and its
// memory grows only with the sequence.
const few_counts = 4

// The bounds are 0, the cuts and the sequence's size. An empty sequence has just the 0.
pub data Plan { bounds: List<Int>, cost: Cost }

// Whatever was declared, the cost is exact. Unless a false declaration is relied on, the division
// is the best.
pub spec fn is_answer(
  listed: Known,
  size: Int,
  limits: Limits,
  goal: Goal,
  shape: Shape,
  bounds: [Int],
  cost: Cost,
) -> Bool {
  cost == listed.division(bounds, goal)
    and if listed.bears_out(size, limits, goal, shape) {
      listed.is_unbeaten(size, limits, goal, bounds)
    }
}

// Whether each division within the limits is beaten by one that keeps all but those on count.
spec fn does_count_matter(listed: Known, size: Int, limits: Limits, goal: Goal) -> Bool {
  opaque

  free = Limits { ..limits, min_pieces: 0, max_pieces: Int.max_value() }
  every bounds: List<Int> {
    if is_division(size, limits, bounds) { not listed.is_unbeaten(size, free, goal, bounds) }
  }
}

pub fn best_plan(
  size: Size,
  cost: pure fn(Int, Int) -> Int,
  limits: Limits,
  goal: Goal,
  shape: Shape,
  fees: Map<Int, Int>,
) -> Plan {
  claim if succeeds { is_division(size, limits, result.bounds) }
  claim fails == has_problem(size, limits, fees)
  claim if fails problem { is_first_problem(problem, size, limits, fees) }
  claim before search.best_plan(_, _, _, _, _, _) { swept_bounds returned none }
  claim every listed: Known {
    if succeeds and listed.describes(size, cost, fees) {
      is_answer(listed, size, limits, goal, shape, result.bounds, result.cost)
    }
  }

  if swept_bounds(size, cost, limits, goal, shape, fees) is some(bounds) {
    return Plan { cost: cost_of(bounds, cost, fees, goal), bounds }
  }

  plan = search.best_plan(size, cost, limits, goal, shape, fees)
  Plan { bounds: plan.bounds, cost: plan.cost }
}

// Returns none to leave the job to the full search. Its memory is freed before that begins.
fn swept_bounds(
  size: Size,
  cost: pure fn(Int, Int) -> Int,
  limits: Limits,
  goal: Goal,
  shape: Shape,
  fees: Map<Int, Int>,
) -> List<Int>? {
  claim if succeeds and result is some(bounds) {
    is_division(size, limits, bounds) and bounds.size > 1
  }

  claim fails == has_problem(size, limits, fees)
  claim if fails problem { is_first_problem(problem, size, limits, fees) }
  claim if fails { sweep.best_bounds never called }  // A refusal never waits for a search.
  claim every listed: Known {
    if succeeds
        and result is some(bounds)
        and listed.bears_out(size, limits, goal, shape)
        and listed.describes(size, cost, fees) {
      listed.is_unbeaten(size, limits, goal, bounds)
    }
  }

  // A sweep is only thrown away if the limits on count change the answer.
  claim every listed: Known {
    if succeeds
        and sweep.best_bounds called
        and result is none
        and listed.bears_out(size, limits, goal, shape)
        and listed.describes(size, cost, fees) {
      does_count_matter(listed, size, limits, goal)
    }
  }

  check_fees(size, limits, fees)
  var places = usable.places(size, limits)
  found = counts.in_play(places, max(limits.min_pieces, 0), limits.max_pieces)
  proof search.divisions_are_held(places, size, limits, found)
  spans = found else fail Problem.no_division
  proof some_division_is_left(places, size, limits, spans)
  if size == 0 { return none }

  // Only a limit that's at the fewest or the most pieces possible rules out a place altogether. No
  // place is then in play with two counts, so the table is no larger than the sequence.
  if narrow.skips_a_place(spans) { return none }

  // A sweep that's then thrown away could make a short job more than three times as long.
  is_count_limited = limits.min_pieces > 1 or limits.max_pieces < size
  if is_count_limited and narrow.has_few_counts(spans, few_counts) { return none }

  spec wide = places
  narrow.keep_ends_in_play(edit places, spans)
  proof pieces_are_allowed(wide, places, size, limits)
  proof divisions_are_ways(wide, places, size, limits, spans)
  place_fees = Fees.of(places, spans, fees)
  bounds = sweep.best_bounds(places, cost, place_fees, goal, shape)
  prove every listed: Known {
    if listed.bears_out(size, limits, goal, shape) and listed.describes(size, cost, fees) {
      listed.is_unbeaten(size, limits, goal, bounds)
        and (limits.min_pieces <= bounds.size - 1 <= limits.max_pieces
          or does_count_matter(listed, size, limits, goal))
    }
  } by {
    prove agrees(listed, places, cost)
    every_fee_is_listed(listed, places, spans, place_fees, spans.size - 1)
    shape_suits(listed, places, size, limits, goal, shape)
    best_way_is_unbeaten(listed, places, size, limits, goal, bounds)
    count_matters(listed, places, size, limits, goal, bounds)
  }

  if not (limits.min_pieces <= bounds.size - 1 <= limits.max_pieces) { return none }
  proof way_is_division(places, size, limits, bounds)
  bounds
}

// If the declared shape was false, the pieces may cost less than the sweep's floor.
fn cost_of(bounds: [Int], cost: pure fn(Int, Int) -> Int, fees: Map<Int, Int>, goal: Goal) -> Cost {
  claim every listed: Known {
    if identical(listed.fees, fees)
        and (every i in 1..bounds.size {
          cost(bounds[i - 1], bounds[i]) == listed.bare(bounds[i - 1], bounds[i])
        }) {
      result == listed.so_far(bounds, goal)
    }
  }

  var spent = neutral(goal)
  for done in 1..bounds.size {
    invariant is_sum_of(done, spent)
    invariant every listed: Known {
      if bounds.size > 0
          and identical(listed.fees, fees)
          and (every i in 1..bounds.size {
            cost(bounds[i - 1], bounds[i]) == listed.bare(bounds[i - 1], bounds[i])
          }) {
        spent == listed.so_far(bounds[..done], goal)
      }
    }

    start = bounds[done - 1]
    spent = combine(goal, spent, Cost(cost(start, bounds[done])) + fee_from(fees, start))
  }

  spent
}

// Finds the best division: it fills the table, picks the piece count, and reads off the cuts.

import ./costs { Cost, Goal, Shape, combine, neutral }
import ./rules { Limits, Place, Problem, is_division }
import ./tails { Layer, starts_right }

// The bounds are 0, the cuts and the sequence's size. An empty sequence has just the 0.
pub data Plan { bounds: List<Int>, cost: Cost, best_costs: Map<Int, Cost> }

pub fn best_plan(
  size: Size,
  cost: pure fn(Int, Int) -> Int,
  limits: Limits,
  goal: Goal,
  shape: Shape,
) -> Plan {
  claim if succeeds { is_division(size, limits, result.bounds) }
  claim if rules.has_bad_cut(size, limits) { fails }

  places = rules.places(size, limits)
  most = min(rules.most_pieces(size, limits), places.size - 1)
  if most < max(limits.min_pieces, 0) { fail Problem.no_division }

  // No pieces cost 0 under either goal, where the table would give `neutral`.
  if size == 0 {
    return Plan { bounds: [0], cost: 0, best_costs: Map.of_pairs([(0, Cost(0))]) }
  }

  layers = tails.fill(places, most, cost, goal, shape)
  var best_costs = Map<Int, Cost>(), winner: (Int, Cost)? = none
  for count in max(limits.min_pieces, 0)..layers.size {
    invariant if winner is some((fewest, _)) {
      max(limits.min_pieces, 0) <= fewest < layers.size and layers[fewest][0] is not none
    }

    best = layers[count][0] else continue
    best_costs[count] = best
    if winner is some((_, lowest)) and lowest <= best { continue }
    winner = (count, best)
  }

  (count, target) = winner else fail Problem.no_division
  (bounds, spent) = earliest_bounds(places, layers, count, target, cost, goal)

  // If the declared shape was false, the pieces may cost less than the table knew.
  best_costs[count] = spent
  Plan { bounds, cost: spent, best_costs }
}

spec fn is_offered(places: [Place], start: Int, end: Int) -> Bool {
  any place in places {
    place.position == start and any j, other in places {
      other.position == end and place.first_end <= j < place.past_end
    }
  }
}

// Ends each piece at the first place from which the target can still be met. That needn't be
// where the best division of the tail would end it: under :worst, a tail has room to spare whenever
// the worst piece is somewhere else. Returns the bounds, and what their pieces cost.
fn earliest_bounds(
  places: [Place],
  layers: [Layer],
  count: Int,
  target: Cost,
  cost: pure fn(Int, Int) -> Int,
  goal: Goal,
) -> (List<Int>, Cost) {
  proved require 0 < count < layers.size
    and starts_right(places, layers, goal)
    and places.size > 0
    and places[0].position == 0
  claim result.0.size == count + 1
    and result.0[0] == 0
    and result.0[count] == places[places.size - 1].position
  claim every i in 1..=count { is_offered(places, result.0[i - 1], result.0[i]) }

  var bounds: List<Int> = [0], start = 0, spent = neutral(goal)
  for left in reverse 0..count {
    invariant bounds.size == count - left + 1 and bounds[0] == 0
    invariant 0 <= start < places.size and bounds[count - left] == places[start].position
    invariant left > 0 or start == places.size - 1
    invariant every i in 1..bounds.size { is_offered(places, bounds[i - 1], bounds[i]) }

    (start, spent) = earliest_end(places, layers[left], places[start], spent, target, cost, goal)
    bounds.push(places[start].position)
  }

  (bounds, spent)
}

// Returns the index of the place where the next piece ends, and what has been spent by then.
fn earliest_end(
  places: [Place],
  rests: [Cost?],
  place: Place,
  spent: Cost,
  target: Cost,
  cost: pure fn(Int, Int) -> Int,
  goal: Goal,
) -> (Int, Cost) {
  claim place.first_end <= result.0 < place.past_end
    and result.0 < places.size
    and result.0 < rests.size
    and rests[result.0] is not none

  for end in place.first_end..place.past_end {
    rest = rests[end] else continue
    with_piece = combine(goal, spent, cost(place.position, places[end].position))
    if combine(goal, with_piece, rest) <= target { return (end, with_piece) }
  }

  panic("each cost in the table comes from a piece and a cost in the layer below")
}

// Finds the best division by dynamic programming.
//
// The table holds the lowest cost of dividing each tail of the sequence into each number of pieces.
// It's about tails and not heads so that the cuts can be read off from the first to the last, which
// is the order in which they break ties.

import ./convex
import ./costs { Cost, Goal, Shape, combine, neutral }
import ./growing
import ./rules { Limits, Place, Problem, are_places_of, is_division, is_piece }

// The bounds are 0, the cuts and the sequence's size. An empty sequence has just the 0.
pub data Plan { bounds: List<Int>, cost: Cost, best_costs: Map<Int, Cost> }

// For one piece count, the lowest cost from each place on, or none if that can't be done.
type Layer = List<Cost?>

pub fn best_plan(
  size: Size,
  cost: pure fn(Int, Int) -> Int,
  limits: Limits,
  goal: Goal,
  shape: Shape,
) -> Plan {
  claim if succeeds { is_division(size, limits, result.bounds) }
  claim if rules.has_bad_cut(size, limits) { fails }

  places = rules.places(size, limits)
  most = min(rules.most_pieces(size, limits), places.size - 1)
  if most < max(limits.min_pieces, 0) { fail Problem.no_division }

  // No pieces cost 0 under either goal, where the table would give `neutral`.
  if size == 0 {
    return Plan { bounds: [0], cost: 0, best_costs: Map.of_pairs([(0, Cost(0))]) }
  }

  layers = fill(places, most, cost, goal, shape)
  var best_costs = Map<Int, Cost>(), winner: (Int, Cost)? = none
  for count in max(limits.min_pieces, 0)..layers.size {
    invariant if winner is some((fewest, _)) {
      max(limits.min_pieces, 0) <= fewest < layers.size and layers[fewest][0] is not none
    }

    best = layers[count][0] else continue
    best_costs[count] = best
    if winner is some((_, lowest)) and lowest <= best { continue }
    winner = (count, best)
  }

  (count, target) = winner else fail Problem.no_division
  (bounds, spent) = earliest_bounds(places, layers, count, target, cost, goal)

  // If the declared shape was false, the pieces may cost less than the table knew.
  best_costs[count] = spent
  Plan { bounds, cost: spent, best_costs }
}

// Returns a layer for each count from 0 to `most`.
fn fill(
  places: [Place],
  most: Size,
  cost: pure fn(Int, Int) -> Int,
  goal: Goal,
  shape: Shape,
) -> List<Layer> {
  proved require places.size > 0
  claim result.size == most + 1 and starts_right(places, result, goal)

  match (goal, shape) {
    (:total, :convex) =>
      fill_by_layer(places, most, goal, rests => convex.next_layer(places, rests, cost))
    (:worst, :growing) =>
      fill_by_layer(places, most, goal, rests => growing.next_layer(places, rests, cost))
    else => fill_by_place(places, most, cost, goal)
  }
}

spec fn starts_right(places: [Place], layers: [Layer], goal: Goal) -> Bool {
  layers.size > 0 and layers[0].size == places.size and every i in 0..places.size {
    layers[0][i] == if i == places.size - 1 { some(neutral(goal)) } else { none }
  }
}

// With no pieces, only the empty tail can be divided.
fn first_layer(places: [Place], goal: Goal) -> Layer {
  List.filled_by(places.size, start => if start == places.size - 1 {
    some(neutral(goal))
  } else {
    none
  })
}

fn fill_by_layer(
  places: [Place],
  most: Size,
  goal: Goal,
  next_layer: fn([Cost?]) -> Layer,
) -> List<Layer> {
  claim result.size == most + 1 and starts_right(places, result, goal)

  var layers: List<Layer> = [first_layer(places, goal)]
  for count in 0..most { layers.push(next_layer(layers[count])) }
  layers
}

// The general method, which tries every piece. It goes by place and not by layer so that it asks
// for each piece's cost only once.
fn fill_by_place(
  places: [Place],
  most: Size,
  cost: pure fn(Int, Int) -> Int,
  goal: Goal,
) -> List<Layer> {
  claim result.size == most + 1 and starts_right(places, result, goal)

  var layers: List<Layer> = [first_layer(places, goal)]
  layers.grow_by(most, List.filled<Cost?>(places.size, none))
  for start, place in reverse places {
    ends = places[place.first_end..place.past_end]
    firsts = ends.map(end => cost(place.position, end.position))
    for count in 1..layers.size {
      // Each of the other pieces needs a later place to end at.
      past_end = min(place.past_end, places.size - (count - 1))
      if past_end <= place.first_end { continue }
      layers[count][start] = cheapest(firsts, layers[count - 1][place.first_end..past_end], goal)
    }
  }

  layers
}

// Returns the lowest cost of a first piece together with the rest that follows it.
fn cheapest(firsts: [Int], rests: [Cost?], goal: Goal) -> Cost? {
  var lowest: Cost? = none
  for i in 0..rests.size {
    rest = rests[i] else continue
    both = combine(goal, firsts[i], rest)
    if lowest is some(known) and known <= both { continue }
    lowest = both
  }

  lowest
}

spec fn is_offered(places: [Place], start: Int, end: Int) -> Bool {
  any place in places {
    place.position == start and any j, other in places {
      other.position == end and place.first_end <= j < place.past_end
    }
  }
}

// Ends each piece at the first place from which the target can still be met. That needn't be
// where the best division of the tail would end it: under :worst, a tail has room to spare whenever
// the worst piece is somewhere else. Returns the bounds, and what their pieces cost.
fn earliest_bounds(
  places: [Place],
  layers: [Layer],
  count: Int,
  target: Cost,
  cost: pure fn(Int, Int) -> Int,
  goal: Goal,
) -> (List<Int>, Cost) {
  proved require 0 < count < layers.size
    and starts_right(places, layers, goal)
    and places.size > 0
    and places[0].position == 0
  claim result.0.size == count + 1
    and result.0[0] == 0
    and result.0[count] == places[places.size - 1].position
  claim every i in 1..=count { is_offered(places, result.0[i - 1], result.0[i]) }

  var bounds: List<Int> = [0], start = 0, spent = neutral(goal)
  for left in reverse 0..count {
    invariant bounds.size == count - left + 1 and bounds[0] == 0
    invariant 0 <= start < places.size and bounds[count - left] == places[start].position
    invariant left > 0 or start == places.size - 1
    invariant every i in 1..bounds.size { is_offered(places, bounds[i - 1], bounds[i]) }

    (start, spent) = earliest_end(places, layers[left], places[start], spent, target, cost, goal)
    bounds.push(places[start].position)
  }

  (bounds, spent)
}

// Returns the index of the place where the next piece ends, and what has been spent by then.
fn earliest_end(
  places: [Place],
  rests: [Cost?],
  place: Place,
  spent: Cost,
  target: Cost,
  cost: pure fn(Int, Int) -> Int,
  goal: Goal,
) -> (Int, Cost) {
  claim place.first_end <= result.0 < place.past_end
    and result.0 < places.size
    and result.0 < rests.size
    and rests[result.0] is not none

  for end in place.first_end..place.past_end {
    rest = rests[end] else continue
    with_piece = combine(goal, spent, cost(place.position, places[end].position))
    if combine(goal, with_piece, rest) <= target { return (end, with_piece) }
  }

  panic("each cost in the table comes from a piece and a cost in the layer below")
}

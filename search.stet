// Finds the best division by dynamic programming.
//
// The table holds the lowest cost of dividing each tail of the sequence into each number of pieces.
// It's about tails and not heads so that the cuts can be read off from the first to the last, which
// is the order in which they break ties.

import ./convex
import ./costs { Cost, Goal, Shape, combine, neutral }
import ./growing
import ./rules { Limits, Place, Problem }

// The bounds are 0, the cuts and the sequence's size. An empty sequence has just the 0.
pub data Plan { bounds: List<Int>, cost: Cost, best_costs: Map<Int, Cost> }

// For one piece count, the lowest cost from each place on, or none if that can't be done.
type Layer = List<Cost?>

pub fn best_plan(
  size: Size,
  cost: pure fn(Int, Int) -> Int,
  limits: Limits,
  goal: Goal,
  shape: Shape,
) -> Plan {
  places = rules.places(size, limits)
  most = min(rules.most_pieces(size, limits), places.size - 1)
  if most < max(limits.min_pieces, 0) { fail Problem.no_division }

  // No pieces cost 0 under either goal, where the table would give `neutral`.
  if size == 0 {
    return Plan { bounds: [0], cost: 0, best_costs: Map.of_pairs([(0, Cost(0))]) }
  }

  layers = fill(places, most, cost, goal, shape)
  var best_costs = Map<Int, Cost>(), winner: (Int, Cost)? = none
  for count in max(limits.min_pieces, 0)..layers.size {
    best = layers[count][0] else continue
    best_costs[count] = best
    if winner is some((_, lowest)) and lowest <= best { continue }
    winner = (count, best)
  }

  (count, target) = winner else fail Problem.no_division
  (bounds, spent) = earliest_bounds(places, layers, count, target, cost, goal)

  // If the declared shape was false, the pieces may cost less than the table knew.
  best_costs[count] = spent
  Plan { bounds, cost: spent, best_costs }
}

// Returns a layer for each count from 0 to `most`.
fn fill(
  places: [Place],
  most: Size,
  cost: pure fn(Int, Int) -> Int,
  goal: Goal,
  shape: Shape,
) -> List<Layer> {
  match (goal, shape) {
    (:total, :convex) =>
      fill_by_layer(places, most, goal, rests => convex.next_layer(places, rests, cost))
    (:worst, :growing) =>
      fill_by_layer(places, most, goal, rests => growing.next_layer(places, rests, cost))
    else => fill_by_place(places, most, cost, goal)
  }
}

// With no pieces, only the empty tail can be divided.
fn first_layer(places: [Place], goal: Goal) -> Layer {
  List.filled_by(places.size, start => if start == places.size - 1 {
    some(neutral(goal))
  } else {
    none
  })
}

fn fill_by_layer(
  places: [Place],
  most: Size,
  goal: Goal,
  next_layer: fn([Cost?]) -> Layer,
) -> List<Layer> {
  var layers: List<Layer> = [first_layer(places, goal)]
  for count in 0..most { layers.push(next_layer(layers[count])) }
  layers
}

// The general method, which tries every piece. It goes by place and not by layer so that it asks
// for each piece's cost only once.
fn fill_by_place(
  places: [Place],
  most: Size,
  cost: pure fn(Int, Int) -> Int,
  goal: Goal,
) -> List<Layer> {
  var layers: List<Layer> = [first_layer(places, goal)]
  layers.grow_by(most, List.filled<Cost?>(places.size, none))
  for start, place in reverse places {
    ends = places[place.first_end..place.past_end]
    firsts = ends.map(end => cost(place.position, end.position))
    for count in 1..layers.size {
      // Each of the other pieces needs a later place to end at.
      past_end = min(place.past_end, places.size - (count - 1))
      if past_end <= place.first_end { continue }
      layers[count][start] = cheapest(firsts, layers[count - 1][place.first_end..past_end], goal)
    }
  }

  layers
}

// Returns the lowest cost of a first piece together with the rest that follows it.
fn cheapest(firsts: [Int], rests: [Cost?], goal: Goal) -> Cost? {
  var lowest: Cost? = none
  for i in 0..rests.size {
    rest = rests[i] else continue
    both = combine(goal, firsts[i], rest)
    if lowest is some(known) and known <= both { continue }
    lowest = both
  }

  lowest
}

// Ends each piece at the first place from which the target can still be met. That needn't be
// where the best division of the tail would end it: under :worst, a tail has room to spare whenever
// the worst piece is somewhere else. Returns the bounds, and what their pieces cost.
fn earliest_bounds(
  places: [Place],
  layers: [Layer],
  count: Int,
  target: Cost,
  cost: pure fn(Int, Int) -> Int,
  goal: Goal,
) -> (List<Int>, Cost) {
  var bounds: List<Int> = [0], start = 0, spent = neutral(goal)
  for left in reverse 0..count {
    (start, spent) = earliest_end(places, layers[left], places[start], spent, target, cost, goal)
    bounds.push(places[start].position)
  }

  (bounds, spent)
}

// Returns the index of the place where the next piece ends, and what has been spent by then.
fn earliest_end(
  places: [Place],
  rests: [Cost?],
  place: Place,
  spent: Cost,
  target: Cost,
  cost: pure fn(Int, Int) -> Int,
  goal: Goal,
) -> (Int, Cost) {
  for end in place.first_end..place.past_end {
    rest = rests[end] else continue
    with_piece = combine(goal, spent, cost(place.position, places[end].position))
    if combine(goal, with_piece, rest) <= target { return (end, with_piece) }
  }

  panic("each cost in the table comes from a piece and a cost in the layer below")
}

// Finds the best division by dynamic programming.
//
// The table holds the lowest cost of dividing each tail of the sequence into each number of pieces.
// It's about tails and not heads so that the cuts can be read off from the first to the last, which
// is the order in which they break ties.

import ./costs { Cost }
import ./rules { Limits, Place, Problem }

// The bounds are 0, the cuts and the sequence's size. An empty sequence has just the 0.
pub data Plan { bounds: List<Int>, cost: Cost, best_costs: Map<Int, Cost> }

// For one piece count, the lowest cost from each place on, or none if that can't be done.
type Layer = List<Cost?>

pub fn best_plan(size: Size, cost: pure fn(Int, Int) -> Int, limits: Limits) -> Plan {
  places = rules.places(size, limits)
  most = min(rules.most_pieces(size, limits), places.size - 1)
  if most < max(limits.min_pieces, 0) { fail Problem.no_division }

  layers = fill(places, most, cost)
  var best_costs = Map<Int, Cost>(), winner: (Int, Cost)? = none
  for count in max(limits.min_pieces, 0)..layers.size {
    best = layers[count][0] else continue
    best_costs[count] = best
    if winner is some((_, lowest)) and lowest <= best { continue }
    winner = (count, best)
  }

  (count, lowest) = winner else fail Problem.no_division
  Plan { bounds: earliest_bounds(places, layers, count, lowest, cost), cost: lowest, best_costs }
}

// Returns a layer for each count from 0 to `most`. It goes by place and not by layer, so that it
// asks for each stretch's cost only once.
fn fill(places: [Place], most: Size, cost: pure fn(Int, Int) -> Int) -> List<Layer> {
  var layers = List.filled(most + 1, List.filled<Cost?>(places.size, none))
  layers[0][places.size - 1] = 0
  for start, place in reverse places {
    ends = places[place.first_end..place.past_end]
    firsts = ends.map(end => cost(place.position, end.position))
    for count in 1..layers.size {
      layers[count][start] = cheapest(firsts, layers[count - 1][place.first_end..place.past_end])
    }
  }

  layers
}

// Returns the lowest cost of a first piece together with the rest that follows it.
fn cheapest(firsts: [Int], rests: [Cost?]) -> Cost? {
  var lowest: Cost? = none
  for i, first in firsts {
    rest = rests[i] else continue
    if lowest is some(known) and known <= first + rest { continue }
    lowest = first + rest
  }

  lowest
}

// Ends each piece at the first place from which the target can still be met.
fn earliest_bounds(
  places: [Place],
  layers: [Layer],
  count: Int,
  target: Cost,
  cost: pure fn(Int, Int) -> Int,
) -> List<Int> {
  var bounds: List<Int> = [0], start = 0, spent: Cost = 0
  for left in reverse 0..count {
    (start, spent) = earliest_end(places, layers[left], places[start], spent, target, cost)
    bounds.push(places[start].position)
  }

  bounds
}

// Returns the index of the place where the next piece ends, and what has been spent by then.
fn earliest_end(
  places: [Place],
  rests: [Cost?],
  place: Place,
  spent: Cost,
  target: Cost,
  cost: pure fn(Int, Int) -> Int,
) -> (Int, Cost) {
  for end in place.first_end..place.past_end {
    rest = rests[end] else continue
    with_piece = spent + cost(place.position, places[end].position)
    if with_piece + rest <= target { return (end, with_piece) }
  }

  panic("each cost in the table comes from a piece and a cost in the layer below")
}

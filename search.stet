// Finds the best division: it fills the table, picks the piece count, and reads off the cuts.

part proofs/search

import ./costs { Cost, Goal, Shape, combine, neutral }
import ./known { Known, joined }
import ./rules { Limits, Place, Problem, are_ordered, is_division }
import ./tails { Layer, starts_right }

// The bounds are 0, the cuts and the sequence's size. An empty sequence has just the 0.
pub data Plan { bounds: List<Int>, cost: Cost, best_costs: Map<Int, Cost> }

pub fn best_plan(
  size: Size,
  cost: pure fn(Int, Int) -> Int,
  limits: Limits,
  goal: Goal,
  shape: Shape,
) -> Plan {
  claim if succeeds { is_division(size, limits, result.bounds) }
  claim if succeeds { result.best_costs.get(result.bounds.size - 1) == result.cost }
  claim every listed: Known {
    if succeeds
        and (every end in 0..=size {
          every start in 0..end { cost(start, end) == listed.piece(start, end) }
        }) {
      result.cost == listed.division(result.bounds, goal)
    }
  }

  claim if rules.has_bad_cut(size, limits) { fails }

  places = rules.places(size, limits)
  most = min(rules.most_pieces(size, limits), places.size - 1)
  if most < max(limits.min_pieces, 0) { fail Problem.no_division }

  // No pieces cost 0 under either goal, where the table would give `neutral`.
  if size == 0 {
    return Plan { bounds: [0], cost: 0, best_costs: Map.of_pairs([(0, Cost(0))]) }
  }

  layers = tails.fill(places, most, cost, goal, shape)
  var best_costs = Map<Int, Cost>(), winner: (Int, Cost)? = none
  for count in max(limits.min_pieces, 0)..layers.size {
    invariant if winner is some((fewest, _)) {
      max(limits.min_pieces, 0) <= fewest < layers.size and layers[fewest][0] is not none
    }

    best = layers[count][0] else continue
    best_costs[count] = best
    if winner is some((_, lowest)) and lowest <= best { continue }
    winner = (count, best)
  }

  (count, target) = winner else fail Problem.no_division
  route = earliest_route(places, layers, count, target, cost, goal)
  bounds = route.map(stop => Int(places[stop.place].position))
  spent = route[count].spent
  prove every listed: Known {
    if (every end in 0..=size {
      every start in 0..end { cost(start, end) == listed.piece(start, end) }
    }) {
      spent == listed.so_far(bounds, goal)
    }
  } by {
    prove every i in 1..route.size { 0 <= bounds[i - 1] < bounds[i] <= size }
    prove every i in 1..route.size {
      route[i].spent == joined(goal, route[i - 1].spent, listed.piece(bounds[i - 1], bounds[i]))
    }

    route_adds_up(listed, route, bounds, goal, count)
  }

  // If the declared shape was false, the pieces may cost less than the table knew.
  best_costs[count] = spent
  Plan { bounds, cost: spent, best_costs }
}

// The index of a place that a division passes, and the cost of its pieces up to there.
data Stop { place: Size, spent: Cost }

// Ends each piece at the first place from which the target can still be met. That needn't be where
// the best division of the tail would end it: under :worst, a tail has room to spare whenever the
// worst piece is somewhere else.
fn earliest_route(
  places: [Place],
  layers: [Layer],
  count: Int,
  target: Cost,
  cost: pure fn(Int, Int) -> Int,
  goal: Goal,
) -> List<Stop> {
  proved require 0 < count < layers.size
    and starts_right(places, layers, goal)
    and are_ordered(places)
  claim result.size == count + 1 and is_route(places, result, goal)
  claim result[count].place == places.size - 1 and result[count].spent <= target
  claim every i in 1..result.size {
    result[i].spent == joined(
      goal,
      result[i - 1].spent,
      cost(places[result[i - 1].place].position, places[result[i].place].position),
    )
  }

  var route: List<Stop> = [Stop { place: 0, spent: neutral(goal) }]
  for left in reverse 0..count {
    invariant route.size == count - left + 1 and is_route(places, route, goal)
    invariant left > 0 or (route[count].place == places.size - 1 and route[count].spent <= target)
    invariant every i in 1..route.size {
      route[i].spent == joined(
        goal,
        route[i - 1].spent,
        cost(places[route[i - 1].place].position, places[route[i].place].position),
      )
    }

    route.push(next_stop(places, layers[left], route[route.size - 1], target, cost, goal))
  }

  route
}

fn next_stop(
  places: [Place],
  rests: [Cost?],
  stop: Stop,
  target: Cost,
  cost: pure fn(Int, Int) -> Int,
  goal: Goal,
) -> Stop {
  proved require stop.place < places.size and are_ordered(places)
  spec start = places[stop.place]
  claim start.first_end <= result.place < start.past_end and result.place < rests.size
  claim rests[result.place] is some(rest) and joined(goal, result.spent, rest) <= target
  claim result.spent
    == joined(goal, stop.spent, cost(start.position, places[result.place].position))

  place = places[stop.place]
  for end in place.first_end..place.past_end {
    rest = rests[end] else continue
    spent = combine(goal, stop.spent, cost(place.position, places[end].position))
    if combine(goal, spent, rest) <= target { return Stop { place: end, spent } }
  }

  panic("each cost in the table comes from a piece and a cost in the layer below")
}

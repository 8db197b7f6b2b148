// Finds the best division: it fills the table, picks the piece count, and reads off the cuts.

part proofs/search

import ./costs { Cost, Goal, Shape, combine, neutral }
import ./counts
import ./entries { agrees, has_headroom, have_headroom, is_at_most, is_exactly, is_sum_of }
import ./fees { Fees, check_fees, has_problem, is_first_problem }
import ./known { Known, has_every_count, joined }
import ./layer { Layer }
import ./rules {
  Limits, Place, Problem, Span, are_ordered, are_places_of, has_position, index_of, is_division,
}
import ./tails { are_bounded, has_lowest, starts_right }
import ./usable

// The bounds are 0, the cuts and the sequence's size. An empty sequence has just the 0.
pub data Plan { bounds: List<Int>, cost: Cost, best_costs: Map<Int, Cost> }

// Whatever was declared, the cost is exact, and is the lowest of the listed ones, which are all
// real. Unless a false declaration is relied on, the division is the best.
pub spec fn is_answer(
  listed: Known,
  size: Int,
  limits: Limits,
  goal: Goal,
  shape: Shape,
  bounds: [Int],
  cost: Cost,
  best_costs: Map<Int, Cost>,
) -> Bool {
  cost == listed.division(bounds, goal)
    and best_costs.get(bounds.size - 1) == cost
    and (every _, other in best_costs { cost <= other })
    and listed.are_real(size, limits, goal, best_costs)
    and if listed.bears_out(size, limits, goal, shape) {
      listed.is_best(size, limits, goal, bounds, best_costs)
    }
}

// Whether each place in each span is in play with that span's count.
pub spec fn are_in_play(places: [Place], size: Int, limits: Limits, spans: [Span]) -> Bool {
  opaque

  every count, span in spans {
    every at in span.first..span.past {
      0 <= at < places.size and rules.is_in_play(size, limits, places[at].position, count)
    }
  }
}

pub fn best_plan(
  size: Size,
  cost: pure fn(Int, Int) -> Int,
  limits: Limits,
  goal: Goal,
  shape: Shape,
  fees: Map<Int, Int>,
) -> Plan {
  claim if succeeds { is_division(size, limits, result.bounds) }
  claim fails == has_problem(size, limits, fees)
  claim if fails problem { is_first_problem(problem, size, limits, fees) }
  claim if fails { tails.fill never called }  // A refusal never waits for a search.

  // The table has an entry for each place in each span, so it has none that the limits rule out.
  claim before tails.fill(table_places, table_spans, _, _, _, _) {
    are_in_play(table_places, size, limits, table_spans)
  }

  claim if succeeds { has_every_count(size, limits, result.best_costs) }
  claim if succeeds { result.best_costs.keys().is_sorted() }
  claim every listed: Known {
    if succeeds and listed.describes(size, cost, fees) {
      is_answer(listed, size, limits, goal, shape, result.bounds, result.cost, result.best_costs)
    }
  }

  check_fees(size, limits, fees)
  places = usable.places(size, limits)
  fewest = max(limits.min_pieces, 0)
  found = counts.in_play(places, fewest, limits.max_pieces)
  proof divisions_are_held(places, size, limits, found)
  spans = found else fail Problem.no_division

  // No pieces cost 0 under either goal, where the table would give `neutral`.
  if size == 0 {
    plan = Plan { bounds: [0], cost: 0, best_costs: Map.of_pairs([(0, Cost(0))]) }
    prove is_division(size, limits, plan.bounds)
    return plan
  }

  prove every listed: Known {
    if listed.describes(size, cost, fees) { agrees(listed, places, cost) }
  }

  proof spans_are_in_play(places, size, limits, spans)
  place_fees = Fees.of(places, spans, fees)
  layers = tails.fill(places, spans, cost, place_fees, goal, shape)
  prove every listed: Known {
    if listed.describes(size, cost, fees) {
      is_attained(listed, places, layers, goal)
        and if tails.suits(listed, places, goal, shape) { has_lowest(listed, places, layers, goal) }
    }
  } by {
    entries_are_attained(listed, places, spans, layers, cost, place_fees, goal)
  }

  proof table_has_every_division(places, size, limits, spans, layers)

  var best_costs = whole_costs(layers, fewest)
  (count, target) = cheapest_count(layers, fewest)
  route = earliest_route(places, layers, count, target, cost, place_fees, goal)
  bounds = route.map(stop => Int(places[stop.place].position))
  spent = route[count].spent

  // If the declared shape was false, the pieces may cost less than the table knew.
  best_costs[count] = spent
  proof every_count_is_listed(places, size, limits, layers, best_costs)
  prove is_division(size, limits, bounds)
  prove every listed: Known {
    if listed.describes(size, cost, fees) {
      is_answer(listed, size, limits, goal, shape, bounds, spent, best_costs)
    }
  } by {
    route_fees_are_listed(listed, places, spans, layers, route, place_fees, goal)
    prove adds_up(listed, route, bounds, goal)
    route_is_earliest(listed, places, layers, route, target, cost, place_fees, goal)
    route_is_answer(
      listed, places, size, limits, layers, route, bounds, target, best_costs, goal, shape,
    )
  }

  Plan { bounds, cost: spent, best_costs }
}

// Returns the table's cost of the whole sequence for each count, from `fewest` up, that has one.
fn whole_costs(layers: [Layer], fewest: Size) -> Map<Int, Cost> {
  claim result.keys().is_sorted()
  claim every count: Int {
    result.get(count) == if fewest <= count < layers.size { whole(layers, count) } else { none }
  }

  var costs = Map<Int, Cost>()
  for count in fewest..layers.size {
    invariant costs.keys().is_sorted() and every key in costs.keys() { key < count }

    if layers[count].whole() is some(cost) { costs[count] = cost }
  }

  costs
}

// Returns the count with the lowest cost, and that cost. A tie goes to the lower count.
fn cheapest_count(layers: [Layer], fewest: Size) -> (Int, Cost) {
  proved require fewest < layers.size and whole(layers, layers.size - 1) is not none
  claim is_winner(layers, fewest, layers.size, result)

  var winner: (Int, Cost)? = none
  for count in fewest..layers.size {
    cost = layers[count].whole() else continue
    if winner is some((_, lowest)) and lowest <= cost { continue }
    winner = (count, cost)
  }

  winner else panic("the table's last layer is for a possible count")
}

// The index of a place that a division passes, and the cost of its pieces up to there.
data Stop { place: Size, spent: Cost }

// Ends each piece at the first place from which the target can still be met. That needn't be where
// the best division of the tail would end it: under :worst, a tail has room to spare whenever the
// worst piece is somewhere else.
fn earliest_route(
  places: [Place],
  layers: [Layer],
  count: Int,
  target: Cost,
  cost: pure fn(Int, Int) -> Int,
  fees: Fees,
  goal: Goal,
) -> List<Stop> {
  proved require 0 < count < layers.size
    and starts_right(places, layers, goal)
    and are_ordered(places)
  proved require are_bounded(layers, goal) and layers[count].get(0) == target
  proved require every k in 1..layers.size {
    every i, place in places {
      not layers[k].has(i) or any j in place.first_end..place.past_end {
        is_exactly(
          layers[k].get(i),
          goal,
          cost(place.position, places[j].position) + fees.at(i),
          layers[k - 1].get(j),
        )
      }
    }
  }

  claim result.size == count + 1 and is_route(places, result, goal)
  claim every i, stop in result { layers[count - i].has(stop.place) }
  claim result[count].place == places.size - 1 and result[count].spent <= target
  claim every i in 1..result.size {
    result[i].spent == joined(
      goal,
      result[i - 1].spent,
      cost(places[result[i - 1].place].position, places[result[i].place].position)
        + fees.at(result[i - 1].place),
    )
  }

  claim every i in 1..result.size {
    every j in places[result[i - 1].place].first_end..result[i].place {
      misses(
        target,
        goal,
        result[i - 1].spent,
        cost(places[result[i - 1].place].position, places[j].position)
          + fees.at(result[i - 1].place),
        layers[count - i].get(j),
      )
    }
  }

  var route: List<Stop> = [Stop { place: 0, spent: neutral(goal) }]
  for left in reverse 0..count {
    invariant route.size == count - left + 1 and is_route(places, route, goal)
    invariant every i, stop in route { layers[count - i].has(stop.place) }
    invariant is_sum_of(route.size, route[route.size - 1].spent)
    invariant layers[left].get(route[route.size - 1].place) is some(rest)
      and joined(goal, route[route.size - 1].spent, rest) <= target
    invariant left > 0 or (route[count].place == places.size - 1 and route[count].spent <= target)
    invariant every i in 1..route.size {
      route[i].spent == joined(
        goal,
        route[i - 1].spent,
        cost(places[route[i - 1].place].position, places[route[i].place].position)
          + fees.at(route[i - 1].place),
      )
    }

    invariant every i in 1..route.size {
      every j in places[route[i - 1].place].first_end..route[i].place {
        misses(
          target,
          goal,
          route[i - 1].spent,
          cost(places[route[i - 1].place].position, places[j].position)
            + fees.at(route[i - 1].place),
          layers[count - i].get(j),
        )
      }
    }

    // A layer's costs are sums of few enough pieces that one more can't overflow.
    prove every rest in layers[left].costs { is_sum_of(left + 1, rest) }
    prove have_headroom(layers[left])
    route.push(next_stop(places, layers[left], route[route.size - 1], target, cost, fees, goal))
  }

  route
}

fn next_stop(
  places: [Place],
  rests: Layer,
  stop: Stop,
  target: Cost,
  cost: pure fn(Int, Int) -> Int,
  fees: Fees,
  goal: Goal,
) -> Stop {
  proved require stop.place < places.size and are_ordered(places)
  proved require have_headroom(rests) and has_headroom(stop.spent)
  spec start = places[stop.place]
  proved require any j in start.first_end..start.past_end {
    not misses(
      target,
      goal,
      stop.spent,
      cost(start.position, places[j].position) + fees.at(stop.place),
      rests.get(j),
    )
  }

  claim start.first_end <= result.place < start.past_end
  claim rests.get(result.place) is some(rest) and joined(goal, result.spent, rest) <= target
  claim result.spent == joined(
    goal,
    stop.spent,
    cost(start.position, places[result.place].position) + fees.at(stop.place),
  )
  claim every j in start.first_end..result.place {
    misses(
      target,
      goal,
      stop.spent,
      cost(start.position, places[j].position) + fees.at(stop.place),
      rests.get(j),
    )
  }

  place = places[stop.place]
  fee = fees.at(stop.place)
  ends = place.ends().overlap(rests.span())
  for end in ends.first..ends.past {
    invariant every j in place.first_end..end {
      misses(target, goal, stop.spent, cost(place.position, places[j].position) + fee, rests.get(j))
    }

    spent = combine(goal, stop.spent, cost(place.position, places[end].position) + fee)
    if combine(goal, spent, rests.at(end)) <= target { return Stop { place: end, spent } }
  }

  panic("each cost in the table comes from a piece and a cost in the layer below")
}

// Goes from the last place to the first, and keeps just the best way to go on from each, however
// many pieces that has.

part proofs/sweep

import ./choice {
  Choice, are_best, are_sound, can_sweep, is_best, is_floor, is_no_worse, is_sound, offer, offered,
}
import ./convex_sweep
import ./costs { Cost, Goal, Shape }
import ./entries { agrees }
import ./fees { Fees, anywhere }
import ./growing_sweep
import ./known { Known, joined }
import ./rules { Place, has_position, index_of }
import ./tails { suits }

// Whether the bounds go from the first place to the last, by pieces that the places offer.
pub spec fn is_way(places: [Place], bounds: [Int]) -> Bool {
  bounds.size > 0
    and (every bound in bounds { has_position(places, bound) })
    and index_of(places, bounds[0]) == 0
    and index_of(places, bounds[bounds.size - 1]) == places.size - 1
    and every i in 1..bounds.size {
      places[index_of(places, bounds[i - 1])].ends().has(index_of(places, bounds[i]))
    }
}

pub spec fn is_best_way(listed: Known, places: [Place], goal: Goal, bounds: [Int]) -> Bool {
  opaque

  every other: List<Int> {
    if is_way(places, other) { listed.prefers(bounds, other, goal) }
  }
}

// Returns the bounds of the best division into pieces that the places offer.
internal fn best_bounds(
  places: [Place],
  cost: pure fn(Int, Int) -> Int,
  fees: Fees,
  goal: Goal,
  shape: Shape,
) -> List<Int> {
  proved require can_sweep(places) and places.size > 1
  claim is_way(places, result)
  claim every listed: Known {
    if suits(listed, places, goal, shape)
        and fees.are_listed(listed, places, anywhere)
        and agrees(listed, places, cost) {
      is_best_way(listed, places, goal, result)
    }
  }

  // Under :worst, a tail has room to spare whenever the worst piece is somewhere else, and should
  // spend it on fewer pieces and earlier cuts. So one sweep finds the lowest worst cost, and a
  // second counts every tail as costing at least that, so that those which are cheap enough tie.
  floor = if goal is :total { 0 } else { lowest_worst(places, cost, fees, shape) }
  choices = choose(places, cost, fees, goal, shape, floor)
  bounds = follow(places, choices)
  prove every listed: Known {
    if suits(listed, places, goal, shape)
        and fees.are_listed(listed, places, anywhere)
        and agrees(listed, places, cost) {
      is_best_way(listed, places, goal, bounds)
    }
  } by {
    prove are_best(listed, places, choices, goal, floor, 0)
    prove goal is :total or is_lowest_worst(listed, places, floor)
    followed_is_best(listed, places, choices, goal, floor, bounds)
  }

  bounds
}

fn lowest_worst(places: [Place], cost: pure fn(Int, Int) -> Int, fees: Fees, shape: Shape) -> Cost {
  proved require can_sweep(places)
  claim is_floor(result)
  claim every listed: Known {
    if suits(listed, places, :worst, shape)
        and fees.are_listed(listed, places, anywhere)
        and agrees(listed, places, cost) {
      is_lowest_worst(listed, places, result)
    }
  }

  choices = choose(places, cost, fees, :worst, shape, Int.min_value())
  lowest = choices[0].cost
  prove every listed: Known {
    if suits(listed, places, :worst, shape)
        and fees.are_listed(listed, places, anywhere)
        and agrees(listed, places, cost) {
      is_lowest_worst(listed, places, lowest)
    }
  } by {
    first_sweep_is_lowest(listed, places, choices)
  }

  lowest
}

// Sweeps once. The floor is what the empty tail costs.
fn choose(
  places: [Place],
  cost: pure fn(Int, Int) -> Int,
  fees: Fees,
  goal: Goal,
  shape: Shape,
  floor: Cost,
) -> List<Choice> {
  proved require can_sweep(places) and is_floor(floor)
  claim are_sound(places, result, goal, floor, 0)
  claim every listed: Known {
    if suits(listed, places, goal, shape)
        and fees.are_listed(listed, places, anywhere)
        and agrees(listed, places, cost) {
      are_best(listed, places, result, goal, floor, 0)
    }
  }

  match (goal, shape) {
    (:total, :convex) => convex_sweep.choose(places, cost, fees, floor)
    (:worst, :growing) => growing_sweep.choose(places, cost, fees, floor)
    else => try_every_piece(places, cost, fees, goal, floor)
  }
}

// The general method.
fn try_every_piece(
  places: [Place],
  cost: pure fn(Int, Int) -> Int,
  fees: Fees,
  goal: Goal,
  floor: Cost,
) -> List<Choice> {
  proved require can_sweep(places) and is_floor(floor)
  claim are_sound(places, result, goal, floor, 0)
  claim every listed: Known {
    if fees.are_listed(listed, places, anywhere) and agrees(listed, places, cost) {
      are_best(listed, places, result, goal, floor, 0)
    }
  }

  var choices = choice.blank(places.size, floor)
  for start in reverse 0..places.size - 1 {
    invariant are_sound(places, choices, goal, floor, start)
    invariant every listed: Known {
      if fees.are_listed(listed, places, anywhere) and agrees(listed, places, cost) {
        are_best(listed, places, choices, goal, floor, start)
      }
    }

    best = best_choice(places, choices, start, cost, fees, goal)
    choices[start] = best
  }

  choices
}

fn best_choice(
  places: [Place],
  choices: [Choice],
  start: Int,
  cost: pure fn(Int, Int) -> Int,
  fees: Fees,
  goal: Goal,
) -> Choice {
  proved require can_sweep(places) and 0 <= start < places.size - 1 and choices.size == places.size
  spec floor = choices[choices.size - 1].cost
  proved require are_sound(places, choices, goal, floor, start + 1)
  claim is_sound(places, choices, goal, floor, start, result)
  claim every listed: Known {
    if fees.are_listed(listed, places, anywhere) and agrees(listed, places, cost) {
      is_best(listed, places, choices, goal, floor, start, result)
    }
  }

  place = places[start]
  fee = Cost(fees.at(start))
  first = place.first_end
  var best = offer(goal, cost(place.position, places[first].position) + fee, first, choices[first])
  for end in first + 1..place.past_end {
    invariant is_sound(places, choices, goal, floor, start, best) and best.next < end
    invariant every listed: Known {
      if fees.are_listed(listed, places, anywhere) and agrees(listed, places, cost) {
        is_best_so_far(listed, places, choices, goal, start, end, best)
      }
    }

    rival = offer(goal, cost(place.position, places[end].position) + fee, end, choices[end])
    if rival.beats(best) { best = rival }
  }

  best
}

// Returns the bounds that the choices lead through.
fn follow(places: [Place], choices: [Choice]) -> List<Int> {
  proved require can_sweep(places) and lead_on(places, choices)
  claim is_way(places, result) and is_followed(places, choices, result)

  proof positions_are_found(places)
  var bounds: List<Int> = [places[0].position], at = 0
  for done in 0..choices[0].count {
    invariant 0 <= at < places.size and choices[at].count == choices[0].count - done
    invariant bounds.size == done + 1 and bounds[done] == places[at].position

    at = choices[at].next
    bounds.push(places[at].position)
  }

  bounds
}

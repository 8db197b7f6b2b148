// Goes from the last place to the first, and keeps just the best way to go on from each, however
// many pieces that has.

import ./choice { Choice, offer }
import ./convex_sweep
import ./costs { Goal, Shape }
import ./growing_sweep
import ./rules { Place }

// Returns a choice for each place. Following them from the first gives the best division.
internal fn best_choices(
  places: [Place],
  cost: pure fn(Int, Int) -> Int,
  goal: Goal,
  shape: Shape,
) -> List<Choice> {
  // Under :worst, a tail has room to spare whenever the worst piece is somewhere else, and should
  // spend it on fewer pieces and earlier cuts. So one sweep finds the lowest worst cost, and a
  // second counts every tail as costing at least that, so that those which are cheap enough tie.
  floor = match goal {
    :total => 0
    :worst => Int(choose(places, cost, goal, shape, Int.min_value())[0].cost)
  }

  choose(places, cost, goal, shape, floor)
}

// Sweeps once. The floor is what the empty tail costs.
fn choose(
  places: [Place],
  cost: pure fn(Int, Int) -> Int,
  goal: Goal,
  shape: Shape,
  floor: Int,
) -> List<Choice> {
  match (goal, shape) {
    (:total, :convex) => convex_sweep.choose(places, cost, floor)
    (:worst, :growing) => growing_sweep.choose(places, cost, floor)
    else => try_every_piece(places, cost, goal, floor)
  }
}

// The general method.
fn try_every_piece(
  places: [Place],
  cost: pure fn(Int, Int) -> Int,
  goal: Goal,
  floor: Int,
) -> List<Choice> {
  var choices = choice.blank(places.size, floor)
  for start in reverse 0..places.size - 1 {
    choices[start] = best_choice(places, choices, places[start], cost, goal)
  }

  choices
}

fn best_choice(
  places: [Place],
  choices: [Choice],
  place: Place,
  cost: pure fn(Int, Int) -> Int,
  goal: Goal,
) -> Choice {
  first = place.first_end
  var best = offer(goal, cost(place.position, places[first].position), first, choices[first])
  for end in first + 1..place.past_end {
    other = offer(goal, cost(place.position, places[end].position), end, choices[end])
    if other.beats(best) { best = other }
  }

  best
}

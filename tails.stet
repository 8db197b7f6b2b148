// The table of the dynamic program, which holds the lowest cost of dividing each tail of the
// sequence into each number of pieces.
//
// It's about tails and not heads so that the cuts can be read off from the first to the last, which
// is the order in which they break ties.

import ./convex
import ./costs { Cost, Goal, Shape, combine, neutral }
import ./growing
import ./rules { Place }

// For one piece count, the lowest cost from each place on, or none if that can't be done.
pub type Layer = List<Cost?>

// Returns a layer for each count from 0 to `most`.
pub fn fill(
  places: [Place],
  most: Size,
  cost: pure fn(Int, Int) -> Int,
  goal: Goal,
  shape: Shape,
) -> List<Layer> {
  proved require places.size > 0
  claim result.size == most + 1 and starts_right(places, result, goal)

  match (goal, shape) {
    (:total, :convex) =>
      fill_by_layer(places, most, goal, rests => convex.next_layer(places, rests, cost))
    (:worst, :growing) =>
      fill_by_layer(places, most, goal, rests => growing.next_layer(places, rests, cost))
    else => fill_by_place(places, most, cost, goal)
  }
}

pub spec fn starts_right(places: [Place], layers: [Layer], goal: Goal) -> Bool {
  layers.size > 0 and layers[0].size == places.size and every i in 0..places.size {
    layers[0][i] == if i == places.size - 1 { some(neutral(goal)) } else { none }
  }
}

// With no pieces, only the empty tail can be divided.
fn first_layer(places: [Place], goal: Goal) -> Layer {
  List.filled_by(places.size, start => if start == places.size - 1 {
    some(neutral(goal))
  } else {
    none
  })
}

fn fill_by_layer(
  places: [Place],
  most: Size,
  goal: Goal,
  next_layer: fn([Cost?]) -> Layer,
) -> List<Layer> {
  claim result.size == most + 1 and starts_right(places, result, goal)

  var layers: List<Layer> = [first_layer(places, goal)]
  for count in 0..most { layers.push(next_layer(layers[count])) }
  layers
}

// The general method, which tries every piece. It goes by place and not by layer so that it asks
// for each piece's cost only once.
fn fill_by_place(
  places: [Place],
  most: Size,
  cost: pure fn(Int, Int) -> Int,
  goal: Goal,
) -> List<Layer> {
  claim result.size == most + 1 and starts_right(places, result, goal)

  var layers: List<Layer> = [first_layer(places, goal)]
  layers.grow_by(most, List.filled<Cost?>(places.size, none))
  for start, place in reverse places {
    ends = places[place.first_end..place.past_end]
    firsts = ends.map(end => cost(place.position, end.position))
    for count in 1..layers.size {
      // Each of the other pieces needs a later place to end at.
      past_end = min(place.past_end, places.size - (count - 1))
      if past_end <= place.first_end { continue }
      layers[count][start] = cheapest(firsts, layers[count - 1][place.first_end..past_end], goal)
    }
  }

  layers
}

// Returns the lowest cost of a first piece together with the rest that follows it.
fn cheapest(firsts: [Int], rests: [Cost?], goal: Goal) -> Cost? {
  var lowest: Cost? = none
  for i in 0..rests.size {
    rest = rests[i] else continue
    both = combine(goal, firsts[i], rest)
    if lowest is some(known) and known <= both { continue }
    lowest = both
  }

  lowest
}

// The table of the dynamic program, which holds the lowest cost of dividing each tail of the
// sequence into each number of pieces.
//
// It's about tails and not heads so that the cuts can be read off from the first to the last, which
// is the order in which they break ties.

import ./convex
import ./costs { Cost, Goal, Shape, combine, neutral }
import ./entries {
  are_found, are_lowest, have_headroom, is_at_most, is_exactly, is_sum_of, piece_cost,
}
import ./growing
import ./known { Known }
import ./rules { Place, are_ordered, move_forward }

// For one piece count, the lowest cost from each place on, or none if that can't be done.
pub type Layer = List<Cost?>

// Returns a layer for each count from 0 to `most`.
internal fn fill(
  places: [Place],
  most: Size,
  cost: pure fn(Int, Int) -> Int,
  goal: Goal,
  shape: Shape,
) -> List<Layer> {
  proved require are_ordered(places) and move_forward(places)
  claim result.size == most + 1 and starts_right(places, result, goal) and is_full(places, result)
  claim misses_none(places, result) and are_bounded(result)
  claim every listed: Known {
    if suits(listed, places, goal, shape)
        and (every i, place in places {
          every j in place.first_end..place.past_end {
            cost(place.position, places[j].position) == piece_cost(listed, places, i, j)
          }
        }) {
      has_lowest(listed, places, result, goal)
    }
  }

  claim every k in 1..result.size {
    every i in 0..places.size {
      result[k][i] is none or any j in places[i].first_end..places[i].past_end {
        is_exactly(
          result[k][i],
          goal,
          cost(places[i].position, places[j].position),
          result[k - 1][j],
        )
      }
    }
  }

  match (goal, shape) {
    (:total, :convex) | (:worst, :growing) => fill_by_layer(places, most, cost, goal)
    else => fill_by_place(places, most, cost, goal)
  }
}

// Whether the pieces that the places offer have the shape that the method relies on, if any.
pub spec fn suits(listed: Known, places: [Place], goal: Goal, shape: Shape) -> Bool {
  match (goal, shape) {
    (:total, :convex) | (:worst, :growing) => suits_faster(listed, places, goal)
    else => true
  }
}

pub spec fn suits_faster(listed: Known, places: [Place], goal: Goal) -> Bool {
  match goal {
    :total => convex.suits(listed, places)
    :worst => growing.suits(listed, places)
  }
}

// Whether each entry is no worse than any way to go on from its place.
pub spec fn has_lowest(listed: Known, places: [Place], layers: [Layer], goal: Goal) -> Bool {
  every k in 1..layers.size { are_lowest(listed, places, layers[k - 1], goal, layers[k]) }
}

pub spec fn is_full(places: [Place], layers: [Layer]) -> Bool {
  every layer in layers { layer.size == places.size }
}

// Whether every tail that can be divided into some number of pieces has an entry for it.
pub spec fn misses_none(places: [Place], layers: [Layer]) -> Bool {
  every k in 1..layers.size { are_found(places, layers[k - 1], layers[k]) }
}

// Whether each entry is within what its pieces and `neutral` can add up to.
pub spec fn are_bounded(layers: [Layer]) -> Bool {
  every k, layer in layers {
    every entry in layer { is_sum_of(k + 1, entry) }
  }
}

pub spec fn starts_right(places: [Place], layers: [Layer], goal: Goal) -> Bool {
  layers.size > 0 and layers[0].size == places.size and every i in 0..places.size {
    layers[0][i] == if i == places.size - 1 { some(neutral(goal)) } else { none }
  }
}

// With no pieces, only the empty tail can be divided.
fn first_layer(places: [Place], goal: Goal) -> Layer {
  List.filled_by(places.size, start => if start == places.size - 1 {
    some(neutral(goal))
  } else {
    none
  })
}

// The faster methods, one for each goal.
fn fill_by_layer(
  places: [Place],
  most: Size,
  cost: pure fn(Int, Int) -> Int,
  goal: Goal,
) -> List<Layer> {
  proved require are_ordered(places) and move_forward(places)
  claim result.size == most + 1 and starts_right(places, result, goal) and is_full(places, result)
  claim misses_none(places, result) and are_bounded(result)
  claim every k in 1..result.size {
    every i in 0..places.size {
      result[k][i] is none or any j in places[i].first_end..places[i].past_end {
        is_exactly(
          result[k][i],
          goal,
          cost(places[i].position, places[j].position),
          result[k - 1][j],
        )
      }
    }
  }

  claim every listed: Known {
    if suits_faster(listed, places, goal)
        and (every i, place in places {
          every j in place.first_end..place.past_end {
            cost(place.position, places[j].position) == piece_cost(listed, places, i, j)
          }
        }) {
      has_lowest(listed, places, result, goal)
    }
  }

  var layers: List<Layer> = [first_layer(places, goal)]
  for count in 0..most {
    invariant layers.size == count + 1
      and starts_right(places, layers, goal)
      and is_full(places, layers)
    invariant misses_none(places, layers) and are_bounded(layers)
    invariant every k in 1..layers.size {
      every i in 0..places.size {
        layers[k][i] is none or any j in places[i].first_end..places[i].past_end {
          is_exactly(
            layers[k][i],
            goal,
            cost(places[i].position, places[j].position),
            layers[k - 1][j],
          )
        }
      }
    }

    invariant every listed: Known {
      if suits_faster(listed, places, goal)
          and (every i, place in places {
            every j in place.first_end..place.past_end {
              cost(place.position, places[j].position) == piece_cost(listed, places, i, j)
            }
          }) {
        has_lowest(listed, places, layers, goal)
      }
    }

    prove layers[count].size == places.size
    prove every rest in layers[count] { is_sum_of(count + 1, rest) }
    prove have_headroom(layers[count])
    layer = match goal {
      :total => convex.next_layer(places, layers[count], cost)
      :worst => growing.next_layer(places, layers[count], cost)
    }

    prove every i, place in places {
      layer[i] is none or any j in place.first_end..place.past_end {
        is_exactly(layer[i], goal, cost(place.position, places[j].position), layers[count][j])
      }
    }

    prove every i in 0..places.size { is_sum_of(count + 2, layer[i]) }
    layers.push(layer)
  }

  layers
}

// The general method, which tries every piece. It goes by place and not by layer so that it asks
// for each piece's cost only once.
fn fill_by_place(
  places: [Place],
  most: Size,
  cost: pure fn(Int, Int) -> Int,
  goal: Goal,
) -> List<Layer> {
  proved require are_ordered(places)
  claim result.size == most + 1 and starts_right(places, result, goal) and is_full(places, result)
  claim are_bounded(result)
  claim every k in 1..result.size {
    every i in 0..places.size {
      every j in places[i].first_end..places[i].past_end {
        is_at_most(
          result[k][i],
          goal,
          cost(places[i].position, places[j].position),
          result[k - 1][j],
        )
      }
    }
  }

  claim every k in 1..result.size {
    every i in 0..places.size {
      result[k][i] is none or any j in places[i].first_end..places[i].past_end {
        is_exactly(
          result[k][i],
          goal,
          cost(places[i].position, places[j].position),
          result[k - 1][j],
        )
      }
    }
  }

  var layers: List<Layer> = [first_layer(places, goal)]
  layers.grow_by(most, List.filled<Cost?>(places.size, none))
  for start, place in reverse places {
    invariant layers.size == most + 1
      and starts_right(places, layers, goal)
      and is_full(places, layers)
    invariant every k in 1..layers.size {
      every i in start..places.size {
        every j in places[i].first_end..places[i].past_end {
          is_at_most(
            layers[k][i],
            goal,
            cost(places[i].position, places[j].position),
            layers[k - 1][j],
          )
        }
      }
    }

    invariant every k in 1..layers.size {
      every i in start..places.size {
        layers[k][i] is none or any j in places[i].first_end..places[i].past_end {
          is_exactly(
            layers[k][i],
            goal,
            cost(places[i].position, places[j].position),
            layers[k - 1][j],
          )
        }
      }
    }

    invariant every k in 1..layers.size {
      every i in 0..start { layers[k][i] is none }
    }

    ends = places[place.first_end..place.past_end]
    firsts = ends.map(end => cost(place.position, end.position))
    fill_place(edit layers, start, place.first_end, firsts, goal)

    prove every k in 1..layers.size {
      layers[k][start] is none or any j in place.first_end..place.past_end {
        is_exactly(
          layers[k][start],
          goal,
          cost(place.position, places[j].position),
          layers[k - 1][j],
        )
      }
    }
  }

  layers
}

// Fills in one place's entry in each layer, given the costs of the pieces that may start there.
fn fill_place(edit layers: List<Layer>, start: Size, first_end: Size, firsts: [Int], goal: Goal) {
  proved require layers.size > 0 and start < first_end and leaves_room(layers)
  proved require every layer in layers {
    layer.size == layers[0].size and first_end + firsts.size <= layer.size
  }

  proved require every k in 1..layers.size { layers[k][start] is none }
  proved require are_bounded(layers)
  claim are_bounded(layers) and leaves_room(layers) and differs_only_at(old layers, layers, start)
  claim every k in 1..layers.size {
    every j in first_end..first_end + firsts.size {
      is_at_most(layers[k][start], goal, firsts[j - first_end], layers[k - 1][j])
    }
  }

  claim every k in 1..layers.size {
    layers[k][start] is none or any j in first_end..first_end + firsts.size {
      is_exactly(layers[k][start], goal, firsts[j - first_end], layers[k - 1][j])
    }
  }

  for count in 1..layers.size {
    // Each of the other pieces needs a later place to end at.
    past_end = min(first_end + firsts.size, layers[0].size - (count - 1))
    if past_end <= first_end { continue }
    layers[count][start] = cheapest(firsts, layers[count - 1][first_end..past_end], goal)
  }
}

// No tail has more pieces than there are places after its start.
spec fn leaves_room(layers: [Layer]) -> Bool {
  every k, layer in layers {
    every i, entry in layer { entry is none or i + k < layer.size }
  }
}

spec fn differs_only_at(before: [Layer], after: [Layer], start: Int) -> Bool {
  after.size == before.size and every k, layer in after {
    layer.size == before[k].size
      and every i, entry in layer { (k > 0 and i == start) or entry == before[k][i] }
  }
}

// Returns the lowest cost of a first piece together with the rest that follows it.
fn cheapest(firsts: [Int], rests: [Cost?], goal: Goal) -> Cost? {
  proved require rests.size <= firsts.size and have_headroom(rests)
  claim every i, rest in rests { is_at_most(result, goal, firsts[i], rest) }
  claim result is none or any i, rest in rests { is_exactly(result, goal, firsts[i], rest) }

  var lowest: Cost? = none
  for i in 0..rests.size {
    rest = rests[i] else continue
    both = combine(goal, firsts[i], rest)
    if lowest is some(known) and known <= both { continue }
    lowest = both
  }

  lowest
}

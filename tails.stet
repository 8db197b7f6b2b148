// The table of the dynamic program, which holds the lowest cost of dividing each tail of the
// sequence into each number of pieces that it's in play with.
//
// It's about tails and not heads so that the cuts can be read off from the first to the last, which
// is the order in which they break ties.

import ./convex
import ./costs { Cost, Goal, Shape, combine, neutral }
import ./counts { lead_down, move_back }
import ./entries { agrees, are_lowest, have_headroom, is_at_most, is_exactly, is_sum_of }
import ./fees { Fees }
import ./growing
import ./growing_queue
import ./known { Known }
import ./layer { Layer }
import ./rests { IntLayer }
import ./rules { Place, Span, are_ordered, move_forward }

// Returns a layer for each count, given the places that are in play with it.
internal fn fill(
  places: [Place],
  spans: [Span],
  cost: pure fn(Int, Int) -> Int,
  fees: Fees,
  goal: Goal,
  shape: Shape,
) -> List<Layer> {
  proved require are_ordered(places) and move_forward(places)
  proved require lead_down(places, spans) and move_back(spans)
  claim fit(result, spans) and starts_right(places, result, goal) and are_bounded(result, goal)
  claim every listed: Known {
    if suits(listed, places, goal, shape)
        and (every span in spans { fees.are_listed(listed, places, span) })
        and agrees(listed, places, cost) {
      has_lowest(listed, places, result, goal)
    }
  }

  claim every k in 1..result.size {
    every i, place in places {
      not result[k].has(i) or any j in place.first_end..place.past_end {
        is_exactly(
          result[k].get(i),
          goal,
          cost(place.position, places[j].position) + fees.at(i),
          result[k - 1].get(j),
        )
      }
    }
  }

  match (goal, shape) {
    (:total, :convex) | (:worst, :growing) => fill_by_layer(places, spans, cost, fees, goal)
    else => fill_by_place(places, spans, cost, fees, goal)
  }
}

// Whether the pieces that the places offer have the shape that the method relies on, if any.
pub spec fn suits(listed: Known, places: [Place], goal: Goal, shape: Shape) -> Bool {
  match (goal, shape) {
    (:total, :convex) | (:worst, :growing) => suits_faster(listed, places, goal)
    else => true
  }
}

pub spec fn suits_faster(listed: Known, places: [Place], goal: Goal) -> Bool {
  match goal {
    :total => convex.suits(listed, places)
    :worst => growing_queue.suits(listed, places)
  }
}

// Whether each entry is no worse than any way to go on from its place.
pub spec fn has_lowest(listed: Known, places: [Place], layers: [Layer], goal: Goal) -> Bool {
  every k in 1..layers.size { are_lowest(listed, places, layers[k - 1], goal, layers[k]) }
}

// Whether the table has an entry for each place in each span, and no others.
pub spec fn fit(layers: [Layer], spans: [Span]) -> Bool {
  layers.size == spans.size and every k, layer in layers { layer.fits(spans[k]) }
}

// Whether each entry is within what its pieces and `neutral` can come to.
pub spec fn are_bounded(layers: [Layer], goal: Goal) -> Bool {
  every k, layer in layers {
    every entry in layer.costs {
      is_sum_of(k + 1, entry) and (goal is :total or entry >= neutral(goal))
    }
  }
}

// With no pieces, only the empty tail can be divided.
pub spec fn starts_right(places: [Place], layers: [Layer], goal: Goal) -> Bool {
  layers.size > 0
    and layers[0].first == places.size - 1
    and layers[0].costs.size == 1
    and layers[0].costs[0] == neutral(goal)
}

// The faster methods, which go by layer.
fn fill_by_layer(
  places: [Place],
  spans: [Span],
  cost: pure fn(Int, Int) -> Int,
  fees: Fees,
  goal: Goal,
) -> List<Layer> {
  proved require are_ordered(places) and move_forward(places) and lead_down(places, spans)
  claim fit(result, spans) and starts_right(places, result, goal) and are_bounded(result, goal)
  claim every k in 1..result.size {
    every i, place in places {
      not result[k].has(i) or any j in place.first_end..place.past_end {
        is_exactly(
          result[k].get(i),
          goal,
          cost(place.position, places[j].position) + fees.at(i),
          result[k - 1].get(j),
        )
      }
    }
  }

  claim every listed: Known {
    if suits_faster(listed, places, goal)
        and (every span in spans { fees.are_listed(listed, places, span) })
        and agrees(listed, places, cost) {
      has_lowest(listed, places, result, goal)
    }
  }

  var layers: List<Layer> = [Layer.filled(spans[0], neutral(goal))]
  for count in 1..spans.size {
    invariant fit(layers, spans[..count]) and starts_right(places, layers, goal)
    invariant are_bounded(layers, goal)
    invariant if goal is :worst and fees.is_empty() { growing.are_ints(layers[count - 1]) }
    invariant every k in 1..layers.size {
      every i, place in places {
        not layers[k].has(i) or any j in place.first_end..place.past_end {
          is_exactly(
            layers[k].get(i),
            goal,
            cost(place.position, places[j].position) + fees.at(i),
            layers[k - 1].get(j),
          )
        }
      }
    }

    invariant every listed: Known {
      if suits_faster(listed, places, goal)
          and (every span in spans { fees.are_listed(listed, places, span) })
          and agrees(listed, places, cost) {
        has_lowest(listed, places, layers, goal)
      }
    }

    prove layers[count - 1].fits(spans[count - 1])
    prove every rest in layers[count - 1].costs { is_sum_of(count, rest) }
    prove have_headroom(layers[count - 1])
    in_play = spans[count]
    below = layers[count - 1]
    next = match goal {
      :total => convex.next_layer(places, in_play, below, cost, fees)
      :worst if fees.is_empty() =>
        growing.next_layer(places, in_play, below, IntLayer { layer: below }, cost, fees)
      :worst => growing.next_layer(places, in_play, below, below, cost, fees)
    }

    prove every i, place in places {
      not next.has(i) or any j in place.first_end..place.past_end {
        is_exactly(
          next.get(i),
          goal,
          cost(place.position, places[j].position) + fees.at(i),
          layers[count - 1].get(j),
        )
      }
    }

    prove every i in 0..places.size { is_sum_of(count + 1, next.get(i)) }
    prove goal is :total or every i in 0..places.size {
      if next.get(i) is some(entry) { entry >= neutral(goal) }
    }

    layers.push(next)
  }

  layers
}

// The general method, which tries every piece that's in play. It goes by place and not by layer so
// that it asks for each piece's cost only once.
fn fill_by_place(
  places: [Place],
  spans: [Span],
  cost: pure fn(Int, Int) -> Int,
  fees: Fees,
  goal: Goal,
) -> List<Layer> {
  proved require are_ordered(places) and lead_down(places, spans) and move_back(spans)
  claim fit(result, spans) and starts_right(places, result, goal) and are_bounded(result, goal)
  claim every k in 1..result.size {
    every i, place in places {
      not result[k].has(i) or every j in place.first_end..place.past_end {
        is_at_most(
          result[k].get(i),
          goal,
          cost(place.position, places[j].position) + fees.at(i),
          result[k - 1].get(j),
        )
      }
    }
  }

  claim every k in 1..result.size {
    every i, place in places {
      not result[k].has(i) or any j in place.first_end..place.past_end {
        is_exactly(
          result[k].get(i),
          goal,
          cost(place.position, places[j].position) + fees.at(i),
          result[k - 1].get(j),
        )
      }
    }
  }

  // The first layer is right as it is, and each entry of the others is replaced.
  var layers = spans.map(span => Layer.filled(span, neutral(goal)))
  for start in reverse 0..places.size - 1 {
    invariant fit(layers, spans)
      and starts_right(places, layers, goal)
      and are_bounded(layers, goal)
    invariant every k in 1..layers.size {
      every i in start..places.size {
        not layers[k].has(i) or every j in places[i].first_end..places[i].past_end {
          is_at_most(
            layers[k].get(i),
            goal,
            cost(places[i].position, places[j].position) + fees.at(i),
            layers[k - 1].get(j),
          )
        }
      }
    }

    invariant every k in 1..layers.size {
      every i in start..places.size {
        not layers[k].has(i) or any j in places[i].first_end..places[i].past_end {
          is_exactly(
            layers[k].get(i),
            goal,
            cost(places[i].position, places[j].position) + fees.at(i),
            layers[k - 1].get(j),
          )
        }
      }
    }

    place = places[start]
    in_play = counts.at(spans, start)
    if in_play.first >= in_play.past { continue }
    ends = counts.ends_in_play(spans, place, in_play)
    firsts = places[ends.first..ends.past].map(end => cost(place.position, end.position))
    fill_place(edit layers, start, in_play, ends, firsts, fees.at(start), goal)
  }

  layers
}

// Fills in one place's entry for each count that it's in play with, given the costs of the pieces
// from there to each of the ends, and the fee that they all pay.
fn fill_place(
  edit layers: List<Layer>,
  start: Size,
  in_play: Span,
  ends: Span,
  firsts: [Int],
  fee: Int,
  goal: Goal,
) {
  proved require 0 < in_play.first and in_play.past <= layers.size and are_bounded(layers, goal)
  proved require start < ends.first and firsts.size == ends.past - ends.first
  proved require every k in in_play.first..in_play.past {
    layers[k].has(start) and meets(ends, layers[k - 1])
  }

  claim are_bounded(layers, goal) and differs_only_at(old layers, layers, start)
  claim every k in in_play.first..in_play.past {
    every j in ends.first..ends.past {
      is_at_most(layers[k].get(start), goal, firsts[j - ends.first] + fee, layers[k - 1].get(j))
    }
  }

  claim every k in in_play.first..in_play.past {
    any j in ends.first..ends.past {
      is_exactly(layers[k].get(start), goal, firsts[j - ends.first] + fee, layers[k - 1].get(j))
    }
  }

  for count in in_play.first..in_play.past {
    // The constant gives places with no fee a loop of their own, which is a tenth faster.
    lowest = if fee == 0 {
      cheapest(ends, firsts, 0, layers[count - 1], goal)
    } else {
      cheapest(ends, firsts, fee, layers[count - 1], goal)
    }

    layers[count].set(start, lowest)
  }
}

// Whether a layer has one of the ends.
spec fn meets(ends: Span, rests: Layer) -> Bool {
  max(ends.first, rests.first) < min(ends.past, rests.first + rests.costs.size)
}

spec fn differs_only_at(before: [Layer], after: [Layer], start: Int) -> Bool {
  after.size == before.size and every k, layer in after {
    layer.first == before[k].first
      and layer.costs.size == before[k].costs.size
      and every i, entry in layer.costs { layer.first + i == start or entry == before[k].costs[i] }
  }
}

// Returns the lowest cost of a first piece together with the rest that follows it.
fn cheapest(ends: Span, firsts: [Int], fee: Int, rests: Layer, goal: Goal) -> Cost {
  proved require 0 <= ends.first and firsts.size == ends.past - ends.first
  proved require meets(ends, rests) and have_headroom(rests)
  claim every j in ends.first..ends.past {
    is_at_most(result, goal, firsts[j - ends.first] + fee, rests.get(j))
  }

  claim any j in ends.first..ends.past {
    is_exactly(result, goal, firsts[j - ends.first] + fee, rests.get(j))
  }

  both = ends.overlap(rests.span())
  var lowest = Cost.max_value()
  for end in both.first..both.past {
    invariant if end == both.first {
      lowest == Cost.max_value()
    } else {
      any j in both.first..end {
        is_exactly(lowest, goal, firsts[j - ends.first] + fee, rests.get(j))
      }
    }

    lowest = min(lowest, combine(goal, firsts[end - ends.first] + fee, rests.at(end)))
  }

  lowest
}

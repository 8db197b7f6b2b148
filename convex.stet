// The faster method for the lowest total of convex costs.
//
// With such costs, a piece that starts later never has an earlier best end. So once one start's
// best end is known, the starts on each side of it need only try the ends on their own side, and a
// layer takes n log n steps. The limits keep this true, since the ends that they allow also only
// move forward with the start.

part proofs/convex

import ./costs { Cost }
import ./entries {
  are_found, are_lowest, can_end, have_headroom, is_at_most, is_exactly, is_found, is_lowest,
  piece_cost,
}
import ./known { Known }
import ./rules { Place, Span, are_ordered, is_span, move_forward }

// Whether the pieces that the places offer have convex costs.
pub spec fn suits(listed: Known, places: [Place]) -> Bool {
  opaque

  every b in 0..places.size {
    every a in 0..b {
      every d in places[b].first_end..places[a].past_end {
        every c in places[b].first_end..d {
          piece_cost(listed, places, a, c) + piece_cost(listed, places, b, d)
            <= piece_cost(listed, places, a, d) + piece_cost(listed, places, b, c)
        }
      }
    }
  }
}

// Given the lowest totals for some piece count, returns those for one piece more.
internal fn next_layer(
  places: [Place],
  rests: [Cost?],
  cost: pure fn(Int, Int) -> Int,
) -> List<Cost?> {
  proved require are_ordered(places) and move_forward(places) and rests.size == places.size
  proved require have_headroom(rests)
  claim result.size == places.size and are_found(places, rests, result)
  claim every i, place in places {
    result[i] is none or any j in place.first_end..place.past_end {
      is_exactly(result[i], :total, cost(place.position, places[j].position), rests[j])
    }
  }

  claim every listed: Known {
    if suits(listed, places)
        and (every i, place in places {
          every j in place.first_end..place.past_end {
            cost(place.position, places[j].position) == piece_cost(listed, places, i, j)
          }
        }) {
      are_lowest(listed, places, rests, :total, result)
    }
  }

  var layer = List.filled<Cost?>(places.size, none)
  whole = Span { first: 0, past: places.size }
  var pending: List<(Span, Span)> = [(whole, whole)]
  for done in 0..places.size {
    invariant layer.size == places.size and are_spans(places, pending)
    invariant pending.sum(pair => pair.0.past - pair.0.first) == places.size - done
    invariant every pair in pending { has_ends(places, rests, pair.0, pair.1) }
    invariant every i, entry in layer {
      is_pending(pending, i) or is_found(places, rests, i, entry)
    }

    invariant every i, place in places {
      layer[i] is none or any j in place.first_end..place.past_end {
        is_exactly(layer[i], :total, cost(place.position, places[j].position), rests[j])
      }
    }

    invariant every listed: Known {
      if suits(listed, places)
          and (every i, place in places {
            every j in place.first_end..place.past_end {
              cost(place.position, places[j].position) == piece_cost(listed, places, i, j)
            }
          }) {
        is_on_course(listed, places, rests, pending, layer)
      }
    }

    spec before = pending
    spec earlier = layer
    prove pending.size > 0
    (starts, ends) = pending.pop() else panic("each start is in one pending span until it's done")
    start = (starts.first + starts.past) / 2
    (lowest, split) = best_end(places, rests, start, ends, cost)
    proof halves_have_ends(places, rests, starts, ends, start, lowest, split)
    layer[start] = lowest
    if start + 1 < starts.past {
      pending.push((Span { ..starts, first: start + 1 }, Span { ..ends, first: split }))
    }

    if starts.first < start {
      pending.push((Span { ..starts, past: start }, Span { ..ends, past: split + 1 }))
    }

    prove every listed: Known {
      if suits(listed, places)
          and (every i, place in places {
            every j in place.first_end..place.past_end {
              cost(place.position, places[j].position) == piece_cost(listed, places, i, j)
            }
          }) {
        is_on_course(listed, places, rests, pending, layer)
      }
    } by {
      prove is_on_course(listed, places, rests, before, earlier)
      prove is_best_split(listed, places, rests, start, ends, lowest, split)
      halves_have_best_ends(listed, places, rests, starts, ends, start, lowest, split)
    }
  }

  layer
}

// Returns the lowest total from a place, and the first of the ends that gives it. If no end will
// do, it returns the one that's nearest to those allowed, which splits the other starts' ends just
// as well.
fn best_end(
  places: [Place],
  rests: [Cost?],
  start: Int,
  ends: Span,
  cost: pure fn(Int, Int) -> Int,
) -> (Cost?, Int) {
  proved require are_ordered(places) and rests.size == places.size and 0 <= start < places.size
  proved require 0 <= ends.first < ends.past <= places.size and have_headroom(rests)
  claim is_split(places, rests, start, ends, result.0, result.1)
  claim result.0 is none
    or is_exactly(
      result.0,
      :total,
      cost(places[start].position, places[result.1].position),
      rests[result.1],
    )

  claim every end in ends.first..ends.past {
    if can_end(places, rests, start, end) {
      is_at_most(result.0, :total, cost(places[start].position, places[end].position), rests[end])
    }
  }

  place = places[start]
  first = max(ends.first, place.first_end)
  var lowest: Cost? = none, split = min(first, ends.past - 1)
  for end in first..min(ends.past, place.past_end) {
    rest = rests[end] else continue
    total = cost(place.position, places[end].position) + rest
    if lowest is some(known) and known <= total { continue }
    (lowest, split) = (total, end)
  }

  (lowest, split)
}

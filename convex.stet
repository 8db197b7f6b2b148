// The faster method for the lowest total of convex costs.
//
// With such costs, a piece that starts later never has an earlier best end. So once one start's
// best end is known, the starts on each side of it need only try the ends on their own side, and a
// layer takes n log n steps. The limits keep this true, since the ends that they allow also only
// move forward with the start.

import ./costs { Cost }
import ./rules { Place }

// The places whose indexes are in first..past.
data Span { first: Int, past: Int }

// Given the lowest totals for some piece count, returns those for one piece more.
pub fn next_layer(places: [Place], rests: [Cost?], cost: pure fn(Int, Int) -> Int) -> List<Cost?> {
  claim result.size == places.size

  var layer = List.filled<Cost?>(places.size, none)
  whole = Span { first: 0, past: places.size }
  var pending: List<(Span, Span)> = [(whole, whole)]
  for _ in places {
    (starts, ends) = pending.pop() else panic("each start is in one pending span until it's done")
    start = (starts.first + starts.past) / 2
    (lowest, split) = best_end(places, rests, places[start], ends, cost)
    layer[start] = lowest
    if start + 1 < starts.past {
      pending.push((Span { ..starts, first: start + 1 }, Span { ..ends, first: split }))
    }

    if starts.first < start {
      pending.push((Span { ..starts, past: start }, Span { ..ends, past: split + 1 }))
    }
  }

  layer
}

// Returns the lowest total from a place, and the first of the ends that gives it. If no end will
// do, it returns the one that's nearest to those allowed, which splits the other starts' ends just
// as well.
fn best_end(
  places: [Place],
  rests: [Cost?],
  place: Place,
  ends: Span,
  cost: pure fn(Int, Int) -> Int,
) -> (Cost?, Int) {
  first = max(ends.first, place.first_end)
  var lowest: Cost? = none, split = min(first, ends.past - 1)
  for end in first..min(ends.past, place.past_end) {
    rest = rests[end] else continue
    total = cost(place.position, places[end].position) + rest
    if lowest is some(known) and known <= total { continue }
    (lowest, split) = (total, end)
  }

  (lowest, split)
}

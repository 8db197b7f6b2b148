// The faster method for the lowest total of convex costs.
//
// With such costs, a piece that starts later never has an earlier best end. So once one start's
// best end is known, the starts on each side of it need only try the ends on their own side, and a
// layer takes n log n steps. The limits keep this true, since the ends that they allow also only
// move forward with the start. So do fees, since a start pays the same one whichever end it takes.

part proofs/convex

import ./costs { Cost }
import ./entries {
  agrees, are_lowest, can_end, have_headroom, is_at_most, is_exactly, is_lowest, piece_cost,
}
import ./fees { Fees }
import ./known { Known }
import ./layer { Layer }
import ./rules { Place, Span, are_ordered, is_span, lead_to, move_forward }

// Whether the pieces that the places offer have convex costs.
pub spec fn suits(listed: Known, places: [Place]) -> Bool {
  opaque

  every b in 0..places.size {
    every a in 0..b {
      every d in places[b].first_end..places[a].past_end {
        every c in places[b].first_end..d {
          piece_cost(listed, places, a, c) + piece_cost(listed, places, b, d)
            <= piece_cost(listed, places, a, d) + piece_cost(listed, places, b, c)
        }
      }
    }
  }
}

// Given the lowest totals for some piece count, returns those for one piece more, from the places
// that are in play with that.
internal fn next_layer(
  places: [Place],
  in_play: Span,
  rests: Layer,
  cost: pure fn(Int, Int) -> Int,
  fees: Fees,
) -> Layer {
  proved require are_ordered(places) and move_forward(places) and have_headroom(rests)
  proved require is_span(places, in_play) and is_span(places, rests.span())
  proved require lead_to(places, in_play, rests.span())
  claim result.fits(in_play)
  claim every i, place in places {
    not in_play.has(i) or any j in place.first_end..place.past_end {
      is_exactly(
        result.get(i),
        :total,
        cost(place.position, places[j].position) + fees.at(i),
        rests.get(j),
      )
    }
  }

  claim every listed: Known {
    if suits(listed, places)
        and fees.are_listed(listed, places, in_play)
        and agrees(listed, places, cost) {
      are_lowest(listed, places, rests, :total, result)
    }
  }

  var layer = Layer.filled(in_play, 0)
  var pending: List<(Span, Span)> = [(in_play, rests.span())]
  for done in 0..in_play.past - in_play.first {
    invariant layer.fits(in_play) and are_within(pending, in_play, rests.span())
    invariant pending.sum(pair => pair.0.past - pair.0.first) == in_play.past - in_play.first - done
    invariant every pair in pending { lead_to(places, pair.0, pair.1) }
    invariant every i, place in places {
      not in_play.has(i) or is_pending(pending, i) or any j in place.first_end..place.past_end {
        is_exactly(
          layer.get(i),
          :total,
          cost(place.position, places[j].position) + fees.at(i),
          rests.get(j),
        )
      }
    }

    invariant every listed: Known {
      if suits(listed, places)
          and fees.are_listed(listed, places, in_play)
          and agrees(listed, places, cost) {
        is_on_course(listed, places, rests, pending, layer)
      }
    }

    spec before = pending
    spec earlier = layer
    prove pending.size > 0
    (starts, ends) = pending.pop() else panic("each start is in one pending span until it's done")
    start = (starts.first + starts.past) / 2
    (lowest, split) = best_end(places, rests, start, ends, cost, fees.at(start))
    proof halves_have_ends(places, starts, ends, start, split)
    layer.set(start, lowest)
    if start + 1 < starts.past {
      pending.push((Span { ..starts, first: start + 1 }, Span { ..ends, first: split }))
    }

    if starts.first < start {
      pending.push((Span { ..starts, past: start }, Span { ..ends, past: split + 1 }))
    }

    prove every listed: Known {
      if suits(listed, places)
          and fees.are_listed(listed, places, in_play)
          and agrees(listed, places, cost) {
        is_on_course(listed, places, rests, pending, layer)
      }
    } by {
      prove is_on_course(listed, places, rests, before, earlier)
      prove is_best_split(listed, places, rests, start, ends, lowest, split)
      halves_have_best_ends(listed, places, rests, starts, ends, start, lowest, split)
    }
  }

  layer
}

// Returns the lowest total from a place, and the first of the ends that gives it.
fn best_end(
  places: [Place],
  rests: Layer,
  start: Int,
  ends: Span,
  cost: pure fn(Int, Int) -> Int,
  fee: Int,
) -> (Cost, Int) {
  proved require are_ordered(places) and 0 <= start < places.size and have_headroom(rests)
  proved require is_within(ends, rests.span())
  proved require max(places[start].first_end, ends.first) < min(places[start].past_end, ends.past)
  claim ends.has(result.1) and can_end(places, rests, start, result.1)
  claim is_exactly(
    result.0,
    :total,
    cost(places[start].position, places[result.1].position) + fee,
    rests.get(result.1),
  )

  claim every end in ends.first..ends.past {
    if can_end(places, rests, start, end) {
      is_at_most(
        result.0,
        :total,
        cost(places[start].position, places[end].position) + fee,
        rests.get(end),
      )
    }
  }

  place = places[start]
  allowed = place.ends().overlap(ends)
  var lowest = Cost.max_value(), split = allowed.first
  for end in allowed.first..allowed.past {
    invariant allowed.has(split)
      and if end == allowed.first {
        lowest == Cost.max_value()
      } else {
        is_exactly(
          lowest + fee,
          :total,
          cost(place.position, places[split].position) + fee,
          rests.get(split),
        )
      }

    invariant every j in allowed.first..end {
      is_at_most(lowest, :total, cost(place.position, places[j].position), rests.get(j))
    }

    total = cost(place.position, places[end].position) + rests.at(end)
    if total < lowest { (lowest, split) = (total, end) }
  }

  (lowest + fee, split)
}

// The faster method for the table of lowest worst costs, when a stretch never gets cheaper as it
// grows. It makes each layer by one pass of the queue in growing_queue.stet.

import ./entries { agrees, are_lowest, is_exactly, is_lowest }
import ./fees { Fees }
import ./growing_queue { Queue, best_end, has_reached, stands_in, suits }
import ./known { Known }
import ./layer { Layer }
import ./rests { IntLayer, Rest, Rests }
import ./rules { Place, Span, are_ordered, is_span, lead_to, move_forward }

pub spec fn are_ints(layer: Layer) -> Bool {
  every entry in layer.costs { Int.min_value() <= entry <= Int.max_value() }
}

// Given the layer `below`, for some piece count, returns the lowest worst costs for one piece more,
// from the places that are in play with that. `rests` is the same layer, as the queue reads it.
internal fn next_layer<R: Rests>(
  places: [Place],
  in_play: Span,
  below: Layer,
  rests: R,
  cost: pure fn(Int, Int) -> Int,
  fees: Fees,
) -> Layer {
  proved require are_ordered(places) and move_forward(places)
  proved require is_span(places, in_play) and is_span(places, below.span())
  proved require lead_to(places, in_play, below.span())
  proved require every i in 0..places.size {
    rests.rest_from(i) == below.get(i).map(rest => Rest { cost: rest, count: 0 })
  }

  claim result.fits(in_play)
  claim if fees.is_empty() and are_ints(below) { are_ints(result) }
  claim every i, place in places {
    not in_play.has(i) or any j in place.first_end..place.past_end {
      is_exactly(
        result.get(i),
        :worst,
        cost(place.position, places[j].position) + fees.at(i),
        below.get(j),
      )
    }
  }

  claim every listed: Known {
    if suits(listed, places)
        and fees.are_listed(listed, places, in_play)
        and agrees(listed, places, cost) {
      are_lowest(listed, places, below, :worst, result)
    }
  }

  var layer = Layer.filled(in_play, 0), queue = Queue<R.Kept>(below.span())
  for start in reverse in_play.first..in_play.past {
    invariant layer.fits(in_play)
    invariant if fees.is_empty() and are_ints(below) { are_ints(layer) }
    invariant queue.span == below.span() and has_reached(queue, places, rests, start)
    invariant every i, other in places {
      i < start or i >= in_play.past or any j in other.first_end..other.past_end {
        is_exactly(
          layer.get(i),
          :worst,
          cost(other.position, places[j].position) + fees.at(i),
          below.get(j),
        )
      }
    }

    invariant every listed: Known {
      if suits(listed, places)
          and fees.are_listed(listed, places, in_play)
          and agrees(listed, places, cost) {
        stands_in(listed, places, rests, fees, queue.ends.items(), start)
          and every i in start..in_play.past {
            is_lowest(listed, places, below, :worst, i, layer.get(i))
          }
      }
    }

    (_, lowest) = best_end(edit queue, places, start, rests, cost, fees)
    layer.set(start, lowest)
  }

  layer
}

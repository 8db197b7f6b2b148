// The faster method for the lowest worst cost, when growing costs come with fees.
//
// It keeps the same queue of ends as growing.stet. But a fee can make a piece dearer than a longer
// one that starts earlier, so an end that's too dear for one start may be the best for the next.
// Such ends stay in the queue, and each start searches it from where the last one's best end was,
// so a layer takes n log n steps at most.
//
// A rest may be beyond an Int here, so the queue holds only indexes. That's a tenth slower, which
// is why the method for no fees is kept apart.

import ./costs { Cost }
import ./crossing { crossing }
import ./entries { are_lowest, bare_cost, is_exactly }
import ./fees { Fees }
import ./growing { suits }
import ./known { Known }
import ./layer { Layer }
import ./rules { Place, Span, are_ordered, is_span, lead_to, move_forward }

// Given the lowest worst costs for some piece count, returns those for one piece more, from the
// places that are in play with that.
internal fn next_layer(
  places: [Place],
  in_play: Span,
  rests: Layer,
  cost: pure fn(Int, Int) -> Int,
  fees: Fees,
) -> Layer {
  proved require are_ordered(places) and move_forward(places)
  proved require is_span(places, in_play) and is_span(places, rests.span())
  proved require lead_to(places, in_play, rests.span())
  claim result.fits(in_play)
  claim every i, place in places {
    not in_play.has(i) or any j in place.first_end..place.past_end {
      is_exactly(
        result.get(i),
        :worst,
        cost(place.position, places[j].position) + fees.at(i),
        rests.get(j),
      )
    }
  }

  claim every listed: Known {
    if suits(listed, places)
        and fees.are_listed(listed, places)
        and (every i, place in places {
          every j in place.first_end..place.past_end {
            cost(place.position, places[j].position) == bare_cost(listed, places, i, j)
          }
        }) {
      are_lowest(listed, places, rests, :worst, result)
    }
  }

  var layer = Layer.filled(in_play, 0), queue = Deque<Int>(), unseen = rests.span().past
  var guess: Size = 0
  for start in reverse in_play.first..in_play.past {
    place = places[start]
    ends = place.ends().overlap(rests.span())
    admit(edit queue, rests, ends, unseen)
    unseen = ends.first
    (lowest, best) = best_end(queue, places, rests, place, cost, fees.at(start), guess)
    layer.set(start, lowest)
    guess = best
  }

  layer
}

// Adds those of a start's ends that it's the first to reach, and drops the ends that are too far.
fn admit(edit queue: Deque<Int>, rests: Layer, ends: Span, unseen: Int) {
  for end in reverse ends.first..unseen { join(edit queue, rests, end) }
  while queue.first() is some(end) and end >= ends.past { queue.pop_front() }
}

// The new end is the earliest, so it beats every end whose rest is no cheaper.
fn join(edit queue: Deque<Int>, rests: Layer, end: Int) {
  while queue.last() is some(later) and rests.at(later) >= rests.at(end) { queue.pop_back() }

  queue.push_back(end)
}

// Returns the lowest worst cost that any end in the queue gives, and where that end is in the
// queue. It's the first whose piece costs less than the next end's rest.
fn best_end(
  queue: Deque<Int>,
  places: [Place],
  rests: Layer,
  place: Place,
  cost: pure fn(Int, Int) -> Int,
  fee: Cost,
  guess: Size,
) -> (Cost, Size) {
  best = crossing(queue.size - 1, guess, at => {
    cost(place.position, places[queue[at]].position) + fee >= rests.at(queue[at + 1])
  })

  piece = cost(place.position, places[queue[best]].position) + fee
  (max(piece, rests.at(queue[best])), best)
}

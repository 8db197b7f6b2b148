// The faster method for the lowest worst cost, when growing costs come with fees.
//
// It keeps the same queue of ends as growing.stet. But a fee can make a piece dearer than a longer
// one that starts earlier, so an end that's too dear for one start may be the best for the next.
// Such ends stay in the queue, and each start searches it from where the last one's best end was,
// so a layer takes n log n steps at most.
//
// A rest may be beyond an Int here, so the queue holds only indexes. That's a tenth slower, which
// is why the method for no fees is kept apart.

part proofs/growing_fees

import ./costs { Cost }
import ./crossing { crossing }
import ./entries { agrees, are_lowest, is_exactly, is_lowest, piece_cost }
import ./fees { Fees }
import ./growing { suits }
import ./known { Known }
import ./layer { Layer }
import ./rules { Place, Span, are_ordered, is_span, lead_to, move_forward }

// Given the lowest worst costs for some piece count, returns those for one piece more, from the
// places that are in play with that.
internal fn next_layer(
  places: [Place],
  in_play: Span,
  rests: Layer,
  cost: pure fn(Int, Int) -> Int,
  fees: Fees,
) -> Layer {
  proved require are_ordered(places) and move_forward(places)
  proved require is_span(places, in_play) and is_span(places, rests.span())
  proved require lead_to(places, in_play, rests.span())
  claim result.fits(in_play)
  claim every i, place in places {
    not in_play.has(i) or any j in place.first_end..place.past_end {
      is_exactly(
        result.get(i),
        :worst,
        cost(place.position, places[j].position) + fees.at(i),
        rests.get(j),
      )
    }
  }

  claim every listed: Known {
    if suits(listed, places)
        and fees.are_listed(listed, places, in_play)
        and agrees(listed, places, cost) {
      are_lowest(listed, places, rests, :worst, result)
    }
  }

  var layer = Layer.filled(in_play, 0), queue = Deque<Int>(), unseen = rests.span().past
  var guess: Size = 0
  for start in reverse in_play.first..in_play.past {
    invariant layer.fits(in_play) and is_queue(queue.items(), rests, unseen)
    invariant if start == in_play.past {
      unseen == rests.span().past
    } else {
      unseen == max(places[start].first_end, rests.first)
        and covers_all(queue.items(), rests, unseen, places[start].past_end)
    }

    invariant every i, other in places {
      i < start or i >= in_play.past or any j in other.first_end..other.past_end {
        is_exactly(
          layer.get(i),
          :worst,
          cost(other.position, places[j].position) + fees.at(i),
          rests.get(j),
        )
      }
    }

    invariant every listed: Known {
      if suits(listed, places)
          and fees.are_listed(listed, places, in_play)
          and agrees(listed, places, cost) {
        every i in start..in_play.past { is_lowest(listed, places, rests, :worst, i, layer.get(i)) }
      }
    }

    proof growing.steps_back(places, start)
    place = places[start]
    ends = place.ends().overlap(rests.span())
    admit(edit queue, rests, ends, unseen)
    unseen = ends.first
    (lowest, best) = best_end(queue, places, rests, place, cost, fees.at(start), guess)
    prove every listed: Known {
      if suits(listed, places)
          and fees.are_listed(listed, places, in_play)
          and agrees(listed, places, cost) {
        is_lowest(listed, places, rests, :worst, start, lowest)
      }
    } by {
      prove is_crossing(listed, places, rests, queue.items(), start, best, lowest)
      crossing_is_lowest(listed, places, rests, queue.items(), start, best, lowest)
    }

    layer.set(start, lowest)
    guess = best
  }

  layer
}

// Adds those of a start's ends that it's the first to reach, and drops the ends that are too far.
fn admit(edit queue: Deque<Int>, rests: Layer, ends: Span, unseen: Int) {
  proved require rests.first <= ends.first <= unseen and ends.first < ends.past <= rests.span().past
  proved require is_queue(queue.items(), rests, unseen)
  proved require covers_all(queue.items(), rests, unseen, ends.past)
  claim queue.size > 0 and is_queue(queue.items(), rests, ends.first)
  claim every end in queue.items() { end < ends.past }
  claim covers_all(queue.items(), rests, ends.first, ends.past)

  for end in reverse ends.first..unseen {
    invariant is_queue(queue.items(), rests, end)
    invariant covers_all(queue.items(), rests, end, ends.past)

    join(edit queue, rests, end)
  }

  while queue.first() is some(end) and end >= ends.past {
    invariant queue.size > 0 and is_queue(queue.items(), rests, ends.first)
    invariant covers_all(queue.items(), rests, ends.first, ends.past)

    queue.pop_front()
  }
}

// The new end is the earliest, so it beats every end whose rest is no cheaper.
fn join(edit queue: Deque<Int>, rests: Layer, end: Int) {
  spec before = (old queue).items()
  proved require rests.has(end) and is_queue(before, rests, end + 1)
  claim 0 < queue.size <= before.size + 1 and queue.items() == before[..queue.size - 1] + [end]
  claim every i in queue.size - 1..before.size { rest_at(rests, before[i]) >= rest_at(rests, end) }
  claim is_queue(queue.items(), rests, end)

  while queue.last() is some(later) and rests.at(later) >= rests.at(end) { queue.pop_back() }

  queue.push_back(end)
}

// Returns the lowest worst cost that any end in the queue gives, and where that end is in the
// queue. It's the first whose piece costs less than the next end's rest.
fn best_end(
  queue: Deque<Int>,
  places: [Place],
  rests: Layer,
  place: Place,
  cost: pure fn(Int, Int) -> Int,
  fee: Cost,
  guess: Size,
) -> (Cost, Size) {
  spec ends = queue.items()
  proved require ends.size > 0 and Int.min_value() <= fee <= Int.max_value()
  proved require every end in ends { end < places.size and rests.has(end) }
  claim result.1 < ends.size
    and is_exactly(
      result.0,
      :worst,
      cost(place.position, places[ends[result.1]].position) + fee,
      rests.get(ends[result.1]),
    )

  claim result.1 == 0
    or cost(place.position, places[ends[result.1 - 1]].position) + fee
      >= rest_at(rests, ends[result.1])
  claim result.1 + 1 == ends.size
    or cost(place.position, places[ends[result.1]].position) + fee
      < rest_at(rests, ends[result.1 + 1])

  (best, piece) = crossing(
    queue.size - 1,
    guess,
    at => cost(place.position, places[queue[at]].position),
    (at, bare) => bare + fee >= rests.at(queue[at + 1]),
  )

  (max(piece + fee, rests.at(queue[best])), best)
}

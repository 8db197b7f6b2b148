// The faster method for the lowest worst cost, when a stretch never gets cheaper as it grows and
// there are no fees.
//
// It goes from the last start to the first, and keeps a queue of the ends that could still be the
// best. From the front to the back these get earlier, so the piece gets cheaper, and the rest gets
// dearer. Each end joins and leaves the queue once, so a layer takes n steps. A binary search on
// the ends won't do, since with limits a shorter tail may cost more than a longer one.

part proofs/growing

import ./costs { Cost }
import ./entries {
  agrees, are_lowest, bare_cost, can_end, have_no_fees, is_exactly, is_lowest, piece_cost,
}
import ./known { Known }
import ./layer { Layer }
import ./rules { Place, Span, are_ordered, is_span, lead_to, move_forward }

// The index of a place, and the lowest worst cost from there on. That's some piece's cost, so it
// fits in an Int, which makes the queue faster.
data End { index: Int, rest: Int }

pub spec fn are_ints(layer: Layer) -> Bool {
  every entry in layer.costs { Int.min_value() <= entry <= Int.max_value() }
}

// Whether the pieces that the places offer get no cheaper with a later end or an earlier start,
// leaving their fees aside.
pub spec fn suits(listed: Known, places: [Place]) -> Bool {
  opaque

  (every start, place in places {
    every later in place.first_end..place.past_end {
      every end in place.first_end..later {
        bare_cost(listed, places, start, end) <= bare_cost(listed, places, start, later)
      }
    }
  })
    and every start in 1..places.size {
      every end in places[start].first_end..places[start - 1].past_end {
        bare_cost(listed, places, start, end) <= bare_cost(listed, places, start - 1, end)
      }
    }
}

// Given the lowest worst costs for some piece count, returns those for one piece more, from the
// places that are in play with that.
internal fn next_layer(
  places: [Place],
  in_play: Span,
  rests: Layer,
  cost: pure fn(Int, Int) -> Int,
) -> Layer {
  proved require are_ordered(places) and move_forward(places) and are_ints(rests)
  proved require is_span(places, in_play) and is_span(places, rests.span())
  proved require lead_to(places, in_play, rests.span())
  claim result.fits(in_play) and are_ints(result)
  claim every i, place in places {
    not in_play.has(i) or any j in place.first_end..place.past_end {
      is_exactly(result.get(i), :worst, cost(place.position, places[j].position), rests.get(j))
    }
  }

  claim every listed: Known {
    if suits(listed, places)
        and have_no_fees(listed, places, in_play)
        and agrees(listed, places, cost) {
      are_lowest(listed, places, rests, :worst, result)
    }
  }

  var layer = Layer.filled(in_play, 0), queue = Deque<End>(), unseen = rests.span().past
  for start in reverse in_play.first..in_play.past {
    invariant layer.fits(in_play) and are_ints(layer)
    invariant unseen == first_seen(places, rests, start, start == in_play.past)
    invariant is_queue(queue.items(), rests, unseen)
    invariant start == in_play.past or reaches(queue.items(), rests, unseen, places[start].past_end)
    invariant every i, other in places {
      i < start or i >= in_play.past or any j in other.first_end..other.past_end {
        is_exactly(layer.get(i), :worst, cost(other.position, places[j].position), rests.get(j))
      }
    }

    invariant every listed: Known {
      if suits(listed, places)
          and have_no_fees(listed, places, in_play)
          and agrees(listed, places, cost) {
        is_on_course(listed, places, rests, queue.items(), start, layer)
      }
    }

    proof steps_back(places, start)
    spec before = queue.items()
    spec earlier = layer
    place = places[start]
    ends = place.ends().overlap(rests.span())
    admit(edit queue, rests, ends, unseen)
    spec admitted = queue.items()
    prove takes_in(before, admitted, rests, ends, unseen)
    prove rests.has(ends.first) and covers(admitted, ends.first, Cost.max_value())
    unseen = ends.first
    layer.set(start, lowest(edit queue, places, place, cost))
    prove every listed: Known {
      if suits(listed, places)
          and have_no_fees(listed, places, in_play)
          and agrees(listed, places, cost) {
        is_on_course(listed, places, rests, queue.items(), start, layer)
      }
    } by {
      prove is_on_course(listed, places, rests, before, start + 1, earlier)
      admitted_stand_in(listed, places, rests, before, admitted, start, in_play)
      spec dropped = admitted.size - queue.size
      prove is_trimmed(listed, places, admitted, start, dropped, layer.get(start))
      front_is_lowest(listed, places, rests, admitted, start, dropped, layer.get(start))
    }
  }

  layer
}

// Adds those of a start's ends that it's the first to reach, and drops the ends that are too far.
fn admit(edit queue: Deque<End>, rests: Layer, ends: Span, unseen: Int) {
  proved require rests.first <= ends.first <= unseen <= rests.span().past
  proved require is_queue(queue.items(), rests, unseen) and are_ints(rests)
  claim is_queue(queue.items(), rests, ends.first)
  claim every end in queue.items() { end.index < ends.past }
  claim takes_in((old queue).items(), queue.items(), rests, ends, unseen)

  for index in reverse ends.first..unseen {
    invariant is_queue(queue.items(), rests, index)
    invariant every later in index..ends.past {
      every bound: Cost {
        if covers((old queue).items(), later, bound)
            or (later < unseen and rests.get(later) is some(rest) and rest <= bound) {
          covers(queue.items(), later, bound)
        }
      }
    }

    join(edit queue, End { index, rest: Int(rests.at(index)) })
  }

  while queue.first() is some(end) and end.index >= ends.past { queue.pop_front() }
}

// The new end is the earliest, so it beats every end whose rest is no cheaper.
fn join(edit queue: Deque<End>, end: End) {
  spec before = (old queue).items()
  claim 0 < queue.size <= before.size + 1 and queue.items() == before[..queue.size - 1] + [end]
  claim queue.size == 1 or before[queue.size - 2].rest < end.rest
  claim every i in queue.size - 1..before.size { before[i].rest >= end.rest }

  while queue.last() is some(later) and later.rest >= end.rest { queue.pop_back() }

  queue.push_back(end)
}

// Returns the lowest worst cost that any end in the queue gives. Once the piece up to the front end
// costs as much as the next end's rest, the next end is as good for this start and for every
// earlier one, so the front is dropped.
fn lowest(
  edit queue: Deque<End>,
  places: [Place],
  place: Place,
  cost: pure fn(Int, Int) -> Int,
) -> Int {
  spec before = (old queue).items()
  proved require before.size > 0 and every end in before { 0 <= end.index < places.size }
  claim 0 < queue.size <= before.size and queue.items() == before[before.size - queue.size..]
  claim is_exactly(
    result,
    :worst,
    cost(place.position, places[queue[0].index].position),
    queue[0].rest,
  )

  claim every i in 0..before.size - queue.size {
    cost(place.position, places[before[i].index].position) >= before[i + 1].rest
  }

  claim queue.size < 2 or cost(place.position, places[queue[0].index].position) < queue[1].rest

  loop {
    invariant 0 < queue.size <= before.size and queue.items() == before[before.size - queue.size..]
    invariant every i in 0..before.size - queue.size {
      cost(place.position, places[before[i].index].position) >= before[i + 1].rest
    }

    decreases queue.size

    front = copy queue[0]
    piece = cost(place.position, places[front.index].position)
    if not (queue.get(1) is some(next) and piece >= next.rest) { return max(piece, front.rest) }
    queue.pop_front()
  }
}

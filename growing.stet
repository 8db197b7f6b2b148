// The faster method for the lowest worst cost, when a stretch never gets cheaper as it grows.
//
// It goes from the last start to the first, and keeps a queue of the ends that could still be the
// best. From the front to the back these get earlier, so the piece gets cheaper, and the rest gets
// dearer. Each end joins and leaves the queue once, so a layer takes n steps. A binary search on
// the ends won't do, since with limits a shorter tail may cost more than a longer one.

part proofs/growing

import ./costs { Cost }
import ./entries { are_found, are_lowest, can_end, is_exactly, is_found, is_lowest, piece_cost }
import ./known { Known }
import ./rules { Place, are_ordered, move_forward }

// The index of a place, and the lowest worst cost from there on.
data End { index: Int, rest: Cost }

// Whether the pieces that the places offer get no cheaper with a later end or an earlier start.
pub spec fn suits(listed: Known, places: [Place]) -> Bool {
  opaque

  (every start, place in places {
    every later in place.first_end..place.past_end {
      every end in place.first_end..later {
        piece_cost(listed, places, start, end) <= piece_cost(listed, places, start, later)
      }
    }
  })
    and every start in 1..places.size {
      every end in places[start].first_end..places[start - 1].past_end {
        piece_cost(listed, places, start, end) <= piece_cost(listed, places, start - 1, end)
      }
    }
}

// Given the lowest worst costs for some piece count, returns those for one piece more.
internal fn next_layer(
  places: [Place],
  rests: [Cost?],
  cost: pure fn(Int, Int) -> Int,
) -> List<Cost?> {
  proved require are_ordered(places) and move_forward(places) and rests.size == places.size
  claim result.size == places.size and are_found(places, rests, result)
  claim every i, place in places {
    result[i] is none or any j in place.first_end..place.past_end {
      is_exactly(result[i], :worst, cost(place.position, places[j].position), rests[j])
    }
  }

  claim every listed: Known {
    if suits(listed, places)
        and (every i, place in places {
          every j in place.first_end..place.past_end {
            cost(place.position, places[j].position) == piece_cost(listed, places, i, j)
          }
        }) {
      are_lowest(listed, places, rests, :worst, result)
    }
  }

  var layer = List.filled<Cost?>(places.size, none), queue = Deque<End>(), unseen = places.size
  for start, place in reverse places {
    invariant layer.size == places.size
    invariant unseen == if start == places.size { places.size } else { places[start].first_end }
    invariant is_queue(queue.items(), rests, unseen)
    invariant start == places.size or reaches(queue.items(), rests, unseen, places[start].past_end)
    invariant every i in start..places.size { is_found(places, rests, i, layer[i]) }
    invariant every i, other in places {
      layer[i] is none or any j in other.first_end..other.past_end {
        is_exactly(layer[i], :worst, cost(other.position, places[j].position), rests[j])
      }
    }

    invariant every listed: Known {
      if suits(listed, places)
          and (every i, other in places {
            every j in other.first_end..other.past_end {
              cost(other.position, places[j].position) == piece_cost(listed, places, i, j)
            }
          }) {
        is_on_course(listed, places, rests, queue.items(), start, layer)
      }
    }

    proof steps_back(places, start)
    spec before = queue.items()
    spec earlier = layer
    admit(edit queue, rests, place, unseen)
    spec admitted = queue.items()
    prove takes_in(before, admitted, rests, place, unseen)
    unseen = place.first_end
    layer[start] = lowest(edit queue, places, place, cost)
    prove every listed: Known {
      if suits(listed, places)
          and (every i, other in places {
            every j in other.first_end..other.past_end {
              cost(other.position, places[j].position) == piece_cost(listed, places, i, j)
            }
          }) {
        is_on_course(listed, places, rests, queue.items(), start, layer)
      }
    } by {
      prove is_on_course(listed, places, rests, before, start + 1, earlier)
      admitted_stand_in(listed, places, rests, before, admitted, start)
      spec dropped = admitted.size - queue.size
      prove is_trimmed(listed, places, admitted, start, dropped, layer[start])
      front_is_lowest(listed, places, rests, admitted, start, dropped, layer[start])
    }
  }

  layer
}

// Adds the ends that a piece from this place is the first to reach, and drops those that are too
// far.
fn admit(edit queue: Deque<End>, rests: [Cost?], place: Place, unseen: Int) {
  proved require place.first_end <= unseen <= rests.size and is_queue(queue.items(), rests, unseen)
  claim is_queue(queue.items(), rests, place.first_end)
  claim every end in queue.items() { end.index < place.past_end }
  claim takes_in((old queue).items(), queue.items(), rests, place, unseen)

  for index in reverse place.first_end..unseen {
    invariant is_queue(queue.items(), rests, index)
    invariant every later in index..place.past_end {
      every bound: Cost {
        if covers((old queue).items(), later, bound)
            or (later < unseen and rests[later] is some(rest) and rest <= bound) {
          covers(queue.items(), later, bound)
        }
      }
    }

    if rests[index] is some(rest) { join(edit queue, End { index, rest }) }
  }

  while queue.first() is some(end) and end.index >= place.past_end { queue.pop_front() }
}

// The new end is the earliest, so it beats every end whose rest is no cheaper.
fn join(edit queue: Deque<End>, end: End) {
  spec before = (old queue).items()
  claim 0 < queue.size <= before.size + 1 and queue.items() == before[..queue.size - 1] + [end]
  claim queue.size == 1 or before[queue.size - 2].rest < end.rest
  claim every i in queue.size - 1..before.size { before[i].rest >= end.rest }

  while queue.last() is some(later) and later.rest >= end.rest { queue.pop_back() }

  queue.push_back(end)
}

// Returns the lowest worst cost that any end in the queue gives. Once the piece up to the front end
// costs as much as the next end's rest, the next end is as good for this start and for every
// earlier one, so the front is dropped.
fn lowest(
  edit queue: Deque<End>,
  places: [Place],
  place: Place,
  cost: pure fn(Int, Int) -> Int,
) -> Cost? {
  spec before = (old queue).items()
  proved require every end in before { 0 <= end.index < places.size }
  claim queue.size <= before.size and queue.items() == before[before.size - queue.size..]
  claim (result is none) == (before.size == 0)
  claim result is none
    or (queue.size > 0
      and is_exactly(
        result,
        :worst,
        cost(place.position, places[queue[0].index].position),
        queue[0].rest,
      ))

  claim every i in 0..before.size - queue.size {
    cost(place.position, places[before[i].index].position) >= before[i + 1].rest
  }

  claim queue.size < 2 or cost(place.position, places[queue[0].index].position) < queue[1].rest

  loop {
    invariant queue.size <= before.size and queue.items() == before[before.size - queue.size..]
    invariant queue.size > 0 or before.size == 0
    invariant every i in 0..before.size - queue.size {
      cost(place.position, places[before[i].index].position) >= before[i + 1].rest
    }

    decreases queue.size

    front = copy try queue.first()
    piece = Cost(cost(place.position, places[front.index].position))
    if not (queue.get(1) is some(next) and piece >= next.rest) { return max(piece, front.rest) }
    queue.pop_front()
  }
}

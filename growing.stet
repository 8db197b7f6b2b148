// The faster method for the lowest worst cost, when a stretch never gets cheaper as it grows.
//
// It goes from the last start to the first, and keeps a queue of the ends that could still be the
// best. From the front to the back these get earlier, so the piece gets cheaper, and the rest gets
// dearer. Each end joins and leaves the queue once, so a layer takes n steps. A binary search on
// the ends won't do, since with limits a shorter tail may cost more than a longer one.

import ./costs { Cost }
import ./rules { Place }

// The index of a place, and the lowest worst cost from there on.
data End { index: Int, rest: Cost }

// Given the lowest worst costs for some piece count, returns those for one piece more.
pub fn next_layer(places: [Place], rests: [Cost?], cost: pure fn(Int, Int) -> Int) -> List<Cost?> {
  claim result.size == places.size

  var layer = List.filled<Cost?>(places.size, none), queue = Deque<End>(), unseen = places.size
  for start, place in reverse places {
    for index in reverse place.first_end..unseen {
      if rests[index] is some(rest) { join(edit queue, End { index, rest }) }
    }

    unseen = place.first_end
    while queue.first() is some(end) and end.index >= place.past_end { queue.pop_front() }
    layer[start] = lowest(edit queue, index => cost(place.position, places[index].position))
  }

  layer
}

// The new end is the earliest, so it beats every end whose rest is no cheaper.
fn join(edit queue: Deque<End>, end: End) {
  while queue.last() is some(later) and later.rest >= end.rest { queue.pop_back() }
  queue.push_back(end)
}

// Returns the lowest worst cost that any end in the queue gives. Once the piece up to the front end
// costs as much as the next end's rest, the next end is as good for this start and for every
// earlier one, so the front is dropped.
fn lowest(edit queue: Deque<End>, piece_cost: fn(Int) -> Int) -> Cost? {
  loop {
    decreases queue.size

    front = copy try queue.first()
    piece = Cost(piece_cost(front.index))
    if not (queue.get(1) is some(next) and piece >= next.rest) { return max(piece, front.rest) }
    queue.pop_front()
  }
}

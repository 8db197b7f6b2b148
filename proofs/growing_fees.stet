// The lemmas behind the claims in growing_fees.stet.

part of growing_fees

spec fn rest_at(rests: Layer, end: Int) -> Cost { rests.get(end) else 0 }

// Whether the queue holds ends that get earlier and dearer toward its back, which is `first`.
spec fn is_queue(queue: [Int], rests: Layer, first: Int) -> Bool {
  (if queue.size == 0 {
    first == rests.first + rests.costs.size
  } else {
    queue[queue.size - 1] == first
  })
    and (every end in queue { first <= end and rests.has(end) })
    and every j in 0..queue.size {
      every i in 0..j {
        queue[i] > queue[j] and rest_at(rests, queue[i]) < rest_at(rests, queue[j])
      }
    }
}

// Whether the queue has an end that's no later than this one, and whose rest is no dearer.
spec fn covers(queue: [Int], rests: Layer, end: Int) -> Bool {
  any held in queue { held <= end and rest_at(rests, held) <= rest_at(rests, end) }
}

spec fn covers_all(queue: [Int], rests: Layer, first: Int, past: Int) -> Bool {
  every end in first..past {
    if rests.has(end) { covers(queue, rests, end) }
  }
}

// Whether the piece costs as much as the next end's rest just before this place in the queue, but
// not here, and the entry is what the end here gives.
spec fn is_crossing(
  listed: Known,
  places: [Place],
  rests: Layer,
  queue: [Int],
  start: Int,
  at: Int,
  entry: Cost?,
) -> Bool {
  0 <= at < queue.size
    and (at == 0 or piece_cost(listed, places, start, queue[at - 1]) >= rest_at(rests, queue[at]))
    and (at + 1 == queue.size
      or piece_cost(listed, places, start, queue[at]) < rest_at(rests, queue[at + 1]))
    and is_exactly(
      entry,
      :worst,
      piece_cost(listed, places, start, queue[at]),
      rests.get(queue[at]),
    )
}

// A later end has a dearer piece, whatever the start's fee, and an earlier one has a dearer rest.
proof fn crossing_is_lowest(
  listed: Known,
  places: [Place],
  rests: Layer,
  queue: [Int],
  start: Int,
  at: Int,
  entry: Cost?,
) {
  require are_ordered(places) and suits(listed, places) and 0 <= start < places.size
  require is_queue(queue, rests, max(places[start].first_end, rests.first))
  require covers_all(queue, rests, places[start].first_end, places[start].past_end)
  require is_crossing(listed, places, rests, queue, start, at, entry)
  claim is_lowest(listed, places, rests, :worst, start, entry)
}

// The lemmas behind the claims in growing.stet.

part of growing

// Whether the queue holds real ends from `first` on, which get earlier and dearer toward its back.
spec fn is_queue(queue: [End], rests: Layer, first: Int) -> Bool {
  (every end in queue {
    first <= end.index and rests.get(end.index) == Cost(end.rest)
  })
    and every j in 0..queue.size {
      every i in 0..j {
        queue[i].index > queue[j].index and queue[i].rest < queue[j].rest
      }
    }
}

// Whether the queue has an end that's no later than this index, and whose rest is within the bound.
spec fn covers(queue: [End], index: Int, bound: Int) -> Bool {
  any end in queue { end.index <= index and end.rest <= bound }
}

// Whether the queue has something to offer in place of each end in first..past that has a rest.
spec fn reaches(queue: [End], rests: Layer, first: Int, past: Int) -> Bool {
  every index in first..past {
    if rests.has(index) { covers(queue, index, Cost.max_value()) }
  }
}

// The earliest end that has been offered to the queue once a start is done, or before any is.
spec fn first_seen(places: [Place], rests: Layer, start: Int, is_fresh: Bool) -> Int {
  if is_fresh or not (0 <= start < places.size) { return rests.first + rests.costs.size }
  max(places[start].first_end, rests.first)
}

// Whether the queue still covers each of the ends that it did, and also the unseen ones.
spec fn takes_in(before: [End], after: [End], rests: Layer, ends: Span, unseen: Int) -> Bool {
  every index in ends.first..ends.past {
    every bound: Cost {
      if covers(before, index, bound)
          or (index < unseen and rests.get(index) is some(rest) and rest <= bound) {
        covers(after, index, bound)
      }
    }
  }
}

internal proof fn steps_back(places: [Place], start: Int) {
  require move_forward(places) and 0 <= start < places.size
  claim if start + 1 < places.size {
    places[start].first_end <= places[start + 1].first_end
      and places[start].past_end <= places[start + 1].past_end
  }
}

spec fn worst(listed: Known, places: [Place], rests: Layer, start: Int, end: Int) -> Cost {
  max(Cost(piece_cost(listed, places, start, end)), rests.get(end) else 0)
}

// Whether the queue has, for each way to go on from this start, an end that's as good.
spec fn stands_in(listed: Known, places: [Place], rests: Layer, queue: [End], start: Int) -> Bool {
  every end in 0..places.size {
    if can_end(places, rests, start, end) {
      covers(queue, end, worst(listed, places, rests, start, end))
    }
  }
}

spec fn is_on_course(
  listed: Known,
  places: [Place],
  rests: Layer,
  queue: [End],
  start: Int,
  layer: Layer,
) -> Bool {
  (not layer.has(start) or stands_in(listed, places, rests, queue, start))
    and every i in start..places.size {
      not layer.has(i) or is_lowest(listed, places, rests, :worst, i, layer.get(i))
    }
}

// An earlier start makes each piece dearer, so what stood in for an end still does.
proof fn admitted_stand_in(
  listed: Known,
  places: [Place],
  rests: Layer,
  before: [End],
  after: [End],
  start: Int,
  in_play: Span,
) {
  spec is_fresh = start + 1 == in_play.past

  require move_forward(places) and suits(listed, places) and 0 <= start < places.size
  require are_ordered(places) and in_play.has(start) and have_no_fees(listed, places, in_play)
  require is_fresh or stands_in(listed, places, rests, before, start + 1)
  require takes_in(
    before,
    after,
    rests,
    places[start].ends().overlap(rests.span()),
    first_seen(places, rests, start + 1, is_fresh),
  )

  claim stands_in(listed, places, rests, after, start)
}

// Whether just those ends were dropped whose piece costs as much as the next one's rest, and the
// entry is what the first of the others gives.
spec fn is_trimmed(
  listed: Known,
  places: [Place],
  queue: [End],
  start: Int,
  dropped: Int,
  entry: Cost?,
) -> Bool {
  0 <= dropped < queue.size
    and (dropped == 0
      or piece_cost(listed, places, start, queue[dropped - 1].index) >= queue[dropped].rest)
    and (dropped + 1 == queue.size
      or piece_cost(listed, places, start, queue[dropped].index) < queue[dropped + 1].rest)
    and is_exactly(
      entry,
      :worst,
      piece_cost(listed, places, start, queue[dropped].index),
      queue[dropped].rest,
    )
}

proof fn front_is_lowest(
  listed: Known,
  places: [Place],
  rests: Layer,
  queue: [End],
  start: Int,
  dropped: Int,
  entry: Cost?,
) {
  require suits(listed, places) and 0 <= start < places.size
  require is_queue(queue, rests, places[start].first_end)
    and stands_in(listed, places, rests, queue, start)
  require is_trimmed(listed, places, queue, start, dropped, entry)
  claim stands_in(listed, places, rests, queue[dropped..], start)
  claim is_lowest(listed, places, rests, :worst, start, entry)
}

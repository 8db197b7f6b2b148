// The lemmas behind the claims in growing_queue.stet.

part of growing_queue

internal spec fn rest_of(rests: any Rests, index: Int) -> Rest {
  rests.rest_from(index) else Rest { cost: 0, count: 0 }
}

// Whether the queue holds real ends that get earlier and worse toward its back, which is `first`.
spec fn is_queue<R: Rests>(queue: [End<R.Kept>], rests: R, first: Int) -> Bool {
  (queue.size == 0 or queue[queue.size - 1].index == first)
    and (every end in queue { first <= end.index and rests.is_real(end) })
    and every j in 0..queue.size {
      every i in 0..j {
        queue[i].index > queue[j].index
          and rest_of(rests, queue[i].index).beats(rest_of(rests, queue[j].index))
      }
    }
}

// Whether the queue is new, or else this start was its last.
internal spec fn has_reached<R: Rests>(
  queue: Queue<R.Kept>,
  places: [Place],
  rests: R,
  start: Int,
) -> Bool {
  opaque

  is_span(places, queue.span)
    and (every index in queue.span.first..queue.span.past { rests.rest_from(index) is not none })
    and (every index in 0..places.size { queue.span.has(index) or rests.rest_from(index) is none })
    and is_queue(queue.ends.items(), rests, queue.unseen)
    and if queue.ends.size == 0 {
      queue.unseen == queue.span.past
    } else {
      0 <= start < places.size
        and queue.unseen == max(places[start].first_end, queue.span.first)
        and queue.span.has(queue.unseen)
    }
}

// Whether the queue has an end that's no later than this one, and is as good so long as the piece
// up to this one costs at least so much.
spec fn covers<R: Rests>(queue: [End<R.Kept>], rests: R, index: Int, piece: Cost) -> Bool {
  any end in queue {
    end.index <= index
      and (not rest_of(rests, index).beats(rest_of(rests, end.index))
        or is_too_dear<R>(piece, rest_of(rests, end.index)))
  }
}

// Whether the queue still covers each of the ends that it did, and also the unseen ones.
spec fn takes_in<R: Rests>(
  before: [End<R.Kept>],
  after: [End<R.Kept>],
  rests: R,
  ends: Span,
  unseen: Int,
) -> Bool {
  every index in ends.first..ends.past {
    every piece: Cost {
      if index < unseen or covers(before, rests, index, piece) {
        covers(after, rests, index, piece)
      }
    }
  }
}

// The least that a piece up to this end can cost, from this start or an earlier one.
spec fn least_cost(listed: Known, places: [Place], fees: Fees, start: Int, index: Int) -> Cost {
  if fees.is_empty() { bare_cost(listed, places, start, index) } else { Cost.min_value() }
}

// Whether the queue is new, or else has an end that's as good as each way to go on from this start.
internal spec fn stands_in<R: Rests>(
  listed: Known,
  places: [Place],
  rests: R,
  fees: Fees,
  queue: [End<R.Kept>],
  start: Int,
) -> Bool {
  queue.size == 0
    or (0 <= start < places.size
      and every index in places[start].first_end..places[start].past_end {
        if rests.rest_from(index) is not none {
          covers(queue, rests, index, least_cost(listed, places, fees, start, index))
        }
      })
}

spec fn worst(listed: Known, places: [Place], rests: any Rests, start: Int, index: Int) -> Int {
  joined(:worst, piece_cost(listed, places, start, index), rest_of(rests, index).cost)
}

// Whether no end gives a lower worst cost. Where the counts differ, and another end's worst cost
// is just that of both their rests, the tie goes to fewer pieces and then to the earlier end.
internal spec fn is_best_end<R: Rests>(
  listed: Known,
  places: [Place],
  rests: R,
  start: Int,
  best: Int,
) -> Bool {
  ours = rest_of(rests, best)
  0 <= start < places.size and every index in places[start].first_end..places[start].past_end {
    if rests.rest_from(index) is some(theirs) {
      rival = worst(listed, places, rests, start, index)
      worst(listed, places, rests, start, best) <= rival
        and if R.differ_in_count and ours.cost == rival and theirs.cost == rival {
          ours.count < theirs.count or (ours.count == theirs.count and best <= index)
        }
    }
  }
}

proof fn steps_back(places: [Place], start: Int) {
  require move_forward(places) and 0 <= start < places.size
  claim if start + 1 < places.size {
    places[start].first_end <= places[start + 1].first_end
      and places[start].past_end <= places[start + 1].past_end
  }
}

// With no fees, an earlier start makes each piece dearer, so what stood in for an end still does.
proof fn admitted_stand_in<R: Rests>(
  listed: Known,
  places: [Place],
  rests: R,
  fees: Fees,
  before: [End<R.Kept>],
  after: [End<R.Kept>],
  start: Int,
  ends: Span,
  unseen: Int,
) {
  require move_forward(places) and suits(listed, places) and 0 <= start < places.size
  require every index in places[start].first_end..places[start].past_end {
    if rests.rest_from(index) is not none {
      ends.has(index)
        and (index < unseen
          or (before.size > 0 and start + 1 < places.size and places[start + 1].first_end <= index))
    }
  }

  require stands_in(listed, places, rests, fees, before, start + 1)
  require takes_in(before, after, rests, ends, unseen)
  claim stands_in(listed, places, rests, fees, after, start)
}

// Whether the piece is too dear just before this place in the queue, but not here.
spec fn is_crossing<R: Rests>(
  listed: Known,
  places: [Place],
  rests: R,
  queue: [End<R.Kept>],
  start: Int,
  at: Int,
) -> Bool {
  0 <= at < queue.size
    and (at == 0
      or is_too_dear<R>(
        piece_cost(listed, places, start, queue[at - 1].index),
        rest_of(rests, queue[at].index),
      ))
    and (at + 1 == queue.size
      or not is_too_dear<R>(
        piece_cost(listed, places, start, queue[at].index),
        rest_of(rests, queue[at + 1].index),
      ))
}

// A later end has a dearer piece, whatever the start's fee, and an earlier one has a worse rest.
proof fn crossing_is_best<R: Rests>(
  listed: Known,
  places: [Place],
  rests: R,
  fees: Fees,
  queue: [End<R.Kept>],
  start: Int,
  first: Int,
  at: Int,
) {
  require are_ordered(places) and suits(listed, places) and 0 <= start < places.size
  require places[start].first_end <= first and is_queue(queue, rests, first)
  require every end in queue { end.index < places[start].past_end }
  require fees.at(start) == listed.fee(places[start].position)
  require stands_in(listed, places, rests, fees, queue, start)
  require is_crossing(listed, places, rests, queue, start, at)
  claim is_best_end(listed, places, rests, start, queue[at].index)
  claim if fees.is_empty() { stands_in(listed, places, rests, fees, queue[at..], start) }
}

// The queue behind the faster methods for the lowest worst cost, when a stretch never gets cheaper
// as it grows. The table uses it in growing.stet, and the sweep in growing_sweep.stet.
//
// They go from the last start to the first, and the queue holds the ends that could still be the
// best. From the front to the back these get earlier, so the piece gets cheaper, and the rest gets
// worse. The best is the first whose piece isn't too dear beside the next end's rest. A binary
// search of all the ends won't do, since with limits a shorter tail may cost more than a long one.

part proofs/growing_queue

import ./costs { Cost }
import ./crossing { crossing }
import ./entries { agrees, bare_cost, is_exactly, is_piece_cost, piece_cost }
import ./fees { Fees }
import ./known { Known, joined }
import ./rests { End, Rest, Rests }
import ./rules { Place, Span, are_ordered, is_span, move_forward }

// Whether the pieces that the places offer get no cheaper with a later end or an earlier start,
// leaving their fees aside.
pub spec fn suits(listed: Known, places: [Place]) -> Bool {
  opaque

  (every start, place in places {
    every later in place.first_end..place.past_end {
      every end in place.first_end..later {
        bare_cost(listed, places, start, end) <= bare_cost(listed, places, start, later)
      }
    }
  })
    and every start in 1..places.size {
      every end in places[start].first_end..places[start - 1].past_end {
        bare_cost(listed, places, start, end) <= bare_cost(listed, places, start - 1, end)
      }
    }
}

internal data Queue<Kept> {
  span: Span,  // The places that have rests.
  ends: Deque<End<Kept>>,
  unseen: Int,  // The ends before this one have yet to join.
  guess: Size,  // With fees, where in the queue the last start's best end was.
}

internal fn Queue.new(span: Span) -> Queue<Kept> {
  Queue { span, ends: Deque(), unseen: span.past, guess: 0 }
}

// Moves the queue back to the next start. Returns that start's best end, and the worst cost of the
// piece up to there and the rest.
internal fn best_end<R: Rests>(
  edit queue: Queue<R.Kept>,
  places: [Place],
  start: Int,
  rests: R,
  cost: pure fn(Int, Int) -> Int,
  fees: Fees,
) -> (Int, Cost) {
  proved require are_ordered(places) and move_forward(places) and 0 <= start < places.size
  spec ends = places[start].ends().overlap((old queue).span)
  proved require ends.first < ends.past and has_reached(queue, places, rests, start + 1)
  claim queue.span == (old queue).span and has_reached(queue, places, rests, start)
  claim ends.has(result.0)
    and is_exactly(
      result.1,
      :worst,
      cost(places[start].position, places[result.0].position) + fees.at(start),
      rest_of(rests, result.0).cost,
    )

  claim if fees.is_empty() {
    result.1 <= max(Int.max_value(), rest_of(rests, result.0).cost)
  }

  claim every listed: Known {
    if suits(listed, places)
        and fees.at(start) == listed.fee(places[start].position)
        and agrees(listed, places, cost)
        and stands_in(listed, places, rests, fees, (old queue).ends.items(), start + 1) {
      stands_in(listed, places, rests, fees, queue.ends.items(), start)
        and is_best_end(listed, places, rests, start, result.0)
    }
  }

  proof steps_back(places, start)
  spec before = queue.ends.items()
  spec unseen = queue.unseen
  place = places[start]
  first = max(place.first_end, queue.span.first)
  admit(edit queue.ends, rests, Span { first, past: place.past_end }, queue.unseen)
  queue.unseen = first
  spec admitted = queue.ends.items()
  (end, piece) = if fees.is_empty() {
    drop_too_dear(edit queue.ends, places, place, rests, cost)
  } else {
    pass_too_dear(queue.ends, edit queue.guess, places, place, rests, cost, fees.at(start))
  }

  prove every listed: Known {
    if suits(listed, places)
        and fees.at(start) == listed.fee(places[start].position)
        and agrees(listed, places, cost)
        and stands_in(listed, places, rests, fees, before, start + 1) {
      stands_in(listed, places, rests, fees, queue.ends.items(), start)
        and is_best_end(listed, places, rests, start, end.index)
    }
  } by {
    admitted_stand_in(listed, places, rests, fees, before, admitted, start, ends, unseen)
    spec at = if fees.is_empty() { admitted.size - queue.ends.size } else { queue.guess }
    prove is_crossing(listed, places, rests, admitted, start, at)
    crossing_is_best(listed, places, rests, fees, admitted, start, first, at)
  }

  (end.index, max(piece, rests.rest(end).cost))
}

// Adds those of a start's ends that it's the first to reach, and drops the ends that are too far.
// It's inline since a call for each start would cost a twentieth of the time.
inline fn admit<R: Rests>(edit queue: Deque<End<R.Kept>>, rests: R, ends: Span, unseen: Int) {
  spec before = (old queue).items()
  proved require 0 <= ends.first <= unseen and ends.first < ends.past
  proved require every index in ends.first..unseen { rests.rest_from(index) is not none }
  proved require is_queue(before, rests, unseen) and (before.size > 0 or ends.first < unseen)
  claim queue.size > 0 and is_queue(queue.items(), rests, ends.first)
  claim every end in queue.items() { end.index < ends.past }
  claim takes_in(before, queue.items(), rests, ends, unseen)

  for index in reverse ends.first..unseen {
    // The last end to have joined is at the back.
    invariant is_queue(queue.items(), rests, index) and (queue.size > 0 or index == unseen)
    invariant takes_in(before, queue.items(), rests, Span { first: index, past: ends.past }, unseen)

    join(edit queue, rests, rests.end_at(index))
  }

  while queue.first() is some(end) and end.index >= ends.past {
    // The end at the back is never too far, so the queue never empties.
    invariant queue.size > 0 and is_queue(queue.items(), rests, ends.first)
    invariant takes_in(before, queue.items(), rests, ends, unseen)

    queue.pop_front()
  }
}

// The new end is the earliest, so it's as good as every end whose rest doesn't beat its own.
fn join<R: Rests>(edit queue: Deque<End<R.Kept>>, rests: R, end: End<R.Kept>) {
  spec before = (old queue).items()
  proved require 0 <= end.index and rests.is_real(end) and is_queue(before, rests, end.index + 1)
  claim 0 < queue.size <= before.size + 1 and queue.items() == before[..queue.size - 1] + [end]
  claim every i in queue.size - 1..before.size {
    not rest_of(rests, before[i].index).beats(rest_of(rests, end.index))
  }

  claim is_queue(queue.items(), rests, end.index)

  rest = rests.rest(end)
  while queue.last() is some(later) and not rests.rest(later).beats(rest) { queue.pop_back() }

  queue.push_back(end)
}

// Whether the next end is as good as one with this piece. If the piece only costs the same as the
// next end's rest, then its own end may still win by having fewer pieces.
fn is_too_dear<R: Rests>(piece: Cost, next: Rest) -> Bool {
  if R.differ_in_count { piece > next.cost } else { piece >= next.cost }
}

// With no fees, an end that's too dear for one start is so for every earlier one, and is dropped.
// So each end joins and leaves the queue once, and n starts take n steps. Returns the best end, and
// what its piece costs.
fn drop_too_dear<R: Rests>(
  edit queue: Deque<End<R.Kept>>,
  places: [Place],
  place: Place,
  rests: R,
  cost: pure fn(Int, Int) -> Int,
) -> (End<R.Kept>, Cost) {
  spec before = (old queue).items()
  proved require before.size > 0
    and every end in before { 0 <= end.index < places.size and rests.is_real(end) }
  claim 0 < queue.size <= before.size and queue.items() == before[before.size - queue.size..]
  claim result.0 == queue[0] and Int.min_value() <= result.1 <= Int.max_value()
  claim result.1 == cost(place.position, places[queue[0].index].position)
  claim queue.size < 2 or not is_too_dear<R>(result.1, rest_of(rests, queue[1].index))
  claim every i in 0..before.size - queue.size {
    is_too_dear<R>(
      cost(place.position, places[before[i].index].position),
      rest_of(rests, before[i + 1].index),
    )
  }

  loop {
    invariant 0 < queue.size <= before.size and queue.items() == before[before.size - queue.size..]
    invariant every i in 0..before.size - queue.size {
      is_too_dear<R>(
        cost(place.position, places[before[i].index].position),
        rest_of(rests, before[i + 1].index),
      )
    }

    decreases queue.size

    front = copy queue[0]
    piece = cost(place.position, places[front.index].position)
    if not (queue.get(1) is some(next) and is_too_dear<R>(piece, rests.rest(next))) {
      return (front, piece)
    }

    queue.pop_front()
  }
}

// A fee can make a piece dearer than a longer one that starts earlier, so an end that's too dear
// for one start may be the best for the next. Such ends stay, and each start searches the queue
// from where the last one's best end was, so n starts take n log n steps at most. Returns the best
// end, and what its piece costs with the fee.
fn pass_too_dear<R: Rests>(
  queue: Deque<End<R.Kept>>,
  edit guess: Size,
  places: [Place],
  place: Place,
  rests: R,
  cost: pure fn(Int, Int) -> Int,
  fee: Cost,
) -> (End<R.Kept>, Cost) {
  spec ends = queue.items()
  proved require ends.size > 0 and Int.min_value() <= fee <= Int.max_value()
  proved require every end in ends { 0 <= end.index < places.size and rests.is_real(end) }
  claim guess < ends.size and result.0 == ends[guess] and is_piece_cost(result.1)
  claim result.1 == cost(place.position, places[ends[guess].index].position) + fee
  claim guess + 1 == ends.size
    or not is_too_dear<R>(result.1, rest_of(rests, ends[guess + 1].index))
  claim guess == 0
    or is_too_dear<R>(
      cost(place.position, places[ends[guess - 1].index].position) + fee,
      rest_of(rests, ends[guess].index),
    )

  (best, piece) = crossing(
    queue.size - 1,
    guess,
    at => cost(place.position, places[queue[at].index].position),
    (at, bare) => is_too_dear<R>(bare + fee, rests.rest(queue[at + 1])),
  )

  guess = best
  (queue[best], piece + fee)
}

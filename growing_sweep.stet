// The faster sweep for the lowest worst cost, when a stretch never gets cheaper as it grows.
//
// As in growing.stet, a queue holds the ends that could still be the best. From the front to the
// back these get earlier, so the piece gets cheaper, and the rest gets dearer or has more pieces.
// Each end joins and leaves the queue once, so a sweep takes n steps. With fees, each start
// searches the queue as in growing_fees.stet, and it takes n log n at most.

part proofs/growing_sweep

import ./choice {
  Choice, are_best, are_sound, can_sweep, is_best, is_floor, is_sound, offer, offered,
}
import ./costs { Cost }
import ./crossing { crossing }
import ./entries { agrees, have_no_fees, is_exactly, piece_cost }
import ./fees { Fees, anywhere }
import ./growing { suits }
import ./known { Known }
import ./rules { Place, Span }

internal fn choose(
  places: [Place],
  cost: pure fn(Int, Int) -> Int,
  fees: Fees,
  floor: Cost,
) -> List<Choice> {
  proved require can_sweep(places) and is_floor(floor)
  claim are_sound(places, result, :worst, floor, 0)
  claim every listed: Known {
    if suits(listed, places)
        and fees.are_listed(listed, places, anywhere)
        and agrees(listed, places, cost) {
      are_best(listed, places, result, :worst, floor, 0)
    }
  }

  var choices = choice.blank(places.size, floor), queue = Deque<Int>(), unseen = places.size
  var guess: Size = 0
  spec has_fees = not fees.is_empty()
  for start in reverse 0..places.size - 1 {
    invariant are_sound(places, choices, :worst, floor, start)
    invariant unseen == places[start].first_end and is_queue(queue.items(), choices, unseen)
    invariant every listed: Known {
      if suits(listed, places)
          and fees.are_listed(listed, places, anywhere)
          and agrees(listed, places, cost) {
        is_on_course(listed, places, choices, floor, has_fees, queue.items(), start)
      }
    }

    proof steps_back(places, start)
    spec before = queue.items()
    spec earlier = choices
    place = places[start]
    for end in reverse place.first_end..unseen {
      invariant is_queue(queue.items(), choices, end)
      invariant takes_in(choices, floor, before, queue.items(), end, unseen)

      join(edit queue, choices, end)
    }

    spec admitted = queue.items()
    prove takes_in(choices, floor, before, admitted, place.first_end, unseen)
    unseen = place.first_end
    (best, at) = if fees.is_empty() {
      (front_choice(edit queue, places, choices, place, cost), 0)
    } else {
      drop_too_far(edit queue, place)
      choice_with_fee(queue, places, choices, place, cost, fees.at(start), guess)
    }

    guess = at
    prove is_sound(places, choices, :worst, floor, start, best)
    choices[start] = best
    proof queue_is_left(admitted, queue.items(), earlier, choices, start, unseen)
    prove every listed: Known {
      if suits(listed, places)
          and fees.are_listed(listed, places, anywhere)
          and agrees(listed, places, cost) {
        is_on_course(listed, places, choices, floor, has_fees, queue.items(), start)
      }
    } by {
      prove is_on_course(listed, places, earlier, floor, has_fees, before, start + 1)
      admitted_stand_in(listed, places, earlier, floor, has_fees, before, admitted, start)
      spec dropped = admitted.size - queue.size + at
      prove is_trimmed(listed, places, earlier, admitted, start, dropped, best)
      front_is_best(listed, places, earlier, floor, has_fees, admitted, start, dropped, best)
      prove stands_in(listed, places, earlier, floor, has_fees, queue.items(), start)
      choice.best_is_added(listed, places, earlier, choices, :worst, floor, start)
      still_stand_in(listed, places, earlier, choices, floor, has_fees, queue.items(), start)
    }
  }

  choices
}

// The new end is the earliest, so it's as good as every end whose rest doesn't beat its own.
fn join(edit queue: Deque<Int>, choices: [Choice], end: Int) {
  spec before = (old queue).items()
  proved require 0 <= end < choices.size and is_queue(before, choices, end + 1)
  claim 0 < queue.size <= before.size + 1 and queue.items() == before[..queue.size - 1] + [end]
  claim every i in queue.size - 1..before.size { not choices[before[i]].beats(choices[end]) }
  claim is_queue(queue.items(), choices, end)

  while queue.last() is some(later) and not choices[later].beats(choices[end]) { queue.pop_back() }

  queue.push_back(end)
}

// Drops the front end while it's too far, or its piece costs more than the next end's rest, since
// the next end is then as good for this start and for every earlier one. If the two only cost the
// same, the front stays, since it may have fewer pieces.
fn front_choice(
  edit queue: Deque<Int>,
  places: [Place],
  choices: [Choice],
  place: Place,
  cost: pure fn(Int, Int) -> Int,
) -> Choice {
  spec before = (old queue).items()
  proved require choices.size == places.size and place.first_end < place.past_end <= places.size
  proved require is_queue(before, choices, place.first_end)
  proved require every end in before { choices[end].count < choices.size }
  claim 0 < queue.size <= before.size and queue.items() == before[before.size - queue.size..]
  claim result.next == queue[0] < place.past_end and result.count == choices[queue[0]].count + 1
  claim is_exactly(
    result.cost,
    :worst,
    cost(place.position, places[queue[0]].position),
    choices[queue[0]].cost,
  )

  claim every i in 0..before.size - queue.size {
    before[i] >= place.past_end
      or cost(place.position, places[before[i]].position) > choices[before[i + 1]].cost
  }

  claim queue.size < 2 or cost(place.position, places[queue[0]].position) <= choices[queue[1]].cost

  loop {
    invariant 0 < queue.size <= before.size and queue.items() == before[before.size - queue.size..]
    invariant every i in 0..before.size - queue.size {
      before[i] >= place.past_end
        or cost(place.position, places[before[i]].position) > choices[before[i + 1]].cost
    }

    decreases queue.size

    front = copy queue[0]
    if front < place.past_end {
      piece = cost(place.position, places[front].position)
      if not (queue.get(1) is some(next) and piece > choices[next].cost) {
        return offer(:worst, piece, front, choices[front])
      }
    }

    queue.pop_front()
  }
}

fn drop_too_far(edit queue: Deque<Int>, place: Place) {
  spec before = (old queue).items()
  proved require before.size > 0 and before[before.size - 1] < place.past_end
  claim 0 < queue.size <= before.size and queue.items() == before[before.size - queue.size..]
  claim queue[0] < place.past_end
    and every i in 0..before.size - queue.size { before[i] >= place.past_end }

  while queue.first() is some(end) and end >= place.past_end { queue.pop_front() }
}

// Passes over the ends that `front_choice` would drop as too dear, since a start with a lower fee
// may need them. It also returns where in the queue it stopped.
fn choice_with_fee(
  queue: Deque<Int>,
  places: [Place],
  choices: [Choice],
  place: Place,
  cost: pure fn(Int, Int) -> Int,
  fee: Cost,
  guess: Size,
) -> (Choice, Size) {
  spec ends = queue.items()
  proved require ends.size > 0
    and Int.min_value() <= fee <= Int.max_value()
    and choices.size == places.size
  proved require every end in ends {
    0 <= end < choices.size and choices[end].count < choices.size
  }

  claim result.1 < ends.size and result.0.next == ends[result.1]
  claim result.0.count == choices[ends[result.1]].count + 1
  claim is_exactly(
    result.0.cost,
    :worst,
    cost(place.position, places[ends[result.1]].position) + fee,
    choices[ends[result.1]].cost,
  )

  claim result.1 == 0
    or cost(place.position, places[ends[result.1 - 1]].position) + fee
      > choices[ends[result.1]].cost
  claim result.1 + 1 == ends.size
    or cost(place.position, places[ends[result.1]].position) + fee
      <= choices[ends[result.1 + 1]].cost

  (best, piece) = crossing(
    queue.size - 1,
    guess,
    at => cost(place.position, places[queue[at]].position),
    (at, bare) => bare + fee > choices[queue[at + 1]].cost,
  )

  end = queue[best]
  (offer(:worst, piece + fee, end, choices[end]), best)
}

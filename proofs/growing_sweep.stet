// The lemmas behind the claims in growing_sweep.stet.

part of growing_sweep

// Whether the queue holds ends that get earlier and worse toward its back, which is `first`.
spec fn is_queue(queue: [Int], choices: [Choice], first: Int) -> Bool {
  (if queue.size == 0 { first == choices.size } else { queue[queue.size - 1] == first })
    and (every end in queue { 0 <= first <= end < choices.size })
    and every j in 0..queue.size {
      every i in 0..j {
        queue[i] > queue[j] and choices[queue[i]].beats(choices[queue[j]])
      }
    }
}

// Whether the queue has an end that's no later than this one, and whose rest is within the bound.
// If the bound is the floor, that rest has no more pieces either.
spec fn covers(choices: [Choice], floor: Int, queue: [Int], end: Int, bound: Int) -> Bool {
  any held in queue {
    0 <= held <= end < choices.size
      and choices[held].cost <= bound
      and (bound > floor or choices[held].count <= choices[end].count)
  }
}

// Whether the queue still covers each of the ends that it did, and also those in first..unseen.
spec fn takes_in(
  choices: [Choice],
  floor: Int,
  before: [Int],
  after: [Int],
  first: Int,
  unseen: Int,
) -> Bool {
  every end in max(first, 0)..choices.size {
    every bound: Cost {
      if covers(choices, floor, before, end, bound)
          or (end < unseen and choices[end].cost <= bound) {
        covers(choices, floor, after, end, bound)
      }
    }
  }
}

// The queue stays in order when its front is dropped, and an earlier place gets its choice.
proof fn queue_is_left(
  before: [Int],
  after: [Int],
  earlier: [Choice],
  choices: [Choice],
  start: Int,
  first: Int,
) {
  require is_queue(before, earlier, first)
    and 0 <= start < first
    and start < choices.size == earlier.size
  require 0 < after.size <= before.size and after == before[before.size - after.size..]
  require choices == earlier.with_item_at(start, choices[start])
  claim is_queue(after, choices, first)
}

proof fn steps_back(places: [Place], start: Int) {
  require can_sweep(places) and 0 <= start < places.size - 1
  claim places[start].first_end <= places[start + 1].first_end
  claim places[start].past_end <= places[start + 1].past_end
}

// Whether the queue has, for each way to go on from this start, an end that's as good. With fees,
// it has to be as good however cheap the piece is.
spec fn stands_in(
  listed: Known,
  places: [Place],
  choices: [Choice],
  floor: Int,
  has_fees: Bool,
  queue: [Int],
  start: Int,
) -> Bool {
  0 <= start < places.size and every end in places[start].first_end..places[start].past_end {
    end < choices.size
      and covers(
        choices,
        floor,
        queue,
        end,
        if has_fees {
          choices[end].cost
        } else {
          offered(listed, places, choices, :worst, start, end)
        },
      )
  }
}

spec fn is_on_course(
  listed: Known,
  places: [Place],
  choices: [Choice],
  floor: Int,
  has_fees: Bool,
  queue: [Int],
  start: Int,
) -> Bool {
  stands_in(listed, places, choices, floor, has_fees, queue, start)
    and are_best(listed, places, choices, :worst, floor, start)
}

// With no fees, an earlier start makes each piece dearer, so what stood in for an end still does.
proof fn admitted_stand_in(
  listed: Known,
  places: [Place],
  choices: [Choice],
  floor: Int,
  has_fees: Bool,
  before: [Int],
  after: [Int],
  start: Int,
) {
  require can_sweep(places) and suits(listed, places) and 0 <= start < places.size - 1
  require are_sound(places, choices, :worst, floor, start + 1)
  require has_fees or have_no_fees(listed, places, Span { first: 0, past: places.size })
  require stands_in(listed, places, choices, floor, has_fees, before, start + 1)
  require takes_in(
    choices,
    floor,
    before,
    after,
    places[start].first_end,
    places[start + 1].first_end,
  )

  claim stands_in(listed, places, choices, floor, has_fees, after, start)
}

// Whether just those ends were passed that are too far or too dear, and the choice is what the
// first of the others gives.
spec fn is_trimmed(
  listed: Known,
  places: [Place],
  choices: [Choice],
  queue: [Int],
  start: Int,
  dropped: Int,
  best: Choice,
) -> Bool {
  0 <= start < places.size
    and 0 <= dropped < queue.size
    and (every end in queue { 0 <= end < choices.size })
    and (dropped == 0
      or queue[dropped - 1] >= places[start].past_end
      or piece_cost(listed, places, start, queue[dropped - 1]) > choices[queue[dropped]].cost)
    and (dropped + 1 == queue.size
      or piece_cost(listed, places, start, queue[dropped]) <= choices[queue[dropped + 1]].cost)
    and best.next == queue[dropped] < places[start].past_end
    and best.count == choices[queue[dropped]].count + 1
    and best.cost == offered(listed, places, choices, :worst, start, queue[dropped])
}

proof fn front_is_best(
  listed: Known,
  places: [Place],
  choices: [Choice],
  floor: Int,
  has_fees: Bool,
  queue: [Int],
  start: Int,
  dropped: Int,
  best: Choice,
) {
  require can_sweep(places) and suits(listed, places) and 0 <= start < places.size - 1
  require are_sound(places, choices, :worst, floor, start + 1)
  require is_queue(queue, choices, places[start].first_end)
  require stands_in(listed, places, choices, floor, has_fees, queue, start)
  require is_trimmed(listed, places, choices, queue, start, dropped, best)
  claim has_fees or stands_in(listed, places, choices, floor, has_fees, queue[dropped..], start)
  claim is_best(listed, places, choices, :worst, floor, start, best)
}

// The queue holds only later places, so it doesn't matter to it what a start's choice is.
proof fn still_stand_in(
  listed: Known,
  places: [Place],
  before: [Choice],
  after: [Choice],
  floor: Int,
  has_fees: Bool,
  queue: [Int],
  start: Int,
) {
  require can_sweep(places) and 0 <= start < places.size and before.size == places.size
  require after == before.with_item_at(start, after[start]) and every end in queue { start < end }
  require stands_in(listed, places, before, floor, has_fees, queue, start)
  claim stands_in(listed, places, after, floor, has_fees, queue, start)
}

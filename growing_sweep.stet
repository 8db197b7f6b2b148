// The faster sweep for the lowest worst cost, when a stretch never gets cheaper as it grows. It's
// one pass of the queue in growing_queue.stet, whose rests are the sweep's own choices.

import ./choice { Choice, are_best, are_sound, can_sweep, is_best, is_floor, is_sound }
import ./costs { Cost }
import ./entries { agrees }
import ./fees { Fees, anywhere }
import ./growing_queue { Queue, best_end, has_reached, stands_in, suits }
import ./known { Known }
import ./rests { Chosen }
import ./rules { Place, Span, are_ordered }

internal fn choose(
  places: [Place],
  cost: pure fn(Int, Int) -> Int,
  fees: Fees,
  floor: Cost,
) -> List<Choice> {
  proved require can_sweep(places) and is_floor(floor)
  claim are_sound(places, result, :worst, floor, 0)
  claim every listed: Known {
    if suits(listed, places)
        and fees.are_listed(listed, places, anywhere)
        and agrees(listed, places, cost) {
      are_best(listed, places, result, :worst, floor, 0)
    }
  }

  var choices = choice.blank(places.size, floor)
  var queue = Queue<()>(Span { first: 0, past: places.size })
  for start in reverse 0..places.size - 1 {
    invariant are_sound(places, choices, :worst, floor, start)
    invariant queue.span == Span { first: 0, past: places.size }
    invariant has_reached(queue, places, Chosen { choices }, start)
    invariant every listed: Known {
      if suits(listed, places)
          and fees.are_listed(listed, places, anywhere)
          and agrees(listed, places, cost) {
        stands_in(listed, places, Chosen { choices }, fees, queue.ends.items(), start)
          and are_best(listed, places, choices, :worst, floor, start)
      }
    }

    spec earlier = choices
    (end, worst) = best_end(edit queue, places, start, Chosen { choices }, cost, fees)
    best = Choice { cost: worst, count: choices[end].count + 1, next: end }
    prove is_sound(places, choices, :worst, floor, start, best)
    choices[start] = best
    proof queue_is_left(queue, places, earlier, choices, start)
    prove every listed: Known {
      if suits(listed, places)
          and fees.are_listed(listed, places, anywhere)
          and agrees(listed, places, cost) {
        are_best(listed, places, choices, :worst, floor, start)
      }
    } by {
      prove is_best(listed, places, earlier, :worst, floor, start, best)
      choice.best_is_added(listed, places, earlier, choices, :worst, floor, start)
    }
  }

  choices
}

// The queue holds only later places, so it doesn't matter to it what a start's choice is.
proof fn queue_is_left(
  queue: Queue<()>,
  places: [Place],
  before: [Choice],
  after: [Choice],
  start: Int,
) {
  require are_ordered(places) and has_reached(queue, places, Chosen { choices: before }, start)
  require 0 <= start < after.size and after == before.with_item_at(start, after[start])
  claim has_reached(queue, places, Chosen { choices: after }, start)
}

// The faster sweep for the lowest total of convex costs.
//
// With such costs, once an end is as good as a later one for some start, it's as good for every
// earlier start. So each end is the best for one run of starts, and a queue holds those runs, from
// the latest at the front to the earliest at the back. A search finds where a new end's run stops,
// so a sweep takes n log n steps. A start pays the same fee whichever end it takes, so ends are
// compared without it.
//
// A cost may take as long to work out as its stretch is. So the runs only go back to a horizon,
// which is about one best piece away, and the queue starts again when the sweep gets there.

part proofs/convex_sweep

import ./choice {
  Choice, are_best, are_sound, can_sweep, is_best, is_floor, is_sound, offer, offered,
}
import ./convex { suits }
import ./costs { Cost }
import ./entries { agrees, has_headroom }
import ./fees { Fees, anywhere }
import ./known { Known }
import ./rules { Place }

// An end is the best for the starts before `past`, down to where the next run in the queue stops.
data Run { end: Int, past: Int }

internal fn choose(
  places: [Place],
  cost: pure fn(Int, Int) -> Int,
  fees: Fees,
  floor: Cost,
) -> List<Choice> {
  proved require can_sweep(places) and is_floor(floor)
  claim are_sound(places, result, :total, floor, 0)
  claim every listed: Known {
    if suits(listed, places)
        and fees.are_listed(listed, places, anywhere)
        and agrees(listed, places, cost) {
      are_best(listed, places, result, :total, floor, 0)
    }
  }

  var choices = choice.blank(places.size, floor), queue = Deque<Run>(), unseen = places.size
  var horizon = places.size - 1
  for start in reverse 0..places.size - 1 {
    invariant are_sound(places, choices, :total, floor, start)
    invariant unseen == places[start].first_end and 0 <= horizon <= start
    invariant is_queue(places, queue.items(), start - 1, unseen)
    invariant choices[places.size - 1].next == places.size - 1
    invariant every listed: Known {
      if suits(listed, places)
          and fees.are_listed(listed, places, anywhere)
          and agrees(listed, places, cost) {
        is_on_course(listed, places, choices, floor, queue.items(), horizon, start)
      }
    }

    if start < horizon {
      // No earlier start does better with an end beyond this one. The ends before it join again,
      // but there are no more of those than there are starts before the next horizon.
      furthest = choices[start + 1].next
      horizon = max(start - (furthest - start - 1), 0)
      queue.clear()
      queue.push_back(Run { end: furthest, past: start + 1 })
      unseen = furthest
      prove every listed: Known {
        if suits(listed, places) and are_best(listed, places, choices, :total, floor, start + 1) {
          have_best_ends(listed, places, choices, queue.items(), horizon, start, unseen)
        }
      } by {
        furthest_is_best(listed, places, choices, floor, queue.items(), horizon, start)
      }
    }

    spec earlier = choices
    place = places[start]
    for end in reverse place.first_end..unseen {
      invariant is_queue(places, queue.items(), start, end)
      invariant every listed: Known {
        if suits(listed, places)
            and fees.are_listed(listed, places, anywhere)
            and agrees(listed, places, cost) {
          have_best_ends(listed, places, choices, queue.items(), horizon, start, end)
        }
      }

      join(edit queue, places, choices, horizon, start, end, cost)
    }

    unseen = place.first_end
    spec joined = queue.items()
    drop_finished(edit queue, start)
    proof front_is_in_reach(places, joined, queue.items(), start)
    end = queue[0].end
    piece = Cost(cost(place.position, places[end].position)) + fees.at(start)
    best = offer(:total, piece, end, choices[end])
    prove is_sound(places, choices, :total, floor, start, best)
    choices[start] = best
    prove every listed: Known {
      if suits(listed, places)
          and fees.are_listed(listed, places, anywhere)
          and agrees(listed, places, cost) {
        is_on_course(listed, places, choices, floor, queue.items(), horizon, start)
      }
    } by {
      prove are_best(listed, places, earlier, :total, floor, start + 1)
      prove have_best_ends(listed, places, earlier, joined, horizon, start, unseen)
      prove best.cost == offered(listed, places, earlier, :total, start, end)
      front_is_best(listed, places, earlier, floor, joined, queue.items(), horizon, start, best)
      choice.best_is_added(listed, places, earlier, choices, :total, floor, start)
      ends_are_still_best(listed, places, earlier, choices, queue.items(), horizon, start)
    }
  }

  choices
}

// Drops the runs whose starts all come after this one.
fn drop_finished(edit queue: Deque<Run>, start: Int) {
  proved require queue.size > 0 and start < queue[0].past
  claim is_trimmed((old queue).items(), queue.items(), start)

  while queue.get(1) is some(next) and start < next.past { queue.pop_front() }
}

// Gives a new end, which is the earliest so far, its run among the starts in horizon..=start.
fn join(
  edit queue: Deque<Run>,
  places: [Place],
  choices: [Choice],
  horizon: Int,
  start: Int,
  end: Int,
  cost: pure fn(Int, Int) -> Int,
) {
  spec before = (old queue).items()
  proved require can_compare(places, choices, start, end) and 0 <= horizon
  proved require is_queue(places, before, start, end + 1)
  claim is_queue(places, queue.items(), start, end)
  claim every listed: Known {
    if suits(listed, places)
        and have_best_ends(listed, places, choices, before, horizon, start, end + 1)
        and agrees(listed, places, cost) {
      have_best_ends(listed, places, choices, queue.items(), horizon, start, end)
    }
  }

  var past = start + 1
  while queue.last() is some(later) {
    invariant past == start + 1 and are_runs(places, queue.items(), start, end + 1)
    invariant every listed: Known {
      if suits(listed, places)
          and have_best_ends(listed, places, choices, before, horizon, start, end + 1)
          and agrees(listed, places, cost) {
        share_best_ends(listed, places, choices, queue.items(), horizon, start, end)
      }
    }

    decreases queue.size

    last = min(later.past - 1, start)
    if last >= horizon and not is_as_good(places, choices, last, end, later.end, cost) {
      past = first_loss(places, choices, horizon, last, end, later.end, cost)
      break
    }

    proof last_run_is_lost(places, choices, queue.items(), horizon, start, end)
    queue.pop_back()
  }

  queue.push_back(Run { end, past })
  proof last_run_is_split(places, choices, queue.items(), horizon, start, end)
}

// Returns the first start, from the horizon on, for which an end isn't as good as a later one. It's
// given one such start, which is usually close, so it goes back from there in doubling steps.
fn first_loss(
  places: [Place],
  choices: [Choice],
  horizon: Int,
  loss: Int,
  end: Int,
  later: Int,
  cost: pure fn(Int, Int) -> Int,
) -> Int {
  proved require can_compare(places, choices, loss, end) and end < later < places[loss].past_end
  proved require 0 <= horizon <= loss
  claim horizon <= result <= loss and later < places[result].past_end
  claim every listed: Known {
    if not prefers(listed, places, choices, loss, end, later) and agrees(listed, places, cost) {
      is_crossing(listed, places, choices, horizon, result, end, later)
    }
  }

  var low = horizon, high = loss
  while low < high {
    invariant horizon <= low <= high <= loss and later < places[high].past_end
    invariant every listed: Known {
      if not prefers(listed, places, choices, loss, end, later) and agrees(listed, places, cost) {
        not prefers(listed, places, choices, high, end, later)
          and (low == horizon or prefers(listed, places, choices, low - 1, end, later))
      }
    }

    decreases high - low

    middle = max((low + high) / 2, high - (loss - high + 1))
    if is_as_good(places, choices, middle, end, later, cost) {
      low = middle + 1
    } else {
      high = middle
    }
  }

  high
}

// Whether an end is as good for a start as a later one. It is if the later one is too far, whatever
// was declared, so no run has a start that can't reach its end.
fn is_as_good(
  places: [Place],
  choices: [Choice],
  start: Int,
  end: Int,
  later: Int,
  cost: pure fn(Int, Int) -> Int,
) -> Bool {
  proved require can_compare(places, choices, start, end) and end < later < places.size
  claim result or later < places[start].past_end
  claim every listed: Known {
    if agrees(listed, places, cost) {
      result == prefers(listed, places, choices, start, end, later)
    }
  }

  place = places[start]
  if later >= place.past_end { return true }
  ours = offer(:total, cost(place.position, places[end].position), end, choices[end])
  theirs = offer(:total, cost(place.position, places[later].position), later, choices[later])
  not theirs.beats(ours)
}

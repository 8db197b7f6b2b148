// The faster sweep for the lowest total of convex costs.
//
// With such costs, once an end is as good as a later one for some start, it's as good for every
// earlier start. So each end is the best for one run of starts, and a queue holds those runs, from
// the latest at the front to the earliest at the back. A binary search finds where a new end's run
// stops, so a sweep takes n log n steps.

import ./choice { Choice, offer }
import ./rules { Place }

// An end is the best for the starts before `past`, down to where the next run in the queue stops.
data Run { end: Int, past: Int }

internal fn choose(places: [Place], cost: pure fn(Int, Int) -> Int, floor: Int) -> List<Choice> {
  var choices = choice.blank(places.size, floor), queue = Deque<Run>(), unseen = places.size
  for start in reverse 0..places.size - 1 {
    place = places[start]
    for end in reverse place.first_end..unseen {
      join(edit queue, places, choices, start, end, cost)
    }

    unseen = place.first_end
    while queue.get(1) is some(next) and start < next.past { queue.pop_front() }

    best = queue[0].end
    choices[start] = offer(:total, cost(place.position, places[best].position), best, choices[best])
  }

  choices
}

// Gives a new end, which is the earliest so far, its run among the starts up to `start`.
fn join(
  edit queue: Deque<Run>,
  places: [Place],
  choices: [Choice],
  start: Int,
  end: Int,
  cost: pure fn(Int, Int) -> Int,
) {
  var past = start + 1
  while queue.last() is some(later) {
    last = min(later.past - 1, start)
    if last >= 0 and not is_as_good(places, choices, last, end, later.end, cost) {
      past = first_loss(places, choices, last, end, later.end, cost)
      break
    }

    queue.pop_back()
  }

  queue.push_back(Run { end, past })
}

// Returns the first start for which an end isn't as good as a later one, given one such start.
fn first_loss(
  places: [Place],
  choices: [Choice],
  loss: Int,
  end: Int,
  later: Int,
  cost: pure fn(Int, Int) -> Int,
) -> Int {
  var low = 0, high = loss
  while low < high {
    middle = (low + high) / 2
    if is_as_good(places, choices, middle, end, later, cost) {
      low = middle + 1
    } else {
      high = middle
    }
  }

  high
}

// Whether an end is as good for a start as a later one. It is if the later one is too far, whatever
// was declared, so no run has a start that can't reach its end.
fn is_as_good(
  places: [Place],
  choices: [Choice],
  start: Int,
  end: Int,
  later: Int,
  cost: pure fn(Int, Int) -> Int,
) -> Bool {
  place = places[start]
  if later >= place.past_end { return true }
  ours = offer(:total, cost(place.position, places[end].position), end, choices[end])
  theirs = offer(:total, cost(place.position, places[later].position), later, choices[later])
  not theirs.beats(ours)
}

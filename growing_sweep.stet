// The faster sweep for the lowest worst cost, when a stretch never gets cheaper as it grows.
//
// As in growing.stet, a queue holds the ends that could still be the best. From the front to the
// back these get earlier, so the piece gets cheaper, and the rest gets dearer or has more pieces.
// Each end joins and leaves the queue once, so a sweep takes n steps.

import ./choice { Choice, offer }
import ./rules { Place }

internal fn choose(places: [Place], cost: pure fn(Int, Int) -> Int, floor: Int) -> List<Choice> {
  var choices = choice.blank(places.size, floor), queue = Deque<Int>(), unseen = places.size
  for start in reverse 0..places.size - 1 {
    place = places[start]
    for end in reverse place.first_end..unseen { join(edit queue, choices, end) }
    unseen = place.first_end
    choices[start] = front_choice(edit queue, places, choices, place, cost)
  }

  choices
}

// The new end is the earliest, so it's as good as every end whose rest doesn't beat its own.
fn join(edit queue: Deque<Int>, choices: [Choice], end: Int) {
  while queue.last() is some(later) and not choices[later].beats(choices[end]) { queue.pop_back() }

  queue.push_back(end)
}

// Drops the front end while it's too far, or its piece costs more than the next end's rest, since
// the next end is then as good for this start and for every earlier one. If the two only cost the
// same, the front stays, since it may have fewer pieces.
fn front_choice(
  edit queue: Deque<Int>,
  places: [Place],
  choices: [Choice],
  place: Place,
  cost: pure fn(Int, Int) -> Int,
) -> Choice {
  loop {
    front = copy queue[0]
    if front < place.past_end {
      piece = cost(place.position, places[front].position)
      if not (queue.get(1) is some(next) and piece > choices[next].cost) {
        return offer(:worst, piece, front, choices[front])
      }
    }

    queue.pop_front()
  }
}

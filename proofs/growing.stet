// The lemmas behind the claims in growing.stet.

part of growing

// Whether the queue holds real ends from `first` on, which get earlier and dearer toward its back.
spec fn is_queue(queue: [End], rests: [Cost?], first: Int) -> Bool {
  (every end in queue {
    0 <= first <= end.index < rests.size and rests[end.index] == end.rest
  })
    and every j in 0..queue.size {
      every i in 0..j {
        queue[i].index > queue[j].index and queue[i].rest < queue[j].rest
      }
    }
}

// Whether the queue has an end that's no later than this index, and whose rest is within the bound.
spec fn covers(queue: [End], index: Int, bound: Int) -> Bool {
  any end in queue { end.index <= index and end.rest <= bound }
}

// Whether the queue has something to offer in place of each end in first..past that has a rest.
spec fn reaches(queue: [End], rests: [Cost?], first: Int, past: Int) -> Bool {
  every index, rest in rests {
    if first <= index < past and rest is not none { covers(queue, index, Cost.max_value()) }
  }
}

proof fn steps_back(places: [Place], start: Int) {
  require move_forward(places) and 0 <= start < places.size
  claim if start + 1 < places.size {
    places[start].first_end <= places[start + 1].first_end
      and places[start].past_end <= places[start + 1].past_end
  }
}

// Narrows the places' ends to the pieces that some division within all the limits has, so that a
// sweep, which doesn't keep to the limits on count, still asks about no others.

import ./counts
import ./rules { Place, Span }

// Whether some place isn't in play with any count.
internal fn skips_a_place(spans: [Span]) -> Bool {
  for count in 1..spans.size {
    if spans[count].past < spans[count - 1].first { return true }
  }

  false
}

// Whether no place is in play with more than so many counts.
internal fn has_few_counts(spans: [Span], few: Size) -> Bool {
  for count in few..spans.size {
    if spans[count].past > spans[count - few].first { return false }
  }

  true
}

internal fn keep_ends_in_play(edit places: List<Place>, spans: [Span]) {
  for start in 0..places.size - 1 {
    // A piece ends at a place that's in play with one fewer than some count of its start's.
    in_play = counts.at(spans, start)
    below = Span { first: spans[in_play.past - 2].first, past: spans[in_play.first - 1].past }
    ends = places[start].ends().overlap(below)
    places[start] = Place { ..places[start], first_end: ends.first, past_end: ends.past }
  }
}

// Which places are in play with each count. One is if some division within all the limits cuts
// there, with that many pieces still to come. It asks for no costs, so limits that can't be met are
// refused before any search.
//
// Ends only move forward, and the places are all usable, so those in play with a count are
// consecutive, and one span gives them all.

part proofs/counts

import ./rules { Place, Span, are_ordered, move_forward }
import ./usable { are_linked }

// Whether these indexes go from the first place to the last, with an allowed piece between each
// two.
pub spec fn is_path(places: [Place], path: [Int]) -> Bool {
  path.size > 0
    and path[0] == 0
    and path[path.size - 1] == places.size - 1
    and (every at in path { 0 <= at < places.size })
    and every i in 1..path.size {
      places[path[i - 1]].first_end <= path[i] < places[path[i - 1]].past_end
    }
}

// Whether each of a path's places is in the span for the number of pieces that follow it.
pub spec fn holds(spans: [Span], path: [Int]) -> Bool {
  path.size <= spans.size and every i, at in path { spans[path.size - 1 - i].has(at) }
}

// Whether the span for no pieces is the last place, and each other one leads to the one below it.
pub spec fn lead_down(places: [Place], spans: [Span]) -> Bool {
  spans.size > 0
    and spans[0] == Span { first: places.size - 1, past: places.size }
    and (every span in spans { rules.is_span(places, span) })
    and every k in 1..spans.size { rules.lead_to(places, spans[k], spans[k - 1]) }
}

// Whether each place in a span is where a division may begin, or is led to from the span above.
pub spec fn lead_up(places: [Place], fewest: Int, spans: [Span]) -> Bool {
  opaque

  every k, span in spans {
    every at in span.first..span.past {
      if at == 0 { fewest <= k } else { k + 1 < spans.size and is_end_of(places, spans[k + 1], at) }
    }
  }
}

pub spec fn is_end_of(places: [Place], starts: Span, end: Int) -> Bool {
  any i, place in places { starts.has(i) and place.first_end <= end < place.past_end }
}

// Whether neither edge of the span moves forward as the count goes up.
pub spec fn move_back(spans: [Span]) -> Bool {
  opaque

  every j in 0..spans.size {
    every i in 0..j {
      spans[j].first <= spans[i].first and spans[j].past <= spans[i].past
    }
  }
}

// Returns the places in play with each count, from 0 up to the highest that's possible, or none if
// no count in fewest..=most is.
internal fn in_play(places: [Place], fewest: Int, most: Int) -> List<Span>? {
  proved require are_ordered(places) and move_forward(places) and are_linked(places)
  claim every path: List<Int> {
    if is_path(places, path) and fewest <= path.size - 1 <= most {
      result is some(spans) and holds(spans, path)
    }
  }

  claim if result is some(spans) {
    fewest <= spans.size - 1 <= most
      and spans[spans.size - 1].first == 0
      and lead_down(places, spans)
      and lead_up(places, fewest, spans)
      and move_back(spans)
  }

  var spans = divisible_tails(places, most)
  spec tails = spans
  top = spans.size - 1
  prove every path: List<Int> {
    if is_path(places, path) and path.size - 1 <= most {
      path.size - 1 <= top and spans[top].first == 0
    }
  } by {
    tail_is_held(places, most, tails, path, 0)
  }

  if top < fewest or top > most or spans[top].first > 0 { return none }

  // Of those, keep the places where a division may begin, or that a piece leads to.
  spans[top].past = 1
  for count in reverse 0..top {
    invariant are_narrowed(places, fewest, tails, spans, count)
    invariant every k in 0..count { spans[k] == tails[k] }

    above = spans[count + 1]
    first = if count >= fewest { 0 } else { places[above.first].first_end }
    spans[count] = spans[count].overlap(Span { first, past: places[above.past - 1].past_end })
    proof narrowing_keeps_ends(
      places,
      tails[count + 1],
      tails[count],
      above,
      count >= fewest,
      spans[count],
    )
  }

  proof narrowed_are_right(places, fewest, most, tails, spans)
  proof narrowed_lead_up(places, fewest, most, tails, spans)
  spans
}

// Returns the places from which the rest can be divided into no pieces, then into one, and so on up
// to `most`, for as long as there are any.
fn divisible_tails(places: [Place], most: Int) -> List<Span> {
  proved require are_ordered(places) and move_forward(places) and are_linked(places)
  claim are_tails(places, most, result)

  var spans: List<Span> = [Span { first: places.size - 1, past: places.size }]
  for count in 0..most {
    invariant spans.size == count + 1 and lead_down(places, spans)
    invariant move_back(spans) and miss_none(places, spans)

    below = spans[count]
    first = places.partition_point(place => place.past_end <= below.first)
    past = places.partition_point(place => place.first_end < below.past)
    proof starts_lead_down(places, Span { first, past }, below)
    if first >= past { break }
    spans.push(Span { first, past })
  }

  spans
}

// Returns the counts that a place is in play with.
internal fn at(spans: [Span], place: Int) -> Span {
  proved require move_back(spans)
  claim 0 <= result.first <= spans.size and 0 <= result.past <= spans.size
  claim every count, span in spans { result.has(count) == span.has(place) }

  Span {
    first: spans.partition_point(span => span.first > place),
    past: spans.partition_point(span => span.past > place),
  }
}

// Returns a place's ends that are in play, given the counts that the place is in play with. After a
// piece, one fewer is still to come. The more are to come, the earlier their span, so the highest
// count gives the first end, and the lowest gives the last.
internal fn ends_in_play(spans: [Span], place: Place, counts: Span) -> Span {
  (lowest, highest) = (counts.first, counts.past - 1)
  place.ends().overlap(Span { first: spans[highest - 1].first, past: spans[lowest - 1].past })
}

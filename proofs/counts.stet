// The lemmas behind the claims in counts.stet.

part of counts

// Whether each span but the first has every place from which a piece can end in the one below.
spec fn miss_none(places: [Place], spans: [Span]) -> Bool {
  every k in 1..spans.size {
    every i, place in places {
      if place.first_end < spans[k - 1].past and spans[k - 1].first < place.past_end {
        spans[k].has(i)
      }
    }
  }
}

// Whether the spans are those of all the tails that can be divided into at most so many pieces.
spec fn are_tails(places: [Place], most: Int, spans: [Span]) -> Bool {
  lead_down(places, spans)
    and move_back(spans)
    and miss_none(places, spans)
    and spans.size - 1 <= max(most, 0)
    and (spans.size > most or spans[spans.size - 1].past == 1)
}

// Whether these are the starts from which a piece can end in the span below.
spec fn are_starts(places: [Place], starts: Span, below: Span) -> Bool {
  0 <= starts.first and starts.past <= places.size and every i, place in places {
    starts.has(i) == (place.first_end < below.past and below.first < place.past_end)
  }
}

proof fn starts_lead_down(places: [Place], starts: Span, below: Span) {
  require are_ordered(places) and move_forward(places) and are_linked(places)
  require rules.is_span(places, below) and are_starts(places, starts, below)
  claim if starts.first < starts.past {
    rules.lead_to(places, starts, below)
      and starts.first <= below.first
      and starts.past <= below.past
  } else {
    below.past == 1
  }

  prove below.first == 0 or usable.is_an_end(places, below.first)

  if starts.first < starts.past { prove places[starts.past - 1].first_end < below.past }
}

proof fn tail_is_held(places: [Place], most: Int, spans: [Span], path: [Int], i: Int) {
  require are_ordered(places) and are_tails(places, most, spans)
  require is_path(places, path) and path.size - 1 <= most and 0 <= i < path.size
  decreases path.size - i
  claim path.size - i <= spans.size and spans[path.size - 1 - i].has(path[i])

  if i + 1 < path.size { tail_is_held(places, most, spans, path, i + 1) }
}

// Whether a span is what's left of a tail's once it's cut down to the ends of the span above.
spec fn is_narrowed(places: [Place], tail: Span, above: Span, may_begin: Bool, span: Span) -> Bool {
  rules.is_span(places, above)
    and span.first == max(tail.first, if may_begin { 0 } else { places[above.first].first_end })
    and span.past == min(tail.past, places[above.past - 1].past_end)
}

// Whether the spans from some count up are narrowed, and none of them to nothing.
spec fn are_narrowed(
  places: [Place],
  fewest: Int,
  tails: [Span],
  spans: [Span],
  from: Int,
) -> Bool {
  0 <= from < spans.size == tails.size
    and spans[spans.size - 1].first == 0
    and spans[spans.size - 1].past == 1
    and (every k in from..spans.size {
      tails[k].first <= spans[k].first < spans[k].past <= tails[k].past
        and (k < fewest or spans[k].first == tails[k].first)
    })
    and every k in from + 1..spans.size {
      is_narrowed(places, tails[k - 1], spans[k], k > fewest, spans[k - 1])
        and rules.lead_to(places, spans[k], spans[k - 1])
        and spans[k].first <= spans[k - 1].first
        and spans[k].past <= spans[k - 1].past
    }
}

proof fn narrowing_keeps_ends(
  places: [Place],
  tail_above: Span,
  tail: Span,
  above: Span,
  may_begin: Bool,
  span: Span,
) {
  require are_ordered(places) and move_forward(places) and rules.lead_to(places, tail_above, tail)
  require tail_above.first <= above.first and above.past <= tail_above.past
  require is_narrowed(places, tail, above, may_begin, span)
  claim rules.lead_to(places, above, span) and span.first < span.past and above.past <= span.past
  claim may_begin or above.first <= span.first
}

proof fn head_is_held(
  places: [Place],
  fewest: Int,
  most: Int,
  tails: [Span],
  spans: [Span],
  path: [Int],
  i: Int,
) {
  require are_ordered(places) and move_forward(places)
  require are_tails(places, most, tails) and are_narrowed(places, fewest, tails, spans, 0)
  require is_path(places, path) and fewest <= path.size - 1 <= most and 0 <= i < path.size
  decreases i
  claim path.size - i <= spans.size and spans[path.size - 1 - i].has(path[i])

  tail_is_held(places, most, tails, path, i)
  if i > 0 {
    head_is_held(places, fewest, most, tails, spans, path, i - 1)
  }
}

proof fn narrowed_are_right(places: [Place], fewest: Int, most: Int, tails: [Span], spans: [Span]) {
  require are_ordered(places) and move_forward(places)
  require are_tails(places, most, tails) and are_narrowed(places, fewest, tails, spans, 0)
  claim lead_down(places, spans) and move_back(spans)
  claim every path: List<Int> {
    if is_path(places, path) and fewest <= path.size - 1 <= most { holds(spans, path) }
  } by {
    head_is_held(places, fewest, most, tails, spans, path, 0)
    prove every i in 0..path.size { spans[path.size - 1 - i].has(path[i]) } by {
      head_is_held(places, fewest, most, tails, spans, path, i)
    }
  }
}

// Narrowing leaves no place that the span above doesn't lead to, since every place is usable.
proof fn narrowed_lead_up(places: [Place], fewest: Int, most: Int, tails: [Span], spans: [Span]) {
  require are_ordered(places) and move_forward(places) and are_linked(places)
  require are_tails(places, most, tails) and are_narrowed(places, fewest, tails, spans, 0)
  require fewest < spans.size
  claim lead_up(places, fewest, spans)

  prove every k in 0..spans.size - 1 {
    every end in max(spans[k].first, 1)..spans[k].past { is_end_of(places, spans[k + 1], end) }
  } by {
    prove usable.is_an_end(places, end)

    // Some start has this end, and so does one in the span above.
    prove every i, place in places {
      if place.first_end <= end < place.past_end { is_end_of(places, spans[k + 1], end) }
    } by {
      spec nearest = min(max(i, spans[k + 1].first), spans[k + 1].past - 1)

      // It's the one that's nearest to that start, since the ends only move forward.
      prove places[nearest].first_end <= end < places[nearest].past_end
    }
  }
}

// The lemmas behind the claims in convex.stet.

part of convex

spec fn is_within(inner: Span, outer: Span) -> Bool {
  outer.first <= inner.first < inner.past <= outer.past
}

spec fn are_within(pending: [(Span, Span)], starts: Span, ends: Span) -> Bool {
  every pair in pending { is_within(pair.0, starts) and is_within(pair.1, ends) }
}

spec fn is_pending(pending: [(Span, Span)], start: Int) -> Bool {
  any pair in pending { pair.0.first <= start < pair.0.past }
}

// A start that could end on the wrong side of the split can end at the split too, whatever the
// costs are.
proof fn halves_have_ends(places: [Place], starts: Span, ends: Span, middle: Int, split: Int) {
  require move_forward(places) and is_span(places, starts) and starts.has(middle)
  require lead_to(places, starts, ends) and ends.has(split)
  require places[middle].first_end <= split < places[middle].past_end
  claim lead_to(places, Span { ..starts, first: middle + 1 }, Span { ..ends, first: split })
  claim lead_to(places, Span { ..starts, past: middle }, Span { ..ends, past: split + 1 })
}

spec fn total(listed: Known, places: [Place], rests: Layer, start: Int, end: Int) -> Int {
  piece_cost(listed, places, start, end) + (rests.get(end) else 0)
}

// Whether one of the ends is as good for this start as the other end is.
spec fn can_match(
  listed: Known,
  places: [Place],
  rests: Layer,
  start: Int,
  ends: Span,
  other: Int,
) -> Bool {
  any end in ends.first..ends.past {
    can_end(places, rests, start, end)
      and total(listed, places, rests, start, end) <= total(listed, places, rests, start, other)
  }
}

// Whether none of the starts can do better than it can at one of the ends.
spec fn has_best_ends(
  listed: Known,
  places: [Place],
  rests: Layer,
  starts: Span,
  ends: Span,
) -> Bool {
  opaque

  every start in starts.first..starts.past {
    every other in 0..places.size {
      if can_end(places, rests, start, other) {
        can_match(listed, places, rests, start, ends, other)
      }
    }
  }
}

// Whether each start has its lowest total, or is still pending with a best end to choose from.
spec fn is_on_course(
  listed: Known,
  places: [Place],
  rests: Layer,
  pending: [(Span, Span)],
  layer: Layer,
) -> Bool {
  (every pair in pending { has_best_ends(listed, places, rests, pair.0, pair.1) })
    and every start in 0..places.size {
      not layer.has(start)
        or is_pending(pending, start)
        or is_lowest(listed, places, rests, :total, start, layer.get(start))
    }
}

spec fn is_best_split(
  listed: Known,
  places: [Place],
  rests: Layer,
  start: Int,
  ends: Span,
  lowest: Cost,
  split: Int,
) -> Bool {
  ends.has(split)
    and can_end(places, rests, start, split)
    and lowest == total(listed, places, rests, start, split)
    and every end in ends.first..ends.past {
      if can_end(places, rests, start, end) { lowest <= total(listed, places, rests, start, end) }
    }
}

// If another start did better on the wrong side of the split than at it, so would the middle one.
proof fn split_is_as_good(
  listed: Known,
  places: [Place],
  rests: Layer,
  ends: Span,
  middle: Int,
  lowest: Cost,
  split: Int,
  start: Int,
  end: Int,
) {
  require move_forward(places) and suits(listed, places)
  require is_best_split(listed, places, rests, middle, ends, lowest, split)
  require ends.first <= end < ends.past and can_end(places, rests, start, end)
  require (start < middle and split < end) or (middle < start and end < split)
  claim can_end(places, rests, start, split)
  claim total(listed, places, rests, start, split) <= total(listed, places, rests, start, end)

  // The middle start tried this end too, and did no better there than at the split.
  prove can_end(places, rests, middle, end)
}

proof fn halves_have_best_ends(
  listed: Known,
  places: [Place],
  rests: Layer,
  starts: Span,
  ends: Span,
  middle: Int,
  lowest: Cost,
  split: Int,
) {
  require move_forward(places) and suits(listed, places)
  require is_span(places, starts) and starts.first <= middle < starts.past
  require has_best_ends(listed, places, rests, starts, ends)
    and is_best_split(listed, places, rests, middle, ends, lowest, split)
  claim is_lowest(listed, places, rests, :total, middle, lowest)
  claim has_best_ends(
    listed,
    places,
    rests,
    Span { ..starts, first: middle + 1 },
    Span { ..ends, first: split },
  )
  claim has_best_ends(
    listed,
    places,
    rests,
    Span { ..starts, past: middle },
    Span { ..ends, past: split + 1 },
  )

  // This is where convexity is used: each half loses only ends that are no better than the split.
  prove every start in starts.first..starts.past {
    every end in ends.first..ends.past {
      if can_end(places, rests, start, end)
          and ((start < middle and split < end) or (middle < start and end < split)) {
        can_end(places, rests, start, split)
          and total(listed, places, rests, start, split) <= total(listed, places, rests, start, end)
      }
    }
  } by {
    // This is where the costs have to be convex.
    split_is_as_good(listed, places, rests, ends, middle, lowest, split, start, end)
  }
}

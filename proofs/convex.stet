// The lemmas behind the claims in convex.stet.

part of convex

spec fn are_spans(places: [Place], pending: [(Span, Span)]) -> Bool {
  every pair in pending { is_span(places, pair.0) and is_span(places, pair.1) }
}

spec fn is_pending(pending: [(Span, Span)], start: Int) -> Bool {
  any pair in pending { pair.0.first <= start < pair.0.past }
}

spec fn has_end(places: [Place], rests: [Cost?], start: Int, ends: Span) -> Bool {
  any end in ends.first..ends.past { can_end(places, rests, start, end) }
}

// Whether each of the starts that can go on at all can do so at one of the ends.
spec fn has_ends(places: [Place], rests: [Cost?], starts: Span, ends: Span) -> Bool {
  opaque

  every start in starts.first..starts.past {
    every end in 0..places.size {
      if can_end(places, rests, start, end) { has_end(places, rests, start, ends) }
    }
  }
}

// Whether the split is an end that will do for the start, or else none will and it's the nearest.
spec fn is_split(
  places: [Place],
  rests: [Cost?],
  start: Int,
  ends: Span,
  lowest: Cost?,
  split: Int,
) -> Bool {
  0 <= start < places.size
    and ends.first <= split < ends.past
    and if lowest is none {
      not has_end(places, rests, start, ends)
        and split == min(max(ends.first, places[start].first_end), ends.past - 1)
    } else {
      can_end(places, rests, start, split)
    }
}

// A start that could end on the wrong side of the split can end at the split too, whatever the
// costs are.
proof fn halves_have_ends(
  places: [Place],
  rests: [Cost?],
  starts: Span,
  ends: Span,
  middle: Int,
  lowest: Cost?,
  split: Int,
) {
  require move_forward(places) and is_span(places, starts) and starts.first <= middle < starts.past
  require has_ends(places, rests, starts, ends)
    and is_split(places, rests, middle, ends, lowest, split)
  claim is_found(places, rests, middle, lowest)
  claim has_ends(places, rests, Span { ..starts, first: middle + 1 }, Span { ..ends, first: split })
  claim has_ends(places, rests, Span { ..starts, past: middle }, Span { ..ends, past: split + 1 })
}

spec fn total(listed: Known, places: [Place], rests: [Cost?], start: Int, end: Int) -> Int {
  piece_cost(listed, places, start, end) + if 0 <= end < rests.size { rests[end] else 0 } else { 0 }
}

// Whether one of the ends is as good for this start as the other end is.
spec fn can_match(
  listed: Known,
  places: [Place],
  rests: [Cost?],
  start: Int,
  ends: Span,
  other: Int,
) -> Bool {
  any end in ends.first..ends.past {
    can_end(places, rests, start, end)
      and total(listed, places, rests, start, end) <= total(listed, places, rests, start, other)
  }
}

// Whether none of the starts can do better than it can at one of the ends.
spec fn has_best_ends(
  listed: Known,
  places: [Place],
  rests: [Cost?],
  starts: Span,
  ends: Span,
) -> Bool {
  opaque

  every start in starts.first..starts.past {
    every other in 0..places.size {
      if can_end(places, rests, start, other) {
        can_match(listed, places, rests, start, ends, other)
      }
    }
  }
}

// Whether each start has its lowest total, or is still pending with a best end to choose from.
spec fn is_on_course(
  listed: Known,
  places: [Place],
  rests: [Cost?],
  pending: [(Span, Span)],
  layer: [Cost?],
) -> Bool {
  (every pair in pending { has_best_ends(listed, places, rests, pair.0, pair.1) })
    and every start, entry in layer {
      is_pending(pending, start) or is_lowest(listed, places, rests, :total, start, entry)
    }
}

spec fn is_best_split(
  listed: Known,
  places: [Place],
  rests: [Cost?],
  start: Int,
  ends: Span,
  lowest: Cost?,
  split: Int,
) -> Bool {
  is_split(places, rests, start, ends, lowest, split)
    and if lowest is some(best) {
      best == total(listed, places, rests, start, split) and every end in ends.first..ends.past {
        if can_end(places, rests, start, end) { best <= total(listed, places, rests, start, end) }
      }
    }
}

// If another start did better on the wrong side of the split than at it, so would the middle one.
proof fn split_is_as_good(
  listed: Known,
  places: [Place],
  rests: [Cost?],
  ends: Span,
  middle: Int,
  lowest: Cost?,
  split: Int,
  start: Int,
  end: Int,
) {
  require move_forward(places) and suits(listed, places)
  require is_best_split(listed, places, rests, middle, ends, lowest, split)
  require ends.first <= end < ends.past and can_end(places, rests, start, end)
  require (start < middle and split < end) or (middle < start and end < split)
  claim can_end(places, rests, start, split)
  claim total(listed, places, rests, start, split) <= total(listed, places, rests, start, end)

  // The middle start tried this end too, and did no better there than at the split.
  prove can_end(places, rests, middle, end)
}

proof fn halves_have_best_ends(
  listed: Known,
  places: [Place],
  rests: [Cost?],
  starts: Span,
  ends: Span,
  middle: Int,
  lowest: Cost?,
  split: Int,
) {
  require move_forward(places) and suits(listed, places)
  require is_span(places, starts) and starts.first <= middle < starts.past
  require has_best_ends(listed, places, rests, starts, ends)
    and is_best_split(listed, places, rests, middle, ends, lowest, split)
  claim is_lowest(listed, places, rests, :total, middle, lowest)
  claim has_best_ends(
    listed,
    places,
    rests,
    Span { ..starts, first: middle + 1 },
    Span { ..ends, first: split },
  )
  claim has_best_ends(
    listed,
    places,
    rests,
    Span { ..starts, past: middle },
    Span { ..ends, past: split + 1 },
  )

  // This is where convexity is used: each half loses only ends that are no better than the split.
  prove every start in starts.first..starts.past {
    every end in ends.first..ends.past {
      if can_end(places, rests, start, end)
          and ((start < middle and split < end) or (middle < start and end < split)) {
        can_end(places, rests, start, split)
          and total(listed, places, rests, start, split) <= total(listed, places, rests, start, end)
      }
    }
  } by {
    // This is where the costs have to be convex.
    split_is_as_good(listed, places, rests, ends, middle, lowest, split, start, end)
  }
}

// The lemmas behind the claims in convex.stet.

part of convex

spec fn is_span(places: [Place], span: Span) -> Bool { 0 <= span.first < span.past <= places.size }

spec fn are_spans(places: [Place], pending: [(Span, Span)]) -> Bool {
  every pair in pending { is_span(places, pair.0) and is_span(places, pair.1) }
}

spec fn is_pending(pending: [(Span, Span)], start: Int) -> Bool {
  any pair in pending { pair.0.first <= start < pair.0.past }
}

spec fn has_end(places: [Place], rests: [Cost?], start: Int, ends: Span) -> Bool {
  any end in ends.first..ends.past { can_end(places, rests, start, end) }
}

// Whether each of the starts that can go on at all can do so at one of the ends.
spec fn has_ends(places: [Place], rests: [Cost?], starts: Span, ends: Span) -> Bool {
  opaque

  every start in starts.first..starts.past {
    every end in 0..places.size {
      if can_end(places, rests, start, end) { has_end(places, rests, start, ends) }
    }
  }
}

// Whether the split is an end that will do for the start, or else none will and it's the nearest.
spec fn is_split(
  places: [Place],
  rests: [Cost?],
  start: Int,
  ends: Span,
  lowest: Cost?,
  split: Int,
) -> Bool {
  0 <= start < places.size
    and ends.first <= split < ends.past
    and if lowest is none {
      not has_end(places, rests, start, ends)
        and split == min(max(ends.first, places[start].first_end), ends.past - 1)
    } else {
      can_end(places, rests, start, split)
    }
}

// A start that could end on the wrong side of the split can end at the split too, whatever the
// costs are.
proof fn halves_have_ends(
  places: [Place],
  rests: [Cost?],
  starts: Span,
  ends: Span,
  middle: Int,
  lowest: Cost?,
  split: Int,
) {
  require move_forward(places) and is_span(places, starts) and starts.first <= middle < starts.past
  require has_ends(places, rests, starts, ends)
    and is_split(places, rests, middle, ends, lowest, split)
  claim is_found(places, rests, middle, lowest)
  claim has_ends(places, rests, Span { ..starts, first: middle + 1 }, Span { ..ends, first: split })
  claim has_ends(places, rests, Span { ..starts, past: middle }, Span { ..ends, past: split + 1 })
}

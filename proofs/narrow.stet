// The lemmas behind the claims in narrow.stet.

part of narrow

// Whether a place is in play with a count above 0, and has an end in the span below for each count.
spec fn leads_on(place: Place, at: Int, spans: [Span]) -> Bool {
  spans.size > 0
    and not spans[0].has(at)
    and (any span in spans { span.has(at) })
    and every k in 1..spans.size {
      if spans[k].has(at) {
        max(place.first_end, spans[k - 1].first) < min(place.past_end, spans[k - 1].past)
      }
    }
}

proof fn place_leads_on(places: [Place], spans: [Span], at: Int, k: Int) {
  require can_narrow(places, spans) and 0 <= at < places.size - 1
  require 0 <= k < spans.size and at < spans[k].first
  decreases spans.size - k
  claim leads_on(places[at], at, spans)

  if at < spans[k + 1].first { place_leads_on(places, spans, at, k + 1) }
}

// Whether a place has just those of its ends that lie among the spans below its own.
spec fn is_narrowed(before: Place, after: Place, spans: [Span], at: Int) -> Bool {
  after.position == before.position
    and after.first_end < after.past_end
    and (every k in 1..spans.size {
      (spans[k].past <= at or after.first_end <= max(before.first_end, spans[k - 1].first))
        and (at < spans[k].first or after.past_end >= min(before.past_end, spans[k - 1].past))
    })
    and (any k in 1..spans.size {
      at < spans[k].past and after.first_end == max(before.first_end, spans[k - 1].first)
    })
    and any k in 1..spans.size {
      spans[k].first <= at and after.past_end == min(before.past_end, spans[k - 1].past)
    }
}

proof fn narrowed_are_right(before: [Place], after: [Place], spans: [Span]) {
  require are_ordered(before) and move_forward(before) and after.size == before.size
  require after[after.size - 1] == before[before.size - 1]
  require every i in 0..before.size - 1 { is_narrowed(before[i], after[i], spans, i) }
  claim can_sweep(after) and are_within(before, after) and keep_play(before, after, spans)
}

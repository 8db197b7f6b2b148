// Narrows the places' ends to the pieces that some division within all the limits has, so that a
// sweep, which doesn't keep to the limits on count, still asks about no others.

part proofs/narrow

import ./choice { can_sweep }
import ./counts { lead_down, move_back }
import ./rules { Place, Span, are_ordered, move_forward }

// Whether the places are the same, each with some of the ends that it had.
pub spec fn are_within(before: [Place], after: [Place]) -> Bool {
  after.size == before.size and every i, place in after {
    place.position == before[i].position
      and before[i].first_end <= place.first_end
      and place.past_end <= before[i].past_end
  }
}

// Whether each piece is left that leads from one span to the one below.
pub spec fn keep_play(before: [Place], after: [Place], spans: [Span]) -> Bool {
  after.size == before.size and every k in 1..spans.size {
    every i, place in before {
      every j in place.first_end..place.past_end {
        if spans[k].has(i) and spans[k - 1].has(j) { after[i].ends().has(j) }
      }
    }
  }
}

// Whether some place isn't in play with any count.
internal fn skips_a_place(spans: [Span]) -> Bool {
  claim result or have_no_gap(spans)

  for count in 1..spans.size {
    if spans[count].past < spans[count - 1].first { return true }
  }

  false
}

pub spec fn have_no_gap(spans: [Span]) -> Bool {
  every k in 1..spans.size { spans[k - 1].first <= spans[k].past }
}

// Whether the spans go from the last place to the first, and leave none out.
pub spec fn can_narrow(places: [Place], spans: [Span]) -> Bool {
  lead_down(places, spans)
    and move_back(spans)
    and have_no_gap(spans)
    and spans[spans.size - 1].first == 0
}

// Whether no place is in play with more than so many counts.
internal fn has_few_counts(spans: [Span], few: Size) -> Bool {
  for count in few..spans.size {
    if spans[count].past > spans[count - few].first { return false }
  }

  true
}

internal fn keep_ends_in_play(edit places: List<Place>, spans: [Span]) {
  spec before = old places
  proved require are_ordered(before) and move_forward(before) and can_narrow(before, spans)
  claim can_sweep(places) and are_within(before, places) and keep_play(before, places, spans)

  for start in 0..places.size - 1 {
    proof place_leads_on(before, spans, start, 0)
    places[start] = narrowed(places[start], start, spans)
  }

  proof narrowed_are_right(before, places, spans)
}

fn narrowed(place: Place, start: Int, spans: [Span]) -> Place {
  proved require move_back(spans) and every span in spans { 0 <= span.first < span.past }
  proved require leads_on(place, start, spans)
  claim is_narrowed(place, result, spans, start)

  ends = counts.ends_in_play(spans, place, counts.at(spans, start))
  Place { ..place, first_end: ends.first, past_end: ends.past }
}

// The lemmas behind the claims in alone.stet.

part of alone

proof fn some_division_is_left(places: [Place], size: Int, limits: Limits, spans: [Span]) {
  require search.are_tight(places, size, limits, spans)
  claim not rules.has_no_division(size, limits)

  search.spans_are_in_play(places, size, limits, spans)
}

// Whether the places go from 0 to the sequence's size, and offer only pieces that the limits allow.
spec fn offer_allowed(places: [Place], size: Int, limits: Limits) -> Bool {
  can_sweep(places)
    and places[0].position == 0
    and places[places.size - 1].position == size
    and every place in places {
      every j in place.first_end..place.past_end {
        is_allowed(size, limits, place.position, places[j].position)
      }
    }
}

proof fn pieces_are_allowed(wide: [Place], places: [Place], size: Int, limits: Limits) {
  require are_places_of(wide, size, limits) and rules.are_open(wide, size, limits)
  require can_sweep(places) and narrow.are_within(wide, places)
  claim offer_allowed(places, size, limits)
}

spec fn offer_every_division(places: [Place], size: Int, limits: Limits) -> Bool {
  opaque

  every other: List<Int> {
    if is_division(size, limits, other) { is_way(places, other) }
  }
}

proof fn division_is_way(
  wide: [Place],
  places: [Place],
  size: Int,
  limits: Limits,
  spans: [Span],
  other: [Int],
) {
  require are_places_of(wide, size, limits) and can_sweep(places)
  require narrow.are_within(wide, places) and narrow.keep_play(wide, places, spans)
  require is_division(size, limits, other) and search.is_held(wide, spans, other)
  claim is_way(places, other)

  prove every bound in other {
    rules.has_position(wide, bound) and index_of(places, bound) == index_of(wide, bound)
  }

  prove every i in 1..other.size {
    places[index_of(wide, other[i - 1])].ends().has(index_of(wide, other[i]))
  } by {
    spec count = other.size - i
    prove spans[count].has(index_of(wide, other[i - 1]))
  }
}

proof fn divisions_are_ways(
  wide: [Place],
  places: [Place],
  size: Int,
  limits: Limits,
  spans: [Span],
) {
  require are_places_of(wide, size, limits) and can_sweep(places)
  require narrow.are_within(wide, places) and narrow.keep_play(wide, places, spans)
  require every other: List<Int> {
    if is_division(size, limits, other) { search.is_held(wide, spans, other) }
  }

  claim offer_every_division(places, size, limits)

  prove every other: List<Int> {
    if is_division(size, limits, other) { is_way(places, other) }
  } by {
    division_is_way(wide, places, size, limits, spans, other)
  }
}

proof fn way_is_division(places: [Place], size: Int, limits: Limits, bounds: [Int]) {
  require offer_allowed(places, size, limits) and is_way(places, bounds)
  require limits.min_pieces <= bounds.size - 1 <= limits.max_pieces
  claim is_division(size, limits, bounds)
}

// With no gap between the spans, each place from the k-th span's first on is in one of them.
proof fn every_fee_is_listed(listed: Known, places: [Place], spans: [Span], fees: Fees, k: Int) {
  require narrow.have_no_gap(spans) and 0 <= k < spans.size and spans[0].first == places.size - 1
  require every span in spans { fees.are_listed(listed, places, span) }
  decreases k
  claim fees.are_listed(listed, places, Span { first: spans[k].first, past: Int.max_value() })

  if k > 0 { every_fee_is_listed(listed, places, spans, fees, k - 1) }
}

// The places offer only pieces that the limits allow, so a true declaration holds among them.
proof fn shape_suits(
  listed: Known,
  places: [Place],
  size: Int,
  limits: Limits,
  goal: Goal,
  shape: Shape,
) {
  require offer_allowed(places, size, limits) and listed.bears_out(size, limits, goal, shape)
  claim tails.suits(listed, places, goal, shape)
}

proof fn best_way_is_unbeaten(
  listed: Known,
  places: [Place],
  size: Int,
  limits: Limits,
  goal: Goal,
  bounds: [Int],
) {
  require offer_every_division(places, size, limits) and is_best_way(listed, places, goal, bounds)
  claim listed.is_unbeaten(size, limits, goal, bounds)
}

// If a way with another count is as good as each division within the limits, it beats them.
proof fn count_matters(
  listed: Known,
  places: [Place],
  size: Int,
  limits: Limits,
  goal: Goal,
  bounds: List<Int>,
) {
  require offer_allowed(places, size, limits) and is_way(places, bounds)
  require bounds.size <= Size.max_items() and listed.is_unbeaten(size, limits, goal, bounds)
  claim limits.min_pieces <= bounds.size - 1 <= limits.max_pieces
    or does_count_matter(listed, size, limits, goal)

  spec free = Limits { ..limits, min_pieces: 0, max_pieces: Int.max_value() }
  way_is_division(places, size, free, bounds)
}

// The lemmas behind the claims in usable.stet.

part of usable

// Whether the live places are the last one, and those that have a live end.
spec fn are_live(places: [Place], is_live: [Bool]) -> Bool {
  are_ordered(places)
    and is_live.size == places.size
    and is_live[places.size - 1]
    and every i in 0..places.size - 1 {
      is_live[i] == any j in places[i].first_end..places[i].past_end { is_live[j] }
    }
}

// Whether one of the first few places is usable, and has this end.
spec fn is_reached(places: [Place], is_usable: [Bool], few: Int, end: Int) -> Bool {
  few <= min(places.size, is_usable.size) and any i in 0..few {
    is_usable[i] and places[i].first_end <= end < places[i].past_end
  }
}

// Whether the usable places are the first one, and the live ends of the first few that are usable.
spec fn are_usable(places: [Place], is_live: [Bool], is_usable: [Bool], few: Int) -> Bool {
  0 < places.size
    and is_usable.size == is_live.size == places.size
    and 0 <= few <= places.size
    and is_usable[0]
    and is_live[0]
    and (every j in 1..places.size {
      if is_usable[j] { is_live[j] and is_reached(places, is_usable, few, j) }
    })
    and every i in 0..few {
      every j in 0..places.size {
        if is_usable[i] and is_live[j] and places[i].first_end <= j < places[i].past_end {
          is_usable[j]
        }
      }
    }
}

proof fn bound_is_live(
  places: [Place],
  size: Int,
  limits: Limits,
  is_live: [Bool],
  bounds: [Int],
  i: Int,
) {
  require are_places_of(places, size, limits) and rules.have_every_position(places, size, limits)
  require are_live(places, is_live) and is_division(size, limits, bounds) and 0 <= i < bounds.size
  decreases bounds.size - i
  claim has_position(places, bounds[i]) and is_live[index_of(places, bounds[i])]

  if i + 1 < bounds.size { bound_is_live(places, size, limits, is_live, bounds, i + 1) }
}

proof fn bound_is_usable(
  places: [Place],
  size: Int,
  limits: Limits,
  is_live: [Bool],
  is_usable: [Bool],
  bounds: [Int],
  i: Int,
) {
  require are_places_of(places, size, limits) and rules.have_every_position(places, size, limits)
  require are_live(places, is_live) and are_usable(places, is_live, is_usable, places.size)
  require is_division(size, limits, bounds) and 0 <= i < bounds.size
  decreases i
  claim has_position(places, bounds[i]) and is_usable[index_of(places, bounds[i])]

  bound_is_live(places, size, limits, is_live, bounds, i)
  if i > 0 {
    bound_is_usable(places, size, limits, is_live, is_usable, bounds, i - 1)
  }
}

proof fn last_is_usable(places: [Place], is_live: [Bool], is_usable: [Bool], at: Int) {
  require are_live(places, is_live) and are_usable(places, is_live, is_usable, places.size)
  require 0 <= at < places.size and is_usable[at]
  decreases places.size - at
  claim is_usable[places.size - 1]

  prove every end in places[at].first_end..places[at].past_end {
    if is_live[end] { is_usable[places.size - 1] }
  } by {
    last_is_usable(places, is_live, is_usable, end)
  }
}

// Whether each rank, as far as they go, is the number of places that are kept before its index.
spec fn are_ranks(is_kept: [Bool], ranks: [Size]) -> Bool {
  0 < ranks.size <= is_kept.size + 1
    and ranks[0] == 0
    and (every i, rank in ranks { rank <= i })
    and (every j in 0..ranks.size {
      every i in 0..j {
        ranks[i] <= ranks[j] and (not is_kept[i] or ranks[i] < ranks[j])
      }
    })
    and every rank in 0..ranks[ranks.size - 1] { is_taken(is_kept, ranks, rank) }
}

spec fn is_taken(is_kept: [Bool], ranks: [Size], rank: Int) -> Bool {
  any i in 0..min(ranks.size - 1, is_kept.size) { is_kept[i] and ranks[i] == rank }
}

// Whether a place is another with its ends given by their ranks.
spec fn is_moved(before: Place, after: Place, ranks: [Size]) -> Bool {
  max(before.first_end, before.past_end) < ranks.size
    and after.position == before.position
    and after.first_end == ranks[before.first_end]
    and after.past_end == ranks[before.past_end]
}

// Whether the places that were kept are all that's left, each at its rank.
spec fn are_left(before: [Place], after: [Place], is_kept: [Bool], ranks: [Size]) -> Bool {
  is_kept.size == before.size
    and ranks.size == before.size + 1
    and after.size == ranks[before.size]
    and every i, keep in is_kept {
      not keep or (ranks[i] < after.size and is_moved(before[i], after[ranks[i]], ranks))
    }
}

// Where the place with this rank was.
spec fn origin(is_kept: [Bool], ranks: [Size], rank: Int) -> Int {
  opaque

  claim if is_taken(is_kept, ranks, rank) {
    0 <= result < min(ranks.size - 1, is_kept.size) and is_kept[result] and ranks[result] == rank
  }

  range_list(0, min(ranks.size - 1, is_kept.size)).find_where(i => is_kept[i] and ranks[i] == rank)
    else 0
}

proof fn order_is_left(before: [Place], after: [Place], is_kept: [Bool], ranks: [Size]) {
  require are_ordered(before) and move_forward(before)
  require are_ranks(is_kept, ranks) and are_left(before, after, is_kept, ranks) and is_kept[0]
  claim are_ordered(after) and move_forward(after)
}

proof fn pieces_are_left(
  before: [Place],
  after: [Place],
  size: Int,
  limits: Limits,
  is_kept: [Bool],
  ranks: [Size],
) {
  require are_places_of(before, size, limits) and rules.are_open(before, size, limits)
  require are_ranks(is_kept, ranks)
    and are_left(before, after, is_kept, ranks)
    and are_ordered(after)
  require is_kept[0] and is_kept[before.size - 1]
  claim are_places_of(after, size, limits) and rules.are_open(after, size, limits)
}

proof fn links_are_left(
  before: [Place],
  after: [Place],
  is_live: [Bool],
  is_kept: [Bool],
  ranks: [Size],
) {
  require are_live(before, is_live) and are_usable(before, is_live, is_kept, before.size)
  require are_ranks(is_kept, ranks) and are_left(before, after, is_kept, ranks)
  claim are_linked(after)

  prove every m in 0..after.size - 1 { after[m].first_end < after[m].past_end } by {
    spec i = origin(is_kept, ranks, m)
    prove is_taken(is_kept, ranks, m) and is_taken(is_kept, ranks, m + 1)
    prove is_moved(before[i], after[m], ranks) and is_live[i]
  }

  prove every n in 1..after.size { is_an_end(after, n) }
}

proof fn bounds_are_left(
  before: [Place],
  after: [Place],
  size: Int,
  limits: Limits,
  is_live: [Bool],
  is_kept: [Bool],
  ranks: [Size],
) {
  require are_places_of(before, size, limits) and rules.have_every_position(before, size, limits)
  require are_live(before, is_live) and are_usable(before, is_live, is_kept, before.size)
  require are_left(before, after, is_kept, ranks)
  claim have_every_bound(after, size, limits)

  prove every bounds: List<Int> {
    if is_division(size, limits, bounds) {
      every bound in bounds { has_position(after, bound) }
    }
  } by {
    prove every i in 0..bounds.size { has_position(after, bounds[i]) } by {
      bound_is_usable(before, size, limits, is_live, is_kept, bounds, i)
    }
  }
}

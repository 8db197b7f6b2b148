// Drops the places where no division can cut, going by the limits on length and cuts. It takes a
// few passes over the places and asks for no costs.
//
// A place is live if the rest of the sequence can be divided from there, and usable if the part
// before it can be divided too.

part proofs/usable

import ./rules {
  Limits, Place, Problem, are_ordered, are_places_of, has_position, index_of, is_division,
  move_forward,
}

// Whether a piece can start at every place but the last, and end at every place but the first.
pub spec fn are_linked(places: [Place]) -> Bool {
  opaque

  (every i in 0..places.size - 1 { places[i].first_end < places[i].past_end })
    and every j in 1..places.size { is_an_end(places, j) }
}

pub spec fn is_an_end(places: [Place], end: Int) -> Bool {
  any place in places { place.first_end <= end < place.past_end }
}

// Whether there's a place wherever a division within the limits has a bound.
pub spec fn have_every_bound(places: [Place], size: Int, limits: Limits) -> Bool {
  opaque

  every bounds: List<Int> {
    if is_division(size, limits, bounds) {
      every bound in bounds { has_position(places, bound) }
    }
  }
}

// Returns the usable places in order, from 0 to the sequence's size.
pub fn places(size: Size, limits: Limits) -> List<Place> fails Problem {
  claim if fails problem { rules.is_true(problem, size, limits) }
  claim rules.has_bad_cut(size, limits) == (fails problem and problem is not :no_division)
  claim if succeeds {
    are_places_of(result, size, limits) and rules.are_open(result, size, limits)
  }

  claim if succeeds { move_forward(result) and are_linked(result) }
  claim if succeeds { have_every_bound(result, size, limits) }

  var found = rules.places(size, limits)
  is_live = live_places(found)
  prove every bounds: List<Int> {
    if is_division(size, limits, bounds) { is_live[0] }
  } by {
    bound_is_live(found, size, limits, is_live, bounds, 0)
  }

  if not is_live[0] { fail :no_division }
  is_usable = usable_places(found, is_live)
  ranks = ranks_of(is_usable)
  spec all = found
  keep_only(edit found, is_usable, ranks)
  proof last_is_usable(all, is_live, is_usable, 0)
  proof order_is_left(all, found, is_usable, ranks)
  proof pieces_are_left(all, found, size, limits, is_usable, ranks)
  proof links_are_left(all, found, is_live, is_usable, ranks)
  proof bounds_are_left(all, found, size, limits, is_live, is_usable, ranks)
  found
}

fn live_places(places: [Place]) -> List<Bool> {
  proved require are_ordered(places)
  claim are_live(places, result)

  // The first live place at or after each one, so that no place has to look through its ends.
  last = places.size - 1
  var next_live = List.filled(places.size, last)
  for at in reverse 0..last {
    invariant every i in at..places.size {
      i <= next_live[i] <= last and next_live[next_live[i]] == next_live[i]
    }

    invariant every i in at..places.size {
      every j in i..next_live[i] { next_live[j] != j }
    }

    invariant every i in at..last {
      (next_live[i] == i)
        == (places[i].first_end <= last and next_live[places[i].first_end] < places[i].past_end)
    }

    place = places[at]
    is_live = place.first_end <= last and next_live[place.first_end] < place.past_end
    next_live[at] = if is_live { at } else { next_live[at + 1] }
  }

  List.filled_by(places.size, at => next_live[at] == at)
}

// Returns whether each place is live, and is the first or the end of a piece from a usable one.
fn usable_places(places: [Place], is_live: [Bool]) -> List<Bool> {
  proved require are_live(places, is_live) and move_forward(places) and is_live[0]
  claim are_usable(places, is_live, result, places.size)

  // Ends only move forward, so each has to be looked at just once.
  var is_usable = List.filled_by(places.size, at => at == 0), unseen = 1
  for at, place in places {
    invariant unseen == 1 or any i in 0..at { is_usable[i] and places[i].past_end == unseen }

    if not is_usable[at] { continue }
    for end in max(place.first_end, unseen)..place.past_end { is_usable[end] = is_live[end] }
    unseen = place.past_end
  }

  is_usable
}

// Returns how many places are kept before each index, and last how many there are in all.
fn ranks_of(is_kept: [Bool]) -> List<Size> {
  claim result.size == is_kept.size + 1 and are_ranks(is_kept, result)

  var ranks: List<Size> = [0]
  for at, keep in is_kept {
    ranks.push(if keep { ranks[at] + 1 } else { ranks[at] })
  }

  ranks
}

// Drops the places that aren't kept, and counts each one's ends among those that are left.
fn keep_only(edit places: List<Place>, is_kept: [Bool], ranks: [Size]) {
  spec before = old places
  proved require are_ordered(before) and is_kept.size == before.size
  proved require ranks.size == is_kept.size + 1 and are_ranks(is_kept, ranks)
  claim are_left(before, places, is_kept, ranks)

  for at, keep in is_kept {
    invariant places.size == before.size and every i in at..places.size { places[i] == before[i] }

    if not keep { continue }
    place = places[at]
    places[ranks[at]] = Place {
      ..place,
      first_end: ranks[place.first_end],
      past_end: ranks[place.past_end],
    }
  }

  places.truncate(ranks[is_kept.size])
}

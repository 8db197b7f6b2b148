// Drops the places where no division can cut, going by the limits on length and cuts. It takes a
// few passes over the places and asks for no costs.
//
// A place is live if the rest of the sequence can be divided from there, and usable if the part
// before it can be divided too.

part proofs/usable

import ./rules { Limits, Place, Problem, are_ordered, are_places_of, is_division, move_forward }

// Whether a piece can start at every place but the last, and end at every place but the first.
pub spec fn are_linked(places: [Place]) -> Bool {
  opaque

  (every i in 0..places.size - 1 { places[i].first_end < places[i].past_end })
    and every j in 1..places.size {
      any place in places { place.first_end <= j < place.past_end }
    }
}

// Whether there's a place wherever a division within the limits has a bound.
pub spec fn have_every_bound(places: [Place], size: Int, limits: Limits) -> Bool {
  opaque

  every bounds: List<Int> {
    if is_division(size, limits, bounds) {
      every bound in bounds {
        any place in places { place.position == bound }
      }
    }
  }
}

// Returns the usable places in order, from 0 to the sequence's size.
pub fn places(size: Size, limits: Limits) -> List<Place> fails Problem {
  claim if fails problem { rules.is_true(problem, size, limits) }
  claim if succeeds { not rules.has_bad_cut(size, limits) }
  claim if succeeds {
    are_places_of(result, size, limits) and rules.are_open(result, size, limits)
  }

  claim if succeeds { move_forward(result) and are_linked(result) }
  claim if succeeds { have_every_bound(result, size, limits) }

  var found = rules.places(size, limits)
  is_live = live_places(found)
  if not is_live[0] { fail :no_division }
  is_usable = usable_places(found, is_live)
  keep_only(edit found, is_usable)
  found
}

fn live_places(places: [Place]) -> List<Bool> {
  proved require are_ordered(places)
  claim are_live(places, result)

  // The first live place at or after each one, so that no place has to look through its ends.
  last = places.size - 1
  var next_live = List.filled(places.size, last)
  for at in reverse 0..last {
    invariant every i in at..places.size {
      i <= next_live[i] <= last and next_live[next_live[i]] == next_live[i]
    }

    invariant every i in at..places.size {
      every j in i..next_live[i] { next_live[j] != j }
    }

    invariant every i in at..last {
      (next_live[i] == i)
        == (places[i].first_end <= last and next_live[places[i].first_end] < places[i].past_end)
    }

    place = places[at]
    is_live = place.first_end <= last and next_live[place.first_end] < place.past_end
    next_live[at] = if is_live { at } else { next_live[at + 1] }
  }

  List.filled_by(places.size, at => next_live[at] == at)
}

// Returns whether each place is live, and is the first or the end of a piece from a usable one.
fn usable_places(places: [Place], is_live: [Bool]) -> List<Bool> {
  proved require are_live(places, is_live) and move_forward(places) and is_live[0]

  // Ends only move forward, so each has to be looked at just once.
  var is_usable = List.filled_by(places.size, at => at == 0), unseen = 1
  for at, place in places {
    if not is_usable[at] { continue }
    for end in max(place.first_end, unseen)..place.past_end { is_usable[end] = is_live[end] }
    unseen = place.past_end
  }

  is_usable
}

// Drops the places that aren't kept, and counts each one's ends among those that are left.
fn keep_only(edit places: List<Place>, is_kept: [Bool]) {
  proved require are_ordered(places) and is_kept.size == places.size

  var kept_before = List.filled<Size>(places.size + 1, 0)
  for at, keep in is_kept {
    kept_before[at + 1] = kept_before[at] + if keep { 1 } else { 0 }
  }

  for at, keep in is_kept {
    if not keep { continue }
    place = places[at]
    places[kept_before[at]] = Place {
      position: place.position,
      first_end: kept_before[place.first_end],
      past_end: kept_before[place.past_end],
    }
  }

  places.truncate(kept_before[is_kept.size])
}

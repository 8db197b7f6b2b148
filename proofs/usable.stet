// The lemmas behind the claims in usable.stet.

part of usable

// Whether the live places are the last one, and those that have a live end.
spec fn are_live(places: [Place], is_live: [Bool]) -> Bool {
  are_ordered(places)
    and is_live.size == places.size
    and is_live[places.size - 1]
    and every i in 0..places.size - 1 {
      is_live[i] == any j in places[i].first_end..places[i].past_end { is_live[j] }
    }
}

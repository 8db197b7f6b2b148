// Which piece counts the limits on length and cuts make possible. It takes a few passes over the
// places and asks for no costs, so limits that can't be met are refused before any search.
//
// A place is live if the rest of the sequence can be divided from there. Going from one live place
// to another by the longest pieces takes the fewest, and by the shortest takes the most. Every
// count between those two is possible as well.

part proofs/counts

import ./rules { Place, are_ordered, move_forward }
import ./usable { are_live, live_places }

// Both are inclusive.
pub data Counts { fewest: Size, most: Size }

type Stride = shortest | longest

// Whether these indexes go from the first place to the last, with an allowed piece between each
// two.
pub spec fn is_path(places: [Place], path: [Int]) -> Bool {
  is_start_of_path(places, path) and path[path.size - 1] == places.size - 1
}

spec fn is_start_of_path(places: [Place], path: [Int]) -> Bool {
  path.size > 0
    and path[0] == 0
    and (every at in path { 0 <= at < places.size })
    and every i in 1..path.size {
      places[path[i - 1]].first_end <= path[i] < places[path[i - 1]].past_end
    }
}

pub spec fn is_possible(places: [Place], count: Int) -> Bool {
  any path: List<Int> { is_path(places, path) and path.size == count + 1 }
}

// Returns none if no count is possible.
internal fn possible(places: [Place]) -> Counts? {
  proved require are_ordered(places) and move_forward(places)
  claim every count: Int {
    is_possible(places, count) == (result is some(counts) and counts.fewest <= count <= counts.most)
  }

  is_live = live_places(places)
  prove every path: List<Int> {
    if is_path(places, path) { is_live[0] }
  } by {
    path_is_live(places, is_live, path, 0)
  }

  if not is_live[0] { return none }
  sparse = walk(places, is_live, :longest)
  dense = walk(places, is_live, :shortest)
  proof walks_give_counts(places, is_live, sparse, dense)
  Counts { fewest: sparse.size - 1, most: dense.size - 1 }
}

// Returns the path that always takes the shortest, or the longest, piece that ends at a live place.
fn walk(places: [Place], is_live: [Bool], stride: Stride) -> List<Int> {
  proved require are_ordered(places) and are_live(places, is_live) and is_live[0]
  claim is_path(places, result) and is_greedy(places, is_live, stride, result)

  var path: List<Int> = [0]
  for at in 0..places.size - 1 {
    invariant at <= path[path.size - 1] and is_live[path[path.size - 1]]

    if at < path[path.size - 1] { continue }
    place = places[at]
    ends = is_live[place.first_end..place.past_end]
    found = match stride {
      :shortest => ends.find_where(live => live)
      :longest => ends.find_last_where(live => live)
    }

    path.push(place.first_end + (found else panic("a live place has a live end")))
  }

  path
}

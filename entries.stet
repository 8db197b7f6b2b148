// The terms in which the claims speak of the table's entries. None of this is compiled.
//
// In each of them, `rests` is the layer for one piece fewer, and a start or an end is the index of
// a place.

import ./costs { Cost, Goal }
import ./known { Known, joined }
import ./layer { Layer }
import ./rules { Place }

// Whether an entry is no worse than one way to go on, which is a piece and then the rest.
pub spec fn is_at_most(entry: Cost?, goal: Goal, piece: Int, rest: Cost?) -> Bool {
  if rest is some(after) {
    entry is some(lowest) and lowest <= joined(goal, piece, after)
  }
}

// Whether an entry is the cost of going on with this piece and then the rest. It gives the piece's
// range too, which a proof doesn't otherwise know of a cost function that may panic.
pub spec fn is_exactly(entry: Cost?, goal: Goal, piece: Int, rest: Cost?) -> Bool {
  is_piece_cost(piece)
    and rest is some(after)
    and entry is some(lowest)
    and lowest == joined(goal, piece, after)
}

// Whether a cost is within what a piece and its fee, which are both Ints, can add up to.
pub spec fn is_piece_cost(cost: Int) -> Bool { -(1 << 64) <= cost <= 1 << 64 }

// Whether a cost is no further from 0 than so many pieces and their fees can add up to.
pub spec fn is_sum_of(pieces: Int, cost: Cost?) -> Bool {
  if cost is some(sum) { -pieces * (1 << 64) <= sum <= pieces * (1 << 64) }
}

// Whether a cost is far enough from a Cost's limits for a whole division to be added to it. A
// division has no more pieces than a Size counts, which is 2^56, so 2^60 is more than enough. And
// 2^60 pieces of 2^64 come to 2^124, so several such costs still add up within a Cost's 2^127.
pub spec fn has_headroom(cost: Cost) -> Bool { is_sum_of(1 << 60, cost) }

pub spec fn have_headroom(rests: Layer) -> Bool {
  every rest in rests.costs { has_headroom(rest) }
}

// Whether the limits allow a piece, and its end is in play with the rest's count.
pub spec fn can_end(places: [Place], rests: Layer, start: Int, end: Int) -> Bool {
  0 <= start < places.size
    and places[start].first_end <= end < places[start].past_end
    and end < places.size
    and rests.has(end)
}

// What the table says that a piece between two places costs, without its fee.
pub spec fn bare_cost(listed: Known, places: [Place], start: Int, end: Int) -> Int {
  claim Int.min_value() <= result <= Int.max_value()

  if 0 <= start < places.size and 0 <= end < places.size {
    listed.bare(places[start].position, places[end].position)
  } else {
    0
  }
}

// The same, with its fee.
pub spec fn piece_cost(listed: Known, places: [Place], start: Int, end: Int) -> Int {
  claim is_piece_cost(result)

  if 0 <= start < places.size and 0 <= end < places.size {
    listed.piece(places[start].position, places[end].position)
  } else {
    0
  }
}

// Whether the table lists what the cost function says of each piece that the places offer. It's
// the premise of the methods' claims about costs, and known.stet says why.
pub spec fn agrees(listed: Known, places: [Place], cost: pure fn(Int, Int) -> Int) -> Bool {
  every i, place in places {
    every j in place.first_end..min(place.past_end, places.size) {
      cost(place.position, places[j].position) == bare_cost(listed, places, i, j)
    }
  }
}

// Whether a start's entry is no worse than any way to go on from it.
pub spec fn is_lowest(
  listed: Known,
  places: [Place],
  rests: Layer,
  goal: Goal,
  start: Int,
  entry: Cost?,
) -> Bool {
  every end in 0..places.size {
    if can_end(places, rests, start, end) {
      is_at_most(entry, goal, piece_cost(listed, places, start, end), rests.get(end))
    }
  }
}

pub spec fn are_lowest(
  listed: Known,
  places: [Place],
  rests: Layer,
  goal: Goal,
  layer: Layer,
) -> Bool {
  every start in 0..places.size {
    if layer.has(start) {
      is_lowest(listed, places, rests, goal, start, layer.get(start))
    }
  }
}

// The fees for cutting. Each is added to the cost of the piece that starts at its position.
//
// The methods are given the fees beside the cost function, and not added into it. A sum of the two
// may be beyond an Int, and storing wider costs would take memory from callers who give no fees.

import ./counts { move_back }
import ./known { Known }
import ./rules { Limits, Place, Problem, Span }

// Whether a fee is at a position outside the sequence.
pub spec fn has_bad_fee(size: Int, fees: Map<Int, Int>) -> Bool {
  any position, _ in fees { position < 0 or position > size }
}

pub spec fn names_bad_fee(problem: Problem, size: Int, fees: Map<Int, Int>) -> Bool {
  problem is :out_of_range(position) and (position < 0 or position > size) and fees.has(position)
}

// Whether a call has to fail.
pub spec fn has_problem(size: Int, limits: Limits, fees: Map<Int, Int>) -> Bool {
  rules.has_bad_cut(size, limits) or has_bad_fee(size, fees) or rules.has_no_division(size, limits)
}

// Whether what a failure says is so. A mistake in the cuts comes first, then one in the fees, and
// last that there's no division.
pub spec fn is_first_problem(
  problem: Problem,
  size: Int,
  limits: Limits,
  fees: Map<Int, Int>,
) -> Bool {
  if rules.has_bad_cut(size, limits) {
    problem is not :no_division and rules.is_true(problem, size, limits)
  } else if has_bad_fee(size, fees) {
    names_bad_fee(problem, size, fees)
  } else {
    rules.is_true(problem, size, limits)
  }
}

// Fails if a fee is outside the sequence. It's called before the limits are looked at.
pub fn check_fees(size: Size, limits: Limits, fees: Map<Int, Int>) fails Problem {
  claim fails == has_bad_fee(size, fees)
  claim if fails problem { is_first_problem(problem, size, limits, fees) }

  for position, _ in fees {
    if position < 0 or position > size {
      _ = rules.places(size, limits)  // A mistake in the cuts is reported first.
      fail :out_of_range(position)
    }
  }
}

// Returns the fee of a piece that starts at this position. The first piece follows no cut.
pub fn fee_from(fees: Map<Int, Int>, start: Int) -> Int {
  if start > 0 { fees.get(start) else 0 } else { 0 }
}

// The fee of a piece that starts at each place. If no division pays one, the list is empty.
pub data Fees { by_place: List<Int> }

// It leaves out the fees at places that aren't in play with any count. No division pays those, but
// they would select the methods for fees, whose answers differ if a declaration is false.
pub fn Fees.of(places: [Place], spans: [Span], fees: Map<Int, Int>) -> Fees {
  claim every listed: Known {
    if identical(listed.fees, fees) and move_back(spans) {
      every span in spans { result.are_listed(listed, places, span) }
    }
  }

  claim every i in 0..places.size - 1 {
    result.at(i) == if is_skipped(spans, i) { 0 } else { fee_from(fees, places[i].position) }
  }

  claim result.is_empty() or result.by_place.any(fee => fee != 0)

  if fees.is_empty() { return Fees { by_place: [] } }
  var by_place = places[..places.size - 1].map(start => fee_from(fees, start.position))
  spec given = by_place
  for count in 1..spans.size {
    invariant by_place.size == given.size and every i, fee in by_place {
      fee == if is_skipped(spans.first_items(count), i) { 0 } else { given[i] }
    }

    for skipped in spans[count].past..spans[count - 1].first { by_place[skipped] = 0 }
  }

  Fees { by_place: if by_place.all(fee => fee == 0) { [] } else { by_place } }
}

// Whether a place lies between those that are in play with one count and those with the next.
spec fn is_skipped(spans: [Span], place: Int) -> Bool {
  any k in 1..spans.size { spans[k].past <= place < spans[k - 1].first }
}

pub fn Fees.is_empty(self) -> Bool { @by_place.is_empty() }

pub fn Fees.at(self, place: Int) -> Int { @by_place.get(place) else 0 }

// Whether these are the caller's fees, at each of the starts where a piece can begin.
pub spec fn Fees.are_listed(self, listed: Known, places: [Place], starts: Span) -> Bool {
  every i in 0..places.size - 1 {
    if starts.has(i) { @at(i) == listed.fee(places[i].position) }
  }
}

// The starts of a sweep, which goes through every place.
pub const anywhere = Span { first: 0, past: Int.max_value() }

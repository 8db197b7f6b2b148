// One row of the table.

import ./costs { Cost }
import ./rules { Span }

// For one piece count, the lowest cost from each place on. It has only the places that are in play
// with that count, which are consecutive, so costs[0] is for the place whose index is `first`.
pub data Layer { first: Size, costs: List<Cost> }

pub fn Layer.filled(span: Span, cost: Cost) -> Layer {
  Layer { first: span.first, costs: List.filled(span.past - span.first, cost) }
}

pub fn Layer.span(self) -> Span { Span { first: @first, past: @first + @costs.size } }

pub fn Layer.at(self, place: Int) -> Cost { @costs[place - @first] }

pub fn Layer.set(edit self, place: Int, cost: Cost) { @costs[place - @first] = cost }

// Returns the cost of the whole sequence, if it can be divided into this layer's count.
pub fn Layer.whole(self) -> Cost? {
  claim result == @get(0)

  if @first == 0 and @costs.size > 0 { @costs[0] } else { none }
}

pub spec fn Layer.has(self, place: Int) -> Bool { @first <= place < @first + @costs.size }

pub spec fn Layer.get(self, place: Int) -> Cost? {
  if @has(place) { @costs[place - @first] } else { none }
}

// Whether it has an entry for just these places.
pub spec fn Layer.fits(self, span: Span) -> Bool {
  @first == span.first and @first + @costs.size == span.past
}

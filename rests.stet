// Where the queue in growing_queue.stet finds the rest that follows each end. This is all that
// differs between the table's queue and the sweep's.

import ./choice { Choice }
import ./costs { Cost }
import ./layer { Layer }

// The best way to go on from an end.
pub data Rest { cost: Cost, count: Int }

pub fn Rest.beats(self, other: Rest) -> Bool {
  @cost < other.cost or (@cost == other.cost and @count < other.count)
}

// The index of a place, and whatever the queue keeps of its rest, to save looking that up.
pub data End<Kept> { index: Int, kept: Kept }

internal trait Rests {
  type Kept: Plain

  // Whether some rests have more pieces than others.
  const differ_in_count: Bool

  // A place's rest, if it has one.
  spec rest_from(self, index: Int) -> Rest?

  // Whether an end's place has a rest, and what's kept of that is right.
  spec is_real(self, end: End<Self.Kept>) -> Bool

  end_at(self, index: Int) -> End<Self.Kept>
  rest(self, end: End<Self.Kept>) -> Rest
}

// A sweep's rests are its choices so far. The queue may hold every place, so it keeps only indexes.
pub data Chosen { choices: [Choice] }

pub Chosen is Rests {
  Kept = ()
  differ_in_count = true

  spec fn rest_from(self, index: Int) -> Rest? {
    @choices.get(index).map(choice => Rest { cost: choice.cost, count: choice.count })
  }

  spec fn is_real(self, end: End<()>) -> Bool { 0 <= end.index < @choices.size }

  fn end_at(self, index: Int) -> End<()> { End { index, kept: () } }

  fn rest(self, end: End<()>) -> Rest {
    Rest { cost: @choices[end.index].cost, count: @choices[end.index].count }
  }
}

// The table's rests are a layer, so they all have as many pieces, and the queue needn't count them.
pub Layer is Rests {
  Kept = ()
  differ_in_count = false

  spec fn rest_from(self, index: Int) -> Rest? { @get(index).map(cost => Rest { cost, count: 0 }) }
  spec fn is_real(self, end: End<()>) -> Bool { @has(end.index) }

  fn end_at(self, index: Int) -> End<()> { End { index, kept: () } }
  fn rest(self, end: End<()>) -> Rest { Rest { cost: @at(end.index), count: 0 } }
}

// With no fees, a worst cost is some piece's, and fits in an Int. The queue then keeps it beside
// the index, which makes the table up to a tenth faster.
pub data IntLayer { layer: read Layer }

pub IntLayer is Rests {
  Kept = Int
  differ_in_count = false

  spec fn rest_from(self, index: Int) -> Rest? {
    cost = try @layer.get(index)
    if Int.min_value() <= cost <= Int.max_value() { Rest { cost, count: 0 } } else { none }
  }

  spec fn is_real(self, end: End<Int>) -> Bool { @layer.get(end.index) == Cost(end.kept) }

  fn end_at(self, index: Int) -> End<Int> { End { index, kept: Int(@layer.at(index)) } }
  fn rest(self, end: End<Int>) -> Rest { Rest { cost: end.kept, count: 0 } }
}

// The limits on a division, and where they let each piece start and end.

// Every limit is inclusive, and a length is a number of items. A piece is never empty, however low
// min_length is.
pub data Limits {
  min_pieces: Int = 0,
  max_pieces: Int = Int.max_value(),
  min_length: Int = 1,
  max_length: Int = Int.max_value(),

  // Positions, in any order. The sequence's two ends aren't cuts, so they're ignored here, which
  // lets a caller list where every chapter starts without leaving out the first.
  required: List<Int> = [],
  forbidden: List<Int> = [],
}

pub type Problem = out_of_range(Int) | required_and_forbidden(Int) | no_division

pub Problem is Shown {
  fn text(self) -> Text {
    match self {
      :out_of_range(position) => "position {position} is outside the sequence"
      :required_and_forbidden(position) => "a cut at {position} is both required and forbidden"
      :no_division => "no division meets all the limits"
    }
  }
}

// A position where a piece may start or end. A piece that starts here may end at the places whose
// indexes are in first_end..past_end. Neither index ever falls from one place to the next.
pub data Place { position: Size, first_end: Size, past_end: Size }

// Returns the places in order, from 0 to the sequence's size. A forbidden cut has no place, so it
// costs the search no time or memory.
pub fn places(size: Size, limits: Limits) -> List<Place> fails Problem {
  is_required = marks(size, limits.required)
  is_forbidden = marks(size, limits.forbidden)
  var positions = List<Size>(), stops = List<Size>()
  for position in 0..=size {
    if is_required[position] and is_forbidden[position] { fail :required_and_forbidden(position) }
    if not is_forbidden[position] { positions.push(position) }
    if is_required[position] { stops.push(position) }
  }

  positions.map(start => {
    // A piece can't run past the next required cut.
    stop = stops.get(stops.partition_point(position => position <= start)) else size
    longest = min(limits.max_length, stop - start)
    first_end = positions.partition_point(end => end - start < shortest(limits))
    past_end = positions.partition_point(end => end - start <= longest)
    Place { position: start, first_end, past_end: max(first_end, past_end) }
  })
}

// Returns whether each position from 0 to the sequence's size is one of the cuts.
fn marks(size: Size, cuts: [Int]) -> List<Bool> fails Problem {
  var is_marked = List.filled(size + 1, false)
  for cut in cuts {
    if cut < 0 or cut > size { fail :out_of_range(cut) }
    if 0 < cut < size { is_marked[cut] = true }
  }

  is_marked
}

// Returns a piece count that no division goes over, so that the search needn't try more.
pub fn most_pieces(size: Size, limits: Limits) -> Int {
  min(limits.max_pieces, size / shortest(limits))
}

fn shortest(limits: Limits) -> Int { max(limits.min_length, 1) }

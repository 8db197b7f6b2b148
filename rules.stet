// The limits on a division, and where they let each piece start and end.

// Every limit is inclusive, and a length is a number of items. A piece is never empty, however low
// min_length is.
pub data Limits {
  min_pieces: Int = 0,
  max_pieces: Int = Int.max_value(),
  min_length: Int = 1,
  max_length: Int = Int.max_value(),
}

pub type Problem = no_division

pub Problem is Shown {
  fn text(self) -> Text {
    match self {
      :no_division => "no division meets all the limits"
    }
  }
}

// A position where a piece may start or end. A piece that starts here may end at the places whose
// indexes are in first_end..past_end. Neither index ever falls from one place to the next.
pub data Place { position: Size, first_end: Size, past_end: Size }

// Returns the places in order, from 0 to the sequence's size.
pub fn places(size: Size, limits: Limits) -> List<Place> {
  positions = List.filled_by(size + 1, position => position)
  positions.map(start => {
    first_end = positions.partition_point(end => end - start < shortest(limits))
    past_end = positions.partition_point(end => end - start <= limits.max_length)
    Place { position: start, first_end, past_end: max(first_end, past_end) }
  })
}

// Returns a piece count that no division goes over, so that the search needn't try more.
pub fn most_pieces(size: Size, limits: Limits) -> Int {
  min(limits.max_pieces, size / shortest(limits))
}

fn shortest(limits: Limits) -> Int { max(limits.min_length, 1) }

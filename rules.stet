// The limits on a division, and where they let each piece start and end.

// Every limit is inclusive, and a length is a number of items. A piece is never empty, however low
// min_length is.
pub data Limits {
  min_pieces: Int = 0,
  max_pieces: Int = Int.max_value(),
  min_length: Int = 1,
  max_length: Int = Int.max_value(),

  // Positions, in any order. The sequence's two ends aren't cuts, so they're ignored here, which
  // lets a caller list where every chapter starts without leaving out the first.
  required: List<Int> = [],
  forbidden: List<Int> = [],
}

pub type Problem = out_of_range(Int) | required_and_forbidden(Int) | no_division

pub Problem is Shown {
  fn text(self) -> Text {
    match self {
      :out_of_range(position) => "position {position} is outside the sequence"
      :required_and_forbidden(position) => "a cut at {position} is both required and forbidden"
      :no_division => "no division meets all the limits"
    }
  }
}

// Whether the limits allow items[start..end] as a piece, given that one may begin at `start`.
pub spec fn is_piece(size: Int, limits: Limits, start: Int, end: Int) -> Bool {
  0 <= start < end <= size
    and limits.min_length <= end - start <= limits.max_length
    and (every cut in limits.required { cut <= start or end <= cut })
    and (end == size or not limits.forbidden.has(end))
}

// Whether the limits allow items[start..end] as a piece, and a piece to begin at `start`.
pub spec fn is_allowed(size: Int, limits: Limits, start: Int, end: Int) -> Bool {
  is_piece(size, limits, start, end) and (start == 0 or not limits.forbidden.has(start))
}

// Whether a division keeps all the limits. Its bounds are 0 and then the end of each piece.
pub spec fn is_division(size: Int, limits: Limits, bounds: [Int]) -> Bool {
  bounds.size > 0
    and bounds[0] == 0
    and bounds[bounds.size - 1] == size
    and limits.min_pieces <= bounds.size - 1 <= limits.max_pieces
    and every i in 1..bounds.size { is_piece(size, limits, bounds[i - 1], bounds[i]) }
}

// Whether some division within all the limits has a bound here, with this many pieces still to
// come.
pub spec fn is_in_play(size: Int, limits: Limits, position: Int, count: Int) -> Bool {
  any bounds: List<Int> {
    is_division(size, limits, bounds)
      and 0 <= count < bounds.size
      and bounds[bounds.size - 1 - count] == position
  }
}

pub spec fn has_no_division(size: Int, limits: Limits) -> Bool {
  every bounds: List<Int> { not is_division(size, limits, bounds) }
}

// Whether a listed cut is outside the sequence, or is both required and forbidden.
pub spec fn has_bad_cut(size: Int, limits: Limits) -> Bool {
  (any cut in limits.required { cut < 0 or cut > size })
    or (any cut in limits.forbidden { cut < 0 or cut > size })
    or any cut in limits.required { 0 < cut < size and limits.forbidden.has(cut) }
}

// Whether what a failure says is so.
pub spec fn is_true(problem: Problem, size: Int, limits: Limits) -> Bool {
  match problem {
    :out_of_range(cut) =>
      (cut < 0 or cut > size) and (limits.required.has(cut) or limits.forbidden.has(cut))
    :required_and_forbidden(cut) =>
      0 < cut < size and limits.required.has(cut) and limits.forbidden.has(cut)
    :no_division => has_no_division(size, limits)
  }
}

// A position where a piece may start or end. A piece that starts here may end at the places whose
// indexes are in first_end..past_end. Neither index ever falls from one place to the next.
pub data Place { position: Size, first_end: Size, past_end: Size }

pub fn Place.ends(self) -> Span { Span { first: @first_end, past: @past_end } }

// The indexes in first..past, usually of places.
pub data Span { first: Int, past: Int }

pub spec fn Span.has(self, index: Int) -> Bool { @first <= index < @past }

pub fn Span.overlap(self, other: Span) -> Span {
  Span { first: max(@first, other.first), past: min(@past, other.past) }
}

pub spec fn is_span(places: [Place], span: Span) -> Bool {
  0 <= span.first < span.past <= places.size
}

// Whether a piece from each of the starts can end at one of the ends.
pub spec fn lead_to(places: [Place], starts: Span, ends: Span) -> Bool {
  every i, place in places {
    if starts.has(i) {
      max(place.first_end, ends.first) < min(place.past_end, ends.past)
    }
  }
}

pub spec fn are_ordered(places: [Place]) -> Bool {
  places.size > 0
    and (every i, place in places { i < place.first_end <= place.past_end <= places.size })
    and every j in 0..places.size {
      every i in 0..j { places[i].position < places[j].position }
    }
}

// Whether the ends that a piece may have never move back as its start moves on. So the places that
// lead to a span, or that it leads to, are consecutive, and an end that's too far for one start is
// too far for every earlier one.
pub spec fn move_forward(places: [Place]) -> Bool {
  opaque

  every j in 0..places.size {
    every i in 0..j {
      places[i].first_end <= places[j].first_end and places[i].past_end <= places[j].past_end
    }
  }
}

// Whether the places offer exactly those pieces between them that the limits allow.
pub spec fn are_places_of(places: [Place], size: Int, limits: Limits) -> Bool {
  are_ordered(places)
    and places[0].position == 0
    and places[places.size - 1].position == size
    and every start in places {
      every j, end in places {
        (start.first_end <= j < start.past_end)
          == is_piece(size, limits, start.position, end.position)
      }
    }
}

pub spec fn index_of(places: [Place], position: Int) -> Int {
  places.find_where(place => place.position == position) else 0
}

pub spec fn has_position(places: [Place], position: Int) -> Bool {
  0 <= index_of(places, position) < places.size
    and places[index_of(places, position)].position == position
}

// Whether there's a place wherever a cut isn't forbidden.
pub spec fn have_every_position(places: [Place], size: Int, limits: Limits) -> Bool {
  every position in 0..=size {
    limits.forbidden.has(position) or any place in places { place.position == position }
  }
}

// Whether no place is at a forbidden cut.
pub spec fn are_open(places: [Place], size: Int, limits: Limits) -> Bool {
  every place in places {
    not (0 < place.position < size and limits.forbidden.has(place.position))
  }
}

// Returns the places in order, from 0 to the sequence's size. A forbidden cut has no place, so it
// costs the search no time or memory.
pub fn places(size: Size, limits: Limits) -> List<Place> fails Problem {
  claim fails == has_bad_cut(size, limits)
  claim if fails problem {
    problem is not :no_division and is_true(problem, size, limits)
  }

  claim if succeeds { are_places_of(result, size, limits) }
  claim if succeeds { have_every_position(result, size, limits) }
  claim if succeeds { move_forward(result) and are_open(result, size, limits) }

  is_required = marks(size, limits.required)
  is_forbidden = marks(size, limits.forbidden)
  for at in 0..size {
    if is_required[at] and is_forbidden[at] { fail :required_and_forbidden(at) }
  }

  positions = positions_where(is_forbidden, false)
  required = positions_where(is_required, true)
  prove every cut in limits.required { cut == 0 or cut == size or required.has(cut) }
  var found = List<Place>()
  for i, start in positions {
    invariant found.size == i
    invariant every k in 0..i {
      every j, end in positions {
        (found[k].first_end <= j < found[k].past_end) == is_piece(size, limits, positions[k], end)
      }
    }

    // A piece can't run past the next required cut.
    furthest = next_required(required, start, size)
    place = place_at(positions, i, shortest(limits), min(limits.max_length, furthest - start))

    found.push(place)
  }

  proof ends_move_forward(found, positions, size, limits)
  found
}

proof fn ends_move_forward(places: [Place], positions: [Size], size: Int, limits: Limits) {
  require are_places_of(places, size, limits) and positions.size == places.size
  require every i, place in places { place.position == positions[i] }
  require every i, place in places {
    every j, end in positions {
      (j < place.first_end) == (end - positions[i] < shortest(limits))
    }
  }

  claim move_forward(places)

  prove every j in 0..places.size {
    every i in 0..j {
      places[i].first_end <= places[j].first_end and places[i].past_end <= places[j].past_end
    }
  } by {
    spec first = places[i].first_end - 1
    spec last = places[i].past_end - 1
    prove positions[first] - positions[j] < shortest(limits)
    if last >= places[j].first_end {
      prove is_piece(size, limits, places[i].position, places[last].position)
    }
  }
}

// Returns the place at positions[at], from which a piece may have any length in shortest..=longest.
fn place_at(positions: [Size], at: Size, shortest: Int, longest: Int) -> Place {
  proved require is_rising(positions) and at < positions.size and shortest > 0
  claim result.position == positions[at]
  claim at < result.first_end <= result.past_end <= positions.size
  claim every j, end in positions { (j < result.first_end) == (end - positions[at] < shortest) }
  claim every j, end in positions {
    (result.first_end <= j < result.past_end) == (shortest <= end - positions[at] <= longest)
  }

  start = positions[at]
  first_end = positions.partition_point(end => end - start < shortest)
  past_end = positions.partition_point(end => end - start <= longest)
  Place { position: start, first_end, past_end: max(first_end, past_end) }
}

// Returns the first required cut after a position, or else the sequence's end.
fn next_required(required: [Size], start: Size, size: Size) -> Size {
  proved require is_rising(required)
  claim every cut in required { cut <= start or result <= cut }
  claim result == size or (start < result and required.has(result))
  claim if required.all(cut => cut <= size) { result <= size }

  required.get(required.partition_point(cut => cut <= start)) else size
}

fn positions_where(is_marked: [Bool], wanted: Bool) -> List<Size> {
  claim is_rising(result)
  claim every at in result { at < is_marked.size and is_marked[at] == wanted }
  claim every at, mark in is_marked {
    if mark == wanted { result.has(at) }
  }

  var positions = List<Size>()
  for at, mark in is_marked {
    if mark == wanted { positions.push(at) }
  }

  positions
}

spec fn is_rising(positions: [Size]) -> Bool {
  every j in 0..positions.size {
    every i in 0..j { positions[i] < positions[j] }
  }
}

// Returns whether each position from 0 to the sequence's size is one of the cuts.
fn marks(size: Size, cuts: [Int]) -> List<Bool> fails Problem {
  claim fails == any cut in cuts { cut < 0 or cut > size }
  claim if fails problem {
    problem is :out_of_range(cut) and (cut < 0 or cut > size) and cuts.has(cut)
  }

  claim if succeeds {
    result.size == size + 1
      and every at in 0..=size { result[at] == (0 < at < size and cuts.has(at)) }
  }

  var is_marked = List.filled(size + 1, false)
  for cut in cuts {
    if cut < 0 or cut > size { fail :out_of_range(cut) }
    if 0 < cut < size { is_marked[cut] = true }
  }

  is_marked
}

fn shortest(limits: Limits) -> Int { max(limits.min_length, 1) }

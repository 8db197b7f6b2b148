import ./rules { Limits }

// Returns the positions in play with each count.
fn positions(size: Size, limits: Limits) -> List<List<Int>>? {
  places = usable.places(size, limits)
  spans = try in_play(places, limits.min_pieces, limits.max_pieces)
  spans.map(span => places[span.first..span.past].map(place => Int(place.position)))
}

test "with no limits, a position is in play with every count that its tail has room for" {
  expect positions(3, Limits {}) == [[3], [0, 1, 2], [0, 1], [0]]
}

test "a limit on count rules out the positions that are reached too soon or too late" {
  expect positions(5, Limits { max_pieces: 3, max_length: 2 }) == [[5], [3, 4], [1, 2], [0]]
  expect positions(4, Limits { min_pieces: 3 }) == [[4], [2, 3], [1, 2], [0, 1], [0]]
}

test "nothing is in play if the limits on count can't be met" {
  limits = each(Limits { min_pieces: 6 }, Limits { max_pieces: 2, max_length: 2 })
  expect positions(5, limits) is none
}

test "a place's ends in play are those in play with one fewer than some count of its own" {
  places = usable.places(6, Limits {})
  spans = in_play(places, 4, 5) else panic("no division")
  expect at(spans, 1) == Span { first: 3, past: 5 }
  expect ends_in_play(spans, places[1], at(spans, 1)) == Span { first: 2, past: 5 }
}

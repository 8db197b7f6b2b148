import random
import ./rules { Limits }
import ./usable

// Returns where a piece from each place may end, or none if a place is out of play.
fn ends(size: Size, limits: Limits) -> List<List<Int>>? {
  var places = usable.places(size, limits)
  spans = counts.in_play(places, limits.min_pieces, limits.max_pieces) else panic("no division")
  if skips_a_place(spans) { return none }
  keep_ends_in_play(edit places, spans)
  places.map(place => places[place.first_end..place.past_end].map(end => Int(end.position)))
}

test "a limit on count rules out the pieces that are too short or too long for it" {
  expect ends(3, Limits {}) == [[1, 2, 3], [2, 3], [3], []]
  expect ends(3, Limits { max_pieces: 2 }) == [[1, 2, 3], [3], [3], []]
  expect ends(4, Limits { min_pieces: 3 }) == [[1, 2], [2, 3], [3, 4], [4], []]
}

test "the fewest or the most pieces that are possible may rule out a place altogether" {
  expect ends(4, Limits { max_pieces: 2, max_length: 2 }) is none
  expect ends(6, Limits { min_pieces: 3, min_length: 2 }) is none
}

test "in at most four pieces, the first place is in play with four counts, and none with more" {
  spans = counts.in_play(usable.places(20, Limits {}), 0, 4) else panic("no division")
  expect has_few_counts(spans, 4) and not has_few_counts(spans, 3)
}

// alone.stet relies on this when it hands such a job to the table.
test "if a place is out of play, no other is in play with two counts" {
  var rng = random.new(1), telling = 0
  for round in 0..3000 {
    size = 1 + round % 60
    shortest = 1 + rng.below(4)
    limits = Limits {
      min_length: shortest,
      max_length: shortest + rng.below(6),
      required: List.filled_by(rng.below(3), _ => rng.below(size)),
      forbidden: List.filled_by(rng.below(size / 3 + 1), _ => rng.below(size)),
    }

    places = usable.places(size, limits) catch :no_division | :required_and_forbidden(_) {
      continue
    }

    for count in 1..=size {
      for (fewest, most) in [(0, count), (count, count), (count, size)] {
        spans = counts.in_play(places, fewest, most) else continue
        if not skips_a_place(spans) { continue }
        telling += 1
        expect has_few_counts(spans, 1)
      }
    }
  }

  expect telling > 1000  // Otherwise this would mostly skip.
}

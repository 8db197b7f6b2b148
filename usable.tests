fn positions(size: Size, limits: Limits) -> List<Int> {
  places(size, limits).map(place => Int(place.position))
}

test "a place is dropped if the part before it or the part after it can't be divided" {
  expect positions(9, Limits { min_length: 3, max_length: 3 }) == [0, 3, 6, 9]
  expect positions(7, Limits { min_length: 2, max_length: 3 }) == [0, 2, 3, 4, 5, 7]
  expect positions(7, Limits { min_length: 2, max_length: 3, forbidden: [5] }) == [0, 2, 4, 7]
  expect positions(7, Limits { min_length: 2, required: [3] }) == [0, 3, 5, 7]
}

test "a place's ends are counted among the places that are left" {
  left = places(7, Limits { min_length: 2, required: [3] })
  expect left.map(place => (place.first_end, place.past_end)) == [(1, 2), (2, 4), (3, 4), (4, 4)]
}

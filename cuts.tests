fn spread(piece: [Int]) -> Int { (piece.max() else 0) - (piece.min() else 0) }

test "a log is cut where its level changes" {
  readings = [5, 6, 5, 20, 21, 9, 9]
  division = divide(readings, piece => spread(piece) + 3)
  expect division.pieces == [readings[..3], readings[3..5], readings[5..]]
  expect division.cuts == [3, 5] and division.cost == 11
  expect division.best_costs.keys() == [1, 2, 3, 4, 5, 6, 7]
  expect division.best_costs.values() == [19, 19, 11, 13, 16, 18, 21]
}

test "an empty sequence has no pieces, and costs nothing" {
  nothing = List<Int>()
  division = divide(nothing, _ => 7, goal: each(Goal.all))
  expect division.pieces.is_empty() and division.cuts.is_empty() and division.cost == 0
  expect division.best_costs.keys() == [0]
}

test "a tie goes to fewer pieces, even if more pieces would cut earlier" {
  expect divide([1, 1, 1, 1], piece => if piece.size > 2 { 9 } else { piece.size }).cuts == [2]
}

test "a tie between as many pieces goes to the earlier cuts" {
  expect divide([1, 1, 1, 1, 1], piece => if piece.size > 2 { 9 } else { 1 }).cuts == [1, 3]
}

test "a total may be beyond an Int" {
  shape = each(Shape.all)
  expect divide([1, 2, 3], _ => Int.min_value(), shape: shape).cost == i128(Int.min_value()) * 3
  dearest = divide([1, 2, 3], _ => Int.max_value(), shape: shape)
  expect dearest.best_costs.get(3) == i128(Int.max_value()) * 3
}

test "only the counts within the limits are tried and listed" {
  division = divide([5, 6, 5, 20, 21, 9, 9], spread, Limits { min_pieces: 2, max_pieces: 3 })
  expect division.cuts == [3, 5]
  expect division.best_costs == Map.of_pairs([(2, Cost(13)), (3, Cost(2))])
}

test "lengths are kept within their limits" {
  readings = [5, 6, 5, 20, 21, 9, 9]
  expect divide(readings, spread, Limits { min_length: 3 }).cuts == [3]
  expect divide(readings, _ => 1, Limits { max_length: 3 }).cuts == [1, 4]
}

test "limits that can't be met are refused" {
  limits = each(
    Limits { min_pieces: 6 },
    Limits { max_pieces: 0 },
    Limits { min_pieces: 3, max_pieces: 2 },
    Limits { min_length: 2, max_length: 2 },
    Limits { max_pieces: 2, max_length: 2 },
    Limits { min_pieces: Int.max_value() },
    Limits { max_pieces: Int.min_value() },
    Limits { min_length: Int.max_value() },
    Limits { max_length: Int.min_value() },
  )

  expect divide([1, 2, 3, 4, 5], spread, limits) fails :no_division
}

test "an empty sequence can't have a piece" {
  expect divide(List<Int>(), spread, Limits { min_pieces: 1 }) fails :no_division
}

test "a required cut is made and a forbidden one isn't, whatever they cost" {
  limits = Limits { max_pieces: 3, required: [1], forbidden: [5] }
  expect divide([5, 6, 5, 20, 21, 9, 9], spread, limits).cuts == [1, 3]
}

test "cuts may be listed in any order and twice, and the sequence's ends are ignored" {
  limits = Limits { required: [4, 3, 0, 1, 3], forbidden: [0, 2, 4, 2] }
  expect divide([1, 1, 1, 1], spread, limits).cuts == [1, 3]
}

test "a position outside the sequence is refused" {
  position = each(-1, 4, Int.min_value(), Int.max_value())
  limits = each(Limits { required: [position] }, Limits { forbidden: [position] })
  expect divide([1, 2, 3], spread, limits) fails :out_of_range(named) and named == position
}

test "a cut can't be both required and forbidden" {
  limits = Limits { required: [1, 2], forbidden: [2] }
  expect divide([1, 2, 3], spread, limits) fails :required_and_forbidden(2)
}

test "required cuts that are too close together are refused" {
  limits = Limits { min_length: 2, required: [2, 3] }
  expect divide([1, 2, 3, 4, 5, 6], spread, limits) fails :no_division
}

test "each problem has a message" {
  expect "{Problem.out_of_range(9)}" == "position 9 is outside the sequence"
  expect "{Problem.required_and_forbidden(2)}" == "a cut at 2 is both required and forbidden"
  expect "{Problem.no_division}" == "no division meets all the limits"
}

test "the lowest worst cost evens out the pieces" {
  division = divide([7, 2, 5, 10, 8], piece => piece.sum(), Limits { max_pieces: 3 }, :worst)
  expect division.cuts == [3, 4] and division.cost == 14
  expect division.best_costs.values() == [32, 18, 14]
}

test "under the worst cost, a tail that has room to spare is cut early and not evenly" {
  limits = Limits { min_pieces: 3 }
  expect divide([9, 1, 1, 1, 1], piece => piece.sum(), limits, :worst).cuts == [1, 2]
}

test "the worst cost may be negative" {
  cost = each(-5, Int.min_value())
  expect divide([1, 2], _ => cost, goal: :worst).cost == cost
}

test "convex costs divide a sequence that's far too long for the general method" {
  items = List.filled(100_000, 0)
  square = divide(items, piece => piece.size * piece.size, Limits { max_pieces: 4 }, shape: :convex)
  expect square.cuts == [25_000, 50_000, 75_000]
}

test "growing costs divide a sequence that's far too long for the general method" {
  items = List.filled(100_001, 0)
  even = divide(items, piece => piece.size, Limits { max_pieces: 4 }, :worst, :growing)
  expect even.cuts == [24_998, 49_999, 75_000] and even.cost == 25_001
}

test "limits on count, length and cuts narrow the choice together" {
  items = [4, 9, 2, 7, 7, 1, 8, 3, 5, 6, 2, 6]
  limits = Limits { max_pieces: 5, min_length: 2, max_length: 4, forbidden: [4, 8] }
  (goal, best) = each((Goal.total, [Cost(902), 762]), (Goal.worst, [Cost(256), 225]))
  shape = each(Shape.all)
  division = divide(items, piece => piece.sum().pow(2), limits, goal, shape)
  expect division.cuts == [3, 5, 7, 9] and division.cost == best[1]
  expect division.best_costs.keys() == [4, 5] and division.best_costs.values() == best
  expect divide_by_position(items, (a, b) => items[a..b].sum().pow(2), limits, goal, shape)
    == division
}

// Examples of asking for the division alone. The long ones are in test/long/alone.stet.

import cuts { Cost, Goal, Limits, Shape }
import ./calls { Call }

fn spread(piece: [Int]) -> Int { (piece.max() else 0) - (piece.min() else 0) }

test "a charge for each period decides how many there are, within the limits" {
  readings = [20, 22, 19, 21, 48, 52, 50, 49, 51, 30, 29, 31]
  cases: List<(Limits, List<Int>, Cost)> = [
    (Limits {}, [4, 9], 39),
    (Limits { max_pieces: 2 }, [], 43),
    (Limits { min_pieces: 4 }, [4, 5, 9], 48),
    (Limits { required: [6], forbidden: [9] }, [4, 6], 59),
  ]

  for (limits, positions, cost) in cases {
    expect Call { items: readings, limits }.alone(piece => spread(piece) + 10) == (positions, cost)
  }
}

test "ties go to fewer pieces and then earlier cuts, under both goals" {
  shape = each(Shape.all)
  cases: List<(Goal, Limits, List<Int>, Cost)> = [
    (:worst, Limits {}, [1, 4], 9),
    (:worst, Limits { min_pieces: 4 }, [1, 2, 4], 9),
    (:worst, Limits { max_pieces: 2 }, [3], 12),
    (:total, Limits {}, [], 24),
    (:total, Limits { min_pieces: 4 }, [1, 2, 3], 24),
  ]

  for (goal, limits, positions, cost) in cases {
    call = Call { items: [9, 1, 2, 3, 4, 5], limits, goal, shape }
    expect call.alone(piece => piece.sum()) == (positions, cost)
  }
}

test "the total of a division alone may be beyond an Int" {
  limits = Limits { min_length: 1, max_length: 1 }
  call = Call { items: [1, 2, 3], limits, shape: each(Shape.all) }
  (positions, cost) = call.alone(_ => Int.max_value())
  expect positions == [1, 2] and "{cost}" == "27670116110564327421"
}

test "an empty sequence alone has no pieces, and costs nothing" {
  nothing = List<Int>()
  division = cuts.best_division(nothing, _ => 7, goal: each(Goal.all), shape: each(Shape.all))
  expect division.pieces.is_empty() and division.cuts.is_empty() and division.cost == 0
  expect cuts.best_division(nothing, _ => 7, Limits { min_pieces: 1 }) fails :no_division
}

test "the division alone refuses a position outside the sequence" {
  limits = each(Limits { required: [4] }, Limits { forbidden: [4] })
  expect cuts.best_division([1, 2, 3], _ => panic("asked"), limits) fails :out_of_range(4)
}

test "convex costs give the division alone of a sequence that's too long for the general method" {
  items = List.filled(100_000, 0)
  division = cuts.best_division(items, piece => (piece.size - 128).pow(2), shape: :convex)
  expect division.pieces.map(piece => piece.size) == List.filled(749, 128) + List.filled(32, 129)
  expect division.cost == 32
}

test "growing costs give the division alone of a sequence that's too long for the general method" {
  items = List.filled(100_000, 0)
  division = cuts.best_division(items, piece => max(piece.size, 300), goal: :worst, shape: :growing)
  expect division.cuts == List.filled_by(333, i => 100 + 300 * i) and division.cost == 300
}

test "of several mistakes in the lists, the division alone names the one that the full call does" {
  required = each(List<Int>(), [2, 1], [1, 7, -1])
  limits = Limits { required, forbidden: each([1, 2], [9, 2, -3]), max_pieces: 0 }
  expect cuts.divide([1, 2, 3], _ => 0, limits) fails full
    and cuts.best_division([1, 2, 3], _ => panic("asked"), limits) fails alone
    and alone == full
}

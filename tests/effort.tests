// Checks that a call spends no time or memory on a search that its limits rule out.

import cuts { Goal, Limits, Shape }
import tasks

// A table for every count would take gigabytes here.
test "limits that can't be met are refused in little memory, however long the sequence is" {
  limits = each(
    Limits { min_length: 10, max_length: 5 },
    Limits { max_length: 0 },
    Limits { min_length: 3, max_length: 3 },
    Limits { max_pieces: 9999, max_length: 10 },
    Limits { min_pieces: 50_000, min_length: 2, required: [501] },
    Limits { min_length: 2, required: [500, 501] },
    Limits { max_length: 3, forbidden: [500, 501, 502] },
  )

  (goal, shape) = (each(Goal.all), each(Shape.all))
  items = List.filled(100_000, 0)
  tasks.isolated(limits: tasks.Limits { memory: 64 << 20 }, () => {
    expect cuts.divide(items, piece => piece.size, limits, goal, shape) fails :no_division
  })
}

// The lemmas behind the claims in sweep.stet.

part of sweep

// Whether a choice costs what it says, and is as good as going on by any end before `past`.
spec fn is_best_so_far(
  listed: Known,
  places: [Place],
  choices: [Choice],
  goal: Goal,
  start: Int,
  past: Int,
  best: Choice,
) -> Bool {
  0 <= start < places.size
    and best.cost == offered(listed, places, choices, goal, start, best.next)
    and every end in places[start].first_end..past {
      is_no_worse(choices, :total, 0, best, end, offered(listed, places, choices, goal, start, end))
    }
}

// Whether each choice leads to one of its place's ends, whose choice has one piece fewer.
spec fn lead_on(places: [Place], choices: [Choice]) -> Bool {
  0 < choices.size == places.size
    and choices[choices.size - 1].count == 0
    and every i in 0..places.size - 1 {
      i < choices[i].next < places.size
        and places[i].ends().has(choices[i].next)
        and 0 < choices[i].count == choices[choices[i].next].count + 1
    }
}

// Whether the bounds begin at the first place, and go where the choices lead.
spec fn is_followed(places: [Place], choices: [Choice], bounds: [Int]) -> Bool {
  bounds.size > 0
    and choices.size == places.size
    and (every bound in bounds { has_position(places, bound) })
    and index_of(places, bounds[0]) == 0
    and every i in 1..bounds.size {
      index_of(places, bounds[i - 1]) < places.size - 1
        and choices[index_of(places, bounds[i - 1])].next == index_of(places, bounds[i])
    }
}

proof fn positions_are_found(places: [Place]) {
  require rules.are_ordered(places)
  claim every i, place in places { index_of(places, place.position) == i }
}

// What the pieces from the i-th bound on cost, where the empty tail costs the floor.
spec fn rest_of(listed: Known, bounds: [Int], goal: Goal, floor: Int, i: Int) -> Int {
  decreases bounds.size - i
  claim goal is :total or floor <= result

  if i < 0 or i >= bounds.size - 1 { return floor }
  joined(goal, listed.piece(bounds[i], bounds[i + 1]), rest_of(listed, bounds, goal, floor, i + 1))
}

proof fn rest_adds_up(listed: Known, bounds: [Int], goal: Goal, floor: Int, i: Int) {
  require 0 <= i < bounds.size
  decreases bounds.size - i
  claim joined(goal, listed.so_far(bounds[..i + 1], goal), rest_of(listed, bounds, goal, floor, i))
    == joined(goal, listed.so_far(bounds, goal), floor)

  if i + 1 < bounds.size { rest_adds_up(listed, bounds, goal, floor, i + 1) }
}

spec fn is_swept(
  listed: Known,
  places: [Place],
  choices: [Choice],
  goal: Goal,
  floor: Int,
) -> Bool {
  can_sweep(places)
    and are_sound(places, choices, goal, floor, 0)
    and are_best(listed, places, choices, goal, floor, 0)
}

// No way does better, from its i-th bound on, than the choice there.
proof fn tail_is_covered(
  listed: Known,
  places: [Place],
  choices: [Choice],
  goal: Goal,
  floor: Int,
  other: [Int],
  i: Int,
) {
  require is_swept(listed, places, choices, goal, floor)
  require is_way(places, other) and 0 <= i < other.size

  spec at = index_of(places, other[i])
  spec rest = rest_of(listed, other, goal, floor, i)

  decreases other.size - i

  claim choices[at].cost <= rest
  claim if choices[at].cost == rest and (goal is :total or rest == floor) {
    choices[at].count <= other.size - 1 - i
  }

  if i + 1 < other.size {
    tail_is_covered(listed, places, choices, goal, floor, other, i + 1)
    step_is_covered(listed, places, choices, goal, floor, other, i)
  }
}

// The choice at a way's i-th bound is as good as going on by that way's next piece.
proof fn step_is_covered(
  listed: Known,
  places: [Place],
  choices: [Choice],
  goal: Goal,
  floor: Int,
  other: [Int],
  i: Int,
) {
  require is_swept(listed, places, choices, goal, floor)
  require is_way(places, other) and 0 <= i < other.size - 1

  spec at = index_of(places, other[i])
  spec end = index_of(places, other[i + 1])
  claim 0 <= at < end < places.size and (goal is :total or floor <= choices[end].cost)
  claim is_no_worse(
    choices,
    goal,
    floor,
    choices[at],
    end,
    joined(goal, listed.piece(other[i], other[i + 1]), choices[end].cost),
  )

  prove places[at].ends().has(end) and at < end
  prove offered(listed, places, choices, goal, at, end)
    == joined(goal, listed.piece(other[i], other[i + 1]), choices[end].cost)
}

// The way that the choices lead costs what they say, in as many pieces.
proof fn followed_is_exact(
  listed: Known,
  places: [Place],
  choices: [Choice],
  goal: Goal,
  floor: Int,
  bounds: [Int],
  i: Int,
) {
  require is_swept(listed, places, choices, goal, floor)
  require is_way(places, bounds) and is_followed(places, choices, bounds) and 0 <= i < bounds.size

  spec at = index_of(places, bounds[i])

  decreases bounds.size - i

  claim choices[at].cost == rest_of(listed, bounds, goal, floor, i)
  claim choices[at].count == bounds.size - 1 - i

  if i + 1 < bounds.size {
    followed_is_exact(listed, places, choices, goal, floor, bounds, i + 1)
    prove is_sound(places, choices, goal, floor, at, choices[at])
    prove is_best(listed, places, choices, goal, floor, at, choices[at])
  }
}

// Whether a way ties with the choice at its i-th bound, where ties are broken.
spec fn ties_at(
  listed: Known,
  places: [Place],
  choices: [Choice],
  goal: Goal,
  floor: Int,
  other: [Int],
  i: Int,
) -> Bool {
  0 <= i < other.size
    and 0 <= index_of(places, other[i]) < choices.size
    and choices[index_of(places, other[i])].cost == rest_of(listed, other, goal, floor, i)
    and choices[index_of(places, other[i])].count == other.size - 1 - i
    and (goal is :total or rest_of(listed, other, goal, floor, i) == floor)
}

// A way that ties doesn't cut before the choice does, and still ties if it cuts at the same place.
proof fn tie_cuts_no_earlier(
  listed: Known,
  places: [Place],
  choices: [Choice],
  goal: Goal,
  floor: Int,
  other: [Int],
  i: Int,
) {
  require is_swept(listed, places, choices, goal, floor) and is_way(places, other)
  require i < other.size - 1 and ties_at(listed, places, choices, goal, floor, other, i)

  spec at = index_of(places, other[i])
  spec end = index_of(places, other[i + 1])
  claim choices[at].next <= end and ties_at(listed, places, choices, goal, floor, other, i + 1)

  tail_is_covered(listed, places, choices, goal, floor, other, i + 1)
  step_is_covered(listed, places, choices, goal, floor, other, i)
}

proof fn tie_goes_on(
  listed: Known,
  places: [Place],
  choices: [Choice],
  goal: Goal,
  floor: Int,
  other: [Int],
  i: Int,
) {
  require is_swept(listed, places, choices, goal, floor) and is_way(places, other)
  require 0 <= i < other.size and ties_at(listed, places, choices, goal, floor, other, 0)
  decreases i
  claim ties_at(listed, places, choices, goal, floor, other, i)
  claim i == 0 or choices[index_of(places, other[i - 1])].next <= index_of(places, other[i])

  if i > 0 {
    tie_goes_on(listed, places, choices, goal, floor, other, i - 1)
    tie_cuts_no_earlier(listed, places, choices, goal, floor, other, i - 1)
  }
}

// Whether no way has a lower worst cost, and a sweep with this floor finds one that has no higher.
spec fn is_lowest_worst(listed: Known, places: [Place], lowest: Int) -> Bool {
  (every other: List<Int> {
    if is_way(places, other) { lowest <= listed.so_far(other, :worst) }
  })
    and every choices: List<Choice> {
      if is_swept(listed, places, choices, :worst, lowest) { choices[0].cost <= lowest }
    }
}

proof fn floor_is_kept(
  listed: Known,
  places: [Place],
  first: [Choice],
  second: [Choice],
  floor: Int,
  at: Int,
) {
  require is_swept(listed, places, first, :worst, Int.min_value())
  require is_swept(listed, places, second, :worst, floor)
  require 0 <= at < places.size and first[at].cost <= floor
  decreases places.size - at
  claim second[at].cost <= floor

  if at < places.size - 1 {
    floor_is_kept(listed, places, first, second, floor, first[at].next)
  }
}

proof fn first_sweep_is_lowest(listed: Known, places: [Place], first: [Choice]) {
  require is_swept(listed, places, first, :worst, Int.min_value())
  claim is_lowest_worst(listed, places, first[0].cost)

  prove every other: List<Int> {
    if is_way(places, other) { first[0].cost <= listed.so_far(other, :worst) }
  } by {
    tail_is_covered(listed, places, first, :worst, Int.min_value(), other, 0)
    rest_adds_up(listed, other, :worst, Int.min_value(), 0)
  }

  prove every second: List<Choice> {
    if is_swept(listed, places, second, :worst, first[0].cost) { second[0].cost <= first[0].cost }
  } by {
    floor_is_kept(listed, places, first, second, first[0].cost, 0)
  }
}

proof fn followed_is_preferred(
  listed: Known,
  places: [Place],
  choices: [Choice],
  goal: Goal,
  floor: Int,
  bounds: [Int],
  other: [Int],
) {
  require is_swept(listed, places, choices, goal, floor) and places.size > 1
  require is_way(places, bounds) and is_followed(places, choices, bounds) and is_way(places, other)
  require if goal is :total {
    floor == 0
  } else {
    choices[0].cost <= floor <= min(listed.so_far(bounds, goal), listed.so_far(other, goal))
  }

  claim listed.prefers(bounds, other, goal)

  followed_is_exact(listed, places, choices, goal, floor, bounds, 0)
  tail_is_covered(listed, places, choices, goal, floor, other, 0)
  rest_adds_up(listed, bounds, goal, floor, 0)
  rest_adds_up(listed, other, goal, floor, 0)
  if listed.division(other, goal) == choices[0].cost and other.size == bounds.size {
    prove every i in 0..bounds.size { bounds[..i] != other[..i] or bounds[i] <= other[i] } by {
      tie_goes_on(listed, places, choices, goal, floor, other, i)
      if i > 0 and bounds[..i] == other[..i] { prove bounds[i - 1] == other[i - 1] }
    }
  }
}

proof fn followed_is_best(
  listed: Known,
  places: [Place],
  choices: List<Choice>,
  goal: Goal,
  floor: Int,
  bounds: List<Int>,
) {
  require is_swept(listed, places, choices, goal, floor) and places.size > 1
  require is_way(places, bounds) and is_followed(places, choices, bounds)
  require max(choices.size, bounds.size) <= Size.max_items()
  require if goal is :total { floor == 0 } else { is_lowest_worst(listed, places, floor) }
  claim is_best_way(listed, places, goal, bounds)

  prove every other: List<Int> {
    if is_way(places, other) { listed.prefers(bounds, other, goal) }
  } by {
    followed_is_preferred(listed, places, choices, goal, floor, bounds, other)
  }
}

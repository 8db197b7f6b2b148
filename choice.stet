// What a sweep keeps for each place, where the table would keep an entry for each count.

import ./costs { Cost, Goal, combine }
import ./entries { is_piece_cost, is_sum_of, piece_cost }
import ./known { Known, joined }
import ./rules { Place, are_ordered, move_forward }

// A way to divide the tail from some place on. Its first piece ends at the place whose index is
// `next`, and it goes on by that place's choice.
pub data Choice { cost: Cost, count: Int, next: Int }

// Returns a choice for each place. The last is right, and a sweep replaces the others.
pub fn blank(size: Size, floor: Cost) -> List<Choice> {
  List.filled(size, Choice { cost: floor, count: 0, next: size - 1 })
}

// Returns the choice of a piece up to `end`, and then the rest.
pub fn offer(goal: Goal, piece: Cost, end: Int, rest: Choice) -> Choice {
  Choice { cost: combine(goal, piece, rest.cost), count: rest.count + 1, next: end }
}

// Whether it's cheaper, or as cheap with fewer pieces.
pub fn Choice.beats(self, other: Choice) -> Bool {
  @cost < other.cost or (@cost == other.cost and @count < other.count)
}

// Whether a piece can start at every place but the last, and the ends only move forward.
pub spec fn can_sweep(places: [Place]) -> Bool {
  are_ordered(places)
    and move_forward(places)
    and every i in 0..places.size - 1 { places[i].first_end < places[i].past_end }
}

// A floor is 0, the lowest Int or some division's worst cost.
pub spec fn is_floor(floor: Int) -> Bool { Int.min_value() <= floor and is_piece_cost(floor) }

// Whether a start's choice ends its piece where the limits allow, and counts its pieces rightly.
pub spec fn is_sound(
  places: [Place],
  choices: [Choice],
  goal: Goal,
  floor: Int,
  start: Int,
  choice: Choice,
) -> Bool {
  0 <= start < choice.next < places.size == choices.size
    and places[start].first_end <= choice.next < places[start].past_end
    and choice.count == choices[choice.next].count + 1
    and 0 < choice.count < places.size - start
    and is_sum_of(choice.count + 1, choice.cost)
    and (goal is :total or (floor <= choice.cost and is_piece_cost(choice.cost)))
}

// Whether the choices from some place on are sound, and the empty tail costs the floor.
pub spec fn are_sound(
  places: [Place],
  choices: [Choice],
  goal: Goal,
  floor: Int,
  from: Int,
) -> Bool {
  0 <= from < choices.size == places.size
    and is_floor(floor)
    and choices[choices.size - 1].cost == floor
    and choices[choices.size - 1].count == 0
    and every i in from..places.size - 1 { is_sound(places, choices, goal, floor, i, choices[i]) }
}

// What it costs to go on from a start with a piece up to an end, and then that end's choice.
pub spec fn offered(
  listed: Known,
  places: [Place],
  choices: [Choice],
  goal: Goal,
  start: Int,
  end: Int,
) -> Int {
  if not (0 <= end < choices.size) { return 0 }
  joined(goal, piece_cost(listed, places, start, end), choices[end].cost)
}

// Whether a choice is as good as going on by some end, which costs so much. Under :worst, only a
// tie at the floor has to go to fewer pieces and then the earlier end.
pub spec fn is_no_worse(
  choices: [Choice],
  goal: Goal,
  floor: Int,
  choice: Choice,
  end: Int,
  cost: Int,
) -> Bool {
  0 <= end < choices.size
    and choice.cost <= cost
    and if choice.cost == cost and (goal is :total or cost == floor) {
      choice.count <= choices[end].count
        or (choice.count == choices[end].count + 1 and choice.next <= end)
    }
}

// Whether a start's choice costs what it says, and is as good as any way to go on from there.
pub spec fn is_best(
  listed: Known,
  places: [Place],
  choices: [Choice],
  goal: Goal,
  floor: Int,
  start: Int,
  choice: Choice,
) -> Bool {
  0 <= start < places.size
    and choice.cost == offered(listed, places, choices, goal, start, choice.next)
    and every end in places[start].first_end..places[start].past_end {
      is_no_worse(
        choices,
        goal,
        floor,
        choice,
        end,
        offered(listed, places, choices, goal, start, end),
      )
    }
}

pub spec fn are_best(
  listed: Known,
  places: [Place],
  choices: [Choice],
  goal: Goal,
  floor: Int,
  from: Int,
) -> Bool {
  opaque

  0 <= from and choices.size == places.size and every i in from..places.size - 1 {
    is_best(listed, places, choices, goal, floor, i, choices[i])
  }
}

// No later place's choice depends on a start's, so setting that one leaves them the best.
pub proof fn best_is_added(
  listed: Known,
  places: [Place],
  before: [Choice],
  after: [Choice],
  goal: Goal,
  floor: Int,
  start: Int,
) {
  require are_ordered(places) and 0 <= start < after.size
  require are_sound(places, before, goal, floor, start + 1)
  require after == before.with_item_at(start, after[start]) and start < after[start].next
  require are_best(listed, places, before, goal, floor, start + 1)
  require is_best(listed, places, before, goal, floor, start, after[start])
  claim are_best(listed, places, after, goal, floor, start)
}

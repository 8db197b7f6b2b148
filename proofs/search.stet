// The lemmas behind the claims in search.stet.

part of search

// Whether the stops begin at the first place, and have an allowed piece between each two.
spec fn is_route(places: [Place], route: [Stop], goal: Goal) -> Bool {
  route.size > 0
    and route[0].place == 0
    and route[0].spent == neutral(goal)
    and (every stop in route { stop.place < places.size })
    and every i in 1..route.size {
      places[route[i - 1].place].first_end <= route[i].place < places[route[i - 1].place].past_end
    }
}

spec fn adds_up(listed: Known, route: [Stop], bounds: [Int], goal: Goal) -> Bool {
  route.size > 0
    and route.size == bounds.size
    and route[0].spent == neutral(goal)
    and every i in 1..route.size {
      route[i].spent == joined(goal, route[i - 1].spent, listed.piece(bounds[i - 1], bounds[i]))
    }
}

proof fn route_adds_up(listed: Known, route: [Stop], bounds: [Int], goal: Goal, last: Int) {
  require 0 <= last < route.size and adds_up(listed, route, bounds, goal)
  decreases last
  claim route[last].spent == listed.so_far(bounds[..last + 1], goal)

  if last > 0 { route_adds_up(listed, route, bounds, goal, last - 1) }
}

// The table's cost of the whole sequence in some number of pieces.
spec fn whole(layers: [Layer], count: Int) -> Cost? {
  if 0 <= count < layers.size { layers[count].get(0) } else { none }
}

// Whether this is the first of the cheapest counts in fewest..past.
spec fn is_winner(layers: [Layer], fewest: Int, past: Int, winner: (Int, Cost)?) -> Bool {
  (count, lowest) = winner else return every k in fewest..past { whole(layers, k) is none }
  fewest <= count < past and whole(layers, count) == lowest and every k in fewest..past {
    if whole(layers, k) is some(cost) { lowest < cost or (lowest == cost and count <= k) }
  }
}

// Whether the target can't be met by going on with a piece and then the rest.
spec fn misses(target: Int, goal: Goal, spent: Int, piece: Int, rest: Cost?) -> Bool {
  if rest is some(after) { joined(goal, joined(goal, spent, piece), after) > target }
}

// Whether each bound of a division has a place, with an entry for the number of pieces after it.
spec fn has_division(places: [Place], layers: [Layer], bounds: [Int]) -> Bool {
  bounds.size <= layers.size and every i, bound in bounds {
    has_position(places, bound) and layers[bounds.size - 1 - i].has(index_of(places, bound))
  }
}

spec fn has_every_division(places: [Place], size: Int, limits: Limits, layers: [Layer]) -> Bool {
  opaque

  every other: List<Int> {
    if is_division(size, limits, other) { has_division(places, layers, other) }
  }
}

proof fn every_count_is_listed(
  places: [Place],
  size: Int,
  limits: Limits,
  layers: [Layer],
  best_costs: Map<Int, Cost>,
) {
  require are_places_of(places, size, limits) and has_every_division(places, size, limits, layers)
  require every k in max(limits.min_pieces, 0)..layers.size {
    whole(layers, k) is none or best_costs.has(k)
  }

  claim has_every_count(size, limits, best_costs)
}

// Whether each bound of a division has a place, in the span for the number of pieces after it.
pub spec fn is_held(places: [Place], spans: [Span], bounds: [Int]) -> Bool {
  opaque

  bounds.size <= spans.size and every i, bound in bounds {
    has_position(places, bound) and spans[bounds.size - 1 - i].has(index_of(places, bound))
  }
}

// The places at a division's bounds are a path.
internal proof fn divisions_are_held(
  places: [Place],
  size: Int,
  limits: Limits,
  found: List<Span>?,
) {
  require are_places_of(places, size, limits) and usable.have_every_bound(places, size, limits)
  require places.size <= Size.max_items()
  require every path: List<Int> {
    if counts.is_path(places, path)
        and max(limits.min_pieces, 0) <= path.size - 1 <= limits.max_pieces {
      found is some(spans) and counts.holds(spans, path)
    }
  }

  claim every other: List<Int> {
    if is_division(size, limits, other) { found is some(spans) and is_held(places, spans, other) }
  } by {
    spec path = other.map(bound => index_of(places, bound))
    prove counts.is_path(places, path)
  }
}

proof fn table_has_every_division(
  places: [Place],
  size: Int,
  limits: Limits,
  spans: [Span],
  layers: [Layer],
) {
  require tails.fit(layers, spans) and every other: List<Int> {
    if is_division(size, limits, other) { is_held(places, spans, other) }
  }

  claim has_every_division(places, size, limits, layers)
}

// Each place that has an entry is in one of the spans, so its fee is the caller's.
proof fn entries_are_attained(
  listed: Known,
  places: [Place],
  spans: [Span],
  layers: [Layer],
  cost: pure fn(Int, Int) -> Int,
  fees: Fees,
  goal: Goal,
) {
  require are_ordered(places) and agrees(listed, places, cost)
  require every span in spans { fees.are_listed(listed, places, span) }
  require tails.fit(layers, spans) and starts_right(places, layers, goal)
  require every k in 1..layers.size {
    every i, place in places {
      not layers[k].has(i) or any j in place.first_end..place.past_end {
        is_exactly(
          layers[k].get(i),
          goal,
          cost(place.position, places[j].position) + fees.at(i),
          layers[k - 1].get(j),
        )
      }
    }
  }

  claim is_attained(listed, places, layers, goal)
}

proof fn route_fees_are_listed(
  listed: Known,
  places: [Place],
  spans: [Span],
  layers: [Layer],
  route: [Stop],
  fees: Fees,
  goal: Goal,
) {
  require every span in spans { fees.are_listed(listed, places, span) }
  require tails.fit(layers, spans) and are_ordered(places) and is_route(places, route, goal)
  require route.size <= layers.size
    and every i, stop in route { layers[route.size - 1 - i].has(stop.place) }
  claim every i in 1..route.size {
    fees.at(route[i - 1].place) == listed.fee(places[route[i - 1].place].position)
  }
}

// Whether each entry is no worse than any way to go on from its place.
spec fn is_table(listed: Known, places: [Place], layers: [Layer], goal: Goal) -> Bool {
  are_ordered(places) and starts_right(places, layers, goal) and every k in 1..layers.size {
    every i, place in places {
      not layers[k].has(i) or every j in place.first_end..place.past_end {
        is_at_most(
          layers[k].get(i),
          goal,
          listed.piece(place.position, places[j].position),
          layers[k - 1].get(j),
        )
      }
    }
  }
}

proof fn lowest_is_table(listed: Known, places: [Place], layers: [Layer], goal: Goal) {
  require are_ordered(places) and starts_right(places, layers, goal)
  require has_lowest(listed, places, layers, goal)
  claim is_table(listed, places, layers, goal)
}

// The places offer only pieces that the limits allow, so a true declaration holds among them.
proof fn shape_suits(
  listed: Known,
  places: [Place],
  size: Int,
  limits: Limits,
  goal: Goal,
  shape: Shape,
) {
  require are_places_of(places, size, limits) and rules.are_open(places, size, limits)
  require rules.move_forward(places) and listed.bears_out(size, limits, goal, shape)
  claim tails.suits(listed, places, goal, shape)
}

// A division can't do better, from its i-th bound on, than the table says.
proof fn tail_is_covered(
  listed: Known,
  places: [Place],
  size: Int,
  limits: Limits,
  layers: [Layer],
  goal: Goal,
  other: [Int],
  i: Int,
) {
  require are_places_of(places, size, limits) and is_table(listed, places, layers, goal)
  require is_division(size, limits, other) and has_division(places, layers, other)
  require 0 <= i < other.size
  decreases other.size - i
  claim layers[other.size - 1 - i].get(index_of(places, other[i])) is some(rest)
    and joined(goal, listed.so_far(other[..i + 1], goal), rest) <= listed.so_far(other, goal)

  if i + 1 < other.size {
    tail_is_covered(listed, places, size, limits, layers, goal, other, i + 1)
    spec left = other.size - 1 - i
    spec piece = listed.piece(other[i], other[i + 1])
    prove is_at_most(
      layers[left].get(index_of(places, other[i])),
      goal,
      piece,
      layers[left - 1].get(index_of(places, other[i + 1])),
    )
  }
}

// Whether no division costs less than the table says for its count.
spec fn covers_all(listed: Known, size: Int, limits: Limits, layers: [Layer], goal: Goal) -> Bool {
  every other: List<Int> {
    if is_division(size, limits, other) {
      whole(layers, other.size - 1) is some(best) and best <= listed.division(other, goal)
    }
  }
}

proof fn table_covers_all(
  listed: Known,
  places: [Place],
  size: Int,
  limits: Limits,
  layers: [Layer],
  goal: Goal,
) {
  require size > 0
    and are_places_of(places, size, limits)
    and is_table(listed, places, layers, goal)
  require has_every_division(places, size, limits, layers)
  claim covers_all(listed, size, limits, layers, goal)

  prove every other: List<Int> {
    if is_division(size, limits, other) {
      whole(layers, other.size - 1) is some(best) and best <= listed.division(other, goal)
    }
  } by {
    tail_is_covered(listed, places, size, limits, layers, goal, other, 0)
  }
}

// Whether the route passes over a place only if the target can't be met from there.
spec fn is_earliest(
  listed: Known,
  places: [Place],
  layers: [Layer],
  route: [Stop],
  target: Int,
  goal: Goal,
) -> Bool {
  route.size <= layers.size
    and are_ordered(places)
    and is_route(places, route, goal)
    and every i in 1..route.size {
      every j in places[route[i - 1].place].first_end..route[i].place {
        misses(
          target,
          goal,
          route[i - 1].spent,
          listed.piece(places[route[i - 1].place].position, places[j].position),
          layers[route.size - 1 - i].get(j),
        )
      }
    }
}

// It puts what `earliest_route` claims of the cost function in the table's terms.
proof fn route_is_earliest(
  listed: Known,
  places: [Place],
  layers: [Layer],
  route: [Stop],
  target: Cost,
  cost: pure fn(Int, Int) -> Int,
  fees: Fees,
  goal: Goal,
) {
  require route.size <= layers.size and is_route(places, route, goal)
  require are_ordered(places) and agrees(listed, places, cost)
  require every i in 1..route.size {
    fees.at(route[i - 1].place) == listed.fee(places[route[i - 1].place].position)
  }

  require every i in 1..route.size {
    every j in places[route[i - 1].place].first_end..route[i].place {
      misses(
        target,
        goal,
        route[i - 1].spent,
        cost(places[route[i - 1].place].position, places[j].position) + fees.at(route[i - 1].place),
        layers[route.size - 1 - i].get(j),
      )
    }
  }

  claim is_earliest(listed, places, layers, route, target, goal)
}

// If a division that meets the target had an earlier cut, the route would have stopped there.
proof fn no_earlier_cut(
  listed: Known,
  places: [Place],
  size: Int,
  limits: Limits,
  layers: [Layer],
  route: [Stop],
  bounds: [Int],
  target: Int,
  goal: Goal,
  other: [Int],
  i: Int,
) {
  require are_places_of(places, size, limits) and is_table(listed, places, layers, goal)
  require is_earliest(listed, places, layers, route, target, goal)
    and adds_up(listed, route, bounds, goal)
  require every at, stop in route { bounds[at] == places[stop.place].position }
  require is_division(size, limits, other)
    and has_division(places, layers, other)
    and other.size == bounds.size
    and listed.so_far(other, goal) <= target
  require 0 <= i < bounds.size
  claim bounds[..i] != other[..i] or bounds[i] <= other[i]

  if i > 0 and bounds[..i] == other[..i] {
    tail_is_covered(listed, places, size, limits, layers, goal, other, i)
    route_adds_up(listed, route, bounds, goal, i - 1)
  }
}

proof fn route_is_best(
  listed: Known,
  places: [Place],
  size: Int,
  limits: Limits,
  layers: [Layer],
  route: [Stop],
  bounds: [Int],
  target: Cost,
  best_costs: Map<Int, Cost>,
  goal: Goal,
) {
  require size > 0
    and are_places_of(places, size, limits)
    and is_table(listed, places, layers, goal)
  require covers_all(listed, size, limits, layers, goal)
  require has_every_division(places, size, limits, layers)
  require is_earliest(listed, places, layers, route, target, goal)
    and adds_up(listed, route, bounds, goal)
  require every at, stop in route { bounds[at] == places[stop.place].position }
  require listed.division(bounds, goal) <= target
  require (every k in max(limits.min_pieces, 0)..layers.size {
    if whole(layers, k) is some(cost) {
      (target < cost or (target == cost and bounds.size - 1 <= k))
        and best_costs.get(k) is some(best)
        and best <= cost
    }
  })

  claim listed.is_best(size, limits, goal, bounds, best_costs)

  prove every other: List<Int> {
    if is_division(size, limits, other) { listed.prefers(bounds, other, goal) }
  } by {
    if other.size == bounds.size and listed.division(other, goal) <= target {
      prove every i in 0..bounds.size { bounds[..i] != other[..i] or bounds[i] <= other[i] } by {
        no_earlier_cut(listed, places, size, limits, layers, route, bounds, target, goal, other, i)
      }
    }
  }
}

// Whether each entry is the cost of some way to go on from its place.
spec fn is_attained(listed: Known, places: [Place], layers: [Layer], goal: Goal) -> Bool {
  are_ordered(places) and starts_right(places, layers, goal) and every k in 1..layers.size {
    every i, place in places {
      not layers[k].has(i) or any j in place.first_end..place.past_end {
        is_exactly(
          layers[k].get(i),
          goal,
          listed.piece(place.position, places[j].position),
          layers[k - 1].get(j),
        )
      }
    }
  }
}

// Following the table from the end of some first pieces completes them to a division, at the cost
// that the table says.
proof fn can_finish(
  listed: Known,
  places: [Place],
  size: Int,
  limits: Limits,
  layers: [Layer],
  goal: Goal,
  head: List<Int>,
  at: Int,
  left: Int,
  cost: Int,
) {
  require size > 0
    and are_places_of(places, size, limits)
    and is_attained(listed, places, layers, goal)
  require places.size <= Size.max_items()
  require 0 <= at < places.size and 0 <= left < layers.size and 0 < head.size <= at + 1
  require head[0] == 0 and head[head.size - 1] == places[at].position
  require every i in 1..head.size { rules.is_piece(size, limits, head[i - 1], head[i]) }
  require limits.min_pieces <= head.size - 1 + left <= limits.max_pieces
  require layers[left].get(at) is some(rest)
    and joined(goal, listed.so_far(head, goal), rest) == cost
  decreases left
  claim listed.is_real(size, limits, goal, head.size - 1 + left, cost)

  spec place = places[at]
  if left > 0 {
    prove every end in place.first_end..place.past_end {
      if is_exactly(
        layers[left].get(at),
        goal,
        listed.piece(place.position, places[end].position),
        layers[left - 1].get(end),
      ) {
        listed.is_real(size, limits, goal, head.size - 1 + left, cost)
      }
    } by {
      spec longer = head + [Int(places[end].position)]
      can_finish(listed, places, size, limits, layers, goal, longer, end, left - 1, cost)
    }
  }
}

proof fn table_is_real(
  listed: Known,
  places: [Place],
  size: Int,
  limits: Limits,
  layers: [Layer],
  goal: Goal,
) {
  require size > 0
    and are_places_of(places, size, limits)
    and is_attained(listed, places, layers, goal)
  require layers.size - 1 <= limits.max_pieces and places.size <= Size.max_items()
  claim every k in max(limits.min_pieces, 0)..layers.size {
    if whole(layers, k) is some(cost) { listed.is_real(size, limits, goal, k, cost) }
  } by {
    if whole(layers, k) is some(entry) {
      can_finish(listed, places, size, limits, layers, goal, [0], 0, k, entry)
    }
  }
}

proof fn route_is_answer(
  listed: Known,
  places: [Place],
  size: Int,
  limits: Limits,
  layers: [Layer],
  route: [Stop],
  bounds: [Int],
  target: Cost,
  best_costs: Map<Int, Cost>,
  goal: Goal,
  shape: Shape,
) {
  spec count = route.size - 1
  spec fewest = max(limits.min_pieces, 0)

  require size > 0 and are_places_of(places, size, limits) and rules.are_open(places, size, limits)
  require rules.move_forward(places) and places.size <= Size.max_items()
  require layers.size - 1 <= limits.max_pieces and has_every_division(places, size, limits, layers)
  require is_attained(listed, places, layers, goal)
  require if tails.suits(listed, places, goal, shape) { has_lowest(listed, places, layers, goal) }
  require is_earliest(listed, places, layers, route, target, goal)
    and adds_up(listed, route, bounds, goal)
  require every at, stop in route { bounds[at] == places[stop.place].position }
  require is_division(size, limits, bounds)
    and bounds.size <= Size.max_items()
    and route[count].spent <= target
  require fewest <= count and every k in fewest..layers.size {
    if whole(layers, k) is some(cost) { target < cost or (target == cost and count <= k) }
  }

  require best_costs.get(count) == route[count].spent and every k: Int {
    k == count
      or best_costs.get(k) == if fewest <= k < layers.size { whole(layers, k) } else { none }
  }

  claim is_answer(listed, size, limits, goal, shape, bounds, route[count].spent, best_costs)

  route_adds_up(listed, route, bounds, goal, count)
  table_is_real(listed, places, size, limits, layers, goal)
  prove listed.are_real(size, limits, goal, best_costs)
  if listed.bears_out(size, limits, goal, shape) {
    shape_suits(listed, places, size, limits, goal, shape)
    lowest_is_table(listed, places, layers, goal)
    table_covers_all(listed, places, size, limits, layers, goal)
    route_is_best(listed, places, size, limits, layers, route, bounds, target, best_costs, goal)
  }
}

// Whether the bounds have an allowed piece between each two.
spec fn is_run(size: Int, limits: Limits, bounds: [Int]) -> Bool {
  bounds.size > 0
    and every i in 1..bounds.size { rules.is_piece(size, limits, bounds[i - 1], bounds[i]) }
}

// Whether the spans lead both ways, and stop within the limit on count.
pub spec fn are_tight(places: [Place], size: Int, limits: Limits, spans: [Span]) -> Bool {
  are_places_of(places, size, limits)
    and spans.size <= Size.max_items()
    and spans.size - 1 <= limits.max_pieces
    and counts.lead_down(places, spans)
    and counts.lead_up(places, max(limits.min_pieces, 0), spans)
}

// Going up through the spans completes a tail to a division.
proof fn can_go_back(
  places: [Place],
  size: Int,
  limits: Limits,
  spans: [Span],
  tail: List<Int>,
  at: Int,
  left: Int,
) {
  require are_tight(places, size, limits, spans) and is_run(size, limits, tail)
  require 0 <= left < tail.size <= spans.size
    and 0 <= at < places.size
    and spans[tail.size - 1].has(at)
  require tail[0] == places[at].position and tail[tail.size - 1] == size
  decreases spans.size - tail.size
  claim rules.is_in_play(size, limits, tail[tail.size - 1 - left], left)

  if at > 0 {
    prove every start, place in places {
      if spans[tail.size].has(start) and place.first_end <= at < place.past_end {
        rules.is_in_play(size, limits, tail[tail.size - 1 - left], left)
      }
    } by {
      can_go_back(places, size, limits, spans, [Int(place.position)] + tail, start, left)
    }
  }
}

// Going down through the spans completes some pieces from a place to a tail.
proof fn can_go_on(
  places: [Place],
  size: Int,
  limits: Limits,
  spans: [Span],
  run: List<Int>,
  start: Int,
  at: Int,
  left: Int,
) {
  require are_tight(places, size, limits, spans) and is_run(size, limits, run)
  require 0 <= left and run.size + left <= spans.size
  require 0 <= start < places.size and spans[run.size - 1 + left].has(start)
  require 0 <= at < places.size and spans[left].has(at)
  require run[0] == places[start].position and run[run.size - 1] == places[at].position
  decreases left
  claim rules.is_in_play(size, limits, run[0], run.size - 1 + left)

  if left == 0 {
    can_go_back(places, size, limits, spans, run, start, run.size - 1)
  } else {
    spec end = max(places[at].first_end, spans[left - 1].first)
    can_go_on(places, size, limits, spans, run + [Int(places[end].position)], start, end, left - 1)
  }
}

internal proof fn spans_are_in_play(places: [Place], size: Int, limits: Limits, spans: [Span]) {
  require are_tight(places, size, limits, spans)
  claim are_in_play(places, size, limits, spans)

  prove every count, span in spans {
    every at in span.first..span.past {
      0 <= at < places.size and rules.is_in_play(size, limits, places[at].position, count)
    }
  } by {
    can_go_on(places, size, limits, spans, [Int(places[at].position)], at, at, count)
  }
}

// A model that's written from the spec's words. It lists every division, and calls none of the
// package's functions.

import cuts { Goal, Limits, Shape }

pub data Answer { cuts: List<Int>, cost: i128, best_costs: List<(Int, i128)> }

data Candidate { cost: i128, count: Int, cuts: List<Int> }

pub fn best(
  size: Int,
  cost: fn(Int, Int) -> Int,
  limits: Limits,
  goal: Goal,
  fees: Map<Int, Int> = Map(),
) -> Answer? {
  var candidates = List<Candidate>()
  for cuts in every_set_of_cuts(size) {
    if not is_allowed(size, cuts, limits) { continue }
    costs = piece_costs(size, cuts, cost, fees)
    candidates.push(Candidate { cost: overall(costs, goal), count: costs.size, cuts })
  }

  candidates.sort_with((a, b) => (a.cost, a.count, a.cuts) < (b.cost, b.count, b.cuts))
  winner = try candidates.first()
  var best_costs = List<(Int, i128)>()
  for count in 0..=size {
    if candidates.first_where(c => c.count == count) is some(c) { best_costs.push((count, c.cost)) }
  }

  Answer { cuts: winner.cuts, cost: winner.cost, best_costs }
}

// Each cut's fee is added to the cost of the piece that starts there.
pub fn piece_costs(
  size: Int,
  cuts: [Int],
  cost: fn(Int, Int) -> Int,
  fees: Map<Int, Int> = Map(),
) -> List<i128> {
  var costs = stretches(size, cuts).map(((start, end)) => i128(cost(start, end)))
  for i, cut in cuts {
    if fees.get(cut) is some(fee) { costs[i + 1] += fee }
  }

  costs
}

pub fn overall(costs: [i128], goal: Goal) -> i128 {
  if goal == :worst { return costs.max() else 0 }
  var total: i128 = 0
  for cost in costs { total += cost }
  total
}

pub fn is_allowed_piece(size: Int, start: Int, end: Int, limits: Limits) -> Bool {
  max(limits.min_length, 1) <= end - start <= limits.max_length
    and not limits.required.any(cut => start < cut < end)
    and not [start, end].any(cut => 0 < cut < size and limits.forbidden.has(cut))
}

pub fn is_allowed(size: Int, cuts: [Int], limits: Limits) -> Bool {
  lengths = stretches(size, cuts).map(((start, end)) => end - start)
  limits.min_pieces <= lengths.size <= limits.max_pieces
    and lengths.all(length => length > 0 and limits.min_length <= length <= limits.max_length)
    and limits.required.all(cut => cut == 0 or cut == size or cuts.has(cut))
    and not limits.forbidden.any(cut => cuts.has(cut))
}

// Returns the start and end of each piece that some division within all the limits has.
pub fn pieces_in_play(size: Int, limits: Limits) -> Set<(Int, Int)> {
  divisions = every_set_of_cuts(size).filter(cuts => is_allowed(size, cuts, limits))
  Set.of(divisions.flat_map(cuts => stretches(size, cuts)))
}

// The same, for a sequence with too many divisions to list. It lists the counts that each head and
// each tail can be divided into.
pub fn pieces_in_play_by_counting(size: Int, limits: Limits) -> Set<(Int, Int)> {
  var pieces = List<(Int, Int)>()
  for start in 0..size {
    for end in start + 1..=size {
      if is_allowed_piece(size, start, end, limits) { pieces.push((start, end)) }
    }
  }

  // Bit k is set if the part can be divided into k pieces.
  var heads = List.filled(size + 1, 0), tails = List.filled(size + 1, 0), counts = 0
  (heads[0], tails[size]) = (1, 1)
  for (start, end) in pieces { heads[end] |= heads[start] << 1 }
  for (start, end) in reverse pieces { tails[start] |= tails[end] << 1 }
  for count in max(limits.min_pieces, 0)..=min(limits.max_pieces, size) { counts |= 1 << count }

  var found = Set<(Int, Int)>()
  for (start, end) in pieces {
    for before in 0..=start {
      if ((heads[start] >> before) & 1) == 1 and ((tails[end] << (before + 1)) & counts) != 0 {
        found.add((start, end))
      }
    }
  }

  found
}

// Returns the least that a shape lets the stretch a..d cost, given the allowed ones inside it.
pub fn least_cost(
  shape: Shape,
  costs: [List<Int>],
  is_allowed: [List<Bool>],
  a: Int,
  d: Int,
) -> Int? {
  var floors = List<Int>()
  for b in a..d {
    for c in b + 1..=d {
      if not is_allowed[b][c] or (b, c) == (a, d) { continue }
      if shape is :growing { floors.push(costs[b][c]) }
      if shape is :convex and a < b and c < d and is_allowed[a][c] and is_allowed[b][d] {
        floors.push(costs[a][c] + costs[b][d] - costs[b][c])
      }
    }
  }

  floors.max()
}

pub fn has_shape_everywhere(shape: Shape, costs: [List<Int>]) -> Bool {
  is_allowed = costs.map(row => row.map(_ => true))
  for d in 0..costs.size {
    for a in 0..d {
      if least_cost(shape, costs, is_allowed, a, d) is some(least) and costs[a][d] < least {
        return false
      }
    }
  }

  true
}

fn every_set_of_cuts(size: Int) -> List<List<Int>> {
  var sets: List<List<Int>> = [[]]
  for position in 1..size { sets.append(sets.map(cuts => cuts + [position])) }
  sets
}

pub fn stretches(size: Int, cuts: [Int]) -> List<(Int, Int)> {
  var pieces = List<(Int, Int)>(), start = 0
  for cut in cuts {
    pieces.push((start, cut))
    start = cut
  }

  if size > 0 { pieces.push((start, size)) }
  pieces
}

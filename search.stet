// Finds the best division by dynamic programming.
//
// The table holds the lowest cost of dividing each tail of the sequence into each number of pieces.
// It's about tails and not heads so that the cuts can be read off from the first to the last, which
// is the order in which they break ties.

import ./costs { Cost }

// The bounds are 0, the cuts and the sequence's size. An empty sequence has just the 0.
pub data Plan { bounds: List<Int>, cost: Cost, best_costs: Map<Int, Cost> }

// For one piece count, the lowest cost from each position on, or none if that can't be done.
type Layer = List<Cost?>

pub fn best_plan(size: Size, cost: pure fn(Int, Int) -> Int) -> Plan {
  layers = fill(size, cost)
  var best_costs = Map<Int, Cost>(), winner: (Int, Cost)? = none
  for count, layer in layers {
    best = layer[0] else continue
    best_costs[count] = best
    if winner is some((_, lowest)) and lowest <= best { continue }
    winner = (count, best)
  }

  (count, lowest) = winner else panic("a sequence can always be left whole")
  Plan { bounds: earliest_bounds(layers, count, lowest, cost), cost: lowest, best_costs }
}

// Returns a layer for each count from 0 up. It goes by position and not by layer, so that it asks
// for each stretch's cost only once.
fn fill(size: Size, cost: pure fn(Int, Int) -> Int) -> List<Layer> {
  var layers = List.filled(size + 1, List.filled<Cost?>(size + 1, none))
  layers[0][size] = 0
  for start in reverse 0..size {
    firsts = List.filled_by(size - start, i => cost(start, start + 1 + i))
    for count in 1..layers.size {
      layers[count][start] = cheapest(firsts, layers[count - 1][start + 1..])
    }
  }

  layers
}

// Returns the lowest cost of a first piece together with the rest that follows it.
fn cheapest(firsts: [Int], rests: [Cost?]) -> Cost? {
  var lowest: Cost? = none
  for i, first in firsts {
    rest = rests[i] else continue
    if lowest is some(known) and known <= first + rest { continue }
    lowest = first + rest
  }

  lowest
}

// Ends each piece at the first position from which the target can still be met.
fn earliest_bounds(
  layers: [Layer],
  count: Int,
  target: Cost,
  cost: pure fn(Int, Int) -> Int,
) -> List<Int> {
  var bounds: List<Int> = [0], start = 0, spent: Cost = 0
  for left in reverse 0..count {
    var end = start + 1
    while not (layers[left][end] is some(rest) and spent + cost(start, end) + rest <= target) {
      end += 1
    }

    spent += cost(start, end)
    bounds.push(end)
    start = end
  }

  bounds
}

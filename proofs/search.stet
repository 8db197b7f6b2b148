// The lemmas behind the claims in search.stet.

part of search

// Whether the stops begin at the first place, and have an allowed piece between each two.
spec fn is_route(places: [Place], route: [Stop], goal: Goal) -> Bool {
  route.size > 0
    and route[0].place == 0
    and route[0].spent == neutral(goal)
    and (every stop in route { stop.place < places.size })
    and every i in 1..route.size {
      places[route[i - 1].place].first_end <= route[i].place < places[route[i - 1].place].past_end
    }
}

proof fn route_adds_up(listed: Known, route: [Stop], bounds: [Int], goal: Goal, last: Int) {
  require 0 <= last < route.size and route.size == bounds.size and route[0].spent == neutral(goal)
  require every i in 1..route.size {
    route[i].spent == joined(goal, route[i - 1].spent, listed.piece(bounds[i - 1], bounds[i]))
  }

  decreases last
  claim route[last].spent == listed.so_far(bounds[..last + 1], goal)

  if last > 0 { route_adds_up(listed, route, bounds, goal, last - 1) }
}

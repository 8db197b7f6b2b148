// The lemmas behind the claims in convex_sweep.stet.

part of convex_sweep

// Whether an end is far enough from a start, and the choices from there on can take one more piece.
spec fn can_compare(places: [Place], choices: [Choice], start: Int, end: Int) -> Bool {
  can_sweep(places)
    and 0 <= start < end < places.size == choices.size
    and places[start].first_end <= end
    and every i in end..choices.size {
      choices[i].count < choices.size and has_headroom(choices[i].cost)
    }
}

// Whether the runs cover the starts up to `start` in order, with ends from `first` on. Each run but
// the last has an end that its starts can reach.
spec fn are_runs(places: [Place], queue: [Run], start: Int, first: Int) -> Bool {
  (queue.size == 0 or start < queue[0].past)
    and (every run in queue {
      first <= run.end < places.size and 0 <= run.past < places.size
    })
    and (every k in 1..queue.size { queue[k - 1].end < places[queue[k].past].past_end })
    and every j in 0..queue.size {
      every i in 0..j { queue[j].past <= queue[i].past }
    }
}

spec fn is_queue(places: [Place], queue: [Run], start: Int, first: Int) -> Bool {
  are_runs(places, queue, start, first)
    and if queue.size == 0 { first == places.size } else { queue[queue.size - 1].end == first }
}

// Whether just the runs before the one that has this start were dropped.
spec fn is_trimmed(before: [Run], after: [Run], start: Int) -> Bool {
  0 < after.size <= before.size
    and after == before[before.size - after.size..]
    and is_in_run(after, 0, start)
}

spec fn is_in_run(queue: [Run], k: Int, start: Int) -> Bool {
  0 <= k < queue.size
    and start < queue[k].past
    and (k + 1 == queue.size or queue[k + 1].past <= start)
}

proof fn front_is_in_reach(places: [Place], before: [Run], after: [Run], start: Int) {
  require can_sweep(places) and 0 <= start < places.size - 1
  require is_queue(places, before, start, places[start].first_end)
  require is_trimmed(before, after, start)
  claim is_queue(places, after, start - 1, places[start].first_end)
  claim places[start].first_end <= after[0].end < places[start].past_end
}

// Whether one end is as good for a start as another: it's cheaper, or has fewer pieces, or else is
// no later. Any end is as good as one that's too far.
spec fn prefers(
  listed: Known,
  places: [Place],
  choices: [Choice],
  start: Int,
  end: Int,
  other: Int,
) -> Bool {
  if not (0 <= start < places.size and 0 <= end < choices.size and 0 <= other < choices.size) {
    return false
  }

  if other >= places[start].past_end { return true }
  if end >= places[start].past_end { return false }
  ours = offered(listed, places, choices, :total, start, end)
  theirs = offered(listed, places, choices, :total, start, other)
  if ours != theirs { return ours < theirs }
  if choices[end].count != choices[other].count { return choices[end].count < choices[other].count }
  end <= other
}

// Whether an end is as good as a later one for the start just before this one, but not for this.
// A start beyond the horizon doesn't count.
spec fn is_crossing(
  listed: Known,
  places: [Place],
  choices: [Choice],
  horizon: Int,
  start: Int,
  end: Int,
  later: Int,
) -> Bool {
  not prefers(listed, places, choices, start, end, later)
    and (start == horizon or prefers(listed, places, choices, start - 1, end, later))
}

// An end that's as good as a later one stays so for each earlier start, if the costs are convex.
proof fn stays_as_good(
  listed: Known,
  places: [Place],
  choices: [Choice],
  earlier: Int,
  start: Int,
  end: Int,
  later: Int,
) {
  require can_sweep(places) and suits(listed, places) and choices.size == places.size
  require 0 <= earlier <= start < places.size and places[start].first_end <= end < later
  require prefers(listed, places, choices, start, end, later)
  claim prefers(listed, places, choices, earlier, end, later)
}

// Whether each run's end is as good for its starts in horizon..=last as any from `first` on.
spec fn have_best_ends(
  listed: Known,
  places: [Place],
  choices: [Choice],
  queue: [Run],
  horizon: Int,
  last: Int,
  first: Int,
) -> Bool {
  opaque

  every k, run in queue {
    every start in horizon..=last {
      every other in first..places.size {
        if is_in_run(queue, k, start) { prefers(listed, places, choices, start, run.end, other) }
      }
    }
  }
}

// The same, while a new end is joining: for each start, either that or its run's end is as good.
spec fn share_best_ends(
  listed: Known,
  places: [Place],
  choices: [Choice],
  queue: [Run],
  horizon: Int,
  last: Int,
  end: Int,
) -> Bool {
  opaque

  every start in horizon..=last {
    every other in end + 1..places.size {
      prefers(listed, places, choices, start, end, other)
        or (queue.size > 0 and every k, run in queue {
          if is_in_run(queue, k, start) { prefers(listed, places, choices, start, run.end, other) }
        })
    }
  }
}

// An end that's as good for a run's last start is as good for all of that run.
proof fn last_run_is_lost(
  places: [Place],
  choices: [Choice],
  queue: [Run],
  horizon: Int,
  last: Int,
  end: Int,
) {
  require can_compare(places, choices, last, end) and 0 <= horizon
  require queue.size > 0 and are_runs(places, queue, last, end + 1)

  spec lost = queue[queue.size - 1]
  spec top = min(lost.past - 1, last)

  claim every listed: Known {
    if suits(listed, places)
        and share_best_ends(listed, places, choices, queue, horizon, last, end)
        and (top < horizon or prefers(listed, places, choices, top, end, lost.end)) {
      share_best_ends(listed, places, choices, queue[..queue.size - 1], horizon, last, end)
    }
  }

  // Convexity carries the comparison from the run's last start back to all the earlier ones.
  prove every listed: Known {
    every start in horizon..=top {
      if suits(listed, places) and prefers(listed, places, choices, top, end, lost.end) {
        prefers(listed, places, choices, start, end, lost.end)
      }
    }
  } by {
    // This is the fact that the whole method rests on.
    stays_as_good(listed, places, choices, start, top, end, lost.end)
  }
}

// The new end is the best before the crossing, and no better than the last run's from there on.
proof fn last_run_is_split(
  places: [Place],
  choices: [Choice],
  queue: [Run],
  horizon: Int,
  last: Int,
  end: Int,
) {
  require can_compare(places, choices, last, end) and 0 <= horizon
  require queue.size > 0 and queue[queue.size - 1].end == end

  spec before = queue[..queue.size - 1]
  spec past = queue[queue.size - 1].past

  require are_runs(places, before, last, end + 1)
  require before.size == 0 or (horizon <= past <= last and past < before[before.size - 1].past)

  claim every listed: Known {
    if can_split(listed, places, choices, before, horizon, last, end, past) {
      have_best_ends(listed, places, choices, queue, horizon, last, end)
    }
  }

  prove every listed: Known {
    if can_split(listed, places, choices, before, horizon, last, end, past) {
      have_best_ends(listed, places, choices, queue, horizon, last, end)
    }
  } by {
    if before.size > 0 {
      spec later = before[before.size - 1].end
      prove every start in horizon..=last {
        prefers(listed, places, choices, start, end, later) == (start < past)
      }
    }
  }
}

// Whether `past` is where a new end stops being as good as that of the queue's last run, if any.
spec fn can_split(
  listed: Known,
  places: [Place],
  choices: [Choice],
  queue: [Run],
  horizon: Int,
  last: Int,
  end: Int,
  past: Int,
) -> Bool {
  suits(listed, places)
    and share_best_ends(listed, places, choices, queue, horizon, last, end)
    and (queue.size == 0
      or is_crossing(listed, places, choices, horizon, past, end, queue[queue.size - 1].end))
}

spec fn is_on_course(
  listed: Known,
  places: [Place],
  choices: [Choice],
  floor: Int,
  queue: [Run],
  horizon: Int,
  start: Int,
) -> Bool {
  0 <= start < places.size
    and have_best_ends(listed, places, choices, queue, horizon, start - 1, places[start].first_end)
    and are_best(listed, places, choices, :total, floor, start)
}

// A place's best end is as good as any later one for each start before that place.
proof fn furthest_is_best(
  listed: Known,
  places: [Place],
  choices: [Choice],
  floor: Int,
  queue: [Run],
  horizon: Int,
  start: Int,
) {
  require can_sweep(places) and suits(listed, places) and 0 <= horizon <= start < places.size - 1
  require are_sound(places, choices, :total, floor, start + 1)
  require are_best(listed, places, choices, :total, floor, start + 1)
  require queue.size == 1 and queue[0].end == choices[start + 1].next
  require start + 2 < places.size or queue[0].end == start + 1

  spec end = queue[0].end
  claim have_best_ends(listed, places, choices, queue, horizon, start, end)
}

proof fn front_is_best(
  listed: Known,
  places: [Place],
  choices: [Choice],
  floor: Int,
  before: [Run],
  after: [Run],
  horizon: Int,
  start: Int,
  best: Choice,
) {
  require can_sweep(places) and is_sound(places, choices, :total, floor, start, best)
  require have_best_ends(listed, places, choices, before, horizon, start, places[start].first_end)
  require is_trimmed(before, after, start) and best.next == after[0].end and 0 <= horizon <= start
  require best.cost == offered(listed, places, choices, :total, start, best.next)
  claim is_best(listed, places, choices, :total, floor, start, best)
  claim have_best_ends(listed, places, choices, after, horizon, start - 1, places[start].first_end)
}

// The queue holds only later places, so it doesn't matter to it what a start's choice is.
proof fn ends_are_still_best(
  listed: Known,
  places: [Place],
  before: [Choice],
  after: [Choice],
  queue: [Run],
  horizon: Int,
  start: Int,
) {
  require can_sweep(places) and 0 <= start < places.size and before.size == places.size
  require after == before.with_item_at(start, after[start])
    and every run in queue { start < run.end }
  require have_best_ends(listed, places, before, queue, horizon, start - 1, places[start].first_end)
  claim have_best_ends(listed, places, after, queue, horizon, start - 1, places[start].first_end)
}

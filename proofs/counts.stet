// The lemmas behind the claims in counts.stet.

part of counts

// Whether no piece could have been shorter, or longer, and still have ended at a live place.
spec fn is_greedy(places: [Place], is_live: [Bool], stride: Stride, path: [Int]) -> Bool {
  is_start_of_path(places, path) and every i in 1..path.size {
    every j, live in is_live {
      if live and places[path[i - 1]].first_end <= j < places[path[i - 1]].past_end {
        if stride is :shortest { path[i] <= j } else { j <= path[i] }
      }
    }
  }
}

proof fn path_is_live(places: [Place], is_live: [Bool], path: [Int], i: Int) {
  require are_live(places, is_live) and is_path(places, path) and 0 <= i < path.size
  decreases path.size - i
  claim is_live[path[i]]

  if i + 1 < path.size { path_is_live(places, is_live, path, i + 1) }
}

// After as many pieces, no path is behind the shortest stride, or ahead of the longest.
proof fn none_overtakes(
  places: [Place],
  is_live: [Bool],
  stride: Stride,
  greedy: [Int],
  path: [Int],
  i: Int,
) {
  require are_live(places, is_live) and move_forward(places)
  require is_greedy(places, is_live, stride, greedy) and is_path(places, path)
  require 0 <= i < min(greedy.size, path.size)
  decreases i
  claim if stride is :shortest { greedy[i] <= path[i] } else { path[i] <= greedy[i] }

  if i > 0 {
    none_overtakes(places, is_live, stride, greedy, path, i - 1)
    path_is_live(places, is_live, path, i)
  }
}

// Follows the dense path, `extra` pieces ahead of the sparse one, until the sparse one would pass
// it. Its piece then lies inside the sparse path's, and can run on to that piece's end instead.
proof fn can_cross_over(places: [Place], sparse: [Int], dense: [Int], extra: Int, i: Int) {
  require are_ordered(places) and move_forward(places)
  require max(places.size, dense.size) <= Size.max_items()
  require is_path(places, sparse) and is_path(places, dense)
  require 0 <= extra < dense.size - sparse.size
  require 0 <= i < sparse.size - 1 and sparse[i] <= dense[i + extra]
  decreases sparse.size - i
  claim is_possible(places, sparse.size - 1 + extra)

  if sparse[i + 1] < dense[i + extra + 1] {
    can_cross_over(places, sparse, dense, extra, i + 1)
  } else {
    spec crossed = dense[..i + extra + 1] + sparse[i + 1..]
    path_is_possible(places, crossed)
  }
}

pub proof fn path_is_possible(places: [Place], path: List<Int>) {
  require is_path(places, path)
    and path.size <= Size.max_items()
    and places.size <= Size.max_items()
  claim is_possible(places, path.size - 1)
}

proof fn walks_give_counts(places: [Place], is_live: [Bool], sparse: [Int], dense: [Int]) {
  require are_live(places, is_live) and move_forward(places)
  require max(places.size, dense.size) <= Size.max_items()
  require is_path(places, sparse) and is_greedy(places, is_live, :longest, sparse)
  require is_path(places, dense) and is_greedy(places, is_live, :shortest, dense)
  claim every count: Int {
    is_possible(places, count) == (sparse.size <= count + 1 <= dense.size)
  }

  prove every path: List<Int> {
    if is_path(places, path) { sparse.size <= path.size <= dense.size }
  } by {
    none_overtakes(places, is_live, :longest, sparse, path, min(sparse.size, path.size) - 1)
    none_overtakes(places, is_live, :shortest, dense, path, min(dense.size, path.size) - 1)
  }

  prove every count in sparse.size - 1..dense.size - 1 { is_possible(places, count) } by {
    can_cross_over(places, sparse, dense, count + 1 - sparse.size, 0)
  }
}

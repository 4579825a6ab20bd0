import random
import ./helpers/answers { nearest_list }
import ./helpers/flocks { at, mixed_flock, shell, shell_centre }
import ./helpers/plain { plain_nearest }

// The first ball gives up if either of its lists fills. These trees are over one crowded cell, so
// every node is full and everything is in reach.

fn crowded_tree(size: Size) -> Tree {
  keys = List<Key>.filled(size, 0)
  var tree = Tree.shaped_for(keys)
  tree.fit_to(Places.of(keys))
  tree
}

// Returns how many runs were listed, and whether the search goes on with them.
fn Tree.runs_listed(self) -> (Size, Bool) {
  var runs = Numbers<most_runs> {}
  is_whole = @list_runs(0, Place.of(at(0, 0, 0)), 1.0, edit runs)
  (runs.count, is_whole)
}

test "the first ball lists as many runs as a rank can tag, and gives up on more" {
  expect crowded_tree(most_runs * lanes).runs_listed() == (most_runs, true)
  expect crowded_tree(most_runs * lanes + 1).runs_listed() == (most_runs + 1, false)
  expect crowded_tree(4 * lanes * lanes).runs_listed() == (3 * lanes, false)
}

test "the first ball gives up if it reaches too many nodes, on its way up or at the root" {
  // Two levels fill the list, while only the home node's runs have been listed.
  size = lanes * lanes * lanes * lanes + each(0, 1)
  expect crowded_tree(size).runs_listed() == (lanes, false)
}

test "a search from the middle of a shell is right, though its first ball reaches too many runs" {
  points = shell(1500, radius: 100_000.0)
  expect nearest_list(Index.new(points), shell_centre, 7)
    == plain_nearest(points, shell_centre, 7, none)
}

test "the first ball is wide enough, unless it reaches too many runs" (
  seed: u32,
  size: u8,
  wanted: u8,
) {
  // If it weren't, the search would go on to widen it, and only be slower.
  var rng = random.new(seed)
  (points, count) = (mixed_flock(lanes + Int(size) / 3, edit rng), 1 + wanted % (lanes - 1))
  index = Index.new(points)
  for id, point in points {
    var search = Search.new(point, skipped: id)
    var found = List.filled(count, Neighbour {})
    expect index.search_first_ball(index.home_of(point), count + 1, edit search, edit found)
  }
}

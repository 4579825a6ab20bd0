import random
import ./helpers/answers { nearest_list }
import ./helpers/flocks { Patch, at, shell, shell_centre }
import ./helpers/plain { plain_nearest }

// Each of a squad's lists can fill up. A flock here fills just one of them, so that the way out for
// that list is all that stands between the squad and a wrong answer.

// Returns which lists are overfull, after the squad at `start` has given up on balls of this size.
fn Index.lists_that_fill(self, start: Size, limit: F64) -> (Bool, Bool, Bool) {
  var scratch = Scratch {}
  expect not @list_candidates(
    start,
    SquadBalls.of(@places, start, [limit; squad_size]),
    edit scratch,
  )
  (scratch.nodes.is_overfull(), scratch.runs.is_overfull(), scratch.positions.is_overfull())
}

fn Index.expect_right_squad(self, points: [Point], start: Size) {
  var found = [Neighbour {}; 7 * squad_size], scratch = Scratch {}
  @find_for_squad(start, 7, edit found, edit scratch)
  for k in [0, squad_size - 1] {
    id = @ids[start + k]
    expect found.chunk(k, 7) == plain_nearest(points, points[id], 7, id)[..]
  }
}

test "a squad that reaches too many nodes gives up" {
  // These fill nine nodes above the bottom, and the list overflows before it has the last one's.
  points = List.filled(9 * lanes * lanes * lanes, at(5, 5, 5))
  index = Index.new(points)
  expect index.lists_that_fill(4000, 0.0) == (true, false, false)
  index.expect_right_squad(points, 4000)
}

test "a squad that reaches too many runs gives up, though few of their points are in reach" {
  // The balls reach into the bounds of the shell's runs, but stop just short of its points.
  points = List.filled(window_size, shell_centre) + shell(2500, radius: 100_000.0)
  index = Index.new(points)
  start = (index.ids.find(0) else panic("every id is there")) + flank
  expect index.lists_that_fill(start, 99_990.0 * 99_990.0) == (false, true, false)
}

test "a squad that reaches too many points gives up" {
  points = List.filled(600, at(5, 5, 5))
  index = Index.new(points)
  expect index.lists_that_fill(288, 0.0) == (false, false, true)
  index.expect_right_squad(points, 288)
}

test "neighbours on either side of where scores stop being exact are right" (seed: u8) {
  // The crowd makes the ids long, so scores are only exact as far as 370,000 cells. That's about
  // how far the others are from their seventh flockmates.
  var rng = random.new(seed)
  sparse = Patch.whole_world.scatter(400, edit rng)
  index = Index.new(sparse + List.filled(1 << 14, at(0, 0, 0)))
  var found = [Neighbour {}; 7 * squad_size], scratch = Scratch {}, settled = 0
  starts = List.filled_by(40, n => (1 << 14) + 4 * flank + n * squad_size)
  for start in starts {
    missed = index.search_squad(start, 7, edit found, edit scratch)
    for k, id in index.ids[start..start + squad_size] {
      if (missed >> k) & 1 == 1 { continue }
      expect found.chunk(k, 7) == nearest_list(index, sparse[id], 7, id)[..]
      settled += 1
    }
  }

  expect 0 < settled < starts.size * squad_size * 3 / 4
}

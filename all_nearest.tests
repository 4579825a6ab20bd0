import random
import sim
import ./helpers/answers { expect_only_results_take_memory, nearest_list }
import ./helpers/flocks { Patch, at, mixed_flock, seven_birds }
import ./helpers/plain { plain_nearest }

// Compares every point's answer with `nearest`, and a few of them with measuring every point.
fn expect_all_right(points: [Point], wanted: Size) {
  index = Index.new(points)
  all = index.map_nearest(wanted, (id, found) => (id, found.list()))
  expect all.size == points.size
  for id, point in points {
    expect all[id] == (id, nearest_list(index, point, wanted, id))
    if id % 64 == 0 { expect all[id].1 == plain_nearest(points, point, wanted, id) }
  }
}

test "results come in the order of their ids, and leave each point itself out" {
  index = Index.new([at(9, 0, 0), at(0, 0, 0), at(9, 0, 0), at(2, 0, 0)])
  expect index.map_nearest(2, (_, found) => found.map(each => each.id))
    == [[2, 3], [3, 0], [0, 3], [1, 0]]
}

test "a flock may be empty, or smaller than what's asked for" {
  points = List.filled_by(each(0, 1, 2, 9), i => at(u32(i), 0, 0))
  wanted = each(0, 7, 1 << 40)
  expect Index.new(points).map_nearest(wanted, (_, found) => found.size)
    == points.map(_ => min(wanted, points.size - 1))
}

test "every point gets its own neighbours, in a crowd or far apart" {
  var rng = random.new(3)
  expect_all_right(each(Patch.all).scatter(each(39, 40, 203), edit rng), each(1, 7, 8, 9))
}

test "every point gets its own neighbours among sheets, clumps and strays" (
  seed: u32,
  size: u8,
  wanted: u8,
) {
  var rng = random.new(seed)
  expect_all_right(mixed_flock(40 + Int(size), edit rng), 1 + wanted % 8)
}

// The claims on `map_nearest` and `find_for_squad` measure every point against every other.
test "map_nearest keeps its claims on a small flock" {
  set_max_claim_steps(20_000_000)
  var rng = random.new(each(0..4))
  points = mixed_flock(120, edit rng)
  all = Index.new(points).map_nearest(
    each(1, 7, 8, 9),
    (id, found) => (id, found.list()),
    include_self: each(false, true),
  )
  expect all.size == points.size
}

test "results reach their places over several stretches, in a small flock or a large one" {
  var rng = random.new(4)
  expect_all_right(mixed_flock(each(1300, least_worth_sharing + 5), edit rng), 2)
}

test "a squad that reaches too many points leaves them to be searched one by one" {
  points = List.filled(600, at(5, 5, 5))
  var found = [Neighbour {}; squad_size], scratch = Scratch {}
  expect Index.new(points).search_squad(288, 1, edit found, edit scratch) == whole_squad
  expect_all_right(points, 7)
}

test "nearly every point of an even flock is settled by its squad" {
  var rng = random.new(5), found = [Neighbour {}; 7 * squad_size], scratch = Scratch {}, missed = 0
  index = Index.new(Patch.roomy_middle.scatter(432, edit rng))
  for start in flank..416 by squad_size {
    missed += index.search_squad(start, 7, edit found, edit scratch).count_ones()
  }

  expect missed <= 4
}

test "a first ball is kept small for a stray, and never goes past where scores are exact" {
  scoring = Scoring.for_ids(1_000_000)
  expect first_limits([10.0, 10.0, 10.0, 1e9, 10.0, 20.0, 10.0, 10.0], scoring)
    == [10.0, 10.0, 10.0, 80.0, 10.0, 20.0, 10.0, 10.0]
  expect first_limits([1e12; squad_size], scoring) == [65_536.0 * 65_536.0 - 1.0; squad_size]
}

test "more birds in the same stretches cost no memory but their results" {
  // In the crowd, and for nine flockmates, birds are searched for one by one.
  var rng = random.new(9)
  points = each(Patch.crowded_origin, Patch.roomy_middle).scatter(2 * stretch_size, edit rng)
  (wanted, include_self) = (each(7, 9), each(false, true))
  expect_only_results_take_memory(points, few: stretch_size + 100, map: index => {
    index.map_nearest(wanted, (_, found) => u8(found.size), include_self)
  })
}

// Returns how much memory it takes to get a list for each point, where only one's isn't empty.
fn Index.bytes_to_map_lists(self, owner: Size, size: Size) -> Int {
  sim.bytes_allocated(() => {
    _ = @map_nearest(7, (id, _) => List.filled(if id == owner { size } else { 0 }, u8(0)))
  })
}

test "a large result is allocated once, whichever bird it belongs to" {
  var rng = random.new(10)
  index = Index.new(Patch.roomy_middle.scatter(200, edit rng))
  owner = index.ids[each(0, 1, 199)]
  expect index.bytes_to_map_lists(owner, 10_000) - index.bytes_to_map_lists(owner, 0) == 10_000
}

unique type Ring { bird: Size }

test "a result can be something that can't be copied" {
  rings = Index.new([at(9, 0, 0), at(0, 0, 0)]).map_nearest(1, (id, _) => Ring { bird: id })
  expect rings.map(ring => ring.bird) == [0, 1]
}

test "a result of none is still a result" {
  index = Index.new([at(9, 0, 0), at(0, 0, 0), at(8, 0, 0)])
  expect index.map_nearest(1, (_, found) => found.find_where(mate => mate.distance_squared == 1))
    == [0, none, 0]
}

test "a result may search the same index" {
  index = Index.new(seven_birds)
  expect index.map_nearest(1, (_, found) => index.in_range(seven_birds[found[0].id], 5).count())
    == [5, 2, 5, 5, 5, 5, 5]
}

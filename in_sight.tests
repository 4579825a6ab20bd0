import random
import ./helpers/answers { expect_only_results_take_memory, lists_in_sight, nearest_list, written }
import ./helpers/flocks {
  Patch, any_patch, at, corner_birds, far_sheet, is_friend, largest_range, mixed_flock,
  range_or_none, seven_birds,
}
import ./helpers/plain { plain_in_sight }

const untouched = Neighbour { id: 1 << 40, distance_squared: -1 }

// Returns what's found. It fails if the rest of the buffer changes, or the test is asked about an
// id that it shouldn't be.
fn Index.sighted(
  self,
  centre: Point,
  wanted: Size,
  except: Size? = none,
  range: Size? = none,
  counts: Test = everyone,
) -> List<Neighbour> {
  var found = List.filled(wanted, untouched)
  count = @nearest_in_sight(centre, edit found, except, range, id => {
    if id >= @ids.size or except == id { panic("the test was asked about {id}") }
    counts(id)
  })

  expect found[count..].all(each => each == untouched)
  found.truncate(count)
  found
}

test "the nearest in range come first, and one that's refused makes way for the next" {
  (index, centre) = (Index.new(seven_birds), at(10, 10, 10))
  expect written(index.sighted(centre, 7, except: 0, range: 5)) == "4:0, 5:1, 1:25, 2:25"
  expect written(index.sighted(centre, 3, except: 0, range: 5)) == "4:0, 5:1, 1:25"
  expect written(index.sighted(centre, 3, except: 0, range: 5, counts: id => id != 1))
    == "4:0, 5:1, 2:25"
}

test "a test works with or without a range, and may refuse everyone" {
  (index, centre) = (Index.new(seven_birds), at(10, 10, 10))
  expect written(index.sighted(centre, 3, except: 0, counts: id => id % 2 == 1))
    == "5:1, 1:25, 3:48"
  expect written(index.sighted(centre, 3, except: 0, range: 5, counts: id => id % 2 == 1))
    == "5:1, 1:25"
  expect index
    .sighted(centre, 3, except: 0, range: each(none, some(5)), counts: _ => false)
    .is_empty()
}

test "the nearest in range are exact right across the world" {
  (index, origin) = (Index.new(corner_birds), at(0, 0, 0))
  expect written(index.sighted(origin, 3, range: 2_097_150)) == "0:0"
  expect written(index.sighted(origin, 3, range: each(2_097_151, 3_632_372)))
    == "0:0, 2:4398042316801"
  expect written(index.sighted(origin, 3, range: each(3_632_373, 1 << 32, largest_range)))
    == "0:0, 2:4398042316801, 1:13194126950403"
}

test "a search goes past thousands that don't count, and sorts a large buffer that it can't fill" {
  (index, origin) = (Index.new(List.filled_by(50_000, n => at(u32(n), 0, 0))), at(0, 0, 0))
  expect index.sighted(origin, 7, except: 0, counts: id => id % 10_000 == 0).map(each => each.id)
    == [10_000, 20_000, 30_000, 40_000]
  expect index.sighted(origin, 100, except: 0, range: 140, counts: id => id % 2 == 0)
    == List.filled_by(70, n => Neighbour { id: 2 * n + 2, distance_squared: (2 * n + 2).pow(2) })
}

test "with neither a range nor a test, it finds what `nearest` does" (
  points: List<Point>,
  centre: Point,
  wanted: u8,
  except: Size?,
) {
  index = Index.new(points)
  var found = List.filled(wanted, Neighbour {})
  count = index.nearest_in_sight(centre, edit found, except)
  expect found[..count] == nearest_list(index, centre, wanted, except)[..]
}

test "a search in sight gives what checking every point does" (seed: u32, size: u8, wanted: u8) {
  var rng = random.new(seed)
  points = mixed_flock(1 + 2 * Int(size), edit rng)
  (index, rarity) = (Index.new(points), 1 + rng.below(6))
  for centre in [points[0], any_patch(edit rng).pick(edit rng)] {
    range = range_or_none(points, centre, edit rng)
    count = [wanted % 9, wanted][rng.below(2)]
    expect index.sighted(centre, count, 0, range, id => id % rarity == 0)
      == plain_in_sight(points, centre, count, 0, range, id => id % rarity == 0)
  }
}

test "a search in sight from far off a sheet is right" (seed: u32, size: u8) {
  var rng = random.new(seed)
  (points, centre) = far_sheet(1 + 3 * Int(size), edit rng)
  range = range_or_none(points, centre, edit rng)
  expect Index.new(points).sighted(centre, 7, 0, range, id => id % 2 == 1)
    == plain_in_sight(points, centre, 7, 0, range, id => id % 2 == 1)
}

test "a crowded cell gives up its lowest ids that count" {
  index = Index.new(List.filled(600, at(5, 5, 5)))
  wanted = each(7, most_kept_in_order, most_kept_in_order + 1)
  expect index
      .sighted(at(5, 5, each(5, 9)), wanted, except: 500, range: 4, counts: id => id >= 500)
      .map(each => each.id)
    == List.filled_by(wanted, n => 501 + n)
}

test "a test is only asked about birds that are in range" {
  index = Index.new(List.filled_by(2000, n => at(u32(n), 0, 0)))
  expect index
    .sighted(at(1000, 0, 0), 7, range: 30, counts: id => {
      if not 970 <= id <= 1030 { panic("{id} is out of range") }
      false
    })
    .is_empty()
}

test "every bird gets those that it can see, which needn't see it" {
  all = Index.new(seven_birds).map_nearest_in_sight(
    2,
    (_, found) => written(found),
    range: 5,
    sees: (watcher, other) => seven_birds[other].x > seven_birds[watcher].x,
  )
  expect all == ["1:25", "6:13, 3:17", "", "", "1:25", "0:1, 4:1", ""]
}

// Compares every point's answer with the single search, and a few with checking every point.
fn expect_all_right_in_sight(points: [Point], wanted: Size, range: Size?) {
  index = Index.new(points)
  all = lists_in_sight(index, wanted, range, is_friend)
  expect all.size == points.size
  for id, point in points {
    expect all[id]
      == index.sighted(point, min(wanted, points.size), id, range, other => is_friend(id, other))
    if id % 256 == 0 {
      expect all[id]
        == plain_in_sight(points, point, wanted, id, range, other => is_friend(id, other))
    }
  }
}

test "every bird gets what the single search gives it" (seed: u32, size: u8, wanted: u8) {
  var rng = random.new(seed)
  points = mixed_flock(1 + size / 3, edit rng)
  range = range_or_none(points, points[0], edit rng)
  expect_all_right_in_sight(points, wanted % 12, range)
}

test "a flock in sight may be empty, or smaller than what's asked for" {
  expect_all_right_in_sight(
    seven_birds[..each(0, 1, 2, 7)],
    each(0, 7, 1 << 56),
    each(none, some(0), some(largest_range)),
  )
}

test "a bird gets all that it asks for, though the buffer has to grow" {
  var rng = random.new(2)
  expect_all_right_in_sight(
    Patch.crowded_middle.scatter(230, edit rng),
    each(65, 130, 1 << 40),
    each(none, some(5)),
  )
}

test "what birds see reaches their places, in a flock that's shared among the cores" {
  var rng = random.new(4)
  expect_all_right_in_sight(Patch.roomy_middle.scatter(least_worth_sharing + 5, edit rng), 2, 40)
}

test "more birds in sight cost no memory but their results, however many are asked for" {
  var rng = random.new(9)
  points = Patch.roomy_middle.scatter(2 * stretch_size, edit rng)
  (wanted, include_self) = (each(7, 1 << 40), each(false, true))
  expect_only_results_take_memory(points, few: stretch_size + 100, map: index => {
    index.map_nearest_in_sight(wanted, (_, found) => u8(found.size), 100, is_friend, include_self)
  })
}

test "a search with no room finds nothing, and never asks its test" {
  var found = [untouched; 5]
  count = Index.new(seven_birds)
    .nearest_in_sight(seven_birds[3], edit found[1..1], counts: id => panic("asked about {id}"))
  expect count == 0 and found == [untouched; 5]
}

test "a test may search the same index" {
  index = Index.new(seven_birds)
  all = index.map_nearest_in_sight(2, (_, found) => written(found), sees: (_, other) => {
    index.in_range(seven_birds[other], 4).count() == 1
  })

  expect all
    == ["2:25, 3:48", "3:17, 2:50", "3:33", "2:33", "2:25, 3:48", "2:26, 3:57", "3:26, 2:51"]
}

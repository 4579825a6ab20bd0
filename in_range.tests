import random
import ./helpers/answers { written }
import ./helpers/flocks {
  Patch, any_patch, at, corner_birds, far_sheet, largest_range, mixed_flock, range_to_any,
  seven_birds,
}
import ./helpers/plain { plain_in_range }

fn expect_right_round_search(index: Index, points: [Point], centre: Point, range: Size) {
  expected = plain_in_range(points, centre, range)
  expect index.in_range(centre, range).list()
    == expected.sorted_by(each => (encode(points[each.id]), each.id))
}

test "a round search yields those in range, by key and then by id" {
  index = Index.new(seven_birds)
  expect written(index.in_range(at(10, 10, 10), 5).list()) == "5:1, 0:0, 4:0, 1:25, 2:25"
  expect written(index.in_range(at(10, 10, 10), 6).list()) == "5:1, 0:0, 4:0, 6:26, 1:25, 2:25"
  expect written(index.in_range(at(10, 10, 10), 0).list()) == "0:0, 4:0"
  expect written(index.in_range(at(0, 0, 0), 16).list()) == ""
  expect written(index.in_range(at(0, 0, 0), 17).list()) == "5:281"
}

test "a range is exact right across the world, and doesn't wrap" {
  (index, origin) = (Index.new(corner_birds), at(0, 0, 0))
  expect written(index.in_range(origin, 2_097_150).list()) == "0:0"
  expect written(index.in_range(origin, each(2_097_151, 3_632_372)).list())
    == "0:0, 2:4398042316801"
  expect written(index.in_range(origin, each(3_632_373, 1 << 22, 1 << 32, largest_range)).list())
    == "0:0, 2:4398042316801, 1:13194126950403"
}

test "a round search gives what checking every point does" (
  points: List<Point>,
  centre: Point,
  range: Size,
) {
  expect_right_round_search(Index.new(points), points, centre, range)
}

test "a round search is right among sheets, clumps and strays" (seed: u32, size: u8) {
  var rng = random.new(seed)
  points = mixed_flock(1 + 3 * Int(size), edit rng)
  index = Index.new(points)
  for centre in [points[0], any_patch(edit rng).pick(edit rng)] {
    expect_right_round_search(index, points, centre, range_to_any(points, centre, edit rng))
  }
}

test "a round search climbs in and out of a tree with several levels" {
  var rng = random.new(1)
  points = each(Patch.crowded_origin, Patch.roomy_middle).scatter(4500, edit rng)
  index = Index.new(points)
  expect_right_round_search(index, points, points[0], range_to_any(points, points[0], edit rng))
}

test "a range tells apart distances that an F32 can't" {
  points = [at(2_000_000, 1, 0), at(2_000_000, 0, 0), at(0, 1_200_000, 1_600_000)]
  expect Index.new(points).in_range(at(0, 0, 0), 2_000_000).map(each => each.id) == [1, 2]
}

test "a round search from far off a sheet is right" (seed: u32, size: u8) {
  var rng = random.new(seed)
  (points, centre) = far_sheet(1 + 3 * Int(size), edit rng)
  expect_right_round_search(
    Index.new(points),
    points,
    centre,
    range_to_any(points, centre, edit rng),
  )
}

test "a round search that has ended stays ended" {
  var found = Index.new(seven_birds[..each(0, 7)]).in_range(at(0, 0, 0), 16)
  expect found.next() is none and found.next() is none
}

import random
import ./helpers/answers { nearest_list, written }
import ./helpers/flocks { Patch, any_patch, at, far_sheet, mixed_flock, seven_birds }
import ./helpers/plain { plain_nearest }

test "the nearest come first, and a tie goes to the lower id" {
  index = Index.new([at(9, 5, 5), at(5, 5, 7), at(5, 5, 5), at(3, 5, 5), at(5, 6, 5), at(5, 5, 5)])
  expect nearest_list(index, at(5, 5, 5), 3, except: 2) == [
    Neighbour { id: 5, distance_squared: 0 },
    Neighbour { id: 4, distance_squared: 1 },
    Neighbour { id: 1, distance_squared: 4 },
  ]
}

test "when the points run out, the rest of the buffer is left alone" {
  var found = [Neighbour { id: 99 }; 3]
  expect Index.new([]).nearest(at(1, 2, 3), edit found) == 0
  expect Index.new([at(1, 2, 3)]).nearest(at(1, 2, 3), edit found, except: 0) == 0
  expect Index.new([at(1, 2, 3)]).nearest(at(1, 2, 3), edit found, except: 1) == 1
  expect found.map(neighbour => neighbour.id) == [0, 99, 99]
}

test "a neighbour is found at the far corner of the world" {
  top: Coordinate = max_coordinate
  expect nearest_list(Index.new([at(top, top, top)]), at(0, 0, 0), 7)
    == [Neighbour { id: 0, distance_squared: 3 * max_coordinate * max_coordinate }]
}

test "a search gives what checking every point does" (
  points: List<Point>,
  centre: Point,
  wanted: u8,
  except: u8?,
) {
  skipped = except.map(id => Size(id))
  expect nearest_list(Index.new(points), centre, wanted, skipped)
    == plain_nearest(points, centre, wanted, skipped)
}

test "birds find their flockmates, in a crowd or far apart" {
  patch = each(Patch.all)
  wanted = each(1, 7, 40)
  var rng = random.new(wanted)
  points = patch.scatter(each(16, 17, 32, 33, 400), edit rng)
  index = Index.new(points)
  for id in 0..16 {
    expect nearest_list(index, points[id], wanted, id)
      == plain_nearest(points, points[id], wanted, id)
  }
}

test "a search from outside a flock, or between two, is right" {
  var rng = random.new(1)
  points = each(Patch.all).scatter(150, edit rng) + each(Patch.all).scatter(5, edit rng)
  index = Index.new(points)
  for patch in Patch.all {
    centre = patch.pick(edit rng)
    expect nearest_list(index, centre, 7) == plain_nearest(points, centre, 7, none)
  }
}

test "crowded cells give up their lowest ids, wherever they lie on the curve" {
  // The cells are equally far from the first centre, and the last one has the world's last key.
  top: Coordinate = max_coordinate
  cells = [at(top - 2, top, top), at(top - 1, top - 1, top), at(top, top, top)]
  run = each(1, 100)
  points = List.filled_by(300, id => cells[2 - id / run % 3])
  index = Index.new(points)
  wanted = each(1, 7, 32, 120, 300)
  for centre in [at(top - 1, top, top), cells[0], cells[2], at(0, 0, 0)] {
    expect nearest_list(index, centre, wanted, 31) == plain_nearest(points, centre, wanted, 31)
  }
}

test "distances that an F32 can't tell apart are still put in order" {
  // From the origin these are 4e12 away, squared, plus less than an F32's step of 262,144.
  var rng = random.new(each(0..4))
  var points = List<Point>()
  for _ in 0..each(12, 150) {
    (a, b) = (u32(rng.below(20)), u32(rng.below(20)))
    points.push([at(2_000_000, a, b), at(a, 2_000_000, b), at(a, b, 2_000_000)][rng.below(3)])
  }

  wanted = each(1, 7, 20)
  expect nearest_list(Index.new(points), at(0, 0, 0), wanted)
    == plain_nearest(points, at(0, 0, 0), wanted, none)
}

test "a search from far off a sheet is right" (seed: u32, size: u8, wanted: u8) {
  var rng = random.new(seed)
  (points, centre) = far_sheet(1 + 3 * Int(size), edit rng)
  count = [wanted % 9, wanted][rng.below(2)]
  expect nearest_list(Index.new(points), centre, count)
    == plain_nearest(points, centre, count, none)
}

fn expect_right_in_mixed_flock(seed: u32, size: u8, wanted: u8) {
  var rng = random.new(seed)
  points = mixed_flock(1 + 3 * Int(size), edit rng)
  index = Index.new(points)
  for _ in 0..3 {
    id = rng.below(points.size)
    place = any_patch(edit rng).pick(edit rng)
    count = wanted % 20
    expect nearest_list(index, points[id], count, id)
      == plain_nearest(points, points[id], count, id)
    expect nearest_list(index, place, count) == plain_nearest(points, place, count, none)
  }
}

test "a search among sheets, clumps and strays is right" (seed: u32, size: u8, wanted: u8) {
  expect_right_in_mixed_flock(seed, size, wanted)
}

test "a search is right when its runs are so short that a few lanes get all their points" {
  expect_right_in_mixed_flock(seed: 14, size: 11, wanted: 11)
}

test "a search is right on both sides of the size where its buffer becomes a heap" (seed: u32) {
  var rng = random.new(seed)
  points = mixed_flock(3 * most_kept_in_order, edit rng)
  index = Index.new(points)
  (id, place) = (rng.below(points.size), any_patch(edit rng).pick(edit rng))
  count = most_kept_in_order + [0, 1, rng.below(points.size)][rng.below(3)]
  expect nearest_list(index, points[id], count, id) == plain_nearest(points, points[id], count, id)
  expect nearest_list(index, place, count) == plain_nearest(points, place, count, none)
}

test "a search that's given part of a buffer fills just that part" {
  var found = [Neighbour { id: 99, distance_squared: 99 }; 5]
  expect Index.new(seven_birds).nearest(seven_birds[3], edit found[1..3], except: 3) == 2
  expect written(found) == "99:99, 1:17, 6:26, 99:99, 99:99"
}

test "a heap is filled from far above a sheet, which a range that only reaches the sheet misses" {
  index = Index.new(List.filled_by(10_000, n => at(u32(n % 100), u32(n / 100), 0)))
  var found = [Neighbour {}; 65]
  centre = at(50, 50, 2_000_000)
  expect index.nearest(centre, edit found, except: 5050) == 65
  expect written(found[..2]) == "4950:4000000000001, 5049:4000000000001"
  expect written(found[63..]) == "4854:4000000000020, 5246:4000000000020"
  expect index.nearest_in_sight(centre, edit found, except: 5050, range: 2_000_000) == 0
}

import random
import ./helpers/flocks { Patch, at, mixed_flock, seven_birds }
import ./helpers/plain { plain_encode, plain_in_box }

test "points are found in the order of their keys, and then of their ids" {
  index = Index.new([at(1, 1, 0), at(9, 0, 0), at(0, 1, 0), at(1, 1, 0), at(1, 0, 0)])
  expect index.in_box(Box.around(at(0, 0, 0), 1)).list() == [4, 2, 0, 3]
}

test "an empty index has nothing in any box" (a: Point, b: Point) {
  expect Index.new([]).in_box(Box.between(a, b)).next() is none
}

test "an index finds the points that checking every one does" {
  patch = each(Patch.all)
  var rng = random.new(each(0..4))
  points = patch.scatter(600, edit rng)
  index = Index.new(points)
  for _ in 0..10 {
    (a, b) = (patch.pick(edit rng), patch.pick(edit rng))
    expected = plain_in_box(points, a, b).sorted_by(id => (plain_encode(points[id]), id))
    expect index.in_box(Box.between(a, b)).list() == expected
  }
}

test "a box is searched right among sheets, clumps and strays" (seed: u32, size: u8) {
  var rng = random.new(seed)
  points = mixed_flock(1 + 4 * Int(size), edit rng)
  index = Index.new(points)
  for _ in 0..4 {
    (a, b) = (points[rng.below(points.size)], points[rng.below(points.size)])
    expected = plain_in_box(points, a, b).sorted_by(id => (encode(points[id]), id))
    expect index.in_box(Box.between(a, b)).list() == expected
  }
}

test "a cell that fills several nodes is found whole, and a search that has ended stays ended" {
  points = List.filled_by(1200, id => at(u32(id % 3 / 2), u32(id % 2), 9))
  index = Index.new(points)
  var found = index.in_box(Box.between(at(0, 1, 0), at(0, 1, 9)))
  for id in plain_in_box(points, at(0, 1, 9), at(0, 1, 9)) { expect found.next() == id }
  expect found.next() is none and found.next() is none
}

test "a cube around a cell has the birds in it, even with a radius of 0" {
  index = Index.new(seven_birds)
  expect index.in_box(Box.around(at(10, 10, 10), 0)).list() == [0, 4]
  expect index.in_box(Box.around(at(10, 10, 10), 4)).list() == [5, 0, 4, 1, 3]
}

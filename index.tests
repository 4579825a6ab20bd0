import random

test "points are found in the order of their keys, and then of their ids" {
  index = Index.new([at(1, 1, 0), at(9, 0, 0), at(0, 1, 0), at(1, 1, 0), at(1, 0, 0)])
  expect index.in_box(Box.around(at(0, 0, 0), 1)).list() == [4, 2, 0, 3]
}

test "an empty index has nothing in any box" (a: Point, b: Point) {
  expect Index.new([]).in_box(Box.between(a, b)).next() is none
}

test "an index finds the points that checking every one does" {
  patch = each(patches)
  var rng = random.new(each(0..4))
  points = patch.scatter(600, edit rng)
  index = Index.new(points)
  for _ in 0..10 {
    (a, b) = (patch.pick(edit rng), patch.pick(edit rng))
    expected = plain_in_box(points, a, b).sorted_by(id => (plain_encode(points[id]), id))
    expect index.in_box(Box.between(a, b)).list() == expected
  }
}

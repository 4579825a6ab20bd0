import random
import ./helpers/flocks { Patch, at }
import ./helpers/plain { plain_in_box }

fn expect_same_as_plain(points: [Point], a: Point, b: Point) {
  sorted = points.sorted_by(point => encode(point))
  keys = sorted.map(point => encode(point))
  expect positions_in_box(keys, Box.between(a, b)).list() == plain_in_box(sorted, a, b)
}

test "a box search finds what checking every key does" (points: List<Point>, a: Point, b: Point) {
  expect_same_as_plain(points, a, b)
}

test "a box search is right among many keys, close together or far apart" {
  patch = each(Patch.all)
  var rng = random.new(each(0..4))
  points = patch.scatter(600, edit rng)
  for _ in 0..10 {
    expect_same_as_plain(points, patch.pick(edit rng), patch.pick(edit rng))
  }
}

test "a repeated key is found each time, and a search that has ended stays ended" {
  keys: [Key; 6] = [0, 1, 1, 2, 3, 4]
  var found = positions_in_box(keys, Box.between(at(1, 0, 0), at(1, 1, 0)))
  expect found.next() == 1 and found.next() == 2 and found.next() == 4
  expect found.next() is none and found.next() is none
}

test "seek finds the first key that isn't too low, however far off it is" {
  keys = List<Key>.filled_by(70, i => u64(i / 2))
  for from in 0..=70 {
    for target in 0..=36 {
      expect seek(keys, from, u64(target)) == max(from, min(2 * target, 70))
    }
  }
}

import random

fn is_between(n: Int, a: Int, b: Int) -> Bool { a <= n <= b or b <= n <= a }

// Checks every point, by its coordinates.
fn plain_in_box(points: [Point], a: Point, b: Point) -> List<Size> {
  var found = List<Size>()
  for i, p in points {
    if is_between(p.x, a.x, b.x) and is_between(p.y, a.y, b.y) and is_between(p.z, a.z, b.z) {
      found.push(i)
    }
  }

  found
}

// A cube of the world to scatter points in. A small one gives ties and shared cells.
data Patch { start: Int, width: Int }

// These lie at both ends of the world and across its middle, where the curve jumps farthest.
const patches = [
  Patch { start: 0, width: 3 },
  Patch { start: (1 << 20) - 4, width: 8 },
  Patch { start: (1 << 20) - 300, width: 700 },
  Patch { start: (1 << 21) - 40, width: 40 },
  Patch { start: 0, width: 1 << 21 },
]

fn Patch.pick(self, edit rng: random.Rng) -> Point {
  at(
    u32(@start + rng.below(@width)),
    u32(@start + rng.below(@width)),
    u32(@start + rng.below(@width)),
  )
}

fn Patch.scatter(self, count: Size, edit rng: random.Rng) -> List<Point> {
  var points = List<Point>()
  for _ in 0..count { points.push(@pick(edit rng)) }
  points
}

fn expect_same_as_plain(points: [Point], a: Point, b: Point) {
  sorted = points.sorted_by(point => encode(point))
  keys = sorted.map(point => encode(point))
  expect positions_in_box(keys, Box.between(a, b)).list() == plain_in_box(sorted, a, b)
}

test "a box search finds what checking every key does" (points: List<Point>, a: Point, b: Point) {
  expect_same_as_plain(points, a, b)
}

test "a box search is right among many keys, close together or far apart" {
  patch = each(patches)
  var rng = random.new(each(0..4))
  points = patch.scatter(600, edit rng)
  for _ in 0..10 {
    expect_same_as_plain(points, patch.pick(edit rng), patch.pick(edit rng))
  }
}

test "a repeated key is found each time, and a search that has ended stays ended" {
  keys: [Key; 6] = [0, 1, 1, 2, 3, 4]
  var found = positions_in_box(keys, Box.between(at(1, 0, 0), at(1, 1, 0)))
  expect found.next() == 1 and found.next() == 2 and found.next() == 4
  expect found.next() is none and found.next() is none
}

test "seek finds the first key that isn't too low, however far off it is" {
  keys = List<Key>.filled_by(70, i => u64(i / 2))
  for from in 0..=70 {
    for target in 0..=36 {
      expect seek(keys, from, u64(target)) == max(from, min(2 * target, 70))
    }
  }
}

import random

fn at(x: Coordinate, y: Coordinate, z: Coordinate) -> Point { Point { x, y, z } }

// Interleaves one bit at a time.
fn plain_encode(point: Point) -> u64 {
  var key: u64 = 0
  for i in reverse 0..21 {
    for coordinate in [point.z, point.y, point.x] { key = key * 2 + ((coordinate >> i) & 1) }
  }

  key
}

test "x has the lowest bit of a key, then y, then z" {
  expect encode(at(0, 0, 0)) == 0
  expect encode(at(1, 0, 0)) == 1 and encode(at(0, 1, 0)) == 2 and encode(at(0, 0, 1)) == 4
  expect encode(at(5, 9, 1)) == 0b010_001_000_111
  expect encode(at(max_coordinate, max_coordinate, max_coordinate)) == 0x7fff_ffff_ffff_ffff
}

test "the masks do what a loop over the bits does" (point: Point) {
  expect encode(point) == plain_encode(point)
  expect decode(encode(point)) == point
}

test "numbers outside the world aren't coordinates or keys" {
  expect Coordinate.of(-1) is none and Coordinate.of(1 << 21) is none
  expect Key.of(u64(1) << 63) is none
}

fn plain_step(key: Key, dx: Int, dy: Int, dz: Int) -> Key? {
  from = decode(key)
  x = try Coordinate.of(Int(from.x) + dx)
  y = try Coordinate.of(Int(from.y) + dy)
  z = try Coordinate.of(Int(from.z) + dz)
  encode(at(x, y, z))
}

test "a step is decoding, moving and encoding again" (
  key: Key,
  dx: Offset,
  dy: Offset,
  dz: Offset,
) {
  expect step(key, dx, dy, dz) == plain_step(key, dx, dy, dz)
}

test "every step is right at the world's edges, and where a carry runs through every bit" {
  places: [Coordinate; 4] = [0, (1 << 20) - 1, 1 << 20, max_coordinate]
  key = encode(at(each(places), each(places), each(places)))
  for dx in -1..=1 {
    for dy in -1..=1 {
      for dz in -1..=1 { expect step(key, dx, dy, dz) == plain_step(key, dx, dy, dz) }
    }
  }
}

test "the edge of the world is reported, but a step along it is fine" {
  key = encode(at(0, 7, max_coordinate))
  expect step(key, dx: -1) is none and step(key, dz: 1) is none
  expect step(key, dy: 1) == encode(at(0, 8, max_coordinate))
}

// The rest is shared by the tests of the searches.

fn is_between(n: Int, a: Int, b: Int) -> Bool { a <= n <= b or b <= n <= a }

// Checks every point, by its coordinates.
fn plain_in_box(points: [Point], a: Point, b: Point) -> List<Size> {
  var found = List<Size>()
  for i, p in points {
    if is_between(p.x, a.x, b.x) and is_between(p.y, a.y, b.y) and is_between(p.z, a.z, b.z) {
      found.push(i)
    }
  }

  found
}

// A cube of the world to scatter points in. A small one gives ties and shared cells.
data Patch { start: Int, width: Int }

// These lie at both ends of the world and across its middle, where the curve jumps farthest.
const patches = [
  Patch { start: 0, width: 3 },
  Patch { start: (1 << 20) - 4, width: 8 },
  Patch { start: (1 << 20) - 300, width: 700 },
  Patch { start: (1 << 21) - 40, width: 40 },
  Patch { start: 0, width: 1 << 21 },
]

fn Patch.pick(self, edit rng: random.Rng) -> Point {
  at(
    u32(@start + rng.below(@width)),
    u32(@start + rng.below(@width)),
    u32(@start + rng.below(@width)),
  )
}

fn Patch.scatter(self, count: Size, edit rng: random.Rng) -> List<Point> {
  var points = List<Point>()
  for _ in 0..count { points.push(@pick(edit rng)) }
  points
}

// Makes what the patches alone don't: sheets, lines, clumps and strays together, so that runs of
// very different sizes lie side by side.
fn mixed_flock(count: Size, edit rng: random.Rng) -> List<Point> {
  var points = List<Point>()
  while points.size < count {
    patch = patches[rng.below(patches.size)]
    (anchor, shape) = (patch.pick(edit rng), rng.below(4))
    for p in patch.scatter(1 + rng.below(count / 2 + 1), edit rng) {
      points.push([p, at(p.x, p.y, anchor.z), at(anchor.x, p.y, anchor.z), anchor][shape])
    }
  }

  rng.shuffle(edit points)
  points.truncate(count)
  points
}

const shell_centre = Point { x: 700_000, y: 700_000, z: 700_000 }

// Scatters points that are all about as far from `shell_centre`.
fn shell(count: Size, radius: F64) -> List<Point> {
  var rng = random.new(8), points = List<Point>()
  for _ in 0..count {
    way = [rng.normal(), rng.normal(), rng.normal()]
    scale = radius / way.sum(part => part * part).sqrt()
    cells = way.map(part => u32((F64(shell_centre.x) + scale * part).to_int_clamped(0, 1 << 20)))
    points.push(at(cells[0], cells[1], cells[2]))
  }

  points
}

// Scatters points over a small square that faces along any axis, and picks a place far off it.
fn far_sheet(count: Size, edit rng: random.Rng) -> (List<Point>, Point) {
  (axis, patch) = (rng.below(3), patches[1 + rng.below(3)])
  level = patch.pick(edit rng).x
  points = patch.scatter(count, edit rng).map(p => p.moved_to(axis, level))
  (points, patch.pick(edit rng).moved_to(axis, u32(rng.below(1 << 21))))
}

fn Point.moved_to(self, axis: Size, level: Coordinate) -> Point {
  [at(level, @y, @z), at(@x, level, @z), at(@x, @y, level)][axis]
}

// Measures every point, and sorts them all.
fn plain_nearest(points: [Point], centre: Point, wanted: Size, except: Size?) -> List<Neighbour> {
  var all = List<Neighbour>()
  for id, p in points {
    (dx, dy, dz) = (Int(p.x) - centre.x, Int(p.y) - centre.y, Int(p.z) - centre.z)
    if except != id {
      all.push(Neighbour { id, distance_squared: dx * dx + dy * dy + dz * dz })
    }
  }

  all.sort_by(each => (each.distance_squared, each.id))
  all.truncate(wanted)
  all
}

fn Index.nearest_list(self, centre: Point, wanted: Size, except: Size? = none) -> List<Neighbour> {
  var found = List.filled(wanted, Neighbour {})
  count = @nearest(centre, edit found, except)
  found.truncate(count)
  found
}

// Seven birds, of which two share a cell and two more are exactly five cells from it.
const seven_birds = [
  at(10, 10, 10),
  at(13, 14, 10),
  at(10, 10, 15),
  at(14, 14, 14),
  at(10, 10, 10),
  at(9, 10, 10),
  at(15, 11, 10),
]

const corner_birds = [
  at(0, 0, 0),
  at(max_coordinate, max_coordinate, max_coordinate),
  at(max_coordinate, 0, 0),
]

const largest_range: Size = 1 << 56

// Writes each as id:squared distance.
fn written(found: [Neighbour]) -> Text {
  found.map(each => "{each.id}:{each.distance_squared}").join(", ")
}

// Measures every point, and keeps those in range, nearest first.
fn plain_in_range(points: [Point], centre: Point, range: Size?) -> List<Neighbour> {
  all = plain_nearest(points, centre, points.size, none)
  cells = range else return all
  all.filter(each => each.distance_squared <= i128(cells) * cells)
}

// Picks a range that just reaches one of the points, or falls just short of it.
fn range_to_any(points: [Point], centre: Point, edit rng: random.Rng) -> Size {
  squared = plain_nearest([points[rng.below(points.size)]], centre, 1, none)[0].distance_squared
  squared.isqrt() + rng.below(2)
}

fn is_friend(watcher: Size, other: Size) -> Bool { (watcher + 2 * other) % 5 < 3 }

// Measures and tests every point.
fn plain_in_sight(
  points: [Point],
  centre: Point,
  wanted: Size,
  except: Size?,
  range: Size?,
  counts: Test,
) -> List<Neighbour> {
  var all =
    plain_in_range(points, centre, range).filter(each => except != each.id and counts(each.id))
  all.truncate(wanted)
  all
}

// Made-up flocks for the tests to search, and ranges and tests to search them with.

import random
import ../morton { Coordinate, Point, max_coordinate }
import ./plain { plain_nearest }

pub fn at(x: Coordinate, y: Coordinate, z: Coordinate) -> Point { Point { x, y, z } }

// Seven birds, of which two share a cell and two more are exactly five cells from it.
pub const seven_birds = [
  at(10, 10, 10),
  at(13, 14, 10),
  at(10, 10, 15),
  at(14, 14, 14),
  at(10, 10, 10),
  at(9, 10, 10),
  at(15, 11, 10),
]

pub const corner_birds = [
  at(0, 0, 0),
  at(max_coordinate, max_coordinate, max_coordinate),
  at(max_coordinate, 0, 0),
]

// A cube of the world to scatter points in. A small one gives ties and shared cells. These lie at
// both ends of the world and across its middle, where the curve jumps farthest.
pub table Patch  | start: Int      | width: Int {
  crowded_origin | 0               | 3
  crowded_middle | (1 << 20) - 4   | 8
  roomy_middle   | (1 << 20) - 300 | 700
  far_corner     | (1 << 21) - 40  | 40
  whole_world    | 0               | 1 << 21
}

pub fn any_patch(edit rng: random.Rng) -> Patch { Patch.all[rng.below(Patch.all.size)] }

pub fn Patch.pick(self, edit rng: random.Rng) -> Point {
  at(
    u32(@start + rng.below(@width)),
    u32(@start + rng.below(@width)),
    u32(@start + rng.below(@width)),
  )
}

pub fn Patch.scatter(self, count: Size, edit rng: random.Rng) -> List<Point> {
  var points = List<Point>()
  for _ in 0..count { points.push(@pick(edit rng)) }
  points
}

// Makes what the patches alone don't: sheets, lines, clumps and strays together, so that runs of
// very different sizes lie side by side.
pub fn mixed_flock(count: Size, edit rng: random.Rng) -> List<Point> {
  var points = List<Point>()
  while points.size < count {
    patch = any_patch(edit rng)
    (anchor, shape) = (patch.pick(edit rng), rng.below(4))
    for p in patch.scatter(1 + rng.below(count / 2 + 1), edit rng) {
      points.push([p, at(p.x, p.y, anchor.z), at(anchor.x, p.y, anchor.z), anchor][shape])
    }
  }

  rng.shuffle(edit points)
  points.truncate(count)
  points
}

pub const shell_centre = Point { x: 700_000, y: 700_000, z: 700_000 }

// Scatters points that are all about as far from `shell_centre`.
pub fn shell(count: Size, radius: F64) -> List<Point> {
  var rng = random.new(8), points = List<Point>()
  for _ in 0..count {
    way = [rng.normal(), rng.normal(), rng.normal()]
    scale = radius / way.sum(part => part * part).sqrt()
    cells = way.map(part => u32((F64(shell_centre.x) + scale * part).to_int_clamped(0, 1 << 20)))
    points.push(at(cells[0], cells[1], cells[2]))
  }

  points
}

// Scatters points over a small square that faces along any axis, and picks a place far off it.
pub fn far_sheet(count: Size, edit rng: random.Rng) -> (List<Point>, Point) {
  (axis, patch) = (rng.below(3), [Patch.crowded_middle, :roomy_middle, :far_corner][rng.below(3)])
  level = patch.pick(edit rng).x
  points = patch.scatter(count, edit rng).map(p => moved_to(p, axis, level))
  (points, moved_to(patch.pick(edit rng), axis, u32(rng.below(1 << 21))))
}

fn moved_to(point: Point, axis: Size, level: Coordinate) -> Point {
  [at(level, point.y, point.z), at(point.x, level, point.z), at(point.x, point.y, level)][axis]
}

pub const largest_range: Size = 1 << 56

// Picks a range that just reaches one of the points, or falls just short of it.
pub fn range_to_any(points: [Point], centre: Point, edit rng: random.Rng) -> Size {
  squared = plain_nearest([points[rng.below(points.size)]], centre, 1, none)[0].distance_squared
  squared.isqrt() + rng.below(2)
}

// Picks such a range, or one time in three no range at all.
pub fn range_or_none(points: [Point], centre: Point, edit rng: random.Rng) -> Size? {
  if rng.below(3) == 0 { none } else { range_to_any(points, centre, edit rng) }
}

// A test that accepts three pairs in five, and isn't mutual.
pub fn is_friend(watcher: Size, other: Size) -> Bool { (watcher + 2 * other) % 5 < 3 }

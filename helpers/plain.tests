// Slow models that the tests compare the package with. They share no code with it.

import ../morton { Neighbour, Point, Test }

// Interleaves one bit at a time.
pub fn plain_encode(point: Point) -> u64 {
  var key: u64 = 0
  for i in reverse 0..21 {
    for coordinate in [point.z, point.y, point.x] { key = key * 2 + ((coordinate >> i) & 1) }
  }

  key
}

// Checks every point, by its coordinates.
pub fn plain_in_box(points: [Point], a: Point, b: Point) -> List<Size> {
  var found = List<Size>()
  for i, p in points {
    if is_between(p.x, a.x, b.x) and is_between(p.y, a.y, b.y) and is_between(p.z, a.z, b.z) {
      found.push(i)
    }
  }

  found
}

fn is_between(n: Int, a: Int, b: Int) -> Bool { a <= n <= b or b <= n <= a }

// Measures every point, and sorts them all.
pub fn plain_nearest(
  points: [Point],
  centre: Point,
  wanted: Size,
  except: Size?,
) -> List<Neighbour> {
  var all = List<Neighbour>()
  for id, p in points {
    (dx, dy, dz) = (Int(p.x) - centre.x, Int(p.y) - centre.y, Int(p.z) - centre.z)
    if except != id {
      all.push(Neighbour { id, distance_squared: dx * dx + dy * dy + dz * dz })
    }
  }

  all.sort_by(each => (each.distance_squared, each.id))
  all.truncate(wanted)
  all
}

// Measures every point, and keeps those in range, nearest first.
pub fn plain_in_range(points: [Point], centre: Point, range: Size?) -> List<Neighbour> {
  all = plain_nearest(points, centre, points.size, none)
  cells = range else return all
  all.filter(each => each.distance_squared <= i128(cells) * cells)
}

// Measures and tests every point.
pub fn plain_in_sight(
  points: [Point],
  centre: Point,
  wanted: Size,
  except: Size?,
  range: Size?,
  counts: Test,
) -> List<Neighbour> {
  var all =
    plain_in_range(points, centre, range).filter(each => except != each.id and counts(each.id))
  all.truncate(wanted)
  all
}

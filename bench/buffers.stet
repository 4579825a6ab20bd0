// Times `nearest` with buffers that hold from a few of a million points to all of them, and checks
// each answer against sorting every point.
import morton { Index, Neighbour, Point }
import random

const point_count = 1_000_000

fn main() {
  rank("A scattered flock, from inside", width: 100_000, centre_at: 50_000)
  rank("A packed flock, from the far side of the world", width: 100, centre_at: 2_000_000)
  rank("A flock that's all in one cell", width: 1, centre_at: 9)
}

fn rank(title: Str, width: u32, centre_at: morton.Coordinate) {
  Console.print(title)
  var rng = random.new(1)
  points = List.filled_by(point_count, _ => {
    Point { x: u32(rng.below(width)), y: u32(rng.below(width)), z: u32(rng.below(width)) }
  })

  (index, centre) = (Index.new(points), Point { x: centre_at, y: centre_at, z: centre_at })
  var all = List.filled_by(point_count, id => {
    p = points[id]
    (dx, dy, dz) = (Int(p.x) - centre.x, Int(p.y) - centre.y, Int(p.z) - centre.z)
    Neighbour { id, distance_squared: dx * dx + dy * dy + dz * dz }
  })

  all.sort_by_int(neighbour => neighbour.distance_squared)
  for wanted in [10, 100, 1000, 10_000, 100_000, point_count] {
    var found = List.filled(wanted, Neighbour {})
    start = Clock.monotonic()
    count = index.nearest(centre, edit found)
    Console.print("{wanted.with_commas().pad_start(9)} nearest: {Clock.monotonic() - start}")
    if found[..count] != all[..wanted] { panic("the nearest {wanted} are wrong") }
  }
}

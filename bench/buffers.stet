// Times `nearest` with buffers that hold from a few of a million points to all of them, and checks
// each answer against sorting every point.
import morton { Index, Neighbour, Point }
import random

const point_count = 1_000_000

fn main() {
  var rng = random.new(1)
  points = List.filled_by(point_count, _ => {
    Point { x: u32(rng.below(100_000)), y: u32(rng.below(100_000)), z: u32(rng.below(100_000)) }
  })

  (index, centre) = (Index.new(points), points[0])
  var all = List.filled_by(point_count, id => {
    p = points[id]
    (dx, dy, dz) = (Int(p.x) - centre.x, Int(p.y) - centre.y, Int(p.z) - centre.z)
    Neighbour { id, distance_squared: dx * dx + dy * dy + dz * dz }
  })

  all.sort_by_int(neighbour => neighbour.distance_squared)
  for wanted in [10, 100, 1000, 10_000, 100_000, point_count] {
    var found = List.filled(wanted, Neighbour {})
    start = Clock.monotonic()
    count = index.nearest(centre, edit found)
    Console.print("{wanted.with_commas().pad_start(9)} nearest: {Clock.monotonic() - start}")
    if found[..count] != all[..wanted] { panic("the nearest {wanted} are wrong") }
  }
}

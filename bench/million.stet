// Flocks of a million for sight.stet and include_self.stet, and how those time a case.
import morton { Index, Point }
import random

pub const point_count = 1_000_000

// A cube of birds that are ten cells apart.
pub fn lattice() -> List<Point> {
  List.filled_by(point_count, id => {
    Point { x: u32(id % 100 * 10), y: u32(id / 100 % 100 * 10), z: u32(id / 10_000 * 10) }
  })
}

pub fn crowd() -> List<Point> { List.filled(point_count, Point { x: 900, y: 900, z: 900 }) }

// One bird in 500 has strayed from the rest.
pub fn cloud() -> List<Point> {
  var rng = random.new(1)
  List.filled_by(point_count, id => {
    (low, width) = if id % 500 == 0 { (0, 2_000_000) } else { (990_000, 100_000) }
    Point {
      x: u32(low + rng.below(width)),
      y: u32(low + rng.below(width)),
      z: u32(low + rng.below(width)),
    }
  })
}

// Stops the program unless the work finds as many as expected.
pub fn check(title: Str, expected: Int, work: fn() -> Int) {
  start = Clock.monotonic()
  found = work()
  Console.print("{"{(Clock.monotonic() - start).ms()}".pad_start(6)} ms  {title}")
  if found != expected { panic("that found {found}, and not {expected}") }
}

pub fn total_seen(
  index: Index,
  wanted: Size,
  range: Size?,
  sees: morton.PairTest = morton.every_pair,
  include_self: Bool = false,
) -> Int {
  index.map_nearest_in_sight(wanted, (_, found) => found.size, range, sees, include_self).sum()
}

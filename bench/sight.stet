// Times the searches that take a range or a test on a million points, and checks what they find.
// Most of these would take hours if a search's cost followed the whole flock. It also tries
// lists that include their own bird.
import morton { Index, Neighbour, Point }
import random

const point_count = 1_000_000

fn main() {
  on_a_lattice()
  beside_a_crowd()
  in_a_cloud()
  along_a_line()
}

// Stops the program unless the work finds as many as expected.
fn check(title: Str, expected: Int, work: fn() -> Int) {
  start = Clock.monotonic()
  found = work()
  Console.print("{"{(Clock.monotonic() - start).ms()}".pad_start(6)} ms  {title}")
  if found != expected { panic("that found {found}, and not {expected}") }
}

fn total_seen(
  index: Index,
  wanted: Size,
  range: Size?,
  sees: morton.PairTest = morton.every_pair,
  include_self: Bool = false,
) -> Int {
  index.map_nearest_in_sight(wanted, (_, found) => found.size, range, sees, include_self).sum()
}

fn on_a_lattice() {
  Console.print("A lattice, with ten cells between its birds")
  points = List.filled_by(point_count, id => {
    Point { x: u32(id % 100 * 10), y: u32(id / 100 % 100 * 10), z: u32(id / 10_000 * 10) }
  })

  index = Index.new(points)
  check("seven each, in range 10", 5_940_000, () => total_seen(index, 7, 10))
  check("the same, of which the corner's bird gets three", 3, () => {
    index.map_nearest_in_sight(7, (_, found) => found.size, range: 10)[0]
  })

  check("itself and seven each, by map_nearest", 8_000_000, () => {
    index.map_nearest(7, (_, found) => found.size, include_self: true).sum()
  })

  check("itself and seven each, in range 10", 6_940_000, () => {
    total_seen(index, 7, 10, include_self: true)
  })

  check("the same, of which the corner's bird gets four", 4, () => {
    index.map_nearest_in_sight(7, (_, found) => found.size, range: 10, include_self: true)[0]
  })

  check("seven each, in range 9", 0, () => total_seen(index, 7, 9))
  check("seven each, in range 20, all refused", 0, () => total_seen(index, 7, 20, (_, _) => false))
  check("a million each, in range 10", 5_940_000, () => total_seen(index, point_count, 10))
  check("seven each, in the largest range", 7 * point_count, () => total_seen(index, 7, 1 << 56))
  check("seven each, of those with a greater x, in range 30", 7 * 990_000, () => {
    total_seen(index, 7, 30, (watcher, other) => points[other].x > points[watcher].x)
  })

  check("a round search of range 10 for each, on one core", 6_940_000, () => {
    points.sum(point => index.in_range(point, 10).count())
  })

  check(
    "a round search of the largest range",
    point_count,
    () => index.in_range(points[0], 1 << 56).count(),
  )
  var found = List.filled(point_count, Neighbour {})
  check("ranking every other bird, in a buffer for them all", point_count / 2, () => {
    index.nearest_in_sight(points[0], edit found, counts: id => id % 2 == 0)
  })

  check("ten searches with no range, all refused", 0, () => {
    points[..10].sum(point => index.nearest_in_sight(point, edit found[..7], counts: _ => false))
  })
}

fn beside_a_crowd() {
  Console.print("A flock that's all in one cell")
  index = Index.new(List.filled(point_count, Point { x: 900, y: 900, z: 900 }))
  check("seven each, of the other species", 7 * point_count, () => {
    total_seen(index, 7, none, (watcher, other) => watcher % 2 != other % 2)
  })

  check("itself and seven each, where all but seven birds come last", point_count - 7, () => {
    index.map_nearest(7, (id, found) => Int(found[7].id == id), include_self: true).sum()
  })

  // The crowd is inside the cube around each of these, but out of range.
  centres = List.filled_by(point_count, n => Point { x: u32(n % 100), y: u32(n / 10_000), z: 0 })
  check("a million round searches that fall short", 0, () => {
    centres.sum(centre => index.in_range(centre, 1000).count())
  })

  var found = [Neighbour {}; 7]
  check("a million searches in sight that fall short", 0, () => {
    centres.sum(
      centre => index.nearest_in_sight(centre, edit found, range: 1000, counts: _ => false)
    )
  })
}

fn in_a_cloud() {
  Console.print("A cloud with strays")
  var rng = random.new(1)
  points = List.filled_by(point_count, id => {
    (low, width) = if id % 500 == 0 { (0, 2_000_000) } else { (990_000, 100_000) }
    Point {
      x: u32(low + rng.below(width)),
      y: u32(low + rng.below(width)),
      z: u32(low + rng.below(width)),
    }
  })

  index = Index.new(points)
  check(
    "seven each, by map_nearest",
    7 * point_count,
    () => index.map_nearest(7, (_, found) => found.size).sum(),
  )
  check("the same, and itself", 8 * point_count, () => {
    index.map_nearest(7, (_, found) => found.size, include_self: true).sum()
  })

  check("seven each, with no range or test", 7 * point_count, () => total_seen(index, 7, none))
  check("the same, and itself", 8 * point_count, () => {
    total_seen(index, 7, none, include_self: true)
  })

  check("seven each, of one species in three", 7 * point_count, () => {
    total_seen(index, 7, none, (watcher, other) => watcher % 3 == other % 3)
  })
}

fn along_a_line() {
  Console.print("A line of 50,000")
  index = Index.new(List.filled_by(50_000, n => Point { x: u32(n), y: 0, z: 0 }))
  for (end, wanted) in [(0, 8), (49_999, 64)] {
    expected =
      List.filled_by(wanted + 1, n => Neighbour { id: (end - n).abs(), distance_squared: n * n })
    check("itself and {wanted} each, by map_nearest", 1, () => {
      index.map_nearest(wanted, (_, found) => Int(found == expected[..]), include_self: true)[end]
    })

    check("the same, in sight", 1, () => {
      index.map_nearest_in_sight(
        wanted,
        (_, found) => Int(found == expected[..]),
        include_self: true,
      )[end]
    })
  }
}

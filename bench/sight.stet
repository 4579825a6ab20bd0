// Times the searches that take a range or a test on a million points, and checks what they find.
// Most of these would take hours if a search's cost followed the whole flock.
import morton { Index, Neighbour, Point }
import ./million { check, point_count, total_seen }

fn main() {
  on_a_lattice()
  beside_a_crowd()
  in_a_cloud()
}

fn on_a_lattice() {
  Console.print("A lattice, with ten cells between its birds")
  points = million.lattice()
  index = Index.new(points)
  check("seven each, in range 10", 5_940_000, () => total_seen(index, 7, 10))
  check("the same, of which the corner's bird gets three", 3, () => {
    index.map_nearest_in_sight(7, (_, found) => found.size, range: 10)[0]
  })

  check("seven each, in range 9", 0, () => total_seen(index, 7, 9))
  check("seven each, in range 20, all refused", 0, () => total_seen(index, 7, 20, (_, _) => false))
  check("a million each, in range 10", 5_940_000, () => total_seen(index, point_count, 10))
  check("seven each, in the largest range", 7 * point_count, () => total_seen(index, 7, 1 << 56))
  check("seven each, of those with a greater x, in range 30", 7 * 990_000, () => {
    total_seen(index, 7, 30, (watcher, other) => points[other].x > points[watcher].x)
  })

  check("a round search of range 10 for each, on one core", 6_940_000, () => {
    points.sum(point => index.in_range(point, 10).count())
  })

  check(
    "a round search of the largest range",
    point_count,
    () => index.in_range(points[0], 1 << 56).count(),
  )
  var found = List.filled(point_count, Neighbour {})
  check("ranking every other bird, in a buffer for them all", point_count / 2, () => {
    index.nearest_in_sight(points[0], edit found, counts: id => id % 2 == 0)
  })

  check("ten searches with no range, all refused", 0, () => {
    points[..10].sum(point => index.nearest_in_sight(point, edit found[..7], counts: _ => false))
  })
}

fn beside_a_crowd() {
  Console.print("A flock that's all in one cell")
  index = Index.new(million.crowd())
  check("seven each, of the other species", 7 * point_count, () => {
    total_seen(index, 7, none, (watcher, other) => watcher % 2 != other % 2)
  })

  // The crowd is inside the cube around each of these, but out of range.
  centres = List.filled_by(point_count, n => Point { x: u32(n % 100), y: u32(n / 10_000), z: 0 })
  check("a million round searches that fall short", 0, () => {
    centres.sum(centre => index.in_range(centre, 1000).count())
  })

  var found = [Neighbour {}; 7]
  check("a million searches in sight that fall short", 0, () => {
    centres.sum(
      centre => index.nearest_in_sight(centre, edit found, range: 1000, counts: _ => false)
    )
  })
}

fn in_a_cloud() {
  Console.print("A cloud with strays")
  index = Index.new(million.cloud())
  check(
    "seven each, by map_nearest",
    7 * point_count,
    () => index.map_nearest(7, (_, found) => found.size).sum(),
  )
  check("seven each, with no range or test", 7 * point_count, () => total_seen(index, 7, none))
  check("seven each, of one species in three", 7 * point_count, () => {
    total_seen(index, 7, none, (watcher, other) => watcher % 3 == other % 3)
  })
}

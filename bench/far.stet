// Times single searches from far off a flat flock of a million, and checks what they find. Floats
// can't tell those birds apart, so a search that went by floats would measure most of them.
import math { tau }
import morton { Index, Neighbour, Point }
import random

const point_count = 1_000_000
const time_limit = 500us

fn main() {
  above_a_sheet()
  before_a_wall()
  off_any_sheet()
  at_worst()
}

// Stops the program unless the search finds what's expected in time.
fn check(title: Str, expected: [Neighbour], search: fn(edit [Neighbour]) -> Size) {
  report(title, time_of(expected, search))
}

fn show(title: Str, time: Duration) {
  Console.print("{"{time.micros()}".pad_start(6)} µs  {title}")
}

fn report(title: Str, time: Duration) {
  show(title, time)
  if time > time_limit { panic("that took more than half a millisecond") }
}

// Returns the best of several times, since the machine may be busy.
fn time_of(expected: [Neighbour], search: fn(edit [Neighbour]) -> Size) -> Duration {
  var found = [Neighbour {}; 7], best = 1h
  for _ in 0..5 {
    start = Clock.monotonic()
    count = search(edit found)
    best = min(best, Clock.monotonic() - start)
    if found[..count] != expected { panic("a search found {found[..count]}, and not {expected}") }
  }

  best
}

// Each bird's squared distance is the square of the height, plus its extra.
fn birds_at(height: Int, ids: [Int], extras: [Int]) -> List<Neighbour> {
  List.filled_by(ids.size, n => {
    Neighbour { id: ids[n], distance_squared: height * height + extras[n] }
  })
}

fn above_a_sheet() {
  Console.print("A sheet of 1,000 by 1,000 cells")
  index =
    Index.new(List.filled_by(point_count, n => Point { x: u32(n % 1000), y: u32(n / 1000), z: 0 }))
  ids = [500_500, 499_500, 500_499, 500_501, 501_500, 499_499, 499_501]
  for height in [100, 100_000, 2_000_000] {
    centre = Point { x: 500, y: 500, z: u32(height) }
    expected = birds_at(height, ids, [0, 1, 1, 1, 1, 2, 2])
    check(
      "from {height.with_commas()} up",
      expected,
      (edit found) => index.nearest(centre, edit found),
    )
    check(
      "the same, in sight",
      expected,
      (edit found) => index.nearest_in_sight(centre, edit found),
    )
  }

  top = Point { x: 500, y: 500, z: 2_000_000 }
  odd_ids = [500_499, 500_501, 499_499, 499_501, 501_499, 501_501, 498_499]
  check("just odd ids", birds_at(top.z, odd_ids, [1, 1, 2, 2, 2, 2, 5]), (edit found) => {
    index.nearest_in_sight(top, edit found, counts: id => id % 2 == 1)
  })

  check("in a range that reaches one bird", birds_at(top.z, [500_500], [0]), (edit found) => {
    index.nearest_in_sight(top, edit found, range: 2_000_000)
  })

  check("in a range that falls short", [], (edit found) => {
    index.nearest_in_sight(top, edit found, range: 1_999_999)
  })
}

fn before_a_wall() {
  Console.print("A wall at the end of the world")
  index = Index.new(List.filled_by(point_count, n => {
    Point { x: morton.max_coordinate, y: u32(n % 1000), z: u32(n / 1000) }
  }))

  origin = Point { x: 0, y: 0, z: 0 }
  expected = birds_at(2_097_151, [0, 1, 1000, 1001, 2, 2000, 1002], [0, 1, 1, 2, 4, 4, 5])
  check("from the other end", expected, (edit found) => index.nearest(origin, edit found))
  check("the same, in sight", expected, (edit found) => index.nearest_in_sight(origin, edit found))
}

// A square of birds that faces along one axis. They're `spacing` cells apart, or that on average.
data Sheet { axis: Size, corner: [Int; 3], spacing: Int, is_scattered: Bool }

const world_width = morton.max_coordinate + 1

// Counts two coordinates along the sheet and then one across it.
fn Sheet.point(self, cell: [Int; 3]) -> Point {
  Point {
    x: u32(cell[(2 - @axis) % 3]),
    y: u32(cell[(3 - @axis) % 3]),
    z: u32(cell[(4 - @axis) % 3]),
  }
}

fn Sheet.birds(self, edit rng: random.Rng) -> List<Point> {
  var birds = List<Point>()
  for n in 0..point_count {
    (u, v) = if @is_scattered {
      (rng.below(1000 * @spacing), rng.below(1000 * @spacing))
    } else {
      (n % 1000 * @spacing, n / 1000 * @spacing)
    }

    birds.push(@point([@corner[0] + u, @corner[1] + v, @corner[2]]))
  }

  rng.shuffle(edit birds)
  birds
}

// Picks a place on either side, at any height, that's over the sheet, its edge or anywhere else.
fn Sheet.any_centre(self, edit rng: random.Rng) -> Point {
  var cell = @corner
  for k in 0..2 {
    (over, edge) = (cell[k] + rng.below(1000 * @spacing), cell[k] + rng.below(2) * 999 * @spacing)
    cell[k] = [over, over, edge, rng.below(world_width)][rng.below(4)]
  }

  cell[2] += (rng.below(world_width) - cell[2]) / [1, 1, 1, 10, 100, 10_000][rng.below(6)]
  @point(cell)
}

fn off_any_sheet() {
  Console.print("The slowest of 20 places off each of these sheets, by every kind of search")
  var rng = random.new(1)
  for axis in 0..3 {
    for (spacing, is_scattered) in [(1, false), (1, true), (7, false), (30, true), (2000, false)] {
      room = world_width - 1000 * spacing
      corner = [rng.below(room), rng.below(room), rng.below(world_width)]
      sheet = Sheet { axis, corner, spacing, is_scattered }
      birds = sheet.birds(edit rng)
      index = Index.new(birds)
      var slowest = 0s
      for _ in 0..20 {
        slowest = max(slowest, slowest_from(sheet.any_centre(edit rng), index, birds))
      }

      kind = if is_scattered { "scattered" } else { "in rows" }
      report("facing along {["x", "y", "z"][axis]}, {spacing} apart, {kind}", slowest)
    }
  }
}

fn slowest_from(centre: Point, index: Index, birds: [Point]) -> Duration {
  nearest = plain_nearest(birds, centre, _ => true)
  odd = plain_nearest(birds, centre, id => id % 2 == 1)

  // This reaches the nearest at most, though it may be less than a cell short of all the others.
  range = nearest[0].distance_squared.isqrt()
  in_range = nearest.filter(bird => bird.distance_squared <= range * range)

  times = [
    time_of(nearest, (edit found) => index.nearest(centre, edit found)),
    time_of(nearest, (edit found) => index.nearest_in_sight(centre, edit found)),
    time_of(
      odd,
      (edit found) => index.nearest_in_sight(centre, edit found, counts: id => id % 2 == 1),
    ),
    time_of(in_range, (edit found) => index.nearest_in_sight(centre, edit found, range: range)),
    time_of(in_range, (edit found) => {
      all = index.in_range(centre, range).list().sorted_by(bird => bird.id)
      for at, bird in all { found[at] = bird }
      all.size
    }),
  ]

  times.max() else never
}

// From these places no bounds can rule a bird out, so the time limit doesn't apply.
fn at_worst() {
  Console.print("Places that are about as far from every bird")
  ring = List.filled_by(point_count, n => {
    angle = tau * F64(n) / F64(point_count)
    Point { x: on_ring(angle.cos()), y: on_ring(angle.sin()), z: 0 }
  })

  middle = Point { x: on_ring(0.0), y: on_ring(0.0), z: 0 }
  show("the middle of a ring", slowest_from(middle, Index.new(ring), ring))

  slanted = List.filled_by(point_count, n => Point {
    x: u32(n % 1000),
    y: u32(999 - n % 1000),
    z: u32(n / 1000),
  })

  far_off = Point { x: 2_000_000, y: 2_000_000, z: 500 }
  show("far off a slanted sheet", slowest_from(far_off, Index.new(slanted), slanted))
}

fn on_ring(part: F64) -> morton.Coordinate {
  u32((1e6 + 1e6 * part).round().to_int_clamped(0, 2_000_000))
}

// Measures every bird, and keeps the nearest seven that count.
fn plain_nearest(birds: [Point], centre: Point, counts: morton.Test) -> List<Neighbour> {
  var best = List<Neighbour>()
  for id, p in birds {
    (dx, dy, dz) = (Int(p.x) - centre.x, Int(p.y) - centre.y, Int(p.z) - centre.z)
    distance_squared = dx * dx + dy * dy + dz * dz
    if counts(id) and (best.size < 7 or distance_squared < best[6].distance_squared) {
      best.push(Neighbour { id, distance_squared })
      best.sort_by(bird => (bird.distance_squared, bird.id))
      best.truncate(7)
    }
  }

  best
}

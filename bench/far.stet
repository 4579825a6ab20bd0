// Times single searches from far off a flat flock of a million, and checks what they find. Floats
// can't tell those birds apart, so a search that went by floats would measure most of them.
import morton { Index, Neighbour, Point }

const point_count = 1_000_000
const time_limit = 500us

fn main() {
  above_a_sheet()
  before_a_wall()
}

// Stops the program unless the search finds what's expected in time.
fn check(title: Str, expected: [Neighbour], search: fn(edit [Neighbour]) -> Size) {
  time = time_of(expected, search)
  Console.print("{"{time.micros()}".pad_start(6)} µs  {title}")
  if time > time_limit { panic("that took more than half a millisecond") }
}

// Returns the best of several times, since the machine may be busy.
fn time_of(expected: [Neighbour], search: fn(edit [Neighbour]) -> Size) -> Duration {
  var found = [Neighbour {}; 7], best = 1h
  for _ in 0..5 {
    start = Clock.monotonic()
    count = search(edit found)
    best = min(best, Clock.monotonic() - start)
    if found[..count] != expected { panic("a search found {found[..count]}, and not {expected}") }
  }

  best
}

// Each bird's squared distance is the square of the height, plus its extra.
fn birds_at(height: Int, ids: [Int], extras: [Int]) -> List<Neighbour> {
  List.filled_by(ids.size, n => {
    Neighbour { id: ids[n], distance_squared: height * height + extras[n] }
  })
}

fn above_a_sheet() {
  Console.print("A sheet of 1,000 by 1,000 cells")
  index =
    Index.new(List.filled_by(point_count, n => Point { x: u32(n % 1000), y: u32(n / 1000), z: 0 }))
  ids = [500_500, 499_500, 500_499, 500_501, 501_500, 499_499, 499_501]
  for height in [100, 100_000, 2_000_000] {
    centre = Point { x: 500, y: 500, z: u32(height) }
    expected = birds_at(height, ids, [0, 1, 1, 1, 1, 2, 2])
    check(
      "from {height.with_commas()} up",
      expected,
      (edit found) => index.nearest(centre, edit found),
    )
    check(
      "the same, in sight",
      expected,
      (edit found) => index.nearest_in_sight(centre, edit found),
    )
  }

  top = Point { x: 500, y: 500, z: 2_000_000 }
  odd_ids = [500_499, 500_501, 499_499, 499_501, 501_499, 501_501, 498_499]
  check("just odd ids", birds_at(top.z, odd_ids, [1, 1, 2, 2, 2, 2, 5]), (edit found) => {
    index.nearest_in_sight(top, edit found, counts: id => id % 2 == 1)
  })

  check("in a range that reaches one bird", birds_at(top.z, [500_500], [0]), (edit found) => {
    index.nearest_in_sight(top, edit found, range: 2_000_000)
  })

  check("in a range that falls short", [], (edit found) => {
    index.nearest_in_sight(top, edit found, range: 1_999_999)
  })
}

fn before_a_wall() {
  Console.print("A wall at the end of the world")
  index = Index.new(List.filled_by(point_count, n => {
    Point { x: morton.max_coordinate, y: u32(n % 1000), z: u32(n / 1000) }
  }))

  origin = Point { x: 0, y: 0, z: 0 }
  expected = birds_at(2_097_151, [0, 1, 1000, 1001, 2, 2000, 1002], [0, 1, 1, 2, 4, 4, 5])
  check("from the other end", expected, (edit found) => index.nearest(origin, edit found))
  check("the same, in sight", expected, (edit found) => index.nearest_in_sight(origin, edit found))
}

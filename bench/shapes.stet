// Times the searches on 50,000 points in several shapes, including awkward ones, and checks a
// sample of the answers against every point.
import morton { Box, Index, Neighbour, Point }
import random
import extra/timing

const point_count = 50_000
const flockmate_count = 7
const middle = 1_048_576.0

type Shape = cube | cloud | sheet | line | shell | clumps | strays | lattice | one_cell

fn Shape.place(self, id: Size, edit rng: random.Rng) -> Point {
  (a, b, c) = (rng.normal(), rng.normal(), rng.normal())
  match self {
    :cube =>
      around_middle(2e6 * (rng.float() - 0.5), 2e6 * (rng.float() - 0.5), 2e6 * (rng.float() - 0.5))
    :cloud => around_middle(9e4 * a, 3e4 * b, 5e4 * c)
    :sheet => around_middle(1e5 * a, 1e5 * b, 4e4 * a + 3e4 * b)
    :line => around_middle(2e5 * a, 0.0, 0.0)
    :shell => {
      scale = 5e5 / (a * a + b * b + c * c).sqrt()
      around_middle(scale * a, scale * b, scale * c)
    }
    :clumps => {
      clump = F64(id % 5000)
      around_middle(
        9e5 * clump.sin() + a,
        9e5 * (1.7 * clump).sin() + b,
        9e5 * (2.9 * clump).sin() + c,
      )
    }
    :strays => {
      spread = if id % 100 == 0 { 2e5 } else { 300.0 }
      around_middle(spread * a, spread * b, spread * c)
    }
    :lattice => around_middle(F64(id % 37), F64(id / 37 % 37), F64(id / 37 / 37))
    :one_cell => around_middle(0.0, 0.0, 0.0)
  }
}

fn around_middle(x: F64, y: F64, z: F64) -> Point { Point { x: cell(x), y: cell(y), z: cell(z) } }

fn cell(offset: F64) -> morton.Coordinate {
  u32((middle + offset).to_int_clamped(0, morton.max_coordinate))
}

// Finds every point's flockmates. Returning the sum of their ids keeps the work from being dropped.
fn search_nearest(index: Index, points: [Point]) -> Int {
  var found = [Neighbour {}; flockmate_count], sum = 0
  for id in index.ids {
    count = index.nearest(points[id], edit found, except: id)
    sum += found[..count].sum(neighbour => neighbour.id)
  }

  sum
}

fn search_all(index: Index) -> Int {
  index.map_nearest(flockmate_count, (_, found) => found.sum(neighbour => neighbour.id)).sum()
}

// Stops the program unless asking for every point's flockmates at once gives what asking for each
// does.
fn check_all(index: Index, points: [Point]) {
  agreed = index.map_nearest(flockmate_count, (id, together) => {
    var found = [Neighbour {}; flockmate_count]
    count = index.nearest(points[id], edit found, except: id)
    (id, found[..count] == together)
  })

  for id in 0..points.size {
    if agreed[id] != (id, true) { panic("point {id} has the wrong neighbours in map_nearest") }
  }
}

fn count_inside(index: Index, boxes: [Box]) -> Int { boxes.sum(box => index.in_box(box).count()) }

// Stops the program unless both searches agree with checking every point. Returns a box that just
// holds the point's flockmates.
fn check(index: Index, points: [Point], id: Size) -> Box {
  centre = points[id]
  var all = List<Neighbour>(), found = [Neighbour {}; flockmate_count]
  for other, point in points {
    distance_squared = gaps(point, centre).sum(gap => gap * gap)
    if other != id { all.push(Neighbour { id: other, distance_squared }) }
  }

  all.sort_by_int(neighbour => neighbour.distance_squared)
  count = index.nearest(centre, edit found, except: id)
  if found[..count] != all[..flockmate_count] { panic("point {id} has the wrong neighbours") }

  radius = all[flockmate_count - 1].distance_squared.isqrt()
  box = Box.around(centre, radius)
  var inside = List<Size>()
  for other, point in points {
    if gaps(point, centre).all(gap => gap.abs() <= radius) { inside.push(other) }
  }

  if index.in_box(box).list().sorted() != inside { panic("the box around point {id} is wrong") }
  box
}

fn gaps(a: Point, b: Point) -> [Int; 3] { [Int(a.x) - b.x, Int(a.y) - b.y, Int(a.z) - b.z] }

fn main() {
  Console.print("Nanoseconds for each point or query. Indexing and `at once` use every core.")
  Console.print("shape         index  7 nearest    at once        box  (points in a box)")
  for shape in Shape.all {
    var rng = random.new(1), points = List<Point>(), boxes = List<Box>()
    for id in 0..point_count { points.push(shape.place(id, edit rng)) }
    index = Index.new(points)
    for id in 0..point_count by 250 { boxes.push(check(index, points, id)) }
    check_all(index, points)

    // Each timed call goes through all the points, or all the boxes.
    report = timing.run(timing.Options { time_per_case: 300ms, rounds: 5 }, (edit bench) => {
      bench.time("index", timing.inputs([points]), all => Index.new(all).ids[0])
      bench.time("nearest", timing.inputs([points]), all => search_nearest(index, all))
      bench.time("at once", timing.inputs([index]), all => search_all(all))
      bench.time("box", timing.inputs([boxes]), all => count_inside(index, all))
    })

    var line = shape.name.pad_end(8)
    for i, count in [point_count, point_count, point_count, boxes.size] {
      line.add((report.cases[i].best() / F64(count)).to_fixed(0).pad_start(11))
    }

    Console.print("{line}  ({count_inside(index, boxes) / boxes.size})")
  }
}

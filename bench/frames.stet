// Times the frames of a simulation whose flock folds into sheets and clumps. Each frame indexes the
// birds, finds their flockmates and the birds nearest to some places, and searches some boxes.
import cli
import morton { Box, Index, Neighbour, Point }
import parallel
import random

data Options {
  birds: BirdCount = 50_000,
  frames: FrameCount = 300,
  calls: Calls = :at_once,  // how the flockmates are asked for
}

type BirdCount = Int where it > flockmate_count
type FrameCount = Int where it > 0
type Calls = at_once | by_id | along_curve

Options is cli.Cli { calls as "--calls" }

const flockmate_count = 7
const place_count = 100
const box_count = 1000

// Returns where a bird is. In a sheet, birds are several hundred cells apart.
fn position(id: Size, birds: Size, time: F64) -> Point {
  var rng = random.new(id)
  size = 400.0 * F64(birds).sqrt()
  phase = 7.0 * rng.float()
  flutter = 300.0 * (phase + 5.0 * time).sin()
  if id % 500 == 0 {  // A straggler.
    cell_at(2.5e5 * rng.normal() + flutter, 2.5e5 * rng.normal(), 2.5e5 * rng.normal())
  } else if id % 5 < 3 {  // One of three sheets.
    (u, v, sheet) = (2.0 * rng.float() - 1.0, 2.0 * rng.float() - 1.0, F64(id % 5))
    fold = 4.0 * u + 2.0 * sheet + time
    cell_at(
      size * (0.5 * u + 0.2 * fold.sin()) + 400.0 * rng.normal(),
      size * 0.4 * v + flutter,
      size * (0.2 * (fold + 2.0 * v).cos() + 0.1 * sheet) + 400.0 * rng.normal(),
    )
  } else {  // One of forty clumps, of which some are far denser than others.
    clump = F64(rng.below(40))
    spread = F64(birds).cbrt() * (20.0 + 4.0 * clump)
    cell_at(
      size * 0.7 * (clump + 0.3 * time).sin() + spread * rng.normal(),
      size * 0.5 * (1.7 * clump - 0.2 * time).sin() + spread * rng.normal(),
      size * 0.4 * (2.9 * clump).sin() + spread * rng.normal() + flutter,
    )
  }
}

// Counts cells from the middle of the world.
fn cell_at(x: F64, y: F64, z: F64) -> Point { Point { x: cell(x), y: cell(y), z: cell(z) } }

fn cell(offset: F64) -> morton.Coordinate {
  u32((1_048_576.0 + offset).to_int_clamped(0, morton.max_coordinate))
}

// Half of the places are close to a bird, and the others are anywhere in the world.
fn any_place(number: Size, points: [Point], edit rng: random.Rng) -> Point {
  if number % 2 == 1 {
    return cell_at(5e5 * rng.normal(), 5e5 * rng.normal(), 5e5 * rng.normal())
  }

  bird = points[rng.below(points.size)]
  Point { x: bird.x ^ 700, y: bird.y ^ 300, z: bird.z ^ 500 }
}

// Most boxes just hold a bird's flockmates, and one in 200 holds thousands of birds.
fn any_box(number: Size, index: Index, points: [Point], edit rng: random.Rng) -> Box {
  id = rng.below(points.size)
  var found = [Neighbour {}; flockmate_count]
  _ = index.nearest(points[id], edit found, except: id)
  radius = found[flockmate_count - 1].distance_squared.isqrt()
  Box.around(points[id], if number % 200 == 0 { 20_000 } else { min(radius, 5000) })
}

// Stands in for steering. It depends on every part of an answer, so that two builds can be
// compared.
fn digest(found: [Neighbour]) -> u64 {
  var sum: u64 = 0
  for each in found {
    sum = sum *% 3 +% u64.wrap(each.id) +% u64.wrap(each.distance_squared)
  }

  sum
}

fn digest_nearest(index: Index, centre: Point, except: Size? = none) -> u64 {
  var found = [Neighbour {}; flockmate_count]
  count = index.nearest(centre, edit found, except)
  digest(found[..count])
}

fn digest_flockmates(index: Index, points: [Point], calls: Calls) -> List<u64> {
  match calls {
    :at_once => index.map_nearest(flockmate_count, (_, found) => digest(found))
    :by_id => parallel.filled_by(points.size, id => digest_nearest(index, points[id], id))
    :along_curve => parallel.map(index.ids, id => digest_nearest(index, points[id], id))
  }
}

type Part = indexing | flockmates | places | boxes

type Stopwatch { totals: [Duration; 4] = [0s; 4] }

fn Stopwatch.time<T: Owned>(edit self, part: Part, work: fn() -> T) -> T {
  start = Clock.monotonic()
  answer = work()
  @totals[Int(part)] += Clock.monotonic() - start
  answer
}

fn main() -> u8 {
  options = cli.read<Options>("frames") catch e { return cli.report(e) }
  var watch = Stopwatch {}, rng = random.new(1), checksum: u64 = 0, boxed = 0
  var points = List.filled(options.birds, Point { x: 0, y: 0, z: 0 })
  for frame in 0..options.frames {
    time = 0.005 * F64(frame)
    points.parallel_each((id, edit point) => { point = position(id, options.birds, time) })
    index = watch.time(:indexing, () => Index.new(points))
    for each in watch.time(:flockmates, () => digest_flockmates(index, points, options.calls)) {
      checksum = checksum +% each
    }

    places = List.filled_by(place_count, number => any_place(number, points, edit rng))
    watch.time(:places, () => {
      for place in places { checksum = checksum +% digest_nearest(index, place) }
    })

    boxes = List.filled_by(box_count, number => any_box(number, index, points, edit rng))
    watch.time(:boxes, () => {
      for box in boxes {
        for id in index.in_box(box) {
          checksum = checksum *% 3 +% u64.wrap(id)
          boxed += 1
        }
      }
    })
  }

  Console.print(
    "checksum {checksum.hex(16)}, with {boxed / options.frames} birds in a frame's boxes"
  )
  var line = "Microseconds a frame:", total = 0s
  for part in Part.all {
    line.add(" {part.name} {(watch.totals[Int(part)] / options.frames).micros()},")
    total += watch.totals[Int(part)]
  }

  Console.print("{line} in all {(total / options.frames).micros()}")
  0
}

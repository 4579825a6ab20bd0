// A made-up murmuration. Each starling steers by the seven nearest flockmates that it can see,
// stays near the roost and flees from a falcon. Lengths are in metres, and times in seconds.
import morton { Index, Neighbour, Point }
import random
import ./sight { Sight }
import ./vector { Vector, vector }

const flockmate_count = 7
const frame_time = 0.1
const starling_speed = 11.0
const falcon_speed = 19.0
const fear_range = 14

// With cells of a millimetre, the world is 2 km wide. The roost is in the middle of it.
const cells_per_metre = 1000

pub data Bird {
  position: Vector,
  velocity: Vector,
  saw_too_few: Bool = false,  // Whether it saw fewer than seven flockmates in the last frame.
}

pub type Flock {
  pub readonly starlings: List<Bird>,
  pub readonly falcon: Bird,
  sight: Sight = Sight.new(),
  frame: Size = 0,
}

// The birds start as a flat cloud, with about two cubic metres each.
pub fn Flock.new(count: Size, seed: Int, sight: Sight = Sight.new()) -> Flock {
  var rng = random.new(seed), starlings = List<Bird>()
  size = F64(count).cbrt()
  for _ in 0..count {
    direction = vector(rng.normal(), rng.normal(), rng.normal()).with_length(rng.float().cbrt())
    position = vector(1.5 * direction.x, 0.8 * direction.y, 0.4 * direction.z).times(size)
    heading = vector(3.0 + rng.normal(), rng.normal(), rng.normal())
    starlings.push(Bird { position, velocity: heading.with_length(starling_speed) })
  }

  falcon = Bird {
    position: vector(2.0 * size, 0.0, size),
    velocity: vector(-falcon_speed, 0.0, 0.0),
  }

  Flock { starlings, falcon, sight }
}

// Moves every bird on by one frame, and returns how many starlings were near the falcon.
pub fn Flock.advance(edit self) -> Size {
  points = @starlings.map(bird => cell_of(bird.position))
  index = Index.new(points)

  var is_afraid = List.filled(points.size, false)
  for near in index.in_range(cell_of(@falcon.position), fear_range * cells_per_metre) {
    is_afraid[near.id] = true
  }

  @starlings = @watch(index, (id, flockmates) => {
    bird = @starlings[id]
    var force = flocking(bird, flockmates, @starlings).plus(homing(bird, F64(@frame) * frame_time))
    if is_afraid[id] { force = force.plus(fleeing(bird, @falcon)) }
    Bird { ..bird.flown(force, starling_speed), saw_too_few: flockmates.size < flockmate_count }
  })

  // The falcon picks a new starling to chase every few seconds.
  if not @starlings.is_empty() {
    prey = @starlings[@frame / 60 % @starlings.size]
    @falcon = @falcon.flown(prey.position.minus(@falcon.position).with_length(16.0), falcon_speed)
  }

  @frame += 1
  is_afraid.count(each => each)
}

// Steers each starling by the nearest flockmates that it can see.
fn Flock.watch(self, index: Index, steer: pure fn(Size, [Neighbour]) -> Bird) -> List<Bird> {
  // This gives the same answers, and is quicker.
  if @sight.is_unlimited() { return index.map_nearest(flockmate_count, steer) }

  range: Size? = if @sight.range is some(metres) { metres * cells_per_metre } else { none }
  index.map_nearest_in_sight(flockmate_count, steer, range, (watcher, other) => {
    bird = @starlings[watcher]
    not @sight.hides(bird.velocity, @starlings[other].position.minus(bird.position))
  })
}

// A bird flies the way its flockmates do, closes up on them, and backs off from any that's too
// near.
fn flocking(bird: Bird, flockmates: [Neighbour], starlings: [Bird]) -> Vector {
  var force = vector(0.0, 0.0, 0.0)
  for flockmate in flockmates {
    other = starlings[flockmate.id]
    gap = other.position.minus(bird.position)
    force = force.plus(other.velocity.minus(bird.velocity).times(0.9))
    force = force.plus(gap.with_length(4.0 * min(gap.length() - 1.1, 0.4)))
  }

  force
}

// The pull of the roost grows with distance. Slow swirls in the air fold the flock into sheets.
fn homing(bird: Bird, time: F64) -> Vector {
  p = bird.position
  swirl = vector(
    (p.z / 17.0 + 0.31 * time).sin(),
    (p.x / 29.0 - 0.23 * time).sin(),
    (p.x / 23.0 + p.y / 31.0 + 0.4 * time).sin(),
  )

  vector(-0.035 * p.x, -0.05 * p.y, -0.11 * p.z).plus(swirl.times(2.5))
}

fn fleeing(bird: Bird, falcon: Bird) -> Vector {
  away = bird.position.minus(falcon.position)
  away.with_length(5.0 * max(F64(fear_range) - away.length(), 0.0))
}

fn Bird.flown(self, force: Vector, speed: F64) -> Bird {
  velocity = @velocity.plus(force.times(frame_time)).with_length(speed)
  Bird { position: @position.plus(velocity.times(frame_time)), velocity }
}

fn cell_of(position: Vector) -> Point {
  Point { x: coordinate(position.x), y: coordinate(position.y), z: coordinate(position.z) }
}

fn coordinate(metres: F64) -> morton.Coordinate {
  cells = (metres * F64(cells_per_metre) + F64(morton.max_coordinate) / 2.0).round()
  u32(cells.to_int(0, morton.max_coordinate) else panic("a bird has strayed 1 km from the roost"))
}

test "a small flock stays near the roost, and the falcon scares some of it" {
  var flock = Flock.new(40, seed: 1), scares = 0
  for _ in 0..200 { scares += flock.advance() }
  expect flock.starlings.size == 40 and flock.starlings.all(bird => bird.position.length() < 150.0)
  expect scares > 0
}

test "flockmates come to fly the same way" {
  var flock = Flock.new(100, seed: 2)
  before = agreement(flock)
  for _ in 0..8 { _ = flock.advance() }
  expect before < 0.92 and agreement(flock) > 0.95
}

// This is 1 if the birds all have the same heading, and near 0 if they have nothing in common.
fn agreement(flock: Flock) -> F64 {
  var total = vector(0.0, 0.0, 0.0)
  for bird in flock.starlings { total = total.plus(bird.velocity.with_length(1.0)) }
  total.length() / F64(flock.starlings.size)
}

test "a flock can have fewer birds than one starling watches" {
  count = each(0, 1, 7)
  var flock = Flock.new(count, seed: 3)
  for _ in 0..3 { _ = flock.advance() }
  expect flock.starlings.size == count
}

test "the falcon scares those within its range, and none in the corners of a cube" {
  places = [
    vector(14.0, 0.0, 0.0),
    vector(8.0, 8.0, 8.0),
    vector(9.0, 9.0, 9.0),
    vector(0.0, -14.01, 0.0),
  ]
  var flock = Flock { starlings: places.map(eastbound), falcon: eastbound(vector(0.0, 0.0, 0.0)) }
  expect flock.advance() == 2
}

fn eastbound(position: Vector) -> Bird {
  Bird { position, velocity: vector(starling_speed, 0.0, 0.0) }
}

// Returns how many of a line of starlings, a metre apart and nose to tail, saw too few.
fn short_in_line(count: Size, sight: Sight) -> Size {
  starlings = List.filled_by(count, n => eastbound(vector(F64(n), 0.0, 0.0)))
  var flock = Flock { starlings, falcon: eastbound(vector(0.0, 99.0, 0.0)), sight }
  _ = flock.advance()
  flock.starlings.count(bird => bird.saw_too_few)
}

test "a starling only watches those that are in range and not behind it" {
  expect short_in_line(20, Sight.new()) == 0 and short_in_line(5, Sight.new()) == 5
  expect short_in_line(20, Sight.new(range: 4)) == 6
  expect short_in_line(20, Sight.new(range: each(0, 3))) == 20
  expect short_in_line(20, Sight.new(blind: 90)) == 7
  expect short_in_line(20, Sight.new(range: 6, blind: 90)) == 20
}

test "a starling isn't steered by one that's behind it" {
  (leader, falcon) = (eastbound(vector(0.0, 0.0, 0.0)), eastbound(vector(0.0, 99.0, 0.0)))
  follower = eastbound(vector(-3.0, 1.0, 0.0))
  var alone = Flock { starlings: [leader], falcon }
  var pair = Flock { starlings: [leader, follower], falcon, sight: Sight.new(blind: 90) }
  _ = (alone.advance(), pair.advance())
  expect pair.starlings[0] == alone.starlings[0]
}

test "sight that reaches the whole flock flies it as no limit does" {
  var limited = Flock.new(60, seed: 4, Sight.new(range: 4000)), free = Flock.new(60, seed: 4)
  for _ in 0..3 { expect limited.advance() == free.advance() }
  expect limited.starlings == free.starlings
}

fn at(x: Coordinate, y: Coordinate, z: Coordinate) -> Point { Point { x, y, z } }

// Interleaves one bit at a time.
fn plain_encode(point: Point) -> u64 {
  var key: u64 = 0
  for i in reverse 0..21 {
    for coordinate in [point.z, point.y, point.x] { key = key * 2 + ((coordinate >> i) & 1) }
  }

  key
}

test "x has the lowest bit of a key, then y, then z" {
  expect encode(at(0, 0, 0)) == 0
  expect encode(at(1, 0, 0)) == 1 and encode(at(0, 1, 0)) == 2 and encode(at(0, 0, 1)) == 4
  expect encode(at(5, 9, 1)) == 0b010_001_000_111
  expect encode(at(max_coordinate, max_coordinate, max_coordinate)) == 0x7fff_ffff_ffff_ffff
}

test "the masks do what a loop over the bits does" (point: Point) {
  expect encode(point) == plain_encode(point)
  expect decode(encode(point)) == point
}

test "numbers outside the world aren't coordinates or keys" {
  expect Coordinate.of(-1) is none and Coordinate.of(1 << 21) is none
  expect Key.of(u64(1) << 63) is none
}

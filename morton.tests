import ./helpers/flocks { at }
import ./helpers/plain { plain_encode }

test "x has the lowest bit of a key, then y, then z" {
  expect encode(at(0, 0, 0)) == 0
  expect encode(at(1, 0, 0)) == 1 and encode(at(0, 1, 0)) == 2 and encode(at(0, 0, 1)) == 4
  expect encode(at(5, 9, 1)) == 0b010_001_000_111
  expect encode(at(max_coordinate, max_coordinate, max_coordinate)) == 0x7fff_ffff_ffff_ffff
}

test "the masks do what a loop over the bits does" (point: Point) {
  expect encode(point) == plain_encode(point)
  expect decode(encode(point)) == point
}

test "numbers outside the world aren't coordinates or keys" {
  expect Coordinate.of(-1) is none and Coordinate.of(1 << 21) is none
  expect Key.of(u64(1) << 63) is none
}

fn plain_step(key: Key, dx: Int, dy: Int, dz: Int) -> Key? {
  from = decode(key)
  x = try Coordinate.of(Int(from.x) + dx)
  y = try Coordinate.of(Int(from.y) + dy)
  z = try Coordinate.of(Int(from.z) + dz)
  encode(at(x, y, z))
}

test "a step is decoding, moving and encoding again" (
  key: Key,
  dx: Offset,
  dy: Offset,
  dz: Offset,
) {
  expect step(key, dx, dy, dz) == plain_step(key, dx, dy, dz)
}

test "every step is right at the world's edges, and where a carry runs through every bit" {
  places: [Coordinate; 4] = [0, (1 << 20) - 1, 1 << 20, max_coordinate]
  key = encode(at(each(places), each(places), each(places)))
  for dx in -1..=1 {
    for dy in -1..=1 {
      for dz in -1..=1 { expect step(key, dx, dy, dz) == plain_step(key, dx, dy, dz) }
    }
  }
}

test "the edge of the world is reported, but a step along it is fine" {
  key = encode(at(0, 7, max_coordinate))
  expect step(key, dx: -1) is none and step(key, dz: 1) is none
  expect step(key, dy: 1) == encode(at(0, 8, max_coordinate))
}

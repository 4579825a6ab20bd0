import ./helpers/flocks { at }

test "a box includes both corners, given in either order" {
  box = Box.between(at(5, 2, 9), at(3, 4, 9))
  expect box.has(encode(at(3, 2, 9))) and box.has(encode(at(5, 4, 9)))
  expect not box.has(encode(at(6, 4, 9))) and not box.has(encode(at(4, 3, 8)))
}

test "a box around a cell stops at the edge of the world" {
  top: Coordinate = max_coordinate
  expect Box.around(at(1, 10, top), 3) == Box.between(at(0, 7, top - 3), at(4, 13, top))
  expect Box.around(at(1, 10, top), 1 << 40) == Box.between(at(0, 0, 0), at(top, top, top))
}

test "the next key in a box is the one that walking the curve would reach" {
  // These are all the boxes, and all the keys, of a world of 4 by 4 by 4 cells.
  for low in 0..64 {
    for high in low..64 {
      box = Box.between(decode(u64(low)), decode(u64(high)))
      var next: Key? = none
      for key in reverse 0..=64 {
        if box.has(u64(key)) { next = u64(key) }
        expect box.next_key(u64(key)) == next
      }
    }
  }
}

test "a jump can cross the middle of the world" {
  middle: Coordinate = 1 << 20
  box = Box.between(at(0, 0, middle - 1), at(0, 0, middle))
  expect box.next_key(encode(at(1, 0, middle - 1))) == encode(at(0, 0, middle))
  expect box.next_key(encode(at(1, 0, middle))) is none
}

// Finds the next key by halving the curve. `from..from + 2^bits` is a block of cells, whose first
// and last keys are its corners.
fn plain_next_key(box: Box, key: Key, from: u64 = 0, bits: Int = 63) -> Key? {
  last = from + (u64(1) << bits) - 1
  (a, b, low, high) = (decode(from), decode(last), decode(box.low), decode(box.high))
  if last < key or b.x < low.x or b.y < low.y or b.z < low.z { return none }
  if a.x > high.x or a.y > high.y or a.z > high.z { return none }
  if bits == 0 { return from }
  plain_next_key(box, key, from, bits - 1)
    else plain_next_key(box, key, from + (u64(1) << (bits - 1)), bits - 1)
}

test "the next key is right in a box of any size" (a: Point, b: Point, key: Key, flip: u8) {
  box = Box.between(a, b)
  expect box.next_key(key) == plain_next_key(box, key)

  // A key at random is seldom near the box, so also try one bit away from each corner.
  for corner_key in [box.low, box.high] {
    near = corner_key ^ (u64(1) << (flip % 63))
    expect box.next_key(near) == plain_next_key(box, near)
  }
}

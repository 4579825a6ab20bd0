// Morton keys for a world of 2^21 cells along each of three axes.
//
// A key interleaves the bits of a cell's coordinates, so sorting by key lays the cells along a
// curve that mostly keeps near ones together.

pub module

// A user's build and release prove these guards again. After changing a function that's
// `pub inline` or generic, or takes a test, run slow/as_a_user.sh to see that they still can.
must only panic explicitly

part boxes
part box_search
part places
part tree
part sorting
part index
part in_box
part numbers
part ranks
part neighbours
part balls
part search
part buffer
part turns
part scanning
part widening
part nearest
part quick_nearest
part in_range
part in_sight
part scores
part squad_balls
part squads
part all_nearest
part include_self

part proofs/boxes
part proofs/sorting
part proofs/tree
part proofs/in_box
part proofs/distances
part proofs/ranks
part proofs/heaps
part proofs/nearest
part proofs/listing
part proofs/first_ball
part proofs/in_range

// Three coordinates of 21 bits are the most that fit in a 64-bit key.
pub const max_coordinate = (1 << 21) - 1

pub type Coordinate = u32 where it <= max_coordinate
pub data Point { x: Coordinate, y: Coordinate, z: Coordinate }

// Bits 3i, 3i + 1 and 3i + 2 of a key are bit i of x, y and z.
pub type Key = u64 where it < 1 << 63

// How far a step goes along one axis.
pub type Offset = Int where -1 <= it <= 1

const x_mask: u64 = 0x1249_2492_4924_9249
const y_mask: u64 = x_mask << 1
const z_mask: u64 = x_mask << 2

pub inline fn encode(point: Point) -> Key {
  claim every i in 0..21 {
    bit(result, 3 * i) == bit(point.x, i)
      and bit(result, 3 * i + 1) == bit(point.y, i)
      and bit(result, 3 * i + 2) == bit(point.z, i)
  }

  claim never allocates
  claim never panics

  spread(point.x) | (spread(point.y) << 1) | (spread(point.z) << 2)
}

pub fn decode(key: Key) -> Point {
  claim encode(result) == key
  claim never allocates
  claim never panics

  Point { x: gather(key), y: gather(key >> 1), z: gather(key >> 2) }
}

pub proof fn decoding_undoes_encoding(point: Point) { claim decode(encode(point)) == point }

// Returns the key of a cell that touches this one at a face, an edge or a corner, or none if the
// step would leave the world. The key is never decoded.
pub inline fn step(key: Key, dx: Offset = 0, dy: Offset = 0, dz: Offset = 0) -> Key? {
  spec from = decode(key)

  claim (result is not none) == is_in_world(from.x + dx, from.y + dy, from.z + dz)
  claim if result is some(moved) {
    decode(moved).x == from.x + dx
      and decode(moved).y == from.y + dy
      and decode(moved).z == from.z + dz
  }

  claim never allocates
  claim never panics

  x = try step_axis(key, x_mask, dx)
  y = try step_axis(key, y_mask, dy)
  z = try step_axis(key, z_mask, dz)
  x | y | z
}

// Returns one axis's bits after the step. A borrow passes through the zeros between them, and a
// carry does the same once those are filled with ones.
inline fn step_axis(key: Key, axis_mask: u64, offset: Offset) -> u64? {
  bits = key & axis_mask
  if offset > 0 {
    if bits == axis_mask { none } else { ((bits | ~axis_mask) +% 1) & axis_mask }
  } else if offset < 0 {
    if bits == 0 { none } else { (bits - 1) & axis_mask }
  } else {
    bits
  }
}

// Moves bit i to bit 3i. Each line splits every group of bits in two, and pulls the halves apart.
inline fn spread(coordinate: Coordinate) -> u64 {
  var n = u64(coordinate)
  n = (n | (n <<% 32)) & 0x001f_0000_0000_ffff
  n = (n | (n <<% 16)) & 0x001f_0000_ff00_00ff
  n = (n | (n <<% 8)) & 0x100f_00f0_0f00_f00f
  n = (n | (n <<% 4)) & 0x10c3_0c30_c30c_30c3
  (n | (n <<% 2)) & x_mask
}

// Moves bit 3i to bit i, and drops the bits in between.
inline fn gather(bits: u64) -> Coordinate {
  var n = bits & x_mask
  n = (n | (n >> 2)) & 0x10c3_0c30_c30c_30c3
  n = (n | (n >> 4)) & 0x100f_00f0_0f00_f00f
  n = (n | (n >> 8)) & 0x001f_0000_ff00_00ff
  n = (n | (n >> 16)) & 0x001f_0000_0000_ffff
  u32((n | (n >> 32)) & max_coordinate)
}

spec fn bit(n: u64, at: Int) -> Bool { 0 <= at < 64 and ((n >> at) & 1) == 1 }

spec fn is_in_world(x: Int, y: Int, z: Int) -> Bool {
  0 <= x < 1 << 21 and 0 <= y < 1 << 21 and 0 <= z < 1 << 21
}

// Morton keys for a world of 2^21 cells along each of three axes.
//
// A key interleaves the bits of a cell's coordinates, so sorting by key lays the cells along a
// curve that mostly keeps near ones together.

pub module

// Three coordinates of 21 bits are the most that fit in a 64-bit key.
pub const max_coordinate = (1 << 21) - 1

pub type Coordinate = u32 where it <= max_coordinate
pub data Point { x: Coordinate, y: Coordinate, z: Coordinate }

// Bits 3i, 3i + 1 and 3i + 2 of a key are bit i of x, y and z.
pub type Key = u64 where it < 1 << 63

const x_bits: u64 = 0x1249_2492_4924_9249

pub fn encode(point: Point) -> Key {
  claim every i in 0..21 {
    bit(result, 3 * i) == bit(point.x, i)
      and bit(result, 3 * i + 1) == bit(point.y, i)
      and bit(result, 3 * i + 2) == bit(point.z, i)
  }

  claim never allocates
  claim never panics

  spread(point.x) | (spread(point.y) << 1) | (spread(point.z) << 2)
}

pub fn decode(key: Key) -> Point {
  claim encode(result) == key
  claim never allocates
  claim never panics

  Point { x: gather(key), y: gather(key >> 1), z: gather(key >> 2) }
}

pub proof fn decoding_undoes_encoding(point: Point) { claim decode(encode(point)) == point }

// Moves bit i to bit 3i. Each line splits every group of bits in two, and pulls the halves apart.
inline fn spread(coordinate: Coordinate) -> u64 {
  var n = u64(coordinate)
  n = (n | (n <<% 32)) & 0x001f_0000_0000_ffff
  n = (n | (n <<% 16)) & 0x001f_0000_ff00_00ff
  n = (n | (n <<% 8)) & 0x100f_00f0_0f00_f00f
  n = (n | (n <<% 4)) & 0x10c3_0c30_c30c_30c3
  (n | (n <<% 2)) & x_bits
}

// Moves bit 3i to bit i, and drops the bits in between.
inline fn gather(bits: u64) -> Coordinate {
  var n = bits & x_bits
  n = (n | (n >> 2)) & 0x10c3_0c30_c30c_30c3
  n = (n | (n >> 4)) & 0x100f_00f0_0f00_f00f
  n = (n | (n >> 8)) & 0x001f_0000_ff00_00ff
  n = (n | (n >> 16)) & 0x001f_0000_0000_ffff
  u32((n | (n >> 32)) & max_coordinate)
}

spec fn bit(n: u64, at: Int) -> Bool { 0 <= at < 64 and ((n >> at) & 1) == 1 }

// Coordinates laid out so that vector instructions measure many points at once.
//
// An F32 holds a coordinate, or the gap between two, exactly. But it rounds a large square, so
// these distances only say which points are worth measuring exactly.

part of morton

import masks
import parallel

const lanes = 16

type Row = [F32; lanes]

type Place { x: F32, y: F32, z: F32 }

// The coordinates of an index's points, in the same order as its keys. After them comes padding, so
// that a whole row or sample can be read from any position.
type Places { xs: List<F32>, ys: List<F32>, zs: List<F32> }
  where xs.size == ys.size, xs.size == zs.size

// The most that a search reads at once is the sample that sizes its first ball.
const padding = sample_size

// Padding and unused lanes hold a point that's too far outside the world for any search.
const nowhere: F32 = 1e9

// No two cells have a squared distance as large as this.
const past_every_square = 1 << 44

// A rough squared distance is off by about 3 parts in 2^24 at most, so a limit that's multiplied by
// this has room for the error.
const rounding_margin: F32 = 1.000001

inline fn Place.of(point: Point) -> Place {
  Place { x: F32(point.x), y: F32(point.y), z: F32(point.z) }
}

fn Places.of(keys: [Key]) -> Places {
  claim result.are_for(keys)

  Places { xs: axis_of(keys, 0), ys: axis_of(keys, 1), zs: axis_of(keys, 2) }
}

simd fn axis_of(keys: [Key], axis: Int) -> List<F32> {
  require 0 <= axis <= 2

  claim result.size == keys.size + padding
  claim every at, coordinate in result { identical(coordinate, coordinate_at(keys, axis, at)) }

  size = keys.size + padding
  if keys.size < least_worth_sharing {
    return List.filled_by(size, at => coordinate_at(keys, axis, at))
  }

  parallel.filled_by(size, at => coordinate_at(keys, axis, at))
}

inline fn coordinate_at(keys: [Key], axis: Int, at: Size) -> F32 {
  require 0 <= axis <= 2

  if at < keys.size { F32(gather(keys[at] >> axis)) } else { nowhere }
}

inline fn Places.at(self, position: Size) -> Place {
  Place { x: @xs[position], y: @ys[position], z: @zs[position] }
}

// Returns the rough squared distances from a place to the points from `start` on.
inline fn Places.distances_squared(self, start: Size, from: Place) -> Row {
  proved require start + lanes <= @xs.size

  claim every k in 0..lanes { identical(result[k], rough(@at(start + k), from)) }
  claim never panics

  (xs, ys, zs) = (@xs[start..start + lanes], @ys[start..start + lanes], @zs[start..start + lanes])
  var row = [F32(0); lanes]
  for k in 0..lanes {
    row[k] = squared(xs[k] - from.x, ys[k] - from.y, zs[k] - from.z)
  }

  row
}

// Sets bit k if the point at `start + k` is in the box with these corners.
inline fn Places.between(self, start: Size, low: Place, high: Place) -> u64 {
  proved require start + lanes <= @xs.size

  claim every k in 0..64 {
    has_bit(result, k) == (k < lanes and is_inside(@at(start + k), low, high))
  }

  (xs, ys, zs) = (@xs[start..start + lanes], @ys[start..start + lanes], @zs[start..start + lanes])
  masks.bitmask_x16(k => {
    (low.x <= xs[k])
      & (xs[k] <= high.x)
      & (low.y <= ys[k])
      & (ys[k] <= high.y)
      & (low.z <= zs[k])
      & (zs[k] <= high.z)
  })
}

inline fn squared(dx: F32, dy: F32, dz: F32) -> F32 { dx.mul_add(dx, dy.mul_add(dy, dz * dz)) }

// An F64 has room to spare for these squares, and the half makes the sum round to the nearest.
inline fn exact_distance_squared(a: Place, b: Place) -> Int {
  (dx, dy, dz) = (F64(a.x) - F64(b.x), F64(a.y) - F64(b.y), F64(a.z) - F64(b.z))
  dx.mul_add(dx, dy.mul_add(dy, dz.mul_add(dz, 0.5))).to_int_clamped()
}

// Sets bit k if lane k is at most the limit.
inline fn lanes_within(row: Row, limit: F32) -> u64 {
  claim every k in 0..64 { has_bit(result, k) == (k < lanes and row[k] <= limit) }

  masks.bitmask_x16(k => row[k] <= limit)
}

// Counts the lanes whose keys are less than the limit.
inline fn count_below(keys: [u64], limit: u64) -> Size {
  require keys.size == lanes

  claim result <= lanes
  claim result == 0 or any k in result - 1..lanes { keys[k] < limit }
  claim result == lanes or any k in 0..=result { keys[k] >= limit }

  below = lanes_below(keys, limit)
  below.count_ones()
}

inline fn lanes_below(keys: [u64], limit: u64) -> u16 {
  require keys.size == lanes

  claim every k in 0..lanes { has_bit(result, k) == (keys[k] < limit) }

  masks.bitmask_x16(k => keys[k] < limit)
}

fn has_lane(mask: u64, k: Size) -> Bool {
  proved require k < lanes

  claim result == has_bit(mask, k)
  claim never panics

  (mask >> k) & 1 == 1
}

// Sets bit k for each lane k that's less than n.
inline fn bits_below(n: Int) -> u64 {
  claim every k in 0..64 { has_bit(result, k) == (k < n and k < lanes) }

  (u64(1) << n.clamp(0, lanes)) - 1
}

// Each of these is one instruction, while `min` and `max` take several to deal with NaNs.
inline fn lesser<T: Ordered + Plain>(a: T, b: T) -> T {
  if a < b { a } else { b }
}

inline fn greater<T: Ordered + Plain>(a: T, b: T) -> T {
  if a > b { a } else { b }
}

inline fn least(row: Row) -> F32 {
  proved require every k in 0..lanes { row[k] >= 0.0 }

  claim result >= 0.0 and every k in 0..lanes { result <= row[k] }

  fold_lanes(row, (a, b) => lesser(a, b))
}

inline fn greatest(row: Row) -> F32 {
  proved require every k in 0..lanes { is_coordinate(row[k]) }

  claim is_coordinate(result) and every k in 0..lanes { result >= row[k] }

  fold_lanes(row, (a, b) => greater(a, b))
}

// Combines the lanes in pairs, which takes four steps where a loop would take fifteen.
inline fn fold_lanes(row: Row, join: fn(F32, F32) -> F32) -> F32 {
  var eights = row, fours = row, twos = row, ones = row
  for k in 0..lanes { eights[k] = join(row[k], row[k ^ 8]) }
  for k in 0..lanes { fours[k] = join(eights[k], eights[k ^ 4]) }
  for k in 0..lanes { twos[k] = join(fours[k], fours[k ^ 2]) }
  for k in 0..lanes { ones[k] = join(twos[k], twos[k ^ 1]) }
  ones[0]
}

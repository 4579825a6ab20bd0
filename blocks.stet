// Coordinates laid out so that vector instructions measure sixteen points at once.
//
// An F32 holds a coordinate, or the gap between two, exactly. But it rounds a large square, so
// these distances only say which points are worth measuring exactly.

part of morton

import masks

const lanes = 16

type Row = [F32; lanes]

// Consecutive points of the curve.
type Block { xs: Row, ys: Row, zs: Row }

type Place { x: F32, y: F32, z: F32 }

// A lane that isn't needed holds a point that's too far outside the world for any search.
const nowhere: F32 = 1e9
const empty_block = Block { xs: [nowhere; lanes], ys: [nowhere; lanes], zs: [nowhere; lanes] }

// No two cells have a squared distance as large as this.
const past_every_distance = 1 << 44

// A rough squared distance is off by less than 3 parts in 2^24, so a limit that's multiplied by
// this has room for the error.
const rounding_margin: F32 = 1.000001

inline fn Place.of(point: Point) -> Place {
  Place { x: F32(point.x), y: F32(point.y), z: F32(point.z) }
}

inline fn Block.at(self, k: Size) -> Place { Place { x: @xs[k], y: @ys[k], z: @zs[k] } }

inline fn Block.put(edit self, k: Size, place: Place) {
  (@xs[k], @ys[k], @zs[k]) = (place.x, place.y, place.z)
}

// Returns each point's rough squared distance from a place.
inline fn Block.distances(self, from: Place) -> Row {
  var row = [F32(0); lanes]
  for k in 0..lanes {
    row[k] = squared(@xs[k] - from.x, @ys[k] - from.y, @zs[k] - from.z)
  }

  row
}

inline fn squared(dx: F32, dy: F32, dz: F32) -> F32 { dx.mul_add(dx, dy.mul_add(dy, dz * dz)) }

inline fn exact_distance(a: Place, b: Place) -> Int {
  (dx, dy, dz) = (F64(a.x - b.x), F64(a.y - b.y), F64(a.z - b.z))
  (dx * dx + dy * dy + dz * dz).to_int_clamped(0, past_every_distance)
}

// Sets bit k if lane k is at most the limit.
inline fn lanes_within(row: Row, limit: F32) -> u64 { masks.bitmask_x16(k => row[k] <= limit) }

// Each of these is one instruction, while `min` and `max` take several to deal with NaNs.
inline fn lesser<T: Ordered + Plain>(a: T, b: T) -> T {
  if a < b { a } else { b }
}

inline fn greater<T: Ordered + Plain>(a: T, b: T) -> T {
  if a > b { a } else { b }
}

inline fn least(row: Row) -> F32 { fold_lanes(row, (a, b) => lesser(a, b)) }
inline fn greatest(row: Row) -> F32 { fold_lanes(row, (a, b) => greater(a, b)) }

// Combines the lanes in pairs, which takes four steps where a loop would take fifteen.
inline fn fold_lanes(row: Row, join: fn(F32, F32) -> F32) -> F32 {
  var eights = row, fours = row, twos = row, ones = row
  for k in 0..lanes { eights[k] = join(row[k], row[k ^ 8]) }
  for k in 0..lanes { fours[k] = join(eights[k], eights[k ^ 4]) }
  for k in 0..lanes { twos[k] = join(fours[k], fours[k ^ 2]) }
  for k in 0..lanes { ones[k] = join(twos[k], twos[k ^ 1]) }
  ones[0]
}

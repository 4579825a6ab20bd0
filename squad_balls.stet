// Tests sixteen nodes, runs or points at once for whether any of a squad may reach them. These
// tests are rough: they let through all that's in reach, and may let through more.

part of morton

import masks

type Eight = [F32; squad_size]

// A ball around each of the squad's points. Its reach is its squared radius, with room for
// rounding.
type SquadBalls { xs: Eight, ys: Eight, zs: Eight, reaches: Eight }
  // So no ball comes anywhere near an empty lane's bounds.
  claim every j in 0..squad_size {
    is_coordinate(@xs[j])
      and is_coordinate(@ys[j])
      and is_coordinate(@zs[j])
      and 0.0 <= @reaches[j] <= 1e16
  }

inline fn SquadBalls.of(places: Places, start: Size, limits: Scores) -> SquadBalls {
  proved require places.are_real(start, start + squad_size),
    every limit in limits { 0.0 <= limit <= 5e15 }

  claim never panics

  var reaches = [F32(0); squad_size]
  for k in 0..squad_size { reaches[k] = F32(limits[k]) * rounding_margin }
  SquadBalls {
    xs: eight_from(places.xs, start),
    ys: eight_from(places.ys, start),
    zs: eight_from(places.zs, start),
    reaches,
  }
}

inline fn eight_from(axis: [F32], start: Size) -> Eight {
  proved require start + squad_size <= axis.size

  claim every k in 0..squad_size { identical(result[k], axis[start + k]) }

  window = axis[start..start + squad_size]
  var eight = [F32(0); squad_size]
  for k in 0..squad_size { eight[k] = window[k] }
  eight
}

// Returns the corners of one box that holds all the balls.
inline fn SquadBalls.bounds(self) -> (Place, Place) {
  claim not (result.1.x >= nowhere)

  // Rounding moves a side that's inside the world by less than the extra cell.
  var radii = [F32(0); squad_size]
  for k in 0..squad_size { radii[k] = @reaches[k].sqrt() + 1.0 }
  (x, y, z) = (sides(@xs, radii), sides(@ys, radii), sides(@zs, radii))
  (Place { x: x.0, y: y.0, z: z.0 }, Place { x: x.1, y: y.1, z: z.1 })
}

// Returns the box's low and high sides along one axis. The high ones are negated in the upper half
// of a row, so that the same three steps find both.
inline fn sides(centres: Eight, radii: Eight) -> (F32, F32) {
  proved require every k in 0..squad_size { is_coordinate(centres[k]) and not (radii[k] > 2e8) }

  claim not (result.1 >= nowhere)

  var eights = [F32(0); lanes]
  var fours = [F32(0); lanes]
  var twos = [F32(0); lanes]
  var ones = [F32(0); lanes]
  for k in 0..lanes {
    eights[k] = (if k < 8 { centres[k & 7] } else { -centres[k & 7] }) - radii[k & 7]
  }

  prove every k in 8..lanes { not (eights[k] < -3e8) }
  for k in 0..lanes { fours[k] = lesser(eights[k], eights[k ^ 4]) }
  for k in 0..lanes { twos[k] = lesser(fours[k], fours[k ^ 2]) }
  for k in 0..lanes { ones[k] = lesser(twos[k], twos[k ^ 1]) }
  (ones[0], -ones[8])
}

// Sets bit k if a ball reaches the bounds of child k.
inline fn SquadBalls.children_of(self, node: Node) -> u64 {
  claim every k in 0..64 {
    if has_bit(result, k) { k < lanes and not node.is_unused(k) }
  }

  var excess = [[F32(0); lanes]; squad_size]
  for j in 0..squad_size {
    invariant every i in 0..j {
      every k in 0..lanes { not node.is_unused(k) or excess[i][k] > 0.0 }
    }

    excess[j] = @excess(j, node)
  }

  lanes_within(least_of_rows(excess), 0.0)
}

// Returns how far each child's bounds are beyond ball j, as a difference of squares.
inline fn SquadBalls.excess(self, j: Size, node: Node) -> Row {
  proved require j < squad_size

  claim every k in 0..lanes { not node.is_unused(k) or result[k] > 0.0 }

  var row = [F32(0); lanes]
  for k in 0..lanes {
    invariant every i in 0..k { not node.is_unused(i) or row[i] > 0.0 }

    dx = gap(@xs[j], node.low.xs[k], node.high.xs[k])
    dy = gap(@ys[j], node.low.ys[k], node.high.ys[k])
    dz = gap(@zs[j], node.low.zs[k], node.high.zs[k])
    proof if node.is_unused(k) { nowhere_is_out_of_reach(dx, dy, dz, @reaches[j]) }
    row[k] = dx.mul_add(dx, dy.mul_add(dy, dz.mul_add(dz, -@reaches[j])))
  }

  row
}

// Tests points in little over half the instructions that measuring them would take. With a point p
// and a ball's centre c both counted from `origin`, |p - c|² <= reach is the same as
// |p|² + p · -2c + (|c|² - reach) <= 0, and the terms in c are worked out just once.
type Sieve {
  origin: Place = Place { x: 0.0, y: 0.0, z: 0.0 },
  xs: Eight = [0.0; squad_size],
  ys: Eight = [0.0; squad_size],
  zs: Eight = [0.0; squad_size],
  constants: Eight = [0.0; squad_size],
}

// For a point that's in reach, no term is above 8|c|² + 2 * reach, and a dozen roundings of that
// come to less than this part of |c|² + reach.
const sieve_margin: F32 = 1e-5

inline fn Sieve.of(balls: SquadBalls) -> Sieve {
  var sieve = Sieve { origin: Place { x: balls.xs[0], y: balls.ys[0], z: balls.zs[0] } }
  for j in 0..squad_size {
    (x, y, z) = (balls.xs[j] - balls.xs[0], balls.ys[j] - balls.ys[0], balls.zs[j] - balls.zs[0])
    (sieve.xs[j], sieve.ys[j], sieve.zs[j]) = (-2.0 * x, -2.0 * y, -2.0 * z)
    sieve.constants[j] =
      (1.0 - sieve_margin) * squared(x, y, z) - (1.0 + sieve_margin) * balls.reaches[j]
  }

  sieve
}

// Sets bit k if a ball reaches the point at `start + k`.
inline fn Sieve.sift(self, places: Places, start: Size) -> u64 {
  proved require start + lanes <= places.xs.size

  claim never panics

  xs = counted_from(@origin.x, places.xs[start..start + lanes])
  ys = counted_from(@origin.y, places.ys[start..start + lanes])
  zs = counted_from(@origin.z, places.zs[start..start + lanes])
  var terms = [[F32(0); lanes]; squad_size]
  for j in 0..squad_size {
    for k in 0..lanes {
      terms[j][k] =
        xs[k].mul_add(@xs[j], ys[k].mul_add(@ys[j], zs[k].mul_add(@zs[j], @constants[j])))
    }
  }

  lowest = least_of_rows(terms)
  masks.bitmask_x16(k => squared(xs[k], ys[k], zs[k]) + lowest[k] <= 0.0)
}

inline fn counted_from(origin: F32, window: [F32]) -> Row {
  require window.size == lanes

  var row = [F32(0); lanes]
  for k in 0..lanes { row[k] = window[k] - origin }
  row
}

inline fn least_of_rows(rows: [Row; squad_size]) -> Row {
  claim every k in 0..lanes {
    any j in 0..squad_size { identical(result[k], rows[j][k]) }
  }

  var row = [F32(0); lanes]
  for k in 0..lanes {
    first_half = lesser(lesser(rows[0][k], rows[1][k]), lesser(rows[2][k], rows[3][k]))
    second_half = lesser(lesser(rows[4][k], rows[5][k]), lesser(rows[6][k], rows[7][k]))
    row[k] = lesser(first_half, second_half)
  }

  row
}

// Why an exact distance is exact, and a rough one never rules out a point that's in reach.

part of morton

import masks

// The prover takes every conversion to an F32 to round. So the build tries each coordinate.
type ExactFloats { end: u32 }
  claim every n in 0..@end { F64(F32(n)) == F64(n) }

const exact_floats = try_each_coordinate()

fn try_each_coordinate() -> ExactFloats {
  var end: u32 = 0
  while end <= max_coordinate and F64(F32(end)) == F64(end) { end += 1 }

  ExactFloats { end }
}

proof fn float_is_exact(n: Coordinate, tried: ExactFloats) {
  require n < tried.end

  claim F64(F32(n)) == F64(n)
}

proof fn exact_distance_is_true(key: Key, cell: Place, centre: Point) {
  require is_inside(place_of(key), cell, cell)

  claim exact_distance_squared(cell, Place.of(centre)) == distance_squared(decode(key), centre)

  point = decode(key)
  gap_is_squared_closely(point.x, cell.x, centre.x)
  gap_is_squared_closely(point.y, cell.y, centre.y)
  gap_is_squared_closely(point.z, cell.z, centre.z)
  sum_rounds_to_whole(
    wide_gap(cell.x, centre.x),
    wide_gap(cell.y, centre.y),
    wide_gap(cell.z, centre.z),
    square(point.x - centre.x),
    square(point.y - centre.y),
    square(point.z - centre.z),
  )
}

spec fn wide_gap(x: F32, b: Coordinate) -> F64 { F64(x) - F64(F32(b)) }

spec fn is_root_of(gap: F64, n: Int) -> Bool {
  0 <= n <= 1 << 42 and gap.abs() <= 3e6 and (gap * gap - F64(n)).abs() <= 0.03
}

proof fn gap_is_squared_closely(a: Coordinate, x: F32, b: Coordinate) {
  require x <= F32(a) <= x

  claim is_root_of(wide_gap(x, b), square(a - b))

  float_is_exact(a, exact_floats)
  wide_gap_is_close(a, b, x, F32(b))
  close_squares(wide_gap(x, b), a - b)
}

proof fn wide_gap_is_close(a: Coordinate, b: Coordinate, x: F32, y: F32) {
  require F64(x) == F64(a), F64(y) == F64(b)

  claim (F64(x) - F64(y) - F64(Int(a) - b)).abs() <= 2e-9
}

proof fn close_squares(gap: F64, n: Int) {
  require -(1 << 21) < n < 1 << 21, (gap - F64(n)).abs() <= 2e-9

  claim is_root_of(gap, square(n))
}

proof fn sum_rounds_to_whole(dx: F64, dy: F64, dz: F64, x: Int, y: Int, z: Int) {
  require is_root_of(dx, x), is_root_of(dy, y), is_root_of(dz, z)

  spec sum = dx.mul_add(dx, dy.mul_add(dy, dz.mul_add(dz, 0.5)))

  claim sum.to_int_clamped() == x + y + z
}

proof fn only_one_cell_is_at_no_distance(key: Key, centre: Point) {
  claim (distance_squared(decode(key), centre) == 0) == (key == encode(centre))

  decoding_undoes_encoding(centre)
  unfold distance_squared(decode(key), centre)
}

// No rough squared distance within the world is above the first, and none to `nowhere` is outside
// the others.
const most_rough: F32 = 2e13
const least_to_nowhere: F32 = 8e17
const most_to_nowhere: F32 = 4e18

spec fn rough(a: Place, b: Place) -> F32 {
  opaque

  squared(a.x - b.x, a.y - b.y, a.z - b.z)
}

proof fn rough_ranges(a: Place, b: Place) {
  require is_place(b)

  claim if is_place(a) { 0.0 <= rough(a, b) <= most_rough }
  claim if is_nowhere(a) { least_to_nowhere <= rough(a, b) <= most_to_nowhere }
}

// This is what `rounding_margin` is for.
proof fn rough_is_within_margin(key: Key, centre: Point, most: Int) {
  require distance_squared(decode(key), centre) <= most <= 1 << 45

  claim rough(place_of(key), Place.of(centre)) <= F32(most) * rounding_margin

  point = decode(key)
  gap_is_within_margin(point.x, centre.x)
  gap_is_within_margin(point.y, centre.y)
  gap_is_within_margin(point.z, centre.z)
  sum_is_within_margin(
    F32(point.x) - F32(centre.x),
    F32(point.y) - F32(centre.y),
    F32(point.z) - F32(centre.z),
    square(point.x - centre.x),
    square(point.y - centre.y),
    square(point.z - centre.z),
    most,
  )
  unfold place_of(key)
}

spec fn is_at_most_root_of(gap: F32, n: Int) -> Bool {
  0 <= n <= 1 << 42
    and gap.abs() <= 1e7
    and if n == 0 { gap == 0.0 } else { F64(gap) * F64(gap) <= F64(n) * 1.00000015 }
}

proof fn gap_is_within_margin(a: Coordinate, b: Coordinate) {
  claim is_at_most_root_of(F32(a) - F32(b), square(a - b))

  if a == b {
    prove F32(a) - F32(b) == 0.0
  } else {
    float_is_exact(a, exact_floats)
    float_is_exact(b, exact_floats)
    gap_rounds_once(a, b, F32(a), F32(b))
    square_is_within_margin(F32(a) - F32(b), (Int(a) - b).abs())
    prove square((Int(a) - b).abs()) == square(a - b)
  }
}

proof fn gap_rounds_once(a: Coordinate, b: Coordinate, x: F32, y: F32) {
  require F64(x) == F64(a), F64(y) == F64(b), a != b

  claim F64(x - y).abs() <= F64((Int(a) - b).abs()) * 1.00000007
}

proof fn square_is_within_margin(gap: F32, n: Int) {
  require 0 < n <= 1 << 21, F64(gap).abs() <= F64(n) * 1.00000007

  claim is_at_most_root_of(gap, square(n))
}

proof fn sum_is_within_margin(dx: F32, dy: F32, dz: F32, x: Int, y: Int, z: Int, most: Int) {
  require is_at_most_root_of(dx, x), is_at_most_root_of(dy, y), is_at_most_root_of(dz, z)
  require x + y + z <= most <= 1 << 45

  claim squared(dx, dy, dz) <= F32(most) * rounding_margin

  if most > 0 {
    sum_rounds_three_times(dx, dy, dz)
    prove F64(dx) * F64(dx) <= F64(x) * 1.00000015 + 1e-30
    prove F64(dy) * F64(dy) <= F64(y) * 1.00000015 + 1e-30
    prove F64(dz) * F64(dz) <= F64(z) * 1.00000015 + 1e-30
    prove F64(squared(dx, dy, dz)) <= F64(most) * 1.0000004
  }
}

proof fn sum_rounds_three_times(dx: F32, dy: F32, dz: F32) {
  require dx.abs() <= 1e7, dy.abs() <= 1e7, dz.abs() <= 1e7

  spec sum = F64(dx) * F64(dx) + F64(dy) * F64(dy) + F64(dz) * F64(dz)

  claim F64(squared(dx, dy, dz)) <= sum * 1.0000002 + 1e-30
}

// Whether this is no farther than any point of a node's child, or out of reach if the lane is
// empty.
spec fn Tree.is_square_to_child(self, number: Int, k: Int, from: Place, distance: F32) -> Bool {
  if not (0 <= number < @nodes.size and 0 <= k) { return false }
  node = @nodes[number]
  if k >= node.width() { return least_to_nowhere <= distance <= most_to_nowhere }
  0.0 <= distance <= most_to_nowhere and every at in node.edges[k]..node.edges[k + 1] {
    0 <= at < @keys.size and distance <= rough(place_of(@keys[at]), from)
  }
}

proof fn bounds_are_no_farther(tree: Tree, number: Int, k: masks.Lane16, from: Place) {
  require 0 <= number < tree.nodes.size, tree.is_fitted(), is_place(from)

  spec node = tree.nodes[number]

  claim tree.is_square_to_child(number, k, from, node.distance_squared_to_child(k, from))

  node_is_sound(tree, number)
  (low, high) = (node.low.at(k), node.high.at(k))
  if k < node.width() {
    prove node.fits_child(k, tree.keys)
    prove every at in node.edges[k]..node.edges[k + 1] {
      0.0 <= distance_squared_to_bounds(from, low, high) <= rough(place_of(tree.keys[at]), from)
    } by {
      inner_point_is_no_nearer(from, low, high, place_of(tree.keys[at]))
    }

    rough_ranges(place_of(tree.keys[node.edges[k]]), from)
  } else {
    prove node.is_unused(k)
  }
}

spec fn distance_squared_to_bounds(from: Place, low: Place, high: Place) -> F32 {
  squared(gap(from.x, low.x, high.x), gap(from.y, low.y, high.y), gap(from.z, low.z, high.z))
}

proof fn inner_point_is_no_nearer(from: Place, low: Place, high: Place, point: Place) {
  require is_place(from), is_place(low), is_place(high), is_inside(point, low, high)

  claim 0.0 <= distance_squared_to_bounds(from, low, high) <= rough(point, from)

  inner_gap_is_no_less(from.x, low.x, high.x, point.x)
  inner_gap_is_no_less(from.y, low.y, high.y, point.y)
  inner_gap_is_no_less(from.z, low.z, high.z, point.z)
  rounding_keeps_order(
    Place {
      x: gap(from.x, low.x, high.x),
      y: gap(from.y, low.y, high.y),
      z: gap(from.z, low.z, high.z),
    },
    Place { x: point.x - from.x, y: point.y - from.y, z: point.z - from.z },
  )
}

proof fn inner_gap_is_no_less(from: F32, low: F32, high: F32, inner: F32) {
  require is_coordinate(from), is_coordinate(low), is_coordinate(high), low <= inner <= high

  claim gap(from, low, high).abs() <= (inner - from).abs() <= 1e7
}

proof fn rounding_keeps_order(a: Place, b: Place) {
  require a.x.abs() <= b.x.abs() <= 1e7,
    a.y.abs() <= b.y.abs() <= 1e7,
    a.z.abs() <= b.z.abs() <= 1e7

  claim 0.0 <= squared(a.x, a.y, a.z) <= squared(b.x, b.y, b.z)
}

// Whether this is truly no farther than any point of a node's child, or out of reach if the lane is
// empty.
spec fn Index.is_exact_square_to_child(
  self,
  number: Int,
  k: Int,
  centre: Point,
  distance: Int,
) -> Bool {
  if not (0 <= number < @tree.nodes.size and 0 <= k) { return false }
  node = @tree.nodes[number]
  if k >= node.width() { return 1 << 61 <= distance <= 3 << 60 }
  0 <= distance < past_every_square and every at in node.edges[k]..node.edges[k + 1] {
    distance <= @seen(centre, at).distance_squared
  }
}

proof fn bounds_are_truly_no_farther(index: Index, number: Int, k: masks.Lane16, ball: Ball) {
  require 0 <= number < index.tree.nodes.size

  spec (node, from) = (index.tree.nodes[number], ball.centre)
  spec distance = exact_distance_squared(node.nearest_place(k, from), from)

  claim index.is_exact_square_to_child(number, k, ball.point, distance)

  node_is_sound(index.tree, number)
  if k < node.width() {
    prove node.fits_child(k, index.keys)
    prove every at in node.edges[k]..node.edges[k + 1] {
      0 <= distance <= index.seen(ball.point, at).distance_squared
    } by {
      inner_point_is_truly_no_nearer(from, node, k, place_of(index.keys[at]))
      exact_distance_is_true(index.keys[at], place_of(index.keys[at]), ball.point)
    }

    prove distance <= index.seen(ball.point, node.edges[k]).distance_squared
  } else {
    prove node.is_unused(k)
    nowhere_is_truly_far(node.nearest_place(k, from), from)
  }
}

proof fn nowhere_is_truly_far(place: Place, from: Place) {
  require is_nowhere(place), is_place(from)

  claim 1 << 61 <= exact_distance_squared(place, from) <= 3 << 60
}

proof fn inner_point_is_truly_no_nearer(from: Place, node: Node, k: masks.Lane16, point: Place) {
  spec (low, high, nearest) = (node.low.at(k), node.high.at(k), node.nearest_place(k, from))

  require is_place(from), is_place(low), is_place(high), is_inside(point, low, high)

  claim 0 <= exact_distance_squared(nearest, from) <= exact_distance_squared(point, from)

  inner_wide_gap_is_no_less(from.x, low.x, high.x, point.x)
  inner_wide_gap_is_no_less(from.y, low.y, high.y, point.y)
  inner_wide_gap_is_no_less(from.z, low.z, high.z, point.z)
  wide_rounding_keeps_order(
    F64(nearest.x) - F64(from.x),
    F64(nearest.y) - F64(from.y),
    F64(nearest.z) - F64(from.z),
    F64(point.x) - F64(from.x),
    F64(point.y) - F64(from.y),
    F64(point.z) - F64(from.z),
  )
}

proof fn inner_wide_gap_is_no_less(from: F32, low: F32, high: F32, inner: F32) {
  require is_coordinate(from), is_coordinate(low), is_coordinate(high), low <= inner <= high

  claim (F64(nearest_between(from, low, high)) - F64(from)).abs()
    <= (F64(inner) - F64(from)).abs()
    <= 1e7

  if from < low {
    prove 0.0 <= F64(low) - F64(from) <= F64(inner) - F64(from)
  } else if from > high {
    prove F64(inner) - F64(from) <= F64(high) - F64(from) <= 0.0
  } else {
    prove F64(nearest_between(from, low, high)) - F64(from) == 0.0
  }
}

proof fn wide_rounding_keeps_order(x1: F64, y1: F64, z1: F64, x2: F64, y2: F64, z2: F64) {
  require x1.abs() <= x2.abs() <= 1e7, y1.abs() <= y2.abs() <= 1e7, z1.abs() <= z2.abs() <= 1e7

  spec a = x1.mul_add(x1, y1.mul_add(y1, z1.mul_add(z1, 0.5)))
  spec b = x2.mul_add(x2, y2.mul_add(y2, z2.mul_add(z2, 0.5)))

  claim 0 <= a.to_int_clamped() <= b.to_int_clamped()

  prove 0.0 <= a <= b
}

proof fn whole_number_rounds_closely(n: Int) {
  require 0 <= n <= 3 << 60

  claim 0.0 <= F32(n) <= most_to_nowhere
  claim if n >= 1 << 60 { F32(n) >= least_to_nowhere }
}

proof fn margin_keeps_order(a: Int, b: Int) {
  require 0 <= a <= b <= past_every_square

  claim F32(a) <= F32(b) * rounding_margin and F32(a) * rounding_margin <= F32(b) * rounding_margin

  prove 0.0 <= F32(a) <= F32(b)
}

proof fn nowhere_is_out_of_reach(dx: F32, dy: F32, dz: F32, reach: F32) {
  require 9e8 <= dx <= 1e9, 9e8 <= dy <= 1e9, 9e8 <= dz <= 1e9, 0.0 <= reach <= 1e16

  claim dx.mul_add(dx, dy.mul_add(dy, dz.mul_add(dz, -reach))) > 0.0
}

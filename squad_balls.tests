import ./helpers/flocks { at }
import ./helpers/plain { plain_nearest }

test "a point right at a ball's edge gets through every rough test" (
  centres: [Point; 8],
  point: Point,
  nudge: [u8; 3],
  ball: u8,
) {
  // A point next to a centre, and far from the sieve's origin, loses the most to rounding.
  j = ball % 8
  beside = at(centres[j].x ^ nudge[0], centres[j].y ^ nudge[1], centres[j].z ^ nudge[2])
  all = centres.list() + [each(point, beside)]
  places = Places {
    xs: List.filled_by(32, i => F32(all[min(i, 8)].x)),
    ys: List.filled_by(32, i => F32(all[min(i, 8)].y)),
    zs: List.filled_by(32, i => F32(all[min(i, 8)].z)),
  }

  var limits = [0.0; squad_size]
  limits[j] = F64(plain_nearest(all[8..], centres[j], 1, none)[0].distance_squared)
  balls = SquadBalls.of(places, 0, limits)
  node = Index.new(all[8..]).tree.nodes[0]
  (low, high) = balls.bounds()
  expect Sieve.of(balls).sift(places, 8) == 0xffff
  expect balls.children_of(node) == 1 and node.children_touching(low, high) == 1
}

// Measures nodes and points against a ball, for both the round search and the neighbour searches.
//
// A limit is an exact squared distance. A reach is a rough one, which floats are compared with.

part of morton

// The points whose squared distance from the centre is below `limit`.
type Ball { centre: Place, point: ProofOnly<Point>, limit: Int }
  claim identical(@centre, Place.of(@point)) and 0 <= @limit <= past_every_square

inline fn Ball.around(centre: Point, limit: Int) -> Ball {
  proved require 0 <= limit <= past_every_square

  Ball { centre: Place.of(centre), point: proof_only(centre), limit }
}

// A rough squared distance above this is sure to be past the limit.
inline fn Ball.reach(self) -> F32 { F32(@limit) * rounding_margin }

// Returns a limit that just the squared distances in range are below.
fn limit_of(range: Size?) -> Int {
  claim 0 < result <= past_every_square
  claim every neighbour: Neighbour {
    if neighbour.distance_squared < past_every_square {
      is_in_range(neighbour, range) == (neighbour.distance_squared < result)
    }
  }

  claim never panics

  if range is some(cells) and cells < 1 << 22 { cells * cells + 1 } else { past_every_square }
}

// Sets bit k if the bounds of child k are in reach.
inline fn Tree.children_in_reach(self, number: Size, centre: Place, reach: F32) -> u64 {
  proved require number < @nodes.size, @can_list(RoughBall { centre, reach })

  claim @marks_children(RoughBall { centre, reach }, number, result)
  claim never panics

  squares = @distances_squared(number, centre)
  lanes_within(squares, reach)
}

// Sets bit k if the point at `start + k` is one of these, and may be in the ball.
simd fn Index.worth_measuring(self, start: Size, count: Size, ball: Ball) -> u64 {
  proved require count <= lanes, start < @ids.size

  claim every k in 0..64 {
    if has_bit(result, k) { k < count and start + k < @ids.size }
  }

  claim every at in start..min(start + count, @ids.size) {
    has_bit(result, at - start) or @seen(ball.point, at).distance_squared >= ball.limit
  }

  claim never panics

  squares = @places.distances_squared(start, ball.centre)
  prove every k in 0..lanes {
    if start + k >= @ids.size { squares[k] > ball.reach() }
  } by {
    rough_ranges(@places.at(start + k), ball.centre)
  }

  prove every at in start..min(start + count, @ids.size) {
    if @seen(ball.point, at).distance_squared < ball.limit { squares[at - start] <= ball.reach() }
  } by {
    rough_is_within_margin(@keys[at], ball.point, ball.limit)
  }

  lanes_within(squares, ball.reach()) & bits_below(count)
}

simd fn Index.neighbour_at(self, position: Int, ball: Ball) -> Neighbour {
  proved require 0 <= position < @ids.size

  claim result == @seen(ball.point, position)
  claim never panics

  proof exact_distance_is_true(@keys[position], @places.at(position), ball.point)
  Neighbour {
    id: @ids[position],
    distance_squared: exact_distance_squared(@places.at(position), ball.centre),
  }
}

// Within this squared distance, floats and ranks only blur points that are a few cells apart. From
// farther off, a search may have to measure a node's children exactly.
const least_blurred: F32 = 1e6

// Returns the squared distance from the centre to the bounds of each child, with no rounding.
inline fn Index.exact_distances_squared(self, number: Size, ball: Ball) -> [Int; lanes] {
  proved require number < @tree.nodes.size

  claim every k in 0..lanes { @is_exact_square_to_child(number, k, ball.point, result[k]) }

  claim never panics

  node = @tree.nodes[number]
  var row = [0; lanes]
  for k in 0..lanes {
    row[k] = exact_distance_squared(node.nearest_place(k, ball.centre), ball.centre)
  }

  prove every k in 0..lanes { @is_exact_square_to_child(number, k, ball.point, row[k]) } by {
    bounds_are_truly_no_farther(self, number, k, ball)
  }

  row
}

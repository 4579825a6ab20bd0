// The state of one neighbour search, plain or in sight.
//
// widening.stet grows its ball, scanning.stet offers it the points that are inside, and buffer.stet
// keeps the best of those.

part of morton

// The first `count` neighbours in the buffer are the best so far. A point is only considered if
// it's in the ball and its squared distance is at least `floor`, as earlier balls took the nearer
// ones.
type Search {
  ball: Ball,
  skipped: Size,
  count: Size = 0,
  floor: Int = 0,
  refusals: u64 = 0,                                // This only steers the widening.
  refused: ProofOnly<List<Size>> = proof_only([]),  // The ids that its test has turned down.
}

// A search starts with an empty ball.
inline fn Search.new(centre: Point, skipped: Size) -> Search {
  Search { ball: Ball.around(centre, 0), skipped }
}

// Orders a node's children for a neighbour search, nearest first.

part of morton

// The order in which a search takes a node's children. Each is ranked by how far its squared
// distance is beyond `base`.
type Turns { base: Size, sorted: Ranks, ranks: ProofOnly<Ranks> }

// Ranks the children by their rough distances, unless those can't tell the nearest ones apart.
simd fn Index.order_children(self, number: Size, ball: Ball) -> Turns {
  proved require number < @tree.nodes.size

  claim @are_turns(number, ball.point, result)
  claim never panics

  squares = @tree.distances_squared(number, ball.centre)
  ranks = ranks_of(squares)
  sorted = in_order(ranks)
  prove every k in 0..lanes { @is_rank_of_child(number, k, ball.point, 0, ranks[k]) } by {
    rough_rank_is_no_farther(self, number, k, ball.point, squares[k])
  }

  // Two or three children often tie by chance, and cost little to try.
  if distance_squared_below(sorted[0]) >= least_blurred and sorted[3] <= last_rival(sorted[0]) {
    return @order_exactly(number, ball)
  }

  Turns { base: 0, sorted, ranks: proof_only(ranks) }
}

// A rank only keeps a distance's top 15 bits, and from far off a flat flock those are the same for
// every bird. So this measures the children exactly, and counts from the nearest of them.
simd fn Index.order_exactly(self, number: Size, ball: Ball) -> Turns {
  proved require number < @tree.nodes.size

  claim @are_turns(number, ball.point, result)
  claim never panics

  squares = @exact_distances_squared(number, ball)
  base = squares.min() else never
  var beyond = [F32(0); lanes]
  for k in 0..lanes { beyond[k] = F32(squares[k] - base) }
  ranks = ranks_of(beyond)
  prove every k in 0..lanes { @is_rank_of_child(number, k, ball.point, base, ranks[k]) } by {
    exact_rank_is_no_farther(self, number, k, ball.point, base, squares[k])
  }

  Turns { base, sorted: in_order(ranks), ranks: proof_only(ranks) }
}

// Whether a child with this rank is sure to be past the limit.
fn Ball.falls_short_of(self, base: Size, rank: u32) -> Bool {
  distance_squared_below(rank) > F32(@limit - base) * rounding_margin
}

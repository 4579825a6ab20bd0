// Finds the points that are nearest to a place.

part of morton

// Fills `found` with the points nearest to `centre`, nearest first, and returns how many there are.
// That's fewer than `found.size` only if the index runs out, and then the rest are left alone. Of
// two points at the same distance, the lower id comes first. To leave out the bird that's asking,
// pass its id as `except`.
pub simd fn Index.nearest(
  self,
  centre: Point,
  edit found: [Neighbour],
  except: Size? = none,
) -> Size {
  // A user's program needs this to slice its buffer, and can't get it from the next claim.
  claim result <= found.size

  claim result == min(found.size, @count_except(except))
  claim @are_nearest(found[..result], centre, except)
  claim found[result..] == (old found)[result..]
  claim never allocates
  claim never panics except ["deep recursion"]
  claim terminates

  skipped = except else @ids.size
  wanted = min(found.size, @ids.size - Int(skipped < @ids.size))
  if wanted == 0 { return 0 }

  var search = Search { centre: Place.of(centre), point: proof_only(centre), skipped }
  home = @home_of(centre)
  needed = wanted + Int(skipped < @ids.size)
  if needed > lanes or not @search_first_ball(home, needed, edit search, edit found[..wanted]) {
    (search.count, search.limit) = (0, 0)
    radius = @first_radius(home, search.centre, needed)
    @widen(radius, past_every_square, everyone, edit search, edit found[..wanted])
    proof whole_world_is_enough(self, search, found[..wanted])
  }

  spec best = found[..wanted]
  count = search.finish(edit found[..wanted])
  proof done_means_nearest(self, search, best, found[..wanted], except)
  count
}

// One query's progress. The first `count` neighbours are the best so far. A point is only
// considered if its squared distance is in `floor..limit`, as earlier balls took the nearer ones.
type Search {
  centre: Place,
  point: ProofOnly<Point>,
  skipped: Size,
  count: Size = 0,
  floor: Int = 0,
  limit: Int = 0,
  refusals: u64 = 0,                                // This only steers the widening.
  refused: ProofOnly<List<Size>> = proof_only([]),  // The ids that its test has turned down.
}
  claim identical(@centre, Place.of(@point)) and 0 <= @limit <= past_every_square

// A rough squared distance above this is sure to be past the limit.
inline fn Search.reach(self) -> F32 { F32(@limit) * rounding_margin }

// Within this squared distance, floats and ranks only blur points that are a few cells apart.
const least_blurred: F32 = 1e6

// Returns the squared distance from the centre to the bounds of each child, with no rounding.
inline fn Index.exact_distances_squared(self, number: Size, search: Search) -> [Int; lanes] {
  proved require number < @tree.nodes.size

  claim every k in 0..lanes {
    @is_exact_square_to_child(number, k, search.point, result[k])
  }

  claim never panics

  node = @tree.nodes[number]
  var row = [0; lanes]
  for k in 0..lanes {
    row[k] = exact_distance_squared(node.nearest_place(k, search.centre), search.centre)
  }

  prove every k in 0..lanes { @is_exact_square_to_child(number, k, search.point, row[k]) } by {
    bounds_are_truly_no_farther(self, number, k, search)
  }

  row
}

// Sets bit k if the point at `start + k` is one of these, and may be within the search's limit.
simd fn Index.worth_measuring(self, start: Size, count: Size, search: Search) -> u64 {
  proved require count <= lanes, start < @ids.size

  claim every k in 0..64 {
    if has_bit(result, k) { k < count and start + k < @ids.size }
  }

  claim every at in start..min(start + count, @ids.size) {
    has_bit(result, at - start) or @seen(search.point, at).distance_squared >= search.limit
  }

  claim never panics

  squares = @places.distances_squared(start, search.centre)
  prove every k in 0..lanes {
    if start + k >= @ids.size { squares[k] > search.reach() }
  } by {
    rough_ranges(@places.at(start + k), search.centre)
  }

  prove every at in start..min(start + count, @ids.size) {
    if @seen(search.point, at).distance_squared < search.limit {
      squares[at - start] <= search.reach()
    }
  } by {
    rough_is_within_margin(@keys[at], search.point, search.limit)
  }

  lanes_within(squares, search.reach()) & bits_below(count)
}

simd fn Index.neighbour_at(self, position: Int, search: Search) -> Neighbour {
  proved require 0 <= position < @ids.size

  claim result == @seen(search.point, position)
  claim never panics

  proof exact_distance_is_true(@keys[position], @places.at(position), search.point)
  Neighbour {
    id: @ids[position],
    distance_squared: exact_distance_squared(@places.at(position), search.centre),
  }
}

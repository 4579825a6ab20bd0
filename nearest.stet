// Finds the points that are nearest to a place, by searching ever wider boxes around it.

part of morton

import masks

pub data Neighbour { id: Size = 0, distance_squared: Int = 0 }

pub spec fn distance_squared(a: Point, b: Point) -> Int {
  opaque

  claim 0 <= result < 1 << 44

  square(a.x - b.x) + square(a.y - b.y) + square(a.z - b.z)
}

spec fn square(n: Int) -> Int { n * n }

// Fills `found` with the points nearest to `centre`, nearest first, and returns how many there are.
// That's fewer than `found.size` only if the index runs out, and then the rest are left alone. Of
// two points at the same distance, the lower id comes first. To leave out the bird that's asking,
// pass its id as `except`.
pub simd fn Index.nearest(
  self,
  centre: Point,
  edit found: [Neighbour],
  except: Size? = none,
) -> Size {
  claim result <= found.size
  claim never allocates

  skipped = except else @ids.size
  wanted = min(found.size, @ids.size - Int(skipped < @ids.size))
  if wanted == 0 { return 0 }

  var search = Search { centre: Place.of(centre), skipped, count: 0, floor: 0, limit: 0 }
  home = @tree.run_with(min(encode(centre), @keys[@keys.size - 1]))
  needed = wanted + Int(skipped < @ids.size)
  if needed <= lanes and @search_first_box(home, needed, edit search, edit found[..wanted]) {
    return wanted
  }

  var radius = @first_radius(home, search.centre, needed)
  while search.count < wanted {
    // Anything beyond the box is at least radius + 1 away. So only points that are nearer than that
    // are taken, and once there are enough of them, no closer one can be left.
    search.floor = search.limit
    search.limit = min((radius + 1) * (radius + 1), past_every_distance)
    @scan_node(@tree.root(), edit search, edit found[..wanted])
    radius += radius / 2 + 1
  }

  wanted
}

// One query's progress. The first `count` neighbours are the best so far. A point is only
// considered if its squared distance is in `floor..limit`, as earlier boxes took the nearer ones.
type Search { centre: Place, skipped: Size, count: Size, floor: Int, limit: Int }

// A rough distance above this is sure to be past the limit.
inline fn Search.reach(self) -> F32 { F32(@limit) * rounding_margin }

// Guesses the radius that holds the needed points, from one that holds up to 8 of them. A bad guess
// only costs time.
inline fn Index.first_radius(self, home: Run, centre: Place, needed: Size) -> Size {
  known = min(needed, 8)
  radius = F64(@reach_along_curve(home, centre, known).sqrt())
  (radius * rough_cube_root(F64(needed) / F64(known))).to_int_clamped(0, 2 * max_coordinate)
}

// Divides the exponent by three, which is right to within 6% and far quicker than `cbrt`.
inline fn rough_cube_root(n: F64) -> F64 { F64.from_bits(n.bits() / 3 + ((1023 * 2 / 3) << 52)) }

// Offers the search each child that's in reach. The nearest goes first, since what's found there
// may put the others out of reach.
// allow(may-not-terminate): each call goes down one level, and a tree has fewer than 30.
simd fn Index.scan_node(self, number: Size, edit search: Search, edit best: [Neighbour]) {
  node = @tree.nodes[number]
  is_bottom = number < @tree.bottom_count
  var spent: u64 = 0
  for rank in in_order(ranks_of(@tree.distances(number, search.centre))) {
    if distance_below(rank) > search.reach() { return }
    lane = tag_of(rank)
    if (spent >> lane) & 1 == 1 { continue }

    cell = node.low.at(lane)
    if cell == node.high.at(lane)
        and search.is_spent(cell, @ids[@tree.start_of(number, lane)], best) {
      spent |= node.children_at(cell)
    } else if is_bottom {
      @scan_run(number * lanes + lane, edit search, edit best)
    } else {
      @scan_node(node.first_child + lane, edit search, edit best)
    }
  }
}

// Whether the search can pass over a cell's points from this id on. They're all equally far away,
// and come in the order of their ids. Without this, a flock that's all in one cell would compare
// every pair.
fn Search.is_spent(self, cell: Place, id: Size, best: [Neighbour]) -> Bool {
  first = Neighbour { id, distance_squared: exact_distance(cell, @centre) }
  first.distance_squared >= @limit
    or (@count == best.size and not is_before(first, best[best.size - 1]))
}

inline fn Index.scan_run(self, run: Run, edit search: Search, edit best: [Neighbour]) {
  (start, size) = @tree.span_of(run)
  @scan_points(start, size, edit search, edit best)
}

inline fn Index.scan_points(
  self,
  start: Size,
  count: Size,
  edit search: Search,
  edit best: [Neighbour],
) {
  require count <= lanes

  var near =
    lanes_within(@places.distances(start, search.centre), search.reach()) & bits_below(count)
  while near != 0 {
    neighbour = @neighbour_at(start + masks.first_set_bit(near), search.centre)
    near = masks.clear_first_set_bit(near)
    if neighbour.id != search.skipped
        and search.floor <= neighbour.distance_squared < search.limit {
      search.offer(neighbour, edit best)
    }
  }
}

inline fn Index.neighbour_at(self, position: Size, centre: Place) -> Neighbour {
  Neighbour { id: @ids[position], distance_squared: exact_distance(@places.at(position), centre) }
}

inline fn Search.offer(edit self, candidate: Neighbour, edit best: [Neighbour]) {
  if @count < best.size {
    @count += 1
  } else if not is_before(candidate, best[@count - 1]) {
    return
  }

  var at = @count - 1
  while at > 0 and is_before(candidate, best[at - 1]) {
    best[at] = best[at - 1]
    at -= 1
  }

  best[at] = candidate
  if @count == best.size { @limit = best[@count - 1].distance_squared + 1 }
}

inline fn is_before(a: Neighbour, b: Neighbour) -> Bool {
  a.distance_squared < b.distance_squared
    or (a.distance_squared == b.distance_squared and a.id < b.id)
}

// Finds the points that are nearest to a place.

part of morton

import masks

// Fills `found` with the points nearest to `centre`, nearest first, and returns how many there are.
// That's fewer than `found.size` only if the index runs out, and then the rest are left alone. Of
// two points at the same distance, the lower id comes first. To leave out the bird that's asking,
// pass its id as `except`.
pub simd fn Index.nearest(
  self,
  centre: Point,
  edit found: [Neighbour],
  except: Size? = none,
) -> Size {
  // A user's program needs this to slice its buffer, and can't get it from the next claim.
  claim result <= found.size

  claim result == min(found.size, @count_except(except))
  claim @are_nearest(found[..result], centre, except)
  claim found[result..] == (old found)[result..]
  claim never allocates
  claim never panics except ["deep recursion"]
  claim terminates

  skipped = except else @ids.size
  wanted = min(found.size, @ids.size - Int(skipped < @ids.size))
  if wanted == 0 { return 0 }

  var search = Search { centre: Place.of(centre), point: proof_only(centre), skipped }
  home = @tree.run_with(min(encode(centre), @keys[@keys.size - 1]))
  needed = wanted + Int(skipped < @ids.size)
  if needed > lanes or not @search_first_box(home, needed, edit search, edit found[..wanted]) {
    (search.count, search.limit) = (0, 0)
    radius = @first_radius(home, search.centre, needed)
    @widen(radius, past_every_distance, everyone, edit search, edit found[..wanted])
    proof whole_world_is_enough(self, search, found[..wanted])
  }

  spec best = found[..wanted]
  if wanted > most_kept_in_order { sort_heap(edit found[..wanted]) }
  proof done_means_nearest(self, search, best, found[..wanted], except)
  wanted
}

// One query's progress. The first `count` neighbours are the best so far. A point is only
// considered if its squared distance is in `floor..limit`, as earlier boxes took the nearer ones.
type Search {
  centre: Place,
  point: ProofOnly<Point>,
  skipped: Size,
  count: Size = 0,
  floor: Int = 0,
  limit: Int = 0,
  refusals: u64 = 0,                                // This only steers the widening.
  refused: ProofOnly<List<Size>> = proof_only([]),  // The ids that its test has turned down.
}
  claim identical(@centre, Place.of(@point)) and 0 <= @limit <= past_every_distance

// A rough distance above this is sure to be past the limit.
inline fn Search.reach(self) -> F32 { F32(@limit) * rounding_margin }

// Offers the search each child that's in reach. The nearest goes first, since what's found there
// may put the others out of reach.
// allow(deep-input): each call goes down one level, and a tree has fewer than 30.
simd fn Index.scan_node(
  self,
  number: Size,
  counts: Test,
  edit search: Search,
  edit best: [Neighbour],
) {
  proved require number < @tree.nodes.size
  proved require @may_scan(search, best, @tree.nodes[number].start, @tree.nodes[number].end())
  decreases number

  spec was = Progress { search: old search, best: old best }
  spec edges = @tree.nodes[number].edges

  claim @has_scanned(search, best, was, @tree.nodes[number].start, @tree.nodes[number].end())
  claim if was.heeds(counts) { search.heeds(best, counts) }

  spec node = @tree.nodes[number]
  turns = @order_children(number, search)
  spec (ranks, sorted) = (turns.ranks, turns.sorted)
  proof {
    node_is_sound(@tree, number)
    lanes_take_turns(ranks, sorted)
  }

  var spent: u64 = 0
  for turn, rank in turns.sorted {
    invariant @follows(search, best, was)

    // A point is only kept or refused on the test's word.
    invariant if was.heeds(counts) { search.heeds(best, counts) }
    invariant every k in 0..node.width() {
      if has_bit(spent, k) or has_had_turn(ranks[k], sorted, turn) {
        @are_past(search, best, edges[k], edges[k + 1])
      }
    }

    invariant every k in 0..node.width() {
      has_had_turn(ranks[k], sorted, turn)
        or @keeps_none_new(search, best, was, edges[k], edges[k + 1])
    }

    invariant @keeps_none_new(search, best, was, 0, node.start)
    invariant @keeps_none_new(search, best, was, node.end(), @ids.size)

    proof rank_is_in_reach(self, number, turns.base, rank, search)
    if search.falls_short_of(turns.base, rank) {
      prove every k in 0..node.width() {
        if ranks[k] >= rank { @are_past(search, best, edges[k], edges[k + 1]) }
      } by {
        child_is_out_of_reach(self, number, k, turns.base, ranks[k], rank, search, best)
      }

      proof children_make_up_node(self, number, search, best)
      return
    }

    lane = tag_of(rank)
    if not has_lane(spent, lane) { spent |= @spent_children(number, lane, search, best) }
    if has_lane(spent, lane) { continue }

    spec before = Progress { search, best }
    prove @may_scan(search, best, edges[lane], edges[lane + 1])
    if number < @tree.bottom_count {
      @scan_run(@tree.child_of(number, lane), counts, edit search, edit best)
    } else {
      // allow(may-not-terminate): `nearest` and proved.stet claim that it ends, for their tests.
      @scan_node(@tree.child_of(number, lane), counts, edit search, edit best)
    }

    prove @has_scanned(search, best, before, edges[lane], edges[lane + 1])
    prove every k in 0..node.width() {
      k == lane or @keeps_none_new(search, best, before, edges[k], edges[k + 1])
    }
  }
}

// The order in which a search takes a node's children. Each is ranked by how far its squared
// distance is beyond `base`.
type Turns { base: Size, sorted: Ranks, ranks: ProofOnly<Ranks> }

// Within this squared distance, floats and ranks only blur points that are a few cells apart.
const least_blurred: F32 = 1e6

// Ranks the children by their rough distances, unless those can't tell the nearest ones apart.
simd fn Index.order_children(self, number: Size, search: Search) -> Turns {
  proved require number < @tree.nodes.size

  claim @are_turns(number, search.point, result)
  claim never panics

  distances = @tree.distances(number, search.centre)
  ranks = ranks_of(distances)
  sorted = in_order(ranks)
  prove every k in 0..lanes { @is_rank_of_child(number, k, search.point, 0, ranks[k]) } by {
    rough_rank_is_no_farther(self, number, k, search.point, distances[k])
  }

  // Two or three children often tie by chance, and cost little to try.
  if distance_below(sorted[0]) >= least_blurred and sorted[3] <= last_rival(sorted[0]) {
    return @order_exactly(number, search)
  }

  Turns { base: 0, sorted, ranks: proof_only(ranks) }
}

// A rank only keeps a distance's top 15 bits, and from far off a flat flock those are the same for
// every bird. So this measures the children exactly, and counts from the nearest of them.
simd fn Index.order_exactly(self, number: Size, search: Search) -> Turns {
  proved require number < @tree.nodes.size

  claim @are_turns(number, search.point, result)
  claim never panics

  distances = @exact_distances(number, search)
  base = distances.min() else never
  var beyond = [F32(0); lanes]
  for k in 0..lanes { beyond[k] = F32(distances[k] - base) }
  ranks = ranks_of(beyond)
  prove every k in 0..lanes { @is_rank_of_child(number, k, search.point, base, ranks[k]) } by {
    exact_rank_is_no_farther(self, number, k, search.point, base, distances[k])
  }

  Turns { base, sorted: in_order(ranks), ranks: proof_only(ranks) }
}

// Returns the squared distance from the centre to the bounds of each child, with no rounding.
inline fn Index.exact_distances(self, number: Size, search: Search) -> [Int; lanes] {
  proved require number < @tree.nodes.size

  claim every k in 0..lanes {
    @is_exact_distance_to_child(number, k, search.point, result[k])
  }

  claim never panics

  node = @tree.nodes[number]
  var row = [0; lanes]
  for k in 0..lanes {
    row[k] = exact_distance(node.nearest_place(k, search.centre), search.centre)
  }

  prove every k in 0..lanes { @is_exact_distance_to_child(number, k, search.point, row[k]) } by {
    bounds_are_truly_no_farther(self, number, k, search)
  }

  row
}

// Whether a child with this rank is sure to be past the limit.
fn Search.falls_short_of(self, base: Size, rank: u32) -> Bool {
  distance_below(rank) > F32(@limit - base) * rounding_margin
}

// Returns a bit for a child if it's all in one cell that the search can pass over, and for each
// later child in that cell.
simd fn Index.spent_children(
  self,
  number: Size,
  lane: Size,
  search: Search,
  best: [Neighbour],
) -> u64 {
  proved require number < @tree.nodes.size,
    lane < @tree.nodes[number].width(),
    search.is_ranking(best)

  spec edges = @tree.nodes[number].edges

  claim every k in 0..@tree.nodes[number].width() {
    if has_bit(result, k) { @are_past(search, best, edges[k], edges[k + 1]) }
  }

  claim never panics

  proof node_is_sound(@tree, number)
  node = @tree.nodes[number]
  cell = node.low.at(lane)
  if cell != node.high.at(lane) { return 0 }
  first = @tree.start_of(number, lane)
  prove node.fits_child(lane, @keys) and is_inside(place_of(@keys[first]), cell, cell)
  proof exact_distance_is_true(@keys[first], cell, search.point)
  if not search.is_spent(cell, @ids[first], best) { return 0 }

  prove every k in lane..node.width() {
    every at in edges[k]..edges[k + 1] {
      if node.is_all_in(k, cell) { search.is_past(best, @seen(search.point, at)) }
    }
  } by {
    prove node.fits_child(k, @keys) and is_inside(place_of(@keys[at]), cell, cell)
    one_key_for_each_cell(@keys[first], @keys[at], cell)
  }

  node.children_at(cell) & ~bits_below(lane)
}

// Whether the search can pass over a cell's points from this id on. They're all equally far away,
// and come in the order of their ids. Without this, a flock that's all in one cell would compare
// every pair.
fn Search.is_spent(self, cell: Place, id: Size, best: [Neighbour]) -> Bool {
  require best.size > 0

  first = Neighbour { id, distance_squared: exact_distance(cell, @centre) }
  first.distance_squared >= @limit
    or (@count == best.size and not is_before(first, best[best.size - 1]))
}

inline fn Index.scan_run(
  self,
  run: Run,
  counts: Test,
  edit search: Search,
  edit best: [Neighbour],
) {
  proved require @tree.is_run(run),
    @may_scan(search, best, @tree.run_start(run), @tree.run_end(run))

  spec was = Progress { search: old search, best: old best }

  claim @has_scanned(search, best, was, @tree.run_start(run), @tree.run_end(run))
  claim if was.heeds(counts) { search.heeds(best, counts) }

  (start, size) = @tree.span_of(run)
  @scan_points(start, size, counts, edit search, edit best)
}

inline fn Index.scan_points(
  self,
  start: Size,
  count: Size,
  counts: Test,
  edit search: Search,
  edit best: [Neighbour],
) {
  spec end = min(start + count, @ids.size)

  proved require count <= lanes, start < @ids.size, @may_scan(search, best, start, end)

  spec was = Progress { search: old search, best: old best }

  claim @has_scanned(search, best, was, start, end)
  claim if was.heeds(counts) { search.heeds(best, counts) }

  var near = @worth_measuring(start, count, search)
  while near != 0 {
    invariant @follows(search, best, was)

    // A point is only kept or refused on the test's word.
    invariant if was.heeds(counts) { search.heeds(best, counts) }
    invariant every k in 0..64 {
      if has_bit(near, k) { start + k < end }
    }

    invariant every at in start..end {
      has_bit(near, at - start) or search.is_past(best, @seen(search.point, at))
    }

    invariant every at in 0..@ids.size {
      if search.keeps(best, @seen(search.point, at)) {
        was.keeps(@seen(search.point, at)) or (start <= at < end and not has_bit(near, at - start))
      }
    }

    decreases near

    position = start + masks.first_set_bit(near)
    near = masks.clear_first_set_bit(near)
    neighbour = @neighbour_at(position, search)
    if neighbour.id != search.skipped
        and search.floor <= neighbour.distance_squared < search.limit {
      if @ask(counts, neighbour.id, proof_only(search.skipped)) {
        @offer(neighbour, proof_only(position), edit search, edit best)
      } else {
        search.refusals +%= 1
        search.refused = proof_only(search.refused + [neighbour.id])
      }
    }
  }
}

// A search only calls its test here, so this says what a test can be asked.
inline fn Index.ask(self, counts: Test, id: Size, skipped: ProofOnly<Size>) -> Bool {
  proved require id < @ids.size, id != skipped

  counts(id)
}

// Sets bit k if the point at `start + k` is one of these, and may be within the search's limit.
simd fn Index.worth_measuring(self, start: Size, count: Size, search: Search) -> u64 {
  proved require count <= lanes, start < @ids.size

  claim every k in 0..64 {
    if has_bit(result, k) { k < count and start + k < @ids.size }
  }

  claim every at in start..min(start + count, @ids.size) {
    has_bit(result, at - start) or @seen(search.point, at).distance_squared >= search.limit
  }

  claim never panics

  distances = @places.distances(start, search.centre)
  prove every k in 0..lanes {
    if start + k >= @ids.size { distances[k] > search.reach() }
  } by {
    rough_ranges(@places.at(start + k), search.centre)
  }

  prove every at in start..min(start + count, @ids.size) {
    if @seen(search.point, at).distance_squared < search.limit {
      distances[at - start] <= search.reach()
    }
  } by {
    rough_is_within_margin(@keys[at], search.point, search.limit)
  }

  lanes_within(distances, search.reach()) & bits_below(count)
}

simd fn Index.neighbour_at(self, position: Int, search: Search) -> Neighbour {
  proved require 0 <= position < @ids.size

  claim result == @seen(search.point, position)
  claim never panics

  proof exact_distance_is_true(@keys[position], @places.at(position), search.point)
  Neighbour {
    id: @ids[position],
    distance_squared: exact_distance(@places.at(position), search.centre),
  }
}

// Keeps the point at this position, if it's among the best so far.
simd fn Index.offer(
  self,
  candidate: Neighbour,
  position: ProofOnly<Int>,
  edit search: Search,
  edit best: [Neighbour],
) {
  proved require 0 <= position < @ids.size, candidate == @seen(search.point, position)
  proved require @is_sound(search, best), not search.keeps(best, candidate)
  proved require candidate.id != search.skipped
  proved require candidate.distance_squared < search.limit or search.count == best.size

  claim @has_scanned(
    search,
    best,
    Progress { search: old search, best: old best },
    position,
    position + 1,
  )
  claim search.refused == old search.refused
  claim every i in 0..search.count {
    best[i] == candidate or (old search).keeps(old best, best[i])
  }

  claim never panics
  claim terminates

  search.insert(candidate, edit best)
}

inline fn Search.insert(edit self, candidate: Neighbour, edit best: [Neighbour]) {
  proved require @is_ranking(best), not @keeps(best, candidate)
  proved require candidate.id != @skipped, 0 <= candidate.distance_squared
  proved require candidate.distance_squared < @limit or @count == best.size

  spec was = Progress { search: old self, best: old best }

  claim @is_ranking(best) and @is_later_than(was.search, best) and @is_past(best, candidate)
  claim every i in 0..@count { best[i] == candidate or was.keeps(best[i]) }
  claim @refused == old @refused and every i in @count..best.size { best[i] == (old best)[i] }
  claim every other: Neighbour {
    if was.search.is_past(was.best, other) { @is_past(best, other) }
  }

  claim never panics
  claim terminates

  if @count < best.size {
    @count += 1
  } else if not is_before(candidate, best[@count - 1]) {
    return
  }

  if best.size <= most_kept_in_order {
    put_in_order(candidate, edit best[..@count])
  } else {
    proof if was.search.count == best.size { root_is_farthest(best) }
    put_in_heap(candidate, edit best, @count - 1)
    proof if @count == best.size { root_is_farthest(best) }
  }

  if @count == best.size { @limit = best[@count - 1].distance_squared + 1 }
}

// Drops the last of these neighbours, and puts the candidate in its place among the others. That
// may move them all, so it's only for a small buffer.
inline fn put_in_order(candidate: Neighbour, edit best: [Neighbour]) {
  proved require 0 < best.size <= most_kept_in_order

  var at = best.size - 1
  while at > 0 and is_before(candidate, best[at - 1]) {
    invariant 0 <= at < best.size and every i in 0..at { best[i] == (old best)[i] }
    invariant every i in at + 1..best.size {
      best[i] == (old best)[i - 1] and is_before(candidate, best[i])
    }

    best[at] = best[at - 1]
    at -= 1
  }

  best[at] = candidate
}

inline fn is_before(a: Neighbour, b: Neighbour) -> Bool {
  a.distance_squared < b.distance_squared
    or (a.distance_squared == b.distance_squared and a.id < b.id)
}

// The usual neighbour search, which has a small buffer and a first ball that reaches only a few
// runs. It lists those runs and then ranks all their points at once, so that few of its branches
// depend on the points.

part of morton

import masks

// A rank's tag has to tell apart every point of these runs.
const most_runs = tag_count / lanes
const most_nodes = 24

// Fills `best` and returns true, unless the first ball reaches too many runs. The centre lies in
// run `home` of the curve. `needed` counts the skipped point too, if there is one.
inline fn Index.search_first_ball(
  self,
  home: Run,
  needed: Size,
  edit search: Search,
  edit best: [Neighbour],
) -> Bool {
  require 1 <= needed <= lanes
  proved require needed <= @ids.size,
    @is_home(home, search.ball.point),
    search.is_new(),
    best.size > 0

  claim search.ball.point == old search.ball.point
    and search.skipped == old search.skipped
    and search.floor == 0
    and search.refused.is_empty()
  claim if result { @is_done(search, best) }
  claim never panics
  claim terminates

  reach = @reach_along_curve(home, search.ball.centre, needed)
  if reach < 1.0 { return @search_own_cell(home, edit search, edit best) }

  var runs = Numbers<most_runs> {}
  if not @tree.list_runs(home / lanes, search.ball.centre, reach, edit runs) { return false }
  searched = @search_runs(runs.items[..runs.count], needed, reach, edit search, edit best)

  // The ball was chosen to be wide enough, but that isn't proved. If it weren't, it would be
  // widened.
  if search.count < best.size or F32(search.ball.limit - 1) * rounding_margin > searched {
    return false
  }

  prove every at in 0..@ids.size { search.is_past(best, @seen(search.ball.point, at)) } by {
    if @seen(search.ball.point, at).distance_squared < search.ball.limit {
      rough_is_within_margin(@keys[at], search.ball.point, search.ball.limit - 1)
    }
  }

  true
}

// The centre's own cell has enough points, and its lowest ids start in the home run.
inline fn Index.search_own_cell(
  self,
  home: Run,
  edit search: Search,
  edit best: [Neighbour],
) -> Bool {
  proved require @is_home(home, search.ball.point), search.is_new(), best.size > 0

  claim search.ball.point == old search.ball.point
    and search.skipped == old search.skipped
    and search.floor == 0
    and search.refused.is_empty()
  claim if result { @is_done(search, best) }
  claim never panics
  claim terminates

  search.ball.limit = 1
  start = @tree.span_of(home).0
  spec was = Progress { search, best }
  for half in 0..2 {
    spec end = min(start + half * lanes, @ids.size)

    invariant @has_scanned(search, best, was, start, end) and search.refused.is_empty()

    from = start + half * lanes
    if from < @ids.size { @scan_points(from, lanes, everyone, edit search, edit best) }
  }

  proof if search.count == best.size {
    own_cell_is_enough(self, home, min(start + 2 * lanes, @ids.size), search, best)
  }

  search.count == best.size
}

// Offers the search the nearest points of these runs. Returns a reach within which it has
// passed over none that it wants.
inline fn Index.search_runs(
  self,
  runs: [Int],
  needed: Size,
  reach: F32,
  edit search: Search,
  edit best: [Neighbour],
) -> F32 {
  spec centre = old search.ball.centre

  proved require 1 <= needed <= lanes, is_reach(reach), search.is_new(), best.size > 0
  proved require runs.size <= most_runs,
    @tree.covers(RoughBall { centre, reach }, runs, [], 0, @keys.size)

  claim search.ball.point == old search.ball.point
    and search.skipped == old search.skipped
    and search.floor == 0
    and search.refused.is_empty()
  claim @is_sound(search, best) and 0.0 <= result <= reach
  claim every at in 0..@ids.size {
    if rough(place_of(@keys[at]), centre) <= result {
      search.is_past(best, @seen(search.ball.point, at))
    }
  }

  claim never panics
  claim terminates

  var starts = [0; most_runs]
  podium = @rank_runs(runs, search.ball.centre, edit starts)

  // Short runs only fill the first few lanes, so these may be fewer than are needed.
  ranked = podium.lowest()
  lowest_needed = min(ranked[needed - 1], reach.bits())
  cutoff = last_rival(lowest_needed)
  rivals = count_within(ranked, cutoff)
  if (rivals == lanes) | (ranks_within(podium.third, cutoff) != 0) {
    // Some rivals may not be in `ranked`, because they tied or fell in one lane.
    search.ball.limit = F32.from_bits(cutoff).to_int_clamped(0, past_every_square - 1) + 1
    @scan_runs(runs, proof_only(reach), edit search, edit best)
  } else {
    search.ball.limit = past_every_square
    @offer_rivals(ranked[..rivals], starts, edit search, edit best)
    prove every at in 0..@ids.size {
      if @tree.is_in(RoughBall { centre, reach }, at)
          and rough(place_of(@keys[at]), centre) <= F32.from_bits(cutoff) {
        any i in 0..rivals { position_of(ranked[i], starts) == at }
      }
    } by {
      near_point_is_a_rival(@tree, centre, runs, starts, podium, ranked, lowest_needed, rivals, at)
    }
  }

  lesser(reach, F32.from_bits(cutoff))
}

// Each lane keeps the three lowest ranks that it's seen. A tag is the number of a row, and a lane.
type Podium {
  first: Ranks = [last_rank; lanes],
  second: Ranks = [last_rank; lanes],
  third: Ranks = [last_rank; lanes],
  rows: ProofOnly<List<Ranks>> = proof_only([]),
}
  claim every k in 0..lanes {
    @first[k] <= @second[k] <= @third[k]
      and (@first[k] < @second[k] or @first[k] == last_rank)
      and is_from_lane(@first[k], @rows, k)
      and is_from_lane(@second[k], @rows, k)
  }
  claim every n in 0..@rows.size {
    every k in 0..lanes {
      @rows[n][k] == @first[k] or @rows[n][k] == @second[k] or @rows[n][k] >= @third[k]
    }
  }

inline fn Podium.enter(edit self, ranks: Ranks) {
  proved require every k in 0..lanes {
    ranks[k] == last_rank or tag_of(ranks[k]) == @rows.size * lanes + k
  }

  claim @rows == old @rows + [ranks]

  var first = @first, second = @second, third = @third
  for k in 0..lanes {
    loser = max(@first[k], ranks[k])
    first[k] = min(@first[k], ranks[k])
    second[k] = min(@second[k], loser)
    third[k] = min(@third[k], max(@second[k], loser))
  }

  (@first, @second, @third, @rows) = (first, second, third, proof_only(@rows + [ranks]))
}

// Returns the lowest sixteen of the lanes' first and second ranks, in order.
inline fn Podium.lowest(self) -> Ranks {
  claim @are_lowest(result)

  lowest_of_both(in_order(@first), in_order(@second))
}

// Ranks every point of these runs, with a row for each run, and notes where the runs start.
inline fn Index.rank_runs(
  self,
  runs: [Int],
  centre: Place,
  edit starts: [Int; most_runs],
) -> Podium {
  proved require runs.size <= most_runs, is_place(centre), every run in runs { @tree.is_run(run) }

  claim @tree.are_rows_of(result.rows, runs, starts, centre)
  claim never panics

  var podium = Podium {}
  for slot, run in runs {
    invariant @tree.are_rows_of(podium.rows, runs[..slot], starts, centre)

    (start, size) = @tree.span_of(run)
    starts[slot] = start
    @prefetch_ids(start)
    podium.enter(@ranks_in_run(start, size, centre, slot))
  }

  podium
}

inline fn Index.ranks_in_run(self, start: Size, size: u16, centre: Place, slot: Size) -> Ranks {
  proved require start + size <= @ids.size, size <= lanes, slot < most_runs, is_place(centre)

  claim @tree.is_row_of(result, start, start + size, slot, centre)
  claim every k in 0..lanes {
    result[k] == last_rank or tag_of(result[k]) == slot * lanes + k
  }

  claim never panics

  ranks = ranks_of(@places.distances_squared(start, centre), slot * lanes)
  prove every k in 0..Int(size) {
    ranks[k] == @tree.rank_at(start + k, centre, slot * lanes + k)
      and tag_of(ranks[k]) == slot * lanes + k
  } by {
    rank_of_point(@tree, start + k, centre, slot * lanes + k)
  }

  var kept = ranks
  for k in 0..lanes {
    kept[k] = if i32(k) < i32(size) { ranks[k] } else { last_rank }
  }

  kept
}

inline fn Index.scan_runs(
  self,
  runs: [Int],
  reach: ProofOnly<F32>,
  edit search: Search,
  edit best: [Neighbour],
) {
  spec ball = RoughBall { centre: old search.ball.centre, reach }

  proved require @tree.covers(ball, runs, [], 0, @keys.size),
    @is_sound(search, best),
    search.count == 0,
    search.refused.is_empty()

  spec was = Progress { search: old search, best: old best }

  claim @follows(search, best, was) and search.refused.is_empty()
  claim every at in 0..@ids.size {
    if @tree.is_in(ball, at) { search.is_past(best, @seen(search.ball.point, at)) }
  }

  claim never panics
  claim terminates

  for slot, run in runs {
    invariant @follows(search, best, was) and search.refused.is_empty()
    invariant every i in 0..slot {
      @are_past(search, best, @tree.run_start(runs[i]), @tree.run_end(runs[i]))
    }

    invariant every i in slot..runs.size {
      @keeps_none_new(search, best, was, @tree.run_start(runs[i]), @tree.run_end(runs[i]))
    }

    @scan_run(run, everyone, edit search, edit best)
  }
}

inline fn Index.offer_rivals(
  self,
  rivals: [u32],
  starts: [Int; most_runs],
  edit search: Search,
  edit best: [Neighbour],
) {
  proved require are_different_points(rivals, starts, @ids.size)
  proved require @is_sound(search, best), search.count == 0, search.ball.limit == past_every_square
  proved require search.refused.is_empty()

  spec was = Progress { search: old search, best: old best }

  claim @follows(search, best, was) and search.refused.is_empty()
  claim every rank in rivals {
    search.is_past(best, @seen(search.ball.point, position_of(rank, starts)))
  }

  claim never panics
  claim terminates

  for turn, rank in rivals {
    invariant @follows(search, best, was) and search.refused.is_empty()
    invariant every i in 0..turn {
      search.is_past(best, @seen(search.ball.point, position_of(rivals[i], starts)))
    }

    invariant every i in turn..rivals.size {
      not search.keeps(best, @seen(search.ball.point, position_of(rivals[i], starts)))
    }

    position = starts[tag_of(rank) / lanes] + tag_of(rank) % lanes
    neighbour = @neighbour_at(position, search.ball)
    if neighbour.id != search.skipped {
      @offer(neighbour, proof_only(position), edit search, edit best)
    }
  }
}

// A first ball is sized from three rows of points. In a smaller index, the rest are `padding`.
const sample_size = 3 * lanes

// Returns a reach that's sure to take in `needed` points, going by a sample of those that are next
// to the centre on the curve.
inline fn Index.reach_along_curve(self, home: Run, centre: Place, needed: Size) -> F32 {
  require 1 <= needed <= lanes
  proved require needed <= @ids.size, @tree.is_run(home), is_place(centre)

  claim is_reach(result)
  claim never panics

  (start, size) = @tree.span_of(home)
  from = max(min(start + size / 2 - sample_size / 2, @ids.size - sample_size), 0)
  behind = @places.distances_squared(from, centre)
  level = @places.distances_squared(from + lanes, centre)
  ahead = @places.distances_squared(from + 2 * lanes, centre)
  var nearest = [F32(0); lanes]
  for k in 0..lanes { nearest[k] = lesser(lesser(behind[k], ahead[k]), level[k]) }
  prove every k in 0..lanes {
    0.0 <= nearest[k] <= most_to_nowhere and (k >= needed or nearest[k] <= most_rough)
  } by {
    rough_ranges(@places.at(from + k), centre)
    rough_ranges(@places.at(from + lanes + k), centre)
    rough_ranges(@places.at(from + 2 * lanes + k), centre)
  }

  ranks = ranks_of(nearest)
  sorted = in_order(ranks)
  proof { enough_are_near(nearest, ranks, sorted, needed) }

  F32.from_bits(last_rival(sorted[needed - 1]))
}

// Lists the runs that are in reach, and returns false if there are too many. It widens from the
// bottom node that the centre is in. Going down from the root would visit the same nodes, but each
// would have to wait for the last one's answer.
inline fn Tree.list_runs(
  self,
  home: Size,
  centre: Place,
  reach: F32,
  edit runs: Numbers<most_runs>,
) -> Bool {
  spec ball = RoughBall { centre, reach }

  proved require home < @bottom_count, @can_list(ball), runs.count == 0

  claim if result {
    runs.count <= most_runs and @covers(ball, runs.list(), [], 0, @keys.size)
  }

  claim never panics
  claim terminates

  near = @children_in_reach(home, centre, reach)
  runs.add_bits(home * lanes, near)
  proof runs_cover_node(self, ball, home, near, runs.list())

  var others = Numbers<most_nodes> {}, inner = home
  while inner != @root() {
    // What's been listed so far has all that's in reach under the inner node.
    invariant @covers(ball, runs.list(), others.list(), @nodes[inner].start, @nodes[inner].end())
    decreases @nodes.size - inner

    if others.is_overfull() { return false }
    inner = @climb(inner, centre, reach, proof_only(runs.list()), edit others)
  }

  var next = 0
  while next < others.count {
    // Whatever is in reach is in a listed run, or under a node that has yet to be opened.
    invariant @covers(ball, runs.list(), others.list()[next..], 0, @keys.size)
    decreases most_nodes + lanes - next

    if others.is_overfull() or runs.is_overfull() { return false }
    @open(next, centre, reach, edit others, edit runs)
    next += 1
  }

  not runs.is_overfull()
}

// Lists a node's siblings that are in reach, and returns its parent.
inline fn Tree.climb(
  self,
  inner: Size,
  centre: Place,
  reach: F32,
  runs: ProofOnly<List<Int>>,
  edit others: Numbers<most_nodes>,
) -> Size {
  spec ball = RoughBall { centre, reach }

  proved require inner < @nodes.size - 1, @can_list(ball), others.count <= most_nodes
  proved require @covers(ball, runs, others.list(), @nodes[inner].start, @nodes[inner].end())

  claim inner < result < @nodes.size
  claim @covers(ball, runs, others.list(), @nodes[result].start, @nodes[result].end())
  claim never panics

  outer = @nodes[inner].parent

  first_child = @nodes[outer].first_child
  near = @children_in_reach(outer, centre, reach)
  siblings = without_bit(near, inner - first_child)
  others.add_bits(first_child, siblings)
  proof siblings_cover_parent(
    self,
    ball,
    inner,
    near,
    siblings,
    runs,
    others.list(),
    old others.count,
  )
  outer
}

// Lists the children that are in reach of the node that's `next` among the others.
inline fn Tree.open(
  self,
  next: Size,
  centre: Place,
  reach: F32,
  edit others: Numbers<most_nodes>,
  edit runs: Numbers<most_runs>,
) {
  spec ball = RoughBall { centre, reach }

  proved require next < others.count <= most_nodes, runs.count <= most_runs, @can_list(ball)
  proved require @covers(ball, runs.list(), others.list()[next..], 0, @keys.size)

  claim next < others.count and @covers(ball, runs.list(), others.list()[next + 1..], 0, @keys.size)
  claim never panics

  spec (listed, waiting) = (runs.list(), others.list()[next..])
  number = others.items[next]
  near = @children_in_reach(number, centre, reach)
  if number < @bottom_count {
    runs.add_bits(number * lanes, near)
    spec added = runs.list()[listed.size..]
    proof { runs_cover_node(self, ball, number, near, added) }
  } else {
    others.add_bits(@nodes[number].first_child, near)
    spec added = others.list()[old others.count..]
    proof { children_cover_node(self, ball, number, near, added) }
  }
}

inline fn without_bit(mask: u64, bit: masks.Lane16) -> u64 {
  claim every k in 0..64 { has_bit(result, k) == (k != bit and has_bit(mask, k)) }

  mask & ~(u64(1) << bit)
}

// The usual neighbour search, which has a small buffer and a first box that reaches only a few
// runs. It lists those runs and then ranks all their points at once, so that few of its branches
// depend on the points.

part of morton

import masks

// A rank's tag has to tell apart every point of these runs.
const most_runs = tag_count / lanes
const most_nodes = 24

// Fills `best` and returns true, or changes nothing if the first box reaches too many runs. The
// centre lies in run `home` of the curve. `needed` counts the skipped point too, if there is one.
inline fn Index.search_first_box(
  self,
  home: Run,
  needed: Size,
  edit search: Search,
  edit best: [Neighbour],
) -> Bool {
  require 1 <= needed <= lanes

  reach = @reach_along_curve(home, search.centre, needed)
  if reach < 1.0 {
    // The centre's own cell has enough points, and its lowest ids start in the home run.
    search.limit = 1
    start = @tree.span_of(home).0
    for from in start..min(start + 2 * lanes, @ids.size) by lanes {
      @scan_points(from, lanes, edit search, edit best)
    }

    return true
  }

  var runs = Numbers<most_runs> {}
  if not @tree.list_runs(home / lanes, search.centre, reach, edit runs) { return false }

  // Each lane keeps the three lowest ranks that it's seen. A tag is a slot in `runs` and a lane.
  var first = [last_rank; lanes], second = [last_rank; lanes], third = [last_rank; lanes]
  var starts = [0; most_runs]
  for slot in 0..runs.count {
    (start, size) = @tree.span_of(runs.items[slot])
    starts[slot] = start
    @prefetch_ids(start)
    ranks = ranks_of(@places.distances(start, search.centre), slot * lanes)
    for k in 0..lanes {
      rank = if i32(k) < i32(size) { ranks[k] } else { last_rank }
      loser = max(first[k], rank)
      first[k] = min(first[k], rank)
      third[k] = min(third[k], max(second[k], loser))
      second[k] = min(second[k], loser)
    }
  }

  // Short runs only fill the first few lanes, so these may be fewer than are needed.
  ranked = lowest_of_both(in_order(first), in_order(second))
  cutoff = last_rival(min(ranked[needed - 1], reach.bits()))
  rivals = count_within(ranked, cutoff)
  if (rivals == lanes) | (ranks_within(third, cutoff) != 0) {
    // Some rivals may not be in `ranked`, because they tied or fell in one lane.
    search.limit = F32.from_bits(cutoff).to_int_clamped(0, past_every_distance) + 1
    for run in runs.items[..runs.count] { @scan_run(run, edit search, edit best) }
  } else {
    search.limit = past_every_distance
    for rank in ranked[..rivals] {
      position = starts[tag_of(rank) / lanes] + tag_of(rank) % lanes
      neighbour = @neighbour_at(position, search)
      if neighbour.id != search.skipped {
        @offer(neighbour, proof_only(position), edit search, edit best)
      }
    }
  }

  true
}

// Returns a rough squared distance that's sure to take in `needed` points, going by the 48 that are
// next to the centre on the curve.
inline fn Index.reach_along_curve(self, home: Run, centre: Place, needed: Size) -> F32 {
  require 1 <= needed <= lanes

  (start, size) = @tree.span_of(home)
  from = max(min(start + size / 2 - 24, @ids.size - 48), 0)
  behind = @places.distances(from, centre)
  level = @places.distances(from + 16, centre)
  ahead = @places.distances(from + 32, centre)
  var nearest = [F32(0); lanes]
  for k in 0..lanes { nearest[k] = lesser(lesser(behind[k], ahead[k]), level[k]) }
  F32.from_bits(last_rival(in_order(ranks_of(nearest))[needed - 1]))
}

// Lists the runs that are in reach, and returns false if there are too many. It widens from the
// bottom node that the centre is in. Going down from the root would visit the same nodes, but each
// would have to wait for the last one's answer.
inline fn Tree.list_runs(
  self,
  home: Size,
  centre: Place,
  reach: F32,
  edit runs: Numbers<most_runs>,
) -> Bool {
  spec ball = Ball { centre, reach }

  proved require home < @bottom_count, @can_list(ball), runs.count == 0

  claim if result {
    runs.count <= most_runs and @covers(ball, runs.list(), [], 0, @keys.size)
  }

  claim never panics
  claim terminates

  near = @children_in_reach(home, centre, reach)
  runs.add_bits(home * lanes, near)
  proof runs_cover_node(self, ball, home, near, runs.list())

  var others = Numbers<most_nodes> {}, inner = home
  while inner != @root() {
    invariant inner < @nodes.size
    invariant @covers(ball, runs.list(), others.list(), @nodes[inner].start, @nodes[inner].end())
    decreases @nodes.size - inner

    if others.is_overfull() { return false }
    inner = @climb(inner, centre, reach, proof_only(runs.list()), edit others)
  }

  var next = 0
  while next < others.count {
    invariant 0 <= next <= others.count
    invariant @covers(ball, runs.list(), others.list()[next..], 0, @keys.size)
    decreases most_nodes + lanes - next

    if others.is_overfull() or runs.is_overfull() { return false }
    @open(next, centre, reach, edit others, edit runs)
    next += 1
  }

  not runs.is_overfull()
}

// Lists a node's siblings that are in reach, and returns its parent.
inline fn Tree.climb(
  self,
  inner: Size,
  centre: Place,
  reach: F32,
  runs: ProofOnly<List<Int>>,
  edit others: Numbers<most_nodes>,
) -> Size {
  spec ball = Ball { centre, reach }

  proved require inner < @nodes.size - 1, @can_list(ball), others.count <= most_nodes
  proved require @covers(ball, runs, others.list(), @nodes[inner].start, @nodes[inner].end())

  claim inner < result < @nodes.size
  claim @covers(ball, runs, others.list(), @nodes[result].start, @nodes[result].end())
  claim never panics

  outer = @nodes[inner].parent
  proof {
    node_is_sound(self, inner)
    node_is_sound(self, outer)
  }

  first_child = @nodes[outer].first_child
  near = @children_in_reach(outer, centre, reach)
  siblings = without_bit(near, inner - first_child)
  others.add_bits(first_child, siblings)
  proof siblings_cover_parent(
    self,
    ball,
    inner,
    near,
    siblings,
    runs,
    others.list(),
    old others.count,
  )
  outer
}

// Lists the children that are in reach of the node that's `next` among the others.
inline fn Tree.open(
  self,
  next: Size,
  centre: Place,
  reach: F32,
  edit others: Numbers<most_nodes>,
  edit runs: Numbers<most_runs>,
) {
  spec ball = Ball { centre, reach }

  proved require next < others.count <= most_nodes, runs.count <= most_runs, @can_list(ball)
  proved require @covers(ball, runs.list(), others.list()[next..], 0, @keys.size)

  claim next < others.count and @covers(ball, runs.list(), others.list()[next + 1..], 0, @keys.size)
  claim never panics

  spec (listed, waiting) = (runs.list(), others.list()[next..])
  prove others.items[next] == waiting[0]
  number = others.items[next]
  near = @children_in_reach(number, centre, reach)
  if number < @bottom_count {
    runs.add_bits(number * lanes, near)
    spec added = runs.list()[listed.size..]
    proof {
      runs_cover_node(self, ball, number, near, added)
      replacing_keeps_cover(self, ball, listed, waiting, added, [])
    }

    prove runs.list() == listed + added and others.list()[next + 1..] == waiting[1..] + []
  } else {
    others.add_bits(@nodes[number].first_child, near)
    spec added = others.list()[old others.count..]
    proof {
      children_cover_node(self, ball, number, near, added)
      replacing_keeps_cover(self, ball, listed, waiting, [], added)
    }

    prove runs.list() == listed + [] and others.list()[next + 1..] == waiting[1..] + added
  }
}

inline fn Tree.children_in_reach(self, number: Size, centre: Place, reach: F32) -> u64 {
  proved require number < @nodes.size, @can_list(Ball { centre, reach })

  claim @marks_children(Ball { centre, reach }, number, result)
  claim never panics

  distances = @distances(number, centre)
  proof node_is_sound(self, number)
  prove every k in 0..lanes { @is_distance_to_child(number, k, centre, distances[k]) }
  lanes_within(distances, reach)
}

inline fn without_bit(mask: u64, bit: masks.Lane16) -> u64 {
  claim every k in 0..64 { has_bit(result, k) == (k != bit and has_bit(mask, k)) }

  mask & ~(u64(1) << bit)
}

// The usual neighbour search, which has a small buffer and a first box that reaches only a few
// runs. It lists those runs and then ranks all their points at once, so that few of its branches
// depend on the points.

part of morton

// A rank's tag has to tell apart every point of these runs.
const most_runs = tag_count / lanes
const most_nodes = 24

// Fills `best` and returns true, or changes nothing if the first box reaches too many runs. The
// centre lies in run `home` of the curve. `needed` counts the skipped point too, if there is one.
inline fn Index.search_first_box(
  self,
  home: Run,
  needed: Size,
  edit search: Search,
  edit best: [Neighbour],
) -> Bool {
  require 1 <= needed <= lanes

  reach = @reach_along_curve(home, search.centre, needed)
  if reach < 1.0 {
    // The centre's own cell has enough points, and its lowest ids start in the home run.
    search.limit = 1
    start = @tree.span_of(home).0
    for from in start..min(start + 2 * lanes, @ids.size) by lanes {
      @scan_points(from, lanes, edit search, edit best)
    }

    return true
  }

  var runs = Numbers<most_runs> {}
  if not @tree.list_runs(home / lanes, search.centre, reach, edit runs) { return false }

  // Each lane keeps the three lowest ranks that it's seen. A tag is a slot in `runs` and a lane.
  var first = [last_rank; lanes], second = [last_rank; lanes], third = [last_rank; lanes]
  var starts = [0; most_runs]
  for slot in 0..runs.count {
    (start, size) = @tree.span_of(runs.items[slot])
    starts[slot] = start
    @prefetch_ids(start)
    ranks = ranks_of(@places.distances(start, search.centre), slot * lanes)
    for k in 0..lanes {
      rank = if i32(k) < i32(size) { ranks[k] } else { last_rank }
      loser = max(first[k], rank)
      first[k] = min(first[k], rank)
      third[k] = min(third[k], max(second[k], loser))
      second[k] = min(second[k], loser)
    }
  }

  // Short runs only fill the first few lanes, so these may be fewer than are needed.
  ranked = lowest_of_both(in_order(first), in_order(second))
  cutoff = last_rival(min(ranked[needed - 1], reach.bits()))
  rivals = count_within(ranked, cutoff)
  if (rivals == lanes) | (ranks_within(third, cutoff) != 0) {
    // Some rivals may not be in `ranked`, because they tied or fell in one lane.
    search.limit = F32.from_bits(cutoff).to_int_clamped(0, past_every_distance) + 1
    for run in runs.items[..runs.count] { @scan_run(run, edit search, edit best) }
  } else {
    search.limit = past_every_distance
    for rank in ranked[..rivals] {
      position = starts[tag_of(rank) / lanes] + tag_of(rank) % lanes
      neighbour = @neighbour_at(position, search)
      if neighbour.id != search.skipped {
        @offer(neighbour, proof_only(position), edit search, edit best)
      }
    }
  }

  true
}

// Returns a rough squared distance that's sure to take in `needed` points, going by the 48 that are
// next to the centre on the curve.
inline fn Index.reach_along_curve(self, home: Run, centre: Place, needed: Size) -> F32 {
  require 1 <= needed <= lanes

  (start, size) = @tree.span_of(home)
  from = max(min(start + size / 2 - 24, @ids.size - 48), 0)
  behind = @places.distances(from, centre)
  level = @places.distances(from + 16, centre)
  ahead = @places.distances(from + 32, centre)
  var nearest = [F32(0); lanes]
  for k in 0..lanes { nearest[k] = lesser(lesser(behind[k], ahead[k]), level[k]) }
  F32.from_bits(last_rival(in_order(ranks_of(nearest))[needed - 1]))
}

// Lists the runs that are in reach, and returns false if there are too many. It widens from the
// bottom node that the centre is in. Going down from the root would visit the same nodes, but each
// would have to wait for the last one's answer.
inline fn Tree.list_runs(
  self,
  home: Size,
  centre: Place,
  reach: F32,
  edit runs: Numbers<most_runs>,
) -> Bool {
  runs.add_bits(home * lanes, lanes_within(@distances(home, centre), reach))

  var others = Numbers<most_nodes> {}, inner = home
  while inner != @root() {
    if others.is_overfull() { return false }
    outer = @nodes[@nodes[inner].parent]
    near = lanes_within(@distances(@nodes[inner].parent, centre), reach)
    others.add_bits(outer.first_child, near & ~(u64(1) << (inner - outer.first_child)))
    inner = @nodes[inner].parent
  }

  var next = 0
  while next < others.count {
    if others.is_overfull() or runs.is_overfull() { return false }
    number = others.items[next]
    near = lanes_within(@distances(number, centre), reach)
    if number < @bottom_count {
      runs.add_bits(number * lanes, near)
    } else {
      others.add_bits(@nodes[number].first_child, near)
    }

    next += 1
  }

  not runs.is_overfull()
}

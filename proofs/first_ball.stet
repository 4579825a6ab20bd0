// Why ranking the first ball's points in vectors passes over none that the search wants.

part of morton

// Whether this is the run where the centre would be on the curve.
spec fn Index.is_home(self, run: Int, centre: Point) -> Bool {
  @keys.size > 0
    and @tree.is_run(run)
    and @tree.leads_to(
      min(encode(centre), @keys[@keys.size - 1]),
      @tree.run_start(run),
      @tree.run_end(run),
    )
}

spec fn is_reach(reach: F32) -> Bool {
  0.0 <= reach <= 1e15 and reach.bits() < most_near_rank + 2 * tag_count
}

spec fn are_ranks_of(ranks: Ranks, squares: Row) -> Bool {
  every k in 0..lanes {
    0.0 <= squares[k] <= most_to_nowhere and ranks[k] == rank_of(squares[k], k)
  }
}

// If the first few lanes are real points, so are as many of the lowest ranks.
proof fn enough_are_near(squares: Row, ranks: Ranks, sorted: Ranks, needed: Int) {
  require are_ranks_of(ranks, squares), is_reordering(sorted, ranks), is_in_order(sorted)
  require 1 <= needed <= lanes, every k in 0..needed { squares[k] <= most_rough }

  claim sorted[needed - 1] < most_near_rank

  if sorted[needed - 1] >= most_near_rank {
    pigeonhole(ranks[..needed], rank => rank, sorted[..needed - 1])
  }
}

// The centre's cell has no points before its home run, and any after `end` have higher ids.
proof fn own_cell_is_enough(index: Index, home: Int, end: Int, search: Search, best: [Neighbour]) {
  spec start = index.tree.run_start(home)

  require index.is_home(home, search.ball.point),
    index.is_sound(search, best),
    start <= end <= index.ids.size
  require search.count == best.size,
    search.ball.limit <= 1,
    index.are_past(search, best, start, end)
  require every at in end..index.ids.size {
    not search.keeps(best, index.seen(search.ball.point, at))
  }

  claim index.are_past(search, best, 0, index.ids.size)

  last = best[best.size - 1]
  prove index.has_neighbour(search.ball.point, last)
  prove every at in 0..index.ids.size {
    (index.seen(search.ball.point, at).distance_squared == 0)
      == (index.keys[at] == encode(search.ball.point))
  } by {
    only_one_cell_is_at_no_distance(index.keys[at], search.ball.point)
  }
}

// Whether this is an empty lane's rank, or else the one that its tag points to in lane k.
spec fn is_from_lane(rank: u32, rows: [Ranks], k: Int) -> Bool {
  rank == last_rank or (tag_of(rank) % lanes == k and is_from_rows(rank, rows))
}

spec fn is_from_rows(rank: u32, rows: [Ranks]) -> Bool {
  tag_of(rank) / lanes < rows.size and rows[tag_of(rank) / lanes][tag_of(rank) % lanes] == rank
}

spec fn Podium.are_lowest(self, ranked: Ranks) -> Bool {
  is_in_order(ranked)
    and are_distinct(ranked)
    and (every k in 0..lanes { ranked[k] == last_rank or is_from_rows(ranked[k], @rows) })
    and (every k in 0..lanes {
      has_rank(ranked, @first[k]) or @first[k] >= ranked[lanes - 1]
    })
    and every k in 0..lanes {
      has_rank(ranked, @second[k]) or @second[k] >= ranked[lanes - 1]
    }
}

spec fn Tree.rank_at(self, at: Int, centre: Place, tag: Int) -> u32 {
  if 0 <= at < @keys.size { rank_of(rough(place_of(@keys[at]), centre), tag) } else { last_rank }
}

proof fn rank_of_point(tree: Tree, at: Int, centre: Place, tag: Int) {
  require 0 <= at < tree.keys.size, is_place(centre), 0 <= tag < tag_count

  spec rank = tree.rank_at(at, centre, tag)

  claim tag_of(rank) == tag and rank < most_near_rank
  claim distance_squared_below(rank) <= rough(place_of(tree.keys[at]), centre)

  rough_ranges(place_of(tree.keys[at]), centre)
  rank_stands_for(rough(place_of(tree.keys[at]), centre), tag)
}

spec fn Tree.is_row_of(self, row: Ranks, start: Int, end: Int, slot: Int, centre: Place) -> Bool {
  0 <= start and end <= min(start + lanes, @keys.size) and every k in 0..lanes {
    row[k]
      == if start + k < end { @rank_at(start + k, centre, slot * lanes + k) } else { last_rank }
  }
}

spec fn Tree.are_rows_of(
  self,
  rows: [Ranks],
  runs: [Int],
  starts: [Int; most_runs],
  centre: Place,
) -> Bool {
  rows.size == runs.size <= most_runs and every slot in 0..runs.size {
    starts[slot] == @run_start(runs[slot])
      and @is_row_of(rows[slot], starts[slot], @run_end(runs[slot]), slot, centre)
  }
}

spec fn position_of(rank: u32, starts: [Int; most_runs]) -> Int {
  starts[tag_of(rank) / lanes] + tag_of(rank) % lanes
}

spec fn are_different_points(ranks: [u32], starts: [Int; most_runs], size: Int) -> Bool {
  every j in 0..ranks.size {
    0 <= position_of(ranks[j], starts) < size and every i in 0..j {
      position_of(ranks[i], starts) != position_of(ranks[j], starts)
    }
  }
}

proof fn near_point_is_a_rival(
  tree: Tree,
  centre: Place,
  runs: [Int],
  starts: [Int; most_runs],
  podium: Podium,
  ranked: Ranks,
  lowest_needed: u32,
  rivals: Int,
  at: Int,
) {
  require is_place(centre),
    tree.are_rows_of(podium.rows, runs, starts, centre),
    podium.are_lowest(ranked)
  require lowest_needed < most_near_rank + 2 * tag_count

  spec cutoff = last_rival(lowest_needed)

  require 0 <= rivals < lanes, every k in 0..lanes { (k < rivals) == (ranked[k] <= cutoff) }
  require every k in 0..lanes { podium.third[k] > cutoff }
  require 0 <= at < tree.keys.size, tree.runs_have(runs, at)
  require rough(place_of(tree.keys[at]), centre) <= F32.from_bits(cutoff)

  claim any i in 0..rivals { position_of(ranked[i], starts) == at }

  slot = runs.find_where(run => tree.run_start(run) <= at < tree.run_end(run)) else never
  k = at - starts[slot]
  rank = tree.rank_at(at, centre, slot * lanes + k)
  prove 0 <= k < lanes and podium.rows[slot][k] == rank
  rank_of_point(tree, at, centre, slot * lanes + k)
  past_last_rival(lowest_needed, rank)
}

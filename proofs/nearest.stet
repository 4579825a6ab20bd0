// What a neighbour search knows as it goes.

part of morton

import masks

// A search and its buffer at some earlier time.
spec data Progress { search: Search, best: List<Neighbour> }

spec fn Progress.keeps(self, neighbour: Neighbour) -> Bool { @search.keeps(@best, neighbour) }

spec fn Search.keeps(self, best: [Neighbour], neighbour: Neighbour) -> Bool {
  any i in 0..min(@count, best.size) { best[i] == neighbour }
}

// Whether the test accepts all that the search keeps, and none that it has refused.
spec fn Search.heeds(self, best: [Neighbour], counts: Test) -> Bool {
  (every i in 0..min(@count, best.size) { counts(best[i].id) })
    and every id in @refused { not counts(id) }
}

spec fn Progress.heeds(self, counts: Test) -> Bool { @search.heeds(@best, counts) }

// Whether the first `count` are in order, or in a large buffer are a heap with none in it twice.
spec fn is_arranged(best: [Neighbour], count: Int) -> Bool {
  0 <= count <= best.size
    and if best.size <= most_kept_in_order {
      are_nearest_first(best[..count])
    } else {
      is_heap_before(best, count) and are_different(best[..count])
    }
}

// Whether the best so far are arranged and within the limit, which a full buffer brings down to
// them.
spec fn Search.is_ranking(self, best: [Neighbour]) -> Bool {
  0 < best.size
    and @count <= best.size
    and is_arranged(best, @count)
    and (every i in 0..@count {
      best[i].id != @skipped and 0 <= best[i].distance_squared < @ball.limit
    })
    and (@count < best.size or @ball.limit == best[@count - 1].distance_squared + 1)
}

// Whether offering this point would change nothing.
spec fn Search.is_past(self, best: [Neighbour], neighbour: Neighbour) -> Bool {
  neighbour.id == @skipped
    or @refused.has(neighbour.id)
    or neighbour.distance_squared >= @ball.limit
    or @keeps(best, neighbour)
    or (0 < @count == best.size and is_nearer(best[@count - 1], neighbour))
}

spec fn Search.is_later_than(self, was: Search, best: [Neighbour]) -> Bool {
  @ball.point == was.ball.point
    and @skipped == was.skipped
    and @floor == was.floor
    and was.count <= @count
    and @ball.limit <= was.ball.limit
    and (@ball.limit == was.ball.limit or @count == best.size)
}

// Whether the best so far are real points, and all that are below the floor have been dealt with.
spec fn Index.is_sound(self, search: Search, best: [Neighbour]) -> Bool {
  search.is_ranking(best)
    and (every i in 0..search.count { @has_neighbour(search.ball.point, best[i]) })
    and every at in 0..@ids.size {
      if @seen(search.ball.point, at).distance_squared < search.floor {
        search.is_past(best, @seen(search.ball.point, at))
      }
    }
}

spec fn Index.are_past(self, search: Search, best: [Neighbour], from: Int, to: Int) -> Bool {
  every at in from..to { search.is_past(best, @seen(search.ball.point, at)) }
}

// Whether scanning these positions would offer no point that the search already has.
spec fn Index.may_scan(self, search: Search, best: [Neighbour], from: Int, to: Int) -> Bool {
  @is_sound(search, best) and every at in from..to {
    if search.keeps(best, @seen(search.ball.point, at)) {
      @seen(search.ball.point, at).distance_squared < search.floor
    }
  }
}

// Whether the search has lost no ground since then.
spec fn Index.follows(self, search: Search, best: [Neighbour], was: Progress) -> Bool {
  @is_sound(search, best)
    and best.size == was.best.size
    and search.is_later_than(was.search, best)
    and (every i in search.count..best.size { best[i] == was.best[i] })
    and every at in 0..@ids.size {
      if was.search.is_past(was.best, @seen(search.ball.point, at)) {
        search.is_past(best, @seen(search.ball.point, at))
      }
    }
}

spec fn Index.keeps_none_new(
  self,
  search: Search,
  best: [Neighbour],
  was: Progress,
  from: Int,
  to: Int,
) -> Bool {
  every at in from..to {
    if search.keeps(best, @seen(search.ball.point, at)) { was.keeps(@seen(search.ball.point, at)) }
  }
}

// Whether it has since dealt with the positions in `from..to`, and taken no point from elsewhere.
spec fn Index.has_scanned(
  self,
  search: Search,
  best: [Neighbour],
  was: Progress,
  from: Int,
  to: Int,
) -> Bool {
  @follows(search, best, was)
    and @are_past(search, best, from, to)
    and @keeps_none_new(search, best, was, 0, from)
    and @keeps_none_new(search, best, was, to, @ids.size)
}

spec fn Search.is_new(self) -> Bool {
  @count == 0 and @floor == 0 and @ball.limit == 0 and @refused.is_empty()
}

spec fn Index.is_done(self, search: Search, best: [Neighbour]) -> Bool {
  @is_sound(search, best) and search.count == best.size and @are_past(search, best, 0, @ids.size)
}

proof fn done_means_nearest(
  index: Index,
  search: Search,
  best: [Neighbour],
  sorted: [Neighbour],
  except: Size?,
) {
  require index.is_done(search, best),
    search.skipped == (except else index.ids.size),
    search.refused.is_empty()
  require are_nearest_first(sorted), are_the_same(sorted, best)

  claim index.are_nearest(sorted, search.ball.point, except)

  if best.size > most_kept_in_order { root_is_farthest(best) }
  prove every neighbour in sorted { not is_nearer(best[best.size - 1], neighbour) }
}

// What a search with a range and a test has found, once its widening has ended.
proof fn nothing_nearer_is_left(
  index: Index,
  search: Search,
  best: [Neighbour],
  sorted: [Neighbour],
  last_limit: Int,
) {
  require index.is_sound(search, best), index.are_past(search, best, 0, index.ids.size)
  require search.ball.limit == last_limit
    or (search.count == best.size and search.ball.limit < last_limit)
  require are_the_same(sorted, best[..search.count])

  claim every neighbour in sorted {
    search.keeps(best, neighbour)
      and index.has_neighbour(search.ball.point, neighbour)
      and neighbour.id != search.skipped
      and neighbour.distance_squared < last_limit
  }

  claim every at in 0..index.ids.size {
    other = index.seen(search.ball.point, at)
    other.id == search.skipped
      or search.refused.has(other.id)
      or other.distance_squared >= last_limit
      or sorted.has(other)
      or (sorted.size == best.size and every neighbour in sorted { is_nearer(neighbour, other) })
  }

  if search.count == best.size {
    if best.size > most_kept_in_order { root_is_farthest(best) }
    prove every neighbour in sorted { not is_nearer(best[best.size - 1], neighbour) }
  }
}

// This is why the widening fills the buffer: a ball that has the whole world leaves no point out.
proof fn whole_world_is_enough(index: Index, search: Search, best: [Neighbour]) {
  require index.is_sound(search, best), index.are_past(search, best, 0, index.ids.size)
  require best.size <= index.ids.size - Int(search.skipped < index.ids.size),
    search.refused.is_empty()

  claim search.count == best.size or search.ball.limit < past_every_square

  if search.count < best.size and search.ball.limit == past_every_square {
    kept = best[..search.count].map(neighbour => Int(neighbour.id))
    known = if search.skipped < index.ids.size { kept + [Int(search.skipped)] } else { kept }

    pigeonhole(index.ids, id => Int(id), known)
  }
}

spec fn has_had_turn(rank: u32, sorted: Ranks, turn: Int) -> Bool {
  turn >= lanes or (turn >= 0 and rank < sorted[turn])
}

// Whether no point of child k is nearer than its rank says, counting from `base`. An empty lane's
// rank is out of every search's reach.
spec fn Index.is_rank_of_child(
  self,
  number: Int,
  k: Int,
  centre: Point,
  base: Int,
  rank: u32,
) -> Bool {
  if not (0 <= number < @tree.nodes.size and 0 <= k and 0 <= base <= 1 << 56) { return false }
  node = @tree.nodes[number]
  tag_of(rank) == k
    and rank <= most_far_rank
    and if k >= node.width() {
      rank >= least_far_rank
    } else {
      every at in node.edges[k]..node.edges[k + 1] {
        beyond = @seen(centre, at).distance_squared - base
        0 <= beyond < 1 << 44 and distance_squared_below(rank) <= F32(beyond) * rounding_margin
      }
    }
}

spec fn Index.are_turns(self, number: Int, centre: Point, turns: Turns) -> Bool {
  is_reordering(turns.sorted, turns.ranks) and is_in_order(turns.sorted) and every k in 0..lanes {
    @is_rank_of_child(number, k, centre, turns.base, turns.ranks[k])
  }
}

proof fn rough_rank_is_no_farther(
  index: Index,
  number: Int,
  k: masks.Lane16,
  centre: Point,
  distance: F32,
) {
  require index.tree.is_square_to_child(number, k, Place.of(centre), distance)

  claim index.is_rank_of_child(number, k, centre, 0, rank_of(distance, k))

  rank_stands_for(distance, k)
  node = index.tree.nodes[number]
  if k < node.width() {
    prove every at in node.edges[k]..node.edges[k + 1] {
      distance <= F32(index.seen(centre, at).distance_squared) * rounding_margin
    } by {
      rough_is_within_margin(index.keys[at], centre, index.seen(centre, at).distance_squared)
    }
  }
}

proof fn exact_rank_is_no_farther(
  index: Index,
  number: Int,
  k: masks.Lane16,
  centre: Point,
  base: Int,
  distance: Int,
) {
  require index.is_exact_square_to_child(number, k, centre, distance)
  require 0 <= base <= distance, base < past_every_square

  claim index.is_rank_of_child(number, k, centre, base, rank_of(F32(distance - base), k))

  beyond = distance - base
  whole_number_rounds_closely(beyond)
  rank_stands_for(F32(beyond), k)
  node = index.tree.nodes[number]
  if k < node.width() {
    prove every at in node.edges[k]..node.edges[k + 1] {
      F32(beyond) <= F32(index.seen(centre, at).distance_squared - base) * rounding_margin
    } by {
      margin_keeps_order(beyond, index.seen(centre, at).distance_squared - base)
    }
  }
}

// Going through the sorted ranks visits each lane once.
proof fn lanes_take_turns(ranks: Ranks, sorted: Ranks) {
  require every k in 0..lanes { tag_of(ranks[k]) == k }
  require is_reordering(sorted, ranks), is_in_order(sorted)

  claim every turn in 0..lanes {
    tag_of(sorted[turn]) < lanes and ranks[tag_of(sorted[turn])] == sorted[turn]
  }

  claim every turn in 0..lanes {
    every k in 0..lanes {
      has_had_turn(ranks[k], sorted, turn + 1)
        == (has_had_turn(ranks[k], sorted, turn) or k == tag_of(sorted[turn]))
    }
  }

  claim every k in 0..lanes { ranks[k] >= sorted[0] }
  claim are_distinct(sorted)
}

// No search reaches an empty lane.
proof fn rank_is_in_reach(index: Index, number: Int, base: Size, rank: u32, ball: Ball) {
  require index.is_rank_of_child(number, tag_of(rank), ball.point, base, rank)

  claim ball.falls_short_of(base, rank) or tag_of(rank) < index.tree.nodes[number].width()

  higher_rank_is_no_nearer(rank, rank)
}

proof fn child_is_out_of_reach(
  index: Index,
  number: Int,
  k: masks.Lane16,
  base: Size,
  own_rank: u32,
  rank: u32,
  search: Search,
  best: [Neighbour],
) {
  require index.is_rank_of_child(number, k, search.ball.point, base, own_rank)
  require k < index.tree.nodes[number].width(),
    rank <= own_rank,
    search.ball.falls_short_of(base, rank)

  spec edges = index.tree.nodes[number].edges

  claim index.are_past(search, best, edges[k], edges[k + 1])

  prove every at in edges[k]..edges[k + 1] {
    index.seen(search.ball.point, at).distance_squared >= search.ball.limit
  } by {
    if index.seen(search.ball.point, at).distance_squared < search.ball.limit {
      margin_keeps_order(
        index.seen(search.ball.point, at).distance_squared - base,
        search.ball.limit - base,
      )
    }
  }
}

proof fn children_make_up_node(index: Index, number: Int, search: Search, best: [Neighbour]) {
  require 0 <= number < index.tree.nodes.size

  spec node = index.tree.nodes[number]

  require every k in 0..node.width() {
    index.are_past(search, best, node.edges[k], node.edges[k + 1])
  }

  claim index.are_past(search, best, node.start, node.end())

  node_is_sound(index.tree, number)
}

spec fn Node.is_all_in(self, k: Int, cell: Place) -> Bool {
  0 <= k < lanes and @low.at(k) == cell and @high.at(k) == cell
}

proof fn one_key_for_each_cell(a: Key, b: Key, cell: Place) {
  require is_inside(place_of(a), cell, cell), is_inside(place_of(b), cell, cell)

  claim a == b

  (p, q) = (decode(a), decode(b))
  floats_keep_order(p.x, q.x, p.x)
  floats_keep_order(p.y, q.y, p.y)
  floats_keep_order(p.z, q.z, p.z)
}

// Walks the tree for a neighbour search, and offers it each point that's in reach and counts.

part of morton

import masks

// Offers the search each child that's in reach. The nearest goes first, since what's found there
// may put the others out of reach.
// allow(deep-input): each call goes down one level, and a tree has fewer than 30.
simd fn Index.scan_node(
  self,
  number: Size,
  counts: Test,
  edit search: Search,
  edit best: [Neighbour],
) {
  proved require number < @tree.nodes.size
  proved require @may_scan(search, best, @tree.nodes[number].start, @tree.nodes[number].end())
  decreases number

  spec was = Progress { search: old search, best: old best }
  spec edges = @tree.nodes[number].edges

  claim @has_scanned(search, best, was, @tree.nodes[number].start, @tree.nodes[number].end())
  claim if was.heeds(counts) { search.heeds(best, counts) }

  spec node = @tree.nodes[number]
  turns = @order_children(number, search.ball)
  spec (ranks, sorted) = (turns.ranks, turns.sorted)
  proof {
    node_is_sound(@tree, number)
    lanes_take_turns(ranks, sorted)
  }

  var spent: u64 = 0
  for turn, rank in turns.sorted {
    invariant @follows(search, best, was)

    // A point is only kept or refused on the test's word.
    invariant if was.heeds(counts) { search.heeds(best, counts) }
    invariant every k in 0..node.width() {
      if has_bit(spent, k) or has_had_turn(ranks[k], sorted, turn) {
        @are_past(search, best, edges[k], edges[k + 1])
      }
    }

    invariant every k in 0..node.width() {
      has_had_turn(ranks[k], sorted, turn)
        or @keeps_none_new(search, best, was, edges[k], edges[k + 1])
    }

    invariant @keeps_none_new(search, best, was, 0, node.start)
    invariant @keeps_none_new(search, best, was, node.end(), @ids.size)

    proof rank_is_in_reach(self, number, turns.base, rank, search.ball)
    if search.ball.falls_short_of(turns.base, rank) {
      prove every k in 0..node.width() {
        if ranks[k] >= rank { @are_past(search, best, edges[k], edges[k + 1]) }
      } by {
        child_is_out_of_reach(self, number, k, turns.base, ranks[k], rank, search, best)
      }

      proof children_make_up_node(self, number, search, best)
      return
    }

    lane = tag_of(rank)
    if not has_lane(spent, lane) { spent |= @spent_children(number, lane, search, best) }
    if has_lane(spent, lane) { continue }

    spec before = Progress { search, best }
    prove @may_scan(search, best, edges[lane], edges[lane + 1])
    if number < @tree.bottom_count {
      @scan_run(@tree.child_of(number, lane), counts, edit search, edit best)
    } else {
      // allow(may-not-terminate): `nearest` and proved.stet claim that it ends, for their tests.
      @scan_node(@tree.child_of(number, lane), counts, edit search, edit best)
    }

    prove @has_scanned(search, best, before, edges[lane], edges[lane + 1])
    prove every k in 0..node.width() {
      k == lane or @keeps_none_new(search, best, before, edges[k], edges[k + 1])
    }
  }
}

// Returns a bit for a child if it's all in one cell that the search can pass over, and for each
// later child in that cell.
simd fn Index.spent_children(
  self,
  number: Size,
  lane: Size,
  search: Search,
  best: [Neighbour],
) -> u64 {
  proved require number < @tree.nodes.size,
    lane < @tree.nodes[number].width(),
    search.is_ranking(best)

  spec edges = @tree.nodes[number].edges

  claim every k in 0..@tree.nodes[number].width() {
    if has_bit(result, k) { @are_past(search, best, edges[k], edges[k + 1]) }
  }

  claim never panics

  proof node_is_sound(@tree, number)
  node = @tree.nodes[number]
  cell = node.low.at(lane)
  if cell != node.high.at(lane) { return 0 }
  first = @tree.start_of(number, lane)
  prove node.fits_child(lane, @keys) and is_inside(place_of(@keys[first]), cell, cell)
  proof exact_distance_is_true(@keys[first], cell, search.ball.point)
  if not search.is_spent(cell, @ids[first], best) { return 0 }

  prove every k in lane..node.width() {
    every at in edges[k]..edges[k + 1] {
      if node.is_all_in(k, cell) { search.is_past(best, @seen(search.ball.point, at)) }
    }
  } by {
    prove node.fits_child(k, @keys) and is_inside(place_of(@keys[at]), cell, cell)
    one_key_for_each_cell(@keys[first], @keys[at], cell)
  }

  node.children_at(cell) & ~bits_below(lane)
}

// Whether the search can pass over a cell's points from this id on. They're all equally far away,
// and come in the order of their ids. Without this, a flock that's all in one cell would compare
// every pair.
fn Search.is_spent(self, cell: Place, id: Size, best: [Neighbour]) -> Bool {
  require best.size > 0

  first = Neighbour { id, distance_squared: exact_distance_squared(cell, @ball.centre) }
  first.distance_squared >= @ball.limit
    or (@count == best.size and not is_before(first, best[best.size - 1]))
}

inline fn Index.scan_run(
  self,
  run: Run,
  counts: Test,
  edit search: Search,
  edit best: [Neighbour],
) {
  proved require @tree.is_run(run),
    @may_scan(search, best, @tree.run_start(run), @tree.run_end(run))

  spec was = Progress { search: old search, best: old best }

  claim @has_scanned(search, best, was, @tree.run_start(run), @tree.run_end(run))
  claim if was.heeds(counts) { search.heeds(best, counts) }

  (start, size) = @tree.span_of(run)
  @scan_points(start, size, counts, edit search, edit best)
}

inline fn Index.scan_points(
  self,
  start: Size,
  count: Size,
  counts: Test,
  edit search: Search,
  edit best: [Neighbour],
) {
  spec end = min(start + count, @ids.size)

  proved require count <= lanes, start < @ids.size, @may_scan(search, best, start, end)

  spec was = Progress { search: old search, best: old best }

  claim @has_scanned(search, best, was, start, end)
  claim if was.heeds(counts) { search.heeds(best, counts) }

  var near = @worth_measuring(start, count, search.ball)
  while near != 0 {
    invariant @follows(search, best, was)

    // A point is only kept or refused on the test's word.
    invariant if was.heeds(counts) { search.heeds(best, counts) }
    invariant every k in 0..64 {
      if has_bit(near, k) { start + k < end }
    }

    invariant every at in start..end {
      has_bit(near, at - start) or search.is_past(best, @seen(search.ball.point, at))
    }

    invariant every at in 0..@ids.size {
      if search.keeps(best, @seen(search.ball.point, at)) {
        was.keeps(@seen(search.ball.point, at))
          or (start <= at < end and not has_bit(near, at - start))
      }
    }

    decreases near

    position = start + masks.first_set_bit(near)
    near = masks.clear_first_set_bit(near)
    neighbour = @neighbour_at(position, search.ball)
    if neighbour.id != search.skipped
        and search.floor <= neighbour.distance_squared < search.ball.limit {
      if @ask(counts, neighbour.id, proof_only(search.skipped)) {
        @offer(neighbour, proof_only(position), edit search, edit best)
      } else {
        search.refusals +%= 1
        search.refused = proof_only(search.refused + [neighbour.id])
      }
    }
  }
}

// A search only calls its test here, so this says what a test can be asked.
inline fn Index.ask(self, counts: Test, id: Size, skipped: ProofOnly<Size>) -> Bool {
  proved require id < @ids.size, id != skipped

  counts(id)
}

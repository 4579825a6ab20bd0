// Searches an index for the points within a range of a place.
//
// This walks the tree in the curve's order, and passes over each child whose bounds are out of
// range. Sifting a box search would also pay for the points in the cube's corners.

part of morton

import masks

// The points that are in range of a centre, in the index's order. Loop over it with `for`.
pub type InRange {
  index: read Index,
  ball: Ball,
  node: Size,      // This is past the root when the walk is over.
  lane: Size = 0,  // The node's children from here on haven't been looked at.
  run_start: Size = 0,
  near: u64 = 0,  // Bit k is set if the point at run_start + k has yet to be measured.
}
  claim @node >= @index.tree.nodes.size or @lane <= @index.tree.nodes[@node].width()
  claim every k in 0..64 {
    if has_bit(@near, k) {
      @run_start + k < @index.tree.edge_of(@node, @lane) <= @index.ids.size
    }
  }

pub spec fn InRange.searches(self, index: Index, centre: Point) -> Bool {
  identical(@index, index) and @ball.point == centre
}

// Whether the point at this position of the index is in range, and the search has yet to yield it.
pub spec fn InRange.owes(self, at: Int) -> Bool {
  @index.is_within_limit(@ball, at) and (has_bit(@near, at - @run_start) or @walked() <= at)
}

// Yields each point whose squared distance from `centre` is at most `range` squared, by key and
// then by id.
pub fn Index.in_range(self, centre: Point, range: Size) -> InRange {
  claim result.searches(self, centre)
  claim every at in 0..@ids.size { result.owes(at) == is_in_range(@seen(centre, at), range) }
  claim never allocates
  claim never panics

  InRange {
    index: self,
    ball: Ball.around(centre, limit_of(range)),
    node: if @ids.is_empty() { @tree.nodes.size } else { @tree.root() },
  }
}

pub InRange is Iterator {
  simd fn next(edit self) -> Neighbour? {
    claim identical(@index, old @index) and identical(@ball, old @ball)

    // It yields the point at the first position that it owed, and then owes just the others.
    claim if result is some(neighbour) {
      any at in 0..@index.ids.size {
        @index.seen(@ball.point, at) == neighbour
          and (old self).owes(at)
          and every other in 0..@index.ids.size {
            (old self).owes(other) == (other == at or @owes(other))
              and (at < other or not @owes(other))
          }
      }
    } else {
      every at in 0..@index.ids.size { not (old self).owes(at) and not @owes(at) }
    }

    claim never allocates
    claim never panics
    claim terminates

    while @near != 0 or @node < @index.tree.nodes.size {
      invariant every at in 0..@index.ids.size { @owes(at) == (old self).owes(at) }
      decreases (@index.ids.size - @walked(), @moves_left(), @near)

      if @near == 0 {
        @walk()
      } else {
        position = @run_start + masks.first_set_bit(@near)
        @near = masks.clear_first_set_bit(@near)
        neighbour = @index.neighbour_at(position, @ball)
        if neighbour.distance_squared < @ball.limit { return neighbour }
      }
    }

    none
  }
}

// Goes down to the node's next child that's in reach, or back up if there's none.
inline fn InRange.walk(edit self) {
  proved require @near == 0, @node < @index.tree.nodes.size

  claim identical(@index, old @index) and identical(@ball, old @ball)
  claim every at in 0..@index.ids.size { @owes(at) == (old self).owes(at) }
  claim (old self).walked() <= @walked() <= @index.ids.size
  claim (old self).walked() < @walked() or 0 <= @moves_left() < (old self).moves_left()
  claim never panics

  (tree, number) = (@index.tree, @node)
  proof node_is_sound(tree, number)
  reached = @index.children_in_range(number, @ball)
  ahead = reached & ~bits_below(@lane)
  proof passed_children_are_out_of_range(@index, @ball, number, @lane, reached, ahead)
  if ahead == 0 {
    if number == tree.root() {
      @node = tree.nodes.size
    } else {
      parent = tree.nodes[number].parent
      (@node, @lane) = (parent, number - tree.nodes[parent].first_child + 1)
    }
  } else if number >= tree.bottom_count {
    (@node, @lane) = (tree.nodes[number].first_child + masks.first_set_bit(ahead), 0)
  } else {
    lane = masks.first_set_bit(ahead)
    (start, size) = tree.span_of(number * lanes + lane)
    @index.prefetch_ids(start)
    (@lane, @run_start, @near) = (lane + 1, start, @index.worth_measuring(start, size, @ball))
  }
}

// A reach is above its limit by `rounding_margin`. This part of it is below the limit by about nine
// times as much, so what floats put within it is in range. Only speed depends on the figure, since
// every point is measured exactly before it's yielded.
const sure_part_of_reach: F32 = 0.99999

// From far off, floats may let through a whole flock that's just out of range. So the nodes that
// they aren't sure of are measured exactly. That would cost a run about as much as it saved.
inline fn Index.children_in_range(self, number: Size, ball: Ball) -> u64 {
  proved require number < @tree.nodes.size

  claim @marks_children_in_range(ball, number, result)
  claim never panics

  reached = @tree.children_in_reach(number, ball.centre, ball.reach())
  proof reach_takes_in_range(self, ball, number, reached)
  if reached == 0 or ball.reach() < least_blurred or number < @tree.bottom_count { return reached }

  sure = @tree.children_in_reach(number, ball.centre, sure_part_of_reach * ball.reach())
  if sure == reached { reached } else { @children_exactly_in_range(number, ball) }
}

simd fn Index.children_exactly_in_range(self, number: Size, ball: Ball) -> u64 {
  proved require number < @tree.nodes.size

  claim @marks_children_in_range(ball, number, result)
  claim never panics

  squares = @exact_distances_squared(number, ball)
  masks.bitmask_x16(k => squares[k] < ball.limit)
}

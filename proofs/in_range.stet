// Why a round search passes over no point that's in range, and comes to an end.

part of morton

import masks

spec fn Index.is_within_limit(self, ball: Ball, at: Int) -> Bool {
  0 <= at < @ids.size and @seen(ball.point, at).distance_squared < ball.limit
}

// The first position that's under this child of a node, or else after the node.
spec fn Tree.edge_of(self, number: Int, lane: Int) -> Int {
  if 0 <= number < @nodes.size and 0 <= lane <= @nodes[number].width() {
    @nodes[number].edges[lane]
  } else {
    @keys.size
  }
}

spec fn InRange.walked(self) -> Int { @index.tree.edge_of(@node, @lane) }

// While it passes no point, a walk may go up and then down. A child's number is below its parent's.
spec fn InRange.moves_left(self) -> Int {
  if @node >= @index.tree.nodes.size { return 0 }
  if @lane == 0 { @node } else { 2 * @index.tree.nodes.size - @node }
}

// Whether the mask has only children of this node, and each that has a point in range.
spec fn Index.marks_children_in_range(self, ball: Ball, number: Int, mask: u64) -> Bool {
  if not 0 <= number < @tree.nodes.size { return false }
  node = @tree.nodes[number]
  (every k in 0..64 {
    if has_bit(mask, k) { k < node.width() }
  })
    and every k in 0..node.width() {
      every at in node.edges[k]..node.edges[k + 1] {
        if @is_within_limit(ball, at) { has_bit(mask, k) }
      }
    }
}

proof fn reach_takes_in_range(index: Index, ball: Ball, number: Int, reached: u64) {
  spec rough_ball = RoughBall { centre: ball.centre, reach: ball.reach() }

  require index.tree.marks_children(rough_ball, number, reached)

  claim index.marks_children_in_range(ball, number, reached)

  prove every at in 0..index.ids.size {
    if index.is_within_limit(ball, at) { index.tree.is_in(rough_ball, at) }
  } by {
    rough_is_within_margin(index.keys[at], ball.point, ball.limit)
  }
}

proof fn passed_children_are_out_of_range(
  index: Index,
  ball: Ball,
  number: Int,
  lane: Int,
  reached: u64,
  ahead: u64,
) {
  require index.marks_children_in_range(ball, number, reached)

  spec node = index.tree.nodes[number]

  require 0 <= lane <= node.width()
  require every k in 0..64 { has_bit(ahead, k) == (lane <= k and has_bit(reached, k)) }

  spec next = if ahead == 0 { node.width() } else { masks.first_set_bit(ahead) }

  claim lane <= next <= node.width()
  claim every at in node.edges[lane]..node.edges[next] { not index.is_within_limit(ball, at) }
}

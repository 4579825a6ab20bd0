// Why the first ball's list of runs has every point that's in reach, and none twice.

part of morton

// The points whose rough squared distance from the centre is at most `reach`.
spec data RoughBall { centre: Place, reach: F32 }

spec fn Tree.can_list(self, ball: RoughBall) -> Bool {
  @is_fitted() and is_place(ball.centre) and ball.reach < least_to_nowhere
}

spec fn Tree.is_in(self, ball: RoughBall, at: Int) -> Bool {
  0 <= at < @keys.size and rough(place_of(@keys[at]), ball.centre) <= ball.reach
}

spec fn Tree.node_start(self, number: Int) -> Int {
  if 0 <= number < @nodes.size { @nodes[number].start } else { 0 }
}

spec fn Tree.node_end(self, number: Int) -> Int {
  if 0 <= number < @nodes.size { @nodes[number].end() } else { 0 }
}

// Whether these runs and nodes lie in `from..to` without overlapping, and have all of the ball's
// points that are there.
spec fn Tree.covers(self, ball: RoughBall, runs: [Int], nodes: [Int], from: Int, to: Int) -> Bool {
  (every run in runs {
    @is_run(run) and from <= @run_start(run) and @run_end(run) <= to
  })
    and (every n in nodes {
      0 <= n < @nodes.size and from <= @node_start(n) and @node_end(n) <= to
    })
    and (every j in 0..runs.size {
      every i in 0..j {
        @run_end(runs[i]) <= @run_start(runs[j]) or @run_end(runs[j]) <= @run_start(runs[i])
      }
    })
    and (every j in 0..nodes.size {
      every i in 0..j {
        @node_end(nodes[i]) <= @node_start(nodes[j]) or @node_end(nodes[j]) <= @node_start(nodes[i])
      }
    })
    and (every run in runs {
      every n in nodes {
        @run_end(run) <= @node_start(n) or @node_end(n) <= @run_start(run)
      }
    })
    and every at in from..to {
      if @is_in(ball, at) { @runs_have(runs, at) or @nodes_have(nodes, at) }
    }
}

spec fn Tree.runs_have(self, runs: [Int], at: Int) -> Bool {
  any run in runs { @run_start(run) <= at < @run_end(run) }
}

spec fn Tree.nodes_have(self, nodes: [Int], at: Int) -> Bool {
  any n in nodes { @node_start(n) <= at < @node_end(n) }
}

// Whether the mask has only children of this node, and each that has a point of the ball.
spec fn Tree.marks_children(self, ball: RoughBall, number: Int, mask: u64) -> Bool {
  if not 0 <= number < @nodes.size { return false }
  node = @nodes[number]
  (every k in 0..64 {
    if has_bit(mask, k) { k < node.width() }
  })
    and every k in 0..node.width() {
      every at in node.edges[k]..node.edges[k + 1] {
        if @is_in(ball, at) { has_bit(mask, k) }
      }
    }
}

proof fn runs_cover_node(tree: Tree, ball: RoughBall, number: Int, near: u64, runs: [Int]) {
  require 0 <= number < tree.bottom_count, tree.marks_children(ball, number, near)
  require lists_bits(runs, number * lanes, near)

  spec node = tree.nodes[number]

  claim tree.covers(ball, runs, [], node.start, node.end())

  node_is_sound(tree, number)

  prove every at in node.start..node.end() {
    if tree.is_in(ball, at) { tree.runs_have(runs, at) }
  } by {
    k = node.child_at(at)
    prove has_bit(near, k) and runs.has(number * lanes + k)
  }
}

// The children in the mask are disjoint parts of their parent.
proof fn children_lie_in_node(tree: Tree, number: Int, mask: u64, children: [Int]) {
  require tree.bottom_count <= number < tree.nodes.size

  spec node = tree.nodes[number]

  require lists_bits(children, node.first_child, mask)
  require every k in 0..64 {
    if has_bit(mask, k) { k < node.width() }
  }

  claim every n in children {
    0 <= n - node.first_child < node.width()
      and n < tree.nodes.size
      and tree.node_start(n) == node.edges[n - node.first_child]
      and tree.node_end(n) == node.edges[n - node.first_child + 1]
      and node.start <= tree.node_start(n)
      and tree.node_end(n) <= node.end()
  }

  claim every j in 0..children.size {
    every i in 0..j { tree.node_end(children[i]) <= tree.node_start(children[j]) }
  }

  node_is_sound(tree, number)
}

proof fn children_cover_node(tree: Tree, ball: RoughBall, number: Int, near: u64, children: [Int]) {
  require tree.bottom_count <= number < tree.nodes.size, tree.marks_children(ball, number, near)

  spec node = tree.nodes[number]

  require lists_bits(children, node.first_child, near)

  claim tree.covers(ball, [], children, node.start, node.end())

  node_is_sound(tree, number)
  prove every at in node.start..node.end() {
    if tree.is_in(ball, at) { tree.nodes_have(children, at) }
  } by {
    k = node.child_at(at)
    prove has_bit(near, k) and children.has(node.first_child + k)
  }
}

proof fn siblings_cover_parent(
  tree: Tree,
  ball: RoughBall,
  inner: Int,
  near: u64,
  siblings: u64,
  runs: [Int],
  nodes: [Int],
  count: Int,
) {
  require 0 <= inner < tree.nodes.size - 1, 0 <= count <= nodes.size

  spec outer = tree.nodes[inner].parent

  require tree.marks_children(ball, outer, near)

  spec parent = tree.nodes[outer]
  spec lane = inner - parent.first_child

  require every k in 0..64 { has_bit(siblings, k) == (k != lane and has_bit(near, k)) }
  require lists_bits(nodes[count..], parent.first_child, siblings)
  require tree.covers(ball, runs, nodes[..count], tree.nodes[inner].start, tree.nodes[inner].end())

  claim tree.covers(ball, runs, nodes, parent.start, parent.end())

  node_is_sound(tree, outer)
  (from, to, added) = (tree.nodes[inner].start, tree.nodes[inner].end(), nodes[count..])
  children_lie_in_node(tree, outer, siblings, added)
  prove every at in parent.start..parent.end() {
    if tree.is_in(ball, at) and not from <= at < to { tree.nodes_have(added, at) }
  } by {
    k = parent.child_at(at)
    prove has_bit(siblings, k) and added.has(parent.first_child + k)
  }
}

// Whether these nodes are on one level, and then on the one below it.
spec fn Tree.go_down_by_levels(self, numbers: [Int]) -> Bool {
  (every n in numbers { 0 <= n < @nodes.size }) and every j in 0..numbers.size {
    every i in 0..j { 0 <= @level_of(numbers[i]) - @level_of(numbers[j]) <= 1 }
  }
}

spec fn Tree.level_of(self, number: Int) -> Int {
  if 0 <= number < @nodes.size { @nodes[number].level } else { 0 }
}

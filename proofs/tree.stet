// What it means for a tree to be well formed, and for its bounds to hold their points.

part of morton

import masks

spec fn is_coordinate(n: F32) -> Bool { 0.0 <= n <= 2_097_151.0 }

spec fn is_place(place: Place) -> Bool {
  is_coordinate(place.x) and is_coordinate(place.y) and is_coordinate(place.z)
}

spec fn is_nowhere(place: Place) -> Bool {
  place.x == nowhere and place.y == nowhere and place.z == nowhere
}

spec fn is_inside(place: Place, low: Place, high: Place) -> Bool {
  low.x <= place.x <= high.x and low.y <= place.y <= high.y and low.z <= place.z <= high.z
}

spec fn place_of(key: Key) -> Place {
  opaque

  claim is_place(result)

  Place.of(decode(key))
}

spec fn Places.are_for(self, keys: [Key]) -> Bool {
  @xs.size == keys.size + padding
    and (every at in 0..keys.size {
      identical(@xs[at], place_of(keys[at]).x)
        and identical(@ys[at], place_of(keys[at]).y)
        and identical(@zs[at], place_of(keys[at]).z)
    })
    and every at in keys.size..@xs.size {
      @xs[at] == nowhere and @ys[at] == nowhere and @zs[at] == nowhere
    }
}

spec fn Places.are_real(self, from: Int, to: Int) -> Bool {
  0 <= from and to <= @xs.size and every at in from..to {
    is_coordinate(@xs[at]) and is_coordinate(@ys[at]) and is_coordinate(@zs[at])
  }
}

// Whether these are where groups of 1 to 16 start, and then the end of them all.
spec fn is_cut(starts: [Size], size: Int) -> Bool {
  starts.size > 0
    and starts[0] == 0
    and starts[starts.size - 1] == size
    and is_rising(starts)
    and every n in 1..starts.size { starts[n] <= starts[n - 1] + lanes }
}

spec fn are_last_keys(last_keys: [Key], keys: [Key], starts: [Size]) -> Bool {
  last_keys.size == starts.size - 1 and every n in 0..last_keys.size {
    0 < starts[n + 1] <= keys.size and last_keys[n] == keys[starts[n + 1] - 1]
  }
}

// How many children the node has.
spec fn Node.width(self) -> Int { @edges.size - 1 }

// The position after its last point.
spec fn Node.end(self) -> Int {
  if @edges.size > 0 { @edges[@edges.size - 1] } else { 0 }
}

spec fn Node.final_key(self) -> u64 {
  if 1 <= @width() <= lanes { @last_keys[@width() - 1] } else { 0 }
}

spec fn Node.is_unused(self, k: Int) -> Bool {
  0 <= k < lanes and is_nowhere(@low.at(k)) and is_nowhere(@high.at(k))
}

// Whether its children divide up a stretch of these keys, and its other lanes are empty.
spec fn Node.spans(self, keys: [Key]) -> Bool {
  @divides(keys) and every k in @width()..lanes { @last_keys[k] == 1 << 63 and @is_unused(k) }
}

spec fn Node.divides(self, keys: [Key]) -> Bool {
  1 <= @width() <= lanes
    and @edges[0] == @start
    and is_rising(@edges)
    and @end() <= keys.size
    and every k in 0..@width() {
      0 < @edges[k + 1] <= keys.size and @last_keys[k] == keys[@edges[k + 1] - 1]
    }
}

spec fn Node.is_over_runs(self) -> Bool {
  0 <= @width() <= lanes
    and (every k in 0..=@width() { @start + @offsets[k] == @edges[k] })
    and (every k in 0..@width() { @edges[k + 1] <= @edges[k] + lanes })
    and every k in @width()..lanes { @offsets[k + 1] == 0 }
}

spec fn Node.is_over_same(self, other: Node) -> Bool {
  @start == other.start
    and @edges == other.edges
    and @level == other.level
    and @final_key() == other.final_key()
}

// The child that has this position.
spec fn Node.child_at(self, at: Int) -> Int {
  require @edges.size > 0, @edges[0] <= at < @end()

  claim 0 <= result < @width() and @edges[result] <= at < @edges[result + 1]

  step_with(@edges, at)
}

spec fn step_with(edges: [Int], at: Int) -> Int {
  require edges.size > 0, edges[0] <= at < edges[edges.size - 1]

  claim 0 <= result < edges.size - 1 and edges[result] <= at < edges[result + 1]

  if edges[edges.size - 2] <= at { edges.size - 2 } else { step_with(edges[..edges.size - 1], at) }
}

spec fn edges_of(children: [Node]) -> [Int] {
  require children.size > 0

  children.map(child => Int(child.start)) + [children[children.size - 1].end()]
}

// Whether node i is over runs, or else over nodes below `adopted` that know it as their parent.
spec fn has_children(nodes: [Node], bottom_count: Int, i: Int, adopted: Int) -> Bool {
  if not 0 <= i < nodes.size { return false }
  node = nodes[i]
  if i < bottom_count { return node.level == 0 and node.is_over_runs() }
  0 < node.level <= i
    and node.first_child + node.width() <= min(i, adopted)
    and every k in 0..node.width() {
      child = nodes[node.first_child + k]
      child.parent == i
        and child.level == node.level - 1
        and child.start == node.edges[k]
        and child.end() == node.edges[k + 1]
    }
}

spec fn has_parent(nodes: [Node], bottom_count: Int, i: Int) -> Bool {
  if not 0 <= i < nodes.size { return false }
  parent = nodes[i].parent
  max(i + 1, bottom_count) <= parent < nodes.size
    and nodes[parent].first_child <= i < nodes[parent].first_child + nodes[parent].width()
}

// Whether every node is well formed, and those below `adopted` have parents.
spec fn is_forest(nodes: [Node], bottom_count: Int, adopted: Int, keys: [Key]) -> Bool {
  0 <= bottom_count <= nodes.size
    and 0 <= adopted <= nodes.size
    and (every i in 0..nodes.size { nodes[i].spans(keys) })
    and (every i in 0..nodes.size { has_children(nodes, bottom_count, i, adopted) })
    and every i in 0..adopted { has_parent(nodes, bottom_count, i) }
}

// Whether these nodes are on one level, and each starts where the last one ends.
spec fn is_row(nodes: [Node], from: Int, to: Int) -> Bool {
  0 <= from <= to <= nodes.size
    and (every i in from..to { nodes[i].level == nodes[from].level })
    and every i in from + 1..to { nodes[i].start == nodes[i - 1].end() }
}

// Whether they're a row that has every position below `size`.
spec fn is_level(nodes: [Node], from: Int, to: Int, size: Int) -> Bool {
  is_row(nodes, from, to)
    and if from == to { size == 0 } else { nodes[from].start == 0 and nodes[to - 1].end() == size }
}

// Whether whole levels have been built, of which the top one starts at `top`.
spec fn is_stack(nodes: [Node], bottom_count: Int, top: Int, keys: [Key]) -> Bool {
  is_forest(nodes, bottom_count, top, keys)
    and is_level(nodes, 0, bottom_count, keys.size)
    and is_level(nodes, top, nodes.size, keys.size)
}

spec fn is_tree(nodes: [Node], bottom_count: Int, keys: [Key]) -> Bool {
  is_ascending(keys) and is_stack(nodes, bottom_count, max(nodes.size - 1, 0), keys)
}

// Whether the box with these corners is inside the world, and holds the points in `from..to`.
spec fn are_bounds(low: Place, high: Place, keys: [Key], from: Int, to: Int) -> Bool {
  is_place(low)
    and is_place(high)
    and 0 <= from
    and to <= keys.size
    and every at in from..to { is_inside(place_of(keys[at]), low, high) }
}

spec fn Node.fits_child(self, k: Int, keys: [Key]) -> Bool {
  0 <= k < @width() <= lanes and are_bounds(@low.at(k), @high.at(k), keys, @edges[k], @edges[k + 1])
}

spec fn Node.is_fitted(self, keys: [Key]) -> Bool {
  every k in 0..@width() { @fits_child(k, keys) }
}

spec fn Tree.is_fitted(self) -> Bool {
  every node in @nodes { node.is_fitted(@keys) }
}

// Whether only the bounds of its children have changed.
spec fn Node.is_refit_of(self, was: Node) -> Bool {
  identical(self, Node { ..was, low: @low, high: @high }) and every k in max(@width(), 0)..lanes {
    if was.is_unused(k) { @is_unused(k) }
  }
}

spec fn are_refitted(nodes: [Node], were: [Node]) -> Bool {
  nodes.size == were.size and every i in 0..nodes.size { nodes[i].is_refit_of(were[i]) }
}

proof fn refitting_keeps_tree(nodes: [Node], were: [Node], bottom_count: Int, keys: [Key]) {
  require is_tree(were, bottom_count, keys), are_refitted(nodes, were)

  claim is_tree(nodes, bottom_count, keys)

  prove every i in 0..nodes.size { nodes[i].spans(keys) }
  prove every i in 0..nodes.size { has_children(nodes, bottom_count, i, nodes.size - 1) }
  prove every i in 0..nodes.size - 1 { has_parent(nodes, bottom_count, i) }
}

// Says of one node what the tree's claim says of them all.
proof fn node_is_sound(tree: Tree, number: Int) {
  require 0 <= number < tree.nodes.size

  claim tree.nodes[number].spans(tree.keys)
  claim has_children(tree.nodes, tree.bottom_count, number, tree.nodes.size - 1)
  claim number == tree.nodes.size - 1 or has_parent(tree.nodes, tree.bottom_count, number)
}

spec fn Tree.is_run(self, run: Int) -> Bool {
  0 <= run
    and run / lanes < min(@bottom_count, @nodes.size)
    and run % lanes < @nodes[run / lanes].width()
}

spec fn Tree.run_start(self, run: Int) -> Int {
  if @is_run(run) { @nodes[run / lanes].edges[run % lanes] } else { 0 }
}

spec fn Tree.run_end(self, run: Int) -> Int {
  if @is_run(run) { @nodes[run / lanes].edges[run % lanes + 1] } else { 0 }
}

// Whether the first key that's at least this one is in `from..to`.
spec fn Tree.leads_to(self, key: Key, from: Int, to: Int) -> Bool {
  0 <= from < to <= @keys.size and key <= @keys[to - 1] and (from == 0 or @keys[from - 1] < key)
}

spec fn Node.child_touches(self, k: masks.Lane16, low: Place, high: Place) -> Bool {
  (first, last) = (@low.at(k), @high.at(k))
  last.x >= low.x
    and first.x <= high.x
    and last.y >= low.y
    and first.y <= high.y
    and last.z >= low.z
    and first.z <= high.z
}

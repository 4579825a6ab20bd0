// Why an index's box search passes over no point of its box.

part of morton

import masks

spec fn Index.is_in(self, box: Box, at: Int) -> Bool {
  0 <= at < @keys.size and is_within(@keys[at], box.low, box.high)
}

// The first position that's in these runs of the node before `next_node`, or else after that node.
spec fn Tree.untested_from(self, next_node: Int, runs: u64) -> Int {
  if not 0 < next_node <= @nodes.size { return 0 }
  (node, k) = (@nodes[next_node - 1], masks.first_set_bit(runs))
  if runs != 0 and k < node.width() { node.edges[k] } else { node.end() }
}

// Whether these are runs of the node before `next_node`, and no later one has a point in the box.
spec fn Index.lists_runs(self, box: Box, next_node: Int, runs: u64) -> Bool {
  if not 0 < next_node <= min(@tree.bottom_count, @tree.nodes.size) {
    return next_node == 0 and runs == 0
  }

  node = @tree.nodes[next_node - 1]
  (every k in 0..64 {
    if has_bit(runs, k) { k < node.width() }
  })
    and every k in masks.first_set_bit(runs)..node.width() {
      has_bit(runs, k) or every at in node.edges[k]..node.edges[k + 1] { not @is_in(box, at) }
    }
}

// Whether the nodes from `next_node` on have no point in the box before this key.
spec fn Index.resumes_at(self, box: Box, next_node: Int, key: Key?) -> Bool {
  every at in @tree.untested_from(next_node, 0)..@keys.size {
    if @is_in(box, at) { key is some(first) and first <= @keys[at] }
  }
}

proof fn floats_agree_with_box(box: Box, key: Key) {
  claim is_inside(place_of(key), place_of(box.low), place_of(box.high))
    == is_within(key, box.low, box.high)

  prove box.has(key) == is_within(key, box.low, box.high)

  (point, low, high) = (decode(key), decode(box.low), decode(box.high))
  floats_keep_order(low.x, point.x, high.x)
  floats_keep_order(low.y, point.y, high.y)
  floats_keep_order(low.z, point.z, high.z)
}

proof fn floats_keep_order(a: Coordinate, b: Coordinate, c: Coordinate) {
  claim (F32(a) <= F32(b)) == (a <= b) and (F32(b) <= F32(c)) == (b <= c)
}

proof fn later_node_starts_later(tree: Tree, first: Int, last: Int) {
  require 0 <= first <= last < tree.bottom_count
  decreases last - first

  claim tree.untested_from(first, 0) <= tree.nodes[last].start
  claim first < last or tree.untested_from(first, 0) == tree.nodes[last].start

  if first < last { later_node_starts_later(tree, first, last - 1) }
}

proof fn touching_runs_are_listed(index: Index, box: Box, number: Int, runs: u64) {
  spec (low, high) = (place_of(box.low), place_of(box.high))

  require 0 <= number < index.tree.bottom_count
  require every k in 0..64 {
    has_bit(runs, k) == (k < lanes and index.tree.nodes[number].child_touches(k, low, high))
  }

  spec node = index.tree.nodes[number]
  spec from = index.tree.untested_from(number + 1, runs)

  claim index.lists_runs(box, number + 1, runs)
  claim node.start <= from and every at in node.start..from { not index.is_in(box, at) }

  node_is_sound(index.tree, number)
  prove node.is_fitted(index.keys)
  prove every k in 0..node.width() {
    every at in node.edges[k]..node.edges[k + 1] {
      if index.is_in(box, at) { has_bit(runs, k) }
    }
  } by {
    prove node.fits_child(k, index.keys)
    floats_agree_with_box(box, index.keys[at])
  }

  prove every at in node.start..from { not index.is_in(box, at) } by {
    k = node.child_at(at)
    prove not has_bit(runs, k)
  }
}

// Taking the first run off the list passes over no point of the box but that run's.
proof fn first_listed_run(index: Index, box: Box, next_node: Int, runs: u64) {
  require runs != 0, index.lists_runs(box, next_node, runs)

  spec tree = index.tree
  spec run = (next_node - 1) * lanes + masks.first_set_bit(runs)
  spec rest = masks.clear_first_set_bit(runs)

  claim tree.is_run(run) and tree.run_start(run) == tree.untested_from(next_node, runs)
  claim index.lists_runs(box, next_node, rest)
  claim tree.run_end(run) <= tree.untested_from(next_node, rest) <= index.keys.size
  claim every at in tree.run_end(run)..tree.untested_from(next_node, rest) {
    not index.is_in(box, at)
  }

  node = tree.nodes[next_node - 1]
  node_is_sound(tree, next_node - 1)
  prove run / lanes == next_node - 1 and run % lanes == masks.first_set_bit(runs)
  prove every at in tree.run_end(run)..tree.untested_from(next_node, rest) {
    not index.is_in(box, at)
  } by {
    k = node.child_at(at)
    prove masks.first_set_bit(runs) < k < masks.first_set_bit(rest)
  }
}

// The bounds of each stretch of the curve, so that a search can pass over those that are out of its
// reach without looking at their points.
//
// The points are cut into runs, the runs are grouped into nodes, and so on up to one root. Each cut
// is made where the curve jumps farthest, so bounds are tight and seldom overlap. With cuts at even
// steps, a search reaches over twice as many runs and nodes.

part of morton

import masks
import parallel

// Up to 16 consecutive points. Run 16n + k is child k of bottom node n.
type Run = Size

// The first `bottom_count` nodes have runs as their children, and the root is last. A tree over no
// points has no nodes.
type Tree { nodes: List<Node>, bottom_count: Size, keys: ProofOnly<List<Key>> }
  claim is_tree(@nodes, @bottom_count, @keys) and @keys.size <= 1 << 56

// Lane k has the lowest and highest coordinates of child k's points, and the last of their keys.
// The fields add up to nine cache lines.
type Node {
  low: Corners = Corners {},
  high: Corners = Corners {},
  last_keys: [u64; lanes] = [1 << 63; lanes],
  start: Size,  // The position of its first point.
  parent: Size = 0,
  first_child: Size = 0,  // Above the bottom, child k is node first_child + k.
  offsets: [u16; lanes + 1] = [0; lanes + 1],  // At the bottom, run k starts at start + offsets[k].
  edges: ProofOnly<List<Int>>,  // Child k has the positions in edges[k]..edges[k + 1].
  level: ProofOnly<Int>,  // The bottom is level 0.
}

type Corners { xs: Row = [nowhere; lanes], ys: Row = [nowhere; lanes], zs: Row = [nowhere; lanes] }

inline fn Corners.at(self, k: masks.Lane16) -> Place { Place { x: @xs[k], y: @ys[k], z: @zs[k] } }

inline fn Node.put_bounds(edit self, k: Size, low: Place, high: Place, keys: ProofOnly<List<Key>>) {
  proved require k < @width() <= lanes, are_bounds(low, high, keys, @edges[k], @edges[k + 1])

  claim @is_refit_of(old self) and @fits_child(k, keys)
  claim every other in 0..@width() {
    if (old self).fits_child(other, keys) { @fits_child(other, keys) }
  }

  (@low.xs[k], @low.ys[k], @low.zs[k]) = (low.x, low.y, low.z)
  (@high.xs[k], @high.ys[k], @high.zs[k]) = (high.x, high.y, high.z)
}

// Makes a tree that has everything but its bounds. This part has to be done in order, and only
// needs the keys, so it can go on while the other cores work out the coordinates.
fn Tree.shaped_for(keys: [Key]) -> Tree {
  proved require is_ascending(keys)

  claim result.keys == keys
  claim never panics
  claim terminates

  runs = cuts(keys)
  var last_keys = last_of_each(keys, runs), groups = cuts(last_keys)
  var nodes = bottom_nodes(runs, last_keys, groups, proof_only(keys))
  bottom_count = nodes.size

  var level_start = 0
  while nodes.size - level_start > 1 {
    // Only the top level's nodes have no parents.
    invariant is_stack(nodes, bottom_count, level_start, keys)

    // Each of them is over one of the groups.
    invariant groups.size - 1 == nodes.size - level_start
    decreases nodes.size - level_start

    last_keys = last_of_each(last_keys, groups)
    groups = cuts(last_keys)
    add_level(
      edit nodes,
      level_start,
      last_keys,
      groups,
      proof_only(bottom_count),
      proof_only(keys),
    )
    level_start += last_keys.size
  }

  Tree { nodes, bottom_count, keys: proof_only(keys) }
}

// Makes a node for each group of runs.
inline fn bottom_nodes(
  runs: [Size],
  last_keys: [Key],
  groups: [Size],
  keys: ProofOnly<List<Key>>,
) -> List<Node> {
  proved require is_cut(runs, keys.size), are_last_keys(last_keys, keys, runs)
  proved require is_cut(groups, last_keys.size)

  claim result.size == groups.size - 1 and is_stack(result, result.size, 0, keys)
  claim every n, node in result { last_keys[groups[n + 1] - 1] == node.final_key() }
  claim never panics

  // Each level has at most a quarter as many nodes as the one below, and usually under an eighth.
  count = groups.size - 1
  var nodes = with_room<Node>(count + count / 8 + 4)
  for n in 0..count {
    invariant nodes.size == n
    invariant every i, node in nodes {
      node.spans(keys)
        and node.is_over_runs()
        and node.level == 0
        and node.start == runs[groups[i]]
        and node.end() == runs[groups[i + 1]]
        and node.final_key() == last_keys[groups[i + 1] - 1]
    }

    (from, to) = (groups[n], groups[n + 1])
    nodes.push(Node.over_runs(runs[from..=to], last_keys[from..to], keys))
  }

  nodes
}

inline fn Node.over_runs(edges: [Size], last_keys: [Key], keys: ProofOnly<List<Key>>) -> Node {
  proved require 1 <= last_keys.size <= lanes,
    is_rising(edges),
    are_last_keys(last_keys, keys, edges)
  proved require every k in 0..last_keys.size { edges[k + 1] <= edges[k] + lanes }

  claim result.edges == edges and result.level == 0
  claim result.spans(keys) and result.is_over_runs()
  claim result.final_key() == last_keys[last_keys.size - 1]
  claim never panics

  var node = Node { start: edges[0], edges: proof_only(edges), level: proof_only(0) }
  for k, key in last_keys {
    node.last_keys[k] = key
    node.offsets[k + 1] = u16(edges[k + 1] - node.start)
  }

  node
}

// Adds a node for each group of the top level's, which start at `level_start`.
inline fn add_level(
  edit nodes: List<Node>,
  level_start: Size,
  last_keys: [Key],
  groups: [Size],
  bottom_count: ProofOnly<Int>,
  keys: ProofOnly<List<Key>>,
) {
  proved require is_stack(nodes, bottom_count, level_start, keys), is_cut(groups, last_keys.size)
  proved require last_keys.size == nodes.size - level_start, last_keys.size > 0
  proved require every n, key in last_keys { key == nodes[level_start + n].final_key() }

  spec level_end = old nodes.size

  claim nodes.size == level_end + groups.size - 1 and is_stack(nodes, bottom_count, level_end, keys)
  claim every n in 0..groups.size - 1 {
    last_keys[groups[n + 1] - 1] == nodes[level_end + n].final_key()
  }

  claim never panics

  spec below = old nodes
  for n in 0..groups.size - 1 {
    invariant nodes.size == level_end + n
    invariant is_forest(nodes, bottom_count, level_start + groups[n], keys)
    invariant every i in 0..level_end { nodes[i].is_over_same(below[i]) }
    invariant every i in 0..n {
      nodes[level_end + i].level == below[level_start].level + 1
        and nodes[level_end + i].start == below[level_start + groups[i]].start
        and nodes[level_end + i].end() == below[level_start + groups[i + 1] - 1].end()
        and nodes[level_end + i].final_key() == last_keys[groups[i + 1] - 1]
    }

    (from, to) = (groups[n], groups[n + 1])
    adopt(edit nodes, level_start + from, last_keys[from..to], bottom_count, keys)
  }
}

// Adds a node whose children are those from `first_child` on that have these last keys.
inline fn adopt(
  edit nodes: List<Node>,
  first_child: Size,
  last_keys: [Key],
  bottom_count: ProofOnly<Int>,
  keys: ProofOnly<List<Key>>,
) {
  spec end = first_child + last_keys.size

  proved require 1 <= last_keys.size <= lanes, end <= nodes.size
  proved require is_forest(nodes, bottom_count, first_child, keys), is_row(nodes, first_child, end)
  proved require every k, key in last_keys { key == nodes[first_child + k].final_key() }

  spec below = old nodes

  claim nodes.size == below.size + 1 and is_forest(nodes, bottom_count, end, keys)
  claim every i in 0..below.size { nodes[i].is_over_same(below[i]) }
  claim nodes[below.size].level == below[first_child].level + 1
    and nodes[below.size].start == below[first_child].start
    and nodes[below.size].end() == below[end - 1].end()
    and nodes[below.size].final_key() == last_keys[last_keys.size - 1]
  claim never panics

  var node = Node {
    start: nodes[first_child].start,
    first_child,
    edges: proof_only(edges_of(nodes[first_child..end])),
    level: proof_only(nodes[first_child].level + 1),
  }

  for k, key in last_keys {
    invariant nodes.size == below.size and every i in 0..below.size {
      identical(nodes[i], Node {
        ..below[i],
        parent: if first_child <= i < first_child + k { below.size } else { below[i].parent },
      })
    }

    node.last_keys[k] = key
    nodes[first_child + k].parent = nodes.size
  }

  prove node.spans(keys)
  nodes.push(node)
}

fn last_of_each(keys: [Key], starts: [Size]) -> List<Key> {
  proved require is_cut(starts, keys.size), is_ascending(keys)

  claim are_last_keys(result, keys, starts) and is_ascending(result)
  claim never panics

  var last_keys = with_room<Key>(starts.size - 1)
  for end in starts[1..] { last_keys.push(keys[end - 1]) }

  last_keys
}

// Fills in the bounds. A node comes after all its children, so one pass does the upper levels.
fn Tree.fit_to(edit self, places: Places) {
  proved require places.are_for(@keys)

  claim @keys == old @keys and @is_fitted()
  claim never panics

  spec shaped = @nodes
  keys: ProofOnly<List<Key>> = proof_only(@keys)
  fit_bottom(edit @nodes[..@bottom_count], places, keys)
  for child in 0..@nodes.size - 1 {
    invariant are_refitted(@nodes, shaped)
    invariant every i in 0..@nodes.size {
      every k in 0..@nodes[i].width() {
        if i < @bottom_count or @nodes[i].first_child + k < child { @nodes[i].fits_child(k, keys) }
      }
    }

    prove has_parent(shaped, @bottom_count, child)
    prove has_children(shaped, @bottom_count, shaped[child].parent, shaped.size - 1)
    (low, high) = @nodes[child].bounds(keys)
    edit parent = @nodes[@nodes[child].parent]
    parent.put_bounds(child - parent.first_child, low, high, keys)
  }

  proof refitting_keeps_tree(@nodes, shaped, @bottom_count, keys)
}

inline fn fit_bottom(edit nodes: [Node], places: Places, keys: ProofOnly<List<Key>>) {
  proved require places.are_for(keys),
    every node in nodes { node.divides(keys) and node.is_over_runs() }

  claim are_refitted(nodes, old nodes) and every node in nodes { node.is_fitted(keys) }
  claim never panics

  nodes.parallel_chunks(32, (start, edit chunk) => {
    invariant every i in start..nodes.size { identical(nodes[i], (old nodes)[i]) }
    invariant every i in 0..min(start, nodes.size) {
      nodes[i].is_refit_of((old nodes)[i]) and nodes[i].is_fitted(keys)
    }

    fit_runs(edit chunk, places, keys)
  })
}

// Cuts sorted keys into groups of up to 16, and returns where each starts, and then their end.
// All but the last are at least a quarter full.
simd fn cuts(keys: [Key]) -> List<Size> {
  proved require is_ascending(keys)

  claim is_cut(result, keys.size) and 4 * (result.size - 2) < keys.size
  claim never panics
  claim terminates

  var starts: List<Size> = [0], at = 0
  while at + lanes < keys.size {
    invariant is_cut(starts, at) and 4 * (starts.size - 1) <= at <= keys.size
    decreases keys.size - at

    // The farthest jump is where the highest bit changes.
    (first, last) = (keys[at + lanes / 4 - 1], keys[at + lanes])
    if first == last {
      at += lanes
    } else {
      after_jump = last & ~(up_to_top_bit(first ^ last) >> 1)
      prove first < after_jump by bits
      at += count_below(keys[at..at + lanes], after_jump)
    }

    starts.push(at)
  }

  if at < keys.size { starts.push(keys.size) }
  starts
}

simd fn fit_runs(edit nodes: [Node], places: Places, keys: ProofOnly<List<Key>>) {
  proved require places.are_for(keys),
    every node in nodes { node.divides(keys) and node.is_over_runs() }

  claim are_refitted(nodes, old nodes) and every node in nodes { node.is_fitted(keys) }
  claim never panics

  for edit node in nodes { node.fit_runs(places, keys) }
}

inline fn Node.fit_runs(edit self, places: Places, keys: ProofOnly<List<Key>>) {
  proved require places.are_for(keys), @divides(keys), @is_over_runs()

  claim @is_refit_of(old self) and @is_fitted(keys)
  claim never panics

  for k in 0..lanes {
    invariant @is_refit_of(old self) and k <= @width() and every i in 0..k { @fits_child(i, keys) }

    if @offsets[k + 1] == 0 { break }
    (start, end) = (@start + @offsets[k], @start + @offsets[k + 1])
    x = extent(places.xs, start, end)
    y = extent(places.ys, start, end)
    z = extent(places.zs, start, end)
    @put_bounds(k, Place { x: x.0, y: y.0, z: z.0 }, Place { x: x.1, y: y.1, z: z.1 }, keys)
  }
}

// Returns the least and greatest of a run's coordinates along one axis.
inline fn extent(axis: [F32], start: Size, end: Size) -> (F32, F32) {
  proved require start < end <= start + lanes <= axis.size
  proved require every at in start..end { is_coordinate(axis[at]) }

  claim is_coordinate(result.0) and is_coordinate(result.1)
  claim every at in start..end { result.0 <= axis[at] <= result.1 }

  window = axis[start..start + lanes]
  (first, size) = (window[0], i32(end - start))
  var row = [F32(0); lanes]
  for k in 0..lanes {
    row[k] = if i32(k) < size { window[k] } else { first }
  }

  (least(row), greatest(row))
}

simd fn Node.bounds(self, keys: ProofOnly<List<Key>>) -> (Place, Place) {
  proved require @spans(keys), @is_fitted(keys)

  claim are_bounds(result.0, result.1, keys, @start, @end())

  prove every k in 0..lanes {
    @is_unused(k) or (is_place(@low.at(k)) and is_place(@high.at(k)))
  }

  prove is_place(@low.at(0))
  low = Place { x: least(@low.xs), y: least(@low.ys), z: least(@low.zs) }
  high = Place { x: highest(@high.xs), y: highest(@high.ys), z: highest(@high.zs) }
  prove every at in @start..@end() { is_inside(place_of(keys[at]), low, high) } by {
    k = @child_at(at)
    prove @fits_child(k, keys)
  }

  (low, high)
}

inline fn highest(row: Row) -> F32 {
  proved require every k in 0..lanes { is_coordinate(row[k]) or row[k] == nowhere }

  claim is_coordinate(result) and every k in 0..lanes { row[k] == nowhere or row[k] <= result }

  var used = row
  for k in 0..lanes {
    used[k] = if row[k] < nowhere { row[k] } else { 0.0 }
  }

  greatest(used)
}

fn Tree.root(self) -> Size {
  proved require @nodes.size > 0

  claim result == @nodes.size - 1
  claim never panics

  @nodes.size - 1
}

// Returns the position of a run's first point, and how many it has.
fn Tree.span_of(self, run: Run) -> (Size, u16) {
  proved require @is_run(run)

  claim result.0 == @run_start(run) and result.0 + result.1 == @run_end(run)
  claim 1 <= result.1 <= lanes and result.0 + result.1 <= @keys.size
  claim never panics

  node = @nodes[run / lanes]
  k = run % lanes
  (node.start + node.offsets[k], node.offsets[k + 1] - node.offsets[k])
}

// Returns the number of a node's child, which at the bottom is a run.
fn Tree.child_of(self, number: Size, k: Size) -> Size {
  proved require number < @nodes.size, k < @nodes[number].width()

  claim result
    == if number < @bottom_count { number * lanes + k } else { @nodes[number].first_child + k }
  claim never panics

  if number < @bottom_count { number * lanes + k } else { @nodes[number].first_child + k }
}

// Returns the position of the first point of a node's child.
inline fn Tree.start_of(self, number: Size, k: Size) -> Size {
  proved require number < @nodes.size, k < @nodes[number].width()

  claim result == @nodes[number].edges[k] and result < @keys.size
  claim never panics

  proof node_is_sound(self, number)
  if number < @bottom_count { return @span_of(number * lanes + k).0 }
  @nodes[@nodes[number].first_child + k].start
}

// Returns the first child whose last key is at least this one, which there has to be.
inline fn Tree.child_with(self, number: Size, key: Key) -> Size {
  proved require number < @nodes.size, @leads_to(key, @nodes[number].start, @nodes[number].end())

  spec node = @nodes[number]

  claim result < node.width() and @leads_to(key, node.edges[result], node.edges[result + 1])
  claim never panics

  proof node_is_sound(self, number)

  count_below(@nodes[number].last_keys, key)
}

// Returns the first bottom node whose last key is at least this one, which there has to be.
inline fn Tree.bottom_node_with(self, key: Key) -> Size {
  proved require @leads_to(key, 0, @keys.size)

  claim result < @bottom_count and @leads_to(key, @nodes[result].start, @nodes[result].end())
  claim never panics
  claim terminates

  var number = @root()
  while number >= @bottom_count {
    // The key's place is under this node, and a child has a lower number than its parent.
    invariant number < @nodes.size and @leads_to(key, @nodes[number].start, @nodes[number].end())
    decreases number

    number = @nodes[number].first_child + @child_with(number, key)
  }

  @nodes.prefetch(number)  // This only fetches the first eight of its cache lines.
  @nodes[number].offsets.prefetch(0)
  number
}

inline fn Tree.run_with(self, key: Key) -> Run {
  proved require @leads_to(key, 0, @keys.size)

  claim @is_run(result) and @leads_to(key, @run_start(result), @run_end(result))
  claim never panics

  number = @bottom_node_with(key)
  number * lanes + @child_with(number, key)
}

inline fn Tree.last_key_of(self, number: Size) -> Key {
  proved require number < @nodes.size

  claim result == @nodes[number].final_key()
  claim never panics

  proof node_is_sound(self, number)
  last_keys = @nodes[number].last_keys
  last_keys[count_below(last_keys, 1 << 63) - 1]
}

// Returns the rough squared distance from a place to the bounds of each of a node's children.
inline fn Tree.distances_squared(self, number: Size, from: Place) -> Row {
  proved require number < @nodes.size, @is_fitted(), is_place(from)

  claim every k in 0..lanes { @is_square_to_child(number, k, from, result[k]) }
  claim never panics

  node = @nodes[number]
  var row = [F32(0); lanes]
  for k in 0..lanes { row[k] = node.distance_squared_to_child(k, from) }
  prove every k in 0..lanes { @is_square_to_child(number, k, from, row[k]) } by {
    bounds_are_no_farther(self, number, k, from)
  }

  row
}

inline fn Node.distance_squared_to_child(self, k: masks.Lane16, from: Place) -> F32 {
  squared(
    gap(from.x, @low.xs[k], @high.xs[k]),
    gap(from.y, @low.ys[k], @high.ys[k]),
    gap(from.z, @low.zs[k], @high.zs[k]),
  )
}

inline fn gap(from: F32, low: F32, high: F32) -> F32 { nearest_between(from, low, high) - from }

inline fn nearest_between(from: F32, low: F32, high: F32) -> F32 {
  lesser(greater(from, low), high)
}

// Returns the place in the bounds of child k that's nearest to this one.
inline fn Node.nearest_place(self, k: masks.Lane16, from: Place) -> Place {
  Place {
    x: nearest_between(from.x, @low.xs[k], @high.xs[k]),
    y: nearest_between(from.y, @low.ys[k], @high.ys[k]),
    z: nearest_between(from.z, @low.zs[k], @high.zs[k]),
  }
}

// Sets bit k if all of child k's points are in this one cell.
inline fn Node.children_at(self, cell: Place) -> u64 {
  claim every k in 0..lanes { has_bit(result, k) == @is_all_in(k, cell) }

  masks.bitmask_x16(k => {
    (@low.xs[k] == cell.x)
      & (@low.ys[k] == cell.y)
      & (@low.zs[k] == cell.z)
      & (@high.xs[k] == cell.x)
      & (@high.ys[k] == cell.y)
      & (@high.zs[k] == cell.z)
  })
}

// Sets bit k if the bounds of child k overlap the box with these corners.
inline fn Node.children_touching(self, low: Place, high: Place) -> u64 {
  claim every k in 0..64 {
    has_bit(result, k) == (k < lanes and @child_touches(k, low, high))
  }

  masks.bitmask_x16(k => {
    (@high.xs[k] >= low.x)
      & (@low.xs[k] <= high.x)
      & (@high.ys[k] >= low.y)
      & (@low.ys[k] <= high.y)
      & (@high.zs[k] >= low.z)
      & (@low.zs[k] <= high.z)
  })
}

// Sets bit k if all the positions of a bottom node's run k are in `from..to`.
inline fn Node.runs_among(self, from: Size, to: Size) -> u64 {
  past_every_run = lanes * lanes + 1
  first = u16((from - @start).clamp(0, past_every_run))
  end = u16((to - @start).clamp(0, past_every_run))
  masks.bitmask_x16(k => (@offsets[k] >= first) & (@offsets[k + 1] <= end))
}

// The bounds of each stretch of the curve, so that a search can pass over those that are out of its
// reach without looking at their points.
//
// The points are cut into runs, the runs are grouped into nodes, and so on up to one root. Each cut
// is made where the curve jumps farthest, so bounds are tight and seldom overlap. With cuts at even
// steps, a search reaches over twice as many runs and nodes.

part of morton

import masks
import parallel

// Up to 16 consecutive points. Run 16n + k is child k of bottom node n.
type Run = Size

// The first `bottom_count` nodes have runs as their children, and the root is last. A tree over no
// points has no nodes.
type Tree { nodes: List<Node>, bottom_count: Size }

// Lane k has the lowest and highest coordinates of child k's points, and the last of their keys.
// The fields add up to nine cache lines.
type Node {
  low: Corners = Corners {},
  high: Corners = Corners {},
  last_keys: [u64; lanes] = [1 << 63; lanes],
  start: Size,  // The position of its first point.
  parent: Size = 0,
  first_child: Size = 0,                       // Above the bottom, child k is node first_child + k.
  offsets: [u16; lanes + 1] = [0; lanes + 1],  // At the bottom, run k starts at start + offsets[k].
}

type Corners { xs: Row = [nowhere; lanes], ys: Row = [nowhere; lanes], zs: Row = [nowhere; lanes] }

inline fn Corners.at(self, k: Size) -> Place { Place { x: @xs[k], y: @ys[k], z: @zs[k] } }

inline fn Node.put_bounds(edit self, k: Size, low: Place, high: Place) {
  (@low.xs[k], @low.ys[k], @low.zs[k]) = (low.x, low.y, low.z)
  (@high.xs[k], @high.ys[k], @high.zs[k]) = (high.x, high.y, high.z)
}

// Makes a tree that has everything but its bounds. This part has to be done in order, and only
// needs the keys, so it can go on while the other cores work out the coordinates.
fn Tree.shaped_for(keys: [Key]) -> Tree {
  runs = cuts(keys)
  var last_keys = last_of_each(keys, runs), groups = cuts(last_keys)
  bottom_count = groups.size - 1

  // Each level has at most a quarter as many nodes as the one below, and usually under an eighth.
  var nodes = with_room<Node>(bottom_count + bottom_count / 8 + 4)
  for n in 0..bottom_count {
    var node = Node { start: runs[groups[n]] }
    for k in 0..groups[n + 1] - groups[n] {
      node.last_keys[k] = last_keys[groups[n] + k]
      node.offsets[k + 1] = u16(runs[groups[n] + k + 1] - node.start)
    }

    nodes.push(node)
  }

  var level_start = 0
  while nodes.size - level_start > 1 {
    last_keys = last_of_each(last_keys, groups)
    groups = cuts(last_keys)
    for n in 0..groups.size - 1 {
      first_child = level_start + groups[n]
      var node = Node { start: nodes[first_child].start, first_child }
      for k in 0..groups[n + 1] - groups[n] {
        node.last_keys[k] = last_keys[groups[n] + k]
        nodes[first_child + k].parent = nodes.size
      }

      nodes.push(node)
    }

    level_start += last_keys.size
  }

  Tree { nodes, bottom_count }
}

fn last_of_each(keys: [Key], starts: [Size]) -> List<Key> {
  var last_keys = with_room<Key>(starts.size - 1)
  for end in starts[1..] { last_keys.push(keys[end - 1]) }
  last_keys
}

// Fills in the bounds. A node comes after all its children, so one pass does the upper levels.
fn Tree.fit_to(edit self, places: Places) {
  @nodes[..@bottom_count].parallel_chunks(32, (_, edit nodes) => fit_runs(edit nodes, places))
  for child in 0..@nodes.size - 1 {
    (low, high) = @nodes[child].bounds()
    edit parent = @nodes[@nodes[child].parent]
    parent.put_bounds(child - parent.first_child, low, high)
  }
}

// Cuts sorted keys into groups of up to 16, and returns where each starts, and then their end.
// All but the last are at least a quarter full.
simd fn cuts(keys: [Key]) -> List<Size> {
  var starts: List<Size> = [0], at = 0
  while at + lanes < keys.size {
    // The farthest jump is where the highest bit changes.
    (first, last) = (keys[at + lanes / 4 - 1], keys[at + lanes])
    if first == last {
      at += lanes
    } else {
      after_jump = last & ~(up_to_top_bit(first ^ last) >> 1)
      window = keys[at..at + lanes]
      at += masks.bitmask_x16(k => window[k] < after_jump).count_ones()
    }

    starts.push(at)
  }

  if at < keys.size { starts.push(keys.size) }
  starts
}

simd fn fit_runs(edit nodes: [Node], places: Places) {
  for edit node in nodes {
    for k in 0..lanes {
      if node.offsets[k + 1] == 0 { break }
      (start, end) = (node.start + node.offsets[k], node.start + node.offsets[k + 1])
      x = extent(places.xs, start, end)
      y = extent(places.ys, start, end)
      z = extent(places.zs, start, end)
      node.put_bounds(k, Place { x: x.0, y: y.0, z: z.0 }, Place { x: x.1, y: y.1, z: z.1 })
    }
  }
}

// Returns the least and greatest of a run's coordinates along one axis.
inline fn extent(axis: [F32], start: Size, end: Size) -> (F32, F32) {
  window = axis[start..start + lanes]
  (first, size) = (window[0], i32(end - start))
  var row = [F32(0); lanes]
  for k in 0..lanes {
    row[k] = if i32(k) < size { window[k] } else { first }
  }

  (least(row), greatest(row))
}

simd fn Node.bounds(self) -> (Place, Place) {
  low = Place { x: least(@low.xs), y: least(@low.ys), z: least(@low.zs) }
  (low, Place { x: highest(@high.xs), y: highest(@high.ys), z: highest(@high.zs) })
}

inline fn highest(row: Row) -> F32 {
  var used = row
  for k in 0..lanes {
    used[k] = if row[k] < nowhere { row[k] } else { 0.0 }
  }

  greatest(used)
}

inline fn Tree.root(self) -> Size { @nodes.size - 1 }

// Returns the position of a run's first point, and how many it has.
inline fn Tree.span_of(self, run: Run) -> (Int, u16) {
  node = @nodes[run / lanes]
  k = run % lanes
  (node.start + node.offsets[k], node.offsets[k + 1] - node.offsets[k])
}

// Returns the position of the first point of a node's child.
inline fn Tree.start_of(self, number: Size, k: Size) -> Size {
  if number < @bottom_count { return @span_of(number * lanes + k).0 }
  @nodes[@nodes[number].first_child + k].start
}

// Returns the first child whose last key is at least this one, which there has to be.
inline fn Node.child_with(self, key: Key) -> Size {
  masks.bitmask_x16(k => @last_keys[k] < key).count_ones()
}

// Returns the first bottom node whose last key is at least this one, which there has to be.
inline fn Tree.bottom_node_with(self, key: Key) -> Size {
  var number = @root()
  while number >= @bottom_count {
    number = @nodes[number].first_child + @nodes[number].child_with(key)
  }

  @nodes.prefetch(number)  // This only fetches the first eight of its cache lines.
  @nodes[number].offsets.prefetch(0)
  number
}

inline fn Tree.run_with(self, key: Key) -> Run {
  number = @bottom_node_with(key)
  number * lanes + @nodes[number].child_with(key)
}

inline fn Node.last_key(self) -> Key {
  @last_keys[masks.bitmask_x16(k => @last_keys[k] < 1 << 63).count_ones() - 1]
}

// Returns the rough squared distance from a place to each child's bounds.
inline fn Node.distances(self, from: Place) -> Row {
  var row = [F32(0); lanes]
  for k in 0..lanes {
    row[k] = squared(
      gap(from.x, @low.xs[k], @high.xs[k]),
      gap(from.y, @low.ys[k], @high.ys[k]),
      gap(from.z, @low.zs[k], @high.zs[k]),
    )
  }

  row
}

inline fn gap(from: F32, low: F32, high: F32) -> F32 { lesser(greater(from, low), high) - from }

// Sets bit k if all of child k's points are in this one cell.
inline fn Node.children_at(self, cell: Place) -> u64 {
  masks.bitmask_x16(k => {
    (@low.xs[k] == cell.x)
      & (@low.ys[k] == cell.y)
      & (@low.zs[k] == cell.z)
      & (@high.xs[k] == cell.x)
      & (@high.ys[k] == cell.y)
      & (@high.zs[k] == cell.z)
  })
}

// Sets bit k if the bounds of child k overlap the box with these corners.
inline fn Node.children_touching(self, low: Place, high: Place) -> u64 {
  masks.bitmask_x16(k => {
    (@high.xs[k] >= low.x)
      & (@low.xs[k] <= high.x)
      & (@high.ys[k] >= low.y)
      & (@low.ys[k] <= high.y)
      & (@high.zs[k] >= low.z)
      & (@low.zs[k] <= high.z)
  })
}

// Sets bit k if all the positions of a bottom node's run k are in `from..to`.
inline fn Node.runs_among(self, from: Size, to: Size) -> u64 {
  past_every_run = lanes * lanes + 1
  first = u16((from - @start).clamp(0, past_every_run))
  end = u16((to - @start).clamp(0, past_every_run))
  masks.bitmask_x16(k => (@offsets[k] >= first) & (@offsets[k + 1] <= end))
}

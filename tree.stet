// The bounds of each stretch of the curve, so that a search can pass over those that are out of its
// reach without looking at their points.

part of morton

import masks

// Node n of a level has children 16n to 16n + 15 of the level below, and those of level 0 are
// blocks. The last level is the root alone. A tree over no points has no levels.
type Tree { nodes: List<Node>, level_starts: List<Size> }

// Lane k has the lowest and highest coordinates of child k's points, and the last of their keys.
type Node { low: Block, high: Block, last_keys: [u64; lanes] }

const empty_node = Node { low: empty_block, high: empty_block, last_keys: [1 << 63; lanes] }

simd fn Tree.over(blocks: [Block], keys: [Key]) -> Tree {
  var nodes = List<Node>(), level_starts = List<Size>()
  if blocks.is_empty() { return Tree { nodes, level_starts } }

  level_starts.push(0)
  nodes.reserve_exact(blocks.size / (lanes - 1) + lanes)
  for b, block in blocks {
    if b % lanes == 0 { nodes.push(empty_node) }
    last_key = keys[min((b + 1) * lanes, keys.size) - 1]
    nodes[b / lanes].put(b % lanes, block.lowest(), block.highest(), last_key)
  }

  var start = 0, span = lanes * lanes
  while nodes.size - start > 1 {
    end = nodes.size
    level_starts.push(end)
    for n in 0..end - start {
      if n % lanes == 0 { nodes.push(empty_node) }
      (low, high) = (nodes[start + n].low.lowest(), nodes[start + n].high.highest())
      nodes[end + n / lanes].put(n % lanes, low, high, keys[min((n + 1) * span, keys.size) - 1])
    }

    (start, span) = (end, span * lanes)
  }

  Tree { nodes, level_starts }
}

inline fn Node.put(edit self, k: Size, low: Place, high: Place, last_key: Key) {
  @low.put(k, low)
  @high.put(k, high)
  @last_keys[k] = last_key
}

inline fn Block.lowest(self) -> Place { Place { x: least(@xs), y: least(@ys), z: least(@zs) } }

inline fn Block.highest(self) -> Place {
  Place { x: highest_in_world(@xs), y: highest_in_world(@ys), z: highest_in_world(@zs) }
}

inline fn highest_in_world(row: Row) -> F32 {
  var used = row
  for k in 0..lanes {
    used[k] = if row[k] < nowhere { row[k] } else { 0.0 }
  }

  greatest(used)
}

inline fn Tree.top_level(self) -> Int { @level_starts.size - 1 }

inline fn Tree.node(self, level: Size, number: Size) -> read Node {
  @nodes[@level_starts[level] + number]
}

// Returns the first block whose last key is at least this one. If there's none, that's the number
// of blocks or more.
inline fn Tree.block_of(self, key: Key) -> Size {
  var number = 0
  for level in reverse 0..@level_starts.size {
    last_keys = @node(level, number).last_keys
    number = number * lanes + masks.bitmask_x16(k => last_keys[k] < key).count_ones()
  }

  number
}

// Returns the rough squared distance from a place to each child's bounds.
inline fn Node.distances(self, from: Place) -> Row {
  var row = [F32(0); lanes]
  for k in 0..lanes {
    row[k] = squared(
      gap(from.x, @low.xs[k], @high.xs[k]),
      gap(from.y, @low.ys[k], @high.ys[k]),
      gap(from.z, @low.zs[k], @high.zs[k]),
    )
  }

  row
}

inline fn gap(from: F32, low: F32, high: F32) -> F32 { lesser(greater(from, low), high) - from }

// Sets bit k if all of child k's points are in this one cell.
inline fn Node.children_at(self, cell: Place) -> u64 {
  masks.bitmask_x16(k => {
    (@low.xs[k] == cell.x)
      & (@low.ys[k] == cell.y)
      & (@low.zs[k] == cell.z)
      & (@high.xs[k] == cell.x)
      & (@high.ys[k] == cell.y)
      & (@high.zs[k] == cell.z)
  })
}

// A snapshot of a set of points, sorted along the curve.

part of morton

// A point's id is its position in the list that the index was made from. The points are sorted by
// key, and those in one cell by id.
pub type Index {
  pub readonly keys: List<Key>,
  pub readonly ids: List<Size>,
  blocks: List<Block>,
  last_keys: List<Key>,  // This has one key for each block, so it's small enough to stay in cache.
} where keys.size == ids.size, blocks.size == last_keys.size

const block_size = 32

// The coordinates of consecutive points, laid out so that vector instructions measure them at once.
type Block { xs: [i32; block_size], ys: [i32; block_size], zs: [i32; block_size] }

// The last block is filled up with points that are too far outside the world for any search.
const nowhere: i32 = 1 << 28

// When the points have moved, make a new index.
pub fn Index.new(points: [Point]) -> Index {
  claim result.keys.size == points.size
  tested claim result.keys.is_sorted()
  tested claim every at, id in result.ids { result.keys[at] == encode(points[id]) }

  var entries = List.filled_by(points.size, id => (encode(points[id]), id))
  entries.sort_by_int(((key, _)) => Int(key))
  keys = entries.map(((key, _)) => key)
  ids: List<Size> = entries.map(((_, id)) => id)

  block_count = points.size.ceil_div(block_size)
  padding = [nowhere; block_size]
  var blocks = List.filled(block_count, Block { xs: padding, ys: padding, zs: padding })
  for at, id in ids {
    edit block = blocks[at / block_size]
    block.xs[at % block_size] = i32(points[id].x)
    block.ys[at % block_size] = i32(points[id].y)
    block.zs[at % block_size] = i32(points[id].z)
  }

  last_keys = List.filled_by(block_count, b => keys[min((b + 1) * block_size, keys.size) - 1])
  Index { keys, ids, blocks, last_keys }
}

// The ids of the points that are in a box, in the index's order. Loop over it with `for`.
pub type Ids { positions: Positions, ids: [Size] }

pub fn Index.in_box(self, box: Box) -> Ids {
  claim never allocates

  Ids { positions: positions_in_box(@keys, box), ids: @ids }
}

pub Ids is Iterator {
  fn next(edit self) -> Size? {
    claim never allocates

    @ids[try @positions.next()]
  }
}

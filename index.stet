// A snapshot of a set of points, sorted along the curve.

part of morton

// A point's id is its position in the list that the index was made from. The points are sorted by
// key, and those in one cell by id.
pub type Index {
  pub readonly keys: List<Key>,
  pub readonly ids: List<Size>,
  blocks: List<Block>,
  tree: Tree,
} where keys.size == ids.size

// When the points have moved, make a new index.
pub fn Index.new(points: [Point]) -> Index {
  claim result.keys.size == points.size
  tested claim result.keys.is_sorted()
  tested claim every at, id in result.ids { result.keys[at] == encode(points[id]) }

  var entries = List.filled_by(points.size, id => (encode(points[id]), id))
  entries.sort_by_int(((key, _)) => Int(key))
  keys = entries.map(((key, _)) => key)
  ids: List<Size> = entries.map(((_, id)) => id)

  var blocks = List.filled(points.size.ceil_div(lanes), empty_block)
  for at, id in ids { blocks[at / lanes].put(at % lanes, Place.of(points[id])) }
  tree = Tree.over(blocks, keys)
  Index { keys, ids, blocks, tree }
}

// The ids of the points that are in a box, in the index's order. Loop over it with `for`.
pub type Ids { positions: Positions, ids: [Size] }

pub fn Index.in_box(self, box: Box) -> Ids {
  claim never allocates

  Ids { positions: positions_in_box(@keys, box), ids: @ids }
}

pub Ids is Iterator {
  fn next(edit self) -> Size? {
    claim never allocates

    @ids[try @positions.next()]
  }
}

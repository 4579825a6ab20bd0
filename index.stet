// A snapshot of a set of points, sorted along the curve.

part of morton

import parallel

// A point's id is its position in the list that the index was made from. The points are sorted by
// key, and those in one cell by id.
pub type Index {
  pub readonly keys: List<Key>,
  pub readonly ids: List<Size>,
  places: Places,
  tree: Tree,
} where keys.size == ids.size

// When the points have moved, make a new index.
pub fn Index.new(points: [Point]) -> Index {
  claim result.keys.size == points.size
  tested claim result.keys.is_sorted()
  tested claim every at, id in result.ids { result.keys[at] == encode(points[id]) }

  (keys, ids) = sort_points(points)
  (places, shape) = parallel.both_complete(() => Places.of(keys), () => Tree.shaped_for(keys))
  var tree = shape
  tree.fit_to(places)
  Index { keys, ids, places, tree }
}

// Starts to fetch a run's ids, which take two cache lines, while its points are being tested.
inline fn Index.prefetch_ids(self, start: Size) {
  @ids.prefetch(start)
  @ids.prefetch(start + 8)
}

// A snapshot of a set of points, sorted along the curve.

part of morton

import parallel

// A point's id is its position in the list that the index was made from. The points are sorted by
// key, and those in one cell by id.
pub type Index {
  pub readonly keys: List<Key>,
  pub readonly ids: List<Size>,
  places: Places,
  tree: Tree,
} where keys.size == ids.size
  claim is_in_curve_order(@keys, @ids)
  claim are_ids(@ids)
  claim @places.are_for(@keys)
  claim @tree.keys == @keys and @tree.is_fitted()

// Whether the keys rise, and so do the ids that share a key.
pub spec fn is_in_curve_order(keys: [Key], ids: [Size]) -> Bool {
  keys.size == ids.size and every j in 0..keys.size {
    every i in 0..j {
      keys[i] < keys[j] or (keys[i] == keys[j] and ids[i] < ids[j])
    }
  }
}

// Whether each number below the list's size is in it once, and no other is.
pub spec fn are_ids(ids: [Size]) -> Bool {
  (every at in 0..ids.size {
    ids[at] < ids.size and every earlier in 0..at { ids[earlier] != ids[at] }
  }) and every id in 0..ids.size { ids.has(id) }
}

// Whether the index has these points, each under its own id.
pub spec fn Index.is_of(self, points: [Point]) -> Bool {
  @ids.size == points.size
    and every at, id in @ids { id < points.size and @keys[at] == encode(points[id]) }
}

// With fewer points than this, waking the other cores takes longer than they save.
const least_worth_sharing = 4096

// When the points have moved, make a new index. A large one is made on all cores.
pub fn Index.new(points: [Point]) -> Index {
  claim result.is_of(points) and result.keys.is_sorted()
  claim never panics except ["deep recursion"]
  claim terminates

  (keys, ids) = sort_points(points)
  proof every_point_once(points, keys, ids)
  var (places, tree) = if keys.size < least_worth_sharing {
    (Places.of(keys), Tree.shaped_for(keys))
  } else {
    parallel.both_complete(() => Places.of(keys), () => Tree.shaped_for(keys))
  }

  tree.fit_to(places)
  Index { keys, ids, places, tree }
}

// Returns the run where a cell is on the curve, or would be. Past the last key, that's the last
// run.
inline fn Index.home_of(self, cell: Point) -> Run {
  proved require @keys.size > 0

  claim @is_home(result, cell)
  claim never panics

  @tree.run_with(min(encode(cell), @keys[@keys.size - 1]))
}

// Starts to fetch a run's ids, which take two cache lines, while its points are being tested.
inline fn Index.prefetch_ids(self, start: Size) {
  @ids.prefetch(start)
  @ids.prefetch(start + 8)
}

// Makes an empty list whose room is a power of two. A list whose size changes a little from frame
// to frame then fits the memory that the last one gave back, where it would otherwise take more.
fn with_room<T: Owned>(count: Size) -> List<T> {
  claim result.is_empty()

  var list = List<T>()
  if count > 0 { list.reserve_exact(1 << u64(count - 1).bit_width()) }
  list
}

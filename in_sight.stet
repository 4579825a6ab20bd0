// Finds the nearest points among those that are in range and pass a test of the caller's.

part of morton

// Says whether the point with this id counts.
pub type Test = pure fn(Size) -> Bool

// Says whether the point with the first id can see the one with the second.
pub type PairTest = pure fn(Size, Size) -> Bool

pub inline fn everyone(_id: Size) -> Bool { true }
pub inline fn every_pair(_watcher: Size, _other: Size) -> Bool { true }

// Like `nearest`, but only finds points that are within `range` cells and that `counts` accepts. It
// returns how many it found, and leaves the rest of the buffer alone. `counts` may be asked in any
// order, but only about a point's id, and never about `except`. It has to be asked about every
// point in range that's nearer than the last one found, and about all in range if too few qualify.
// So to search among one kind of point, which may be rare or far off, make an index of just those.
pub simd fn Index.nearest_in_sight(
  self,
  centre: Point,
  edit found: [Neighbour],
  except: Size? = none,
  range: Size? = none,
  counts: Test = everyone,
) -> Size {
  // A user's program needs this to slice its buffer, and can only use it if it's quick to prove. So
  // it follows from the slice in `Search.finish`, and needs no claim about the search.
  claim result <= found.size

  claim are_nearest_first(found[..result])
  claim every neighbour in found[..result] {
    @has_neighbour(centre, neighbour) and is_in_sight(neighbour, except, range, counts)
  }

  // A point that's in sight is only passed over if the buffer is full of nearer ones.
  claim every at in 0..@ids.size {
    other = @seen(centre, at)
    if is_in_sight(other, except, range, counts) and not found[..result].has(other) {
      result == found.size and every neighbour in found { is_nearer(neighbour, other) }
    }
  }

  claim found[result..] == (old found)[result..]

  if found.is_empty() or @ids.is_empty() { return 0 }

  var search = Search.new(centre, skipped: except else @ids.size)
  @widen(@radius_to_find(found.size, centre), limit_of(range), counts, edit search, edit found)

  spec best = found
  count = search.finish(edit found)
  proof nothing_nearer_is_left(self, search, best, found[..count], limit_of(range))
  count
}

// Like `map_nearest`, but a point's neighbours are what `nearest_in_sight` gives for it, with its
// own id as `except` and `other => sees(id, other)` as the test. So some may get fewer than others.
// With `include_self`, a point is in its own list whatever the range, and `sees` isn't asked.
pub fn Index.map_nearest_in_sight<T: Owned>(
  self,
  wanted: Size,
  f: pure fn(Size, [Neighbour]) -> T,
  range: Size? = none,
  sees: PairTest = every_pair,
  include_self: Bool = false,
) -> List<T> {
  claim result.size == @ids.size

  @map_by_id<T>((index, from, edit slots) => {
    index.map_stretch_in_sight(from, wanted, f, range, sees, include_self, edit slots)
  })
}

fn Index.map_stretch_in_sight<T: Owned>(
  self,
  from: Size,
  wanted: Size,
  f: pure fn(Size, [Neighbour]) -> T,
  range: Size?,
  sees: PairTest,
  include_self: Bool,
  edit slots: [T?],
) {
  require from + slots.size <= @ids.size

  claim every slot in slots { slot is not none }

  var found = List.filled(min(wanted, most_kept_in_order), Neighbour {}), room = List<Neighbour>()
  for at in 0..slots.size {
    invariant every done in 0..at { slots[done] is not none }

    (centre, id) = (decode(@keys[from + at]), @ids[from + at])
    count = @fill_in_sight(centre, id, wanted, range, other => sees(id, other), edit found)
    slots[at] = some(result_for(id, found[..count], f, include_self, edit room))
  }
}

// Searches with a buffer that only grows to `wanted` as it's filled. Otherwise, asking for all
// that are in a short range would cost each stretch a buffer as large as the flock.
inline fn Index.fill_in_sight(
  self,
  centre: Point,
  except: Size,
  wanted: Size,
  range: Size?,
  counts: Test,
  edit found: List<Neighbour>,
) -> Size {
  claim result <= found.size

  most = min(wanted, @ids.size)
  loop {
    decreases most - found.size

    count = @nearest_in_sight(centre, edit found, except, range, counts)
    if count < found.size { return count }
    if found.size >= most { return found.size }
    found.grow_to(min(2 * found.size + 1, most), Neighbour {})
  }
}

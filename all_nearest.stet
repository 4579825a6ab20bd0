// Finds the neighbours of every point of an index, on all cores.

part of morton

import masks
import parallel

// A core takes this many consecutive points at a time.
const stretch_size = 512

// Results with consecutive ids are far apart, so each is asked for this long before it's needed.
const fetch_ahead = 32

// Returns `f(id, neighbours)` for every point, in the order of their ids. A point's neighbours are
// what `nearest` gives for it, with a buffer of `wanted` and its own id as `except`. For up to
// eight, this is two to five times as quick as asking for each. It allocates, but not for each
// point, and never copies a result.
//
// With `include_self`, each list also has its own point at distance 0, on top of the `wanted`. It
// comes after any others in its cell that have lower ids.
pub fn Index.map_nearest<T: Owned>(
  self,
  wanted: Size,
  f: pure fn(Size, [Neighbour]) -> T,
  include_self: Bool = false,
) -> List<T> {
  claim result.size == @ids.size
  tested claim every at, id in @ids {
    identical(result[id], f(id, @flockmates_at(at, wanted, include_self)))
  }

  @map_by_id<T>(
    (index, from, edit slots) => index.map_stretch(from, wanted, f, include_self, edit slots)
  )
}

// Fills each slot with the result for one of an index's points, from a position on.
type Fill<T: Owned> = pure fn(Index, Size, edit [T?])

// Returns the results in the order of their ids.
fn Index.map_by_id<T: Owned>(self, fill: Fill<T>) -> List<T> {
  claim result.size == @ids.size

  var (slots, positions) = if @ids.size < least_worth_sharing {
    (@map_along_curve<T>(fill), positions_of(@ids))
  } else {
    parallel.both_complete(() => @map_along_curve<T>(fill), () => positions_of(@ids))
  }

  take_each(edit slots, positions)
}

// What `map_nearest` has to give the point at this position.
spec fn Index.flockmates_at(self, at: Size, wanted: Size, include_self: Bool) -> List<Neighbour> {
  require at < @ids.size

  var found = List.filled(min(wanted, @ids.size - 1), Neighbour {})
  _ = @nearest(decode(@keys[at]), edit found, except: @ids[at])
  if not include_self { return found }
  all = found + [Neighbour { id: @ids[at], distance_squared: 0 }]
  all.sorted_by(each => (each.distance_squared, each.id))
}

// Returns the results in the index's order, each in a slot that it can be moved out of.
fn Index.map_along_curve<T: Owned>(self, fill: Fill<T>) -> List<T?> {
  claim result.size == @ids.size and every slot in result { slot is not none }

  var slots: List<T?> = parallel.filled_by(@ids.size, _ => none)
  slots.parallel_chunks(stretch_size, (from, edit stretch) => {
    invariant every at in 0..min(from, slots.size) { slots[at] is not none }

    fill(self, from, edit stretch)
  })

  slots
}

// Fills the slots with the results for the points from `from` on.
fn Index.map_stretch<T: Owned>(
  self,
  from: Size,
  most_wanted: Size,
  f: pure fn(Size, [Neighbour]) -> T,
  include_self: Bool,
  edit slots: [T?],
) {
  require from + slots.size <= @ids.size, from < @ids.size

  claim every slot in slots { slot is not none }

  wanted = min(most_wanted, @ids.size - 1)
  var found = List.filled(squad_size * wanted, Neighbour {})
  var scratch = Scratch {}, room = List<Neighbour>()
  for start in 0..slots.size by squad_size {
    invariant every done in 0..min(start, slots.size) { slots[done] is not none }

    @find_for_squad(from + start, wanted, edit found, edit scratch)
    for at in start..min(start + squad_size, slots.size) {
      invariant every done in 0..at { slots[done] is not none }

      mates = found.chunk(at - start, wanted)
      slots[at] = some(result_for(@ids[from + at], mates, f, include_self, edit room))
    }
  }
}

// Gives each of up to eight points from `start` on its share of `found`.
fn Index.find_for_squad(
  self,
  start: Size,
  wanted: Size,
  edit found: [Neighbour],
  edit scratch: Scratch,
) {
  proved require start < @ids.size, wanted < @ids.size, found.size == squad_size * wanted

  tested claim every k in 0..min(@ids.size - start, squad_size) {
    @are_nearest(found.chunk(k, wanted), decode(@keys[start + k]), @ids[start + k])
  }

  claim never allocates
  claim never panics except ["deep recursion"]
  claim terminates

  var missed = bits_below(min(@ids.size - start, squad_size))
  if 1 <= wanted <= most_scores and flank <= start <= @ids.size - squad_size - flank {
    missed = @search_squad(start, wanted, edit found, edit scratch)
  }

  while missed != 0 {
    invariant every k in 0..64 {
      not has_bit(missed, k) or (k < squad_size and start + k < @ids.size)
    }

    decreases missed

    k = masks.first_set_bit(missed)
    missed = masks.clear_first_set_bit(missed)
    _ = @nearest(decode(@keys[start + k]), edit found.chunk(k, wanted), except: @ids[start + k])
  }
}

// Returns where each id is in the list.
fn positions_of(ids: [Size]) -> List<Size> {
  proved require are_ids(ids)

  claim result.size == ids.size and every id, at in result { at < ids.size and ids[at] == id }
  claim never panics

  var positions = List<Size>.filled(ids.size, 0)
  for at, id in ids { positions[id] = at }

  positions
}

// Moves the results out of the slots at these positions, in turn.
fn take_each<T: Owned>(edit slots: [T?], positions: [Size]) -> List<T> {
  proved require every j, at in positions {
    at < slots.size and slots[at] is not none and every i in 0..j { positions[i] != at }
  }

  claim result.size == positions.size
  claim never panics

  var results = List<T>()
  results.reserve_exact(positions.size)
  for id, at in positions {
    invariant results.size == id
    invariant every later in id..positions.size { slots[positions[later]] is not none }

    if positions.get(id + fetch_ahead) is some(ahead) { slots.prefetch(ahead) }

    // A user's release proves the guards of generic code again without our claims, so it can't
    // prove a plain index here.
    edit slot = slots.get(at) else panic("every position has a slot")
    results.push(slot.take() else panic("a result is only taken once"))
  }

  results
}

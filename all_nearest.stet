// Finds the neighbours of every point of an index, on all cores.

part of morton

import masks
import parallel

// A core takes this many consecutive points at a time.
const stretch_size = 512

// Results come in the curve's order, and are moved to the order of their ids after this many
// points. That keeps the ones in between few enough to stay in cache.
const usual_round_size = 128 * stretch_size

// Returns `f(id, neighbours)` for every point, in the order of their ids. A point's neighbours are
// what `nearest` gives for it, with a buffer of `wanted` and its own id as `except`. For up to
// eight, this is two to six times as quick as asking for each. It allocates, but not for each
// point, and never copies a result.
pub fn Index.map_nearest<T: Owned>(
  self,
  wanted: Size,
  f: pure fn(Size, [Neighbour]) -> T,
) -> List<T> {
  claim result.size == @ids.size
  tested claim every at, id in @ids { identical(result[id], f(id, @flockmates_at(at, wanted))) }

  @map_in_rounds(usual_round_size, wanted, f)
}

// What `map_nearest` has to give the point at this position.
spec fn Index.flockmates_at(self, at: Size, wanted: Size) -> List<Neighbour> {
  require at < @ids.size

  var found = List.filled(min(wanted, @ids.size - 1), Neighbour {})
  _ = @nearest(decode(@keys[at]), edit found, except: @ids[at])
  found
}

fn Index.map_in_rounds<T: Owned>(
  self,
  round_size: Size,
  wanted: Size,
  f: pure fn(Size, [Neighbour]) -> T,
) -> List<T> {
  require round_size > 0

  claim result.size == @ids.size

  size = @ids.size
  var slots: List<T?> = parallel.filled_by(size, _ => none)
  var start = 0, stretches = @map_round(0, min(round_size, size), wanted, f)

  // One core puts a round's results in their slots while the others get on with the next round.
  while start + round_size < size {
    invariant 0 <= start <= size and are_stretches(stretches, min(round_size, size - start))
    invariant slots.size == size and are_filled(slots, @ids[..start])
    decreases size - start

    next = start + round_size
    (stretches, _) = parallel.both_complete(
      () => @map_round(next, min(next + round_size, size), wanted, f),
      () => place_results(stretches.take(), @ids[start..next], edit slots),
    )
    start = next
  }

  place_results(stretches, @ids[start..], edit slots)
  unwrapped(slots)
}

// Returns the results for the positions in `start..end`, as a list for each stretch.
fn Index.map_round<T: Owned>(
  self,
  start: Size,
  end: Size,
  wanted: Size,
  f: pure fn(Size, [Neighbour]) -> T,
) -> List<List<T>> {
  require start <= end <= @ids.size

  claim are_stretches(result, end - start)

  parallel.filled_by((end - start).ceil_div(stretch_size), n => {
    from = start + n * stretch_size
    @map_stretch(from, min(from + stretch_size, end), min(wanted, @ids.size - 1), f)
  })
}

fn Index.map_stretch<T: Owned>(
  self,
  from: Size,
  to: Size,
  wanted: Size,
  f: pure fn(Size, [Neighbour]) -> T,
) -> List<T> {
  require from < to <= @ids.size, wanted < @ids.size

  claim result.size == to - from

  var results = List<T>()
  var found = List.filled(squad_size * wanted, Neighbour {})
  var scratch = Scratch {}
  results.reserve_exact(to - from)
  for start in from..to by squad_size {
    // Each point so far has one result. Keep this too, for a user's `stet add`.
    invariant results.size == start - from

    @find_for_squad(start, wanted, edit found, edit scratch)
    for k, id in @ids[start..min(start + squad_size, to)] {
      results.push(f(id, found.chunk(k, wanted)))
    }
  }

  results
}

// Gives each of up to eight points from `start` on its share of `found`.
fn Index.find_for_squad(
  self,
  start: Size,
  wanted: Size,
  edit found: [Neighbour],
  edit scratch: Scratch,
) {
  proved require start < @ids.size, wanted < @ids.size, found.size == squad_size * wanted

  tested claim every k in 0..min(@ids.size - start, squad_size) {
    @are_nearest(found.chunk(k, wanted), decode(@keys[start + k]), @ids[start + k])
  }

  claim never allocates
  claim never panics except ["deep recursion"]
  claim terminates

  var missed = bits_below(min(@ids.size - start, squad_size))
  if 1 <= wanted <= most_scores and flank <= start <= @ids.size - squad_size - flank {
    missed = @search_squad(start, wanted, edit found, edit scratch)
  }

  while missed != 0 {
    invariant every k in 0..64 {
      not has_bit(missed, k) or (k < squad_size and start + k < @ids.size)
    }

    decreases missed

    k = masks.first_set_bit(missed)
    missed = masks.clear_first_set_bit(missed)
    _ = @nearest(decode(@keys[start + k]), edit found.chunk(k, wanted), except: @ids[start + k])
  }
}

// Moves each result to the slot for its id.
fn place_results<T: Owned>(take stretches: List<List<T>>, ids: [Size], edit slots: [T?]) {
  proved require are_stretches(stretches, ids.size), every id in ids { id < slots.size }

  claim are_filled(slots, ids)
  claim every id in 0..slots.size { (old slots)[id] is none or slots[id] is not none }
  claim never panics

  // A user's release proves the guards of generic code again without our claims, so it can't prove
  // a plain index here.
  for n, results in take stretches {
    from = n * stretch_size
    stretch_ids = ids.slice(from, from + results.size) else panic("every result has an id")

    // These slots are far apart, so they're all asked for before any is waited for.
    for id in stretch_ids { slots.prefetch(id) }
    for at, next in take results {
      edit slot = slots.get(stretch_ids[at]) else panic("every id has a slot")
      slot = some(next)
    }
  }
}

// Takes the result out of each slot.
fn unwrapped<T: Owned>(take slots: List<T?>) -> List<T> {
  proved require every slot in slots { slot is not none }

  claim result.size == slots.size
  claim never panics

  var results = List<T>()
  results.reserve_exact(slots.size)
  for slot in take slots { results.push(slot else panic("every id has a result")) }
  results
}

// Whether these lists have this many results in all, and each is a full stretch but the last.
spec fn are_stretches<T: Exact>(stretches: [List<T>], count: Int) -> Bool {
  stretches.size == count.ceil_div(stretch_size) and every n, results in stretches {
    results.size == min(stretch_size, count - n * stretch_size)
  }
}

spec fn are_filled<T: Exact>(slots: [T?], ids: [Size]) -> Bool {
  every id in ids { id < slots.size and slots[id] is not none }
}

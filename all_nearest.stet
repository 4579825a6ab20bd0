// Finds the neighbours of every point of an index, on all cores.

part of morton

import masks
import parallel

// A core takes this many consecutive points at a time.
const stretch_size = 512

// Results come in the curve's order, and are moved to the order of their ids after this many
// points. That keeps the ones in between few enough to stay in cache.
const usual_round_size = 128 * stretch_size

// A core can only write to its own part of a list, so each of this many looks for the ids in its
// part.
const result_parts = 8

// Returns `f(id, neighbours)` for every point, in the order of their ids. A point's neighbours are
// what `nearest` gives for it, with a buffer of `wanted` and its own id as `except`. For up to
// eight, this is two to six times as quick as asking for each. It allocates, but not for each
// point.
pub fn Index.map_nearest<T: Owned>(
  self,
  wanted: Size,
  f: pure fn(Size, [Neighbour]) -> T,
) -> List<T> {
  claim result.size == @ids.size
  tested claim every at, id in @ids { identical(result[id], f(id, @flockmates_at(at, wanted))) }

  @map_in_rounds(usual_round_size, wanted, f)
}

// What `map_nearest` has to give the point at this position.
spec fn Index.flockmates_at(self, at: Size, wanted: Size) -> List<Neighbour> {
  require at < @ids.size

  var found = List.filled(min(wanted, @ids.size - 1), Neighbour {})
  _ = @nearest(decode(@keys[at]), edit found, except: @ids[at])
  found
}

fn Index.map_in_rounds<T: Owned>(
  self,
  round_size: Size,
  wanted: Size,
  f: pure fn(Size, [Neighbour]) -> T,
) -> List<T> {
  require round_size > 0

  claim result.size == @ids.size

  size = @ids.size
  var results = List<T>()
  for start in 0..size by round_size {
    invariant start == 0 or results.size == size

    end = min(start + round_size, size)
    stretches = parallel.filled_by((end - start).ceil_div(stretch_size), n => {
      from = start + n * stretch_size
      @map_stretch(from, min(from + stretch_size, end), min(wanted, size - 1), f)
    })

    // Without this step, a user's `stet add` can't prove the index below. Keep it when pruning.
    prove stretches[0].size > 0

    // Any result will do to hold the others' places.
    if start == 0 { results = parallel.filled_by(size, _ => stretches[0][0]) }
    part_size = max(size.ceil_div(result_parts), stretch_size)
    results.parallel_chunks(part_size, (first_id, edit part) => {
      place_results(stretches, @ids[start..end], first_id, edit part)
    })
  }

  results
}

fn Index.map_stretch<T: Owned>(
  self,
  from: Size,
  to: Size,
  wanted: Size,
  f: pure fn(Size, [Neighbour]) -> T,
) -> List<T> {
  require from < to <= @ids.size, wanted < @ids.size

  claim result.size == to - from

  var results = List<T>()
  var found = List.filled(squad_size * wanted, Neighbour {})
  var scratch = Scratch {}
  results.reserve_exact(to - from)
  for start in from..to by squad_size {
    // Each point so far has one result. Keep this too, for a user's `stet add`.
    invariant results.size == start - from

    @find_for_squad(start, wanted, edit found, edit scratch)
    for k, id in @ids[start..min(start + squad_size, to)] {
      results.push(f(id, found.chunk(k, wanted)))
    }
  }

  results
}

// Gives each of up to eight points from `start` on its share of `found`.
fn Index.find_for_squad(
  self,
  start: Size,
  wanted: Size,
  edit found: [Neighbour],
  edit scratch: Scratch,
) {
  proved require start < @ids.size, wanted < @ids.size, found.size == squad_size * wanted

  tested claim every k in 0..min(@ids.size - start, squad_size) {
    @are_nearest(found.chunk(k, wanted), decode(@keys[start + k]), @ids[start + k])
  }

  claim never allocates
  claim never panics except ["deep recursion"]
  claim terminates

  var missed = bits_below(min(@ids.size - start, squad_size))
  if 1 <= wanted <= most_scores and flank <= start <= @ids.size - squad_size - flank {
    missed = @search_squad(start, wanted, edit found, edit scratch)
  }

  while missed != 0 {
    invariant every k in 0..64 {
      not has_bit(missed, k) or (k < squad_size and start + k < @ids.size)
    }

    decreases missed

    k = masks.first_set_bit(missed)
    missed = masks.clear_first_set_bit(missed)
    _ = @nearest(decode(@keys[start + k]), edit found.chunk(k, wanted), except: @ids[start + k])
  }
}

// Copies the results whose ids belong to the part that starts at `first_id`.
simd fn place_results<T: Owned>(
  stretches: [List<T>],
  ids: [Size],
  first_id: Size,
  edit part: [T],
) {
  proved require stretches.size == ids.size.ceil_div(stretch_size)
  proved require every n, results in stretches {
    results.size == min(stretch_size, ids.size - n * stretch_size)
  }

  claim never panics

  var ours = Numbers<stretch_size> {}
  for n, results in stretches {
    stretch_ids = ids.chunk_up_to(n, stretch_size)
    list_ours(stretch_ids, first_id, first_id + part.size, edit ours)

    // These places are far apart, so they're all asked for before any is waited for.
    for at in ours.items[..ours.count] { part.prefetch(stretch_ids[at] - first_id) }
    for at in ours.items[..ours.count] { part[stretch_ids[at] - first_id] = results[at] }
  }
}

// Lists where these ids are in `first_id..end_id`.
inline fn list_ours(ids: [Size], first_id: Size, end_id: Int, edit ours: Numbers<stretch_size>) {
  proved require ids.size <= stretch_size

  claim are_ours(ours.items[..ours.count], ids, first_id, end_id)
  claim never panics

  whole_rows = ids.size / lanes
  ours.count = 0
  for n in 0..whole_rows {
    invariant ours.count <= n * lanes and are_ours(ours.list(), ids, first_id, end_id)

    row = ids.chunk(n, lanes)
    ours.add_bits(n * lanes, masks.bitmask_x16(k => (first_id <= row[k]) & (row[k] < end_id)))
  }

  for at in whole_rows * lanes..ids.size {
    invariant ours.count <= at and are_ours(ours.list(), ids, first_id, end_id)

    ours.add_bits(at, u64(first_id <= ids[at] < end_id))
  }
}

spec fn are_ours(places: [Int], ids: [Size], first_id: Int, end_id: Int) -> Bool {
  every at in places { 0 <= at < ids.size and first_id <= ids[at] < end_id }
}

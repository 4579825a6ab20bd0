// Sorts points along the curve, on all cores.
//
// A sample of the keys divides the curve into buckets that hold about equally many, however the
// points are bunched. Each batch of points is dealt out among the buckets, and then each bucket is
// collected from the batches and sorted. Both steps keep equal keys in the order of their ids.

part of morton

import parallel
import sorted/numbers as vector_sort

// There are enough batches to keep the cores busy, and then they grow, up to what a u16 can count.
const least_batch_size = 4096
const most_batch_size = 32_768
const usual_bucket_size = 2048
const most_buckets = lanes * lanes
const samples_per_bucket = 8

// Returns the points' keys in order, and the id that goes with each.
fn sort_points(points: [Point], bucket_size: Size = usual_bucket_size) -> (List<Key>, List<Size>) {
  require bucket_size > 0

  claim result.0.size == points.size and is_in_curve_order(result.0, result.1)
  claim every at, id in result.1 { is_point(points, result.0[at], id) }
  claim never panics except ["deep recursion"]
  claim terminates

  size = points.size
  if size / bucket_size < 2 {
    var keys = List<Key>.filled(size, 0), ids = List<Size>.filled(size, 0)
    sort_into(keys_of(points), List<Size>.filled_by(size, id => id), edit keys, edit ids)
    return (keys, ids)
  }

  // Clearing one of the lists takes about as long as dealing does, so the three share the cores.
  buckets = Buckets.for_points(points, min(size / bucket_size, most_buckets))
  batch_points = (size / 32).round_down(least_batch_size).clamp(least_batch_size, most_batch_size)
  (lists, batches) = parallel.both_complete(
    () => parallel.both_complete(() => List<Key>.filled(size, 0), () => List<Size>.filled(size, 0)),
    () => parallel.filled_by(size.ceil_div(batch_points), n => {
      Batch.dealt(points.chunk_up_to(n, batch_points), n * batch_points, buckets)
    }),
  )

  source: ProofOnly<Source> = proof_only(Source { points, buckets })
  proof batches_hold_every_point(batches, source, batch_points)
  starts = bucket_starts(batches, buckets.count, source)
  var (keys, ids) = take lists
  Share { batches, first: 0, starts: starts[..=buckets.count], source }.sort(edit keys, edit ids)
  (keys, ids)
}

// Returns the position at which each bucket starts, once it's been collected from the batches.
inline fn bucket_starts(
  batches: [Batch],
  count: BucketCount,
  source: ProofOnly<Source>,
) -> [Size; most_buckets + 1] {
  proved require source.is_dealt_into(batches), count == source.buckets.count
  proved require points_before(batches, count) <= 1 << 56

  claim every b in 0..=count { result[b] == points_before(batches, b) }

  var starts = [Size(0); most_buckets + 1]
  for n, batch in batches {
    invariant every b in 0..=count { starts[b] == points_before(batches[..n], b) }

    for b in 0..count + 1 {
      proof {
        starts_rise(batches, source, b, count)
        later_batches_only_add(batches, n, b)
      }

      starts[b] += batch.starts[b]
    }
  }

  starts
}

simd fn keys_of(points: [Point]) -> List<Key> {
  claim result.size == points.size and every id, point in points { result[id] == encode(point) }

  points.map(point => encode(point))
}

type BucketCount = Int where 1 <= it <= most_buckets

// Bucket b has the keys that are above `last_keys[b - 1]`, up to `last_keys[b]`. Every sixteenth of
// those is in `coarse` too, so that two comparisons of sixteen find a key's bucket.
type Buckets {
  count: BucketCount,
  last_keys: [u64; most_buckets] = [1 << 63; most_buckets],
  coarse: [u64; lanes] = [1 << 63; lanes],
}
  // No key is past the last bucket.
  claim every b in @count - 1..most_buckets { @last_keys[b] == 1 << 63 }
  claim every k in (@count - 1) / lanes..lanes { @coarse[k] == 1 << 63 }

fn Buckets.for_points(points: [Point], count: BucketCount) -> Buckets {
  require not points.is_empty()

  claim result.count == count

  // Steps of the golden ratio don't fall in with any pattern that the ids have.
  var sample = List.filled_by(count * samples_per_bucket, i => {
    u64(encode(points[Int((u64(i) *% 0x9e37_79b9_7f4a_7c15).mul_high(u64(points.size)))]))
  })

  vector_sort.sort_u64s(edit sample)
  var buckets = Buckets { count }
  for b in 0..count - 1 { buckets.last_keys[b] = sample[(b + 1) * samples_per_bucket] }
  for k in 0..lanes { buckets.coarse[k] = buckets.last_keys[k * lanes + lanes - 1] }
  buckets
}

inline fn Buckets.of(self, key: Key) -> Size {
  claim result < @count

  first = lanes * count_below(@coarse, key)
  first + count_below(@last_keys[first..first + lanes], key)
}

// Consecutive points, grouped by bucket. A point's offset is its id less the first.
type Batch { first_id: Size, keys: List<Key>, offsets: List<u16>, starts: [u16; most_buckets + 1] }

simd fn Batch.dealt(points: [Point], first_id: Size, buckets: Buckets) -> Batch {
  require points.size <= most_batch_size

  claim result.first_id == first_id and result.is_deal_of(points, buckets)
  claim never panics

  encoded = keys_of(points)
  homes = encoded.map(key => u8(buckets.of(key)))
  starts = starts_for(homes, buckets.count)
  var next = copy starts
  var keys = List<Key>.filled(points.size, 0), offsets = List<u16>.filled(points.size, 0)
  for offset, home in homes {
    invariant keys.size == points.size and offsets.size == points.size
    invariant every b in 0..buckets.count { next[b] == starts[b] + count_at(homes[..offset], b) }
    invariant every b in 0..buckets.count { starts[b] <= next[b] <= starts[b + 1] }
    invariant every b in 0..buckets.count {
      every i in Int(starts[b])..Int(next[b]) {
        offsets[i] < offset and homes[offsets[i]] == b and keys[i] == encoded[offsets[i]]
      }
    }

    invariant every b in 0..buckets.count {
      every j in Int(starts[b])..Int(next[b]) {
        every i in Int(starts[b])..j { offsets[i] < offsets[j] }
      }
    }

    proof {
      home_has_room(homes, offset)
      one_more_bucket(homes, home)
    }

    at = next[home]
    next[home] = at + 1
    (keys[at], offsets[at]) = (encoded[offset], u16(offset))
  }

  prove every b in 0..buckets.count { next[b] == starts[b + 1] } by { one_more_bucket(homes, b) }
  Batch { first_id, keys, offsets, starts }
}

// Returns where each bucket starts in a batch whose points belong in these buckets.
inline fn starts_for(homes: [u8], count: BucketCount) -> [u16; most_buckets + 1] {
  proved require homes.size <= most_batch_size, every home in homes { home < count }

  claim every b in 0..=count { result[b] == count_before(homes, b) }
  claim are_starts(result, count, homes.size)

  var starts = [u16(0); most_buckets + 1]
  for at, home in homes {
    invariant starts[0] == 0 and every b in 0..count { starts[b + 1] == count_at(homes[..at], b) }

    starts[Int(home) + 1] += 1
  }

  for b in 0..count {
    invariant every c in 0..=b { starts[c] == count_before(homes, c) }
    invariant every c in b..count { starts[c + 1] == count_at(homes, c) }

    starts[b + 1] += starts[b]
  }

  starts
}

// The buckets from `first` on that start at these positions, of which the last is their end.
type Share { batches: [Batch], first: Size, starts: [Size], source: ProofOnly<Source> }
  where 2 <= starts.size <= most_buckets + 1 - first
  claim @source.is_dealt_into(@batches) and @first + @starts.size - 1 <= @source.buckets.count
  claim every k, start in @starts { start == points_before(@batches, @first + k) }

// Sorts the share's buckets into their part of the lists.
fn Share.sort(self, edit keys: [Key], edit ids: [Size]) {
  require keys.size == @starts[@starts.size - 1] - @starts[0], ids.size == keys.size
  decreases @starts.size

  spec end = @first + @starts.size - 1

  claim is_in_curve_order(keys, ids) and @source.has_all(keys, ids, @first, end)
  claim never panics except ["deep recursion"]

  if @starts.size == 2 {
    sort_bucket(@batches, @first, edit keys, edit ids, @source)
    return
  }

  half = @starts.size / 2
  low = Share { ..self, starts: @starts[..=half] }
  high = Share { ..self, first: @first + half, starts: @starts[half..] }

  middle = @starts[half] - @starts[0]
  keys.edit_split(middle, (edit low_keys, edit high_keys) => {
    ids.edit_split(middle, (edit low_ids, edit high_ids) => {
      _ = parallel.both_complete(
        () => low.sort(edit low_keys, edit low_ids),
        () => high.sort(edit high_keys, edit high_ids),
      )
    })
  })

  proof halves_join(@source, keys, ids, middle, @first, high.first, end)
}

fn sort_bucket(
  batches: [Batch],
  bucket: Size,
  edit keys: [Key],
  edit ids: [Size],
  source: ProofOnly<Source>,
) {
  require bucket < most_buckets, keys.size == ids.size
  proved require source.is_dealt_into(batches), bucket < source.buckets.count
  proved require keys.size == points_before(batches, bucket + 1) - points_before(batches, bucket)

  claim is_in_curve_order(keys, ids) and source.has_all(keys, ids, bucket, bucket + 1)
  claim never panics

  var loose_keys = with_room<Key>(keys.size), loose_ids = with_room<Size>(keys.size)
  for n, batch in batches {
    invariant loose_keys.size
      == points_before(batches[..n], bucket + 1) - points_before(batches[..n], bucket)

    // The ids come in order, so a sort that keeps ties in place leaves each cell's in order too.
    invariant is_rising(loose_ids) and source.has_all(loose_keys, loose_ids, bucket, bucket + 1)

    batch.collect(bucket, edit loose_keys, edit loose_ids, source)
  }

  sort_into(loose_keys, loose_ids, edit keys, edit ids)
}

// Adds the batch's points that are in one bucket to the lists.
inline fn Batch.collect(
  self,
  bucket: Size,
  edit keys: List<Key>,
  edit ids: List<Size>,
  source: ProofOnly<Source>,
) {
  proved require source.has_batch(self), bucket < source.buckets.count
  proved require is_rising(ids), every id in ids { id < @first_id }
  proved require source.has_all(keys, ids, bucket, bucket + 1)

  claim keys.size == old keys.size + start_in(self, bucket + 1) - start_in(self, bucket)
  claim is_rising(ids) and every id in ids { id < @first_id + @keys.size }
  claim source.has_all(keys, ids, bucket, bucket + 1)

  (from, to) = (Int(@starts[bucket]), Int(@starts[bucket + 1]))
  keys.extend(@keys[from..to])
  for k, offset in @offsets[from..to] {
    invariant ids.size == old ids.size + k and ids[..old ids.size] == old ids
    invariant every i in old ids.size..ids.size {
      ids[i] == @first_id + @offsets[from + i - old ids.size]
    }

    ids.push(@first_id + offset)
  }
}

// Sorts the loose keys and their ids into the other two lists, and keeps equal keys in their order.
simd fn sort_into(loose_keys: [Key], loose_ids: [Size], edit keys: [Key], edit ids: [Size]) {
  require loose_ids.size == loose_keys.size, keys.size == loose_keys.size, ids.size == keys.size

  claim if is_rising(loose_ids) { is_in_curve_order(keys, ids) }
  claim every at in 0..keys.size {
    any from in 0..keys.size { keys[at] == loose_keys[from] and ids[at] == loose_ids[from] }
  }

  claim never panics
  claim terminates

  // A crowded cell can be most of the points, and is already in order.
  if loose_keys.is_sorted() {
    keys.copy_from(loose_keys)
    ids.copy_from(loose_ids)
    return
  }

  packing = Packing.for_keys(loose_keys)
  var order = with_room<u64>(keys.size)
  order.grow_to(keys.size, 0)
  for at, key in loose_keys {
    invariant every i in 0..at {
      packing.position_of(order[i]) == i and packing.is_packed(order[i], loose_keys)
    }

    order[at] = packing.pack(key, at)
  }

  spec unsorted = order
  prove unsorted.all_distinct(n => n)
  vector_sort.sort_u64s(edit order)
  proof {
    permutation_distinct(order, unsorted, n => n)
    sorted_numbers_rise(order)
  }

  prove every n in order { packing.is_packed(n, loose_keys) }
  if packing.dropped > 0 {
    packing.settle_ties(edit order, loose_keys)
  } else {
    prove every j in 0..order.size {
      every i in 0..j { packing.is_before(order[i], order[j], loose_keys) }
    } by {
      packed_order(packing, order[i], order[j], loose_keys)
    }
  }

  for at, n in order {
    invariant every i in 0..at {
      keys[i] == loose_keys[packing.position_of(order[i])]
        and ids[i] == loose_ids[packing.position_of(order[i])]
    }

    (keys[at], ids[at]) = (loose_keys[packing.position_of(n)], loose_ids[packing.position_of(n)])
  }
}

// Plain numbers sort fastest. So each has a key's distance from the first, and below that its
// position in the list. If both don't fit, the key's lowest bits are dropped.
type Packing { first: Key, position_bit_count: Shift, dropped: Shift }

type Shift = Int where 0 <= it <= 57

inline fn Packing.for_keys(keys: [Key]) -> Packing {
  require not keys.is_empty()

  claim every at, key in keys { result.fits(key, at) }

  var first = Int(keys[0]), last = Int(keys[0])
  for at, key in keys {
    invariant 0 <= first <= last and every i in 0..at { first <= keys[i] <= last }

    (first, last) = (min(first, Int(key)), max(last, Int(key)))
  }

  position_bit_count = u64(keys.size).bit_width()
  dropped = max(u64(last - first).bit_width() + position_bit_count - 64, 0)
  prove every at, key in keys {
    Packing { first: u64(first), position_bit_count, dropped }.fits(key, at)
  } by {
    enough_is_dropped(key - u64(first), u64(last - first), position_bit_count, dropped)
  }

  Packing { first: u64(first), position_bit_count, dropped }
}

inline fn Packing.pack(self, key: Key, position: Size) -> u64 {
  proved require @fits(key, position)

  claim @position_of(result) == position and result >> @position_bit_count == @rough(key)

  proof packs_side_by_side((key - @first) >> @dropped, u64(position), @position_bit_count)
  (((key - @first) >> @dropped) << @position_bit_count) | u64(position)
}

inline fn Packing.position_of(self, n: u64) -> Int {
  Int(n & ((u64(1) << @position_bit_count) - 1))
}

// Sorts each group of numbers whose keys differ only in the bits that were dropped.
inline fn Packing.settle_ties(self, edit order: [u64], keys: [Key]) {
  proved require is_rising(order), every n in order { @is_packed(n, keys) }

  claim every n in order { @is_packed(n, keys) }
  claim every j in 0..order.size {
    every i in 0..j { @is_before(order[i], order[j], keys) }
  }

  var from = 0
  while from < order.size {
    invariant 0 <= from <= order.size and order[from..] == (old order)[from..]
    invariant every n in order { @is_packed(n, keys) }
    invariant every j in 0..order.size {
      every i in 0..min(j, from) { @is_before(order[i], order[j], keys) }
    }

    decreases order.size - from

    var end = from + 1
    while end < order.size
        and order[end] >> @position_bit_count == order[from] >> @position_bit_count {
      invariant from < end <= order.size

      end += 1
    }

    prove every j in end..order.size {
      every i in from..end { @is_before(order[i], order[j], keys) }
    } by {
      packed_order(self, order[i], order[end], keys)
      packed_order(self, order[end], order[j], keys)
    }

    if end - from > 1 { @sort_group(edit order[from..end], keys) }

    from = end
  }
}

inline fn Packing.sort_group(self, edit group: [u64], keys: [Key]) {
  proved require is_rising(group)
  proved require every n in group {
    @is_packed(n, keys) and n >> @position_bit_count == group[0] >> @position_bit_count
  }

  claim every j in 0..group.size {
    any k in 0..group.size { group[j] == (old group)[k] }
  }

  claim every j in 0..group.size {
    every i in 0..j { @is_before(group[i], group[j], keys) }
  }

  prove every j in 0..group.size {
    every i in 0..j { @position_of(group[i]) < @position_of(group[j]) }
  }

  group.sort_by_int(n => Int(keys[@position_of(n)]))
}

// Sorts points along the curve, on all cores.
//
// A sample of the keys divides the curve into buckets that hold about equally many, however the
// points are bunched. Each batch of points is dealt out among the buckets, and then each bucket is
// collected from the batches and sorted. Both steps keep equal keys in the order of their ids.

part of morton

import masks
import parallel
import sorted/numbers as vector_sort

// There are enough batches to keep the cores busy, and then they grow, up to what a u16 can count.
const least_batch_size = 4096
const most_batch_size = 32_768
const usual_bucket_size = 2048
const most_buckets = lanes * lanes
const samples_per_bucket = 8

// Returns the points' keys in order, and the id that goes with each.
fn sort_points(points: [Point], bucket_size: Size = usual_bucket_size) -> (List<Key>, List<Size>) {
  require bucket_size > 0

  size = points.size
  if size / bucket_size < 2 {
    var keys = List<Key>.filled(size, 0), ids = List<Size>.filled(size, 0)
    sort_into(keys_of(points), List<Size>.filled_by(size, id => id), edit keys, edit ids)
    return (keys, ids)
  }

  // Clearing one of the lists takes about as long as dealing does, so the three share the cores.
  buckets = Buckets.for_points(points, min(size / bucket_size, most_buckets))
  batch_points = (size / 32).round_down(least_batch_size).clamp(least_batch_size, most_batch_size)
  (lists, batches) = parallel.both_complete(
    () => parallel.both_complete(() => List<Key>.filled(size, 0), () => List<Size>.filled(size, 0)),
    () => parallel.filled_by(size.ceil_div(batch_points), n => {
      Batch.dealt(points.chunk_up_to(n, batch_points), n * batch_points, buckets)
    }),
  )

  var starts = [Size(0); most_buckets + 1]
  for batch in batches {
    for b in 0..=buckets.count { starts[b] += batch.starts[b] }
  }

  var (keys, ids) = take lists
  sort_buckets(batches, 0, starts[..=buckets.count], edit keys, edit ids)
  (keys, ids)
}

simd fn keys_of(points: [Point]) -> List<Key> { points.map(point => encode(point)) }

// Bucket b has the keys that are above `last_keys[b - 1]`, up to `last_keys[b]`. Every sixteenth of
// those is in `coarse` too, so that two comparisons of sixteen find a key's bucket.
type Buckets {
  count: Size,
  last_keys: [u64; most_buckets] = [1 << 63; most_buckets],
  coarse: [u64; lanes] = [1 << 63; lanes],
}

fn Buckets.for_points(points: [Point], count: Size) -> Buckets {
  require 1 <= count <= most_buckets, not points.is_empty()

  // Steps of the golden ratio don't fall in with any pattern that the ids have.
  var sample = List.filled_by(count * samples_per_bucket, i => {
    u64(encode(points[Int((u64(i) *% 0x9e37_79b9_7f4a_7c15).mul_high(u64(points.size)))]))
  })

  vector_sort.sort_u64s(edit sample)
  var buckets = Buckets { count }
  for b in 0..count - 1 { buckets.last_keys[b] = sample[(b + 1) * samples_per_bucket] }
  for k in 0..lanes { buckets.coarse[k] = buckets.last_keys[k * lanes + lanes - 1] }
  buckets
}

inline fn Buckets.of(self, key: Key) -> Size {
  first = lanes * masks.bitmask_x16(k => @coarse[k] < key).count_ones()
  fine = @last_keys[first..first + lanes]
  first + masks.bitmask_x16(k => fine[k] < key).count_ones()
}

// Consecutive points, grouped by bucket. A point's offset is its id less the first.
type Batch { first_id: Size, keys: List<Key>, offsets: List<u16>, starts: [u16; most_buckets + 1] }

simd fn Batch.dealt(points: [Point], first_id: Size, buckets: Buckets) -> Batch {
  require points.size <= most_batch_size

  encoded = keys_of(points)
  homes = encoded.map(key => u8(buckets.of(key)))
  var starts = [u16(0); most_buckets + 1]
  for home in homes { starts[Int(home) + 1] += 1 }
  for b in 0..buckets.count { starts[b + 1] += starts[b] }

  var next = copy starts
  var keys = List<Key>.filled(points.size, 0), offsets = List<u16>.filled(points.size, 0)
  for offset, home in homes {
    at = next[home]
    next[home] = at + 1
    (keys[at], offsets[at]) = (encoded[offset], u16(offset))
  }

  Batch { first_id, keys, offsets, starts }
}

// Sorts the buckets from `first` on, which start at these positions, into their part of the lists.
// allow(may-not-terminate): each call has half as many buckets, and there are at most 256.
fn sort_buckets(batches: [Batch], first: Size, starts: [Size], edit keys: [Key], edit ids: [Size]) {
  if starts.size == 2 {
    sort_bucket(batches, first, edit keys, edit ids)
    return
  }

  half = starts.size / 2
  middle = starts[half] - starts[0]
  keys.edit_split(middle, (edit low_keys, edit high_keys) => {
    ids.edit_split(middle, (edit low_ids, edit high_ids) => {
      _ = parallel.both_complete(
        () => sort_buckets(batches, first, starts[..=half], edit low_keys, edit low_ids),
        () => sort_buckets(batches, first + half, starts[half..], edit high_keys, edit high_ids),
      )
    })
  })
}

fn sort_bucket(batches: [Batch], bucket: Size, edit keys: [Key], edit ids: [Size]) {
  var loose_keys = with_room<Key>(keys.size), loose_ids = with_room<Size>(keys.size)
  for batch in batches {
    (from, to) = (Int(batch.starts[bucket]), Int(batch.starts[bucket + 1]))
    loose_keys.extend(batch.keys[from..to])
    for offset in batch.offsets[from..to] { loose_ids.push(batch.first_id + offset) }
  }

  sort_into(loose_keys, loose_ids, edit keys, edit ids)
}

// Sorts the loose keys and their ids into the other two lists, and keeps equal keys in their order.
simd fn sort_into(loose_keys: [Key], loose_ids: [Size], edit keys: [Key], edit ids: [Size]) {
  require loose_ids.size == loose_keys.size, keys.size == loose_keys.size, ids.size == keys.size

  // A crowded cell can be most of the points, and is already in order.
  if loose_keys.is_sorted() {
    keys.copy_from(loose_keys)
    ids.copy_from(loose_ids)
    return
  }

  size = keys.size
  var first = Int(loose_keys[0]), last = Int(loose_keys[0])
  for key in loose_keys { (first, last) = (min(first, Int(key)), max(last, Int(key))) }

  // Plain numbers sort fastest. So each has a key's distance from the first, and below that its
  // place in the list. If both don't fit, the key's lowest bits are dropped.
  place_bits = u64(size).bit_width()
  place_mask = (u64(1) << place_bits) - 1
  dropped = max(u64(last - first).bit_width() + place_bits - 64, 0)
  var order = with_room<u64>(size)
  order.grow_to(size, 0)
  for at, key in loose_keys {
    order[at] = (((key - u64(first)) >> dropped) << place_bits) | u64(at)
  }

  vector_sort.sort_u64s(edit order)

  if dropped > 0 {
    var from = 0
    for at in 1..=size {
      if at < size and (order[at] ^ order[from]) <= place_mask { continue }
      if at - from > 1 {
        order[from..at].sort_by_int(n => Int(loose_keys[Int(n & place_mask)]))
      }

      from = at
    }
  }

  for at, n in order {
    (keys[at], ids[at]) = (loose_keys[Int(n & place_mask)], loose_ids[Int(n & place_mask)])
  }
}

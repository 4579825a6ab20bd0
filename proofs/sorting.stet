// Why the sort gives every point once, by key and then by id.

part of morton

spec fn is_rising(numbers: [Int]) -> Bool {
  every j in 0..numbers.size {
    every i in 0..j { numbers[i] < numbers[j] }
  }
}

proof fn every_point_once(points: [Point], keys: [Key], ids: [Size]) {
  require keys.size == points.size, is_in_curve_order(keys, ids)
  require every at, id in ids { is_point(points, keys[at], id) }

  claim are_ids(ids)

  pigeonhole_in_range(ids, id => id, 0, ids.size)
}

proof fn sorted_numbers_rise(numbers: [u64]) {
  require numbers.all_distinct(n => n), every i in 1..numbers.size { numbers[i - 1] <= numbers[i] }

  claim is_rising(numbers)
}

spec fn is_point(points: [Point], key: Key, id: Int) -> Bool {
  0 <= id < points.size and key == encode(points[id])
}

// What the batches were dealt from.
spec data Source { points: List<Point>, buckets: Buckets }

// Whether these are keys and ids of the source's points, from the buckets in `first..end`.
spec fn Source.has_all(self, keys: [Key], ids: [Size], first: Int, end: Int) -> Bool {
  keys.size == ids.size and every at in 0..keys.size {
    is_point(@points, keys[at], ids[at]) and first <= bucket_of(@buckets, keys[at]) < end
  }
}

spec fn bucket_of(buckets: Buckets, key: Key) -> Int {
  opaque

  buckets.of(key)
}

spec fn are_starts(starts: [u16; most_buckets + 1], count: BucketCount, size: Int) -> Bool {
  starts[0] == 0 and starts[count] == size and every c in 0..=count {
    every b in 0..=c { starts[b] <= starts[c] }
  }
}

// Whether the batch has each of these points in its bucket, in the order of their ids.
spec fn Batch.is_deal_of(self, points: [Point], buckets: Buckets) -> Bool {
  @keys.size == points.size
    and @offsets.size == points.size
    and are_starts(@starts, buckets.count, points.size)
    and every b in 0..buckets.count {
      every j in Int(@starts[b])..Int(@starts[b + 1]) {
        is_point(points, @keys[j], @offsets[j])
          and bucket_of(buckets, @keys[j]) == b
          and every i in Int(@starts[b])..j { @offsets[i] < @offsets[j] }
      }
    }
}

spec fn Source.has_batch(self, batch: Batch) -> Bool {
  end = batch.first_id + batch.keys.size
  end <= @points.size <= 1 << 56 and batch.is_deal_of(@points[batch.first_id..end], @buckets)
}

spec fn Source.is_dealt_into(self, batches: [Batch]) -> Bool {
  every n in 0..batches.size {
    @has_batch(batches[n]) and every m in 0..n {
      batches[m].first_id + batches[m].keys.size <= batches[n].first_id
    }
  }
}

spec fn start_in(batch: Batch, bucket: Int) -> Int {
  if 0 <= bucket <= most_buckets { batch.starts[bucket] } else { 0 }
}

// How many of the batches' points are in earlier buckets.
spec fn points_before(batches: [Batch], bucket: Int) -> Int {
  claim result >= 0

  if batches.size == 0 { return 0 }
  points_before(batches[..batches.size - 1], bucket) + start_in(batches[batches.size - 1], bucket)
}

proof fn starts_rise(batches: [Batch], source: Source, b: Int, c: Int) {
  require source.is_dealt_into(batches), 0 <= b <= c <= source.buckets.count

  claim points_before(batches, b) <= points_before(batches, c)

  if batches.size > 0 { starts_rise(batches[..batches.size - 1], source, b, c) }
}

proof fn later_batches_only_add(batches: [Batch], n: Int, b: Int) {
  require 0 <= n < batches.size

  claim points_before(batches[..n], b) + start_in(batches[n], b) <= points_before(batches, b)

  if n < batches.size - 1 { later_batches_only_add(batches[..batches.size - 1], n, b) }
}

proof fn batches_hold_every_point(batches: [Batch], source: Source, batch_points: Int) {
  require batch_points > 0, source.points.size <= 1 << 56
  require every n, batch in batches {
    batch.first_id == n * batch_points
      and batch.keys.size == min(batch_points, source.points.size - batch.first_id)
      and source.has_batch(batch)
  }

  claim source.is_dealt_into(batches) and points_before(batches, 0) == 0
  claim points_before(batches, source.buckets.count)
    == min(batches.size * batch_points, source.points.size)

  if batches.size > 0 {
    batches_hold_every_point(batches[..batches.size - 1], source, batch_points)
  }
}

proof fn halves_join(
  source: Source,
  keys: [Key],
  ids: [Size],
  middle: Int,
  first: Int,
  split: Int,
  end: Int,
) {
  require 0 <= middle <= keys.size, keys.size == ids.size, first <= split <= end
  require is_in_curve_order(keys[..middle], ids[..middle])
  require is_in_curve_order(keys[middle..], ids[middle..])
  require source.has_all(keys[..middle], ids[..middle], first, split)
  require source.has_all(keys[middle..], ids[middle..], split, end)

  claim is_in_curve_order(keys, ids) and source.has_all(keys, ids, first, end)

  prove every j in middle..keys.size {
    every i in 0..middle { keys[i] < keys[j] }
  } by {
    buckets_follow_curve(source.buckets, keys[j], keys[i])
  }
}

proof fn buckets_follow_curve(buckets: Buckets, a: Key, b: Key) {
  claim if a <= b { bucket_of(buckets, a) <= bucket_of(buckets, b) }

  if a <= b {
    count_below_rises(buckets.coarse, a, b)
    first = lanes * count_below(buckets.coarse, a)
    count_below_rises(buckets.last_keys[first..first + lanes], a, b)
  }
}

proof fn count_below_rises(keys: [u64], a: u64, b: u64) {
  require keys.size == lanes, a <= b

  claim count_below(keys, a) <= count_below(keys, b)

  fewer_bits(lanes_below(keys, a), lanes_below(keys, b))
}

proof fn fewer_bits(a: u16, b: u16) {
  require every k in 0..16 {
    if has_bit(a, k) { has_bit(b, k) }
  }

  claim a.count_ones() <= b.count_ones() by bits
}

spec fn count_at(homes: [u8], bucket: Int) -> Int { homes.count(home => home == bucket) }
spec fn count_before(homes: [u8], bucket: Int) -> Int { homes.count(home => home < bucket) }

proof fn one_more_bucket(homes: [u8], b: Int) {
  claim count_before(homes, b + 1) == count_before(homes, b) + count_at(homes, b)
}

proof fn home_has_room(homes: [u8], at: Int) {
  require 0 <= at < homes.size

  claim count_at(homes[..at], homes[at]) < count_at(homes, homes[at])
}

// What's left of a key in its packed number.
spec fn Packing.rough(self, key: Key) -> u64 { (key -% @first) >> @dropped }

spec fn Packing.fits(self, key: Key, position: Int) -> Bool {
  @first <= key
    and @rough(key) <= u64.max_value() >> @position_bit_count
    and 0 <= position < 1 << @position_bit_count
}

// Whether the number stands for one of these keys.
spec fn Packing.is_packed(self, n: u64, keys: [Key]) -> Bool {
  0 <= @position_of(n) < keys.size
    and @first <= keys[@position_of(n)]
    and n >> @position_bit_count == @rough(keys[@position_of(n)])
}

spec fn Packing.is_before(self, a: u64, b: u64, keys: [Key]) -> Bool {
  (i, j) = (@position_of(a), @position_of(b))
  0 <= i < keys.size
    and 0 <= j < keys.size
    and (keys[i] < keys[j] or (keys[i] == keys[j] and i < j))
}

proof fn enough_is_dropped(gap: u64, widest: u64, position_bit_count: Shift, dropped: Shift) {
  require gap <= widest, dropped >= widest.bit_width() + position_bit_count - 64

  claim gap >> dropped <= u64.max_value() >> position_bit_count by bits
}

proof fn packs_side_by_side(high: u64, low: u64, bits: Shift) {
  require high <= u64.max_value() >> bits, low < u64(1) << bits

  claim high << bits <= u64.max_value() by { cases bits }
  claim ((high <<% bits) | low) >> bits == high
  claim ((high <<% bits) | low) & ((u64(1) << bits) - 1) == low
}

proof fn shift_keeps_order(a: u64, b: u64, bits: Shift) {
  require a <= b

  claim a >> bits <= b >> bits
  claim if a < b and a >> bits == b >> bits {
    a & ((u64(1) << bits) - 1) < b & ((u64(1) << bits) - 1)
  }
}

proof fn packed_order(packing: Packing, a: u64, b: u64, keys: [Key]) {
  require a <= b, packing.is_packed(a, keys), packing.is_packed(b, keys)

  spec is_tie = a >> packing.position_bit_count == b >> packing.position_bit_count

  claim a >> packing.position_bit_count <= b >> packing.position_bit_count
  claim if a < b and is_tie { packing.position_of(a) < packing.position_of(b) }
  claim if a < b and (packing.dropped == 0 or not is_tie) { packing.is_before(a, b, keys) }

  (first, second) = (keys[packing.position_of(a)], keys[packing.position_of(b)])
  if second <= first {
    shift_keeps_order(second - packing.first, first - packing.first, packing.dropped)
  }
}

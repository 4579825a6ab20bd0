// Why the sort gives every point once, by key and then by id.

part of morton

spec fn is_rising(numbers: [Int]) -> Bool {
  every j in 0..numbers.size {
    every i in 0..j { numbers[i] < numbers[j] }
  }
}

pub spec fn is_in_curve_order(keys: [Key], ids: [Size]) -> Bool {
  keys.size == ids.size and every j in 0..keys.size {
    every i in 0..j {
      keys[i] < keys[j] or (keys[i] == keys[j] and ids[i] < ids[j])
    }
  }
}

proof fn sorted_is_ascending(keys: [Key]) {
  require every i in 1..keys.size { keys[i - 1] <= keys[i] }

  claim is_ascending(keys)
}

proof fn sorted_numbers_rise(numbers: [u64]) {
  require numbers.all_distinct(n => n), every i in 1..numbers.size { numbers[i - 1] <= numbers[i] }

  claim is_rising(numbers)
}

// What's left of a key in its packed number.
spec fn Packing.rough(self, key: Key) -> u64 { (key -% @first) >> @dropped }

spec fn Packing.fits(self, key: Key, place: Int) -> Bool {
  @first <= key and @rough(key) <= u64.max_value() >> @place_bits and 0 <= place < 1 << @place_bits
}

// Whether the number stands for one of these keys.
spec fn Packing.is_packed(self, n: u64, keys: [Key]) -> Bool {
  0 <= @place_of(n) < keys.size
    and @first <= keys[@place_of(n)]
    and n >> @place_bits == @rough(keys[@place_of(n)])
}

spec fn Packing.is_before(self, a: u64, b: u64, keys: [Key]) -> Bool {
  (i, j) = (@place_of(a), @place_of(b))
  0 <= i < keys.size
    and 0 <= j < keys.size
    and (keys[i] < keys[j] or (keys[i] == keys[j] and i < j))
}

proof fn fits_its_width(n: u64) { claim n < 1 << n.bit_width() }

proof fn enough_is_dropped(gap: u64, widest: u64, place_bits: Shift, dropped: Shift) {
  require gap <= widest, dropped >= widest.bit_width() + place_bits - 64

  claim gap >> dropped <= u64.max_value() >> place_bits by bits
}

proof fn packs_side_by_side(high: u64, low: u64, bits: Shift) {
  require high <= u64.max_value() >> bits, low < u64(1) << bits

  claim high << bits <= u64.max_value() by { cases bits }
  claim ((high <<% bits) | low) >> bits == high by { cases bits }
  claim ((high <<% bits) | low) & ((u64(1) << bits) - 1) == low by { cases bits }
}

proof fn shift_keeps_order(a: u64, b: u64, bits: Shift) {
  require a <= b

  claim a >> bits <= b >> bits
  claim if a < b and a >> bits == b >> bits {
    a & ((u64(1) << bits) - 1) < b & ((u64(1) << bits) - 1)
  }
}

proof fn packed_order(packing: Packing, a: u64, b: u64, keys: [Key]) {
  require a <= b, packing.is_packed(a, keys), packing.is_packed(b, keys)

  spec is_tie = a >> packing.place_bits == b >> packing.place_bits

  claim a >> packing.place_bits <= b >> packing.place_bits
  claim if a < b and is_tie { packing.place_of(a) < packing.place_of(b) }
  claim if a < b and (packing.dropped == 0 or not is_tie) { packing.is_before(a, b, keys) }

  shift_keeps_order(a, b, packing.place_bits)
  (first, second) = (keys[packing.place_of(a)], keys[packing.place_of(b)])
  if second <= first {
    shift_keeps_order(second - packing.first, first - packing.first, packing.dropped)
  }
}

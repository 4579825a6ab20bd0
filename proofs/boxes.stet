// Why `Box.next_key` lands on the first key of the box. Each lemma is about the bits of one axis.

part of morton

spec fn is_axis(axis_mask: u64) -> Bool {
  axis_mask == x_mask or axis_mask == y_mask or axis_mask == z_mask
}

spec fn is_one_bit(n: u64) -> Bool { n != 0 and n & (n -% 1) == 0 }

spec fn is_between_on(axis_mask: u64, key: u64, low: u64, high: u64) -> Bool {
  low & axis_mask <= key & axis_mask <= high & axis_mask
}

// The bits of `n` from the bit `raised` up.
spec fn from_bit(n: u64, raised: u64) -> u64 { n & (0 -% raised) }

spec fn top_bit(n: u64) -> u64 { up_to_top_bit(n) ^ (up_to_top_bit(n) >> 1) }

// These are `choices` in `next_key`, and the key that it returns for one of them.
spec fn choices_of(box: Box, key: Key) -> u64 {
  strays =
    stray_bits(box, key, x_mask) | stray_bits(box, key, y_mask) | stray_bits(box, key, z_mask)
  raisable_of(box, key) & ~(up_to_top_bit(strays) >> 1)
}

spec fn raisable_of(box: Box, key: Key) -> u64 {
  raisable_bits(box, key, x_mask)
    | raisable_bits(box, key, y_mask)
    | raisable_bits(box, key, z_mask)
}

spec fn landing(box: Box, key: Key, raised: u64) -> u64 {
  start = from_bit(key | raised, raised)
  max(start & x_mask, box.low & x_mask)
    | max(start & y_mask, box.low & y_mask)
    | max(start & z_mask, box.low & z_mask)
}

// What makes a bit a choice, as far as one axis is concerned.
spec fn suits_axis(box: Box, key: Key, raised: u64, axis_mask: u64) -> Bool {
  stray_bits(box, key, axis_mask) >> 1 < raised
    and (raised & axis_mask == 0 or raisable_bits(box, key, axis_mask) & raised != 0)
}

proof fn strays_mean_outside(box: Box, key: Key) {
  spec strays =
    stray_bits(box, key, x_mask) | stray_bits(box, key, y_mask) | stray_bits(box, key, z_mask)

  claim (strays == 0) == is_within(key, box.low, box.high)

  no_strays_between(box, key, y_mask)
  no_strays_between(box, key, z_mask)
}

proof fn no_strays_between(box: Box, key: Key, axis_mask: u64) {
  require is_axis(axis_mask)

  claim (stray_bits(box, key, axis_mask) == 0) == is_between_on(axis_mask, key, box.low, box.high)
}

proof fn choice_suits_axes(box: Box, key: Key, raised: u64) {
  require is_one_bit(raised)

  claim (choices_of(box, key) & raised != 0)
    == (raised < 1 << 63
      and key & raised == 0
      and suits_axis(box, key, raised, x_mask)
      and suits_axis(box, key, raised, y_mask)
      and suits_axis(box, key, raised, z_mask))

  choice_is_above_strays(
    stray_bits(box, key, x_mask),
    stray_bits(box, key, y_mask),
    stray_bits(box, key, z_mask),
    raisable_of(box, key),
    raised,
  )
  (x, y, z) = (
    raisable_bits(box, key, x_mask),
    raisable_bits(box, key, y_mask),
    raisable_bits(box, key, z_mask),
  )
  bit_has_one_axis(x, y, z, key, raised)
}

proof fn bit_has_one_axis(x: u64, y: u64, z: u64, key: u64, raised: u64) {
  require is_one_bit(raised)
  require x & x_mask & ~key == x, y & y_mask & ~key == y, z & z_mask & ~key == z

  claim ((x | y | z) & raised != 0)
    == (raised < 1 << 63
      and key & raised == 0
      and (raised & x_mask == 0 or x & raised != 0)
      and (raised & y_mask == 0 or y & raised != 0)
      and (raised & z_mask == 0 or z & raised != 0)) by bits
}

proof fn landing_by_axes(box: Box, key: Key, raised: u64) {
  spec start = from_bit(key | raised, raised)
  spec next = landing(box, key, raised)

  claim next < 1 << 63 by bits
  claim next & x_mask == max(start & x_mask, box.low & x_mask) by bits
  claim next & y_mask == max(start & y_mask, box.low & y_mask) by bits
  claim next & z_mask == max(start & z_mask, box.low & z_mask) by bits
}

proof fn same_start_by_axes(next: Key, start: Key, raised: u64) {
  require from_bit(next & x_mask, raised) == start & x_mask
  require from_bit(next & y_mask, raised) == start & y_mask
  require from_bit(next & z_mask, raised) == start & z_mask

  claim from_bit(next, raised) == start by bits
}

proof fn choice_lands_inside(box: Box, key: Key, raised: u64) {
  require is_one_bit(raised), choices_of(box, key) & raised != 0

  spec next = landing(box, key, raised)

  claim key & raised == 0 and from_bit(next, raised) == from_bit(key | raised, raised)
  claim key < next < 1 << 63 and is_within(next, box.low, box.high)

  choice_suits_axes(box, key, raised)
  landing_by_axes(box, key, raised)
  raising_reaches_box(box, key, raised, x_mask)
  raising_reaches_box(box, key, raised, y_mask)
  raising_reaches_box(box, key, raised, z_mask)
  same_start_by_axes(next, from_bit(key | raised, raised), raised)
  lower_bit_is_earlier(key, next, next, raised, raised)
}

proof fn lowest_choice_is_first(box: Box, key: Key, other: Key) {
  require key < other, is_within(other, box.low, box.high)

  spec choices = choices_of(box, key)
  spec raised = choices & (0 -% choices)

  claim choices != 0 and landing(box, key, raised) <= other

  differing = top_bit(key ^ other)
  first_difference(key, other)
  later_key_is_a_choice(box, key, other, differing, x_mask)
  later_key_is_a_choice(box, key, other, differing, y_mask)
  later_key_is_a_choice(box, key, other, differing, z_mask)
  choice_suits_axes(box, key, differing)
  prove choices & differing != 0
  lowest_choice(choices, differing)
  choice_lands_inside(box, key, raised)
  lower_bit_is_earlier(key, landing(box, key, raised), other, raised, differing)
  landing_by_axes(box, key, raised)
  order_by_axes(landing(box, key, raised), other)
}

// If a bit may be raised and no stray bit is above it, the keys that start that way reach the box.
proof fn raising_reaches_box(box: Box, key: Key, raised: u64, axis_mask: u64) {
  require is_axis(axis_mask), is_one_bit(raised), key & raised == 0
  require suits_axis(box, key, raised, axis_mask)

  spec start = from_bit(key | raised, raised) & axis_mask

  claim start <= box.high & axis_mask by bits
  claim from_bit(max(start, box.low & axis_mask), raised) == start by bits
}

// A later key of the box first differs from this one at a bit that may be raised.
proof fn later_key_is_a_choice(box: Box, key: Key, other: Key, raised: u64, axis_mask: u64) {
  require is_axis(axis_mask), is_one_bit(raised), key & raised == 0
  require from_bit(other, raised) == from_bit(key | raised, raised)
  require is_between_on(axis_mask, other, box.low, box.high)

  claim stray_bits(box, key, axis_mask) >> 1 < raised by bits
  claim raised & axis_mask == 0 or raisable_bits(box, key, axis_mask) & raised != 0 by {
    if raised & axis_mask != 0 {
      (bits, top) = (key & axis_mask, box.high & axis_mask)
      prove bits < top and raised <= bits ^ top by bits
      is_up_to_top_bit(bits ^ top, raised)
      keeps_bit(up_to_top_bit(bits ^ top), axis_mask, key, raised)
    }
  }

  claim from_bit(key | raised, raised) & axis_mask <= other & axis_mask by bits
}

proof fn first_difference(key: Key, other: Key) {
  require key < other

  spec raised = top_bit(key ^ other)

  claim is_one_bit(raised) and raised < 1 << 63 and key & raised == 0 by bits
  claim from_bit(other, raised) == from_bit(key | raised, raised) by bits
}

proof fn lowest_choice(choices: u64, other: u64) {
  require choices != 0

  spec raised = choices & (0 -% choices)

  claim is_one_bit(raised) and choices & raised != 0 by bits
  claim if is_one_bit(other) and choices & other != 0 { raised <= other } by bits
}

proof fn choice_is_above_strays(x: u64, y: u64, z: u64, raisable: u64, raised: u64) {
  require is_one_bit(raised)

  claim (raisable & ~(up_to_top_bit(x | y | z) >> 1) & raised != 0)
    == (raisable & raised != 0 and x >> 1 < raised and y >> 1 < raised and z >> 1 < raised) by bits
}

proof fn order_by_axes(a: Key, b: Key) {
  claim if a & x_mask <= b & x_mask and a & y_mask <= b & y_mask and a & z_mask <= b & z_mask {
    a <= b
  } by bits
}

proof fn lower_bit_is_earlier(key: u64, a: u64, b: u64, lower: u64, higher: u64) {
  require is_one_bit(lower), is_one_bit(higher), key & lower == 0, key & higher == 0
  require from_bit(a, lower) == from_bit(key | lower, lower)
  require from_bit(b, higher) == from_bit(key | higher, higher)

  claim key < a by bits
  claim if lower < higher { a < b } by bits
}

proof fn is_up_to_top_bit(n: u64, bit: u64) {
  require is_one_bit(bit), bit <= n

  claim up_to_top_bit(n) & bit != 0 by bits
}

proof fn keeps_bit(n: u64, axis_mask: u64, key: u64, bit: u64) {
  require is_one_bit(bit), n & bit != 0, axis_mask & bit != 0, key & bit == 0

  claim n & axis_mask & ~key & bit != 0 by bits
}

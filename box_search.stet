// Searches a sorted list of keys for those inside a box.

part of morton

import masks

// This many keys are tested at once. Jumping over fewer would cost more than testing them does.
const batch_size = 16

// The positions of the keys that are in a box, in rising order. Loop over it with `for`.
pub type Positions {
  keys: [Key],
  box: Box,
  from: Size,  // The keys from here on haven't been tested.
  batch_start: Size = 0,
  matches: u64 = 0,  // Bit k is set if the key at batch_start + k has yet to be returned.
} where from <= keys.size, batch_start <= keys.size
  claim marks_only_keys_in_box(@matches, @batch_start, @keys[..@from], @box)

spec fn marks_only_keys_in_box(matches: u64, start: Int, keys: [Key], box: Box) -> Bool {
  every k in 0..64 {
    if has_bit(matches, k) {
      0 <= start + k < keys.size and is_within(keys[start + k], box.low, box.high)
    }
  }
}

pub spec fn Positions.searches(self, keys: [Key], box: Box) -> Bool {
  @keys == keys and @box == box
}

// Whether the key at this position is in the box, and the search has yet to yield it.
pub spec fn Positions.owes(self, at: Int) -> Bool {
  has_bit(@matches, at - @batch_start)
    or (@from <= at < @keys.size and is_within(@keys[at], @box.low, @box.high))
}

pub spec fn is_ascending(keys: [Key]) -> Bool {
  every j in 0..keys.size {
    every i in 0..j { keys[i] <= keys[j] }
  }
}

// Finds the keys that are in a box. They have to be sorted, as for any binary search, and may
// repeat. Testing that would cost more than the search does, so if they aren't, some are missed.
pub fn positions_in_box(keys: [Key], box: Box) -> Positions {
  claim result.searches(keys, box)
  claim if is_ascending(keys) {
    every at, key in keys { result.owes(at) == box.has(key) }
  }

  claim never allocates
  claim never panics

  prove every key in keys {
    if is_within(key, box.low, box.high) { box.low <= key }
  }

  Positions { keys, box, from: keys.partition_point(key => key < box.low) }
}

pub Positions is Iterator {
  inline fn next(edit self) -> Size? {
    claim if result is some(at) { at < @keys.size and @box.has(@keys[at]) }
    claim @keys == old @keys and @box == old @box

    // It yields a position that it owed, and then owes only later ones.
    claim if result is some(at) { (old self).owes(at) }
    claim every later in 0..@keys.size {
      if @owes(later) { (old self).owes(later) and result is some(at) and at < later }
    }

    // If the keys are sorted, it passes over none.
    claim if is_ascending(@keys) {
      every at in 0..@keys.size {
        if (old self).owes(at) { result == at or @owes(at) }
      }
    }

    claim never allocates
    claim never panics
    claim terminates

    if @matches == 0 { @find_batch() }
    if @matches == 0 { return none }
    at = @batch_start + masks.first_set_bit(@matches)
    @matches = masks.clear_first_set_bit(@matches)
    at
  }
}

// Moves on to the next batch that has a key in the box, if there is one.
simd fn Positions.find_batch(edit self) {
  proved require @matches == 0

  claim @keys == old @keys and @box == old @box
  claim @matches != 0 or @from == @keys.size
  claim every at in 0..@keys.size {
    if @owes(at) { (old self).owes(at) }
  }

  claim if is_ascending(@keys) {
    every at in 0..@keys.size {
      if (old self).owes(at) { @owes(at) }
    }
  }

  (keys, box) = (@keys, @box)
  var from = @from
  while from < keys.size {
    invariant @from <= from <= keys.size and @matches == 0
    invariant if is_ascending(keys) {
      every at in @from..from { not is_within(keys[at], box.low, box.high) }
    }

    decreases keys.size - from

    (start, end) = (from, min(from + batch_size, keys.size))
    matches = if end == start + batch_size {
      masks.bitmask_x16(k => is_within(keys[start + k], box.low, box.high))
    } else {
      masks.bitmask_x16(k => start + k < end and is_within(keys[start + k], box.low, box.high))
    }

    // If the curve has wandered out, this jumps to where it comes back.
    from = if box.next_key(keys[end - 1]) is some(next) { seek(keys, end, next) } else { keys.size }

    if matches != 0 {
      @batch_start = start
      @matches = matches
      break
    }
  }

  @from = from
}

// Returns the first position from `from` on whose key is at least `target`, or the list's size.
// Most jumps are short, so it looks nearby first, in strides that double.
inline fn seek(keys: [Key], from: Size, target: u64) -> Size {
  require from <= keys.size

  claim from <= result <= keys.size
  claim result == from or keys[result - 1] < target

  var start = from, stride = 4
  while start + stride <= keys.size and keys[start + stride - 1] < target {
    decreases keys.size - start

    start += stride
    stride *= 2
  }

  start + keys[start..min(start + stride, keys.size)].partition_point(key => key < target)
}

// Searches a sorted list of keys for those inside a box.

part of morton

// The positions of the keys that are in a box, in rising order. Loop over it with `for`.
pub type Positions { keys: [Key], box: Box, from: Size } where from <= keys.size

// Finds the keys that are in a box. They have to be sorted, as for any binary search, and may
// repeat. Testing that would cost more than the search does, so if they aren't, some are missed.
pub fn positions_in_box(keys: [Key], box: Box) -> Positions {
  claim never allocates
  claim never panics

  Positions { keys, box, from: keys.partition_point(key => key < box.low) }
}

pub Positions is Iterator {
  fn next(edit self) -> Size? {
    claim if result is some(at) {
      old @from <= at < @keys.size and @box.has(@keys[at]) and @from == at + 1
    }

    claim never allocates
    claim never panics
    claim terminates

    while @from < @keys.size {
      decreases @keys.size - @from

      at = @from
      if @box.has(@keys[at]) {
        @from = at + 1
        return at
      }

      // The curve has wandered out, so jump to where it comes back.
      @from = seek(@keys, at + 1, try @box.next_key(@keys[at]))
    }

    none
  }
}

// Returns the first position from `from` on whose key is at least `target`, or the list's size.
// Most jumps are short, so it looks nearby first, in strides that double.
inline fn seek(keys: [Key], from: Size, target: u64) -> Size {
  require from <= keys.size

  claim from <= result <= keys.size

  var start = from, stride = 4
  while start + stride <= keys.size and keys[start + stride - 1] < target {
    decreases keys.size - start

    start += stride
    stride *= 2
  }

  start + keys[start..min(start + stride, keys.size)].partition_point(key => key < target)
}

// Searches an index for the points inside a box.
//
// This follows the curve and jumps ahead as `positions_in_box` does. But it takes a whole bottom
// node of the tree between jumps, and only looks at those of its runs whose bounds touch the box.

part of morton

import masks

// The ids of the points that are in a box, in the index's order. Loop over it with `for`.
pub type Ids {
  index: read Index,
  ids: [Size],
  box: Box,
  low: Place,
  high: Place,
  resume_key: Key?,     // The next key that may be in the box, if the curve is to come back to it.
  next_node: Size = 0,  // The bottom nodes from here on haven't been looked at.
  runs: u64 = 0,        // Bit k is set if run k of the node before those has yet to be tested.
  batch_start: Size = 0,
  matches: u64 = 0,  // Bit k is set if the id at batch_start + k has yet to be returned.
}

pub simd fn Index.in_box(self, box: Box) -> Ids {
  claim never allocates

  var sides = [F32(0); 8]
  for k in 0..8 {
    sides[k] = F32(gather((if k < 4 { box.low } else { box.high }) >> (k & 3)))
  }

  low = Place { x: sides[0], y: sides[1], z: sides[2] }
  high = Place { x: sides[4], y: sides[5], z: sides[6] }
  Ids { index: self, ids: @ids, box, low, high, resume_key: box.low }
}

pub Ids is Iterator {
  inline fn next(edit self) -> Size? {
    claim never allocates

    if @matches == 0 { @find_batch() }
    if @matches == 0 { return none }
    at = @batch_start + masks.first_set_bit(@matches)
    @matches = masks.clear_first_set_bit(@matches)
    @ids[at]
  }
}

// Moves on to the next batch that has a point in the box, if there is one. A batch is as many of
// one node's runs as `matches` has room for.
simd fn Ids.find_batch(edit self) {
  var matches: u64 = 0
  while matches == 0 and (@runs != 0 or @jump()) {
    first_run = (@next_node - 1) * lanes
    var runs = @runs
    @batch_start = @index.tree.span_of(first_run + runs.trailing_zeros()).0
    while runs != 0 {
      (start, size) = @index.tree.span_of(first_run + masks.first_set_bit(runs))
      if start + size > @batch_start + 64 { break }
      runs = masks.clear_first_set_bit(runs)
      @index.prefetch_ids(start)
      inside = @index.places.between(start, @low, @high) & bits_below(size)
      matches |= inside << (start - @batch_start)
    }

    @runs = runs
  }

  @matches = matches
}

// Jumps to the next bottom node with runs that touch the box, and returns false if there's none.
inline fn Ids.jump(edit self) -> Bool {
  tree = @index.tree
  while @resume_key is some(key) {
    if @next_node == tree.bottom_count or key > @index.keys[@index.keys.size - 1] { break }

    // A crowded cell may go on from the node before.
    number = max(tree.bottom_node_with(key), @next_node)
    node = tree.nodes[number]
    last_key = node.last_key()
    @next_node = number + 1
    @resume_key = if last_key > @box.high { none } else { @box.next_key(last_key) }
    @runs = node.children_touching(@low, @high)
    if @runs != 0 { return true }
  }

  false
}

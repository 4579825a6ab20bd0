// Searches an index for the points inside a box.
//
// This follows the curve and jumps ahead as `positions_in_box` does. But it takes a whole bottom
// node of the tree between jumps, and only looks at those of its runs whose bounds touch the box.

part of morton

import masks

// The ids of the points that are in a box, in the index's order. Loop over it with `for`.
pub type Ids {
  index: read Index,
  ids: [Size],
  box: Box,
  low: Place,
  high: Place,
  resume_key: Key?,     // The next key that may be in the box, if the curve is to come back to it.
  next_node: Size = 0,  // The bottom nodes from here on haven't been looked at.
  runs: u64 = 0,        // Bit k is set if run k of the node before those has yet to be tested.
  batch_start: Size = 0,
  matches: u64 = 0,  // Bit k is set if the id at batch_start + k has yet to be returned.
}
  claim @ids == @index.ids
  claim identical(@low, place_of(@box.low)) and identical(@high, place_of(@box.high))
  claim @index.lists_runs(@box, @next_node, @runs)
  claim @index.resumes_at(@box, @next_node, @resume_key)
  claim marks_only_keys_in_box(@matches, @batch_start, @index.keys, @box)
  claim every k in 0..64 {
    if has_bit(@matches, k) {
      @batch_start + k < @index.tree.untested_from(@next_node, @runs)
    }
  }

pub spec fn Ids.searches(self, index: Index, box: Box) -> Bool {
  identical(@index, index) and @box == box
}

// Whether the point at this position of the index is in the box, and the search has yet to yield
// its id.
pub spec fn Ids.owes(self, at: Int) -> Bool {
  has_bit(@matches, at - @batch_start)
    or (@index.tree.untested_from(@next_node, @runs) <= at and @index.is_in(@box, at))
}

pub simd fn Index.in_box(self, box: Box) -> Ids {
  claim result.searches(self, box)
  claim every at, key in @keys { result.owes(at) == box.has(key) }
  claim never allocates
  claim never panics

  var sides = [F32(0); 8]
  for k in 0..8 {
    sides[k] = F32(gather((if k < 4 { box.low } else { box.high }) >> (k & 3)))
  }

  low = Place { x: sides[0], y: sides[1], z: sides[2] }
  high = Place { x: sides[4], y: sides[5], z: sides[6] }

  Ids { index: self, ids: @ids, box, low, high, resume_key: box.low }
}

pub Ids is Iterator {
  inline fn next(edit self) -> Size? {
    claim identical(@index, old @index) and @box == old @box

    // It yields the id at the first position that it owed, and then owes just the others.
    claim if result is some(id) {
      any at in 0..@ids.size {
        @ids[at] == id and (old self).owes(at) and every other in 0..@ids.size {
          (old self).owes(other) == (other == at or @owes(other))
            and (at < other or not @owes(other))
        }
      }
    } else {
      every at in 0..@ids.size { not (old self).owes(at) and not @owes(at) }
    }

    claim never allocates
    claim never panics
    claim terminates

    if @matches == 0 { @find_batch() }
    if @matches == 0 { return none }
    at = @batch_start + masks.first_set_bit(@matches)
    @matches = masks.clear_first_set_bit(@matches)

    // This is inlined in users' programs, whose builds couldn't prove a plain index from our
    // claims.
    @ids.get(at) else panic("a match is one of the index's positions")
  }
}

// Moves on to the next batch that has a point in the box, if there is one.
simd fn Ids.find_batch(edit self) {
  proved require @matches == 0

  claim identical(@index, old @index) and @box == old @box
  claim every at in 0..@ids.size { @owes(at) == (old self).owes(at) }
  claim @matches != 0 or every at in 0..@ids.size { not @owes(at) }
  claim never panics
  claim terminates

  while @matches == 0 and (@runs != 0 or @jump()) {
    // Jumping and testing change where the search keeps what it owes, but not what that is.
    invariant every at in 0..@ids.size { @owes(at) == (old self).owes(at) }
    decreases @ids.size - @index.tree.untested_from(@next_node, @runs)

    @test_batch()
  }
}

// A batch is as many of one node's runs as `matches` has room for.
inline fn Ids.test_batch(edit self) {
  proved require @matches == 0, @runs != 0

  spec tree = old @index.tree

  claim identical(@index, old @index) and @box == old @box
  claim every at in 0..@ids.size { @owes(at) == (old self).owes(at) }
  claim tree.untested_from(old @next_node, old @runs)
    < tree.untested_from(@next_node, @runs)
    <= @ids.size
  claim never panics
  claim terminates

  proof first_listed_run(@index, @box, @next_node, @runs)
  first_run = (@next_node - 1) * lanes
  batch_start = @index.tree.span_of(first_run + masks.first_set_bit(@runs)).0
  var runs = @runs, matches: u64 = 0
  while runs != 0 {
    spec from = tree.untested_from(@next_node, runs)

    invariant @index.lists_runs(@box, @next_node, runs)
    invariant batch_start <= from <= @ids.size and (runs == @runs or batch_start < from)
    invariant every k in 0..64 {
      has_bit(matches, k) == (batch_start + k < from and @index.is_in(@box, batch_start + k))
    }

    decreases runs

    proof first_listed_run(@index, @box, @next_node, runs)
    (start, size) = @index.tree.span_of(first_run + masks.first_set_bit(runs))
    if start + size > batch_start + 64 { break }
    runs = masks.clear_first_set_bit(runs)
    @index.prefetch_ids(start)
    matches = with_bits_at(matches, @inside(start, size), start - batch_start, proof_only(size))
  }

  (@batch_start, @matches, @runs) = (batch_start, matches, runs)
}

// Sets bit k if the point at `start + k` is one of this run's, and is in the box.
inline fn Ids.inside(self, start: Size, size: Size) -> u64 {
  proved require size <= lanes, start + size <= @ids.size

  claim every k in 0..64 {
    has_bit(result, k) == (k < size and @index.is_in(@box, start + k))
  }

  claim never panics

  prove every k in 0..size {
    is_inside(@index.places.at(start + k), @low, @high) == @index.is_in(@box, start + k)
  } by {
    floats_agree_with_box(@box, @index.keys[start + k])
  }

  @index.places.between(start, @low, @high) & bits_below(size)
}

inline fn with_bits_at(mask: u64, bits: u64, at: Int, count: ProofOnly<Int>) -> u64 {
  proved require 0 < count, 0 <= at, at + count <= 64, every k in count..64 { not has_bit(bits, k) }

  claim every k in 0..64 {
    has_bit(result, k) == (has_bit(mask, k) or has_bit(bits, k - at))
  }

  claim never panics

  prove bits << at <= u64.max_value()
  mask | (bits << at)
}

// Jumps to the next bottom node with runs that touch the box, and returns false if there's none.
inline fn Ids.jump(edit self) -> Bool {
  proved require @matches == 0, @runs == 0

  claim identical(@index, old @index) and @box == old @box and @matches == 0
  claim result == (@runs != 0)
  claim every at in 0..@ids.size {
    @owes(at) == (old self).owes(at) and (result or not @owes(at))
  }

  claim @index.tree.untested_from(old @next_node, 0) <= @index.tree.untested_from(@next_node, @runs)
  claim never panics
  claim terminates

  tree = @index.tree
  while @resume_key is some(key) {
    spec from = tree.untested_from(@next_node, 0)

    invariant every at in tree.untested_from(old @next_node, 0)..from { not @index.is_in(@box, at) }
    decreases tree.bottom_count - @next_node

    if @next_node == tree.bottom_count or key > @index.keys[@index.keys.size - 1] { break }

    // A crowded cell may go on from the node before.
    number = max(tree.bottom_node_with(key), @next_node)
    proof later_node_starts_later(tree, @next_node, number)
    @next_node = number + 1
    @resume_key = @index.key_after(number, @box)
    @runs = tree.nodes[number].children_touching(@low, @high)
    proof touching_runs_are_listed(@index, @box, number, @runs)
    if @runs != 0 { return true }
  }

  false
}

// Returns where the curve may come back to the box after a bottom node.
inline fn Index.key_after(self, number: Size, box: Box) -> Key? {
  proved require number < @tree.bottom_count

  claim @resumes_at(box, number + 1, result)
  claim never panics

  last_key = @tree.last_key_of(number)
  proof node_is_sound(@tree, number)
  prove every key in @keys {
    if is_within(key, box.low, box.high) { key <= box.high }
  }

  if last_key > box.high { none } else { box.next_key(last_key) }
}

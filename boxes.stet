// Boxes of cells, and where the curve enters them.

part of morton

// The keys of the lowest and highest corners, which are both inside the box. Masking a key leaves
// one axis's bits in their order, so a box is tested without decoding anything.
pub type Box { pub readonly low: Key, pub readonly high: Key }
  claim is_within(@low, @low, @high)

// Returns the box that has these two cells at opposite corners, in either order.
pub fn Box.between(a: Point, b: Point) -> Box {
  claim is_at(result.low, min(a.x, b.x), min(a.y, b.y), min(a.z, b.z))
  claim is_at(result.high, max(a.x, b.x), max(a.y, b.y), max(a.z, b.z))
  claim never allocates
  claim never panics

  Box {
    low: encode(Point { x: min(a.x, b.x), y: min(a.y, b.y), z: min(a.z, b.z) }),
    high: encode(Point { x: max(a.x, b.x), y: max(a.y, b.y), z: max(a.z, b.z) }),
  }
}

// Returns the cells of the world that are at most `radius` from the centre along each axis.
pub fn Box.around(centre: Point, radius: Size) -> Box {
  spec x = centre.x
  spec y = centre.y
  spec z = centre.z
  spec top = max_coordinate

  claim is_at(result.low, max(x - radius, 0), max(y - radius, 0), max(z - radius, 0))
  claim is_at(result.high, min(x + radius, top), min(y + radius, top), min(z + radius, top))
  claim never allocates
  claim never panics

  Box { low: encode(corner(centre, -radius)), high: encode(corner(centre, radius)) }
}

inline fn corner(centre: Point, by: Int) -> Point {
  require -(1 << 56) <= by <= 1 << 56

  Point {
    x: u32((Int(centre.x) + by).clamp(0, max_coordinate)),
    y: u32((Int(centre.y) + by).clamp(0, max_coordinate)),
    z: u32((Int(centre.z) + by).clamp(0, max_coordinate)),
  }
}

pub inline fn Box.has(self, key: Key) -> Bool {
  claim result == @covers(decode(key))
  claim never allocates
  claim never panics

  is_within(key, @low, @high)
}

inline fn is_within(key: Key, low: Key, high: Key) -> Bool {
  ((low & x_mask) <= (key & x_mask))
    & ((key & x_mask) <= (high & x_mask))
    & ((low & y_mask) <= (key & y_mask))
    & ((key & y_mask) <= (high & y_mask))
    & ((low & z_mask) <= (key & z_mask))
    & ((key & z_mask) <= (high & z_mask))
}

// Returns the first key in the box that's at least `key`, or none if the curve has left the box for
// good. This is Tropf and Herzog's BIGMIN, without their loop over the bits.
pub inline fn Box.next_key(self, key: Key) -> Key? {
  claim if result is some(next) { next >= key and @has(next) }
  claim every other: Key {
    if other >= key and @has(other) { result is some(next) and next <= other }
  }

  claim never allocates
  claim never panics

  strays =
    stray_bits(self, key, x_mask) | stray_bits(self, key, y_mask) | stray_bits(self, key, z_mask)
  proof strays_mean_outside(self, key)
  if strays == 0 { return key }

  // A later key starts as this one does, and then has a 1 in place of a 0. That bit has to be high
  // enough to undo every stray bit, and the lowest such bit gives the earliest key.
  raisable = raisable_bits(self, key, x_mask)
    | raisable_bits(self, key, y_mask)
    | raisable_bits(self, key, z_mask)
  choices = raisable & ~(up_to_top_bit(strays) >> 1)
  prove every other: Key {
    if other > key and is_within(other, @low, @high) {
      choices != 0 and landing(self, key, choices & (0 -% choices)) <= other
    }
  } by {
    lowest_choice_is_first(self, key, other)
  }

  if choices == 0 { return none }
  raised = choices & (0 -% choices)
  start = (key | raised) & (0 -% raised)
  proof {
    lowest_choice(choices, raised)
    choice_lands_inside(self, key, raised)
  }

  // The bits below it are as low as the box allows.
  max(start & x_mask, @low & x_mask)
    | max(start & y_mask, @low & y_mask)
    | max(start & z_mask, @low & z_mask)
}

// Returns the bits of one axis in which the key differs from the nearest cell of the box.
inline fn stray_bits(box: Box, key: Key, axis_mask: u64) -> u64 {
  bits = key & axis_mask
  bits ^ min(max(bits, box.low & axis_mask), box.high & axis_mask)
}

// Returns the zeros of one axis that can be set without passing the box's high side, if the bits
// below are cleared.
inline fn raisable_bits(box: Box, key: Key, axis_mask: u64) -> u64 {
  bits = key & axis_mask
  up_to_top_bit(bits ^ max(bits, box.high & axis_mask)) & axis_mask & ~key
}

// Sets every bit below the highest one that's set.
inline fn up_to_top_bit(n: u64) -> u64 {
  if n == 0 { 0 } else { u64.max_value() >> n.leading_zeros() }
}

// Whether a cell is in the box, going by its coordinates.
pub spec fn Box.covers(self, point: Point) -> Bool {
  decode(@low).x <= point.x <= decode(@high).x
    and decode(@low).y <= point.y <= decode(@high).y
    and decode(@low).z <= point.z <= decode(@high).z
}

spec fn is_at(key: Key, x: Int, y: Int, z: Int) -> Bool {
  decode(key).x == x and decode(key).y == y and decode(key).z == z
}

// Finds the points that are nearest to a place, by searching ever wider boxes around it.

part of morton

import masks

pub data Neighbour { id: Size = 0, distance_squared: Int = 0 }

// Fills `found` with the points nearest to `centre`, nearest first, and returns how many there are.
// That's fewer than `found.size` only if the index runs out, and then the rest are left alone. Of
// two points at the same distance, the lower id comes first. To leave out the bird that's asking,
// pass its id as `except`.
pub simd fn Index.nearest(
  self,
  centre: Point,
  edit found: [Neighbour],
  except: Size? = none,
) -> Size {
  claim result <= found.size
  claim never allocates

  skipped = except else @ids.size
  wanted = min(found.size, @ids.size - Int(skipped < @ids.size))
  if wanted == 0 { return 0 }

  var search = Search { centre, skipped, count: 0, floor: 0, limit: 0 }
  var radius = @first_radius(encode(centre), wanted)
  while search.count < wanted {
    // Anything beyond the box is at least radius + 1 away. So only points that are nearer than that
    // are taken, and once there are enough of them, no closer one can be left.
    search.floor = search.limit
    search.limit = (radius + 1) * (radius + 1)
    @scan_box(radius, edit search, edit found[..wanted])
    radius += radius / 2 + 1
  }

  wanted
}

// One query's progress. The first `count` neighbours are the best so far. A point is only
// considered if its squared distance is in `floor..limit`, as earlier boxes took the nearer ones.
type Search { centre: Point, skipped: Size, count: Size, floor: Int, limit: Int }

// Guesses the radius that holds the wanted points. The gap between two keys is a number of cells,
// so the keys nearby on the curve say how crowded this place is. A bad guess only costs time.
inline fn Index.first_radius(self, key: Key, wanted: Size) -> Size {
  home = @last_keys.partition_point(last => last < key)
  reach = wanted / block_size + 1
  ahead = if home + reach < @last_keys.size {
    @last_keys[home + reach] - key
  } else {
    past_every_key
  }

  behind = if home - reach - 1 >= 0 { key - @last_keys[home - reach - 1] } else { past_every_key }
  cells = F64(min(ahead, behind)) * F64(wanted + 1) / F64(reach * block_size)

  // A ball of that many cells has a radius of 0.62 times their cube root.
  (0.65 * rough_cube_root(cells)).to_int_clamped(0, max_coordinate)
}

// Divides the exponent by three, which is right to within 6% and far quicker than `cbrt`.
inline fn rough_cube_root(n: F64) -> F64 { F64.from_bits(n.bits() / 3 + ((1023 * 2 / 3) << 52)) }

const past_every_key: u64 = 1 << 63

// Offers the search each block that the box may reach, and jumps over the others.
inline fn Index.scan_box(self, radius: Size, edit search: Search, edit best: [Neighbour]) {
  var box = Box.around(search.centre, radius), box_limit = search.limit
  var b = @last_keys.partition_point(last => last < box.low)
  while b < @blocks.size {
    @scan_block(b, edit search, edit best)
    if search.limit * 2 < box_limit {
      box = Box.around(search.centre, search.limit.isqrt())
      box_limit = search.limit
    }

    var from = @last_keys[b]
    if b + 1 < @blocks.size and @last_keys[b + 1] == from and @is_cell_spent(b, search, best) {
      from = Key.of(from + 1) else return
    }

    b = seek(@last_keys, b + 1, box.next_key(from) else return)
  }
}

// Whether the search can pass over the rest of the cell in which a full block ends. Those points
// are as far away as the block's last one, and have higher ids. Without this, a flock that's all in
// one cell would compare every pair.
fn Index.is_cell_spent(self, b: Size, search: Search, best: [Neighbour]) -> Bool {
  (cell, centre) = (decode(@last_keys[b]), search.centre)
  (dx, dy, dz) = (Int(cell.x) - centre.x, Int(cell.y) - centre.y, Int(cell.z) - centre.z)
  last = Neighbour {
    id: @ids[(b + 1) * block_size - 1],
    distance_squared: dx * dx + dy * dy + dz * dz,
  }

  last.distance_squared >= search.limit
    or (search.count == best.size and not is_before(last, best[best.size - 1]))
}

inline fn Index.scan_block(self, b: Size, edit search: Search, edit best: [Neighbour]) {
  block = @blocks[b]
  (x, y, z) = (i32(search.centre.x), i32(search.centre.y), i32(search.centre.z))

  // No coordinate is above 2^28, so nothing wraps. The operators just keep guards out of the loop.
  var distances = [0; block_size]
  for k in 0..block_size {
    (dx, dy, dz) = (Int(block.xs[k] -% x), Int(block.ys[k] -% y), Int(block.zs[k] -% z))
    distances[k] = dx * dx +% dy * dy +% dz * dz
  }

  var near =
    u64(masks.bitmask_x32(k => (search.floor <= distances[k]) & (distances[k] < search.limit)))
  while near != 0 {
    k = masks.first_set_bit(near)
    near = masks.clear_first_set_bit(near)
    id = @ids[b * block_size + k]
    if id != search.skipped {
      search.offer(Neighbour { id, distance_squared: distances[k] }, edit best)
    }
  }
}

inline fn Search.offer(edit self, candidate: Neighbour, edit best: [Neighbour]) {
  if @count < best.size {
    @count += 1
  } else if not is_before(candidate, best[@count - 1]) {
    return
  }

  var at = @count - 1
  while at > 0 and is_before(candidate, best[at - 1]) {
    best[at] = best[at - 1]
    at -= 1
  }

  best[at] = candidate
  if @count == best.size { @limit = best[@count - 1].distance_squared + 1 }
}

inline fn is_before(a: Neighbour, b: Neighbour) -> Bool {
  a.distance_squared < b.distance_squared
    or (a.distance_squared == b.distance_squared and a.id < b.id)
}

// What a whole search gives. Each function here only makes the calls that a user would.

import ./morton { Box, Index, Key, Neighbour, Point }

part proofs/proved

pub fn all_positions_in_box(keys: [Key], box: Box) -> List<Size> {
  // Only keys in the box are found, each once, and in order.
  claim every at in result { at < keys.size and box.has(keys[at]) }
  claim every j in 0..result.size {
    every i in 0..j { result[i] < result[j] }
  }

  // If the keys are sorted, none is missed.
  claim if morton.is_ascending(keys) {
    every at, key in keys {
      if box.has(key) { result.has(at) }
    }
  }

  var found = List<Size>()
  for next in morton.positions_in_box(keys, box) {
    invariant every at in 0..keys.size {
      if _rest.owes(at) {
        every earlier in found { earlier < at }
      }
    }

    invariant if morton.is_ascending(keys) {
      every at, key in keys {
        if box.has(key) { found.has(at) or _rest.owes(at) }
      }
    }

    found.push(next)
  }

  found
}

pub fn all_ids_in_box(points: [Point], box: Box) -> List<Size> {
  // Every point in the box is found, and no other.
  claim every id in result { id < points.size and box.covers(points[id]) }
  claim every id, point in points {
    if box.covers(point) { result.has(id) }
  }

  // Each comes once, by key and then by id.
  claim every j in 0..result.size {
    every i in 0..j { comes_before(points, result[i], result[j]) }
  }

  claim terminates

  index = Index.new(points)
  proof keys_decode_to_points(index, points)
  var found = List<Size>()
  for next in index.in_box(box) {
    invariant _rest.searches(index, box)
    invariant every id in found { id < points.size and box.covers(points[id]) }
    invariant every j in 0..found.size {
      every i in 0..j { comes_before(points, found[i], found[j]) }
    }

    invariant every at, id in index.ids {
      if _rest.owes(at) {
        box.has(index.keys[at]) and every earlier in found { comes_before(points, earlier, id) }
      } else {
        if box.has(index.keys[at]) { found.has(id) }
      }
    }

    decreases range_list(0, points.size).count(at => _rest.owes(at))

    found.push(next)
  }

  found
}

spec fn comes_before(points: [Point], a: Size, b: Size) -> Bool {
  if a >= points.size or b >= points.size { return false }
  (first, second) = (morton.encode(points[a]), morton.encode(points[b]))
  first < second or (first == second and a < b)
}

pub fn all_in_range(points: [Point], centre: Point, range: Size) -> List<Neighbour> {
  // Every bird in range is found, at its true distance, and no other.
  claim every mate in result {
    is_true(mate, points, centre) and mate.distance_squared <= range * range
  }

  claim every id, point in points {
    if morton.distance_squared(point, centre) <= range * range { result.any(mate => mate.id == id) }
  }

  // Each comes once, by key and then by id.
  claim every j in 0..result.size {
    every i in 0..j { comes_before(points, result[i].id, result[j].id) }
  }

  claim terminates

  index = Index.new(points)
  proof keys_decode_to_points(index, points)
  var found = List<Neighbour>()
  for next in index.in_range(centre, range) {
    invariant _rest.searches(index, centre)
    invariant every mate in found {
      is_true(mate, points, centre) and morton.is_in_range(mate, range)
    }

    invariant every j in 0..found.size {
      every i in 0..j { comes_before(points, found[i].id, found[j].id) }
    }

    invariant every at, id in index.ids {
      if _rest.owes(at) {
        morton.is_in_range(index.seen(centre, at), range)
          and every earlier in found { comes_before(points, earlier.id, id) }
      } else {
        if morton.is_in_range(index.seen(centre, at), range) { found.has(index.seen(centre, at)) }
      }
    }

    decreases range_list(0, points.size).count(at => _rest.owes(at))

    found.push(next)
  }

  prove every id, point in points {
    if morton.distance_squared(point, centre) <= range * range { found.any(mate => mate.id == id) }
  } by {
    at = index.ids.find(id) else never
    prove found.has(index.seen(centre, at))
  }

  found
}

// Whether this is a real bird at its true distance.
spec fn is_true(mate: Neighbour, points: [Point], centre: Point) -> Bool {
  mate.id < points.size
    and mate.distance_squared == morton.distance_squared(points[mate.id], centre)
}

pub fn nearest_of(points: [Point], centre: Point, wanted: Size, except: Size?) -> List<Neighbour> {
  // Each is a real bird at its true distance, and isn't the one that's left out.
  claim every mate in result { is_true(mate, points, centre) and except != mate.id }

  // None comes twice, or after one that's farther off, or after one as near with a higher id.
  claim every j, later in result {
    every earlier in result[..j] {
      earlier.id != later.id and is_ahead(earlier, later.id, later.distance_squared)
    }
  }

  // A bird is only passed over if there are enough that are ahead of it.
  claim every id, point in points {
    if except != id and not result.any(mate => mate.id == id) {
      every mate in result { is_ahead(mate, id, morton.distance_squared(point, centre)) }
    }
  }

  claim result.size == min(wanted, points.size - Int(except is some(id) and id < points.size))

  index = Index.new(points)
  var found = List.filled(wanted, Neighbour {})
  count = index.nearest(centre, edit found, except)
  proof every_point_is_a_neighbour(index, points, centre)
  found.truncate(count)
  found
}

spec fn is_ahead(mate: Neighbour, id: Int, distance_squared: Int) -> Bool {
  mate.distance_squared < distance_squared
    or (mate.distance_squared == distance_squared and mate.id < id)
}

// Any test gives the same answers as some list of the ids that it hides.
pub fn nearest_in_sight_of(
  points: [Point],
  centre: Point,
  wanted: Size,
  except: Size?,
  range: Size?,
  hidden: [Size],
) -> List<Neighbour> {
  // Each is a real bird at its true distance. None is out of range, refused or left out.
  claim every mate in result {
    is_true(mate, points, centre)
      and qualifies(mate.id, mate.distance_squared, except, range, hidden)
  }

  // None comes twice, or after one that's farther off, or after one as near with a higher id.
  claim every j, later in result {
    every earlier in result[..j] {
      earlier.id != later.id and is_ahead(earlier, later.id, later.distance_squared)
    }
  }

  // A bird that qualifies is only passed over if there are enough that are ahead of it.
  claim result.size <= wanted and every id, point in points {
    distance_squared = morton.distance_squared(point, centre)
    if qualifies(id, distance_squared, except, range, hidden)
        and not result.any(mate => mate.id == id) {
      result.size == wanted and every mate in result { is_ahead(mate, id, distance_squared) }
    }
  }

  claim never panics except ["deep recursion"]
  claim terminates

  index = Index.new(points)
  var found = List.filled(wanted, Neighbour {})
  count = look(index, centre, edit found, except, range, hidden)
  proof every_point_is_a_neighbour(index, points, centre)
  found.truncate(count)
  found
}

// The search can't claim this for itself, since its caller's test may allocate.
fn look(
  index: Index,
  centre: Point,
  edit found: [Neighbour],
  except: Size?,
  range: Size?,
  hidden: [Size],
) -> Size {
  claim never allocates

  index.nearest_in_sight(centre, edit found, except, range, id => not hidden.has(id))
}

spec fn qualifies(
  id: Size,
  distance_squared: Int,
  except: Size?,
  range: Size?,
  hidden: [Size],
) -> Bool {
  except != id
    and not hidden.has(id)
    and if range is some(cells) { distance_squared <= cells * cells } else { true }
}

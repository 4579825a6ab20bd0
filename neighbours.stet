// What a search finds, and the terms in which the searches state their claims.

part of morton

pub data Neighbour { id: Size = 0, distance_squared: Int = 0 }

// The square of the straight-line distance between two cells.
pub spec fn distance_squared(a: Point, b: Point) -> Int {
  opaque

  claim 0 <= result < 1 << 44

  square(a.x - b.x) + square(a.y - b.y) + square(a.z - b.z)
}

spec fn square(n: Int) -> Int { n * n }

// The point at this position of the index, as seen from the centre.
pub spec fn Index.seen(self, centre: Point, at: Int) -> Neighbour {
  if not 0 <= at < @ids.size { return Neighbour {} }
  Neighbour { id: @ids[at], distance_squared: distance_squared(decode(@keys[at]), centre) }
}

pub spec fn Index.has_neighbour(self, centre: Point, neighbour: Neighbour) -> Bool {
  any at in 0..@ids.size { neighbour == @seen(centre, at) }
}

// A tie goes to the lower id.
pub spec fn is_nearer(a: Neighbour, b: Neighbour) -> Bool {
  if a.distance_squared == b.distance_squared {
    a.id < b.id
  } else {
    a.distance_squared < b.distance_squared
  }
}

pub spec fn are_nearest_first(found: [Neighbour]) -> Bool {
  every j in 0..found.size {
    every i in 0..j { is_nearer(found[i], found[j]) }
  }
}

// How many points there are, apart from `except`.
pub spec fn Index.count_except(self, except: Size?) -> Int {
  if except is some(id) and id < @ids.size { @ids.size - 1 } else { @ids.size }
}

// Whether these are points of the index at their true distances, nearest first and without
// `except`, and every other point comes after them all.
pub spec fn Index.are_nearest(self, found: [Neighbour], centre: Point, except: Size?) -> Bool {
  are_nearest_first(found)
    and (every neighbour in found { @has_neighbour(centre, neighbour) and except != neighbour.id })
    and every at in 0..@ids.size {
      other = @seen(centre, at)
      except == other.id
        or found.has(other)
        or every neighbour in found { is_nearer(neighbour, other) }
    }
}

pub spec fn is_in_range(neighbour: Neighbour, range: Size?) -> Bool {
  if range is some(cells) { neighbour.distance_squared <= square(cells) } else { true }
}

pub spec fn is_in_sight(neighbour: Neighbour, except: Size?, range: Size?, counts: Test) -> Bool {
  except != neighbour.id and is_in_range(neighbour, range) and counts(neighbour.id)
}

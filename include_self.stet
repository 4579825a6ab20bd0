// Puts a point among its own neighbours, for a caller who asks for every point at once.
//
// It's added after the search, so it takes no other's place, and no range or test applies to it.

part of morton

// Calls `f` with a point's list. One that includes the point is made in `room`.
inline fn result_for<T: Owned>(
  id: Size,
  mates: [Neighbour],
  f: pure fn(Size, [Neighbour]) -> T,
  include_self: Bool,
  edit room: List<Neighbour>,
) -> T {
  if include_self { put_among(id, mates, edit room) }
  f(id, if include_self { room[..] } else { mates })
}

// Makes `all` the flockmates and the point itself. A tie goes to the lower id as always, so the
// point needn't come first.
fn put_among(id: Size, mates: [Neighbour], edit all: List<Neighbour>) {
  spec are_others = every mate in mates { mate.id != id }

  // The point is there exactly once, and taking it out leaves the flockmates as they were.
  claim if are_others {
    all.filter(each => each.id == id) == [Neighbour { id, distance_squared: 0 }]
  }

  claim if are_others { all.filter(each => each.id != id) == mates }
  claim if are_others and are_nearest_first(mates) { are_nearest_first(all) }

  // Whatever was found, a mean over the list never divides by zero.
  claim all.size == mates.size + 1
  claim never panics
  claim terminates

  itself = Neighbour { id, distance_squared: 0 }
  ahead = mates.find_where(mate => not is_before(mate, itself)) else mates.size
  all.clear()
  all.extend(mates[..ahead])
  all.push(itself)
  all.extend(mates[ahead..])
}

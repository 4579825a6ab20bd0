// Finds the points that are nearest to a place.

part of morton

// Fills `found` with the points nearest to `centre`, nearest first, and returns how many there are.
// That's fewer than `found.size` only if the index runs out, and then the rest are left alone. Of
// two points at the same distance, the lower id comes first. To leave out the bird that's asking,
// pass its id as `except`.
pub simd fn Index.nearest(
  self,
  centre: Point,
  edit found: [Neighbour],
  except: Size? = none,
) -> Size {
  // A user's program needs this to slice its buffer, and can't get it from the next claim.
  claim result <= found.size

  claim result == min(found.size, @count_except(except))
  claim @are_nearest(found[..result], centre, except)
  claim found[result..] == (old found)[result..]
  claim never allocates
  claim never panics except ["deep recursion"]
  claim terminates

  skipped = except else @ids.size
  wanted = min(found.size, @ids.size - Int(skipped < @ids.size))
  if wanted == 0 { return 0 }

  var search = Search.new(centre, skipped)
  home = @home_of(centre)
  needed = wanted + Int(skipped < @ids.size)
  if needed > lanes or not @search_first_ball(home, needed, edit search, edit found[..wanted]) {
    (search.count, search.ball.limit) = (0, 0)
    radius = @first_radius(home, search.ball.centre, needed)
    @widen(radius, past_every_square, everyone, edit search, edit found[..wanted])
    proof whole_world_is_enough(self, search, found[..wanted])
  }

  spec best = found[..wanted]
  _ = search.finish(edit found[..wanted])
  proof done_means_nearest(self, search, best, found[..wanted], except)

  // This is the search's count, but a user's release can prove its bounds without the search's
  // claims.
  wanted
}

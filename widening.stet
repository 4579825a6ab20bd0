// Searches ever wider balls around a place, until no nearer point can lie beyond them.

part of morton

// Searches ever wider balls, until one fills the buffer or reaches the last limit.
//
// A function that takes a test is built again for each of a user's, and our claims can't prove its
// guards there. Nor can they prove those of an `inline` helper. So each index or sum that needs a
// claim is left to a helper that takes no test and isn't `inline`.
inline fn Index.widen(
  self,
  first_radius: Size,
  last_limit: Int,
  counts: Test,
  edit search: Search,
  edit best: [Neighbour],
) {
  proved require first_radius <= 2 * max_coordinate, last_limit <= past_every_square
  proved require search.is_new(), best.size > 0, @ids.size > 0, last_limit > 0

  claim search.ball.point == old search.ball.point and search.skipped == old search.skipped
  claim @is_sound(search, best) and @are_past(search, best, 0, @ids.size)
  claim search.ball.limit == last_limit
    or (search.count == best.size and search.ball.limit < last_limit)
  claim search.heeds(best, counts)
  claim every i in search.count..best.size { best[i] == (old best)[i] }

  var radius = first_radius
  while search.count < best.size and search.ball.limit < last_limit {
    invariant @is_sound(search, best) and @are_past(search, best, 0, @ids.size)
    invariant search.heeds(best, counts) and search.ball.limit <= last_limit
    invariant every i in search.count..best.size { best[i] == (old best)[i] }
    invariant search.ball.limit <= square(radius + 1) and radius <= 1 << 29
    invariant radius <= 1 << 25 or search.count == best.size or search.ball.limit == last_limit
    decreases (1 << 29) - radius

    // Anything beyond the ball is at least radius + 1 away. So only points that are nearer than
    // that are taken, and once there are enough of them, no closer one can be left.
    search.floor = search.ball.limit
    search.ball.limit = min(least_square_beyond(radius), last_limit)
    earlier = search.refusals
    @scan_node(@tree.root(), counts, edit search, edit best)
    radius = next_radius(radius, earlier, search.refusals -% earlier)
  }
}

fn least_square_beyond(radius: Size) -> Int {
  proved require radius <= 1 << 25

  claim result == square(radius + 1) and (radius < 1 << 22 or result > past_every_square)
  claim never panics

  (radius + 1) * (radius + 1)
}

// Each ball measures again all that the earlier ones refused. So if the last added few to those,
// the next is far wider.
fn next_radius(radius: Size, refused_earlier: u64, refused_last: u64) -> Size {
  proved require radius <= 1 << 25

  claim radius < result <= 8 * radius + 1 and square(radius + 1) <= square(result + 1)
  claim never panics

  radius + 1 + if refused_last < refused_earlier / 16 { 7 * radius } else { radius / 2 }
}

// Guesses as if every point counted. This isn't inlined, so that it's built and proved just once.
simd fn Index.radius_to_find(self, wanted: Size, centre: Point) -> Size {
  proved require @ids.size > 0

  claim result <= 2 * max_coordinate
  claim never panics

  @first_radius(@home_of(centre), Place.of(centre), min(wanted + 1, @ids.size))
}

// Guesses the radius that holds the needed points, from one that holds up to 8 of them. A bad guess
// only costs time.
inline fn Index.first_radius(self, home: Run, centre: Place, needed: Size) -> Size {
  proved require 1 <= needed <= @ids.size, @tree.is_run(home), is_place(centre)

  claim result <= 2 * max_coordinate
  claim never panics

  known = min(needed, 8)
  radius = F64(@reach_along_curve(home, centre, known).sqrt())
  (radius * rough_cube_root(F64(needed) / F64(known))).to_int_clamped(0, 2 * max_coordinate)
}

// Divides the exponent by three, which is right to within 6% and far quicker than `cbrt`.
inline fn rough_cube_root(n: F64) -> F64 { F64.from_bits(n.bits() / 3 + ((1023 * 2 / 3) << 52)) }
